// Turns the drive's three shafts for one tick: the engine, the clutch's shoes and its drum. The
// belt joins the first two, and the clutch the last two. Speeds are in rad/s and torques in N m.
//
// Each friction is worked out against the speeds at the end of the tick. So it can stop a shaft or
// bring two to one speed, but never overshoots, however light the shaft or long the tick.

part proofs/shafts

// One shaft, and what acts on it during the tick, apart from the belt and the clutch.
pub data Shaft {
  inertia: F64,
  speed: F64,
  torque: F64 = 0.0,
  // The most torque that can oppose its turning, in either direction.
  friction: F64 = 0.0,
}

pub data Shafts {
  // As it's felt at the driven pulley, through the belt's ratio.
  engine: Shaft,
  shoes: Shaft,
  drum: Shaft,
  // The most torque that the belt can carry.
  belt_grip: F64,
  seconds: F64,
}

// The speeds at the end of a tick, and the torques that were passed toward the wheel.
pub data Motion {
  engine_speed: F64,
  shoe_speed: F64,
  drum_speed: F64,
  belt_torque: F64,
  clutch_torque: F64,
}

// Newton's second law holds on each shaft to within 0.01 N m, so nothing snaps a speed, and the
// belt carries no more than its grip.
pub spec fn Shafts.obey_newton(self, motion: Motion) -> Bool {
  @engine.obeys(-motion.belt_torque, motion.engine_speed, @seconds, 0.01)
    and @shoes.obeys(motion.belt_torque - motion.clutch_torque, motion.shoe_speed, @seconds, 0.01)
    and @drum.obeys(motion.clutch_torque, motion.drum_speed, @seconds, 0.01)
    and motion.belt_torque.abs() <= @belt_grip
}

spec fn Shaft.obeys(self, push: F64, end_speed: F64, seconds: F64, tolerance: F64) -> Bool {
  is_friction(@unspent(push, end_speed, seconds), @friction, end_speed, tolerance)
}

// Returns the torque that didn't go into changing the speed, if `push` acts as well.
spec fn Shaft.unspent(self, push: F64, end_speed: F64, seconds: F64) -> F64 {
  opaque

  @torque + push - @inertia * (end_speed - @speed) / seconds
}

// All of a friction opposes a shaft that's turning, and any part of it can hold one still.
spec fn is_friction(torque: F64, most: F64, speed: F64, tolerance: F64) -> Bool {
  torque.abs() <= most + tolerance
    and (speed <= 0.0 or torque >= most - tolerance)
    and (speed >= 0.0 or torque <= tolerance - most)
}

// The sizes for which rounding is proved to stay that small. A scooter's are far inside them.
pub spec fn Shafts.are_ordinary(self) -> Bool {
  @engine.is_ordinary()
    and @shoes.is_ordinary()
    and @drum.is_ordinary()
    and 0.0 <= @belt_grip <= 1e4
    and 1e-4 <= @seconds <= 0.01
}

spec fn Shaft.is_ordinary(self) -> Bool {
  1e-3 <= @inertia <= 10.0
    and @speed.abs() <= 5000.0
    and @torque.abs() <= 1e4
    and 0.0 <= @friction <= 1e4
}

pub fn Motion.belt_slip(self) -> F64 { @engine_speed - @shoe_speed }

pub fn Motion.clutch_slip(self) -> F64 { @shoe_speed - @drum_speed }

// Returns the motion if the clutch passes whatever torque brings its two speeds together.
pub fn Shafts.with_clutch_joined(self) -> Motion {
  claim identical(result.shoe_speed, result.drum_speed)

  (belt_torque, engine_speed, speed) = @pull_belt(@shoes.joined(@drum))
  clutch_torque = joining_torque(@shoes.pushed(belt_torque), @drum, @seconds)
  Motion { engine_speed, shoe_speed: speed, drum_speed: speed, belt_torque, clutch_torque }
}

// Returns the motion if the clutch passes just this torque.
pub fn Shafts.with_clutch_torque(self, clutch_torque: F64) -> Motion {
  claim identical(result.clutch_torque, clutch_torque)

  (belt_torque, engine_speed, shoe_speed) = @pull_belt(@shoes.pushed(-clutch_torque))
  drum_speed = @drum.pushed(clutch_torque).speed_after(@seconds)
  Motion { engine_speed, shoe_speed, drum_speed, belt_torque, clutch_torque }
}

// Returns the shafts as a motion leaves them, still under the same torques.
pub fn Shafts.after(self, motion: Motion) -> Shafts {
  Shafts {
    ..self,
    engine: Shaft { ..@engine, speed: motion.engine_speed },
    shoes: Shaft { ..@shoes, speed: motion.shoe_speed },
    drum: Shaft { ..@drum, speed: motion.drum_speed },
  }
}

// Returns this shaft as it's felt by one that turns `ratio` times more slowly.
pub fn Shaft.geared_down(self, ratio: F64) -> Shaft {
  Shaft {
    inertia: @inertia * ratio * ratio,
    speed: @speed / ratio,
    torque: @torque * ratio,
    friction: @friction * ratio,
  }
}

// Returns the angle that this shaft turned against its friction, in a tick that left it at
// `end_speed`. Any speed that it shed counts for as long as the friction takes to shed it, so a
// friction that stops it dead does the work of that, and never more than the shaft had to give.
pub fn Shaft.rubbed_angle(self, end_speed: F64, seconds: F64) -> F64 {
  shed = max(@speed.abs() - end_speed.abs(), 0.0)
  impulse = @inertia * shed
  slowing_seconds = if impulse < @friction * seconds { impulse / @friction } else { seconds }
  end_speed.abs() * seconds + shed / 2.0 * slowing_seconds
}

// Returns the belt's torque, and then the speeds of the engine and of the shaft that it drives.
fn Shafts.pull_belt(self, driven: Shaft) -> (F64, F64, F64) {
  needed = joining_torque(@engine, driven, @seconds)
  if needed.abs() <= @belt_grip {
    speed = @engine.joined(driven).speed_after(@seconds)
    return (needed, speed, speed)
  }

  torque = needed.clamp(-@belt_grip, @belt_grip)
  (
    torque,
    @engine.pushed(-torque).speed_after(@seconds),
    driven.pushed(torque).speed_after(@seconds),
  )
}

fn Shaft.pushed(self, torque: F64) -> Shaft { Shaft { ..self, torque: @torque + torque } }

// Returns one shaft that has the momentum and the torques of both.
fn Shaft.joined(self, other: Shaft) -> Shaft {
  inertia = @inertia + other.inertia
  Shaft {
    inertia,
    speed: (@inertia * @speed + other.inertia * other.speed) / inertia,
    torque: @torque + other.torque,
    friction: @friction + other.friction,
  }
}

// Returns the torque that it would take to stop this shaft within the tick.
fn Shaft.stopping_torque(self, seconds: F64) -> F64 { @inertia * @speed / seconds + @torque }

fn Shaft.friction_used(self, seconds: F64) -> F64 {
  @stopping_torque(seconds).clamp(-@friction, @friction)
}

fn Shaft.speed_after(self, seconds: F64) -> F64 {
  (@stopping_torque(seconds) - @friction_used(seconds)) * seconds / @inertia
}

// Returns the torque from one shaft to another that leaves them at the same speed.
fn joining_torque(from: Shaft, to: Shaft, seconds: F64) -> F64 {
  both = from.joined(to)

  // If friction stops them, each uses the same share of its own.
  share = if both.friction > 0.0 { both.friction_used(seconds) / both.friction } else { 0.0 }
  gain = to.inertia * (both.speed_after(seconds) - to.speed) / seconds
  gain - to.torque + to.friction * share
}
