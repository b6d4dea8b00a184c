// Steps a scooter's automatic belt drive, for a program in C.
//
// Describe the parts, call `Drive.new`, and then call `Drive.step` or `Drive.follow` once for each
// tick. `Drive.set_mass` changes the load between ticks. Units are meters, kilograms, seconds,
// newtons and joules, unless a field's name or comment gives another.

part model/proofs/belt_drive

// A panic would abort the caller's whole test program.
must only panic explicitly

import ./model/belt { Belt }
import ./model/clutch { Clutch, ClutchState, Grip }
import ./model/energy { Energy }
import ./model/engine { Engine, from_rpm, to_rpm }
import ./model/geometry
import ./model/heat { Heat }
import ./model/limits { BadValue }
import ./model/pulleys { DrivenPulley, Pulleys, Variator }
import ./model/rider { Choice, Goal, Pulls, Rider, Scooter }
import ./model/shafts { Motion, Shaft, Shafts }
import ./model/tally { Tally, TickCounts }
import ./model/vehicle { Conditions, Forces, Vehicle }

pub data Parts {
  engine: Engine,
  variator: Variator,
  belt: Belt,
  // The distance between the two pulleys' shafts, in m.
  centers: F64,
  driven: DrivenPulley,
  clutch: Clutch,
  vehicle: Vehicle,
}

// What stays the same for a whole run, and how it starts.
pub data Setup {
  // The length of a tick. A millisecond suits a scooter, and the most is 10 ms.
  tick_seconds: F64,
  air_celsius: F64,
  // In kg/m³.
  air_density: F64,
  // How much of the belt's life is already used, from 0 for new to 1 for worn out.
  belt_wear: F64,
}

// What the rider and the road do during one tick.
pub data Controls {
  // From 0 for shut to 1 for wide open.
  throttle: F64,
  // The most that the brakes resist with, in N at the road.
  brake_force: F64,
  // The road's rise over its run, so 0.1 is a 10% climb and -0.1 a descent.
  gradient: F64,
}

// Why a tick or a new mass was refused. The drive is then just as it was.
pub type StepError =
  | bad_throttle
  | bad_brake_force
  | bad_gradient
  | belt_worn_out
  | bad_target_speed
  | bad_mass

// The drive at the end of a tick, with the torques that acted during it.
pub data Reading {
  ticks: Int,
  seconds: F64,

  // The road speed in m/s, which is negative when the scooter rolls back.
  speed: F64,
  distance: F64,
  engine_rpm: F64,
  // Net of the engine's own friction.
  engine_torque: F64,

  // The driven radius over the driver's, so it's largest in the lowest gear.
  ratio: F64,
  driver_radius: F64,
  driven_radius: F64,
  // The rollers' push on the variator's sheave, and the belt's push back on it.
  roller_force: F64,
  belt_force: F64,

  belt_length: F64,
  belt_wear: F64,
  // How far the driven pulley is behind the speed that the ratio calls for. It's 0 if the belt
  // grips.
  belt_slip_rpm: F64,
  // All the heat that friction has made in the belt since the start, in J.
  belt_heat: F64,
  belt_celsius: F64,

  clutch_state: ClutchState,
  // How many of the ticks the clutch has spent in each state.
  clutch_ticks: TickCounts,
  shoe_rpm: F64,
  drum_rpm: F64,
  // The torque from the shoes to the drum, and the most that they could hold without slipping.
  clutch_torque: F64,
  clutch_capacity: F64,
  // All the heat that slipping has made in the clutch since the start, in J.
  clutch_heat: F64,
  clutch_celsius: F64,

  // All the fuel that's been used since the start.
  fuel_grams: F64,
  // Where the engine's work went, apart from `belt_heat` and `clutch_heat`.
  energy: Energy,

  // Of the scooter, its riders and their luggage. A new one shows here at once.
  mass: F64,
}

pub data ClutchChange { from: ClutchState, to: ClutchState }

// What one tick did. `change` is there if the clutch's state differs from the last tick's.
pub data Tick { reading: Reading, change: ClutchChange? }

// What the rider chose for one tick, and what that did. `Drive.step` does the same with `controls`.
pub data RiderTick { controls: Controls, tick: Tick }

// One scooter, partway through a run. Free it with `belt_drive_drop_Drive`.
pub type Drive {
  parts: Parts,
  setup: Setup,
  pulleys: Pulleys,
  motion: Motion,
  grip: Grip,
  tally: Tally,
  belt_heat: Heat,
  clutch_heat: Heat,
  engine_torque: F64 = 0.0,
  distance: F64 = 0.0,
  fuel_grams: F64 = 0.0,
  energy: Energy = Energy {},
  // The kinetic energy at which `energy.motion` would be 0.
  base_kinetic_energy: F64 = 0.0,
  rider: Rider = Rider {},
}
  claim identical(@pulleys.belt, @parts.belt) and identical(@pulleys.fit.centers, @parts.centers)
  claim identical(@pulleys.variator, @parts.variator)
  claim @parts.engine.torque.size >= 1 and @parts.clutch.lining.size >= 1
  claim @parts.engine.fuel_open.is_empty() == @parts.engine.fuel_shut.is_empty()

// An ordinary scooter's engine answers its governor in about 15 ms, and a tick has to be shorter.
const max_tick_seconds = 0.01

// Builds a scooter that's standing still with its engine idling, in its lowest gear, and as warm as
// the air. Its clutch counts as open until the first tick. The parts are copied, so their curves
// needn't outlive this call.
export fn Drive.new(parts: Parts, setup: Setup) -> Drive fails BadValue {
  claim never panics
  claim if succeeds {
    identical(result.parts, parts) and identical(result.setup, setup)
  }

  // Rules 3, 4 and 6 compare each tick with the one before, and this is where they start.
  claim if succeeds {
    start = result.reading()
    start.ticks == 0 and start.clutch_state is :open and start.belt_wear == setup.belt_wear
  }

  setup.check()
  parts.engine.check()
  parts.clutch.check()
  parts.vehicle.check()
  pulleys = Pulleys(parts.variator, parts.driven, parts.belt, parts.centers, setup.belt_wear)

  idle = from_rpm(parts.engine.idle_rpm) / pulleys.fit.ratio()
  var drive = Drive {
    parts,
    setup,
    pulleys,
    motion: Motion {
      engine_speed: idle,
      shoe_speed: idle,
      drum_speed: 0.0,
      belt_torque: 0.0,
      clutch_torque: 0.0,
    },
    grip: Grip { is_touching: false, sliding_torque: 0.0, holding_torque: 0.0 },
    tally: Tally(),
    belt_heat: Heat { celsius: setup.air_celsius },
    clutch_heat: Heat { celsius: setup.air_celsius },
  }

  drive.base_kinetic_energy = drive.kinetic_energy()
  drive
}

// Runs one tick. The rider of `Drive.follow` starts afresh after it.
export fn Drive.step(edit self, controls: Controls) -> Tick fails StepError {
  spec before = old @reading()
  spec grip = (old @parts).clutch.grip(old @motion.shoe_speed, before.clutch_celsius)

  // The count of ticks is full at 2^56, which would take centuries of running.
  claim never panics except [tally.count_is_full]

  // So `reading`'s claims, which have rule 1 and the sum of the counts, hold of every tick.
  claim identical(@parts, old @parts) and identical(@setup, old @setup)
  claim if succeeds { identical(result.reading, @reading()) }

  // **Rule 2.** `clutch.engage` says what it takes for the speeds to meet.
  claim if succeeds and result.reading.clutch_state is :locked {
    identical(result.reading.shoe_rpm, result.reading.drum_rpm)
      and result.reading.clutch_torque.abs() <= result.reading.clutch_capacity
  }

  // The decision goes by the shoes' speed and temperature as the tick starts, and by its torques.
  claim if succeeds {
    shafts = (old self).shafts_under(controls, @pulleys)
    identical(
      (result.reading.clutch_state, @motion),
      clutch.engage(grip, before.clutch_state, shafts),
    ) and identical(result.reading.clutch_capacity, grip.holding_torque)
  }

  // No speed is snapped, by a lock or by a shift.
  claim if succeeds {
    shafts = (old self).shafts_under(controls, @pulleys)
    if shafts.are_ordinary() and 0.0 <= grip.sliding_torque <= 1e4 { shafts.obey_newton(@motion) }
  }

  // **Rule 3.**
  claim if succeeds {
    result.reading.ticks == before.ticks + 1
      and tally.is_counted_once(
        before.clutch_ticks, result.reading.clutch_ticks, result.reading.clutch_state,
      )
  }

  // **Rule 4.**
  claim if succeeds {
    (result.change is none) == (result.reading.clutch_state == before.clutch_state)
  }

  claim if succeeds and result.change is some(change) {
    change.from == before.clutch_state and change.to == result.reading.clutch_state
  }

  // **Rule 6.**
  claim @pulleys.wear >= old @pulleys.wear

  // **Rule 7.** Only a bad control or a worn-out belt is refused, and that changes nothing.
  claim succeeds
    == (0.0 <= controls.throttle <= 1.0
      and 0.0 <= controls.brake_force <= 1e12
      and controls.gradient.abs() <= 1e12
      and old @pulleys.wear < 1.0)
  claim if fails { identical(self, old self) }
  claim if fails :bad_throttle { not 0.0 <= controls.throttle <= 1.0 }
  claim if fails :bad_brake_force { not 0.0 <= controls.brake_force <= 1e12 }
  claim if fails :bad_gradient { not controls.gradient.abs() <= 1e12 }
  claim if fails :belt_worn_out { before.belt_wear == 1.0 }
  claim never fails :bad_target_speed
  claim never fails :bad_mass

  // **Rule 14.**
  claim if succeeds { identical(@rider, Rider {}) }

  if @refusal(controls) is some(error) { fail error }

  @rider = Rider {}

  // The engine's speed is read first, since the shift changes the ratio that it's stored under.
  engine_speed = @engine_speed()

  // The belt wears before the pulleys move, so that a reading's radii, length and speeds all agree.
  wear = @parts.belt.wear_after(@pulleys.wear, @belt_heat.latest, @belt_heat.celsius)
  @pulleys.shift(engine_speed, @motion.belt_torque, wear, @setup.tick_seconds)

  from = @tally.state
  to = @finish_tick(engine_speed, controls)
  @tally.record(to)
  Tick { reading: @reading(), change: if from == to { none } else { ClutchChange { from, to } } }
}

// Runs one tick, in which a rider chooses the throttle and the brake to follow a target speed.
export fn Drive.follow(edit self, goal: Goal) -> RiderTick fails StepError {
  spec speed = (old @reading()).speed

  claim never panics except [tally.count_is_full]

  // **Rule 14.** It's an ordinary tick, so all of `step`'s claims hold of it.
  claim if succeeds {
    riderless = Drive { ..old self, rider: Rider {} }
    riderless.stepped(result.controls) is some((replayed, tick))
      and identical(result.tick, tick)
      and identical(self, Drive { ..replayed, rider: @rider })
  }

  claim if succeeds { identical(result.controls.gradient, goal.gradient) }

  // **Rule 11.**
  claim if succeeds {
    if goal.target_speed == 0.0 or speed - goal.target_speed > 2.0 / 3.6 {
      result.controls.throttle == 0.0 and result.controls.brake_force == goal.max_brake_force
    } else if goal.target_speed - speed > 2.0 / 3.6 {
      result.controls.throttle == 1.0
    }
  }

  // **Rule 12.**
  claim if succeeds { 0.0 <= result.controls.brake_force <= goal.max_brake_force }
  claim if succeeds and speed > 0.0 {
    result.controls.throttle == 0.0 or result.controls.brake_force == 0.0
  }

  // **Rule 7.**
  claim succeeds
    == (0.0 <= goal.target_speed <= 1e12
      and 0.0 <= goal.max_brake_force <= 1e12
      and goal.gradient.abs() <= 1e12
      and old @pulleys.wear < 1.0)
  claim if fails { identical(self, old self) }
  claim if fails :bad_target_speed { not 0.0 <= goal.target_speed <= 1e12 }
  claim if fails :bad_brake_force { not 0.0 <= goal.max_brake_force <= 1e12 }
  claim if fails :bad_gradient { not goal.gradient.abs() <= 1e12 }
  claim if fails :belt_worn_out { old @pulleys.wear == 1.0 }
  claim never fails :bad_throttle
  claim never fails :bad_mass

  if not 0.0 <= goal.target_speed <= limits.largest { fail :bad_target_speed }

  // These controls are never ridden. They give the rest of the goal the checks of an ordinary tick,
  // since `step` would miss a bad allowed brake if the rider chose not to use it.
  full_brake = Controls {
    throttle: 0.0,
    brake_force: goal.max_brake_force,
    gradient: goal.gradient,
  }

  if @refusal(full_brake) is some(error) { fail error }

  (controls, next_rider) = @ask_rider(goal)
  tick = @step(controls)
  @rider = next_rider
  RiderTick { controls, tick }
}

// Gives the scooter a new mass for the ticks that follow. It's the whole mass, in kg, with the same
// range as `vehicle.mass`. This isn't a tick, so the run and its rider carry on. Every speed stays
// as it is, and the kinetic energy that a moving load brings or takes is left out of the account.
export fn Drive.set_mass(edit self, mass: F64) fails StepError {
  claim never panics

  // **Rule 17.** A tick reads the mass from the parts, and the rest of the run is left alone.
  claim if succeeds { identical(@reading(), Reading { ..old @reading(), mass }) }
  claim if succeeds {
    identical(self, Drive {
      ..old self,
      parts: (old @parts).with_mass(mass),
      base_kinetic_energy: @base_kinetic_energy,
    })
  }

  // **Rule 17,** for the mass that the scooter already has.
  claim if mass == (old @reading()).mass { identical(self, old self) }

  // **Rule 7.**
  claim succeeds == (1e-9 <= mass <= 1e12)
  claim if fails { fails :bad_mass and identical(self, old self) }

  if not limits.smallest <= mass <= limits.largest { fail :bad_mass }

  // Even the rounding below would be a change.
  if mass == @parts.vehicle.mass { return }

  @parts.vehicle.mass = mass

  // The engine didn't speed up the load that got on, so `motion` carries on from where it is.
  @base_kinetic_energy = @kinetic_energy() - @energy.motion
}

// Returns what the last tick left, or the start if there hasn't been one, with the latest mass.
export fn Drive.reading(self) -> Reading {
  claim never panics

  // **Rule 1.**
  claim geometry.fits(
    result.driver_radius, result.driven_radius, @parts.centers, result.belt_length,
  )
  claim identical(
    result.belt_length,
    @parts.belt.length + @parts.belt.worn_stretch * result.belt_wear,
  )
  claim result.belt_wear == @pulleys.wear

  // Neither pulley vanishes, so the ratio never divides by zero or turns negative.
  claim result.driver_radius >= 0.0009 and result.driven_radius >= 0.0009
  claim identical(result.ratio, result.driven_radius / result.driver_radius)
  claim pulleys.is_at_sheave(
    result.driver_radius, @pulleys.travel, @parts.variator, @parts.belt, result.belt_wear,
  )

  // **Rule 2** is about the speeds and the torque that are reported.
  claim identical(result.engine_rpm, to_rpm(@motion.engine_speed * result.ratio))
    and identical(result.shoe_rpm, to_rpm(@motion.shoe_speed))
    and identical(result.drum_rpm, to_rpm(@motion.drum_speed))
    and identical(result.clutch_torque, @motion.clutch_torque)

  // **Rule 3.**
  claim result.clutch_ticks.open + result.clutch_ticks.slipping + result.clutch_ticks.locked
    == result.ticks

  fit = @pulleys.fit
  Reading {
    ticks: @tally.ticks,
    seconds: F64(@tally.ticks) * @setup.tick_seconds,
    speed: @road_speed(),
    distance: @distance,
    engine_rpm: to_rpm(@engine_speed()),
    engine_torque: @engine_torque,
    ratio: fit.ratio(),
    driver_radius: fit.driver_radius,
    driven_radius: fit.driven_radius,
    roller_force: @pulleys.roller_force(@engine_speed()),
    belt_force: @pulleys.belt_force(),
    belt_length: fit.length,
    belt_wear: @pulleys.wear,
    belt_slip_rpm: to_rpm(@motion.belt_slip()),
    belt_heat: @belt_heat.total,
    belt_celsius: @belt_heat.celsius,
    clutch_state: @tally.state,
    clutch_ticks: @tally.counts,
    shoe_rpm: to_rpm(@motion.shoe_speed),
    drum_rpm: to_rpm(@motion.drum_speed),
    clutch_torque: @motion.clutch_torque,
    clutch_capacity: @grip.holding_torque,
    clutch_heat: @clutch_heat.total,
    clutch_celsius: @clutch_heat.celsius,
    fuel_grams: @fuel_grams,
    energy: @energy,
    mass: @parts.vehicle.mass,
  }
}

fn Setup.check(self) {
  limits.between("setup.tick_seconds", @tick_seconds, limits.smallest, max_tick_seconds)
  limits.between("setup.air_celsius", @air_celsius, limits.absolute_zero, limits.largest)
  limits.not_negative("setup.air_density", @air_density)
  limits.share("setup.belt_wear", @belt_wear)
}

fn Drive.refusal(self, controls: Controls) -> StepError? {
  if not 0.0 <= controls.throttle <= 1.0 { return :bad_throttle }
  if not 0.0 <= controls.brake_force <= limits.largest { return :bad_brake_force }
  if not controls.gradient.abs() <= limits.largest { return :bad_gradient }
  if @pulleys.wear < 1.0 { none } else { :belt_worn_out }
}

// Returns the rider's controls for the next tick, and the rider as that tick leaves them.
fn Drive.ask_rider(self, goal: Goal) -> (Controls, Rider) {
  scooter = Scooter {
    speed: @road_speed(),
    mass: @parts.vehicle.moving_mass(),
    seconds: @setup.tick_seconds,
  }

  var next_rider = @rider
  choice = next_rider.chase(goal, scooter)
  controls = controls_for(choice, goal)
  if goal.gradient <= 0.0 and scooter.speed >= 0.0 { return (controls, next_rider) }

  (controls_for(rider.hold_hill(choice, goal, scooter, @pulls(controls)), goal), next_rider)
}

fn controls_for(choice: Choice, goal: Goal) -> Controls {
  Controls { throttle: choice.throttle, brake_force: choice.brake_force, gradient: goal.gradient }
}

// Looks ahead at the next tick, as it would go if the pulleys stayed where they are.
fn Drive.pulls(self, controls: Controls) -> Pulls {
  crank = @parts.engine.shaft(@engine_speed(), controls.throttle)
  grip = @parts.clutch.grip(@motion.shoe_speed, @clutch_heat.celsius)
  (_, next) = clutch.engage(grip, @tally.state, @next_shafts(crank, controls))
  reach = @parts.vehicle.reach()
  Pulls {
    hill: @forces(controls).hill,
    last: @motion.clutch_torque / reach,
    next: next.clutch_torque / reach,
  }
}

// Does the rest of a tick once the pulleys have shifted, and returns the clutch's state during it.
fn Drive.finish_tick(edit self, engine_speed: F64, controls: Controls) -> ClutchState {
  // The torques and forces go by the speeds that the tick starts with, so they're found first.
  crank = @parts.engine.shaft(engine_speed, controls.throttle)
  shafts = @next_shafts(crank, controls)
  forces = @forces(controls)

  state = @turn(crank, shafts)
  @count_distance_and_fuel(engine_speed, controls.throttle)
  @warm(shafts.shoes.friction)
  @count_energy(forces, shafts.drum)
  state
}

// Turns the shafts for one tick, and returns the state that the clutch was in. `crank` is the
// engine's shaft before the belt's ratio.
fn Drive.turn(edit self, crank: Shaft, shafts: Shafts) -> ClutchState {
  @grip = @parts.clutch.grip(@motion.shoe_speed, @clutch_heat.celsius)
  (state, motion) = clutch.engage(@grip, @tally.state, shafts)
  @motion = motion
  @engine_torque = crank.torque - crank.friction.copysign(@motion.engine_speed)
  state
}

// Returns the three shafts as they're turning now, with the torques of the next tick.
fn Drive.next_shafts(self, crank: Shaft, controls: Controls) -> Shafts {
  belt_grip = @pulleys.grip()
  Shafts {
    engine: crank.geared_down(@pulleys.fit.ratio()),
    shoes: Shaft {
      inertia: @parts.driven.inertia,
      speed: @motion.shoe_speed,
      friction: @parts.belt.drag * belt_grip,
    },
    drum: @parts.vehicle.shaft(@motion.drum_speed, @motion.clutch_torque, @conditions(controls)),
    belt_grip,
    seconds: @setup.tick_seconds,
  }
}

fn Drive.forces(self, controls: Controls) -> Forces {
  @parts.vehicle.forces(@motion.drum_speed, @motion.clutch_torque, @conditions(controls))
}

fn Drive.conditions(self, controls: Controls) -> Conditions {
  Conditions {
    gradient: controls.gradient,
    brake_force: controls.brake_force,
    air_density: @setup.air_density,
  }
}

// Turns this tick's friction into heat. `belt_drag` is the torque that the belt lost by wedging.
fn Drive.warm(edit self, belt_drag: F64) {
  (air, seconds) = (@setup.air_celsius, @setup.tick_seconds)
  belt_power =
    (@motion.belt_torque * @motion.belt_slip()).abs() + belt_drag * @motion.shoe_speed.abs()
  clutch_power = (@motion.clutch_torque * @motion.clutch_slip()).abs()
  @belt_heat.add(belt_power * seconds, @parts.belt.cooling, air, seconds)
  @clutch_heat.add(clutch_power * seconds, @parts.clutch.cooling, air, seconds)
}

// Adds this tick's distance and fuel. `engine_speed` is as it was when the tick started.
fn Drive.count_distance_and_fuel(edit self, engine_speed: F64, throttle: F64) {
  @distance += @road_speed() * @setup.tick_seconds
  @fuel_grams += @parts.engine.fuel_flow(engine_speed, throttle) * @setup.tick_seconds
}

// Adds this tick to the account. `forces` and `drum` are as they were when it started.
fn Drive.count_energy(edit self, forces: Forces, drum: Shaft) {
  seconds = @setup.tick_seconds
  rubbed = drum.rubbed_angle(@motion.drum_speed, seconds) * @parts.vehicle.reach()
  @energy.add_engine(@engine_torque * @engine_speed() * seconds)
  @energy.add_road(forces, @road_speed() * seconds, rubbed)
  @energy.motion = @kinetic_energy() - @base_kinetic_energy
}

fn Drive.kinetic_energy(self) -> F64 {
  energy.of_turning(@parts.engine.inertia, @engine_speed())
    + energy.of_turning(@parts.driven.inertia, @motion.shoe_speed)
    + energy.of_turning(@parts.vehicle.drum_inertia(), @motion.drum_speed)
}

fn Drive.engine_speed(self) -> F64 { @motion.engine_speed * @pulleys.fit.ratio() }

fn Drive.road_speed(self) -> F64 { @motion.drum_speed * @parts.vehicle.reach() }
