// A rider who follows a target speed, with only the throttle and the brake.

// What the rider is asked to do during one tick, and on what road.
pub data Goal {
  // In m/s. It needn't be reachable.
  target_speed: F64,
  // The most brake force that the rider may use, in N at the road.
  max_brake_force: F64,
  // The road's rise over its run, so 0.1 is a 10% climb and -0.1 a descent.
  gradient: F64,
}

// The scooter as a tick starts, and that tick's length. The mass includes its wheels' inertia.
pub data Scooter { speed: F64, mass: F64, seconds: F64 }

// The hill's pull backward and the clutch's pull forward, in N at the road. The clutch's is from
// the last tick, and as it's expected for the next.
pub data Pulls { hill: F64, last: F64, next: F64 }

pub data Choice { throttle: F64, brake_force: F64 }

// The rider makes one effort, which opens the throttle if it's positive and brakes if it's
// negative. `steady_effort` is what they've found that it takes to stay at the target.
pub data Rider { steady_effort: F64 = 0.0 }

// Further than this from the target, in m/s, the rider has no choice to make.
const band = 2.0 / 3.6

// Each km/h too slow adds a whole throttle's effort. With a quarter of that, the clutch bites too
// late to start the city cycle within the band.
const effort_per_shortfall = 3.6

// A lasting miss adds as much again to the steady effort in this time. It has to be well over the
// half second that a slipping clutch takes to answer the throttle, or the throttle would hunt.
const learning_seconds = 2.0

// An effort of -1 slows the scooter by this many m/s², about as fast as full throttle speeds it up.
const braking_per_effort = 5.0

// Chooses the throttle and the brake that bring the scooter to its target.
pub fn Rider.chase(edit self, goal: Goal, scooter: Scooter) -> Choice {
  shortfall = goal.target_speed - scooter.speed
  if goal.target_speed == 0.0 { @steady_effort = 0.0 }
  if goal.target_speed == 0.0 or scooter.speed - goal.target_speed > band {
    return Choice { throttle: 0.0, brake_force: goal.max_brake_force }
  }

  if shortfall > band { return Choice { throttle: 1.0, brake_force: 0.0 } }

  correction = effort_per_shortfall * shortfall
  effort = @steady_effort + correction
  brake_force = -effort * braking_per_effort * scooter.mass

  // Nothing is learned while a control is at its stop, since that would have to be unlearned later.
  can_do_more = if shortfall > 0.0 { effort < 1.0 } else { brake_force < goal.max_brake_force }
  if can_do_more {
    @steady_effort += correction * scooter.seconds / learning_seconds
  }

  if effort > 0.0 {
    return Choice { throttle: min(effort, 1.0), brake_force: 0.0 }
  }

  Choice {
    throttle: 0.0,
    brake_force: if brake_force > 0.0 { min(brake_force, goal.max_brake_force) } else { 0.0 },
  }
}

// Returns a choice with all the allowed brake added, if the scooter could roll back without it.
pub fn hold_hill(choice: Choice, goal: Goal, scooter: Scooter, pulls: Pulls) -> Choice {
  // A clutch can chatter, so one tick's pull isn't trusted.
  could_roll_back =
    scooter.speed < 0.0 or scooter.speed_after(min(pulls.last, pulls.next) - pulls.hill) < 0.0

  // If the clutch would drag the scooter forward anyway, the brake would have to come off a tick
  // later, and would only have taken away the speed that carries it through that tick.
  is_dragged_on = scooter.speed_after(pulls.next - pulls.hill - goal.max_brake_force) > 0.0
  if not could_roll_back or is_dragged_on { return choice }

  if scooter.speed <= 0.0 {
    return Choice { ..choice, brake_force: goal.max_brake_force }
  }

  // It stops within this tick. To brake now, the rider has to be free to shut the throttle.
  if goal.target_speed - scooter.speed > band { return choice }
  Choice { throttle: 0.0, brake_force: goal.max_brake_force }
}

// Returns the speed at the end of the tick, if just this force acts.
fn Scooter.speed_after(self, force: F64) -> F64 { @speed + force / @mass * @seconds }
