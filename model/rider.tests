const goal = Goal { target_speed: 10.0, max_brake_force: 5000.0, gradient: 0.0 }

fn off_target(kmh: F64) -> Scooter {
  Scooter { speed: 10.0 + kmh / 3.6, mass: 200.0, seconds: 0.01 }
}

test "over 2 km/h from the target, it doesn't matter what the rider has learned" {
  var rider = Rider { steady_effort: each(-3.0, 0.0, 3.0) }
  expect rider.chase(goal, off_target(2.001)) == Choice { throttle: 0.0, brake_force: 5000.0 }
  expect rider.chase(goal, off_target(-2.001)) == Choice { throttle: 1.0, brake_force: 0.0 }
}

test "the rider learns from a miss, unless the control that would mend it is at its stop" {
  var rider = Rider {}
  _ = rider.chase(goal, off_target(-1.5))
  _ = rider.chase(Goal { ..goal, max_brake_force: 50.0 }, off_target(1.5))
  expect rider.steady_effort == 0.0

  expect rider.chase(goal, off_target(-0.5)).throttle.is_near(0.5, 1e-9)
  expect rider.steady_effort.is_near(0.0025, 1e-9)
}

test "a target of 0 makes the rider forget the last one's effort" {
  var rider = Rider { steady_effort: -0.5 }
  _ = rider.chase(Goal { ..goal, target_speed: 0.0 }, off_target(0.0))
  expect rider == Rider {}
}

const driving = Choice { throttle: 1.0, brake_force: 0.0 }
const standing = Scooter { speed: 0.0, mass: 200.0, seconds: 0.01 }

fn brake_at_rest(last: F64, next: F64) -> F64 {
  hold_hill(driving, goal, standing, Pulls { hill: 500.0, last, next }).brake_force
}

test "the brake comes off once two ticks' pulls hold the hill, or one would overcome the brake" {
  expect brake_at_rest(499.0, 600.0) == 5000.0 and brake_at_rest(600.0, 499.0) == 5000.0
  expect brake_at_rest(501.0, 501.0) == 0.0 and brake_at_rest(0.0, 5501.0) == 0.0
}

test "on the tick when a climb ends, the rider brakes only if the throttle may be shut" {
  stopping = Scooter { ..standing, speed: 0.01 }
  pulls = Pulls { hill: 500.0, last: 0.0, next: 0.0 }
  creep = Goal { ..goal, target_speed: 0.5 }
  expect hold_hill(driving, creep, stopping, pulls) == Choice { throttle: 0.0, brake_force: 5000.0 }
  expect hold_hill(driving, goal, stopping, pulls) == driving
}
