import ./samples { stock_engine }

fn net_torque(rpm: F64, throttle: F64) -> F64 {
  shaft = stock_engine.shaft(from_rpm(rpm), throttle)
  shaft.torque - shaft.friction
}

test "the throttle goes from engine braking to the torque curve" {
  expect net_torque(5500.0, 0.0).is_near(-1.1, 1e-9)
  expect net_torque(5500.0, 0.5).is_near(3.85, 1e-9)
  expect net_torque(5500.0, 1.0).is_near(8.8, 1e-9)
}

test "the governor opens the throttle below idle" {
  expect net_torque(1700.0, 0.0).is_near(-0.34, 1e-9)
  expect net_torque(1500.0, 0.0).is_near(5.0, 1e-9)
}

test "an engine that's turned backward still loses energy to its friction" {
  expect stock_engine.shaft(from_rpm(-1000.0), 0.0).friction.is_near(0.2, 1e-9)
}

test "the limiter cuts the fuel" {
  expect net_torque(8800.0, 1.0) > 5.0
  expect net_torque(9000.0, 1.0).is_near(-1.8, 1e-9)
}

test "the limit can't be below idle" {
  expect Engine { ..stock_engine, limit_rpm: 1000.0 }.check() fails limits.BadValue {
    field: "engine.limit_rpm",
    ..,
  }
}

fn flow(rpm: F64, throttle: F64) -> F64 { stock_engine.fuel_flow(from_rpm(rpm), throttle) }

test "the throttle goes from the shut fuel curve to the open one" {
  expect flow(5500.0, 0.0).is_near(0.065, 1e-9)
  expect flow(5500.0, 0.2).is_near(0.142, 1e-9)
  expect flow(5500.0, 1.0).is_near(0.45, 1e-9)
}

test "the fuel goes by the opening that the governor and the limiter leave" {
  expect flow(1500.0, 0.0).is_near(0.09, 1e-9)
  expect flow(9000.0, 1.0).is_near(0.1, 1e-9)
}
