import ./samples { stock_vehicle }

const simple = Vehicle { ..stock_vehicle, mass: 100.0, wheel_radius: 0.2, final_ratio: 10.0 }

test "the scooter's mass is felt at the drum" {
  shaft = simple.shaft(0.0, 0.0, Conditions { gradient: 0.0, brake_force: 0.0, air_density: 1.2 })
  expect shaft.inertia.is_near(0.006 + 0.04, 1e-12) and shaft.torque == 0.0
}

test "the road's forces agree with a hand calculation, in either direction" {
  // A slope of 3 in 4 has a sine of 0.6 and a cosine of 0.8. The drum's 500 rad/s is 10 m/s.
  way = each(-1.0, 1.0)
  conditions = Conditions { gradient: 0.75, brake_force: 50.0, air_density: 1.2 }
  shaft = simple.shaft(500.0 * way, 10.0 * way, conditions)
  expect shaft.torque.is_near(-588.399 * 0.02, 1e-6)
  expect shaft.friction.is_near((14.1216 + 36.0 + 50.0) * 0.02 + 0.4, 1e-5)
}
