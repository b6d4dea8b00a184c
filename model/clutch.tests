import ./samples { stock_clutch }
import ./shafts { Shaft }

test "the shoes reach the drum when they overcome their springs" {
  // 200 g at 45 mm pulls with 140 N at 124.7 rad/s.
  expect not stock_clutch.grip(124.0, 30.0).is_touching
  expect stock_clutch.grip(124.0, 30.0).holding_torque == 0.0
  expect stock_clutch.grip(125.0, 30.0).is_touching
}

test "the grip agrees with a hand calculation, and fades when it's hot" {
  // Three shoes each press with 360 - 140 N, at 62.5 mm.
  expect stock_clutch.grip(200.0, 30.0).sliding_torque.is_near(16.5, 1e-9)
  expect stock_clutch.grip(200.0, 30.0).holding_torque.is_near(18.975, 1e-9)
  expect stock_clutch.grip(200.0, 350.0).sliding_torque.is_near(8.25, 1e-9)
}

const firm = Grip { is_touching: true, sliding_torque: 10.0, holding_torque: 12.0 }

// Shafts whose clutch has to pass `steady + gap` to end the tick at one speed, and then `steady`.
fn bench(gap: F64, steady: F64) -> Shafts {
  Shafts {
    engine: Shaft { inertia: 1.0, speed: 100.0 + gap, torque: 2.0 * steady },
    shoes: Shaft { inertia: 1.0, speed: 100.0 + gap },
    drum: Shaft { inertia: 2.0, speed: 100.0 },
    belt_grip: 1000.0,
    seconds: 1.0,
  }
}

fn outcome(before: ClutchState, gap: F64, steady: F64) -> (ClutchState, F64) {
  (state, motion) = engage(firm, before, bench(gap, steady))
  (state, motion.clutch_torque)
}

test "it slips until its friction can close the gap" {
  before = each(ClutchState.open, ClutchState.slipping)
  way = each(-1.0, 1.0)
  expect outcome(before, 7.0 * way, 4.0 * way) == (:slipping, 10.0 * way)
  expect outcome(before, 6.0 * way, 4.0 * way) == (:locked, 10.0 * way)
}

test "it doesn't lock as one speed passes the other under too much torque" {
  expect outcome(:slipping, 5.0, -13.0) == (:slipping, -8.0)
  expect outcome(:slipping, 5.0, -12.0) == (:locked, -7.0)
}

test "once it's locked, it holds up to its static friction, and then slides" {
  way = each(-1.0, 1.0)
  expect outcome(:locked, 0.0, 12.0 * way) == (:locked, 12.0 * way)
  expect outcome(:locked, 0.0, 12.5 * way) == (:slipping, 10.0 * way)
}

test "it's open when the shoes are off the drum, even if the speeds are equal" {
  (state, motion) = engage(stock_clutch.grip(100.0, 30.0), each(ClutchState.all), bench(0.0, 0.0))
  expect state == :open and motion.clutch_torque == 0.0
}

test "slipping never takes heat out of the clutch" (before: ClutchState, gap: i8, steady: i8) {
  (_, motion) = engage(firm, before, bench(F64(gap), F64(steady)))
  expect motion.clutch_torque * (motion.shoe_speed - motion.drum_speed) >= 0.0
}
