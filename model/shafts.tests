const at_rest = Shafts {
  engine: Shaft { inertia: 1.0, speed: 0.0, torque: 16.0 },
  shoes: Shaft { inertia: 1.0, speed: 0.0 },
  drum: Shaft { inertia: 2.0, speed: 0.0 },
  belt_grip: 100.0,
  seconds: 0.5,
}

fn speeds(motion: Motion) -> [F64; 3] {
  [motion.engine_speed, motion.shoe_speed, motion.drum_speed]
}

test "joined shafts speed up as one" {
  motion = at_rest.with_clutch_joined()
  expect speeds(motion) == [2.0, 2.0, 2.0]
  expect motion.belt_torque == 12.0 and motion.clutch_torque == 8.0
}

test "a belt that can't carry the torque slips, and lets the engine race" {
  motion = Shafts { ..at_rest, belt_grip: 6.0 }.with_clutch_joined()
  expect speeds(motion) == [5.0, 1.0, 1.0]
  expect motion.belt_torque == 6.0 and motion.clutch_torque == 4.0
}

test "the drum gets only the clutch's torque" {
  expect speeds(at_rest.with_clutch_torque(0.0)) == [4.0, 4.0, 0.0]
  expect speeds(at_rest.with_clutch_torque(4.0)) == [3.0, 3.0, 1.0]
}

test "friction stops a shaft, and doesn't turn it back" {
  way = each(-1.0, 1.0)
  expect Shaft { inertia: 1.0, speed: 3.0 * way, friction: 2.0 }.speed_after(1.0) == way
  expect Shaft { inertia: 1.0, speed: 3.0 * way, friction: 50.0 }.speed_after(1.0) == 0.0
}

test "friction rubs over the way that it takes to slow a shaft, and not while it holds one" {
  way = each(-1.0, 1.0)
  shaft = Shaft { inertia: 1.0, speed: 4.0 * way, friction: 2.0 }
  expect shaft.rubbed_angle(2.0 * way, 1.0) == 3.0
  expect Shaft { ..shaft, friction: 16.0 }.rubbed_angle(0.0, 1.0) == 0.5
  expect Shaft { ..shaft, speed: 0.0, torque: way }.rubbed_angle(0.0, 1.0) == 0.0
}

test "gearing keeps a shaft's energy and power" {
  shaft = Shaft { inertia: 3.0, speed: 8.0, torque: 5.0, friction: 1.0 }
  expect shaft.geared_down(2.0) == Shaft { inertia: 12.0, speed: 4.0, torque: 10.0, friction: 2.0 }
}

type Sample { inertia: u8, speed: i8, torque: i8, friction: u8 }

fn Sample.shaft(self) -> Shaft {
  Shaft {
    inertia: F64(@inertia) / 16.0 + 0.01,
    speed: F64(@speed),
    torque: F64(@torque),
    friction: F64(@friction),
  }
}

fn sample_shafts(samples: [Sample; 3], grip: u8) -> Shafts {
  Shafts {
    engine: samples[0].shaft(),
    shoes: samples[1].shaft(),
    drum: samples[2].shaft(),
    belt_grip: F64(grip),
    seconds: 0.25,
  }
}

test "the torque of a joined clutch is what makes the speeds meet" (
  samples: [Sample; 3],
  grip: u8,
) {
  shafts = sample_shafts(samples, grip)
  joined = shafts.with_clutch_joined()
  free = shafts.with_clutch_torque(joined.clutch_torque)
  for i in 0..3 { expect speeds(free)[i].is_near(speeds(joined)[i], 1e-7) }
}

test "the belt never pulls harder than its grip, or against its slip" (
  samples: [Sample; 3],
  grip: u8,
  torque: i8,
) {
  shafts = sample_shafts(samples, grip)
  motion = each(shafts.with_clutch_joined(), shafts.with_clutch_torque(F64(torque)))
  expect motion.belt_torque.abs() <= F64(grip)
  expect motion.belt_torque * (motion.engine_speed - motion.shoe_speed) >= -1e-7
}
