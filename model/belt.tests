import ./samples { stock_belt }

test "a worn belt is longer and narrower" {
  expect stock_belt.length_at(0.0) == 0.792 and stock_belt.narrowing_at(0.0) == 0.0
  expect stock_belt.length_at(0.5).is_near(0.794, 1e-12) and stock_belt.narrowing_at(1.0) == 0.0015
}

test "the wedge sets the sheaves' travel and the grip" {
  expect stock_belt.travel_per_radius().is_near(0.5359, 1e-4)
  expect stock_belt.pull_per_clamp().is_near(0.9317, 1e-4)
}

test "a belt wears twice as fast when it's 15 degrees hotter" {
  expect stock_belt.wear_after(0.25, 1e8, 80.0) == 0.5
  expect stock_belt.wear_after(0.25, 1e8, 95.0) == 0.75
}

test "wear needs friction, and ends at worn out, however hot the belt is" {
  expect stock_belt.wear_after(0.25, 0.0, 1e9) == 0.25
  expect stock_belt.wear_after(0.25, 1.0, 1e9) == 1.0
}
