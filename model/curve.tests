const hill: [Point; 3] = [
  Point { x: 0.0, y: 10.0 },
  Point { x: 2.0, y: 20.0 },
  Point { x: 6.0, y: 0.0 },
]

test "a curve is straight between its points, and level beyond them" {
  expect [0.0, 1.0, 2.0, 5.0, 6.0].map(x => at(hill, x)) == [10.0, 15.0, 20.0, 5.0, 0.0]
  expect at(hill, -1.0) == 10.0 and at(hill, 99.0) == 0.0
  expect at(hill[..1], 5.0) == 10.0
}

test "the slope is averaged over a stretch that's centered on x" {
  xs = [1.0, 1.5, 1.75, 2.0, 2.25, 2.5, 4.0]
  expect xs.map(x => average_slope(hill, x, 1.0)) == [5.0, 5.0, 2.5, 0.0, -2.5, -5.0, -5.0]
}

test "past either end, the slopes inside are mirrored" {
  // From 0, the stretch has 2 of the climb and 0.5 of the descent to either side.
  xs = [0.0, 1.0, 2.5, 4.0, 6.0]
  expect xs.map(x => average_slope(hill, x, 5.0)) == [3.0, 2.0, -1.0, -4.0, -5.0]
}

test "a curve needs enough points" {
  expect check("ramp", hill, 3) succeeds
  expect check("ramp", hill[..1], 2) fails BadValue { reason: "must have at least 2 points", .. }
}

test "a point that's out of order, repeated or not a number is named" {
  x = each(1.0, 2.0, F64.nan())
  points = [hill[0], hill[1], Point { x, y: 1.0 }]
  expect check("ramp", points, 2) fails BadValue { field: "ramp[2].x", .. }
}

test "a negative height is named" {
  expect check("ramp", [Point { x: 0.0, y: -1.0 }], 1) fails BadValue { field: "ramp[0].y", .. }
}
