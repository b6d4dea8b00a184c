const hill: [Point; 3] = [
  Point { x: 0.0, y: 10.0 },
  Point { x: 2.0, y: 20.0 },
  Point { x: 6.0, y: 0.0 },
]

test "a curve is straight between its points, and level beyond them" {
  expect [0.0, 1.0, 2.0, 5.0, 6.0].map(x => at(hill, x)) == [10.0, 15.0, 20.0, 5.0, 0.0]
  expect at(hill, -1.0) == 10.0 and at(hill, 99.0) == 0.0
  expect at(hill[..1], 5.0) == 10.0
}

test "the slope changes gradually across a corner, over half of the shorter line to each side" {
  xs = [0.0, 1.0, 2.0, 2.5, 3.0, 4.0, 6.0]
  expect xs.map(x => at(slopes(hill), x)) == [5.0, 5.0, 0.0, -2.5, -5.0, -5.0, -5.0]
}

test "a curve needs enough points" {
  expect check("ramp", hill, 3) succeeds
  expect check("ramp", hill[..1], 2) fails BadValue { reason: "must have at least 2 points", .. }
}

test "a point that's out of order, repeated or not a number is named" {
  x = each(1.0, 2.0, F64.nan())
  points = [hill[0], hill[1], Point { x, y: 1.0 }]
  expect check("ramp", points, 2) fails BadValue { field: "ramp[2].x", .. }
}

test "a negative height is named" {
  expect check("ramp", [Point { x: 0.0, y: -1.0 }], 1) fails BadValue { field: "ramp[0].y", .. }
}
