test "a number that's out of range is refused by name" {
  expect share("gear.loss", 2.0) fails BadValue {
    field: "gear.loss",
    reason: "must be from 0 to 1, but is 2",
  }
}

test "zero is not negative, but isn't positive either" {
  expect not_negative("x", 0.0) succeeds
  expect positive("x", 0.0) fails BadValue { .. }
}

test "no range has a NaN or an infinity" {
  value = each(F64.nan(), F64.infinity(), -F64.infinity())
  expect positive("x", value) fails BadValue { .. }
  expect not_negative("x", value) fails BadValue { .. }
  expect share("x", value) fails BadValue { .. }
  expect acute_degrees("x", value) fails BadValue { .. }
}
