test "an insulated part keeps all its heat" {
  expect Cooling { heat_capacity: 500.0, conductance: 0.0 }.warmth_after(10.0, 1000.0, 1.0) == 12.0
}

test "a part settles where it sheds as much as it takes in" {
  cooling = Cooling { heat_capacity: each(1e-6, 500.0), conductance: 10.0 }
  var warmth = 0.0
  for _ in 0..2000 { warmth = cooling.warmth_after(warmth, 400.0, 1.0) }
  expect warmth.is_near(40.0, 1e-6)
}
