// Measures the path as it would be drawn: two tangents and two arcs.
fn drawn_length(driver: F64, driven: F64, centers: F64) -> F64 {
  gap = driven - driver
  tangent = (centers * centers - gap * gap).sqrt()
  angle = gap.atan2(tangent)
  2.0 * tangent + driver * (pi - 2.0 * angle) + driven * (pi + 2.0 * angle)
}

test "equal pulleys have a ratio of one, and equal wraps" {
  fit = Fit(0.04, 0.25, 0.5 + 0.08 * pi)
  expect fit.ratio().is_near(1.0, 1e-12) and fit.wrap_ratio().is_near(1.0, 1e-12)
}

test "the belt wraps less of the smaller pulley" {
  // The belt leans by 30 degrees, so it wraps 120 and 240.
  fit = Fit(0.02, 0.2, drawn_length(0.02, 0.12, 0.2))
  expect fit.ratio().is_near(6.0, 1e-4) and fit.wrap_ratio().is_near(0.5, 1e-5)
}

test "the radii agree with a drawing, at every size and lean that's allowed" {
  centers = each(min_centers, 0.26, max_centers)
  var allowed = 0
  for i in 1..100 {
    for j in 1..100 {
      driver = centers * F64(i) / 100.0
      driven = centers * F64(j) / 100.0
      length = drawn_length(driver, driven, centers)
      if not can_fit(driver, centers, length) { continue }

      allowed += 1
      fit = Fit(driver, centers, length)
      expect drawn_length(fit.driver_radius, fit.driven_radius, centers).is_near(length, 3e-6)
      expect fit.driver_radius.is_near(driver, 1e-9)

      // The belt wraps at least two radians of the driven pulley, so this is half of that error.
      expect fit.driven_radius.is_near(driven, 1.5e-6)
    }
  }

  expect allowed > 2500
}

test "a belt that's too short, too long or too steep can't fit" {
  expect can_fit(0.024, 0.26, 0.79)
  expect not can_fit(0.024, 0.26, 0.59)
  expect not can_fit(0.13, 0.26, 1.4)
  expect not can_fit(0.01, 0.26, drawn_length(0.01, 0.15, 0.26))
  expect not can_fit(0.15, 0.26, drawn_length(0.15, 0.01, 0.26))
  expect not can_fit(F64.nan(), 0.26, 0.79) and not can_fit(0.024, 0.26, F64.nan())
}
