// Lemmas about the belt's path.

part of geometry

proof fn series_is_smooth(a: F64, b: F64) {
  require -0.6 <= a <= 0.6, -0.7 <= b <= 0.7, (a - b).abs() <= 1e-11
  claim (detour_series(a) - detour_series(b)).abs() <= 1e-8

  spec p = a * a
  spec q = b * b
  prove (p - q).abs() <= 2e-11
  prove (p * p - q * q).abs() <= 4e-11
  prove (p * p * p - q * q * q).abs() <= 8e-11
}

// The slope at a lean predicts what a small step back from it does.
proof fn is_nearly_straight(lean: F64, step: F64) {
  require lean.abs() <= 0.515, step.abs() <= 0.0036
  claim (spare_taken(lean - step) - spare_taken(lean) + step * slope_at(lean)).abs()
    <= 0.006 * step.abs() + 1e-13
}

// So a step of Newton's method leaves little of the miss. This is that sum, without the series.
proof fn miss_shrinks(before: F64, after: F64, spare: F64, step: F64, slope: F64) {
  require before.abs() <= 2.0, after.abs() <= 2.0, spare.abs() <= 2.0
  require 2.0 <= slope <= 4.3, step.abs() <= 0.0036
  require (step * slope - (before - spare)).abs() <= 1e-15
  require step.abs() <= 0.5 * (before - spare).abs() + 1e-15
  require (after - before + step * slope).abs() <= 0.006 * step.abs() + 1e-13
  claim (after - spare).abs() <= 0.003 * (before - spare).abs() + 1e-12
}

// A lean that nearly takes up the spare length gives nearly the driver's radius that was wanted.
proof fn radius_is_near(
  radius: F64,
  wanted: F64,
  centers: F64,
  length: F64,
  lean: F64,
  extra: F64,
) {
  require is_in_reach(wanted, centers, length), lean.abs() <= 0.52, -0.1 <= extra <= 0.5
  require identical(radius, radii(lean * centers / 2.0, centers, length, extra).0)
  require (pi * lean + extra - spare_length(wanted, centers, length)).abs() <= 1e-7
  claim (radius - wanted).abs() <= 1e-7
}
