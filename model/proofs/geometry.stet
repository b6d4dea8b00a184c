// Lemmas about the belt's path.

part of geometry

proof fn series_is_smooth(a: F64, b: F64) {
  require -0.6 <= a <= 0.6, -0.7 <= b <= 0.7, (a - b).abs() <= 1e-11
  claim (detour_series(a) - detour_series(b)).abs() <= 1e-8

  spec p = a * a
  spec q = b * b
  prove (p - q).abs() <= 2e-11
  prove (p * p - q * q).abs() <= 4e-11
  prove (p * p * p - q * q * q).abs() <= 8e-11
}

// The slope at a lean predicts what a small step back from it does.
proof fn is_nearly_straight(lean: F64, step: F64) {
  require lean.abs() <= 0.515, step.abs() <= 0.0036
  claim (spare_taken(lean - step) - spare_taken(lean) + step * slope_at(lean)).abs()
    <= 0.006 * step.abs() + 1e-13
}

// So a step of Newton's method leaves little of the miss. This is that sum, without the series.
proof fn miss_shrinks(before: F64, after: F64, spare: F64, step: F64, slope: F64) {
  require before.abs() <= 2.0, after.abs() <= 2.0, spare.abs() <= 2.0
  require 2.0 <= slope <= 4.3, step.abs() <= 0.0036
  require (step * slope - (before - spare)).abs() <= 1e-15
  require step.abs() <= 0.5 * (before - spare).abs() + 1e-15
  require (after - before + step * slope).abs() <= 0.006 * step.abs() + 1e-13
  claim (after - spare).abs() <= 0.003 * (before - spare).abs() + 1e-12
}

// A lean that nearly takes up the spare length gives nearly the driver's radius that was wanted.
proof fn radius_is_near(
  radius: F64,
  wanted: F64,
  centers: F64,
  length: F64,
  lean: F64,
  extra: F64,
) {
  require is_in_reach(wanted, centers, length), lean.abs() <= 0.52, -0.1 <= extra <= 0.5
  require identical(radius, radii(lean * centers / 2.0, centers, length, extra).0)
  require (pi * lean + extra - spare_length(wanted, centers, length)).abs() <= 1e-7
  claim (radius - wanted).abs() <= 1e-7
}

proof fn gap_is_bounded(gap: F64, lean: F64, centers: F64) {
  require min_centers <= centers <= max_centers, lean.abs() <= 0.52
  require (gap - lean * centers).abs() <= 1e-12
  claim gap.abs() <= 0.53 * centers
}

// A belt that's no higher on the driver, and no shorter, is no lower on the driven pulley.
pub proof fn keeps_both_pulleys(top: F64, shortest: F64, radius: F64, length: F64, centers: F64) {
  require has_room(top, centers, shortest), is_in_reach(radius, centers, length)
  require 0.00099 <= radius <= top + 1e-9, length >= shortest
  claim Fit.new(radius, centers, length).has_both_pulleys()

  (a, b) = (Fit.new(top, centers, shortest), Fit.new(radius, centers, length))
  detour_changes_slowly(
    a.driven_radius - a.driver_radius,
    b.driven_radius - b.driver_radius,
    centers,
  )
  paths_compare(a.path(top), b.path(radius), centers)
}

// A fit as plain numbers, with the driver's radius that was wanted of it.
spec data Path { wanted: F64, driver: F64, driven: F64, detour: F64, length: F64 }

spec fn Fit.path(self, wanted: F64) -> Path {
  detour = @centers * detour_series((@driven_radius - @driver_radius) / @centers)
  Path { wanted, driver: @driver_radius, driven: @driven_radius, detour, length: @length }
}

spec fn Path.is_taut(self, centers: F64) -> Bool {
  0.0 <= @wanted <= 2.0
    and (@driver - @wanted).abs() <= 1e-7
    and (@driven - @driver).abs() <= 0.53 * centers
    and @detour.abs() <= 3.0
    and 0.0 <= @length <= 11.0
    and (2.0 * centers + pi * (@driver + @driven) + @detour - @length).abs() <= 1e-6
}

// A radius adds pi times itself to the path, and the detour can take back at most twice itself.
proof fn paths_compare(a: Path, b: Path, centers: F64) {
  require min_centers <= centers <= max_centers, a.is_taut(centers), b.is_taut(centers)
  require b.wanted <= a.wanted + 1e-9, b.length >= a.length
  require (a.detour - b.detour).abs()
    <= 2.0 * ((a.driven - a.driver) - (b.driven - b.driver)).abs() + 1e-9
  claim if a.driven >= min_radius and b.wanted >= 0.00099 {
    b.driver >= 0.0009 and b.driven >= 0.0009
  }
}

proof fn detour_changes_slowly(a_gap: F64, b_gap: F64, centers: F64) {
  (a, b) = (a_gap / centers, b_gap / centers)

  require min_centers <= centers <= max_centers,
    a_gap.abs() <= 0.53 * centers,
    b_gap.abs() <= 0.53 * centers

  claim (centers * detour_series(a)).abs() <= 3.0, (centers * detour_series(b)).abs() <= 3.0
  claim (centers * detour_series(a) - centers * detour_series(b)).abs()
    <= 2.0 * (a_gap - b_gap).abs() + 1e-9

  series_changes_slowly(a, b)
  scales_by_centers(detour_series(a), detour_series(b), a_gap, b_gap, centers)
}

proof fn scales_by_centers(a: F64, b: F64, a_gap: F64, b_gap: F64, centers: F64) {
  require min_centers <= centers <= max_centers,
    a_gap.abs() <= 0.53 * centers,
    b_gap.abs() <= 0.53 * centers
  require a.abs() <= 1.0,
    b.abs() <= 1.0,
    (a - b).abs() <= 1.9 * (a_gap / centers - b_gap / centers).abs() + 1e-12
  claim (centers * a).abs() <= 3.0, (centers * b).abs() <= 3.0
  claim (centers * a - centers * b).abs() <= 2.0 * (a_gap - b_gap).abs() + 1e-9

  lean_gap = (a_gap / centers - b_gap / centers).abs()
  prove (centers * lean_gap - (a_gap - b_gap).abs()).abs() <= 1e-12
  prove centers * (a - b).abs() <= 1.9 * (centers * lean_gap) + 1e-11
}

proof fn series_changes_slowly(a: F64, b: F64) {
  require a.abs() <= 0.54, b.abs() <= 0.54
  claim (detour_series(a) - detour_series(b)).abs() <= 1.9 * (a - b).abs() + 1e-12
  claim detour_series(a).abs() <= 1.0, detour_series(b).abs() <= 1.0

  (p, q) = (a * a, b * b)
  prove 0.0 <= p <= 0.3 and 0.0 <= q <= 0.3
  prove (p - q).abs() <= 1.1 * (a - b).abs() + 1e-14
  powers_change_slowly(p, q)
}

proof fn powers_change_slowly(p: F64, q: F64) {
  require 0.0 <= p <= 0.3, 0.0 <= q <= 0.3
  claim (p * p - q * q).abs() <= (p - q).abs() + 1e-14
  claim (p * p * p - q * q * q).abs() <= (p - q).abs() + 1e-14
  claim (p * p * p * p - q * q * q * q).abs() <= (p - q).abs() + 1e-14
  claim (p * p * p * p * p - q * q * q * q * q).abs() <= (p - q).abs() + 1e-14
}
