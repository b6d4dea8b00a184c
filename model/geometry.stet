// Where a taut belt sits on two pulleys. Lengths are in meters, along the belt's cords.
//
// The *lean* is the sine of the angle between the belt's straight runs and the line through both
// shafts, which is (driven radius - driver radius) / centers.

part proofs/geometry

import math { pi }

// Two pulley radii, and the belt that they fit.
pub type Fit {
  pub readonly driver_radius: F64,
  pub readonly driven_radius: F64,
  pub readonly centers: F64,
  pub readonly length: F64,
}
  claim fits(@driver_radius, @driven_radius, @centers, @length)

// **Rule 1.** The path around both pulleys is as long as the belt, to within 0.001 mm. That leaves
// most of the rule's 0.01 mm for the terms that `detour_series` drops.
pub spec fn fits(driver_radius: F64, driven_radius: F64, centers: F64, length: F64) -> Bool {
  detour = centers * detour_series((driven_radius - driver_radius) / centers)
  (2.0 * centers + pi * (driver_radius + driven_radius) + detour - length).abs() <= 1e-6
}

// The series for 2 (sqrt(1 - lean²) + lean asin(lean) - 1). Handbooks stop at its first term.
spec fn detour_series(lean: F64) -> F64 {
  q = lean * lean
  q
    + q * q / 12.0
    + q * q * q / 40.0
    + q * q * q * q * 5.0 / 448.0
    + q * q * q * q * q * 7.0 / 1152.0
}

// Within these limits, the series is right to 0.003 mm. A scooter leans by about 0.15.
pub const min_centers = 0.01
pub const max_centers = 2.0
const max_lean = 0.5
const min_radius = 0.001

// Neither radius is much under `min_radius`.
pub spec fn Fit.has_both_pulleys(self) -> Bool {
  @driver_radius >= 0.0009 and @driven_radius >= 0.0009
}

// What `can_fit` shows of a layout. The two shares of the centers come from `max_lean`.
pub spec fn has_room(driver_radius: F64, centers: F64, length: F64) -> Bool {
  min_centers <= centers <= max_centers
    and min_radius <= driver_radius <= 1.7
    and 0.0 <= length <= 10.5
    and 0.684 * centers <= length - 2.0 * pi * driver_radius <= 3.827 * centers
    and is_in_reach(driver_radius, centers, length)
    and Fit.new(driver_radius, centers, length).driven_radius >= min_radius
}

// What `Fit.new` needs. It's a little looser, so it covers whatever lies between two such layouts.
pub spec fn is_in_reach(driver_radius: F64, centers: F64, length: F64) -> Bool {
  min_centers <= centers <= max_centers
    and 0.0 <= driver_radius <= 2.0
    and 0.0 <= length <= 11.0
    and 0.68 * centers <= length - 2.0 * pi * driver_radius <= 3.83 * centers
}

// Tells whether a belt that's at this radius on the driver leaves a workable one for the driven
// pulley: the two don't overlap, neither vanishes, and the belt wraps a third of each.
pub fn can_fit(driver_radius: F64, centers: F64, length: F64) -> Bool {
  require min_centers <= centers <= max_centers
  claim if result { has_room(driver_radius, centers, length) }

  if not (driver_radius >= min_radius and 0.0 < length < (2.0 + pi) * centers) { return false }
  spare = spare_length(driver_radius, centers, length)
  spare_taken(-max_lean) <= spare <= spare_taken(max_lean)
    and Fit.new(driver_radius, centers, length).driven_radius >= min_radius
}

// Lays the belt at `driver_radius` on the driver. Both radii are worked out from the lean, so the
// little that the search misses by moves the driver's radius, and doesn't spoil the fit.
pub fn Fit.new(driver_radius: F64, centers: F64, length: F64) -> Fit {
  proved require is_in_reach(driver_radius, centers, length)
  claim identical(result.centers, centers) and identical(result.length, length)
  claim (result.driver_radius - driver_radius).abs() <= 1e-7
  claim never panics
  claim (result.driven_radius - result.driver_radius).abs() <= 0.53 * centers

  spare = spare_length(driver_radius, centers, length)
  prove -1.33 <= spare <= 1.84
  lean = find_lean(spare)
  fit = Fit.of_lean(lean, centers, length)
  proof radius_is_near(fit.driver_radius, driver_radius, centers, length, lean, detour(lean))
  proof gap_is_bounded(fit.driven_radius - fit.driver_radius, lean, centers)
  fit
}

// Returns how many turns the driver makes for each turn of the driven pulley.
pub fn Fit.ratio(self) -> F64 { @driven_radius / @driver_radius }

// Returns the angle that the belt wraps on the driver, over the one on the driven pulley.
pub fn Fit.wrap_ratio(self) -> F64 {
  angle = 2.0 * ((@driven_radius - @driver_radius) / @centers).asin()
  (pi - angle) / (pi + angle)
}

fn Fit.of_lean(lean: F64, centers: F64, length: F64) -> Fit {
  require -0.6 <= lean <= 0.6, min_centers <= centers <= max_centers, 0.0 <= length <= 20.0
  claim identical(result.centers, centers) and identical(result.length, length)
  claim identical(
    result.driver_radius,
    radii(lean * centers / 2.0, centers, length, detour(lean)).0,
  )
  claim (result.driven_radius - result.driver_radius - lean * centers).abs() <= 1e-12

  extra = detour(lean)
  (driver_radius, driven_radius) = radii(lean * centers / 2.0, centers, length, extra)

  // The radii are rounded, so the lean that they really have is a hair away from `lean`.
  spec rounded = (driven_radius - driver_radius) / centers
  prove (lean - rounded).abs() <= 1e-11
  proof series_is_smooth(lean, rounded)
  prove (detour_series(rounded) - extra).abs() <= 2e-8
  Fit { driver_radius, driven_radius, centers, length }
}

// Returns the two radii that use up the belt, and that are `offset` to either side of their mean.
fn radii(offset: F64, centers: F64, length: F64, extra: F64) -> (F64, F64) {
  proved require -0.7 <= offset <= 0.7, -0.1 <= extra <= 0.5
  proved require min_centers <= centers <= max_centers, 0.0 <= length <= 20.0
  claim (2.0 * centers + pi * (result.0 + result.1) + centers * extra - length).abs() <= 1e-10
  claim (result.1 - result.0 - 2.0 * offset).abs() <= 1e-14
  claim result.0.abs() <= 5.0, result.1.abs() <= 5.0

  mean = (length - centers * (2.0 + extra)) / (2.0 * pi)
  (mean - offset, mean + offset)
}

// Returns what a lean adds to the belt's path, as a share of the centers.
fn detour(lean: F64) -> F64 {
  claim if -0.6 <= lean <= 0.6 { (result - detour_series(lean)).abs() <= 1e-13 }
  claim if -0.6 <= lean <= 0.6 { -0.1 <= result <= 0.5 }

  q = lean * lean
  q * (1.0 + q * (1.0 / 12.0 + q * (1.0 / 40.0 + q * (5.0 / 448.0 + q * (7.0 / 1152.0)))))
}

// Returns the belt that would be left over if both pulleys had the driver's radius, as a share of
// the centers.
fn spare_length(driver_radius: F64, centers: F64, length: F64) -> F64 {
  (length - 2.0 * pi * driver_radius) / centers - 2.0
}

// Returns how much of that a lean takes up.
fn spare_taken(lean: F64) -> F64 { pi * lean + detour(lean) }

// Returns how fast that grows with the lean, by the first four terms of the series.
fn slope_at(lean: F64) -> F64 {
  q = lean * lean
  pi + lean * (2.0 + q * (1.0 / 3.0 + q * (3.0 / 20.0 + q * (5.0 / 56.0))))
}

// Solves the handbook's quadratic, and improves on that by Newton's method.
fn find_lean(spare: F64) -> F64 {
  proved require -1.33 <= spare <= 1.84
  claim result.abs() <= 0.52, (spare_taken(result) - spare).abs() <= 1e-7

  improve_lean(improve_lean(handbook_lean(spare), spare), spare)
}

fn handbook_lean(spare: F64) -> F64 {
  proved require -1.33 <= spare <= 1.84
  claim result.abs() <= 0.51, (spare_taken(result) - spare).abs() <= 0.007

  root = (pi * pi + 4.0 * spare).sqrt()
  prove 2.13 <= root <= 4.151
  prove (root * root - pi * pi - 4.0 * spare).abs() <= 1e-13
  lean = 2.0 * spare / (pi + root)
  prove (lean - (root - pi) / 2.0).abs() <= 1e-12
  prove (pi * lean + lean * lean - spare).abs() <= 1e-10
  lean
}

fn improve_lean(lean: F64, spare: F64) -> F64 {
  spec miss = spare_taken(lean) - spare

  proved require lean.abs() <= 0.515, -1.33 <= spare <= 1.84, miss.abs() <= 0.007
  claim (result - lean).abs() <= 0.004
  claim (spare_taken(result) - spare).abs() <= 0.003 * miss.abs() + 1e-12

  slope = slope_at(lean)
  prove 2.0 <= slope <= 4.3
  step = (spare_taken(lean) - spare) / slope
  prove (step * slope - miss).abs() <= 1e-15
  prove step.abs() <= 0.5 * miss.abs() + 1e-15
  proof is_nearly_straight(lean, step)
  proof miss_shrinks(spare_taken(lean), spare_taken(lean - step), spare, step, slope)
  lean - step
}
