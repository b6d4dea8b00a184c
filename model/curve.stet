// Measured shapes, such as a roller ramp or an engine's torque, as straight lines between points.

part proofs/curve

import ./limits { BadValue }

// One point of a curve. The field that holds the curve says what x and y are.
pub data Point { x: F64, y: F64 }

// Checks that x rises from each point to the next, and that no y is negative.
pub fn check(field: Str, points: [Point], min_count: Int) {
  claim if succeeds {
    points.size >= min_count and points.all(point => point.x <= limits.largest)
  }

  if points.size < min_count {
    fail BadValue { field, reason: "must have at least {min_count.with_noun("point", "points")}" }
  }

  for i, point in points {
    limits.between("{field}[{i}].x", point.x, -limits.largest, limits.largest)
    limits.not_negative("{field}[{i}].y", point.y)
    if i > 0 and point.x - points[i - 1].x < limits.smallest {
      fail BadValue { field: "{field}[{i}].x", reason: "must be above the x before it" }
    }
  }
}

// Returns the curve's height at x. It's level before its first point and after its last.
pub fn at(points: [Point], x: F64) -> F64 {
  require not points.is_empty()

  next = count_up_to(points, x)
  if next == 0 { return points[0].y }
  if next == points.size { return points[next - 1].y }

  left = points[next - 1]
  right = points[next]
  left.y + (right.y - left.y) * ((x - left.x) / (right.x - left.x))
}

// Returns the curve's average slope over a `stretch` that's centered on x. Where that passes an end
// of the curve, the slopes inside are mirrored. x is on the curve, and the stretch is no longer
// than the curve is.
pub fn average_slope(points: [Point], x: F64, stretch: F64) -> F64 {
  spec is_covered = is_ordinary(points) and holds_stretch(points, x, stretch)

  require not points.is_empty()

  // **Rule 9.** The slope goes by the curve's heights alone, however many points give them.
  claim if is_covered {
    (low, high) = (x - stretch / 2.0, x + stretch / 2.0)
    (result * (high - low) - (mirrored_at(points, high) - mirrored_at(points, low))).abs() <= 1e-12
  }

  (start, end) = (points[0].x, points[points.size - 1].x)
  (from, to) = (x - stretch / 2.0, x + stretch / 2.0)
  var total = rise(points, from, to)
  if from < start { total += rise(points, start, start + (start - from)) }
  if to > end { total += rise(points, end - (to - end), end) }
  proof if is_covered { mirrors_add_up(points, x, stretch, total) }
  total / (to - from)
}

// Returns how much the curve rises between two places. It doesn't subtract their heights, since
// rounding those could swamp the rise over a very short stretch, or turn it negative.
fn rise(points: [Point], from: F64, to: F64) -> F64 {
  require not points.is_empty()

  claim if is_ordinary(points) and -10.0 <= from <= to <= 10.0 {
    (result - (at(points, to) - at(points, from))).abs() <= 1e-13
  } by {
    lines_add_up(points, from, to)
  }

  // The points from `first` to `last` are between the two places.
  (first, last) = (count_up_to(points, from), count_up_to(points, to) - 1)
  if first > last { return slope_before(points, first) * (to - from) }

  slope_before(points, first) * (points[first].x - from)
    + (points[last].y - points[first].y)
    + slope_before(points, last + 1) * (to - points[last].x)
}

// Returns the slope of the line that ends at point `i`. The curve is level beyond its ends.
fn slope_before(points: [Point], i: Int) -> F64 {
  if i <= 0 or i >= points.size { return 0.0 }
  (points[i].y - points[i - 1].y) / (points[i].x - points[i - 1].x)
}

// Returns how many of the points are at x or before it.
fn count_up_to(points: [Point], x: F64) -> Int { points.partition_point(point => point.x <= x) }

// The points are in order, as `check` asks, and no larger than a real ramp's could be.
spec fn is_ordinary(points: [Point]) -> Bool {
  points.size >= 1
    and points.all(point => 0.0 <= point.x <= 4.0 and 0.0 <= point.y <= 1.0)
    and every i in 0..points.size {
      every j in i + 1..points.size { points[i].x < points[j].x }
    }
    and every i in 1..points.size { points[i].x - points[i - 1].x >= 1e-9 }
}

// The curve starts at 0, x is on it, and the stretch is no longer than it is.
spec fn holds_stretch(points: [Point], x: F64, stretch: F64) -> Bool {
  points.last() is some(end)
    and points[0].x == 0.0
    and 0.0 <= x <= end.x
    and 1e-9 <= stretch <= end.x
}

// The curve's height, if it went on past both ends with its slopes mirrored.
spec fn mirrored_at(points: [Point], x: F64) -> F64 {
  end = points.last() else return 0.0
  start = points[0]
  if x < start.x { return 2.0 * start.y - at(points, start.x + (start.x - x)) }
  if x > end.x { return 2.0 * end.y - at(points, end.x - (x - end.x)) }
  at(points, x)
}
