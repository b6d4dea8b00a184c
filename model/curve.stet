// Measured shapes, such as a roller ramp or an engine's torque, as straight lines between points.

import ./limits { BadValue }

// One point of a curve. The field that holds the curve says what x and y are.
pub data Point { x: F64, y: F64 }

// Checks that x rises from each point to the next, and that no y is negative.
pub fn check(field: Str, points: [Point], min_count: Int) {
  claim if succeeds {
    points.size >= min_count and points.all(point => point.x <= limits.largest)
  }

  if points.size < min_count {
    fail BadValue { field, reason: "must have at least {min_count.with_noun("point", "points")}" }
  }

  for i, point in points {
    limits.between("{field}[{i}].x", point.x, -limits.largest, limits.largest)
    limits.not_negative("{field}[{i}].y", point.y)
    if i > 0 and point.x - points[i - 1].x < limits.smallest {
      fail BadValue { field: "{field}[{i}].x", reason: "must be above the x before it" }
    }
  }
}

// Returns the curve's height at x. It's level before its first point and after its last.
pub fn at(points: [Point], x: F64) -> F64 {
  require not points.is_empty()

  next = points.partition_point(point => point.x <= x)
  if next == 0 { return points[0].y }
  if next == points.size { return points[next - 1].y }

  left = points[next - 1]
  right = points[next]
  left.y + (right.y - left.y) * ((x - left.x) / (right.x - left.x))
}

// Returns the curve's average slope over a `stretch` that's centered on x. Where that passes an end
// of the curve, the slopes inside are mirrored. x is on the curve, and the stretch is no longer
// than the curve is.
pub fn average_slope(points: [Point], x: F64, stretch: F64) -> F64 {
  require not points.is_empty()

  (start, end) = (points[0].x, points[points.size - 1].x)
  (from, to) = (x - stretch / 2.0, x + stretch / 2.0)
  var total = rise(points, from, to)
  if from < start { total += rise(points, start, start + (start - from)) }
  if to > end { total += rise(points, end - (to - end), end) }
  total / (to - from)
}

// Returns how much the curve rises between two places. It doesn't subtract their heights, since
// rounding those could swamp the rise over a very short stretch, or turn it negative.
fn rise(points: [Point], from: F64, to: F64) -> F64 {
  require not points.is_empty()

  // The points from `first` to `last` are between the two places.
  first = points.partition_point(point => point.x <= from)
  last = points.partition_point(point => point.x <= to) - 1
  if first > last { return slope_before(points, first) * (to - from) }

  slope_before(points, first) * (points[first].x - from)
    + (points[last].y - points[first].y)
    + slope_before(points, last + 1) * (to - points[last].x)
}

// Returns the slope of the line that ends at point `i`. The curve is level beyond its ends.
fn slope_before(points: [Point], i: Int) -> F64 {
  if i <= 0 or i >= points.size { return 0.0 }
  (points[i].y - points[i - 1].y) / (points[i].x - points[i - 1].x)
}
