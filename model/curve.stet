// Measured shapes, such as a roller ramp or an engine's torque, as straight lines between points.

import ./limits { BadValue }

// One point of a curve. The field that holds the curve says what x and y are.
pub data Point { x: F64, y: F64 }

// Checks that x rises from each point to the next, and that no y is negative.
pub fn check(field: Str, points: [Point], min_count: Int) {
  claim if succeeds {
    points.size >= min_count and points.all(point => point.x <= limits.largest)
  }

  if points.size < min_count {
    fail BadValue { field, reason: "must have at least {min_count.with_noun("point", "points")}" }
  }

  for i, point in points {
    limits.between("{field}[{i}].x", point.x, -limits.largest, limits.largest)
    limits.not_negative("{field}[{i}].y", point.y)
    if i > 0 and point.x - points[i - 1].x < limits.smallest {
      fail BadValue { field: "{field}[{i}].x", reason: "must be above the x before it" }
    }
  }
}

// Returns the curve's height at x. It's level before its first point and after its last.
pub fn at(points: [Point], x: F64) -> F64 {
  require not points.is_empty()

  next = points.partition_point(point => point.x <= x)
  if next == 0 { return points[0].y }
  if next == points.size { return points[next - 1].y }

  left = points[next - 1]
  right = points[next]
  left.y + (right.y - left.y) * ((x - left.x) / (right.x - left.x))
}

// Returns the curve's slope, as a curve. It changes gradually across each corner, as it does on the
// smooth part that the points were measured from. The change is spread equally to both sides, over
// half of the shorter line, so that the slopes still add up to the curve's rise.
pub fn slopes(points: [Point]) -> List<Point> {
  require points.size >= 2

  var slopes = List<Point>()
  for i in 1..points.size {
    (left, right) = (points[i - 1], points[i])
    width_before = if i >= 2 { left.x - points[i - 2].x } else { 0.0 }
    width_after = if i + 1 < points.size { points[i + 1].x - right.x } else { 0.0 }

    // The line has its own slope between these two points.
    middle = (left.x + right.x) / 2.0
    slope = (right.y - left.y) / (right.x - left.x)
    slopes.push(Point { x: min(left.x + width_before / 2.0, middle), y: slope })
    slopes.push(Point { x: max(right.x - width_after / 2.0, middle), y: slope })
  }

  slopes
}
