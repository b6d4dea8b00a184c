// Measured shapes, such as a roller ramp or an engine's torque, as straight lines between points.

import ./limits { BadValue }

// One point of a curve. The field that holds the curve says what x and y are.
pub data Point { x: F64, y: F64 }

// Checks that x rises from each point to the next, and that no y is negative.
pub fn check(field: Str, points: [Point], min_count: Int) {
  claim if succeeds {
    points.size >= min_count and points.all(point => point.x <= limits.largest)
  }

  if points.size < min_count {
    fail BadValue { field, reason: "must have at least {min_count.with_noun("point", "points")}" }
  }

  for i, point in points {
    limits.between("{field}[{i}].x", point.x, -limits.largest, limits.largest)
    limits.not_negative("{field}[{i}].y", point.y)
    if i > 0 and point.x - points[i - 1].x < limits.smallest {
      fail BadValue { field: "{field}[{i}].x", reason: "must be above the x before it" }
    }
  }
}

// Returns the curve's height at x. It's level before its first point and after its last.
pub fn at(points: [Point], x: F64) -> F64 {
  require not points.is_empty()

  next = points.partition_point(point => point.x <= x)
  if next == 0 { return points[0].y }
  if next == points.size { return points[next - 1].y }

  left = points[next - 1]
  right = points[next]
  left.y + (right.y - left.y) * ((x - left.x) / (right.x - left.x))
}

// Returns the curve's slope, as a curve with a point in the middle of each line. So the slope
// changes gradually, as it does on the smooth part that the points were measured from.
pub fn slopes(points: [Point]) -> List<Point> {
  require points.size >= 2

  List.filled_by(points.size - 1, i => {
    left = points[i]
    right = points[i + 1]
    Point { x: (left.x + right.x) / 2.0, y: (right.y - left.y) / (right.x - left.x) }
  })
}
