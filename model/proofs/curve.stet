// Proves that slopes times lengths add up to the difference of two heights, despite rounding.

part of curve

// `total` is the rise over the stretch, and over its mirror image at either end.
proof fn mirrors_add_up(points: [Point], x: F64, stretch: F64, total: F64) {
  require is_ordinary(points), holds_stretch(points, x, stretch)

  (start, end) = (points[0].x, points[points.size - 1].x)
  (from, to) = (x - stretch / 2.0, x + stretch / 2.0)
  (before, after) = (start + (start - from), end - (to - end))
  inside = rise(points, from, to)
  with_start = if from < start { inside + rise(points, start, before) } else { inside }
  gain = mirrored_at(points, to) - mirrored_at(points, from)

  require identical(
    total,
    if to > end { with_start + rise(points, after, end) } else { with_start },
  )

  claim (total / (to - from) * (to - from) - gain).abs() <= 1e-12

  ends_of_stretch(x, stretch, end)
  is_level_beyond(points, start)
  is_level_beyond(points, end)
  is_level_beyond(points, from)
  is_level_beyond(points, to)
  if from < start {
    is_level_beyond(points, before)
    extra = rise(points, start, before)
    from_the_foot(extra, at(points, before), at(points, start), points[0].y)
    mirrors_start(inside, extra, points[0].y, at(points, before), at(points, to))
  }

  low = mirrored_at(points, from)
  prove -4.0 <= low <= 5.0 and (with_start - (at(points, to) - low)).abs() <= 3e-13
  if to > end {
    is_level_beyond(points, after)
    mirrors_end(
      with_start,
      rise(points, after, end),
      low,
      at(points, after),
      points[points.size - 1].y,
    )
  }

  prove -4.0 <= mirrored_at(points, to) <= 5.0 and (total - gain).abs() <= 5e-13
  divides_back(total, to - from, low, mirrored_at(points, to))
}

// The height at the first point is that point's y, though a zero may change its sign.
proof fn from_the_foot(extra: F64, image: F64, height: F64, foot: F64) {
  require 0.0 <= foot <= 1.0, height == foot, -2.0 <= image <= 3.0
  require (extra - (image - height)).abs() <= 1e-13

  claim (extra - (image - foot)).abs() <= 1.5e-13
}

proof fn mirrors_start(sum: F64, extra: F64, foot: F64, image: F64, high: F64) {
  require 0.0 <= foot <= 1.0, -2.0 <= image <= 3.0, -2.0 <= high <= 3.0
  require (sum - (high - foot)).abs() <= 1e-13, (extra - (image - foot)).abs() <= 1.5e-13

  claim -4.0 <= 2.0 * foot - image <= 5.0
  claim (sum + extra - (high - (2.0 * foot - image))).abs() <= 3e-13
}

proof fn mirrors_end(sum: F64, extra: F64, low: F64, image: F64, top: F64) {
  require 0.0 <= top <= 1.0, -2.0 <= image <= 3.0, -4.0 <= low <= 5.0
  require (sum - (top - low)).abs() <= 3e-13, (extra - (top - image)).abs() <= 1e-13

  claim -4.0 <= 2.0 * top - image <= 5.0
  claim (sum + extra - (2.0 * top - image - low)).abs() <= 5e-13
}

proof fn ends_of_stretch(x: F64, stretch: F64, end: F64) {
  (from, to) = (x - stretch / 2.0, x + stretch / 2.0)

  require 0.0 <= x <= end <= 4.0, 1e-9 <= stretch <= end

  claim 5e-10 <= to - from <= 5.0 and -3.0 <= from <= x <= to <= 7.0
  claim if to > end { -10.0 <= end - (to - end) <= end }
}

proof fn divides_back(total: F64, width: F64, low: F64, high: F64) {
  require -4.0 <= low <= 5.0, -4.0 <= high <= 5.0, 5e-10 <= width <= 5.0
  require (total - (high - low)).abs() <= 5e-13

  claim (total / width * width - (high - low)).abs() <= 1e-12
}

proof fn is_level_beyond(points: [Point], x: F64) {
  require is_ordinary(points), -10.0 <= x <= 10.0

  claim -2.0 <= at(points, x) <= 3.0
  claim if x <= points[0].x { at(points, x) == points[0].y }
  claim if x < points[0].x { identical(at(points, x), points[0].y) }
  claim if x >= points[points.size - 1].x { identical(at(points, x), points[points.size - 1].y) }

  i = count_up_to(points, x)
  if 0 < i < points.size {
    along_line(points[i - 1], points[i], x, x)
    prove if x <= points[0].x { i == 1 and x == points[0].x }
  }
}

proof fn lines_add_up(points: [Point], from: F64, to: F64) {
  require is_ordinary(points), -10.0 <= from <= to <= 10.0

  (i, j) = (count_up_to(points, from), count_up_to(points, to))
  gain = at(points, to) - at(points, from)

  claim i <= j
  claim if i == j {
    (slope_before(points, i) * (to - from) - gain).abs() <= 1e-13
  }

  claim if i < j {
    head = slope_before(points, i) * (points[i].x - from)
    tail = slope_before(points, j) * (to - points[j - 1].x)
    (head + (points[j - 1].y - points[i].y) + tail - gain).abs() <= 1e-13
  }

  if i == j and 0 < i < points.size { along_line(points[i - 1], points[i], from, to) }
  if i < j {
    if i > 0 { along_line(points[i - 1], points[i], from, from) }
    if j < points.size { along_line(points[j - 1], points[j], to, to) }
    head = slope_before(points, i) * (points[i].x - from)
    tail = slope_before(points, j) * (to - points[j - 1].x)
    ends_add_up(head, tail, at(points, from), points[i].y, points[j - 1].y, at(points, to))
  }
}

proof fn ends_add_up(head: F64, tail: F64, start: F64, first: F64, last: F64, end: F64) {
  require -2.0 <= start <= 3.0, -2.0 <= end <= 3.0, 0.0 <= first <= 1.0, 0.0 <= last <= 1.0
  require (head - (first - start)).abs() <= 2e-14, (tail - (end - last)).abs() <= 2e-14

  claim (head + (last - first) + tail - (end - start)).abs() <= 1e-13
}

// `start` and `end` are the heights at two places on the line from `left` to `right`.
proof fn along_line(left: Point, right: Point, from: F64, to: F64) {
  (width, gain) = (right.x - left.x, right.y - left.y)
  start = left.y + gain * ((from - left.x) / width)
  end = left.y + gain * ((to - left.x) / width)

  require 0.0 <= left.x <= from <= to <= right.x <= 4.0, width >= 1e-9
  require 0.0 <= left.y <= 1.0, 0.0 <= right.y <= 1.0

  claim -2.0 <= start <= 3.0 and -2.0 <= end <= 3.0
  claim (gain / width * (to - from) - (end - start)).abs() <= 2e-14
  claim (gain / width * (right.x - from) - (right.y - start)).abs() <= 2e-14
  claim (gain / width * (to - left.x) - (end - left.y)).abs() <= 2e-14

  in_either_order(gain, width, to - left.x)
  between_heights(left.y, gain, width, left.x, from, to)
  between_heights(left.y, gain, width, left.x, from, right.x)
  reaches_the_end(left.y, right.y, width, start, gain / width * (right.x - from))
}

proof fn reaches_the_end(left: F64, right: F64, width: F64, start: F64, tail: F64) {
  require 0.0 <= left <= 1.0, 0.0 <= right <= 1.0, 1e-9 <= width <= 4.0, -2.0 <= start <= 3.0
  require (tail - (left + (right - left) * (width / width) - start)).abs() <= 1e-14

  claim (tail - (right - start)).abs() <= 2e-14

  prove (width / width - 1.0).abs() <= 3e-16
}

proof fn between_heights(y: F64, gain: F64, width: F64, x: F64, from: F64, to: F64) {
  (early, late, share) = ((from - x) / width, (to - x) / width, (to - from) / width)
  (start, end) = (y + gain * early, y + gain * late)

  require 0.0 <= y <= 1.0, -1.0 <= gain <= 1.0, 1e-9 <= width <= 4.0
  require 0.0 <= x <= from <= to <= 4.0, to - x <= width

  claim -2.0 <= start <= 3.0 and -2.0 <= end <= 3.0
  claim (gain / width * (to - from) - (end - start)).abs() <= 1e-14

  in_either_order(gain, width, from - x)
  in_either_order(gain, width, to - x)
  in_either_order(gain, width, to - from)
  prove (early + share - late).abs() <= 1.5e-15
  prove (gain * early + gain * share - gain * late).abs() <= 3e-15
}

proof fn in_either_order(gain: F64, width: F64, run: F64) {
  require -1.0 <= gain <= 1.0, 1e-9 <= width <= 4.0, 0.0 <= run <= width

  claim 0.0 <= run / width <= 1.001 and (gain * (run / width)).abs() <= 1.01
  claim (gain / width * run - gain * (run / width)).abs() <= 1e-15
}
