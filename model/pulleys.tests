import ./samples { stock_belt, stock_driven, stock_variator }

fn build(
  variator: Variator = stock_variator,
  driven: DrivenPulley = stock_driven,
  belt: Belt = stock_belt,
  wear: Wear = 0.0,
) -> Pulleys {
  Pulleys(variator, driven, belt, 0.26, wear)
}

// Holds a speed and a torque for ten seconds, as on a test bench.
fn settled(take pulleys: Pulleys, speed: F64, torque: F64) -> Pulleys {
  for _ in 0..2000 { pulleys.shift(speed, torque, pulleys.wear, 0.005) }
  pulleys
}

test "the forces in the lowest gear agree with a hand calculation" {
  // 78 g of rollers at 28 mm, which move 4.7 mm while the sheave moves 4.2.
  expect build().roller_force(500.0).is_near(611.0, 0.01)

  // The cam adds 11 N m / 2 / 22 mm.
  loaded = settled(build(), 0.0, 11.0)
  expect build().clamp_force() == 500.0 and loaded.clamp_force().is_near(750.0, 0.01)

  // The radii are 24 and 60.9 mm, so the wraps are 163.7 and 196.3 degrees.
  expect loaded.belt_force().is_near(625.3, 0.5) and loaded.grip().is_near(35.49, 0.05)
}

// One straight piece of a ramp, in hundredths of a millimeter. Its width is one more than this.
type Piece { width: u8, rise: u8 }

fn ramp_of(pieces: [Piece]) -> List<Point> {
  var ramp: List<Point> = [Point { x: 0.0, y: 0.028 }]
  for i, piece in pieces {
    ramp.push(Point {
      x: ramp[i].x + (F64(piece.width) + 1.0) * 1e-5,
      y: ramp[i].y + F64(piece.rise) * 1e-5,
    })
  }

  ramp
}

// Puts a belt that never narrows on a ramp, so that the ramp can be as short as it likes.
fn on_ramp(ramp: [Point], ramp_smoothing: F64) -> Pulleys {
  variator = Variator { ..stock_variator, ramp, ramp_smoothing }
  build(variator, belt: Belt { ..stock_belt, worn_narrowing: 0.0 })
}

// Tries both ends of the smoothing's range, and the place between them that `size` picks.
fn each_smoothing(ramp: [Point], size: u8) -> F64 {
  longest = ramp[ramp.size - 1].x
  each(1e-9, longest * (F64(size) + 1.0) / 257.0, longest)
}

// Returns the rollers' push at 500 rad/s, with the sheave at `travel`.
fn push_at(take pulleys: Pulleys, travel: F64) -> F64 {
  pulleys.travel = travel
  pulleys.roller_force(500.0)
}

test "a point on the line between two others doesn't change the rollers' push anywhere" (
  pieces: [Piece; 4],
  place: u8,
  size: u8,
) {
  count = each(1..=4)
  ramp = ramp_of(pieces[..count])
  cut = each(0..count)
  (left, right, share) = (ramp[cut], ramp[cut + 1], (F64(place) + 1.0) / 257.0)
  added = Point { x: left.x + share * (right.x - left.x), y: left.y + share * (right.y - left.y) }
  longer = ramp[..cut + 1] + [added] + ramp[cut + 1..]

  smoothing = each_smoothing(ramp, size)
  (sparse, dense) = (on_ramp(ramp, smoothing), on_ramp(longer, smoothing))
  evenly = List.filled_by(101, i => ramp[count].x * (F64(i) / 100.0))
  for travel in evenly + longer.map(point => point.x) {
    push = push_at(sparse, travel)
    expect push_at(dense, travel).is_near(push, 1e-9 * push + 1e-6)
  }
}

// Adds up the slope that the rollers feel, over the sheave's whole travel. That slope only bends
// where an end of the stretch passes a point or its mirror image, so one sample between each two
// bends gives the exact sum, however short the stretch is.
fn felt_rise(ramp: [Point], smoothing: F64) -> F64 {
  (stop, reach) = (ramp[ramp.size - 1].x, smoothing / 2.0)
  var bends: List<F64> = [0.0, stop]
  for point in ramp {
    bends.extend([(point.x - reach).abs(), stop - (stop - point.x - reach).abs()])
  }

  bends.sort()
  pulleys = on_ramp(ramp, smoothing)
  var total = 0.0
  for i in 1..bends.size {
    middle = (bends[i - 1] + bends[i]) / 2.0
    fling = 0.078 * 500.0 * 500.0 * curve.at(ramp, middle)
    total += push_at(pulleys, middle) / fling * (bends[i] - bends[i - 1])
  }

  total
}

test "on any ramp and with any smoothing, the slopes that the rollers feel add up to its rise" (
  pieces: [Piece; 4],
  size: u8,
) {
  ramp = ramp_of(pieces[..each(1..=4)])
  rise = ramp[ramp.size - 1].y - ramp[0].y
  expect felt_rise(ramp, each_smoothing(ramp, size)).is_near(rise, 1e-12 * rise)
}

test "the slopes add up on a step that's as narrow as can be, even at an absurd distance" {
  foot = each(0.028, 1e11)
  ramp = [
    Point { x: 0.0, y: foot },
    Point { x: 0.006, y: foot + 0.004 },
    Point { x: 0.006000002, y: foot + 0.008 },
    Point { x: 0.0126, y: foot + 0.01 },
  ]

  expect felt_rise(ramp, each_smoothing(ramp, 0)).is_near(ramp[3].y - foot, 1e-10)
}

// Adds up the rollers' push at `speed` rad/s, as the sheave closes from 0 to `travel`.
fn work_done(take pulleys: Pulleys, speed: F64, travel: F64) -> F64 {
  step = 2.5e-6
  var work = 0.0
  for i in 0..Int((travel / step).round()) {
    pulleys.travel = (F64(i) + 0.5) * step
    work += pulleys.roller_force(speed) * step
  }

  work
}

test "on any ramp, the rollers do just the work that they gain by moving outward" (
  pieces: [Piece; 4],
) {
  ramp = ramp_of(pieces[..each(1..=4)])
  pulleys = on_ramp(ramp, 1e-5)

  // No piece is shorter than that smoothing, so no corner is felt at a middle or at the stop.
  var places = List.filled_by(ramp.size - 1, i => {
    Point { x: (ramp[i].x + ramp[i + 1].x) / 2.0, y: (ramp[i].y + ramp[i + 1].y) / 2.0 }
  })

  places.push(ramp[ramp.size - 1])
  for place in places {
    gained = 0.5 * 0.078 * 500.0 * 500.0 * (place.y * place.y - 0.028 * 0.028)
    expect work_done(pulleys, 500.0, place.x).is_near(gained, 0.01 * gained + 1e-9)
  }
}

test "the belt stays on the hub when it's slow, and reaches the stop when it's fast" {
  expect settled(build(), 200.0, 0.0).fit.driver_radius.is_near(0.024, 1e-9)
  expect settled(build(), 1000.0, 0.0).fit.driver_radius.is_near(0.04751, 1e-5)
}

test "between the stops, the sheave settles where only friction separates the forces" {
  pulleys = settled(build(), 650.0, 10.0)
  expect 0.001 < pulleys.travel < 0.012
  expect (pulleys.roller_force(650.0) / pulleys.belt_force()).is_near(1.03, 1e-3)
}

test "lighter rollers, a stiffer spring, a flatter cam and more torque each hold a lower gear" {
  changed = each(
    settled(build(variator: Variator { ..stock_variator, roller_mass: 0.012 }), 650.0, 10.0),
    settled(build(driven: DrivenPulley { ..stock_driven, spring_rate: 25_000.0 }), 650.0, 10.0),
    settled(build(driven: DrivenPulley { ..stock_driven, cam_degrees: 38.0 }), 650.0, 10.0),
    settled(build(), 650.0, 14.0),
  )
  expect changed.fit.ratio() > settled(build(), 650.0, 10.0).fit.ratio() + 0.02
}

test "a belt that isn't turning can't shift back" {
  top = settled(build(), 1000.0, 0.0)
  expect settled(top, 0.0, 0.0).fit.ratio() == top.fit.ratio()
  expect settled(top, 200.0, 0.0).fit.driver_radius.is_near(0.024, 1e-9)
}

test "the rollers shift up whichever way the variator turns" {
  expect settled(build(), -650.0, 10.0).fit.ratio() == settled(build(), 650.0, 10.0).fit.ratio()
}

test "a speed that has overflowed leaves the belt on the pulleys" {
  var pulleys = build()
  pulleys.shift(each(F64.infinity(), F64.nan()), 0.0, 0.0, 0.005)
  expect pulleys.fit.driver_radius.is_near(0.024, 1e-9)
}

test "the narrowest and the widest wedge are accepted" {
  variator = Variator {
    ..stock_variator,
    ramp: [Point { x: 0.0, y: 0.03 }, Point { x: 1e-4, y: 0.04 }],
    ramp_smoothing: 1e-4,
  }

  belt = Belt { ..stock_belt, wedge_degrees: each(1.0, 89.0), worn_narrowing: 0.0 }
  expect build(variator, belt: belt) succeeds
}

test "a worn belt loses the top of its range, and some of its grip" {
  worn = build(wear: 1.0)
  expect settled(worn, 1000.0, 0.0).fit.ratio() > settled(build(), 1000.0, 0.0).fit.ratio() + 0.1
  expect worn.clamp_force() < 470.0
}

test "parts that can't work together are named" {
  expect build(belt: Belt { ..stock_belt, length: 0.5 }) fails BadValue { field: "belt.length", .. }
  expect build(belt: Belt { ..stock_belt, worn_stretch: 0.4 }) fails BadValue {
    field: "belt.worn_stretch",
    ..,
  }

  expect build(belt: Belt { ..stock_belt, worn_narrowing: 0.02 }) fails BadValue {
    field: "belt.worn_narrowing",
    ..,
  }
}

test "a ramp that starts late, falls or is too long is named" {
  (at, point, field) = each(
    (0, Point { x: 0.001, y: 0.028 }, "variator.ramp[0].x"),
    (2, Point { x: 0.0084, y: 0.03 }, "variator.ramp[2].y"),
    (3, Point { x: 0.04, y: 0.04 }, "variator.ramp"),
  )

  // The ramp is named even if its smoothing is bad too.
  var variator = Variator { ..stock_variator, ramp_smoothing: each(0.0042, 0.0) }
  variator.ramp[at] = point
  _ = build(variator) catch e {
    expect e.field == field
    return
  }

  expect false
}
