// Tests the whole drive. The helpers come first, and then the tests by subject, each under a
// heading that starts with "----". The .tests files in model/ test each part by itself.

import ./model/curve { Point }
import ./model/samples

// ---- Helpers: scooters and days ----

const stock = Parts {
  engine: samples.stock_engine,
  variator: samples.stock_variator,
  belt: samples.stock_belt,
  centers: 0.26,
  driven: samples.stock_driven,
  clutch: samples.stock_clutch,
  vehicle: samples.stock_vehicle,
}

const stock_and_passenger = Parts { ..stock, vehicle: Vehicle { ..stock.vehicle, mass: 250.0 } }

fn with_rollers(roller_mass: F64) -> Parts {
  Parts { ..stock, variator: Variator { ..stock.variator, roller_mass } }
}

fn with_ramp(ramp: [Point], ramp_smoothing: F64 = stock.variator.ramp_smoothing) -> Parts {
  Parts { ..stock, variator: Variator { ..stock.variator, ramp, ramp_smoothing } }
}

fn with_lip(ramp_smoothing: F64 = stock.variator.ramp_smoothing) -> Parts {
  with_ramp([mm(0.0, 28.0), mm(0.1, 28.3), mm(12.6, 38.6)], ramp_smoothing)
}

fn with_fuel(fuel_open: [Point], fuel_shut: [Point]) -> Parts {
  Parts { ..stock, engine: Engine { ..stock.engine, fuel_open, fuel_shut } }
}

fn mm(x: F64, y: F64) -> Point { Point { x: x / 1000.0, y: y / 1000.0 } }

// The height of a smooth ramp that's 12.6 mm long, with both numbers in mm.
fn parabola(x: F64) -> F64 { 28.0 + 1.25 * x - 0.0325 * x * x }

// The same as `warm_day` in hosts/c/scooter.h.
const warm_day = Setup { tick_seconds: 0.001, air_celsius: 35.0, air_density: 1.15, belt_wear: 0.0 }

// Its longer ticks make a test quicker.
const coarse_day = Setup { ..warm_day, tick_seconds: 0.005 }

// ---- Helpers: riding ----

const coast = Controls { throttle: 0.0, brake_force: 0.0, gradient: 0.0 }
const flat_out = Controls { ..coast, throttle: 1.0 }

fn at_kmh(target: F64, gradient: F64 = 0.0, max_brake_force: F64 = 1000.0) -> Goal {
  Goal { target_speed: target / 3.6, max_brake_force, gradient }
}

// The goal for one of the city cycle's 110,000 ticks of 1 ms, which count from 1.
fn city_goal(tick: Int) -> Goal { at_kmh(curve.at(samples.city_cycle, F64(tick) / 1000.0)) }

fn Drive.ride(edit self, controls: Controls, seconds: F64) -> Reading {
  for _ in 0..Int((seconds / @setup.tick_seconds).round()) { _ = @step(controls) }
  @reading()
}

fn after(parts: Parts, controls: Controls, seconds: F64, setup: Setup = coarse_day) -> Reading {
  var drive = Drive(parts, setup)
  drive.ride(controls, seconds)
}

// A ride of 20 s at full throttle on the flat, with the engine's speed on each tick.
type Launch { engine_rpms: List<F64>, clutch_changes: Int, end: Reading }

fn launch(parts: Parts, tick_seconds: F64 = 0.001) -> Launch {
  var drive = Drive(parts, Setup { ..warm_day, tick_seconds })
  var engine_rpms = List<F64>(), clutch_changes = 0
  for _ in 0..Int((20.0 / tick_seconds).round()) {
    tick = drive.step(flat_out)
    engine_rpms.push(tick.reading.engine_rpm)
    if tick.change is not none { clutch_changes += 1 }
  }

  Launch { engine_rpms, clutch_changes, end: drive.reading() }
}

// Returns the most that the two engines' speeds differ by on any tick, in rpm.
fn Launch.engine_gap(self, other: Launch) -> F64 {
  var gap = 0.0
  for i, rpm in @engine_rpms { gap = max(gap, (rpm - other.engine_rpms[i]).abs()) }
  gap
}

// A stretch of riding toward one goal: how it ended, how far the throttle moved during it, how
// often the clutch changed state, and the most that the scooter fell behind its farthest point.
type Leg {
  end: Reading,
  controls: Controls,
  throttle_range: F64,
  clutch_changes: Int,
  rollback: F64,
}

fn Drive.cruise(edit self, goal: Goal, seconds: F64) -> Leg {
  var controls = coast, lowest = 1.0, highest = 0.0, farthest = @distance, rollback = 0.0
  var clutch_changes = 0
  for _ in 0..Int((seconds / @setup.tick_seconds).round()) {
    ridden = @follow(goal)
    controls = ridden.controls
    if ridden.tick.change is not none { clutch_changes += 1 }
    lowest = min(lowest, controls.throttle)
    highest = max(highest, controls.throttle)
    farthest = max(farthest, @distance)
    rollback = max(rollback, farthest - @distance)
  }

  Leg { end: @reading(), controls, throttle_range: highest - lowest, clutch_changes, rollback }
}

// Changes the mass, and expects the reading to be as before but for that.
fn Drive.change_mass(edit self, mass: F64) {
  before = @reading()
  @set_mass(mass)
  expect @reading() == Reading { ..before, mass }
}

// ---- Helpers: reading the results ----

fn Reading.kmh(self) -> F64 { @speed * 3.6 }

// The owner's figures are good to 0.5%.
fn is_about(value: F64, figure: F64) -> Bool { value.is_near(figure, 0.005 * figure.abs()) }

// The account is short of the engine's work, by less than 0.1% of it.
fn Reading.is_balanced(self) -> Bool {
  losses = @energy.gears + @energy.tires + @energy.air + @energy.brakes
  spent =
    @energy.engine_braking + losses + @belt_heat + @clutch_heat + @energy.climbing + @energy.motion
  0.999 * @energy.engine_work < spent <= @energy.engine_work
}

// Returns the rollers' push before the first tick, when a belt that's narrower by its share `wear`
// of `worn_narrowing` has let the sheave close that far.
fn push_at_idle(parts: Parts, worn_narrowing: F64 = 0.0, wear: F64 = 0.0) -> F64 {
  belt = Belt { ..parts.belt, worn_narrowing }
  Drive(Parts { ..parts, belt }, Setup { ..coarse_day, belt_wear: wear }).reading().roller_force
}

// ---- The engine and the road ----

test "with the throttle shut, it idles and stands still" {
  now = after(stock, coast, 3.0)
  expect now.clutch_state == :open and now.speed == 0.0 and now.distance == 0.0
  expect 1615.0 < now.engine_rpm < 1700.0
  expect now.ticks == 600 and now.seconds == 3.0
}

test "a stalled engine picks up again by itself, unless it has no torque at 0 rpm" {
  (torque, picks_up) =
    each((stock.engine.torque, true), ([Point { x: 0.0, y: 0.0 }] + stock.engine.torque, false))
  var drive = Drive(Parts { ..stock, engine: Engine { ..stock.engine, torque } }, coarse_day)
  drive.motion = Motion { ..drive.motion, engine_speed: 0.0, shoe_speed: 0.0 }
  rpm = drive.ride(coast, 2.0).engine_rpm
  expect if picks_up { rpm > 1615.0 } else { rpm == 0.0 }
}

test "at top speed, the drum's power goes to the air, the tires and the gears" {
  now = after(stock, flat_out, 90.0)
  resistance = 0.5 * 1.15 * 0.6 * now.speed * now.speed + 0.018 * 180.0 * 9.80665
  expect 22.0 < now.speed < 23.0 and now.belt_slip_rpm == 0.0
  expect (now.clutch_torque * 0.96 * 9.5 / 0.215).is_near(resistance, 0.2)
  expect now.engine_rpm.is_near(now.ratio * 9.5 * now.speed / 0.215 * 9.549297, 0.01)
}

test "on a hill it rolls back, unless the brakes hold it" {
  hill = Controls { ..coast, gradient: 0.1 }
  expect after(stock, hill, 2.0).speed < -1.0
  expect after(stock, Controls { ..hill, brake_force: 200.0 }, 2.0).distance == 0.0
}

// ---- The pulleys' shift ----

test "a launch slips, locks, and then shifts up at a nearly steady engine speed" {
  var drive = Drive(stock, coarse_day)
  slipping = drive.ride(flat_out, 1.0)
  expect slipping.clutch_state == :slipping and slipping.shoe_rpm > slipping.drum_rpm > 0.0
  expect slipping.driver_radius.is_near(0.024, 1e-9)

  early = drive.ride(flat_out, 1.0)
  late = drive.ride(flat_out, 2.0)
  expect early.clutch_state == :locked and late.clutch_state == :locked
  expect late.speed > 1.7 * early.speed and late.engine_rpm < 1.1 * early.engine_rpm
}

test "a reading has the pulleys' forces, which differ only by friction in a steady climb" {
  // At idle, the rollers push with 611 N * (178 / 500)², and the spring's 500 N acts through wraps
  // of 163.7 and 196.3 degrees.
  start = Drive(stock, coarse_day).reading()
  expect start.roller_force.is_near(77.5, 0.1) and start.belt_force.is_near(416.9, 0.3)

  now = after(stock, Controls { ..flat_out, gradient: 0.15 }, 40.0)
  expect now.driver_radius > 0.025 and (now.roller_force / now.belt_force).is_near(1.03, 1e-3)
}

test "heavy rollers lug the engine, and climb more slowly" {
  climb = Controls { ..flat_out, gradient: 0.15 }
  light = after(with_rollers(0.011), climb, 10.0)
  heavy = after(with_rollers(0.018), climb, 10.0)
  expect heavy.engine_rpm < light.engine_rpm - 1000.0 and heavy.distance < light.distance - 5.0
}

// ---- The ramp and its smoothing ----
// A bad ramp or smoothing is under "Refusals".

test "the rollers feel the ramp's average slope, at their distance on its straight lines" {
  // The stretch has 0.7 mm of the first piece and 0.3 mm of the second, and y is 32.476 mm.
  expect push_at_idle(with_ramp(stock.variator.ramp, 0.001), 0.008, 0.5).is_near(82.38, 0.005)
}

test "the rollers feel mirrored slopes past either end of the ramp" {
  // The slope is (29.948 - 28) / 2.1.
  expect push_at_idle(with_lip()).is_near(64.21, 0.005)

  // The stretch has 2.1 mm of the rise, 0.6 mm of the flat, and then 0.6 and 0.9 mm of them again.
  flat_topped = with_ramp([mm(0.0, 28.0), mm(12.0, 38.6), mm(12.6, 38.6)])
  expect push_at_idle(flat_topped, 0.012, 1.0).is_near(60.21, 0.005)
}

test "a short lip on a ramp doesn't steepen the long piece after it" {
  foot = Point { x: 0.0, y: 0.028 }
  lip = Point { x: 0.0001, y: 0.0283 }
  top = Point { x: 0.0126, y: 0.0383 }

  // This is on the line from the lip to the top, so both ramps have the same shape.
  on_line = Point { x: 0.0002, y: 0.02838 }
  climb = Controls { ..flat_out, gradient: 0.15 }
  sparse = after(with_ramp([foot, lip, top]), climb, 10.0)
  dense = after(with_ramp([foot, lip, on_line, top]), climb, 10.0)
  expect sparse.engine_rpm.is_near(dense.engine_rpm, 0.01)
  expect sparse.distance.is_near(dense.distance, 0.001)
}

test "the stock ramp rides the same with each of its pieces cut up" {
  cuts = each(2, 8)
  corners = stock.variator.ramp
  ramp = List.filled_by(3 * cuts + 1, i => {
    x = 0.0042 * F64(i) / F64(cuts)
    Point { x, y: curve.at(corners, x) }
  })

  expect launch(with_ramp(ramp)).engine_gap(launch(stock)) <= 1.0
}

test "a finely measured ramp rides like its drawing" {
  drawing = List.filled_by(127, i => mm(F64(i) / 10.0, parabola(F64(i) / 10.0)))
  measurements = List.filled_by(1261, i => {
    x = F64(i) / 100.0
    mm(x, (parabola(x) * 100.0).round() / 100.0)
  })

  (drawn, measured) = (launch(with_ramp(drawing)), launch(with_ramp(measurements)))
  for ride in [drawn, measured] {
    expect (ride.end.speed * 3.6).is_near(76.1, 0.1) and ride.end.engine_rpm.is_near(7516.0, 10.0)
    expect ride.clutch_changes == 2
  }

  expect measured.engine_gap(drawn) <= 25.0
}

test "a small lip doesn't shake the clutch loose with long ticks" {
  parts = Parts { ..with_lip(), vehicle: Vehicle { ..stock.vehicle, mass: each(180.0, 250.0) } }
  expect launch(parts, 0.01).clutch_changes == 2
}

test "a shorter smoothing needs shorter ticks, or a lip shakes the clutch loose" {
  // These are README.md's figures.
  expect launch(with_lip(1e-3), 0.01).clutch_changes == 2
  expect launch(with_lip(1e-4), 0.01).clutch_changes > 2
  expect launch(with_lip(1e-4), 0.001).clutch_changes == 2
  expect launch(with_lip(1e-6), 0.001).clutch_changes > 2
  expect launch(with_lip(1e-6), 0.0001).clutch_changes == 2
}

// ---- The belt's grip and wear ----

test "a soft spring and a steep cam let the belt slip" {
  // A low preload isn't enough, since the pulleys then shift up and compress the spring.
  driven = DrivenPulley {
    ..stock.driven,
    spring_preload: 50.0,
    spring_rate: 2000.0,
    cam_degrees: 70.0,
  }

  expect after(Parts { ..stock, driven }, flat_out, 1.0).belt_slip_rpm > 100.0
}

test "the belt grips at launch however light the rollers are" {
  light = after(with_rollers(1e-6), flat_out, 1.0)
  expect light.roller_force < 1.0 and light.belt_slip_rpm == 0.0
  expect light.speed == after(stock, flat_out, 1.0).speed
}

test "a belt stretches as it wears, and ends the run when it's worn out" {
  var drive = Drive(Parts { ..stock, belt: Belt { ..stock.belt, life: 1000.0 } }, coarse_day)
  used = drive.ride(flat_out, 5.0)
  expect 0.1 < used.belt_wear < 1.0 and used.belt_celsius > 35.0
  expect used.belt_length.is_near(0.792 + 0.004 * used.belt_wear, 1e-12)

  expect drive.ride(flat_out, 60.0) fails :belt_worn_out
  last = drive.reading()
  expect last.belt_wear == 1.0 and last.belt_length == 0.796
  expect drive.step(coast) fails :belt_worn_out
  expect drive.reading() == last
}

test "a worn belt has a lower first gear, since the driven pulley has no stop" {
  worn = Drive(stock, Setup { ..coarse_day, belt_wear: 0.9 }).reading()
  expect worn.ratio > Drive(stock, coarse_day).reading().ratio + 0.03
}

test "a worn belt has a lower top gear" {
  worn = after(stock, flat_out, 25.0, Setup { ..coarse_day, belt_wear: 0.9 })
  expect worn.ratio > after(stock, flat_out, 25.0).ratio + 0.1
}

// ---- The clutch ----
// It's also shaken loose under "The ramp", and overheated under "A change of mass".

test "a ride from stop to stop reports each change once, and counts the ticks between them" {
  var drive = Drive(stock, coarse_day), changes = List<ClutchChange>(), ticks = List<Int>()
  for i in 0..2000 {
    tick = drive.step(if i < 1000 { flat_out } else { Controls { ..coast, brake_force: 600.0 } })
    if tick.change is some(change) {
      changes.push(change)
      ticks.push(i)
    }
  }

  expect changes == [
    ClutchChange { from: :open, to: :slipping },
    ClutchChange { from: :slipping, to: :locked },
    ClutchChange { from: :locked, to: :slipping },
    ClutchChange { from: :slipping, to: :open },
  ]
  expect drive.reading().clutch_ticks == TickCounts {
    open: ticks[0] + 2000 - ticks[3],
    slipping: ticks[1] - ticks[0] + ticks[3] - ticks[2],
    locked: ticks[2] - ticks[1],
  }
}

test "braking to a stop opens the clutch, and doesn't stall the engine" {
  var drive = Drive(stock, coarse_day)
  _ = drive.ride(flat_out, 8.0)
  now = drive.ride(Controls { ..coast, brake_force: each(600.0, 1e12) }, 10.0)
  expect now.speed == 0.0 and now.clutch_state == :open and now.engine_rpm > 1615.0
  expect now.driver_radius.is_near(0.024, 1e-9)
}

test "a locked clutch holds by its static friction, until the brakes take more than that" {
  var drive = Drive(stock, coarse_day)
  var last_locked = drive.ride(flat_out, 8.0)
  for _ in 0..2000 {
    now = drive.step(Controls { ..flat_out, brake_force: 1000.0 }).reading
    if now.clutch_state is not :locked { break }
    last_locked = now
  }

  // Sliding friction is 87% of the capacity.
  expect drive.reading().clutch_state == :slipping
  expect 0.98 < last_locked.clutch_torque / last_locked.clutch_capacity <= 1.0
}

test "shoes whose springs are too weak drag from the first tick, and the scooter creeps" {
  var drive =
    Drive(Parts { ..stock, clutch: Clutch { ..stock.clutch, spring_force: 10.0 } }, coarse_day)
  expect drive.step(coast).change == ClutchChange { from: :open, to: :slipping }
  expect drive.ride(coast, 2.0).speed > 0.5
}

test "the clutch warms while it slips, and cools once it's locked" {
  var drive = Drive(stock, coarse_day)
  launched = drive.ride(flat_out, 2.0)
  expect launched.clutch_celsius.is_near(35.0 + launched.clutch_heat / 450.0, 0.1)

  // Slipping from rest against a steady input wastes about as much as it passes on.
  expect 2000.0 < launched.clutch_heat < 3000.0

  later = drive.ride(flat_out, 10.0)
  expect later.clutch_heat == launched.clutch_heat
  expect 35.0 < later.clutch_celsius < launched.clutch_celsius
}

test "a clutch that's held against the brakes fades, and the engine speeds up to make up for it" {
  var drive = Drive(stock, coarse_day)
  stall = Controls { ..flat_out, brake_force: 2000.0 }
  cool = drive.ride(stall, 5.0)
  hot = drive.ride(stall, 40.0)
  expect hot.speed == 0.0 and hot.clutch_state == :slipping and hot.clutch_celsius > 300.0
  expect hot.shoe_rpm > cool.shoe_rpm + 300.0
}

// ---- The length of a tick ----

test "the answer hardly depends on the length of a tick" {
  fine = after(stock, flat_out, 5.0, Setup { ..warm_day, tick_seconds: 0.0005 })
  now = after(stock, flat_out, 5.0, Setup { ..warm_day, tick_seconds: each(0.001, 0.01) })
  expect now.speed.is_near(fine.speed, 0.02) and now.engine_rpm.is_near(fine.engine_rpm, 10.0)
}

test "10 ms ticks put a steep hill start 5% short, with the stiffer clutch springs" {
  // README.md gives this as the reason to halve the tick.
  (tick_seconds, distance) = each((0.01, 65.3), (0.005, 67.8), (0.001, 69.0), (0.0001, 69.2))
  stiffer = Parts { ..stock_and_passenger, clutch: Clutch { ..stock.clutch, spring_force: 240.0 } }
  var drive = Drive(stiffer, Setup { ..warm_day, tick_seconds })
  expect drive.cruise(at_kmh(120.0, 0.3), 20.0).end.distance.is_near(distance, 0.05)
}

// ---- Fuel and energy ----

test "a launch uses fuel, and rides the same when none is counted" {
  end = launch(stock).end
  expect is_about(end.fuel_grams, 10.34)
  expect launch(with_fuel([], [])).end == Reading { ..end, fuel_grams: 0.0 }
}

test "the rider rides the city cycle the same when no fuel is counted" {
  var counted = Drive(stock, warm_day), uncounted = Drive(with_fuel([], []), warm_day)
  for tick in 1..=110_000 {
    now = counted.follow(city_goal(tick)).tick.reading
    expect uncounted.follow(city_goal(tick)).tick.reading == Reading { ..now, fuel_grams: 0.0 }
  }
}

test "a launch accounts for the engine's work" {
  expect Drive(stock, coarse_day).reading().energy == Energy {}

  end = launch(stock).end
  totals = end.energy
  expect is_about(totals.engine_work, 110_500.0) and is_about(totals.motion, 47_110.0)
  expect is_about(totals.gears, 3590.0) and is_about(totals.tires, 9745.0)
  expect is_about(totals.air, 33_690.0)
  expect is_about(end.belt_heat, 14_030.0) and is_about(end.clutch_heat, 2293.0)
  expect totals.engine_braking == 0.0 and totals.brakes == 0.0 and totals.climbing == 0.0
  expect end.is_balanced()
}

test "the city cycle ends at rest, with its fuel and energy accounted for" {
  var drive = Drive(stock, warm_day)
  for tick in 1..=110_000 { _ = drive.follow(city_goal(tick)) }

  end = drive.reading()
  expect end.distance.is_near(658.0, 2.0) and end.speed == 0.0
  expect is_about(end.fuel_grams, 13.48) and end.is_balanced()
}

test "with a target of 0, it idles, and loses nothing to the road" {
  var drive = Drive(stock, warm_day)
  end = drive.cruise(at_kmh(0.0), 60.0).end
  expect end.distance == 0.0 and is_about(end.fuel_grams, 2.146)
  expect is_about(end.energy.engine_work, 3068.0) and end.is_balanced()
  totals = end.energy
  expect [totals.gears, totals.tires, totals.air, totals.brakes, totals.climbing] == [0.0; 5]
}

test "brakes that only hold the scooter on a hill lose nothing" {
  now = after(stock, Controls { throttle: 1.0, brake_force: 2000.0, gradient: 0.1 }, 3.0)
  expect now.energy == Energy { engine_work: now.energy.engine_work, motion: now.energy.motion }
}

test "brakes that stop the scooter dead get its energy" {
  var drive = Drive(stock, coarse_day)
  rolling = drive.ride(Controls { ..coast, gradient: each(-0.2, 0.2) }, 3.0)
  stopped = drive.ride(Controls { ..coast, brake_force: each(1e5, 1e12) }, 0.1)

  // With its wheels and gears, the scooter feels like 191.7 kg.
  expect stopped.speed == 0.0 and stopped.energy.climbing < 0.0
  expect is_about(stopped.energy.brakes, 0.5 * 191.7 * rolling.speed * rolling.speed)
}

// ---- The rider: following a target ----

test "a target that's out of reach is a launch at full throttle" {
  var ridden = Drive(stock, warm_day), launched = Drive(stock, warm_day)
  for _ in 0..20_000 {
    expect ridden.follow(at_kmh(120.0)).tick == launched.step(flat_out)
  }
}

test "the rider holds 40 km/h with a steady throttle" {
  var drive = Drive(stock, warm_day)
  settled = drive.cruise(at_kmh(40.0), 50.0).end
  last = drive.cruise(at_kmh(40.0), 10.0)
  expect last.end.kmh().is_near(40.0, 0.05) and is_about(last.end.engine_rpm, 5647.0)
  expect last.controls.throttle.is_near(0.338, 0.005) and last.throttle_range < 0.01
  expect (last.end.fuel_grams - settled.fuel_grams).is_near(2.0, 0.02) and last.end.is_balanced()
}

test "the rider holds 5 km/h on a slipping clutch" {
  var drive = Drive(stock, warm_day)
  settled = drive.cruise(at_kmh(5.0), 50.0).end
  last = drive.cruise(at_kmh(5.0), 10.0)
  expect last.end.kmh().is_near(5.0, 0.05) and last.end.clutch_state == :slipping
  expect last.controls.throttle.is_near(0.155, 0.005) and last.throttle_range < 0.01
  expect (last.end.fuel_grams - settled.fuel_grams).is_near(0.7, 0.01) and last.end.is_balanced()
}

test "a smaller hub can make the rider's throttle hunt" {
  (hub_radius, hunts) = each((0.0192, true), (0.0198, false))
  var drive =
    Drive(Parts { ..stock, variator: Variator { ..stock.variator, hub_radius } }, warm_day)
  _ = drive.cruise(at_kmh(10.0), 50.0)
  last = drive.cruise(at_kmh(10.0), 10.0)
  if hunts {
    expect is_about(last.throttle_range, 0.333) and last.clutch_changes == 20
  } else {
    expect last.throttle_range < 0.01 and last.clutch_changes == 0
  }
}

test "with a target of 0 and no brake allowed, the scooter coasts to a stop" {
  var drive = Drive(stock, warm_day)
  start = drive.ride(flat_out, 8.0)
  expect is_about(start.kmh(), 56.8)

  for _ in 0..60_000 {
    ridden = drive.follow(at_kmh(0.0, max_brake_force: 0.0))
    expect ridden.controls == coast
    if ridden.tick.reading.speed == 0.0 { break }
  }

  end = drive.reading()
  expect end.speed == 0.0 and end.energy.brakes == 0.0
  expect is_about(end.seconds - start.seconds, 34.3)
  expect is_about(end.distance - start.distance, 177.0)
}

test "the rider brakes down a hill, with no more than it takes" {
  var drive = Drive(stock, warm_day)
  leg = drive.cruise(at_kmh(40.0, -0.15, each(1000.0, 1e12)), 60.0)
  expect leg.end.kmh().is_near(40.0, 0.05)
  expect leg.controls.throttle == 0.0 and leg.controls.brake_force.is_near(91.0, 5.0)
  expect is_about(leg.end.energy.climbing / leg.end.distance, -261.9) and leg.end.is_balanced()
}

test "with too little brake for a descent, the rider uses all of it" {
  var drive = Drive(stock, warm_day)
  leg = drive.cruise(at_kmh(40.0, -0.15, 50.0), 120.0)
  expect leg.end.kmh().is_near(58.2, 0.3)
  expect leg.controls.throttle == 0.0 and leg.controls.brake_force == 50.0
  expect is_about(leg.end.energy.climbing / leg.end.distance, -261.9) and leg.end.is_balanced()
}

test "the rider starts afresh after an ordinary tick, but not after a refused one" {
  var ridden = Drive(stock, coarse_day), replayed = Drive(stock, coarse_day)
  for _ in 0..4000 { _ = replayed.step(ridden.follow(at_kmh(40.0)).controls) }

  expect ridden.step(Controls { ..coast, throttle: 2.0 }) fails :bad_throttle
  steady = ridden.follow(at_kmh(40.0)).controls
  expect steady.throttle.is_near(0.338, 0.005)
  _ = replayed.step(steady)

  expect ridden.step(steady) == replayed.step(steady)
  expect ridden.cruise(at_kmh(40.0), 1.0) == replayed.cruise(at_kmh(40.0), 1.0)
}

// ---- The rider: holding a hill ----

test "the rider starts on a hill without rolling back" {
  var drive = Drive(stock_and_passenger, warm_day)
  expect drive.cruise(at_kmh(0.0, 0.2), 5.0).end.distance == 0.0

  leg = drive.cruise(at_kmh(20.0, 0.2), 30.0)
  expect leg.rollback == 0.0
  expect leg.end.kmh().is_near(20.0, 0.05) and leg.controls.throttle.is_near(0.76, 0.02)
  expect is_about(leg.end.energy.climbing / leg.end.distance, 480.8) and leg.end.is_balanced()
}

test "the rider holds the scooter on a hill that's too steep for it" {
  var drive = Drive(stock_and_passenger, warm_day)
  expect drive.cruise(at_kmh(20.0, 0.0, 1500.0), 10.0).rollback == 0.0

  leg = drive.cruise(at_kmh(20.0, 0.45, 1500.0), 60.0)
  expect leg.end.speed == 0.0 and leg.controls.throttle == 1.0 and leg.end.clutch_state == :slipping
  expect leg.rollback <= 0.01 and leg.end.is_balanced()
}

test "the rider catches a climbing scooter whose clutch fades away" {
  lining = [Point { x: 100.0, y: 0.4 }, Point { x: 150.0, y: 0.0 }]
  var drive =
    Drive(Parts { ..stock_and_passenger, clutch: Clutch { ..stock.clutch, lining } }, coarse_day)

  // The hill pulls with 810 N.
  leg = drive.cruise(at_kmh(each(1.0, 20.0), 0.35, each(811.0, 1e12)), 60.0)
  expect leg.end.distance > 1.0 and leg.end.speed == 0.0 and leg.rollback <= 0.01
}

test "the rider stops a scooter that's rolling back, and then climbs" {
  var drive = Drive(stock, coarse_day)
  expect drive.ride(Controls { ..coast, gradient: 0.2 }, 2.0).speed < -3.0

  target = each(1.0, 20.0)
  expect drive.follow(at_kmh(target, 0.2)).controls
    == Controls { throttle: 1.0, brake_force: 1000.0, gradient: 0.2 }
  expect drive.cruise(at_kmh(target, 0.2), 30.0).end.kmh().is_near(target, 0.05)
}

test "a climb that stops over 2 km/h too slow gets its brake a tick late, and slips back" {
  // The hill pulls with 1248.2 N. README.md has the first figure.
  (tick_seconds, brake_force, rollback) =
    each((0.01, 1248.2, 0.012), (0.01, 1373.0, 0.003), (0.001, 1248.2, 0.0002))
  var drive = Drive(stock, Setup { ..warm_day, tick_seconds })
  drive.motion = Motion { ..drive.motion, drum_speed: 1e-6 }

  goal = at_kmh(20.0, 1.0, brake_force)
  expect drive.follow(goal).controls == Controls { throttle: 1.0, brake_force: 0.0, gradient: 1.0 }
  expect drive.follow(goal).controls.brake_force == brake_force

  end = drive.cruise(goal, 2.0).end
  expect end.speed == 0.0 and end.distance.is_near(-rollback, 0.15 * rollback)
}

test "the rollback after a late brake grows as the brake's margin shrinks" {
  // README.md has the last figure. With the tires' help, 1225.7 N would just hold the hill.
  (brake_force, rollback) = each((1248.2, 0.0176), (1230.0, 0.091), (1226.0, 1.37))
  var drive = Drive(stock, Setup { ..warm_day, tick_seconds: 0.01 })
  expect drive.step(Controls { ..coast, gradient: -0.02 }).reading.speed.is_near(0.00018, 0.000005)

  _ = drive.follow(at_kmh(20.0, 1.0, brake_force))
  end = drive.cruise(at_kmh(0.0, 1.0, brake_force), 120.0).end
  expect end.speed == 0.0 and is_about(end.distance, -rollback)
}

// ---- A change of mass ----

test "a mass that's given before the first tick rides like a scooter that was built with it" {
  var changed = Drive(stock, warm_day), built = Drive(stock_and_passenger, warm_day)
  expect changed.reading().mass == 180.0

  changed.set_mass(250.0)
  expect changed.reading().mass == 250.0 and changed.reading().ticks == 0
  expect changed.reading() == built.reading()

  climb = at_kmh(120.0, 0.2)
  for _ in 0..20_000 { expect changed.follow(climb) == built.follow(climb) }
  expect is_about(changed.reading().distance, 127.2)
}

test "a fare costs fuel and tire losses, and the belt stays warm from one cycle to the next" {
  var drive = Drive(stock, warm_day)
  for (mass, grams, tires, belt_celsius) in [
    (180.0, 13.48, 20_900.0, 47.3),
    (250.0, 14.30, 29_000.0, 52.6),
    (180.0, 13.48, 20_900.0, 54.6),
  ] {
    drive.change_mass(mass)
    start = drive.reading()
    for tick in 1..=110_000 { _ = drive.follow(city_goal(tick)) }

    end = drive.reading()
    expect is_about(end.fuel_grams - start.fuel_grams, grams)
    expect is_about(end.energy.tires - start.energy.tires, tires)
    expect end.belt_celsius.is_near(belt_celsius, 0.3) and end.speed == 0.0 and end.is_balanced()
  }

  expect drive.reading().ticks == 330_000
}

test "a cooked clutch pulls away once the passenger gets off, but less well than a cold one" {
  climb = at_kmh(120.0, 0.4, 1500.0)
  var drive = Drive(stock_and_passenger, warm_day)
  stuck = drive.cruise(climb, 30.0).end
  expect stuck.distance == 0.0 and stuck.clutch_state == :slipping
  expect is_about(stuck.clutch_celsius, 299.0)

  drive.change_mass(180.0)
  hot = drive.cruise(climb, 10.0).end
  expect hot.distance.is_near(29.3, 0.5) and is_about(hot.energy.climbing / hot.distance, 655.6)
  expect hot.clutch_state == :slipping and is_about(hot.clutch_celsius, 325.0)

  var fresh = Drive(stock, warm_day)
  cold = fresh.cruise(climb, 10.0).end
  expect is_about(cold.distance, 36.3) and cold.clutch_state == :locked
}

test "a brake that holds one on a hill lets two roll back" {
  held = Controls { throttle: 0.0, brake_force: 400.0, gradient: 0.2 }
  var drive = Drive(stock, warm_day)
  expect drive.ride(held, 2.0).distance == 0.0

  drive.change_mass(250.0)
  now = drive.ride(held, 2.0)
  expect is_about(now.speed, -0.287) and is_about(now.distance, -0.287)
  expect is_about(now.energy.climbing, -138.0)
}

test "each stretch of climbing counts with the mass at the time" {
  var drive = Drive(stock, warm_day)
  _ = drive.cruise(at_kmh(40.0, 0.2), 20.0)
  top = drive.cruise(at_kmh(0.0, 0.2), 5.0).end
  drive.change_mass(250.0)
  end = drive.cruise(at_kmh(30.0, -0.2), 20.0).end

  rise_per_meter = 0.2 / (1.0 + 0.2 * 0.2).sqrt()
  (up, down) = (top.distance * rise_per_meter, (end.distance - top.distance) * rise_per_meter)
  expect top.speed == 0.0 and is_about(up, 36.2) and is_about(down, 30.8)

  // So it's negative, though the scooter is still above its start.
  expect end.energy.climbing.is_near(9.80665 * (180.0 * up - 250.0 * down), 0.01)
  expect is_about(end.energy.climbing, -11_700.0)
}

test "a load that gets on or off at speed keeps the account balanced" {
  var drive = Drive(stock, warm_day)
  before = drive.cruise(at_kmh(40.0), 50.0).end

  // Its own kinetic energy is 70 kg * (11.11 m/s)² / 2.
  (mass, brought) = each((250.0, 4321.0), (110.0, -4321.0))
  drive.change_mass(mass)
  next = drive.follow(at_kmh(40.0)).tick.reading
  expect next.energy.motion.is_near(before.energy.motion, 1.0) and next.is_balanced()

  // The idling engine is a little slower than it started, which is worth 16 J.
  stopped = drive.cruise(at_kmh(0.0), 20.0).end
  expect stopped.speed == 0.0 and stopped.is_balanced()
  expect stopped.energy.motion.is_near(-brought, 25.0)
}

test "a huge mass that's taken back before the next tick leaves the account as it was" {
  var plain = Drive(stock, warm_day)
  _ = plain.ride(flat_out, 10.0)
  var mistaken = copy plain
  mistaken.change_mass(1e12)
  mistaken.change_mass(180.0)
  motion = plain.step(flat_out).reading.energy.motion
  expect mistaken.step(flat_out).reading.energy.motion.is_near(motion, 1e-9)
}

test "the rider remembers the throttle through a change of mass, and then finds the new one" {
  var drive = Drive(stock, warm_day)
  alone = drive.cruise(at_kmh(40.0), 50.0).controls
  drive.change_mass(250.0)
  expect drive.follow(at_kmh(40.0)).controls.throttle.is_near(alone.throttle, 1e-4)

  var built = Drive(stock_and_passenger, warm_day)
  loaded = drive.cruise(at_kmh(40.0), 50.0)
  expect loaded.end.kmh().is_near(40.0, 0.05) and loaded.controls.throttle > alone.throttle + 0.01
  expect loaded.controls.throttle.is_near(built.cruise(at_kmh(40.0), 50.0).controls.throttle, 0.005)
}

// ---- Refusals ----
// test/c/parts.c tries both ends of every part's range.

test "a bad part or setup is refused by name" {
  expect Drive(with_rollers(0.0), coarse_day) fails BadValue { field: "variator.roller_mass", .. }
  expect Drive(stock, Setup { ..coarse_day, belt_wear: 1.5 }) fails BadValue {
    field: "setup.belt_wear",
    ..,
  }
}

test "the smoothing can be as long as the ramp, and one that's out of range is named" {
  ramp = stock.variator.ramp
  expect push_at_idle(with_ramp(ramp, 0.0126)).is_near(70.31, 0.005)
  expect Drive(with_ramp(ramp, each(0.0, -0.001, F64.nan(), 0.0127)), coarse_day) fails BadValue {
    field: "variator.ramp_smoothing",
    ..,
  }

  expect Drive(with_ramp(ramp[..1], 0.0), coarse_day) fails BadValue { field: "variator.ramp", .. }
}

test "a fuel curve that's bad, or empty without the other, is named" {
  (open, shut) = (stock.engine.fuel_open, stock.engine.fuel_shut)
  negative = [open[0], Point { x: 3500.0, y: -0.1 }]
  expect Drive(with_fuel(open, []), coarse_day) fails BadValue { field: "engine.fuel_shut", .. }
  expect Drive(with_fuel([], shut), coarse_day) fails BadValue { field: "engine.fuel_open", .. }
  expect Drive(with_fuel(negative, shut), coarse_day) fails BadValue {
    field: "engine.fuel_open[1].y",
    ..,
  }

  expect Drive(with_fuel(open, shut.reversed()), coarse_day) fails BadValue {
    field: "engine.fuel_shut[1].x",
    ..,
  }
}

test "a bad control is refused, and changes nothing" {
  var drive = Drive(stock, coarse_day)
  before = drive.ride(flat_out, 1.0)
  bad = each(F64.nan(), -F64.infinity(), 2e12)
  expect drive.step(Controls { ..coast, throttle: bad }) fails :bad_throttle
  expect drive.step(Controls { ..coast, brake_force: bad }) fails :bad_brake_force
  expect drive.step(Controls { ..coast, gradient: bad }) fails :bad_gradient
  expect drive.reading() == before
}

test "a bad goal or a worn-out belt is refused by name" {
  var drive = Drive(stock, Setup { ..coarse_day, belt_wear: 1.0 })
  bad = each(F64.nan(), -F64.infinity(), 2e12)
  largest = Goal { target_speed: 1e12, max_brake_force: 1e12, gradient: 1e12 }
  expect drive.follow(Goal { ..largest, target_speed: bad }) fails :bad_target_speed
  expect drive.follow(Goal { ..largest, max_brake_force: bad }) fails :bad_brake_force
  expect drive.follow(Goal { ..largest, gradient: bad }) fails :bad_gradient
  expect drive.follow(largest) fails :belt_worn_out
}

test "of several things that are wrong with a tick, the first is named" {
  var drive = Drive(stock, Setup { ..warm_day, belt_wear: 1.0 })
  controls = Controls { throttle: 2.0, brake_force: -1.0, gradient: F64.nan() }
  expect drive.step(controls) fails :bad_throttle
  expect drive.step(Controls { ..controls, throttle: 1.0 }) fails :bad_brake_force
  expect drive.step(Controls { ..flat_out, gradient: controls.gradient }) fails :bad_gradient
  expect drive.step(flat_out) fails :belt_worn_out

  goal = Goal { target_speed: -1.0, max_brake_force: -1.0, gradient: F64.nan() }
  expect drive.follow(goal) fails :bad_target_speed
  expect drive.follow(Goal { ..goal, target_speed: 1.0 }) fails :bad_brake_force
  expect drive.follow(at_kmh(10.0, goal.gradient)) fails :bad_gradient
  expect drive.follow(at_kmh(10.0)) fails :belt_worn_out
}

test "a new mass doesn't revive a worn-out belt" {
  var drive = Drive(stock, Setup { ..coarse_day, belt_wear: 1.0 })
  drive.change_mass(250.0)
  expect drive.step(coast) fails :belt_worn_out
}

test "the city cycle rides the same after refused ticks, and as a replay of its controls" {
  var plain = Drive(stock, warm_day)
  var refused = Drive(stock, warm_day)
  var replayed = Drive(stock, warm_day)
  for tick in 1..=110_000 {
    goal = city_goal(tick)
    ridden = plain.follow(goal)
    expect refused.follow(goal) == ridden and replayed.step(ridden.controls) == ridden.tick
    if tick != 40_000 { continue }

    for target_speed in [-1.0, F64.nan(), 2e12] {
      expect refused.follow(Goal { ..goal, target_speed }) fails :bad_target_speed
    }

    expect refused.follow(Goal { ..goal, max_brake_force: -1.0 }) fails :bad_brake_force
  }
}

test "the city cycle rides the same after bad masses, and after the mass that it already has" {
  // The scooter is standing at 10 s, and speeding up at 40 s.
  when = each(10_000, 40_000)
  var plain = Drive(stock, warm_day), asked = Drive(stock, warm_day)
  for tick in 1..=110_000 {
    expect asked.follow(city_goal(tick)) == plain.follow(city_goal(tick))
    if tick != when { continue }

    for mass in [0.0, -70.0, F64.nan(), 2e12] { expect asked.set_mass(mass) fails :bad_mass }
    asked.change_mass(180.0)
  }
}
