// Proves Newton's second law of the shafts, with rounding included. The lemmas that multiply are
// kept apart from those that compare, which take plain numbers, since each kind is quick by itself.

part of shafts

pub proof fn joined_clutch_obeys_newton(shafts: Shafts) {
  require shafts.are_ordinary()
  claim shafts.obey_newton(shafts.with_clutch_joined())

  (shoes, drum, seconds) = (shafts.shoes, shafts.drum, shafts.seconds)
  driven = shoes.joined(drum)
  belt_obeys(shafts, driven)
  (belt_torque, engine_speed, speed) = shafts.pull_belt(driven)
  clutch_obeys(shoes, drum, belt_torque, speed, seconds)
  clutch_torque = joining_torque(shoes.pushed(belt_torque), drum, seconds)
  motion = Motion { engine_speed, shoe_speed: speed, drum_speed: speed, belt_torque, clutch_torque }
  all_obey(shafts, motion)
}

pub proof fn sliding_clutch_obeys_newton(shafts: Shafts, clutch_torque: F64) {
  require shafts.are_ordinary(), clutch_torque.abs() <= 1e4
  claim shafts.obey_newton(shafts.with_clutch_torque(clutch_torque))

  driven = shafts.shoes.pushed(-clutch_torque)
  prove driven.is_like(2.0)
  belt_obeys(shafts, driven)
  (belt_torque, engine_speed, shoe_speed) = shafts.pull_belt(driven)
  push_still_obeys(
    shafts.shoes,
    -clutch_torque,
    belt_torque,
    belt_torque - clutch_torque,
    shoe_speed,
    shafts.seconds,
  )
  pushed_obeys(shafts.drum, clutch_torque, shafts.seconds)
  drum_speed = shafts.drum.pushed(clutch_torque).speed_after(shafts.seconds)
  motion = Motion { engine_speed, shoe_speed, drum_speed, belt_torque, clutch_torque }
  prove identical(shafts.with_clutch_torque(clutch_torque), motion)
  all_obey(shafts, motion)
}

proof fn all_obey(shafts: Shafts, motion: Motion) {
  (belt, clutch, seconds) = (motion.belt_torque, motion.clutch_torque, shafts.seconds)

  require shafts.are_ordinary(), belt.abs() <= shafts.belt_grip
  require shafts.engine.obeys(-belt, motion.engine_speed, seconds, 1e-3)
  require shafts.shoes.obeys(belt - clutch, motion.shoe_speed, seconds, 0.01)
  require shafts.drum.obeys(clutch, motion.drum_speed, seconds, 0.01)

  claim shafts.obey_newton(motion)
}

// The shaft is no larger than so many ordinary ones that have been joined.
spec fn Shaft.is_like(self, count: F64) -> Bool {
  1e-3 <= @inertia <= 10.0 * count
    and @speed.abs() <= 4999.0 + count
    and @torque.abs() <= 1e4 * count
    and 0.0 <= @friction <= 1e4 * count
}

proof fn joined_is_like(a: Shaft, b: Shaft) {
  require a.is_like(2.0), b.is_like(2.0)
  claim a.joined(b).is_like(4.0)
}

// The belt either grips, as a pair of shafts that are joined, or pushes each one by its grip.
proof fn belt_obeys(shafts: Shafts, driven: Shaft) {
  pull = shafts.pull_belt(driven)
  (torque, engine_speed, driven_speed) = (pull.0, pull.1, pull.2)

  require shafts.are_ordinary(), driven.is_like(2.0)

  claim torque.abs() <= shafts.belt_grip, driven_speed.abs() <= 5e5
  claim shafts.engine.obeys(-torque, engine_speed, shafts.seconds, 1e-3)
  claim driven.obeys(torque, driven_speed, shafts.seconds, 1e-3)

  pair_obeys(shafts.engine, driven, shafts.seconds)
  needed = joining_torque(shafts.engine, driven, shafts.seconds)
  if needed.abs() > shafts.belt_grip {
    most = needed.clamp(-shafts.belt_grip, shafts.belt_grip)
    pushed_obeys(shafts.engine, -most, shafts.seconds)
    pushed_obeys(driven, most, shafts.seconds)
  }
}

proof fn pushed_obeys(shaft: Shaft, push: F64, seconds: F64) {
  speed = shaft.pushed(push).speed_after(seconds)

  require shaft.is_like(2.0), push.abs() <= 1e4, 1e-4 <= seconds <= 0.01

  claim speed.abs() <= 5e5, shaft.obeys(push, speed, seconds, 1e-3)

  lone_obeys(shaft.pushed(push), seconds)
  push_is_torque(shaft, push, 0.0, push, speed, seconds)
}

// A shaft by itself leaves unspent just the friction that it used.
proof fn lone_obeys(shaft: Shaft, seconds: F64) {
  speed = shaft.speed_after(seconds)
  used = shaft.friction_used(seconds)

  require shaft.is_like(4.0), 1e-4 <= seconds <= 0.01

  claim speed.abs() <= 5e5
  claim (shaft.unspent(0.0, speed, seconds) - used).abs() <= 1e-5
  claim is_friction(used, shaft.friction, speed, 0.0)
}

// `joining_torque` brings each of two shafts to the speed that they reach as one.
proof fn pair_obeys(from: Shaft, to: Shaft, seconds: F64) {
  both = from.joined(to)
  speed = both.speed_after(seconds)
  torque = joining_torque(from, to, seconds)

  require from.is_like(2.0), to.is_like(2.0), 1e-4 <= seconds <= 0.01

  claim speed.abs() <= 5e5, torque.abs() <= 2e11
  claim from.obeys(-torque, speed, seconds, 1e-3), to.obeys(torque, speed, seconds, 1e-3)

  joined_is_like(from, to)
  lone_obeys(both, seconds)
  used = both.friction_used(seconds)
  share = if both.friction > 0.0 { used / both.friction } else { 0.0 }
  friction_is_shared(used, from.friction, to.friction, share, speed)
  torque_leaves(to, torque, to.friction * share, speed, seconds)
  unspent_adds_up(from, to, 0.0, -torque, torque, speed, seconds)
  each_has_its_share(
    from.unspent(-torque, speed, seconds),
    to.unspent(torque, speed, seconds),
    both.unspent(0.0, speed, seconds),
    used,
    to.friction * share,
    from.friction,
    to.friction,
    speed,
  )
}

proof fn each_has_its_share(
  a: F64,
  b: F64,
  both: F64,
  used: F64,
  part: F64,
  a_most: F64,
  b_most: F64,
  speed: F64,
) {
  require 0.0 <= a_most <= 2e4, 0.0 <= b_most <= 2e4, used.abs() <= 4e4
  require is_friction(part, b_most, speed, 1e-6), is_friction(used - part, a_most, speed, 1e-6)
  require (both - used).abs() <= 1e-5, (b - part).abs() <= 2e-4
  require a.abs() <= 4e11, (a + b - both).abs() <= 7e-4
  claim is_friction(a, a_most, speed, 1e-3), is_friction(b, b_most, speed, 1e-3)
}

// `joining_torque` leaves the shaft that it drives with that shaft's share of the friction.
proof fn torque_leaves(shaft: Shaft, torque: F64, friction: F64, speed: F64, seconds: F64) {
  require shaft.is_like(2.0), 1e-4 <= seconds <= 0.01, speed.abs() <= 5e5, friction.abs() <= 3e4
  require identical(
    torque,
    shaft.inertia * (speed - shaft.speed) / seconds - shaft.torque + friction,
  )
  claim torque.abs() <= 2e11, (shaft.unspent(torque, speed, seconds) - friction).abs() <= 2e-4
}

proof fn friction_is_shared(used: F64, one: F64, other: F64, share: F64, speed: F64) {
  require 0.0 <= one <= 2e4, 0.0 <= other <= 2e4, is_friction(used, one + other, speed, 0.0)
  require identical(share, if one + other > 0.0 { used / (one + other) } else { 0.0 })
  claim is_friction(other * share, other, speed, 1e-6)
  claim is_friction(used - other * share, one, speed, 1e-6)

  prove share.abs() <= 1.001
  prove (other * share).abs() <= other + 1e-7
  prove (used - other * share).abs() <= one + 1e-7
}

// The torque between two shafts cancels, whatever it is.
proof fn unspent_adds_up(
  a: Shaft,
  b: Shaft,
  push: F64,
  on_a: F64,
  on_b: F64,
  speed: F64,
  seconds: F64,
) {
  require a.is_like(2.0), b.is_like(2.0), 1e-4 <= seconds <= 0.01, speed.abs() <= 5e5
  require push.abs() <= 1e4, on_b.abs() <= 2e11, on_a == push - on_b
  claim a.unspent(on_a, speed, seconds).abs() <= 4e11, b.unspent(on_b, speed, seconds).abs() <= 4e11
  claim (
    a.unspent(on_a, speed, seconds)
      + b.unspent(on_b, speed, seconds)
      - a.joined(b).unspent(push, speed, seconds)
  ).abs() <= 7e-4
}

// A push can be counted in the shaft's torque, or beside it.
proof fn push_is_torque(shaft: Shaft, first: F64, second: F64, sum: F64, speed: F64, seconds: F64) {
  require shaft.is_like(2.0), 1e-4 <= seconds <= 0.01, speed.abs() <= 5e5
  require first.abs() <= 1e4, second.abs() <= 2e11, sum == first + second
  claim shaft.unspent(sum, speed, seconds).abs() <= 4e11
  claim (
    shaft.pushed(first).unspent(second, speed, seconds) - shaft.unspent(sum, speed, seconds)
  ).abs() <= 3e-4
}

proof fn push_still_obeys(
  shaft: Shaft,
  first: F64,
  second: F64,
  sum: F64,
  speed: F64,
  seconds: F64,
) {
  require shaft.is_ordinary(), 1e-4 <= seconds <= 0.01, speed.abs() <= 5e5
  require first.abs() <= 1e4, second.abs() <= 2e11, sum == first + second
  require shaft.pushed(first).obeys(second, speed, seconds, 1e-3)
  claim shaft.obeys(sum, speed, seconds, 2e-3), shaft.obeys(sum, speed, seconds, 0.01)

  push_is_torque(shaft, first, second, sum, speed, seconds)
  is_still_friction(
    shaft.pushed(first).unspent(second, speed, seconds),
    shaft.unspent(sum, speed, seconds),
    shaft.friction,
    speed,
  )
}

proof fn is_still_friction(torque: F64, near: F64, most: F64, speed: F64) {
  require 0.0 <= most <= 2e4, is_friction(torque, most, speed, 1e-3)
  require near.abs() <= 1e12, (near - torque).abs() <= 7e-4
  claim is_friction(near, most, speed, 2e-3), is_friction(near, most, speed, 0.01)
}

// The clutch's torque is worked out for the speed that the shoes and the drum reach under the
// belt's torque. Only one speed obeys the law, so that's as good as the one that `pull_belt` gave
// them.
proof fn clutch_obeys(shoes: Shaft, drum: Shaft, belt: F64, speed: F64, seconds: F64) {
  clutch = joining_torque(shoes.pushed(belt), drum, seconds)

  require shoes.is_ordinary(), drum.is_ordinary(), 1e-4 <= seconds <= 0.01
  require belt.abs() <= 1e4,
    speed.abs() <= 5e5,
    shoes.joined(drum).obeys(belt, speed, seconds, 1e-3)

  claim shoes.obeys(belt - clutch, speed, seconds, 0.01), drum.obeys(clutch, speed, seconds, 0.01)

  again = shoes.pushed(belt).joined(drum).speed_after(seconds)
  pair_obeys(shoes.pushed(belt), drum, seconds)
  push_still_obeys(shoes, belt, -clutch, belt - clutch, again, seconds)
  unspent_adds_up(shoes, drum, belt, belt - clutch, clutch, speed, seconds)
  is_still_friction(
    shoes.joined(drum).unspent(belt, speed, seconds),
    shoes.unspent(belt - clutch, speed, seconds) + drum.unspent(clutch, speed, seconds),
    shoes.friction + drum.friction,
    speed,
  )
  faster_leaves_less(shoes, belt - clutch, again, speed, seconds)
  faster_leaves_less(drum, clutch, again, speed, seconds)
  one_speed_obeys(
    shoes.unspent(belt - clutch, again, seconds),
    drum.unspent(clutch, again, seconds),
    again,
    shoes.unspent(belt - clutch, speed, seconds),
    drum.unspent(clutch, speed, seconds),
    speed,
    shoes.friction,
    drum.friction,
  )
}

proof fn faster_leaves_less(shaft: Shaft, push: F64, a: F64, b: F64, seconds: F64) {
  require shaft.is_ordinary(),
    1e-4 <= seconds <= 0.01,
    push.abs() <= 3e11,
    a.abs() <= 5e5,
    b.abs() <= 5e5
  claim if a <= b {
    shaft.unspent(push, b, seconds) - shaft.unspent(push, a, seconds) <= 3e-4
  }

  claim if b <= a {
    shaft.unspent(push, a, seconds) - shaft.unspent(push, b, seconds) <= 3e-4
  }
}

// Two shafts each obey the law at `v0`, and their sum does at `v`. So each does at `v`, since a
// faster speed leaves both with less torque, and friction never asks for less at a faster speed.
proof fn one_speed_obeys(
  a0: F64,
  b0: F64,
  v0: F64,
  a: F64,
  b: F64,
  v: F64,
  a_most: F64,
  b_most: F64,
) {
  require 0.0 <= a_most <= 1e4,
    0.0 <= b_most <= 1e4,
    a.abs() <= 4e11,
    b.abs() <= 4e11,
    v0.abs() <= 5e5,
    v.abs() <= 5e5
  require is_friction(a0, a_most, v0, 2e-3), is_friction(b0, b_most, v0, 1e-3)
  require is_friction(a + b, a_most + b_most, v, 2e-3)
  require if v0 <= v { a - a0 <= 3e-4 and b - b0 <= 3e-4 }
  require if v <= v0 { a0 - a <= 3e-4 and b0 - b <= 3e-4 }
  claim is_friction(a, a_most, v, 0.01), is_friction(b, b_most, v, 0.01)
}
