// Balances the rollers against the spring and the cam, which decides where the belt rides.

part proofs/pulleys

import math { tau }
import ./belt { Belt, Wear }
import ./curve { Point }
import ./geometry { Fit }
import ./limits { BadValue }

// The pulley on the crankshaft, which its rollers squeeze as they're flung outward.
pub data Variator {
  roller_count: Int,
  // The mass of one roller, in kg.
  roller_mass: F64,
  // x is how far the moving sheave has closed, from 0 to its stop, and y is the distance from the
  // shaft to a roller's center. Both are in m, and y never falls.
  ramp: List<Point>,
  // The belt's radius when it rests on the hub, in m.
  hub_radius: F64,
  // How far the sheave would close in one turn if nothing opposed the rollers, in m.
  shift_per_turn: F64,
  // The imbalance that it takes to move the sheave, as a share of the belt's push on it.
  shift_friction: F64,
  // The rollers feel the ramp's average slope over this stretch of the sheave's travel, in m. It's
  // from 1e-9 to the ramp's last x. Use the same for all the ramps that you compare.
  ramp_smoothing: F64,
}

// The pulley at the clutch, which a spring and a torque cam squeeze.
pub data DrivenPulley {
  // The spring's force with a new belt in the lowest gear, in N.
  spring_preload: F64,
  // In N/m.
  spring_rate: F64,
  // The distance from the shaft to the cam's slots, in m.
  cam_radius: F64,
  // The slots' angle from the plane of rotation. A smaller one squeezes harder.
  cam_degrees: F64,
  // Of the pulley and the clutch shoes that turn with it, in kg m².
  inertia: F64,
}

// Both pulleys, with the belt on them.
pub type Pulleys {
  pub readonly variator: Variator,
  driven: DrivenPulley,
  pub readonly belt: Belt,

  // These follow from the parts, and are kept so that a tick needn't work them out.
  travel_per_radius: F64,
  pull_per_clamp: F64,
  cam_force_per_torque: F64,
  // The driven pulley's radius where its spring has just its preload.
  preload_radius: F64,

  // How far the variator's sheave has closed.
  pub readonly travel: F64,
  // The torque that the cam has wound up to.
  cam_torque: F64,
  pub readonly wear: Wear,
  pub readonly fit: Fit,
}
  // With Fit's own claim, this is **rule 1**: the radii fit the belt as it is now.
  claim identical(@fit.length, @belt.length_at(@wear))
  claim is_at_sheave(@fit.driver_radius, @travel, @variator, @belt, @wear)
  claim @fit.has_both_pulleys()

  claim identical(@travel_per_radius, @belt.travel_per_radius())
  claim is_workable(@variator, @belt, @fit.centers)

// The sheave is between the belt on the hub and its own stop, and the belt rides where the groove
// is as wide as the belt now is, to within 0.0001 mm.
pub spec fn is_at_sheave(
  radius: F64,
  travel: F64,
  variator: Variator,
  belt: Belt,
  wear: Wear,
) -> Bool {
  climb = (travel - belt.worn_narrowing * wear) / belt.travel_per_radius()
  variator.ramp.last() is some(stop)
    and belt.worn_narrowing * wear <= travel <= stop.x
    and (radius - (variator.hub_radius + climb)).abs() <= 1e-7
}

// What `check_layout` finds.
spec fn is_workable(variator: Variator, belt: Belt, centers: F64) -> Bool {
  variator.ramp.size >= 2
    and geometry.has_room(variator.hub_radius, centers, belt.length)
    and geometry.has_room(variator.hub_radius, centers, belt.length_at(1.0))
    and geometry.has_room(
      variator.hub_radius + variator.full_travel() / belt.travel_per_radius(),
      centers,
      belt.length,
    )
    and 0.0 <= belt.worn_stretch <= 1e12
    and 0.0 <= belt.worn_narrowing <= variator.full_travel() <= 1e12
    and 0.01 <= belt.travel_per_radius() <= 2.0
}

// The time that the cam takes to wind up. With none, each shift would jolt the cam and the cam
// would undo the shift, on every tick.
const cam_seconds = 0.05

// Puts the belt on the pulleys, in the lowest gear. `centers` is the distance between the shafts.
pub fn Pulleys.new(
  variator: Variator,
  driven: DrivenPulley,
  belt: Belt,
  centers: F64,
  wear: Wear,
) -> Pulleys {
  claim if succeeds {
    identical(result.fit.centers, centers)
      and result.wear == wear
      and identical(result.variator, variator)
      and identical(result.belt, belt)
  }

  variator.check()
  driven.check()
  belt.check()
  check_layout(variator, belt, centers)

  // Its range comes from the ramp, so it's checked after all that could name the ramp.
  longest = variator.full_travel()
  limits.between("variator.ramp_smoothing", variator.ramp_smoothing, limits.smallest, longest)

  proof stays_in_reach(variator, belt, centers, belt.narrowing_at(wear), wear)
  proof starts_in_reach(variator, belt, centers, wear)
  Pulleys {
    variator,
    driven,
    belt,
    travel_per_radius: belt.travel_per_radius(),
    pull_per_clamp: belt.pull_per_clamp(),
    // The moving sheave carries half of the torque.
    cam_force_per_torque: 0.5 / (driven.cam_radius * driven.cam_degrees.to_radians().tan()),
    preload_radius: Fit(variator.hub_radius, centers, belt.length).driven_radius,
    travel: belt.narrowing_at(wear),
    cam_torque: 0.0,
    wear,
    fit: Fit(variator.hub_radius, centers, belt.length_at(wear)),
  }
}

// Returns the rollers' push on the variator's sheave, in N, at `speed` rad/s. By virtual work, it's
// their outward force times the distance that they move for each meter that the sheave does.
pub fn Pulleys.roller_force(self, speed: F64) -> F64 {
  mass = F64(@variator.roller_count) * @variator.roller_mass
  slope = curve.average_slope(@variator.ramp, @travel, @variator.ramp_smoothing)
  mass * speed * speed * curve.at(@variator.ramp, @travel) * slope
}

// Returns the squeeze of the spring and the cam on the driven pulley, in N.
pub fn Pulleys.clamp_force(self) -> F64 {
  opening = (@preload_radius - @fit.driven_radius) * @travel_per_radius - @belt.narrowing_at(@wear)

  // A worn belt lets the sheaves close further, and a spring that has gone slack can't pull.
  spring = max(@driven.spring_preload + @driven.spring_rate * opening, 0.0)
  spring + @cam_torque * @cam_force_per_torque
}

// Returns the belt's push on the variator's sheave, in N. The belt is equally taut on both pulleys,
// so its push on each goes by how much of it the belt wraps.
pub fn Pulleys.belt_force(self) -> F64 { @clamp_force() * @fit.wrap_ratio() }

// Returns the most torque that the belt can put on the driven pulley, in N m, before it slips on
// whichever pulley is squeezed less.
pub fn Pulleys.grip(self) -> F64 {
  min(@clamp_force(), @belt_force()) * @pull_per_clamp * @fit.driven_radius
}

// Moves the sheaves for one tick, in which the variator turns at `speed` rad/s, the belt puts
// `torque` on the driven pulley, and its wear reaches `wear`.
pub fn Pulleys.shift(edit self, speed: F64, torque: F64, wear: Wear, seconds: F64) {
  claim @wear == wear and identical(@fit.centers, old @fit.centers) and identical(@belt, old @belt)
  claim identical(@variator, old @variator)

  // A belt can only climb a pulley as it turns.
  urge = imbalance(@roller_force(speed), @belt_force(), @variator.shift_friction)
  moved = urge * @variator.shift_per_turn * speed.abs() / tau * seconds

  // A narrower belt leaves the hub later, and doesn't climb as far before the sheave's stop.
  // If a force ever overflowed, `clamp` would keep the NaN, and the belt would have nowhere to
  // ride.
  narrowing = @belt.narrowing_at(wear)
  @travel = (@travel + moved).max_ignoring_nan(narrowing).min_ignoring_nan(@variator.full_travel())
  proof stays_in_reach(@variator, @belt, @fit.centers, @travel, wear)
  radius = @variator.hub_radius + (@travel - narrowing) / @travel_per_radius
  @fit = Fit(radius, @fit.centers, @belt.length_at(wear))
  @wear = wear

  // The cam only bears on its slots while the engine is driving.
  @cam_torque += (max(torque, 0.0) - @cam_torque) * seconds / (cam_seconds + seconds)
}

// Returns which force wins, from -1 for the belt's to 1 for the rollers', or 0 if friction holds.
fn imbalance(roller_force: F64, belt_force: F64, friction: F64) -> F64 {
  difference = roller_force - belt_force
  excess = difference.abs() - friction * belt_force
  if excess > 0.0 { excess.copysign(difference) / (roller_force + belt_force) } else { 0.0 }
}

fn Variator.full_travel(self) -> F64 {
  proved require not @ramp.is_empty()
  claim never panics

  @ramp[@ramp.size - 1].x
}

fn Variator.check(self) {
  claim if succeeds { @ramp.size >= 2 and @full_travel() <= 1e12 }

  limits.positive("variator.roller_count", F64(@roller_count))
  limits.positive("variator.roller_mass", @roller_mass)
  limits.positive("variator.hub_radius", @hub_radius)
  limits.positive("variator.shift_per_turn", @shift_per_turn)
  limits.share("variator.shift_friction", @shift_friction)

  curve.check("variator.ramp", @ramp, 2)
  if @ramp[0].x != 0.0 {
    fail BadValue { field: "variator.ramp[0].x", reason: "must be 0" }
  }

  for i in 1..@ramp.size {
    if @ramp[i].y < @ramp[i - 1].y {
      fail BadValue { field: "variator.ramp[{i}].y", reason: "can't be below the y before it" }
    }
  }
}

fn DrivenPulley.check(self) {
  limits.positive("driven.spring_preload", @spring_preload)
  limits.not_negative("driven.spring_rate", @spring_rate)
  limits.positive("driven.cam_radius", @cam_radius)
  limits.acute_degrees("driven.cam_degrees", @cam_degrees)
  limits.positive("driven.inertia", @inertia)
}

// Checks the corners of all that the belt can reach, so that no later tick has to give up.
fn check_layout(variator: Variator, belt: Belt, centers: F64) {
  proved require variator.ramp.size >= 2, variator.full_travel() <= 1e12
  proved require 0.0 <= belt.worn_stretch <= 1e12, belt.worn_narrowing >= 0.0
  claim if succeeds { is_workable(variator, belt, centers) }

  // Every angle from 1 to 89 degrees passes this. It's here since a proof can't bound a tangent.
  limits.between("belt.wedge_degrees", belt.travel_per_radius(), 0.01, 2.0)
  limits.between("centers", centers, geometry.min_centers, geometry.max_centers)
  if belt.worn_narrowing > variator.full_travel() {
    fail BadValue { field: "belt.worn_narrowing", reason: "can't be more than the ramp's last x" }
  }

  if not geometry.can_fit(variator.hub_radius, centers, belt.length) {
    fail BadValue { field: "belt.length", reason: "doesn't fit these centers and this hub" }
  }

  if not geometry.can_fit(variator.hub_radius, centers, belt.length_at(1.0)) {
    fail BadValue { field: "belt.worn_stretch", reason: "makes the belt too long to fit" }
  }

  top_radius = variator.hub_radius + variator.full_travel() / belt.travel_per_radius()
  if not geometry.can_fit(top_radius, centers, belt.length) {
    fail BadValue { field: "variator.ramp", reason: "pushes the belt further than it can go" }
  }
}
