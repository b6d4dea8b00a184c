// The rubber V-belt: how hard it grips, and how it wears.

import ./heat { Cooling }
import ./limits

pub data Belt {
  // The length of a new belt, along its cords, in m.
  length: F64,
  // The angle between its two flanks, which is also the angle of both pulleys' grooves.
  wedge_degrees: F64,
  // The coefficient of friction between a flank and a sheave.
  friction: F64,
  // The torque that's lost by wedging in and out, as a share of the torque that it could grip.
  drag: F64,
  // The friction heat that wears it out, in J, if it stays at 80 °C.
  life: F64,
  // How much longer it is when it's worn out, in m.
  worn_stretch: F64,
  // How much narrower it is when it's worn out, in m.
  worn_narrowing: F64,
  cooling: Cooling,
}

// The share of a belt's life that's used up.
pub type Wear = F64 where 0.0 <= it <= 1.0

// Rubber ages twice as fast for every so many degrees.
const rated_celsius = 80.0
const doubling_degrees = 15.0

pub fn Belt.check(self) {
  claim if succeeds { 0.0 <= @worn_stretch <= 1e12 and @worn_narrowing >= 0.0 }

  limits.positive("belt.length", @length)
  limits.acute_degrees("belt.wedge_degrees", @wedge_degrees)
  limits.positive("belt.friction", @friction)
  limits.share("belt.drag", @drag)
  limits.positive("belt.life", @life)
  limits.not_negative("belt.worn_stretch", @worn_stretch)
  limits.not_negative("belt.worn_narrowing", @worn_narrowing)
  @cooling.check("belt.cooling")
}

pub fn Belt.length_at(self, wear: Wear) -> F64 { @length + @worn_stretch * wear }

pub fn Belt.narrowing_at(self, wear: Wear) -> F64 { @worn_narrowing * wear }

// Returns how far a sheave moves along its shaft for each meter that the belt climbs.
pub fn Belt.travel_per_radius(self) -> F64 { 2.0 * (@wedge_degrees / 2.0).to_radians().tan() }

// Returns the pull that both flanks can carry, for each newton that squeezes them.
pub fn Belt.pull_per_clamp(self) -> F64 {
  2.0 * @friction / (@wedge_degrees / 2.0).to_radians().cos()
}

// Returns the wear after friction has made `heat` joules in the belt.
pub fn Belt.wear_after(self, wear: Wear, heat: F64, celsius: F64) -> Wear {
  // **Rule 6.**
  claim result >= wear

  used = heat * ((celsius - rated_celsius) / doubling_degrees).exp2() / @life
  if used > 0.0 { min(wear + used, 1.0) } else { wear }
}
