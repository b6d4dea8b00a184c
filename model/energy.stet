// Keeps the account of where the engine's work went.

import ./vehicle { Forces }

// Totals since the start, in J. With the belt's and the clutch's heat, the others add up to a
// little less than `engine_work`. Only `climbing` and `motion` ever go down.
pub data Energy {
  // The work of the engine's net torque on the ticks when it drives, and on those when it resists.
  engine_work: F64 = 0.0,
  engine_braking: F64 = 0.0,
  // What was lost to the final gears, the tires, the air and the brakes.
  gears: F64 = 0.0,
  tires: F64 = 0.0,
  air: F64 = 0.0,
  brakes: F64 = 0.0,
  // The work of going uphill, less what going downhill gave back. Each stretch counts with the mass
  // at the time, so after a change of mass its sign needn't tell the height.
  climbing: F64 = 0.0,
  // The kinetic energy of the scooter and all its shafts, less what they started with. It leaves
  // out what a change of mass brought or took away.
  motion: F64 = 0.0,
}

// Counts one tick's work by the engine, which is negative if it resisted.
pub fn Energy.add_engine(edit self, work: F64) {
  if work > 0.0 { @engine_work += work } else { @engine_braking -= work }
}

// Counts one tick's work against the road, in which the scooter got `advance` meters further and
// its frictions acted over `rubbed` meters.
pub fn Energy.add_road(edit self, forces: Forces, advance: F64, rubbed: F64) {
  @gears += forces.gears * rubbed
  @tires += forces.tires * rubbed
  @air += forces.air * rubbed
  @brakes += forces.brakes * rubbed
  @climbing += forces.hill * advance
}

// Returns the kinetic energy of a shaft that turns at `speed` rad/s.
pub fn of_turning(inertia: F64, speed: F64) -> F64 { 0.5 * inertia * speed * speed }
