// What's only for belt_drive.stet's claims, and never runs.

part of belt_drive

// **Rule 17,** for a mass that's given before the first tick. The two scooters are identical, so
// every ride of theirs is too.
pub proof fn a_first_mass_is_as_built(parts: Parts, setup: Setup, mass: F64) {
  claim if build(parts, setup) is some(drive) {
    identical(drive.given_mass(mass), build(parts.with_mass(mass), setup))
  }

  if build(parts, setup) is some(drive) {
    if build(parts.with_mass(mass), setup) is some(built)
        and drive.given_mass(mass) is some(given) {
      // Besides the parts, only the base of `motion` goes by the mass, and `motion` is still 0.
      prove identical(given.parts, built.parts)
      prove identical(given.kinetic_energy(), built.kinetic_energy())
      prove identical(built.base_kinetic_energy, built.kinetic_energy())
      prove identical(given.kinetic_energy() - 0.0, given.kinetic_energy())
    }
  }
}

// The shafts during the next tick, once it has moved the pulleys to `shifted`. Each starts at the
// speed that this drive has, so the engine keeps its own speed through the shift. This repeats
// what a tick does on purpose, since it's what the tick is checked against.
spec fn Drive.shafts_under(self, controls: Controls, shifted: Pulleys) -> Shafts {
  crank = @parts.engine.shaft(@motion.engine_speed * @pulleys.fit.ratio(), controls.throttle)
  conditions = Conditions {
    gradient: controls.gradient,
    brake_force: controls.brake_force,
    air_density: @setup.air_density,
  }

  Shafts {
    engine: crank.geared_down(shifted.fit.ratio()),
    shoes: Shaft {
      inertia: @parts.driven.inertia,
      speed: @motion.shoe_speed,
      friction: @parts.belt.drag * shifted.grip(),
    },
    drum: @parts.vehicle.shaft(@motion.drum_speed, @motion.clutch_torque, conditions),
    belt_grip: shifted.grip(),
    seconds: @setup.tick_seconds,
  }
}

// Returns what an ordinary tick would leave and report, or none if it would be refused. A claim
// can't itself catch a failure or edit a drive, so it needs this and the next two.
fn Drive.stepped(self, controls: Controls) -> (Drive, Tick)? {
  var drive = copy self
  tick = drive.step(controls) catch _ { return none }
  (drive, tick)
}

fn build(parts: Parts, setup: Setup) -> Drive? {
  Drive(parts, setup) catch _ { return none }
}

fn Drive.given_mass(self, mass: F64) -> Drive? {
  var drive = copy self
  drive.set_mass(mass) catch _ { return none }
  drive
}

fn Parts.with_mass(self, mass: F64) -> Parts {
  Parts { ..self, vehicle: Vehicle { ..@vehicle, mass } }
}
