// The parts of a made-up 110 cc scooter, for every module's tests.

import ./belt { Belt }
import ./curve { Point }
import ./heat { Cooling }
import ./pulleys { DrivenPulley, Variator }

pub const stock_belt = Belt {
  length: 0.792,
  wedge_degrees: 30.0,
  friction: 0.45,
  drag: 0.03,
  life: 4e8,
  worn_stretch: 0.004,
  worn_narrowing: 0.0015,
  cooling: Cooling { heat_capacity: 1500.0, conductance: 12.0 },
}

pub const stock_variator = Variator {
  roller_count: 6,
  roller_mass: 0.013,
  ramp: [
    Point { x: 0.0, y: 0.0280 },
    Point { x: 0.0042, y: 0.0327 },
    Point { x: 0.0084, y: 0.0361 },
    Point { x: 0.0126, y: 0.0386 },
  ],
  hub_radius: 0.024,
  shift_per_turn: 0.001,
  shift_friction: 0.03,
}

pub const stock_driven = DrivenPulley {
  spring_preload: 500.0,
  spring_rate: 20_000.0,
  cam_radius: 0.022,
  cam_degrees: 45.0,
  inertia: 0.005,
}
