// The parts of a made-up 110 cc scooter, for every module's tests.

import ./belt { Belt }
import ./heat { Cooling }

pub const stock_belt = Belt {
  length: 0.792,
  wedge_degrees: 30.0,
  friction: 0.45,
  drag: 0.03,
  life: 4e8,
  worn_stretch: 0.004,
  worn_narrowing: 0.0015,
  cooling: Cooling { heat_capacity: 1500.0, conductance: 12.0 },
}
