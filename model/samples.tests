// The parts of a made-up 110 cc scooter, for every module's tests.

import ./belt { Belt }
import ./clutch { Clutch }
import ./curve { Point }
import ./engine { Engine }
import ./heat { Cooling }
import ./pulleys { DrivenPulley, Variator }
import ./vehicle { Vehicle }

pub const stock_belt = Belt {
  length: 0.792,
  wedge_degrees: 30.0,
  friction: 0.45,
  drag: 0.03,
  life: 4e8,
  worn_stretch: 0.004,
  worn_narrowing: 0.0015,
  cooling: Cooling { heat_capacity: 1500.0, conductance: 12.0 },
}

pub const stock_variator = Variator {
  roller_count: 6,
  roller_mass: 0.013,
  ramp: [
    Point { x: 0.0, y: 0.0280 },
    Point { x: 0.0042, y: 0.0327 },
    Point { x: 0.0084, y: 0.0361 },
    Point { x: 0.0126, y: 0.0386 },
  ],
  hub_radius: 0.024,
  shift_per_turn: 0.001,
  shift_friction: 0.03,
  ramp_smoothing: 0.0042,
}

pub const stock_driven = DrivenPulley {
  spring_preload: 500.0,
  spring_rate: 20_000.0,
  cam_radius: 0.022,
  cam_degrees: 45.0,
  inertia: 0.005,
}

pub const stock_clutch = Clutch {
  shoe_count: 3,
  shoe_mass: 0.2,
  shoe_radius: 0.045,
  spring_force: 140.0,
  drum_radius: 0.0625,
  lining: [Point { x: 150.0, y: 0.4 }, Point { x: 350.0, y: 0.2 }],
  static_ratio: 1.15,
  cooling: Cooling { heat_capacity: 450.0, conductance: 4.0 },
}

pub const stock_engine = Engine {
  torque: [
    Point { x: 1500.0, y: 5.0 },
    Point { x: 3500.0, y: 7.8 },
    Point { x: 5500.0, y: 8.8 },
    Point { x: 7000.0, y: 7.9 },
    Point { x: 8000.0, y: 6.9 },
    Point { x: 9000.0, y: 5.2 },
  ],
  braking: 0.2,
  idle_rpm: 1700.0,
  limit_rpm: 9000.0,
  inertia: 0.008,
  fuel_open: [
    Point { x: 1500.0, y: 0.09 },
    Point { x: 3500.0, y: 0.26 },
    Point { x: 5500.0, y: 0.45 },
    Point { x: 7000.0, y: 0.55 },
    Point { x: 9000.0, y: 0.61 },
  ],
  fuel_shut: [Point { x: 1500.0, y: 0.025 }, Point { x: 9000.0, y: 0.1 }],
}

pub const stock_vehicle = Vehicle {
  mass: 180.0,
  wheel_radius: 0.215,
  final_ratio: 9.5,
  gear_loss: 0.04,
  inertia: 0.006,
  rolling_resistance: 0.018,
  drag_area: 0.6,
}

// x is in s, and y is in km/h.
pub const city_cycle: List<Point> = [
  Point { x: 0.0, y: 0.0 },
  Point { x: 16.0, y: 0.0 },
  Point { x: 22.0, y: 14.0 },
  Point { x: 26.0, y: 22.0 },
  Point { x: 30.0, y: 13.0 },
  Point { x: 32.0, y: 13.0 },
  Point { x: 37.0, y: 23.0 },
  Point { x: 42.0, y: 31.0 },
  Point { x: 45.0, y: 25.0 },
  Point { x: 49.0, y: 25.0 },
  Point { x: 51.0, y: 21.0 },
  Point { x: 59.0, y: 34.0 },
  Point { x: 66.0, y: 42.0 },
  Point { x: 69.0, y: 37.0 },
  Point { x: 76.0, y: 37.0 },
  Point { x: 78.0, y: 34.0 },
  Point { x: 85.0, y: 42.0 },
  Point { x: 94.0, y: 27.0 },
  Point { x: 101.0, y: 14.0 },
  Point { x: 108.0, y: 0.0 },
  Point { x: 110.0, y: 0.0 },
]
