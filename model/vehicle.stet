// Everything after the clutch: the final gears, the wheels, the load and the road.

import ./limits
import ./shafts { Shaft }

pub data Vehicle {
  // Of the scooter, its riders and their luggage, in kg.
  mass: F64,
  // In m.
  wheel_radius: F64,
  // The turns of the clutch's drum for each turn of the wheel.
  final_ratio: F64,
  // The share of the clutch's torque that the final gears lose.
  gear_loss: F64,
  // Of the drum, the gears and the wheels, as it's felt at the drum, in kg m².
  inertia: F64,
  // The tires' coefficient of rolling resistance.
  rolling_resistance: F64,
  // The frontal area times the drag coefficient, in m².
  drag_area: F64,
}

// What the scooter is up against during a tick.
pub data Load { gradient: F64, brake_force: F64, air_density: F64 }

const gravity = 9.80665

pub fn Vehicle.check(self) {
  limits.positive("vehicle.mass", @mass)
  limits.positive("vehicle.wheel_radius", @wheel_radius)
  limits.positive("vehicle.final_ratio", @final_ratio)
  limits.share("vehicle.gear_loss", @gear_loss)
  limits.not_negative("vehicle.inertia", @inertia)
  limits.not_negative("vehicle.rolling_resistance", @rolling_resistance)
  limits.not_negative("vehicle.drag_area", @drag_area)
}

// Returns how far the scooter goes, in m, while the drum turns by one radian.
pub fn Vehicle.reach(self) -> F64 { @wheel_radius / @final_ratio }

// Returns the whole scooter as it's felt at the drum, while the gears carry `torque`.
pub fn Vehicle.shaft(self, speed: F64, torque: F64, load: Load) -> Shaft {
  reach = @reach()
  road_speed = speed * reach
  weight_on_road = @mass * gravity / (1.0 + load.gradient * load.gradient).sqrt()
  air = 0.5 * load.air_density * @drag_area * road_speed * road_speed
  resistance = @rolling_resistance * weight_on_road + air + load.brake_force

  Shaft {
    inertia: @inertia + @mass * reach * reach,
    speed,
    torque: -weight_on_road * load.gradient * reach,
    friction: resistance * reach + @gear_loss * torque.abs(),
  }
}
