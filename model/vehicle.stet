// Everything after the clutch: the final gears, the wheels, the load and the road.

import ./limits
import ./shafts { Shaft }

pub data Vehicle {
  // Of the scooter, its riders and their luggage, in kg.
  mass: F64,
  // In m.
  wheel_radius: F64,
  // The turns of the clutch's drum for each turn of the wheel.
  final_ratio: F64,
  // The share of the clutch's torque that the final gears lose.
  gear_loss: F64,
  // Of the drum, the gears and the wheels, as it's felt at the drum, in kg m².
  inertia: F64,
  // The tires' coefficient of rolling resistance.
  rolling_resistance: F64,
  // The frontal area times the drag coefficient, in m².
  drag_area: F64,
}

// What the scooter is up against during a tick.
pub data Conditions { gradient: F64, brake_force: F64, air_density: F64 }

// In N at the road. The hill pulls backward, and the others are frictions.
pub data Forces { gears: F64, tires: F64, air: F64, brakes: F64, hill: F64 }

const gravity = 9.80665

pub fn Vehicle.check(self) {
  limits.positive("vehicle.mass", @mass)
  limits.positive("vehicle.wheel_radius", @wheel_radius)
  limits.positive("vehicle.final_ratio", @final_ratio)
  limits.share("vehicle.gear_loss", @gear_loss)
  limits.not_negative("vehicle.inertia", @inertia)
  limits.not_negative("vehicle.rolling_resistance", @rolling_resistance)
  limits.not_negative("vehicle.drag_area", @drag_area)
}

// Returns how far the scooter goes, in m, while the drum turns by one radian.
pub fn Vehicle.reach(self) -> F64 { @wheel_radius / @final_ratio }

// Returns what holds the scooter back while its drum turns at `speed` and the gears carry `torque`.
pub fn Vehicle.forces(self, speed: F64, torque: F64, conditions: Conditions) -> Forces {
  road_speed = speed * @reach()
  weight_on_road = @mass * gravity / (1.0 + conditions.gradient * conditions.gradient).sqrt()
  Forces {
    gears: @gear_friction(torque) / @reach(),
    tires: @rolling_resistance * weight_on_road,
    air: 0.5 * conditions.air_density * @drag_area * road_speed * road_speed,
    brakes: conditions.brake_force,
    hill: weight_on_road * conditions.gradient,
  }
}

// Returns the whole scooter as it's felt at the drum, while the gears carry `torque`.
pub fn Vehicle.shaft(self, speed: F64, torque: F64, conditions: Conditions) -> Shaft {
  reach = @reach()
  forces = @forces(speed, torque, conditions)
  Shaft {
    inertia: @drum_inertia(),
    speed,
    torque: -forces.hill * reach,
    friction: (forces.tires + forces.air + forces.brakes) * reach + @gear_friction(torque),
  }
}

// Returns the inertia of the whole scooter as it's felt at the drum, in kg m².
pub fn Vehicle.drum_inertia(self) -> F64 { @inertia + @mass * @reach() * @reach() }

// Returns the same as it's felt at the road, in kg.
pub fn Vehicle.moving_mass(self) -> F64 { @drum_inertia() / (@reach() * @reach()) }

fn Vehicle.gear_friction(self, torque: F64) -> F64 { @gear_loss * torque.abs() }
