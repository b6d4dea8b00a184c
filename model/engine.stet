// The engine, with a governor that keeps it idling and a limiter that keeps it from racing.

import math { tau }
import ./curve { Point }
import ./limits
import ./shafts { Shaft }

pub data Engine {
  // x is the speed in rpm, and y is the torque at full throttle, in N m.
  torque: List<Point>,
  // The torque that slows it when the throttle is shut, in N m for each 1000 rpm.
  braking: F64,
  // Below this speed the throttle opens by itself, and it's fully open 5% below.
  idle_rpm: F64,
  // The fuel is tapered off over the last 2% below this speed.
  limit_rpm: F64,
  // Of the crankshaft, the flywheel and the variator, in kg m².
  inertia: F64,
  // x is the speed in rpm, and y is the fuel's flow in g/s, with the throttle wide open and with it
  // shut. If both are empty, no fuel is counted.
  fuel_open: List<Point>,
  fuel_shut: List<Point>,
}

const idle_band = 0.05
const limit_band = 0.02

// These convert from and to rad/s.
pub fn to_rpm(speed: F64) -> F64 { speed * (60.0 / tau) }

pub fn from_rpm(rpm: F64) -> F64 { rpm * (tau / 60.0) }

pub fn Engine.check(self) {
  curve.check("engine.torque", @torque, 1)
  limits.not_negative("engine.braking", @braking)
  limits.positive("engine.idle_rpm", @idle_rpm)
  limits.between("engine.limit_rpm", @limit_rpm, @idle_rpm, limits.largest)
  limits.positive("engine.inertia", @inertia)
  if @fuel_open.is_empty() and @fuel_shut.is_empty() { return }

  curve.check("engine.fuel_open", @fuel_open, 1)
  curve.check("engine.fuel_shut", @fuel_shut, 1)
}

// Returns the crankshaft and its torques. Its net torque goes in a straight line from the braking
// torque, with the throttle shut, to the torque curve, with the throttle wide open.
pub fn Engine.shaft(self, speed: F64, throttle: F64) -> Shaft {
  proved require not @torque.is_empty()

  rpm = to_rpm(speed)
  friction = @braking * rpm.abs() / 1000.0
  torque = @opening(rpm, throttle) * (curve.at(@torque, rpm) + friction)
  Shaft { inertia: @inertia, speed, torque, friction }
}

// Returns the fuel's flow in g/s. It goes in a straight line from the shut curve to the open one.
pub fn Engine.fuel_flow(self, speed: F64, throttle: F64) -> F64 {
  proved require @fuel_open.is_empty() == @fuel_shut.is_empty()

  if @fuel_open.is_empty() { return 0.0 }

  rpm = to_rpm(speed)
  opening = @opening(rpm, throttle)
  (1.0 - opening) * curve.at(@fuel_shut, rpm) + opening * curve.at(@fuel_open, rpm)
}

fn Engine.opening(self, rpm: F64, throttle: F64) -> F64 {
  least = ((@idle_rpm - rpm) / (idle_band * @idle_rpm)).clamp(0.0, 1.0)
  most = ((@limit_rpm - rpm) / (limit_band * @limit_rpm)).clamp(0.0, 1.0)
  min(max(throttle, least), most)
}
