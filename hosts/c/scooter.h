// A made-up 110 cc scooter with one rider. Its numbers are plausible, but weren't measured.
#ifndef SCOOTER_H
#define SCOOTER_H

#include "belt_drive.h"

#define COUNT(array) (sizeof(array) / sizeof *(array))

// A capacity of 0 tells the library that the points belong to the caller.
#define CURVE(points) ((belt_drive_PointList){.data = points, .size = COUNT(points), .capacity = 0})

static inline belt_drive_Parts stock_parts(void) {
  static belt_drive_Point torque[] = {{1500, 5.0}, {3500, 7.8}, {5500, 8.8},
                                      {7000, 7.9}, {8000, 6.9}, {9000, 5.2}};
  static belt_drive_Point fuel_open[] = {{1500, 0.09}, {3500, 0.26}, {5500, 0.45}, {7000, 0.55}, {9000, 0.61}};
  static belt_drive_Point fuel_shut[] = {{1500, 0.025}, {9000, 0.1}};
  static belt_drive_Point ramp[] = {{0, 0.0280}, {0.0042, 0.0327}, {0.0084, 0.0361}, {0.0126, 0.0386}};
  static belt_drive_Point lining[] = {{150, 0.4}, {350, 0.2}};

  return (belt_drive_Parts){
      .engine = {.torque = CURVE(torque), .braking = 0.2, .idle_rpm = 1700, .limit_rpm = 9000,
                 .inertia = 0.008, .fuel_open = CURVE(fuel_open), .fuel_shut = CURVE(fuel_shut)},
      .variator = {.roller_count = 6, .roller_mass = 0.013, .ramp = CURVE(ramp), .hub_radius = 0.024,
                   .shift_per_turn = 0.001, .shift_friction = 0.03, .ramp_smoothing = 0.0042},
      .belt = {.length = 0.792, .wedge_degrees = 30, .friction = 0.45, .drag = 0.03, .life = 4e8,
               .worn_stretch = 0.004, .worn_narrowing = 0.0015,
               .cooling = {.heat_capacity = 1500, .conductance = 12}},
      .centers = 0.26,
      .driven = {.spring_preload = 500, .spring_rate = 20000, .cam_radius = 0.022, .cam_degrees = 45,
                 .inertia = 0.005},
      .clutch = {.shoe_count = 3, .shoe_mass = 0.2, .shoe_radius = 0.045, .spring_force = 140,
                 .drum_radius = 0.0625, .lining = CURVE(lining), .static_ratio = 1.15,
                 .cooling = {.heat_capacity = 450, .conductance = 4}},
      .vehicle = {.mass = 180, .wheel_radius = 0.215, .final_ratio = 9.5, .gear_loss = 0.04,
                  .inertia = 0.006, .rolling_resistance = 0.018, .drag_area = 0.6},
  };
}

static inline belt_drive_Setup warm_day(void) {
  return (belt_drive_Setup){.tick_seconds = 0.001, .air_celsius = 35, .air_density = 1.15, .belt_wear = 0};
}

#endif
