// Rides a scooter through the built library, and has formulas.h check every tick.
#ifndef RIDING_H
#define RIDING_H

#include "formulas.h"

static bool begin(Ride *ride, belt_drive_Parts parts, belt_drive_Setup setup) {
  belt_drive_DriveOrBadValue made = belt_drive_Drive_new(&parts, &setup);
  if (made.kind == belt_drive_DriveOrBadValue_failed) {
    belt_drive_drop_BadValue(&made.failed);
    return false;
  }

  *ride = (Ride){.parts = parts, .setup = setup, .drive = made.ok, .preload_radius = preload_radius(&parts)};
  ride->last = belt_drive_Drive_reading(&ride->drive);
  ride->supplied = kinetic_energy(&parts, &ride->last);
  check_start(ride);
  return true;
}

// Holds the controls for some ticks, or until the belt is worn out.
static void hold(Ride *ride, belt_drive_Controls controls, long ticks) {
  for (long i = 0; i < ticks; i++) {
    belt_drive_TickOrStepError tick = belt_drive_Drive_step(&ride->drive, &controls);
    if (tick.kind == belt_drive_TickOrStepError_failed) {
      CHECK(tick.failed == belt_drive_StepError_belt_worn_out && ride->last.belt_wear == 1);
      return;
    }

    check_tick(ride, &controls, &tick.ok);
  }
}

static void track(Rollback *rollback, double distance) {
  rollback->farthest = fmax(rollback->farthest, distance);
  rollback->most = fmax(rollback->most, rollback->farthest - distance);
}

// Has the rider follow a goal for some ticks, or until the belt is worn out.
static inline void follow(Ride *ride, belt_drive_Goal goal, long ticks) {
  for (long i = 0; i < ticks && ride->last.belt_wear < 1; i++) {
    belt_drive_RiderTickOrStepError ridden = belt_drive_Drive_follow(&ride->drive, &goal);
    CHECK(ridden.kind == belt_drive_RiderTickOrStepError_ok);
    check_choice(&goal, ride->last.speed, &ridden.ok.controls);
    check_tick(ride, &ridden.ok.controls, &ridden.ok.tick);
    track(&ride->rollback, ride->last.distance);
  }
}

// Changes the mass, for the library and for the checks. A moving load supplies its own energy.
static void set_mass(Ride *ride, double mass) {
  CHECK(belt_drive_Drive_set_mass(&ride->drive, mass).kind == belt_drive_NothingOrStepError_ok);
  CHECK(belt_drive_Drive_reading(&ride->drive).mass == mass);
  ride->supplied += (mass - ride->parts.vehicle.mass) * square(ride->last.speed) / 2;
  ride->parts.vehicle.mass = mass;
}

#endif
