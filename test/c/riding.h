// Rides a scooter through the built library, and has formulas.h check every tick.
#ifndef RIDING_H
#define RIDING_H

#include "formulas.h"

static bool begin(Ride *ride, belt_drive_Parts parts, belt_drive_Setup setup) {
  belt_drive_DriveOrBadValue made = belt_drive_Drive_new(&parts, &setup);
  if (made.kind == belt_drive_DriveOrBadValue_failed) {
    belt_drive_drop_BadValue(&made.failed);
    return false;
  }

  *ride = (Ride){.parts = parts, .setup = setup, .drive = made.ok, .preload_radius = preload_radius(&parts)};
  ride->last = belt_drive_Drive_reading(&ride->drive);
  ride->supplied = kinetic_energy(&parts, &ride->last);
  check_start(ride);
  return true;
}

// Holds the controls for some ticks, or until the belt is worn out.
static void hold(Ride *ride, belt_drive_Controls controls, long ticks) {
  for (long i = 0; i < ticks; i++) {
    belt_drive_TickOrStepError tick = belt_drive_Drive_step(&ride->drive, &controls);
    if (tick.kind == belt_drive_TickOrStepError_failed) {
      CHECK(tick.failed == belt_drive_StepError_belt_worn_out && ride->last.belt_wear == 1);
      return;
    }

    check_tick(ride, &controls, &tick.ok);
  }
}

static void move(Rollback *rollback, double meters) {
  rollback->now = fmax(rollback->now - meters, 0);
  rollback->most = fmax(rollback->most, rollback->now);
}

// Rule 13 excuses a slip that begins when a climb stops on a tick that starts over 2 km/h too slow,
// for as long as all the allowed brake is on after that tick.
static void track_rollback(Ride *ride, const belt_drive_Goal *goal, const belt_drive_RiderTick *ridden) {
  const belt_drive_Reading *last = &ride->last, *now = &ridden->tick.reading;
  bool could_not_brake = last->speed > 0 && (goal->target_speed - last->speed) * 3.6 > 2;
  bool is_catching_it = ride->is_in_excused_slip && ridden->controls.brake_force == goal->max_brake_force;
  ride->is_in_excused_slip = now->speed < 0 && (could_not_brake || is_catching_it);

  move(&ride->rollback, now->distance - last->distance);
  if (!ride->is_in_excused_slip) move(&ride->unexcused_rollback, now->distance - last->distance);
}

// Has the rider follow a goal for some ticks, or until the belt is worn out.
static inline void follow(Ride *ride, belt_drive_Goal goal, long ticks) {
  for (long i = 0; i < ticks && ride->last.belt_wear < 1; i++) {
    belt_drive_RiderTickOrStepError ridden = belt_drive_Drive_follow(&ride->drive, &goal);
    CHECK(ridden.kind == belt_drive_RiderTickOrStepError_ok);
    check_choice(&goal, ride->last.speed, &ridden.ok.controls);
    track_rollback(ride, &goal, &ridden.ok);
    check_tick(ride, &ridden.ok.controls, &ridden.ok.tick);
  }
}

// Changes the mass, for the library and for the checks. A moving load supplies its own energy.
static void set_mass(Ride *ride, double mass) {
  CHECK(belt_drive_Drive_set_mass(&ride->drive, mass).kind == belt_drive_NothingOrStepError_ok);
  CHECK(belt_drive_Drive_reading(&ride->drive).mass == mass);
  ride->supplied += (mass - ride->parts.vehicle.mass) * square(ride->last.speed) / 2;
  ride->parts.vehicle.mass = mass;
}

#endif
