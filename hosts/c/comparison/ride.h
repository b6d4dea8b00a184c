// Rides one variant through one trial, and records what it did.
#ifndef RIDE_H
#define RIDE_H

#include <math.h>
#include "plan.h"

typedef struct {
  belt_drive_Reading reading;
  double target;  // In km/h, if the trial has a cycle.
} Sample;

// What one variant did in one trial.
typedef struct {
  enum { NOT_REFUSED, BELT_WORE_OUT, BAD_CONTROL } refusal;  // What ended it early, if anything.
  Sample last;  // After the last tick that was ridden.
  int count;    // It's less than SAMPLES if the ride ended early.
  Sample samples[SAMPLES];

  // These go by every tick, and not just by the samples. A negative time means never.
  double locked_at, covered_50_m_at;
  double worst_miss;  // In km/h, if the trial has a cycle.
  int64_t belt_slip_ticks;
} Ride;

// Returns a cycle's speed in km/h. It's straight between its points, and level beyond them.
static double target_at(belt_drive_PointList cycle, double seconds) {
  if (seconds <= cycle.data[0].x) return cycle.data[0].y;
  for (size_t i = 1; i < cycle.size; i++) {
    belt_drive_Point left = cycle.data[i - 1], right = cycle.data[i];
    if (seconds < right.x) return left.y + (right.y - left.y) * ((seconds - left.x) / (right.x - left.x));
  }

  return cycle.data[cycle.size - 1].y;
}

// Adds a tick that was ridden toward `target` to a ride's figures.
static void record(Ride *ride, const belt_drive_Tick *tick, double target) {
  const belt_drive_Reading *now = &tick->reading;
  bool locks = tick->change.is_some && tick->change.value.to == belt_drive_ClutchState_locked;
  if (locks && ride->locked_at < 0) ride->locked_at = now->seconds;
  if (now->distance >= 50 && ride->covered_50_m_at < 0) ride->covered_50_m_at = now->seconds;
  ride->belt_slip_ticks += now->belt_slip_rpm != 0;
  ride->last.reading = *now;
  ride->last.target = target;
}

static void end_early(Ride *ride, belt_drive_StepError error) {
  ride->refusal = error == belt_drive_StepError_belt_worn_out ? BELT_WORE_OUT : BAD_CONTROL;
}

// Rides a tick at full throttle, with the brake on until the drive can hold the hill.
static void tick_flat_out(const Trial *trial, const Variant *variant, belt_drive_Drive *drive, Ride *ride) {
  const belt_drive_Vehicle *vehicle = &variant->parts.vehicle;
  const belt_drive_Reading *last = &ride->last.reading;
  double pull = last->clutch_torque * vehicle->final_ratio / vehicle->wheel_radius;
  double hill = last->mass * 9.81 * sin(atan(trial->gradient));
  belt_drive_Controls controls = {.throttle = 1, .gradient = trial->gradient,
                                  .brake_force = last->speed > 0 ? 0 : fmax(hill - pull, 0)};
  belt_drive_TickOrStepError tick = belt_drive_Drive_step(drive, &controls);
  if (tick.kind == belt_drive_TickOrStepError_failed) end_early(ride, tick.failed);
  else record(ride, &tick.ok, 0);
}

// Has the library's rider ride a tick, toward the speed that the cycle has at its end.
static void tick_in_cycle(const Trial *trial, const Variant *variant, belt_drive_Drive *drive, Ride *ride) {
  double target = target_at(trial->cycle, (double)(ride->last.reading.ticks + 1) * variant->setup.tick_seconds);
  belt_drive_Goal goal = {.target_speed = target / 3.6, .max_brake_force = 1000, .gradient = trial->gradient};
  belt_drive_RiderTickOrStepError ridden = belt_drive_Drive_follow(drive, &goal);
  if (ridden.kind == belt_drive_RiderTickOrStepError_failed) {
    end_early(ride, ridden.failed);
    return;
  }

  record(ride, &ridden.ok.tick, target);
  ride->worst_miss = fmax(ride->worst_miss, fabs(ridden.ok.tick.reading.speed * 3.6 - target));
}

// Rides a variant's new `drive` until the trial is over or a tick is refused.
static void ride_trial(const Trial *trial, const Variant *variant, belt_drive_Drive *drive, Ride *ride) {
  Sample start = {belt_drive_Drive_reading(drive), has_cycle(trial) ? target_at(trial->cycle, 0) : 0};
  *ride = (Ride){.last = start, .locked_at = -1, .covered_50_m_at = -1};

  while (ride->count < SAMPLES) {
    int64_t sample_ticks = llround(trial->seconds * ride->count / (SAMPLES - 1) / variant->setup.tick_seconds);
    while (ride->last.reading.ticks < sample_ticks && ride->refusal == NOT_REFUSED) {
      if (has_cycle(trial)) tick_in_cycle(trial, variant, drive, ride);
      else tick_flat_out(trial, variant, drive, ride);
    }

    if (ride->refusal != NOT_REFUSED) break;
    ride->samples[ride->count++] = ride->last;
  }
}

#endif
