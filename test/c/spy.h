// Logs every tick that the comparison asks the library for, so that a test knows what was really ridden.
// A record is a Spied, and the log is the file that SPY_LOG names.
#include <assert.h>
#include <stdio.h>
#include "belt_drive.h"

typedef struct {
  double ticks_before, is_refused, seconds, distance, belt_slip_rpm;
} Spied;

static void spy(int64_t ticks_before, const belt_drive_Drive *drive) {
  static FILE *file;
  if (!file) file = fopen(SPY_LOG, "wb");
  assert(file);

  belt_drive_Reading now = belt_drive_Drive_reading(drive);
  Spied spied = {ticks_before, now.ticks == ticks_before, now.seconds, now.distance, now.belt_slip_rpm};
  fwrite(&spied, sizeof spied, 1, file);
}

static belt_drive_TickOrStepError spied_step(belt_drive_Drive *drive, const belt_drive_Controls *controls) {
  int64_t ticks_before = belt_drive_Drive_reading(drive).ticks;
  belt_drive_TickOrStepError tick = belt_drive_Drive_step(drive, controls);
  spy(ticks_before, drive);
  return tick;
}

static belt_drive_RiderTickOrStepError spied_follow(belt_drive_Drive *drive, const belt_drive_Goal *goal) {
  int64_t ticks_before = belt_drive_Drive_reading(drive).ticks;
  belt_drive_RiderTickOrStepError ridden = belt_drive_Drive_follow(drive, goal);
  spy(ticks_before, drive);
  return ridden;
}

#define belt_drive_Drive_step spied_step
#define belt_drive_Drive_follow spied_follow
