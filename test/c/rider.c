// Tests that the rider holds steady speeds on each of the sample comparison's variants.
#undef NDEBUG
#include <assert.h>
#include <math.h>
#include <stdio.h>
#include <stdlib.h>
#include "variants.h"

static belt_drive_RiderTick follow(belt_drive_Drive *drive, double kmh) {
  belt_drive_Goal goal = {.target_speed = kmh / 3.6, .max_brake_force = 1000};
  belt_drive_RiderTickOrStepError ridden = belt_drive_Drive_follow(drive, &goal);
  assert(ridden.kind == belt_drive_RiderTickOrStepError_ok);
  return ridden.ok;
}

static void check_steady(Variant variant, double tick_seconds, double kmh) {
  variant.setup.tick_seconds = tick_seconds;
  belt_drive_DriveOrBadValue made = belt_drive_Drive_new(&variant.parts, &variant.setup);
  assert(made.kind == belt_drive_DriveOrBadValue_ok);
  belt_drive_Drive drive = made.ok;
  for (long i = 1; i < lround(50 / tick_seconds); i++) follow(&drive, kmh);

  double lowest = 1, highest = 0, miss = 0;
  for (long i = 0; i <= lround(20 / tick_seconds); i++) {
    belt_drive_RiderTick ridden = follow(&drive, kmh);
    lowest = fmin(lowest, ridden.controls.throttle), highest = fmax(highest, ridden.controls.throttle);
    miss = fmax(miss, fabs(ridden.tick.reading.speed * 3.6 - kmh));
  }

  if (miss > 0.05 || highest - lowest >= 0.01) {
    fprintf(stderr, "%s, at %g km/h in ticks of %g s: missed by %g, with a throttle from %g to %g\n", variant.name,
            kmh, tick_seconds, miss, lowest, highest);
    exit(1);
  }

  belt_drive_drop_Drive(&drive);
}

int main(void) {
  Variant variants[MAX_VARIANTS];
  int count = list_variants(variants);
  for (int i = 0; i < count; i++) {
    for (int kmh = 5; kmh <= 70; kmh++) check_steady(variants[i], 0.01, kmh);
    for (int kmh = 5; kmh <= 70; kmh += 5) check_steady(variants[i], 0.001, kmh);
  }

  puts("Every variant held every speed.");
}
