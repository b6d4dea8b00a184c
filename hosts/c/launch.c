// The smallest caller: launches a scooter at full throttle, and prints what its clutch does.
#include <stdio.h>
#include "scooter.h"

int main(void) {
  static const char *const states[] = {"open", "slipping", "locked"};
  belt_drive_Parts parts = stock_parts();
  belt_drive_Setup setup = warm_day();
  belt_drive_DriveOrBadValue made = belt_drive_Drive_new(&parts, &setup);
  if (made.kind == belt_drive_DriveOrBadValue_failed) {
    belt_drive_Text field = made.failed.field, reason = made.failed.reason;
    fprintf(stderr, "%.*s %.*s\n", (int)field.size, field.data, (int)reason.size, reason.data);
    belt_drive_drop_BadValue(&made.failed);
    return 1;
  }

  belt_drive_Controls flat_out = {.throttle = 1, .brake_force = 0, .gradient = 0};
  for (int i = 0; i < 10000; i++) {
    belt_drive_TickOrStepError tick = belt_drive_Drive_step(&made.ok, &flat_out);
    if (tick.kind == belt_drive_TickOrStepError_failed) break;  // Here, only by a worn-out belt.
    if (tick.ok.change.is_some) {
      printf("%5.2f s: %s to %s at %.0f rpm\n", tick.ok.reading.seconds, states[tick.ok.change.value.from],
             states[tick.ok.change.value.to], tick.ok.reading.engine_rpm);
    }
  }

  belt_drive_Reading end = belt_drive_Drive_reading(&made.ok);
  printf("%5.2f s: %.1f km/h, ratio %.2f, clutch %.1f C\n", end.seconds, end.speed * 3.6, end.ratio,
         end.clutch_celsius);
  belt_drive_drop_Drive(&made.ok);
}
