// Climbs a hill with the library's rider, stops for a passenger, and climbs on.
#include <stdio.h>
#include "scooter.h"

// Climbs a 20% hill for 20 s, and then stops for 10 s.
static void climb(belt_drive_Drive *drive) {
  for (int i = 0; i < 30000; i++) {
    belt_drive_Goal goal = {.target_speed = i < 20000 ? 40 / 3.6 : 0, .max_brake_force = 1000, .gradient = 0.2};
    if (belt_drive_Drive_follow(drive, &goal).kind == belt_drive_RiderTickOrStepError_failed) break;
  }

  belt_drive_Reading now = belt_drive_Drive_reading(drive);
  printf("%.0f s: %.0f kg, %.0f m, clutch %.0f C\n", now.seconds, now.mass, now.distance, now.clutch_celsius);
}

int main(void) {
  belt_drive_Parts parts = stock_parts();
  belt_drive_Setup setup = warm_day();
  belt_drive_DriveOrBadValue made = belt_drive_Drive_new(&parts, &setup);
  if (made.kind == belt_drive_DriveOrBadValue_failed) return 1;

  climb(&made.ok);

  // A passenger of 70 kg gets on.
  if (belt_drive_Drive_set_mass(&made.ok, 180 + 70).kind == belt_drive_NothingOrStepError_failed) return 1;

  climb(&made.ok);
  belt_drive_drop_Drive(&made.ok);
}
