// Writes a trial's samples as CSV.
#ifndef SAMPLES_H
#define SAMPLES_H

#include <stdio.h>
#include "ride.h"

// Writes a name as one field, in quotes so that it may hold a comma.
static void write_name(FILE *csv, const char *name) {
  fputc('"', csv);
  for (; *name; name++) {
    if (*name == '"') fputc('"', csv);
    fputc(*name, csv);
  }

  fputc('"', csv);
}

static void write_samples(FILE *csv, const Trial *trial, const Variant *variants, int count, const Ride *rides) {
  static const char *const states[] = {"open", "slipping", "locked"};
  fputs("variant,seconds,meters,km_per_hour,engine_rpm,ratio,clutch,clutch_celsius,belt_celsius", csv);
  if (has_cycle(trial)) fputs(",target_km_per_hour,fuel_grams", csv);
  fputs(",belt_slip_rpm\n", csv);
  for (int line = 0; line < count; line++) {
    for (int at = 0; at < rides[line].count; at++) {
      belt_drive_Reading now = rides[line].samples[at].reading;
      write_name(csv, variants[line].name);
      fprintf(csv, ",%.3f,%.3f,%.3f,%.0f,%.4f,%s,%.2f,%.2f", now.seconds, now.distance,
              now.speed * 3.6, now.engine_rpm, now.ratio, states[now.clutch_state], now.clutch_celsius,
              now.belt_celsius);
      if (has_cycle(trial)) fprintf(csv, ",%.3f,%.4f", rides[line].samples[at].target, now.fuel_grams);
      fprintf(csv, ",%g\n", now.belt_slip_rpm);
    }
  }
}

#endif
