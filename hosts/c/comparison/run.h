// Runs a whole comparison: checks the parts, rides the trials, and then writes the files.
#ifndef RUN_H
#define RUN_H

#include <stdio.h>
#include <stdlib.h>
#include "panels.h"
#include "ride.h"
#include "samples.h"
#include "table.h"

// Returns a variant's scooter with a trial's load on it, or names the bad part and exits.
static belt_drive_Drive build(const Trial *trial, const Variant *variant) {
  belt_drive_Parts parts = variant->parts;
  parts.vehicle.mass += trial->extra_mass;
  belt_drive_DriveOrBadValue made = belt_drive_Drive_new(&parts, &variant->setup);
  if (made.kind == belt_drive_DriveOrBadValue_failed) {
    belt_drive_Text field = made.failed.field, reason = made.failed.reason;
    fprintf(stderr, "%s: %.*s %.*s\n", variant->name, (int)field.size, field.data, (int)reason.size, reason.data);
    exit(1);
  }

  return made.ok;
}

static void check_parts(const Trial *trial, const Variant *variants, int count) {
  for (int i = 0; i < count; i++) {
    belt_drive_Drive drive = build(trial, &variants[i]);
    belt_drive_drop_Drive(&drive);
  }
}

// Rides each variant through a trial, and prints its row as soon as it's known.
static void run_trial(const Trial *trial, const Variant *variants, int count, Ride *rides) {
  print_heading(trial);
  for (int i = 0; i < count; i++) {
    belt_drive_Drive drive = build(trial, &variants[i]);
    ride_trial(trial, &variants[i], &drive, &rides[i]);
    belt_drive_drop_Drive(&drive);
    if (rides[i].refusal == BAD_CONTROL) {
      fprintf(stderr, "%s: a control is out of range\n", variants[i].name);
      exit(1);
    }

    print_row(trial, &variants[i], &rides[i]);
  }
}

static FILE *create(const char *folder, const char *name, const char *extension) {
  char path[FILENAME_MAX];
  bool fits = snprintf(path, sizeof path, "%s/%s.%s", folder, name, extension) < (int)sizeof path;
  FILE *file = fits ? fopen(path, "w") : NULL;
  if (!file) {
    fprintf(stderr, "can't create %s\n", path);
    exit(1);
  }
  return file;
}

static void finish(FILE *file) {
  if (ferror(file) || fclose(file) != 0) {
    perror("can't write a chart");
    exit(1);
  }
}

static void write_files(const char *folder, const Trial *trial, const Variant *variants, int count, const Ride *rides) {
  FILE *csv = create(folder, trial->file, "csv");
  write_samples(csv, trial, variants, count, rides);
  finish(csv);

  FILE *svg = create(folder, trial->file, "svg");
  write_chart(svg, trial, variants, count, rides);
  finish(svg);
}

// Prints a table for each trial, and writes its chart and its samples to the folder. If anything goes
// wrong, this says what and exits with 1.
static void run_comparison(const char *folder, const Trial *trials, int trial_count, const Variant *variants,
                           int count) {
  // A bad part is named before any time is spent on the rides.
  for (int i = 0; i < trial_count; i++) check_parts(&trials[i], variants, count);

  Ride (*rides)[MAX_VARIANTS] = calloc(trial_count, sizeof *rides);
  if (!rides) {
    perror("can't keep the samples");
    exit(1);
  }

  for (int i = 0; i < trial_count; i++) {
    if (i > 0) putchar('\n');
    run_trial(&trials[i], variants, count, rides[i]);
  }

  // Nothing is written until every ride is over, so a refusal leaves the last run's files whole.
  for (int i = 0; i < trial_count; i++) write_files(folder, &trials[i], variants, count, rides[i]);
  free(rides);
}

#endif
