// What a comparison is given: the variants, and the trials to ride them through.
#ifndef PLAN_H
#define PLAN_H

#include "../scooter.h"

enum { MAX_VARIANTS = 8 };  // The charts have a color for each.
enum { SAMPLES = 401 };     // A trial is sampled at this many evenly spaced times, from its start to its end.

typedef struct {
  const char *name;
  belt_drive_Parts parts;
  belt_drive_Setup setup;
} Variant;

typedef struct {
  const char *file;  // The name of its .csv and its .svg.
  const char *title;
  double extra_mass;  // In kg. It's added to each variant's own.
  double gradient, seconds;
  belt_drive_PointList cycle;  // The speeds to follow, in km/h against s. With none, the throttle is wide open.
} Trial;

static inline bool has_cycle(const Trial *trial) { return trial->cycle.size > 0; }

#endif
