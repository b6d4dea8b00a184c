// Changes one part at a time, and compares the scooters in a launch, on a hill and in a city.
// Prints a table for each trial, and writes its chart (.svg) and its samples (.csv) to a folder.
#include <stdlib.h>
#include "chart.h"
#include "scooter.h"

typedef struct {
  const char *name;
  belt_drive_Parts parts;
  belt_drive_Setup setup;
} Variant;

typedef struct {
  const char *file, *title;
  double extra_mass, gradient, seconds;
  belt_drive_PointList cycle;  // The speeds to follow, in km/h against s. With none, the throttle is wide open.
} Trial;

typedef struct {
  belt_drive_Reading reading;
  double target;  // In km/h, if the trial has a cycle.
} Sample;

// What one variant did in one trial.
typedef struct {
  enum { NOT_REFUSED, BELT_WORE_OUT, BAD_CONTROL } refusal;  // What ended it early, if anything.
  Sample last;  // After the last tick that was ridden.
  int count;    // It's less than SAMPLES if the ride ended early.
  Sample samples[SAMPLES];

  // These go by every tick, and not just by the samples. A negative time means never.
  double locked_at, covered_50_m_at;
  double worst_miss;  // In km/h, if the trial has a cycle.
  int64_t belt_slip_ticks;
} Ride;

static belt_drive_Point city_cycle[] = {
    {0, 0},   {16, 0},  {22, 14}, {26, 22}, {30, 13}, {32, 13}, {37, 23}, {42, 31},  {45, 25}, {49, 25}, {51, 21},
    {59, 34}, {66, 42}, {69, 37}, {76, 37}, {78, 34}, {85, 42}, {94, 27}, {101, 14}, {108, 0}, {110, 0}};

static const Trial trials[] = {
    {"launch", "Launch at full throttle, on the flat", 0, 0, 20, {0}},
    {"hill", "Hill start at full throttle, up 20% with a passenger", 70, 0.2, 20, {0}},
    {"city", "City cycle, on the flat", 0, 0, 110, {.data = city_cycle, .size = COUNT(city_cycle)}},
};

static const double GRAMS_PER_LITRE = 740;
static const double FAIR_MISS = 2;  // In km/h. A scooter that falls further behind can save fuel by it.

// Put your own parts here, up to MAX_LINES in all. The others are measured against the first.
static int list_variants(Variant *variants) {
  static belt_drive_Point straight_ramp[] = {{0, 0.0280}, {0.0126, 0.0386}};
  static const char *const names[] = {"stock",         "11 g rollers",         "16 g rollers",
                                      "straight ramp", "stiffer pulley spring", "stiffer clutch springs",
                                      "softer clutch springs", "belt 90% worn"};
  _Static_assert(COUNT(names) <= MAX_LINES, "the chart has no color for more");
  for (size_t i = 0; i < COUNT(names); i++) variants[i] = (Variant){names[i], stock_parts(), warm_day()};

  variants[1].parts.variator.roller_mass = 0.011;
  variants[2].parts.variator.roller_mass = 0.016;
  variants[3].parts.variator.ramp = CURVE(straight_ramp);
  variants[4].parts.driven.spring_preload = 650;
  variants[5].parts.clutch.spring_force = 240;
  variants[6].parts.clutch.spring_force = 70;
  variants[7].setup.belt_wear = 0.9;
  return COUNT(names);
}

static bool has_cycle(const Trial *trial) { return trial->cycle.size > 0; }

static Variant loaded_for(const Trial *trial, Variant variant) {
  variant.parts.vehicle.mass += trial->extra_mass;
  return variant;
}

static belt_drive_Drive build(Variant variant) {
  belt_drive_DriveOrBadValue made = belt_drive_Drive_new(&variant.parts, &variant.setup);
  if (made.kind == belt_drive_DriveOrBadValue_failed) {
    belt_drive_Text field = made.failed.field, reason = made.failed.reason;
    fprintf(stderr, "%s: %.*s %.*s\n", variant.name, (int)field.size, field.data, (int)reason.size, reason.data);
    exit(1);
  }

  return made.ok;
}

// Names a bad part and exits, before any time is spent on the rides.
static void check_parts(const Variant *variants, int count) {
  for (size_t i = 0; i < COUNT(trials); i++) {
    for (int line = 0; line < count; line++) {
      belt_drive_Drive drive = build(loaded_for(&trials[i], variants[line]));
      belt_drive_drop_Drive(&drive);
    }
  }
}

// Returns a cycle's speed in km/h. It's straight between its points, and level beyond them.
static double target_at(belt_drive_PointList cycle, double seconds) {
  if (seconds <= cycle.data[0].x) return cycle.data[0].y;
  for (size_t i = 1; i < cycle.size; i++) {
    belt_drive_Point left = cycle.data[i - 1], right = cycle.data[i];
    if (seconds < right.x) return left.y + (right.y - left.y) * ((seconds - left.x) / (right.x - left.x));
  }

  return cycle.data[cycle.size - 1].y;
}

// Adds a tick that was ridden toward `target` to a ride's figures.
static void record(Ride *ride, const belt_drive_Tick *tick, double target) {
  const belt_drive_Reading *now = &tick->reading;
  bool locks = tick->change.is_some && tick->change.value.to == belt_drive_ClutchState_locked;
  if (locks && ride->locked_at < 0) ride->locked_at = now->seconds;
  if (now->distance >= 50 && ride->covered_50_m_at < 0) ride->covered_50_m_at = now->seconds;
  ride->belt_slip_ticks += now->belt_slip_rpm != 0;
  ride->last.reading = *now;
  ride->last.target = target;
}

static void end_early(Ride *ride, belt_drive_StepError error) {
  ride->refusal = error == belt_drive_StepError_belt_worn_out ? BELT_WORE_OUT : BAD_CONTROL;
}

// Rides a tick at full throttle, with the brake on until the drive can hold the hill.
static void tick_flat_out(const Trial *trial, const Variant *variant, belt_drive_Drive *drive, Ride *ride) {
  const belt_drive_Vehicle *vehicle = &variant->parts.vehicle;
  const belt_drive_Reading *last = &ride->last.reading;
  double pull = last->clutch_torque * vehicle->final_ratio / vehicle->wheel_radius;
  double hill = vehicle->mass * 9.81 * sin(atan(trial->gradient));
  belt_drive_Controls controls = {.throttle = 1, .gradient = trial->gradient,
                                  .brake_force = last->speed > 0 ? 0 : fmax(hill - pull, 0)};
  belt_drive_TickOrStepError tick = belt_drive_Drive_step(drive, &controls);
  if (tick.kind == belt_drive_TickOrStepError_failed) end_early(ride, tick.failed);
  else record(ride, &tick.ok, 0);
}

// Has the library's rider ride a tick, toward the speed that the cycle has at its end.
static void tick_in_cycle(const Trial *trial, const Variant *variant, belt_drive_Drive *drive, Ride *ride) {
  double target = target_at(trial->cycle, (double)(ride->last.reading.ticks + 1) * variant->setup.tick_seconds);
  belt_drive_Goal goal = {.target_speed = target / 3.6, .max_brake_force = 1000, .gradient = trial->gradient};
  belt_drive_RiderTickOrStepError ridden = belt_drive_Drive_follow(drive, &goal);
  if (ridden.kind == belt_drive_RiderTickOrStepError_failed) {
    end_early(ride, ridden.failed);
    return;
  }

  record(ride, &ridden.ok.tick, target);
  ride->worst_miss = fmax(ride->worst_miss, fabs(ridden.ok.tick.reading.speed * 3.6 - target));
}

// Rides a variant until the trial is over or a tick is refused.
static void ride_trial(const Trial *trial, const Variant *variant, Ride *ride) {
  Variant loaded = loaded_for(trial, *variant);
  belt_drive_Drive drive = build(loaded);
  Sample start = {belt_drive_Drive_reading(&drive), has_cycle(trial) ? target_at(trial->cycle, 0) : 0};
  *ride = (Ride){.last = start, .locked_at = -1, .covered_50_m_at = -1};

  while (ride->count < SAMPLES) {
    int64_t sample_ticks = llround(trial->seconds * ride->count / (SAMPLES - 1) / loaded.setup.tick_seconds);
    while (ride->last.reading.ticks < sample_ticks && ride->refusal == NOT_REFUSED) {
      if (has_cycle(trial)) tick_in_cycle(trial, &loaded, &drive, ride);
      else tick_flat_out(trial, &loaded, &drive, ride);
    }

    if (ride->refusal != NOT_REFUSED) break;
    ride->samples[ride->count++] = ride->last;
  }

  belt_drive_drop_Drive(&drive);
}

static void print_heading(const Trial *trial) {
  printf("%s, for %g s\n", trial->title, trial->seconds);
  if (has_cycle(trial)) printf("%34s%13s%13s%14s\n", "economy", "worst miss", "belt share", "clutch share");
  else printf("%34s%11s%12s%11s%13s\n", "locks at", "50 m in", "end speed", "engine", "clutch heat");
}

static void print_time(double seconds) {
  if (seconds < 0) printf("%11s", "never");
  else printf("%9.2f s", seconds);
}

static void print_flat_out_figures(const Ride *ride) {
  const belt_drive_Reading *end = &ride->last.reading;
  print_time(ride->locked_at);
  print_time(ride->covered_50_m_at);
  printf("%7.1f km/h%7.0f rpm%10.1f kJ", end->speed * 3.6, end->engine_rpm, end->clutch_heat / 1000);
}

static void print_cycle_figures(const Ride *ride) {
  const belt_drive_Reading *end = &ride->last.reading;
  if (end->fuel_grams == 0) printf("%11s", "no fuel");
  else printf("%6.1f km/l", end->distance / 1000 / (end->fuel_grams / GRAMS_PER_LITRE));

  double work = end->energy.engine_work;
  printf("%8.2f km/h%12.1f%%%13.1f%%", ride->worst_miss, 100 * end->belt_heat / work, 100 * end->clutch_heat / work);
  if (ride->worst_miss > FAIR_MISS) printf("  * missed by over %g km/h", FAIR_MISS);
}

// A slip of under a millisecond gets more decimals, so that it doesn't read as none.
static void print_belt_slip(double seconds) {
  if (seconds > 0) printf("  belt slipped for %.*f s", (int)fmax(3, ceil(-log10(seconds))), seconds);
}

static void print_row(const Trial *trial, const Variant *variant, const Ride *ride) {
  printf("%-23s", variant->name);
  if (ride->refusal == BELT_WORE_OUT) {
    printf("  belt wore out at %.2f s\n", ride->last.reading.seconds);
    return;
  }

  if (has_cycle(trial)) print_cycle_figures(ride);
  else print_flat_out_figures(ride);

  print_belt_slip(ride->belt_slip_ticks * variant->setup.tick_seconds);
  putchar('\n');
}

// Rides each variant through a trial, and prints its row as soon as it's known.
static void run_trial(const Trial *trial, const Variant *variants, int count, Ride *rides) {
  print_heading(trial);
  for (int i = 0; i < count; i++) {
    ride_trial(trial, &variants[i], &rides[i]);
    if (rides[i].refusal == BAD_CONTROL) {
      fprintf(stderr, "%s: a control is out of range\n", variants[i].name);
      exit(1);
    }

    print_row(trial, &variants[i], &rides[i]);
  }
}

static FILE *create(const char *folder, const char *name, const char *extension) {
  char path[FILENAME_MAX];
  bool fits = snprintf(path, sizeof path, "%s/%s.%s", folder, name, extension) < (int)sizeof path;
  FILE *file = fits ? fopen(path, "w") : NULL;
  if (!file) {
    fprintf(stderr, "can't create %s\n", path);
    exit(1);
  }
  return file;
}

static void finish(FILE *file) {
  if (ferror(file) || fclose(file) != 0) {
    perror("can't write a chart");
    exit(1);
  }
}

// Writes a name as one field, in quotes so that it may hold a comma.
static void write_name(FILE *csv, const char *name) {
  fputc('"', csv);
  for (; *name; name++) {
    if (*name == '"') fputc('"', csv);
    fputc(*name, csv);
  }

  fputc('"', csv);
}

static void write_samples(FILE *csv, const Trial *trial, const Variant *variants, int count, const Ride *rides) {
  static const char *const states[] = {"open", "slipping", "locked"};
  fputs("variant,seconds,meters,km_per_hour,engine_rpm,ratio,clutch,clutch_celsius,belt_celsius", csv);
  if (has_cycle(trial)) fputs(",target_km_per_hour,fuel_grams", csv);
  fputs(",belt_slip_rpm\n", csv);
  for (int line = 0; line < count; line++) {
    for (int at = 0; at < rides[line].count; at++) {
      belt_drive_Reading now = rides[line].samples[at].reading;
      write_name(csv, variants[line].name);
      fprintf(csv, ",%.3f,%.3f,%.3f,%.0f,%.4f,%s,%.2f,%.2f", now.seconds, now.distance,
              now.speed * 3.6, now.engine_rpm, now.ratio, states[now.clutch_state], now.clutch_celsius,
              now.belt_celsius);
      if (has_cycle(trial)) fprintf(csv, ",%.3f,%.4f", rides[line].samples[at].target, now.fuel_grams);
      fprintf(csv, ",%g\n", now.belt_slip_rpm);
    }
  }
}

static double speed_kmh(const Sample *sample) { return sample->reading.speed * 3.6; }
static double meters(const Sample *sample) { return sample->reading.distance; }
static double engine_rpm(const Sample *sample) { return sample->reading.engine_rpm; }
static double ratio(const Sample *sample) { return sample->reading.ratio; }
static double clutch_slip_rpm(const Sample *sample) { return sample->reading.shoe_rpm - sample->reading.drum_rpm; }
static double clutch_celsius(const Sample *sample) { return sample->reading.clutch_celsius; }
static double belt_slip_rpm(const Sample *sample) { return sample->reading.belt_slip_rpm; }
static double target_kmh(const Sample *sample) { return sample->target; }
static double kmh_over_target(const Sample *sample) { return speed_kmh(sample) - sample->target; }
static double fuel_grams(const Sample *sample) { return sample->reading.fuel_grams; }

typedef struct {
  const char *title;
  double (*value)(const Sample *);
  bool is_over_stock;  // It draws each value less the first variant's at the same time.
  bool needs_cycle;
} Panel;

static const Panel panels[] = {
    {"Speed (km/h)", .value = speed_kmh},
    {"Lead over stock (m)", .value = meters, .is_over_stock = true},
    {"Engine (rpm)", .value = engine_rpm},
    {"Ratio", .value = ratio},
    {"Clutch slip (rpm)", .value = clutch_slip_rpm},
    {"Clutch temperature (°C)", .value = clutch_celsius},
    {"Belt slip (rpm)", .value = belt_slip_rpm},
    {"Target speed (km/h)", .value = target_kmh, .needs_cycle = true},
    {"Speed over target (km/h)", .value = kmh_over_target, .needs_cycle = true},
    {"Fuel (g)", .value = fuel_grams, .needs_cycle = true},
    {"Fuel over stock (g)", .value = fuel_grams, .is_over_stock = true, .needs_cycle = true},
};

// Fills in a ride's line on a panel. One that's over stock ends where either ride's samples do.
static void plot(const Panel *panel, const Ride *ride, const Ride *stock, Line *line) {
  line->count = panel->is_over_stock && stock->count < ride->count ? stock->count : ride->count;
  for (int at = 0; at < line->count; at++) {
    line->values[at] = panel->value(&ride->samples[at]);
    if (panel->is_over_stock) line->values[at] -= panel->value(&stock->samples[at]);
  }
}

static void write_chart(FILE *svg, const Trial *trial, const Variant *variants, int count, const Ride *rides) {
  const Panel *shown[COUNT(panels)];
  int shown_count = 0;
  for (size_t i = 0; i < COUNT(panels); i++) {
    if (has_cycle(trial) || !panels[i].needs_cycle) shown[shown_count++] = &panels[i];
  }

  begin_chart(svg, trial->title, shown_count);
  for (int line = 0; line < count; line++) draw_key(svg, line, variants[line].name);
  for (int place = 0; place < shown_count; place++) {
    static Line lines[MAX_LINES];
    for (int line = 0; line < count; line++) plot(shown[place], &rides[line], &rides[0], &lines[line]);
    draw_panel(svg, place, shown[place]->title, trial->seconds, count, lines);
  }

  end_chart(svg);
}

int main(int argc, char **argv) {
  if (argc != 2) {
    fputs("usage: compare FOLDER\n", stderr);
    return 2;
  }

  Variant variants[MAX_LINES];
  int count = list_variants(variants);
  check_parts(variants, count);

  // Nothing is written until every ride is over, so a refusal leaves the last run's files whole.
  static Ride rides[COUNT(trials)][MAX_LINES];
  for (size_t i = 0; i < COUNT(trials); i++) {
    if (i > 0) putchar('\n');
    run_trial(&trials[i], variants, count, rides[i]);
  }

  for (size_t i = 0; i < COUNT(trials); i++) {
    FILE *csv = create(argv[1], trials[i].file, "csv");
    write_samples(csv, &trials[i], variants, count, rides[i]);
    finish(csv);

    FILE *svg = create(argv[1], trials[i].file, "svg");
    write_chart(svg, &trials[i], variants, count, rides[i]);
    finish(svg);
  }

  return 0;
}
