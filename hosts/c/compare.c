// Changes one part at a time, and compares the scooters in a launch, on a hill and in a city.
// Prints a table for each trial, and writes its chart (.svg) and its samples (.csv) to a folder.
#include <stdlib.h>
#include "chart.h"
#include "scooter.h"

typedef struct {
  const char *name;
  belt_drive_Parts parts;
  belt_drive_Setup setup;
} Variant;

typedef struct {
  const char *file, *title;
  double extra_mass, gradient, seconds;
  belt_drive_PointList cycle;  // The speeds to follow, in km/h against s. With none, the throttle is wide open.
} Trial;

typedef struct {
  belt_drive_Reading reading;
  double target;  // In km/h, if the trial has a cycle.
} Sample;

// What one candidate did in one trial. It has fewer than SAMPLES if its belt wore out.
typedef struct {
  int count;
  Sample samples[SAMPLES];
} Ride;

static belt_drive_Point city_cycle[] = {
    {0, 0},   {16, 0},  {22, 14}, {26, 22}, {30, 13}, {32, 13}, {37, 23}, {42, 31},  {45, 25}, {49, 25}, {51, 21},
    {59, 34}, {66, 42}, {69, 37}, {76, 37}, {78, 34}, {85, 42}, {94, 27}, {101, 14}, {108, 0}, {110, 0}};

static const Trial trials[] = {
    {"launch", "Launch at full throttle, on the flat", 0, 0, 20, {0}},
    {"hill", "Hill start at full throttle, up 20% with a passenger", 70, 0.2, 20, {0}},
    {"city", "City cycle, on the flat", 0, 0, 110, {.data = city_cycle, .size = COUNT(city_cycle)}},
};

static const double GRAMS_PER_LITRE = 740;
static const double FAIR_MISS = 2;  // In km/h. A scooter that falls further behind can save fuel by it.

// The panels from TARGET on are only for a cycle.
enum { SPEED, LEAD, ENGINE, RATIO, SLIP, CLUTCH, BELT_SLIP, TARGET, MISS, FUEL, EXTRA_FUEL, PANELS };
static const char *const panel_titles[PANELS] = {
    "Speed (km/h)",        "Lead over stock (m)",      "Engine (rpm)", "Ratio",
    "Clutch slip (rpm)",   "Clutch temperature (°C)",  "Belt slip (rpm)",
    "Target speed (km/h)", "Speed over target (km/h)", "Fuel (g)",     "Fuel over stock (g)"};

// Put your own parts here, up to MAX_LINES in all. The others are measured against the first.
static int list_variants(Variant *variants) {
  static belt_drive_Point straight_ramp[] = {{0, 0.0280}, {0.0126, 0.0386}};
  static const char *const names[] = {"stock",         "11 g rollers",         "16 g rollers",
                                      "straight ramp", "stiffer pulley spring", "stiffer clutch springs",
                                      "softer clutch springs", "belt 90% worn"};
  _Static_assert(COUNT(names) <= MAX_LINES, "the chart has no color for more");
  for (size_t i = 0; i < COUNT(names); i++) variants[i] = (Variant){names[i], stock_parts(), warm_day()};

  variants[1].parts.variator.roller_mass = 0.011;
  variants[2].parts.variator.roller_mass = 0.016;
  variants[3].parts.variator.ramp = CURVE(straight_ramp);
  variants[4].parts.driven.spring_preload = 650;
  variants[5].parts.clutch.spring_force = 240;
  variants[6].parts.clutch.spring_force = 70;
  variants[7].setup.belt_wear = 0.9;
  return COUNT(names);
}

// A negative time means that it never happened.
static void print_time(double seconds) {
  if (seconds < 0) printf("%11s", "never");
  else printf("%9.2f s", seconds);
}

// A slip of under a millisecond gets more decimals, so that it doesn't read as none.
static void print_belt_slip(double seconds) {
  if (seconds > 0) printf("  belt slipped for %.*f s", (int)fmax(3, ceil(-log10(seconds))), seconds);
}

static bool has_cycle(const Trial *trial) { return trial->cycle.size > 0; }

static Variant loaded_for(const Trial *trial, Variant variant) {
  variant.parts.vehicle.mass += trial->extra_mass;
  return variant;
}

static belt_drive_Drive build(Variant variant) {
  belt_drive_DriveOrBadValue made = belt_drive_Drive_new(&variant.parts, &variant.setup);
  if (made.kind == belt_drive_DriveOrBadValue_failed) {
    belt_drive_Text field = made.failed.field, reason = made.failed.reason;
    fprintf(stderr, "%s: %.*s %.*s\n", variant.name, (int)field.size, field.data, (int)reason.size, reason.data);
    exit(1);
  }

  return made.ok;
}

// Names a bad part and exits, before any time is spent on the rides.
static void check_parts(const Variant *variants, int count) {
  for (size_t i = 0; i < COUNT(trials); i++) {
    for (int line = 0; line < count; line++) {
      belt_drive_Drive drive = build(loaded_for(&trials[i], variants[line]));
      belt_drive_drop_Drive(&drive);
    }
  }
}

// Ends a ride whose tick was refused. A worn-out belt gets its row, and anything else exits.
static void end_early(const Variant *variant, belt_drive_Drive *drive, belt_drive_StepError error) {
  if (error != belt_drive_StepError_belt_worn_out) {
    fprintf(stderr, "%s: a control is out of range\n", variant->name);
    exit(1);
  }

  printf("%-23s  belt wore out at %.2f s\n", variant->name, belt_drive_Drive_reading(drive).seconds);
  belt_drive_drop_Drive(drive);
}

static int64_t ticks_at_sample(const Trial *trial, const Variant *variant, int at) {
  return llround(trial->seconds * at / (SAMPLES - 1) / variant->setup.tick_seconds);
}

static void ride_flat_out(const Trial *trial, Variant variant, Ride *ride) {
  belt_drive_Drive drive = build(variant);
  belt_drive_Reading now = belt_drive_Drive_reading(&drive);
  double locked_at = -1, covered_at = -1;
  int64_t slip_ticks = 0;
  for (int at = 0; at < SAMPLES; at++) {
    while (now.ticks < ticks_at_sample(trial, &variant, at)) {
      // The rider holds the brake until the drive can hold the hill.
      const belt_drive_Vehicle *vehicle = &variant.parts.vehicle;
      double pull = now.clutch_torque * vehicle->final_ratio / vehicle->wheel_radius;
      double rollback = vehicle->mass * 9.81 * sin(atan(trial->gradient));
      belt_drive_Controls controls = {.throttle = 1, .gradient = trial->gradient,
                                      .brake_force = now.speed > 0 ? 0 : fmax(rollback - pull, 0)};
      belt_drive_TickOrStepError tick = belt_drive_Drive_step(&drive, &controls);
      if (tick.kind == belt_drive_TickOrStepError_failed) {
        end_early(&variant, &drive, tick.failed);
        return;
      }

      now = tick.ok.reading;
      slip_ticks += now.belt_slip_rpm != 0;
      bool locks = tick.ok.change.is_some && tick.ok.change.value.to == belt_drive_ClutchState_locked;
      if (locks && locked_at < 0) locked_at = now.seconds;
      if (now.distance >= 50 && covered_at < 0) covered_at = now.seconds;
    }

    ride->samples[ride->count++] = (Sample){.reading = now};
  }

  printf("%-23s", variant.name);
  print_time(locked_at);
  print_time(covered_at);
  printf("%7.1f km/h%7.0f rpm%10.1f kJ", now.speed * 3.6, now.engine_rpm, now.clutch_heat / 1000);
  print_belt_slip(slip_ticks * variant.setup.tick_seconds);
  putchar('\n');
  belt_drive_drop_Drive(&drive);
}

// Returns a cycle's speed in km/h. It's straight between its points, and level beyond them.
static double target_at(belt_drive_PointList cycle, double seconds) {
  if (seconds <= cycle.data[0].x) return cycle.data[0].y;
  for (size_t i = 1; i < cycle.size; i++) {
    belt_drive_Point left = cycle.data[i - 1], right = cycle.data[i];
    if (seconds < right.x) return left.y + (right.y - left.y) * ((seconds - left.x) / (right.x - left.x));
  }

  return cycle.data[cycle.size - 1].y;
}

static void print_economy(const char *name, belt_drive_Reading end, double worst_miss) {
  printf("%-23s", name);
  if (end.fuel_grams == 0) printf("%11s", "no fuel");
  else printf("%6.1f km/l", end.distance / 1000 / (end.fuel_grams / GRAMS_PER_LITRE));

  double work = end.energy.engine_work;
  printf("%8.2f km/h%12.1f%%%13.1f%%", worst_miss, 100 * end.belt_heat / work, 100 * end.clutch_heat / work);
  if (worst_miss > FAIR_MISS) printf("  * missed by over %g km/h", FAIR_MISS);
}

static void ride_cycle(const Trial *trial, Variant variant, Ride *ride) {
  belt_drive_Drive drive = build(variant);
  belt_drive_Reading now = belt_drive_Drive_reading(&drive);
  double target = target_at(trial->cycle, 0), worst_miss = 0;
  int64_t slip_ticks = 0;
  for (int at = 0; at < SAMPLES; at++) {
    while (now.ticks < ticks_at_sample(trial, &variant, at)) {
      // A tick's target is the cycle's speed at its end.
      target = target_at(trial->cycle, (double)(now.ticks + 1) * variant.setup.tick_seconds);
      belt_drive_Goal goal = {.target_speed = target / 3.6, .max_brake_force = 1000, .gradient = trial->gradient};
      belt_drive_RiderTickOrStepError ridden = belt_drive_Drive_follow(&drive, &goal);
      if (ridden.kind == belt_drive_RiderTickOrStepError_failed) {
        end_early(&variant, &drive, ridden.failed);
        return;
      }

      now = ridden.ok.tick.reading;
      slip_ticks += now.belt_slip_rpm != 0;
      worst_miss = fmax(worst_miss, fabs(now.speed * 3.6 - target));
    }

    ride->samples[ride->count++] = (Sample){now, target};
  }

  print_economy(variant.name, now, worst_miss);
  print_belt_slip(slip_ticks * variant.setup.tick_seconds);
  putchar('\n');
  belt_drive_drop_Drive(&drive);
}

// Rides each candidate through a trial, and prints its table.
static void ride_trial(const Trial *trial, const Variant *variants, int count, Ride *rides) {
  printf("%s%s, for %g s\n", trial == trials ? "" : "\n", trial->title, trial->seconds);
  if (has_cycle(trial)) printf("%34s%13s%13s%14s\n", "economy", "worst miss", "belt share", "clutch share");
  else printf("%34s%11s%12s%11s%13s\n", "locks at", "50 m in", "end speed", "engine", "clutch heat");

  for (int line = 0; line < count; line++) {
    Variant loaded = loaded_for(trial, variants[line]);
    if (has_cycle(trial)) ride_cycle(trial, loaded, &rides[line]);
    else ride_flat_out(trial, loaded, &rides[line]);
  }
}

static FILE *create(const char *folder, const char *name, const char *extension) {
  char path[FILENAME_MAX];
  bool fits = snprintf(path, sizeof path, "%s/%s.%s", folder, name, extension) < (int)sizeof path;
  FILE *file = fits ? fopen(path, "w") : NULL;
  if (!file) {
    fprintf(stderr, "can't create %s\n", path);
    exit(1);
  }
  return file;
}

static void finish(FILE *file) {
  if (ferror(file) || fclose(file) != 0) {
    perror("can't write a chart");
    exit(1);
  }
}

// Writes a name as one field, in quotes so that it may hold a comma.
static void write_name(FILE *csv, const char *name) {
  fputc('"', csv);
  for (; *name; name++) {
    if (*name == '"') fputc('"', csv);
    fputc(*name, csv);
  }

  fputc('"', csv);
}

static void write_samples(FILE *csv, const Trial *trial, const Variant *variants, int count, const Ride *rides) {
  static const char *const states[] = {"open", "slipping", "locked"};
  fputs("variant,seconds,meters,km_per_hour,engine_rpm,ratio,clutch,clutch_celsius,belt_celsius", csv);
  if (has_cycle(trial)) fputs(",target_km_per_hour,fuel_grams", csv);
  fputs(",belt_slip_rpm\n", csv);
  for (int line = 0; line < count; line++) {
    for (int at = 0; at < rides[line].count; at++) {
      belt_drive_Reading now = rides[line].samples[at].reading;
      write_name(csv, variants[line].name);
      fprintf(csv, ",%.3f,%.3f,%.3f,%.0f,%.4f,%s,%.2f,%.2f", now.seconds, now.distance,
              now.speed * 3.6, now.engine_rpm, now.ratio, states[now.clutch_state], now.clutch_celsius,
              now.belt_celsius);
      if (has_cycle(trial)) fprintf(csv, ",%.3f,%.4f", rides[line].samples[at].target, now.fuel_grams);
      fprintf(csv, ",%g\n", now.belt_slip_rpm);
    }
  }
}

// Fills in a candidate's line on each panel.
static void plot(Line panels[PANELS][MAX_LINES], int line, const Ride *ride, const Ride *stock) {
  for (int panel = 0; panel < PANELS; panel++) panels[panel][line].count = 0;
  for (int at = 0; at < ride->count; at++) {
    belt_drive_Reading now = ride->samples[at].reading;
    double target = ride->samples[at].target;
    add_point(&panels[SPEED][line], now.speed * 3.6);
    add_point(&panels[ENGINE][line], now.engine_rpm);
    add_point(&panels[RATIO][line], now.ratio);
    add_point(&panels[SLIP][line], now.shoe_rpm - now.drum_rpm);
    add_point(&panels[CLUTCH][line], now.clutch_celsius);
    add_point(&panels[BELT_SLIP][line], now.belt_slip_rpm);
    add_point(&panels[TARGET][line], target);
    add_point(&panels[MISS][line], now.speed * 3.6 - target);
    add_point(&panels[FUEL][line], now.fuel_grams);
    if (at >= stock->count) continue;

    add_point(&panels[LEAD][line], now.distance - stock->samples[at].reading.distance);
    add_point(&panels[EXTRA_FUEL][line], now.fuel_grams - stock->samples[at].reading.fuel_grams);
  }
}

static void write_chart(FILE *svg, const Trial *trial, const Variant *variants, int count, const Ride *rides) {
  static Line lines[PANELS][MAX_LINES];
  for (int line = 0; line < count; line++) plot(lines, line, &rides[line], &rides[0]);

  int panels = has_cycle(trial) ? PANELS : TARGET;
  begin_chart(svg, trial->title, panels);
  for (int line = 0; line < count; line++) draw_key(svg, line, variants[line].name);
  for (int panel = 0; panel < panels; panel++) {
    draw_panel(svg, panel, panel_titles[panel], trial->seconds, count, lines[panel]);
  }

  end_chart(svg);
}

int main(int argc, char **argv) {
  if (argc != 2) {
    fputs("usage: compare FOLDER\n", stderr);
    return 2;
  }

  Variant variants[MAX_LINES];
  int count = list_variants(variants);
  check_parts(variants, count);

  // Nothing is written until every ride is over, so a refusal leaves the last run's files whole.
  static Ride rides[COUNT(trials)][MAX_LINES];
  for (size_t i = 0; i < COUNT(trials); i++) ride_trial(&trials[i], variants, count, rides[i]);

  for (size_t i = 0; i < COUNT(trials); i++) {
    FILE *csv = create(argv[1], trials[i].file, "csv");
    write_samples(csv, &trials[i], variants, count, rides[i]);
    finish(csv);

    FILE *svg = create(argv[1], trials[i].file, "svg");
    write_chart(svg, &trials[i], variants, count, rides[i]);
    finish(svg);
  }

  return 0;
}
