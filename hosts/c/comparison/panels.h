// Says what's on a trial's chart. chart.h draws it.
#ifndef PANELS_H
#define PANELS_H

#include "chart.h"
#include "ride.h"

static double speed_kmh(const Sample *sample) { return sample->reading.speed * 3.6; }
static double meters(const Sample *sample) { return sample->reading.distance; }
static double engine_rpm(const Sample *sample) { return sample->reading.engine_rpm; }
static double ratio(const Sample *sample) { return sample->reading.ratio; }
static double clutch_slip_rpm(const Sample *sample) { return sample->reading.shoe_rpm - sample->reading.drum_rpm; }
static double clutch_celsius(const Sample *sample) { return sample->reading.clutch_celsius; }
static double belt_slip_rpm(const Sample *sample) { return sample->reading.belt_slip_rpm; }
static double target_kmh(const Sample *sample) { return sample->target; }
static double kmh_over_target(const Sample *sample) { return speed_kmh(sample) - sample->target; }
static double fuel_grams(const Sample *sample) { return sample->reading.fuel_grams; }

typedef struct {
  const char *title;
  double (*value)(const Sample *);
  bool is_over_stock;  // It draws each value less the first variant's at the same time.
  bool needs_cycle;
} Panel;

static const Panel panels[] = {
    {"Speed (km/h)", .value = speed_kmh},
    {"Lead over stock (m)", .value = meters, .is_over_stock = true},
    {"Engine (rpm)", .value = engine_rpm},
    {"Ratio", .value = ratio},
    {"Clutch slip (rpm)", .value = clutch_slip_rpm},
    {"Clutch temperature (°C)", .value = clutch_celsius},
    {"Belt slip (rpm)", .value = belt_slip_rpm},
    {"Target speed (km/h)", .value = target_kmh, .needs_cycle = true},
    {"Speed over target (km/h)", .value = kmh_over_target, .needs_cycle = true},
    {"Fuel (g)", .value = fuel_grams, .needs_cycle = true},
    {"Fuel over stock (g)", .value = fuel_grams, .is_over_stock = true, .needs_cycle = true},
};

// Fills in a ride's line on a panel. One that's over stock ends where either ride's samples do.
static void plot(const Panel *panel, const Ride *ride, const Ride *stock, Line *line) {
  line->count = panel->is_over_stock && stock->count < ride->count ? stock->count : ride->count;
  for (int at = 0; at < line->count; at++) {
    line->values[at] = panel->value(&ride->samples[at]);
    if (panel->is_over_stock) line->values[at] -= panel->value(&stock->samples[at]);
  }
}

static void write_chart(FILE *svg, const Trial *trial, const Variant *variants, int count, const Ride *rides) {
  const Panel *shown[COUNT(panels)];
  int shown_count = 0;
  for (size_t i = 0; i < COUNT(panels); i++) {
    if (has_cycle(trial) || !panels[i].needs_cycle) shown[shown_count++] = &panels[i];
  }

  begin_chart(svg, trial->title, shown_count);
  for (int line = 0; line < count; line++) draw_key(svg, line, variants[line].name);
  for (int place = 0; place < shown_count; place++) {
    static Line lines[MAX_VARIANTS];
    for (int line = 0; line < count; line++) plot(shown[place], &rides[line], &rides[0], &lines[line]);
    draw_panel(svg, place, shown[place]->title, trial->seconds, count, lines);
  }

  end_chart(svg);
}

#endif
