// Prints a trial's table.
#ifndef TABLE_H
#define TABLE_H

#include <math.h>
#include <stdio.h>
#include "ride.h"

static const double GRAMS_PER_LITRE = 740;
static const double FAIR_MISS = 2;  // In km/h. A scooter that falls further behind can save fuel by it.

static void print_heading(const Trial *trial) {
  printf("%s, for %g s\n", trial->title, trial->seconds);
  if (has_cycle(trial)) printf("%34s%13s%13s%14s\n", "economy", "worst miss", "belt share", "clutch share");
  else printf("%34s%11s%12s%11s%13s\n", "locks at", "50 m in", "end speed", "engine", "clutch heat");
}

static void print_time(double seconds) {
  if (seconds < 0) printf("%11s", "never");
  else printf("%9.2f s", seconds);
}

static void print_flat_out_figures(const Ride *ride) {
  const belt_drive_Reading *end = &ride->last.reading;
  print_time(ride->locked_at);
  print_time(ride->covered_50_m_at);
  printf("%7.1f km/h%7.0f rpm%10.1f kJ", end->speed * 3.6, end->engine_rpm, end->clutch_heat / 1000);
}

static void print_cycle_figures(const Ride *ride) {
  const belt_drive_Reading *end = &ride->last.reading;
  if (end->fuel_grams == 0) printf("%11s", "no fuel");
  else printf("%6.1f km/l", end->distance / 1000 / (end->fuel_grams / GRAMS_PER_LITRE));

  double work = end->energy.engine_work;
  printf("%8.2f km/h%12.1f%%%13.1f%%", ride->worst_miss, 100 * end->belt_heat / work, 100 * end->clutch_heat / work);
  if (ride->worst_miss > FAIR_MISS) printf("  * missed by over %g km/h", FAIR_MISS);
}

// A slip of under a millisecond gets more decimals, so that it doesn't read as none.
static void print_belt_slip(double seconds) {
  if (seconds > 0) printf("  belt slipped for %.*f s", (int)fmax(3, ceil(-log10(seconds))), seconds);
}

static void print_row(const Trial *trial, const Variant *variant, const Ride *ride) {
  printf("%-23s", variant->name);
  if (ride->refusal == BELT_WORE_OUT) {
    printf("  belt wore out at %.2f s\n", ride->last.reading.seconds);
    return;
  }

  if (has_cycle(trial)) print_cycle_figures(ride);
  else print_flat_out_figures(ride);

  print_belt_slip(ride->belt_slip_ticks * variant->setup.tick_seconds);
  putchar('\n');
}

#endif
