// The scooters that compare.c compares. Put your own here.
#ifndef VARIANTS_H
#define VARIANTS_H

#include "comparison/plan.h"

// Fills in the variants, and returns how many there are. The others are measured against the first.
static int list_variants(Variant *variants) {
  static belt_drive_Point straight_ramp[] = {{0, 0.0280}, {0.0126, 0.0386}};
  static const char *const names[] = {"stock",         "11 g rollers",         "16 g rollers",
                                      "straight ramp", "stiffer pulley spring", "stiffer clutch springs",
                                      "softer clutch springs", "belt 90% worn"};
  _Static_assert(COUNT(names) <= MAX_VARIANTS, "the chart has no color for more");
  for (size_t i = 0; i < COUNT(names); i++) variants[i] = (Variant){names[i], stock_parts(), warm_day()};

  variants[1].parts.variator.roller_mass = 0.011;
  variants[2].parts.variator.roller_mass = 0.016;
  variants[3].parts.variator.ramp = CURVE(straight_ramp);
  variants[4].parts.driven.spring_preload = 650;
  variants[5].parts.clutch.spring_force = 240;
  variants[6].parts.clutch.spring_force = 70;
  variants[7].setup.belt_wear = 0.9;
  return COUNT(names);
}

#endif
