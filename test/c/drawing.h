// Draws random scooters and controls.
#ifndef DRAWING_H
#define DRAWING_H

#include <math.h>
#include "fields.h"

enum { MAX_POINTS = 8 };  // In any curve here.

// A sequence of random numbers, by SplitMix64. Any number will do to start it.
typedef struct { uint64_t state; } Dice;

static double uniform(Dice *dice, double low, double high) {
  uint64_t bits = dice->state += 0x9e3779b97f4a7c15u;
  bits = (bits ^ bits >> 30) * 0xbf58476d1ce4e5b9u;
  bits = (bits ^ bits >> 27) * 0x94d049bb133111ebu;
  return low + (high - low) * (double)((bits ^ bits >> 31) >> 11) * 0x1p-53;
}

static belt_drive_Controls random_controls(Dice *dice) {
  belt_drive_Controls controls;
  controls.throttle = fmin(fmax(uniform(dice, -0.5, 1.5), 0), 1);
  controls.brake_force = fmax(uniform(dice, -4000, 1500), 0);
  controls.gradient = uniform(dice, -0.3, 0.3);
  return controls;
}

// On odd turns, the target is near enough to `speed` to leave the rider a choice.
static belt_drive_Goal random_goal(Dice *dice, int turn, double speed, double gradient) {
  belt_drive_Goal goal = {.gradient = gradient};
  goal.target_speed = fmax(turn % 2 ? speed + uniform(dice, -0.6, 0.6) : uniform(dice, -5, 25), 0);
  goal.max_brake_force = fmax(uniform(dice, -500, 2000), 0);
  return goal;
}

// How far a random scooter is from stock: about one in `rarity` of its numbers is multiplied by up to
// `factor`, or divided by it.
typedef struct { double factor, rarity; } Spread;

static double vary(Dice *dice, double value, Spread spread) {
  return uniform(dice, 0, spread.rarity) < 1 ? value * pow(spread.factor, uniform(dice, -1, 1)) : value;
}

// Fills `points` with `fewest` or more, unevenly spaced over about `width`, with heights near `first`'s.
static belt_drive_PointList random_curve(Dice *dice, belt_drive_Point *points, int fewest, belt_drive_Point first,
                                         double width, Spread spread) {
  size_t size = (size_t)uniform(dice, fewest, MAX_POINTS + 1);
  for (size_t i = 0; i < size; i++) {
    points[i].x = i == 0 ? first.x : points[i - 1].x + vary(dice, width / (double)(size - 1), spread);
    points[i].y = uniform(dice, 0, 10) < 1 ? 0 : vary(dice, first.y, spread);
  }

  return (belt_drive_PointList){.data = points, .size = size};
}

static belt_drive_PointList random_engine_curve(Dice *dice, belt_drive_Point *points, double height, Spread spread) {
  return random_curve(dice, points, 1, (belt_drive_Point){uniform(dice, -1000, 4000), height}, 7000, spread);
}

// The parts' curves last until the next call.
static belt_drive_Parts random_parts(Dice *dice, Spread spread) {
  static belt_drive_Point torque[MAX_POINTS], lining[MAX_POINTS], ramp[MAX_POINTS];
  static belt_drive_Point fuel_open[MAX_POINTS], fuel_shut[MAX_POINTS];
  Scooter scooter = stock_scooter();
  for (size_t i = 0; i < COUNT(fields); i++) {
    // The centers and the belt's length have to stay close, for the belt to fit.
    double *value = field(&scooter, i);
    bool sets_the_fit = value == &scooter.parts.centers || value == &scooter.parts.belt.length;
    if (is_part(i) && !sets_the_fit) *value = vary(dice, *value, spread);
  }

  belt_drive_Parts parts = scooter.parts;
  parts.centers *= uniform(dice, 0.9, 1.1);

  parts.variator.roller_count = (int64_t)ceil(vary(dice, 6, spread));
  parts.clutch.shoe_count = (int64_t)ceil(vary(dice, 3, spread));
  parts.engine.torque = random_engine_curve(dice, torque, 8, spread);
  parts.engine.fuel_open = random_engine_curve(dice, fuel_open, 0.4, spread);
  parts.engine.fuel_shut = random_engine_curve(dice, fuel_shut, 0.06, spread);
  parts.clutch.lining = random_curve(dice, lining, 1, (belt_drive_Point){uniform(dice, -50, 150), 0.4}, 200, spread);

  // A ramp never falls, so these heights are its rises. Some of its pieces are flat.
  parts.variator.ramp = random_curve(dice, ramp, 2, (belt_drive_Point){0, 0.011}, 0.01, spread);
  ramp[0].y = vary(dice, 0.028, spread);
  for (size_t i = 1; i < parts.variator.ramp.size; i++) {
    ramp[i].y = ramp[i - 1].y + ramp[i].y / (double)(parts.variator.ramp.size - 1);
  }

  // A longer smoothing would only get the scooter refused.
  parts.variator.ramp_smoothing = fmin(parts.variator.ramp_smoothing, ramp[parts.variator.ramp.size - 1].x);
  return parts;
}

static belt_drive_Setup random_setup(Dice *dice, Spread spread) {
  belt_drive_Setup setup;
  setup.tick_seconds = uniform(dice, 0.0005, 0.01);
  setup.air_celsius = uniform(dice, -40, 20) + vary(dice, 35, spread);
  setup.air_density = vary(dice, 1.15, spread);
  setup.belt_wear = uniform(dice, 0, 1);
  return setup;
}

static double extreme(Dice *dice) {
  static const double values[] = {0, 1e-9, 1, 89, 1e12};
  return values[(int)uniform(dice, 0, COUNT(values))];
}

static belt_drive_Controls extreme_controls(Dice *dice) {
  belt_drive_Controls controls;
  controls.throttle = fmin(extreme(dice), 1);
  controls.brake_force = extreme(dice);
  controls.gradient = copysign(extreme(dice), uniform(dice, -1, 1));
  return controls;
}

#endif
