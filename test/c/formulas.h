// Checks one tick against the rules in NOTES.md, using only the parts and the readings. These formulas
// are separate from the library's on purpose, so that one slip can't change both.
#ifndef FORMULAS_H
#define FORMULAS_H

#include <math.h>
#include <string.h>
#include "check.h"
#include "scooter.h"

static const double GRAVITY = 9.80665, RPM = M_PI / 30;

// A torque that's known to lie between two values.
typedef struct { double low, high; } Torque;

// How far the rider has let a scooter fall behind its farthest point, now and at the most.
typedef struct { double now, most; } Rollback;

typedef struct {
  belt_drive_Parts parts;
  belt_drive_Setup setup;
  belt_drive_Drive drive;
  belt_drive_Reading last;
  double supplied, spent;  // The energy books, in joules.
  double last_belt_joules;
  Torque belt_torque, cam_torque;
  double preload_radius;  // The driven pulley's, with a new belt in the lowest gear.
  int64_t belt_slip_ticks;
  Rollback rollback, unexcused_rollback;  // The second leaves out the slips that rule 13 excuses.
  bool is_in_excused_slip;
  bool is_absurd;  // If so, rounding is too coarse for the checks of forces and energy.
} Ride;

static double square(double x) { return x * x; }

static double clamp(double x, double low, double high) { return fmin(fmax(x, low), high); }

// Reads a curve by adding up how much of each piece's rise comes before x.
static double height(belt_drive_PointList curve, double x) {
  double y = curve.data[0].y;
  for (size_t i = 1; i < curve.size; i++) {
    belt_drive_Point left = curve.data[i - 1], right = curve.data[i];
    y += (right.y - left.y) * clamp((x - left.x) / (right.x - left.x), 0, 1);
  }

  return y;
}

// Tells whether friction of up to `most` accounts for the force or torque that didn't go into
// speeding something up. All of it opposes a thing that's moving, and any part can hold one still.
static bool is_friction(double unspent, double most, double speed, double tolerance) {
  if (speed == 0) return fabs(unspent) <= most + tolerance;
  return fabs(unspent - copysign(most, speed)) <= tolerance;
}

// Returns the scooter's mass with its wheels and gears, as the road feels it.
static double moving_mass(const belt_drive_Vehicle *vehicle) {
  return vehicle->mass + vehicle->inertia * square(vehicle->final_ratio / vehicle->wheel_radius);
}

static double kinetic_energy(const belt_drive_Parts *parts, const belt_drive_Reading *now) {
  return (parts->engine.inertia * square(now->engine_rpm * RPM) +
          parts->driven.inertia * square(now->shoe_rpm * RPM) +
          moving_mass(&parts->vehicle) * square(now->speed)) / 2;
}

// Returns the energy that was supplied and isn't in motion, height, heat or the road's losses.
static double missing_energy(const Ride *ride) {
  return ride->supplied - ride->spent - kinetic_energy(&ride->parts, &ride->last) -
         ride->last.belt_heat - ride->last.clutch_heat;
}

static double belt_path(double driver_radius, double driven_radius, double centers) {
  double angle = asin((driven_radius - driver_radius) / centers);
  return 2 * centers * cos(angle) + driver_radius * (M_PI - 2 * angle) + driven_radius * (M_PI + 2 * angle);
}

static double travel_per_radius(const Ride *ride) { return 2 * tan(ride->parts.belt.wedge_degrees * M_PI / 360); }

// Returns how far the variator's sheave must have closed, to put the belt where it is.
static double travel(const Ride *ride, const belt_drive_Reading *now) {
  return (now->driver_radius - ride->parts.variator.hub_radius) * travel_per_radius(ride) +
         ride->parts.belt.worn_narrowing * now->belt_wear;
}

static double full_travel(const Ride *ride) {
  return ride->parts.variator.ramp.data[ride->parts.variator.ramp.size - 1].x;
}

static void check_belt(const Ride *ride, const belt_drive_Reading *now) {
  double path = belt_path(now->driver_radius, now->driven_radius, ride->parts.centers);
  CHECK(now->driver_radius >= ride->parts.variator.hub_radius - 1e-9);
  CHECK(travel(ride, now) <= full_travel(ride) + 1e-9 * travel_per_radius(ride));
  CHECK(now->driver_radius > 0 && now->driven_radius > 0);
  CHECK(now->ratio == now->driven_radius / now->driver_radius);
  CHECK(fabs(path - now->belt_length) <= 1e-5);
  CHECK(fabs(ride->parts.belt.length + ride->parts.belt.worn_stretch * now->belt_wear - path) <= 1e-5);
  CHECK(ride->last.belt_wear <= now->belt_wear && now->belt_wear <= 1);
}

static void check_start(const Ride *ride) {
  const belt_drive_Reading *start = &ride->last;
  CHECK(start->ticks == 0 && start->clutch_state == belt_drive_ClutchState_open);
  CHECK(start->speed == 0 && start->distance == 0 && start->belt_slip_rpm == 0 && start->fuel_grams == 0);
  CHECK(fabs(start->engine_rpm / ride->parts.engine.idle_rpm - 1) <= 1e-12);
  CHECK(fabs(start->driver_radius - ride->parts.variator.hub_radius) <= 1e-9);
  CHECK(start->belt_wear == ride->setup.belt_wear && start->belt_heat == 0 && start->clutch_heat == 0);
  CHECK(start->belt_celsius == ride->setup.air_celsius && start->clutch_celsius == ride->setup.air_celsius);
  CHECK(memcmp(&start->energy, &(belt_drive_Energy){0}, sizeof start->energy) == 0);
  CHECK(start->mass == ride->parts.vehicle.mass);
  check_belt(ride, start);
}

static void check_counts(const belt_drive_Reading *last, const belt_drive_Tick *tick) {
  belt_drive_ClutchState state = tick->reading.clutch_state;
  belt_drive_TickCounts before = last->clutch_ticks, after = tick->reading.clutch_ticks;
  CHECK(tick->reading.ticks == last->ticks + 1);
  CHECK(after.open - before.open == (state == belt_drive_ClutchState_open));
  CHECK(after.slipping - before.slipping == (state == belt_drive_ClutchState_slipping));
  CHECK(after.locked - before.locked == (state == belt_drive_ClutchState_locked));
  CHECK(tick->change.is_some == (state != last->clutch_state));
  CHECK(!tick->change.is_some ||
        (tick->change.value.from == last->clutch_state && tick->change.value.to == state));
}

static double sliding_torque(const belt_drive_Clutch *clutch, const belt_drive_Reading *last) {
  double fling = clutch->shoe_mass * clutch->shoe_radius * square(last->shoe_rpm * RPM);
  return (double)clutch->shoe_count * fmax(fling - clutch->spring_force, 0) *
         height(clutch->lining, last->clutch_celsius) * clutch->drum_radius;
}

static void check_clutch(const Ride *ride, const belt_drive_Reading *now) {
  bool is_locked = now->clutch_state == belt_drive_ClutchState_locked;
  bool was_locked = ride->last.clutch_state == belt_drive_ClutchState_locked;
  double sliding = sliding_torque(&ride->parts.clutch, &ride->last);
  double holding = sliding * ride->parts.clutch.static_ratio;
  CHECK(fabs(now->clutch_capacity - holding) <= 1e-6);
  CHECK(fabs(now->clutch_torque) <= (is_locked && was_locked ? holding : sliding) + 1e-6);
  CHECK(!is_locked || (now->shoe_rpm == now->drum_rpm && now->clutch_heat == ride->last.clutch_heat));
  CHECK(now->clutch_state != belt_drive_ClutchState_open || sliding <= 1e-6);

  // Shoes that slide on the drum pull it toward their own speed, with all their sliding friction. On
  // a tick when one speed passes the other without locking, the two differ only by rounding.
  double slip = fabs(now->shoe_rpm - now->drum_rpm) < 1e-8 ? 0 : now->shoe_rpm - now->drum_rpm;
  CHECK(is_friction(now->clutch_torque, is_locked ? holding : sliding, slip, 1e-6));
}

static double engine_friction(const Ride *ride) {
  return ride->parts.engine.braking * fabs(ride->last.engine_rpm) / 1000;
}

// Returns how far the throttle is really open, by the engine's speed at the start of the tick.
static double opening(const Ride *ride, double throttle) {
  const belt_drive_Engine *engine = &ride->parts.engine;
  double rpm = ride->last.engine_rpm;
  double governor = clamp(20 * (1 - rpm / engine->idle_rpm), 0, 1);
  double limiter = clamp(50 * (1 - rpm / engine->limit_rpm), 0, 1);
  return fmin(fmax(throttle, governor), limiter);
}

// Returns the engine's torque before its own friction.
static double gross_torque(const Ride *ride, double throttle) {
  return opening(ride, throttle) * (height(ride->parts.engine.torque, ride->last.engine_rpm) + engine_friction(ride));
}

static void check_fuel(const Ride *ride, double throttle, const belt_drive_Reading *now) {
  double shut = height(ride->parts.engine.fuel_shut, ride->last.engine_rpm);
  double open = height(ride->parts.engine.fuel_open, ride->last.engine_rpm);
  double used = now->fuel_grams - ride->last.fuel_grams;
  CHECK(used >= 0);
  CHECK(fabs(used - (shut + opening(ride, throttle) * (open - shut)) * ride->setup.tick_seconds) <= 1e-12);
}

// Returns the angle that the belt wraps on the driver, over the one on the driven pulley.
static double wrap_ratio(const Ride *ride, const belt_drive_Reading *now) {
  double half_wrap = acos((now->driven_radius - now->driver_radius) / ride->parts.centers);
  return half_wrap / (M_PI - half_wrap);
}

// Returns the most torque that the belt can put on the driven pulley.
static double belt_grip(const Ride *ride, const belt_drive_Reading *now) {
  const belt_drive_Belt *belt = &ride->parts.belt;
  double squeeze = fmin(now->belt_force, now->belt_force / wrap_ratio(ride, now));
  return 2 * belt->friction * squeeze / cos(belt->wedge_degrees * M_PI / 360) * now->driven_radius;
}

static Torque overlap(Torque a, Torque b) { return (Torque){fmax(a.low, b.low), fmin(a.high, b.high)}; }

// Returns the torque that a friction of up to `most` takes from something that turns at `speed`.
static Torque friction_at(double most, double speed) {
  return (Torque){speed > 0 ? most : -most, speed < 0 ? -most : most};
}

// Checks the engine's torque, and Newton's second law on the engine and the shoes. A reading doesn't
// have the belt's torque, so this works it out from each of them, and from the belt's grip. All three
// have to agree, so neither a lock nor a shift can snap a speed.
static void check_shafts(Ride *ride, const belt_drive_Controls *controls, const belt_drive_Reading *now) {
  const belt_drive_Parts *parts = &ride->parts;
  double per_second = RPM / ride->setup.tick_seconds, grip = belt_grip(ride, now);
  double gross = gross_torque(ride, controls->throttle);
  CHECK(is_friction(gross - now->engine_torque, engine_friction(ride), now->engine_rpm, 1e-6));
  CHECK(fabs(now->engine_rpm / now->ratio - now->shoe_rpm - now->belt_slip_rpm) <= 1e-6);
  CHECK(fabs(now->drum_rpm * RPM * parts->vehicle.wheel_radius / parts->vehicle.final_ratio - now->speed) <= 1e-9);

  double spare = gross - parts->engine.inertia * (now->engine_rpm - ride->last.engine_rpm) * per_second;
  Torque braking = friction_at(engine_friction(ride), now->engine_rpm);
  Torque given = {(spare - braking.high) * now->ratio, (spare - braking.low) * now->ratio};

  double needed = now->clutch_torque + parts->driven.inertia * (now->shoe_rpm - ride->last.shoe_rpm) * per_second;
  Torque drag = friction_at(parts->belt.drag * grip, now->shoe_rpm);
  Torque taken = {needed + drag.low, needed + drag.high};

  ride->belt_torque = overlap(overlap(given, taken), friction_at(grip, now->belt_slip_rpm));
  CHECK(ride->belt_torque.low <= ride->belt_torque.high + 1e-6);
}

// Returns the driven radius that fits a new belt on the hub, by bisection.
static double preload_radius(const belt_drive_Parts *parts) {
  double hub = parts->variator.hub_radius, low = hub - parts->centers, high = hub + parts->centers;
  for (int i = 0; i < 60; i++) {
    double middle = (low + high) / 2;
    if (belt_path(hub, middle, parts->centers) < parts->belt.length) low = middle;
    else high = middle;
  }

  return low;
}

// Returns how much of the span from `left` to `right` is within `reach` of 0.
static double length_within(double left, double right, double reach) {
  return clamp(right, -reach, reach) - clamp(left, -reach, reach);
}

// Averages the slopes of the ramp's pieces, each by how much of the stretch around x is on it or on
// its mirror image past either end.
static double ramp_slope(const Ride *ride, double x) {
  belt_drive_PointList ramp = ride->parts.variator.ramp;
  double stretch = ride->parts.variator.ramp_smoothing, stop = full_travel(ride), slope = 0;
  for (size_t i = 1; i < ramp.size; i++) {
    belt_drive_Point left = ramp.data[i - 1], right = ramp.data[i];
    double length = length_within(left.x - x, right.x - x, stretch / 2) +
                    length_within(-right.x - x, -left.x - x, stretch / 2) +
                    length_within(2 * stop - right.x - x, 2 * stop - left.x - x, stretch / 2);
    slope += (right.y - left.y) / (right.x - left.x) * length / stretch;
  }

  return slope;
}

// Checks the rollers' force against the ramp, and the belt's against the spring and the cam.
static void check_forces(const Ride *ride, const belt_drive_Reading *now) {
  const belt_drive_Variator *variator = &ride->parts.variator;
  const belt_drive_DrivenPulley *driven = &ride->parts.driven;
  double at = travel(ride, now);
  double fling = (double)variator->roller_count * variator->roller_mass * square(now->engine_rpm * RPM) *
                 height(variator->ramp, at);
  CHECK(fabs(now->roller_force - fling * ramp_slope(ride, at)) <= 1e-5 * fling);

  // The library finds the preload's radius by a series, which can be 0.0015 mm out.
  double opening = (ride->preload_radius - now->driven_radius) * travel_per_radius(ride) -
                   ride->parts.belt.worn_narrowing * now->belt_wear;
  double tolerance = driven->spring_rate * 1.5e-6 * travel_per_radius(ride) + 1e-4;
  double cam_force = now->belt_force / wrap_ratio(ride, now) -
                     fmax(driven->spring_preload + driven->spring_rate * opening, 0);
  double lever = 2 * driven->cam_radius * tan(driven->cam_degrees * M_PI / 180);
  CHECK(cam_force >= ride->cam_torque.low / lever - tolerance);
  CHECK(cam_force <= ride->cam_torque.high / lever + tolerance);
}

// Checks that the last reading's forces moved the sheave, and winds the cam up by that tick's torque.
static void check_shift(Ride *ride, const belt_drive_Reading *now) {
  const belt_drive_Variator *variator = &ride->parts.variator;
  double seconds = ride->setup.tick_seconds, turns = fabs(ride->last.engine_rpm) / 60 * seconds;
  double rollers = ride->last.roller_force, belt = ride->last.belt_force;
  double push = rollers - clamp(rollers, belt * (1 - variator->shift_friction), belt * (1 + variator->shift_friction));
  double moved = push == 0 ? 0 : push / (rollers + belt) * variator->shift_per_turn * turns;
  double hub_travel = ride->parts.belt.worn_narrowing * now->belt_wear;
  CHECK(fabs(travel(ride, now) - clamp(travel(ride, &ride->last) + moved, hub_travel, full_travel(ride))) <= 1e-8);

  double share = seconds / (0.05 + seconds);
  ride->cam_torque.low += share * (fmax(ride->belt_torque.low, 0) - ride->cam_torque.low);
  ride->cam_torque.high += share * (fmax(ride->belt_torque.high, 0) - ride->cam_torque.high);
}

static bool has_gained(double before, double after, double joules) { return fabs(after - before - joules) <= 1e-7; }

// Checks Newton's second law on the scooter, so that a lock can't snap its speed, and the energy.
static void check_motion(Ride *ride, const belt_drive_Controls *controls, const belt_drive_Reading *now) {
  const belt_drive_Vehicle *vehicle = &ride->parts.vehicle;
  double seconds = ride->setup.tick_seconds, angle = atan(controls->gradient);
  double force_per_torque = vehicle->final_ratio / vehicle->wheel_radius;
  double downhill = -vehicle->mass * GRAVITY * sin(angle);
  double tires = vehicle->rolling_resistance * vehicle->mass * GRAVITY * cos(angle);
  double air = ride->setup.air_density * vehicle->drag_area * square(ride->last.speed) / 2;
  double gears = vehicle->gear_loss * fabs(ride->last.clutch_torque) * force_per_torque;
  double resistance = tires + air + gears + controls->brake_force;
  double unspent = now->clutch_torque * force_per_torque + downhill -
                   moving_mass(vehicle) * (now->speed - ride->last.speed) / seconds;
  CHECK(now->mass == vehicle->mass);
  CHECK(is_friction(unspent, resistance, now->speed, 1e-4));
  CHECK(fabs(now->distance - ride->last.distance - now->speed * seconds) <= 1e-9);

  ride->supplied += now->engine_torque * now->engine_rpm * RPM * seconds;
  ride->spent += (resistance * fabs(now->speed) - downhill * now->speed) * seconds;

  // On a tick that slows the scooter, the frictions also act over their stopping distance from the
  // speed that it shed.
  double shed = fdim(fabs(ride->last.speed), fabs(now->speed));
  double stopping_meters = fmin(shed * seconds, moving_mass(vehicle) * square(shed) / resistance) / 2;
  double meters = fabs(now->speed) * seconds + stopping_meters;
  const belt_drive_Energy *before = &ride->last.energy, *after = &now->energy;
  CHECK(has_gained(before->gears, after->gears, gears * meters));
  CHECK(has_gained(before->tires, after->tires, tires * meters));
  CHECK(has_gained(before->air, after->air, air * meters));
  CHECK(has_gained(before->brakes, after->brakes, controls->brake_force * meters));
  CHECK(has_gained(before->climbing, after->climbing, -downhill * now->speed * seconds));
}

// Returns all that a reading says the engine's work went to.
static double accounted_for(const belt_drive_Reading *now) {
  const belt_drive_Energy *energy = &now->energy;
  return energy->engine_braking + energy->gears + energy->tires + energy->air + energy->brakes +
         now->belt_heat + now->clutch_heat + energy->climbing + energy->motion;
}

// Checks that only climbing and motion go down, and that standing still loses nothing to the road.
static void check_totals(const belt_drive_Reading *last, const belt_drive_Reading *now) {
  const belt_drive_Energy *before = &last->energy, *after = &now->energy;
  CHECK(isfinite(after->engine_work + accounted_for(now)));
  CHECK(after->engine_work >= before->engine_work && after->engine_braking >= before->engine_braking);
  double losses[] = {after->gears - before->gears, after->tires - before->tires, after->air - before->air,
                     after->brakes - before->brakes};
  bool stood_still = last->drum_rpm == 0 && now->drum_rpm == 0;
  for (size_t i = 0; i < COUNT(losses); i++) CHECK(stood_still ? losses[i] == 0 : losses[i] >= 0);
}

// Checks the totals that check_motion doesn't, and that they all balance.
static void check_account(const Ride *ride, const belt_drive_Reading *now) {
  const belt_drive_Energy *before = &ride->last.energy, *after = &now->energy;
  double work = now->engine_torque * now->engine_rpm * RPM * ride->setup.tick_seconds;
  CHECK(has_gained(before->engine_work, after->engine_work, fmax(work, 0)));
  CHECK(has_gained(before->engine_braking, after->engine_braking, fmax(-work, 0)));
  CHECK(has_gained(before->motion, after->motion,
                   kinetic_energy(&ride->parts, now) - kinetic_energy(&ride->parts, &ride->last)));
  CHECK(accounted_for(now) <= after->engine_work + 1e-6);
  check_totals(&ride->last, now);
}

// Checks that the heat that a part took in either warmed it or went to the air.
static void check_warming(const Ride *ride, belt_drive_Cooling cooling, double joules, double before, double after) {
  double shed = cooling.conductance * (after - ride->setup.air_celsius) * ride->setup.tick_seconds;
  CHECK(fabs(cooling.heat_capacity * (after - before) + shed - joules) <= 1e-6);
}

// Checks the heat that each friction makes, the temperatures, and the wear that follows from them.
static void check_heat(Ride *ride, const belt_drive_Reading *now) {
  const belt_drive_Belt *belt = &ride->parts.belt;
  const belt_drive_Reading *last = &ride->last;
  double radians_per_rpm = RPM * ride->setup.tick_seconds;

  // A belt that slips is pulling with all of its grip.
  double rubbing_rpm = fabs(now->belt_slip_rpm) + belt->drag * fabs(now->shoe_rpm);
  double belt_joules = belt_grip(ride, now) * rubbing_rpm * radians_per_rpm;
  CHECK(fabs(now->belt_heat - last->belt_heat - belt_joules) <= 1e-6);
  check_warming(ride, belt->cooling, belt_joules, last->belt_celsius, now->belt_celsius);

  double clutch_joules = now->clutch_torque * (now->shoe_rpm - now->drum_rpm) * radians_per_rpm;
  CHECK(fabs(now->clutch_heat - last->clutch_heat - clutch_joules) <= 1e-6);
  check_warming(ride, ride->parts.clutch.cooling, clutch_joules, last->clutch_celsius, now->clutch_celsius);

  // The belt wears by the last tick's heat. A tick's wear is tiny, so the tolerance is a share of it.
  double used = ride->last_belt_joules * pow(2, (last->belt_celsius - 80) / 15) / belt->life;
  CHECK(fabs(now->belt_wear - fmin(last->belt_wear + used, 1)) <= 1e-6 * fmin(used, 1) + 1e-15);
  ride->last_belt_joules = belt_joules;
}

static void check_realistic_tick(Ride *ride, const belt_drive_Controls *controls, const belt_drive_Tick *tick) {
  const belt_drive_Reading *now = &tick->reading;
  check_belt(ride, now);
  check_counts(&ride->last, tick);
  check_clutch(ride, now);
  check_shift(ride, now);
  check_forces(ride, now);
  check_shafts(ride, controls, now);
  check_motion(ride, controls, now);
  check_heat(ride, now);
  check_fuel(ride, controls->throttle, now);
  check_account(ride, now);
  ride->belt_slip_ticks += now->belt_slip_rpm != 0;
  ride->last = *now;
  CHECK(missing_energy(ride) >= -1e-6);
}

static void check_absurd_tick(Ride *ride, const belt_drive_Tick *tick) {
  const belt_drive_Reading *now = &tick->reading;
  check_belt(ride, now);
  check_counts(&ride->last, tick);
  CHECK(isfinite(now->distance + now->engine_rpm + now->engine_torque + now->roller_force +
                 now->belt_force + now->clutch_capacity + now->belt_celsius + now->clutch_celsius));
  CHECK(isfinite(now->seconds + now->speed + now->belt_slip_rpm + now->shoe_rpm + now->drum_rpm + now->clutch_torque));
  CHECK(now->mass == ride->parts.vehicle.mass);
  CHECK(isfinite(now->fuel_grams) && now->fuel_grams >= ride->last.fuel_grams);
  check_totals(&ride->last, now);
  ride->last = *now;
}

static void check_tick(Ride *ride, const belt_drive_Controls *controls, const belt_drive_Tick *tick) {
  if (ride->is_absurd) check_absurd_tick(ride, tick);
  else check_realistic_tick(ride, controls, tick);
}

static void check_choice(const belt_drive_Goal *goal, double speed, const belt_drive_Controls *chosen) {
  double kmh_over = (speed - goal->target_speed) * 3.6;
  bool must_brake = goal->target_speed == 0 || kmh_over > 2;
  if (must_brake) CHECK(chosen->throttle == 0 && chosen->brake_force == goal->max_brake_force);
  else if (kmh_over < -2) CHECK(chosen->throttle == 1);

  CHECK(0 <= chosen->throttle && chosen->throttle <= 1 && chosen->gradient == goal->gradient);
  CHECK(0 <= chosen->brake_force && chosen->brake_force <= goal->max_brake_force);
  CHECK(speed <= 0 || chosen->throttle == 0 || chosen->brake_force == 0);
}

#endif
