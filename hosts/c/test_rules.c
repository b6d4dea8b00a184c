// Rides many scooters through the built library, and checks the rules in NOTES.md on every tick.
// The checks use only the parts and the readings, with formulas of their own.
#include <math.h>
#include <stdio.h>
#include <stdlib.h>
#include <string.h>
#include <time.h>
#include "scooter.h"

static int ride_number;

#define CHECK(condition) \
  do { \
    if (!(condition)) { \
      fprintf(stderr, "%s:%d: ride %d: %s\n", __FILE__, __LINE__, ride_number, #condition); \
      exit(1); \
    } \
  } while (0)

static const double GRAVITY = 9.80665, RPM = M_PI / 30;
enum { MAX_POINTS = 8 };  // In any curve here.

// A torque that's known to lie between two values.
typedef struct { double low, high; } Torque;

typedef struct {
  belt_drive_Parts parts;
  belt_drive_Setup setup;
  belt_drive_Drive drive;
  belt_drive_Reading last;
  double supplied, spent;  // The energy books, in joules.
  double last_belt_joules;
  Torque belt_torque, cam_torque;
  double preload_radius;  // The driven pulley's, with a new belt in the lowest gear.
  int64_t belt_slip_ticks;
} Ride;

static double square(double x) { return x * x; }

static double clamp(double x, double low, double high) { return fmin(fmax(x, low), high); }

// Reads a curve by adding up how much of each piece's rise comes before x.
static double height(belt_drive_PointList curve, double x) {
  double y = curve.data[0].y;
  for (size_t i = 1; i < curve.size; i++) {
    belt_drive_Point left = curve.data[i - 1], right = curve.data[i];
    y += (right.y - left.y) * clamp((x - left.x) / (right.x - left.x), 0, 1);
  }

  return y;
}

// Tells whether friction of up to `most` accounts for the force or torque that didn't go into
// speeding something up. All of it opposes a thing that's moving, and any part can hold one still.
static bool is_friction(double unspent, double most, double speed, double tolerance) {
  if (speed == 0) return fabs(unspent) <= most + tolerance;
  return fabs(unspent - copysign(most, speed)) <= tolerance;
}

// Returns the scooter's mass with its wheels and gears, as the road feels it.
static double moving_mass(const belt_drive_Vehicle *vehicle) {
  return vehicle->mass + vehicle->inertia * square(vehicle->final_ratio / vehicle->wheel_radius);
}

static double kinetic_energy(const belt_drive_Parts *parts, const belt_drive_Reading *now) {
  return (parts->engine.inertia * square(now->engine_rpm * RPM) +
          parts->driven.inertia * square(now->shoe_rpm * RPM) +
          moving_mass(&parts->vehicle) * square(now->speed)) / 2;
}

// Returns the energy that was supplied and isn't in motion, height, heat or the road's losses.
static double missing_energy(const Ride *ride) {
  return ride->supplied - ride->spent - kinetic_energy(&ride->parts, &ride->last) -
         ride->last.belt_heat - ride->last.clutch_heat;
}

static double belt_path(double driver_radius, double driven_radius, double centers) {
  double angle = asin((driven_radius - driver_radius) / centers);
  return 2 * centers * cos(angle) + driver_radius * (M_PI - 2 * angle) + driven_radius * (M_PI + 2 * angle);
}

static double travel_per_radius(const Ride *ride) { return 2 * tan(ride->parts.belt.wedge_degrees * M_PI / 360); }

// Returns how far the variator's sheave must have closed, to put the belt where it is.
static double travel(const Ride *ride, const belt_drive_Reading *now) {
  return (now->driver_radius - ride->parts.variator.hub_radius) * travel_per_radius(ride) +
         ride->parts.belt.worn_narrowing * now->belt_wear;
}

static double full_travel(const Ride *ride) {
  return ride->parts.variator.ramp.data[ride->parts.variator.ramp.size - 1].x;
}

static void check_belt(const Ride *ride, const belt_drive_Reading *now) {
  double path = belt_path(now->driver_radius, now->driven_radius, ride->parts.centers);
  CHECK(now->driver_radius >= ride->parts.variator.hub_radius - 1e-9);
  CHECK(travel(ride, now) <= full_travel(ride) + 1e-9 * travel_per_radius(ride));
  CHECK(now->driver_radius > 0 && now->driven_radius > 0);
  CHECK(now->ratio == now->driven_radius / now->driver_radius);
  CHECK(fabs(path - now->belt_length) <= 1e-5);
  CHECK(fabs(ride->parts.belt.length + ride->parts.belt.worn_stretch * now->belt_wear - path) <= 1e-5);
  CHECK(ride->last.belt_wear <= now->belt_wear && now->belt_wear <= 1);
}

static void check_start(const Ride *ride) {
  const belt_drive_Reading *start = &ride->last;
  CHECK(start->ticks == 0 && start->clutch_state == belt_drive_ClutchState_open);
  CHECK(start->speed == 0 && start->distance == 0 && start->belt_slip_rpm == 0 && start->fuel_grams == 0);
  CHECK(fabs(start->engine_rpm / ride->parts.engine.idle_rpm - 1) <= 1e-12);
  CHECK(fabs(start->driver_radius - ride->parts.variator.hub_radius) <= 1e-9);
  CHECK(start->belt_wear == ride->setup.belt_wear && start->belt_heat == 0 && start->clutch_heat == 0);
  CHECK(start->belt_celsius == ride->setup.air_celsius && start->clutch_celsius == ride->setup.air_celsius);
  CHECK(memcmp(&start->energy, &(belt_drive_Energy){0}, sizeof start->energy) == 0);
  CHECK(start->mass == ride->parts.vehicle.mass);
  check_belt(ride, start);
}

static void check_counts(const belt_drive_Reading *last, const belt_drive_Tick *tick) {
  belt_drive_ClutchState state = tick->reading.clutch_state;
  belt_drive_TickCounts before = last->clutch_ticks, after = tick->reading.clutch_ticks;
  CHECK(tick->reading.ticks == last->ticks + 1);
  CHECK(after.open - before.open == (state == belt_drive_ClutchState_open));
  CHECK(after.slipping - before.slipping == (state == belt_drive_ClutchState_slipping));
  CHECK(after.locked - before.locked == (state == belt_drive_ClutchState_locked));
  CHECK(tick->change.is_some == (state != last->clutch_state));
  CHECK(!tick->change.is_some ||
        (tick->change.value.from == last->clutch_state && tick->change.value.to == state));
}

static double sliding_torque(const belt_drive_Clutch *clutch, const belt_drive_Reading *last) {
  double fling = clutch->shoe_mass * clutch->shoe_radius * square(last->shoe_rpm * RPM);
  return (double)clutch->shoe_count * fmax(fling - clutch->spring_force, 0) *
         height(clutch->lining, last->clutch_celsius) * clutch->drum_radius;
}

static void check_clutch(const Ride *ride, const belt_drive_Reading *now) {
  bool is_locked = now->clutch_state == belt_drive_ClutchState_locked;
  bool was_locked = ride->last.clutch_state == belt_drive_ClutchState_locked;
  double sliding = sliding_torque(&ride->parts.clutch, &ride->last);
  double holding = sliding * ride->parts.clutch.static_ratio;
  CHECK(fabs(now->clutch_capacity - holding) <= 1e-6);
  CHECK(fabs(now->clutch_torque) <= (is_locked && was_locked ? holding : sliding) + 1e-6);
  CHECK(!is_locked || (now->shoe_rpm == now->drum_rpm && now->clutch_heat == ride->last.clutch_heat));
  CHECK(now->clutch_state != belt_drive_ClutchState_open || sliding <= 1e-6);

  // Shoes that slide on the drum pull it toward their own speed, with all their sliding friction. On
  // a tick when one speed passes the other without locking, the two differ only by rounding.
  double slip = fabs(now->shoe_rpm - now->drum_rpm) < 1e-8 ? 0 : now->shoe_rpm - now->drum_rpm;
  CHECK(is_friction(now->clutch_torque, is_locked ? holding : sliding, slip, 1e-6));
}

static double engine_friction(const Ride *ride) {
  return ride->parts.engine.braking * fabs(ride->last.engine_rpm) / 1000;
}

// Returns how far the throttle is really open, by the engine's speed at the start of the tick.
static double opening(const Ride *ride, double throttle) {
  const belt_drive_Engine *engine = &ride->parts.engine;
  double rpm = ride->last.engine_rpm;
  double governor = clamp(20 * (1 - rpm / engine->idle_rpm), 0, 1);
  double limiter = clamp(50 * (1 - rpm / engine->limit_rpm), 0, 1);
  return fmin(fmax(throttle, governor), limiter);
}

// Returns the engine's torque before its own friction.
static double gross_torque(const Ride *ride, double throttle) {
  return opening(ride, throttle) * (height(ride->parts.engine.torque, ride->last.engine_rpm) + engine_friction(ride));
}

static void check_fuel(const Ride *ride, double throttle, const belt_drive_Reading *now) {
  double shut = height(ride->parts.engine.fuel_shut, ride->last.engine_rpm);
  double open = height(ride->parts.engine.fuel_open, ride->last.engine_rpm);
  double used = now->fuel_grams - ride->last.fuel_grams;
  CHECK(used >= 0);
  CHECK(fabs(used - (shut + opening(ride, throttle) * (open - shut)) * ride->setup.tick_seconds) <= 1e-12);
}

// Returns the angle that the belt wraps on the driver, over the one on the driven pulley.
static double wrap_ratio(const Ride *ride, const belt_drive_Reading *now) {
  double half_wrap = acos((now->driven_radius - now->driver_radius) / ride->parts.centers);
  return half_wrap / (M_PI - half_wrap);
}

// Returns the most torque that the belt can put on the driven pulley.
static double belt_grip(const Ride *ride, const belt_drive_Reading *now) {
  const belt_drive_Belt *belt = &ride->parts.belt;
  double squeeze = fmin(now->belt_force, now->belt_force / wrap_ratio(ride, now));
  return 2 * belt->friction * squeeze / cos(belt->wedge_degrees * M_PI / 360) * now->driven_radius;
}

static Torque overlap(Torque a, Torque b) { return (Torque){fmax(a.low, b.low), fmin(a.high, b.high)}; }

// Returns the torque that a friction of up to `most` takes from something that turns at `speed`.
static Torque friction_at(double most, double speed) {
  return (Torque){speed > 0 ? most : -most, speed < 0 ? -most : most};
}

// Checks the engine's torque, and Newton's second law on the engine and the shoes. A reading doesn't
// have the belt's torque, so this works it out from each of them, and from the belt's grip. All three
// have to agree, so neither a lock nor a shift can snap a speed.
static void check_shafts(Ride *ride, const belt_drive_Controls *controls, const belt_drive_Reading *now) {
  const belt_drive_Parts *parts = &ride->parts;
  double per_second = RPM / ride->setup.tick_seconds, grip = belt_grip(ride, now);
  double gross = gross_torque(ride, controls->throttle);
  CHECK(is_friction(gross - now->engine_torque, engine_friction(ride), now->engine_rpm, 1e-6));
  CHECK(fabs(now->engine_rpm / now->ratio - now->shoe_rpm - now->belt_slip_rpm) <= 1e-6);
  CHECK(fabs(now->drum_rpm * RPM * parts->vehicle.wheel_radius / parts->vehicle.final_ratio - now->speed) <= 1e-9);

  double spare = gross - parts->engine.inertia * (now->engine_rpm - ride->last.engine_rpm) * per_second;
  Torque braking = friction_at(engine_friction(ride), now->engine_rpm);
  Torque given = {(spare - braking.high) * now->ratio, (spare - braking.low) * now->ratio};

  double needed = now->clutch_torque + parts->driven.inertia * (now->shoe_rpm - ride->last.shoe_rpm) * per_second;
  Torque drag = friction_at(parts->belt.drag * grip, now->shoe_rpm);
  Torque taken = {needed + drag.low, needed + drag.high};

  ride->belt_torque = overlap(overlap(given, taken), friction_at(grip, now->belt_slip_rpm));
  CHECK(ride->belt_torque.low <= ride->belt_torque.high + 1e-6);
}

// Returns the driven radius that fits a new belt on the hub, by bisection.
static double preload_radius(const belt_drive_Parts *parts) {
  double hub = parts->variator.hub_radius, low = hub - parts->centers, high = hub + parts->centers;
  for (int i = 0; i < 60; i++) {
    double middle = (low + high) / 2;
    if (belt_path(hub, middle, parts->centers) < parts->belt.length) low = middle;
    else high = middle;
  }

  return low;
}

// Returns how much of the span from `left` to `right` is within `reach` of 0.
static double length_within(double left, double right, double reach) {
  return clamp(right, -reach, reach) - clamp(left, -reach, reach);
}

// Averages the slopes of the ramp's pieces, each by how much of the stretch around x is on it or on
// its mirror image past either end.
static double ramp_slope(const Ride *ride, double x) {
  belt_drive_PointList ramp = ride->parts.variator.ramp;
  double stretch = ride->parts.variator.ramp_smoothing, stop = full_travel(ride), slope = 0;
  for (size_t i = 1; i < ramp.size; i++) {
    belt_drive_Point left = ramp.data[i - 1], right = ramp.data[i];
    double length = length_within(left.x - x, right.x - x, stretch / 2) +
                    length_within(-right.x - x, -left.x - x, stretch / 2) +
                    length_within(2 * stop - right.x - x, 2 * stop - left.x - x, stretch / 2);
    slope += (right.y - left.y) / (right.x - left.x) * length / stretch;
  }

  return slope;
}

// Checks the rollers' force against the ramp, and the belt's against the spring and the cam.
static void check_forces(const Ride *ride, const belt_drive_Reading *now) {
  const belt_drive_Variator *variator = &ride->parts.variator;
  const belt_drive_DrivenPulley *driven = &ride->parts.driven;
  double at = travel(ride, now);
  double fling = (double)variator->roller_count * variator->roller_mass * square(now->engine_rpm * RPM) *
                 height(variator->ramp, at);
  CHECK(fabs(now->roller_force - fling * ramp_slope(ride, at)) <= 1e-5 * fling);

  // The library finds the preload's radius by a series, which can be 0.0015 mm out.
  double opening = (ride->preload_radius - now->driven_radius) * travel_per_radius(ride) -
                   ride->parts.belt.worn_narrowing * now->belt_wear;
  double tolerance = driven->spring_rate * 1.5e-6 * travel_per_radius(ride) + 1e-4;
  double cam_force = now->belt_force / wrap_ratio(ride, now) -
                     fmax(driven->spring_preload + driven->spring_rate * opening, 0);
  double lever = 2 * driven->cam_radius * tan(driven->cam_degrees * M_PI / 180);
  CHECK(cam_force >= ride->cam_torque.low / lever - tolerance);
  CHECK(cam_force <= ride->cam_torque.high / lever + tolerance);
}

// Checks that the last reading's forces moved the sheave, and winds the cam up by that tick's torque.
static void check_shift(Ride *ride, const belt_drive_Reading *now) {
  const belt_drive_Variator *variator = &ride->parts.variator;
  double seconds = ride->setup.tick_seconds, turns = fabs(ride->last.engine_rpm) / 60 * seconds;
  double rollers = ride->last.roller_force, belt = ride->last.belt_force;
  double push = rollers - clamp(rollers, belt * (1 - variator->shift_friction), belt * (1 + variator->shift_friction));
  double moved = push == 0 ? 0 : push / (rollers + belt) * variator->shift_per_turn * turns;
  double hub_travel = ride->parts.belt.worn_narrowing * now->belt_wear;
  CHECK(fabs(travel(ride, now) - clamp(travel(ride, &ride->last) + moved, hub_travel, full_travel(ride))) <= 1e-8);

  double share = seconds / (0.05 + seconds);
  ride->cam_torque.low += share * (fmax(ride->belt_torque.low, 0) - ride->cam_torque.low);
  ride->cam_torque.high += share * (fmax(ride->belt_torque.high, 0) - ride->cam_torque.high);
}

static bool has_gained(double before, double after, double joules) { return fabs(after - before - joules) <= 1e-7; }

// Checks Newton's second law on the scooter, so that a lock can't snap its speed, and the energy.
static void check_motion(Ride *ride, const belt_drive_Controls *controls, const belt_drive_Reading *now) {
  const belt_drive_Vehicle *vehicle = &ride->parts.vehicle;
  double seconds = ride->setup.tick_seconds, angle = atan(controls->gradient);
  double force_per_torque = vehicle->final_ratio / vehicle->wheel_radius;
  double downhill = -vehicle->mass * GRAVITY * sin(angle);
  double tires = vehicle->rolling_resistance * vehicle->mass * GRAVITY * cos(angle);
  double air = ride->setup.air_density * vehicle->drag_area * square(ride->last.speed) / 2;
  double gears = vehicle->gear_loss * fabs(ride->last.clutch_torque) * force_per_torque;
  double resistance = tires + air + gears + controls->brake_force;
  double unspent = now->clutch_torque * force_per_torque + downhill -
                   moving_mass(vehicle) * (now->speed - ride->last.speed) / seconds;
  CHECK(now->mass == vehicle->mass);
  CHECK(is_friction(unspent, resistance, now->speed, 1e-4));
  CHECK(fabs(now->distance - ride->last.distance - now->speed * seconds) <= 1e-9);

  ride->supplied += now->engine_torque * now->engine_rpm * RPM * seconds;
  ride->spent += (resistance * fabs(now->speed) - downhill * now->speed) * seconds;

  // On a tick that slows the scooter, the frictions also act over their stopping distance from the
  // speed that it shed.
  double shed = fdim(fabs(ride->last.speed), fabs(now->speed));
  double meters = fabs(now->speed) * seconds + fmin(shed * seconds, moving_mass(vehicle) * square(shed) / resistance) / 2;
  const belt_drive_Energy *before = &ride->last.energy, *after = &now->energy;
  CHECK(has_gained(before->gears, after->gears, gears * meters));
  CHECK(has_gained(before->tires, after->tires, tires * meters));
  CHECK(has_gained(before->air, after->air, air * meters));
  CHECK(has_gained(before->brakes, after->brakes, controls->brake_force * meters));
  CHECK(has_gained(before->climbing, after->climbing, -downhill * now->speed * seconds));
}

// Returns all that a reading says the engine's work went to.
static double accounted_for(const belt_drive_Reading *now) {
  const belt_drive_Energy *energy = &now->energy;
  return energy->engine_braking + energy->gears + energy->tires + energy->air + energy->brakes +
         now->belt_heat + now->clutch_heat + energy->climbing + energy->motion;
}

// Checks that only climbing and motion go down, and that standing still loses nothing to the road.
static void check_totals(const belt_drive_Reading *last, const belt_drive_Reading *now) {
  const belt_drive_Energy *before = &last->energy, *after = &now->energy;
  CHECK(isfinite(after->engine_work + accounted_for(now)));
  CHECK(after->engine_work >= before->engine_work && after->engine_braking >= before->engine_braking);
  double losses[] = {after->gears - before->gears, after->tires - before->tires, after->air - before->air,
                     after->brakes - before->brakes};
  bool stood_still = last->drum_rpm == 0 && now->drum_rpm == 0;
  for (size_t i = 0; i < COUNT(losses); i++) CHECK(stood_still ? losses[i] == 0 : losses[i] >= 0);
}

// Checks the totals that check_motion doesn't, and that they all balance.
static void check_account(const Ride *ride, const belt_drive_Reading *now) {
  const belt_drive_Energy *before = &ride->last.energy, *after = &now->energy;
  double work = now->engine_torque * now->engine_rpm * RPM * ride->setup.tick_seconds;
  CHECK(has_gained(before->engine_work, after->engine_work, fmax(work, 0)));
  CHECK(has_gained(before->engine_braking, after->engine_braking, fmax(-work, 0)));
  CHECK(has_gained(before->motion, after->motion,
                   kinetic_energy(&ride->parts, now) - kinetic_energy(&ride->parts, &ride->last)));
  CHECK(accounted_for(now) <= after->engine_work + 1e-6);
  check_totals(&ride->last, now);
}

// Checks that the heat that a part took in either warmed it or went to the air.
static void check_warming(const Ride *ride, belt_drive_Cooling cooling, double joules, double before, double after) {
  double shed = cooling.conductance * (after - ride->setup.air_celsius) * ride->setup.tick_seconds;
  CHECK(fabs(cooling.heat_capacity * (after - before) + shed - joules) <= 1e-6);
}

// Checks the heat that each friction makes, the temperatures, and the wear that follows from them.
static void check_heat(Ride *ride, const belt_drive_Reading *now) {
  const belt_drive_Belt *belt = &ride->parts.belt;
  const belt_drive_Reading *last = &ride->last;
  double radians_per_rpm = RPM * ride->setup.tick_seconds;

  // A belt that slips is pulling with all of its grip.
  double rubbing_rpm = fabs(now->belt_slip_rpm) + belt->drag * fabs(now->shoe_rpm);
  double belt_joules = belt_grip(ride, now) * rubbing_rpm * radians_per_rpm;
  CHECK(fabs(now->belt_heat - last->belt_heat - belt_joules) <= 1e-6);
  check_warming(ride, belt->cooling, belt_joules, last->belt_celsius, now->belt_celsius);

  double clutch_joules = now->clutch_torque * (now->shoe_rpm - now->drum_rpm) * radians_per_rpm;
  CHECK(fabs(now->clutch_heat - last->clutch_heat - clutch_joules) <= 1e-6);
  check_warming(ride, ride->parts.clutch.cooling, clutch_joules, last->clutch_celsius, now->clutch_celsius);

  // The belt wears by the last tick's heat. A tick's wear is tiny, so the tolerance is a share of it.
  double used = ride->last_belt_joules * pow(2, (last->belt_celsius - 80) / 15) / belt->life;
  CHECK(fabs(now->belt_wear - fmin(last->belt_wear + used, 1)) <= 1e-6 * fmin(used, 1) + 1e-15);
  ride->last_belt_joules = belt_joules;
}

static bool begin(Ride *ride, belt_drive_Parts parts, belt_drive_Setup setup) {
  belt_drive_DriveOrBadValue made = belt_drive_Drive_new(&parts, &setup);
  if (made.kind == belt_drive_DriveOrBadValue_failed) {
    belt_drive_drop_BadValue(&made.failed);
    return false;
  }

  *ride = (Ride){.parts = parts, .setup = setup, .drive = made.ok, .preload_radius = preload_radius(&parts)};
  ride->last = belt_drive_Drive_reading(&ride->drive);
  ride->supplied = kinetic_energy(&parts, &ride->last);
  check_start(ride);
  return true;
}

static void check_tick(Ride *ride, const belt_drive_Controls *controls, const belt_drive_Tick *tick) {
  const belt_drive_Reading *now = &tick->reading;
  check_belt(ride, now);
  check_counts(&ride->last, tick);
  check_clutch(ride, now);
  check_shift(ride, now);
  check_forces(ride, now);
  check_shafts(ride, controls, now);
  check_motion(ride, controls, now);
  check_heat(ride, now);
  check_fuel(ride, controls->throttle, now);
  check_account(ride, now);
  ride->belt_slip_ticks += now->belt_slip_rpm != 0;
  ride->last = *now;
  CHECK(missing_energy(ride) >= -1e-6);
}

// Holds the controls for some ticks, or until the belt is worn out.
static void hold(Ride *ride, belt_drive_Controls controls, long ticks) {
  for (long i = 0; i < ticks; i++) {
    belt_drive_TickOrStepError tick = belt_drive_Drive_step(&ride->drive, &controls);
    if (tick.kind == belt_drive_TickOrStepError_failed) {
      CHECK(tick.failed == belt_drive_StepError_belt_worn_out && ride->last.belt_wear == 1);
      return;
    }

    check_tick(ride, &controls, &tick.ok);
  }
}

static void check_choice(const belt_drive_Goal *goal, double speed, const belt_drive_Controls *chosen) {
  double kmh_over = (speed - goal->target_speed) * 3.6;
  if (goal->target_speed == 0 || kmh_over > 2) CHECK(chosen->throttle == 0 && chosen->brake_force == goal->max_brake_force);
  else if (kmh_over < -2) CHECK(chosen->throttle == 1);

  CHECK(0 <= chosen->throttle && chosen->throttle <= 1 && chosen->gradient == goal->gradient);
  CHECK(0 <= chosen->brake_force && chosen->brake_force <= goal->max_brake_force);
  CHECK(speed <= 0 || chosen->throttle == 0 || chosen->brake_force == 0);
}

// Has the rider follow a goal for some ticks, or until the belt is worn out. Returns the most that
// the scooter fell behind its farthest point.
static double follow(Ride *ride, belt_drive_Goal goal, long ticks) {
  double farthest = ride->last.distance, rollback = 0;
  for (long i = 0; i < ticks && ride->last.belt_wear < 1; i++) {
    belt_drive_RiderTickOrStepError ridden = belt_drive_Drive_follow(&ride->drive, &goal);
    CHECK(ridden.kind == belt_drive_RiderTickOrStepError_ok);
    check_choice(&goal, ride->last.speed, &ridden.ok.controls);
    check_tick(ride, &ridden.ok.controls, &ridden.ok.tick);
    farthest = fmax(farthest, ride->last.distance);
    rollback = fmax(rollback, farthest - ride->last.distance);
  }

  return rollback;
}

// Changes the mass, for the library and for the checks. A moving load supplies its own energy.
static void set_mass(Ride *ride, double mass) {
  CHECK(belt_drive_Drive_set_mass(&ride->drive, mass).kind == belt_drive_NothingOrStepError_ok);
  CHECK(belt_drive_Drive_reading(&ride->drive).mass == mass);
  ride->supplied += (mass - ride->parts.vehicle.mass) * square(ride->last.speed) / 2;
  ride->parts.vehicle.mass = mass;
}

static uint64_t seed = 1;

static double uniform(double low, double high) {
  seed = seed * 6364136223846793005u + 1442695040888963407u;
  return low + (high - low) * (double)(seed >> 11) * 0x1p-53;
}

static belt_drive_Controls random_controls(void) {
  belt_drive_Controls controls;
  controls.throttle = clamp(uniform(-0.5, 1.5), 0, 1);
  controls.brake_force = fmax(uniform(-4000, 1500), 0);
  controls.gradient = uniform(-0.3, 0.3);
  return controls;
}

#define POSITIVE 1e-9, 1e12
#define NOT_NEGATIVE 0, 1e12
#define SHARE 0, 1
#define ACUTE 1, 89

// Every double in the parts, apart from the curves, with its range if the other parts are stock.
#define NUMBER(field, ...) {#field, offsetof(belt_drive_Parts, field), __VA_ARGS__}
static const struct { const char *name; size_t offset; double low, high; } numbers[] = {
    NUMBER(centers, 0.01, 2),
    NUMBER(belt.length, POSITIVE),
    NUMBER(engine.braking, NOT_NEGATIVE),
    NUMBER(engine.idle_rpm, POSITIVE),
    NUMBER(engine.limit_rpm, 1700, 1e12),
    NUMBER(engine.inertia, POSITIVE),
    NUMBER(variator.roller_mass, POSITIVE),
    NUMBER(variator.hub_radius, POSITIVE),
    NUMBER(variator.shift_per_turn, POSITIVE),
    NUMBER(variator.shift_friction, SHARE),
    NUMBER(variator.ramp_smoothing, 1e-9, 0.0126),
    NUMBER(belt.wedge_degrees, ACUTE),
    NUMBER(belt.friction, POSITIVE),
    NUMBER(belt.drag, SHARE),
    NUMBER(belt.life, POSITIVE),
    NUMBER(belt.worn_stretch, NOT_NEGATIVE),
    NUMBER(belt.worn_narrowing, NOT_NEGATIVE),
    NUMBER(belt.cooling.heat_capacity, POSITIVE),
    NUMBER(belt.cooling.conductance, NOT_NEGATIVE),
    NUMBER(driven.spring_preload, POSITIVE),
    NUMBER(driven.spring_rate, NOT_NEGATIVE),
    NUMBER(driven.cam_radius, POSITIVE),
    NUMBER(driven.cam_degrees, ACUTE),
    NUMBER(driven.inertia, POSITIVE),
    NUMBER(clutch.shoe_mass, POSITIVE),
    NUMBER(clutch.shoe_radius, 1e-9, 0.0625),
    NUMBER(clutch.spring_force, NOT_NEGATIVE),
    NUMBER(clutch.drum_radius, POSITIVE),
    NUMBER(clutch.static_ratio, 1, 1e12),
    NUMBER(clutch.cooling.heat_capacity, POSITIVE),
    NUMBER(clutch.cooling.conductance, NOT_NEGATIVE),
    NUMBER(vehicle.mass, POSITIVE),
    NUMBER(vehicle.wheel_radius, POSITIVE),
    NUMBER(vehicle.final_ratio, POSITIVE),
    NUMBER(vehicle.gear_loss, SHARE),
    NUMBER(vehicle.inertia, NOT_NEGATIVE),
    NUMBER(vehicle.rolling_resistance, NOT_NEGATIVE),
    NUMBER(vehicle.drag_area, NOT_NEGATIVE),
};

static double *number(belt_drive_Parts *parts, size_t i) { return (double *)((char *)parts + numbers[i].offset); }

// How far a random scooter is from stock: about one in `rarity` of its numbers is multiplied by up to
// `factor`, or divided by it.
typedef struct { double factor, rarity; } Spread;

static double vary(double value, Spread spread) {
  return uniform(0, spread.rarity) < 1 ? value * pow(spread.factor, uniform(-1, 1)) : value;
}

// Fills `points` with `fewest` or more, unevenly spaced over about `width`, with heights near `first`'s.
static belt_drive_PointList random_curve(belt_drive_Point *points, int fewest, belt_drive_Point first,
                                         double width, Spread spread) {
  size_t size = (size_t)uniform(fewest, MAX_POINTS + 1);
  for (size_t i = 0; i < size; i++) {
    points[i].x = i == 0 ? first.x : points[i - 1].x + vary(width / (double)(size - 1), spread);
    points[i].y = uniform(0, 10) < 1 ? 0 : vary(first.y, spread);
  }

  return (belt_drive_PointList){.data = points, .size = size};
}

// The parts' curves last until the next call.
static belt_drive_Parts random_parts(Spread spread) {
  static belt_drive_Point torque[MAX_POINTS], lining[MAX_POINTS], ramp[MAX_POINTS];
  static belt_drive_Point fuel_open[MAX_POINTS], fuel_shut[MAX_POINTS];
  belt_drive_Parts parts = stock_parts();

  // The centers and the belt's length, which come first, have to stay close for the belt to fit.
  for (size_t i = 2; i < COUNT(numbers); i++) *number(&parts, i) = vary(*number(&parts, i), spread);
  parts.centers *= uniform(0.9, 1.1);

  parts.variator.roller_count = (int64_t)ceil(vary(6, spread));
  parts.clutch.shoe_count = (int64_t)ceil(vary(3, spread));
  parts.engine.torque = random_curve(torque, 1, (belt_drive_Point){uniform(-1000, 4000), 8}, 7000, spread);
  parts.clutch.lining = random_curve(lining, 1, (belt_drive_Point){uniform(-50, 150), 0.4}, 200, spread);

  // A ramp never falls, so these heights are its rises. Some of its pieces are flat.
  parts.variator.ramp = random_curve(ramp, 2, (belt_drive_Point){0, 0.011}, 0.01, spread);
  ramp[0].y = vary(0.028, spread);
  for (size_t i = 1; i < parts.variator.ramp.size; i++) {
    ramp[i].y = ramp[i - 1].y + ramp[i].y / (double)(parts.variator.ramp.size - 1);
  }

  // A longer smoothing would only get the scooter refused.
  parts.variator.ramp_smoothing = fmin(parts.variator.ramp_smoothing, ramp[parts.variator.ramp.size - 1].x);

  // Fuel changes no ride, so it doesn't change which scooters and controls are drawn next, either.
  uint64_t next_seed = seed;
  parts.engine.fuel_open = random_curve(fuel_open, 1, (belt_drive_Point){uniform(-1000, 4000), 0.4}, 7000, spread);
  parts.engine.fuel_shut = random_curve(fuel_shut, 1, (belt_drive_Point){uniform(-1000, 4000), 0.06}, 7000, spread);
  seed = next_seed;
  return parts;
}

static belt_drive_Setup random_setup(Spread spread) {
  belt_drive_Setup setup;
  setup.tick_seconds = uniform(0.0005, 0.01);
  setup.air_celsius = uniform(-40, 20) + vary(35, spread);
  setup.air_density = vary(1.15, spread);
  setup.belt_wear = uniform(0, 1);
  return setup;
}

static void test_an_hour_in_town(void) {
  Ride ride;
  CHECK(begin(&ride, stock_parts(), warm_day()));
  for (int block = 0; block < 60; block++) {
    hold(&ride, (belt_drive_Controls){.throttle = 1}, 10000);
    hold(&ride, (belt_drive_Controls){.throttle = 0.6, .gradient = block % 2 ? 0.05 : -0.05}, 30000);
    hold(&ride, (belt_drive_Controls){.brake_force = 500}, 20000);
  }

  // Energy isn't lost track of, either.
  CHECK(ride.last.ticks == 3600000 && ride.last.distance > 30000);
  CHECK(missing_energy(&ride) < 0.001 * ride.supplied);
  belt_drive_drop_Drive(&ride.drive);
}

static void test_random_scooters(void) {
  const Spread spread = {.factor = 3, .rarity = 2};
  int64_t built = 0, worn_out = 0, locked = 0, belt_slipped = 0;
  for (ride_number = 1; ride_number <= 1000; ride_number++) {
    belt_drive_Parts parts = random_parts(spread);
    if (ride_number % 4 == 0) parts.belt.life = 5000;
    if (ride_number % 5 == 0) parts.belt.friction /= 4;  // Few belts would slip otherwise.

    Ride ride;
    if (!begin(&ride, parts, random_setup(spread))) continue;
    for (int turn = 0; turn < 30; turn++) {
      belt_drive_Controls controls = random_controls();
      hold(&ride, controls, (long)uniform(1, 1000));
    }

    built++;
    worn_out += ride.last.belt_wear == 1;
    belt_slipped += ride.belt_slip_ticks > 100;
    locked += ride.last.clutch_ticks.locked > 0;
    belt_drive_drop_Drive(&ride.drive);
  }

  CHECK(built > 300 && worn_out > 50 && locked > 200 && belt_slipped > 50);
}

static void test_random_goals_between_ordinary_ticks(void) {
  const Spread spread = {.factor = 3, .rarity = 2};
  int built = 0;
  for (ride_number = 1; ride_number <= 400; ride_number++) {
    belt_drive_Parts parts = random_parts(spread);
    Ride ride;
    if (!begin(&ride, parts, random_setup(spread))) continue;
    for (int turn = 0; turn < 30; turn++) {
      belt_drive_Controls controls = random_controls();
      if (turn % 5 == 4) hold(&ride, controls, (long)uniform(1, 100));

      // Half of the targets are near enough to leave the rider a choice.
      double target = fmax(turn % 2 ? ride.last.speed + uniform(-0.6, 0.6) : uniform(-5, 25), 0);
      belt_drive_Goal goal = {target, fmax(uniform(-500, 2000), 0), controls.gradient};
      follow(&ride, goal, (long)uniform(1, 1000));
    }

    built++;
    belt_drive_drop_Drive(&ride.drive);
  }

  CHECK(built > 100);
}

// Most of these changes come while the scooter is moving, and some just a tick apart.
static void test_random_masses_between_ticks(void) {
  const Spread spread = {.factor = 3, .rarity = 2};
  int moving = 0, standing = 0, locked = 0;
  for (ride_number = 1; ride_number <= 400; ride_number++) {
    belt_drive_Parts parts = random_parts(spread);
    Ride ride;
    if (!begin(&ride, parts, random_setup(spread))) continue;
    for (int turn = 0; turn < 40; turn++) {
      moving += ride.last.speed != 0;
      standing += ride.last.speed == 0;
      locked += ride.last.clutch_state == belt_drive_ClutchState_locked;
      set_mass(&ride, parts.vehicle.mass * pow(5, uniform(-1, 1)));

      belt_drive_Controls controls = random_controls();
      long ticks = turn % 5 == 4 ? 1 : (long)uniform(1, 1000);
      double target = fmax(turn % 2 ? ride.last.speed + uniform(-0.6, 0.6) : uniform(-5, 25), 0);
      if (turn % 3 == 2) hold(&ride, controls, ticks);
      else follow(&ride, (belt_drive_Goal){target, fmax(uniform(-500, 2000), 0), controls.gradient}, ticks);
    }

    belt_drive_drop_Drive(&ride.drive);
  }

  CHECK(moving > 3000 && standing > 500 && locked > 1000);
}

// A few of these clutches chatter, which could walk a scooter down the hill a tick at a time.
static void test_random_scooters_hold_a_hill(void) {
  const Spread spread = {.factor = 3, .rarity = 2};
  int climbing = 0, standing = 0;
  for (ride_number = 1; ride_number <= 3000; ride_number++) {
    belt_drive_Parts parts = random_parts(spread);
    if (ride_number % 5 == 0) parts.belt.friction /= 4;
    belt_drive_Setup setup = random_setup(spread);
    setup.tick_seconds = 0.01;

    Ride ride;
    if (!begin(&ride, parts, setup)) continue;
    double gradient = uniform(0, 0.6), hill = parts.vehicle.mass * GRAVITY * sin(atan(gradient));
    belt_drive_Goal goal = {.target_speed = uniform(0, ride_number % 3 ? 8 : 0.6)};
    goal.max_brake_force = hill * fmax(uniform(0, 3), 1);
    if (ride_number % 2) follow(&ride, goal, (long)uniform(0, 500));

    goal.gradient = gradient;
    CHECK(follow(&ride, goal, 3000) <= 0.01);
    climbing += ride.last.speed > 0;
    standing += ride.last.speed == 0;
    belt_drive_drop_Drive(&ride.drive);
  }

  CHECK(climbing > 300 && standing > 300);
}

// The load changes every two seconds, whether the scooter is standing or climbing. The allowed brake
// matches the hill's pull on the heaviest one.
static void test_random_scooters_hold_a_hill_as_the_load_changes(void) {
  const Spread spread = {.factor = 3, .rarity = 2};
  int stopped = 0, started = 0;
  for (ride_number = 1; ride_number <= 1500; ride_number++) {
    belt_drive_Parts parts = random_parts(spread);
    belt_drive_Setup setup = random_setup(spread);
    setup.tick_seconds = 0.01;

    Ride ride;
    if (!begin(&ride, parts, setup)) continue;
    double gradient = uniform(0, 0.6), heaviest = 2 * parts.vehicle.mass;
    belt_drive_Goal goal = {uniform(0, ride_number % 3 ? 8 : 0.6), heaviest * GRAVITY * sin(atan(gradient)), gradient};
    double farthest = 0;
    for (int turn = 0; turn < 15; turn++) {
      set_mass(&ride, heaviest * fmin(uniform(0.2, 1.3), 1));
      bool was_climbing = ride.last.speed > 0;
      for (int i = 0; i < 200; i++) {
        follow(&ride, goal, 1);
        farthest = fmax(farthest, ride.last.distance);
        CHECK(farthest - ride.last.distance <= 0.01);
      }

      stopped += was_climbing && ride.last.speed == 0;
      started += !was_climbing && ride.last.speed > 0;
    }

    belt_drive_drop_Drive(&ride.drive);
  }

  CHECK(stopped > 300 && started > 300);
}

static void check_absurd_tick(Ride *ride, const belt_drive_Tick *tick) {
  const belt_drive_Reading *now = &tick->reading;
  check_belt(ride, now);
  check_counts(&ride->last, tick);
  CHECK(isfinite(now->distance + now->engine_rpm + now->engine_torque + now->roller_force +
                 now->belt_force + now->clutch_capacity + now->belt_celsius + now->clutch_celsius));
  CHECK(isfinite(now->seconds + now->speed + now->belt_slip_rpm + now->shoe_rpm + now->drum_rpm + now->clutch_torque));
  CHECK(now->mass == ride->parts.vehicle.mass);
  CHECK(isfinite(now->fuel_grams) && now->fuel_grams >= ride->last.fuel_grams);
  check_totals(&ride->last, now);
  ride->last = *now;
}

// Parts that are wrong by many powers of ten have to be refused, or give numbers. Rounding is then
// too coarse for the checks of forces and energy. Returns whether the parts were accepted.
static bool ride_absurdly(belt_drive_Parts parts, belt_drive_Setup setup, belt_drive_Controls (*next_controls)(void)) {
  Ride ride;
  if (!begin(&ride, parts, setup)) return false;
  belt_drive_Controls controls = {.throttle = 1};
  for (int i = 1; i <= 2000 && ride.last.belt_wear < 1; i++) {
    if (i % 500 == 0) controls = next_controls();
    belt_drive_TickOrStepError tick = belt_drive_Drive_step(&ride.drive, &controls);
    CHECK(tick.kind == belt_drive_TickOrStepError_ok);
    check_absurd_tick(&ride, &tick.ok);
  }

  belt_drive_Goal goal = {clamp(ride.last.speed + 0.3, 0.3, 1e12), controls.brake_force, controls.gradient};
  for (int i = 0; i < 300 && ride.last.belt_wear < 1; i++) {
    belt_drive_RiderTickOrStepError ridden = belt_drive_Drive_follow(&ride.drive, &goal);
    CHECK(ridden.kind == belt_drive_RiderTickOrStepError_ok);
    check_choice(&goal, ride.last.speed, &ridden.ok.controls);
    check_absurd_tick(&ride, &ridden.ok.tick);
  }

  // The mass then jumps between the ends of its range, at whatever speed the scooter has.
  for (int i = 0; i < 200 && ride.last.belt_wear < 1; i++) {
    if (i % 50 == 0) set_mass(&ride, (i / 50 + ride_number) % 2 ? 1e-9 : 1e12);
    belt_drive_RiderTickOrStepError ridden = belt_drive_Drive_follow(&ride.drive, &goal);
    CHECK(ridden.kind == belt_drive_RiderTickOrStepError_ok);
    check_choice(&goal, ride.last.speed, &ridden.ok.controls);
    check_absurd_tick(&ride, &ridden.ok.tick);
  }

  belt_drive_drop_Drive(&ride.drive);
  return true;
}

static void test_absurd_scooters(void) {
  const Spread spread = {.factor = 1e12, .rarity = 6};
  int built = 0;
  for (ride_number = 1; ride_number <= 60000; ride_number++) {
    belt_drive_Parts parts = random_parts(spread);
    built += ride_absurdly(parts, random_setup(spread), random_controls);
  }

  CHECK(built > 3000);
}

static double extreme(void) {
  static const double values[] = {0, 1e-9, 1, 89, 1e12};
  return values[(int)uniform(0, COUNT(values))];
}

static belt_drive_Controls extreme_controls(void) {
  belt_drive_Controls controls;
  controls.throttle = fmin(extreme(), 1);
  controls.brake_force = extreme();
  controls.gradient = copysign(extreme(), uniform(-1, 1));
  return controls;
}

static bool is_accepted(const belt_drive_Parts *parts, const belt_drive_Setup *setup) {
  belt_drive_DriveOrBadValue made = belt_drive_Drive_new(parts, setup);
  bool is_ok = made.kind == belt_drive_DriveOrBadValue_ok;
  if (is_ok) belt_drive_drop_Drive(&made.ok);
  else belt_drive_drop_BadValue(&made.failed);
  return is_ok;
}

// Sets one number after another to an end of its range, and keeps each change that's accepted. That
// reaches corners where nearly all of the numbers are extreme at once.
static void test_scooters_at_the_limits(void) {
  for (ride_number = 1; ride_number <= 3000; ride_number++) {
    belt_drive_Parts parts = random_parts((Spread){.factor = 1.1, .rarity = 1});
    belt_drive_Setup setup = warm_day();
    if (ride_number % 2) parts.variator.roller_count = parts.clutch.shoe_count = 1000000000000;

    double *all[COUNT(numbers) + 4 + 10 * MAX_POINTS] = {&setup.tick_seconds, &setup.air_celsius,
                                                         &setup.air_density, &setup.belt_wear};
    size_t size = 4;
    for (size_t i = 0; i < COUNT(numbers); i++) all[size++] = number(&parts, i);
    belt_drive_PointList curves[] = {parts.engine.torque, parts.clutch.lining, parts.variator.ramp,
                                     parts.engine.fuel_open, parts.engine.fuel_shut};
    for (size_t k = 0; k < COUNT(curves); k++) {
      for (size_t i = 0; i < curves[k].size; i++) {
        all[size++] = &curves[k].data[i].x;
        all[size++] = &curves[k].data[i].y;
      }
    }

    for (int changes = (int)uniform(1, 300); changes > 0; changes--) {
      double *value = all[(size_t)uniform(0, (double)size)], before = *value;
      *value = extreme();
      if (!is_accepted(&parts, &setup)) *value = before;
    }

    CHECK(ride_absurdly(parts, setup, extreme_controls));
  }
}

static void check_refused(belt_drive_Parts parts, belt_drive_Setup setup, const char *name) {
  belt_drive_DriveOrBadValue made = belt_drive_Drive_new(&parts, &setup);
  CHECK(made.kind == belt_drive_DriveOrBadValue_failed);
  CHECK(made.failed.field.size == strlen(name) && memcmp(made.failed.field.data, name, strlen(name)) == 0);
  belt_drive_drop_BadValue(&made.failed);
}

#define CHECK_REFUSED(path, value, name) \
  do { \
    belt_drive_Parts parts = stock_parts(); \
    belt_drive_Setup setup = warm_day(); \
    path = value; \
    check_refused(parts, setup, name); \
  } while (0)

static void test_a_bad_part_is_named(void) {
  const double bad[] = {NAN, INFINITY, -1000};
  for (size_t k = 0; k < COUNT(bad); k++) {
    for (size_t i = 0; i < COUNT(numbers); i++) CHECK_REFUSED(*number(&parts, i), bad[k], numbers[i].name);
    CHECK_REFUSED(setup.tick_seconds, bad[k], "setup.tick_seconds");
    CHECK_REFUSED(setup.air_celsius, bad[k], "setup.air_celsius");
    CHECK_REFUSED(setup.air_density, bad[k], "setup.air_density");
    CHECK_REFUSED(setup.belt_wear, bad[k], "setup.belt_wear");
  }

  CHECK_REFUSED(parts.variator.roller_count, 0, "variator.roller_count");
  CHECK_REFUSED(parts.clutch.shoe_count, INT64_MIN, "clutch.shoe_count");
  CHECK_REFUSED(parts.engine.torque, (belt_drive_PointList){0}, "engine.torque");
  CHECK_REFUSED(parts.variator.ramp, (belt_drive_PointList){0}, "variator.ramp");
  CHECK_REFUSED(parts.clutch.lining, (belt_drive_PointList){0}, "clutch.lining");
}

static bool begins_with(belt_drive_Text text, const char *start) {
  return text.size >= strlen(start) && memcmp(text.data, start, strlen(start)) == 0;
}

// `value` is in `parts` or `setup`. At an end of its range, it may still not suit some other part.
static void check_range(belt_drive_Parts *parts, belt_drive_Setup *setup, double *value, const char *name,
                        double low, double high) {
  double stock = *value;
  for (int is_high = 0; is_high <= 1; is_high++) {
    *value = is_high ? high : low;
    belt_drive_DriveOrBadValue made = belt_drive_Drive_new(parts, setup);
    if (made.kind == belt_drive_DriveOrBadValue_ok) {
      belt_drive_drop_Drive(&made.ok);
    } else {
      CHECK(!(begins_with(made.failed.field, name) && begins_with(made.failed.reason, "must be from")));
      belt_drive_drop_BadValue(&made.failed);
    }

    *value = nextafter(*value, is_high ? INFINITY : -INFINITY);
    check_refused(*parts, *setup, name);
  }

  *value = stock;
}

static void test_each_range_ends_where_it_should(void) {
  belt_drive_Parts parts = stock_parts();
  belt_drive_Setup setup = warm_day();
  for (size_t i = 0; i < COUNT(numbers); i++) {
    check_range(&parts, &setup, number(&parts, i), numbers[i].name, numbers[i].low, numbers[i].high);
  }

  check_range(&parts, &setup, &setup.tick_seconds, "setup.tick_seconds", 1e-9, 0.01);
  check_range(&parts, &setup, &setup.air_celsius, "setup.air_celsius", -273.15, 1e12);
  check_range(&parts, &setup, &setup.air_density, "setup.air_density", NOT_NEGATIVE);
  check_range(&parts, &setup, &setup.belt_wear, "setup.belt_wear", SHARE);
  CHECK_REFUSED(parts.clutch.shoe_count, 0, "clutch.shoe_count");
}

static void test_a_new_mass_can_be_at_either_end_of_its_range(void) {
  for (int is_high = 0; is_high <= 1; is_high++) {
    Ride ride;
    CHECK(begin(&ride, stock_parts(), warm_day()));
    double mass = is_high ? 1e12 : 1e-9;
    belt_drive_NothingOrStepError past = belt_drive_Drive_set_mass(&ride.drive, nextafter(mass, is_high ? INFINITY : 0));
    CHECK(past.kind == belt_drive_NothingOrStepError_failed && past.failed == belt_drive_StepError_bad_mass);

    set_mass(&ride, mass);
    for (int i = 0; i < 1000; i++) {
      belt_drive_TickOrStepError tick = belt_drive_Drive_step(&ride.drive, &(belt_drive_Controls){.throttle = 1});
      CHECK(tick.kind == belt_drive_TickOrStepError_ok);
      check_absurd_tick(&ride, &tick.ok);
    }

    belt_drive_drop_Drive(&ride.drive);
  }
}

static void test_the_curves_are_copied(void) {
  belt_drive_Point torque[] = {{0, 8}}, original[] = {{0, 8}};
  belt_drive_Parts parts = stock_parts();
  parts.engine.torque = CURVE(torque);
  Ride ride;
  CHECK(begin(&ride, parts, warm_day()));
  torque[0].y = 0;
  ride.parts.engine.torque = CURVE(original);  // For the checks to read.
  hold(&ride, (belt_drive_Controls){.throttle = 1}, 1000);
  CHECK(fabs(ride.last.engine_torque - 8) < 1e-9);
  belt_drive_drop_Drive(&ride.drive);
}

// A measuring machine lists the stock ramp with 10,000 points, which include its corners.
static void test_a_long_ramp_rides_the_same_without_a_wait(void) {
  static belt_drive_Point points[10000];
  belt_drive_Parts stock = stock_parts(), measured = stock;
  for (size_t i = 0; i < COUNT(points); i++) {
    double x = 0.0126 * ((double)i / (COUNT(points) - 1));
    points[i] = (belt_drive_Point){x, height(stock.variator.ramp, x)};
  }

  measured.variator.ramp = CURVE(points);
  clock_t start = clock();
  Ride sparse, dense;
  CHECK(begin(&sparse, stock, warm_day()) && begin(&dense, measured, warm_day()));
  belt_drive_Controls flat_out = {.throttle = 1};
  for (int i = 0; i < 200000; i++) {
    belt_drive_TickOrStepError a = belt_drive_Drive_step(&sparse.drive, &flat_out);
    belt_drive_TickOrStepError b = belt_drive_Drive_step(&dense.drive, &flat_out);
    CHECK(a.kind == belt_drive_TickOrStepError_ok && b.kind == belt_drive_TickOrStepError_ok);
    CHECK(fabs(a.ok.reading.engine_rpm - b.ok.reading.engine_rpm) <= 1e-6);
  }

  // This takes about 0.2 s of processor time. Visiting each point on each tick would take seconds.
  CHECK(clock() - start < 2 * CLOCKS_PER_SEC);
  belt_drive_drop_Drive(&sparse.drive);
  belt_drive_drop_Drive(&dense.drive);
}

int main(void) {
  test_a_bad_part_is_named();
  test_each_range_ends_where_it_should();
  test_a_new_mass_can_be_at_either_end_of_its_range();
  test_the_curves_are_copied();
  test_a_long_ramp_rides_the_same_without_a_wait();
  test_an_hour_in_town();
  test_random_scooters();
  test_absurd_scooters();
  test_scooters_at_the_limits();
  test_random_goals_between_ordinary_ticks();
  test_random_scooters_hold_a_hill();
  test_random_masses_between_ticks();
  test_random_scooters_hold_a_hill_as_the_load_changes();
  puts("The rules held on every tick.");
}
