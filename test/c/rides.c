// Rides many scooters, and checks the rules in NOTES.md on every tick.
//
// A random test ends by counting the kinds of ride that it met, so that it can't pass by meeting none.
// Each rides enough scooters to reach those counts with other seeds too.
#include "drawing.h"
#include "riding.h"

static void test_an_hour_in_town(void) {
  Ride ride;
  CHECK(begin(&ride, stock_parts(), warm_day()));
  for (int block = 0; block < 60; block++) {
    hold(&ride, (belt_drive_Controls){.throttle = 1}, 10000);
    hold(&ride, (belt_drive_Controls){.throttle = 0.6, .gradient = block % 2 ? 0.05 : -0.05}, 30000);
    hold(&ride, (belt_drive_Controls){.brake_force = 500}, 20000);
  }

  // Energy isn't lost track of, either.
  CHECK(ride.last.ticks == 3600000 && ride.last.distance > 30000);
  CHECK(missing_energy(&ride) < 0.001 * ride.supplied);
  belt_drive_drop_Drive(&ride.drive);
}

static void test_random_scooters(Dice *dice) {
  const Spread spread = {.factor = 3, .rarity = 2};
  int64_t built = 0, worn_out = 0, locked = 0, belt_slipped = 0;
  for (ride_number = 1; ride_number <= 1600; ride_number++) {
    belt_drive_Parts parts = random_parts(dice, spread);
    if (ride_number % 4 == 0) parts.belt.life = 5000;
    if (ride_number % 5 == 0) parts.belt.friction /= 4;  // Few belts would slip otherwise.

    Ride ride;
    if (!begin(&ride, parts, random_setup(dice, spread))) continue;
    for (int turn = 0; turn < 30; turn++) {
      belt_drive_Controls controls = random_controls(dice);
      hold(&ride, controls, (long)uniform(dice, 1, 1000));
    }

    built++;
    worn_out += ride.last.belt_wear == 1;
    belt_slipped += ride.belt_slip_ticks > 100;
    locked += ride.last.clutch_ticks.locked > 0;
    belt_drive_drop_Drive(&ride.drive);
  }

  CHECK(built > 300 && worn_out > 50 && locked > 200 && belt_slipped > 50);
}

static void test_random_goals_between_ordinary_ticks(Dice *dice) {
  const Spread spread = {.factor = 3, .rarity = 2};
  int built = 0;
  for (ride_number = 1; ride_number <= 400; ride_number++) {
    belt_drive_Parts parts = random_parts(dice, spread);
    Ride ride;
    if (!begin(&ride, parts, random_setup(dice, spread))) continue;
    for (int turn = 0; turn < 30; turn++) {
      belt_drive_Controls controls = random_controls(dice);
      if (turn % 5 == 4) hold(&ride, controls, (long)uniform(dice, 1, 100));

      belt_drive_Goal goal = random_goal(dice, turn, ride.last.speed, controls.gradient);
      follow(&ride, goal, (long)uniform(dice, 1, 1000));
    }

    built++;
    belt_drive_drop_Drive(&ride.drive);
  }

  CHECK(built > 100);
}

// Most of these changes come while the scooter is moving, and some just a tick apart.
static void test_random_masses_between_ticks(Dice *dice) {
  const Spread spread = {.factor = 3, .rarity = 2};
  int moving = 0, standing = 0, locked = 0;
  for (ride_number = 1; ride_number <= 400; ride_number++) {
    belt_drive_Parts parts = random_parts(dice, spread);
    Ride ride;
    if (!begin(&ride, parts, random_setup(dice, spread))) continue;
    for (int turn = 0; turn < 40; turn++) {
      moving += ride.last.speed != 0;
      standing += ride.last.speed == 0;
      locked += ride.last.clutch_state == belt_drive_ClutchState_locked;
      set_mass(&ride, parts.vehicle.mass * pow(5, uniform(dice, -1, 1)));

      belt_drive_Controls controls = random_controls(dice);
      long ticks = turn % 5 == 4 ? 1 : (long)uniform(dice, 1, 1000);
      if (turn % 3 == 2) hold(&ride, controls, ticks);
      else follow(&ride, random_goal(dice, turn, ride.last.speed, controls.gradient), ticks);
    }

    belt_drive_drop_Drive(&ride.drive);
  }

  CHECK(moving > 3000 && standing > 500 && locked > 1000);
}

// The hill tests rely on telling rule 13's exception from any other rollback. This tries a late
// brake, and then a start from rest with too weak a brake.
static void test_only_a_late_brake_is_excused(void) {
  belt_drive_Setup setup = warm_day();
  setup.tick_seconds = 0.01;

  Ride creeping, standing;
  CHECK(begin(&creeping, stock_parts(), setup) && begin(&standing, stock_parts(), setup));
  hold(&creeping, (belt_drive_Controls){.gradient = -0.02}, 1);
  follow(&creeping, (belt_drive_Goal){.target_speed = 20 / 3.6, .max_brake_force = 1230, .gradient = 1}, 1);
  follow(&creeping, (belt_drive_Goal){.target_speed = 0, .max_brake_force = 1230, .gradient = 1}, 1000);
  CHECK(fabs(creeping.rollback.most - 0.091) < 0.001 && creeping.unexcused_rollback.most == 0);

  follow(&standing, (belt_drive_Goal){.target_speed = 20 / 3.6, .max_brake_force = 500, .gradient = 1}, 100);
  CHECK(standing.rollback.most > 0.01 && standing.unexcused_rollback.most == standing.rollback.most);
  belt_drive_drop_Drive(&creeping.drive);
  belt_drive_drop_Drive(&standing.drive);
}

// A few of these clutches chatter, which could walk a scooter down the hill a tick at a time.
static void test_random_scooters_hold_a_hill(Dice *dice) {
  const Spread spread = {.factor = 3, .rarity = 2};
  int climbing = 0, standing = 0, slipped_far = 0;
  for (ride_number = 1; ride_number <= 3000; ride_number++) {
    belt_drive_Parts parts = random_parts(dice, spread);
    if (ride_number % 5 == 0) parts.belt.friction /= 4;
    belt_drive_Setup setup = random_setup(dice, spread);
    setup.tick_seconds = 0.01;

    Ride ride;
    if (!begin(&ride, parts, setup)) continue;
    double gradient = uniform(dice, 0, 0.6), hill = parts.vehicle.mass * GRAVITY * sin(atan(gradient));
    belt_drive_Goal goal = {.target_speed = uniform(dice, 0, ride_number % 3 ? 8 : 0.6)};
    goal.max_brake_force = hill * fmax(uniform(dice, 0, 3), 1);
    if (ride_number % 2) follow(&ride, goal, (long)uniform(dice, 0, 500));

    goal.gradient = gradient;
    follow(&ride, goal, 3000);
    CHECK(ride.unexcused_rollback.most <= 0.01);
    slipped_far += ride.rollback.most > 0.01;
    climbing += ride.last.speed > 0;
    standing += ride.last.speed == 0;
    belt_drive_drop_Drive(&ride.drive);
  }

  CHECK(climbing > 300 && standing > 300);

  // Rule 13's exception takes a scooter past 1 cm with about one seed in 50, and has to stay that rare.
  CHECK(slipped_far <= 1);
}

// The load changes every two seconds, whether the scooter is standing or climbing. The allowed brake
// matches the hill's pull on the heaviest one. Rule 13's exception took none of these past 1 cm in 200
// seeds, so it isn't allowed for here.
static void test_random_scooters_hold_a_hill_as_the_load_changes(Dice *dice) {
  const Spread spread = {.factor = 3, .rarity = 2};
  int stopped = 0, started = 0;
  for (ride_number = 1; ride_number <= 1800; ride_number++) {
    belt_drive_Parts parts = random_parts(dice, spread);
    belt_drive_Setup setup = random_setup(dice, spread);
    setup.tick_seconds = 0.01;

    Ride ride;
    if (!begin(&ride, parts, setup)) continue;
    double gradient = uniform(dice, 0, 0.6), heaviest = 2 * parts.vehicle.mass;
    belt_drive_Goal goal = {.target_speed = uniform(dice, 0, ride_number % 3 ? 8 : 0.6), .gradient = gradient};
    goal.max_brake_force = heaviest * GRAVITY * sin(atan(gradient));
    for (int turn = 0; turn < 15; turn++) {
      set_mass(&ride, heaviest * fmin(uniform(dice, 0.2, 1.3), 1));
      bool was_climbing = ride.last.speed > 0;
      follow(&ride, goal, 200);
      CHECK(ride.rollback.most <= 0.01);
      stopped += was_climbing && ride.last.speed == 0;
      started += !was_climbing && ride.last.speed > 0;
    }

    belt_drive_drop_Drive(&ride.drive);
  }

  CHECK(stopped > 300 && started > 300);
}

// Parts that are wrong by many powers of ten have to be refused, or give numbers. Returns whether
// they were accepted.
static bool ride_absurdly(Dice *dice, belt_drive_Parts parts, belt_drive_Setup setup,
                          belt_drive_Controls (*next_controls)(Dice *)) {
  Ride ride;
  if (!begin(&ride, parts, setup)) return false;
  ride.is_absurd = true;
  belt_drive_Controls controls = {.throttle = 1};
  for (int turn = 0; turn < 4; turn++) {
    hold(&ride, controls, 500);
    controls = next_controls(dice);
  }

  belt_drive_Goal goal = {clamp(ride.last.speed + 0.3, 0.3, 1e12), controls.brake_force, controls.gradient};
  follow(&ride, goal, 300);

  // The mass then jumps between the ends of its range, at whatever speed the scooter has.
  for (int turn = 0; turn < 4; turn++) {
    set_mass(&ride, (turn + ride_number) % 2 ? 1e-9 : 1e12);
    follow(&ride, goal, 50);
  }

  belt_drive_drop_Drive(&ride.drive);
  return true;
}

static void test_absurd_scooters(Dice *dice) {
  const Spread spread = {.factor = 1e12, .rarity = 6};
  int built = 0;
  for (ride_number = 1; ride_number <= 60000; ride_number++) {
    belt_drive_Parts parts = random_parts(dice, spread);
    built += ride_absurdly(dice, parts, random_setup(dice, spread), random_controls);
  }

  CHECK(built > 3000);
}

static bool is_accepted(const Scooter *scooter) {
  belt_drive_DriveOrBadValue made = belt_drive_Drive_new(&scooter->parts, &scooter->setup);
  bool is_ok = made.kind == belt_drive_DriveOrBadValue_ok;
  if (is_ok) belt_drive_drop_Drive(&made.ok);
  else belt_drive_drop_BadValue(&made.failed);
  return is_ok;
}

// Sets one number after another to an end of its range, and keeps each change that's accepted. That
// reaches corners where nearly all of the numbers are extreme at once.
static void test_scooters_at_the_limits(Dice *dice) {
  for (ride_number = 1; ride_number <= 3000; ride_number++) {
    Scooter scooter = {random_parts(dice, (Spread){.factor = 1.1, .rarity = 1}), warm_day()};
    belt_drive_Parts *parts = &scooter.parts;
    if (ride_number % 2) parts->variator.roller_count = parts->clutch.shoe_count = 1000000000000;

    belt_drive_PointList curves[] = {parts->engine.torque, parts->clutch.lining, parts->variator.ramp,
                                     parts->engine.fuel_open, parts->engine.fuel_shut};
    double *all[COUNT(fields) + COUNT(curves) * MAX_POINTS * 2];
    size_t size = 0;
    for (size_t i = 0; i < COUNT(fields); i++) all[size++] = field(&scooter, i);
    for (size_t k = 0; k < COUNT(curves); k++) {
      for (size_t i = 0; i < curves[k].size; i++) {
        all[size++] = &curves[k].data[i].x;
        all[size++] = &curves[k].data[i].y;
      }
    }

    for (int changes = (int)uniform(dice, 1, 300); changes > 0; changes--) {
      double *value = all[(size_t)uniform(dice, 0, (double)size)], before = *value;
      *value = extreme(dice);
      if (!is_accepted(&scooter)) *value = before;
    }

    CHECK(ride_absurdly(dice, scooter.parts, scooter.setup, extreme_controls));
  }
}

// Each test has its own dice, so it draws the same scooters whichever tests run before it.
static Dice dice_for(uint64_t seed, const char *test) {
  while (*test) seed = seed * 31 + (uint64_t)*test++;
  return (Dice){seed};
}

#define RUN(test) \
  do { \
    Dice dice = dice_for(seed, #test); \
    test(&dice); \
  } while (0)

// An argument gives another seed, for other scooters.
int main(int argc, char **argv) {
  uint64_t seed = argc > 1 ? strtoull(argv[1], NULL, 10) : 1;
  test_an_hour_in_town();
  test_only_a_late_brake_is_excused();
  RUN(test_random_scooters);
  RUN(test_absurd_scooters);
  RUN(test_scooters_at_the_limits);
  RUN(test_random_goals_between_ordinary_ticks);
  RUN(test_random_scooters_hold_a_hill);
  RUN(test_random_masses_between_ticks);
  RUN(test_random_scooters_hold_a_hill_as_the_load_changes);
  puts("The rules held on every tick.");
}
