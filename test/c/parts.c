// Checks which parts and masses the library accepts, and how it keeps their curves.
#include <time.h>
#include "fields.h"
#include "riding.h"

static void check_refused(Scooter scooter, const char *name) {
  belt_drive_DriveOrBadValue made = belt_drive_Drive_new(&scooter.parts, &scooter.setup);
  CHECK(made.kind == belt_drive_DriveOrBadValue_failed);
  CHECK(made.failed.field.size == strlen(name) && memcmp(made.failed.field.data, name, strlen(name)) == 0);
  belt_drive_drop_BadValue(&made.failed);
}

#define CHECK_REFUSED(part, value) \
  do { \
    Scooter scooter = stock_scooter(); \
    scooter.parts.part = value; \
    check_refused(scooter, #part); \
  } while (0)

static void test_a_bad_part_is_named(void) {
  const double bad[] = {NAN, INFINITY, -1000};
  for (size_t k = 0; k < COUNT(bad); k++) {
    for (size_t i = 0; i < COUNT(fields); i++) {
      Scooter scooter = stock_scooter();
      *field(&scooter, i) = bad[k];
      check_refused(scooter, fields[i].name);
    }
  }

  CHECK_REFUSED(variator.roller_count, 0);
  CHECK_REFUSED(clutch.shoe_count, INT64_MIN);
  CHECK_REFUSED(engine.torque, (belt_drive_PointList){0});
  CHECK_REFUSED(variator.ramp, (belt_drive_PointList){0});
  CHECK_REFUSED(clutch.lining, (belt_drive_PointList){0});
}

static bool begins_with(belt_drive_Text text, const char *start) {
  return text.size >= strlen(start) && memcmp(text.data, start, strlen(start)) == 0;
}

// At an end of its range, a field may still not suit some other part.
static void check_range_end(size_t i, double end, double outward) {
  Scooter scooter = stock_scooter();
  *field(&scooter, i) = end;
  belt_drive_DriveOrBadValue made = belt_drive_Drive_new(&scooter.parts, &scooter.setup);
  if (made.kind == belt_drive_DriveOrBadValue_ok) {
    belt_drive_drop_Drive(&made.ok);
  } else {
    CHECK(!(begins_with(made.failed.field, fields[i].name) && begins_with(made.failed.reason, "must be from")));
    belt_drive_drop_BadValue(&made.failed);
  }

  *field(&scooter, i) = nextafter(end, outward);
  check_refused(scooter, fields[i].name);
}

static void test_each_range_ends_where_it_should(void) {
  for (size_t i = 0; i < COUNT(fields); i++) {
    check_range_end(i, fields[i].low, -INFINITY);
    check_range_end(i, fields[i].high, INFINITY);
  }

  CHECK_REFUSED(clutch.shoe_count, 0);
}

static void test_a_new_mass_can_be_at_either_end_of_its_range(void) {
  for (int is_high = 0; is_high <= 1; is_high++) {
    Ride ride;
    CHECK(begin(&ride, stock_parts(), warm_day()));
    double mass = is_high ? 1e12 : 1e-9;
    double just_past = nextafter(mass, is_high ? INFINITY : 0);
    belt_drive_NothingOrStepError refused = belt_drive_Drive_set_mass(&ride.drive, just_past);
    CHECK(refused.kind == belt_drive_NothingOrStepError_failed && refused.failed == belt_drive_StepError_bad_mass);

    set_mass(&ride, mass);
    ride.is_absurd = true;
    hold(&ride, (belt_drive_Controls){.throttle = 1}, 1000);
    CHECK(ride.last.ticks == 1000);
    belt_drive_drop_Drive(&ride.drive);
  }
}

static void test_the_curves_are_copied(void) {
  belt_drive_Point torque[] = {{0, 8}}, original[] = {{0, 8}};
  belt_drive_Parts parts = stock_parts();
  parts.engine.torque = CURVE(torque);
  Ride ride;
  CHECK(begin(&ride, parts, warm_day()));
  torque[0].y = 0;
  ride.parts.engine.torque = CURVE(original);  // For the checks to read.
  hold(&ride, (belt_drive_Controls){.throttle = 1}, 1000);
  CHECK(fabs(ride.last.engine_torque - 8) < 1e-9);
  belt_drive_drop_Drive(&ride.drive);
}

// A measuring machine lists the stock ramp with 10,000 points, which include its corners.
static void test_a_long_ramp_rides_the_same_without_a_wait(void) {
  static belt_drive_Point points[10000];
  belt_drive_Parts stock = stock_parts(), measured = stock;
  for (size_t i = 0; i < COUNT(points); i++) {
    double x = 0.0126 * ((double)i / (COUNT(points) - 1));
    points[i] = (belt_drive_Point){x, height(stock.variator.ramp, x)};
  }

  measured.variator.ramp = CURVE(points);
  clock_t start = clock();
  Ride sparse, dense;
  CHECK(begin(&sparse, stock, warm_day()) && begin(&dense, measured, warm_day()));
  belt_drive_Controls flat_out = {.throttle = 1};
  for (int i = 0; i < 200000; i++) {
    belt_drive_TickOrStepError a = belt_drive_Drive_step(&sparse.drive, &flat_out);
    belt_drive_TickOrStepError b = belt_drive_Drive_step(&dense.drive, &flat_out);
    CHECK(a.kind == belt_drive_TickOrStepError_ok && b.kind == belt_drive_TickOrStepError_ok);
    CHECK(fabs(a.ok.reading.engine_rpm - b.ok.reading.engine_rpm) <= 1e-6);
  }

  // This takes about 0.2 s of processor time. Visiting each point on each tick would take seconds.
  CHECK(clock() - start < 2 * CLOCKS_PER_SEC);
  belt_drive_drop_Drive(&sparse.drive);
  belt_drive_drop_Drive(&dense.drive);
}

int main(void) {
  test_a_bad_part_is_named();
  test_each_range_ends_where_it_should();
  test_a_new_mass_can_be_at_either_end_of_its_range();
  test_the_curves_are_copied();
  test_a_long_ramp_rides_the_same_without_a_wait();
  puts("Every part was accepted or refused as it should be.");
}
