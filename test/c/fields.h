// Lists the numbers that describe a scooter, so that a test can go through them all.
#ifndef FIELDS_H
#define FIELDS_H

#include <stddef.h>
#include "scooter.h"

#define POSITIVE 1e-9, 1e12
#define NOT_NEGATIVE 0, 1e12
#define SHARE 0, 1
#define ACUTE 1, 89

typedef struct {
  belt_drive_Parts parts;
  belt_drive_Setup setup;
} Scooter;

static Scooter stock_scooter(void) { return (Scooter){stock_parts(), warm_day()}; }

// A field's name is the one that the library gives when it refuses it.
#define PART(field, ...) {#field, offsetof(Scooter, parts.field), __VA_ARGS__}
#define SETUP(field, ...) {"setup." #field, offsetof(Scooter, setup.field), __VA_ARGS__}

// Every double in a scooter, apart from the curves, with its range if the others are stock.
static const struct { const char *name; size_t offset; double low, high; } fields[] = {
    PART(centers, 0.01, 2),
    PART(belt.length, POSITIVE),
    PART(engine.braking, NOT_NEGATIVE),
    PART(engine.idle_rpm, POSITIVE),
    PART(engine.limit_rpm, 1700, 1e12),
    PART(engine.inertia, POSITIVE),
    PART(variator.roller_mass, POSITIVE),
    PART(variator.hub_radius, POSITIVE),
    PART(variator.shift_per_turn, POSITIVE),
    PART(variator.shift_friction, SHARE),
    PART(variator.ramp_smoothing, 1e-9, 0.0126),
    PART(belt.wedge_degrees, ACUTE),
    PART(belt.friction, POSITIVE),
    PART(belt.drag, SHARE),
    PART(belt.life, POSITIVE),
    PART(belt.worn_stretch, NOT_NEGATIVE),
    PART(belt.worn_narrowing, NOT_NEGATIVE),
    PART(belt.cooling.heat_capacity, POSITIVE),
    PART(belt.cooling.conductance, NOT_NEGATIVE),
    PART(driven.spring_preload, POSITIVE),
    PART(driven.spring_rate, NOT_NEGATIVE),
    PART(driven.cam_radius, POSITIVE),
    PART(driven.cam_degrees, ACUTE),
    PART(driven.inertia, POSITIVE),
    PART(clutch.shoe_mass, POSITIVE),
    PART(clutch.shoe_radius, 1e-9, 0.0625),
    PART(clutch.spring_force, NOT_NEGATIVE),
    PART(clutch.drum_radius, POSITIVE),
    PART(clutch.static_ratio, 1, 1e12),
    PART(clutch.cooling.heat_capacity, POSITIVE),
    PART(clutch.cooling.conductance, NOT_NEGATIVE),
    PART(vehicle.mass, POSITIVE),
    PART(vehicle.wheel_radius, POSITIVE),
    PART(vehicle.final_ratio, POSITIVE),
    PART(vehicle.gear_loss, SHARE),
    PART(vehicle.inertia, NOT_NEGATIVE),
    PART(vehicle.rolling_resistance, NOT_NEGATIVE),
    PART(vehicle.drag_area, NOT_NEGATIVE),
    SETUP(tick_seconds, 1e-9, 0.01),
    SETUP(air_celsius, -273.15, 1e12),
    SETUP(air_density, NOT_NEGATIVE),
    SETUP(belt_wear, SHARE),
};

static inline bool is_part(size_t i) { return fields[i].offset < offsetof(Scooter, setup); }

static double *field(Scooter *scooter, size_t i) { return (double *)((char *)scooter + fields[i].offset); }

#endif
