// Lists the numbers that describe a scooter, so that a test can go through them all.
#ifndef FIELDS_H
#define FIELDS_H

#include <stddef.h>
#include "scooter.h"

#define POSITIVE 1e-9, 1e12
#define NOT_NEGATIVE 0, 1e12
#define SHARE 0, 1
#define ACUTE 1, 89

// Every double in the parts, apart from the curves, with its range if the other parts are stock.
#define NUMBER(field, ...) {#field, offsetof(belt_drive_Parts, field), __VA_ARGS__}
static const struct { const char *name; size_t offset; double low, high; } numbers[] = {
    NUMBER(centers, 0.01, 2),
    NUMBER(belt.length, POSITIVE),
    NUMBER(engine.braking, NOT_NEGATIVE),
    NUMBER(engine.idle_rpm, POSITIVE),
    NUMBER(engine.limit_rpm, 1700, 1e12),
    NUMBER(engine.inertia, POSITIVE),
    NUMBER(variator.roller_mass, POSITIVE),
    NUMBER(variator.hub_radius, POSITIVE),
    NUMBER(variator.shift_per_turn, POSITIVE),
    NUMBER(variator.shift_friction, SHARE),
    NUMBER(variator.ramp_smoothing, 1e-9, 0.0126),
    NUMBER(belt.wedge_degrees, ACUTE),
    NUMBER(belt.friction, POSITIVE),
    NUMBER(belt.drag, SHARE),
    NUMBER(belt.life, POSITIVE),
    NUMBER(belt.worn_stretch, NOT_NEGATIVE),
    NUMBER(belt.worn_narrowing, NOT_NEGATIVE),
    NUMBER(belt.cooling.heat_capacity, POSITIVE),
    NUMBER(belt.cooling.conductance, NOT_NEGATIVE),
    NUMBER(driven.spring_preload, POSITIVE),
    NUMBER(driven.spring_rate, NOT_NEGATIVE),
    NUMBER(driven.cam_radius, POSITIVE),
    NUMBER(driven.cam_degrees, ACUTE),
    NUMBER(driven.inertia, POSITIVE),
    NUMBER(clutch.shoe_mass, POSITIVE),
    NUMBER(clutch.shoe_radius, 1e-9, 0.0625),
    NUMBER(clutch.spring_force, NOT_NEGATIVE),
    NUMBER(clutch.drum_radius, POSITIVE),
    NUMBER(clutch.static_ratio, 1, 1e12),
    NUMBER(clutch.cooling.heat_capacity, POSITIVE),
    NUMBER(clutch.cooling.conductance, NOT_NEGATIVE),
    NUMBER(vehicle.mass, POSITIVE),
    NUMBER(vehicle.wheel_radius, POSITIVE),
    NUMBER(vehicle.final_ratio, POSITIVE),
    NUMBER(vehicle.gear_loss, SHARE),
    NUMBER(vehicle.inertia, NOT_NEGATIVE),
    NUMBER(vehicle.rolling_resistance, NOT_NEGATIVE),
    NUMBER(vehicle.drag_area, NOT_NEGATIVE),
};

static double *number(belt_drive_Parts *parts, size_t i) { return (double *)((char *)parts + numbers[i].offset); }

#endif
