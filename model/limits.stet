// Checks the numbers that describe a scooter, where they come in.

// Why a description was refused. Free it with `belt_drive_drop_BadValue`.
pub data BadValue {
  // The field as C spells it, such as "variator.roller_mass".
  field: Text,
  // What's wrong with it, such as "must be from 0 to 1, but is 2".
  reason: Text,
}

// No part comes near these sizes. They keep every product and quotient in the model finite.
pub const smallest = 1e-9
pub const largest = 1e12

pub const absolute_zero = -273.15

// A NaN is in no range.
pub fn between(field: Str, value: F64, low: F64, high: F64) {
  claim succeeds == (low <= value <= high)

  if not low <= value <= high {
    fail BadValue { field, reason: "must be from {low} to {high}, but is {value}" }
  }
}

pub fn positive(field: Str, value: F64) { between(field, value, smallest, largest) }

pub fn not_negative(field: Str, value: F64) { between(field, value, 0.0, largest) }

pub fn share(field: Str, value: F64) { between(field, value, 0.0, 1.0) }

// The model divides by the tangents and cosines of its angles.
pub fn acute_degrees(field: Str, value: F64) { between(field, value, 1.0, 89.0) }
