// Warms a part by its friction, and cools it by the air.

import ./limits

pub data Cooling {
  // The heat that warms the part by one degree, in J/K.
  heat_capacity: F64,
  // The heat that it sheds for each degree above the air, in W/K.
  conductance: F64,
}

// One part's temperature, and the joules that it took in on the last tick and in all.
pub data Heat { celsius: F64, latest: F64 = 0.0, total: F64 = 0.0 }

pub fn Heat.add(edit self, joules: F64, cooling: Cooling, air_celsius: F64, seconds: F64) {
  @celsius = air_celsius + cooling.warmth_after(@celsius - air_celsius, joules, seconds)
  @latest = joules
  @total += joules
}

pub fn Cooling.check(self, field: Str) {
  limits.positive("{field}.heat_capacity", @heat_capacity)
  limits.not_negative("{field}.conductance", @conductance)
}

// Returns how many degrees above the air the part is, after it takes in `heat` joules.
// The loss is worked out at the new temperature, so a light part can't cool to below the air.
fn Cooling.warmth_after(self, warmth: F64, heat: F64, seconds: F64) -> F64 {
  (@heat_capacity * warmth + heat) / (@heat_capacity + @conductance * seconds)
}
