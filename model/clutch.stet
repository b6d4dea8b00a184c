// The centrifugal clutch, whose shoes are flung against a drum that drives the wheel.

import ./curve { Point }
import ./heat { Cooling }
import ./limits
import ./shafts { Motion, Shafts, joined_clutch_obeys_newton, sliding_clutch_obeys_newton }

pub data Clutch {
  shoe_count: Int,
  // The mass of one shoe, in kg.
  shoe_mass: F64,
  // The distance from the shaft to a shoe's center of mass, in m.
  shoe_radius: F64,
  // The springs' inward pull on one shoe as it touches the drum, in N, at its center of mass.
  spring_force: F64,
  // In m.
  drum_radius: F64,
  // x is the clutch's temperature in °C, and y is the lining's coefficient of sliding friction.
  lining: List<Point>,
  // The lining's static friction over its sliding friction, which is at least 1.
  static_ratio: F64,
  cooling: Cooling,
}

// It's open when the shoes are off the drum, and otherwise slipping or locked.
pub type ClutchState = open | slipping | locked

// What the shoes can do at one speed and temperature. Torques are in N m.
pub data Grip { is_touching: Bool, sliding_torque: F64, holding_torque: F64 }

pub fn Clutch.check(self) {
  limits.positive("clutch.shoe_count", F64(@shoe_count))
  limits.positive("clutch.shoe_mass", @shoe_mass)
  limits.positive("clutch.drum_radius", @drum_radius)
  limits.between("clutch.shoe_radius", @shoe_radius, limits.smallest, @drum_radius)
  limits.not_negative("clutch.spring_force", @spring_force)
  curve.check("clutch.lining", @lining, 1)
  limits.between("clutch.static_ratio", @static_ratio, 1.0, limits.largest)
  @cooling.check("clutch.cooling")
}

pub fn Clutch.grip(self, shoe_speed: F64, celsius: F64) -> Grip {
  proved require not @lining.is_empty()

  press = max(@shoe_mass * @shoe_radius * shoe_speed * shoe_speed - @spring_force, 0.0)
  sliding_torque = F64(@shoe_count) * press * curve.at(@lining, celsius) * @drum_radius
  Grip { is_touching: press > 0.0, sliding_torque, holding_torque: sliding_torque * @static_ratio }
}

// Decides the clutch's state for one tick, and turns the shafts accordingly.
pub fn engage(grip: Grip, before: ClutchState, shafts: Shafts) -> (ClutchState, Motion) {
  spec joined = shafts.with_clutch_joined()
  spec next = shafts.after(joined).with_clutch_joined()

  // **Rule 2.** To lock, sliding friction has to close the gap between the speeds within this tick,
  // and static friction has to hold the torque that follows. It then stays locked while it holds.
  claim (result.0 is :locked)
    == (grip.is_touching
      and joined.clutch_torque.abs() <= grip.holding_torque
      and (before is :locked
        or (joined.clutch_torque.abs() <= grip.sliding_torque
          and next.clutch_torque.abs() <= grip.holding_torque)))
  claim if result.0 is :locked {
    identical(result.1.shoe_speed, result.1.drum_speed)
      and result.1.clutch_torque.abs() <= grip.holding_torque
  }

  // The speeds meet because the clutch's torque brings them together, and not by being set equal.
  claim if shafts.are_ordinary() and 0.0 <= grip.sliding_torque <= 1e4 {
    shafts.obey_newton(result.1)
  } by {
    if result.0 is :locked {
      joined_clutch_obeys_newton(shafts)
    } else {
      prove result.1.clutch_torque.abs() <= 1e4
      sliding_clutch_obeys_newton(shafts, result.1.clutch_torque)
    }
  }

  // Shoes that are off the drum drive nothing.
  claim (result.0 is :open) == not grip.is_touching
  claim if result.0 is :open { result.1.clutch_torque == 0.0 }

  if not grip.is_touching { return (:open, shafts.with_clutch_torque(0.0)) }

  locked = shafts.with_clutch_joined()
  if grip.can_hold(locked) and (before is :locked or grip.can_catch(shafts, locked)) {
    return (:locked, locked)
  }

  torque = locked.clutch_torque.clamp(-grip.sliding_torque, grip.sliding_torque)
  (:slipping, shafts.with_clutch_torque(torque))
}

fn Grip.can_hold(self, locked: Motion) -> Bool { locked.clutch_torque.abs() <= @holding_torque }

// Two speeds can also meet as one overtakes the other, under a torque that the clutch can't hold.
// So this looks at the tick after they meet.
fn Grip.can_catch(self, shafts: Shafts, locked: Motion) -> Bool {
  locked.clutch_torque.abs() <= @sliding_torque
    and @can_hold(shafts.after(locked).with_clutch_joined())
}
