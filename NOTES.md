# Notes

## Open questions
None.

## Rules that must always hold
1. Both pulley radii fit the belt's current length, to within 0.01 mm, which is SPEC.md's "tolerance", and the driver's is where its sheave puts the belt.
2. The clutch locks only when its two speeds meet and it can hold the torque. They meet by that torque, and never by a jump.
3. Every tick is counted in exactly one state: open, slipping or locked.
4. Every change of clutch state is reported once, on the tick when it happens.
5. No part looks good because of energy from nowhere: speed, height and heat are all paid for by the engine.
6. A belt never gets less worn.
7. A bad number is refused by name, and a refused tick changes nothing.
8. No parts or controls abort the caller's program.
9. A ride depends on the ramp's shape alone. A point added on the line between two others changes the rollers' push by no more than rounding, wherever the sheave is.
10. Over the sheave's whole travel, the slopes that the rollers feel add up to the ramp's rise, for any ramp and any smoothing.

## Other rules
- A run starts at rest, idling, in the lowest gear and at the air's temperature. The clutch counts as open before the first tick, even if its shoes drag at idle.
- A tick is from 1 ns to 10 ms long, and the same for a whole run.
- The shafts are 10 mm to 2 m apart. New or worn, and in every gear, the belt has to wrap a third of each pulley at a radius of 1 mm or more, and be too short to let the pulleys overlap.
- Angles are from 1 to 89 degrees. No number is larger than 10¹², and one that has to be positive is at least 10⁻⁹.
- A curve is straight between its points, and level beyond them.
- Where the stretch of `ramp_smoothing` passes an end of the ramp, the slopes inside are mirrored, so 1 mm past the end counts as 1 mm before it. The rollers' distance from the shaft is read from the straight lines, unsmoothed.
- `ramp_smoothing` is from 10⁻⁹ to the ramp's last x, and has no default. If the ramp is bad too, the ramp is named.
- The clutch's capacity during a tick comes from its speed and temperature at the start of that tick. So with 10 ms ticks, a wheel that's stopped dead can take the shoes with it, where with 1 ms ticks the clutch slips and heats. Its shoes aren't self-energizing, so include that effect in the lining's friction.
- A stalled engine picks up again by itself, unless its curve has no torque at 0 rpm. On the tick when it stalls, `engine_torque` is net of all its friction, even if less was enough to stop it.
- The belt can slip. Open, slipping and locked are always about the clutch.
- The belt grips by the spring and the cam, however light the rollers are, even while it rests on the variator's hub.
- The driven pulley has no stop, so it always closes far enough to keep the belt taut.
- The belt wears by friction heat, twice as fast for each 15 °C above 80 °C and half as fast for each 15 °C below. Its stretch and narrowing grow evenly with wear. That's a rule of thumb, so `belt.life` has to come from a bench test.
- A run ends when the belt is worn out, and further ticks are refused.
- The torque cam winds up over about 50 ms, and adds no force under engine braking.
- The tires never slip. The scooter rolls back on a hill unless the brakes or the clutch hold it.
- Cooling doesn't depend on speed, and the belt and the clutch don't warm each other.
