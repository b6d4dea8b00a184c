# Notes

## Open questions
None.

## Rules that must always hold
Comments in the code cite these by number, and the C header prints those comments.

1. Both pulley radii fit the belt's current length, to within 0.01 mm, which is SPEC.md's "tolerance", and the driver's is where its sheave puts the belt.
2. The clutch locks only when its two speeds meet and it can hold the torque. They meet by that torque, and never by a jump.
3. Every tick is counted in exactly one state: open, slipping or locked. Those are always the clutch's, though the belt can slip too.
4. Every change of clutch state is reported once, on the tick when it happens.
5. No part looks good because of energy from nowhere: engine braking, the four losses, the belt's and clutch's heat, climbing and motion never add up to more than the engine's work, beyond rounding, however the mass changes. Each of those totals comes from its own forces, and only climbing and motion ever go down. Whatever only holds the scooter still loses nothing.
6. A belt never gets less worn.
7. A bad number is refused by name, and a refused tick or mass changes nothing, in the rider either.
8. No parts or controls abort the caller's program.
9. A ride depends on the ramp's shape alone. A point added on the line between two others changes the rollers' push by no more than rounding, wherever the sheave is.
10. Over the sheave's whole travel, the slopes that the rollers feel add up to the ramp's rise, for any ramp and any smoothing.
11. With a target of 0, or on a tick that starts over 2 km/h too fast, the rider shuts the throttle and uses all the allowed brake. Otherwise, on one that starts over 2 km/h too slow, the throttle is wide open.
12. The rider's brake never exceeds what's allowed, and never joins the throttle on a tick that starts moving forward.
13. If the allowed brake can hold the hill, the rider never lets a standing or climbing scooter roll back more than 1 cm, even when its clutch fades. The exception is a climb that comes to a stop on a tick that starts over 2 km/h too slow. Rules 11 and 12 win there, so the throttle is open, the brake comes on a tick later, and the rollback can pass 1 cm, by one such slip or by several. That slip has no fixed limit, and grows as the brake's margin shrinks. README.md gives an example.
14. The rider has only the throttle and the brake: replaying its controls as ordinary ticks, with the same changes of mass, gives identical readings and clutch changes. After an ordinary tick, it starts afresh.
15. On the eight sample variants, with 1 ms or 10 ms ticks, the rider holds a steady target on the flat from 5 to 70 km/h within 0.05 km/h after 50 s, without the throttle hunting.
16. Fuel never changes a ride.
17. A change of mass isn't a tick. The reading shows the new mass at once and is otherwise as it was, so every speed is kept, and the rider doesn't start afresh. The kinetic energy that a moving load brings or takes is left out of the account. From the next tick on, of either kind, everything that goes by the mass uses the new one. A mass that's given before the first tick rides exactly like a scooter that was built with it, and the mass that the scooter already has changes nothing.
18. A finished row of the comparison says that the belt slipped exactly when it did, on any tick and either way.
19. A comparison that's refused, for a variant's parts or for a control, creates and changes no file.
20. A worn-out variant never changes another's rows or samples, and no chart shows a point that wasn't ridden in that trial.

## Other rules

### What's refused
- No number is larger than 10¹², and one that has to be positive, such as a mass, is at least 10⁻⁹. Angles are from 1 to 89 degrees. A target and an allowed brake may be 0, and a target needn't be reachable.
- A tick is from 1 ns to 10 ms long, and the same for a whole run.
- The shafts are 10 mm to 2 m apart. New or worn, and in every gear, the belt has to wrap a third of each pulley at a radius of 1 mm or more, and be too short to let the pulleys overlap.
- `ramp_smoothing` is from 10⁻⁹ to the ramp's last x, and has no default. If the ramp is bad too, the ramp is named.
- The fuel curves are checked like the torque's. If just one is empty, that one is named.
- If several things are wrong with a tick, the first of the throttle or target, the brake, the gradient and the belt is named.
- A worn-out belt refuses further ticks, but not a new mass.

### The drive
- A run starts at rest, idling, in the lowest gear and at the air's temperature. The clutch counts as open before the first tick, even if its shoes drag at idle.
- A curve is straight between its points, and level beyond them.
- The stretch of `ramp_smoothing` is centered on the sheave. Where it passes an end of the ramp, the slopes inside are mirrored, so 1 mm past the end counts as 1 mm before it. The rollers' distance from the shaft is read from the straight lines, unsmoothed.
- The torque cam winds up over about 50 ms, and adds no force under engine braking.
- The belt wears by friction heat, twice as fast for each 15 °C above 80 °C and half as fast for each 15 °C below. Its stretch and narrowing grow evenly with wear. That's a rule of thumb, so `belt.life` has to come from a bench test.
- The clutch's capacity during a tick comes from its speed and temperature at the start of that tick, so a hot clutch fades. With 10 ms ticks, a wheel that's stopped dead can take the shoes with it, where with 1 ms ticks the clutch slips and heats. Its shoes aren't self-energizing, so include that effect in the lining's friction.
- A stalled engine picks up again by itself, unless its curve has no torque at 0 rpm. On the tick when it stalls, `engine_torque` is net of all its friction, even if less was enough to stop it.
- The tires never slip. The scooter rolls back on a hill unless the brakes or the clutch hold it.
- Cooling doesn't depend on speed, and the belt and the clutch don't warm each other.

### The rider
- Within 2 km/h of the target, the rider makes one effort, which is the throttle if it's positive, and brakes if it's negative, at 5 m/s² for an effort of -1. Each km/h too slow adds 1 to it. Over a few seconds the rider also learns the effort that holds the target, and forgets it at a target of 0.
- On a climb, all the allowed brake holds the scooter, even against the throttle, until the clutch pulls as hard as the hill. It comes back on if the scooter stops or rolls back.

### Fuel and energy
- Fuel flow goes in a straight line from `fuel_shut` to `fuel_open`, by how far the throttle is open after the governor and the limiter, at the rpm that the tick starts with. So an engine at its limit still burns `fuel_shut`.
- The engine's net torque drives when it acts the way that the crankshaft is turning, and otherwise resists.
- Work goes by the speeds at the end of each tick, as heat does. The four losses also count the way that it takes to slow down within a tick, so brakes that stop the scooter dead still get its energy.

### The comparison
- It takes exactly one argument, and otherwise gives its usage and exits with 2. It doesn't create a missing folder, but reports it after the tables, and exits with 1.
- It names a bad part before it prints any table. A control that's out of range, such as the brake that 9 × 10¹¹ kg needs on the hill, stops it at that row, with the variant's name and an exit status of 1.
- The mark for a slipping belt comes after the one for a missed target. A slip of under a millisecond gets more than three decimals, so that it doesn't read as 0.
- Each trial starts from the variant's own wear, and a belt that wears out on the very last tick has finished it. If the first variant's wears out, everyone's lines for the lead and for the fuel over stock end where its samples do. A comparison with worn-out belts exits with 0.
