# Inside a Belt Transmission
A library for C that steps a scooter's automatic belt drive from its rollers, springs and clutch shoes, so that you can compare parts before you build them. You supply the ramp shape, the springs, the load and the throttle. Each tick gives back the speed, the ratio, the heat, the belt's wear and any change of clutch state.

## Try it
    stet release --lib c belt_drive.stet -o dist/c
    cc -O2 -iquote dist/c hosts/c/compare.c dist/c/libbelt_drive.a -lm -o dist/compare
    dist/compare dist

That changes one part at a time, and rides each scooter through a launch and a hill start. It writes dist/launch.svg and dist/hill.svg, with a .csv beside each, and prints a table for each. Part of the hill's is:

                              locks at    50 m in   end speed     engine  clutch heat
    stock                       4.39 s    10.42 s   29.6 km/h   5655 rpm       8.9 kJ
    11 g rollers                4.39 s    10.33 s   30.7 km/h   6053 rpm       8.9 kJ
    16 g rollers                4.57 s    10.97 s   26.4 km/h   5075 rpm       9.0 kJ

**The sample scooter is made up, and the model hasn't been compared with a real drive.** Put your measurements in hosts/c/scooter.h, and your candidates in compare.c's `list_variants`.

## Call it
Start from hosts/c/launch.c, which builds in the same way. dist/c/belt_drive.h explains each field and its unit, and lists the claims that were proved. Make it with `stet release`, as above. `stet build` skips the proofs, so its header heads the same claims "not proved".

| Function | What it does |
|-|-|
| `belt_drive_Drive_new(&parts, &setup)` | Returns a scooter at rest, or names the field that's wrong. Free either with its `belt_drive_drop_…` function. |
| `belt_drive_Drive_step(&drive, &controls)` | Runs one tick with a throttle, a brake and a gradient, and returns a reading and the clutch's change, if any. |
| `belt_drive_Drive_reading(&drive)` | Returns the latest reading again. |

A tick takes about 0.4 µs, so an hour's ride in 1 ms ticks takes under two seconds. With unusual parts, halve the tick and see that the answer stays the same.

## What a tick does
1. **The belt wears** by the heat that it last took in, which makes it longer and narrower (model/belt.stet).
2. **The pulleys shift.** The rollers push up their ramp, and the driven pulley's spring and torque cam push back through the belt. The difference moves the sheave (model/pulleys.stet), and the belt's length then fixes the other radius (model/geometry.stet).
3. **The shafts turn.** The belt and the clutch each grip if they can carry the torque, and otherwise slide (model/shafts.stet, model/clutch.stet).
4. **Friction becomes heat** in the belt and the clutch, which the air cools. A hot clutch fades.

## What's proved
These hold for all parts and controls, whenever a call returns.
- **Both radii fit the belt's current length,** to within 0.001 mm and with rounding included, when the path is measured by five terms of its series. That the series is within 0.003 mm of the true tangents and arcs is only tested.
- **A locked clutch has equal speeds on both sides, and a torque within its reported capacity.** It becomes locked exactly when the shoes touch, sliding friction covers the torque that joins the speeds in this tick, and static friction covers that and the next tick's. It stays locked while they touch and static friction holds. Working out those torques and frictions, and passing them to that decision, is only tested.
- **Each tick adds one to the count of the state that it reports,** and to no other, so the three counts add up to the ticks.
- **A tick reports a change exactly when the clutch's state differs from the last tick's,** with the right two states.
- **The belt's wear never goes down.**
- **A tick is refused only for a control that's out of range or a worn-out belt,** and always for those. It then changes nothing.

## What's only tested
The forces, heat and wear are tested against hand calculations. hosts/c/test_rules.c checks each tick of an hour's ride, and of hundreds of random scooters, with formulas of its own: the belt's exact path, the clutch's capacity, Newton's second law on the scooter, and that no energy comes from nowhere. It also tests that each bad field is named, and that thousands of absurd scooters still give finite numbers. test/hosts.sh builds and runs it.

Indexes and the range of the belt's angle are checked at run time, and a failed check would abort the process. `Drive_new` refuses the parts that could cause one, but that isn't proved.
