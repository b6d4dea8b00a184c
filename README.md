# Inside a Belt Transmission
A library for C that steps a scooter's automatic belt drive from its rollers, springs and clutch shoes, so that you can compare parts before you build them. You supply the ramp shape, the springs, the load and the throttle. Each tick gives back the speed, the ratio, the heat, the belt's wear and any change of clutch state.

## Try it
    stet release --lib c belt_drive.stet -o dist/c
    cc -O2 -iquote dist/c hosts/c/compare.c dist/c/libbelt_drive.a -lm -o dist/compare
    dist/compare dist

That changes one part at a time, and rides each scooter through a launch and a hill start. It writes dist/launch.svg and dist/hill.svg, with a .csv beside each, and prints a table for each. Part of the hill's is:

                              locks at    50 m in   end speed     engine  clutch heat
    stock                       4.39 s    10.42 s   29.6 km/h   5655 rpm       8.9 kJ
    11 g rollers                4.39 s    10.33 s   30.7 km/h   6053 rpm       8.9 kJ
    16 g rollers                4.57 s    10.97 s   26.4 km/h   5075 rpm       9.0 kJ

Two of the model's rules can flatter a part in such a comparison:
- **Very light rollers never lose grip at launch.** The belt grips by the spring and the cam, however little the rollers push.
- **A worn belt gains a slightly lower first gear,** since the driven pulley has no stop. On the sample hill, the 90% worn belt is the first to 50 m.

**The sample scooter is made up, and the model hasn't been compared with a real drive.** Put your measurements in hosts/c/scooter.h, and your candidates in compare.c's `list_variants`.

## Call it
Start from hosts/c/launch.c, which builds in the same way. dist/c/belt_drive.h explains each field and its unit, and lists the claims that were proved. Make it with `stet release`, as above. `stet build` skips the proofs, so its header heads the same claims "not proved".

| Function | What it does |
|-|-|
| `belt_drive_Drive_new(&parts, &setup)` | Returns a scooter at rest, or names the field that's wrong. Free either with its `belt_drive_drop_…` function. |
| `belt_drive_Drive_step(&drive, &controls)` | Runs one tick with a throttle, a brake and a gradient, and returns a reading and the clutch's change, if any. |
| `belt_drive_Drive_reading(&drive)` | Returns the latest reading again. |

A tick takes about 0.4 µs, so an hour's ride in 1 ms ticks takes under two seconds. With unusual parts, halve the tick and see that the answer stays the same.

## Choose the ramp's smoothing
A ramp is the straight lines between its points. The rollers feel its average slope over `variator.ramp_smoothing`, a stretch of the sheave's travel that's centered on where the sheave is. So a shape rides the same however many points list it. You have to give the stretch, and the sample scooter's is 4.2 mm.
- **Use the same for all the ramps that you compare.**
- **Make it much longer than the error of measuring.** Heights that are rounded to 0.01 mm can put the slope out by 0.01 over a stretch of 1 mm, and by 0.1 over one of 0.1 mm.
- **Detail that's shorter than the stretch is blurred,** so a small lip's rise is spread over the travel around it.
- **A very short stretch still needs short ticks,** or the sheave can rattle across a sharp corner and shake the clutch loose. On a 0.1 mm lip, 10 ms ticks were short enough for a stretch of 1 mm, but one of 0.1 mm needed 1 ms, and one of 0.001 mm needed 0.1 ms.

## What a tick does
1. **The belt wears** by the heat that it last took in, which makes it longer and narrower (model/belt.stet).
2. **The pulleys shift.** The rollers push up their ramp, and the driven pulley's spring and torque cam push back through the belt. The difference moves the sheave (model/pulleys.stet), and the belt's length then fixes the other radius (model/geometry.stet).
3. **The shafts turn.** The belt and the clutch each grip if they can carry the torque, and otherwise slide (model/shafts.stet, model/clutch.stet).
4. **Friction becomes heat** in the belt and the clutch, which the air cools. A hot clutch fades.

## What's proved
These hold for all parts and controls, with rounding included, unless one gives its own limits. They're proved of the Stet source, and assume that C uses its pointers and handles as the header says.
- **No parts or controls can trip a run-time check,** which would abort your program. The one exception is a run of 2⁵⁶ ticks. That, and running out of memory in `Drive_new`, are why the header says that a call "may stop".
- **Both radii fit the belt's current length,** to within 0.001 mm, when the path is measured by five terms of its series. That length is the new one plus the stretch that its wear calls for. That the series is within 0.003 mm of the true tangents and arcs is only tested.
- **The belt rides where the sheave puts it.** The driver's radius is within 0.0001 mm of the one that the sheave's position, the wedge and the belt's wear call for. The sheave stays between the hub and its stop, and neither radius is under 0.9 mm. How the forces move the sheave, and the wedge's formula, are only tested.
- **A ramp's average slope goes by its heights alone, and not by how many points give them.** That slope, times the distance between the stretch's ends, is the ramp's rise between them to within 10⁻¹² m, with the slopes mirrored past the ramp's ends. That's proved for ramps up to 4 m long and 1 m from the shaft. That the heights are on the straight lines between the points, and that the rollers' push uses this slope, are only tested.
- **A locked clutch has equal speeds on both sides, and a torque within its reported capacity.** It becomes locked exactly when the shoes touch, sliding friction covers the torque that joins the speeds in this tick, and static friction covers that and the next tick's. It stays locked while they touch and static friction holds. Each tick decides this from its own controls, and from the clutch's state and temperature and the shafts' speeds as it starts. The formulas for the clutch's frictions, and the look ahead to the next tick, are only tested.
- **No lock or shift snaps a speed.** The engine, the shoes and the drum each obey Newton's second law on every tick, to within 0.01 N m, and the belt carries no more than its grip. That's proved for ticks of 0.1 ms or more, inertias from 0.001 to 10 kg m², speeds up to 5000 rad/s, and loads, frictions and grips up to 10,000 N m, all as they're felt at the clutch. The formulas for the engine's torque and gearing, the belt's grip and the road's loads are only tested.
- **Each tick adds one to the count of the state that it reports,** and to no other, so the three counts add up to the ticks.
- **A tick reports a change exactly when the clutch's state differs from the last tick's,** with the right two states.
- **The belt's wear starts where you set it, and never goes down.** How fast it goes up is only tested.
- **A tick is refused only for a control that's out of range or a worn-out belt,** and always for those. The error names a cause that's true, and nothing changes.

## What's only tested
The forces, heat and wear are tested against hand calculations. On random ramps, with smoothings from the shortest to the longest, a point that's added on a line changes the rollers' push only by rounding, and the slopes that they feel add up to the ramp's rise. With a short smoothing, their work is checked against that rise too. hosts/c/test_rules.c also checks each tick of an hour's ride, and of hundreds of scooters with random parts, curves and air, with formulas of its own:
- the belt's exact path, both pulley forces, and how far they move the sheave
- the engine's torque against its curve and the throttle, and the clutch's capacity and torque
- Newton's second law on the engine, the shoes and the scooter
- the heat and the temperature of the belt and the clutch, and the belt's wear
- that no energy comes from nowhere

Those formulas follow the same model as the library, so they catch a slip in the code and not a wrong model.

It also tests that `Drive_new` accepts good parts, and names each number that's outside its range, and that a ramp of 10,000 points builds and rides quickly. That a reading's numbers are finite is only tested too, on thousands of scooters that are absurd or at the ends of their ranges. test/hosts.sh builds and runs all this, and test/readme.sh runs the commands under "Try it". test/names.py reads the charts and samples back, with odd names for the candidates.
