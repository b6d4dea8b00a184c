# Inside a Belt Transmission
A library for C that steps a scooter's automatic belt drive from its rollers, springs and clutch shoes, so that you can compare parts before you build them. You supply the ramp shape, the springs, the load, and either the throttle or a target speed. Each tick gives back the speed, the ratio, the heat, the belt's wear, the fuel used, where the energy went and any change of clutch state.

## Try it
    stet release --lib c belt_drive.stet -o dist/c
    cc -O2 -iquote dist/c hosts/c/compare.c dist/c/libbelt_drive.a -lm -o dist/compare
    dist/compare dist

That changes one part at a time, and rides each scooter through a launch, a hill start and a city cycle. It writes dist/launch.svg, dist/hill.svg and dist/city.svg, with a .csv beside each, and prints a table for each. Part of the hill's is:

                              locks at    50 m in   end speed     engine  clutch heat
    stock                       4.39 s    10.42 s   29.6 km/h   5655 rpm       8.9 kJ
    11 g rollers                4.39 s    10.33 s   30.7 km/h   6053 rpm       8.9 kJ
    16 g rollers                4.57 s    10.97 s   26.4 km/h   5075 rpm       9.0 kJ

Lighter rollers win there, and the city cycle, where all ride at the same speeds, shows their price:

                               economy   worst miss   belt share  clutch share
    stock                    36.1 km/l    1.11 km/h        35.7%          1.9%
    11 g rollers             34.8 km/l    1.11 km/h        35.4%          1.9%
    16 g rollers             37.7 km/l    1.11 km/h        36.0%          1.9%

A litre is 740 g, and the shares are the belt's and the clutch's heat over the engine's work. A scooter that ever misses the target by over 2 km/h is marked with a `*`, since falling behind can save fuel.

In any trial, a row whose belt slipped on any tick, either way, says for how long in all, as in `belt slipped for 4.899 s`. The samples' last column, `belt_slip_rpm`, and the chart's "Belt slip (rpm)" say by how much, though a brief slip can fall between two samples.

If a belt wears out before a trial ends, its row has only the time of its last tick, as in `belt wore out at 16.56 s`, and its samples and lines end at the last sample that it reached. The other variants and trials still run. If that's the first variant, everyone's lines for the lead and for the fuel over stock end where its samples do.

Three of the model's rules can flatter a part in such a comparison:
- **Less friction in the belt also means less loss,** since `belt.drag` is a share of its grip. With a `belt.friction` of 0.25 for the stock 0.45, the city cycle gives 38.5 km/l. To compare two belts at the same loss, keep `friction` times `drag` the same, if their wedge angles match. Here that takes a drag of 0.054 for the stock 0.03, and the belt then has stock's figures in all three trials.
- **Very light rollers never lose grip at launch.** The belt grips by the spring and the cam, however little the rollers push.
- **A worn belt gains a slightly lower first gear,** since the driven pulley has no stop. On the sample hill, the 90% worn belt is the first to 50 m.

**The sample scooter is made up, and the model hasn't been compared with a real drive.** Put your measurements in hosts/c/scooter.h, and your variants in hosts/c/variants.h. If a variant's parts would be refused in any trial, the comparison names the variant and the field, and exits with 1 without creating or changing any file.

## Call it
Start from hosts/c/launch.c, which builds in the same way. dist/c/belt_drive.h explains each field and its unit, and lists the claims that were proved. Make it with `stet release`, as above. `stet build` skips the proofs, so its header heads the same claims "not proved".

| Function | What it does |
|-|-|
| `belt_drive_Drive_new(&parts, &setup)` | Returns a scooter at rest, or names the field that's wrong. Free either with its `belt_drive_drop_…` function. |
| `belt_drive_Drive_step(&drive, &controls)` | Runs one tick with a throttle, a brake and a gradient, and returns a reading and the clutch's change, if any. |
| `belt_drive_Drive_follow(&drive, &goal)` | Runs one tick with a target speed in m/s, the most brake force allowed and a gradient. Returns the `controls` that a rider chose, and the `tick` that they gave. |
| `belt_drive_Drive_set_mass(&drive, kg)` | Changes the whole mass, before the first tick or between any two. Refuses one that isn't from 10⁻⁹ to 10¹² as `bad_mass`. |
| `belt_drive_Drive_reading(&drive)` | Returns the latest reading again, with the latest `mass`. |

A tick of either kind takes about 0.5 µs, so an hour's ride in 1 ms ticks takes about two seconds.

**Use 1 ms ticks to compare parts. Whatever the parts, halve the tick and see that the answer stays the same.** With the sample's stiffer clutch springs, 10 ms ticks put a steep hill start 5% short. This is how far that scooter gets in 20 s up a 30% climb, with 250 kg, 1000 N of brake allowed and a target of 120 km/h:

| Tick | 10 ms | 5 ms | 1 ms | 0.1 ms |
|-|-|-|-|-|
| Distance | 65.3 m | 67.8 m | 69.0 m | 69.2 m |

## The rider
The rider has only the throttle and the brake, and nothing to tune. `tick_in_cycle` in hosts/c/comparison/ride.h is an example.
- **With a target of 0, or over 2 km/h too fast,** the throttle is shut and all the allowed brake is on. So allow no more than real brakes have.
- **Over 2 km/h too slow,** the throttle is wide open. A target needn't be reachable.
- **In between,** the rider makes one effort, which is the throttle if it's positive, and brakes if it's negative, at 5 m/s² for an effort of -1. Each km/h too slow adds 1 to it. Over a few seconds the rider also learns the effort that holds the target, which takes out what's left of the miss.
- **On a climb,** all the allowed brake holds the scooter, even against the throttle, until the clutch pulls as hard as the hill. It comes back on if the scooter stops or rolls back. If the allowed brake can hold the hill, the scooter rolls back no more than 1 cm, apart from the exception below.

You can mix the two kinds of tick. After an ordinary one, or a target of 0, the rider has forgotten what they learned.

**The rollback can pass 1 cm when a climb comes to a stop over 2 km/h too slow.** On that tick the throttle has to be wide open, so the brake has to be off. The scooter can end it rolling back, at up to 0.1 m/s with 10 ms ticks, and the brake comes on a tick later. **This slip has no fixed limit, and grows as the brake's margin shrinks.** The margin is the force that's allowed beyond what just holds the hill.

For example, a 100% climb pulls on the sample scooter with 1248.2 N. With just that much brake allowed, 10 ms ticks and a target of 20 km/h, it slips back 12 mm. With 10% more brake that's 3 mm, and with 1 ms ticks it's 0.2 mm. It goes further if the target drops to 0 just after that tick, so that the engine doesn't help. All of these brakes can hold it standing, the weaker two with the tires' help:

| Allowed brake | 1248.2 N | 1230 N | 1226 N |
|-|-|-|-|
| Slip, with 10 ms ticks | 17.6 mm | 91 mm | 1.37 m |

Such slips can also add up if the scooter keeps starting and stopping, as it may with a chattering clutch or a load that keeps changing.

## A passenger gets on
Give the new mass of the scooter, its riders and their luggage together. That isn't a tick, so the run carries on with its temperatures, wear and totals, and the rider keeps what they've learned. hosts/c/passenger.c is an example.

**If the scooter is moving, it keeps its speed,** as if the load got on or off at that speed. The kinetic energy that the load brings or takes is left out of `motion`, so the account still balances. But the engine never paid to speed that load up, so change the mass at a stop when you compare fuel.

## Fuel and energy
Give the engine `fuel_open` and `fuel_shut`, in g/s against rpm, and each reading has `fuel_grams`. Leave both empty to count no fuel.

A reading's `energy` has the joules since the start. `engine_work` pays for the rest: `engine_braking`, the losses to the `gears`, `tires`, `air` and `brakes`, `climbing` and `motion`, along with the reading's `belt_heat` and `clutch_heat`. Each comes from its own forces, so they add up to slightly less than the work: by under 0.1% on the city cycle with 1 ms ticks, and by more with longer ticks or sudden stops.

In `climbing`, each stretch counts with the mass at the time, so after a change of mass its sign needn't tell the height. Go up 36.2 m with 180 kg and come down 30.8 m with 250 kg, and it's −11.7 kJ, though you're still above the start.

## Choose the ramp's smoothing
A ramp is the straight lines between its points. The rollers feel its average slope over `variator.ramp_smoothing`, a stretch of the sheave's travel that's centered on where the sheave is. So a shape rides the same however many points list it. You have to give the stretch, and the sample scooter's is 4.2 mm.
- **Use the same for all the ramps that you compare.**
- **Make it much longer than the error of measuring.** Heights that are rounded to 0.01 mm can put the slope out by 0.01 over a stretch of 1 mm, and by 0.1 over one of 0.1 mm.
- **Detail that's shorter than the stretch is blurred,** so a small lip's rise is spread over the travel around it.
- **A very short stretch still needs short ticks,** or the sheave can rattle across a sharp corner and shake the clutch loose. On a 0.1 mm lip, 10 ms ticks were short enough for a stretch of 1 mm, but one of 0.1 mm needed 1 ms, and one of 0.001 mm needed 0.1 ms.

## What a tick does
1. **The belt wears** by the heat that it last took in, which makes it longer and narrower (model/belt.stet).
2. **The pulleys shift.** The rollers push up their ramp, and the driven pulley's spring and torque cam push back through the belt. The difference moves the sheave (model/pulleys.stet), and the belt's length then fixes the other radius (model/geometry.stet).
3. **The shafts turn.** The belt and the clutch each grip if they can carry the torque, and otherwise slide (model/shafts.stet, model/clutch.stet).
4. **Friction becomes heat** in the belt and the clutch, which the air cools. A hot clutch fades.
5. **The fuel and the energy are counted** (model/engine.stet, model/energy.stet).

In `Drive_follow`, the rider chooses the controls before all that (model/rider.stet).

## What's proved
These hold for all parts and controls, with rounding included, unless one gives its own limits. They're proved of the Stet source, and assume that C uses its pointers and handles as the header says.

**The physical formulas aren't proved.** The rules below hold of the forces that the library works out, but it's only tested that those forces are right: the pulleys' pushes, the belt's grip, when the shoes touch and how hard they grip, the engine's torque and gearing, and the road's forces. The same goes for the road speed, the distance, the heat, the rate of wear, the fuel and the energy account.

### The belt
- **Both radii fit the belt's current length,** to within 0.001 mm. That length is the new belt's, plus its stretch from wear. The proof measures the belt's path by a close approximation. That this is within 0.003 mm of the exact path is only tested.
- **The belt rides where the sheave puts it,** to within 0.0001 mm on the driver, allowing for wear. The sheave stays between the hub and its stop, and neither radius is under 0.9 mm. How far the belt climbs for a given wedge angle is only tested.
- **The belt's wear starts where you set it, and never goes down.**
- **A ramp's average slope goes by its heights alone, and not by how many points give them.** Over the smoothing's stretch, it gives the ramp's rise to within 10⁻¹² m, with the slopes mirrored past the ramp's ends. That's proved for ramps up to 4 m long and 1 m from the shaft. That the heights lie on the straight lines between the points, and that the rollers' push uses this slope, are only tested.

### The clutch and the shafts
- **A locked clutch has equal speeds on both sides, and a torque within its reported capacity.**
- **The clutch locks exactly when its speeds can meet and it can hold the torque.** The shoes have to touch, sliding friction has to be enough to join the speeds in this tick, and static friction has to hold both that torque and the one expected on the next tick. That forecast is only tested. It then stays locked while the shoes touch and static friction holds.
- **No lock or shift snaps a speed.** On every tick, the engine, the shoes and the drum each obey Newton's second law to within 0.01 N m, and the belt carries no more than its grip. That's proved for ticks of 0.1 ms or more, and for these sizes as they're felt at the clutch: inertias from 0.001 to 10 kg m², speeds up to 5000 rad/s, and torques up to 10,000 N m.
- **Each tick is counted in the state that it reports,** and in no other, so the three counts add up to the ticks.
- **A tick reports a change exactly when the clutch's state differs from the last tick's,** with the right two states.

### The rider
- **The rider has only the throttle and the brake.** An ordinary tick with the returned controls gives the identical reading and clutch change, and leaves the identical scooter. After an ordinary tick, the rider starts afresh.
- **With a target of 0, or over 2 km/h too fast, the throttle is shut and all the allowed brake is on.** Over 2 km/h too slow, the throttle is wide open. That the rider holds a speed, holds a hill, or lets go of the brake to pull away, is only tested.
- **The brake never exceeds what's allowed,** and never joins the throttle on a tick that starts moving forward.

### A change of mass
- **A new mass leaves the run as it was.** Only the mass changes in the reading, so every speed is kept, and the rider keeps what they've learned. That later ticks use the new mass for every force, and leave a moving load's kinetic energy out of the account, is only tested.
- **A mass that's given before the first tick rides exactly like a scooter that was built with it.**
- **Giving the mass that the scooter already has changes nothing.**

### Bad input
- **No parts, controls or mass can abort your program.** Only a run of 2⁵⁶ ticks can, or running out of memory in `Drive_new`. That's why the header says that a call "may stop".
- **A tick of either kind is refused exactly when a number is out of range or the belt is worn out.** The error names a cause that's true, and nothing changes.
- **A new mass is refused exactly when it's out of range.** The error is `bad_mass`, and nothing changes.

That `Drive_new` accepts good parts and names bad ones is only tested.

## What's only tested
The forces, heat and wear are tested against hand calculations. On random ramps, with smoothings from the shortest to the longest, a point that's added on a line changes the rollers' push only by rounding, and the slopes that they feel add up to the ramp's rise. With a short smoothing, their work is checked against that rise too. test/c/rides.c also checks each tick of an hour's ride, and of hundreds of scooters with random parts, curves and air, with formulas of its own:
- the belt's exact path, both pulley forces, and how far they move the sheave
- the engine's torque against its curve and the throttle, and the clutch's capacity and torque
- Newton's second law on the engine, the shoes and the scooter
- the heat and the temperature of the belt and the clutch, and the belt's wear
- the fuel, and each energy total, and that only climbing and motion go down
- that no energy comes from nowhere, so the account balances
- that the rider rolls back no more than 1 cm on climbs of up to 60%, if the allowed brake matches the hill's pull
- all of that as the mass changes, standing or moving

Those formulas follow the same model as the library, so they catch a slip in the code and not a wrong model.

test/c/rider.c checks that all eight variants hold speeds from 5 to 70 km/h within 0.05 km/h after 50 s, with a steady throttle and ticks of 1 or 10 ms. With other parts the throttle may hunt, even if just one is changed, so look at the controls that come back. That fuel never changes a ride is tested on a launch and the city cycle.

test/c/parts.c tests that `Drive_new` accepts good parts, and names each number that's outside its range, and that a ramp of 10,000 points builds and rides quickly. That a reading's numbers are finite is only tested too, on thousands of scooters that are absurd or at the ends of their ranges. test/rules.py and test/rider.py build and run all this, test/city.py checks the city cycle's table, and test/readme.py runs the commands under "Try it". test/names.py reads the charts and samples back, with odd names for the variants. test/slip.py checks what the comparison says of belt slip against every tick that was ridden, with random belts. test/worn.py does the same for belts that wear out, and reads their charts back. test/refused.py checks that a refused comparison leaves its folder alone.
