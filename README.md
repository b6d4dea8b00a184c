# Inside a Belt Transmission
This program lets you compare the parts of a scooter's automatic belt drive before you build them. It works out a ride from the rollers, springs and clutch shoes, one short tick at a time, and shows how each change alters the launch, a hill start and the fuel used in a city. It's a library that C programs call, and it comes with a C program that makes the comparison.

**The sample scooter is made up, and the model hasn't been compared with a real drive.**

## Compare your own parts
First put your scooter's measurements in hosts/c/scooter.h, or keep the sample's for now. Lengths are in meters, masses in kilograms and forces in newtons.

Then list up to eight variants of it in hosts/c/variants.h. The first is the one that the others are measured against. The file comes with eight samples, and this would replace them with three:

```c
static int list_variants(Variant *variants) {
  static const char *const names[] = {"stock", "12 g rollers", "15 g, stiffer spring"};
  _Static_assert(COUNT(names) <= MAX_VARIANTS, "the chart has no color for more");
  for (size_t i = 0; i < COUNT(names); i++) variants[i] = (Variant){names[i], stock_parts(), warm_day()};

  variants[1].parts.variator.roller_mass = 0.012;
  variants[2].parts.variator.roller_mass = 0.015;
  variants[2].parts.driven.spring_preload = 600;
  return COUNT(names);
}
```

Now run these commands in this folder. The first also writes dist/c/belt_drive.h, which explains every field and its unit.

```sh
stet release --lib c belt_drive.stet -o dist/c
cc -O2 -iquote dist/c hosts/c/compare.c dist/c/libbelt_drive.a -lm -o dist/compare
dist/compare dist
```

The comparison rides each variant through the three trials in hosts/c/trials.h, and prints a table for each:

```text
Launch at full throttle, on the flat, for 20 s
                          locks at    50 m in   end speed     engine  clutch heat
stock                       1.60 s     6.19 s   76.0 km/h   7309 rpm       2.3 kJ
12 g rollers                1.60 s     6.18 s   76.2 km/h   7330 rpm       2.3 kJ
15 g, stiffer spring        1.61 s     6.22 s   75.3 km/h   7238 rpm       2.3 kJ

Hill start at full throttle, up 20% with a passenger, for 20 s
                          locks at    50 m in   end speed     engine  clutch heat
stock                       4.39 s    10.42 s   29.6 km/h   5655 rpm       8.9 kJ
12 g rollers                4.39 s    10.38 s   30.1 km/h   5843 rpm       8.9 kJ
15 g, stiffer spring        4.46 s    10.57 s   29.0 km/h   5552 rpm       8.9 kJ

City cycle, on the flat, for 110 s
                           economy   worst miss   belt share  clutch share
stock                    36.1 km/l    1.11 km/h        35.7%          1.9%
12 g rollers             35.5 km/l    1.11 km/h        35.6%          1.9%
15 g, stiffer spring     35.4 km/l    1.12 km/h        39.5%          1.8%
```

Here the lighter rollers win on the hill, and the city cycle shows their price in fuel. Each trial also gets a chart, such as dist/hill.svg, with its samples beside it in a .csv file.

### Read the results
- "Locks at" is when the clutch first locks. The shares are the belt's and the clutch's heat over the engine's work.
- The economy takes a litre as 740 g. It reads `no fuel` if you leave both of the engine's fuel curves empty.
- A `*` marks a scooter that ever missed the city's target by over 2 km/h, since falling behind can save fuel.
- A row says for how long its belt slipped, if it did on any tick. The chart and the samples show by how much, though a brief slip can fall between two samples.
- If a belt wears out, its row says only when, and its samples and lines end there. The other variants and trials still run.
- If a variant's parts would be refused in any trial, the comparison names the variant and the field, and exits with 1 without creating or changing any file.

### Before you trust a result
**Three of the model's rules can flatter a part.**
- A belt with less friction also loses less, since `belt.drag` is a share of its grip. A `friction` of 0.25 for the stock 0.45 gives 38.5 km/l in the city. To compare two belts of one wedge angle at the same loss, keep `friction` times `drag` the same.
- Very light rollers never lose grip at launch, because the belt grips by the spring and the cam, however little they push.
- A worn belt gains a slightly lower first gear, since the driven pulley has no stop. That makes the sample's worn belt the first to 50 m on the hill.

**Use 1 ms ticks, and whatever the parts, halve `setup.tick_seconds` to see that the answer stays the same.** With the sample's stiffer clutch springs, 10 ms ticks put a steep hill start 5% short.

**Use the same `variator.ramp_smoothing` for all the ramps that you compare.** A ramp is the straight lines between its points, and the rollers feel its average slope over that stretch of the sheave's travel, so any shorter detail is blurred. The sample's is 4.2 mm.
- Make it much longer than your error of measuring. Heights that are rounded to 0.01 mm can put the slope out by 0.01 over a stretch of 1 mm, and by 0.1 over one of 0.1 mm.
- A very short stretch needs short ticks, or a sharp corner can shake the clutch loose. On a 0.1 mm lip, 10 ms ticks were short enough for a stretch of 1 mm, but one of 0.1 mm needed 1 ms, and one of 0.001 mm needed 0.1 ms.

**One changed part can make the rider's throttle hunt,** as a 19.2 mm hub does at 10 km/h. That adds clutch changes, so if you count those, look at the rider's controls too.

## What's proved
These hold for all parts and controls, with rounding included, unless one gives its own limits. They're proved of the Stet source, and assume that C uses its pointers and handles as the header says.

**The physical formulas aren't proved.** The rules below hold of the forces that the library works out, but it's only tested that those forces are right: the pulleys' pushes, the belt's grip, when the shoes touch and how hard they grip, the engine's torque and gearing, and the road's resistance and slope. The same goes for the road speed, the distance, the heat, the rate of wear, the fuel and the energy account.

### The belt
- **Both radii fit the belt's current length,** to within 0.001 mm. That length is the new belt's, plus its stretch from wear. The proof measures the belt's path by a close approximation. That this is within 0.003 mm of the exact path is only tested.
- **The belt rides where the sheave puts it,** to within 0.0001 mm on the driver, allowing for wear. The sheave stays between the hub and its stop, and neither radius is under 0.9 mm. How far the belt climbs for a given wedge angle is only tested.
- **The belt's wear starts where you set it, and never goes down.**
- **A ramp's average slope goes by its heights alone, and not by how many points give them.** Over the smoothing's stretch, it gives the ramp's rise to within 10⁻¹² m, with the slopes mirrored past the ramp's ends. That's proved for ramps up to 4 m long and 1 m from the shaft. That the heights lie on the straight lines between the points, and that the rollers' push uses this slope, are only tested.

### The clutch and the shafts
- **A locked clutch has equal speeds on both sides, and a torque within its reported capacity.**
- **The clutch locks exactly when its speeds can meet and it can hold the torque.** The shoes have to touch, sliding friction has to be enough to join the speeds in this tick, and static friction has to hold both that torque and the one expected on the next tick. That forecast is only tested. It then stays locked while the shoes touch and static friction holds.
- **No lock or shift snaps a speed.** On every tick, the engine, the shoes and the drum each obey Newton's second law to within 0.01 N m, and the belt carries no more than its grip. That's proved for ticks of 0.1 ms or more, and for these sizes as they're felt at the clutch: inertias from 0.001 to 10 kg m², speeds up to 5000 rad/s, and torques up to 10,000 N m.
- **Each tick is counted in the state that it reports,** and in no other, so the three counts add up to the ticks.
- **A tick reports a change exactly when the clutch's state differs from the last tick's,** with the right two states.

### The rider
- **The rider has only the throttle and the brake.** An ordinary tick with the returned controls gives the identical reading and clutch change, and leaves the identical scooter. After an ordinary tick, the rider starts afresh.
- **With a target of 0, or over 2 km/h too fast, the throttle is shut and all the allowed brake is on.** Over 2 km/h too slow, the throttle is wide open. That the rider holds a speed, holds a hill, or lets go of the brake to pull away, is only tested.
- **The brake never exceeds what's allowed,** and never joins the throttle on a tick that starts moving forward.

### A change of mass
- **A new mass leaves the run as it was.** Only the mass changes in the reading, so every speed is kept, and the rider keeps what they've learned. That later ticks use the new mass for every force, and leave a moving load's kinetic energy out of the account, is only tested.
- **A mass that's given before the first tick rides exactly like a scooter that was built with it.**
- **Giving the mass that the scooter already has changes nothing.**

### Bad input
- **No parts, controls or mass can abort your program.** Only a run of 2⁵⁶ ticks can, or running out of memory in `Drive_new`. That's why the header says that a call "may stop".
- **A tick of either kind is refused exactly when a number is out of range or the belt is worn out.** The error names a cause that's true, and nothing changes.
- **A new mass is refused exactly when it's out of range.** The error is `bad_mass`, and nothing changes.

That `Drive_new` accepts good parts and names bad ones is only tested.

## What's only tested
- **The forces, heat and wear** are tested against hand calculations, and the ramp's smoothing on random ramps.
- **Whole rides** are checked on every tick, for an hour's ride and for hundreds of random scooters, also as their mass changes. That covers the belt's exact path, the forces, the heat, the wear and the fuel, and that no energy comes from nowhere. The checks have their own formulas but follow the same model, so they catch a slip in the code and not a wrong model.
- **The rider** holds all eight sample variants within 0.05 km/h of speeds from 5 to 70 km/h, with a steady throttle. On random climbs of up to 60%, it rolls back no more than 1 cm, apart from the exception under "The rider's limits".
- **Fuel never changes a ride,** on a launch or in the city cycle.
- **A reading's numbers stay finite** on thousands of absurd scooters, and a ramp of 10,000 points rides quickly.
- **The comparison** is written in C, so none of it is proved. Its tables, samples and charts are read back and checked, and so is the example above.

`stet prove --thorough` checks the proofs, and `stet test --thorough --scripts` runs all the tests. Those expect the sample's scooter, variants and trials.

## Call the library yourself
Start from hosts/c/launch.c or hosts/c/passenger.c, which build like compare.c. Make the header with `stet release`, since `stet build` skips the proofs and heads the same claims "not proved".

| Function | What it does |
|-|-|
| `belt_drive_Drive_new(&parts, &setup)` | It returns a scooter at rest, or names the field that's wrong. Free either with its `belt_drive_drop_…` function. |
| `belt_drive_Drive_step(&drive, &controls)` | It runs one tick with a throttle, a brake and a gradient, and returns a reading and the clutch's change, if any. |
| `belt_drive_Drive_follow(&drive, &goal)` | It runs one tick in which a rider follows a target speed, and also returns the controls that they chose. |
| `belt_drive_Drive_set_mass(&drive, kg)` | It changes the whole mass, with the riders and luggage, and the run carries on. |
| `belt_drive_Drive_reading(&drive)` | It returns the latest reading again. |

You can mix the two kinds of tick. Each takes about 0.5 µs, so an hour's ride in 1 ms ticks takes about two seconds.

### The rider's limits
The rider uses all the allowed brake to stop, or when over 2 km/h too fast, so **allow no more than real brakes have.**

If that brake can hold a hill, the scooter rolls back no more than 1 cm, with one exception. When a climb comes to a stop over 2 km/h too slow, the throttle is still wide open, so the brake comes on a tick late. **That slip has no fixed limit.** It grows as the brake's force beyond what just holds the hill shrinks, and several slips can add up. With 10 ms ticks on a 100% climb, the sample scooter slips 12 mm if the brake matches the hill's pull, and 1.37 m if it's 1.8% weaker and the target drops to 0.

### The energy account's limits
- A reading's `energy` says where the engine's work went, along with `belt_heat` and `clutch_heat`. Those add up to slightly less than the work: by under 0.1% on the city cycle with 1 ms ticks, and by more with longer ticks or sudden stops.
- **Change the mass at a stop when you compare fuel.** A moving scooter keeps its speed, so the engine never pays to speed up the new load.
- Each stretch of `climbing` counts with the mass at the time, so after a change of mass its sign needn't tell the height.

## Find your way in the code
belt_drive.stet has the library's functions, and model/ has a module for each part. In one tick the belt wears, the pulleys shift and the shafts turn, and then the fuel, heat and energy are counted. hosts/c/comparison/ has the comparison's workings, and test/ has the tests that go through C. NOTES.md lists the rules that must always hold, and the model's finer points.
