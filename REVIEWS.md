# Reviews

## 2027-01-07, of 46f1b55
**No bug found.** All of this was tried from C, against the library that `stet release` builds.

### What I tried
- **A change of mass:** the ticket's cases 3 and 4, both ends of the range and the numbers just past them, changes on the move, and a change that's taken back before every tick.
- **Holding a speed:** the eight variants from 5 to 70 km/h, in steps as fine as 0.02 km/h, and also with a passenger, on slopes, and after random hills and loads. Wherever the target could be reached, the worst miss was 0.0002 km/h.
- **Holding a hill, and the account:** about 50,000 rides of 30 legs, with changing hills, targets and loads, and parts from stock to 30 times off. None rolled back 1 cm outside rule 13's exception, gained energy from nowhere, or ran its engine backward.
- **The tick's length:** 600 scooters with parts up to 2 or 4 times off gave the same launch, hill start and city cycle at 1 ms as at 0.2 ms, to within 2%. I also tried dead stops, long descents, and pulling away while rolling back.
- **Odd input:** zeroed structs, empty curves, extreme counts, parts at the ends of their ranges, and curves of a million points that were freed after `Drive_new`. Those and compare.c ran clean under ASan and UBSan. Four threads, each with its own scooters, got the same answers.

### For the owner to decide
1. **README.md's 12 mm of rollback is an example, and not a limit.** The ticket asked for the limit. Take the sample scooter with 10 ms ticks, creeping at 0.2 mm/s onto a 100% climb, with a target of 20 km/h. Both of these brakes hold it there when it's standing, the weaker with the tires' help:

   | Allowed brake | The target stays | The target is 0 from the next tick |
   |-|-|-|
   | 1248.2 N, the hill's pull | 12.7 mm | 17.6 mm |
   | 1230 N | 16.7 mm | 91.2 mm |

   That's all within rule 13's exception. Should README.md say that the slip grows as the brake's margin shrinks, with no fixed limit?
2. **A load that gets on at speed saves fuel,** as NOTES.md's open question says. In 30 s toward 40 km/h and then a stop, 250 kg used 7.91 g. With 70 kg of that getting on at 15 s, it used 7.46 g, went further, and ended with a `motion` of −4.3 kJ. Nothing in a reading marks such a run.
3. **After a change of mass, the sign of `climbing` no longer tells the height.** The header says that it's "negative below the starting height". Climb 32.7 m with 180 kg, stop, and come down 27.6 m with 250 kg: it's −9.9 kJ, at 5.1 m above the start. That energy is right and the account balances, so only the words mislead.
4. **10 ms ticks can misjudge a steep hill start, even with the sample's parts.** With 250 kg on a 30% climb, and a target of 120 km/h for 20 s, "stiffer clutch springs" covers 65.3 m with 10 ms ticks, 69.0 m with 1 ms and 69.2 m with 0.1 ms. Stock covers 74.8 or 74.9 m with all three. With parts within 1.4 times stock, the gap reached 17% on a 20% climb. README.md advises halving the tick only for "unusual parts". The sample trials use 1 ms, so they aren't affected.

## 2027-01-07, of 708bc71
**No bug found.** This looked where the review above didn't, again from C against a release build.

### What I tried
- **Known answers:** freewheeling down a hill, the speed at which the shoes touch, a clutch cooling, and the road's load, the belt's temperature and its wear at top speed. Each matched its closed form to 0.05%. Equivalent parts, such as half as many rollers of twice the mass, and a whole scooter scaled from 0.01 to 100 times, covered the same distance to 10⁻⁹ m.
- **One part at a time:** 25 numbers, at 81 values each, through a launch, a hill start and the city cycle. The account was never out by 0.01%. In 6,000 more hill starts, driven as compare.c does it, none stalled, rolled back 1 cm, or slipped for over 0.5 s after the time that "locks at" would give.
- **The clutch's changes:** 16,000 rides of 30 s with steady controls or a steady target. Only 11 had over 12 changes, all with the rider under 10 km/h, and those had about as many with 0.1 ms ticks (see 2 below).
- **The belt:** a whole life of 270 hours, to the refused tick, and 69,000 layouts with shafts from 10 mm to 2 m apart. The exact path was always within 0.0022 mm of the belt's length, and no pulleys overlapped or were wrapped by under a third.
- **Ramps and ticks:** 600 random ramps with flats and steps launched alike at 1 ms and 0.2 ms, and all came back to first gear at a stop. README.md's figures for the 0.1 mm lip hold. The stock launch is the same to 0.01% with ticks from 10 ms to 1 µs.
- **The caller's side:** C99, static, LTO and `-ffast-math` builds, each rounding mode, and two million calls of `Drive_new`, half of them refused, with no leak. I also ran compare.c with my own candidates, and with stock alone. I read its tables, but couldn't view its charts.

### For the owner to decide
1. **A slippery belt wins all three trials, and README.md doesn't warn of it.** Change only `belt.friction`, as you might for a glazed belt:

   | `belt.friction` | Launch: 50 m in | Hill: 50 m in | Hill: end speed | City |
   |-|-|-|-|-|
   | 0.45, stock | 6.19 s | 10.42 s | 29.6 km/h | 36.1 km/l |
   | 0.25 | 6.10 s | 10.09 s | 30.8 km/h | 38.5 km/l |
   | 0.20 | 6.10 s | 10.49 s | 31.1 km/h | 39.1 km/l |

   That follows from the header, where `belt.drag` is a share of what the belt could grip. With 0.25 and a `drag` of 0.054, for the same loss as stock, it's 36.1 km/l again. At 0.20 the belt also slips on the hill for 4.9 s, by up to 535 rpm, and compare.c's tables, charts and samples have no figure for belt slip. Should this join README.md's two rules that can flatter a part, and should the comparison show belt slip?
2. **One changed part can make the rider hunt.** README.md expects that only of "very different parts". With a `hub_radius` of 19.2 mm in place of 24 mm, and a target of 10 km/h on the flat, the throttle still swings from 0 to 0.33 after 50 s. The speed misses by 0.18 km/h, and the clutch changes state 20 times in 10 s. At 19.8 mm it's steady, on about the same fuel, so the harm is to a count of clutch changes. None of the other 24 numbers did this alone, from 5 to 60 km/h. Rule 15 covers only the eight variants.
3. **One worn-out candidate ends the whole comparison.** Give one a `belt_wear` of 1, which `Drive_new` accepts. compare.c says "the belt wore out" and exits with 1, so it isn't silent. But the later candidates and trials don't run, and the folder is left with part of a new launch.csv beside the last run's charts and other samples. Should it mark that row and go on?
