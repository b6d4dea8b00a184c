# Reviews

## 2027-01-07, of 46f1b55
**No bug found.** All of this was tried from C, against the library that `stet release` builds.

### What I tried
- **A change of mass:** the ticket's cases 3 and 4, both ends of the range and the numbers just past them, changes on the move, and a change that's taken back before every tick.
- **Holding a speed:** the eight variants from 5 to 70 km/h, in steps as fine as 0.02 km/h, and also with a passenger, on slopes, and after random hills and loads. Wherever the target could be reached, the worst miss was 0.0002 km/h.
- **Holding a hill, and the account:** about 50,000 rides of 30 legs, with changing hills, targets and loads, and parts from stock to 30 times off. None rolled back 1 cm outside rule 13's exception, gained energy from nowhere, or ran its engine backward.
- **The tick's length:** 600 scooters with parts up to 2 or 4 times off gave the same launch, hill start and city cycle at 1 ms as at 0.2 ms, to within 2%. I also tried dead stops, long descents, and pulling away while rolling back.
- **Odd input:** zeroed structs, empty curves, extreme counts, parts at the ends of their ranges, and curves of a million points that were freed after `Drive_new`. Those and compare.c ran clean under ASan and UBSan. Four threads, each with its own scooters, got the same answers.

### For the owner to decide
1. **README.md's 12 mm of rollback is an example, and not a limit.** The ticket asked for the limit. Take the sample scooter with 10 ms ticks, creeping at 0.2 mm/s onto a 100% climb, with a target of 20 km/h. Both of these brakes hold it there when it's standing, the weaker with the tires' help:

   | Allowed brake | The target stays | The target is 0 from the next tick |
   |-|-|-|
   | 1248.2 N, the hill's pull | 12.7 mm | 17.6 mm |
   | 1230 N | 16.7 mm | 91.2 mm |

   That's all within rule 13's exception. Should README.md say that the slip grows as the brake's margin shrinks, with no fixed limit?
2. **A load that gets on at speed saves fuel,** as NOTES.md's open question says. In 30 s toward 40 km/h and then a stop, 250 kg used 7.91 g. With 70 kg of that getting on at 15 s, it used 7.46 g, went further, and ended with a `motion` of −4.3 kJ. Nothing in a reading marks such a run.
3. **After a change of mass, the sign of `climbing` no longer tells the height.** The header says that it's "negative below the starting height". Climb 32.7 m with 180 kg, stop, and come down 27.6 m with 250 kg: it's −9.9 kJ, at 5.1 m above the start. That energy is right and the account balances, so only the words mislead.
4. **10 ms ticks can misjudge a steep hill start, even with the sample's parts.** With 250 kg on a 30% climb, and a target of 120 km/h for 20 s, "stiffer clutch springs" covers 65.3 m with 10 ms ticks, 69.0 m with 1 ms and 69.2 m with 0.1 ms. Stock covers 74.8 or 74.9 m with all three. With parts within 1.4 times stock, the gap reached 17% on a 20% climb. README.md advises halving the tick only for "unusual parts". The sample trials use 1 ms, so they aren't affected.
