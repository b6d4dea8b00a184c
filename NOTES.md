# Notes

## Open questions
- **How close is "within tolerance"?** SPEC.md gives no number. It's 0.01 mm of belt length here.
- **Can the belt slip?** SPEC.md only speaks of the clutch slipping. The belt can too, since a spring that's too soft would otherwise look like a good part. Open, slipping and locked are always about the clutch.
- **What happens to a belt that's worn out?** SPEC.md doesn't say. The run ends there, and further ticks are refused.

## Rules that must always hold
1. Both pulley radii fit the belt's current length, to within 0.01 mm.
2. The clutch locks only when its two speeds meet and it can hold the torque.
3. Every tick is counted in exactly one state: open, slipping or locked.
4. Every change of clutch state is reported once, on the tick when it happens.
5. No part looks good because of energy from nowhere: speed, height and heat are all paid for by the engine.
6. A belt never gets less worn.
7. A bad number is refused by name, and a refused tick changes nothing.
