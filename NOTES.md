# Notes

## Open questions about the spec
- **Which lockup rules are there?** The spec only says that one is supplied. A rule here can credit
  a locked wheel with a force, pass a system on the share of its wheels that lock, do both, or do
  neither. It also says whether a lock on a light axle qualifies.
- **Can a wheel that locks fail on balance?** Here it can, but only on a reading from before it
  locked, since that measures the brake and not the tyre. Some inspection manuals waive balance
  altogether when both wheels lock, so this may be stricter than the inspection.
- **Is a light test always void?** Here it isn't. Force that was measured is real, so a light
  vehicle that meets every limit passes. Some inspections refuse to test a light vehicle at all.
- **Does the truck's parking brake have to hold the trailer too?** Here each vehicle is judged on
  its own design weight. To hold a whole train, raise the truck's parking limit to match.

## Rules that must always hold
1. Strong brakes on one axle never excuse a failed balance test on another.
2. Each wheel's force counts exactly once for each brake system that acts on it, and for no other.
3. A wheel that locks is treated under the supplied lockup rule, and is never called weak.
4. Brakes that fall short of the supplied strength never pass, unless the lockup rule passes them.
5. Too little load is never blamed on the brakes, and a retest never hides a real defect.
6. A wheel that drags past the limit never passes.
7. Every wheel with something wrong is named, once, and the worst come first.
