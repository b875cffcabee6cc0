# Notes

## Open questions
Should an axle be planned to its design weight if a valve held it back, but its brakes were strong
enough anyway? The ticket's "must hold" could be read that way, but its rule goes by the finding,
and such an axle has none. Today it's listed only for another retest finding, such as drag, and is
then raised like any light axle.

Should a stopped wheel's least effort go by its tested weight, as a held wheel's does? The ticket
says to judge it as before, so it goes by the least weight that isn't light. A very light axle can
then still fail if its test stops at the first lock, which sits badly with rule 5. Under the
example's limits, an 8,000 kg axle does if that lock comes below 2,551 N.

## Rules that must always hold
1. Strong brakes on one axle never excuse a failed balance test on another.
2. Each wheel's force counts exactly once for each brake system that acts on it, and for no other.
3. A wheel that locks is treated under the supplied lockup rule, and that brake is never called weak.
4. Brakes that fall short of the supplied strength never pass, unless the lockup rule passes them.
5. Too little load is never blamed on the brakes, and neither it nor a retest hides a real defect.
   A guessed imbalance on a light axle isn't yet a defect, but it never passes. A wheel that the
   opposite lock stopped on a light axle needs load, and earns nothing from the lockup rule.
6. A wheel that drags past the limit never passes.
7. Every wheel with something wrong is named, once, and the worst come first.
8. Nobody is sent for more load that couldn't change the test. Nobody is told to load an axle that
   isn't light for a system that couldn't pass with every wheel at its best. Both go by an axle as
   it was tested.
9. Every sheet that's accepted gets a report, and a load plan if one is asked for.
10. A plan never takes an axle past its design weight. It leaves a vehicle past its own only by
    raising light axles, and then says by how much.
11. Every axle with a retest finding is in the plan once, at a weight that isn't light and isn't
    less than it was tested at.
12. A plan changes no verdict, and a forecast never counts towards a pass.
13. `block_kg` changes nothing but the plan.
14. No axle is planned to weigh less with blocks than it would without them.
15. A plan's totals and forecasts are for the weights that it lists.
16. An axle with a "load sensing held" finding is planned to its design weight, unless its vehicle
    has no more room.
17. No accepted sheet has a parking run on just one wheel of an axle.
18. No accepted sheet has a vehicle whose axles' design weights add up to less than its own, or to
    more than twice that.
19. A plan never asks for part of a block without saying so.

## Other rules
- A kilogram weighs 9.81 N. A value that's exactly on a limit is within it.
- A printed efficiency is rounded down and an imbalance up, so neither looks better than it is. A
  lockup credit is rounded up to a whole newton, so that a credit equal to the limit meets it.
- Drag isn't subtracted from a wheel's braking force.
- Each vehicle is judged on its own design weight, for parking too. To hold a whole train, raise the
  truck's parking limit to match.
- A light vehicle that meets every limit passes, since force that was measured is real.
- A load-sensing valve holds a wheel back only on a light axle. Drag and the least effort go by the
  tested weight, or by the least weight that isn't light, and never by the design weight. So a test
  that isn't light is final. Both rules follow the supplied `light_below`, as the inspection does.
- A lockup rule can credit a locked wheel with a force, pass a system on the share of its wheels
  that lock, do both, or do neither. It also says whether a lock on a light axle qualifies.
- A wheel's share of a system is in proportion to its axle's design weight. It's named for being
  under its share only when the system doesn't pass. That goes by its best, with any lockup credit,
  but the finding gives the force that was measured. A best isn't in the report's text or JSON.
- Each axle's best takes all that its vehicle lacks, even if another axle's does too.
- A wheel that needs load is named for a retest when its system is retested or fails, and not when
  the system only gets an advisory.
- A wheel that locks and doesn't need load can leave its system short. If it's under its share, it's
  named as slipping, which points to the tyre or the rollers.
- A wheel that locks below the least effort, even at 0 N, gets an advisory, and still earns what the
  lockup rule gives. One that keeps turning below it fails, at any load, and with or without load
  sensing.
- A wheel's balance is judged only at pressures below its own lock, since those measure the brake
  and not the tyre. So two locks at one pressure aren't compared, and nor are a spring brake's.
- A wheel that's still turning is compared with the force at which the opposite one locked, at that
  pressure and above.
- An estimated force is rounded up, and is never below the reading before it. With no reading before
  it, the line starts from no force at 0 bar. Nothing is estimated for a lock at 0 bar, which is a
  spring brake's. An estimate is reported only if it's past a limit that the readings aren't.
- An estimate can fail a wheel on an axle that isn't light, and can give an advisory on any axle.
- Balance is judged only where a system acts on both wheels of an axle.
- If the main brake has no pressure at which an axle's wheels can be compared, that's a retest on a
  light axle with a lock or a valve, and otherwise an advisory. The backup and parking brakes don't
  need such a pressure. A wheel that's named for falling behind the other's lock gets that finding
  instead, but an estimate takes its place only if it's past the fail limit.
- Drag that's over the limit on a light axle is a retest if it would be within it once the axle was
  no longer light. Otherwise it's a fail.
- Wheels are ranked by their worst verdict, and then by how far out their force is. Among retests, a
  wheel that may need repair comes before one that only needs load.
- A required system that acts on no wheel fails, with no wheel named.
- A sheet with several figures that can't be right is refused for the first one. One that's also
  incomplete, as with a one-sided parking brake, is refused for that instead.
- An unknown field in a sheet or the limits is refused. Forces and weights go up to 4,294,967,295.
- Any retest finding puts its axle in the plan, even at a wheel that also fails. An axle that was
  tested over its design weight is left at that weight.
- A vehicle's planned weight includes the axles that aren't listed, as they were tested. So what
  it's over by includes any overload that it came with.
- A forecast is rounded up wheel by wheel, and is for the plan's final weights, even if another
  system asked for some of that load.
- A light axle is topped up even for a system that couldn't pass, since real grip may beat the
  supplied figure.
- A light axle whose only retest finding is a weak brake is raised, so that its next test is final.
- If a vehicle has room to round up only some of its axles' gains, they're taken from the front. One
  that doesn't fit is passed over, and those behind it may still be rounded.
- A light axle's gain isn't rounded up if its vehicle is already over its design weight.
- A plan that's read back from JSON with no `part_kg` has 0 there.
