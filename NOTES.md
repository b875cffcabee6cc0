# Notes

## Rules that must always hold
1. Strong brakes on one axle never excuse a failed balance test on another.
2. Each wheel's force counts exactly once for each brake system that acts on it, and for no other.
3. A wheel that locks is treated under the supplied lockup rule, and that brake is never called
   weak.
4. Brakes that fall short of the supplied strength never pass, unless the lockup rule passes them.
5. Too little load is never blamed on the brakes, and neither it nor a retest hides a real defect.
   A guessed imbalance on a light axle isn't yet a defect, but it never passes. A wheel that the
   opposite lock stopped on a light axle needs load, and earns nothing from the lockup rule. It
   still owes the least effort of a full test.
6. A wheel that drags past the limit never passes.
7. Every wheel with something wrong is named, once, and the worst come first.
8. Nobody is sent for more load that couldn't change the test. Nobody is told to load an axle that
   isn't light for a system that couldn't pass with every wheel at its best. Both go by an axle as
   it was tested.
9. No accepted sheet has a parking run on just one wheel of an axle, or a vehicle whose axles'
   design weights add up to less than its own, or to more than twice that.
10. Every sheet that's accepted gets a report, and a load plan if one is asked for.
11. A plan changes no verdict, and a forecast never counts towards a pass.
12. Every axle with a retest finding is in the plan once, at a weight that isn't light and isn't
    less than it was tested at. One with a "load sensing held" finding is planned to its design
    weight, unless its vehicle has no more room.
13. A plan never takes an axle past its design weight. It leaves a vehicle past its own only by
    raising light axles, and then says by how much.
14. `block_kg` changes nothing but the plan, where no axle weighs less with blocks than it would
    without them. A plan never asks for part of a block without saying so, and its totals and
    forecasts are for the weights that it lists.

## Other rules

### Figures
- A value that's exactly on a limit is within it.
- A printed efficiency is rounded down and an imbalance up, so neither looks better than it is. A
  lockup credit is rounded up to a whole newton, so that a credit equal to the limit meets it. An
  estimated force is rounded up too, and so is each wheel's force in a forecast.
- Forces and weights go up to 4,294,967,295. An unknown field in a sheet or the limits is refused.
- A sheet with several figures that can't be right is refused for the first one, with the truck's
  ahead of the trailer's. One that's also incomplete, as with a one-sided parking brake, is refused
  for that instead.

### Strength
- Each vehicle is judged on its own design weight, for parking too. To hold a whole train, raise the
  truck's parking limit to match.
- A light vehicle that meets every limit passes, since force that was measured is real.
- A wheel's share of a system is in proportion to its axle's design weight. It's named for being
  under its share only when the system doesn't pass. That goes by its best, with any lockup credit,
  but the finding gives the force that was measured. A best isn't in the report's text or JSON.
- A wheel that needs load is named for a retest when its system is retested or fails, and not when
  the system only gets an advisory.
- A required system that acts on no wheel fails, with no wheel named.

### Effort and drag
- Drag and the least effort go by the tested weight, or by the least weight that isn't light, and
  never by the design weight. So a test that isn't light is final for both.
- A wheel that locks too low is named as slipping, which points to the tyre or the rollers. Below
  the least effort, even at 0 N, it gets an advisory and still earns what the lockup rule gives. If
  it's under its share and doesn't need load, it gets its system's verdict.
- Drag isn't subtracted from a wheel's braking force.

### Balance
- Only a turning wheel's force measures its brake and not its tyre. So a wheel that's still turning
  is compared with the force at which the opposite one locked, at that pressure and above, but a
  lock is never the one that's behind. Two locks at one pressure, such as a spring brake's, aren't
  compared.
- An estimated force is never below the reading before it. With no reading before it, the line
  starts from no force at 0 bar, and nothing is estimated for a lock at 0 bar. An estimate is
  reported only if it's past a limit that the readings aren't. It can fail a wheel on an axle that
  isn't light, and can give an advisory on any axle.
- If the main brake has no pressure at which an axle's wheels can be compared, that's a retest on a
  light axle with a lock or a valve, and otherwise an advisory. The backup and parking brakes don't
  need such a pressure. A wheel that's named for falling behind the other's lock gets that finding
  instead, but an estimate takes its place only if it's past the fail limit.

### The order of wheels
- Wheels are ranked by their worst verdict, and then by how far out their force is. Among retests, a
  wheel that may need repair comes before one that only needs load.

### The load plan
- Any retest finding puts its axle in the plan, even at a wheel that also fails. So a light axle
  whose only one is a weak brake is raised, and its next test is final. An axle that was tested over
  its design weight is left at that weight.
- A light axle is topped up even for a system that couldn't pass, since real grip may beat the
  supplied figure.
- A vehicle's planned weight includes the axles that aren't listed, as they were tested. So what
  it's over by includes any overload that it came with.
- If one axle's gain has no room to be rounded up to whole blocks, those behind it may still be.
- A forecast is for the plan's final weights, even if another system asked for some of that load.
- A plan that's read back from JSON with no `part_kg` has 0 there.
