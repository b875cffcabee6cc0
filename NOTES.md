# Notes

## Open questions about the spec
- **How near to full is full enough?** Here a lock calls for more load until its axle or its vehicle
  is at the design weight. So a truck with 23% efficiency can be retested at 1 kg under that, and
  only fail once it's reached. The alternative is to scale a lock's force by the load that's left to
  add, and fail what would still be short. That assumes that grip doesn't change with load.
- **Does a load-sensing valve still cut the force once its axle isn't light?** Here it doesn't. With
  the example's limits, the same short readings are a retest at 64% load and "weak" at 65%. If real
  valves cut up to a full load, a sound brake can fail, and they should be treated like a lock.
- **Which load settles drag and the least effort?** Both limits grow with the weight, and any test
  that isn't light is final. So 2,600 N of drag fails a 10 t axle at 6.5 t or less, and passes at
  10 t. The alternative is to hold both against the design weight.
- **Should readings that can't be right be refused?** Here they're believed. A `design_kg` that's
  typed in tonnes passes weak brakes at an efficiency of 10,000%. Wheels that all lock at 0 N, or at
  0 bar on the main brake, get only an advisory. Refusing them takes limits that the spec lacks.
- **What if a wheel wasn't read at the pressure where the opposite one locked?** Here its force at
  that pressure is estimated, on the straight line between its points on either side, and it can
  fail on that. The report says that it's an estimate, and a real reading there takes its place. A
  brake whose force levels off between two distant readings can be failed wrongly until it's read.
  Refusing such a sheet would refuse most axles whose wheels both lock, and an advisory would send
  the truck to its inspection.
- **Which lockup rules are there?** The spec only says that one is supplied. A rule here can credit
  a locked wheel with a force, pass a system on the share of its wheels that lock, do both, or do
  neither. It also says whether a lock on a light axle qualifies.
- **Can a wheel that locks fail on balance?** Here it can, but only at a pressure below the one at
  which it locked, since that measures the brake and not the tyre. So the forces of two locks at one
  pressure aren't compared: 12,000 N against 30,000 N passes if both lock at 6 bar, and fails if the
  weaker one locks at 6.01. Nor are a spring brake's two locks. Some inspection manuals waive
  balance altogether when both wheels lock, so this may be stricter than the inspection.
- **Is a light test always void?** Here it isn't. Force that was measured is real, so a light
  vehicle that meets every limit passes. A brake that neither locks nor has a valve has to give the
  least effort of a full test, though. Some inspections refuse to test a light vehicle at all.
- **Does the truck's parking brake have to hold the trailer too?** Here each vehicle is judged on
  its own design weight. To hold a whole train, raise the truck's parking limit to match.

## Rules that must always hold
1. Strong brakes on one axle never excuse a failed balance test on another.
2. Each wheel's force counts exactly once for each brake system that acts on it, and for no other.
3. A wheel that locks is treated under the supplied lockup rule, and that brake is never called weak.
4. Brakes that fall short of the supplied strength never pass, unless the lockup rule passes them.
5. Too little load is never blamed on the brakes, and neither it nor a retest hides a real defect.
6. A wheel that drags past the limit never passes.
7. Every wheel with something wrong is named, once, and the worst come first.
8. Nobody is sent for more load that couldn't change the test.

## Other rules
- A kilogram weighs 9.81 N. A value that's exactly on a limit is within it.
- A printed efficiency is rounded down and an imbalance up, so neither looks better than it is. A
  lockup credit is rounded up to a whole newton, so that a credit equal to the limit meets it.
- Drag isn't subtracted from a wheel's braking force.
- A wheel's share of a system is in proportion to its axle's design weight. It's named for being
  under its share only when the system doesn't pass. That counts any lockup credit, but the finding
  gives the force that was measured.
- A wheel that needs load is named for a retest when its system is retested or fails, and not when
  the system only gets an advisory.
- A wheel that locks on an axle that can't take more load can leave its system short. That's a fail,
  and the wheel is named as slipping, which points to the tyre or the rollers.
- A wheel that locks below the least effort gets an advisory, and still earns what the lockup rule
  gives. One that keeps turning below it fails, at any load, and with or without load sensing.
- A wheel that's still turning is compared with the force at which the opposite one locked, at that
  pressure and above.
- An estimated force is rounded up, and is never below the reading before it. With no reading before
  it, the line starts from no force at 0 bar. Nothing is estimated for a lock at 0 bar, which is a
  spring brake's. An estimate is reported only if its verdict is worse than the readings'.
- Balance is judged only where a system acts on both wheels of an axle.
- If the main brake has no pressure at which an axle's wheels can be compared, that's a retest on a
  light axle with a lock or a valve, and otherwise an advisory. The backup and parking brakes don't
  need such a pressure. A wheel that's named for falling behind the other's lock gets that finding
  instead.
- Drag that's over the limit on a light axle is a retest if it would be within it once the axle was
  no longer light. Otherwise it's a fail.
- Wheels are ranked by their worst verdict, and then by how far out their force is. Among retests, a
  wheel that may need repair comes before one that only needs load.
- A required system that acts on no wheel fails, with no wheel named.
- An unknown field in a sheet or the limits is refused. Forces and weights go up to 4,294,967,295.
- An efficiency that's too large to hold panics, and the command exits with 101. That takes over two
  million axles on one vehicle.
