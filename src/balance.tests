import ./fixtures { axle_of, locking, turning, usual_limits }
import ./sheet { Reading, Side }

fn finding(side: Side, axle: Axle, system: System = :main) -> Finding? {
  judge(WheelId { vehicle: :truck, axle: 1, side }, axle, system, usual_limits())
}

// Returns the left wheel's verdict and the right one's.
fn verdicts(axle: Axle, system: System = :main) -> (Verdict, Verdict) {
  (
    finding(:left, axle, system)?.verdict else :pass,
    finding(:right, axle, system)?.verdict else :pass,
  )
}

test "the lower wheel is named, once it's past a limit" {
  expect verdicts(axle_of(turning([75_000]), turning([100_000]))) == (:pass, :pass)
  expect verdicts(axle_of(turning([74_999]), turning([100_000]))) == (:advisory, :pass)
  expect verdicts(axle_of(turning([100_000]), turning([70_000]))) == (:pass, :advisory)
  expect verdicts(axle_of(turning([100_000]), turning([69_999]))) == (:pass, :fail)
}

test "a brake that lags and then catches up fails, at its worst pressure" {
  axle = axle_of(turning([3000, 4000, 20_000]), turning([5000, 10_000, 20_000]))
  expect finding(:left, axle)?.issue == :imbalance(Imbalance {
    system: :main,
    bar: 2,
    newtons: 4000,
    other_newtons: 10_000,
    percent: 60,
  })
}

test "forces that are too small to compare are left out" {
  expect verdicts(axle_of(turning([0, 9000]), turning([1999, 9000]))) == (:pass, :pass)
  expect verdicts(axle_of(turning([0, 9000]), turning([2000, 9000]))) == (:fail, :pass)
}

test "a wheel isn't out of balance for locking early" {
  expect verdicts(axle_of(locking([5000, 5500]), turning([5000, 15_000, 30_000]))) == (:pass, :pass)
  expect verdicts(axle_of(locking([5000, 5500]), locking([5000, 15_000, 30_000]))) == (:pass, :pass)
}

test "a wheel that keeps turning is held to the force at which the other one locked" {
  lock = Reading { bar: 1.5, newtons: 10_000 }
  locked = Run { ..turning([3000]), lock }
  expect verdicts(axle_of(locked, turning([3000, 6000, 12_000]))) == (:pass, :fail)
}

// A run of the main brake, from pairs of a pressure and a force.
fn run_of(points: [(Bar, Newtons)], lock: (Bar, Newtons)? = none) -> Run {
  Run {
    systems: [:main],
    readings: points.map(((bar, newtons)) => Reading { bar, newtons }),
    lock: lock.map(((bar, newtons)) => Reading { bar, newtons }),
  }
}

test "a wheel that wasn't read where the other one locked is judged on an estimate" {
  left = run_of([(1, 5000)], lock: (3, 15_000))
  right = each(run_of([(1, 4800)], lock: (6, 14_000)), run_of([(1, 4800), (6, 14_000)]))
  expect verdicts(axle_of(left, right)) == (:pass, :fail)
  expect finding(:right, axle_of(left, right))?.issue == :imbalance(Imbalance {
    system: :main,
    bar: 3,
    newtons: 8480,
    other_newtons: 15_000,
    percent: 43.5,
    is_estimate: true,
  })
}

test "a reading at that pressure takes the place of the estimate" {
  left = run_of([(1, 5000)], lock: (3, 15_000))
  strong = axle_of(left, run_of([(1, 4800), (3, 13_000)], lock: (6, 14_000)))
  expect verdicts(strong) == (:pass, :pass)

  weak = axle_of(left, run_of([(1, 4800), (3, 8000)], lock: (6, 14_000)))
  expect finding(:right, weak)?.issue == :imbalance(Imbalance {
    system: :main,
    bar: 3,
    newtons: 8000,
    other_newtons: 15_000,
    percent: 46.7,
  })
}

test "an estimate is rounded up, and never falls below the reading before it" {
  left = run_of([(1, 5000)], lock: (2, 10_000))
  expect verdicts(axle_of(left, run_of([(1, 5000)], lock: (4, 10_998)))) == (:pass, :advisory)
  expect verdicts(axle_of(left, run_of([(1, 5000)], lock: (4, 10_997)))) == (:pass, :fail)
  expect verdicts(axle_of(left, run_of([(1, 7500)], lock: (4, 100)))).1 == :pass
}

test "an estimate is reported only if it's worse than what was read" {
  left = run_of([(1, 5000)], lock: (3, 15_000))
  (newtons, bar) = each((3000, 1), (3600, 3))  // At 1 bar, these are a fail and an advisory.
  found = finding(:right, axle_of(left, run_of([(1, Newtons(newtons))], lock: (6, 14_000))))
  expect found?.verdict == :fail and found?.issue is some(:imbalance(lag)) and lag.bar == Bar(bar)
}

test "a wheel with no earlier reading is estimated from no force at 0 bar" {
  left = run_of([], lock: (3, 6000))
  expect verdicts(axle_of(left, run_of([], lock: (6, 6000)))) == (:advisory, :fail)

  far = axle_of(left, run_of([], lock: (6, 6000)), 3000)
  expect verdicts(far) == (:retest, :retest)
  expect finding(:right, far)?.issue is some(:imbalance(lag)) and lag.newtons == 3000

  near = axle_of(left, run_of([], lock: (4.2, 6000)), 3000)
  expect verdicts(near) == (:retest, :retest)
  expect finding(:right, near)?.issue is some(:balance_unknown(_))
}

test "on a light axle, only a fail that rests on an estimate becomes a retest" {
  left = run_of([(1, 5000)], lock: (3, 15_000))
  (first, last, outcome) = each(
    (5000, 14_000, Verdict.retest),
    (3600, 14_000, Verdict.retest),    // The readings give an advisory.
    (3000, 14_000, Verdict.fail),      // The readings fail it.
    (5000, 10_499, Verdict.fail),      // So does its highest force.
    (5000, 20_000, Verdict.advisory),  // The estimate is 11,000 N.
  )

  right = run_of([(1, Newtons(first))], lock: (6, Newtons(last)))
  expect verdicts(axle_of(left, right, weight_kg: 3000)) == (:pass, outcome)
}

test "nothing is estimated from a spring brake's lock at 0 bar" {
  spring = Run { ..run_of([], lock: (0, 15_000)), systems: [:main, :parking] }
  later = Run { ..spring, lock: Reading { bar: 0.5, newtons: 9000 } }
  expect verdicts(axle_of(spring, later), :parking) == (:pass, :pass)
}

test "an estimate holds for the largest pressures and forces" {
  (bar, newtons) = (Bar(Bar.units(Int.max_value())), Newtons(4_294_967_295))
  left = run_of([(1, 5000)], lock: (Bar(bar - 1), newtons))
  expect verdicts(axle_of(left, run_of([(1, 5000)], lock: (bar, newtons)))) == (:pass, :pass)
}

test "neither a later lock nor a light axle excuses a lag" {
  axle = axle_of(locking([2000, 4000, 9000]), locking([6000, 9000]), weight_kg: 2000)
  expect verdicts(axle) == (:fail, :pass)
}

test "a main brake that was never compared doesn't simply pass" {
  (left, right) =
    each((locking([9000]), locking([9000])), (locking([1000, 9000]), turning([1000, 9000])))

  expect verdicts(axle_of(left, right, weight_kg: 3000)) == (:retest, :retest)
  expect verdicts(axle_of(left, right)) == (:advisory, :advisory)
}

test "forces that are too small to compare call for load only if a valve cut them" {
  axle = axle_of(turning([1900]), turning([1900]), weight_kg: 3000)
  expect verdicts(axle) == (:advisory, :advisory)
  expect verdicts(Axle { ..axle, load_sensing: true }) == (:retest, :retest)
}

test "each system has its own limit, and needs both wheels" {
  axle = axle_of(turning([6000], [:main, :backup, :parking]), turning([10_000], [:main, :parking]))
  expect verdicts(axle, :main) == (:fail, :pass)
  expect verdicts(axle, :parking) == (:pass, :pass)
  expect verdicts(axle, :backup) == (:pass, :pass)
}
