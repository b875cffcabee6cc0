import ./fixtures { axle_of, locking, turning, usual_limits }
import ./sheet { Reading, Side }

fn finding(side: Side, axle: Axle, system: System = :main) -> Finding? {
  judge(WheelId { vehicle: :truck, axle: 1, side }, axle, system, usual_limits())
}

// Returns the left wheel's verdict and the right one's.
fn verdicts(axle: Axle, system: System = :main) -> (Verdict, Verdict) {
  (
    finding(:left, axle, system)?.verdict else :pass,
    finding(:right, axle, system)?.verdict else :pass,
  )
}

test "the lower wheel is named, once it's past a limit" {
  expect verdicts(axle_of(turning([75_000]), turning([100_000]))) == (:pass, :pass)
  expect verdicts(axle_of(turning([74_999]), turning([100_000]))) == (:advisory, :pass)
  expect verdicts(axle_of(turning([100_000]), turning([70_000]))) == (:pass, :advisory)
  expect verdicts(axle_of(turning([100_000]), turning([69_999]))) == (:pass, :fail)
}

test "a brake that lags and then catches up fails, at its worst pressure" {
  axle = axle_of(turning([3000, 4000, 20_000]), turning([5000, 10_000, 20_000]))
  expect finding(:left, axle)?.issue == :imbalance(Imbalance {
    system: :main,
    bar: 2,
    newtons: 4000,
    other_newtons: 10_000,
    percent: 60,
  })
}

test "forces that are too small to compare are left out" {
  expect verdicts(axle_of(turning([0, 9000]), turning([1999, 9000]))) == (:pass, :pass)
  expect verdicts(axle_of(turning([0, 9000]), turning([2000, 9000]))) == (:fail, :pass)
}

test "a wheel isn't out of balance for locking early" {
  expect verdicts(axle_of(locking([5000, 5500]), turning([5000, 15_000, 30_000]))) == (:pass, :pass)
  expect verdicts(axle_of(locking([5000, 5500]), locking([5000, 15_000, 30_000]))) == (:pass, :pass)
}

test "a wheel that keeps turning is held to the force at which the other one locked" {
  lock = Reading { bar: 1.5, newtons: 10_000 }
  locked = Run { ..turning([3000]), lock }
  expect verdicts(axle_of(locked, turning([3000, 6000, 12_000]))) == (:pass, :fail)
}

test "neither a later lock nor a light axle excuses a lag" {
  axle = axle_of(locking([2000, 4000, 9000]), locking([6000, 9000]), weight_kg: 2000)
  expect verdicts(axle) == (:fail, :pass)
}

test "a main brake that was never compared doesn't simply pass" {
  (left, right) =
    each((locking([9000]), locking([9000])), (locking([1000, 9000]), turning([1000, 9000])))

  expect verdicts(axle_of(left, right, weight_kg: 3000)) == (:retest, :retest)
  expect verdicts(axle_of(left, right)) == (:advisory, :advisory)
}

test "each system has its own limit, and needs both wheels" {
  axle = axle_of(turning([6000], [:main, :backup, :parking]), turning([10_000], [:main, :parking]))
  expect verdicts(axle, :main) == (:fail, :pass)
  expect verdicts(axle, :parking) == (:pass, :pass)
  expect verdicts(axle, :backup) == (:pass, :pass)
}
