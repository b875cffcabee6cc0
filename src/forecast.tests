import ./fixtures { even_axle, locking, turning, usual_limits, vehicle_of }
import ./limits { LockupRule }

// The main brake of a truck needs 49,050 N for each axle, and is advised to have 53,955 N.
fn main_at(
  axles: List<Axle>,
  weights: [Kilograms],
  lockup: LockupRule = LockupRule {},
) -> Forecast {
  rules = Limits { ..usual_limits(), lockup }
  tested = strength.judge(:truck, vehicle_of(axles), :main, rules)
  expect tested.verdict == :retest
  at_weights(tested, axles, weights, rules)
}

fn locked(newtons: u32, weight_kg: Kilograms) -> Axle { even_axle(locking([newtons]), weight_kg) }

fn held_back(newtons: u32, weight_kg: Kilograms) -> Axle {
  Axle { ..even_axle(turning([newtons]), weight_kg), load_sensing: true }
}

test "a locked wheel's highest force grows with the weight, and each is rounded up" {
  axle = even_axle(locking([10_000, 9000]), 3000)
  expect main_at([axle], [6500])
    == Forecast { system: :main, outcome: :short, newtons: 2 * 21_667, required_newtons: 49_050 }
}

test "a wheel that was held back gets the supplied grip, or its highest force if that's more" {
  expect main_at([held_back(9000, 3000)], [6500]).newtons == 2 * 22_318
  expect main_at([held_back(23_000, 3000)], [6500]).newtons == 2 * 23_000
}

test "a wheel that needs load earns the lockup credit, if that's more" {
  axle = each(locked(9000, 3000), held_back(9000, 3000))
  expect main_at([axle], [6500], LockupRule { credit: 60 }).newtons == 2 * 29_430
  expect main_at([axle], [10_000], LockupRule { credit: 60 }) == main_at([axle], [10_000])
}

test "other wheels count as they were tested, whatever their axle would weigh" {
  axles = [even_axle(turning([25_000]), 3000), locked(1000, 10_000), locked(9000, 3000)]
  rules = LockupRule { credit: 50 }
  expect main_at(axles, [6500, 10_000, 9000], rules).newtons == 2 * (25_000 + 24_525 + 27_000)
}

test "a force that's exactly on a limit reaches it" {
  (weight_kg, outcome) = each(
    (8174, Outcome.short),
    (8175, Outcome.advisory),
    (8992, Outcome.advisory),
    (8993, Outcome.pass),
  )

  expect main_at([locked(9000, 3000)], [Kilograms(weight_kg)]).outcome == outcome
}

test "a pass on locks comes after a pass by force, and before an advisory" {
  rule = LockupRule { pass_above: 50 }
  axle = each(locked(9000, 3000), held_back(9000, 3000))
  expect main_at([axle], [each(6500, 7500)], rule).outcome == :pass_on_locks
  expect main_at([locked(9000, 3000)], [8175], rule).outcome == :pass_on_locks
  expect main_at([axle], [9000], rule).outcome == :pass
}

test "a lock that was accepted still counts towards a pass on locks" {
  rule = LockupRule { pass_above: 50 }
  light = locked(9000, 3000)
  expect main_at([locked(25_000, 10_000), light], [10_000, 6500], rule).outcome == :pass_on_locks
  expect main_at([even_axle(turning([25_000])), light], [10_000, 6500], rule).outcome == :short
}
