import ./fixtures { axle_of, even_axle, locking, turning, usual_limits, vehicle_of }
import ./limits { LockupRule }

fn main_brake(axles: List<Axle>, limits: Limits = usual_limits()) -> Strength {
  judge(:truck, vehicle_of(axles), :main, limits)
}

test "a force that's exactly on a limit is within it" {
  // 50% of 10 t is 49,050 N, and 55% is 53,955 N.
  expect main_brake([axle_of(turning([25_000]), turning([24_049]))]).verdict == :fail
  expect main_brake([axle_of(turning([25_000]), turning([24_050]))]).verdict == :advisory
  expect main_brake([axle_of(turning([27_000]), turning([26_954]))]).verdict == :advisory
  expect main_brake([axle_of(turning([27_000]), turning([26_955]))]).verdict == :pass
}

test "a trailer has its own limit" {
  vehicle = vehicle_of([even_axle(turning([23_000]))])
  expect judge(:truck, vehicle, :main, usual_limits()).verdict == :fail
  expect judge(:trailer, vehicle, :main, usual_limits()).verdict == :advisory
}

test "a wheel counts once, however many readings it has or times its system is named" {
  run = turning([5000, 10_000, 15_000], [:main, :backup, :main])
  vehicle = vehicle_of([even_axle(run), even_axle(turning([1000]))])
  expect judge(:truck, vehicle, :main, usual_limits()).counted_newtons == 32_000
  expect judge(:truck, vehicle, :backup, usual_limits()).counted_newtons == 30_000
}

test "a system gets nothing from the wheels that it doesn't act on" {
  vehicle = vehicle_of([axle_of(turning([30_000]), turning([29_000], [:main, :backup]))])
  expect judge(:truck, vehicle, :backup, usual_limits()).wheels.map(each => each.wheel)
    == [WheelId { vehicle: :truck, axle: 1, side: :right }]
  expect judge(:truck, vehicle, :parking, usual_limits()).verdict == :fail
}

test "a system that isn't fitted passes only if its limit is 0" {
  vehicle = vehicle_of([even_axle(turning([30_000]))])
  expect judge(:truck, vehicle, :backup, usual_limits()).verdict == :fail
  expect judge(:trailer, vehicle, :backup, usual_limits()).verdict == :pass
}

fn with_rule(lockup: LockupRule) -> Limits { Limits { ..usual_limits(), lockup } }

test "an empty lockup rule counts only the force that was measured" {
  strength = main_brake([even_axle(locking([5000, 20_000]))], with_rule(LockupRule {}))
  expect strength.counted_newtons == 40_000 and strength.verdict == :fail
}

test "a credit replaces a locked wheel's force, and only if it's more" {
  limits = with_rule(LockupRule { credit: 60 })  // That's 29,430 N.
  axles: List<Axle> = [axle_of(locking([9000]), turning([9000])), even_axle(locking([31_000]))]
  expect main_brake(axles, limits).wheels.map(wheel => wheel.counted_newtons)
    == [29_430, 9000, 31_000, 31_000]
}

test "a credit that equals the limit meets it, whatever the rounding" {
  design_kg = units.Kilograms(each(7100..7110))
  vehicle = Vehicle { design_kg, axles: [Axle { ..even_axle(locking([9000])), design_kg }] }
  expect judge(:truck, vehicle, :main, with_rule(LockupRule { credit: 50 })).verdict == :advisory
}

test "a system passes on locks only if more than the rule's share of its wheels lock" {
  both = even_axle(locking([20_000]))
  three = main_brake([both, axle_of(locking([20_000]), turning([20_000]))])
  expect three.verdict == :pass and three.passed_on_locks
  expect main_brake([both, even_axle(turning([20_000]))]).verdict == :fail
  expect not main_brake([even_axle(locking([30_000]))]).passed_on_locks
}

test "a lock on a light axle earns nothing, unless the rule says so" {
  rule = each(LockupRule { credit: 60 }, LockupRule { pass_above: 50 })
  light = even_axle(locking([15_000]), weight_kg: 6499)
  expect main_brake([light], with_rule(rule)).verdict == :retest
  expect main_brake([Axle { ..light, weight_kg: 6500 }], with_rule(rule)).verdict == :pass
  expect main_brake([light], with_rule(LockupRule { ..rule, on_light_axles: true })).verdict
    == :pass
}

test "an empty truck whose wheels all lock is retested, however poor the grip" {
  limits = Limits { ..usual_limits(), grip: each(10, 70) }
  expect main_brake([even_axle(locking([6000]), weight_kg: 2000)], limits).verdict == :retest
}

test "a lock calls for more load only while the axle can take more" {
  limits = with_rule(LockupRule {})
  expect main_brake([even_axle(locking([24_524]), weight_kg: 9999)], limits).verdict == :retest
  expect main_brake([even_axle(locking([24_524]), weight_kg: 10_000)], limits).verdict == :fail
  expect main_brake([even_axle(locking([20_000]), weight_kg: 9999)], limits).verdict == :fail
}

test "a vehicle at its design weight calls for load only on a light axle" {
  limits = with_rule(LockupRule {})
  (weight_kg, newtons, design_kg, outcome) = each(
    (9000, 21_597, 19_000, Verdict.fail),
    (8999, 21_597, 19_000, Verdict.retest),
    (8999, 10_000, 19_000, Verdict.fail),
    (6500, 10_000, 16_500, Verdict.fail),
    (6499, 10_000, 16_499, Verdict.retest),
  )
  front = even_axle(locking([Newtons(newtons)]), Kilograms(weight_kg))
  vehicle = Vehicle {
    design_kg: Kilograms(design_kg),
    axles: [front, even_axle(turning([25_000]))],
  }

  expect judge(:truck, vehicle, :main, limits).verdict == outcome
}

test "a weak brake that never locks fails, even on a light axle" {
  expect main_brake([even_axle(turning([5000]), weight_kg: 2000)]).verdict == :fail
}

test "a shortfall fails if a full load couldn't make it up" {
  // Fully loaded, the front could give 68,670 N. That leaves 29,430 N for the rear.
  front = even_axle(locking([6000]), weight_kg: 2000)
  expect main_brake([front, even_axle(turning([14_715]))]).verdict == :retest
  expect main_brake([front, even_axle(turning([14_714]))]).verdict == :fail
}

test "what a full load could make up goes by the supplied grip" {
  // Fully loaded, the front could give 49,050 N at a grip of 50%, and 88,290 N at 90%.
  (grip, rear) = each((units.Percent(50), 24_525), (units.Percent(90), 4905))
  limits = Limits { ..usual_limits(), grip }
  front = even_axle(locking([6000]), weight_kg: 2000)
  expect main_brake([front, even_axle(turning([Newtons(rear)]))], limits).verdict == :retest
  expect main_brake([front, even_axle(turning([Newtons(rear - 1)]))], limits).verdict == :fail
}

test "once an axle isn't light, its own grip counts and the supplied one doesn't" {
  // At 10 t, each front wheel's best is 37,502 N, rounded up. That leaves 11,548 N for a rear one.
  limits = Limits { ..usual_limits(), grip: each(10, 100) }
  front = even_axle(locking([30_001]), weight_kg: 8000)
  expect main_brake([front, even_axle(turning([11_548]))], limits).verdict == :retest
  expect main_brake([front, even_axle(turning([11_547]))], limits).verdict == :fail
}

test "a credit is a wheel's best if it's more, and isn't scaled by the load" {
  limits = with_rule(LockupRule { credit: 45 })  // That's 22,073 N.
  (newtons, best) = each((10_000, 22_073), (19_000, 23_750))
  strength = main_brake([even_axle(locking([Newtons(newtons)]), weight_kg: 8000)], limits)
  expect strength.verdict == :fail and strength.counted_newtons == 2 * 22_073
  expect strength.wheels.all(wheel => wheel.best_newtons == best)
}

test "in a system that couldn't pass, only a light axle needs load" {
  // The front could give 19,620 N a wheel, and the rear 25,000 N, which is over its share.
  limits = Limits { ..with_rule(LockupRule { on_light_axles: each(false, true) }), grip: 40 }
  front = even_axle(locking([6000]), weight_kg: 2000)
  (newtons, outcome) = each((20_000, Verdict.retest), (19_000, Verdict.fail))
  strength = main_brake([front, even_axle(locking([Newtons(newtons)]), weight_kg: 8000)], limits)
  expect strength.verdict == outcome
  expect strength.wheels.map(wheel => wheel.needs_load) == [true, true, false, false]
}

test "an axle that isn't light still needs load if its system could pass on locks" {
  axles: List<Axle> = [
    even_axle(locking([6000]), weight_kg: 2000),
    even_axle(locking([6000]), weight_kg: 8000),
  ]
  strength = main_brake(axles)
  expect strength.verdict == :retest and strength.wheels.all(wheel => wheel.needs_load)
  expect main_brake(axles, with_rule(LockupRule {})).verdict == :fail
}

test "a shortfall is retested if the lockup rule could pass it under load" {
  light = even_axle(locking([6000]), weight_kg: 2000)
  weak = even_axle(turning([3000]))
  expect main_brake([light, light, weak]).verdict == :retest
  expect main_brake([light, light, weak], with_rule(LockupRule {})).verdict == :fail
  expect main_brake([light, light, weak], with_rule(LockupRule { credit: 75 })).verdict == :retest
}

test "a load-sensing valve excuses only the main brake, and only on a light axle" {
  wheel = sheet.Wheel { drag_newtons: 0, runs: [turning([5000]), turning([5000], [:parking])] }
  axle = Axle { weight_kg: 6499, design_kg: 10_000, load_sensing: true, left: wheel, right: wheel }
  expect main_brake([axle]).verdict == :retest
  expect main_brake([Axle { ..axle, weight_kg: 6500 }]).verdict == :fail
  expect judge(:truck, vehicle_of([axle]), :parking, usual_limits()).verdict == :fail
}

fn endings(axle: Axle, system: System = :main) -> List<Ending> {
  judge(:truck, vehicle_of([axle]), system, usual_limits()).wheels.map(wheel => wheel.ending)
}

test "a wheel is stopped only in the system where the opposite one locked, and not behind a valve" {
  axle = axle_of(turning([3000, 5000], [:main, :backup]), locking([3000, 5000]), weight_kg: 2000)
  expect endings(axle) == [:stopped, :light_lock] and endings(axle, :backup) == [:turning]
  expect endings(Axle { ..axle, load_sensing: true }) == [:held_back, :light_lock]
}

test "a lock at 0 bar stops nothing" {
  (bar, ending) = each((units.Bar(0), Ending.turning), (units.Bar(0.01), Ending.stopped))
  point = Reading { bar, newtons: 5000 }
  (left, right) =
    (Run { systems: [:main], readings: [point] }, Run { systems: [:main], lock: point })
  expect endings(axle_of(left, right, weight_kg: 2000))[0] == ending
}

test "a stopped wheel has a held wheel's best, and earns nothing from the lockup rule" {
  limits = with_rule(LockupRule { credit: 60, pass_above: 50, on_light_axles: true })
  strength = main_brake([axle_of(turning([5000]), locking([5000]), weight_kg: 2000)], limits)
  expect strength.verdict == :retest
  expect strength.wheels.map(wheel => (wheel.counted_newtons, wheel.best_newtons))
    == [(5000, 34_335), (29_430, 34_335)]
}
