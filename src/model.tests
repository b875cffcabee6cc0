// Compares the library with a slow, plain statement of the rules, on generated sheets and limits.
// The model calls none of the library's functions, and matches readings by their pressure.
import ./brakes
import ./drawn { DrawnLimits, DrawnSheet }
import ./fixtures { usual_limits }
import ./limits { Limits, LockupRule, SystemLimits }
import ./sheet { Axle, Reading, Run, Sheet, System, Vehicle, Wheel, WheelId }
import ./units { Bar, Percent }

// The model's verdicts are 0 for a pass, 1 for an advisory, 2 for a retest and 3 for a fail.
fn newtons(percent: Percent, kg: Int) -> F64 { F64(percent.units * kg * 981) / 100_000.0 }

fn is_light(axle: Axle, rules: Limits) -> Bool {
  F64(axle.weight_kg) < F64(rules.light_below.units * axle.design_kg) / 1000.0
}

fn runs_for(wheel: Wheel, system: System) -> List<Run> {
  wheel.runs.filter(run => run.systems.has(system))
}

fn top_force(run: Run) -> F64 {
  F64((run.readings.map(each => each.newtons) + [run.lock?.newtons else 0]).max() else 0)
}

fn systems_of(rules: Limits) -> List<(System, SystemLimits)> {
  [(:main, rules.main), (:backup, rules.backup), (:parking, rules.parking)]
}

data Tally { force: F64, best: F64, kg: Int, has_lock: Bool, needs_load: Bool }

fn tally(run: Run, axle: Axle, rules: Limits) -> Tally {
  light = is_light(axle, rules)
  has_lock = run.lock is not none and (rules.lockup.on_light_axles or not light)
  credit = (newtons(rules.lockup.credit, axle.design_kg) / 2.0).ceil()
  force = if has_lock { max(top_force(run), credit) } else { top_force(run) }
  needs_load = (run.lock is not none and axle.weight_kg < axle.design_kg)
    or (axle.load_sensing and light and run.systems.has(:main))
  grip = (newtons(rules.grip, axle.design_kg) / 2.0).ceil()
  best = if needs_load { max(force, max(credit, grip)) } else { force }
  Tally { force, best, kg: axle.design_kg, has_lock, needs_load }
}

fn model_strength(vehicle: Vehicle, system: System, floor: limits.Floor, rules: Limits) -> Int {
  wheels = vehicle.axles.flat_map(axle => {
    (runs_for(axle.left, system) + runs_for(axle.right, system)).map(run => tally(run, axle, rules))
  })

  force = wheels.sum(wheel => wheel.force)
  required = newtons(floor.fail_below, vehicle.design_kg).ceil()
  lock_mark = F64(rules.lockup.pass_above.units * wheels.size) / 1000.0
  if force >= newtons(floor.advise_below, vehicle.design_kg) { return 0 }
  if F64(wheels.count(wheel => wheel.has_lock)) > lock_mark { return 0 }
  if force >= required { return 1 }

  all_kg = F64(wheels.sum(wheel => wheel.kg))
  tested = wheels.filter(wheel => not wheel.needs_load)
  if tested.size == wheels.size { return 3 }
  if tested.all(wheel => wheel.force * all_kg >= required * F64(wheel.kg)) { return 2 }
  if wheels.sum(wheel => wheel.best) >= required { return 2 }
  if F64(wheels.count(wheel => wheel.has_lock or wheel.needs_load)) > lock_mark { 2 } else { 3 }
}

// What the wheel gave at this pressure, if that lies between two of its points.
fn between_points(run: Run, bar: Bar) -> Int? {
  var points = [Reading { bar: 0, newtons: 0 }] + run.readings
  if run.lock is some(lock) { points.push(lock) }
  low = try points.last_where(each => each.bar <= bar)
  high = try points.first_where(each => each.bar >= bar)
  if low.bar == bar { return none }
  (rise, span) = (max(Int(high.newtons) - low.newtons, 0), high.bar.units - low.bar.units)
  low.newtons + (rise * (bar.units - low.bar.units) + span - 1) / span
}

fn model_balance(own: Run, other: Run, system: System, axle: Axle, rules: Limits) -> Int {
  ceiling = systems_of(rules)[Int(system)].1.imbalance
  var level = 0, was_compared = false
  for low in own.readings {
    var highs = other.readings.filter(each => each.bar == low.bar)
    was_compared = was_compared
      or highs.any(high => max(high.newtons, low.newtons) >= rules.balance_from_newtons)
    if other.lock is some(lock) and lock.bar <= low.bar { highs.push(lock) }
    for high in highs {
      level = max(level, model_lag(low.newtons, high.newtons, ceiling, rules))
    }
  }

  if level == 0 and not was_compared and system == :main {
    level = if is_light(axle, rules) { 2 } else { 1 }
  }

  if other.lock is some(lock) and between_points(own, lock.bar) is some(low) {
    level = max(level, model_lag(low, lock.newtons, ceiling, rules))
  }

  level
}

fn model_lag(low: Int, high: Int, ceiling: limits.Ceiling, rules: Limits) -> Int {
  if high < rules.balance_from_newtons { return 0 }
  if 1000 * (high - low) > ceiling.fail_above.units * high { return 3 }
  if 1000 * (high - low) > ceiling.advise_above.units * high { 1 } else { 0 }
}

fn model_wheel(wheel: Wheel, opposite: Wheel, axle: Axle, rules: Limits) -> Int {
  drag = F64(wheel.drag_newtons)
  full_kg = (rules.light_below.units * axle.design_kg + 999) / 1000
  var level = 0
  if drag > newtons(rules.drag.advise_above, axle.weight_kg) { level = 1 }
  if drag > newtons(rules.drag.fail_above, axle.weight_kg) {
    level = if drag > newtons(rules.drag.fail_above, full_kg) { 3 } else { 2 }
  }

  for (system, own_limits) in systems_of(rules) {
    for run in runs_for(wheel, system) {
      if top_force(run) < newtons(own_limits.least_effort, axle.weight_kg) {
        level = max(level, if run.lock is none { 3 } else { 1 })
      }

      for other in runs_for(opposite, system) {
        level = max(level, model_balance(run, other, system, axle, rules))
      }
    }
  }

  level
}

fn compare(readings: Sheet, rules: Limits) {
  report = brakes.judge(readings, rules)

  var strengths = List<Int>(), worst_wheel = 0
  for at, fitted in [readings.truck, readings.trailer] {
    vehicle = fitted else continue
    for (system, own) in systems_of(rules) {
      strengths.push(
        model_strength(vehicle, system, if at == 0 { own.truck } else { own.trailer }, rules)
      )
    }

    for index, axle in vehicle.axles {
      for side, (wheel, opposite) in [(axle.left, axle.right), (axle.right, axle.left)] {
        id = WheelId { vehicle: sheet.Role.all[at], axle: index + 1, side: sheet.Side.all[side] }
        level = model_wheel(wheel, opposite, axle, rules)
        named = report.attention.filter(each => each.wheel == id)
        expect named.size <= 1 and (named.first()?.verdict.severity else 0) >= level
        worst_wheel = max(worst_wheel, level)
      }
    }
  }

  expect report.systems.map(system => system.verdict.severity) == strengths
  expect report.verdict.severity == (strengths + [worst_wheel]).max()
  expect report.attention.map(each => -each.verdict.severity).is_sorted()

  // A system that fails on strength always has a wheel to show for it.
  for system in report.systems.filter(each => each.verdict == :fail and each.wheels.size > 0) {
    expect system.findings().any(finding => finding.verdict == :fail)
  }
}

test "the report matches the model's under the usual limits" (
  readings: DrawnSheet,
  lockup: LockupRule,
  light_below: Percent,
) {
  compare(readings.build(), Limits { ..usual_limits(), lockup, light_below })
}

test "the report matches the model's when every limit varies" (
  readings: DrawnSheet,
  rules: DrawnLimits,
) {
  compare(readings.build(), rules.build())
}

test "the report matches the model's under any limits at all" (
  readings: DrawnSheet,
  rules: Limits,
) {
  compare(readings.build(), rules)
}
