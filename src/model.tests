// Compares the library with a slow, plain statement of the rules, on generated sheets and limits.
// The model calls none of the library's functions, and matches readings by their pressure.
import ./brakes
import ./drawn { DrawnLimits, DrawnSheet }
import ./findings { Attention, Drag, Finding, Imbalance, Issue, Limited, OfSystem, Shortfall }
import ./fixtures { usual_limits }
import ./limits { Ceiling, Floor, Limits, LockupRule, SystemLimits }
import ./sheet { Axle, Reading, Role, Run, Sheet, Side, System, Vehicle, WheelId }
import ./strength { Contribution, Ending, Strength }
import ./units { Bar, Newtons, Percent, Tenths }
import ./verdict { Verdict }

const best_first: List<Verdict> = [:pass, :advisory, :retest, :fail]

fn level(outcome: Verdict?) -> Int {
  best_first.find(outcome else :pass) else panic("it's listed")
}

fn divide_up(a: Int, b: Int) -> Int { (a + b - 1) / b }
fn at_least(percent: Percent, kg: Int) -> Int { divide_up(percent.units * kg * 981, 100_000) }
fn at_most(percent: Percent, kg: Int) -> Int { percent.units * kg * 981 / 100_000 }

fn is_light(axle: Axle, rules: Limits) -> Bool {
  F64(axle.weight_kg) < F64(rules.light_below.units * axle.design_kg) / 1000.0
}

fn full_kg(axle: Axle, rules: Limits) -> Int {
  divide_up(rules.light_below.units * axle.design_kg, 1000)
}

fn has_valve(axle: Axle, run: Run, rules: Limits) -> Bool {
  axle.load_sensing and is_light(axle, rules) and run.systems.has(:main)
}

fn run_for(axle: Axle, side: Side, system: System) -> Run? {
  runs = if side == :left { axle.left.runs } else { axle.right.runs }
  runs.filter(run => run.systems.has(system)).first()
}

fn top_force(run: Run) -> Newtons {
  (run.readings.map(each => each.newtons) + [run.lock?.newtons else 0]).max() else 0
}

fn systems_of(rules: Limits) -> List<(System, SystemLimits)> {
  [(:main, rules.main), (:backup, rules.backup), (:parking, rules.parking)]
}

fn wheels_of(role: Role, vehicle: Vehicle) -> List<(WheelId, Axle)> {
  var wheels = List<(WheelId, Axle)>()
  for at, axle in vehicle.axles {
    for side in Side.all {
      wheels.push((WheelId { vehicle: role, axle: at + 1, side }, axle))
    }
  }

  wheels
}

// The pressure at which the opposite wheel locked is the highest at which this one was read.
fn ends_at_other_lock(run: Run, axle: Axle, side: Side, system: System) -> Bool {
  lock = run_for(axle, if side == :left { :right } else { :left }, system)?.lock else return false
  lock.bar != 0 and run.readings.map(each => each.bar).max() == lock.bar
}

fn tally(
  wheel: WheelId,
  system: System,
  run: Run,
  axle: Axle,
  spare_kg: Int,
  rules: Limits,
) -> Contribution {
  light = is_light(axle, rules)
  has_room = light or (spare_kg > 0 and axle.weight_kg < axle.design_kg)
  (has_lock, measured_newtons) = (run.lock is not none, top_force(run))
  is_accepted = has_lock and (rules.lockup.on_light_axles or not light)
  is_held = has_valve(axle, run, rules)
  is_stopped = light and not has_lock and ends_at_other_lock(run, axle, wheel.side, system)
  credit = if is_accepted { divide_up(at_least(rules.lockup.credit, axle.design_kg), 2) } else { 0 }
  ending: Ending = match (is_accepted, has_lock, is_held) {
    (true, _, _) => :accepted_lock
    (_, true, _) => :light_lock
    (_, _, true) => :held_back
    else => if is_stopped { :stopped } else { :turning }
  }

  counted_newtons = max(Int(measured_newtons), credit)
  needs_load = (has_lock and has_room) or is_held or is_stopped
  var bests: List<Int> = [counted_newtons]
  if needs_load and light {
    bests.push(divide_up(at_least(rules.lockup.credit, axle.design_kg), 2))
    bests.push(divide_up(at_least(rules.grip, axle.design_kg), 2))
  } else if needs_load {
    most_kg = min(Int(axle.design_kg), axle.weight_kg + spare_kg)
    bests.push(divide_up(measured_newtons * most_kg, axle.weight_kg))
  }

  Contribution {
    wheel,
    ending,
    measured_newtons,
    counted_newtons,
    needs_load,
    axle_design_kg: axle.design_kg,
    best_newtons: bests.max() else panic("it has one"),
  }
}

fn share(wheel: Contribution, wheels: [Contribution], force: Int) -> Int {
  divide_up(force * wheel.axle_design_kg, wheels.sum(each => Int(each.axle_design_kg)))
}

fn is_hopeless(wheels: [Contribution], required: Int, rules: Limits) -> Bool {
  locks = wheels.count(wheel => wheel.needs_load or wheel.ending == :accepted_lock)
  wheels.sum(wheel => wheel.best_newtons) < required
    and 1000 * locks <= rules.lockup.pass_above.units * wheels.size
}

fn model_shortfall(wheels: [Contribution], required: Int, hopeless: Bool) -> Verdict {
  tested = wheels.filter(wheel => not wheel.needs_load)
  if tested.size == wheels.size { return :fail }
  if tested.all(wheel => wheel.best_newtons >= share(wheel, wheels, required)) { return :retest }
  if hopeless { :fail } else { :retest }
}

fn model_strength(
  role: Role,
  vehicle: Vehicle,
  system: System,
  floor: Floor,
  rules: Limits,
) -> Strength {
  spare_kg = vehicle.design_kg - vehicle.axles.sum(axle => Int(axle.weight_kg))
  var wheels = wheels_of(role, vehicle).filter_map(((id, axle)) => {
    run_for(axle, id.side, system).map(run => tally(id, system, run, axle, spare_kg, rules))
  })

  force = wheels.sum(wheel => wheel.counted_newtons)
  required = at_least(floor.fail_below, vehicle.design_kg)
  advised = at_least(floor.advise_below, vehicle.design_kg)
  locks = wheels.count(wheel => wheel.ending == :accepted_lock)
  has_locks = 1000 * locks > rules.lockup.pass_above.units * wheels.size
  hopeless = force < required and not has_locks and is_hopeless(wheels, required, rules)
  for edit each in wheels {
    if hopeless and not is_light(vehicle.axles[each.wheel.axle - 1], rules) {
      each.needs_load = false
    }
  }

  var outcome = Verdict.pass
  if force < advised and not has_locks {
    outcome = if force < required { model_shortfall(wheels, required, hopeless) } else { :advisory }
  }

  Strength {
    vehicle: role,
    system,
    verdict: outcome,
    efficiency: Tenths.units(force * 100_000 / (981 * Int(vehicle.design_kg))),
    counted_newtons: force,
    required_newtons: required,
    advised_newtons: advised,
    passed_on_locks: force < advised and has_locks,
    wheels,
  }
}

// Why a system that doesn't pass names this wheel, if it does.
fn model_blame(wheel: Contribution, whole: Strength) -> Finding? {
  if wheel.needs_load {
    if whole.verdict is :pass | :advisory { return none }
    limited = Limited { system: whole.system, newtons: wheel.measured_newtons }
    has_lock = wheel.ending is :accepted_lock | :light_lock
    var issue: Issue = if has_lock { :locked_early(limited) } else { :held_back(limited) }
    if wheel.ending == :stopped { issue = :stopped_early(limited) }
    return Finding { wheel: wheel.wheel, verdict: :retest, issue }
  }

  needed_newtons = match whole.verdict {
    :pass => 0
    :advisory => share(wheel, whole.wheels, whole.advised_newtons)
    :retest | :fail => share(wheel, whole.wheels, whole.required_newtons)
  }

  if wheel.best_newtons >= needed_newtons { return none }
  short = Shortfall { system: whole.system, newtons: wheel.measured_newtons, needed_newtons }
  issue: Issue = if wheel.ending == :accepted_lock { :slipping(short) } else { :weak(short) }
  Finding { wheel: wheel.wheel, verdict: whole.verdict, issue }
}

// What the wheel gave at this pressure, if that lies between two of its points.
fn between_points(run: Run, bar: Bar) -> Reading? {
  var points = [Reading { bar: 0, newtons: 0 }] + run.readings
  if run.lock is some(lock) { points.push(lock) }
  low = try points.last_where(each => each.bar <= bar)
  high = try points.first_where(each => each.bar >= bar)
  if low.bar == bar { return none }
  rise = max(Int(high.newtons) - low.newtons, 0) * (bar.units - low.bar.units)
  Reading { bar, newtons: Newtons(low.newtons + divide_up(rise, high.bar.units - low.bar.units)) }
}

fn model_lag(low: Reading, high: Reading, system: System, rules: Limits) -> Imbalance? {
  if high.newtons < rules.balance_from_newtons or high.newtons <= low.newtons { return none }
  percent = Percent(Tenths.units(divide_up(1000 * (Int(high.newtons) - low.newtons), high.newtons)))
  Imbalance { system, bar: low.bar, newtons: low.newtons, other_newtons: high.newtons, percent }
}

fn grade(wheel: WheelId, lag: Imbalance, ceiling: Ceiling) -> Finding? {
  difference = 1000 * (Int(lag.other_newtons) - lag.newtons)
  if difference <= ceiling.advise_above.units * lag.other_newtons { return none }
  is_over = difference > ceiling.fail_above.units * lag.other_newtons
  Finding { wheel, verdict: if is_over { :fail } else { :advisory }, issue: :imbalance(lag) }
}

fn model_balance(
  wheel: WheelId,
  axle: Axle,
  system: System,
  ceiling: Ceiling,
  rules: Limits,
) -> Finding? {
  own = try run_for(axle, wheel.side, system)
  other = try run_for(axle, if wheel.side == :left { :right } else { :left }, system)
  var lags = List<Imbalance>(), was_compared = false
  for low in own.readings {
    var highs = other.readings.filter(each => each.bar == low.bar)
    was_compared = was_compared
      or highs.any(high => max(high.newtons, low.newtons) >= rules.balance_from_newtons)
    if other.lock is some(lock) and lock.bar <= low.bar { highs.push(lock) }
    lags.append(highs.filter_map(high => model_lag(low, high, system, rules)))
  }

  lags.sort_by(lag => -lag.percent.units)
  var found = if lags.first() is some(lag) { grade(wheel, lag, ceiling) } else { none }
  if found is none and not was_compared and system == :main {
    has_lock = own.lock is not none or other.lock is not none
    outcome: Verdict = if is_light(axle, rules) and (has_lock or axle.load_sensing) {
      :retest
    } else {
      :advisory
    }

    found = Finding { wheel, verdict: outcome, issue: :balance_unknown(OfSystem { system }) }
  }

  lock = other.lock else return found
  low = between_points(own, lock.bar) else return found
  lag = model_lag(low, lock, system, rules) else return found
  estimated = grade(wheel, Imbalance { ..lag, is_estimate: true }, ceiling)
  if is_light(axle, rules)
      and estimated is some(guess)
      and guess.verdict == :fail
      and found?.verdict != :fail {
    shortfall = 1000 * (Int(lock.newtons) - top_force(own))
    is_certain = shortfall > ceiling.fail_above.units * lock.newtons
    return Finding { ..guess, verdict: if is_certain { :fail } else { :retest } }
  }

  if level(estimated?.verdict) > level(found?.verdict) { estimated } else { found }
}

fn model_effort(
  wheel: WheelId,
  axle: Axle,
  system: System,
  least: Percent,
  rules: Limits,
) -> Finding? {
  run = try run_for(axle, wheel.side, system)
  is_spent = run.lock is none and not has_valve(axle, run, rules)
  kg = if is_spent and is_light(axle, rules) { full_kg(axle, rules) } else { Int(axle.weight_kg) }
  needed_newtons = at_least(least, kg)
  if top_force(run) >= needed_newtons { return none }
  short = Shortfall { system, newtons: top_force(run), needed_newtons }
  if run.lock is none {
    return Finding { wheel, verdict: :fail, issue: :little_effort(short) }
  }

  Finding { wheel, verdict: :advisory, issue: :slipping(short) }
}

fn model_drag(wheel: WheelId, axle: Axle, rules: Limits) -> Finding? {
  newtons = if wheel.side == :left { axle.left.drag_newtons } else { axle.right.drag_newtons }
  var outcome = Verdict.advisory, limit_newtons = at_most(rules.drag.advise_above, axle.weight_kg)
  if newtons <= limit_newtons { return none }
  if newtons > at_most(rules.drag.fail_above, axle.weight_kg) {
    limit_newtons = at_most(rules.drag.fail_above, axle.weight_kg)
    outcome = if newtons > at_most(rules.drag.fail_above, full_kg(axle, rules)) {
      :fail
    } else {
      :retest
    }
  }

  Finding { wheel, verdict: outcome, issue: :drag(Drag { newtons, limit_newtons }) }
}

fn model(readings: Sheet, rules: Limits) -> (List<Strength>, List<Finding>) {
  var systems = List<Strength>(), found = List<Finding?>()
  for (role, fitted) in [(Role.truck, readings.truck), (Role.trailer, readings.trailer)] {
    vehicle = fitted else continue
    for (id, axle) in wheels_of(role, vehicle) { found.push(model_drag(id, axle, rules)) }
    for (system, own) in systems_of(rules) {
      floor = if role == :truck { own.truck } else { own.trailer }
      whole = model_strength(role, vehicle, system, floor, rules)
      for wheel in whole.wheels { found.push(model_blame(wheel, whole)) }
      systems.push(whole)
      for (id, axle) in wheels_of(role, vehicle) {
        found.push(model_balance(id, axle, system, own.imbalance, rules))
        found.push(model_effort(id, axle, system, own.least_effort, rules))
      }
    }
  }

  (systems, found.filter_map(each => each))
}

// The worse the verdict, and then the further out the force, the lower this is.
fn priority(finding: Finding) -> (Int, Int) {
  (low, high): (Int, Int) = match finding.issue {
    :weak(short) | :little_effort(short) | :slipping(short) => (short.newtons, short.needed_newtons)
    :imbalance(lag) => (lag.newtons, lag.other_newtons)
    :drag(drag) => (drag.limit_newtons, drag.newtons)
    :locked_early(_) | :held_back(_) | :stopped_early(_) | :balance_unknown(_) => (1, 1)
  }

  (-level(finding.verdict), -divide_up(1000 * (high - low), high))
}

// Each wheel has just the findings that are due to it, and the worst come first.
fn compare_wheels(attention: [Attention], due: [Finding]) {
  expect attention.size == Set.of(due.map(finding => finding.wheel)).size
  expect Set.of(attention.map(each => each.wheel)) == Set.of(due.map(finding => finding.wheel))
  for each in attention {
    own = due.filter(finding => finding.wheel == each.wheel)
    expect each.findings.sorted_by(found => "{found}") == own.sorted_by(found => "{found}")
    expect each.findings.map(finding => priority(finding)).is_sorted()
    expect each.verdict == each.findings[0].verdict
  }

  expect attention.map(each => priority(each.findings[0])).is_sorted()
}

fn compare(readings: Sheet, rules: Limits) {
  report = brakes.judge(readings, rules)
  (systems, due) = model(readings, rules)
  expect report.systems == systems
  compare_wheels(report.attention, due)

  levels = systems.map(each => level(each.verdict)) + due.map(each => level(each.verdict))
  expect level(report.verdict) == levels.max()

  // A system that fails on strength always has a wheel to show for it.
  for system in report.systems.filter(each => each.verdict == :fail and each.wheels.size > 0) {
    expect system.findings().any(finding => finding.verdict == :fail)
  }
}

test "the report matches the model's under the usual limits" (
  readings: DrawnSheet,
  lockup: LockupRule,
  light_below: Percent,
) {
  compare(readings.build(), Limits { ..usual_limits(), lockup, light_below })
}

test "the report matches the model's when every limit varies" (
  readings: DrawnSheet,
  rules: DrawnLimits,
) {
  compare(readings.build(), rules.build())
}

test "the report matches the model's under any limits at all" (
  readings: DrawnSheet,
  rules: Limits,
) {
  compare(readings.build(), rules)
}
