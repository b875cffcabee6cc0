// Compares the two wheels of one axle. Nothing here can see another axle.
import ./charges { Charge }
import ./findings { Finding, Imbalance, OfSystem }
import ./limits { Ceiling, Limits }
import ./sheet { Axle, Reading, Run, Side, System, WheelId }
import ./units { Bar, Newtons, Percent, Tenths }
import ./verdict { Verdict }

// At some pressure, this wheel was turning and gave too little beside the opposite one.
pub spec fn is_out_of_balance(axle: Axle, side: Side, system: System, limits: Limits) -> Bool {
  own = axle.wheel(side).run(system) else return false
  other = axle.wheel(side.opposite).run(system) else return false
  limit = limits.for_system(system).imbalance.fail_above
  (any low in own.readings { lags(low, other, limits.balance_from_newtons, limit) })
    or lags_unread(own, other, limits.balance_from_newtons, limit)
}

// The wheel is within the advisory limit throughout, and the main brake could be compared.
pub spec fn is_even(axle: Axle, side: Side, system: System, limits: Limits) -> Bool {
  own = axle.wheel(side).run(system) else return true
  other = axle.wheel(side.opposite).run(system) else return true
  from = limits.balance_from_newtons
  limit = limits.for_system(system).imbalance.advise_above
  (every low in own.readings { not lags(low, other, from, limit) })
    and not lags_unread(own, other, from, limit)
    and if system == :main { share_a_pressure(own, other, from) }
}

pub proof fn even_is_not_charged(axle: Axle, side: Side, system: System, limits: Limits) {
  claim is_even(axle, side, system, limits) == (due(axle, side, system, limits) is none)
}

pub spec fn due(axle: Axle, side: Side, system: System, limits: Limits) -> Charge? {
  own = axle.wheel(side).run(system) else return none
  other = axle.wheel(side.opposite).run(system) else return none
  if is_out_of_balance(axle, side, system, limits) {
    return Charge { verdict: :fail, fault: :imbalance(system) }
  }

  from = limits.balance_from_newtons
  limit = limits.for_system(system).imbalance.advise_above
  advice = Charge { verdict: :advisory, fault: :imbalance(system) }
  if any low in own.readings { lags(low, other, from, limit) } { return advice }
  if system == :main and not share_a_pressure(own, other, from) {
    verdict: Verdict = if limits.is_light(axle) { :retest } else { :advisory }
    return Charge { verdict, fault: :balance_unknown(system) }
  }

  if lags_unread(own, other, from, limit) { advice } else { none }
}

spec fn share_a_pressure(own: Run, other: Run, from: Int) -> Bool {
  any one in own.readings, two in other.readings {
    one.bar == two.bar and (one.newtons >= from or two.newtons >= from)
  }
}

spec fn lags(low: Reading, other: Run, from: Int, limit: Percent) -> Bool {
  (any high in other.readings {
    high.bar == low.bar and is_far_below(low.newtons, high.newtons, from, limit)
  })
    or (other.lock is some(lock)
      and lock.bar <= low.bar
      and is_far_below(low.newtons, lock.newtons, from, limit))
}

// The other wheel locked between two of this one's points, and the line that joins them passes far
// below that lock. The points are no force at 0 bar, each reading, and then any lock.
spec fn lags_unread(own: Run, other: Run, from: Int, limit: Percent) -> Bool {
  lock = other.lock else return false
  any step in 0..=own.readings.size { passes_below(own, step, lock, from, limit) }
}

spec fn passes_below(own: Run, step: Int, lock: Reading, from: Int, limit: Percent) -> Bool {
  before = own.readings.get(step - 1) else Reading { bar: 0, newtons: 0 }
  next = own.readings.get(step) else own.lock
  after = next else return false
  before.bar < lock.bar < after.bar
    and is_far_below(on_line(before, after, lock.bar), lock.newtons, from, limit)
}

spec fn on_line(before: Reading, after: Reading, bar: Bar) -> Int {
  rise = max(after.newtons - before.newtons, 0) * (bar.units - before.bar.units)
  before.newtons + rise.ceil_div(max(after.bar.units - before.bar.units, 1))
}

spec fn is_far_below(low: Int, high: Int, from: Int, limit: Percent) -> Bool {
  high >= from and 1000 * (high - low) > limit.units * high
}

// Judges whether this wheel falls behind the one opposite, if the system acts on both.
pub fn judge(wheel: WheelId, axle: Axle, system: System, limits: Limits) -> Finding? {
  claim charges.matches(result, wheel, due(axle, wheel.side, system, limits))
  claim (result?.verdict == :fail) == is_out_of_balance(axle, wheel.side, system, limits)
  claim result?.weak_in() is none

  own = try axle.wheel(wheel.side).run(system)
  other = try axle.wheel(wheel.side.opposite).run(system)
  ceiling = limits.for_system(system).imbalance
  from = limits.balance_from_newtons
  proof steps_are_pressures(own, other, from, ceiling.fail_above)
  proof steps_are_pressures(own, other, from, ceiling.advise_above)

  var measured = judge_lag(wheel, worst_lag(own, other, system, from), ceiling)

  // Only the main brake has to be compared, since a parking brake often locks at its first reading.
  if measured is none and system is :main and not were_compared(own, other, from) {
    measured = Finding {
      wheel,
      verdict: if limits.is_light(axle) { :retest } else { :advisory },
      issue: :balance_unknown(OfSystem { system }),
    }
  }

  // An estimate is reported only if it's worse than what the readings show.
  estimated = judge_lag(wheel, unread_lag(own, other, system, from), ceiling) else return measured
  if estimated.verdict.severity > (measured?.verdict.severity else 0) {
    estimated
  } else {
    measured
  }
}

fn judge_lag(wheel: WheelId, found: Imbalance?, ceiling: Ceiling) -> Finding? {
  lag = try found
  if lag.percent <= ceiling.advise_above { return none }
  verdict: Verdict = if lag.percent > ceiling.fail_above { :fail } else { :advisory }
  Finding { wheel, verdict, issue: :imbalance(lag) }
}

// Finds the reading at which `own` is furthest behind. Its lock is left out, because that force
// shows the tyre's grip. The other wheel's lock does count, as a force that its brake can give.
fn worst_lag(own: Run, other: Run, system: System, from: Newtons) -> Imbalance? {
  claim if result is some(lag) { lag.system == system }
  claim every limit: Percent {
    (result is some(lag) and lag.percent > limit)
      == lags_before(own.readings.size, own, other, from, limit)
  }

  var worst: Imbalance? = none
  for step, reading in own.readings {
    lag = compare(reading, force_at(other, step), system, from) else continue
    if worst is some(known) and known.percent >= lag.percent { continue }
    worst = lag
  }

  worst
}

// Compares `own` with the other wheel's lock, if it was turning then and wasn't read. Without this,
// a wheel could fall behind after its last reading, and catch up under more pressure.
fn unread_lag(own: Run, other: Run, system: System, from: Newtons) -> Imbalance? {
  claim if result is some(lag) { lag.system == system }
  claim every limit: Percent {
    (result is some(lag) and lag.percent > limit) == lags_unread(own, other, from, limit)
  }

  proof sheet.pressures_rise(own)

  lock = try other.lock
  step = own.readings.find_where(reading => reading.bar >= lock.bar) else own.readings.size
  before = own.readings.get(step - 1) else Reading { bar: 0, newtons: 0 }
  after = try (own.readings.get(step) else own.lock)
  if not (before.bar < lock.bar < after.bar) { return none }

  lag = try compare(estimate(before, after, lock.bar), lock.newtons, system, from)
  Imbalance { ..lag, is_estimate: true }
}

// A brake's force rises in a straight line with its pressure. The doubt goes to the wheel: this
// rounds up, and ignores a fall, which may only be a tyre that has begun to slide.
fn estimate(before: Reading, after: Reading, bar: Bar) -> Reading {
  require before.bar < bar < after.bar
  claim result.bar == bar and result.newtons == on_line(before, after, bar)

  rise = max(Int(after.newtons) - before.newtons, 0)
  gain = rise.mul_div((bar - before.bar).units, (after.bar - before.bar).units, :ceiling)
    else panic("a part of the rise is no more than the whole")
  Reading { bar, newtons: Newtons(gain + before.newtons) }
}

// Returns none unless the reading is behind a force that's large enough to compare.
fn compare(low: Reading, other_newtons: Newtons, system: System, from: Newtons) -> Imbalance? {
  if other_newtons < from or other_newtons <= low.newtons { return none }

  // Rounding up keeps a difference that's just over a limit from landing on it.
  percent = Tenths.units((1000 * Int(other_newtons - low.newtons)).ceil_div(other_newtons))
  Imbalance { system, bar: low.bar, newtons: low.newtons, other_newtons, percent }
}

// The two runs of an axle have the same pressure at each step, until one of them locks.
fn force_at(run: Run, step: Size) -> Newtons {
  claim result == force_of(run, step)

  if run.readings.get(step) is some(reading) { return reading.newtons }
  lock = run.lock else panic("a run stops before the opposite one only if it locks")
  lock.newtons
}

// Whether there's a pressure at which both wheels were turning, with enough force to compare.
fn were_compared(own: Run, other: Run, from: Newtons) -> Bool {
  proved require sheet.has_each_step(other, own)
  claim result == share_a_pressure(own, other, from)

  any step in 0..min(own.readings.size, other.readings.size) {
    max(own.readings[step].newtons, other.readings[step].newtons) >= from
  }
}

// A wheel that outlasts the opposite one's lock, and never comes near that force, is out of balance
// whichever readings were taken and however the missing one is estimated.
pub proof fn outlasting_is_no_escape(axle: Axle, side: Side, system: System, limits: Limits) {
  claim if axle.wheel(side).run(system) is some(own)
      and axle.wheel(side.opposite).run(system) is some(other)
      and other.lock is some(lock)
      and lock.bar > 0
      and (own.lock is none or (own.lock is some(later) and later.bar > lock.bar))
      and is_far_below(
        own.peak(),
        lock.newtons,
        limits.balance_from_newtons,
        limits.for_system(system).imbalance.fail_above,
      ) {
    is_out_of_balance(axle, side, system, limits)
  }

  // The line from the last reading to the wheel's own lock never passes above its peak.
  if axle.wheel(side).run(system) is some(own)
      and own.lock is some(later)
      and axle.wheel(side.opposite).run(system)?.lock is some(lock) {
    spec before = own.readings.last() else Reading { bar: 0, newtons: 0 }
    prove if before.bar < lock.bar < later.bar { on_line(before, later, lock.bar) <= own.peak() }
  }
}

// The code pairs readings by their step, and the rule pairs them by their pressure. The rest of
// this file shows that those are the same.
spec fn force_of(run: Run, step: Int) -> Int {
  if 0 <= step < run.readings.size { run.readings[step].newtons } else { run.lock?.newtons else 0 }
}

spec fn lags_before(end: Int, own: Run, other: Run, from: Int, limit: Percent) -> Bool {
  any step in 0..end {
    is_far_below(force_of(own, step), force_of(other, step), from, limit)
  }
}

proof fn steps_are_pressures(own: Run, other: Run, from: Int, limit: Percent) {
  require sheet.has_each_step(other, own)
  claim lags_before(own.readings.size, own, other, from, limit)
    == any low in own.readings { lags(low, other, from, limit) }

  sheet.pressures_rise(other)
}
