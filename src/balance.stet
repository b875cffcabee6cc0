// Compares the two wheels of one axle. Nothing here can see another axle.
part balance_rules, balance_proofs

import ./charges { Charge }
import ./findings { Finding, Imbalance, OfSystem }
import ./limits { Ceiling, Limits }
import ./sheet { Axle, Reading, Run, Side, System, WheelId }
import ./units { Bar, Newtons, Percent }
import ./verdict { Verdict }
import ./wheel_rules

// Judges whether this wheel falls behind the one opposite, if the system acts on both.
pub fn judge(wheel: WheelId, axle: Axle, system: System, limits: Limits) -> Finding? {
  claim charges.matches(result, wheel, due(axle, wheel.side, system, limits))
  claim (result?.verdict == :fail) == is_out_of_balance(axle, wheel.side, system, limits)
  claim if is_past_limit(axle, wheel.side, system, limits) {
    result?.verdict is some(:retest | :fail)
  }

  claim result?.weak_in() is none

  own = try axle.wheel(wheel.side).run(system)
  other = try axle.wheel(wheel.side.opposite).run(system)
  ceiling = limits.for_system(system).imbalance
  from = limits.balance_from_newtons
  proof steps_are_pressures(own, other, from, ceiling.fail_above)
  proof steps_are_pressures(own, other, from, ceiling.advise_above)

  var measured = judge_lag(wheel, worst_lag(own, other, system, from), ceiling)

  // Only the main brake has to be compared, since a parking brake often locks at its first reading.
  if measured is none and system is :main and not were_compared(own, other, from) {
    // A stopped wheel needs no test of its own here, as the lock that stopped it cut the other
    // short.
    is_cut_short = limits.is_cut_short(own, axle) or limits.is_cut_short(other, axle)
    measured = Finding {
      wheel,
      verdict: if is_cut_short and limits.is_light(axle) { :retest } else { :advisory },
      issue: :balance_unknown(OfSystem { system }),
    }
  }

  // An estimate is reported only if it's worse than what the readings show.
  estimated = judge_lag(wheel, unread_lag(own, other, system, from), ceiling) else return measured
  if estimated.verdict.severity <= (measured?.verdict.severity else 0) { return measured }

  // A light axle doesn't fail on a guess. It's no guess if even the highest force is too low.
  if estimated.verdict is :fail
      and limits.is_light(axle)
      and not never_nears_lock(own, other, system, from, ceiling) {
    return Finding { ..estimated, verdict: :retest }
  }

  estimated
}

// Whether even the highest force of `own` is past the fail limit against the other wheel's lock.
fn never_nears_lock(own: Run, other: Run, system: System, from: Newtons, ceiling: Ceiling) -> Bool {
  claim result == peaks_below(own, other, from, ceiling.fail_above)

  lock = other.lock else return false
  highest = Reading { bar: lock.bar, newtons: own.peak() }
  compare(highest, lock.newtons, system, from) is some(lag) and lag.percent > ceiling.fail_above
}

fn judge_lag(wheel: WheelId, found: Imbalance?, ceiling: Ceiling) -> Finding? {
  lag = try found
  if lag.percent <= ceiling.advise_above { return none }
  verdict: Verdict = if lag.percent > ceiling.fail_above { :fail } else { :advisory }
  Finding { wheel, verdict, issue: :imbalance(lag) }
}

// Finds the reading at which `own` is furthest behind. Its lock is left out, because that force
// shows the tyre's grip. The other wheel's lock does count, as a force that its brake can give.
fn worst_lag(own: Run, other: Run, system: System, from: Newtons) -> Imbalance? {
  claim if result is some(lag) { lag.system == system }
  claim every limit: Percent {
    (result is some(lag) and lag.percent > limit)
      == lags_before(own.readings.size, own, other, from, limit)
  }

  var worst: Imbalance? = none
  for step, reading in own.readings {
    lag = compare(reading, force_at(other, step), system, from) else continue
    if worst is some(known) and known.percent >= lag.percent { continue }
    worst = lag
  }

  worst
}

// Compares `own` with the other wheel's lock, if it was turning then and wasn't read. Without this,
// a wheel could fall behind after its last reading, and catch up under more pressure.
fn unread_lag(own: Run, other: Run, system: System, from: Newtons) -> Imbalance? {
  claim if result is some(lag) { lag.system == system }
  claim every limit: Percent {
    (result is some(lag) and lag.percent > limit) == lags_unread(own, other, from, limit)
  }

  proof sheet.pressures_rise(own)

  lock = try other.lock
  step = own.readings.find_where(reading => reading.bar >= lock.bar) else own.readings.size
  before = own.readings.get(step - 1) else Reading { bar: 0, newtons: 0 }
  after = try (own.readings.get(step) else own.lock)
  if not (before.bar < lock.bar < after.bar) { return none }

  lag = try compare(estimate(before, after, lock.bar), lock.newtons, system, from)
  Imbalance { ..lag, is_estimate: true }
}

// A brake's force rises in a straight line with its pressure. The doubt goes to the wheel: this
// rounds up, and ignores a fall, which may only be a tyre that has begun to slide.
fn estimate(before: Reading, after: Reading, bar: Bar) -> Reading {
  require before.bar < bar < after.bar
  claim result.bar == bar and result.newtons == on_line(before, after, bar)

  rise = max(Int(after.newtons) - before.newtons, 0)
  gain = rise.mul_div((bar - before.bar).units, (after.bar - before.bar).units, :ceiling)
    else panic("a part of the rise is no more than the whole")
  Reading { bar, newtons: Newtons(gain + before.newtons) }
}

// Returns none unless the reading is behind a force that's large enough to compare.
fn compare(low: Reading, other_newtons: Newtons, system: System, from: Newtons) -> Imbalance? {
  if other_newtons < from or other_newtons <= low.newtons { return none }

  // Rounding up keeps a difference that's just over a limit from landing on it.
  percent =
    Percent(Percent.units((1000 * Int(other_newtons - low.newtons)).ceil_div(other_newtons)))
  Imbalance { system, bar: low.bar, newtons: low.newtons, other_newtons, percent }
}

// The two runs of an axle have the same pressure at each step, until one of them locks.
fn force_at(run: Run, step: Size) -> Newtons {
  claim result == force_of(run, step)

  if run.readings.get(step) is some(reading) { return reading.newtons }
  lock = run.lock else panic("a run stops before the opposite one only if it locks")
  lock.newtons
}

// Whether there's a pressure at which both wheels were turning, with enough force to compare.
fn were_compared(own: Run, other: Run, from: Newtons) -> Bool {
  proved require sheet.has_each_step(other, own)
  claim result == share_a_pressure(own, other, from)

  any step in 0..min(own.readings.size, other.readings.size) {
    max(own.readings[step].newtons, other.readings[step].newtons) >= from
  }
}
