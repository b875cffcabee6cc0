// Compares the two wheels of one axle. Nothing here can see another axle.
import ./findings { Finding, Imbalance, OfSystem }
import ./limits { Limits }
import ./sheet { Axle, Reading, Run, Side, System, WheelId }
import ./units { Newtons, Percent, Tenths }
import ./verdict { Verdict }

// At some pressure, this wheel was turning and gave too little beside the opposite one.
pub spec fn is_out_of_balance(axle: Axle, side: Side, system: System, limits: Limits) -> Bool {
  own = axle.wheel(side).run(system) else return false
  other = axle.wheel(side.opposite).run(system) else return false
  limit = limits.for_system(system).imbalance.fail_above
  any low in own.readings { lags(low, other, limits.balance_from_newtons, limit) }
}

spec fn lags(low: Reading, other: Run, from: Int, limit: Percent) -> Bool {
  (any high in other.readings {
    high.bar == low.bar and is_far_below(low.newtons, high.newtons, from, limit)
  })
    or (other.lock is some(lock)
      and lock.bar <= low.bar
      and is_far_below(low.newtons, lock.newtons, from, limit))
}

spec fn is_far_below(low: Int, high: Int, from: Int, limit: Percent) -> Bool {
  high >= from and 1000 * (high - low) > limit.units * high
}

// Judges whether this wheel falls behind the one opposite, if the system acts on both.
pub fn judge(wheel: WheelId, axle: Axle, system: System, limits: Limits) -> Finding? {
  claim (result?.verdict == :fail) == is_out_of_balance(axle, wheel.side, system, limits)
  claim result?.weak_in() is none

  own = try axle.wheel(wheel.side).run(system)
  other = try axle.wheel(wheel.side.opposite).run(system)
  ceiling = limits.for_system(system).imbalance
  proof steps_are_pressures(own, other, limits.balance_from_newtons, ceiling.fail_above)

  if worst_lag(own, other, system, limits.balance_from_newtons) is some(lag) {
    if lag.percent > ceiling.advise_above {
      verdict: Verdict = if lag.percent > ceiling.fail_above { :fail } else { :advisory }
      return Finding { wheel, verdict, issue: :imbalance(lag) }
    }
  }

  // Only the main brake has to be compared, since a parking brake often locks at its first reading.
  if system is not :main or were_compared(own, other, limits.balance_from_newtons) { return none }
  Finding {
    wheel,
    verdict: if limits.is_light(axle) { :retest } else { :advisory },
    issue: :balance_unknown(OfSystem { system }),
  }
}

// Finds the reading at which `own` is furthest behind. Its lock is left out, because that force
// shows the tyre's grip. The other wheel's lock does count, as a force that its brake can give.
fn worst_lag(own: Run, other: Run, system: System, from: Newtons) -> Imbalance? {
  claim every limit: Percent {
    (result is some(lag) and lag.percent > limit)
      == lags_before(own.readings.size, own, other, from, limit)
  }

  var worst: Imbalance? = none
  for step, reading in own.readings {
    other_newtons = force_at(other, step)
    if other_newtons < from or other_newtons <= reading.newtons { continue }

    // Rounding up keeps a difference that's just over a limit from landing on it.
    percent = Tenths.units((1000 * Int(other_newtons - reading.newtons)).ceil_div(other_newtons))
    if worst is some(known) and known.percent >= percent { continue }
    worst = Imbalance { system, bar: reading.bar, newtons: reading.newtons, other_newtons, percent }
  }

  worst
}

// The two runs of an axle have the same pressure at each step, until one of them locks.
fn force_at(run: Run, step: Size) -> Newtons {
  claim result == force_of(run, step)

  if run.readings.get(step) is some(reading) { return reading.newtons }
  lock = run.lock else panic("a run stops before the opposite one only if it locks")
  lock.newtons
}

// Whether there's a pressure at which both wheels were turning, with enough force to compare.
fn were_compared(own: Run, other: Run, from: Newtons) -> Bool {
  any step in 0..min(own.readings.size, other.readings.size) {
    max(own.readings[step].newtons, other.readings[step].newtons) >= from
  }
}

// The code pairs readings by their step, and the rule pairs them by their pressure. The rest of
// this file shows that those are the same.
spec fn force_of(run: Run, step: Int) -> Int {
  if 0 <= step < run.readings.size { run.readings[step].newtons } else { run.lock?.newtons else 0 }
}

spec fn lags_before(end: Int, own: Run, other: Run, from: Int, limit: Percent) -> Bool {
  any step in 0..end {
    is_far_below(force_of(own, step), force_of(other, step), from, limit)
  }
}

proof fn steps_are_pressures(own: Run, other: Run, from: Int, limit: Percent) {
  require sheet.has_each_step(other, own)
  claim lags_before(own.readings.size, own, other, from, limit)
    == any low in own.readings { lags(low, other, from, limit) }

  sheet.pressures_rise(other)
}
