// Compares the two wheels of one axle. Nothing here can see another axle.
import ./findings { Finding, Imbalance, OfSystem }
import ./limits { Limits }
import ./sheet { Axle, Run, System, WheelId }
import ./units { Newtons, Tenths }
import ./verdict { Verdict }

// Judges whether this wheel falls behind the one opposite, if the system acts on both.
pub fn judge(wheel: WheelId, axle: Axle, system: System, limits: Limits) -> Finding? {
  own = try axle.wheel(wheel.side).run(system)
  other = try axle.wheel(wheel.side.opposite).run(system)
  ceiling = limits.for_system(system).imbalance

  if worst_lag(own, other, system, limits.balance_from_newtons) is some(lag) {
    if lag.percent > ceiling.advise_above {
      verdict: Verdict = if lag.percent > ceiling.fail_above { :fail } else { :advisory }
      return Finding { wheel, verdict, issue: :imbalance(lag) }
    }
  }

  // Only the main brake has to be compared, since a parking brake often locks at its first reading.
  if system is not :main or were_compared(own, other, limits.balance_from_newtons) { return none }
  Finding {
    wheel,
    verdict: if limits.is_light(axle) { :retest } else { :advisory },
    issue: :balance_unknown(OfSystem { system }),
  }
}

// Finds the reading at which `own` is furthest behind. Its lock is left out, because that force
// shows the tyre's grip. The other wheel's lock does count, as a force that its brake can give.
fn worst_lag(own: Run, other: Run, system: System, from: Newtons) -> Imbalance? {
  var worst: Imbalance? = none
  for step, reading in own.readings {
    other_newtons = force_at(other, step)
    if other_newtons < from or other_newtons <= reading.newtons { continue }

    // Rounding up keeps a difference that's just over a limit from landing on it.
    percent = Tenths.units((1000 * Int(other_newtons - reading.newtons)).ceil_div(other_newtons))
    if worst is some(known) and known.percent >= percent { continue }
    worst = Imbalance { system, bar: reading.bar, newtons: reading.newtons, other_newtons, percent }
  }

  worst
}

// The two runs of an axle have the same pressure at each step, until one of them locks.
fn force_at(run: Run, step: Size) -> Newtons {
  if run.readings.get(step) is some(reading) { return reading.newtons }
  lock = run.lock else panic("a run stops before the opposite one only if it locks")
  lock.newtons
}

// Whether there's a pressure at which both wheels were turning, with enough force to compare.
fn were_compared(own: Run, other: Run, from: Newtons) -> Bool {
  any step in 0..min(own.readings.size, other.readings.size) {
    max(own.readings[step].newtons, other.readings[step].newtons) >= from
  }
}
