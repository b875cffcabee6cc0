// What follows from the balance rules, and what ties balance.stet to them.
part of balance

pub proof fn even_is_not_charged(axle: Axle, side: Side, system: System, limits: Limits) {
  claim is_even(axle, side, system, limits) == (due(axle, side, system, limits) is none)
}

// A wheel that outlasts the opposite one's lock, and never comes near that force, is out of balance
// whichever readings were taken and however the missing one is estimated.
pub proof fn outlasting_is_no_escape(axle: Axle, side: Side, system: System, limits: Limits) {
  claim if axle.wheel(side).run(system) is some(own)
      and axle.wheel(side.opposite).run(system) is some(other)
      and other.lock is some(lock)
      and lock.bar > 0
      and (own.lock is none or (own.lock is some(later) and later.bar > lock.bar))
      and is_far_below(
        own.peak(),
        lock.newtons,
        limits.balance_from_newtons,
        limits.for_system(system).imbalance.fail_above,
      ) {
    is_out_of_balance(axle, side, system, limits)
  }

  // The line from the last reading to the wheel's own lock never passes above its peak.
  if axle.wheel(side).run(system) is some(own)
      and own.lock is some(later)
      and axle.wheel(side.opposite).run(system)?.lock is some(lock) {
    spec before = own.readings.last() else Reading { bar: 0, newtons: 0 }
    prove if before.bar < lock.bar < later.bar { on_line(before, later, lock.bar) <= own.peak() }
  }
}

// The code pairs readings by their step, and the rule pairs them by their pressure. The rest of
// this file shows that those are the same.
spec fn force_of(run: Run, step: Int) -> Int {
  if 0 <= step < run.readings.size { run.readings[step].newtons } else { run.lock?.newtons else 0 }
}

spec fn lags_before(end: Int, own: Run, other: Run, from: Int, limit: Percent) -> Bool {
  any step in 0..end {
    is_far_below(force_of(own, step), force_of(other, step), from, limit)
  }
}

proof fn steps_are_pressures(own: Run, other: Run, from: Int, limit: Percent) {
  require sheet.has_each_step(other, own)
  claim lags_before(own.readings.size, own, other, from, limit)
    == any low in own.readings { lags(low, other, from, limit) }

  sheet.pressures_rise(other)
}
