// What the balance claims mean, in terms of the sheet.
part of balance

// The wheel is past the fail limit, and isn't one on a light axle that only an estimate puts there.
pub spec fn is_out_of_balance(axle: Axle, side: Side, system: System, limits: Limits) -> Bool {
  is_past_limit(axle, side, system, limits)
    and not (limits.is_light(axle) and rests_on_estimate(axle, side, system, limits))
}

// Only an estimate puts the wheel past the fail limit. No reading does, nor does its highest force.
pub spec fn rests_on_estimate(axle: Axle, side: Side, system: System, limits: Limits) -> Bool {
  own = axle.wheel(side).run(system) else return false
  other = axle.wheel(side.opposite).run(system) else return false
  from = limits.balance_from_newtons
  limit = limits.for_system(system).imbalance.fail_above
  lags_unread(own, other, from, limit)
    and (every low in own.readings { not lags(low, other, from, limit) })
    and not peaks_below(own, other, from, limit)
}

spec fn peaks_below(own: Run, other: Run, from: Int, limit: Percent) -> Bool {
  other.lock is some(lock) and is_far_below(own.peak(), lock.newtons, from, limit)
}

// At some pressure, this wheel was turning and gave too little beside the opposite one, by a
// reading or by an estimate.
pub spec fn is_past_limit(axle: Axle, side: Side, system: System, limits: Limits) -> Bool {
  own = axle.wheel(side).run(system) else return false
  other = axle.wheel(side.opposite).run(system) else return false
  limit = limits.for_system(system).imbalance.fail_above
  (any low in own.readings { lags(low, other, limits.balance_from_newtons, limit) })
    or lags_unread(own, other, limits.balance_from_newtons, limit)
}

// The wheel is within the advisory limit throughout, and the main brake could be compared.
pub spec fn is_even(axle: Axle, side: Side, system: System, limits: Limits) -> Bool {
  own = axle.wheel(side).run(system) else return true
  other = axle.wheel(side.opposite).run(system) else return true
  from = limits.balance_from_newtons
  limit = limits.for_system(system).imbalance.advise_above
  (every low in own.readings { not lags(low, other, from, limit) })
    and not lags_unread(own, other, from, limit)
    and if system == :main { share_a_pressure(own, other, from) }
}

pub spec fn due(axle: Axle, side: Side, system: System, limits: Limits) -> Charge? {
  own = axle.wheel(side).run(system) else return none
  other = axle.wheel(side.opposite).run(system) else return none
  if is_out_of_balance(axle, side, system, limits) {
    return Charge { verdict: :fail, fault: :imbalance(system) }
  }

  if is_past_limit(axle, side, system, limits) {
    return Charge { verdict: :retest, fault: :imbalance(system) }
  }

  from = limits.balance_from_newtons
  limit = limits.for_system(system).imbalance.advise_above
  advice = Charge { verdict: :advisory, fault: :imbalance(system) }
  if any low in own.readings { lags(low, other, from, limit) } { return advice }
  if system == :main and not share_a_pressure(own, other, from) {
    is_cut_short = wheel_rules.is_cut_short(axle, side, system, limits)
      or wheel_rules.is_cut_short(axle, side.opposite, system, limits)
    verdict: Verdict = if is_cut_short and limits.is_light(axle) { :retest } else { :advisory }
    return Charge { verdict, fault: :balance_unknown(system) }
  }

  if lags_unread(own, other, from, limit) { advice } else { none }
}

spec fn share_a_pressure(own: Run, other: Run, from: Int) -> Bool {
  any one in own.readings, two in other.readings {
    one.bar == two.bar and (one.newtons >= from or two.newtons >= from)
  }
}

spec fn lags(low: Reading, other: Run, from: Int, limit: Percent) -> Bool {
  (any high in other.readings {
    high.bar == low.bar and is_far_below(low.newtons, high.newtons, from, limit)
  })
    or (other.lock is some(lock)
      and lock.bar <= low.bar
      and is_far_below(low.newtons, lock.newtons, from, limit))
}

// The other wheel locked between two of this one's points, and the line that joins them passes far
// below that lock. The points are no force at 0 bar, each reading, and then any lock.
spec fn lags_unread(own: Run, other: Run, from: Int, limit: Percent) -> Bool {
  lock = other.lock else return false
  any step in 0..=own.readings.size { passes_below(own, step, lock, from, limit) }
}

spec fn passes_below(own: Run, step: Int, lock: Reading, from: Int, limit: Percent) -> Bool {
  before = own.readings.get(step - 1) else Reading { bar: 0, newtons: 0 }
  next = own.readings.get(step) else own.lock
  after = next else return false
  before.bar < lock.bar < after.bar
    and is_far_below(on_line(before, after, lock.bar), lock.newtons, from, limit)
}

spec fn on_line(before: Reading, after: Reading, bar: Bar) -> Int {
  rise = max(after.newtons - before.newtons, 0) * (bar.units - before.bar.units)
  before.newtons + rise.ceil_div(max(after.bar.units - before.bar.units, 1))
}

spec fn is_far_below(low: Int, high: Int, from: Int, limit: Percent) -> Bool {
  high >= from and 1000 * (high - low) > limit.units * high
}
