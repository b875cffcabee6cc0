// Finds a wheel that gives little or no force. Two of those on one axle would be in balance, and
// the other axles or their locks could carry the system's strength.
import ./charges { Charge }
import ./findings { Finding, Shortfall }
import ./limits { Limits }
import ./sheet { Axle, Side, System, WheelId }
import ./units { least_force }
import ./wheel_rules { has_lock, is_cut_short }

pub spec fn is_feeble(axle: Axle, side: Side, system: System, limits: Limits) -> Bool {
  run = axle.wheel(side).run(system) else return false
  least = limits.for_system(system).least_effort.units
  if is_cut_short(axle, side, system, limits) {
    run.peak() * 100_000 < least * axle.weight_kg * 981
  } else {
    run.peak() * 100_000 < least * limits.full_test_weight(axle) * 981
  }
}

pub spec fn due(axle: Axle, side: Side, system: System, limits: Limits) -> Charge? {
  if not is_feeble(axle, side, system, limits) { return none }
  if has_lock(axle, side, system) {
    Charge { verdict: :advisory, fault: :slipping(system) }
  } else {
    Charge { verdict: :fail, fault: :little_effort(system) }
  }
}

pub fn judge(wheel: WheelId, axle: Axle, system: System, limits: Limits) -> Finding? {
  claim charges.matches(result, wheel, due(axle, wheel.side, system, limits))
  claim if result is some(finding) and finding.weak_in() is some(named) {
    finding.wheel == wheel and not has_lock(axle, wheel.side, named)
  }

  run = try axle.wheel(wheel.side).run(system)

  // Only a wheel that was cut short is known to have had more to give, so any other owes the effort
  // of a full test. That includes a stopped one, since a sheet can't show that it wasn't already at
  // full pressure, and an early lock opposite would otherwise hide a brake that hardly works.
  weight = if limits.is_cut_short(run, axle) {
    axle.weight_kg
  } else {
    limits.full_test_weight(axle)
  }

  needed_newtons = least_force(limits.for_system(system).least_effort, weight)
  if run.peak() >= needed_newtons { return none }

  // A lock at so low a force points to the tyre or the rollers, and not to the brake.
  short = Shortfall { system, newtons: run.peak(), needed_newtons }
  if run.lock is not none {
    return Finding { wheel, verdict: :advisory, issue: :slipping(short) }
  }

  Finding { wheel, verdict: :fail, issue: :little_effort(short) }
}
