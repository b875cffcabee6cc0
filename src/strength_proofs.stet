// Ties strength.stet's lists of wheels to the rules, which speak of the sheet's axles. The last
// lemma says what follows from those rules.
part of strength

spec fn describes(
  each: Contribution,
  axle: Axle,
  system: System,
  limits: Limits,
  spare_kg: Int,
  system_could_pass: Bool,
) -> Bool {
  side = each.wheel.side
  is_braked(axle, side, system)
    and each.measured_newtons == axle.wheel(side).run(system)?.peak()
    and each.counted_newtons == rules.wheel_force(axle, side, system, limits)
    and each.best_newtons == rules.force_at_best(axle, side, system, limits, spare_kg)
    and each.needs_load == rules.needs_load(axle, side, system, limits, spare_kg, system_could_pass)
    and each.axle_design_kg == axle.design_kg
    and (each.ending is :accepted_lock | :light_lock) == has_lock(axle, side, system)
    and (each.ending is :held_back | :stopped)
      == (each.needs_load and not has_lock(axle, side, system))
    and (each.ending is :stopped) == is_stopped(axle, side, system, limits)
}

// The tally describes its wheel, whether or not its system turns out to be one that could pass.
spec fn is_tally_of(
  each: Tally,
  axle: Axle,
  system: System,
  limits: Limits,
  spare_kg: Int,
) -> Bool {
  every system_could_pass: Bool {
    describes(
      each.contribution(system_could_pass),
      axle,
      system,
      limits,
      spare_kg,
      system_could_pass,
    )
  }
}

// Each contribution describes a wheel that the system acts on, and each such wheel has one.
spec fn stand_for(
  wheels: [Contribution],
  role: Role,
  axles: [Axle],
  system: System,
  limits: Limits,
  spare_kg: Int,
  system_could_pass: Bool,
) -> Bool {
  (every each in wheels {
    each.wheel.vehicle == role
      and axles.get(each.wheel.axle - 1) is some(axle)
      and describes(each, axle, system, limits, spare_kg, system_could_pass)
  }) and lists_each(wheels.map(each => each.wheel), axles, axles.size, system)
}

spec fn lists_each(wheels: [WheelId], axles: [Axle], end: Int, system: System) -> Bool {
  every at in 0..min(end, axles.size), side: Side {
    if is_braked(axles[at], side, system) {
      wheels.any(each => each.axle == at + 1 and each.side == side)
    }
  }
}

// Each total of the tallies is that of the wheels of these axles that the system acts on.
spec fn adds_up(
  wheels: [Tally],
  axles: [Axle],
  system: System,
  limits: Limits,
  spare_kg: Int,
) -> Bool {
  wheels.size == rules.wheel_count(axles, system)
    and wheels.sum(wheel => Int(wheel.axle_design_kg)) == rules.design_total(axles, system)
    and wheels.sum(wheel => wheel.counted_newtons) == rules.total_force(axles, system, limits)
    and wheels.count(wheel => wheel.ending is :accepted_lock)
      == rules.lock_count(axles, system, limits)
    and wheels.sum(wheel => wheel.best_newtons)
      == rules.total_at_best(axles, system, limits, spare_kg)
    and wheels.count(wheel => wheel.could_gain or wheel.ending is :accepted_lock)
      == rules.best_lock_count(axles, system, limits, spare_kg)
}

// Adds up the axle's design weight once for each of these wheels.
spec fn design_sum(wheels: [Contribution]) -> Int { wheels.sum(wheel => Int(wheel.axle_design_kg)) }

spec fn listed(tally: Tally?) -> [Tally] {
  if tally is some(own) { [own] } else { [] }
}

proof fn adds_one_more(
  wheels: [Tally],
  pair: [Tally],
  axles: [Axle],
  at: Size,
  system: System,
  limits: Limits,
  spare_kg: Int,
) {
  require at < axles.size
  require adds_up(wheels, axles[..at], system, limits, spare_kg),
    adds_up(pair, [axles[at]], system, limits, spare_kg)
  claim adds_up(wheels + pair, axles[..at + 1], system, limits, spare_kg)

  prove axles[..at + 1] == axles[..at] + [axles[at]]
}

spec fn is_short(wheel: Contribution, force: Int, total_kg: Int) -> Bool {
  not wheel.needs_load
    and max(wheel.counted_newtons, wheel.best_newtons) * total_kg < force * wheel.axle_design_kg
}

spec fn is_in_doubt(wheels: [Contribution], required: Int, system_could_pass: Bool) -> Bool {
  wheels.any(wheel => wheel.needs_load)
    and (system_could_pass
      or not wheels.any(wheel => is_short(wheel, required, design_sum(wheels))))
}

proof fn same_doubt(
  wheels: [Contribution],
  role: Role,
  axles: [Axle],
  system: System,
  limits: Limits,
  spare_kg: Int,
  system_could_pass: Bool,
  required: Int,
) {
  require design_sum(wheels) == rules.design_total(axles, system)
  require stand_for(wheels, role, axles, system, limits, spare_kg, system_could_pass)
  claim is_in_doubt(wheels, required, system_could_pass)
    == rules.load_may_explain(axles, system, limits, spare_kg, system_could_pass, required)

  spec total_kg = design_sum(wheels)
  prove wheels.any(wheel => wheel.needs_load) == axles.any(axle => any side: Side {
    rules.needs_load(axle, side, system, limits, spare_kg, system_could_pass)
  })

  prove wheels.any(wheel => is_short(wheel, required, total_kg))
    == axles.any(axle => any side: Side {
      rules.is_under_share(
        axle, side, system, limits, spare_kg, system_could_pass, required, total_kg,
      )
    })
}

// This is the strength of this vehicle, under these limits.
pub spec fn Strength.is_of(self, vehicle: Vehicle, limits: Limits) -> Bool {
  opaque
  floor = limits.strength(@vehicle, @system)
  @verdict == rules.verdict_for(@vehicle, vehicle, @system, limits)
    and @counted_newtons == rules.total_force(vehicle.axles, @system, limits)
    and @required_newtons == rules.force_for(floor.fail_below, vehicle)
    and @advised_newtons == rules.force_for(floor.advise_below, vehicle)
    and design_sum(@wheels) == rules.design_total(vehicle.axles, @system)
    and stand_for(
      @wheels,
      @vehicle,
      vehicle.axles,
      @system,
      limits,
      rules.spare_weight(vehicle),
      rules.could_pass(@vehicle, vehicle, @system, limits),
    )
}

// The findings are just those that the system has against the vehicle's wheels.
pub spec fn are_due(
  found: [Finding],
  role: Role,
  vehicle: Vehicle,
  system: System,
  limits: Limits,
) -> Bool {
  (every finding in found {
    finding.wheel.vehicle == role
      and rules.due(finding.wheel, vehicle, system, limits) == charge_of(finding)
  })
    and every wheel: WheelId {
      if wheel.vehicle == role and rules.due(wheel, vehicle, system, limits) is some(charge) {
        has_charge(found, wheel, charge)
      }
    }
}

spec fn Strength.blame(self, each: Contribution) -> Charge? {
  if @verdict == :pass { return none }
  if each.needs_load and @verdict != :advisory {
    limit: Fault = if each.ending is :held_back {
      :held_back(@system)
    } else if each.ending is :stopped {
      :stopped_early(@system)
    } else {
      :locked_early(@system)
    }

    return Charge { verdict: :retest, fault: limit }
  }

  force = if @verdict == :advisory { @advised_newtons } else { @required_newtons }
  if not is_short(each, force, design_sum(@wheels)) { return none }
  Charge {
    verdict: @verdict,
    fault: if each.ending is :turning { :weak(@system) } else { :slipping(@system) },
  }
}

spec fn Strength.blames(self, found: [Finding]) -> Bool {
  (every finding in found {
    @wheels.any(each => each.wheel == finding.wheel and @blame(each) == charge_of(finding))
  })
    and every each in @wheels {
      if @blame(each) is some(charge) { has_charge(found, each.wheel, charge) }
    }
}

proof fn blames_as_due(whole: Strength, found: [Finding], vehicle: Vehicle, limits: Limits) {
  require whole.is_of(vehicle, limits)
  require if whole.required_newtons >= 0 and whole.advised_newtons >= 0 { whole.blames(found) }
  claim are_due(found, whole.vehicle, vehicle, whole.system, limits)

  prove every each in whole.wheels {
    whole.blame(each) == rules.due(each.wheel, vehicle, whole.system, limits)
  }

  // A wheel that the rules charge is one that the system acts on, so it has a contribution.
  prove every wheel: WheelId {
    if wheel.vehicle == whole.vehicle
        and rules.due(wheel, vehicle, whole.system, limits) is not none {
      whole.wheels.any(each => each.wheel == wheel)
    }
  } by {
    prove if rules.due(wheel, vehicle, whole.system, limits) is not none {
      vehicle.axles.get(wheel.axle - 1) is some(axle) and is_braked(axle, wheel.side, whole.system)
    }
  }
}

// A system isn't failed if it could pass with every wheel at its best, or if all of its wheels
// locked on light axles. One that's short isn't excused unless more load could raise some wheel's
// force. If no axle is light, that has to be enough to pass it.
pub proof fn blame_is_fair(role: Role, vehicle: Vehicle, system: System, limits: Limits) {
  spec axles = vehicle.axles
  spec verdict = rules.verdict_for(role, vehicle, system, limits)
  spec is_fully_tested = every axle in axles, side: Side {
    not rules.could_gain(axle, side, system, limits, rules.spare_weight(vehicle))
  }

  claim if rules.could_pass(role, vehicle, system, limits) { verdict != :fail }
  claim if rules.all_lock_early(axles, system, limits) { verdict != :fail }
  claim if is_fully_tested and not rules.is_enough(role, vehicle, system, limits) {
    verdict == :fail
  }

  claim if not rules.could_pass(role, vehicle, system, limits)
      and not axles.any(axle => limits.is_light(axle)) {
    verdict == :fail
  }

  prove every axle in axles, side: Side {
    rules.force_at_best(axle, side, system, limits, rules.spare_weight(vehicle))
      >= rules.wheel_force(axle, side, system, limits)
  }

  prove rules.total_at_best(axles, system, limits, rules.spare_weight(vehicle))
    >= rules.total_force(axles, system, limits)
  prove rules.best_lock_count(axles, system, limits, rules.spare_weight(vehicle))
    >= rules.lock_count(axles, system, limits)
  prove if rules.all_lock_early(axles, system, limits) {
    axles.any(axle => is_braked(axle, :left, system) or is_braked(axle, :right, system))
  }
}
