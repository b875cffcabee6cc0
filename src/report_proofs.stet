// Shows that what a user relies on follows from the exact rules.
part of report_rules

// Taking load off an axle with no valve doesn't make a wheel's defect go away, unless it's an
// imbalance that only an estimate shows.
pub proof fn lightness_hides_no_defect(light: Axle, loaded: Axle, side: Side, limits: Limits) {
  require light == Axle { ..loaded, weight_kg: light.weight_kg } and not light.load_sensing
  require light.weight_kg <= loaded.weight_kg <= limits.full_test_weight(light)
  claim if fails_by_itself(loaded, side, limits) { fails_by_itself(light, side, limits) }
  claim every system: System {
    if balance.is_out_of_balance(loaded, side, system, limits) {
      balance.is_out_of_balance(light, side, system, limits)
        or (limits.is_light(light) and balance.rests_on_estimate(light, side, system, limits))
    }
  }
}

pub proof fn faults_decide(report: Report, role: Role, side: Side, sheet: Sheet, limits: Limits) {
  require heeds_each(report, sheet, limits)
  claim every axle in sheet.axles(role) { is_no_better(report.verdict, axle, side, limits) }

  prove every at in 0..sheet.axles(role).size {
    is_no_better(report.verdict, sheet.axles(role)[at], side, limits)
  } by {
    fault_decides(
      report,
      WheelId { vehicle: role, axle: at + 1, side },
      sheet.axles(role)[at],
      sheet,
      limits,
    )
  }
}

proof fn fault_decides(report: Report, wheel: WheelId, axle: Axle, sheet: Sheet, limits: Limits) {
  require heeds_each(report, sheet, limits), sheet.axle_of(wheel) == axle
  claim is_no_better(report.verdict, axle, wheel.side, limits)

  faults_are_due(wheel, axle, sheet, limits)
}

pub proof fn faults_are_due(wheel: WheelId, axle: Axle, sheet: Sheet, limits: Limits) {
  require sheet.axle_of(wheel) == axle
  claim every system: System {
    if balance.is_out_of_balance(axle, wheel.side, system, limits) {
      is_due(Charge { verdict: :fail, fault: :imbalance(system) }, wheel, sheet, limits)
    } else if balance.is_past_limit(axle, wheel.side, system, limits) {
      is_due(Charge { verdict: :retest, fault: :imbalance(system) }, wheel, sheet, limits)
    }
  }

  claim if drag.is_dragging(axle, wheel.side, limits) {
    is_due(Charge { verdict: :retest, fault: :drag }, wheel, sheet, limits)
      or is_due(Charge { verdict: :fail, fault: :drag }, wheel, sheet, limits)
  }
}

spec fn is_no_better(verdict: Verdict, axle: Axle, side: Side, limits: Limits) -> Bool {
  (every system: System {
    (if balance.is_out_of_balance(axle, side, system, limits) { verdict == :fail })
      and if balance.is_past_limit(axle, side, system, limits) { verdict is :retest | :fail }
  }) and if drag.is_dragging(axle, side, limits) { verdict is :retest | :fail }
}

pub proof fn passes_if_sound(verdict: Verdict, sheet: Sheet, limits: Limits) {
  require is_the_worst(verdict, sheet, limits)
  claim (verdict == :pass) == is_sound(sheet, limits)

  prove every role: Role, system: System {
    if sheet.vehicle(role) is some(vehicle) {
      strength_rules.is_ample(role, vehicle, system, limits)
        == (strength_rules.verdict_for(role, vehicle, system, limits) == :pass)
    }
  }

  prove every wheel: WheelId {
    if sheet.axle_of(wheel) is some(axle) and not is_sound_wheel(axle, wheel.side, limits) {
      verdict != :pass
    }
  } by {
    if sheet.axle_of(wheel) is some(axle) { axle_decides(verdict, wheel, axle, sheet, limits) }
  }

  prove every wheel: WheelId, charge: Charge {
    if is_due(charge, wheel, sheet, limits) { not is_sound(sheet, limits) }
  } by {
    charge_has_cause(charge, wheel, sheet, limits)
  }
}

pub proof fn fails_if_defective(verdict: Verdict, sheet: Sheet, limits: Limits) {
  require is_the_worst(verdict, sheet, limits)
  claim (verdict == :fail) == has_defect(sheet, limits)

  prove every wheel: WheelId {
    if sheet.axle_of(wheel) is some(axle) and is_defective_wheel(axle, wheel.side, limits) {
      verdict == :fail
    }
  } by {
    if sheet.axle_of(wheel) is some(axle) { axle_decides(verdict, wheel, axle, sheet, limits) }
  }

  // The other way round, each charge that fails comes from a defect.
  prove every wheel: WheelId, charge: Charge {
    if is_due(charge, wheel, sheet, limits) and charge.verdict == :fail {
      has_defect(sheet, limits)
    }
  }
}

pub proof fn full_is_not_retested(verdict: Verdict, sheet: Sheet, limits: Limits) {
  require is_the_worst(verdict, sheet, limits)
  claim if is_fully_loaded(sheet, limits) { verdict != :retest }

  prove every wheel: WheelId, charge: Charge {
    if is_due(charge, wheel, sheet, limits) and charge.verdict == :retest {
      not is_fully_loaded(sheet, limits)
    }
  } by {
    charge_has_cause(charge, wheel, sheet, limits)
  }
}

pub proof fn retest_has_use(verdict: Verdict, sheet: Sheet, limits: Limits) {
  require is_the_worst(verdict, sheet, limits)
  claim if verdict == :retest { load_could_help(sheet, limits) }

  prove every wheel: WheelId, charge: Charge {
    if is_due(charge, wheel, sheet, limits) and charge.verdict == :retest {
      load_could_help(sheet, limits)
    }
  } by {
    retest_has_cause(charge, wheel, sheet, limits)
  }
}

proof fn retest_has_cause(charge: Charge, wheel: WheelId, sheet: Sheet, limits: Limits) {
  require is_due(charge, wheel, sheet, limits), charge.verdict == :retest
  claim load_could_help(sheet, limits)

  if sheet.axle_of(wheel) is some(axle) and is_due_on_axle(charge, axle, wheel.side, limits) {
    prove could_use_load(axle, limits)
  }

  prove sheet.axles(wheel.vehicle).any(axle => could_use_load(axle, limits))
}

pub proof fn retest_is_worthwhile(charge: Charge, wheel: WheelId, sheet: Sheet, limits: Limits) {
  claim if is_due(charge, wheel, sheet, limits) and charge.verdict == :retest {
    is_worth_loading(charge, wheel, sheet, limits)
  }
}

pub proof fn due_spares_both(finding: Finding, sheet: Sheet, limits: Limits) {
  claim if is_due(charge_of(finding), finding.wheel, sheet, limits) {
    spares_locked(finding, sheet) and spares_stopped(finding, sheet, limits)
  }
}

proof fn axle_decides(verdict: Verdict, wheel: WheelId, axle: Axle, sheet: Sheet, limits: Limits) {
  require sheet.axle_of(wheel) == axle
  require every charge: Charge {
    if is_due(charge, wheel, sheet, limits) { charge.verdict.severity <= verdict.severity }
  }

  claim if not is_sound_wheel(axle, wheel.side, limits) { verdict != :pass }
  claim if is_defective_wheel(axle, wheel.side, limits) { verdict == :fail }

  prove every system: System {
    if balance.due(axle, wheel.side, system, limits) is some(charge) {
      is_due(charge, wheel, sheet, limits)
    }
  }

  prove every system: System {
    if effort.due(axle, wheel.side, system, limits) is some(charge) {
      is_due(charge, wheel, sheet, limits)
    }
  }

  prove if drag.due(axle, wheel.side, limits) is some(charge) {
    is_due(charge, wheel, sheet, limits)
  }
}

proof fn charge_has_cause(charge: Charge, wheel: WheelId, sheet: Sheet, limits: Limits) {
  require is_due(charge, wheel, sheet, limits)
  claim not is_sound(sheet, limits)
  claim if charge.verdict == :fail { has_defect(sheet, limits) }
  claim if charge.verdict == :retest { not is_fully_loaded(sheet, limits) }

  if sheet.axle_of(wheel) is some(axle) {
    prove every system: System {
      balance.is_even(axle, wheel.side, system, limits)
        == (balance.due(axle, wheel.side, system, limits) is none)
    } by {
      balance.even_is_not_charged(axle, wheel.side, system, limits)
    }
  }
}
