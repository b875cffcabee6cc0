// What a user can rely on in any report. None of these is a rule of its own. Each follows from the
// exact rules that `judge` claims, and is stated to catch a slip in those rules.
part of brakes

// A sheet passes just when it's sound, and fails just when it shows a real defect.
pub proof fn verdict_fits_the_brakes(sheet: Sheet, limits: Limits) {
  spec report = judge(sheet, limits)
  claim (report.verdict == :pass) == report_rules.is_sound(sheet, limits)
  claim (report.verdict == :fail) == report_rules.has_defect(sheet, limits)

  report_rules.passes_if_sound(report.verdict, sheet, limits)
  report_rules.fails_if_defective(report.verdict, sheet, limits)
}

// The whole is no better than any system, and any verdict but a pass has its reason in the report.
pub proof fn verdict_has_its_reason(sheet: Sheet, limits: Limits) {
  spec report = judge(sheet, limits)
  claim every system in report.systems { system.verdict.severity <= report.verdict.severity }
  claim report.verdict == :pass
    or report.systems.any(system => system.verdict == report.verdict)
    or report.attention.any(each => each.findings.any(finding => finding.verdict == report.verdict))
}

pub proof fn nobody_loads_in_vain(sheet: Sheet, limits: Limits) {
  spec report = judge(sheet, limits)

  // Nobody is sent to load a vehicle that's already full, or for load that couldn't change the
  // test.
  claim if report_rules.is_fully_loaded(sheet, limits) { report.verdict != :retest }
  claim if report.verdict == :retest { report_rules.load_could_help(sheet, limits) }

  // Nor to load an axle that isn't light, for a system that couldn't pass anyway.
  claim every each in report.attention, finding in each.findings {
    if finding.verdict == :retest {
      report_rules.is_worth_loading(charge_of(finding), finding.wheel, sheet, limits)
    }
  } by {
    report_rules.retest_is_worthwhile(charge_of(finding), finding.wheel, sheet, limits)
  }

  report_rules.full_is_not_retested(report.verdict, sheet, limits)
  report_rules.retest_has_use(report.verdict, sheet, limits)
}

pub proof fn nothing_excuses_a_wheel(sheet: Sheet, limits: Limits, role: Role, side: Side) {
  spec report = judge(sheet, limits)

  // One axle that's out of balance fails the test, whatever the others do.
  claim every system: System {
    every axle in sheet.axles(role) {
      if balance.is_out_of_balance(axle, side, system, limits) { report.verdict == :fail }
    }
  }

  // An imbalance that's past the fail limit never passes, even if it's only an estimate.
  claim every system: System {
    every axle in sheet.axles(role) {
      if balance.is_past_limit(axle, side, system, limits) { report.verdict is :retest | :fail }
    }
  }

  // A wheel that drags never passes.
  claim every axle in sheet.axles(role) {
    if drag.is_dragging(axle, side, limits) { report.verdict is :retest | :fail }
  }

  report_rules.faults_decide(report, role, side, sheet, limits)
}

// The wheel at fault is named for being out of balance, or for dragging.
pub proof fn faulty_wheel_is_named(sheet: Sheet, limits: Limits, wheel: WheelId, axle: Axle) {
  require sheet.axle_of(wheel) == axle

  spec report = judge(sheet, limits)
  claim every system: System {
    if balance.is_out_of_balance(axle, wheel.side, system, limits) {
      names(report.attention, wheel, Charge { verdict: :fail, fault: :imbalance(system) })
    }
  }

  claim if drag.is_dragging(axle, wheel.side, limits) {
    names(report.attention, wheel, Charge { verdict: :retest, fault: :drag })
      or names(report.attention, wheel, Charge { verdict: :fail, fault: :drag })
  }

  report_rules.faults_are_due(wheel, axle, sheet, limits)
}

// A wheel that locked is never called weak. Nor is one that the opposite lock stopped, though that
// one can fail for too little effort.
pub proof fn lock_is_not_weakness(sheet: Sheet, limits: Limits) {
  claim every each in judge(sheet, limits).attention, finding in each.findings {
    report_rules.spares_locked(finding, sheet)
      and report_rules.spares_stopped(finding, sheet, limits)
  } by {
    report_rules.due_spares_both(finding, sheet, limits)
  }
}

pub proof fn strength_fits_the_force(
  sheet: Sheet,
  limits: Limits,
  each: Strength,
  vehicle: Vehicle,
) {
  require judge(sheet, limits).systems.has(each), sheet.vehicle(each.vehicle) == vehicle

  // A system gets through just when it meets its limit, or the lockup rule passes it.
  claim (each.verdict is :pass | :advisory)
    == strength_rules.is_enough(each.vehicle, vehicle, each.system, limits)

  // Brakes aren't condemned on a test that only measured grip, and nobody is sent to load a vehicle
  // that's already full.
  claim if strength_rules.all_lock_early(vehicle.axles, each.system, limits) {
    each.verdict != :fail
  }

  claim if each.verdict == :retest { vehicle.axles.any(axle => axle.weight_kg < axle.design_kg) }

  prove each.is_of(vehicle, limits)
  prove each.verdict == strength_rules.verdict_for(each.vehicle, vehicle, each.system, limits)

  strength.blame_is_fair(each.vehicle, vehicle, each.system, limits)
}
