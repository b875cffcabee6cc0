// What the claims about a whole report mean, in terms of the sheet.
part report_proofs

import ./balance
import ./brakes { Report }
import ./charges { Charge, charge_of, names }
import ./drag
import ./effort
import ./findings { Finding }
import ./limits { Limits }
import ./sheet { Axle, Role, Sheet, Side, System, Vehicle, WheelId }
import ./strength_rules
import ./verdict { Verdict }
import ./wheel_rules { has_lock, is_stopped }

// The wheel is on the sheet, and one of the checks has this against it.
pub spec fn is_due(charge: Charge, wheel: WheelId, sheet: Sheet, limits: Limits) -> Bool {
  opaque
  (sheet.axle_of(wheel) is some(axle) and is_due_on_axle(charge, axle, wheel.side, limits))
    or is_due_for_strength(charge, wheel, sheet, limits)
}

pub spec fn is_due_on_axle(charge: Charge, axle: Axle, side: Side, limits: Limits) -> Bool {
  drag.due(axle, side, limits) == charge or any system: System {
    balance.due(axle, side, system, limits) == charge
      or effort.due(axle, side, system, limits) == charge
  }
}

pub spec fn is_due_for_strength(
  charge: Charge,
  wheel: WheelId,
  sheet: Sheet,
  limits: Limits,
) -> Bool {
  vehicle = sheet.vehicle(wheel.vehicle) else return false
  any system: System { strength_rules.due(wheel, vehicle, system, limits) == charge }
}

// Each system has the advised strength or passes on locks, and each wheel is within every advisory
// limit.
pub spec fn is_sound(sheet: Sheet, limits: Limits) -> Bool {
  (every role: Role, system: System {
    if sheet.vehicle(role) is some(vehicle) {
      strength_rules.is_ample(role, vehicle, system, limits)
    }
  })
    and every wheel: WheelId {
      if sheet.axle_of(wheel) is some(axle) { is_sound_wheel(axle, wheel.side, limits) }
    }
}

spec fn is_sound_wheel(axle: Axle, side: Side, limits: Limits) -> Bool {
  axle.wheel(side).drag_newtons * 100_000 <= limits.drag.advise_above.units * axle.weight_kg * 981
    and every system: System {
      balance.is_even(axle, side, system, limits)
        and not effort.is_feeble(axle, side, system, limits)
    }
}

// Something is wrong that a test with enough load would find too.
pub spec fn has_defect(sheet: Sheet, limits: Limits) -> Bool {
  (any role: Role, system: System {
    sheet.vehicle(role) is some(vehicle)
      and strength_rules.verdict_for(role, vehicle, system, limits) == :fail
  })
    or any wheel: WheelId {
      sheet.axle_of(wheel) is some(axle) and is_defective_wheel(axle, wheel.side, limits)
    }
}

spec fn is_defective_wheel(axle: Axle, side: Side, limits: Limits) -> Bool {
  fails_by_itself(axle, side, limits)
    or any system: System { balance.is_out_of_balance(axle, side, system, limits) }
}

// The wheel fails for drag or effort, whatever the opposite one does.
spec fn fails_by_itself(axle: Axle, side: Side, limits: Limits) -> Bool {
  axle.wheel(side).drag_newtons * 100_000
      > limits.drag.fail_above.units * limits.full_test_weight(axle) * 981
    or any system: System {
      effort.is_feeble(axle, side, system, limits) and not has_lock(axle, side, system)
    }
}

pub spec fn is_fully_loaded(sheet: Sheet, limits: Limits) -> Bool {
  every role: Role {
    if sheet.vehicle(role) is some(vehicle) { is_full(vehicle, limits) }
  }
}

// Each axle is at its design weight, or the whole vehicle is and none of its axles is light.
spec fn is_full(vehicle: Vehicle, limits: Limits) -> Bool {
  vehicle.axles.all(axle => axle.weight_kg >= axle.design_kg)
    or (vehicle.axles.sum(axle => Int(axle.weight_kg)) >= vehicle.design_kg
      and not vehicle.axles.any(axle => limits.is_light(axle)))
}

// The axle can take more load, and that could change a wheel's force or the limit on its drag.
pub spec fn could_use_load(axle: Axle, limits: Limits) -> Bool {
  axle.weight_kg < axle.design_kg
    and (axle.load_sensing or any side: Side {
      drag.is_dragging(axle, side, limits) or any system: System { has_lock(axle, side, system) }
    })
}

pub spec fn load_could_help(sheet: Sheet, limits: Limits) -> Bool {
  any role: Role { sheet.axles(role).any(axle => could_use_load(axle, limits)) }
}

// The wheel's axle is light, or the charge is about a system that could pass at its best.
pub spec fn is_worth_loading(charge: Charge, wheel: WheelId, sheet: Sheet, limits: Limits) -> Bool {
  vehicle = sheet.vehicle(wheel.vehicle) else return false
  axle = sheet.axle_of(wheel) else return false
  limits.is_light(axle) or match charge.fault {
    :locked_early(system) | :weak(system) | :slipping(system) =>
      strength_rules.could_pass(wheel.vehicle, vehicle, system, limits)
    else => false
  }
}

// If the finding calls its wheel weak, or says that it gives too little effort, it didn't lock.
pub spec fn spares_locked(finding: Finding, sheet: Sheet) -> Bool {
  system = finding.weak_in() else return true
  sheet.axle_of(finding.wheel) is some(axle) and not has_lock(axle, finding.wheel.side, system)
}

// If the finding calls its wheel weak, it wasn't stopped.
pub spec fn spares_stopped(finding: Finding, sheet: Sheet, limits: Limits) -> Bool {
  :weak(short) = finding.issue else return true
  sheet.axle_of(finding.wheel) is some(axle)
    and not is_stopped(axle, finding.wheel.side, short.system, limits)
}

// Each charge that's due is in the report, and the verdict is no better than any of them.
pub spec fn heeds_each(report: Report, sheet: Sheet, limits: Limits) -> Bool {
  every wheel: WheelId, charge: Charge {
    if is_due(charge, wheel, sheet, limits) {
      names(report.attention, wheel, charge) and charge.verdict.severity <= report.verdict.severity
    }
  }
}

// The verdict is one that the rules give to a system or a wheel, and no better than any of those.
pub spec fn is_the_worst(verdict: Verdict, sheet: Sheet, limits: Limits) -> Bool {
  (every role: Role, system: System {
    if sheet.vehicle(role) is some(vehicle) {
      strength_rules.verdict_for(role, vehicle, system, limits).severity <= verdict.severity
    }
  })
    and (every wheel: WheelId, charge: Charge {
      if is_due(charge, wheel, sheet, limits) { charge.verdict.severity <= verdict.severity }
    })
    and (verdict == :pass
      or (any role: Role, system: System {
        sheet.vehicle(role) is some(vehicle)
          and strength_rules.verdict_for(role, vehicle, system, limits) == verdict
      })
      or any wheel: WheelId, charge: Charge {
        is_due(charge, wheel, sheet, limits) and charge.verdict == verdict
      })
}
