// What the claims about a whole report mean, in terms of the sheet.
import ./balance
import ./brakes { Report }
import ./charges { Charge, names }
import ./drag
import ./effort
import ./limits { Limits }
import ./sheet { Axle, Role, Sheet, Side, System, WheelId }
import ./strength_rules
import ./verdict { Verdict }

// The wheel is on the sheet, and one of the checks has this against it.
pub spec fn is_due(charge: Charge, wheel: WheelId, sheet: Sheet, limits: Limits) -> Bool {
  opaque
  (sheet.axle_of(wheel) is some(axle) and is_due_on_axle(charge, axle, wheel.side, limits))
    or is_due_for_strength(charge, wheel, sheet, limits)
}

pub spec fn is_due_on_axle(charge: Charge, axle: Axle, side: Side, limits: Limits) -> Bool {
  drag.due(axle, side, limits) == charge or any system: System {
    balance.due(axle, side, system, limits) == charge
      or effort.due(axle, side, system, limits) == charge
  }
}

pub spec fn is_due_for_strength(
  charge: Charge,
  wheel: WheelId,
  sheet: Sheet,
  limits: Limits,
) -> Bool {
  vehicle = sheet.vehicle(wheel.vehicle) else return false
  any system: System { strength_rules.due(wheel, vehicle, system, limits) == charge }
}

// Each charge that's due is in the report, and the verdict is no better than any of them.
pub spec fn heeds_each(report: Report, sheet: Sheet, limits: Limits) -> Bool {
  every wheel: WheelId, charge: Charge {
    if is_due(charge, wheel, sheet, limits) {
      names(report.attention, wheel, charge) and charge.verdict.severity <= report.verdict.severity
    }
  }
}

pub proof fn faults_decide(report: Report, role: Role, side: Side, sheet: Sheet, limits: Limits) {
  require heeds_each(report, sheet, limits)
  claim every axle in sheet.axles(role) { is_no_better(report.verdict, axle, side, limits) }

  prove every at in 0..sheet.axles(role).size {
    is_no_better(report.verdict, sheet.axles(role)[at], side, limits)
  } by {
    fault_decides(
      report,
      WheelId { vehicle: role, axle: at + 1, side },
      sheet.axles(role)[at],
      sheet,
      limits,
    )
  }
}

proof fn fault_decides(report: Report, wheel: WheelId, axle: Axle, sheet: Sheet, limits: Limits) {
  require heeds_each(report, sheet, limits), sheet.axle_of(wheel) == axle
  claim is_no_better(report.verdict, axle, wheel.side, limits)

  prove every system: System {
    if balance.due(axle, wheel.side, system, limits) is some(charge) {
      is_due(charge, wheel, sheet, limits)
    }
  }

  prove if drag.due(axle, wheel.side, limits) is some(charge) {
    is_due(charge, wheel, sheet, limits)
  }
}

spec fn is_no_better(verdict: Verdict, axle: Axle, side: Side, limits: Limits) -> Bool {
  (every system: System {
    if balance.is_out_of_balance(axle, side, system, limits) { verdict == :fail }
  }) and if drag.is_dragging(axle, side, limits) { verdict is :retest | :fail }
}
