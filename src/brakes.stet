// Judges a whole test sheet. Other projects reach this through the brakes.stet at the top.
part guarantees

import json { Json }
import ./balance
import ./charges { Charge, charge_of, has_charge, names }
import ./drag
import ./effort
import ./findings { Attention, Finding, rank }
import ./limits { Limits }
import ./report_rules { is_due, is_due_for_strength, is_due_on_axle }
import ./sheet { Axle, Role, Sheet, Side, System, Vehicle, WheelId }
import ./strength { Strength }
import ./strength_rules
import ./verdict { Verdict, worst }

pub data Report {
  verdict: Verdict,            // the worst of everything below
  systems: List<Strength>,     // each system of each vehicle
  attention: List<Attention>,  // each wheel that has a finding, with the worst first
}

pub Report is Json

// These claims are the exact rules. What follows from them is in guarantees.stet.
pub fn judge(sheet: Sheet, limits: Limits) -> Report {
  // Every sheet gets a report. Its limits keep a vehicle's totals small, but that isn't proved.
  claim never panics except [prelude.Slice.sum]

  // Each system's strength is judged by the rules.
  claim has_each_system(result.systems, sheet)
  claim are_of(result.systems, sheet, limits)

  // A wheel is named for all that's wrong with it, and for nothing else.
  claim report_rules.heeds_each(result, sheet, limits)
  claim every each in result.attention, finding in each.findings {
    is_due(charge_of(finding), finding.wheel, sheet, limits)
  }

  // No wheel is listed twice, and the worst come first.
  claim findings.is_ranking(result.attention)

  // The verdict is the worst that's due.
  claim report_rules.is_the_worst(result.verdict, sheet, limits)

  (systems, found) = examine(sheet, limits)
  Report { verdict: overall(systems, found), systems, attention: rank(found) }
}

// Runs every check, and returns each system's strength and all that was found at the wheels.
fn examine(sheet: Sheet, limits: Limits) -> (List<Strength>, List<Finding>) {
  claim has_each_system(result.0, sheet)
  claim are_of(result.0, sheet, limits)
  claim every finding in result.1 { is_due(charge_of(finding), finding.wheel, sheet, limits) }
  claim every wheel: WheelId, charge: Charge {
    if is_due(charge, wheel, sheet, limits) { has_charge(result.1, wheel, charge) }
  }

  systems = strengths(sheet, limits)
  var found = List<Finding>()
  if sheet.truck is some(truck) { found.append(axle_findings(:truck, truck.axles, limits)) }
  if sheet.trailer is some(trailer) { found.append(axle_findings(:trailer, trailer.axles, limits)) }
  prove every wheel: WheelId, charge: Charge {
    if sheet.axle_of(wheel) is some(axle) and is_due_on_axle(charge, axle, wheel.side, limits) {
      has_charge(found, wheel, charge)
    }
  }

  blamed = systems.flat_map(system => system.findings())
  prove every each in systems {
    every wheel: WheelId {
      if wheel.vehicle == each.vehicle
          and sheet.vehicle(each.vehicle) is some(vehicle)
          and strength_rules.due(wheel, vehicle, each.system, limits) is some(charge) {
        has_charge(each.findings(), wheel, charge) and has_charge(blamed, wheel, charge)
      }
    }
  }

  prove every wheel: WheelId, charge: Charge {
    if is_due_for_strength(charge, wheel, sheet, limits) { has_charge(blamed, wheel, charge) }
  }

  found.append(blamed)
  (systems, found)
}

fn overall(systems: [Strength], found: [Finding]) -> Verdict {
  claim every system in systems { system.verdict.severity <= result.severity }
  claim every finding in found { finding.verdict.severity <= result.severity }
  claim result == :pass
    or systems.any(system => system.verdict == result)
    or found.any(finding => finding.verdict == result)

  worst([worst(systems.map(system => system.verdict)), worst(found.map(each => each.verdict))])
}

fn strengths(sheet: Sheet, limits: Limits) -> List<Strength> {
  claim has_each_system(result, sheet)
  claim are_of(result, sheet, limits)

  var systems = List<Strength>()
  for role in Role.all {
    vehicle = sheet.vehicle(role) else continue
    for system in System.all { systems.push(strength.judge(role, vehicle, system, limits)) }
  }

  systems
}

// Returns what each axle shows by itself, whatever the strength of the whole vehicle.
fn axle_findings(role: Role, axles: [Axle], limits: Limits) -> List<Finding> {
  claim every finding in result {
    finding.wheel.vehicle == role
      and axles.get(finding.wheel.axle - 1) is some(axle)
      and is_due_on_axle(charge_of(finding), axle, finding.wheel.side, limits)
  }

  claim every wheel: WheelId, charge: Charge {
    if wheel.vehicle == role
        and axles.get(wheel.axle - 1) is some(axle)
        and is_due_on_axle(charge, axle, wheel.side, limits) {
      has_charge(result, wheel, charge)
    }
  }

  var found = List<Finding>()
  for at, axle in axles {
    for side in Side.all {
      found.append(wheel_findings(WheelId { vehicle: role, axle: at + 1, side }, axle, limits))
    }
  }

  found
}

fn wheel_findings(wheel: WheelId, axle: Axle, limits: Limits) -> List<Finding> {
  claim every finding in result {
    finding.wheel == wheel and is_due_on_axle(charge_of(finding), axle, wheel.side, limits)
  }

  claim every charge: Charge {
    if is_due_on_axle(charge, axle, wheel.side, limits) { has_charge(result, wheel, charge) }
  }

  var found = System.all.filter_map(system => balance.judge(wheel, axle, system, limits))
  found.append(System.all.filter_map(system => effort.judge(wheel, axle, system, limits)))
  if drag.judge(wheel, axle, limits) is some(finding) { found.push(finding) }
  found
}

// Each system's figures and wheels are those of its vehicle on the sheet.
spec fn are_of(systems: [Strength], sheet: Sheet, limits: Limits) -> Bool {
  every each in systems {
    sheet.vehicle(each.vehicle) is some(vehicle) and each.is_of(vehicle, limits)
  }
}

spec fn has_each_system(systems: [Strength], sheet: Sheet) -> Bool {
  every role: Role, system: System {
    if sheet.vehicle(role) is not none {
      systems.any(each => each.vehicle == role and each.system == system)
    }
  }
}
