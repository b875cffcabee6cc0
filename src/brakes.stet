// The library's entry point, which judges a whole test sheet.
import json { Json }
import ./balance
import ./drag
import ./effort
import ./findings { Attention, Finding, rank }
import ./limits { Limits }
import ./sheet { Axle, Role, Sheet, Side, System, WheelId }
import ./strength { Strength }
import ./verdict { Verdict, worst }

pub data Report {
  verdict: Verdict,            // the worst of everything below
  systems: List<Strength>,     // each system of each vehicle
  attention: List<Attention>,  // each wheel that has a finding, with the worst first
}

pub Report is Json

pub fn judge(sheet: Sheet, limits: Limits) -> Report {
  var systems = List<Strength>(), found = List<Finding>()
  for role in Role.all {
    vehicle = sheet.vehicle(role) else continue
    for system in System.all { systems.push(strength.judge(role, vehicle, system, limits)) }
    found.append(axle_findings(role, vehicle.axles, limits))
  }

  found.append(systems.flat_map(system => system.findings()))
  verdict = worst(systems.map(system => system.verdict) + found.map(finding => finding.verdict))
  Report { verdict, systems, attention: rank(found) }
}

// Returns what each axle shows by itself, whatever the strength of the whole vehicle.
fn axle_findings(role: Role, axles: [Axle], limits: Limits) -> List<Finding> {
  var found = List<Finding>()
  for at, axle in axles {
    for side in Side.all {
      found.append(wheel_findings(WheelId { vehicle: role, axle: at + 1, side }, axle, limits))
    }
  }

  found
}

fn wheel_findings(wheel: WheelId, axle: Axle, limits: Limits) -> List<Finding> {
  var found = System.all.filter_map(system => balance.judge(wheel, axle, system, limits))
  found.append(System.all.filter_map(system => effort.judge(wheel, axle, system, limits)))
  if drag.judge(wheel, axle, limits) is some(finding) { found.push(finding) }
  found
}
