// The library's entry point, which judges a whole test sheet.
import json { Json }
import ./findings { Attention, rank }
import ./limits { Limits }
import ./sheet { Role, Sheet, System }
import ./strength { Strength }
import ./verdict { Verdict, worst }

pub data Report {
  verdict: Verdict,            // the worst of everything below
  systems: List<Strength>,     // each system of each vehicle
  attention: List<Attention>,  // each wheel that has a finding, with the worst first
}

pub Report is Json

pub fn judge(sheet: Sheet, limits: Limits) -> Report {
  var systems = List<Strength>()
  for role in Role.all {
    vehicle = sheet.vehicle(role) else continue
    for system in System.all { systems.push(strength.judge(role, vehicle, system, limits)) }
  }

  found = systems.flat_map(system => system.findings())
  verdict = worst(systems.map(system => system.verdict) + found.map(finding => finding.verdict))
  Report { verdict, systems, attention: rank(found) }
}
