// Ties the steps of plan.stet to the report that they start from.
part of plan

// What a plan relies on in the report, for one vehicle.
spec fn is_about(report: Report, role: Role, vehicle: Vehicle, limits: Limits) -> Bool {
  (every each in report.attention {
    if each.wheel.vehicle == role { 1 <= each.wheel.axle <= vehicle.axles.size }
  })
    and (every at, axle in vehicle.axles {
      if rules.is_held_back(report.attention, role, at + 1) {
        rules.has_retest(report.attention, role, at + 1) and limits.is_light(axle)
      }
    })
    and every system in report.systems {
      if system.vehicle == role and system.verdict == :retest {
        forecast.wheels_fit_axles(system, vehicle.axles) and every each in system.wheels {
          if each.needs_load {
            rules.has_retest(report.attention, role, each.wheel.axle)
              and rules.is_wanted(role, vehicle, each.wheel.axle, system.system, limits)
          }
        }
      }
    }
}

proof fn report_is_about(
  report: Report,
  role: Role,
  vehicle: Vehicle,
  sheet: Sheet,
  limits: Limits,
) {
  require sheet.vehicle(role) == vehicle
  require report_rules.heeds_each(report, sheet, limits), findings.is_ranking(report.attention)
  require every each in report.attention, finding in each.findings {
    report_rules.is_due(charges.charge_of(finding), finding.wheel, sheet, limits)
  }

  require every system in report.systems {
    if system.vehicle == role { system.is_of(vehicle, limits) }
  }

  claim is_about(report, role, vehicle, limits)

  every_sheet_is_believable(sheet, role)
  prove every system in report.systems {
    if system.vehicle == role { forecast.wheels_fit_axles(system, vehicle.axles) }
  }

  prove every system in report.systems, each in system.wheels {
    if system.vehicle == role and system.verdict == :retest and each.needs_load {
      rules.has_retest(report.attention, role, each.wheel.axle)
        and rules.is_wanted(role, vehicle, each.wheel.axle, system.system, limits)
    }
  } by {
    load_is_asked_for(each, system, report, vehicle, sheet, limits)
  }
}

// A wheel that needs load in a system that's retested has a retest finding.
proof fn load_is_asked_for(
  each: Contribution,
  system: Strength,
  report: Report,
  vehicle: Vehicle,
  sheet: Sheet,
  limits: Limits,
) {
  require sheet.vehicle(system.vehicle) == vehicle, system.is_of(vehicle, limits)
  require report_rules.heeds_each(report, sheet, limits)
  require system.wheels.has(each), each.needs_load, system.verdict == :retest
  claim rules.has_retest(report.attention, system.vehicle, each.wheel.axle)
  claim rules.is_wanted(system.vehicle, vehicle, each.wheel.axle, system.system, limits)

  prove strength_rules.due(each.wheel, vehicle, system.system, limits) is some(charge)
    and charge.verdict == :retest
    and report_rules.is_due(charge, each.wheel, sheet, limits)
}

// The axle at this index has a wheel that needs load in the system.
spec fn asks_for(system: Strength, at: Int) -> Bool {
  any each in system.wheels { each.needs_load and each.wheel.axle == at + 1 }
}

spec fn tested_weights(axles: [Axle]) -> [Kilograms] { axles.map(axle => axle.weight_kg) }

// Each axle keeps the weight that it has in `from`, or gains some within its design weight.
spec fn are_raised(weights: [Kilograms], from: [Kilograms], axles: [Axle]) -> Bool {
  weights.size == from.size == axles.size and every at, axle in axles {
    weights[at] == from[at] or from[at] < weights[at] <= axle.design_kg
  }
}

// Each axle is at its least weight, unless a valve or one of these systems asks for more.
spec fn are_asked_for(
  weights: [Kilograms],
  least: [Kilograms],
  needs: [Need],
  systems: [Strength],
) -> Bool {
  weights.size == least.size == needs.size and every at, need in needs {
    weights[at] == least[at] or need.is_held_back or systems.any(system => asks_for(system, at))
  }
}

// Each axle that a valve held back is at its design weight.
spec fn are_valves_open(weights: [Kilograms], needs: [Need], axles: [Axle]) -> Bool {
  weights.size == needs.size == axles.size and every at, need in needs {
    if need.is_held_back { weights[at] == axles[at].design_kg }
  }
}

// No axle is under its exact weight. One that's over it has gained the rest of its last block.
spec fn are_rounded(
  weights: [Kilograms],
  exact: [Kilograms],
  axles: [Axle],
  block_kg: Kilograms,
) -> Bool {
  are_raised(weights, exact, axles) and every at, axle in axles {
    weights[at] < exact[at] + block_kg
      and (weights[at] == exact[at] or rules.odd_kg(weights[at], axle, block_kg) == 0)
  }
}

// The system's forecast is a pass, or each axle that it asks for is at its design weight.
spec fn is_served(system: Strength, axles: [Axle], weights: [Kilograms], limits: Limits) -> Bool {
  forecast.would_pass(system, axles, weights, limits) or is_full(system, axles, weights)
}

spec fn are_served(
  systems: [Strength],
  axles: [Axle],
  weights: [Kilograms],
  limits: Limits,
) -> Bool {
  every system in systems { is_served(system, axles, weights, limits) }
}

spec fn is_full(system: Strength, axles: [Axle], weights: [Kilograms]) -> Bool {
  weights.size == axles.size and every at, axle in axles {
    if asks_for(system, at) { weights[at] >= axle.design_kg }
  }
}

proof fn more_still_serves(
  systems: [Strength],
  axles: [Axle],
  less: [Kilograms],
  more: [Kilograms],
  limits: Limits,
) {
  require less.size == more.size, every at, kg in less { kg <= more[at] }
  claim if are_served(systems, axles, less, limits) { are_served(systems, axles, more, limits) }

  // A full axle stays full, and no wheel's force falls as its load rises.
  prove every system in systems {
    if is_served(system, axles, less, limits) { is_served(system, axles, more, limits) }
  } by {
    forecast.more_load_still_passes(system, axles, less, more, limits)
  }
}
