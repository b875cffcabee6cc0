// Compares load plans with a slow, plain statement of their rules, which really does add a kilogram
// at a time. It starts from the library's report, which model.tests checks.
import ./brakes { Report }
import ./drawn { BlockWeight, DrawnLimits, DrawnSheet }
import ./fixtures { usual_limits }
import ./forecast { Forecast, Outcome }
import ./limits { Limits, LockupRule }
import ./plan { AxlePlan, Plan, VehiclePlan }
import ./sheet { Role, Sheet, Vehicle }
import ./strength { Strength }
import ./units { Kilograms, Percent }

fn divide_up(a: Int, b: Int) -> Int { (a + b - 1) / b }
fn on_half(percent: Percent, kg: Int) -> Int { divide_up(percent.units * kg * 981, 200_000) }

fn model_forecast(tested: Strength, vehicle: Vehicle, weights: [Int], rules: Limits) -> Forecast {
  var newtons = 0, locks = 0
  for each in tested.wheels {
    if each.needs_load or each.ending == :accepted_lock { locks += 1 }
    if not each.needs_load {
      newtons += each.counted_newtons
      continue
    }

    axle = vehicle.axles[each.wheel.axle - 1]
    kg = weights[each.wheel.axle - 1]
    force = if each.ending is :accepted_lock | :light_lock {
      divide_up(each.measured_newtons * kg, axle.weight_kg)
    } else {
      max(on_half(rules.grip, kg), Int(each.measured_newtons))
    }

    newtons += max(force, on_half(rules.lockup.credit, axle.design_kg))
  }

  var outcome = Outcome.short
  if newtons >= tested.required_newtons { outcome = :advisory }
  if 1000 * locks > rules.lockup.pass_above.units * tested.wheels.size { outcome = :pass_on_locks }
  if newtons >= tested.advised_newtons { outcome = :pass }
  Forecast { system: tested.system, outcome, newtons, required_newtons: tested.required_newtons }
}

// Returns the axle that gets the next kilogram, if any qualifies.
fn next_axle(
  retested: [Strength],
  held: [Int],
  vehicle: Vehicle,
  weights: [Int],
  rules: Limits,
) -> Int? {
  var qualified = held.filter(at => weights[at] < vehicle.axles[at].design_kg)
  for system in retested {
    if model_forecast(system, vehicle, weights, rules).outcome is :pass | :pass_on_locks {
      continue
    }

    for each in system.wheels {
      at = each.wheel.axle - 1
      if each.needs_load and weights[at] < vehicle.axles[at].design_kg { qualified.push(at) }
    }
  }

  // At a truck's weights, a float tells any two shares apart.
  qualified.min_by(at => (F64(weights[at]) / F64(vehicle.axles[at].design_kg), at))
}

fn model_vehicle(role: Role, vehicle: Vehicle, report: Report, rules: Limits) -> VehiclePlan? {
  findings = report.attention.flat_map(each => each.findings)
  listed = List.filled_by(vehicle.axles.size, at => at).filter(at => {
    findings.any(each => {
      each.verdict == :retest and each.wheel.vehicle == role and each.wheel.axle == at + 1
    })
  })

  if listed.is_empty() { return none }

  var weights = vehicle.axles.map(axle => Int(axle.weight_kg))
  tested_kg = weights.sum()
  for at in listed {
    while 1000 * weights[at] < rules.light_below.units * vehicle.axles[at].design_kg {
      weights[at] += 1
    }
  }

  over_kg = max(weights.sum() - vehicle.design_kg, 0)
  retested = report.systems.filter(each => each.vehicle == role and each.verdict == :retest)
  held = findings
    .filter(each => each.wheel.vehicle == role and each.issue is :held_back(_))
    .map(each => each.wheel.axle - 1)
  while weights.sum() < vehicle.design_kg {
    at = next_axle(retested, held, vehicle, weights, rules) else break
    weights[at] += 1
  }

  for at in listed {
    axle = vehicle.axles[at]
    exact_kg = weights[at]
    while (weights[at] - axle.weight_kg) % rules.block_kg != 0 { weights[at] += 1 }
    if weights[at] > axle.design_kg or weights.sum() > vehicle.design_kg { weights[at] = exact_kg }
  }

  VehiclePlan {
    vehicle: role,
    axles: listed.map(at => AxlePlan {
      axle: Size(at + 1),
      planned_kg: Kilograms(weights[at]),
      add_kg: weights[at] - vehicle.axles[at].weight_kg,
      part_kg: (weights[at] - vehicle.axles[at].weight_kg) % rules.block_kg,
    }),
    add_kg: weights.sum() - tested_kg,
    over_kg,
    forecasts: retested.map(system => model_forecast(system, vehicle, weights, rules)),
  }
}

fn compare(readings: Sheet, rules: Limits) {
  report = brakes.judge(readings, rules)
  vehicles = [(Role.truck, readings.truck), (Role.trailer, readings.trailer)].filter_map(
    ((role, vehicle)) => model_vehicle(role, try vehicle, report, rules)
  )
  expect plan.for_retest(readings, rules) == Plan { vehicles }
}

test "the plan matches the model's under the usual limits" (
  readings: DrawnSheet,
  lockup: LockupRule,
  light_below: Percent,
) {
  compare(readings.build(), Limits { ..usual_limits(), lockup, light_below })
}

test "the plan matches the model's with no lockup rule" (readings: DrawnSheet) {
  compare(readings.build(), Limits { ..usual_limits(), lockup: LockupRule {} })
}

test "the plan matches the model's when every limit varies" (
  readings: DrawnSheet,
  rules: DrawnLimits,
) {
  compare(readings.build(), rules.build())
}

test "the plan matches the model's in blocks" (
  readings: DrawnSheet,
  lockup: LockupRule,
  block_kg: BlockWeight,
) {
  compare(readings.build(), Limits { ..usual_limits(), lockup, block_kg: Kilograms(block_kg) })
}

test "blocks change no report, lighten no axle and add to no overload" (
  drawn_sheet: DrawnSheet,
  drawn_limits: DrawnLimits,
  usual_kg: BlockWeight,
  any_kg: Kilograms,
) {
  (readings, rules) = (drawn_sheet.build(), drawn_limits.build())
  exact = plan.for_retest(readings, rules).vehicles
  for block_kg in [Kilograms(usual_kg), any_kg] {
    with_blocks = Limits { ..rules, block_kg }
    expect brakes.judge(readings, with_blocks) == brakes.judge(readings, rules)

    rounded = plan.for_retest(readings, with_blocks).vehicles
    expect rounded.map(each => each.over_kg) == exact.map(each => each.over_kg)
    for at, vehicle in exact {
      expect vehicle.axles.all(axle => {
        rounded[at].axles.any(each => each.axle == axle.axle and each.planned_kg >= axle.planned_kg)
      })
    }
  }
}
