// Works out what each axle should weigh for a retest. A plan is made from a finished report, and
// nothing that judges a sheet imports this, so it can't change a verdict.
part plan_proofs

import json { Json }
import ./brakes { Report }
import ./charges
import ./findings { Attention }
import ./forecast { Forecast }
import ./limits { Limits }
import ./plan_rules as rules
import ./report_rules
import ./sheet { Axle, Role, Sheet, Vehicle, every_sheet_is_believable }
import ./strength { Contribution, Strength }
import ./strength_rules
import ./top_up { Room, total_weight }
import ./units { Kilograms }

// It has each vehicle that has a retest finding, with the truck first.
pub data Plan { vehicles: List<VehiclePlan> }

pub Plan is Json

pub data VehiclePlan {
  vehicle: Role,
  axles: List<AxlePlan>,  // each one that has a retest finding, from the front
  add_kg: Int,
  over_kg: Int,               // how far that leaves it past its design weight, or 0
  forecasts: List<Forecast>,  // for each system whose strength is a retest
}

pub data AxlePlan {
  axle: Size,
  planned_kg: Kilograms,
  add_kg: Int,
  part_kg: Int = 0,  // what's left of that gain after whole blocks
}

// What the findings at an axle's wheels ask of the plan.
data Need {
  is_listed: Bool = false,     // it has a retest finding
  is_held_back: Bool = false,  // it has a "load sensing held" finding
}

pub fn for_retest(sheet: Sheet, limits: Limits) -> Plan {
  // Every sheet gets a plan, if its vehicles' totals fit.
  claim never panics except [prelude.Slice.sum]

  // Each vehicle with a retest finding is planned once, with the truck first.
  spec judged = brakes.judge(sheet, limits)
  claim every role: Role, number: Int {
    if rules.has_retest(judged.attention, role, number) {
      result.vehicles.any(each => each.vehicle == role)
    }
  }

  claim every i in 0..result.vehicles.size, j in 0..i {
    result.vehicles[j].vehicle == :truck and result.vehicles[i].vehicle == :trailer
  }

  claim every each in result.vehicles {
    sheet.vehicle(each.vehicle) is some(vehicle)
      and rules.is_plan_for(each, vehicle, judged, limits)
  }

  report = brakes.judge(sheet, limits)
  var vehicles = List<VehiclePlan>()
  for role in Role.all {
    vehicle = sheet.vehicle(role) else continue
    proof report_is_about(report, role, vehicle, sheet, limits)
    if plan_vehicle(role, vehicle, report, limits) is some(planned) { vehicles.push(planned) }
  }

  Plan { vehicles }
}

// Returns none if the vehicle has no retest finding.
fn plan_vehicle(role: Role, vehicle: Vehicle, report: Report, limits: Limits) -> VehiclePlan? {
  proved require is_about(report, role, vehicle, limits)
  claim never panics except [prelude.Slice.sum]
  claim if result is some(planned) {
    planned.vehicle == role and rules.is_plan_for(planned, vehicle, report, limits)
  } else {
    every number: Int { not rules.has_retest(report.attention, role, number) }
  }

  needs = axle_needs(role, vehicle.axles.size, report.attention)
  if not needs.any(need => need.is_listed) { return none }
  retested = report.systems.filter(each => each.vehicle == role and each.verdict is :retest)

  // These are README.md's three steps.
  least = raise_light_axles(vehicle.axles, needs, limits)
  exact = top_up_axles(vehicle, least, needs, retested, limits)
  weights = round_to_blocks(vehicle, exact, limits.block_kg)
  proof more_still_serves(retested, vehicle.axles, exact, weights, limits)

  axles = list_axles(vehicle.axles, needs, weights, limits.block_kg)
  planned = VehiclePlan {
    vehicle: role,
    axles,
    add_kg: axles.sum(axle => axle.add_kg),
    over_kg: max(weights.sum(kg => Int(kg)) - vehicle.design_kg, 0),
    forecasts: retested.map(each => forecast.at_weights(each, vehicle.axles, weights, limits)),
  }

  // The whole claim is too much to find in one search, so its two hardest rules come first.
  prove rules.has_reasons(planned, vehicle, report.attention, limits)
  prove rules.aims_to_pass(planned, vehicle, report.systems)
  planned
}

// This goes by each finding. A wheel's own verdict won't do, since a fail outranks a retest.
fn axle_needs(role: Role, count: Size, attention: [Attention]) -> List<Need> {
  proved require every each in attention {
    if each.wheel.vehicle == role { 1 <= each.wheel.axle <= count }
  }

  claim never panics
  claim result.size == count
  claim every at, need in result {
    need.is_listed == rules.has_retest(attention, role, at + 1)
      and need.is_held_back == rules.is_held_back(attention, role, at + 1)
  }

  var needs = List.filled(count, Need {})
  for each in attention {
    if each.wheel.vehicle != role { continue }
    edit need = needs[each.wheel.axle - 1]
    if each.findings.any(finding => finding.verdict is :retest) { need.is_listed = true }
    if each.findings.any(finding => finding.issue is :held_back(_)) { need.is_held_back = true }
  }

  needs
}

// Step 1 raises each listed axle that's light, and leaves the rest as they were tested.
fn raise_light_axles(axles: [Axle], needs: [Need], limits: Limits) -> List<Kilograms> {
  require needs.size == axles.size

  List.filled_by(axles.size, at => {
    if needs[at].is_listed { limits.full_test_weight(axles[at]) } else { axles[at].weight_kg }
  })
}

// Step 2 adds load until each axle that a valve held back is full and each system's forecast is a
// pass, or there's no room for more. A forecast depends only on axles that qualify for as long as
// it's short. So what each system wants can be found separately, and the vehicle's weight then
// decides how far that's met.
fn top_up_axles(
  vehicle: Vehicle,
  least: [Kilograms],
  needs: [Need],
  retested: [Strength],
  limits: Limits,
) -> List<Kilograms> {
  spec axles = vehicle.axles
  proved require are_raised(least, tested_weights(axles), axles), needs.size == axles.size
  proved require every at, need in needs {
    if need.is_held_back { least[at] <= axles[at].design_kg }
  }

  proved require every system in retested { forecast.wheels_fit_axles(system, axles) }
  claim never panics except [prelude.Slice.sum]
  claim are_raised(result, least, axles) and are_asked_for(result, least, needs, retested)
  claim total_weight(result) <= vehicle.design_kg or result == least
  claim total_weight(result) >= vehicle.design_kg
    or (are_valves_open(result, needs, axles) and are_served(retested, axles, result, limits))

  // A valve may go on cutting the force until its axle is full, which no forecast allows for.
  var wanted = List.filled_by(least.size, at => {
    if needs[at].is_held_back { vehicle.axles[at].design_kg } else { least[at] }
  })

  for done, system in retested {
    invariant are_raised(wanted, least, axles) and are_asked_for(wanted, least, needs, retested)
    invariant are_valves_open(wanted, needs, axles)
    invariant are_served(retested[..done], axles, wanted, limits)

    to_pass = weights_to_pass(system, vehicle.axles, least, limits)
    both = List.filled_by(wanted.size, at => Kilograms(max(wanted[at], to_pass[at])))
    proof more_still_serves([system], axles, to_pass, both, limits)
    proof more_still_serves(retested[..done], axles, wanted, both, limits)
    wanted = both
  }

  weights = top_up.to_total(rooms_between(least, wanted, vehicle.axles), vehicle.design_kg)
  prove total_weight(weights) >= vehicle.design_kg or weights == wanted
  weights
}

// Returns the weights that this system would ask for, if the vehicle could take any load.
fn weights_to_pass(
  system: Strength,
  axles: [Axle],
  least: [Kilograms],
  limits: Limits,
) -> List<Kilograms> {
  proved require axles.size > 0, are_raised(least, tested_weights(axles), axles)
  proved require forecast.wheels_fit_axles(system, axles)
  claim never panics
  claim are_raised(result, least, axles)
  claim every at, kg in least { result[at] == kg or asks_for(system, at) }
  claim is_served(system, axles, result, limits)

  var most = copy least
  for done, each in system.wheels {
    invariant are_raised(most, least, axles)
    invariant every i, kg in least { most[i] == kg or asks_for(system, i) }
    invariant every other in system.wheels[..done] {
      if other.needs_load {
        most[other.wheel.axle - 1] == axles[other.wheel.axle - 1].design_kg
      }
    }

    at = each.wheel.axle - 1
    if each.needs_load { most[at] = axles[at].design_kg }
  }

  top_up.until(rooms_between(least, most, axles), weights => {
    forecast.outcome_at(system, axles, weights, limits) is :pass | :pass_on_locks
  })
}

inline fn rooms_between(least: [Kilograms], most: [Kilograms], axles: [Axle]) -> List<Room> {
  require least.size == most.size == axles.size

  List.filled_by(axles.size, at => {
    Room { from_kg: least[at], to_kg: most[at], design_kg: axles[at].design_kg }
  })
}

// Step 3 rounds each axle's gain up to whole blocks, from the front. A gain stays as it is if that
// would take the axle or the vehicle past its design weight.
fn round_to_blocks(vehicle: Vehicle, exact: [Kilograms], block_kg: Kilograms) -> List<Kilograms> {
  proved require are_raised(exact, tested_weights(vehicle.axles), vehicle.axles)
  claim never panics except [prelude.Slice.sum]
  claim are_rounded(result, exact, vehicle.axles, block_kg)
  claim total_weight(exact) <= total_weight(result) <= vehicle.design_kg or result == exact
  claim every at, axle in vehicle.axles {
    rules.is_whole_if_room(result[at], axle, vehicle.design_kg - total_weight(result), block_kg)
  }

  var weights = copy exact, spare_kg = vehicle.design_kg - exact.sum(kg => Int(kg))
  for at, axle in vehicle.axles {
    invariant are_rounded(weights, exact, vehicle.axles, block_kg)
    invariant spare_kg == vehicle.design_kg - total_weight(weights)
    invariant every i in 0..at {
      rules.is_whole_if_room(weights[i], vehicle.axles[i], spare_kg, block_kg)
    }

    gain_kg = Int(exact[at]) - axle.weight_kg
    extra_kg = gain_kg.round_up(block_kg) - gain_kg
    if exact[at] + extra_kg <= axle.design_kg and extra_kg <= spare_kg {
      weights[at] = Kilograms(exact[at] + extra_kg)
      spare_kg -= extra_kg
    }
  }

  weights
}

fn list_axles(
  axles: [Axle],
  needs: [Need],
  weights: [Kilograms],
  block_kg: Kilograms,
) -> List<AxlePlan> {
  proved require axles.size == needs.size == weights.size
  proved require every at, axle in axles { needs[at].is_listed or weights[at] == axle.weight_kg }
  claim every each in result {
    1 <= each.axle <= axles.size
      and needs[each.axle - 1].is_listed
      and each.planned_kg == weights[each.axle - 1]
      and each.add_kg == each.planned_kg - axles[each.axle - 1].weight_kg
      and each.part_kg == rules.odd_kg(each.planned_kg, axles[each.axle - 1], block_kg)
  }

  claim every at in 0..axles.size {
    if needs[at].is_listed { result.any(each => each.axle == at + 1) }
  }

  claim every i in 0..result.size, j in 0..i { result[j].axle < result[i].axle }
  claim rules.added_kg(result) == total_weight(weights) - rules.tested_kg(axles)

  var listed = List<AxlePlan>()
  for at, axle in axles {
    if not needs[at].is_listed { continue }
    planned_kg = weights[at]
    add_kg = Int(planned_kg) - axle.weight_kg
    listed.push(AxlePlan { axle: at + 1, planned_kg, add_kg, part_kg: add_kg % block_kg })
  }

  listed
}
