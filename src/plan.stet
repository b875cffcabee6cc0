// Works out what each axle should weigh for a retest. A plan is made from a finished report, and
// nothing that judges a sheet imports this, so it can't change a verdict.
part plan_proofs

import json { Json }
import ./brakes { Report }
import ./charges
import ./findings { Attention }
import ./forecast { Forecast }
import ./limits { Limits }
import ./plan_rules as rules
import ./report_rules
import ./sheet { Axle, Role, Sheet, Vehicle, every_sheet_is_believable }
import ./strength { Contribution, Strength }
import ./strength_rules
import ./top_up { Room, kg_of }
import ./units { Kilograms }

// It has each vehicle that has a retest finding, with the truck first.
pub data Plan { vehicles: List<VehiclePlan> }

pub Plan is Json

pub data VehiclePlan {
  vehicle: Role,
  axles: List<AxlePlan>,  // each one that has a retest finding, from the front
  add_kg: Int,
  over_kg: Int,               // how far that leaves it past its design weight, or 0
  forecasts: List<Forecast>,  // for each system whose strength is a retest
}

pub data AxlePlan {
  axle: Size,
  planned_kg: Kilograms,
  add_kg: Int,
  part_kg: Int = 0,  // what's left of that gain after whole blocks
}

pub fn for_retest(sheet: Sheet, limits: Limits) -> Plan {
  // Every sheet gets a plan, if its vehicles' totals fit.
  claim never panics except [prelude.Slice.sum]

  // Each axle with a retest finding is listed once, and no other is.
  spec attention = brakes.judge(sheet, limits).attention
  claim every each in result.vehicles { rules.lists_retests(each, attention) }
  claim every role: Role, number: Int {
    if rules.has_retest(attention, role, number) {
      result.vehicles.any(each => each.vehicle == role)
    }
  }

  claim every i in 0..result.vehicles.size, j in 0..i {
    result.vehicles[j].vehicle == :truck and result.vehicles[i].vehicle == :trailer
  }

  // The weights are enough for a full test, and overload nothing without saying so.
  claim every each in result.vehicles {
    sheet.vehicle(each.vehicle) is some(vehicle)
      and rules.suits_axles(each, vehicle, limits)
      and rules.suits_vehicle(each, vehicle, limits)
  }

  // A valve may cut the force at any weight short of its axle's design weight, and it's an excuse
  // only on a light axle. So an axle that one held back is filled, if its vehicle has room.
  claim every each in result.vehicles {
    sheet.vehicle(each.vehicle) is some(vehicle) and rules.opens_valves(each, vehicle, attention)
  }

  // A gain is whole blocks, unless there's no room for the rest of its last one and it says so.
  claim every each in result.vehicles {
    sheet.vehicle(each.vehicle) is some(vehicle) and rules.suits_blocks(each, vehicle, limits)
  }

  // Load beyond a full test's blocks is only for a valve, or for a system that's retested. On an
  // axle that isn't light, that system has to be one that could pass.
  claim every each in result.vehicles {
    sheet.vehicle(each.vehicle) is some(vehicle)
      and rules.has_reasons(each, vehicle, attention, limits)
  }

  // Just the retested systems have forecasts, and one is left short of a pass only for lack of
  // room.
  claim every each in result.vehicles {
    sheet.vehicle(each.vehicle) is some(vehicle)
      and rules.aims_to_pass(each, vehicle, brakes.judge(sheet, limits).systems)
  }

  report = brakes.judge(sheet, limits)
  var vehicles = List<VehiclePlan>()
  for role in Role.all {
    vehicle = sheet.vehicle(role) else continue
    proof report_is_about(report, role, vehicle, sheet, limits)
    if plan_vehicle(role, vehicle, report, limits) is some(planned) { vehicles.push(planned) }
  }

  Plan { vehicles }
}

// Returns none if the vehicle has no retest finding.
fn plan_vehicle(role: Role, vehicle: Vehicle, report: Report, limits: Limits) -> VehiclePlan? {
  proved require is_about(report, role, vehicle, limits)
  claim never panics except [prelude.Slice.sum]
  claim if result is some(planned) {
    planned.vehicle == role
      and rules.lists_retests(planned, report.attention)
      and rules.suits_axles(planned, vehicle, limits)
      and rules.suits_vehicle(planned, vehicle, limits)
      and rules.opens_valves(planned, vehicle, report.attention)
      and rules.suits_blocks(planned, vehicle, limits)
      and rules.has_reasons(planned, vehicle, report.attention, limits)
      and rules.aims_to_pass(planned, vehicle, report.systems)
  } else {
    every number: Int { not rules.has_retest(report.attention, role, number) }
  }

  is_listed = retested_axles(role, vehicle.axles.size, report.attention)
  if not is_listed.has(true) { return none }

  retested = report.systems.filter(each => each.vehicle == role and each.verdict is :retest)
  least = least_weights(vehicle.axles, is_listed, limits)
  for_valves = weights_for_valves(role, vehicle.axles, least, report.attention)
  exact = topped_up(vehicle, least, for_valves, retested, limits)
  weights = in_whole_blocks(vehicle, exact, limits.block_kg)
  prove every each in retested {
    if is_served(each, vehicle.axles, exact, limits) {
      is_served(each, vehicle.axles, weights, limits)
    }
  } by {
    more_still_serves(each, vehicle.axles, exact, weights, limits)
  }

  axles = list_axles(vehicle.axles, is_listed, weights, limits.block_kg)
  VehiclePlan {
    vehicle: role,
    axles,
    add_kg: axles.sum(axle => axle.add_kg),
    over_kg: max(weights.sum(kg => Int(kg)) - vehicle.design_kg, 0),
    forecasts: retested.map(each => forecast.at_weights(each, vehicle.axles, weights, limits)),
  }
}

// Says which axles have a retest finding. A wheel's own verdict won't do, since a fail outranks it.
fn retested_axles(role: Role, count: Size, attention: [Attention]) -> List<Bool> {
  proved require every each in attention {
    if each.wheel.vehicle == role { 1 <= each.wheel.axle <= count }
  }

  claim never panics
  claim result.size == count
  claim every at in 0..count { result[at] == rules.has_retest(attention, role, at + 1) }

  var is_retested = List.filled(count, false)
  for each in attention {
    if each.wheel.vehicle == role and each.findings.any(finding => finding.verdict is :retest) {
      is_retested[each.wheel.axle - 1] = true
    }
  }

  is_retested
}

// Raises each listed axle that's light, and leaves the rest as they were tested.
fn least_weights(axles: [Axle], is_listed: [Bool], limits: Limits) -> List<Kilograms> {
  require is_listed.size == axles.size

  List.filled_by(axles.size, at => {
    if is_listed[at] { limits.full_test_weight(axles[at]) } else { axles[at].weight_kg }
  })
}

// Returns the weights that valves would ask for, if the vehicle could take any load. One may go on
// cutting the force until its axle is full, which no forecast allows for.
fn weights_for_valves(
  role: Role,
  axles: [Axle],
  least: [Kilograms],
  attention: [Attention],
) -> List<Kilograms> {
  proved require least.size == axles.size
  proved require every each in attention {
    if each.wheel.vehicle == role { 1 <= each.wheel.axle <= axles.size }
  }

  claim never panics
  claim result.size == axles.size
  claim every at, axle in axles {
    result[at]
      == if rules.is_held_back(attention, role, at + 1) { axle.design_kg } else { least[at] }
  }

  var most = copy least
  for each in attention {
    if each.wheel.vehicle == role and each.findings.any(finding => finding.issue is :held_back(_)) {
      most[each.wheel.axle - 1] = axles[each.wheel.axle - 1].design_kg
    }
  }

  most
}

// Adds load until the valves have theirs and each system's forecast is a pass, or there's no room
// for more. A forecast depends only on axles that qualify for as long as it's short. So each
// system's needs can be found separately, and the vehicle's weight then decides how far they're
// met.
fn topped_up(
  vehicle: Vehicle,
  least: [Kilograms],
  for_valves: [Kilograms],
  retested: [Strength],
  limits: Limits,
) -> List<Kilograms> {
  proved require are_raised(least, vehicle.axles), are_raised_from(for_valves, least, vehicle.axles)
  proved require every system in retested { forecast.is_on(system, vehicle.axles) }
  claim never panics except [prelude.Slice.sum]
  claim are_raised_from(result, least, vehicle.axles)
  claim every at, kg in for_valves {
    (result[at] <= kg or retested.any(system => asks_for(system, at)))
      and (result[at] >= kg or kg_of(result) >= vehicle.design_kg)
  }

  claim kg_of(result) <= vehicle.design_kg or result == least
  claim kg_of(result) >= vehicle.design_kg
    or every system in retested { is_served(system, vehicle.axles, result, limits) }

  var wanted = copy for_valves
  for done, system in retested {
    invariant are_wanted(wanted, for_valves, retested, vehicle.axles)
    invariant every each in retested[..done] { is_served(each, vehicle.axles, wanted, limits) }

    needed = weights_to_pass(system, vehicle.axles, least, limits)
    both = List.filled_by(wanted.size, at => Kilograms(max(wanted[at], needed[at])))
    proof more_still_serves(system, vehicle.axles, needed, both, limits)
    prove every each in retested[..done] { is_served(each, vehicle.axles, both, limits) } by {
      more_still_serves(each, vehicle.axles, wanted, both, limits)
    }

    wanted = both
  }

  weights = top_up.to_total(rooms_between(least, wanted, vehicle.axles), vehicle.design_kg)
  prove kg_of(weights) >= vehicle.design_kg or weights == wanted
  weights
}

// Returns the weights that this system would ask for, if the vehicle could take any load.
fn weights_to_pass(
  system: Strength,
  axles: [Axle],
  least: [Kilograms],
  limits: Limits,
) -> List<Kilograms> {
  proved require axles.size > 0, are_raised(least, axles), forecast.is_on(system, axles)
  claim never panics
  claim are_wanted(result, least, [system], axles)
  claim is_served(system, axles, result, limits)

  var most = copy least
  for done, each in system.wheels {
    invariant are_wanted(most, least, [system], axles)
    invariant every other in system.wheels[..done] {
      if other.needs_load {
        most[other.wheel.axle - 1] == axles[other.wheel.axle - 1].design_kg
      }
    }

    at = each.wheel.axle - 1
    if each.needs_load { most[at] = axles[at].design_kg }
  }

  top_up.until(rooms_between(least, most, axles), weights => {
    forecast.outcome_at(system, axles, weights, limits) is :pass | :pass_on_locks
  })
}

inline fn rooms_between(least: [Kilograms], most: [Kilograms], axles: [Axle]) -> List<Room> {
  require least.size == most.size == axles.size

  List.filled_by(axles.size, at => {
    Room { from_kg: least[at], to_kg: most[at], design_kg: axles[at].design_kg }
  })
}

// Rounds each axle's gain up to whole blocks, from the front. A gain stays as it is if that would
// take the axle or the vehicle past its design weight.
fn in_whole_blocks(vehicle: Vehicle, exact: [Kilograms], block_kg: Kilograms) -> List<Kilograms> {
  proved require are_raised(exact, vehicle.axles)
  claim never panics except [prelude.Slice.sum]
  claim are_rounded(result, exact, vehicle.axles, block_kg)
  claim kg_of(exact) <= kg_of(result) <= vehicle.design_kg or result == exact
  claim every at, axle in vehicle.axles {
    rules.is_whole_if_room(result[at], axle, vehicle.design_kg - kg_of(result), block_kg)
  }

  var weights = copy exact, spare_kg = vehicle.design_kg - exact.sum(kg => Int(kg))
  for at, axle in vehicle.axles {
    invariant are_rounded(weights, exact, vehicle.axles, block_kg)
    invariant spare_kg == vehicle.design_kg - kg_of(weights)
    invariant every i in 0..at {
      rules.is_whole_if_room(weights[i], vehicle.axles[i], spare_kg, block_kg)
    }

    gain_kg = Int(exact[at]) - axle.weight_kg
    extra_kg = gain_kg.round_up(block_kg) - gain_kg
    if exact[at] + extra_kg <= axle.design_kg and extra_kg <= spare_kg {
      weights[at] = Kilograms(exact[at] + extra_kg)
      spare_kg -= extra_kg
    }
  }

  weights
}

fn list_axles(
  axles: [Axle],
  is_listed: [Bool],
  weights: [Kilograms],
  block_kg: Kilograms,
) -> List<AxlePlan> {
  proved require axles.size == is_listed.size == weights.size
  proved require every at, axle in axles { is_listed[at] or weights[at] == axle.weight_kg }
  claim every each in result {
    1 <= each.axle <= axles.size
      and is_listed[each.axle - 1]
      and each.planned_kg == weights[each.axle - 1]
      and each.add_kg == each.planned_kg - axles[each.axle - 1].weight_kg
      and each.part_kg == rules.odd_kg(each.planned_kg, axles[each.axle - 1], block_kg)
  }

  claim every at in 0..axles.size {
    if is_listed[at] { result.any(each => each.axle == at + 1) }
  }

  claim every i in 0..result.size, j in 0..i { result[j].axle < result[i].axle }
  claim rules.added_kg(result) == kg_of(weights) - rules.tested_kg(axles)

  var listed = List<AxlePlan>()
  for at, axle in axles {
    if not is_listed[at] { continue }
    planned_kg = weights[at]
    add_kg = Int(planned_kg) - axle.weight_kg
    listed.push(AxlePlan { axle: at + 1, planned_kg, add_kg, part_kg: add_kg % block_kg })
  }

  listed
}
