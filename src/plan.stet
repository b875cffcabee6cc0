// Works out what each axle should weigh for a retest. A plan is made from a finished report, and
// nothing that judges a sheet imports this, so it can't change a verdict.
import json { Json }
import ./brakes { Report }
import ./findings { Attention }
import ./forecast { Forecast }
import ./limits { Limits }
import ./sheet { Axle, Role, Sheet, Vehicle }
import ./strength { Strength }
import ./top_up { Room }
import ./units { Kilograms }

// It has each vehicle that has a retest finding, with the truck first.
pub data Plan { vehicles: List<VehiclePlan> }

pub Plan is Json

pub data VehiclePlan {
  vehicle: Role,
  axles: List<AxlePlan>,  // each one that has a retest finding, from the front
  add_kg: Int,
  over_kg: Int,               // how far that leaves it past its design weight, or 0
  forecasts: List<Forecast>,  // for each system whose strength is a retest
}

pub data AxlePlan { axle: Size, planned_kg: Kilograms, add_kg: Int }

pub fn for_retest(sheet: Sheet, limits: Limits) -> Plan {
  report = brakes.judge(sheet, limits)
  var vehicles = List<VehiclePlan>()
  for role in Role.all {
    vehicle = sheet.vehicle(role) else continue
    if plan_vehicle(role, vehicle, report, limits) is some(planned) { vehicles.push(planned) }
  }

  Plan { vehicles }
}

// Returns none if the vehicle has no retest finding.
fn plan_vehicle(role: Role, vehicle: Vehicle, report: Report, limits: Limits) -> VehiclePlan? {
  is_listed = retested_axles(role, vehicle.axles.size, report.attention)
  if not is_listed.has(true) { return none }

  retested = report.systems.filter(each => each.vehicle == role and each.verdict is :retest)
  least = List.filled_by(vehicle.axles.size, at => {
    if is_listed[at] {
      limits.full_test_weight(vehicle.axles[at])
    } else {
      vehicle.axles[at].weight_kg
    }
  })

  weights = topped_up(vehicle, least, retested, limits)
  axles = list_axles(vehicle.axles, is_listed, weights)
  add_kg = axles.sum(axle => axle.add_kg)
  VehiclePlan {
    vehicle: role,
    axles,
    add_kg,
    over_kg: max(add_kg - vehicle.spare_kg(), 0),
    forecasts: retested.map(each => forecast.at_weights(each, vehicle.axles, weights, limits)),
  }
}

// Says which axles have a retest finding. A wheel's own verdict won't do, since a fail outranks it.
fn retested_axles(role: Role, count: Size, attention: [Attention]) -> List<Bool> {
  var is_retested = List.filled(count, false)
  for each in attention {
    if each.wheel.vehicle == role and each.findings.any(finding => finding.verdict is :retest) {
      is_retested[each.wheel.axle - 1] = true
    }
  }

  is_retested
}

// Adds load until each system's forecast is a pass, or there's no room for more. A forecast depends
// only on axles that qualify for as long as it's short. So each system's needs can be found
// separately, and the vehicle's weight then decides how far they're met.
fn topped_up(
  vehicle: Vehicle,
  least: [Kilograms],
  retested: [Strength],
  limits: Limits,
) -> List<Kilograms> {
  var rooms = no_room(vehicle.axles, least)
  for system in retested {
    for at, needed_kg in weights_to_pass(system, vehicle.axles, least, limits) {
      rooms[at].to_kg = max(rooms[at].to_kg, needed_kg)
    }
  }

  top_up.to_total(rooms, vehicle.design_kg)
}

// Returns the weights that this system would ask for, if the vehicle could take any load.
fn weights_to_pass(
  system: Strength,
  axles: [Axle],
  least: [Kilograms],
  limits: Limits,
) -> List<Kilograms> {
  var rooms = no_room(axles, least)
  for each in system.wheels {
    at = each.wheel.axle - 1
    if each.needs_load { rooms[at].to_kg = axles[at].design_kg }
  }

  top_up.until(rooms, weights => {
    forecast.at_weights(system, axles, weights, limits).outcome is :pass | :pass_on_locks
  })
}

fn no_room(axles: [Axle], weights: [Kilograms]) -> List<Room> {
  List.filled_by(axles.size, at => {
    Room { from_kg: weights[at], to_kg: weights[at], design_kg: axles[at].design_kg }
  })
}

fn list_axles(axles: [Axle], is_listed: [Bool], weights: [Kilograms]) -> List<AxlePlan> {
  var listed = List<AxlePlan>()
  for at, axle in axles {
    if not is_listed[at] { continue }
    planned_kg = weights[at]
    listed.push(AxlePlan { axle: at + 1, planned_kg, add_kg: Int(planned_kg) - axle.weight_kg })
  }

  listed
}
