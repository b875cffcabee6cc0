// What the claims about a load plan mean, in terms of the sheet and its report.
import ./brakes { Report }
import ./findings { Attention }
import ./limits { Limits }
import ./plan { AxlePlan, VehiclePlan }
import ./sheet { Axle, Role, Side, System, Vehicle }
import ./strength { Strength }
import ./strength_rules
import ./units { Kilograms }
import ./wheel_rules { is_cut_short }

// All that's claimed of one vehicle's plan. Each rule is given below.
pub spec fn is_plan_for(
  planned: VehiclePlan,
  vehicle: Vehicle,
  report: Report,
  limits: Limits,
) -> Bool {
  lists_retests(planned, report.attention)
    and suits_axles(planned, vehicle, limits)
    and suits_vehicle(planned, vehicle, limits)
    and opens_valves(planned, vehicle, report.attention)
    and suits_blocks(planned, vehicle, limits)
    and has_reasons(planned, vehicle, report.attention, limits)
    and aims_to_pass(planned, vehicle, report.systems)
}

// A wheel on the axle with this number has a retest finding.
pub spec fn has_retest(attention: [Attention], role: Role, number: Int) -> Bool {
  any each in attention {
    each.wheel.vehicle == role
      and each.wheel.axle == number
      and any finding in each.findings { finding.verdict == :retest }
  }
}

// A wheel on the axle with this number is named for being held back by a valve.
pub spec fn is_held_back(attention: [Attention], role: Role, number: Int) -> Bool {
  any each in attention {
    each.wheel.vehicle == role
      and each.wheel.axle == number
      and any finding in each.findings { finding.issue is :held_back(_) }
  }
}

// It lists just the axles that have a retest finding, once each, from the front.
spec fn lists_retests(planned: VehiclePlan, attention: [Attention]) -> Bool {
  planned.axles.size > 0
    and (every each in planned.axles { has_retest(attention, planned.vehicle, each.axle) })
    and (every number: Int {
      if has_retest(attention, planned.vehicle, number) {
        planned.axles.any(each => each.axle == number)
      }
    })
    and every i in 0..planned.axles.size, j in 0..i {
      planned.axles[j].axle < planned.axles[i].axle
    }
}

// No listed axle is light, or has lost load, or has been taken past its design weight.
spec fn suits_axles(planned: VehiclePlan, vehicle: Vehicle, limits: Limits) -> Bool {
  every each in planned.axles {
    vehicle.axles.get(each.axle - 1) is some(axle)
      and 1000 * each.planned_kg >= limits.light_below.units * axle.design_kg
      and each.planned_kg == axle.weight_kg + each.add_kg
      and each.add_kg >= 0
      and (each.add_kg == 0 or each.planned_kg <= axle.design_kg)
  }
}

// The totals are right. If the vehicle is left over its design weight, then no axle could take a
// kilogram less without being light.
spec fn suits_vehicle(planned: VehiclePlan, vehicle: Vehicle, limits: Limits) -> Bool {
  planned.add_kg == added_kg(planned.axles)
    and planned.over_kg == max(tested_kg(vehicle.axles) + planned.add_kg - vehicle.design_kg, 0)
    and if planned.over_kg > 0 {
      every each in planned.axles {
        vehicle.axles.get(each.axle - 1) is some(axle) and is_least(each, axle, limits)
      }
    }
}

// Each axle that a valve held back is at its design weight, unless the vehicle has no more room.
// A valve may cut the force at any weight short of that, and it's an excuse only on a light axle.
spec fn opens_valves(planned: VehiclePlan, vehicle: Vehicle, attention: [Attention]) -> Bool {
  tested_kg(vehicle.axles) + planned.add_kg >= vehicle.design_kg
    or every at, axle in vehicle.axles {
      if is_held_back(attention, planned.vehicle, at + 1) {
        planned.axles.any(each => each.axle == at + 1 and each.planned_kg == axle.design_kg)
      }
    }
}

// Each gain is whole blocks, unless rounding it up would overload the axle or the vehicle. What's
// left over is given.
spec fn suits_blocks(planned: VehiclePlan, vehicle: Vehicle, limits: Limits) -> Bool {
  spare_kg = vehicle.design_kg - tested_kg(vehicle.axles) - planned.add_kg
  every each in planned.axles {
    vehicle.axles.get(each.axle - 1) is some(axle)
      and is_whole_if_room(each.planned_kg, axle, spare_kg, limits.block_kg)
      and each.part_kg == odd_kg(each.planned_kg, axle, limits.block_kg)
  }
}

pub spec fn is_whole_if_room(kg: Int, axle: Axle, spare_kg: Int, block_kg: Kilograms) -> Bool {
  odd = odd_kg(kg, axle, block_kg)
  odd == 0 or block_kg - odd > min(axle.design_kg - kg, spare_kg)
}

// What the axle gains beyond whole blocks, if it's loaded to `kg`.
pub spec fn odd_kg(kg: Int, axle: Axle, block_kg: Kilograms) -> Int {
  (kg - axle.weight_kg) % block_kg
}

// Any axle that gets more than it takes not to be light, by the kilogram or in whole blocks, was
// held back by a valve or has a system that wants the load.
pub spec fn has_reasons(
  planned: VehiclePlan,
  vehicle: Vehicle,
  attention: [Attention],
  limits: Limits,
) -> Bool {
  every each in planned.axles {
    vehicle.axles.get(each.axle - 1) is some(axle)
      and (is_least(each, axle, limits)
        or is_fewest_blocks(each, axle, limits)
        or is_held_back(attention, planned.vehicle, each.axle)
        or any system: System {
          is_wanted(planned.vehicle, vehicle, each.axle, system, limits)
        })
  }
}

// The system is retested, and a lock or a valve cut it short on the axle with this number. Either
// that axle is light, or the system could pass.
pub spec fn is_wanted(
  role: Role,
  vehicle: Vehicle,
  number: Int,
  system: System,
  limits: Limits,
) -> Bool {
  axle = vehicle.axles.get(number - 1) else return false
  strength_rules.verdict_for(role, vehicle, system, limits) == :retest
    and (any side: Side { is_cut_short(axle, side, system, limits) })
    and (limits.is_light(axle) or strength_rules.could_pass(role, vehicle, system, limits))
}

// Just the vehicle's retested systems have forecasts. Each is a pass, unless there's no more room.
pub spec fn aims_to_pass(planned: VehiclePlan, vehicle: Vehicle, systems: [Strength]) -> Bool {
  (every each in planned.forecasts {
    systems.any(tested => is_retested(tested, planned.vehicle) and tested.system == each.system)
  })
    and every tested in systems {
      if is_retested(tested, planned.vehicle) {
        any each in planned.forecasts {
          each.system == tested.system
            and (each.outcome is :pass | :pass_on_locks or has_no_room(planned, vehicle, tested))
        }
      }
    }
}

spec fn is_retested(tested: Strength, role: Role) -> Bool {
  tested.vehicle == role and tested.verdict == :retest
}

// The vehicle is at its design weight, or each axle is that has a wheel which needs load.
spec fn has_no_room(planned: VehiclePlan, vehicle: Vehicle, tested: Strength) -> Bool {
  tested_kg(vehicle.axles) + planned.add_kg >= vehicle.design_kg or every each in tested.wheels {
    if each.needs_load {
      vehicle.axles.get(each.wheel.axle - 1) is some(axle)
        and planned.axles.any(
          own => own.axle == each.wheel.axle and own.planned_kg >= axle.design_kg
        )
    }
  }
}

// The axle gets no more than it takes not to be light.
spec fn is_least(planned: AxlePlan, axle: Axle, limits: Limits) -> Bool {
  planned.add_kg == 0 or 1000 * (planned.planned_kg - 1) < limits.light_below.units * axle.design_kg
}

// The axle gets whole blocks, and would be light with one fewer.
spec fn is_fewest_blocks(planned: AxlePlan, axle: Axle, limits: Limits) -> Bool {
  odd_kg(planned.planned_kg, axle, limits.block_kg) == 0
    and 1000 * (planned.planned_kg - limits.block_kg) < limits.light_below.units * axle.design_kg
}

pub spec fn added_kg(axles: [AxlePlan]) -> Int { axles.sum(each => each.add_kg) }
pub spec fn tested_kg(axles: [Axle]) -> Int { axles.sum(axle => Int(axle.weight_kg)) }
