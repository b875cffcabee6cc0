// What the strength claims mean, in terms of the sheet. This is kept apart from the code that it
// checks, so that one slip can't change both.
import ./charges { Charge, Fault }
import ./limits { Limits }
import ./sheet { Axle, Role, Side, System, Vehicle, WheelId }
import ./units { Percent }
import ./verdict { Verdict }
import ./wheel_rules { has_lock, is_braked, is_limited, is_stopped }

// Adds up one term for each wheel.
pub spec fn total_force(axles: [Axle], system: System, limits: Limits) -> Int {
  axles.sum(
    axle => wheel_force(axle, :left, system, limits) + wheel_force(axle, :right, system, limits)
  )
}

pub spec fn wheel_force(axle: Axle, side: Side, system: System, limits: Limits) -> Int {
  run = axle.wheel(side).run(system) else return 0
  credit = (limits.lockup.credit.units * axle.design_kg * 981 + 199_999) / 200_000
  if has_accepted_lock(axle, side, system, limits) {
    max(Int(run.peak()), credit)
  } else {
    run.peak()
  }
}

pub spec fn has_accepted_lock(axle: Axle, side: Side, system: System, limits: Limits) -> Bool {
  has_lock(axle, side, system)
    and (limits.lockup.on_light_axles
      or 1000 * axle.weight_kg >= limits.light_below.units * axle.design_kg)
}

pub spec fn wheel_count(axles: [Axle], system: System) -> Int {
  axles.count(axle => is_braked(axle, :left, system))
    + axles.count(axle => is_braked(axle, :right, system))
}

pub spec fn lock_count(axles: [Axle], system: System, limits: Limits) -> Int {
  axles.count(axle => has_accepted_lock(axle, :left, system, limits))
    + axles.count(axle => has_accepted_lock(axle, :right, system, limits))
}

// The system meets its limit, or else the lockup rule passes it.
pub spec fn is_enough(role: Role, vehicle: Vehicle, system: System, limits: Limits) -> Bool {
  limit = limits.strength(role, system).fail_below
  total_force(vehicle.axles, system, limits) * 100_000 >= limit.units * vehicle.design_kg * 981
    or 1000 * lock_count(vehicle.axles, system, limits)
      > limits.lockup.pass_above.units * wheel_count(vehicle.axles, system)
}

// The same, for the advisory limit.
pub spec fn is_ample(role: Role, vehicle: Vehicle, system: System, limits: Limits) -> Bool {
  limit = limits.strength(role, system).advise_below
  total_force(vehicle.axles, system, limits) * 100_000 >= limit.units * vehicle.design_kg * 981
    or are_enough_locks(lock_count(vehicle.axles, system, limits), vehicle.axles, system, limits)
}

pub spec fn verdict_for(role: Role, vehicle: Vehicle, system: System, limits: Limits) -> Verdict {
  floor = limits.strength(role, system)
  force = total_force(vehicle.axles, system, limits)
  if force >= force_for(floor.advise_below, vehicle)
      or are_enough_locks(
        lock_count(vehicle.axles, system, limits),
        vehicle.axles,
        system,
        limits,
      ) {
    return :pass
  }

  required = force_for(floor.fail_below, vehicle)
  if force >= required { return :advisory }
  system_could_pass = could_pass(role, vehicle, system, limits)
  if load_may_explain(
    vehicle.axles,
    system,
    limits,
    spare_weight(vehicle),
    system_could_pass,
    required,
  ) {
    :retest
  } else {
    :fail
  }
}

// What the system has against this wheel of the vehicle.
pub spec fn due(wheel: WheelId, vehicle: Vehicle, system: System, limits: Limits) -> Charge? {
  axle = vehicle.axles.get(wheel.axle - 1) else return none
  verdict = verdict_for(wheel.vehicle, vehicle, system, limits)
  if verdict == :pass { return none }

  spare_kg = spare_weight(vehicle)
  system_could_pass = could_pass(wheel.vehicle, vehicle, system, limits)
  did_lock = has_lock(axle, wheel.side, system)
  if verdict != :advisory
      and needs_load(axle, wheel.side, system, limits, spare_kg, system_could_pass) {
    limit: Fault = if did_lock {
      :locked_early(system)
    } else if is_stopped(axle, wheel.side, system, limits) {
      :stopped_early(system)
    } else {
      :held_back(system)
    }

    return Charge { verdict: :retest, fault: limit }
  }

  floor = limits.strength(wheel.vehicle, system)
  force =
    force_for(if verdict == :advisory { floor.advise_below } else { floor.fail_below }, vehicle)
  total_kg = design_total(vehicle.axles, system)
  if not is_under_share(
    axle, wheel.side, system, limits, spare_kg, system_could_pass, force, total_kg,
  ) {
    return none
  }

  Charge { verdict, fault: if did_lock { :slipping(system) } else { :weak(system) } }
}

pub spec fn force_for(percent: Percent, vehicle: Vehicle) -> Int {
  (percent.units * vehicle.design_kg * 981 + 99_999) / 100_000
}

pub spec fn are_enough_locks(locks: Int, axles: [Axle], system: System, limits: Limits) -> Bool {
  1000 * locks > limits.lockup.pass_above.units * wheel_count(axles, system)
}

// Some wheel needs load. Either no other wheel is to blame, or the system could pass.
pub spec fn load_may_explain(
  axles: [Axle],
  system: System,
  limits: Limits,
  spare_kg: Int,
  system_could_pass: Bool,
  required: Int,
) -> Bool {
  total_kg = design_total(axles, system)
  axles.any(axle => any side: Side {
    needs_load(axle, side, system, limits, spare_kg, system_could_pass)
  })
    and (system_could_pass or not axles.any(axle => any side: Side {
      is_under_share(axle, side, system, limits, spare_kg, system_could_pass, required, total_kg)
    }))
}

// More load could raise the wheel's force, and either its axle is light or its system could pass.
pub spec fn needs_load(
  axle: Axle,
  side: Side,
  system: System,
  limits: Limits,
  spare_kg: Int,
  system_could_pass: Bool,
) -> Bool {
  could_gain(axle, side, system, limits, spare_kg) and (system_could_pass or limits.is_light(axle))
}

// The wheel locked on an axle that could take more load, or was held back or stopped on a light
// one.
pub spec fn could_gain(
  axle: Axle,
  side: Side,
  system: System,
  limits: Limits,
  spare_kg: Int,
) -> Bool {
  is_limited(axle, side, system, limits) and has_room(axle, limits, spare_kg)
}

// The axle could take more load. If its vehicle is at its design weight, it has to be light.
pub spec fn has_room(axle: Axle, limits: Limits, spare_kg: Int) -> Bool {
  axle.weight_kg < axle.design_kg and if spare_kg <= 0 { limits.is_light(axle) }
}

// The wheel doesn't need load, and even its best is less than its share of `force`.
pub spec fn is_under_share(
  axle: Axle,
  side: Side,
  system: System,
  limits: Limits,
  spare_kg: Int,
  system_could_pass: Bool,
  force: Int,
  total_kg: Int,
) -> Bool {
  is_braked(axle, side, system)
    and not needs_load(axle, side, system, limits, spare_kg, system_could_pass)
    and force_at_best(axle, side, system, limits, spare_kg) * total_kg < force * axle.design_kg
}

// Adds up the axle's design weight once for each wheel.
pub spec fn design_total(axles: [Axle], system: System) -> Int {
  axles.sum(axle => design_part(axle, :left, system) + design_part(axle, :right, system))
}

pub spec fn design_part(axle: Axle, side: Side, system: System) -> Int {
  if is_braked(axle, side, system) { axle.design_kg } else { 0 }
}

// The system would pass, by force or on locks, with every wheel at its best.
pub spec fn could_pass(role: Role, vehicle: Vehicle, system: System, limits: Limits) -> Bool {
  spare_kg = spare_weight(vehicle)
  total_at_best(vehicle.axles, system, limits, spare_kg)
      >= force_for(limits.strength(role, system).fail_below, vehicle)
    or are_enough_locks(
      best_lock_count(vehicle.axles, system, limits, spare_kg),
      vehicle.axles,
      system,
      limits,
    )
}

// What the vehicle lacks of its design weight.
pub spec fn spare_weight(vehicle: Vehicle) -> Int {
  vehicle.design_kg - vehicle.axles.sum(axle => Int(axle.weight_kg))
}

pub spec fn total_at_best(axles: [Axle], system: System, limits: Limits, spare_kg: Int) -> Int {
  axles.sum(
    axle => force_at_best(axle, :left, system, limits, spare_kg)
      + force_at_best(axle, :right, system, limits, spare_kg)
  )
}

// The most that the wheel could count for under more load. Once an axle isn't light, its grip
// stays the same.
pub spec fn force_at_best(
  axle: Axle,
  side: Side,
  system: System,
  limits: Limits,
  spare_kg: Int,
) -> Int {
  run = axle.wheel(side).run(system) else return 0
  force = wheel_force(axle, side, system, limits)
  if not could_gain(axle, side, system, limits, spare_kg) { return force }
  if limits.is_light(axle) {
    percent = max(limits.grip.units, limits.lockup.credit.units)
    return max(force, (percent * axle.design_kg * 981 + 199_999) / 200_000)
  }

  most_kg = min(Int(axle.design_kg), axle.weight_kg + spare_kg)
  max(force, (run.peak() * most_kg + axle.weight_kg - 1) / axle.weight_kg)
}

pub spec fn best_lock_count(axles: [Axle], system: System, limits: Limits, spare_kg: Int) -> Int {
  axles.count(axle => may_lock(axle, :left, system, limits, spare_kg))
    + axles.count(axle => may_lock(axle, :right, system, limits, spare_kg))
}

pub spec fn may_lock(
  axle: Axle,
  side: Side,
  system: System,
  limits: Limits,
  spare_kg: Int,
) -> Bool {
  could_gain(axle, side, system, limits, spare_kg) or has_accepted_lock(axle, side, system, limits)
}

// The system has wheels, and each of them locked on a light axle.
pub spec fn all_lock_early(axles: [Axle], system: System, limits: Limits) -> Bool {
  wheel_count(axles, system) > 0 and every axle in axles, side: Side {
    if is_braked(axle, side, system) { has_lock(axle, side, system) and limits.is_light(axle) }
  }
}
