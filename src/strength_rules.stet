// What the strength claims mean, in terms of the sheet. This is kept apart from the code that it
// checks, so that one slip can't change both.
import ./limits { Limits }
import ./sheet { Axle, Role, Side, System, Vehicle, WheelId }

// Adds up one term for each wheel.
pub spec fn total_force(axles: [Axle], system: System, limits: Limits) -> Int {
  axles.sum(
    axle => wheel_force(axle, :left, system, limits) + wheel_force(axle, :right, system, limits)
  )
}

pub spec fn wheel_force(axle: Axle, side: Side, system: System, limits: Limits) -> Int {
  run = axle.wheel(side).run(system) else return 0
  credit = (limits.lockup.credit.units * axle.design_kg * 981 + 199_999) / 200_000
  if has_accepted_lock(axle, side, system, limits) {
    max(Int(run.peak()), credit)
  } else {
    run.peak()
  }
}

pub spec fn has_accepted_lock(axle: Axle, side: Side, system: System, limits: Limits) -> Bool {
  has_lock(axle, side, system)
    and (limits.lockup.on_light_axles
      or 1000 * axle.weight_kg >= limits.light_below.units * axle.design_kg)
}

pub spec fn has_lock(axle: Axle, side: Side, system: System) -> Bool {
  axle.wheel(side).run(system) is some(run) and run.lock is not none
}

pub spec fn is_braked(axle: Axle, side: Side, system: System) -> Bool {
  axle.wheel(side).run(system) is not none
}

pub spec fn wheel_count(axles: [Axle], system: System) -> Int {
  axles.count(axle => is_braked(axle, :left, system))
    + axles.count(axle => is_braked(axle, :right, system))
}

pub spec fn lock_count(axles: [Axle], system: System, limits: Limits) -> Int {
  axles.count(axle => has_accepted_lock(axle, :left, system, limits))
    + axles.count(axle => has_accepted_lock(axle, :right, system, limits))
}

// The system meets its limit, or else the lockup rule passes it.
pub spec fn is_enough(role: Role, vehicle: Vehicle, system: System, limits: Limits) -> Bool {
  limit = limits.strength(role, system).fail_below
  total_force(vehicle.axles, system, limits) * 100_000 >= limit.units * vehicle.design_kg * 981
    or 1000 * lock_count(vehicle.axles, system, limits)
      > limits.lockup.pass_above.units * wheel_count(vehicle.axles, system)
}

// The system has wheels, and each of them locked on an axle that could take more load.
pub spec fn all_lock_early(axles: [Axle], system: System) -> Bool {
  wheel_count(axles, system) > 0 and every axle in axles {
    is_idle_or_early(axle, :left, system) and is_idle_or_early(axle, :right, system)
  }
}

pub spec fn is_idle_or_early(axle: Axle, side: Side, system: System) -> Bool {
  not is_braked(axle, side, system)
    or (has_lock(axle, side, system) and axle.weight_kg < axle.design_kg)
}

// The wheel is on one of these axles, and didn't lock under this system.
pub spec fn kept_turning(axles: [Axle], wheel: WheelId, system: System) -> Bool {
  1 <= wheel.axle <= axles.size and not has_lock(axles[wheel.axle - 1], wheel.side, system)
}
