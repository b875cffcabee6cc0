// Judges whether one brake system is strong enough to stop one vehicle.
import ./limits { Limits }
import ./sheet { Axle, Role, Side, System, Vehicle, WheelId }
import ./units { Newtons, least_force, least_wheel_force }
import ./verdict { Verdict }

pub data Strength {
  vehicle: Role,
  system: System,
  verdict: Verdict,
  counted_newtons: Int,
  required_newtons: Int,
  passed_on_locks: Bool,  // the lockup rule passed it, where its force alone wouldn't have
  wheels: List<Contribution>,
}

// What one wheel adds to one system.
pub data Contribution {
  wheel: WheelId,
  ending: Ending,
  measured_newtons: Newtons,
  counted_newtons: Int,  // with any credit from the lockup rule
}

// How a wheel's run ended. A lock is accepted if it earns what the lockup rule gives.
pub type Ending = turning | accepted_lock | light_lock

pub fn judge(role: Role, vehicle: Vehicle, system: System, limits: Limits) -> Strength {
  floor = limits.strength(role, system)
  wheels = contributions(role, vehicle.axles, system, limits)
  counted = wheels.sum(wheel => wheel.counted_newtons)
  required = least_force(floor.fail_below, vehicle.design_kg)
  is_ample = counted >= least_force(floor.advise_below, vehicle.design_kg)
  locks = wheels.count(wheel => wheel.ending is :accepted_lock)
  passed_on_locks = not is_ample and limits.lockup.passes(locks, wheels.size)

  verdict: Verdict = if is_ample or passed_on_locks {
    :pass
  } else if counted >= required {
    :advisory
  } else {
    :fail
  }

  Strength {
    vehicle: role,
    system,
    verdict,
    counted_newtons: counted,
    required_newtons: required,
    passed_on_locks,
    wheels,
  }
}

fn contributions(role: Role, axles: [Axle], system: System, limits: Limits) -> List<Contribution> {
  var wheels = List<Contribution>()
  for at, axle in axles {
    for side in Side.all {
      wheel = WheelId { vehicle: role, axle: at + 1, side }
      if contribution(wheel, axle, system, limits) is some(found) { wheels.push(found) }
    }
  }

  wheels
}

// Returns none if the system doesn't act on this wheel.
fn contribution(wheel: WheelId, axle: Axle, system: System, limits: Limits) -> Contribution? {
  run = try axle.wheel(wheel.side).run(system)
  ending: Ending = if run.lock is none {
    :turning
  } else if limits.accepts_lock(axle) {
    :accepted_lock
  } else {
    :light_lock
  }

  measured = run.peak()
  counted = if ending is :accepted_lock {
    max(Int(measured), least_wheel_force(limits.lockup.credit, axle.design_kg))
  } else {
    Int(measured)
  }

  Contribution { wheel, ending, measured_newtons: measured, counted_newtons: counted }
}
