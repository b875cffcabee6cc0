// Judges whether one brake system is strong enough to stop one vehicle.
import ./limits { Limits }
import ./sheet { Axle, Role, Side, System, Vehicle, WheelId }
import ./units { Newtons, least_force }
import ./verdict { Verdict }

pub data Strength {
  vehicle: Role,
  system: System,
  verdict: Verdict,
  counted_newtons: Int,
  required_newtons: Int,
  wheels: List<Contribution>,
}

// What one wheel adds to one system.
pub data Contribution { wheel: WheelId, counted_newtons: Newtons }

pub fn judge(role: Role, vehicle: Vehicle, system: System, limits: Limits) -> Strength {
  floor = limits.strength(role, system)
  wheels = contributions(role, vehicle.axles, system)
  counted = wheels.sum(wheel => Int(wheel.counted_newtons))
  required = least_force(floor.fail_below, vehicle.design_kg)

  verdict: Verdict = if counted >= least_force(floor.advise_below, vehicle.design_kg) {
    :pass
  } else if counted >= required {
    :advisory
  } else {
    :fail
  }

  Strength {
    vehicle: role,
    system,
    verdict,
    counted_newtons: counted,
    required_newtons: required,
    wheels,
  }
}

fn contributions(role: Role, axles: [Axle], system: System) -> List<Contribution> {
  var wheels = List<Contribution>()
  for at, axle in axles {
    for side in Side.all {
      wheel = WheelId { vehicle: role, axle: at + 1, side }
      if contribution(wheel, axle, system) is some(found) { wheels.push(found) }
    }
  }

  wheels
}

// Returns none if the system doesn't act on this wheel.
fn contribution(wheel: WheelId, axle: Axle, system: System) -> Contribution? {
  run = try axle.wheel(wheel.side).run(system)
  Contribution { wheel, counted_newtons: run.peak() }
}
