// Forecasts a system's strength under more load. It assumes that grip holds and that the brakes are
// sound, so it only guides a load plan, and never counts towards a verdict.
import ./limits { Limits }
import ./sheet { Axle, System }
import ./strength { Contribution, Strength }
import ./units { Kilograms, least_wheel_force }

pub data Forecast { system: System, outcome: Outcome, newtons: Int, required_newtons: Int }
pub type Outcome = pass | pass_on_locks | advisory | short

// `weights` has what each of the vehicle's axles would weigh.
pub inline fn at_weights(
  tested: Strength,
  axles: [Axle],
  weights: [Kilograms],
  limits: Limits,
) -> Forecast {
  require weights.size == axles.size

  newtons = tested.wheels.sum(each => {
    at = each.wheel.axle - 1
    wheel_force(each, axles[at], weights[at], limits)
  })

  locks = tested.wheels.count(each => each.needs_load or each.ending is :accepted_lock)
  outcome: Outcome = if newtons >= tested.advised_newtons {
    :pass
  } else if limits.lockup.passes(locks, tested.wheels.size) {
    :pass_on_locks
  } else if newtons >= tested.required_newtons {
    :advisory
  } else {
    :short
  }

  Forecast { system: tested.system, outcome, newtons, required_newtons: tested.required_newtons }
}

// A wheel that needs load is taken to lock, on an axle that's no longer light.
inline fn wheel_force(
  wheel: Contribution,
  axle: Axle,
  planned_kg: Kilograms,
  limits: Limits,
) -> Int {
  if not wheel.needs_load { return wheel.counted_newtons }

  measured = Int(wheel.measured_newtons)
  force = if wheel.ending is :held_back {
    max(measured, least_wheel_force(limits.grip, planned_kg))
  } else {
    measured.mul_div(planned_kg, axle.weight_kg, :ceiling)
      else panic("no force is more than its axle's weight")
  }

  max(force, least_wheel_force(limits.lockup.credit, axle.design_kg))
}

// The system's wheels are on these axles, and those that need load have room for it.
pub spec fn is_on(tested: Strength, axles: [Axle]) -> Bool {
  every each in tested.wheels {
    axles.get(each.wheel.axle - 1) is some(axle)
      and 100 * each.measured_newtons <= 981 * axle.weight_kg
      and if each.needs_load { axle.weight_kg < axle.design_kg }
  }
}
