// Forecasts a system's strength under more load. It assumes that grip holds and that the brakes are
// sound, so it only guides a load plan, and never counts towards a verdict.
part forecast_rules, forecast_proofs

import ./limits { Limits }
import ./sheet { Axle, System }
import ./strength { Contribution, Strength }
import ./units { Kilograms, least_wheel_force }

pub data Forecast { system: System, outcome: Outcome, newtons: Int, required_newtons: Int }
pub type Outcome = pass | pass_on_locks | advisory | short

// `weights` has what each of the vehicle's axles would weigh.
pub fn at_weights(
  tested: Strength,
  axles: [Axle],
  weights: [Kilograms],
  limits: Limits,
) -> Forecast {
  proved require wheels_fit_axles(tested, axles), weights.size == axles.size
  claim never panics except [prelude.Slice.sum]
  claim is_for(result, tested, axles, weights, limits)

  Forecast {
    system: tested.system,
    outcome: outcome_at(tested, axles, weights, limits),
    newtons: tested.wheels.sum(each => wheel_force(each, axles, weights, limits)),
    required_newtons: tested.required_newtons,
  }
}

pub fn outcome_at(
  tested: Strength,
  axles: [Axle],
  weights: [Kilograms],
  limits: Limits,
) -> Outcome {
  require wheels_fit_axles(tested, axles), weights.size == axles.size
  claim never panics
  claim (result is :pass | :pass_on_locks) == would_pass(tested, axles, weights, limits)

  // This total can't overflow, so a search that calls this always gets an answer.
  newtons = tested.wheels.sum(each => i128(wheel_force(each, axles, weights, limits)))
  locks = tested.wheels.count(each => each.needs_load or each.ending is :accepted_lock)
  if newtons >= tested.advised_newtons {
    :pass
  } else if limits.lockup.passes(locks, tested.wheels.size) {
    :pass_on_locks
  } else if newtons >= tested.required_newtons {
    :advisory
  } else {
    :short
  }
}

// A wheel that needs load is taken to lock, on an axle that's no longer light.
inline fn wheel_force(
  wheel: Contribution,
  axles: [Axle],
  weights: [Kilograms],
  limits: Limits,
) -> Int {
  claim result == force_on(wheel, axles, weights, limits)

  axle = axles[wheel.wheel.axle - 1]
  planned_kg = weights[wheel.wheel.axle - 1]
  if not wheel.needs_load { return wheel.counted_newtons }

  measured = Int(wheel.measured_newtons)
  force = if wheel.ending is :held_back | :stopped {
    max(measured, least_wheel_force(limits.grip, planned_kg))
  } else {
    measured.mul_div(planned_kg, axle.weight_kg, :ceiling)
      else panic("no force is more than its axle's weight")
  }

  max(force, least_wheel_force(limits.lockup.credit, axle.design_kg))
}

// Whether each of the system's wheels is on one of these axles, gave no more than that axle weighs,
// and needs load only if that axle is under its design weight.
pub fn wheels_fit_axles(tested: Strength, axles: [Axle]) -> Bool {
  every _, each in tested.wheels {
    axles.get(each.wheel.axle - 1) is some(axle)
      and 100 * Int(each.measured_newtons) <= 981 * Int(axle.weight_kg)
      and (not each.needs_load or axle.weight_kg < axle.design_kg)
  }
}
