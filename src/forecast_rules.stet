// What the claims about a forecast mean. This is kept apart from the code that it checks.
part of forecast

// The forecast has the system's force at these weights, and is a pass just if it would pass there.
pub spec fn is_for(
  made: Forecast,
  tested: Strength,
  axles: [Axle],
  weights: [Kilograms],
  limits: Limits,
) -> Bool {
  made.system == tested.system
    and made.newtons == tested.wheels.sum(each => force_on(each, axles, weights, limits))
    and (made.outcome is :pass | :pass_on_locks) == would_pass(tested, axles, weights, limits)
}

// The system would reach the advised strength at these weights, or pass on locks.
pub spec fn would_pass(
  tested: Strength,
  axles: [Axle],
  weights: [Kilograms],
  limits: Limits,
) -> Bool {
  locks = tested.wheels.count(each => each.needs_load or each.ending is :accepted_lock)
  tested.wheels.sum(each => force_on(each, axles, weights, limits)) >= tested.advised_newtons
    or 1000 * locks > limits.lockup.pass_above.units * tested.wheels.size
}

spec fn force_on(wheel: Contribution, axles: [Axle], weights: [Kilograms], limits: Limits) -> Int {
  axle = axles.get(wheel.wheel.axle - 1) else return 0
  kg = weights.get(wheel.wheel.axle - 1) else return 0
  force_at(wheel, axle, kg, limits)
}

spec fn force_at(wheel: Contribution, axle: Axle, kg: Int, limits: Limits) -> Int {
  if not wheel.needs_load { return wheel.counted_newtons }
  credit = (limits.lockup.credit.units * axle.design_kg * 981 + 199_999) / 200_000
  if wheel.ending is :held_back | :stopped {
    max(
      credit,
      max(Int(wheel.measured_newtons), (limits.grip.units * kg * 981 + 199_999) / 200_000),
    )
  } else {
    max(credit, (wheel.measured_newtons * kg + axle.weight_kg - 1) / axle.weight_kg)
  }
}
