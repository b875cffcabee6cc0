// What a load plan relies on in the rules of a forecast.
part of forecast

// Load that another system asks for can't spoil a pass.
pub proof fn more_load_still_passes(
  tested: Strength,
  axles: [Axle],
  less: [Kilograms],
  more: [Kilograms],
  limits: Limits,
) {
  require less.size == more.size, every at, kg in less { kg <= more[at] }
  claim if would_pass(tested, axles, less, limits) { would_pass(tested, axles, more, limits) }

  prove every each in tested.wheels {
    force_on(each, axles, less, limits) <= force_on(each, axles, more, limits)
  }
}
