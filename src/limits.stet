// The limits that the caller supplies. None of the numbers is built in.
import json { Json }
import ./sheet { Axle, Role, Run, System }
import ./units { Kilograms, Newtons, Percent }

pub data Limits {
  main: SystemLimits,
  backup: SystemLimits,
  parking: SystemLimits,
  light_below: Percent,  // an axle's weight, against its design weight
  grip: Percent,         // the most force that the rollers can take, against the weight on them
  lockup: LockupRule,
  balance_from_newtons: Newtons,  // two wheels are compared once the stronger one gives this much
  drag: Ceiling,                  // a released wheel's force, against its axle's weight
  block_kg: Kilograms = 1,        // the weight of one ballast block, which only a load plan uses
}

pub data SystemLimits {
  truck: Floor,  // the force of all of the system's wheels, against the vehicle's design weight
  trailer: Floor,  // the same
  imbalance: Ceiling,  // the difference across an axle, against the stronger wheel
  least_effort: Percent,  // the force of one wheel, against its axle's weight in a full test
}

// What a wheel earns by locking. With the defaults, it only counts for the force that it gave.
pub data LockupRule {
  credit: Percent = 0,  // it counts for at least this much of its half of the design weight
  pass_above: Percent = 100,  // a system passes if more than this share of its wheels lock
  on_light_axles: Bool = false,  // whether a lock on a light axle earns those too
}

// A value that's exactly on a limit is within it.
pub data Floor { fail_below: Percent, advise_below: Percent }
  where fail_below <= advise_below, "has advise_below under fail_below"

pub data Ceiling { advise_above: Percent, fail_above: Percent }
  where advise_above <= fail_above, "has advise_above over fail_above"

pub Limits is Json

// Reads limits from JSON. An unknown field is refused, so that a misspelled limit isn't ignored.
pub fn Limits.read(source: [u8]) -> Limits fails json.Error { json.decode_strict<Limits>(source) }

pub fn Limits.for_system(self, system: System) -> SystemLimits {
  claim result
    == if system == :main { @main } else if system == :backup { @backup } else { @parking }

  match system {
    :main => @main
    :backup => @backup
    :parking => @parking
  }
}

pub fn Limits.strength(self, role: Role, system: System) -> Floor {
  claim result
    == if role == :truck { @for_system(system).truck } else { @for_system(system).trailer }

  match role {
    :truck => @for_system(system).truck
    :trailer => @for_system(system).trailer
  }
}

// Whether the axle carried too little load for a full test.
pub fn Limits.is_light(self, axle: Axle) -> Bool {
  claim result == (axle.weight_kg * 1000 < axle.design_kg * @light_below.units)
  claim if result { axle.weight_kg < axle.design_kg }

  1000 * Int(axle.weight_kg) < @light_below.units * axle.design_kg
}

// A vehicle with no weight to spare can't take more load, but one that leaves an axle light can be
// loaded better.
pub fn Limits.can_take_load(self, axle: Axle, spare_kg: Int) -> Bool {
  if spare_kg <= 0 { @is_light(axle) } else { axle.weight_kg < axle.design_kg }
}

// Returns the axle's weight, or if it's light, the least weight at which it wouldn't be.
pub fn Limits.full_test_weight(self, axle: Axle) -> Kilograms {
  claim result >= axle.weight_kg and result * 1000 >= axle.design_kg * @light_below.units
  claim result == axle.weight_kg or (result - 1) * 1000 < axle.design_kg * @light_below.units

  Kilograms(max(Int(axle.weight_kg), (@light_below.units * axle.design_kg).ceil_div(1000)))
}

// Whether its own lock or a load-sensing valve ended the run, so that the brake had more to give.
// This leaves out a wheel that the opposite lock stopped, whose brake may or may not have had more.
pub fn Limits.is_cut_short(self, run: Run, axle: Axle) -> Bool {
  run.lock is not none or (axle.load_sensing and run.systems.has(:main) and @is_light(axle))
}

// Whether a lock on this axle earns what the lockup rule gives.
pub fn Limits.accepts_lock(self, axle: Axle) -> Bool {
  @lockup.on_light_axles or not @is_light(axle)
}

pub fn LockupRule.passes(self, locked_wheels: Size, all_wheels: Size) -> Bool {
  1000 * i128(locked_wheels) > i128(@pass_above.units) * all_wheels
}
