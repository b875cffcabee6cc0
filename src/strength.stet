// Judges whether one brake system is strong enough to stop one vehicle.
part strength_proofs

import json { Json }
import ./charges { Charge, Fault, charge_of, has_charge }
import ./findings { Finding, Issue, Limited, Shortfall }
import ./limits { Limits }
import ./sheet { Axle, Reading, Role, Run, Side, System, Vehicle, WheelId }
import ./strength_rules as rules
import ./units { Kilograms, Newtons, Tenths, efficiency, least_force, least_wheel_force }
import ./verdict { Verdict }
import ./wheel_rules { has_lock, is_braked, is_stopped }

pub data Strength {
  vehicle: Role,
  system: System,
  verdict: Verdict,
  efficiency: Tenths,  // the counted force, as a percentage of the design weight
  counted_newtons: Int,
  required_newtons: Int,
  advised_newtons: Int,
  passed_on_locks: Bool,  // the lockup rule passed it, where its force alone wouldn't have
  wheels: List<Contribution>,
}

// What one wheel adds to one system.
pub data Contribution {
  wheel: WheelId,
  ending: Ending,
  measured_newtons: Newtons,
  counted_newtons: Int,  // with any credit from the lockup rule
  needs_load: Bool,      // it has to be tested under more load
  axle_design_kg: Kilograms,
  best_newtons: Int = 0,  // the most that it could count for under more load
} where measured_newtons <= counted_newtons

// A best is only a hope, so it isn't published. A report that's read back has 0 there.
pub Contribution is Json { skip best_newtons }

// What ended a wheel's run. Its own lock or a valve cuts it short. It's limited if it was cut short
// or stopped, and may then give more under more load.
pub type Ending =
  | turning        // nothing did, so the brake gave all that it has
  | held_back      // a load-sensing valve on a light axle
  | stopped        // the opposite wheel's lock, on a light axle
  | accepted_lock  // a lock that earns what the lockup rule gives
  | light_lock     // a lock that doesn't, since the axle was light

table is_limited(ending: Ending) -> Bool {
  :turning => false
  :held_back or :stopped or :accepted_lock or :light_lock => true
}

// What one wheel's run shows by itself. Whether it needs load also depends on its whole system.
data Tally {
  wheel: WheelId,
  ending: Ending,
  measured_newtons: Newtons,
  counted_newtons: Int,
  best_newtons: Int,
  axle_design_kg: Kilograms,
  could_gain: Bool,  // it's limited, and its axle could take more load
  is_light: Bool,
} where measured_newtons <= counted_newtons

pub fn judge(role: Role, vehicle: Vehicle, system: System, limits: Limits) -> Strength {
  proved require sheet.is_believable(vehicle)
  claim result.vehicle == role and result.system == system
  claim result.is_of(vehicle, limits)

  floor = limits.strength(role, system)
  spare_kg = vehicle.spare_kg()
  tallies = tally_axles(role, vehicle.axles, system, limits, spare_kg)
  counted = tallies.sum(wheel => wheel.counted_newtons)
  required = least_force(floor.fail_below, vehicle.design_kg)
  advised = least_force(floor.advise_below, vehicle.design_kg)
  locks = tallies.count(wheel => wheel.ending is :accepted_lock)

  // No wheel counts for much over four times the vehicle's weight, so the efficiency fits.
  prove every wheel in tallies { wheel.counted_newtons <= 40 * vehicle.design_kg }
  prove counted <= 40 * vehicle.design_kg * tallies.size
  passed_on_locks = counted < advised and limits.lockup.passes(locks, tallies.size)

  system_could_pass = could_pass(tallies, required, limits)
  wheels = tallies.map(each => each.contribution(system_could_pass))
  proof same_doubt(
    wheels, role, vehicle.axles, system, limits, spare_kg, system_could_pass, required,
  )

  verdict: Verdict = if counted >= advised or passed_on_locks {
    :pass
  } else if counted >= required {
    :advisory
  } else if load_may_be_the_cause(wheels, required, system_could_pass) {
    :retest
  } else {
    :fail
  }

  Strength {
    vehicle: role,
    system,
    verdict,
    efficiency: efficiency(counted, vehicle.design_kg),
    counted_newtons: counted,
    required_newtons: required,
    advised_newtons: advised,
    passed_on_locks,
    wheels,
  }
}

// Names the wheels that kept the system from passing.
pub fn Strength.findings(self) -> List<Finding> {
  claim if @required_newtons >= 0 and @advised_newtons >= 0 { @blames(result) }
  claim every vehicle: Vehicle, limits: Limits {
    if @is_of(vehicle, limits) { are_due(result, @vehicle, vehicle, @system, limits) }
  } by {
    if @is_of(vehicle, limits) { blames_as_due(self, result, vehicle, limits) }
  }

  claim every finding in result {
    if finding.weak_in() is some(system) {
      system == @system
        and @wheels.any(each => each.wheel == finding.wheel and each.ending is :turning)
    }
  }

  if @verdict is :pass { return [] }

  target = if @verdict is :advisory { @advised_newtons } else { @required_newtons }
  total_kg = total_design_kg(@wheels)
  @wheels.filter_map(wheel => wheel.finding(@system, @verdict, wheel.share_of(target, total_kg)))
}

fn Contribution.finding(self, system: System, verdict: Verdict, share: Int) -> Finding? {
  if @needs_load {
    if verdict is :advisory { return none }  // The system was strong enough without more load.
    limited = Limited { system, newtons: @measured_newtons }
    issue: Issue = match @ending {
      :held_back => :held_back(limited)
      :stopped => :stopped_early(limited)
      :accepted_lock | :light_lock => :locked_early(limited)

      // `judge` never says that a turning wheel needs load, but a caller can build one that does.
      :turning => :locked_early(limited)
    }

    return Finding { wheel: @wheel, verdict: :retest, issue }
  }

  if not @is_under(share) { return none }
  short = Shortfall { system, newtons: @measured_newtons, needed_newtons: share }
  issue: Issue = if is_limited(@ending) { :slipping(short) } else { :weak(short) }
  Finding { wheel: @wheel, verdict, issue }
}

// Whether neither what it counts for nor its best reaches this share.
fn Contribution.is_under(self, share: Int) -> Bool { max(@counted_newtons, @best_newtons) < share }

// Whether the system would pass, by force or on locks, with every wheel at its best.
fn could_pass(wheels: [Tally], required: Int, limits: Limits) -> Bool {
  possible_locks = wheels.count(wheel => wheel.could_gain or wheel.ending is :accepted_lock)
  wheels.sum(wheel => wheel.best_newtons) >= required
    or limits.lockup.passes(possible_locks, wheels.size)
}

// If no load could pass the system, only a light axle is still worth loading.
fn Tally.contribution(self, system_could_pass: Bool) -> Contribution {
  Contribution {
    wheel: @wheel,
    ending: @ending,
    measured_newtons: @measured_newtons,
    counted_newtons: @counted_newtons,
    needs_load: @could_gain and (system_could_pass or @is_light),
    axle_design_kg: @axle_design_kg,
    best_newtons: @best_newtons,
  }
}

// A shortfall is a real defect if no wheel needs load. Otherwise it takes both another wheel to
// blame, and a gap that more load couldn't close.
fn load_may_be_the_cause(wheels: [Contribution], required: Int, system_could_pass: Bool) -> Bool {
  proved require required >= 0
  claim result == is_in_doubt(wheels, required, system_could_pass)

  if not wheels.any(wheel => wheel.needs_load) { return false }

  total_kg = total_design_kg(wheels)
  system_could_pass or not wheels.any(wheel => {
    not wheel.needs_load and wheel.is_under(wheel.share_of(required, total_kg))
  })
}

fn total_design_kg(wheels: [Contribution]) -> Int { wheels.sum(wheel => Int(wheel.axle_design_kg)) }

// A system's wheels share a force in proportion to the design weights of their axles.
fn Contribution.share_of(self, force: Int, total_kg: Int) -> Int {
  require @axle_design_kg <= total_kg
  claim if force >= 0 and total_kg >= 1 {
    @is_under(result) == (max(@counted_newtons, @best_newtons) * total_kg < force * @axle_design_kg)
  }

  force.mul_div(@axle_design_kg, total_kg, :up) else panic("a share is no more than the whole")
}

fn tally_axles(
  role: Role,
  axles: [Axle],
  system: System,
  limits: Limits,
  spare_kg: Int,
) -> List<Tally> {
  proved require every axle in axles { sheet.has_believable_forces(axle) }
  claim adds_up(result, axles, system, limits, spare_kg)
  claim lists_each(result.map(each => each.wheel), axles, axles.size, system)
  claim every each in result {
    each.wheel.vehicle == role
      and axles.get(each.wheel.axle - 1) is some(axle)
      and is_tally_of(each, axle, system, limits, spare_kg)
  }

  var wheels = List<Tally>()
  for at, axle in axles {
    // The wheels so far are those of the axles so far, once each.
    invariant adds_up(wheels, axles[..at], system, limits, spare_kg)
    invariant lists_each(wheels.map(each => each.wheel), axles, at, system)

    id = WheelId { vehicle: role, axle: at + 1, side: :left }
    left = tally_wheel(id, axle, system, limits, spare_kg)
    right = tally_wheel(WheelId { ..id, side: :right }, axle, system, limits, spare_kg)
    spec before = wheels
    spec pair = listed(left) + listed(right)
    prove adds_up(pair, [axle], system, limits, spare_kg)
    proof adds_one_more(before, pair, axles, at, system, limits, spare_kg)

    if left is some(tally) { wheels.push(tally) }
    if right is some(tally) { wheels.push(tally) }
    prove wheels == before + pair
  }

  wheels
}

// Returns none if the system doesn't act on this wheel.
fn tally_wheel(
  wheel: WheelId,
  axle: Axle,
  system: System,
  limits: Limits,
  spare_kg: Int,
) -> Tally? {
  proved require sheet.has_believable_forces(axle)
  claim if result is some(found) {
    found.wheel == wheel and is_tally_of(found, axle, system, limits, spare_kg)
  }

  claim (result is not none) == is_braked(axle, wheel.side, system)
  claim (result?.best_newtons else 0)
    == rules.force_at_best(axle, wheel.side, system, limits, spare_kg)
  claim (result?.counted_newtons else 0) == rules.wheel_force(axle, wheel.side, system, limits)
  claim (result?.ending == :accepted_lock)
    == rules.has_accepted_lock(axle, wheel.side, system, limits)

  run = try axle.wheel(wheel.side).run(system)
  ending = ending_of(run, axle.wheel(wheel.side.opposite).run(system)?.lock, axle, limits)
  measured = run.peak()
  counted = if ending is :accepted_lock {
    max(Int(measured), least_wheel_force(limits.lockup.credit, axle.design_kg))
  } else {
    Int(measured)
  }

  could_gain = is_limited(ending) and limits.can_take_load(axle, spare_kg)
  Tally {
    wheel,
    ending,
    measured_newtons: measured,
    counted_newtons: counted,
    axle_design_kg: axle.design_kg,
    best_newtons: if could_gain {
      max(counted, loaded_force(measured, axle, limits, spare_kg))
    } else {
      counted
    },
    could_gain,
    is_light: limits.is_light(axle),
  }
}

// Returns the most that a limited wheel could give under more load. A light axle shows little about
// its grip, but after that, grip is taken to stay the same.
fn loaded_force(measured: Newtons, axle: Axle, limits: Limits, spare_kg: Int) -> Int {
  proved require limits.can_take_load(axle, spare_kg), 100 * measured <= 981 * axle.weight_kg
  claim if not limits.is_light(axle) {
    result
      == (measured * min(Int(axle.design_kg), axle.weight_kg + spare_kg) + axle.weight_kg - 1)
        / axle.weight_kg
  }

  if limits.is_light(axle) {
    return least_wheel_force(max(limits.grip, limits.lockup.credit), axle.design_kg)
  }

  most_kg = axle.weight_kg + min(Int(axle.design_kg) - axle.weight_kg, spare_kg)
  Int(measured).mul_div(most_kg, axle.weight_kg, :ceiling)
    else panic("no force is more than its axle's weight")
}

fn ending_of(run: Run, opposite_lock: Reading?, axle: Axle, limits: Limits) -> Ending {
  if run.lock is not none {
    if limits.accepts_lock(axle) { :accepted_lock } else { :light_lock }
  } else if limits.is_cut_short(run, axle) {
    :held_back
  } else if limits.is_light(axle)
      and opposite_lock is some(lock)
      and lock.bar > 0
      and run.readings.last()?.bar == lock.bar {
    :stopped
  } else {
    :turning
  }
}
