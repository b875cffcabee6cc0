// Judges whether one brake system is strong enough to stop one vehicle.
part strength_proofs

import ./charges { Charge, Fault, charge_of, has_charge }
import ./findings { Finding, Issue, Limited, Shortfall }
import ./limits { Limits }
import ./sheet { Axle, Role, Run, Side, System, Vehicle, WheelId }
import ./strength_rules as rules
import ./units { Kilograms, Newtons, Tenths, efficiency, least_force, least_wheel_force }
import ./verdict { Verdict }

pub data Strength {
  vehicle: Role,
  system: System,
  verdict: Verdict,
  efficiency: Tenths,  // the counted force, as a percentage of the design weight
  counted_newtons: Int,
  required_newtons: Int,
  advised_newtons: Int,
  passed_on_locks: Bool,  // the lockup rule passed it, where its force alone wouldn't have
  wheels: List<Contribution>,
}

// What one wheel adds to one system.
pub data Contribution {
  wheel: WheelId,
  ending: Ending,
  measured_newtons: Newtons,
  counted_newtons: Int,  // with any credit from the lockup rule
  needs_load: Bool,      // more load could raise its force
  axle_design_kg: Kilograms,
} where measured_newtons <= counted_newtons

// What ended a wheel's run.
pub type Ending =
  | turning        // nothing did, so the brake gave all that it has
  | held_back      // a load-sensing valve on a light axle
  | accepted_lock  // a lock that earns what the lockup rule gives
  | light_lock     // a lock that doesn't, since the axle was light

pub fn judge(role: Role, vehicle: Vehicle, system: System, limits: Limits) -> Strength {
  proved require sheet.is_believable(vehicle)
  claim result.vehicle == role and result.system == system
  claim are_truthful(result.wheels, role, vehicle.axles, system)
  claim result.counted_newtons == rules.total_force(vehicle.axles, system, limits)
  claim result.verdict == rules.verdict_for(role, vehicle, system, limits)
  claim result.is_of(vehicle, limits)
  claim (result.verdict is :pass | :advisory) == rules.is_enough(role, vehicle, system, limits)

  // Brakes aren't condemned on a test that only measured grip, and nobody is sent to load a vehicle
  // that's already full.
  claim if rules.all_lock_early(vehicle.axles, system, limits, rules.is_at_design_weight(vehicle)) {
    result.verdict != :fail
  }

  claim if result.verdict == :retest { vehicle.axles.any(axle => axle.weight_kg < axle.design_kg) }

  floor = limits.strength(role, system)
  is_laden = vehicle.is_laden()
  wheels = contributions(role, vehicle.axles, system, limits, is_laden)
  counted = wheels.sum(wheel => wheel.counted_newtons)
  required = least_force(floor.fail_below, vehicle.design_kg)
  advised = least_force(floor.advise_below, vehicle.design_kg)
  locks = wheels.count(wheel => wheel.ending is :accepted_lock)

  // No wheel counts for much over four times the vehicle's weight, so the efficiency fits.
  prove every wheel in wheels { wheel.counted_newtons <= 40 * vehicle.design_kg }
  prove counted <= 40 * vehicle.design_kg * wheels.size
  proof same_doubt(wheels, role, vehicle.axles, system, limits, is_laden, required)
  passed_on_locks = counted < advised and limits.lockup.passes(locks, wheels.size)

  verdict: Verdict = if counted >= advised or passed_on_locks {
    :pass
  } else if counted >= required {
    :advisory
  } else if load_may_be_the_cause(wheels, required, limits) {
    :retest
  } else {
    :fail
  }

  Strength {
    vehicle: role,
    system,
    verdict,
    efficiency: efficiency(counted, vehicle.design_kg),
    counted_newtons: counted,
    required_newtons: required,
    advised_newtons: advised,
    passed_on_locks,
    wheels,
  }
}

// Names the wheels that kept the system from passing.
pub fn Strength.findings(self) -> List<Finding> {
  claim if @required_newtons >= 0 and @advised_newtons >= 0 { @blames(result) }
  claim every vehicle: Vehicle, limits: Limits {
    if @is_of(vehicle, limits) { are_due(result, @vehicle, vehicle, @system, limits) }
  } by {
    if @is_of(vehicle, limits) { blames_as_due(self, result, vehicle, limits) }
  }

  claim every finding in result {
    if finding.weak_in() is some(system) {
      system == @system
        and @wheels.any(each => each.wheel == finding.wheel and each.ending is :turning)
    }
  }

  if @verdict is :pass { return [] }

  target = if @verdict is :advisory { @advised_newtons } else { @required_newtons }
  total_kg = total_design_kg(@wheels)
  @wheels.filter_map(wheel => wheel.finding(@system, @verdict, wheel.share_of(target, total_kg)))
}

fn Contribution.finding(self, system: System, verdict: Verdict, share: Int) -> Finding? {
  if @needs_load {
    if verdict is :advisory { return none }  // The system was strong enough without more load.
    limited = Limited { system, newtons: @measured_newtons }
    issue: Issue = if @ending is :held_back { :held_back(limited) } else { :locked_early(limited) }
    return Finding { wheel: @wheel, verdict: :retest, issue }
  }

  if @counted_newtons >= share { return none }
  short = Shortfall { system, newtons: @measured_newtons, needed_newtons: share }
  issue: Issue = if @ending is :turning { :weak(short) } else { :slipping(short) }
  Finding { wheel: @wheel, verdict, issue }
}

// A shortfall is a real defect if no wheel needs load. Otherwise it takes both a fully tested wheel
// to blame, and a gap that a full load couldn't close.
fn load_may_be_the_cause(wheels: [Contribution], required: Int, limits: Limits) -> Bool {
  proved require required >= 0
  claim result == is_in_doubt(wheels, required, limits)
  claim if result { wheels.any(wheel => wheel.needs_load) }
  claim if wheels.size > 0 and wheels.all(wheel => wheel.needs_load) { result }

  if not wheels.any(wheel => wheel.needs_load) { return false }

  total_kg = total_design_kg(wheels)
  has_culprit = wheels.any(wheel => {
    not wheel.needs_load and wheel.counted_newtons < wheel.share_of(required, total_kg)
  })

  possible_locks = wheels.count(wheel => wheel.needs_load or wheel.ending is :accepted_lock)
  not has_culprit
    or wheels.sum(wheel => wheel.best_case(limits)) >= required
    or limits.lockup.passes(possible_locks, wheels.size)
}

// Returns the most that the wheel could count for under a full load.
fn Contribution.best_case(self, limits: Limits) -> Int {
  claim result == best_of(self, limits)

  if not @needs_load { return @counted_newtons }
  percent = max(limits.grip, limits.lockup.credit)
  max(@counted_newtons, least_wheel_force(percent, @axle_design_kg))
}

fn total_design_kg(wheels: [Contribution]) -> Int { wheels.sum(wheel => Int(wheel.axle_design_kg)) }

// A system's wheels share a force in proportion to the design weights of their axles.
fn Contribution.share_of(self, force: Int, total_kg: Int) -> Int {
  require @axle_design_kg <= total_kg
  claim if force >= 0 and total_kg >= 1 {
    (@counted_newtons < result) == (@counted_newtons * total_kg < force * @axle_design_kg)
  }

  force.mul_div(@axle_design_kg, total_kg, :up) else panic("a share is no more than the whole")
}

fn contributions(
  role: Role,
  axles: [Axle],
  system: System,
  limits: Limits,
  is_laden: Bool,
) -> List<Contribution> {
  claim covers(result, axles, system, limits, is_laden)
  claim are_truthful(result, role, axles, system)
  claim adds_up(result, axles, system, limits, is_laden)
  claim stand_for(result, role, axles, system, limits, is_laden)

  var wheels = List<Contribution>()
  for at, axle in axles {
    // The wheels so far are those of the axles so far, once each.
    invariant covers(wheels, axles[..at], system, limits, is_laden)
    invariant adds_up(wheels, axles[..at], system, limits, is_laden)
    invariant lists_each(wheels, axles, at, system)

    pair = axle_contributions(role, at + 1, axle, system, limits, is_laden)
    proof covers_one_more(wheels, pair, axles, at, system, limits, is_laden)
    proof adds_one_more(wheels, pair, axles, at, system, limits, is_laden)
    wheels.append(pair)
  }

  wheels
}

fn axle_contributions(
  role: Role,
  number: Size,
  axle: Axle,
  system: System,
  limits: Limits,
  is_laden: Bool,
) -> List<Contribution> {
  claim covers(result, [axle], system, limits, is_laden)
  claim adds_up(result, [axle], system, limits, is_laden)
  claim every each in result { describes(each, axle, system, limits, is_laden) }
  claim every side: Side {
    if rules.is_braked(axle, side, system) { result.any(each => each.wheel.side == side) }
  }

  claim every each in result {
    each.wheel.vehicle == role
      and each.wheel.axle == number
      and if each.ending is :turning { not rules.has_lock(axle, each.wheel.side, system) }
  }

  Side.all.filter_map(
    side => contribution(
      WheelId { vehicle: role, axle: number, side },
      axle,
      system,
      limits,
      is_laden,
    )
  )
}

// Returns none if the system doesn't act on this wheel.
fn contribution(
  wheel: WheelId,
  axle: Axle,
  system: System,
  limits: Limits,
  is_laden: Bool,
) -> Contribution? {
  claim if result is some(found) {
    found.wheel == wheel and describes(found, axle, system, limits, is_laden)
  }

  claim (result is not none) == rules.is_braked(axle, wheel.side, system)
  claim (if result is some(found) { best_of(found, limits) } else { 0 })
    == rules.best_force(axle, wheel.side, system, limits, is_laden)
  claim (result?.counted_newtons else 0) == rules.wheel_force(axle, wheel.side, system, limits)
  claim (result?.ending == :accepted_lock)
    == rules.has_accepted_lock(axle, wheel.side, system, limits)
  claim if result is some(found) {
    if found.needs_load {
      rules.has_room(axle, limits, is_laden)
    } else {
      not rules.is_idle_or_early(axle, wheel.side, system, limits, is_laden)
    }
  }

  run = try axle.wheel(wheel.side).run(system)
  ending = ending_of(run, axle, limits)
  measured = run.peak()
  counted = if ending is :accepted_lock {
    max(Int(measured), least_wheel_force(limits.lockup.credit, axle.design_kg))
  } else {
    Int(measured)
  }

  Contribution {
    wheel,
    ending,
    measured_newtons: measured,
    counted_newtons: counted,
    needs_load: ending is not :turning and limits.can_take_load(axle, is_laden),
    axle_design_kg: axle.design_kg,
  }
}

fn ending_of(run: Run, axle: Axle, limits: Limits) -> Ending {
  if run.lock is not none {
    if limits.accepts_lock(axle) { :accepted_lock } else { :light_lock }
  } else if limits.is_cut_short(run, axle) {
    :held_back
  } else {
    :turning
  }
}
