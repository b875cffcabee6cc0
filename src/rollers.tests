// Drives generated trucks over simulated rollers. Each truck's real condition is known, so these
// tests can ask whether the library told its defects from its load.
import ./brakes { Report }
import ./fixtures { usual_limits, vehicle_of }
import ./limits { Limits, LockupRule }
import ./plan
import ./sheet { Axle, Reading, Run, Sheet, System, Vehicle, Wheel }
import ./units { Bar, Kilograms, Newtons }

// All of these are percentages: of the wheel's design weight, of the axle's, and of the wheel's
// load.
type Power = Int where 0 <= it <= 90
type Load = Int where 15 <= it <= 100
type AnyGrip = Int where 20 <= it <= 85
type Grip = AnyGrip where 56 <= it <= 70

type Tonnes = Int where 6 <= it <= 12
data RealAxle { tonnes: Tonnes, load: Load, load_sensing: Bool, left: Power, right: Power }
type RealAxles = List<RealAxle> where 1 <= it.size <= 5

// The force rises in 10 steps, until it reaches what the tyre can hold. That's rounded up, since a
// lock that read low would show less grip than the tyre has. A valve cuts the force in proportion
// to the load, up to `open_at`.
fn roll(axle: RealAxle, power: Power, grip: AnyGrip, open_at: Load) -> Wheel {
  design_newtons = axle.tonnes * 4905
  most = (design_newtons * axle.load * grip).ceil_div(10_000)
  valve = if axle.load_sensing { min(axle.load, open_at) } else { open_at }
  var readings = List<Reading>(), lock: Reading? = none
  for step in 1..=10 {
    force = design_newtons * power * step * valve / (1000 * open_at)
    if force >= most {
      lock = Reading { bar: Bar(step), newtons: Newtons(most) }
      break
    }

    readings.push(Reading { bar: Bar(step), newtons: Newtons(force) })
  }

  Wheel { drag_newtons: 0, runs: [Run { systems: copy System.all, readings, lock }] }
}

fn RealAxle.entered(self, left: Wheel, right: Wheel) -> Axle {
  Axle {
    weight_kg: Kilograms(@tonnes * 10 * @load),
    design_kg: Kilograms(@tonnes * 1000),
    load_sensing: @load_sensing,
    left,
    right,
  }
}

fn roll_truck(real: [RealAxle], grip: AnyGrip, open_at: Load = 65) -> Sheet {
  axles = real.map(axle => {
    axle.entered(roll(axle, axle.left, grip, open_at), roll(axle, axle.right, grip, open_at))
  })

  Sheet { truck: vehicle_of(axles) }
}

fn test_truck(real: [RealAxle], grip: AnyGrip, lockup: LockupRule) -> Report {
  brakes.judge(roll_truck(real, grip), Limits { ..usual_limits(), lockup })
}

fn loaded(real: [RealAxle]) -> List<RealAxle> { real.map(axle => RealAxle { ..axle, load: 100 }) }

test "a sound truck never fails, and passes once it's loaded" (
  real: RealAxles,
  grip: Grip,
  lockup: LockupRule,
) {
  sound = real.map(axle => {
    power = Power(56 + axle.left / 3)
    RealAxle { ..axle, left: power, right: power }
  })

  expect test_truck(sound, grip, lockup).verdict != :fail
  expect test_truck(loaded(sound), grip, lockup).verdict == :pass
}

// Leaves out all that the wheel did above this pressure.
fn up_to(bar: Bar, wheel: Wheel) -> Wheel {
  run = wheel.runs[0]
  lock: Reading? = if run.lock is some(locked) and locked.bar <= bar { locked } else { none }
  Wheel {
    ..wheel,
    runs: [Run { ..run, readings: run.readings.filter(each => each.bar <= bar), lock }],
  }
}

test "a sound truck never fails if each light axle's test stops at its first lock" (
  real: RealAxles,
  left_grip: Grip,
  right_grip: Grip,
  lockup: LockupRule,
) {
  axles = real.map(axle => {
    power = Power(56 + axle.left / 3)
    (left, right) = (roll(axle, power, left_grip, 65), roll(axle, power, right_grip, 65))
    first_lock = [left, right].filter_map(wheel => wheel.runs[0].lock?.bar).min()
    end: Bar = if axle.load < 65 and first_lock is some(bar) { bar } else { 10 }
    axle.entered(up_to(end, left), up_to(end, right))
  })

  rules = Limits { ..usual_limits(), lockup }
  expect brakes.judge(Sheet { truck: vehicle_of(axles) }, rules).verdict != :fail
}

test "following its plan never fails a sound truck, however late its valves open" (
  real: RealAxles,
  open_at: Load,
  lockup: LockupRule,
) {
  // Each axle is light, and has a valve that keeps its wheels from locking.
  var sound = real.map(axle => {
    power = Power(56 + axle.left / 7)
    RealAxle {
      ..axle,
      load: Load(15 + axle.load / 3),
      load_sensing: true,
      left: power,
      right: power,
    }
  })

  late = max(open_at, 65)
  rules = Limits { ..usual_limits(), lockup }
  for vehicle in plan.for_retest(roll_truck(sound, 70, late), rules).vehicles {
    for each in vehicle.axles {
      edit axle = sound[each.axle - 1]
      axle.load = Load(Int(each.planned_kg).ceil_div(10 * axle.tonnes))
    }
  }

  expect brakes.judge(roll_truck(sound, 70, late), rules).verdict != :fail
}

test "a system that fails on strength still fails under a full load" (
  real: RealAxles,
  grip: Grip,
  lockup: LockupRule,
) {
  full = test_truck(loaded(real), grip, lockup)
  for at, system in test_truck(real, grip, lockup).systems {
    if system.verdict == :fail { expect full.systems[at].verdict == :fail }
  }
}

test "a truck that just meets the limit under a full load doesn't fail under less" {
  // The left wheel locks at 60% and the right one gives 40%, which makes exactly 50%.
  real = [
    RealAxle { tonnes: 8, load: Load(each(65..=100)), load_sensing: false, left: 90, right: 40 },
  ]
  expect test_truck(loaded(real), 60, LockupRule {}).systems[0].verdict == :advisory
  expect test_truck(real, 60, LockupRule {}).systems[0].verdict != :fail
}

test "a fully loaded truck is never sent for more load" (
  real: RealAxles,
  grip: Grip,
  lockup: LockupRule,
) {
  expect test_truck(loaded(real), grip, lockup).verdict != :retest
}

test "a truck with no light axle is retested only if its tyres could pass under a full load" (
  real: RealAxles,
  grip: AnyGrip,
) {
  // These brakes lock every wheel, so the main brake's efficiency at a full load is the grip.
  strong =
    real.map(axle => RealAxle { ..axle, load: Load(65 + axle.load / 3), left: 90, right: 90 })
  outcome = test_truck(strong, grip, LockupRule {}).systems[0].verdict
  expect (outcome == :fail) == (grip < 50)
}

test "a dead brake fails at any load, and comes first" (
  real: RealAxles,
  grip: Grip,
  lockup: LockupRule,
) {
  var axles = real.map(axle => RealAxle { ..axle, left: 60, right: 60 })
  axles[axles.size - 1].right = 0
  report = test_truck(axles, grip, lockup)
  expect report.verdict == :fail
  expect report.attention[0].wheel.axle == axles.size and report.attention[0].wheel.side == :right
}

// These rollers take a reading at only some of the pressures, and note just where a wheel locks.
type Slope = Int where 2000 <= it <= 9000   // newtons for each bar
type LockPoint = Int where 50 <= it <= 700  // hundredths of a bar, so past 600 it never locks
data RealWheel { slope: Slope, locks_at: LockPoint }

fn roll_sparsely(wheel: RealWheel, is_read: [Bool; 5]) -> Wheel {
  var run = Run { systems: copy System.all, readings: [Reading { bar: 0, newtons: 0 }] }
  for bar in 1..=6 {
    if 100 * bar < wheel.locks_at and (bar == 6 or is_read[bar - 1]) {
      run.readings.push(Reading { bar: Bar(bar), newtons: Newtons(wheel.slope * bar) })
    }
  }

  if wheel.locks_at <= 600 {
    newtons = Newtons(wheel.slope * wheel.locks_at / 100)
    run.lock = Reading { bar: Bar(Bar.units(wheel.locks_at)), newtons }
  }

  Wheel { drag_newtons: 0, runs: [run] }
}

test "an axle's imbalance is found whichever pressures are read, and grip isn't taken for one" (
  one: RealWheel,
  other: RealWheel,
  is_read: [Bool; 5],
) {
  (left, right) = each((one, other), (other, one))
  axle = Axle {
    weight_kg: 9000,
    design_kg: 9000,
    left: roll_sparsely(left, is_read),
    right: roll_sparsely(right, is_read),
  }

  truck = Vehicle { design_kg: 9000, axles: [axle] }
  is_blamed = brakes.judge(Sheet { truck }, usual_limits()).attention.any(each => {
    each.wheel.side == :right
      and each.findings.any(found => found.verdict == :fail and found.issue is :imbalance(_))
  })

  // The limit is 30%, and the margin is for forces that were rounded to a whole newton.
  if 1000 * right.slope > 701 * left.slope { expect not is_blamed }
  if 1000 * right.slope < 699 * left.slope
      and right.locks_at > left.locks_at
      and left.slope * left.locks_at >= 100 * 2000 {
    expect is_blamed
  }
}
