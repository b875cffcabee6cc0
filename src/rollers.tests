// Drives generated trucks over simulated rollers. Each truck's real condition is known, so these
// tests can ask whether the library told its defects from its load.
import ./brakes { Report }
import ./fixtures { usual_limits }
import ./limits { Limits, LockupRule }
import ./sheet { Axle, Reading, Run, Sheet, System, Vehicle, Wheel }
import ./units { Bar, Kilograms, Newtons }

// All of these are percentages: of the wheel's design weight, of the axle's, and of the wheel's
// load.
type Power = Int where 0 <= it <= 90
type Load = Int where 15 <= it <= 100
type Grip = Int where 56 <= it <= 70

type Tonnes = Int where 6 <= it <= 12
data RealAxle { tonnes: Tonnes, load: Load, load_sensing: Bool, left: Power, right: Power }
type RealAxles = List<RealAxle> where 1 <= it.size <= 5

// The force rises in 10 steps, until it reaches what the tyre can hold.
fn roll(axle: RealAxle, power: Power, grip: Grip) -> Wheel {
  design_newtons = axle.tonnes * 4905
  most = design_newtons * axle.load * grip / 10_000
  valve = if axle.load_sensing { min(Int(axle.load), 65) } else { 65 }
  var readings = List<Reading>(), lock: Reading? = none
  for step in 1..=10 {
    force = design_newtons * power * step * valve / 65_000
    if force >= most {
      lock = Reading { bar: Bar(step), newtons: Newtons(most) }
      break
    }

    readings.push(Reading { bar: Bar(step), newtons: Newtons(force) })
  }

  Wheel { drag_newtons: 0, runs: [Run { systems: copy System.all, readings, lock }] }
}

fn test_truck(real: [RealAxle], grip: Grip, lockup: LockupRule) -> Report {
  axles = real.map(axle => Axle {
    weight_kg: Kilograms(axle.tonnes * 10 * axle.load),
    design_kg: Kilograms(axle.tonnes * 1000),
    load_sensing: axle.load_sensing,
    left: roll(axle, axle.left, grip),
    right: roll(axle, axle.right, grip),
  })

  truck = Vehicle { design_kg: Kilograms(real.sum(axle => axle.tonnes * 1000)), axles }
  brakes.judge(Sheet { truck }, Limits { ..usual_limits(), lockup })
}

fn loaded(real: [RealAxle]) -> List<RealAxle> { real.map(axle => RealAxle { ..axle, load: 100 }) }

test "a sound truck never fails, and passes once it's loaded" (
  real: RealAxles,
  grip: Grip,
  lockup: LockupRule,
) {
  sound = real.map(axle => {
    power = Power(56 + axle.left / 3)
    RealAxle { ..axle, left: power, right: power }
  })

  expect test_truck(sound, grip, lockup).verdict != :fail
  expect test_truck(loaded(sound), grip, lockup).verdict == :pass
}

test "a system that fails on strength still fails under a full load" (
  real: RealAxles,
  grip: Grip,
  lockup: LockupRule,
) {
  full = test_truck(loaded(real), grip, lockup)
  for at, system in test_truck(real, grip, lockup).systems {
    if system.verdict == :fail { expect full.systems[at].verdict == :fail }
  }
}

test "a fully loaded truck is never sent for more load" (
  real: RealAxles,
  grip: Grip,
  lockup: LockupRule,
) {
  expect test_truck(loaded(real), grip, lockup).verdict != :retest
}

test "a dead brake fails at any load, and comes first" (
  real: RealAxles,
  grip: Grip,
  lockup: LockupRule,
) {
  var axles = real.map(axle => RealAxle { ..axle, left: 60, right: 60 })
  axles[axles.size - 1].right = 0
  report = test_truck(axles, grip, lockup)
  expect report.verdict == :fail
  expect report.attention[0].wheel.axle == axles.size and report.attention[0].wheel.side == :right
}
