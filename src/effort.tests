import ./findings { Issue }
import ./fixtures { even_axle, locking, turning, usual_limits }
import ./sheet { Run }
import ./units { Kilograms, Newtons }

// Each system has its own least effort: 5%, 3% and 8% of the axle's weight.
fn finding(
  run: Run,
  system: System,
  design_kg: Kilograms = 7000,
  load_sensing: Bool = false,
) -> Finding? {
  var limits = usual_limits()
  limits.backup.least_effort = 3
  limits.parking.least_effort = 8
  wheel = WheelId { vehicle: :truck, axle: 1, side: :left }
  judge(wheel, Axle { ..even_axle(run, weight_kg: 5000), design_kg, load_sensing }, system, limits)
}

test "each system's least effort is its own, and goes by the axle's tested weight" {
  (system, needed_newtons) =
    each((System.main, 2453), (System.backup, 1472), (System.parking, 3924))
  systems = copy System.all
  expect finding(turning([Newtons(needed_newtons)], systems), system) is none

  short = Shortfall { system, newtons: needed_newtons - 1, needed_newtons }
  turned = finding(turning([Newtons(short.newtons)], systems), system)
  expect turned?.verdict == :fail and turned?.issue == Issue.little_effort(short)
  locked = finding(locking([Newtons(short.newtons)], systems), system)
  expect locked?.verdict == :advisory and locked?.issue == Issue.slipping(short)
}

test "on a light axle, only a lock or a valve lowers the least effort" {
  // 5% of the 5 t that it weighs is 2,452.5 N, and of the 6.5 t for a full test, 3,188.25 N.
  expect finding(turning([3188]), :main, design_kg: 10_000)?.verdict == :fail
  expect finding(locking([2453]), :main, design_kg: 10_000) is none
  expect finding(turning([2453]), :main, design_kg: 10_000, load_sensing: true) is none
  expect finding(turning([2452]), :main, design_kg: 10_000, load_sensing: true)?.verdict == :fail
}

test "a wheel owes no effort to a system that doesn't act on it" {
  expect finding(turning([0]), :parking) is none
}
