import ./findings { Issue }
import ./fixtures { even_axle, locking, turning, usual_limits }
import ./sheet { Run }
import ./units { Newtons }

// Each system has its own least effort: 5%, 3% and 8% of the axle's weight.
fn finding(run: Run, system: System) -> Finding? {
  var limits = usual_limits()
  limits.backup.least_effort = 3
  limits.parking.least_effort = 8
  wheel = WheelId { vehicle: :truck, axle: 1, side: :left }
  judge(wheel, even_axle(run, weight_kg: 5000), system, limits)
}

test "each system's least effort is its own, and goes by the axle's tested weight" {
  (system, needed_newtons) =
    each((System.main, 2453), (System.backup, 1472), (System.parking, 3924))
  systems = copy System.all
  expect finding(turning([Newtons(needed_newtons)], systems), system) is none

  short = Shortfall { system, newtons: needed_newtons - 1, needed_newtons }
  turned = finding(turning([Newtons(short.newtons)], systems), system)
  expect turned?.verdict == :fail and turned?.issue == Issue.little_effort(short)
  locked = finding(locking([Newtons(short.newtons)], systems), system)
  expect locked?.verdict == :advisory and locked?.issue == Issue.slipping(short)
}

test "a wheel owes no effort to a system that doesn't act on it" {
  expect finding(turning([0]), :parking) is none
}
