// The examples, and short ways to write the plain axles that test one rule at a time. The
// workshop's whole sheets are in workshop.tests.
import ./limits { Limits }
import ./sheet { Axle, Reading, Run, System, Vehicle, Wheel }
import ./units { Bar, Kilograms, Newtons }

pub const limits_json: [u8] = embed "../examples/limits.json"
pub const example_json: [u8] = embed "../examples/light-trailer.json"

pub fn usual_limits() -> Limits { Limits.read(limits_json) }

// The example's limits, with this as the value of `block_kg`.
pub fn with_blocks_json(block_kg: Str) -> List<u8> {
  limits_json.replace(`"grip"`, `"block_kg": ` + block_kg + `, "grip"`)
}

// A run with these forces at 1 bar, 2 bar and so on.
pub fn turning(forces: [Newtons], systems: List<System> = [:main]) -> Run {
  readings = List.filled_by(forces.size, i => Reading { bar: Bar(i + 1), newtons: forces[i] })
  Run { systems, readings }
}

// The same, but the wheel locks at the last force.
pub fn locking(forces: [Newtons], systems: List<System> = [:main]) -> Run {
  var readings = turning(forces, systems).readings
  lock = readings.pop()
  Run { systems, readings, lock }
}

// An axle that's built for 10 t, with one run on each wheel.
pub fn axle_of(left: Run, right: Run, weight_kg: Kilograms = 10_000) -> Axle {
  Axle {
    weight_kg,
    design_kg: 10_000,
    left: Wheel { drag_newtons: 0, runs: [left] },
    right: Wheel { drag_newtons: 0, runs: [right] },
  }
}

pub fn even_axle(run: Run, weight_kg: Kilograms = 10_000) -> Axle { axle_of(run, run, weight_kg) }

// Under the usual limits, each wheel of a truck's main brake has to average 24,525 N.
pub fn vehicle_of(axles: List<Axle>) -> Vehicle {
  Vehicle { design_kg: Kilograms(axles.sum(axle => Int(axle.design_kg))), axles }
}
