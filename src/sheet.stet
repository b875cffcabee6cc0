// The test sheet, which is all that the mechanic enters. A sheet that's incomplete or ambiguous
// can't be built, so the rules never have to guess. Nor can one with a figure that can't be right.
part sheet_reading, sheet_refusals, sheet_rules, sheet_proofs

import json { Json }
import ./units { Bar, Kilograms, Newtons, most_force }

pub type System = main | backup | parking
pub type Role = truck | trailer

pub table Side | opposite: Side {
  left         | :right
  right        | :left
}

claim every side: Side { side.opposite != side }

// Axles are numbered from 1, from the front of each vehicle.
pub data WheelId { vehicle: Role, axle: Size, side: Side }

pub data Sheet { truck: Vehicle? = none, trailer: Vehicle? = none }
  where truck is not none or trailer is not none, "needs a truck or a trailer",
    first_slip(truck, trailer) is none, "has a figure that can't be right"

// `design_kg` is the weight that the brakes have to stop. The axles are listed from the front.
pub data Vehicle { design_kg: Kilograms, axles: List<Axle> }
  where axles.size > 0, "needs at least one axle"

pub data Axle {
  weight_kg: Kilograms,        // as weighed during the test
  design_kg: Kilograms,        // the most that it's built to carry
  load_sensing: Bool = false,  // a valve cuts its main brake's pressure when it's light
  left: Wheel,
  right: Wheel,
}
  where are_comparable(left, right),
    "needs both wheels read at the same pressures, for as long as each one turns",
    (left.run(:parking) is none) == (right.run(:parking) is none),
    "needs a parking run on both wheels, or on neither"

// `drag_newtons` is the force with every brake released.
pub data Wheel { drag_newtons: Newtons, runs: List<Run> }
  where System.all.all(system => runs.count(run => run.systems.has(system)) <= 1),
    "has two runs for one brake system",
    runs.any(run => run.systems.has(:main)), "needs a run for the main brake"

// One application of one brake. It stands for each system that's listed, since a backup is often a
// circuit of the main brake, or the parking brake.
pub data Run {
  systems: List<System>,
  readings: List<Reading> = [],  // while the wheel was turning
  lock: Reading? = none,         // at the moment when it locked
}
  where systems.size > 0, "needs at least one brake system",
    readings.size > 0 or lock is not none, "needs a reading or a lock",
    is_rising(readings, lock), "needs rising pressures, with any lock last"

pub data Reading { bar: Bar, newtons: Newtons }

pub fn Sheet.vehicle(self, role: Role) -> read Vehicle? {
  claim result == if role == :truck { @truck } else { @trailer }

  match role {
    :truck => @truck
    :trailer => @trailer
  }
}

// What it lacked of its design weight when it was tested, which is negative if it was over that.
// Its axles are often built to carry more.
pub fn Vehicle.spare_kg(self) -> Int { @design_kg - @axles.sum(axle => Int(axle.weight_kg)) }

pub fn Axle.wheel(self, side: Side) -> read Wheel {
  claim result == if side == :left { @left } else { @right }

  match side {
    :left => @left
    :right => @right
  }
}

// Returns none if the system doesn't act on this wheel.
pub fn Wheel.run(self, system: System) -> read Run? {
  // There's only one such run, so none is left out.
  claim every run in @runs {
    if run.systems.has(system) { result == run }
  }

  claim if result is some(run) { @runs.has(run) and run.systems.has(system) }

  @runs.first_where(run => run.systems.has(system))
}

// Returns the highest force of the run, which may be the one at the lock.
pub fn Run.peak(self) -> Newtons {
  claim every reading in @readings { reading.newtons <= result }
  claim if @lock is some(lock) { lock.newtons <= result }
  claim @lock?.newtons == result or any reading in @readings { reading.newtons == result }

  var peak: Newtons = @lock?.newtons else 0
  for at, reading in @readings {
    invariant peak == (@lock?.newtons else 0) or any i in 0..at { @readings[i].newtons == peak }

    peak = max(peak, reading.newtons)
  }

  peak
}
