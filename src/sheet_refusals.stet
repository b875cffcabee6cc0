// The checks behind the `where` clauses of a sheet's types: first that it's complete, and then that
// its figures can be right.
part of sheet

fn is_rising(readings: [Reading], lock: Reading?) -> Bool {
  if lock is some(locked) and readings.any(reading => reading.bar >= locked.bar) { return false }
  every i in 1..readings.size { readings[i - 1].bar < readings[i].bar }
}

// Without this, a wheel could escape the balance test by having no reading where it's weak.
fn are_comparable(left: Wheel, right: Wheel) -> Bool {
  System.all.all(system => {
    one = left.run(system) else return true
    other = right.run(system) else return true
    keeps_pace(one, other) and keeps_pace(other, one)
  })
}

// Whether `run` was read at each pressure that `other` was, and taken as far, unless it had locked.
fn keeps_pace(run: Run, other: Run) -> Bool {
  claim if result { has_each_step(run, other) }
  claim if result and run.lock is none and other.lock is some(lock) {
    any reading in run.readings { reading.bar >= lock.bar }
  }

  for i, reading in other.readings {
    is_matched = if run.readings.get(i) is some(own) {
      own.bar == reading.bar
    } else {
      run.lock is some(lock) and lock.bar <= reading.bar
    }

    if not is_matched { return false }
  }

  other_lock = other.lock else return true
  run.lock is not none or run.readings.any(reading => reading.bar >= other_lock.bar)
}

// A figure that can't be right, such as a weight that was typed in tonnes, and where it is.
type Slip { path: LogLine, reason: LogLine }

fn first_slip(truck: Vehicle?, trailer: Vehicle?) -> Slip? {
  claim (result is none)
    == ((if truck is some(vehicle) { is_believable(vehicle) })
      and if trailer is some(vehicle) { is_believable(vehicle) })

  if truck is some(vehicle) and vehicle.slip(:truck) is some(slip) { return slip }
  (try trailer).slip(:trailer)
}

fn Vehicle.slip(self, role: Role) -> Slip? {
  claim (result is none) == is_believable(self)

  for at, axle in @axles {
    slip = axle.slip(@design_kg) else continue
    return Slip { ..slip, path: "{role}.axles[{at}].{slip.path}" }
  }

  // An axle that's left out or entered twice would change the verdict, as a mistyped weight would.
  carried_kg = @axles.sum(axle => i128(axle.design_kg))
  reason: LogLine = if carried_kg < @design_kg {
    "is more than its axles' design weights add up to"
  } else if carried_kg > 2 * Int(@design_kg) {
    "is less than half of what its axles' design weights add up to"
  } else {
    return none
  }

  Slip { path: "{role}.design_kg", reason }
}

fn Axle.slip(self, vehicle_kg: Kilograms) -> Slip? {
  // The check on the axles' sum would refuse this sheet too, but it could only name the vehicle's
  // design weight. This one comes first, so that the refusal names the axle that's out of line.
  if @design_kg > 2 * Int(vehicle_kg) {
    return Slip { path: "design_kg", reason: "is more than twice its vehicle's design weight" }
  }

  if @weight_kg > 2 * Int(@design_kg) {
    return Slip { path: "weight_kg", reason: "is more than twice its axle's design weight" }
  }

  for side in Side.all {
    path = @wheel(side).force_over(most_force(100, @weight_kg)) else continue
    return Slip { path: "{side}.{path}", reason: "is more than its whole axle's tested weight" }
  }

  none
}

// Returns the path of the first force that's more than `most`.
fn Wheel.force_over(self, most: Int) -> LogLine? {
  if @drag_newtons > most { return "drag_newtons" }
  for at, run in @runs {
    if run.readings.find_where(reading => reading.newtons > most) is some(step) {
      return "runs[{at}].readings[{step}].newtons"
    }

    if run.lock is some(lock) and lock.newtons > most { return "runs[{at}].lock.newtons" }
  }

  none
}
