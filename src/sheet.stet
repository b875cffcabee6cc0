// The test sheet, which is all that the mechanic enters. A sheet that's incomplete or ambiguous
// can't be built, so the rules never have to guess. Nor can one with a figure that can't be right.
import json { Json }
import ./units { Bar, Kilograms, Newtons, most_force }

pub type System = main | backup | parking
pub type Role = truck | trailer

pub table Side | opposite: Side {
  left         | :right
  right        | :left
}

claim every side: Side { side.opposite != side }

// Axles are numbered from 1, from the front of each vehicle.
pub data WheelId { vehicle: Role, axle: Size, side: Side }

pub data Sheet { truck: Vehicle? = none, trailer: Vehicle? = none }
  where truck is not none or trailer is not none, "needs a truck or a trailer",
    first_slip(truck, trailer) is none, "has a figure that can't be right"

// `design_kg` is the weight that the brakes have to stop. The axles are listed from the front.
pub data Vehicle { design_kg: Kilograms, axles: List<Axle> }
  where axles.size > 0, "needs at least one axle"

pub data Axle {
  weight_kg: Kilograms,        // as weighed during the test
  design_kg: Kilograms,        // the most that it's built to carry
  load_sensing: Bool = false,  // a valve cuts its main brake's pressure when it's light
  left: Wheel,
  right: Wheel,
}
  where are_comparable(left, right),
    "needs both wheels read at the same pressures, for as long as each one turns",
    (left.run(:parking) is none) == (right.run(:parking) is none),
    "needs a parking run on both wheels, or on neither"

// `drag_newtons` is the force with every brake released.
pub data Wheel { drag_newtons: Newtons, runs: List<Run> }
  where System.all.all(system => runs.count(run => run.systems.has(system)) <= 1),
    "has two runs for one brake system",
    runs.any(run => run.systems.has(:main)), "needs a run for the main brake"

// One application of one brake. It stands for each system that's listed, since a backup is often a
// circuit of the main brake, or the parking brake.
pub data Run {
  systems: List<System>,
  readings: List<Reading> = [],  // while the wheel was turning
  lock: Reading? = none,         // at the moment when it locked
}
  where systems.size > 0, "needs at least one brake system",
    readings.size > 0 or lock is not none, "needs a reading or a lock",
    is_rising(readings, lock), "needs rising pressures, with any lock last"

pub data Reading { bar: Bar, newtons: Newtons }

pub Sheet is Json

// A sheet whose figures haven't been checked against each other. A `where` on the sheet can't say
// which figure is wrong, so it's read as this first.
data Entered is Json { truck: Vehicle? = none, trailer: Vehicle? = none }
  where truck is not none or trailer is not none, "needs a truck or a trailer"

// Reads a sheet from JSON. An unknown field is refused, since a misspelled "lock" would otherwise
// turn a locked wheel into a weak one.
pub fn Sheet.read(source: [u8]) -> Sheet fails json.Error {
  Entered { truck, trailer } = take json.decode_strict<Entered>(source)
  if first_slip(truck, trailer) is some(slip) {
    fail json.Error { path: "{slip.path}", reason: slip.reason }.with_logged_path(slip.path)
  }

  Sheet { truck, trailer }
}

pub fn Sheet.vehicle(self, role: Role) -> read Vehicle? {
  claim result == if role == :truck { @truck } else { @trailer }

  match role {
    :truck => @truck
    :trailer => @trailer
  }
}

// What it lacked of its design weight when it was tested, which is negative if it was over that.
// Its axles are often built to carry more.
pub fn Vehicle.spare_kg(self) -> Int { @design_kg - @axles.sum(axle => Int(axle.weight_kg)) }

pub fn Axle.wheel(self, side: Side) -> read Wheel {
  claim result == if side == :left { @left } else { @right }

  match side {
    :left => @left
    :right => @right
  }
}

// Returns none if the system doesn't act on this wheel.
pub fn Wheel.run(self, system: System) -> read Run? {
  // There's only one such run, so none is left out.
  claim every run in @runs {
    if run.systems.has(system) { result == run }
  }

  claim if result is some(run) { @runs.has(run) and run.systems.has(system) }

  @runs.first_where(run => run.systems.has(system))
}

// Returns the highest force of the run, which may be the one at the lock.
pub fn Run.peak(self) -> Newtons {
  claim every reading in @readings { reading.newtons <= result }
  claim if @lock is some(lock) { lock.newtons <= result }
  claim @lock?.newtons == result or any reading in @readings { reading.newtons == result }

  var peak: Newtons = @lock?.newtons else 0
  for at, reading in @readings {
    invariant peak == (@lock?.newtons else 0) or any i in 0..at { @readings[i].newtons == peak }

    peak = max(peak, reading.newtons)
  }

  peak
}

fn is_rising(readings: [Reading], lock: Reading?) -> Bool {
  if lock is some(locked) and readings.any(reading => reading.bar >= locked.bar) { return false }
  every i in 1..readings.size { readings[i - 1].bar < readings[i].bar }
}

// Without this, a wheel could escape the balance test by having no reading where it's weak.
fn are_comparable(left: Wheel, right: Wheel) -> Bool {
  System.all.all(system => {
    one = left.run(system) else return true
    other = right.run(system) else return true
    keeps_pace(one, other) and keeps_pace(other, one)
  })
}

pub spec fn has_each_step(run: Run, other: Run) -> Bool {
  every step in 0..other.readings.size {
    if step < run.readings.size {
      run.readings[step].bar == other.readings[step].bar
    } else {
      run.lock is some(lock) and lock.bar <= other.readings[step].bar
    }
  }
}

// Whether `run` was read at each pressure that `other` was, and taken as far, unless it had locked.
fn keeps_pace(run: Run, other: Run) -> Bool {
  claim if result { has_each_step(run, other) }
  claim if result and run.lock is none and other.lock is some(lock) {
    any reading in run.readings { reading.bar >= lock.bar }
  }

  for i, reading in other.readings {
    is_matched = if run.readings.get(i) is some(own) {
      own.bar == reading.bar
    } else {
      run.lock is some(lock) and lock.bar <= reading.bar
    }

    if not is_matched { return false }
  }

  other_lock = other.lock else return true
  run.lock is not none or run.readings.any(reading => reading.bar >= other_lock.bar)
}

// A figure that can't be right, such as a weight that was typed in tonnes, and where it is.
type Slip { path: LogLine, reason: LogLine }

fn first_slip(truck: Vehicle?, trailer: Vehicle?) -> Slip? {
  claim (result is none)
    == ((if truck is some(vehicle) { is_believable(vehicle) })
      and if trailer is some(vehicle) { is_believable(vehicle) })

  if truck is some(vehicle) and vehicle.slip(:truck) is some(slip) { return slip }
  (try trailer).slip(:trailer)
}

fn Vehicle.slip(self, role: Role) -> Slip? {
  claim (result is none) == is_believable(self)

  for at, axle in @axles {
    slip = axle.slip(@design_kg) else continue
    return Slip { ..slip, path: "{role}.axles[{at}].{slip.path}" }
  }

  // An axle that's left out or entered twice would change the verdict, as a mistyped weight would.
  carried_kg = @axles.sum(axle => i128(axle.design_kg))
  reason: LogLine = if carried_kg < @design_kg {
    "is more than its axles' design weights add up to"
  } else if carried_kg > 2 * Int(@design_kg) {
    "is less than half of what its axles' design weights add up to"
  } else {
    return none
  }

  Slip { path: "{role}.design_kg", reason }
}

fn Axle.slip(self, vehicle_kg: Kilograms) -> Slip? {
  if @design_kg > 2 * Int(vehicle_kg) {
    return Slip { path: "design_kg", reason: "is more than twice its vehicle's design weight" }
  }

  if @weight_kg > 2 * Int(@design_kg) {
    return Slip { path: "weight_kg", reason: "is more than twice its axle's design weight" }
  }

  for side in Side.all {
    path = @wheel(side).force_over(most_force(100, @weight_kg)) else continue
    return Slip { path: "{side}.{path}", reason: "is more than its whole axle's tested weight" }
  }

  none
}

// Returns the path of the first force that's more than `most`.
fn Wheel.force_over(self, most: Int) -> LogLine? {
  if @drag_newtons > most { return "drag_newtons" }
  for at, run in @runs {
    if run.readings.find_where(reading => reading.newtons > most) is some(step) {
      return "runs[{at}].readings[{step}].newtons"
    }

    if run.lock is some(lock) and lock.newtons > most { return "runs[{at}].lock.newtons" }
  }

  none
}

pub spec fn Sheet.axles(self, role: Role) -> [Axle] {
  if @vehicle(role) is some(vehicle) { vehicle.axles } else { [] }
}

// Returns none if the sheet has no such wheel.
pub spec fn Sheet.axle_of(self, wheel: WheelId) -> Axle? {
  @axles(wheel.vehicle).get(wheel.axle - 1)
}

pub proof fn pressures_rise(run: Run) {
  claim every i in 0..run.readings.size, j in 0..i { run.readings[j].bar < run.readings[i].bar }
  claim if run.lock is some(lock) {
    every reading in run.readings { reading.bar < lock.bar }
  }
}

// Together, the axles are built to carry the vehicle, and no more than twice its weight. None
// weighs more than twice what it's built for. No force is more than its whole axle's weight.
pub spec fn is_believable(vehicle: Vehicle) -> Bool {
  carried_kg = vehicle.axles.sum(axle => Int(axle.design_kg))
  vehicle.design_kg <= carried_kg <= 2 * vehicle.design_kg and every axle in vehicle.axles {
    axle.design_kg <= 2 * vehicle.design_kg
      and axle.weight_kg <= 2 * axle.design_kg
      and has_believable_forces(axle)
  }
}

pub spec fn has_believable_forces(axle: Axle) -> Bool {
  is_within(axle.left, axle.weight_kg) and is_within(axle.right, axle.weight_kg)
}

spec fn is_within(wheel: Wheel, weight_kg: Int) -> Bool {
  100 * wheel.drag_newtons <= 981 * weight_kg and every run in wheel.runs {
    (every reading in run.readings { 100 * reading.newtons <= 981 * weight_kg })
      and if run.lock is some(lock) { 100 * lock.newtons <= 981 * weight_kg }
  }
}

// This holds however the sheet was made.
pub proof fn every_sheet_is_believable(sheet: Sheet, role: Role) {
  claim if sheet.vehicle(role) is some(vehicle) { is_believable(vehicle) }
}

// So a wheel can't escape the balance test of its main or parking brake by having no run.
pub proof fn only_a_backup_is_one_sided(axle: Axle, system: System) {
  claim system == :backup or (axle.left.run(system) is none) == (axle.right.run(system) is none)
}
