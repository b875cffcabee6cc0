import ./drawn { DrawnSheet }
import ./workshop { TypedAxle, TypedRun, TypedSheet, TypedVehicle, TypedWheel, axle, point, truck }

// A truck with one axle, whose wheels have these runs.
fn with_runs(left: List<TypedRun>, right: List<TypedRun>) -> TypedSheet {
  truck([axle(6000, 9000, left).with_right(right)], 9000)
}

// A run of the main brake, with a reading at each of these pressures.
fn read_at(bars: [Bar], lock_bar: Bar? = none) -> TypedRun {
  TypedRun {
    readings: bars.map(bar => point(bar, 5000)),
    lock: lock_bar.map(bar => point(bar, 5000)),
  }
}

test "a run can stand for several systems" {
  run = TypedRun { systems: [:main, :backup], readings: [point(1.25, 700)] }
  vehicle = with_runs([run], [run]).read().truck else panic("the sheet has a truck")
  wheel = vehicle.axles[0].left
  expect wheel.run(:main)?.readings == [Reading { bar: 1.25, newtons: 700 }]
  expect wheel.run(:backup) == wheel.run(:main)
  expect wheel.run(:parking) is none
}

test "a run's peak is its highest force, wherever that comes" {
  readings: List<Reading> = [Reading { bar: 1, newtons: 900 }, Reading { bar: 2, newtons: 800 }]
  expect Run { systems: [:main], readings }.peak() == 900
  expect Run { systems: [:main], readings, lock: Reading { bar: 3, newtons: 850 } }.peak() == 900
  expect Run { systems: [:main], readings, lock: Reading { bar: 3, newtons: 950 } }.peak() == 950
}

test "a wheel's runs have to be complete and unambiguous" {
  good = read_at([1, 2])
  wheel = "truck.axles[0].left"
  expect with_runs([good], [good]).refusal() == "accepted"
  expect with_runs([good, good], [good]).refusal() == "{wheel}: has two runs for one brake system"
  expect with_runs([TypedRun { ..good, systems: [:parking] }], [good]).refusal()
    == "{wheel}: needs a run for the main brake"
  expect with_runs([TypedRun { ..good, systems: [] }], [good]).refusal()
    == "{wheel}.runs[0]: needs at least one brake system"
  expect with_runs([read_at([])], [good]).refusal() == "{wheel}.runs[0]: needs a reading or a lock"
}

test "pressures have to rise" {
  run = each(read_at([2, 1]), read_at([1, 1]), read_at([1, 2], lock_bar: 2))
  expect with_runs([run], [run]).refusal()
    == "truck.axles[0].left.runs[0]: needs rising pressures, with any lock last"
}

test "a wheel needs no readings after it locks" {
  locked = each(read_at([1], lock_bar: 2), read_at([1], lock_bar: 3), read_at([], lock_bar: 1))
  expect with_runs([locked], [read_at([1, 3, 5])]).refusal() == "accepted"
  expect with_runs([read_at([1, 3], lock_bar: 4)], [locked]).refusal() == "accepted"
}

test "a wheel that's turning can't skip a pressure" {
  (one, other) = each(
    (read_at([1, 2]), read_at([1, 3])),
    (read_at([1]), read_at([1, 2])),
    (read_at([1]), read_at([1], lock_bar: 2)),
    (read_at([1], lock_bar: 3), read_at([1, 2, 3])),
  )

  expect each(with_runs([one], [other]), with_runs([other], [one])).refusal()
    == "truck.axles[0]: needs both wheels read at the same pressures, for as long as each one turns"
}

test "the backup and parking brakes can't skip a pressure either" {
  systems: List<System> = [each(:backup, :parking)]
  one: List<TypedRun> = [read_at([1]), TypedRun { ..read_at([1, 2]), systems }]
  other: List<TypedRun> = [read_at([1]), TypedRun { ..read_at([1]), systems }]
  expect with_runs(one, one).refusal() == "accepted"
  expect each(with_runs(one, other), with_runs(other, one)).refusal()
    == "truck.axles[0]: needs both wheels read at the same pressures, for as long as each one turns"
}

// The text of a good sheet, in which each run says that it has no lock.
fn good_source() -> Text {
  with_runs([read_at([1])], [read_at([1])]).source().replace(`"readings"`, `"lock":null,"readings"`)
}

test "a lock that's null is the same as one that's left out" {
  expect Sheet.read(good_source()) == with_runs([read_at([1])], [read_at([1])]).read()
}

test "a repeated field, or a pressure that would have to be rounded, is refused" {
  (from, to) = each((`"bar":1.00`, `"bar":1.005`), (`"lock":null`, `"lock":null,"lock":null`))
  expect Sheet.read(good_source().replace(from, to)) fails json.Error { .. }
}

test "impossible numbers, unknown fields and empty sheets are refused" {
  (from, to) = each(("6000", "0"), ("5000", "-1"), (`"bar":1`, `"bar":-1`), ("lock", "locked"))
  expect Sheet.read(good_source().replace(from, to)) fails json.Error { .. }
  expect TypedSheet {}.refusal() == ": needs a truck or a trailer"
  expect workshop.trailer(1, []).refusal() == "trailer: needs at least one axle"
}

fn DrawnSheet.typed(self) -> TypedSheet { json.decode<TypedSheet>(json.encode(@build())) }

fn TypedSheet.vehicle(self, role: Role) -> TypedVehicle? {
  if role == :truck { @truck } else { @trailer }
}

// Returns "accepted", or the path that's refused, once this vehicle takes that role's place.
fn refused_path(good: TypedSheet, role: Role, vehicle: TypedVehicle) -> Text {
  typed = match role {
    :truck => TypedSheet { ..good, truck: vehicle }
    :trailer => TypedSheet { ..good, trailer: vehicle }
  }

  typed.refusal().cut(':').0
}

// Returns the wheel with each of its forces in turn set to `newtons`, and that force's path.
fn with_each_force(wheel: TypedWheel, newtons: Int) -> List<(Text, TypedWheel)> {
  var wheels: List<(Text, TypedWheel)> = [
    ("drag_newtons", TypedWheel { ..wheel, drag_newtons: newtons }),
  ]
  for at, run in wheel.runs {
    var runs = List<(Text, TypedRun)>()
    if run.lock is some(lock) {
      runs.push(("lock", TypedRun { ..run, lock: point(lock.bar, newtons) }))
    }

    for step in 0..run.readings.size {
      var readings = copy run.readings
      readings[step].newtons = newtons
      runs.push(("readings[{step}]", TypedRun { ..run, readings }))
    }

    for (place, changed) in runs {
      var all = copy wheel.runs
      all[at] = changed
      wheels.push(("runs[{at}].{place}.newtons", TypedWheel { ..wheel, runs: all }))
    }
  }

  wheels
}

// Returns the axle with each of its figures in turn `excess` past its limit, and that figure's
// path.
fn with_each_figure(axle: TypedAxle, vehicle_kg: Int, excess: Int) -> List<(Text, TypedAxle)> {
  var axles: List<(Text, TypedAxle)> = [
    ("design_kg", TypedAxle { ..axle, design_kg: 2 * vehicle_kg + excess }),
    ("weight_kg", TypedAxle { ..axle, weight_kg: 2 * axle.design_kg + excess }),
  ]

  newtons = axle.weight_kg * 981 / 100 + excess
  for (place, left) in with_each_force(axle.left, newtons) {
    axles.push(("left.{place}", TypedAxle { ..axle, left }))
  }

  for (place, right) in with_each_force(axle.right, newtons) {
    axles.push(("right.{place}", TypedAxle { ..axle, right }))
  }

  axles
}

test "any figure is accepted on its limit, and is refused by name past it" (drawn: DrawnSheet) {
  good = drawn.typed()
  (role, excess) = (each(Role.all), each(0, 1))
  vehicle = good.vehicle(role) else return
  for at, axle in vehicle.axles {
    for (place, changed) in with_each_figure(axle, vehicle.design_kg, excess) {
      var axles = copy vehicle.axles
      axles[at] = changed

      // An axle that's built for twice its vehicle's weight leaves no room for another.
      if place == "design_kg" and excess == 0 { axles = [changed] }

      expected: Text = if excess == 0 { "accepted" } else { "{role.name}.axles[{at}].{place}" }
      expect refused_path(good, role, TypedVehicle { ..vehicle, axles }) == expected
    }
  }
}

test "a vehicle's design weight is accepted on each limit, and refused by name past it" (
  drawn: DrawnSheet,
) {
  good = drawn.typed()
  (role, excess) = (each(Role.all), each(0, 1))
  vehicle = good.vehicle(role) else return

  // With each axle there twice, none is past a limit of its own.
  axles = vehicle.axles + vehicle.axles
  carried_kg = axles.sum(axle => axle.design_kg)
  design_kg = each(carried_kg + excess, carried_kg / 2 - excess)
  expected: Text = if excess == 0 { "accepted" } else { "{role.name}.design_kg" }
  expect refused_path(good, role, TypedVehicle { design_kg, axles }) == expected
}
