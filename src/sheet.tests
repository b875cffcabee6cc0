import ./drawn { DrawnSheet }

fn wheel_json(runs: Str) -> Text { `{"drag_newtons":0,"runs":[` + runs + "]}" }

fn sheet_json(left_runs: Str, right_runs: Str) -> Text {
  `{"truck":{"design_kg":9000,"axles":[{"weight_kg":6000,"design_kg":9000,"left":`
    + wheel_json(left_runs)
    + `,"right":`
    + wheel_json(right_runs)
    + "}]}}"
}

fn reading_json(bar: Int) -> Text { `{"bar":` + "{bar}" + `,"newtons":5000}` }

// A run of the main brake, with a reading at each of these pressures.
fn run_json(bars: [Int], lock_bar: Int? = none) -> Text {
  lock = if lock_bar is some(bar) { reading_json(bar) } else { "null" }
  readings = bars.map(bar => reading_json(bar)).join(",")
  `{"systems":["main"],"readings":[` + readings + `],"lock":` + lock + "}"
}

fn outcome(source: Str) -> Text {
  _ = Sheet.read(source) catch e { return "{e.path}: {e.reason}" }
  "ok"
}

test "a run can stand for several systems" {
  run = `{"systems":["main","backup"],"readings":[{"bar":1.25,"newtons":700}]}`
  truck = Sheet.read(sheet_json(run, run)).truck else panic("the sheet has a truck")
  wheel = truck.axles[0].left
  expect wheel.run(:main)?.readings == [Reading { bar: 1.25, newtons: 700 }]
  expect wheel.run(:backup) == wheel.run(:main)
  expect wheel.run(:parking) is none
}

test "a run's peak is its highest force, wherever that comes" {
  readings: List<Reading> = [Reading { bar: 1, newtons: 900 }, Reading { bar: 2, newtons: 800 }]
  expect Run { systems: [:main], readings }.peak() == 900
  expect Run { systems: [:main], readings, lock: Reading { bar: 3, newtons: 850 } }.peak() == 900
  expect Run { systems: [:main], readings, lock: Reading { bar: 3, newtons: 950 } }.peak() == 950
}

test "a wheel's runs have to be complete and unambiguous" {
  good = run_json([1, 2])
  wheel = "truck.axles[0].left"
  expect outcome(sheet_json(good, good)) == "ok"
  expect outcome(sheet_json("{good},{good}", good)) == "{wheel}: has two runs for one brake system"
  expect outcome(sheet_json(good.replace("main", "parking"), good))
    == "{wheel}: needs a run for the main brake"
  expect outcome(sheet_json(good.replace(`"main"`, ""), good))
    == "{wheel}.runs[0]: needs at least one brake system"
  expect outcome(sheet_json(run_json([]), good)) == "{wheel}.runs[0]: needs a reading or a lock"
}

test "pressures have to rise" {
  run = each(run_json([2, 1]), run_json([1, 1]), run_json([1, 2], lock_bar: 2))
  expect outcome(sheet_json(run, run))
    == "truck.axles[0].left.runs[0]: needs rising pressures, with any lock last"
}

test "a wheel needs no readings after it locks" {
  locked = each(run_json([1], lock_bar: 2), run_json([1], lock_bar: 3), run_json([], lock_bar: 1))
  expect outcome(sheet_json(locked, run_json([1, 3, 5]))) == "ok"
  expect outcome(sheet_json(run_json([1, 3], lock_bar: 4), locked)) == "ok"
}

test "a wheel that's turning can't skip a pressure" {
  (one, other) = each(
    (run_json([1, 2]), run_json([1, 3])),
    (run_json([1]), run_json([1, 2])),
    (run_json([1]), run_json([1], lock_bar: 2)),
    (run_json([1], lock_bar: 3), run_json([1, 2, 3])),
  )

  expect outcome(each(sheet_json(one, other), sheet_json(other, one)))
    == "truck.axles[0]: needs both wheels read at the same pressures, for as long as each one turns"
}

test "the backup and parking brakes can't skip a pressure either" {
  system = each("backup", "parking")
  main = run_json([1])
  one = "{main}," + run_json([1, 2]).replace("main", system)
  other = "{main}," + run_json([1]).replace("main", system)
  expect outcome(sheet_json(one, one)) == "ok"
  expect outcome(each(sheet_json(one, other), sheet_json(other, one)))
    == "truck.axles[0]: needs both wheels read at the same pressures, for as long as each one turns"
}

test "a repeated field, or a pressure that would have to be rounded, is refused" {
  (from, to) = each((`"bar":1`, `"bar":1.005`), (`"lock":null`, `"lock":null,"lock":null`))
  expect Sheet.read(sheet_json(run_json([1]), run_json([1])).replace(from, to)) fails json.Error {
    ..,
  }
}

test "impossible numbers, unknown fields and empty sheets are refused" {
  good = sheet_json(run_json([1]), run_json([1]))
  (from, to) = each(("6000", "0"), ("5000", "-1"), (`"bar":1`, `"bar":-1`), ("lock", "locked"))
  expect Sheet.read(good.replace(from, to)) fails json.Error { .. }
  expect outcome(`{}`) == ": needs a truck or a trailer"
  expect outcome(`{"trailer":{"design_kg":1,"axles":[]}}`) == "trailer: needs at least one axle"
}

// A sheet as it's typed, which needn't be one that's accepted.
data Typed is Json { truck: Vehicle?, trailer: Vehicle? }

// Returns "ok", or the path that's refused, once this vehicle takes that role's place on the sheet.
fn refused_path(good: Sheet, role: Role, vehicle: Vehicle) -> Text {
  typed = match role {
    :truck => Typed { truck: vehicle, trailer: good.trailer }
    :trailer => Typed { truck: good.truck, trailer: vehicle }
  }

  outcome(json.encode(typed)).cut(':').0
}

// Returns the wheel with each of its forces in turn set to `newtons`, and that force's path.
fn with_each_force(wheel: Wheel, newtons: Newtons) -> List<(Text, Wheel)> {
  var wheels: List<(Text, Wheel)> = [("drag_newtons", Wheel { ..wheel, drag_newtons: newtons })]
  for at, run in wheel.runs {
    var runs = List<(Text, Run)>()
    if run.lock is some(lock) {
      runs.push(("lock", Run { ..run, lock: Reading { ..lock, newtons } }))
    }

    for step in 0..run.readings.size {
      var readings = copy run.readings
      readings[step].newtons = newtons
      runs.push(("readings[{step}]", Run { ..run, readings }))
    }

    for (place, changed) in runs {
      var all = copy wheel.runs
      all[at] = changed
      wheels.push(("runs[{at}].{place}.newtons", Wheel { ..wheel, runs: all }))
    }
  }

  wheels
}

// Returns the axle with each of its figures in turn `excess` past its limit, and that figure's
// path.
fn with_each_figure(axle: Axle, vehicle_kg: Int, excess: Int) -> List<(Text, Axle)> {
  var axles: List<(Text, Axle)> = [
    ("design_kg", Axle { ..axle, design_kg: Kilograms(2 * vehicle_kg + excess) }),
    ("weight_kg", Axle { ..axle, weight_kg: Kilograms(2 * Int(axle.design_kg) + excess) }),
  ]

  newtons = Newtons(Int(axle.weight_kg) * 981 / 100 + excess)
  for (place, left) in with_each_force(axle.left, newtons) {
    axles.push(("left.{place}", Axle { ..axle, left }))
  }

  for (place, right) in with_each_force(axle.right, newtons) {
    axles.push(("right.{place}", Axle { ..axle, right }))
  }

  axles
}

test "any figure is accepted on its limit, and is refused by name past it" (drawn: DrawnSheet) {
  good = drawn.build()
  (role, excess) = (each(Role.all), each(0, 1))
  vehicle = good.vehicle(role) else return
  for at, axle in vehicle.axles {
    for (place, changed) in with_each_figure(axle, vehicle.design_kg, excess) {
      var axles = copy vehicle.axles
      axles[at] = changed

      // An axle that's built for twice its vehicle's weight leaves no room for another.
      if place == "design_kg" and excess == 0 { axles = [changed] }

      expected: Text = if excess == 0 { "ok" } else { "{role.name}.axles[{at}].{place}" }
      expect refused_path(good, role, Vehicle { ..vehicle, axles }) == expected
    }
  }
}

test "a vehicle's design weight is accepted on each limit, and refused by name past it" (
  drawn: DrawnSheet,
) {
  good = drawn.build()
  (role, excess) = (each(Role.all), each(0, 1))
  vehicle = good.vehicle(role) else return

  // With each axle there twice, none is past a limit of its own.
  axles = vehicle.axles + vehicle.axles
  carried_kg = axles.sum(axle => Int(axle.design_kg))
  design_kg = Kilograms(each(carried_kg + excess, carried_kg / 2 - excess))
  expected: Text = if excess == 0 { "ok" } else { "{role.name}.design_kg" }
  expect refused_path(good, role, Vehicle { design_kg, axles }) == expected
}
