// Whole sheets from the workshop, read as JSON and judged under the example's limits.
import ./brakes { Report }
import ./fixtures { usual_limits }
import ./sheet { Sheet }

fn point(bar: Str, newtons: Int) -> Text { `{"bar":` + bar + `,"newtons":` + "{newtons}}" }

fn run(systems: Str, readings: [Text], lock: Str = "null") -> Text {
  `{"systems":[` + systems + `],"readings":[` + readings.join(",") + `],"lock":` + lock + "}"
}

fn wheel(runs: [Text]) -> Text { `{"drag_newtons":100,"runs":[` + runs.join(",") + "]}" }

fn axle(weight_kg: Int, design_kg: Int, left: Str, right: Str) -> Text {
  weights = `"weight_kg":` + "{weight_kg}," + `"design_kg":` + "{design_kg},"
  `{` + weights + `"left":` + left + `,"right":` + right + "}"
}

fn vehicle(role: Str, design_kg: Int, axles: [Text]) -> Text {
  `{"` + role + `":{"design_kg":` + "{design_kg}," + `"axles":[` + axles.join(",") + "]}}"
}

fn spring_brake() -> Text { run(`"backup","parking"`, [point("0", 26_000)]) }

fn report_for(source: Str) -> Report { brakes.judge(Sheet.read(source), usual_limits()) }

fn refusal(source: Str) -> Text {
  _ = Sheet.read(source) catch e { return "{e.path}: {e.reason}" }
  "accepted"
}

// It has one axle, which is built for 10 t.
fn small_truck(design_kg: Int, weight_kg: Int, newtons: Int = 30_000) -> Text {
  each_side = wheel([run(`"main"`, [point("1", 2000), point("6", newtons)]), spring_brake()])
  vehicle("truck", design_kg, [axle(weight_kg, 10_000, each_side, each_side)])
}

test "an axle can be built for twice its vehicle's weight, and no more" {
  expect report_for(small_truck(5000, 20_000)).verdict == :pass
  expect refusal(small_truck(each(4999, 18), 20_000))
    == "truck.axles[0].design_kg: is more than twice its vehicle's design weight"
}

test "an axle can weigh twice what it's built for, and no more" {
  expect report_for(small_truck(5000, 20_000)).verdict == :pass
  expect refusal(small_truck(5000, 20_001))
    == "truck.axles[0].weight_kg: is more than twice its axle's design weight"
}

test "a reading, a lock or a drag can be its whole axle's weight, and no more" {
  source = small_truck(10_000, 10_000, 98_100)
  expect report_for(source).verdict == :pass

  (from, to, place) = each(
    (":98100", ":98101", "runs[0].readings[1].newtons"),
    (
      "," + point("6", 98_100) + `],"lock":null`,
      `],"lock":` + point("6", 98_101),
      "runs[0].lock.newtons",
    ),
    (":100,", ":98101,", "drag_newtons"),
  )

  expect refusal(source.replace(from, to))
    == "truck.axles[0].left.{place}: is more than its whole axle's tested weight"
}
