// Whole sheets from the workshop, read as JSON and judged under the example's limits.
import json
import ./brakes { Report }
import ./fixtures { usual_limits }
import ./plan
import ./sheet { Sheet }
import ./verdict { Verdict }
import ./wording { plan_text, report_text }

fn point(bar: Str, newtons: Int) -> Text { `{"bar":` + bar + `,"newtons":` + "{newtons}}" }

fn run(systems: Str, readings: [Text], lock: Str = "null") -> Text {
  `{"systems":[` + systems + `],"readings":[` + readings.join(",") + `],"lock":` + lock + "}"
}

fn wheel(runs: [Text]) -> Text { `{"drag_newtons":100,"runs":[` + runs.join(",") + "]}" }

fn axle(weight_kg: Int, design_kg: Int, left: Str, right: Str) -> Text {
  weights = `"weight_kg":` + "{weight_kg}," + `"design_kg":` + "{design_kg},"
  `{` + weights + `"left":` + left + `,"right":` + right + "}"
}

fn vehicle(role: Str, design_kg: Int, axles: [Text]) -> Text {
  `{"` + role + `":{"design_kg":` + "{design_kg}," + `"axles":[` + axles.join(",") + "]}}"
}

fn spring_brake() -> Text { run(`"backup","parking"`, [point("0", 26_000)]) }

fn report_for(source: Str) -> Report { brakes.judge(Sheet.read(source), usual_limits()) }

fn refusal(source: Str) -> Text {
  _ = Sheet.read(source) catch e { return "{e.path}: {e.reason}" }
  "accepted"
}

// It has one axle, which is built for 10 t.
fn small_truck(design_kg: Int, weight_kg: Int, newtons: Int = 30_000) -> Text {
  each_side = wheel([run(`"main"`, [point("1", 2000), point("6", newtons)]), spring_brake()])
  vehicle("truck", design_kg, [axle(weight_kg, 10_000, each_side, each_side)])
}

test "an axle can be built for twice its vehicle's weight, and no more" {
  expect report_for(small_truck(5000, 20_000)).verdict == :pass
  expect refusal(small_truck(each(4999, 18), 20_000))
    == "truck.axles[0].design_kg: is more than twice its vehicle's design weight"
}

test "an axle can weigh twice what it's built for, and no more" {
  expect report_for(small_truck(5000, 20_000)).verdict == :pass
  expect refusal(small_truck(5000, 20_001))
    == "truck.axles[0].weight_kg: is more than twice its axle's design weight"
}

test "a reading, a lock or a drag can be its whole axle's weight, and no more" {
  source = small_truck(10_000, 10_000, 98_100)
  expect report_for(source).verdict == :pass

  (from, to, place) = each(
    (":98100", ":98101", "runs[0].readings[1].newtons"),
    (
      "," + point("6", 98_100) + `],"lock":null`,
      `],"lock":` + point("6", 98_101),
      "runs[0].lock.newtons",
    ),
    (":100,", ":98101,", "drag_newtons"),
  )

  expect refusal(source.replace(from, to))
    == "truck.axles[0].left.{place}: is more than its whole axle's tested weight"
}

// It's built for 18 t. Its front main brakes keep turning, and its rear ones lock.
fn truck(front_kg: Int, front_newtons: Int, rear_kg: Int, rear_newtons: Int) -> Report {
  front = wheel([run(`"main"`, [point("1", 3000), point("6", front_newtons)])])
  rear = wheel([run(`"main"`, [point("1", 3000)], point("4", rear_newtons)), spring_brake()])
  axles = [axle(front_kg, 7100, front, front), axle(rear_kg, 11_500, rear, rear)]
  report_for(vehicle("truck", 18_000, axles))
}

// The lines of the report that name wheels.
fn Report.named(self) -> Text { report_text(self).cut_text("worst first:\n").1 else "" }

fn both_sides(number: Int, finding: Str) -> Text {
  "truck axle {number} left\n  {finding}\ntruck axle {number} right\n  {finding}\n"
}

fn slipping_rear(force: Str) -> Text {
  both_sides(
    2,
    "fail: main brake locked, with only {force} of 27,294 N. Check the tyre and the rollers",
  )
}

fn weak_front() -> Text {
  both_sides(1, "fail: main brake is weak: 10,000 N, where its share is 16,852 N")
}

test "a hopeless truck isn't sent for one more kilogram" {
  report = truck(7000, 10_000, 10_999, 10_000)
  expect report.verdict == :fail and report.named() == slipping_rear("10,000 N") + weak_front()
  expect report.systems[0].wheels.all(each => not each.needs_load)
  expect report_text(report) == report_text(truck(7000, 10_000, 11_000, 10_000))
}

test "a locked axle could take what its vehicle lacks" {
  // The rear could weigh 11,000 kg, where each wheel's best is 22,000 N.
  retest = truck(7000, 22_145, 10_000, 20_000)
  expect retest.verdict == :retest
  expect retest.named() == both_sides(2, "retest: main brake locked at 20,000 N. Load this axle")

  report = truck(7000, 22_144, 10_000, 20_000)
  expect report.verdict == :fail and report.named() == slipping_rear("20,000 N")
}

test "a locked axle can't take more than it's built for" {
  // The rear could weigh 11,500 kg, where each wheel's best is 23,000 N.
  expect truck(5000, 21_145, 10_000, 20_000).verdict == :retest
  expect truck(5000, 21_144, 10_000, 20_000).verdict == :fail
}

test "a locked wheel isn't blamed if its best is over its share" {
  report = truck(7000, 10_000, 8000, 24_000)
  expect report.verdict == :fail and report.systems[0].efficiency == 38.5
  expect report.named() == weak_front()
}

// It has one axle, which is built for 8 t. Its main brakes lock before any reading.
fn trailer(weight_kg: Int, right_newtons: Int) -> Report {
  parking = run(`"parking"`, [], point("0", 5100))
  left = wheel([run(`"main"`, [], point("1", 5200)), parking])
  right = wheel([run(`"main"`, [], point("1.5", right_newtons)), parking])
  report_for(vehicle("trailer", 8000, [axle(weight_kg, 8000, left, right)]))
}

test "an estimate gets a light axle a retest, and fails any other" {
  (weight_kg, outcome) = each((1600, Verdict.retest), (5199, Verdict.retest), (5200, Verdict.fail))
  report = trailer(weight_kg, 5200)
  expect report.verdict == outcome
  expect report.named().starts_with(
    "trailer axle 1 right\n  {outcome.name}: main brake is an estimated 33.4% out of balance at "
      + "1.00 bar: about 3,467 N against 5,200 N. Read it at that pressure to be sure\n"
  )
}

test "a light axle fails if even a wheel's highest force is past the limit" {
  expect trailer(1600, 3640).verdict == :retest
  expect trailer(1600, 3639).verdict == :fail
}

// A main brake that gives this force at 6 bar, still turning.
fn gives(newtons: Int) -> Text { run(`"main"`, [point("1", 3000), point("6", newtons)]) }

fn parking_brake(newtons: Int = 9000) -> Text { run(`"parking"`, [point("0", newtons)]) }

// It's built for 8 t, and has one axle.
fn small_trailer(weight_kg: Int, left: Str, right: Str) -> Text {
  vehicle("trailer", 8000, [axle(weight_kg, 8000, left, right)])
}

test "a parking run can't be left out on one side" {
  parked = wheel([gives(22_000), parking_brake(15_000)])
  dead = wheel([gives(22_000), parking_brake(0)])
  expect report_for(small_trailer(8000, parked, dead)).verdict == :fail

  bare = wheel([gives(22_000)])
  expect refusal(each(small_trailer(8000, parked, bare), small_trailer(8000, bare, parked)))
    == "trailer.axles[0]: needs a parking run on both wheels, or on neither"
}

test "a backup can act on one side" {
  left = wheel([gives(22_000), parking_brake(), run(`"backup"`, [point("0", 15_000)])])
  right = wheel([gives(22_000), parking_brake()])
  expect report_for(small_trailer(8000, left, right)).verdict == :pass
}

// It has just one axle on the sheet, which is built for 8 t and weighs that.
fn trailer_built_for(design_kg: Int) -> Text {
  each_side = wheel([run(`"main"`, [point("1", 3000)], point("4", 24_000)), parking_brake(22_000)])
  vehicle("trailer", design_kg, [axle(8000, 8000, each_side, each_side)])
}

test "a vehicle's axles have to be built to carry it" {
  expect report_for(trailer_built_for(8000)).verdict == :pass
  expect refusal(trailer_built_for(each(24_000, 8001)))
    == "trailer.design_kg: is more than its axles' design weights add up to"
}

// Its axles are built for 18,600 kg in all.
fn weak_truck(design_kg: Int) -> Text {
  front = wheel([gives(8000)])
  rear = wheel([gives(12_000), spring_brake()])
  vehicle("truck", design_kg, [axle(7000, 7100, front, front), axle(11_000, 11_500, rear, rear)])
}

test "a vehicle's axles can be built for twice its weight in all, and no more" {
  expect report_for(weak_truck(18_000)).systems[0].efficiency == 22.6
  expect report_for(weak_truck(each(18_000, 9300))).verdict == :fail
  expect refusal(weak_truck(each(6000, 9299)))
    == "truck.design_kg: is less than half of what its axles' design weights add up to"
}

test "an axle's own figure is named ahead of its vehicle's design weight" {
  expect refusal(weak_truck(18))
    == "truck.axles[0].design_kg: is more than twice its vehicle's design weight"
  expect refusal(weak_truck(each(6000, 24_000)).replace(":11000", ":23001"))
    == "truck.axles[1].weight_kg: is more than twice its axle's design weight"
}

// Its left main brake locks at 2 bar. The right one has these readings after the one at 1 bar.
fn one_lock(weight_kg: Int, later: List<Text>) -> Text {
  left = wheel([run(`"main"`, [point("1", 3000)], point("2", 5200)), parking_brake()])
  right = wheel([run(`"main"`, [point("1", 3000)] + later), parking_brake()])
  small_trailer(weight_kg, left, right)
}

const left_needs_load =
  "trailer axle 1 left\n  retest: main brake locked at 5,200 N. Load this axle\n"

fn stopped_at(force: Str) -> Text {
  "  retest: main brake gave {force} when the opposite lock stopped the test. Load this axle\n"
}

test "a light axle is retested if its test stopped at the first lock" {
  report = report_for(one_lock(each(1600, 5199), [point("2", 5200)]))
  expect report.verdict == :retest and report.systems[0].counted_newtons == 10_400
  expect report.named() == left_needs_load + "trailer axle 1 right\n" + stopped_at("5,200 N")
  expect json.encode(report)
    .contains(`"issue":{"kind":"stopped_early","system":"main","newtons":5200}`)
  expect json.encode(report)
    .contains(`"ending":"stopped","measured_newtons":5200,"counted_newtons":5200,"needs_load":true`)
}

test "a stopped wheel is forecast at the supplied grip, and its axle isn't filled" {
  readings = Sheet.read(one_lock(1600, [point("2", 5200)]))
  expect plan_text(plan.for_retest(readings, usual_limits())) == """
    Load plan:
    trailer axle 1: load to 5,200 kg (add 3,600 kg)
    trailer: add 3,600 kg in all
    trailer main: forecast pass on locks, 34,755 N of 35,316 N

    """
}

test "a wheel is still weak if its axle isn't light, or if it was taken past the opposite lock" {
  report = report_for(
    each(
      one_lock(5200, [point("2", 5200)]),
      one_lock(1600, [point("2", 5200), point("6", 5200)]),
      one_lock(1600, [point("2.01", 5200)]),
    )
  )

  expect report.verdict == :fail
  expect report.named().contains(
    "trailer axle 1 right\n  fail: main brake is weak: 5,200 N, where its share is 17,658 N\n"
  )
}

test "a stopped wheel still fails for balance, and isn't called weak" {
  report = report_for(one_lock(1600, [point("2", 3500)]))
  expect report.verdict == :fail and report.systems[0].verdict == :retest
  expect report.named()
    == "trailer axle 1 right\n"
      + "  fail: main brake is 32.7% out of balance at 2.00 bar: 3,500 N against 5,200 N\n"
      + stopped_at("3,500 N")
      + left_needs_load
}
