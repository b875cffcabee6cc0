// Whole sheets from the workshop, and the words of their load plans.
import json
import ./brakes
import ./fixtures { example_json, usual_limits }
import ./limits { Limits, LockupRule }
import ./plan
import ./units { Bar, Kilograms }
import ./verdict { Verdict }
import ./wording { plan_text, report_text }
import ./workshop {
  TypedAxle, TypedRun, TypedSheet, axle, front, gives, locks, one_lock, parking_brake, point, rear,
  trailer, trailer_axle, truck,
}

fn no_lockup_rule() -> Limits { Limits { ..usual_limits(), lockup: LockupRule {} } }

fn with_blocks(rules: Limits, block_kg: Kilograms) -> Limits { Limits { ..rules, block_kg } }

fn expect_plan(typed: TypedSheet, rules: Limits, lines: [Str], outcome: Verdict = :retest) {
  readings = typed.read()
  expect plan_text(plan.for_retest(readings, rules)) == "Load plan:\n" + lines.join("\n") + "\n"
  expect brakes.judge(readings, rules).verdict == outcome
}

fn example() -> TypedSheet { json.decode_strict<TypedSheet>(example_json) }

// A trailer whose axles have these weights, and lock with these forces.
fn locked_trailer(design_kg: Int, axles: [(Int, Int)]) -> TypedSheet {
  trailer(design_kg, axles.map(((weight_kg, newtons)) => trailer_axle(weight_kg, locks(newtons))))
}

fn empty_trailer(newtons: Int) -> TypedSheet {
  locked_trailer(24_000, List.filled(3, (1600, newtons)))
}

// Which axles are listed, and how far the light ones are raised.

test "a light truck that passes needs no plan" {
  readings = truck([front(3000, gives(20_000)), rear(11_500, gives(30_000))]).read()
  expect plan_text(plan.for_retest(readings, usual_limits())) == "Load plan: none needed\n"
  expect brakes.judge(readings, usual_limits()).verdict == :pass
}

test "the example's trailer is loaded until it isn't light, and its truck gets no lines" {
  expect_plan(example(), usual_limits(), [
    "trailer axle 1: load to 6,500 kg (add 3,400 kg)",
    "trailer: add 3,400 kg in all",
    "trailer main: forecast pass on locks, 43,195 N of 44,145 N",
  ])
}

test "a dragging wheel's light axle is loaded, even if the sheet fails" {
  (newtons, outcome) = each((20_000, Verdict.retest), (10_000, Verdict.fail))
  typed = truck([front(3000, gives(newtons)).with_drag(1500), rear(11_500, gives(30_000))])
  lines = ["truck axle 1: load to 4,615 kg (add 1,615 kg)", "truck: add 1,615 kg in all"]
  expect_plan(typed, usual_limits(), lines, outcome)
}

test "a plan says how far a light axle's load puts the truck over its design weight" {
  expect_plan(
    truck([front(3000, gives(20_000)).with_drag(1500), rear(14_000, gives(30_000))]),
    usual_limits(),
    [
      "truck axle 1: load to 4,615 kg (add 1,615 kg)",
      "truck: add 1,615 kg in all",
      "truck: that is 615 kg over its design weight. Move load, or test one axle at a time",
    ],
  )
}

test "each vehicle has its own lines, with a forecast for each system in the table's order" {
  all_locked = axle(2000, 8000, [TypedRun { ..locks(6000), systems: [:parking, :main] }])
  typed = TypedSheet {
    ..truck([front(3000, gives(20_000)).with_drag(1500), rear(11_500, gives(30_000))]),
    trailer: trailer(8000, [all_locked]).trailer,
  }

  expect_plan(typed, usual_limits(), [
    "truck axle 1: load to 4,615 kg (add 1,615 kg)",
    "truck: add 1,615 kg in all",
    "trailer axle 1: load to 5,200 kg (add 3,200 kg)",
    "trailer: add 3,200 kg in all",
    "trailer main: forecast pass on locks, 31,200 N of 35,316 N",
    "trailer parking: forecast pass, 31,200 N of 12,557 N",
  ])
}

test "an axle is left as it is if raising the light one is enough" {
  expect_plan(locked_trailer(16_000, [(2000, 6500), (7500, 24_000)]), no_lockup_rule(), [
    "trailer axle 1: load to 5,200 kg (add 3,200 kg)",
    "trailer axle 2: leave at 7,500 kg",
    "trailer: add 3,200 kg in all",
    "trailer main: forecast pass, 81,800 N of 70,632 N",
  ])
}

test "a stopped wheel is forecast at the supplied grip, and its axle isn't filled" {
  stopped = one_lock(1600, [point(2, 5200)])
  expect_plan(trailer(8000, [stopped]), usual_limits(), [
    "trailer axle 1: load to 5,200 kg (add 3,600 kg)",
    "trailer: add 3,600 kg in all",
    "trailer main: forecast pass on locks, 34,755 N of 35,316 N",
  ])
}

test "a parking brake that a lock stopped is forecast to gain, unless that lock was at 0 bar" {
  (bar, finding, force) = each(
    (Bar(2), "gave 5,200 N when the opposite lock stopped the test. Load this axle", "26,869 N"),
    (Bar(0), "is weak: 5,200 N, where its share is 6,279 N", "14,214 N"),
  )

  left = TypedRun { systems: [:parking], lock: point(bar, 5200) }
  right = TypedRun { systems: [:parking], readings: [point(bar, 5200)] }
  typed =
    trailer(8000, [axle(3000, 8000, [gives(22_000), left]).with_right([gives(22_000), right])])
  expect report_text(typed.report())
    .contains("trailer axle 1 right\n  retest: parking brake {finding}\n")
  expect_plan(typed, usual_limits(), [
    "trailer axle 1: load to 5,200 kg (add 2,200 kg)",
    "trailer: add 2,200 kg in all",
    "trailer parking: forecast pass, {force} of 12,557 N",
  ])
}

// Topping up for a forecast.

test "an empty trailer is loaded evenly, and needs less if it can pass on locks" {
  empty = empty_trailer(5200)
  expect_plan(empty, no_lockup_rule(), [
    "trailer axle 1: load to 6,037 kg (add 4,437 kg)",
    "trailer axle 2: load to 6,037 kg (add 4,437 kg)",
    "trailer axle 3: load to 6,037 kg (add 4,437 kg)",
    "trailer: add 13,311 kg in all",
    "trailer main: forecast pass, 117,726 N of 105,948 N",
  ])

  expect_plan(empty, usual_limits(), [
    "trailer axle 1: load to 5,200 kg (add 3,600 kg)",
    "trailer axle 2: load to 5,200 kg (add 3,600 kg)",
    "trailer axle 3: load to 5,200 kg (add 3,600 kg)",
    "trailer: add 10,800 kg in all",
    "trailer main: forecast pass on locks, 101,400 N of 105,948 N",
  ])
}

test "topping up stops at the vehicle's design weight, and the front gets the odd kilogram" {
  expect_plan(locked_trailer(15_001, [(7000, 15_000), (7000, 15_000)]), no_lockup_rule(), [
    "trailer axle 1: load to 7,501 kg (add 501 kg)",
    "trailer axle 2: load to 7,500 kg (add 500 kg)",
    "trailer: add 1,001 kg in all",
    "trailer main: forecast short, 64,292 N of 66,222 N",
  ])
}

test "a full truck may only reach an advisory" {
  expect_plan(truck([front(7000, gives(22_145)), rear(10_000, locks(20_000))]), usual_limits(), [
    "truck axle 2: load to 11,000 kg (add 1,000 kg)",
    "truck: add 1,000 kg in all",
    "truck main: forecast advisory, 88,290 N of 88,290 N",
  ])
}

test "billions of kilograms aren't counted out" {
  huge = axle(1_000_000_000, 4_000_000_000, [locks(3_000_000_000), parking_brake(4_000_000_000)])
  expect_plan(trailer(4_000_000_000, [huge]), no_lockup_rule(), [
    "trailer axle 1: load to 3,270,000,000 kg (add 2,270,000,000 kg)",
    "trailer: add 2,270,000,000 kg in all",
    "trailer main: forecast pass, 19,620,000,000 N of 17,658,000,000 N",
  ])
}

// Topping up for a valve.

fn trailer_with_valve(weight_kg: Int, newtons: Int) -> TypedSheet {
  trailer(8000, [trailer_axle(weight_kg, gives(newtons)).with_valve()])
}

test "an axle that a valve held back is loaded to its design weight, where sound brakes pass" {
  expect trailer_with_valve(5200, 14_300).report().verdict == :fail
  expect trailer_with_valve(8000, 22_000).report().verdict == :pass
  expect_plan(trailer_with_valve(2000, 5500), usual_limits(), [
    "trailer axle 1: load to 8,000 kg (add 6,000 kg)",
    "trailer: add 6,000 kg in all",
    "trailer main: forecast pass, 54,936 N of 35,316 N",
  ])
}

test "an axle that a valve held back stops at its vehicle's design weight" {
  sensing = rear(3000, gives(9000)).with_valve()
  expect_plan(truck([front(7000, gives(20_000)), sensing]), usual_limits(), [
    "truck axle 2: load to 11,000 kg (add 8,000 kg)",
    "truck: add 8,000 kg in all",
    "truck main: forecast pass, 115,538 N of 88,290 N",
  ])
}

test "an axle that a valve held back is loaded as far, even if its system fails" {
  sensing = rear(3000, gives(9000)).with_valve()
  lines = ["truck axle 2: load to 11,000 kg (add 8,000 kg)", "truck: add 8,000 kg in all"]
  expect_plan(truck([front(7000, gives(4000)), sensing]), usual_limits(), lines, :fail)
}

test "two axles that valves held back share what their vehicle lacks" {
  axles: List<TypedAxle> = [
    trailer_axle(2000, gives(5500)).with_valve(),
    trailer_axle(3000, gives(8250)).with_valve(),
  ]
  expect_plan(trailer(15_001, axles), usual_limits(), [
    "trailer axle 1: load to 7,501 kg (add 5,501 kg)",
    "trailer axle 2: load to 7,500 kg (add 4,500 kg)",
    "trailer: add 10,001 kg in all",
    "trailer main: forecast pass, 103,014 N of 66,222 N",
  ])
}

test "an axle that a valve held back is filled, and one that a lock stopped beside it isn't" {
  sensing = trailer_axle(2000, gives(5500)).with_valve()
  expect_plan(trailer(16_000, [sensing, one_lock(1600, [point(2, 5200)])]), usual_limits(), [
    "trailer axle 1: load to 8,000 kg (add 6,000 kg)",
    "trailer axle 2: load to 5,200 kg (add 3,600 kg)",
    "trailer: add 9,600 kg in all",
    "trailer main: forecast pass, 89,691 N of 70,632 N",
  ])
}

// The truck's rear is light, and has a valve, these runs and a parking brake that isn't its backup.
fn truck_with_valve(runs: List<TypedRun>) -> TypedSheet {
  sensing = axle(3000, 11_500, runs + [parking_brake(26_000)]).with_valve()
  truck([front(7000, gives(20_000)), sensing])
}

test "a valve holds back a backup that shares the main brake's run" {
  typed = truck_with_valve([TypedRun { ..gives(9000), systems: [:main, :backup] }])
  expect_plan(typed, usual_limits(), [
    "truck axle 2: load to 11,000 kg (add 8,000 kg)",
    "truck: add 8,000 kg in all",
    "truck main: forecast pass, 115,538 N of 88,290 N",
    "truck backup: forecast pass, 75,538 N of 44,145 N",
  ])
}

test "a backup with its own run fails behind a valve, and has no forecast" {
  typed = truck_with_valve([gives(9000), TypedRun { ..gives(9000), systems: [:backup] }])
  expect report_text(typed.report()).contains(
    "truck axle 2 {each("left", "right")}\n"
      + "  fail: backup brake is weak: 9,000 N, where its share is 22,073 N\n"
      + "  retest: load sensing held the main brake to 9,000 N. Load this axle\n"
  )

  lines = [
    "truck axle 2: load to 11,000 kg (add 8,000 kg)",
    "truck: add 8,000 kg in all",
    "truck main: forecast pass, 115,538 N of 88,290 N",
  ]

  expect_plan(typed, usual_limits(), lines, :fail)
}

// Rounding up to whole blocks.

test "the example's trailer is loaded in whole blocks" {
  expect_plan(example(), with_blocks(usual_limits(), 500), [
    "trailer axle 1: load to 6,600 kg (add 3,500 kg)",
    "trailer: add 3,500 kg in all",
    "trailer main: forecast pass on locks, 43,859 N of 44,145 N",
  ])
}

test "a gain that's already whole blocks stays as it is" {
  expect plan.for_retest(example().read(), with_blocks(usual_limits(), Kilograms(each(1, 200))))
    == plan.for_retest(example().read(), usual_limits())
}

test "each axle's gain is rounded up, and the total and the forecast follow" {
  empty = empty_trailer(5200)
  expect_plan(empty, with_blocks(no_lockup_rule(), 1000), [
    "trailer axle 1: load to 6,600 kg (add 5,000 kg)",
    "trailer axle 2: load to 6,600 kg (add 5,000 kg)",
    "trailer axle 3: load to 6,600 kg (add 5,000 kg)",
    "trailer: add 15,000 kg in all",
    "trailer main: forecast pass, 128,700 N of 105,948 N",
  ])

  expect_plan(empty, with_blocks(usual_limits(), 500), [
    "trailer axle 1: load to 5,600 kg (add 4,000 kg)",
    "trailer axle 2: load to 5,600 kg (add 4,000 kg)",
    "trailer axle 3: load to 5,600 kg (add 4,000 kg)",
    "trailer: add 12,000 kg in all",
    "trailer main: forecast pass on locks, 109,200 N of 105,948 N",
  ])

  expect_plan(empty, with_blocks(usual_limits(), 1500), [
    "trailer axle 1: load to 6,100 kg (add 4,500 kg)",
    "trailer axle 2: load to 6,100 kg (add 4,500 kg)",
    "trailer axle 3: load to 6,100 kg (add 4,500 kg)",
    "trailer: add 13,500 kg in all",
    "trailer main: forecast pass, 118,950 N of 105,948 N",
  ])
}

test "an axle that gains nothing gets no block" {
  typed = locked_trailer(16_000, [(2000, 6500), (7500, 24_000)])
  expect_plan(typed, with_blocks(no_lockup_rule(), 1000), [
    "trailer axle 1: load to 6,000 kg (add 4,000 kg)",
    "trailer axle 2: leave at 7,500 kg",
    "trailer: add 4,000 kg in all",
    "trailer main: forecast pass, 87,000 N of 70,632 N",
  ])
}

test "an axle with load sensing is planned as far in blocks" {
  sensing = rear(3000, gives(9000)).with_valve()
  typed = truck([front(7000, gives(20_000)), sensing])
  rules = with_blocks(usual_limits(), 250)
  expect_plan(typed, rules, [
    "truck axle 2: load to 11,000 kg (add 8,000 kg)",
    "truck: add 8,000 kg in all",
    "truck main: forecast pass, 115,538 N of 88,290 N",
  ])

  expect json.encode(plan.for_retest(typed.read(), rules))
    == `{"vehicles":[{"vehicle":"truck",`
      + `"axles":[{"axle":2,"planned_kg":11000,"add_kg":8000,"part_kg":0}],"add_kg":8000,"over_kg":0,`
      + `"forecasts":[{"system":"main","outcome":"pass","newtons":115538,"required_newtons":88290}]}]}`
}

test "a sheet that fails is planned in blocks too, and one that passes still needs no plan" {
  rules = with_blocks(usual_limits(), 500)
  failing = truck([front(3000, gives(10_000)).with_drag(1500), rear(11_500, gives(30_000))])
  lines = ["truck axle 1: load to 5,000 kg (add 2,000 kg)", "truck: add 2,000 kg in all"]
  expect_plan(failing, rules, lines, :fail)

  passing = truck([front(3000, gives(20_000)), rear(11_500, gives(30_000))]).read()
  expect plan_text(plan.for_retest(passing, rules)) == "Load plan: none needed\n"
  expect brakes.judge(passing, rules).verdict == :pass
}

test "a gain that isn't whole blocks says so, and says nothing of blocks if there are none" {
  empty = empty_trailer(4000)
  (rules, part_kg, ending) = each(
    (
      with_blocks(no_lockup_rule(), 1000),
      248,
      ". The last 248 kg is part of a block, as a whole one would overload",
    ),
    (no_lockup_rule(), 0, ""),
  )

  expect_plan(empty, rules, [
    "trailer axle 1: load to 7,848 kg (add 6,248 kg){ending}",
    "trailer axle 2: load to 7,848 kg (add 6,248 kg){ending}",
    "trailer axle 3: load to 7,848 kg (add 6,248 kg){ending}",
    "trailer: add 18,744 kg in all",
    "trailer main: forecast pass, 117,720 N of 105,948 N",
  ])

  expect json.encode(plan.for_retest(empty.read(), rules))
      .count(`"add_kg":6248,"part_kg":` + "{part_kg}}")
    == 3
}

test "a whole gain can be part of a block, if the vehicle is already full" {
  expect_plan(locked_trailer(5000, [(5000, 10_000)]), with_blocks(usual_limits(), 1000), [
    "trailer axle 1: load to 5,200 kg (add 200 kg). "
      + "The last 200 kg is part of a block, as a whole one would overload",
    "trailer: add 200 kg in all",
    "trailer: that is 200 kg over its design weight. Move load, or test one axle at a time",
    "trailer main: forecast pass on locks, 20,800 N of 22,073 N",
  ])
}
