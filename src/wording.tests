// No two numbers in a line are the same, so that one can't be printed in another's place.
import json
import ./drawn { BlockWeight, DrawnLimits, DrawnSheet }
import ./findings { Drag, Imbalance, Limited, OfSystem, Shortfall }
import ./fixtures { even_axle, locking, turning, usual_limits, vehicle_of }
import ./limits { Limits }
import ./sheet { Axle, Sheet, System, Wheel }
import ./units { Kilograms }

test "each kind of finding has its own words and figures" {
  system = each(System.all)
  short = Shortfall { system, newtons: 1200, needed_newtons: 24_525 }
  limited = Limited { system, newtons: 6100 }
  lag = Imbalance { system, bar: 2.5, newtons: 8000, other_newtons: 15_000, percent: 46.7 }
  brake = "{system.name} brake"

  expect describe(:weak(short), :fail) == "{brake} is weak: 1,200 N, where its share is 24,525 N"
  expect describe(:little_effort(short), :fail)
    == "{brake} gives little or no effort: 1,200 N, where the least is 24,525 N"
  expect describe(:slipping(short), :fail)
    == "{brake} locked, with only 1,200 N of 24,525 N. Check the tyre and the rollers"
  expect describe(:locked_early(limited), :retest) == "{brake} locked at 6,100 N. Load this axle"
  expect describe(:held_back(limited), :retest)
    == "load sensing held the {brake} to 6,100 N. Load this axle"
  expect describe(:stopped_early(limited), :retest)
    == "{brake} gave 6,100 N when the opposite lock stopped the test. Load this axle"
  expect describe(:imbalance(lag), :fail)
    == "{brake} is 46.7% out of balance at 2.50 bar: 8,000 N against 15,000 N"
  expect describe(:imbalance(Imbalance { ..lag, is_estimate: true }), :fail)
    == "{brake} is an estimated 46.7% out of balance at 2.50 bar: about 8,000 N against 15,000 N. "
      + "Read it at that pressure to be sure"
  expect describe(:balance_unknown(OfSystem { system }), :retest)
    == "{brake} has no readings to show its balance. Load this axle, or use smaller steps"
  expect describe(:balance_unknown(OfSystem { system }), :advisory)
    == "{brake} has no readings to show its balance. "
      + "Use smaller steps if a wheel locked, and otherwise more pressure"
  expect describe(:drag(Drag { newtons: 3300, limit_newtons: 2884 }), :fail)
    == "drags with 3,300 N, over the 2,884 N limit for this load"
}

// The truck's main brake passes on locks, and it has no others. One trailer wheel has two faults.
fn mixed_report() -> Report {
  truck = vehicle_of([even_axle(locking([5000, 20_000]))])
  left = Wheel { drag_newtons: 3000, runs: [turning([30_000], [:main, :parking])] }
  right = Wheel { drag_newtons: 0, runs: [turning([15_000]), turning([28_000], [:parking])] }
  axle = Axle { weight_kg: 10_000, design_kg: 10_000, left, right }
  brakes.judge(Sheet { truck, trailer: vehicle_of([axle]) }, usual_limits())
}

test "a report says how each system got its verdict, and lists all of a wheel's findings" {
  expect report_text(mixed_report()) == """
    Verdict: FAIL

    Brake            Strength          Efficiency   Counted  Required
    truck main       pass on locks          40.7%  40,000 N  49,050 N
    truck backup     fail (no wheels)        0.0%       0 N  24,525 N
    truck parking    fail (no wheels)        0.0%       0 N  15,696 N
    trailer main     advisory               45.8%  45,000 N  44,145 N
    trailer backup   pass (no wheels)        0.0%       0 N       0 N
    trailer parking  pass                   59.1%  58,000 N  15,696 N

    Wheels that need attention, worst first:
    trailer axle 1 right
      fail: main brake is 50.0% out of balance at 1.00 bar: 15,000 N against 30,000 N
      advisory: main brake is weak: 15,000 N, where its share is 24,525 N
    trailer axle 1 left
      advisory: drags with 3,000 N, over the 2,943 N limit for this load

    """
}

test "a report with no wheel to name has no list of them" {
  truck = vehicle_of([even_axle(turning([30_000], copy System.all))])
  expect report_text(brakes.judge(Sheet { truck }, usual_limits())) == """
    Verdict: PASS

    Brake          Strength  Efficiency   Counted  Required
    truck main     pass           61.1%  60,000 N  49,050 N
    truck backup   pass           61.1%  60,000 N  24,525 N
    truck parking  pass           61.1%  60,000 N  15,696 N

    """
}

test "other programs can rely on the names in the JSON" {
  report = mixed_report()
  wheel = `"wheel":{"vehicle":"trailer","axle":1,"side":"right"}`
  brief = Report {
    verdict: report.verdict,
    systems: [report.systems[5]],
    attention: [report.attention[0]],
  }

  expect json.encode(brief)
    == `{"verdict":"fail","systems":[{"vehicle":"trailer","system":"parking","verdict":"pass",`
      + `"efficiency":59.1,"counted_newtons":58000,"required_newtons":15696,`
      + `"advised_newtons":17658,"passed_on_locks":false,"wheels":[{`
      + wheel.replace("right", "left")
      + `,"ending":"turning","measured_newtons":30000,"counted_newtons":30000,"needs_load":false,`
      + `"axle_design_kg":10000},{`
      + wheel
      + `,"ending":"turning","measured_newtons":28000,"counted_newtons":28000,"needs_load":false,`
      + `"axle_design_kg":10000}]}],"attention":[{`
      + wheel
      + `,"verdict":"fail","findings":[{`
      + wheel
      + `,"verdict":"fail","issue":{"kind":"imbalance","system":"main","bar":1.00,"newtons":15000,`
      + `"other_newtons":30000,"percent":50.0,"is_estimate":false}},{`
      + wheel
      + `,"verdict":"advisory","issue":{"kind":"weak","system":"main","newtons":15000,`
      + `"needed_newtons":24525}}]}]}`
}

test "a full axle whose balance is unknown isn't sent for more load" {
  truck = vehicle_of([even_axle(locking([30_000], copy System.all))])
  text = report_text(brakes.judge(Sheet { truck }, usual_limits()))
  expect text.contains("no readings to show its balance") and not text.contains("Load this axle")
}

test "only an axle that could use more load is sent for it" (
  drawn: DrawnSheet,
  rules: DrawnLimits,
) {
  readings = drawn.build()
  report = brakes.judge(readings, rules.build())
  for each in report.attention {
    if not report_text(Report { ..report, attention: [each] }).contains("Load this axle") {
      continue
    }

    vehicle = readings.vehicle(each.wheel.vehicle) else panic("a named wheel is on the sheet")
    axle = vehicle.axles[each.wheel.axle - 1]
    expect axle.weight_kg < axle.design_kg
    expect axle.load_sensing or (axle.left.runs + axle.right.runs).any(run => run.lock is not none)
  }
}

// Returns the weight that follows these words in a line, or 0 if they aren't there.
fn kg_after(words: Str, line: Str) -> Int {
  rest = line.cut_text(words).1 else return 0
  rest.cut(' ').0.replace(",", "").to_int() else panic("a weight follows them")
}

test "each line of a plan asks for whole blocks, and for any part of one that it names" (
  drawn: DrawnSheet,
  rules: DrawnLimits,
  block_kg: BlockWeight,
) {
  load = plan.for_retest(drawn.build(), Limits { ..rules.build(), block_kg: Kilograms(block_kg) })
  for line in plan_text(load).lines() {
    (add_kg, part_kg) = (kg_after("(add ", line), kg_after("The last ", line))
    expect (add_kg - part_kg) % block_kg == 0 and part_kg < block_kg
    expect line.contains("part of a block") == (part_kg > 0)
  }
}
