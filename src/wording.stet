// Puts a report and its load plan into words for the mechanic.
import unicode
import ./brakes { Report }
import ./findings { Issue }
import ./forecast { Outcome }
import ./plan { AxlePlan, Plan, VehiclePlan }
import ./strength { Strength }
import ./verdict { Verdict }

pub fn report_text(report: Report) -> Text {
  var text = "Verdict: {headline(report.verdict)}\n\n"
  var rows: List<List<Text>> = [["Brake", "Strength", "Efficiency", "Counted", "Required"]]
  rows.extend(report.systems.map(system => strength_row(system)))
  text.add(unicode.format_table(rows, [:left, :left, :right, :right, :right]))

  if not report.attention.is_empty() { text.add("\nWheels that need attention, worst first:\n") }
  for each in report.attention {
    text.add("{each.wheel.vehicle.name} axle {each.wheel.axle} {each.wheel.side.name}\n")
    for finding in each.findings {
      text.add("  {finding.verdict.name}: {describe(finding.issue, finding.verdict)}\n")
    }
  }

  text
}

table headline(verdict: Verdict) -> Str {
  :pass     => "PASS"
  :advisory => "ADVISORY"
  :retest   => "RETEST WITH MORE LOAD"
  :fail     => "FAIL"
}

fn strength_row(strength: Strength) -> List<Text> {
  outcome: Text = if strength.wheels.is_empty() {
    "{strength.verdict.name} (no wheels)"
  } else if strength.passed_on_locks {
    "pass on locks"
  } else {
    strength.verdict.name
  }

  [
    "{strength.vehicle.name} {strength.system.name}",
    outcome,
    "{strength.efficiency}%",
    force(strength.counted_newtons),
    force(strength.required_newtons),
  ]
}

fn describe(issue: Issue, outcome: Verdict) -> Text {
  match issue {
    :weak(short) => "{short.system.name} brake is weak: {force(short.newtons)}, "
      + "where its share is {force(short.needed_newtons)}"
    :little_effort(short) => "{short.system.name} brake gives little or no effort: "
      + "{force(short.newtons)}, where the least is {force(short.needed_newtons)}"
    :slipping(short) => "{short.system.name} brake locked, with only {force(short.newtons)} "
      + "of {force(short.needed_newtons)}. Check the tyre and the rollers"
    :locked_early(limited) =>
      "{limited.system.name} brake locked at {force(limited.newtons)}. " + "Load this axle"
    :held_back(limited) => "load sensing held the {limited.system.name} brake to "
      + "{force(limited.newtons)}. Load this axle"
    :stopped_early(limited) => "{limited.system.name} brake gave {force(limited.newtons)} "
      + "when the opposite lock stopped the test. Load this axle"
    :imbalance(lag) if lag.is_estimate =>
      "{lag.system.name} brake is an estimated {lag.percent}% out of balance at {lag.bar} bar: "
        + "about {force(lag.newtons)} against {force(lag.other_newtons)}. "
        + "Read it at that pressure to be sure"
    :imbalance(lag) => "{lag.system.name} brake is {lag.percent}% out of balance at {lag.bar} bar: "
      + "{force(lag.newtons)} against {force(lag.other_newtons)}"
    :balance_unknown(of) => "{of.system.name} brake has no readings to show its balance. "
      + if outcome is :retest {
        "Load this axle, or use smaller steps"
      } else {
        "Use smaller steps if a wheel locked, and otherwise more pressure"
      }
    :drag(drag) => "drags with {force(drag.newtons)}, over the {force(drag.limit_newtons)} limit "
      + "for this load"
  }
}

pub fn plan_text(load: Plan) -> Text {
  if load.vehicles.is_empty() { return "Load plan: none needed\n" }
  "Load plan:\n" + load.vehicles.map(each => vehicle_text(each)).join("")
}

fn vehicle_text(planned: VehiclePlan) -> Text {
  name = planned.vehicle.name
  var text = ""
  for each in planned.axles { text.add("{name} axle {each.axle}: {load_words(each)}\n") }
  text.add("{name}: add {weight(planned.add_kg)} in all\n")
  if planned.over_kg > 0 {
    text.add("{name}: that is {weight(planned.over_kg)} over its design weight. ")
    text.add("Move load, or test one axle at a time\n")
  }

  for each in planned.forecasts {
    text.add("{name} {each.system.name}: forecast {outcome_words(each.outcome)}, ")
    text.add("{force(each.newtons)} of {force(each.required_newtons)}\n")
  }

  text
}

fn load_words(axle: AxlePlan) -> Text {
  if axle.add_kg == 0 { return "leave at {weight(axle.planned_kg)}" }
  words = "load to {weight(axle.planned_kg)} (add {weight(axle.add_kg)})"
  if axle.part_kg == 0 { return words }
  "{words}. The last {weight(axle.part_kg)} is part of a block, as a whole one would overload"
}

table outcome_words(outcome: Outcome) -> Str {
  :pass          => "pass"
  :pass_on_locks => "pass on locks"
  :advisory      => "advisory"
  :short         => "short"
}

fn weight(kg: Int) -> Text { "{kg.with_commas()} kg" }
fn force(newtons: Int) -> Text { "{newtons.with_commas()} N" }
