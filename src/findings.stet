// What can be wrong at one wheel, and which wheels need attention first.
import json { Json }
import ./sheet { System, WheelId }
import ./units { Bar, Newtons, Percent }
import ./verdict { Verdict, worst }

pub data Finding { wheel: WheelId, verdict: Verdict, issue: Issue }

pub type Issue =
  | weak(Shortfall)  // it kept turning, and gave less than its share of a system that's short
  | little_effort(Shortfall)  // it kept turning, and gave too little for any wheel
  | slipping(Shortfall)  // it locked at too low a force, and more load won't help
  | locked_early(Limited)  // it locked, and would give more under more load
  | held_back(Limited)  // its load-sensing valve cut the pressure
  | stopped_early(Limited)  // its test ended when the wheel opposite locked
  | imbalance(Imbalance)  // it gave too little beside the wheel opposite
  | balance_unknown(OfSystem)  // its axle has no pair of readings to compare
  | drag(Drag)  // it brakes when it's released

pub Issue is Json { tag = :member("kind") }

pub data Shortfall { system: System, newtons: Int, needed_newtons: Int }
  where 0 <= newtons < needed_newtons

// The force of a wheel that was cut short or stopped, and so may give more under more load.
pub data Limited { system: System, newtons: Int }

pub data Drag { newtons: Newtons, limit_newtons: Int } where 0 <= limit_newtons < newtons
pub data OfSystem { system: System }

pub data Imbalance {
  system: System,
  bar: Bar,
  newtons: Newtons,
  other_newtons: Newtons,
  percent: Percent,
  is_estimate: Bool = false,  // the wheel wasn't read at this pressure, where the other one locked
}

// One wheel that needs attention. Its verdict is the worst of its findings'.
pub data Attention { wheel: WheelId, verdict: Verdict, findings: List<Finding> }

// Groups findings by wheel, with the worst first. Ties keep the order that they came in.
pub fn rank(findings: [Finding]) -> List<Attention> {
  claim is_ranking(result)

  // Nothing is made up or lost.
  claim every each in result, finding in each.findings { findings.has(finding) }
  claim every finding in findings { result.any(each => each.findings.has(finding)) }

  sorted = findings.sorted_by(each => (-each.verdict.severity, -each.issue.gap()))
  var by_wheel = Map<WheelId, List<Finding>>()
  for at, finding in sorted {
    invariant every wheel, own in by_wheel {
      every each in own { findings.has(each) and each.wheel == wheel }
    }

    invariant every each in sorted[..at] { by_wheel.get(each.wheel) is some(own) and own.has(each) }

    // The wheels so far are in the order of their first findings, and no later one is worse.
    invariant every _, own in by_wheel {
      own.size > 0
        and (every each in own { each.verdict.severity <= own[0].verdict.severity })
        and (every each in sorted[at..] { each.verdict.severity <= own[0].verdict.severity })
    }

    invariant every i in 0..by_wheel.size, j in 0..i {
      by_wheel.entry_list()[i].value[0].verdict.severity
        <= by_wheel.entry_list()[j].value[0].verdict.severity
    }

    by_wheel.get_or_insert(finding.wheel, []).push(finding)
  }

  by_wheel.map((wheel, own) => {
    Attention { wheel, verdict: worst(own.map(finding => finding.verdict)), findings: own }
  })
}

// Each wheel is listed once, with its own findings and the worst of their verdicts. No wheel comes
// after one with a better verdict.
pub spec fn is_ranking(attention: [Attention]) -> Bool {
  (every each in attention, finding in each.findings {
    finding.wheel == each.wheel and finding.verdict.severity <= each.verdict.severity
  })
    and (every each in attention {
      each.findings.any(finding => finding.verdict == each.verdict)
    })
    and (every i in 0..attention.size, j in 0..i {
      attention[i].wheel != attention[j].wheel
        and attention[i].verdict.severity <= attention[j].verdict.severity
    })
}

// How far the force is from what it should be, in thousandths of the larger of the two. It's 0
// where only the test is at fault, so that a wheel that may need repair comes first.
fn Issue.gap(self) -> Int {
  match self {
    :weak(short) | :little_effort(short) | :slipping(short) =>
      gap_between(short.newtons, short.needed_newtons)
    :imbalance(lag) => lag.percent.units
    :drag(drag) => gap_between(drag.limit_newtons, drag.newtons)
    :locked_early(_) | :held_back(_) | :stopped_early(_) | :balance_unknown(_) => 0
  }
}

fn gap_between(low: Int, high: Int) -> Int {
  require 0 <= low < high

  1000.mul_div(high - low, high, :up) else never
}

// The system in which this finding calls its wheel weak, if it does.
pub spec fn Finding.weak_in(self) -> System? {
  if @issue is :weak(short) | :little_effort(short) { short.system } else { none }
}
