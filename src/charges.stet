// The terms in which claims say which wheels are named, and for what.
import ./findings { Attention, Finding }
import ./sheet { System, WheelId }
import ./verdict { Verdict }

// A finding without its wheel and its figures.
pub spec data Charge { verdict: Verdict, fault: Fault }

pub spec type Fault =
  | weak(System)
  | little_effort(System)
  | slipping(System)
  | locked_early(System)
  | held_back(System)
  | stopped_early(System)
  | imbalance(System)
  | balance_unknown(System)
  | drag

pub spec fn charge_of(finding: Finding) -> Charge {
  fault: Fault = match finding.issue {
    :weak(short) => :weak(short.system)
    :little_effort(short) => :little_effort(short.system)
    :slipping(short) => :slipping(short.system)
    :locked_early(limited) => :locked_early(limited.system)
    :held_back(limited) => :held_back(limited.system)
    :stopped_early(limited) => :stopped_early(limited.system)
    :imbalance(lag) => :imbalance(lag.system)
    :balance_unknown(of) => :balance_unknown(of.system)
    :drag(_) => :drag
  }

  Charge { verdict: finding.verdict, fault }
}

// There's a finding just when a charge is due, and it puts that charge to this wheel.
pub spec fn matches(found: Finding?, wheel: WheelId, due: Charge?) -> Bool {
  if found is some(finding) {
    finding.wheel == wheel and due == charge_of(finding)
  } else {
    due is none
  }
}

pub spec fn has_charge(found: [Finding], wheel: WheelId, charge: Charge) -> Bool {
  found.any(finding => finding.wheel == wheel and charge_of(finding) == charge)
}

pub spec fn names(attention: [Attention], wheel: WheelId, charge: Charge) -> Bool {
  attention.any(each => each.wheel == wheel and has_charge(each.findings, wheel, charge))
}
