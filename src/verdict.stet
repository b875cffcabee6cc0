// A fail outranks a retest, since more load won't mend a real defect.
pub table Verdict | severity: Int {
  pass            | 0
  advisory        | 1
  retest          | 2
  fail            | 3
}

claim Verdict.pass.severity
  < Verdict.advisory.severity
  < Verdict.retest.severity
  < Verdict.fail.severity

pub fn worst(verdicts: [Verdict]) -> Verdict {
  claim every verdict in verdicts { verdict.severity <= result.severity }
  claim result == :pass or verdicts.has(result)

  verdicts.max_by(verdict => verdict.severity) else :pass
}
