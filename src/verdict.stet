// The four verdicts, from the best to the worst. A fail outranks a retest, since more load won't
// mend a real defect.
pub type Verdict = pass | advisory | retest | fail
