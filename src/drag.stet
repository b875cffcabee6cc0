// Judges the force that a wheel gives with its brakes released.
import ./findings { Drag, Finding }
import ./limits { Limits }
import ./sheet { Axle, WheelId }
import ./units { most_force }
import ./verdict { Verdict }

// The limit grows with the load. So on a light axle, drag is a real defect only if it would still
// be over the limit at the least weight for a full test.
pub fn judge(wheel: WheelId, axle: Axle, limits: Limits) -> Finding? {
  newtons = axle.wheel(wheel.side).drag_newtons
  advised = most_force(limits.drag.advise_above, axle.weight_kg)
  allowed = most_force(limits.drag.fail_above, axle.weight_kg)
  if newtons <= advised { return none }

  verdict: Verdict = if newtons <= allowed {
    :advisory
  } else if newtons <= most_force(limits.drag.fail_above, limits.full_test_weight(axle)) {
    :retest
  } else {
    :fail
  }

  limit_newtons = if verdict is :advisory { advised } else { allowed }
  Finding { wheel, verdict, issue: :drag(Drag { newtons, limit_newtons }) }
}
