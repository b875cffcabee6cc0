// Judges the force that a wheel gives with its brakes released.
import ./charges { Charge }
import ./findings { Drag, Finding }
import ./limits { Limits }
import ./sheet { Axle, Side, WheelId }
import ./units { most_force }
import ./verdict { Verdict }

pub spec fn is_dragging(axle: Axle, side: Side, limits: Limits) -> Bool {
  axle.wheel(side).drag_newtons * 100_000 > limits.drag.fail_above.units * axle.weight_kg * 981
}

pub spec fn due(axle: Axle, side: Side, limits: Limits) -> Charge? {
  force = axle.wheel(side).drag_newtons * 100_000
  if force <= limits.drag.advise_above.units * axle.weight_kg * 981 { return none }
  if not is_dragging(axle, side, limits) { return Charge { verdict: :advisory, fault: :drag } }
  is_defect = force > limits.drag.fail_above.units * limits.full_test_weight(axle) * 981
  Charge { verdict: if is_defect { :fail } else { :retest }, fault: :drag }
}

// The limit grows with the load. So on a light axle, drag is a real defect only if it would still
// be over the limit at the least weight for a full test.
pub fn judge(wheel: WheelId, axle: Axle, limits: Limits) -> Finding? {
  claim charges.matches(result, wheel, due(axle, wheel.side, limits))
  claim (result?.verdict is some(:retest | :fail)) == is_dragging(axle, wheel.side, limits)
  claim if result?.verdict == :retest { limits.is_light(axle) }

  newtons = axle.wheel(wheel.side).drag_newtons
  advised = most_force(limits.drag.advise_above, axle.weight_kg)
  allowed = most_force(limits.drag.fail_above, axle.weight_kg)
  if newtons <= advised { return none }

  verdict: Verdict = if newtons <= allowed {
    :advisory
  } else if newtons <= most_force(limits.drag.fail_above, limits.full_test_weight(axle)) {
    :retest
  } else {
    :fail
  }

  limit_newtons = if verdict is :advisory { advised } else { allowed }
  Finding { wheel, verdict, issue: :drag(Drag { newtons, limit_newtons }) }
}
