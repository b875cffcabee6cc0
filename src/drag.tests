import ./fixtures { even_axle, turning, usual_limits }
import ./units { Kilograms, Newtons }

fn verdict_for(drag: Newtons, weight_kg: Kilograms) -> Verdict {
  var axle = even_axle(turning([30_000]), weight_kg)
  axle.right.drag_newtons = drag
  expect judge(WheelId { vehicle: :truck, axle: 1, side: :left }, axle, usual_limits()) is none
  judge(WheelId { vehicle: :truck, axle: 1, side: :right }, axle, usual_limits())?.verdict
    else :pass
}

test "drag is judged against the axle's weight" {
  // 3% of 10 t is 2,943 N, and 4% is 3,924 N.
  expect verdict_for(2943, 10_000) == :pass
  expect verdict_for(2944, 10_000) == :advisory
  expect verdict_for(3924, 10_000) == :advisory
  expect verdict_for(3925, 10_000) == :fail
}

test "drag on a light axle is retested, unless a full test would fail it too" {
  // 4% of 2 t is 784.8 N, and 4% of 6.5 t is 2,550.6 N.
  expect verdict_for(784, 2000) == :advisory
  expect verdict_for(785, 2000) == :retest
  expect verdict_for(2550, 2000) == :retest
  expect verdict_for(2551, 2000) == :fail
  expect verdict_for(2551, 6500) == :fail
}
