import ./fixtures { axle_of, even_axle, turning, usual_limits, vehicle_of }

fn main_brake(axles: List<Axle>, limits: Limits = usual_limits()) -> Strength {
  judge(:truck, vehicle_of(axles), :main, limits)
}

test "a force that's exactly on a limit is within it" {
  // 50% of 10 t is 49,050 N, and 55% is 53,955 N.
  expect main_brake([axle_of(turning([25_000]), turning([24_049]))]).verdict == :fail
  expect main_brake([axle_of(turning([25_000]), turning([24_050]))]).verdict == :advisory
  expect main_brake([axle_of(turning([27_000]), turning([26_954]))]).verdict == :advisory
  expect main_brake([axle_of(turning([27_000]), turning([26_955]))]).verdict == :pass
}

test "a trailer has its own limit" {
  vehicle = vehicle_of([even_axle(turning([23_000]))])
  expect judge(:truck, vehicle, :main, usual_limits()).verdict == :fail
  expect judge(:trailer, vehicle, :main, usual_limits()).verdict == :advisory
}

test "a wheel counts once, however many readings it has or times its system is named" {
  run = turning([5000, 10_000, 15_000], [:main, :backup, :main])
  vehicle = vehicle_of([even_axle(run), even_axle(turning([1000]))])
  expect judge(:truck, vehicle, :main, usual_limits()).counted_newtons == 32_000
  expect judge(:truck, vehicle, :backup, usual_limits()).counted_newtons == 30_000
}

test "a system gets nothing from the wheels that it doesn't act on" {
  vehicle = vehicle_of([axle_of(turning([30_000]), turning([29_000], [:main, :backup]))])
  expect judge(:truck, vehicle, :backup, usual_limits()).wheels.map(each => each.wheel)
    == [WheelId { vehicle: :truck, axle: 1, side: :right }]
  expect judge(:truck, vehicle, :parking, usual_limits()).verdict == :fail
}

test "a system that isn't fitted passes only if its limit is 0" {
  vehicle = vehicle_of([even_axle(turning([30_000]))])
  expect judge(:truck, vehicle, :backup, usual_limits()).verdict == :fail
  expect judge(:trailer, vehicle, :backup, usual_limits()).verdict == :pass
}
