import ./fixtures { axle_of, even_axle, locking, turning, usual_limits, vehicle_of }
import ./limits { LockupRule }

fn plan_of(truck: Vehicle, block_kg: Kilograms = 1) -> VehiclePlan {
  for_retest(Sheet { truck }, Limits { ..usual_limits(), block_kg }).vehicles[0]
}

fn sound_axle(weight_kg: Kilograms) -> Axle {
  even_axle(turning([3000, 29_000], copy sheet.System.all), weight_kg)
}

// Its drag is over the limit at 3,000 kg, and within it once the axle isn't light.
fn dragging_axle() -> Axle {
  var axle = sound_axle(3000)
  axle.left.drag_newtons = 1500
  axle
}

// Which axles are listed, and how far the light ones are raised.

test "a light axle with no retest finding needs no plan" {
  truck = vehicle_of([sound_axle(3000)])
  expect for_retest(Sheet { truck }, usual_limits()) == Plan { vehicles: [] }
}

test "a listed axle is raised to the least weight that isn't light" {
  var axle = dragging_axle()
  axle.design_kg = 10_001  // 65% of that is 6,500.65 kg.
  planned = plan_of(vehicle_of([sound_axle(3000), axle]))
  expect planned.axles == [AxlePlan { axle: 2, planned_kg: 6501, add_kg: 3501 }]
  expect planned.add_kg == 3501 and planned.over_kg == 0
}

test "a wheel that fails still has its axle listed for a retest finding" {
  var axle = axle_of(turning([3000, 15_000]), turning([3000, 29_000]), 3000)
  axle.left.drag_newtons = 1500
  truck = vehicle_of([axle])
  expect brakes.judge(Sheet { truck }, usual_limits()).attention
    .all(each => each.verdict != :retest)
  expect plan_of(truck).axles == [AxlePlan { axle: 1, planned_kg: 6500, add_kg: 3500 }]
}

test "an overloaded axle with a retest finding is left as it was" {
  weak = even_axle(turning([3000, 20_000]), 11_000)
  planned = plan_of(vehicle_of([weak, even_axle(locking([3000, 15_000]), 2000)]))
  expect planned.axles[0] == AxlePlan { axle: 1, planned_kg: 11_000, add_kg: 0 }
}

test "a vehicle is over its design weight by what all of its axles would weigh" {
  (other_kg, over_kg) = each((13_500, 0), (13_501, 1), (18_000, 4500))
  planned = plan_of(vehicle_of([dragging_axle(), sound_axle(Kilograms(other_kg))]))
  expect planned.add_kg == 3500 and planned.over_kg == over_kg
}

test "each vehicle is planned by itself, and the truck comes first" {
  truck = vehicle_of([sound_axle(18_000), dragging_axle()])
  trailer = vehicle_of([dragging_axle(), sound_axle(3000)])
  vehicles = for_retest(Sheet { truck, trailer }, usual_limits()).vehicles
  expect vehicles.map(each => (each.vehicle, each.axles.map(axle => axle.axle), each.over_kg))
    == [(:truck, [2], 4500), (:trailer, [1], 0)]
}

// Topping up.

test "only a system whose strength is a retest has a forecast" {
  expect plan_of(vehicle_of([dragging_axle()])).forecasts == []

  // The parking brake passes, and the backup brake fails for having no wheels.
  truck = vehicle_of([even_axle(locking([3000, 9000], [:main, :parking]), 3000)])
  expect plan_of(truck).forecasts == [
    Forecast { system: :main, outcome: :pass_on_locks, newtons: 39_000, required_newtons: 49_050 },
  ]
}

test "each system's axles stop when its own forecast passes" {
  // The main brake needs 107,910 N, and the parking brake, on the rear alone, needs 35,316 N.
  front = even_axle(locking([3000, 12_000]), 3000)
  var parked = front.left
  parked.runs.push(locking([6000], [:parking]))
  rear = Axle { ..front, left: parked, right: parked }
  rules = Limits { ..usual_limits(), lockup: LockupRule {} }
  planned = for_retest(Sheet { truck: vehicle_of([front, rear]) }, rules).vehicles[0]
  expect planned.axles.map(axle => axle.planned_kg) == [6745, 8829]
  expect planned.forecasts.map(each => (each.system, each.outcome, each.newtons))
    == [(:main, :pass, 124_592), (:parking, :pass, 35_316)]
}

test "an axle that isn't light gets no load for a system that couldn't pass" {
  truck =
    vehicle_of([even_axle(locking([3000, 9000]), 3000), even_axle(locking([3000, 9000]), 7000)])
  rules = Limits { ..usual_limits(), lockup: LockupRule {} }
  expect for_retest(Sheet { truck }, rules).vehicles[0].axles
    == [AxlePlan { axle: 1, planned_kg: 6500, add_kg: 3500 }]
}

test "an axle that a valve held back takes its turn with the others, and goes on when they stop" {
  // The parking brake, on the rear alone, passes at 8,829 kg if the truck is built for 20 t.
  front = Axle { ..even_axle(turning([3000, 9000]), 3000), load_sensing: true }
  wheel = sheet.Wheel {
    drag_newtons: 0,
    runs: [turning([3000, 24_000]), locking([6000], [:parking])],
  }

  rear = Axle { weight_kg: 3000, design_kg: 10_000, left: wheel, right: wheel }
  rules = Limits { ..usual_limits(), lockup: LockupRule {} }
  (design_kg, weights): (Kilograms, List<Kilograms>) =
    each((20_000, [10_000, 8829]), (14_000, [7500, 6500]))
  truck = Vehicle { design_kg, axles: [front, rear] }
  expect for_retest(Sheet { truck }, rules).vehicles[0].axles.map(axle => axle.planned_kg)
    == weights
}

test "a valve gets its axle no more load if its brakes were strong enough anyway" {
  planned = plan_of(vehicle_of([Axle { ..dragging_axle(), load_sensing: true }]))
  expect planned.axles[0].planned_kg == 6500
}

// Rounding up to whole blocks.

test "a gain isn't rounded up past its axle's design weight" {
  (block_kg, planned_kg) = each((7000, 10_000), (7001, 6500), (4_294_967_295, 6500))
  planned = plan_of(vehicle_of([dragging_axle(), sound_axle(3000)]), Kilograms(block_kg))
  expect planned.axles[0].planned_kg == planned_kg
}

test "rounding doesn't put a vehicle over its design weight, or further over" {
  (other_kg, add_kg, over_kg) = each((13_000, 4000, 0), (13_001, 3500, 0), (14_000, 3500, 500))
  planned = plan_of(vehicle_of([dragging_axle(), sound_axle(Kilograms(other_kg))]), 1000)
  expect planned.add_kg == add_kg and planned.over_kg == over_kg
}

test "spare weight goes from the front, to each axle whose last block fits" {
  // At 6,500 kg, these are 500 kg, 500 kg and 200 kg short of whole blocks, with 900 kg to spare.
  axles: List<Axle> = [
    dragging_axle(),
    dragging_axle(),
    Axle { ..dragging_axle(), weight_kg: 3700 },
  ]
  planned = plan_of(Vehicle { design_kg: 20_400, axles }, 1000)
  expect planned.axles.map(axle => axle.add_kg) == [4000, 3500, 3000]
}

test "a stopped wheel is forecast at its rounded weight" {
  // At 7,000 kg, the left wheel gives 21,000 N, and the supplied grip gives the right 24,035 N.
  axle = axle_of(locking([3000, 9000]), turning([3000, 9000]), 3000)
  planned = plan_of(vehicle_of([axle]), 1000)
  expect planned.axles[0].planned_kg == 7000 and planned.forecasts[0].newtons == 45_035
}

test "a plan that was written without part_kg can still be read" {
  saved = `{"vehicles":[{"vehicle":"truck","axles":[{"axle":1,"planned_kg":6500,"add_kg":3500}],`
    + `"add_kg":3500,"over_kg":0,"forecasts":[]}]}`
  expect json.decode<Plan>(saved).vehicles == [plan_of(vehicle_of([dragging_axle()]))]
}
