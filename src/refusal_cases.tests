// Whole sheets from the workshop that are refused, and the nearest ones that aren't.
import ./workshop {
  TypedRun, TypedSheet, axle, front, gives, locks, parking_brake, point, rear, spring_brake,
  trailer, trailer_axle, truck,
}

// A sheet that's incomplete.

test "a parking run can't be left out on one side" {
  parked = axle(8000, 8000, [gives(22_000), parking_brake(15_000)])
  dead = parked.with_right([gives(22_000), parking_brake(0)])
  expect trailer(8000, [dead]).report().verdict == :fail

  bare = axle(8000, 8000, [gives(22_000)])
  one_sided = each(parked.with_right(bare.right.runs), bare.with_right(parked.right.runs))
  expect trailer(8000, [one_sided]).refusal()
    == "trailer.axles[0]: needs a parking run on both wheels, or on neither"
}

test "a backup can act on one side" {
  var diagonal = trailer_axle(8000, gives(22_000))
  diagonal.left.runs.push(TypedRun { systems: [:backup], readings: [point(0, 15_000)] })
  expect trailer(8000, [diagonal]).report().verdict == :pass
}

// An axle's figures.

// It has one axle, which is built for 10 t.
fn small_truck(design_kg: Int, weight_kg: Int) -> TypedSheet {
  truck([axle(weight_kg, 10_000, [gives(30_000), spring_brake()])], design_kg)
}

test "an axle can be built for twice its vehicle's weight, and no more" {
  expect small_truck(5000, 20_000).report().verdict == :pass
  expect small_truck(each(4999, 18), 20_000).refusal()
    == "truck.axles[0].design_kg: is more than twice its vehicle's design weight"
}

test "an axle can weigh twice what it's built for, and no more" {
  expect small_truck(5000, 20_000).report().verdict == :pass
  expect small_truck(5000, 20_001).refusal()
    == "truck.axles[0].weight_kg: is more than twice its axle's design weight"
}

test "a reading, a lock or a drag can be its whole axle's weight, and no more" {
  on_limit = axle(10_000, 10_000, [gives(98_100), spring_brake()])
  expect truck([on_limit], 10_000).report().verdict == :pass

  (past_limit, place) = each(
    (axle(10_000, 10_000, [gives(98_101), spring_brake()]), "runs[0].readings[1].newtons"),
    (axle(10_000, 10_000, [locks(98_101, bar: 6), spring_brake()]), "runs[0].lock.newtons"),
    (on_limit.with_drag(98_101), "drag_newtons"),
  )

  expect truck([past_limit], 10_000).refusal()
    == "truck.axles[0].left.{place}: is more than its whole axle's tested weight"
}

// A vehicle's design weight.

test "a vehicle's axles have to be built to carry it" {
  only = axle(8000, 8000, [locks(24_000), parking_brake(22_000)])
  expect trailer(8000, [only]).report().verdict == :pass
  expect trailer(each(24_000, 8001), [only]).refusal()
    == "trailer.design_kg: is more than its axles' design weights add up to"
}

// Its axles are built for 18,600 kg in all.
fn weak_truck(design_kg: Int, rear_kg: Int = 11_000) -> TypedSheet {
  truck([front(7000, gives(8000)), rear(rear_kg, gives(12_000))], design_kg)
}

test "a vehicle's axles can be built for twice its weight in all, and no more" {
  expect weak_truck(18_000).report().systems[0].efficiency == 22.6
  expect weak_truck(each(18_000, 9300)).report().verdict == :fail
  expect weak_truck(each(6000, 9299)).refusal()
    == "truck.design_kg: is less than half of what its axles' design weights add up to"
}

// Which of several mistakes is named.

test "an axle's own figure is named ahead of its vehicle's design weight" {
  expect weak_truck(18).refusal()
    == "truck.axles[0].design_kg: is more than twice its vehicle's design weight"
  expect weak_truck(each(6000, 24_000), rear_kg: 23_001).refusal()
    == "truck.axles[1].weight_kg: is more than twice its axle's design weight"
}

test "a missing run is named ahead of a figure, and a truck's figure ahead of a trailer's" {
  mistyped = trailer_axle(80_000, gives(22_000))
  expect trailer(8000, [mistyped]).refusal()
    == "trailer.axles[0].weight_kg: is more than twice its axle's design weight"
  expect trailer(8000, [mistyped.with_right([gives(22_000)])]).refusal()
    == "trailer.axles[0]: needs a parking run on both wheels, or on neither"

  ahead = truck([front(7000, gives(20_000)), rear(11_000, gives(30_000))], 18_601)
  expect TypedSheet { ..trailer(8000, [mistyped]), truck: ahead.truck }.refusal()
    == "truck.design_kg: is more than its axles' design weights add up to"
}
