fn total(weights: [Kilograms]) -> Int { weights.sum(kg => Int(kg)) }

fn add(kg: Int, rooms: [Room]) -> List<Kilograms> {
  goal = rooms.sum(room => Int(room.from_kg)) + kg
  until(rooms, weights => total(weights) >= goal)
}

fn add_one_by_one(kg: Int, rooms: [Room]) -> List<Kilograms> {
  var weights = rooms.map(room => room.from_kg)
  for _ in 0..kg {
    var lowest: Int? = none
    for at, room in rooms {
      if weights[at] == room.to_kg { continue }
      if lowest is some(other)
          and i128(weights[other]) * room.design_kg <= i128(weights[at]) * rooms[other].design_kg {
        continue
      }

      lowest = at
    }

    at = lowest else break
    weights[at] += 1
  }

  weights
}

fn up_to_design(from_kg: Kilograms, design_kg: Kilograms) -> Room {
  Room { from_kg, to_kg: design_kg, design_kg }
}

test "the lowest share is loaded first, and the frontmost on a tie" {
  rooms = [up_to_design(50, 100), up_to_design(98, 200), up_to_design(50, 100)]
  expect add(0, rooms) == [50, 98, 50]
  expect add(2, rooms) == [50, 100, 50]
  expect add(3, rooms) == [51, 100, 50]
  expect add(5, rooms) == [51, 101, 51]
  expect add(1000, rooms) == [100, 200, 100]
}

test "shares that differ by the least that they can aren't taken for a tie" {
  // The rear is lower by one part in almost 2^64.
  rooms = [up_to_design(4_294_967_294, 4_294_967_295), up_to_design(4_294_967_293, 4_294_967_294)]
  expect add(1, rooms) == [4_294_967_294, 4_294_967_294]
}

type Few = Int where 0 <= it <= 12
data DrawnRoom { from: Few, gain: Few, unused: Few }
type DrawnRooms = List<DrawnRoom> where 1 <= it.size <= 5

test "it's the same as a kilogram at a time, for small weights and the largest" (
  drawn: DrawnRooms,
) {
  least_kg = each(1, 4_294_967_295 - 36)
  rooms = drawn.map(room => Room {
    from_kg: Kilograms(least_kg + room.from),
    to_kg: Kilograms(least_kg + room.from + room.gain),
    design_kg: Kilograms(least_kg + room.from + room.gain + room.unused),
  })

  for kg in 0..=drawn.sum(room => Int(room.gain)) + 1 {
    expect add(kg, rooms) == add_one_by_one(kg, rooms)
  }
}
