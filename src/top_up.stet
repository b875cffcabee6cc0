// Shares out load as if a kilogram at a time. Each goes to the axle that's at the lowest share of
// its design weight, or the frontmost on a tie.
//
// There can be billions of those, so they aren't counted out. The share rises in rounds, and in
// each round every axle has a turn, from the front, to take a kilogram if it's under that share.
// The weights after any number of turns can be worked out directly, and so they can be searched.
import ./units { Kilograms }

// The load that one axle may take. One that's to get none has `to_kg` equal to `from_kg`.
pub data Room { from_kg: Kilograms, to_kg: Kilograms, design_kg: Kilograms }
  where from_kg == to_kg or from_kg < to_kg <= design_kg

// Design weights are under 2^32, so two shares that differ at all do so by more than one round.
// That leaves only true ties to be settled by the order of the turns.
const all_rounds: i128 = 1 << 64

// Returns the first weights that are enough, or the most that there's room for. More load must
// never stop them being enough.
pub fn until(rooms: [Room], is_enough: fn([Kilograms]) -> Bool) -> List<Kilograms> {
  require rooms.size > 0
  claim are_within(result, rooms)
  claim is_enough(result) or are_full(result, rooms)

  weights_after(turns_until(rooms, is_enough), rooms)
}

// Returns the weights once they add up to `goal_kg`, or the most that there's room for.
pub fn to_total(rooms: [Room], goal_kg: Kilograms) -> List<Kilograms> {
  require rooms.size > 0
  claim are_within(result, rooms)

  // It stops short of the goal only for lack of room, and is past it only if it started there.
  claim total_weight(result) >= goal_kg or are_full(result, rooms)
  claim total_weight(result) <= goal_kg or every at, room in rooms { result[at] == room.from_kg }

  turns = turns_until(rooms, weights => weights.sum(kg => i128(kg)) >= goal_kg)
  prove if turns > 0 { total_weight(weights_after(turns, rooms)) <= goal_kg } by {
    turn_adds_one(weights_after(turns - 1, rooms), weights_after(turns, rooms), turns - 1, rooms)
  }

  weights_after(turns, rooms)
}

fn turns_until(rooms: [Room], is_enough: fn([Kilograms]) -> Bool) -> i128 {
  require rooms.size > 0
  claim 0 <= result <= all_rounds * rooms.size
  claim result == 0 or not is_enough(weights_after(result - 1, rooms))
  claim result == all_rounds * rooms.size or is_enough(weights_after(result, rooms))

  var low: i128 = 0, high = all_rounds * rooms.size
  while low < high {
    invariant 0 <= low <= high <= all_rounds * rooms.size
    invariant low == 0 or not is_enough(weights_after(low - 1, rooms))
    invariant high == all_rounds * rooms.size or is_enough(weights_after(high, rooms))

    middle = low + (high - low) / 2
    if is_enough(weights_after(middle, rooms)) { high = middle } else { low = middle + 1 }
  }

  low
}

fn weights_after(turns: i128, rooms: [Room]) -> List<Kilograms> {
  require rooms.size > 0, 0 <= turns <= all_rounds * rooms.size
  claim are_after(result, turns, rooms)
  claim if turns == all_rounds * rooms.size { are_full(result, rooms) }
  claim are_within(result, rooms)

  (rounds, ahead) = (turns / rooms.size, turns % rooms.size)
  List.filled_by(
    rooms.size,
    at => rooms[at].weight_after(if at < ahead { rounds + 1 } else { rounds }),
  )
}

fn Room.weight_after(self, rounds: i128) -> Kilograms {
  require 0 <= rounds <= all_rounds
  claim result == kg_after(self, rounds)

  share_kg = (rounds * @design_kg + all_rounds - 1) / all_rounds
  Kilograms(max(i128(@from_kg), min(share_kg, i128(@to_kg))))
}

pub spec fn total_weight(weights: [Kilograms]) -> Int { weights.sum(kg => Int(kg)) }

pub spec fn are_within(weights: [Kilograms], rooms: [Room]) -> Bool {
  weights.size == rooms.size
    and every at, room in rooms { room.from_kg <= weights[at] <= room.to_kg }
}

pub spec fn are_full(weights: [Kilograms], rooms: [Room]) -> Bool {
  weights.size == rooms.size and every at, room in rooms { weights[at] == room.to_kg }
}

spec fn kg_after(room: Room, rounds: Int) -> Int {
  max(
    Int(room.from_kg),
    min((rounds * room.design_kg + (1 << 64) - 1) / (1 << 64), Int(room.to_kg)),
  )
}

spec fn rounds_for(at: Int, turns: Int, count: Int) -> Int {
  turns / max(count, 1) + if at < turns % max(count, 1) { 1 } else { 0 }
}

spec fn are_after(weights: [Kilograms], turns: Int, rooms: [Room]) -> Bool {
  weights.size == rooms.size and every at, room in rooms {
    weights[at] == kg_after(room, rounds_for(at, turns, rooms.size))
  }
}

// A turn belongs to one axle, which gains a kilogram at most.
proof fn turn_adds_one(before: [Kilograms], after: [Kilograms], turns: Int, rooms: [Room]) {
  require rooms.size > 0, turns >= 0
  require are_after(before, turns, rooms), are_after(after, turns + 1, rooms)
  claim total_weight(after) <= total_weight(before) + 1

  spec own = turns % rooms.size
  prove after == before.with_item_at(own, after[own])
}
