// Shares out load as if a kilogram at a time. Each goes to the axle that's at the lowest share of
// its design weight, or the frontmost on a tie.
//
// There can be billions of those, so they aren't counted out. The share rises in rounds, and in
// each round every axle has a turn, from the front, to take a kilogram if it's under that share.
// The weights after any number of turns can be worked out directly, and so they can be searched.
import ./units { Kilograms }

// The load that one axle may take. One that's to get none has `to_kg` equal to `from_kg`.
pub data Room { from_kg: Kilograms, to_kg: Kilograms, design_kg: Kilograms }
  where from_kg == to_kg or from_kg < to_kg <= design_kg

// Design weights are under 2^32, so two shares that differ at all do so by more than one round.
// That leaves only true ties to be settled by the order of the turns.
const all_rounds: i128 = 1 << 64

// Returns the first weights that are enough, or the most that there's room for. More load must
// never stop them being enough.
pub fn top_up(rooms: [Room], is_enough: fn([Kilograms]) -> Bool) -> List<Kilograms> {
  require rooms.size > 0

  var low: i128 = 0, high = all_rounds * rooms.size
  while low < high {
    middle = low + (high - low) / 2
    if is_enough(weights_after(middle, rooms)) { high = middle } else { low = middle + 1 }
  }

  weights_after(low, rooms)
}

fn weights_after(turns: i128, rooms: [Room]) -> List<Kilograms> {
  (rounds, ahead) = (turns / rooms.size, turns % rooms.size)
  List.filled_by(
    rooms.size,
    at => rooms[at].weight_after(if at < ahead { rounds + 1 } else { rounds }),
  )
}

fn Room.weight_after(self, rounds: i128) -> Kilograms {
  share_kg = (rounds * @design_kg + all_rounds - 1) / all_rounds
  Kilograms(max(i128(@from_kg), min(share_kg, i128(@to_kg))))
}
