// Helpers for the tests of small racks, in which each slot is a letter.
import slotting { Capacity, Move, Rack }

pub type Bays = Rack<Text, Char>

// Returns a rack with a slot for each of these letters, which holds 1 unless it's given a capacity.
// Each item is a name and the letters that it accepts, and has taken the first of them with room.
pub fn rack_with(slots: Str, items: [(Str, Str)] = [], capacities: [Capacity<Char>] = []) -> Bays {
  var rack = Bays.new()
  for slot in slots.chars {
    rack.declare(slot, capacities.first_where(each => each.slot == slot)?.capacity else 1)
  }

  for (item, accepted) in items { expect rack.insert(item, accepted.char_list()).moves == [] }
  rack
}

pub fn set(slot: Char, capacity: Size) -> Capacity<Char> { Capacity { slot, capacity } }

pub fn move(item: Str, from: Char, to: Char) -> Move<Text, Char> { Move { item, from, to } }
