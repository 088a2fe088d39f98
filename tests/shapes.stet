// Builds the large racks and deliveries that both the tests and the scripts use.
import slotting { Arrival, Rack, Revision }

// Returns a rack of empty slots, which are numbered from 0.
pub fn empty_slots(slot_count: Int, capacity: Size) -> Rack<Int, Int> {
  var rack = Rack<Int, Int>.new()
  for slot in 0..slot_count { rack.declare(slot, capacity) }
  rack
}

// Returns a rack in which slots 0 and 1 are full. An item that goes to slot 1 has to push one of
// that slot's items on to slot 2.
pub fn two_full_slots(size: Size) -> Rack<Int, Int> {
  var rack = empty_slots(3, size)
  for item in 0..size {
    _ = rack.insert(item, [0, 1])
    _ = rack.insert(size + item, [1, 2])
  }

  rack
}

// Returns a row of slots that ends in an empty one. Each of the others has this much room, and its
// items can only move one slot along. So the chains are of every length.
pub fn row_with_room(length: Int, size: Size, room: Int) -> Rack<Int, Int> {
  var rack = empty_slots(length + 1, size)
  for slot in 0..length {
    for place in room..size { _ = rack.insert(slot * size + place, [slot, slot + 1]) }
  }

  rack
}

// Adds a lane of full slots that ends in an empty one. It starts at this slot, and each of its
// items can only move one slot along.
pub fn add_lane(edit rack: Rack<Int, Int>, start: Int, length: Int, width: Size) {
  for slot in start..=start + length { rack.declare(slot, width) }
  for slot in start..start + length {
    for place in 0..width { _ = rack.insert(slot * width + place, [slot, slot + 1]) }
  }
}

// Adds lanes of every length below this count, and returns their first slots.
pub fn add_lanes(edit rack: Rack<Int, Int>, count: Int, width: Size) -> List<Int> {
  starts = List.filled_by(count, length => 1 + count * length)
  for length, start in starts { add_lane(edit rack, start, length, width) }
  starts
}

// Returns a revision with this many arrivals, whose numbers are negative.
pub fn delivery(count: Int, accepted: fn(Int) -> List<Int>) -> Revision<Int, Int> {
  Revision {
    arrivals: List.filled_by(count, at => Arrival { item: -1 - at, accepted: accepted(at) }),
  }
}
