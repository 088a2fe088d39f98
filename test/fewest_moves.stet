// Closes slots of a thousand occupants, and checks the number of moves against a least-cost flow.
import random
import slotting { Rack, Shortage }
import /tests/flow { Traveler, fewest_to_leave_home }

data Disagreement { slot: Int, moves: Int?, fewest: Int? }

const slot_count = 340
const full_slots = 240
const crowded_slots = 4
const crowd = 1_000

// The slots lie in a row, with the crowded ones at its start and the empty ones at its end. An item
// only accepts slots near its own, so the chains are long, and cross.
fn main() {
  var rack = Rack<Int, Int>.new(), choices = List<List<Int>>(), rng = random.new(1)
  for slot in 0..slot_count {
    rack.declare(slot, if slot < crowded_slots { crowd } else { 30 + rng.below(40) })
  }

  for slot in 0..full_slots {
    for _ in 0..capacity(rack, slot) {
      item = choices.size
      accepted = [slot] + List.filled_by(4, _ => max(slot - 10, crowded_slots) + rng.below(110))
      _ = rack.insert(item, accepted)
      is_pinned = slot >= crowded_slots and rng.below(10) == 0
      if is_pinned { rack.pin(item) }
      choices.push(if is_pinned { [slot] } else { accepted })
    }
  }

  for slot in 0..crowded_slots {
    fewest = fewest_to_close(rack, choices, slot)
    moves: Int? = rack.close(slot).size catch Shortage(_) { none }
    if moves != fewest { fail Disagreement { slot, moves, fewest } }
    outcome = if moves is some(count) { "{count} moves" } else { "refused" }
    Console.print("close slot {slot} of a rack of {choices.size} items: {outcome}")
  }
}

fn capacity(rack: Rack<Int, Int>, slot: Int) -> Int {
  rack.capacity_of(slot) else panic("every slot is declared")
}

fn fewest_to_close(rack: Rack<Int, Int>, choices: [List<Int>], closing: Int) -> Int? {
  capacities = rack.slots().map(slot => if slot == closing { 0 } else { capacity(rack, slot) })
  travelers = List.filled_by(choices.size, item => Traveler {
    home: rack.slot_of(item) else panic("no item is lost"),
    choices: choices[item],
  })

  fewest_to_leave_home(capacities, travelers)
}
