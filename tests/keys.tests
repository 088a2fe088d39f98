// Uses a rack with keys other than numbers and letters.
import random
import slotting { Arrival, Capacity, Move, Rack, Revision, Shortage }

data Gear { name: Text, serial: Int }
type Side = left | right
type Socket = head | hand(Side) | pocket(Int)

fn ring(serial: Int) -> Gear { Gear { name: "ring", serial } }

test "records go in sockets that are an enum's cases" {
  var rack = Rack<Gear, Socket>.new()
  rack.declare(:hand(:left), 1)
  rack.declare(:hand(:right), 1)
  rack.declare(:pocket(1), 1)
  expect rack.declare(:hand(:left), 1) fails :duplicate_slot(:hand(:left))
  expect rack.insert(ring(1), [:pocket(2)]) fails :unknown_slot(:pocket(2))

  // Two records that differ in one field are different items.
  _ = rack.insert(ring(1), [:hand(:left), :hand(:right)])
  _ = rack.insert(ring(2), [:hand(:right), :pocket(1)])
  expect rack.insert(ring(2), [:pocket(1)]) fails :duplicate_item(Gear { serial: 2, .. })

  expect rack.close(:hand(:left)) == [
    Move { item: ring(2), from: :hand(:right), to: :pocket(1) },
    Move { item: ring(1), from: :hand(:left), to: :hand(:right) },
  ]

  expect rack.insert(ring(3), [:pocket(1)]) fails Shortage(shortage)
    and shortage.items == [ring(3), ring(2), ring(1)]
    and shortage.places == 2
}

const slot_count = 7
const item_count = 16

// Takes random steps with a rack of these keys, and returns what each step did. That's written in
// the keys' positions, so that racks with different keys can be compared.
fn history<Item: Key + Copy + Owned, Slot: Key + Copy + Owned>(
  seed: u32,
  items: [Item],
  slots: [Slot],
) -> List<Text> {
  var rack = Rack<Item, Slot>.new(), rng = random.new(seed), lines = List<Text>()
  for slot in slots { rack.declare(slot, 1 + rng.below(3)) }
  for _ in 0..80 {
    item = items[rng.below(items.size)]
    slot = slots[rng.below(slots.size)]
    accepted = List.filled_by(2 + rng.below(2), _ => slots[rng.below(slots.size)])
    var moves = List<Move<Item, Slot>>()
    {
      match rng.below(14) {
        0 => _ = rack.remove(item)
        1 => if rack.is_pinned(item) { rack.unpin(item) } else { rack.pin(item) }
        2 => moves = rack.close(slot)
        3 | 4 => rack.declare(slot, 2)
        5 | 6 => moves = rack.revise(Revision {
          departures: rack.items().filter(_ => rng.below(8) == 0),
          capacities: [Capacity { slot, capacity: rng.below(4) }],
          arrivals: [Arrival { item, accepted }],
        }).moves
        7 | 8 => moves = rack.set_accepted(item, accepted).moves
        else => moves = rack.insert(item, accepted).moves
      }
    } catch failure {
      lines.push(match failure {
        Shortage(shortage) =>
          "{shortage.places} places for {shortage.items.map(each => position(items, each))}"
        else => "mistake"
      })
    }

    lines.push("moved {moves.map(move => (position(items, move.item), position(slots, move.to)))}")
    for each in slots {
      held = rack.items_in(each) else panic("every slot is declared")
      lines.push("holds {held.map(occupant => position(items, occupant))}")
    }
  }

  lines
}

fn position<T: Equal>(keys: [T], key: T) -> Int {
  keys.find(key) else panic("the rack made up a key")
}

// tests/model.tests checks what a rack of numbers does.
test "a rack does the same with any kind of key" (seed: u32) {
  with_numbers =
    history(seed, List.filled_by(item_count, n => n), List.filled_by(slot_count, n => n))

  names = List.filled_by(item_count, n => "é".repeat(n))
  expect history(seed, names, names[..slot_count]) == with_numbers

  gear = List.filled_by(item_count, n => Gear { name: names[n / 4], serial: n % 4 })
  sockets: [Socket; slot_count] = [
    :head,
    :hand(:left),
    :hand(:right),
    :pocket(0),
    :pocket(1),
    :pocket(-1),
    :pocket(1 << 32),
  ]
  expect history(seed, gear, sockets) == with_numbers

  // A key that's none mustn't be taken for an item or a slot that's missing.
  optionals: List<Int?> = List.filled_by(item_count, n => if n == 0 { none } else { some(n) })
  expect history(seed, optionals, optionals[..slot_count]) == with_numbers
}
