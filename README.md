# slotting
A collection in which every item occupies one of the slots that it accepts, for things like shortcut letters, equipment sockets and storage bays. When an item's slots are all full, inserting it shifts others along the shortest chain that makes room. When no chain would, you're told which items compete for too few places.

Add it to a project with `stet add PATH_TO_THIS_FOLDER local/slotting`.

```stet
import local/slotting { Rack, Shortage }

fn main() {
  var bays = Rack<Text, Text>.new()  // The first type is for items, and the second for slots.
  bays.declare("cold", 1)
  bays.declare("dry", 2)
  _ = bays.insert("apples", ["cold", "dry"])

  // Prints "move apples from cold to dry" and "put milk in cold".
  placement = bays.insert("milk", ["cold"])
  for move in placement.moves { Console.print("move {move.item} from {move.from} to {move.to}") }
  Console.print("put milk in {placement.slot}")

  // Prints "1 place for 2 items: fish, milk".
  _ = bays.insert("fish", ["cold"]) catch Shortage(shortage) {
    Console.print("{shortage}")
    return
  }
}
```

demo/main.stet is a longer example, which hands out a menu's shortcut letters.

| Call | What it does |
|-|-|
| `declare(slot, capacity)` | Adds a slot, or reopens a closed one. |
| `insert(item, accepted)` | Returns the item's `slot`, and the `moves` to make first, in order. If several of its slots have room, it takes the one that's listed first. |
| `close(slot)` | Rehouses the slot's occupants with as few moves as possible, and sets its capacity to 0. Returns the moves in order. |
| `remove(item)` | Takes an item out, and returns the slot that it was in. Nothing else moves. |
| `pin(item)`, `unpin(item)`, `is_pinned(item)` | No insertion or closing moves a pinned item. |
| `slot_of(item)`, `items_in(slot)`, `capacity_of(slot)` | Return none for an unknown item or slot. |
| `items()`, `slots()` | List them all. |

Items and slots can be of any type that can be a Map's key. A call can fail in two ways, and neither changes anything:
- A `Shortage` means that there's no room. Its `items` can go nowhere but its `slots`, which have only `places` places for them. A place that a pinned item holds isn't counted, and nor is one in a slot that's being closed.
- A `Mistake` means that the call named an unknown item or slot, or added one twice.

## Speed
An insertion looks through each item's slots at most once, or twice if it's refused, and stops at the first free place. But it may read all of each full slot on its way, so many insertions into a very large full slot are slow. Closing a slot makes a search for each occupant, and rehouses many together when those searches keep reading the same slots. test/large.stet measures these, with Int keys:

| Job | Time |
|-|-|
| Insert 950,000 items, which accept five slots each, in a million slots | 1.2 s |
| Insert one item by a chain of a million moves | 0.3 s |
| Insert 10,000 items in a full slot of 10,000 | 0.3 s |
| Close a slot of a million whose occupants can only go to another full one | 1.2 s |

## What's proved
- Every item sits in one slot, which it accepts, and no slot is over capacity. `slot_of`, `items_in` and `items()` agree.
- The moves that an insertion or a closing returns are exactly what it did to the other items. No call moves a pinned item, and only `remove` takes an item out.
- Those moves can be made in their order: each finds room in a slot that its item accepts.
- No other way of fitting the new item in, or of emptying the slot that's being closed, moves fewer items while leaving the pinned ones alone.
- An insertion or a closing fails with a `Shortage` only if there's no such way, and the items that it names do outnumber the places open to them.
- A new item takes the first of its slots that has room, if any has.
- A call that fails changes nothing.
- An insertion or a closing always ends, and no call panics. So nothing is left to a check at run time.

The terms that the claims use are in src/terms.stet, and the lemmas are in proofs/.

**Where the proofs stop.** Stet proves generic code for particular types. proved.stet has every call proved for Int items in Int slots, Text items in Char slots, Text items in Text slots, and record items in slots that are an enum's cases. Other keys run the same code. To have a rule proved for yours, claim it on your own function that makes the call. The proofs say nothing about how long a call takes, or about running out of memory.

**Only tested.** Which `Mistake` a call fails with, the failures' messages, the order of `slots()`, and that a `Shortage` leaves out the items and slots that have no part in it.

## Other checks
These don't use the claims' terms, so they would notice a claim that says the wrong thing.
- tests/model.tests compares small racks with a model that tries every arrangement, and racks of a few hundred items with a least-cost flow from Stet's graph library. Both have pinned items.
- test/fewest_moves.stet compares closings of a thousand occupants, in a rack of some 15,000 items, with that flow.
- tests/growth.tests checks that closings of up to 30,000 occupants stay quick, in racks of many shapes.
- tests/keys.tests checks that a rack does the same with Text, record, enum and optional keys as with numbers.
