# slotting
A collection in which every item occupies one of the slots that it accepts, for things like shortcut letters, equipment sockets and storage bays. When an item's slots are all full, inserting it shifts others along the shortest chain that makes room. When no chain would, you're told which items compete for too few places.

Add it to a project with `stet add PATH_TO_THIS_FOLDER local/slotting`.

```stet
import local/slotting { Rack, Shortage }

fn main() {
  var bays = Rack<Text, Text>.new()  // The first type is for items, and the second for slots.
  bays.declare("cold", 1)
  bays.declare("dry", 2)
  _ = bays.insert("apples", ["cold", "dry"])

  // Prints "move apples from cold to dry" and "put milk in cold".
  placement = bays.insert("milk", ["cold"])
  for move in placement.moves { Console.print("move {move.item} from {move.from} to {move.to}") }
  Console.print("put milk in {placement.slot}")

  // Prints "1 place for 2 items: fish, milk".
  _ = bays.insert("fish", ["cold"]) catch Shortage(shortage) {
    Console.print("{shortage}")
    return
  }
}
```

demo/main.stet is a longer example, which hands out a menu's shortcut letters.

| Call | What it does |
|-|-|
| `declare(slot, capacity)` | Adds a slot, or reopens a closed one. |
| `insert(item, accepted)` | Returns the item's `slot`, and the `moves` to make first, in order. If several of its slots have room, it takes the one that's listed first. |
| `close(slot)` | Rehouses the slot's occupants with as few moves as possible, and sets its capacity to 0. Returns the moves in order. |
| `remove(item)` | Takes an item out, and returns the slot that it was in. Nothing else moves. |
| `pin(item)`, `unpin(item)`, `is_pinned(item)` | No insertion or closing moves a pinned item. |
| `slot_of(item)`, `items_in(slot)`, `capacity_of(slot)` | Return none for an unknown item or slot. |
| `items()`, `slots()` | List them all. |

Items and slots can be of any type that can be a Map's key. A call can fail in two ways, and neither changes anything:
- A `Shortage` means that there's no room. Its `items` can go nowhere but its `slots`, which have only `places` places for them. A place that a pinned item holds isn't counted, and nor is one in a slot that's being closed.
- A `Mistake` means that the call named an unknown item or slot, or added one twice.

## Speed
An insertion looks through each item's slots at most once, or twice if it's refused, and stops at the first free place. Closing a slot makes one search for each occupant. A search reads through the full slots on its way, so very large full slots are the slow case. test/large.stet measures these, with Int keys:

| Job | Time |
|-|-|
| Insert 950,000 items, which accept five slots each, in a million slots | 1.2 s |
| Insert one item by a chain of a million moves | 0.3 s |
| Insert 10,000 items in a full slot of 10,000 | 0.3 s |
| Close a slot of 10,000 whose occupants can only go to another full one | 1.6 s |

## What's proved
- Every item sits in one slot, which it accepts, and no slot is over capacity. `slot_of` and `items_in` agree.
- The moves that a call returns are exactly what it did to the other items, and none is of a pinned item.
- An insertion's moves can be made in their order: each finds room in a slot that its item accepts.
- No other way of fitting the new item in, with the pinned items left alone, moves fewer items.
- An insertion fails with a `Shortage` only if there's no such way, and the items that it names do outnumber the places open to them.
- A call that fails changes nothing.
- An insertion always ends, and never panics.

The proofs are checked for Int items in Int slots, and for Text items in Char slots. The terms that they use are in src/terms.stet.

**Checked on every call.** The search that plans a closing isn't proved. Before anything changes, `close` checks that the plan's moves can be made in order, move no item twice and empty the slot, or that its refusal's items outnumber their places. It would panic otherwise.

**Only tested.** That a closing passes those checks and moves as few items as possible is tested against a model that tries every arrangement (tests/model.tests). The choice among free slots, `items()`, `slots()` and the failures' messages are tested too.
