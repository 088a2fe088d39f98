# slotting
This package keeps items in slots, where each item suits only some of the slots. You can use it for things like shortcut letters, equipment sockets and storage bays. When a new item's slots are all full, it shifts as few other items as possible to make room, and tells you the moves. When nothing would make room, it tells you which items compete for too few places.

## Getting started
Add the package to a project with `stet add PATH_TO_THIS_FOLDER local/slotting`. Then make a rack, declare each slot with its capacity, and insert each item with the list of slots that it accepts.

```stet
import local/slotting { Rack, Shortage }

fn main() {
  var bays = Rack<Text, Text>.new()  // The first type is for items, and the second for slots.
  bays.declare("cold", 1)
  bays.declare("dry", 2)
  _ = bays.insert("apples", ["cold", "dry"])

  // Prints "move apples from cold to dry" and "put milk in cold".
  placement = bays.insert("milk", ["cold"])
  for move in placement.moves { Console.print("move {move.item} from {move.from} to {move.to}") }
  Console.print("put milk in {placement.slot}")

  // Prints "1 place for 2 items: fish, milk".
  _ = bays.insert("fish", ["cold"]) catch Shortage(shortage) {
    Console.print("{shortage}")
    return
  }
}
```

An item takes the first slot on its list that has room. The rack has already made the moves when the call returns. If it stands for something real, make them there in the order given, and then put the new item in its slot.

Items and slots can be of any type that can be a Map's key. demo/main.stet is a longer example, which hands out a menu's shortcut letters.

## The calls
| Call | What it does |
|-|-|
| `declare(slot, capacity)` | Adds a slot, or reopens a closed one. |
| `insert(item, accepted)` | Adds an item, and returns its `slot` and the `moves` to make first. |
| `set_accepted(item, accepted)` | Gives an item a new list of slots, and returns what an insertion does. |
| `close(slot)` | Rehouses the slot's occupants with as few moves as possible, sets its capacity to 0, and returns the moves in order. |
| `revise(revision)` | Takes items out, changes capacities and brings items in, all at once or not at all. |
| `preview(revision)` | Returns what `revise` would, or fails as it would, and changes nothing. |
| `remove(item)` | Takes an item out, and returns the slot that it was in. Nothing else moves. |
| `pin(item)`, `unpin(item)` | Pins or unpins an item. No call moves a pinned item. |
| `is_pinned(item)` | Says whether an item is pinned. |
| `slot_of(item)` | Returns where an item is, or none for an unknown item. |
| `accepted_of(item)` | Returns an item's list just as it was last given, or none for an unknown item. |
| `items_in(slot)`, `capacity_of(slot)` | Returns what a slot holds, or how many it can hold. Both return none for an unknown slot. |
| `items()`, `slots()` | Lists all of the items, or all of the slots. |

## Changing an item's list
`set_accepted` replaces the list of an item that's in the rack. If the item's slot is on the new list, nothing moves. Otherwise it takes the first slot on that list that has room, or other items shift along the shortest chain that makes some.

```stet
import local/slotting { Rack }

fn main() {
  var bays = Rack<Text, Text>.new()
  bays.declare("cold", 1)
  bays.declare("dry", 1)
  _ = bays.insert("apples", ["cold"])
  _ = bays.insert("honey", ["dry"])

  // Adds a slot to the list that the apples have. They stay in "cold".
  accepted = bays.accepted_of("apples") else return
  _ = bays.set_accepted("apples", accepted + ["dry"])

  // Prints "move apples from cold to dry" and "put honey in cold".
  placement = bays.set_accepted("honey", ["cold"])
  for move in placement.moves { Console.print("move {move.item} from {move.from} to {move.to}") }
  Console.print("put honey in {placement.slot}")
}
```

Take the item out of its old slot first, make the `moves` in order, and then put it in its `slot`. The moves are only of other items, and one may use the place that it left, as the apples do here.

A pinned item can be given any list that has its slot, and it stays pinned. To give it any other list, unpin it first.

## Making several changes at once
Changes that are made in turn can waste moves, and a delivery that doesn't fit is left half in. A revision makes them together, with as few moves as possible. It's also the only way to resize an open slot.

```stet
import local/slotting { Arrival, Capacity, Rack, Revision }

fn main() {
  var bays = Rack<Text, Text>.new()
  bays.declare("cold", 2)
  bays.declare("dry", 1)
  _ = bays.insert("apples", ["cold", "dry"])
  _ = bays.insert("flour", ["dry"])

  // Any of the three lists can be left out.
  plan = bays.revise(Revision {
    departures: ["flour"],
    capacities: [Capacity { slot: "cold", capacity: 1 }, Capacity { slot: "ice", capacity: 1 }],
    arrivals: [
      Arrival { item: "milk", accepted: ["cold"] },
      Arrival { item: "fish", accepted: ["ice", "cold"] },
    ],
  })

  // Prints "move apples from cold to dry" and "the arrivals go in [cold, ice]".
  for move in plan.moves { Console.print("move {move.item} from {move.from} to {move.to}") }
  Console.print("the arrivals go in [{plan.slots.join(", ")}]")
}
```

- The `departures` leave, whether or not they're pinned.
- The `capacities` can grow, shrink, close (with 0), reopen or declare a slot. New slots are declared in the order listed.
- The `arrivals` start unpinned, and may accept slots that the revision declares. An arrival can't be in the rack already, even as a departure.

Take out the departures, make the plan's `moves` in order, and then put each arrival in the slot at the same position in its `slots`. Every move goes to a slot that's below its new capacity by then, though a shrinking slot may stay above its own until its surplus has left.

No arrival is left in a slot while one that it lists earlier has a free place. If no slot has a surplus, and the arrivals all fit by taking in turn the first of their slots that has room, that's where they go.

## Rebuilding a rack
A rack can't be saved as it is. Save each slot's capacity, and each item's slot, list and pin, and build a new rack from those.

Don't insert an item with its whole list, because it would take the first slot that has room, which may not be where it was. Insert it with just its own slot, and then give it the whole list. Nothing moves, since its slot is on that list.

```stet
import local/slotting { Rack }

data Saved { item: Text, slot: Text, accepted: List<Text>, is_pinned: Bool }

fn main() {
  var bays = Rack<Text, Text>.new()
  for slot in ["cold", "dry", "shed"] { bays.declare(slot, 1) }

  // These came from `items`, `slot_of`, `accepted_of` and `is_pinned`.
  records = [
    Saved { item: "apples", slot: "dry", accepted: ["cold", "dry"], is_pinned: true },
    Saved { item: "pears", slot: "shed", accepted: ["cold", "shed"], is_pinned: false },
  ]

  for saved in records {
    _ = bays.insert(saved.item, [saved.slot])
    _ = bays.set_accepted(saved.item, saved.accepted)
    if saved.is_pinned { bays.pin(saved.item) }
  }

  // Prints "apples are in dry" and "pears are in shed", though both list "cold" first.
  for saved in records {
    if bays.slot_of(saved.item) is some(slot) { Console.print("{saved.item} are in {slot}") }
  }
}
```

## When a call fails
A call can fail with a `Mistake` or a `Shortage`, and either way it changes nothing.

A `Mistake` means that the call named an unknown item or slot, or added or listed one twice. It comes before any shortage.

A `Shortage` means that there's no room. Its `items` can go nowhere but its `slots`, and those have only `places` places for them.
- A place that a pinned item holds isn't counted.
- A closing or a revision goes by the new capacities, so a slot that's being closed has no places.
- A change of list goes by the new list, and its shortage includes the item.

If a pinned item's new list lacks its slot, the shortage names just that item, with no slots and 0 places.

A closing or a revision may be short of room in several ways, and reports the first of these that applies:
1. A slot would keep more pinned items than its new capacity. The shortage names just those items and that slot, and its `places` are that capacity.
2. An arrival lists no open slot. The shortage names just the first such arrival and the slots that it lists, and has 0 places.
3. Some other set of items outnumbers the places open to them.

## What's proved
Stet's prover has checked these rules for every rack and every input, with the kinds of key that are listed below.
- Every item sits in one slot, which it accepts, and no slot is over capacity. `slot_of`, `items_in` and `items()` agree.
- A call that fails changes nothing, and no call panics.
- No call moves a pinned item, and an item only leaves by `remove` or as a revision's departure.

Four calls can move items: an insertion, a change of list, a closing and a revision. This is proved of all four:
- The call always ends, and returns exactly the moves that it made. Adding an item, taking one out and placing the one whose list changes aren't among those moves.
- The moves can be made in their order, and each finds room in a slot that its item accepts. For a revision, take out the departures first and go by the new capacities. For a change of list, take out its item first.
- No other way of doing the job moves fewer items while leaving the pinned ones alone.
- The call fails with a `Shortage` only if there's no such way, and the items that it names do outnumber the places open to them.

And this is proved of each:
- An inserted item takes the first of its slots that has room, if any has.
- After a change of list, the item is in a slot on its new list, and `accepted_of` returns that list. Every other list, and every pin and capacity, is as it was. The item stays if its slot is on the list, and otherwise takes the first that has room, if any has.
- A change of list fails with a `Mistake` just when the item or a slot is unknown. If a pinned item's new list lacks its slot, the shortage names just that item.
- A closing or a revision moves no item twice.
- A revision that succeeds has made all of its changes and no others. It fails with a `Mistake` just when it has one.
- A revision's shortage never names a departure. If some slot would keep too many pinned items, it names those of one such slot. Otherwise, if an arrival lists no open slot, it names just the first such arrival and its slots, with 0 places.
- No arrival is left in a slot while one that it lists earlier has a free place. If no slot is over its new capacity, and the arrivals all fit by taking in turn the first of their slots that has room, that's where they go.
- A preview gives the same answer or failure as the revision. That's proved for Text items in Text slots.

Stet proves generic code for particular types. proved.stet has every call proved for Int items in Int slots, Text items in Char slots, Text items in Text slots, and record items in slots that are an enum's cases. Other keys run the same code.

## What's only tested
- The tests check which `Mistake` a call fails with, the failures' messages and the order of `slots()`.
- They check that a closing which is blocked by pinned items names just those.
- They check that a `Shortage` leaves out bystanders, which are the items and slots that have no part in it.
- They check that a rack can be rebuilt as shown above.
- They check speed and memory. The proofs say nothing about how long a call takes, or about running out of memory.

## Proofs in your own project
A program that imports the package can be released, whichever calls it makes. The guards that `stet add` reports are the ones that the claims rule out.

To have a rule proved for your own keys, even `claim never panics`, claim it on your own function that makes the call. Stet then proves much of the package again, which takes a minute or two the first time. Your claims can use the terms in src/terms.stet, and your proofs can cite the lemmas in proofs/terms.stet.

Two things don't work yet:
- A file of yours that says `must not panic` is refused if it inserts, changes a list, closes or revises. Write `must only panic explicitly`, and that claim.
- If your slots are of an optional type, such as `Int?`, your own claim about a closing or a revision may not be proved.

## Speed and memory
Most jobs take a few seconds at most, even with a million items. Many insertions into a very large full slot are slow, because each may read all of that slot, so make those as one revision. A change of list takes about as long as an insertion.

test/large.stet measures these jobs, with Int keys. It runs the last five if it's given the argument `largest`, and they need 5 GB.

| Job | Time |
|-|-|
| Insert 950,000 items, which accept five slots each, in a million slots | 1.5 s |
| Insert one item by a chain of a million moves | 0.4 s |
| Insert 10,000 items in a full slot of 10,000 | 0.4 s |
| Change 100,000 lists in that rack of 950,000 items, or remove and insert as many | 1.3 s |
| Change one list by a chain of a million moves | 0.4 s |
| Close a slot of a million whose occupants can only go to another full one | 0.9 s |
| Revise with 100,000 arrivals into a full slot of 100,000 | 0.1 s |
| The same, where the room is spread along a row of 50 such slots | 2.5 s |
| Revise with 100,000 arrivals and 10,000 closings, in 220,000 slots of one | 1 s |
| Close the first of a row of 2,000 slots of 2,000, which each have one free place | 2 s |
| Revise with 100,000 arrivals, where the room is spread along a row of 200 slots of 100,000 | 10 s |
| Refuse that revision, because its last arrival accepts only a closed slot | 0.01 s |
| Revise with 2,000 arrivals that each list a useless full slot, and then push a lane of up to 2,000 items | 4.5 s |
| Revise with 100,000 arrivals that push a full slot's items into 100 lanes, of up to 100 slots of 1,001 | 5 s |

Two shapes of closing or revision are slow:
- **Leaving almost no place free in very many small slots,** however they're arranged. 100,000 arrivals that filled 99% of a million slots took 9 s, and filling the last of them took 43 s. Closing one edge of a grid of 40,000 slots of 100, which each had one free place, took 5 s. The worst that was found was a row of 200,000 slots of one, in which each item could only be in its own slot or a little further along. Filling 98% of it took 4 s, 99.5% took 15 s, and filling it by its one possible arrangement took 80 s.
- **Chains of hundreds of lengths, through large slots whose items nearly all accept different slots.** The closing along that row of 2,000 took 23 s when each item also accepted an earlier slot at random. In a row of 1,000, it took 2 minutes when each of the million items also accepted a closed slot of its own.

A closed slot keeps no memory for its former items. An open slot keeps room for the most items that it has held, and so does the rack as a whole.

## Working on the package
slotting.stet has the public calls and their claims, and its first lines say where the rest of the code is. NOTES.md has the rules that must always hold, and the finer ones that this page leaves out.

The tests don't use the claims' terms, so they would notice a claim that says the wrong thing.
- slotting.tests, tests/revision.tests and tests/set_accepted.tests have small examples of each call.
- tests/model.tests compares small racks with a model that tries every arrangement, and racks of a few hundred items with a least-cost flow from Stet's graph library. Both have pinned items, changes of list and revisions. For small racks, it also checks that taking away any item that a shortage names would ease it.
- test/fewest_moves.stet compares closings of a thousand occupants, in a rack of some 15,000 items, with that flow.
- tests/growth.tests checks that closings of up to 40,000 occupants, and revisions with up to 100,000 arrivals, stay quick, in racks of many shapes. It also checks that a change of list doesn't read a large slot that it has no need to.
- tests/keys.tests checks that a rack does the same with Text, record, enum and optional keys as with numbers.
- test/release.sh releases this page's examples and the demo, each in a new project. slow/own_claim.sh does so for programs with their own claims about a closing, and slow/every_call.sh for each call, and for several kinds of key.
- tests/memory.tests checks that a closed slot keeps no memory for its former items, and slow/daily_closings.stet does so at full size.

.ci/run proves the claims and runs the tests, but not the scripts in slow/. Run those by hand from this folder, especially after changing a proof.
