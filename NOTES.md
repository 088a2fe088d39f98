# Notes

## Open questions about the spec
- **Does the exception on speed cover large slots whose items nearly all accept different slots?** With chains of hundreds of lengths, those are as slow as very many small slots, and can take minutes. I take it that this is allowed, so long as README.md gives the shape, as it does.

## Rules that must always hold
1. Every item sits in exactly one slot, and it's a slot that the item accepts.
2. No slot holds more than its capacity, even partway through a list of moves that's carried out in order. An item whose list changes is taken out before those moves, which may use the place that it leaves. A slot that a revision shrinks may stay above its new capacity until its surplus has left, but nothing moves into it until it's below that.
3. A pinned item never moves, even for a change of its own list, and no item is lost or moves without my being told. A revision takes out only its departures.
4. An insertion, a change of list, a closing or a revision moves as few items as possible. Arrivals and departures don't count as moves.
5. I'm refused for lack of room only if no arrangement would work, and I'm told a set of items that outnumber the places open to them. It never has a departure or a bystander in it. A bystander is an item whose absence wouldn't ease the shortage.
6. A refusal changes nothing, so a revision happens whole or not at all, and a refused change of list keeps the old list.
7. Where an item is and what a slot holds always agree.
8. A preview changes nothing, and gives exactly the answer or failure that making the revision would.
9. A revision never leaves an arrival in a slot while one that it lists earlier has a free place. If no slot has a surplus, and the arrivals all fit by taking in turn the first of their slots that has room, that's the answer.
10. After a change of list, the item sits in a slot on its new list, and every other item's list is as it was. If its slot is on the new list, nothing moves. Otherwise it takes the first slot on that list that has room, if any has.
11. A program that imports the package can be released, whichever of its calls it uses.
12. A closed slot keeps no memory for its former items.

## Other rules
- A closed slot is one whose capacity is 0, so a slot may be declared closed, and closing it again moves nothing.
- Only a revision resizes an open slot. Declaring one again is a mistake.
- An item may accept a closed slot, and can be moved there once it reopens. Nothing moves back by itself.
- An insertion, a change of list or an arrival that lists an undeclared slot is a mistake, even if another of its slots has room. If a change's item is unknown too, the mistake names the item.
- A slot that an item lists twice counts once, though its list reads back as it was last given. An item that lists none is refused with a shortage of 0 places.
- A pinned item can be removed or depart, and its pin goes with it. Pinning or unpinning twice is harmless.
- A pinned item's list can be changed to any that has its slot, and it stays pinned. Any other list is refused with a shortage of 0 places, which names just that item and no slot.
- If a closing or a revision would leave a slot more pinned items than its capacity, the shortage names just those items and that slot, with that capacity as its places. That comes before any other shortage.
- Next, if an arrival lists no slot that's open under the new capacities, the shortage has 0 places, and names just the first such arrival and the slots that it lists. That refusal doesn't wait for any other item to be placed.
- A shortage's slots include any closed ones that its unpinned items accept. A refused change goes by the item's new list.
- A refused closing or revision names one set of competing items. There may be others, so making room for those may not be enough.
- A revision with several mistakes fails with the first, going through its departures, then its capacities, and then its arrivals.
- When several plans move equally few items, nothing else promises which one a call returns.
- `slots()` is in the order they were declared, and resizing a slot doesn't change that. `items()` and `items_in` promise no order.
- A revision with 100,000 arrivals or displaced items takes seconds at most, even when the slots in its way are large and full. The exception is one that nearly fills very many small slots, of any shape, which may be slow. See the open question too.
- A change of list takes about as long as an insertion.
