# Notes

## Rules that must always hold
1. Every item sits in exactly one slot, which it accepts. Where an item is and what a slot holds always agree.
2. No slot holds more than its capacity, even partway through a list of moves that's carried out in order. An item whose list changes is taken out before those moves, which may use the place that it leaves. A slot that a revision shrinks may stay above its new capacity until its surplus has left, but nothing moves into it until it's below that.
3. A pinned item never moves, even for a change of its own list, and no item is lost or moves without my being told. A revision takes out only its departures, and a change of list replaces only its own item's list.
4. An insertion, a change of list, a closing or a revision moves as few items as possible. Arrivals and departures don't count as moves.
5. I'm refused for lack of room only if no arrangement would work, and I'm told a set of items that outnumber the places open to them. It never has a departure or a bystander in it. A bystander is an item whose absence wouldn't ease the shortage.
6. A refusal changes nothing, so a revision happens whole or not at all, and a refused change of list keeps the old list.
7. A preview changes nothing, and gives exactly the answer or failure that making the revision would.
8. A revision never leaves an arrival in a slot while one that it lists earlier has a free place. If no slot has a surplus, and the arrivals all fit by taking in turn the first of their slots that has room, that's the answer.
9. A change of list moves nothing if the item's slot is on the new list. Otherwise the item takes the first slot on that list that has room, if any has.
10. A program that imports the package can be released, whichever of its calls it uses.
11. A closed slot keeps no memory for its former items.

## Other rules
- A closed slot is one whose capacity is 0. So a slot may be declared closed, even if it's closed already, and closing it again moves nothing. Declaring an open slot again is a mistake.
- An item may accept a closed slot. Reopening that slot moves nothing, but later calls can move the item there. Until then, a shortage's slots include any closed ones that its unpinned items accept.
- A slot that an item lists twice counts once. An item that lists none is refused with a shortage of 0 places.
- Listing an undeclared slot is a mistake, even if another slot on the list has room.
- A call with several mistakes fails with the first. An item comes before its list, and a revision goes through its departures, then its capacities, and then its arrivals.
- A pinned item can be removed, and its pin goes with it, as a departure's does. Pinning or unpinning twice is the same as doing so once.
- When several plans move equally few items, or several sets of items compete, no other rule says which one a call gives. So making room for the items that a refused closing or revision names may not be enough.
- `slots()` is in the order they were first declared. `items()` and `items_in` promise no order.
- A revision with 100,000 arrivals or displaced items takes seconds at most, even when the slots in its way are large and full. The exceptions are the two slow shapes in README.md. An arrival that lists no open slot is refused without waiting for any other item to be placed.
