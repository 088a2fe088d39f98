# Notes

## Open questions about the spec
- **Must closing a slot move as few items as possible?** The spec asks that only of an insertion. Closing does it too, since rehousing the occupants one by one can move an item twice.
- **What if a slot that's being closed holds a pinned item?** The pin wins. The refusal names the pinned occupants, which have no place open to them.
- **Is a place that a pinned item holds "open" to the others?** No. A refusal counts a slot's capacity less its pinned occupants.
- **Should an open slot be able to grow?** It can't: its capacity only changes by closing it and declaring it again. So a slot that holds a pinned item, or one with nowhere else to go, can't be enlarged until that item is unpinned or removed. The alternative is a call that resizes a slot.
- **Must insertions stay quick when a full slot is very large?** One insertion may read the whole slot, so 100,000 insertions into a full slot of 100,000 take about 45 s. The alternative is to index each slot's occupants by the other slots that they accept, which would cost every rack memory and slow every move.

## Rules that must always hold
1. Every item sits in exactly one slot, and it's a slot that the item accepts.
2. No slot holds more than its capacity, even partway through a list of moves that's carried out in order.
3. A pinned item never moves, and no item is lost or moves without my being told.
4. An insertion or a closing moves as few items as possible.
5. I'm refused for lack of room only if no arrangement would work, and I'm told a set of items that outnumber the places open to them.
6. A refusal changes nothing.
7. Where an item is and what a slot holds always agree.

## Other rules
- A closed slot is one whose capacity is 0, so a slot may be declared closed, and closing it again moves nothing.
- An item may accept a closed slot, and can be moved there once it reopens. Nothing moves back by itself.
- An insertion that lists an undeclared slot is a mistake, even if another of its slots has room.
- A slot that an item lists twice counts once. An item that lists none is refused with a shortage of 0 places.
- A pinned item can be removed, and its pin goes with it. Pinning or unpinning twice is harmless.
- A shortage's slots include any closed ones that its items accept.
- A refused closing names one set of competing items. There may be others, so making room for those may not be enough.
- When several plans move equally few items, nothing promises which one an insertion or a closing returns.
- `slots()` is in the order they were declared. `items()` and `items_in` promise no order.
