part of slotting

// Finds the shortest chain of moves that makes room for a new item, by a breadth-first search over
// slots. It only reads the rack.

// The slots that a search has reached, in the order it reached them. Each has the move that leads
// to it, or none if the new item can go there itself.
type Reached<Item, Slot: Key> = Map<Slot, Move<Item, Slot>?>

fn Rack.shortest_chain(self, item: Item, accepted: [Slot]) -> Placement<Item, Slot>
    fails Shortage<Item, Slot> {
  if accepted.first_where(slot => @has_room(slot)) is some(slot) {
    return Placement { moves: [], slot }
  }

  var reached = Reached<Item, Slot>(), next = 0
  for slot in accepted { reached[slot] = none }
  while next < reached.size {
    from = reached.key_at(next)
    if @explore(from, edit reached) is some(free) { return chain_to(free, reached) }
    next += 1
  }

  fail @shortage(item, reached.keys())
}

// Reaches the slots that this one's occupants could move to. It stops at the first that has room,
// and returns it.
fn Rack.explore(self, from: Slot, edit reached: Reached<Item, Slot>) -> Slot? {
  for item in @bays[from].occupants {
    entry = @entries[item]
    if entry.is_pinned { continue }
    for to in entry.accepted {
      if reached.has(to) { continue }
      reached[to] = Move { item, from, to }
      if @has_room(to) { return to }
    }
  }

  none
}

// Follows the moves back from a slot that has room. That's also the order to make them in, since
// each one frees the place that the next one needs.
fn chain_to<Item: Key + Copy + Owned, Slot: Key + Copy + Owned>(
  free: Slot,
  reached: Reached<Item, Slot>,
) -> Placement<Item, Slot> {
  var moves = List<Move<Item, Slot>>(), slot = free
  while reached[slot] is some(move) {
    moves.push(move)
    slot = move.from
  }

  Placement { moves, slot }
}

// The slots are full, and neither their unpinned occupants nor the new item can go anywhere else.
fn Rack.shortage(self, item: Item, take slots: List<Slot>) -> Shortage<Item, Slot> {
  var items: List<Item> = [item]
  for slot in slots {
    for occupant in @bays[slot].occupants {
      if not @is_pinned(occupant) { items.push(occupant) }
    }
  }

  places = items.size - 1
  Shortage { items, slots, places }
}
