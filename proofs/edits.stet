part of slotting

// Why a revision's moves can be carried out, once its departures have gone.

// If no item moves twice, each ends up where its move takes it, or else stays.
proof fn single_moves_arrive<Item: Key + Copy + Owned, Slot: Key + Copy + Owned>(
  rack: Rack<Item, Slot>,
  moves: [Move<Item, Slot>],
) {
  require moves.all_distinct(move => move.item)
  decreases moves.size
  claim every move in moves { rack.slot_after(moves, move.item) == move.to }
  claim every item: Item {
    rack.slot_after(moves, item) == rack.slot_of(item) or any move in moves { move.item == item }
  }

  if not moves.is_empty() { single_moves_arrive(rack, moves[..moves.size - 1]) }
}

// A revision's moves are workable in a rack that has just the kept items, and slots that are large
// enough.
proof fn moves_are_workable<Item: Key + Copy + Owned, Slot: Key + Copy + Owned>(
  start: Rack<Item, Slot>,
  revision: Revision<Item, Slot>,
  moves: [Move<Item, Slot>],
  rack: Rack<Item, Slot>,
) {
  require start.can_make(revision, moves)
  require every item: Item {
    if start.keeps(revision, item) { rack.entries.get(item) == start.entries.get(item) }
  }

  require every slot: Slot {
    rack.load(slot) == start.kept_load(revision, slot)
      and (rack.capacity_of(slot) else 0) >= (start.new_capacity(revision, slot) else 0)
  }

  claim rack.is_workable(moves)
  claim every item: Item {
    if start.keeps(revision, item) {
      rack.slot_after(moves, item) == start.slot_after(moves, item)
    }
  }

  prove every at in 0..moves.size {
    rack.slot_after(moves[..at], moves[at].item) == moves[at].from
  } by {
    single_moves_arrive(rack, moves[..at])
  }
}
