part of slotting

// Why a revision's plan can be carried out, and why a closing is such a revision.

// If no item moves twice, each ends up where its move takes it, or else stays.
proof fn single_moves_arrive<Item: Key + Copy + Owned, Slot: Key + Copy + Owned>(
  rack: Rack<Item, Slot>,
  moves: [Move<Item, Slot>],
) {
  require moves.all_distinct(move => move.item)
  decreases moves.size
  claim every move in moves { rack.slot_after(moves, move.item) == move.to }
  claim every item: Item {
    rack.slot_after(moves, item) == rack.slot_of(item) or any move in moves { move.item == item }
  }

  if not moves.is_empty() { single_moves_arrive(rack, moves[..moves.size - 1]) }
}

// A revision's moves are workable in a rack that has just the kept items, and slots that are large
// enough.
proof fn moves_are_workable<Item: Key + Copy + Owned, Slot: Key + Copy + Owned>(
  start: Rack<Item, Slot>,
  revision: Revision<Item, Slot>,
  moves: [Move<Item, Slot>],
  rack: Rack<Item, Slot>,
) {
  require start.can_make(revision, moves)
  require every item: Item {
    if start.keeps(revision, item) { rack.entries.get(item) == start.entries.get(item) }
  }

  require every slot: Slot {
    rack.load(slot) == start.kept_load(revision, slot)
      and (rack.capacity_of(slot) else 0) >= (start.new_capacity(revision, slot) else 0)
  }

  claim rack.is_workable(moves)
  claim every item: Item {
    if start.keeps(revision, item) {
      rack.slot_after(moves, item) == start.slot_after(moves, item)
    }
  }

  prove every at in 0..moves.size {
    rack.slot_after(moves[..at], moves[at].item) == moves[at].from
  } by {
    single_moves_arrive(rack, moves[..at])
  }
}

spec fn Revision.only_closes<Item: Key, Slot: Key>(self, slot: Slot) -> Bool {
  @departures.is_empty()
    and @arrivals.is_empty()
    and @capacities is [change]
    and change.slot == slot
    and change.capacity == 0
}

proof fn closing_changes_one_capacity<Item: Key + Copy + Owned, Slot: Key + Copy + Owned>(
  rack: Rack<Item, Slot>,
  revision: Revision<Item, Slot>,
  closing: Slot,
) {
  require revision.only_closes(closing)
  claim rack.finds_no_mistake_in(revision)
  claim every slot: Slot {
    rack.new_capacity(revision, slot)
      == if slot == closing { some(0) } else { rack.capacity_of(slot) }
  }

  claim every slot: Slot { rack.kept_load(revision, slot) == rack.load(slot) }
  claim every item: Item {
    rack.keeps(revision, item) == rack.entries.has(item) and not revision.brings(item)
  }
}

proof fn closing_is_workable<Item: Key + Copy + Owned, Slot: Key + Copy + Owned>(
  rack: Rack<Item, Slot>,
  revision: Revision<Item, Slot>,
  closing: Slot,
  moves: [Move<Item, Slot>],
) {
  require revision.only_closes(closing), rack.can_make(revision, moves)
  claim rack.is_workable(moves)

  moves_are_workable(rack, revision, moves, rack)
}

// An arrangement that empties a slot is one that closing it could end with.
proof fn vacating_is_closing<Item: Key + Copy + Owned, Slot: Key + Copy + Owned>(
  rack: Rack<Item, Slot>,
  revision: Revision<Item, Slot>,
  closing: Slot,
  arrangement: Map<Item, Slot>,
) {
  require revision.only_closes(closing), rack.vacates(arrangement, closing)
  claim rack.could_become(revision, arrangement)
    and rack.count_rehoused(revision, arrangement) == rack.count_moved(arrangement)
}

proof fn shortage_explains_closing<Item: Key + Copy + Owned, Slot: Key + Copy + Owned>(
  rack: Rack<Item, Slot>,
  revision: Revision<Item, Slot>,
  closing: Slot,
  shortage: Shortage<Item, Slot>,
) {
  require revision.only_closes(closing), rack.explains_failed_revision(revision, shortage)
  claim rack.explains_staying_open(shortage, closing)

  if every slot: Slot { rack.new_open_places(revision, slot) >= 0 } {
    sum_same(
      shortage.slots,
      slot => rack.new_open_places(revision, slot),
      slot => if slot == closing { 0 } else { rack.open_places(slot) },
    )
  }
}
