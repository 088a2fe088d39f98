part of slotting

// Why a closing can be made as a revision that only gives its slot a capacity of 0.

spec fn Revision.only_closes<Item: Key, Slot: Key>(self, slot: Slot) -> Bool {
  @departures.is_empty()
    and @arrivals.is_empty()
    and @capacities is [change]
    and change.slot == slot
    and change.capacity == 0
}

proof fn closing_changes_one_capacity<Item: Key + Copy + Owned, Slot: Key + Copy + Owned>(
  rack: Rack<Item, Slot>,
  revision: Revision<Item, Slot>,
  closing: Slot,
) {
  require revision.only_closes(closing)
  claim rack.finds_no_mistake_in(revision)
  claim every slot: Slot {
    rack.new_capacity(revision, slot)
      == if slot == closing { some(0) } else { rack.capacity_of(slot) }
  }

  claim every slot: Slot { rack.kept_load(revision, slot) == rack.load(slot) }
  claim every item: Item {
    rack.keeps(revision, item) == rack.entries.has(item) and not revision.brings(item)
  }
}

proof fn closing_is_workable<Item: Key + Copy + Owned, Slot: Key + Copy + Owned>(
  rack: Rack<Item, Slot>,
  revision: Revision<Item, Slot>,
  closing: Slot,
  moves: [Move<Item, Slot>],
) {
  require revision.only_closes(closing), rack.can_make(revision, moves)
  claim rack.is_workable(moves)

  moves_are_workable(rack, revision, moves, rack)
}

// An arrangement that empties a slot is one that closing it could end with.
proof fn vacating_is_closing<Item: Key + Copy + Owned, Slot: Key + Copy + Owned>(
  rack: Rack<Item, Slot>,
  revision: Revision<Item, Slot>,
  closing: Slot,
  arrangement: Map<Item, Slot>,
) {
  require revision.only_closes(closing), rack.vacates(arrangement, closing)
  claim rack.could_become(revision, arrangement)
    and rack.count_rehoused(revision, arrangement) == rack.count_moved(arrangement)
}

proof fn shortage_explains_closing<Item: Key + Copy + Owned, Slot: Key + Copy + Owned>(
  rack: Rack<Item, Slot>,
  revision: Revision<Item, Slot>,
  closing: Slot,
  shortage: Shortage<Item, Slot>,
) {
  require revision.only_closes(closing), rack.explains_failed_revision(revision, shortage)
  claim rack.explains_staying_open(shortage, closing)

  if every slot: Slot { rack.new_open_places(revision, slot) >= 0 } {
    sum_same(
      shortage.slots,
      slot => rack.new_open_places(revision, slot),
      slot => if slot == closing { 0 } else { rack.open_places(slot) },
    )
  }
}
