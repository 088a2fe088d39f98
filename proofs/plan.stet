part of slotting

// What's known of the moves that a finished draft turns into.

// Whether there's one move for each item that the draft has away from its slot, and no other.
spec fn Draft.is_listed_by(self, moves: [Move<Item, Slot>]) -> Bool {
  moves.all_distinct(move => move.item)
    and (every move in moves {
      @goal.rack.slot_of(move.item) == move.from
        and @place(move.item) == move.to
        and move.from != move.to
    })
    and every item: Item {
      if @goal.rack.slot_of(item) is some(from) and @place(item) is some(to) {
        from == to or any move in moves { move.item == item }
      }
    }
}

spec fn Draft.is_in_price_order(self, moves: [Move<Item, Slot>]) -> Bool {
  every j in 0..moves.size {
    every i in 0..j { @price(moves[i].to) <= @price(moves[j].to) }
  }
}

// If no item moves twice, each ends up where its move takes it, or else stays.
proof fn single_moves_arrive<Item: Key + Copy + Owned, Slot: Key + Copy + Owned>(
  rack: Rack<Item, Slot>,
  moves: [Move<Item, Slot>],
) {
  require moves.all_distinct(move => move.item)
  decreases moves.size
  claim every move in moves { rack.slot_after(moves, move.item) == move.to }
  claim every item: Item {
    rack.slot_after(moves, item) == rack.slot_of(item) or any move in moves { move.item == item }
  }

  if not moves.is_empty() { single_moves_arrive(rack, moves[..moves.size - 1]) }
}

// Counting the moves in and out of a slot gives the number of items that end up there.
proof fn load_after_counts_items<Item: Key + Copy + Owned, Slot: Key + Copy + Owned>(
  rack: Rack<Item, Slot>,
  moves: [Move<Item, Slot>],
  slot: Slot,
) {
  require moves.all_distinct(move => move.item),
    every move in moves { rack.slot_of(move.item) == move.from }
  decreases moves.size
  claim rack.load_after(moves, slot)
    == rack.entries.keys().count(item => rack.slot_after(moves, item) == slot)

  items = rack.entries.keys()
  if moves.last() is some(last) {
    earlier = moves[..moves.size - 1]
    load_after_counts_items(rack, earlier, slot)
    single_moves_arrive(rack, earlier)
    count_differs_for(
      items,
      last.item,
      item => rack.slot_after(moves, item) == slot,
      item => rack.slot_after(earlier, item) == slot,
    )
  } else {
    load_counts_items(rack, slot)
    count_same(
      items,
      item => rack.slot_after(moves, item) == slot,
      item => rack.slot_of(item) == slot,
    )
  }
}

// The moves leave each slot with as many items as the draft has there.
proof fn plan_fills_as_drafted<Item: Key + Copy + Owned, Slot: Key + Copy + Owned>(
  draft: Draft<Item, Slot>,
  moves: [Move<Item, Slot>],
  slot: Slot,
) {
  require draft.is_listed_by(moves)
  claim draft.goal.rack.load_after(moves, slot) == draft.load(slot)

  rack = draft.goal.rack
  single_moves_arrive(rack, moves)
  load_after_counts_items(rack, moves, slot)
  prove every item: Item { rack.slot_after(moves, item) == draft.place(item) }
}

// Every move out of a slot comes before any move into it, so the slot is never fuller than it ends
// up.
proof fn move_finds_room<Item: Key + Copy + Owned, Slot: Key + Copy + Owned>(
  draft: Draft<Item, Slot>,
  moves: [Move<Item, Slot>],
  at: Int,
) {
  require draft.is_sound(),
    draft.is_listed_by(moves),
    draft.is_in_price_order(moves),
    0 <= at < moves.size
  claim draft.goal.rack.load_after(moves[..at], moves[at].to)
    < (draft.goal.rack.capacity_of(moves[at].to) else 0)

  slot = moves[at].to
  later = moves[at..]
  prove draft.can_enter(moves[at].item, slot)

  // An item only leaves an open slot for one with a lower price.
  prove every move in moves {
    move.from != slot or draft.price(move.to) < draft.price(slot)
  } by {
    prove draft.is_best(move.item, move.to)
  }

  // From this move on, the slot only gains.
  prove later.count(move => move.from == slot) == 0
  plan_fills_as_drafted(draft, moves, slot)
}

proof fn plan_is_workable<Item: Key + Copy + Owned, Slot: Key + Copy + Owned>(
  draft: Draft<Item, Slot>,
  moves: [Move<Item, Slot>],
  closing: Slot,
) {
  require draft.is_sound(), draft.is_listed_by(moves), draft.is_in_price_order(moves)
  claim draft.goal.rack.is_workable(moves)
    and draft.goal.rack.load_after(moves, closing) == draft.load(closing)

  rack = draft.goal.rack
  plan_fills_as_drafted(draft, moves, closing)
  prove every at in 0..moves.size {
    rack.slot_after(moves[..at], moves[at].item) == moves[at].from
  } by {
    single_moves_arrive(rack, moves[..at])
  }

  prove every at in 0..moves.size {
    rack.load_after(moves[..at], moves[at].to) < (rack.capacity_of(moves[at].to) else 0)
  } by {
    move_finds_room(draft, moves, at)
  }
}
