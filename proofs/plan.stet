part of slotting

// What's known of the plan that a finished draft turns into.

// Whether every arrival is in the draft, and no piece is waiting.
spec fn Draft.is_finished(self) -> Bool {
  @is_sound()
    and @has_no_surplus()
    and (every arrival in @goal.revision.arrivals { @items.has(arrival.item) })
    and @network.has_none_waiting()
}

// Where the draft has one of its items.
spec fn Draft.place(self, item: Item) -> Slot? {
  if @items.find(item) is some(piece) and @network.places.get(piece) is some(node) {
    @slot_at(node)
  } else {
    none
  }
}

// How many of its items the draft has in a slot.
spec fn Draft.load(self, slot: Slot) -> Int { @items.count(item => @place(item) == slot) }

spec fn Draft.price(self, slot: Slot) -> Int { @network.price(@node_of(slot)) }

// Whether it would take a move for an item to end up here.
spec fn Rack.is_move(self, item: Item, to: Slot?) -> Bool {
  @entries.has(item) and @slot_of(item) != to
}

// Whether an item is in a slot that it accepts, and would cost no less in any other.
spec fn Draft.is_best_placed(self, item: Item) -> Bool {
  @goal.is_movable(item)
    and @place(item) is some(slot)
    and @goal.accepted(item).has(slot)
    and every other in @goal.accepted(item) {
      Int(@goal.rack.is_move(item, slot)) + @price(slot)
        <= Int(@goal.rack.is_move(item, other)) + @price(other)
    }
}

// Whether there's one move for each item that the draft has away from its slot, and no other.
spec fn Draft.is_listed_by(self, moves: [Move<Item, Slot>]) -> Bool {
  moves.all_distinct(move => move.item)
    and (every move in moves {
      @goal.rack.slot_of(move.item) == move.from
        and @place(move.item) == move.to
        and move.from != move.to
    })
    and every item in @items {
      if @goal.rack.is_move(item, @place(item)) {
        any move in moves { move.item == item }
      }
    }
}

spec fn Draft.is_in_price_order(self, moves: [Move<Item, Slot>]) -> Bool {
  every j in 0..moves.size {
    every i in 0..j { @price(moves[i].to) <= @price(moves[j].to) }
  }
}

// Whether the plan has the draft's moves in order, and its arrivals' places.
spec fn Draft.is_written_in(self, plan: Plan<Item, Slot>) -> Bool {
  @is_listed_by(plan.moves)
    and @is_in_price_order(plan.moves)
    and plan.slots.size == @goal.revision.arrivals.size
    and every at, arrival in @goal.revision.arrivals { @place(arrival.item) == plan.slots[at] }
}

// A piece accepts the nodes of just the slots that its item accepts.
proof fn choices_are_accepted<Item: Key + Copy + Owned, Slot: Key + Copy + Owned>(
  draft: Draft<Item, Slot>,
  piece: Int,
) {
  require draft.is_faithful(), draft.network.is_piece(piece)
  claim every node in draft.network.pieces[piece].choices {
    draft.slot_at(node) is some(slot) and draft.goal.accepted(draft.items[piece]).has(slot)
  }

  claim every slot in draft.goal.accepted(draft.items[piece]) {
    draft.slots.has(slot) and draft.network.accepts(piece, draft.node_of(slot))
  }
}

proof fn item_is_best_placed<Item: Key + Copy + Owned, Slot: Key + Copy + Owned>(
  draft: Draft<Item, Slot>,
  item: Item,
) {
  require draft.is_finished(), draft.items.has(item)
  claim draft.is_best_placed(item)

  if draft.items.find(item) is some(piece) {
    node = draft.network.places[piece]
    choices_are_accepted(draft, piece)
    prove not draft.network.is_at(piece, nowhere) and draft.network.is_best(piece, node)
  }
}

// A node holds as many pieces as its slot has items.
proof fn load_counts_pieces<Item: Key + Copy + Owned, Slot: Key + Copy + Owned>(
  draft: Draft<Item, Slot>,
  slot: Slot,
) {
  require draft.is_faithful()
  claim draft.load(slot) == draft.network.load(draft.node_of(slot))

  if draft.slots.position(slot) is some(node) {
    pieces = range_list(0, draft.items.size)
    prove every piece in 0..draft.items.size { pieces.has(piece) }

    counts_line_up(
      draft.items,
      item => draft.place(item) == slot,
      pieces,
      piece => draft.network.is_at(piece, node),
    )
    counts_agree(
      pieces,
      piece => draft.network.is_at(piece, node),
      draft.network.held[node],
      _ => true,
    )
  }
}

// A slot is within its quota, and has met it if it has a price.
proof fn load_is_within_quota<Item: Key + Copy + Owned, Slot: Key + Copy + Owned>(
  draft: Draft<Item, Slot>,
  slot: Slot,
) {
  require draft.is_sound(), draft.has_no_surplus()
  claim draft.load(slot) <= draft.quota(slot)
  claim if draft.slots.has(slot) and draft.network.is_full(draft.node_of(slot)) {
    draft.load(slot) == draft.quota(slot)
  }

  load_counts_pieces(draft, slot)
}

// Moves can be counted by their items.
proof fn moves_count_items<Item: Key + Copy + Owned, Slot: Key + Copy + Owned>(
  draft: Draft<Item, Slot>,
  moves: [Move<Item, Slot>],
  passes: fn(Item) -> Bool,
) {
  require draft.is_faithful(), draft.is_listed_by(moves)
  claim moves.count(move => passes(move.item))
    == draft.items.count(item => draft.goal.rack.is_move(item, draft.place(item)) and passes(item))

  counts_agree(
    moves.map(move => move.item),
    passes,
    draft.items,
    item => draft.goal.rack.is_move(item, draft.place(item)) and passes(item),
  )
}

// So can the arrivals' slots.
proof fn slots_count_arrivals<Item: Key + Copy + Owned, Slot: Key + Copy + Owned>(
  draft: Draft<Item, Slot>,
  plan: Plan<Item, Slot>,
  slot: Slot,
) {
  require draft.is_finished(), draft.is_written_in(plan)
  claim plan.slots.count(each => each == slot) == draft.items.count(
    item => not draft.goal.rack.entries.has(item) and draft.place(item) == slot
  )

  arrivals = draft.goal.revision.arrivals.map(arrival => arrival.item)

  counts_agree(
    arrivals,
    item => draft.place(item) == slot,
    draft.items,
    item => not draft.goal.rack.entries.has(item) and draft.place(item) == slot,
  )
}

// The plan leaves a slot with as much room as the draft does.
proof fn plan_fills_as_drafted<Item: Key + Copy + Owned, Slot: Key + Copy + Owned>(
  draft: Draft<Item, Slot>,
  plan: Plan<Item, Slot>,
  slot: Slot,
) {
  require draft.is_finished(), draft.is_written_in(plan)
  claim draft.goal.rack.final_room(draft.goal.revision, plan, slot)
    == draft.quota(slot) - draft.load(slot)

  rack = draft.goal.rack
  items = draft.items
  count_same(plan.moves, move => move.to == slot, move => draft.place(move.item) == slot)
  count_same(plan.moves, move => move.from == slot, move => rack.slot_of(move.item) == slot)
  moves_count_items(draft, plan.moves, item => draft.place(item) == slot)
  moves_count_items(draft, plan.moves, item => rack.slot_of(item) == slot)
  slots_count_arrivals(draft, plan, slot)

  // Those who end up there, and those who left, are those who were there and those who came.
  counts_balance(
    items,
    item => draft.place(item) == slot,
    item => rack.is_move(item, draft.place(item)) and rack.slot_of(item) == slot,
    item => rack.slot_of(item) == slot,
    item => rack.is_move(item, draft.place(item)) and draft.place(item) == slot,
    item => not rack.entries.has(item) and draft.place(item) == slot,
  )
}

// Every move out of a slot comes before any move into it, so the slot is never fuller than it ends
// up.
proof fn move_finds_room<Item: Key + Copy + Owned, Slot: Key + Copy + Owned>(
  draft: Draft<Item, Slot>,
  plan: Plan<Item, Slot>,
  at: Int,
) {
  require draft.is_finished(), draft.is_written_in(plan), 0 <= at < plan.moves.size
  claim draft.goal.rack.room_after(draft.goal.revision, plan.moves[..at], plan.moves[at].to) > 0

  moves = plan.moves
  slot = moves[at].to

  // An item only leaves a slot for one with a lower price.
  prove every move in moves {
    move.from != slot or draft.price(move.to) < draft.price(slot)
  } by {
    item_is_best_placed(draft, move.item)
    prove draft.goal.accepted(move.item).has(move.from)
  }

  // From this move on, the slot only gains.
  prove moves[at..].count(move => move.from == slot) == 0
  plan_fills_as_drafted(draft, plan, slot)
  load_is_within_quota(draft, slot)
}

proof fn plan_can_be_followed<Item: Key + Copy + Owned, Slot: Key + Copy + Owned>(
  draft: Draft<Item, Slot>,
  plan: Plan<Item, Slot>,
) {
  require draft.is_finished(), draft.is_written_in(plan)
  claim draft.goal.rack.can_follow(draft.goal.revision, plan)

  rack = draft.goal.rack
  revision = draft.goal.revision
  prove every move in plan.moves {
    rack.keeps(revision, move.item)
      and not rack.is_pinned(move.item)
      and rack.accepts(move.item, move.to)
  } by {
    item_is_best_placed(draft, move.item)
  }

  prove every at in 0..plan.moves.size {
    rack.room_after(revision, plan.moves[..at], plan.moves[at].to) > 0
  } by {
    move_finds_room(draft, plan, at)
  }

  prove every at in 0..plan.slots.size { revision.arrivals[at].accepted.has(plan.slots[at]) } by {
    item_is_best_placed(draft, revision.arrivals[at].item)
  }

  prove every slot: Slot { rack.final_room(revision, plan, slot) >= 0 } by {
    plan_fills_as_drafted(draft, plan, slot)
    load_is_within_quota(draft, slot)
  }
}

proof fn arrival_keeps_preference<Item: Key + Copy + Owned, Slot: Key + Copy + Owned>(
  draft: Draft<Item, Slot>,
  plan: Plan<Item, Slot>,
  at: Int,
  rank: Int,
) {
  require draft.is_finished(), draft.is_written_in(plan)
  require 0 <= at < plan.slots.size, 0 <= rank < draft.goal.revision.arrivals[at].accepted.size
  claim draft.goal.rack.final_room(
    draft.goal.revision,
    plan,
    draft.goal.revision.arrivals[at].accepted[rank],
  ) == 0 or draft.goal.revision.arrivals[at].accepted[..rank + 1].has(plan.slots[at])

  arrival = draft.goal.revision.arrivals[at]
  arrival_is_movable(draft.goal, at)
  plan_fills_as_drafted(draft, plan, arrival.accepted[rank])
  load_is_within_quota(draft, arrival.accepted[rank])
  if draft.items.find(arrival.item) is some(piece) {
    choices = draft.network.pieces[piece].choices
    node = draft.network.places[piece]
    prove draft.stands_for(draft.network.pieces[piece], arrival.item)
    prove draft.network.pieces[piece].home == nowhere and draft.network.is_preferred(piece, node)
    prove draft.slot_at(choices[rank]) == arrival.accepted[rank]
    if choices[..rank + 1].find(node) is some(own) { prove arrival.accepted[own] == plan.slots[at] }
  }
}

proof fn plan_keeps_preferences<Item: Key + Copy + Owned, Slot: Key + Copy + Owned>(
  draft: Draft<Item, Slot>,
  plan: Plan<Item, Slot>,
) {
  require draft.is_finished(), draft.is_written_in(plan)
  claim draft.goal.rack.keeps_preferences(draft.goal.revision, plan)

  revision = draft.goal.revision
  prove every at, arrival in revision.arrivals {
    every rank, slot in arrival.accepted {
      draft.goal.rack.final_room(revision, plan, slot) == 0
        or arrival.accepted[..rank + 1].has(plan.slots[at])
    }
  } by {
    arrival_keeps_preference(draft, plan, at, rank)
  }
}
