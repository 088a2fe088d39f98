part of slotting

// Plans a revision: it drafts the fewest moves that reach the goal, and writes them out in order.
// It only reads the rack.

// The order of the refusals is a rule. `goal_of` has dealt with any mistake, so next come too many
// pinned items in a slot, then an arrival that lists no open slot, and last any other lack of room.
fn Goal.plan(self) -> Plan<Item, Slot> fails Shortage<Item, Slot> {
  claim if succeeds {
    @rack.can_follow(@revision, result) and @rack.keeps_preferences(@revision, result)
  }

  claim if fails Shortage(shortage) { @rack.explains_failed_revision(@revision, shortage) }
  claim if fails Shortage(shortage) { @rack.singles_out_stranded(@revision, shortage) }
  claim every arrangement: Map<Item, Slot> {
    if succeeds and @rack.could_become(@revision, arrangement) {
      result.moves.size <= @rack.count_rehoused(@revision, arrangement)
    }
  }

  claim every slots: List<Slot> {
    if @rack.is_first_fit(@revision, slots) {
      succeeds and result.moves.is_empty() and result.slots == slots
    }
  } by {
    // Each importer proves this afresh, and without this step that takes a long search.
    if @rack.is_first_fit(@revision, slots) { first_fit_is_not_refused(self, slots) }
  }

  overfull = @overfull_slots()
  @refuse_pinned_surplus(overfull)
  @refuse_stranded()

  var draft = Draft { goal: self }
  draft.lift_surpluses(overfull)
  first_arrival = draft.items.size
  draft.seat_arrivals()
  prove every slots: List<Slot> {
    if @rack.is_first_fit(@revision, slots) {
      draft.has_seated(slots) and draft.network.has_none_waiting()
    }
  } by {
    seated_draft_has_none_waiting(draft, slots)
  }

  draft.house_all() catch NoRoom(stuck) { fail draft.shortage_in(stuck.nodes) }
  plan = Plan { moves: draft.moves(), slots: draft.arrival_slots(first_arrival) }

  proof plan_can_be_followed(draft, plan)
  proof plan_keeps_preferences(draft, plan)
  prove every slots: List<Slot> {
    if @rack.is_first_fit(@revision, slots) { plan.moves.is_empty() and plan.slots == slots }
  } by {
    seated_draft_moves_nothing(draft, plan, slots)
  }

  prove every arrangement: Map<Item, Slot> {
    if @rack.could_become(@revision, arrangement) {
      plan.moves.size <= @rack.count_rehoused(@revision, arrangement)
    }
  } by {
    plan_is_shortest(draft, plan.moves, arrangement)
  }

  plan
}

// Returns the draft's moves in a workable order. A piece only leaves its home for a cheaper node,
// so going by the price of the destination puts every move out of a slot before any move into it.
fn Draft.moves(self) -> List<Move<Item, Slot>> {
  proved require @is_finished()
  claim @is_listed_by(result) and @is_in_price_order(result)

  Network { pieces, places, prices, .. } = @network
  moved = @all_pieces()
    .filter(piece => pieces[piece].home != nowhere and pieces[piece].home != places[piece])
  prove moved.all_distinct(piece => piece)
  prove every piece in 0..@items.size {
    moved.has(piece) == @goal.rack.is_move(@items[piece], @place(@items[piece]))
  } by {
    prove @stands_for(pieces[piece], @items[piece])
  }

  var priced = moved.map(piece => (prices[places[piece]], piece))
  prove priced.all_distinct(pair => pair.1)
  prove every at, piece in moved { priced[at].1 == piece }
  prove every piece in moved {
    any pair in priced { pair.1 == piece }
  }

  priced.sort_by(pair => pair.0)
  prove priced.all_distinct(pair => pair.1)
  prove every pair in priced { moved.has(pair.1) and pair.0 == prices[places[pair.1]] }
  prove every piece in moved {
    any pair in priced { pair.1 == piece }
  }

  moves = priced.map(((_, piece)) => Move<Item, Slot> {
    item: @items[piece],
    from: @slots.key_at(pieces[piece].home),
    to: @slots.key_at(places[piece]),
  })

  prove every at, pair in priced {
    moves[at].item == @items[pair.1] and @price(moves[at].to) == pair.0
  }

  // Each importer proves this afresh, and without these steps that takes a long search.
  prove every at, move in moves {
    @goal.rack.slot_of(move.item) == move.from
      and @place(move.item) == move.to
      and move.from != move.to
  } by {
    prove moved.has(priced[at].1) and @items.find(move.item) == priced[at].1
    prove @stands_for(pieces[priced[at].1], move.item)
  }

  prove moves.all_distinct(move => move.item)
  prove every piece, item in @items {
    if @goal.rack.is_move(item, @place(item)) {
      any move in moves { move.item == item }
    }
  } by {
    prove moved.has(piece)
    prove priced.find_where(pair => pair.1 == piece) is some(at) and moves[at].item == item
  }

  moves
}

// Returns the arrivals' slots, given the piece that the first of them is.
fn Draft.arrival_slots(self, first: Int) -> List<Slot> {
  spec arrivals = @goal.revision.arrivals

  proved require @is_finished(), 0 <= first <= @items.size - arrivals.size
  proved require every at, arrival in arrivals { @items[first + at] == arrival.item }
  claim result.size == arrivals.size
    and every at, arrival in arrivals { @place(arrival.item) == result[at] }

  var slots = List<Slot>()
  for at in 0..@goal.revision.arrivals.size {
    invariant slots.size == at and every done, slot in slots { @place(arrivals[done].item) == slot }

    slots.push(@slots.key_at(@network.places[first + at]))
  }

  slots
}
