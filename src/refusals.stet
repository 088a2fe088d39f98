part of slotting

// The three shortages that refuse a closing or a revision, in the order that `Goal.plan` tries
// them.

// Refuses the first slot that would keep more pinned items than its new capacity, if there is one.
fn Goal.refuse_pinned_surplus(self, overfull: [Slot]) fails Shortage<Item, Slot> {
  proved require @are_overfull(overfull)
  claim succeeds == every slot: Slot { @rack.new_open_places(@revision, slot) >= 0 }
  claim if fails Shortage(shortage) { @rack.explains_failed_revision(@revision, shortage) }

  prove every slot: Slot {
    @rack.new_open_places(@revision, slot) >= @capacity(slot) - @kept(slot)
  } by {
    pinned_items_are_kept(self, slot)
  }

  for at, slot in overfull {
    invariant every done in overfull[..at] { @rack.new_open_places(@revision, done) >= 0 }

    capacity = @capacity(slot)
    pinned = @pinned_in(slot)
    if pinned.size > capacity {
      fail Shortage { items: pinned, slots: [slot], places: capacity }
    }
  }
}

// Returns the pinned items that a slot keeps.
fn Goal.pinned_in(self, slot: Slot) -> List<Item> {
  claim result == @rack.occupants(slot).filter(item => @rack.stays_pinned(@revision, item))
  claim result.all_distinct(item => item)
  claim result.size == @capacity(slot) - @rack.new_open_places(@revision, slot)

  (@rack.items_in(slot) else []).filter(item => @rack.is_pinned(item) and not @departures.has(item))
}

// Refuses the first arrival that lists no open slot, if there is one.
fn Goal.refuse_stranded(self) fails Shortage<Item, Slot> {
  proved require every slot: Slot { @rack.new_open_places(@revision, slot) >= 0 }
  claim fails == any arrival in @revision.arrivals { @rack.strands(@revision, arrival) }
  claim if fails Shortage(shortage) {
    @rack.explains_failed_revision(@revision, shortage)
      and @rack.singles_out_stranded(@revision, shortage)
  }

  for at, arrival in @revision.arrivals {
    invariant every done in @revision.arrivals[..at] { not @rack.strands(@revision, done) }

    if arrival.accepted.all(slot => @capacity(slot) == 0) {
      slots = Set.of(arrival.accepted).keys()
      proof arrival_is_movable(self, at)
      prove @rack.strands(@revision, arrival)
      prove @revision.arrivals.find_where(each => @rack.strands(@revision, each)) == at
      prove every slot in slots { @rack.new_open_places(@revision, slot) == 0 }
      fail Shortage { items: [arrival.item], slots, places: 0 }
    }
  }
}

// Names the pieces that can go nowhere but the nodes that a search reached. Those that aren't
// waiting have taken all of the places.
fn Draft.shortage_in(self, nodes: [Int]) -> Shortage<Item, Slot> {
  proved require @is_sound(), @has_no_surplus(), @network.is_overcrowded(nodes)
  claim @goal.rack.explains_failed_revision(@goal.revision, result)

  trapped = @pieces_confined_to(nodes)
  items = trapped.map(piece => copy @items[piece])
  slots = nodes.map(node => copy @slots.key_at(node))
  places = trapped.count(piece => not @network.is_waiting(piece))

  prove every slot: Slot { @goal.rack.new_open_places(@goal.revision, slot) >= 0 } by {
    quota_is_open_places(self, slot)
  }

  prove every at, node in nodes {
    @network.load(node) == @goal.rack.new_open_places(@goal.revision, slots[at])
  } by {
    quota_is_open_places(self, slots[at])
    prove @node_of(slots[at]) == node
  }

  proof sums_line_up(
    nodes,
    node => @network.load(node),
    slots,
    slot => @goal.rack.new_open_places(@goal.revision, slot),
  )
  proof loads_add_up(@network, trapped, nodes)
  prove places == trapped.count(piece => is_among(@network.places.get(piece), nodes)) by {
    // A trapped piece that has a place can only be in one of the nodes.
    count_same(
      trapped,
      piece => not @network.is_waiting(piece),
      piece => is_among(@network.places.get(piece), nodes),
    )
  }

  prove places < trapped.size
  prove every at, item in items {
    @goal.is_movable(item) and every slot in @goal.accepted(item) { slots.has(slot) }
  } by {
    choices_are_accepted(self, trapped[at])
    prove @stands_for(@network.pieces[trapped[at]], item)
      and @network.is_confined(trapped[at], nodes)
    prove every slot in @goal.accepted(item) { nodes.has(@node_of(slot)) }
  }

  // Each importer proves this afresh, and for some keys can't without these steps.
  prove items.all_distinct(item => item) by { distinct_picks_differ(@items, trapped, items) }
  prove slots.all_distinct(slot => slot) by { distinct_picks_differ(@slots.keys(), nodes, slots) }
  prove places == slots.sum(slot => @goal.rack.new_open_places(@goal.revision, slot))
  Shortage { items, slots, places }
}

// Returns the pieces that accept only these nodes.
fn Draft.pieces_confined_to(self, nodes: [Int]) -> List<Int> {
  proved require @items.size == @network.pieces.size
  claim result.all_distinct(piece => piece)
  claim every piece: Int {
    result.has(piece) == (@network.is_piece(piece) and @network.is_confined(piece, nodes))
  }

  inside = Set.of(nodes)
  @all_pieces().filter(piece => @network.pieces[piece].choices.all(node => inside.has(node)))
}
