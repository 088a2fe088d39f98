part of slotting

// Turns a rack and a goal into a network, in which the surpluses and the arrivals wait for places.
// It only reads the rack, and only as far as it has to: a slot's occupants join the network when
// the slot has a surplus, or a search finds it full.

type Draft<Item: Key + Copy + Owned, Slot: Key + Copy + Owned> {
  goal: read Goal<Item, Slot>,
  // An item's position here is its piece's number, and a slot's is its node's.
  items: List<Item> = [],
  slots: Set<Slot> = Set(),
  network: Network = Network {},
}

// Returns a slot's node, which it adds if the slot is new to the draft.
fn Draft.node_for(edit self, slot: Slot) -> Int {
  spec start = old self

  proved require start.is_faithful(), start.network.is_sound(), start.goal.is_declared(slot)
  claim @slot_at(result) == slot
  claim @is_faithful() and @network.is_sound() and @has_only_gained_nodes(start)

  if @slots.position(slot) is some(node) { return node }
  @slots.add(slot)
  @network.add_node(@goal.capacity(slot) - @goal.kept_in(slot))
  @slots.size - 1
}

fn Draft.add_item(edit self, item: Item, home: Int, accepted: [Slot]) {
  spec start = old self

  proved require start.is_faithful(), start.network.is_sound()
  proved require start.goal.is_movable(item),
    not start.items.has(item),
    accepted == start.goal.accepted(item)
  proved require start.slot_at(home) == start.goal.rack.slot_of(item),
    home == nowhere or (start.network.is_node(home) and not start.network.has_read(home))
  claim @is_faithful() and @network.is_sound() and @grows_from(start)
  claim @network.extends(start.network) and @has_read_like(start)
  claim @items == start.items + [item] and every other: Item {
    @items.has(other) == (other == item or start.items.has(other))
  }

  claim @network.pieces[start.items.size].home == home
  claim @network.is_at(
    start.items.size,
    if start.network.capacity(home) < 0 { nowhere } else { home },
  )
  claim if home == nowhere {
    every node: Int { @network.load(node) == start.network.load(node) }
  }

  var choices = List<Int>()
  choices.reserve(accepted.size)
  for at, slot in accepted {
    invariant @is_faithful() and @network.is_sound() and @has_only_gained_nodes(start)
    invariant choices.size == at
      and every done, node in choices { @slot_at(node) == accepted[done] }

    spec earlier = @network
    choices.push(@node_for(slot))
    proof extending_adds_up(start.network, earlier, @network)
  }

  spec ready = self
  @items.push(item)
  @network.add_piece(home, choices)
  proof extending_adds_up(start.network, ready.network, @network)
  prove every slot: Slot {
    @count_from(slot) == ready.count_from(slot) + Int(@goal.rack.slot_of(item) == slot)
  }
}

// Makes a piece of each of a node's occupants that may move.
fn Draft.read_node(edit self, node: Int) {
  spec start = old self

  proved require start.is_sound(), start.network.is_node(node)
  claim @is_sound()
    and @grows_from(start)
    and @network.extends(start.network)
    and @network.has_read(node)
  claim if start.network.capacity(node) >= 0 { @network.has_gained_only_in(node, start.network) }
  claim every item in @items { start.items.has(item) or @goal.rack.entries.has(item) }

  if @network.is_read[node] { return }
  goal = @goal
  if goal.rack.bays.get(@slots.key_at(node)) is some(bay) {
    for item in bay.occupants {
      invariant @is_faithful() and @network.is_sound() and @grows_from(start)
      invariant @network.extends(start.network) and @has_read_like(start)
      invariant every other: Item {
        @items.has(other)
          == (start.items.has(other)
            or (@goal.is_movable(other) and bay.occupants.has(other) and not _rest.has(other)))
      }

      invariant if start.network.capacity(node) >= 0 {
        @network.has_gained_only_in(node, start.network)
      }

      spec earlier = @network
      entry = goal.rack.entries[item]
      if not entry.is_pinned and not goal.departures.has(item) {
        @add_item(item, node, entry.accepted)
        proof extending_adds_up(start.network, earlier, @network)
      }
    }
  }

  // Each importer proves this afresh, and without these steps that takes a long search.
  prove every item: Item {
    if @goal.is_movable(item) and @goal.rack.slot_of(item) is some(slot) {
      @items.has(item) == (@node_of(slot) == node or @network.has_read(@node_of(slot)))
    }
  } by {
    if @goal.rack.slot_of(item) is some(home) {
      slots_keep_their_nodes(start, self, home)
      prove @items.has(item) == (start.items.has(item) or home == @slots.key_at(node))
      prove @network.has_read(@node_of(home)) == start.network.has_read(start.node_of(home))
    }
  }

  spec unread = @network
  @network.is_read[node] = true
  prove every other: Int {
    @network.has_read(other) == (other == node or unread.has_read(other))
  }

  prove @network.is_sound()
  prove @is_faithful()
}

// Leaves waiting all of the occupants that the new capacities have no room for.
fn Draft.lift_surpluses(edit self, overfull: [Slot]) {
  spec start = old self
  spec rack = start.goal.rack
  spec revision = start.goal.revision

  proved require start.is_sound(), start.items.is_empty(), start.goal.are_overfull(overfull)
  proved require every slot: Slot { rack.new_open_places(revision, slot) >= 0 }
  claim @is_sound() and @has_no_surplus() and identical(@goal, start.goal)
  claim every item in @items { rack.entries.has(item) }
  claim @items.is_empty() or any slot: Slot { rack.room_after(revision, [], slot) < 0 }

  for at, slot in overfull {
    invariant every other: Slot { overfull[at..].has(other) or @quota(other) >= 0 }

    prove rack.room_after(revision, [], slot) < 0
    @lift_surplus(slot)
  }
}

// Leaves waiting as many of a slot's occupants as it has no room for.
fn Draft.lift_surplus(edit self, slot: Slot) {
  spec start = old self

  proved require start.is_sound(), start.goal.is_declared(slot)
  proved require start.goal.rack.new_open_places(start.goal.revision, slot) >= 0
  claim @is_sound() and @grows_from(start) and @quota(slot) >= 0
  claim every item in @items { start.items.has(item) or @goal.rack.entries.has(item) }

  node = @node_for(slot)
  @read_node(node)
  prove @node_of(slot) == node
  proof quota_is_open_places(self, slot)
}

// Adds the arrivals in turn, as the draft's last pieces.
fn Draft.seat_arrivals(edit self) {
  spec start = old self
  spec rack = start.goal.rack
  spec revision = start.goal.revision

  proved require start.is_sound(), start.has_no_surplus()
  proved require every item in start.items { rack.entries.has(item) }
  proved require start.items.is_empty()
    or any slot: Slot { rack.room_after(revision, [], slot) < 0 }
  claim @is_sound() and @has_no_surplus() and identical(@goal, start.goal)
  claim @items.size == start.items.size + revision.arrivals.size
  claim every at, arrival in revision.arrivals {
    @items[start.items.size + at] == arrival.item and @items.has(arrival.item)
  }

  claim every slots: List<Slot> {
    if rack.is_first_fit(revision, slots) { @has_seated(slots) }
  }

  goal = @goal
  for at, arrival in goal.revision.arrivals {
    invariant @items.size == start.items.size + at and every done in 0..at {
      @items[start.items.size + done] == revision.arrivals[done].item
    }

    invariant every slots: List<Slot> {
      if rack.is_first_fit(revision, slots) { @has_seated(slots[..at]) }
    }

    spec earlier = self
    proof arrival_is_movable(goal, at)
    @seat(arrival)
    prove every slots: List<Slot> {
      if rack.is_first_fit(revision, slots) { @has_seated(slots[..at + 1]) }
    } by {
      seating_keeps_first_fit(earlier, self, slots, at)
    }
  }
}

// Puts an arrival in the first of its slots that has room, or else leaves it waiting.
fn Draft.seat(edit self, arrival: Arrival<Item, Slot>) {
  spec start = old self

  proved require start.is_sound(),
    not start.items.has(arrival.item),
    not start.goal.rack.entries.has(arrival.item)
  proved require start.goal.is_movable(arrival.item),
    arrival.accepted == start.goal.accepted(arrival.item)
  claim @is_sound() and @grows_from(start)
  claim every item: Item {
    @items.has(item) == (item == arrival.item or start.items.has(item))
  }

  claim @has_added(start, arrival)

  piece = @items.size
  @add_item(arrival.item, nowhere, arrival.accepted)
  prove every slot: Slot {
    @network.has_read(@node_of(slot)) == start.network.has_read(start.node_of(slot))
      and @network.load(@node_of(slot)) == start.load(slot)
      and @quota(slot) == start.quota(slot)
  } by {
    load_counts_pieces(start, slot)
    prove start.slots.has(slot) or @node_of(slot) == nowhere or @node_of(slot) >= start.slots.size
  }

  prove @is_sound()
  spec added = self
  spec choices = @network.pieces[piece].choices
  prove @items[piece] == arrival.item and @stands_for(@network.pieces[piece], arrival.item)
  prove every at, node in choices {
    @network.is_full(node)
      == (start.load(arrival.accepted[at]) >= start.quota(arrival.accepted[at]))
  } by {
    prove @node_of(arrival.accepted[at]) == node
  }

  proof firsts_line_up(
    choices,
    node => not @network.is_full(node),
    arrival.accepted,
    slot => start.load(slot) < start.quota(slot),
  )
  prove every item in start.items { @place(item) == start.place(item) } by {
    if start.items.find(item) is some(at) { prove @items[at] == item and @items.find(item) == at }
  }

  if @network.first_with_room(piece) is some(to) {
    @network.follow([Step { piece, from: nowhere, to }])
  }

  prove every item in start.items { @place(item) == added.place(item) }
}

fn Draft.all_pieces(self) -> List<Int> {
  claim result.size == @items.size and every at, piece in result { piece == at }
  claim every piece: Int { result.has(piece) == (0 <= piece < @items.size) }

  List.filled_by(@items.size, piece => piece)
}
