part of slotting

// How a draft's network stands for the rack and the revision.

spec fn Goal.is_movable(self, item: Item) -> Bool { @rack.can_place(@revision, item) }

spec fn Goal.accepted(self, item: Item) -> [Slot] { @rack.accepted_by(@revision, item) }

spec fn Goal.is_declared(self, slot: Slot) -> Bool { @rack.bays.has(slot) or @capacities.has(slot) }

spec fn Goal.kept(self, slot: Slot) -> Int { @rack.kept_load(@revision, slot) }

// Whether these are just the slots that have a surplus.
spec fn Goal.are_overfull(self, slots: [Slot]) -> Bool {
  every slot: Slot { slots.has(slot) == (@kept(slot) > @capacity(slot)) }
}

spec fn Draft.slot_at(self, node: Int) -> Slot? {
  if 0 <= node < @slots.size { some(@slots.key_at(node)) } else { none }
}

// A slot's node, or nowhere.
spec fn Draft.node_of(self, slot: Slot) -> Int { @slots.position(slot) else nowhere }

// How many of the draft's items came from a slot.
spec fn Draft.count_from(self, slot: Slot) -> Int {
  @items.count(item => @goal.rack.slot_of(item) == slot)
}

// How many places a slot has for the draft's items.
spec fn Draft.quota(self, slot: Slot) -> Int {
  @goal.capacity(slot) - @goal.kept(slot) + @count_from(slot)
}

// Whether a piece has this item's home and choices.
spec fn Draft.stands_for(self, piece: Piece, item: Item) -> Bool {
  accepted = @goal.accepted(item)
  @goal.is_movable(item)
    and @slot_at(piece.home) == @goal.rack.slot_of(item)
    and piece.choices.size == accepted.size
    and every at, node in piece.choices { @slot_at(node) == accepted[at] }
}

// Whether each piece stands for its item, and each node for its slot.
spec fn Draft.is_faithful(self) -> Bool {
  @items.size == @network.pieces.size
    and @items.all_distinct(item => item)
    and @slots.size == @network.held.size
    and (every at, piece in @network.pieces { @stands_for(piece, @items[at]) })
    and (every node in 0..@slots.size { @network.capacity(node) == @quota(@slots.key_at(node)) })
    and (every slot in @slots { @goal.is_declared(slot) })
    and every slot: Slot { @slots.has(slot) or @count_from(slot) == 0 }
}

// What holds between one change to the draft and the next. An occupant that may move is a piece
// just if its slot has been read.
spec fn Draft.is_sound(self) -> Bool {
  @is_faithful() and @network.is_sound() and every item: Item {
    if @goal.is_movable(item) and @goal.rack.slot_of(item) is some(slot) {
      @items.has(item) == @network.has_read(@node_of(slot))
    }
  }
}

// Whether every slot has room for the occupants that aren't pieces.
spec fn Draft.has_no_surplus(self) -> Bool {
  every slot: Slot { @quota(slot) >= 0 }
}

// Whether this is a later draft for the same goal, in which every item and slot has kept its
// number.
spec fn Draft.grows_from(self, earlier: Draft<Item, Slot>) -> Bool {
  identical(@goal, earlier.goal)
    and earlier.slots.size <= @slots.size
    and (every node in 0..earlier.slots.size { @slots.key_at(node) == earlier.slots.key_at(node) })
    and earlier.items.size <= @items.size
    and (every piece, item in earlier.items { @items[piece] == item })
    and (every item in earlier.items { @items.has(item) })
    and every slot: Slot { @quota(slot) >= earlier.quota(slot) }
}

spec fn Draft.has_read_like(self, earlier: Draft<Item, Slot>) -> Bool {
  every node: Int { @network.has_read(node) == earlier.network.has_read(node) }
}

spec fn Draft.has_only_gained_nodes(self, earlier: Draft<Item, Slot>) -> Bool {
  @grows_from(earlier)
    and identical(@items, earlier.items)
    and @network.extends(earlier.network)
    and @has_read_like(earlier)
    and every node: Int { @network.load(node) == earlier.network.load(node) }
}

// Whether this is a later draft in which no more pieces are waiting.
spec fn Draft.follows_from(self, earlier: Draft<Item, Slot>) -> Bool {
  @grows_from(earlier)
    and earlier.network.pieces.size <= @network.pieces.size
    and every piece: Int {
      earlier.network.is_at(piece, nowhere) or not @network.is_at(piece, nowhere)
    }
}

// Whether a piece accepts only these nodes.
spec fn Network.is_confined(self, piece: Int, nodes: [Int]) -> Bool {
  every node: Int { nodes.has(node) or not @accepts(piece, node) }
}

// Whether these nodes are full of pieces that can't get out of them, and one more is waiting to get
// in.
spec fn Network.is_overcrowded(self, nodes: [Int]) -> Bool {
  nodes.all_distinct(node => node)
    and (every node in nodes { @is_node(node) and @is_full(node) and @has_read(node) })
    and (every piece, place in @places { @is_confined(piece, nodes) or not nodes.has(place) })
    and any piece in 0..@pieces.size { @is_at(piece, nowhere) and @is_confined(piece, nodes) }
}

proof fn slots_keep_their_nodes<Item: Key + Copy + Owned, Slot: Key + Copy + Owned>(
  earlier: Draft<Item, Slot>,
  later: Draft<Item, Slot>,
  slot: Slot,
) {
  require later.grows_from(earlier)
  claim later.node_of(slot) == earlier.node_of(slot)
    or (earlier.node_of(slot) == nowhere and later.node_of(slot) >= earlier.slots.size)
}

proof fn only_declared_slots_are_nodes<Item: Key + Copy + Owned, Slot: Key + Copy + Owned>(
  draft: Draft<Item, Slot>,
) {
  require draft.is_faithful()
  claim draft.slots.size <= draft.goal.rack.bays.size + draft.goal.capacities.size

  declared = draft.goal.rack.bays.keys() + draft.goal.capacities.keys()
  pigeonhole(draft.slots.keys(), slot => slot, declared)
}

proof fn arrival_is_movable<Item: Key + Copy + Owned, Slot: Key + Copy + Owned>(
  goal: Goal<Item, Slot>,
  at: Int,
) {
  require 0 <= at < goal.revision.arrivals.size
  claim goal.is_movable(goal.revision.arrivals[at].item)
    and not goal.rack.entries.has(goal.revision.arrivals[at].item)
  claim goal.accepted(goal.revision.arrivals[at].item) == goal.revision.arrivals[at].accepted
}

// A slot keeps its occupants, apart from its departures.
proof fn kept_counts_occupants<Item: Key + Copy + Owned, Slot: Key + Copy + Owned>(
  goal: Goal<Item, Slot>,
  slot: Slot,
) {
  claim goal.kept(slot) == goal.rack.occupants(slot).count(item => not goal.departures.has(item))

  occupants = goal.rack.occupants(slot)
  counts_agree(
    goal.revision.departures,
    item => goal.rack.slot_of(item) == slot,
    occupants,
    item => goal.departures.has(item),
  )
}
