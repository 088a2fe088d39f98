part of slotting

// The terms that the claims are written in. None of this is compiled.

pub spec fn Rack.accepts(self, item: Item, slot: Slot) -> Bool {
  @entries.get(item) is some(entry) and entry.accepted.has(slot)
}

pub spec fn Rack.occupants(self, slot: Slot) -> [Item] {
  claim result.all_distinct(item => item) and result.size == @load(slot)
  claim every item: Item { result.has(item) == (@slot_of(item) == slot) }

  if @bays.get(slot) is some(bay) { bay.occupants.keys() } else { [] }
}

// How many items a slot holds.
pub spec fn Rack.load(self, slot: Slot) -> Int { @bays.get(slot)?.occupants.size else 0 }

pub spec fn Rack.is_full(self, slot: Slot) -> Bool { @load(slot) >= (@capacity_of(slot) else 0) }

// Whether an item accepts the same slots and has the same pin in both racks, or is in neither.
pub spec fn Rack.has_same_terms(self, other: Rack<Item, Slot>, item: Item) -> Bool {
  match @entries.get(item) {
    some(entry) => other.entries.get(item) is some(same)
      and same.accepted == entry.accepted
      and same.is_pinned == entry.is_pinned
    none => not other.entries.has(item)
  }
}

// Whether the racks differ in nothing but this item's pin.
pub spec fn Rack.is_same_but_for_pin(self, other: Rack<Item, Slot>, item: Item) -> Bool {
  identical(@bays, other.bays)
    and @entries.get(item)?.accepted == other.entries.get(item)?.accepted
    and @slot_of(item) == other.slot_of(item)
    and every rest: Item {
      rest == item or @entries.get(rest) == other.entries.get(rest)
    }
}

// Where an item would be after these moves.
pub spec fn Rack.slot_after(self, moves: [Move<Item, Slot>], item: Item) -> Slot? {
  last = moves.last() else return @slot_of(item)
  if last.item == item { last.to } else { @slot_after(moves[..moves.size - 1], item) }
}

// How many items a slot would hold after these moves.
pub spec fn Rack.load_after(self, moves: [Move<Item, Slot>], slot: Slot) -> Int {
  @load(slot) + moves.count(move => move.to == slot) - moves.count(move => move.from == slot)
}

// Whether the moves can be made in this order. Each takes an unpinned item from where it is by then
// to a slot that it accepts, and that has room by then.
pub spec fn Rack.is_workable(self, moves: [Move<Item, Slot>]) -> Bool {
  every at, move in moves {
    not @is_pinned(move.item)
      and @slot_after(moves[..at], move.item) == move.from
      and @accepts(move.item, move.to)
      and @load_after(moves[..at], move.to) < (@capacity_of(move.to) else 0)
  }
}

// The same, once this item has been taken out. The moves are of other items, and may use its place.
pub spec fn Rack.is_workable_without(self, item: Item, moves: [Move<Item, Slot>]) -> Bool {
  every at, move in moves {
    move.item != item
      and not @is_pinned(move.item)
      and @slot_after(moves[..at], move.item) == move.from
      and @accepts(move.item, move.to)
      and @load_after(moves[..at], move.to) - Int(@slot_of(item) == move.to)
        < (@capacity_of(move.to) else 0)
  }
}

// Whether the rack's items could be put where this arrangement says: each in a slot that it
// accepts, the pinned ones where they are now, and no slot over capacity. It may have other items
// too.
pub spec fn Rack.allows(self, arrangement: Map<Item, Slot>) -> Bool {
  @allows_relisting(arrangement, none)
}

// The same, but an item that's getting a new list isn't held to its old one.
pub spec fn Rack.allows_relisting(self, arrangement: Map<Item, Slot>, relisted: Item?) -> Bool {
  (every item, entry in @entries {
    arrangement.get(item) is some(slot)
      and (entry.accepted.has(slot) or relisted == item)
      and (slot == entry.slot or not entry.is_pinned)
  })
    and every slot, bay in @bays {
      arrangement.keys().count(item => arrangement.get(item) == slot) <= bay.capacity
    }
}

// Whether the rack allows the arrangement, and it has this item in one of these slots. The item is
// new, or these slots are its new list.
pub spec fn Rack.makes_room(
  self,
  arrangement: Map<Item, Slot>,
  item: Item,
  accepted: [Slot],
) -> Bool {
  @allows_relisting(arrangement, item)
    and arrangement.get(item) is some(slot)
    and accepted.has(slot)
}

// Whether the rack allows the arrangement, and it has none of the rack's items in this slot.
pub spec fn Rack.vacates(self, arrangement: Map<Item, Slot>, slot: Slot) -> Bool {
  @allows(arrangement) and every item, _ in @entries { arrangement.get(item) != slot }
}

// How many of the rack's items the arrangement has in another slot.
pub spec fn Rack.count_moved(self, arrangement: Map<Item, Slot>) -> Int {
  @entries.keys().count(item => arrangement.get(item) != @slot_of(item))
}

// Whether an unpinned item of the rack accepts only these slots.
pub spec fn Rack.is_confined(self, item: Item, slots: [Slot]) -> Bool {
  @entries.get(item) is some(entry)
    and not entry.is_pinned
    and every slot in entry.accepted { slots.has(slot) }
}

// How many of a slot's places aren't held by pinned items.
pub spec fn Rack.open_places(self, slot: Slot) -> Int {
  claim result >= 0

  bay = @bays.get(slot) else return 0
  bay.capacity - bay.occupants.keys().count(item => @is_pinned(item))
}

// Whether a shortage names nothing twice, and has more items than places.
pub spec fn Shortage.is_short<Item: Key, Slot: Key>(self) -> Bool {
  @items.all_distinct(item => item) and @slots.all_distinct(slot => slot) and @places < @items.size
}

// Whether the shortage is a true reason to refuse this item, going by this list.
pub spec fn Rack.explains_refusal(
  self,
  shortage: Shortage<Item, Slot>,
  item: Item,
  accepted: [Slot],
) -> Bool {
  shortage.is_short()
    and shortage.places == shortage.slots.sum(slot => @open_places(slot))
    and shortage.items.has(item)
    and (every slot in accepted { shortage.slots.has(slot) })
    and every other in shortage.items { other == item or @is_confined(other, shortage.slots) }
}

// Whether the shortage is a true reason not to close this slot, which counts as having no places. A
// pinned item in it has nowhere else to go.
pub spec fn Rack.explains_staying_open(
  self,
  shortage: Shortage<Item, Slot>,
  closing: Slot,
) -> Bool {
  shortage.is_short()
    and shortage.places
      == shortage.slots.sum(slot => if slot == closing { 0 } else { @open_places(slot) })
    and every item in shortage.items {
      @is_confined(item, shortage.slots) or (@is_pinned(item) and @slot_of(item) == closing)
    }
}

// The rest are about a revision that's yet to be made.

pub spec fn Revision.brings<Item: Key, Slot: Key>(self, item: Item) -> Bool {
  @arrivals.any(arrival => arrival.item == item)
}

// Whether an item is in the rack, and doesn't depart.
pub spec fn Rack.keeps(self, revision: Revision<Item, Slot>, item: Item) -> Bool {
  @entries.has(item) and not revision.departures.has(item)
}

// Whether the revision chooses this item's slot. It's an arrival, or is kept and isn't pinned.
pub spec fn Rack.can_place(self, revision: Revision<Item, Slot>, item: Item) -> Bool {
  revision.brings(item) or (@keeps(revision, item) and not @is_pinned(item))
}

// The slots that an item of the rack, or an arrival, accepts.
pub spec fn Rack.accepted_by(self, revision: Revision<Item, Slot>, item: Item) -> [Slot] {
  if @entries.get(item) is some(entry) { return entry.accepted }
  if revision.arrivals.first_where(arrival => arrival.item == item) is some(arrival) {
    arrival.accepted
  } else {
    []
  }
}

// A slot's new capacity, or none if it's still undeclared.
pub spec fn Rack.new_capacity(self, revision: Revision<Item, Slot>, slot: Slot) -> Size? {
  if revision.capacities.first_where(change => change.slot == slot) is some(change) {
    change.capacity
  } else {
    @capacity_of(slot)
  }
}

pub spec fn Rack.finds_no_mistake_in(self, revision: Revision<Item, Slot>) -> Bool {
  revision.departures.all_distinct(item => item)
    and revision.capacities.all_distinct(change => change.slot)
    and revision.arrivals.all_distinct(arrival => arrival.item)
    and (every item in revision.departures { @entries.has(item) })
    and every arrival in revision.arrivals {
      not @entries.has(arrival.item)
        and every slot in arrival.accepted { @new_capacity(revision, slot) is not none }
    }
}

// How many items a slot holds once the departures have gone.
pub spec fn Rack.kept_load(self, revision: Revision<Item, Slot>, slot: Slot) -> Int {
  @load(slot) - revision.departures.count(item => @slot_of(item) == slot)
}

// How many more it has room for under its new capacity, after these moves too. That's negative
// while it has a surplus.
pub spec fn Rack.room_after(
  self,
  revision: Revision<Item, Slot>,
  moves: [Move<Item, Slot>],
  slot: Slot,
) -> Int {
  (@new_capacity(revision, slot) else 0)
    - @kept_load(revision, slot)
    - moves.count(move => move.to == slot)
    + moves.count(move => move.from == slot)
}

// How many of a slot's places end up free.
pub spec fn Rack.final_room(
  self,
  revision: Revision<Item, Slot>,
  plan: Plan<Item, Slot>,
  slot: Slot,
) -> Int {
  @room_after(revision, plan.moves, slot) - plan.slots.count(each => each == slot)
}

// Whether the moves can be made in this order, once the departures have gone. Each takes a
// different unpinned item to another slot that it accepts, and that's below its new capacity by
// then.
pub spec fn Rack.can_make(self, revision: Revision<Item, Slot>, moves: [Move<Item, Slot>]) -> Bool {
  moves.all_distinct(move => move.item) and every at, move in moves {
    @keeps(revision, move.item)
      and not @is_pinned(move.item)
      and @slot_of(move.item) == move.from
      and move.to != move.from
      and @accepts(move.item, move.to)
      and @room_after(revision, moves[..at], move.to) > 0
  }
}

// Whether a plan can be carried out. Each arrival gets a slot that it accepts, and no slot ends
// over its new capacity.
pub spec fn Rack.can_follow(self, revision: Revision<Item, Slot>, plan: Plan<Item, Slot>) -> Bool {
  @can_make(revision, plan.moves)
    and plan.slots.size == revision.arrivals.size
    and (every at, arrival in revision.arrivals { arrival.accepted.has(plan.slots[at]) })
    and every slot: Slot { @final_room(revision, plan, slot) >= 0 }
}

// Whether every slot that an arrival lists before its own ends up full.
pub spec fn Rack.keeps_preferences(
  self,
  revision: Revision<Item, Slot>,
  plan: Plan<Item, Slot>,
) -> Bool {
  plan.slots.size == revision.arrivals.size and every at, arrival in revision.arrivals {
    every rank, slot in arrival.accepted {
      @final_room(revision, plan, slot) == 0 or arrival.accepted[..rank + 1].has(plan.slots[at])
    }
  }
}

// Whether an item is in the rack after the revision.
pub spec fn Rack.will_have(self, revision: Revision<Item, Slot>, item: Item) -> Bool {
  @keeps(revision, item) or revision.brings(item)
}

// Whether the revision could end with its items where this arrangement says: each in a slot that it
// accepts, the pinned ones where they are now, and no slot over its new capacity. Any other items
// in the arrangement are ignored.
pub spec fn Rack.could_become(
  self,
  revision: Revision<Item, Slot>,
  arrangement: Map<Item, Slot>,
) -> Bool {
  (every item: Item {
    if @will_have(revision, item) {
      arrangement.get(item) is some(slot)
        and @accepted_by(revision, item).has(slot)
        and (@slot_of(item) == slot or not @is_pinned(item))
    }
  })
    and every slot: Slot {
      arrangement.keys().count(item => @will_have(revision, item) and arrangement.get(item) == slot)
        <= (@new_capacity(revision, slot) else 0)
    }
}

// How many of the items that the revision keeps the arrangement has in another slot.
pub spec fn Rack.count_rehoused(
  self,
  revision: Revision<Item, Slot>,
  arrangement: Map<Item, Slot>,
) -> Int {
  @entries.keys().count(item => @keeps(revision, item) and arrangement.get(item) != @slot_of(item))
}

pub spec fn Rack.stays_pinned(self, revision: Revision<Item, Slot>, item: Item) -> Bool {
  @is_pinned(item) and not revision.departures.has(item)
}

// How many of a slot's places under its new capacity aren't held by pinned items. That's negative
// if it keeps too many of those.
pub spec fn Rack.new_open_places(self, revision: Revision<Item, Slot>, slot: Slot) -> Int {
  (@new_capacity(revision, slot) else 0)
    - @occupants(slot).count(item => @stays_pinned(revision, item))
}

// Whether the shortage is a true reason to refuse this revision. If any slot would keep too many
// pinned items, it has to be about one of those slots.
pub spec fn Rack.explains_failed_revision(
  self,
  revision: Revision<Item, Slot>,
  shortage: Shortage<Item, Slot>,
) -> Bool {
  shortage.is_short()
    and if every slot: Slot { @new_open_places(revision, slot) >= 0 } {
      shortage.places == shortage.slots.sum(slot => @new_open_places(revision, slot))
        and every item in shortage.items {
          @can_place(revision, item)
            and every slot in @accepted_by(revision, item) { shortage.slots.has(slot) }
        }
    } else {
      shortage.slots is [slot]
        and @new_capacity(revision, slot) == shortage.places
        and shortage.items == @occupants(slot).filter(item => @stays_pinned(revision, item))
    }
}

// Whether an arrival lists no slot that's open under the new capacities.
pub spec fn Rack.strands(
  self,
  revision: Revision<Item, Slot>,
  arrival: Arrival<Item, Slot>,
) -> Bool {
  every slot in arrival.accepted { (@new_capacity(revision, slot) else 0) == 0 }
}

// Whether the shortage names just the first such arrival and the slots that it lists, if there is
// one and no slot would keep too many pinned items.
pub spec fn Rack.singles_out_stranded(
  self,
  revision: Revision<Item, Slot>,
  shortage: Shortage<Item, Slot>,
) -> Bool {
  first = revision.arrivals.first_where(arrival => @strands(revision, arrival)) else return true
  (any slot: Slot { @new_open_places(revision, slot) < 0 })
    or (shortage.items == [first.item]
      and shortage.places == 0
      and every slot: Slot { shortage.slots.has(slot) == first.accepted.has(slot) })
}

// Whether no slot has a surplus, and these are where the arrivals go if each in turn takes the
// first of its slots that has room.
pub spec fn Rack.is_first_fit(self, revision: Revision<Item, Slot>, slots: [Slot]) -> Bool {
  (every slot: Slot { @room_after(revision, [], slot) >= 0 })
    and slots.size == revision.arrivals.size
    and every at, arrival in revision.arrivals {
      arrival.accepted.first_where(
        slot => slots[..at].count(each => each == slot) < @room_after(revision, [], slot)
      ) == slots[at]
    }
}

// Whether this is the earlier rack once the revision has been made by this plan.
pub spec fn Rack.is_revision_of(
  self,
  earlier: Rack<Item, Slot>,
  revision: Revision<Item, Slot>,
  plan: Plan<Item, Slot>,
) -> Bool {
  (every item: Item { @entries.has(item) == earlier.will_have(revision, item) })
    and (every item: Item {
      if earlier.keeps(revision, item) {
        @has_same_terms(earlier, item) and @slot_of(item) == earlier.slot_after(plan.moves, item)
      }
    })
    and (every at, arrival in revision.arrivals {
      @entries.get(arrival.item) is some(entry)
        and plan.slots.get(at) == entry.slot
        and entry.accepted == arrival.accepted
        and not entry.is_pinned
    })
    and every slot: Slot {
      @capacity_of(slot) == earlier.new_capacity(revision, slot)
        and @load(slot) == (@capacity_of(slot) else 0) - earlier.final_room(revision, plan, slot)
    }
}
