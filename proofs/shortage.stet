part of slotting

// Why a shortage settles the matter.

// If each slot takes no more of the items than it has room for, the slots together take no more
// than all of their room.
proof fn slots_take_at_most<Item: Key, Slot: Key>(
  items: [Item],
  place: fn(Item) -> Slot?,
  slots: [Slot],
  room: fn(Slot) -> Int,
) {
  require every slot in slots { items.count(item => place(item) == slot) <= room(slot) }
  decreases slots.size
  claim items.count(item => is_among(place(item), slots)) <= slots.sum(room)

  if slots.last() is some(slot) {
    rest = slots[..slots.size - 1]
    slots_take_at_most(items, place, rest, room)
    prove every other: Slot { slots.has(other) == (other == slot or rest.has(other)) }
    count_any_of(
      items,
      item => place(item) == slot,
      item => is_among(place(item), rest),
      item => is_among(place(item), slots),
    )
  } else {
    count_range(items, item => is_among(place(item), slots))
  }
}

proof fn count_any_of<T: Exact>(
  xs: [T],
  first: fn(T) -> Bool,
  second: fn(T) -> Bool,
  either: fn(T) -> Bool,
) {
  require every x in xs { either(x) == (first(x) or second(x)) }
  claim xs.count(either) <= xs.count(first) + xs.count(second)
}

// No arrangement puts more unpinned items in a slot than it has open places.
proof fn open_places_suffice<Item: Key + Copy + Owned, Slot: Key + Copy + Owned>(
  rack: Rack<Item, Slot>,
  arrangement: Map<Item, Slot>,
  items: [Item],
  slot: Slot,
) {
  require rack.allows(arrangement), items.all_distinct(item => item)
  require every item in items { rack.entries.has(item) and not rack.is_pinned(item) }
  claim items.count(item => arrangement.get(item) == slot) <= rack.open_places(slot)

  if rack.bays.get(slot) is some(bay) {
    placed = items.filter(item => arrangement.get(item) == slot)
    pinned = bay.occupants.keys().filter(item => rack.is_pinned(item))
    prove placed.all_distinct(item => item)
    prove pinned.all_distinct(item => item)
    prove every item in placed { not rack.is_pinned(item) and arrangement.get(item) == slot }
    prove every item in pinned { rack.is_pinned(item) and arrangement.get(item) == slot }
    count_at_least(arrangement.keys(), placed + pinned, item => arrangement.get(item) == slot)
  }
}

// If a shortage is a true reason not to close a slot, no arrangement empties that slot.
pub proof fn shortage_rules_out_closing<Item: Key + Copy + Owned, Slot: Key + Copy + Owned>(
  rack: Rack<Item, Slot>,
  shortage: Shortage<Item, Slot>,
  closing: Slot,
  arrangement: Map<Item, Slot>,
) {
  require rack.explains_staying_open(shortage, closing)
  claim not rack.vacates(arrangement, closing)

  if rack.vacates(arrangement, closing) {
    items = shortage.items
    prove every slot in shortage.slots {
      items.count(item => arrangement.get(item) == slot)
        <= if slot == closing { 0 } else { rack.open_places(slot) }
    } by {
      open_places_suffice(rack, arrangement, items, slot)
    }

    slots_take_at_most(
      items,
      item => arrangement.get(item),
      shortage.slots,
      slot => if slot == closing { 0 } else { rack.open_places(slot) },
    )
    prove every item in items { is_among(arrangement.get(item), shortage.slots) }
  }
}

// Whether more items are confined to these slots and the closing one than the others have places
// for.
spec fn Rack.is_overcrowded(self, closing: Slot, others: [Slot]) -> Bool {
  others.all_distinct(slot => slot)
    and @bays.has(closing)
    and (every slot in others { slot != closing and @bays.has(slot) })
    and others.sum(slot => @open_places(slot))
      < @entries.keys().count(item => @is_confined(item, [closing] + others))
}

// A slot that's full in a draft has an unpinned item for each of its open places.
proof fn filled_slot_uses_its_places<Item: Key + Copy + Owned, Slot: Key + Copy + Owned>(
  draft: Draft<Item, Slot>,
  slot: Slot,
) {
  require draft.is_recorded(), draft.is_filled(slot)
  claim draft.goal.rack.open_places(slot)
    <= draft.goal.rack.entries.keys().count(item => draft.can_leave(item, slot))

  rack = draft.goal.rack
  items = rack.entries.keys()
  pinned = rack.bays[slot].occupants.keys().filter(item => rack.is_pinned(item))
  prove items.all_distinct(item => item)
  count_fits_in(items, item => rack.is_pinned(item) and draft.place(item) == slot, pinned)
  count_either(
    items,
    item => draft.can_leave(item, slot),
    item => rack.is_pinned(item) and draft.place(item) == slot,
    item => draft.place(item) == slot,
  )
}

spec fn Draft.can_leave_any(self, item: Item, slots: [Slot]) -> Bool {
  @place(item) is some(slot) and slots.has(slot) and @can_leave(item, slot)
}

proof fn filled_slots_use_their_places<Item: Key + Copy + Owned, Slot: Key + Copy + Owned>(
  draft: Draft<Item, Slot>,
  slots: [Slot],
) {
  require draft.is_recorded(),
    slots.all_distinct(slot => slot),
    every slot in slots { draft.is_filled(slot) }
  decreases slots.size
  claim slots.sum(slot => draft.goal.rack.open_places(slot))
    <= draft.goal.rack.entries.keys().count(item => draft.can_leave_any(item, slots))

  if slots.last() is some(slot) {
    rest = slots[..slots.size - 1]
    filled_slots_use_their_places(draft, rest)
    filled_slot_uses_its_places(draft, slot)
    count_either(
      draft.goal.rack.entries.keys(),
      item => draft.can_leave(item, slot),
      item => draft.can_leave_any(item, rest),
      item => draft.can_leave_any(item, slots),
    )
  }
}

// If a search finds no room, the slots that it reached are full of items that can't get out of
// them, and the occupant that it was for is one too many.
proof fn failed_search_is_overcrowded<Item: Key + Copy + Owned, Slot: Key + Copy + Owned>(
  draft: Draft<Item, Slot>,
  routes: Routes<Item, Slot>,
  closing: Slot,
  occupant: Item,
) {
  require draft.is_recorded(),
    draft.can_leave(occupant, closing),
    draft.has_searched(routes, [occupant], none)
  require every _, route in routes { route.is_settled }
  claim draft.goal.rack.is_overcrowded(closing, routes.keys())

  rack = draft.goal.rack
  reached = routes.keys()
  slots = [closing] + reached
  prove every slot in reached { draft.is_explored(routes, slot) }
  filled_slots_use_their_places(draft, reached)
  prove every slot: Slot { slots.has(slot) == (slot == closing or routes.has(slot)) }

  prove every item: Item {
    if item == occupant or draft.can_leave_any(item, reached) { rack.is_confined(item, slots) }
  }

  prove rack.entries.keys().has(occupant) and not draft.can_leave_any(occupant, reached)
  count_at_most(
    rack.entries.keys(),
    item => draft.can_leave_any(item, reached),
    item => rack.is_confined(item, slots),
  )
}
