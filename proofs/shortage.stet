part of slotting

// Why a shortage settles the matter.

// If each slot takes no more of the items than it has room for, the slots together take no more
// than all of their room.
proof fn slots_take_at_most<Item: Key, Slot: Key>(
  items: [Item],
  place: fn(Item) -> Slot?,
  slots: [Slot],
  room: fn(Slot) -> Int,
) {
  require every slot in slots { items.count(item => place(item) == slot) <= room(slot) }
  decreases slots.size
  claim items.count(item => is_among(place(item), slots)) <= slots.sum(room)

  if slots.last() is some(slot) {
    rest = slots[..slots.size - 1]
    slots_take_at_most(items, place, rest, room)
    prove every other: Slot { slots.has(other) == (other == slot or rest.has(other)) }
    count_any_of(
      items,
      item => place(item) == slot,
      item => is_among(place(item), rest),
      item => is_among(place(item), slots),
    )
  } else {
    count_range(items, item => is_among(place(item), slots))
  }
}

proof fn count_any_of<T: Exact>(
  xs: [T],
  first: fn(T) -> Bool,
  second: fn(T) -> Bool,
  either: fn(T) -> Bool,
) {
  require every x in xs { either(x) == (first(x) or second(x)) }
  claim xs.count(either) <= xs.count(first) + xs.count(second)
}

// No arrangement puts more unpinned items in a slot than it has open places.
proof fn open_places_suffice<Item: Key + Copy + Owned, Slot: Key + Copy + Owned>(
  rack: Rack<Item, Slot>,
  arrangement: Map<Item, Slot>,
  items: [Item],
  slot: Slot,
) {
  require rack.allows(arrangement), items.all_distinct(item => item)
  require every item in items { rack.entries.has(item) and not rack.is_pinned(item) }
  claim items.count(item => arrangement.get(item) == slot) <= rack.open_places(slot)

  if rack.bays.get(slot) is some(bay) {
    placed = items.filter(item => arrangement.get(item) == slot)
    pinned = bay.occupants.keys().filter(item => rack.is_pinned(item))
    prove placed.all_distinct(item => item)
    prove pinned.all_distinct(item => item)
    prove every item in placed { not rack.is_pinned(item) and arrangement.get(item) == slot }
    prove every item in pinned { rack.is_pinned(item) and arrangement.get(item) == slot }
    count_at_least(arrangement.keys(), placed + pinned, item => arrangement.get(item) == slot)
  } else {
    prove every item in items { arrangement.get(item) != slot }
  }
}

// If a shortage is a true reason not to close a slot, no arrangement empties that slot.
pub proof fn shortage_rules_out_closing<Item: Key + Copy + Owned, Slot: Key + Copy + Owned>(
  rack: Rack<Item, Slot>,
  shortage: Shortage<Item, Slot>,
  closing: Slot,
  arrangement: Map<Item, Slot>,
) {
  require rack.explains_staying_open(shortage, closing)
  claim not rack.vacates(arrangement, closing)

  if rack.vacates(arrangement, closing) {
    items = shortage.items
    prove every item in items { rack.is_confined(item, shortage.slots) }
    prove every slot in shortage.slots {
      items.count(item => arrangement.get(item) == slot)
        <= if slot == closing { 0 } else { rack.open_places(slot) }
    } by {
      open_places_suffice(rack, arrangement, items, slot)
      count_range(items, item => arrangement.get(item) == slot)
    }

    slots_take_at_most(
      items,
      item => arrangement.get(item),
      shortage.slots,
      slot => if slot == closing { 0 } else { rack.open_places(slot) },
    )
    prove every item in items { is_among(arrangement.get(item), shortage.slots) }
    prove items.count(item => is_among(arrangement.get(item), shortage.slots)) == items.size
  }
}
