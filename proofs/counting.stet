part of slotting

// Lemmas that count the items in a set of slots.

spec fn is_among<Slot: Key>(slot: Slot?, slots: [Slot]) -> Bool {
  slot is some(it_is) and slots.has(it_is)
}

// No arrangement puts more items in some full slots than they have now.
proof fn full_slots_gain_nothing<Item: Key + Copy + Owned, Slot: Key + Copy + Owned>(
  rack: Rack<Item, Slot>,
  arrangement: Map<Item, Slot>,
  relisted: Item,
  slots: [Slot],
) {
  require rack.allows_relisting(arrangement, relisted),
    every slot in slots { rack.bays.has(slot) and rack.is_full(slot) }
  decreases slots.size
  claim arrangement.keys().count(item => is_among(arrangement.get(item), slots))
    <= arrangement.keys().count(item => is_among(rack.slot_of(item), slots))

  items = arrangement.keys()
  if slots.is_empty() {
    count_at_most(
      items,
      item => is_among(arrangement.get(item), slots),
      item => is_among(rack.slot_of(item), slots),
    )
    return
  }

  slot = slots[0]
  rest = slots[1..]
  full_slots_gain_nothing(rack, arrangement, relisted, rest)
  prove every other: Slot { slots.has(other) == (other == slot or rest.has(other)) }
  if rest.has(slot) {
    count_same(
      items,
      item => is_among(arrangement.get(item), slots),
      item => is_among(arrangement.get(item), rest),
    )
    count_same(
      items,
      item => is_among(rack.slot_of(item), slots),
      item => is_among(rack.slot_of(item), rest),
    )
  } else {
    count_at_least(items, rack.bays[slot].occupants.keys(), item => rack.slot_of(item) == slot)
    count_either(
      items,
      item => arrangement.get(item) == slot,
      item => is_among(arrangement.get(item), rest),
      item => is_among(arrangement.get(item), slots),
    )
    count_either(
      items,
      item => rack.slot_of(item) == slot,
      item => is_among(rack.slot_of(item), rest),
      item => is_among(rack.slot_of(item), slots),
    )
  }
}

// If an item goes into some full slots from outside, one of their occupants has to leave them.
proof fn someone_leaves<Item: Key + Copy + Owned, Slot: Key + Copy + Owned>(
  rack: Rack<Item, Slot>,
  arrangement: Map<Item, Slot>,
  item: Item,
  slots: [Slot],
) {
  require rack.allows_relisting(arrangement, item),
    every slot in slots { rack.bays.has(slot) and rack.is_full(slot) }
  require not is_among(rack.slot_of(item), slots), is_among(arrangement.get(item), slots)
  claim any other, entry in rack.entries {
    slots.has(entry.slot) and not is_among(arrangement.get(other), slots)
  }

  full_slots_gain_nothing(rack, arrangement, item, slots)
}

// If each slot takes no more of the items than it has room for, the slots together take no more
// than all of their room.
proof fn slots_take_at_most<Item: Key, Slot: Key>(
  items: [Item],
  place: fn(Item) -> Slot?,
  slots: [Slot],
  room: fn(Slot) -> Int,
) {
  require every slot in slots { items.count(item => place(item) == slot) <= room(slot) }
  decreases slots.size
  claim items.count(item => is_among(place(item), slots)) <= slots.sum(room)

  if slots.last() is some(slot) {
    rest = slots[..slots.size - 1]
    slots_take_at_most(items, place, rest, room)
  }
}
