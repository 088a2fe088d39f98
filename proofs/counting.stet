part of slotting

// Lemmas that count the items in a set of slots.

spec fn is_among<Slot: Key>(slot: Slot?, slots: [Slot]) -> Bool {
  slot is some(it_is) and slots.has(it_is)
}

// No arrangement puts more items in some full slots than they have now.
proof fn full_slots_gain_nothing<Item: Key + Copy + Owned, Slot: Key + Copy + Owned>(
  rack: Rack<Item, Slot>,
  arrangement: Map<Item, Slot>,
  relisted: Item,
  slots: [Slot],
) {
  require rack.allows_relisting(arrangement, relisted),
    every slot in slots { rack.bays.has(slot) and rack.is_full(slot) }
  decreases slots.size
  claim arrangement.keys().count(item => is_among(arrangement.get(item), slots))
    <= arrangement.keys().count(item => is_among(rack.slot_of(item), slots))

  items = arrangement.keys()
  if slots.is_empty() {
    count_at_most(
      items,
      item => is_among(arrangement.get(item), slots),
      item => is_among(rack.slot_of(item), slots),
    )
    return
  }

  slot = slots[0]
  rest = slots[1..]
  full_slots_gain_nothing(rack, arrangement, relisted, rest)
  prove every other: Slot { slots.has(other) == (other == slot or rest.has(other)) }
  if rest.has(slot) {
    count_same(
      items,
      item => is_among(arrangement.get(item), slots),
      item => is_among(arrangement.get(item), rest),
    )
    count_same(
      items,
      item => is_among(rack.slot_of(item), slots),
      item => is_among(rack.slot_of(item), rest),
    )
  } else {
    count_at_least(items, rack.bays[slot].occupants.keys(), item => rack.slot_of(item) == slot)
    count_either(
      items,
      item => arrangement.get(item) == slot,
      item => is_among(arrangement.get(item), rest),
      item => is_among(arrangement.get(item), slots),
    )
    count_either(
      items,
      item => rack.slot_of(item) == slot,
      item => is_among(rack.slot_of(item), rest),
      item => is_among(rack.slot_of(item), slots),
    )
  }
}

// If an item goes into some full slots from outside, one of their occupants has to leave them.
proof fn someone_leaves<Item: Key + Copy + Owned, Slot: Key + Copy + Owned>(
  rack: Rack<Item, Slot>,
  arrangement: Map<Item, Slot>,
  item: Item,
  slots: [Slot],
) {
  require rack.allows_relisting(arrangement, item),
    every slot in slots { rack.bays.has(slot) and rack.is_full(slot) }
  require not is_among(rack.slot_of(item), slots), is_among(arrangement.get(item), slots)
  claim any other, entry in rack.entries {
    slots.has(entry.slot) and not is_among(arrangement.get(other), slots)
  }

  full_slots_gain_nothing(rack, arrangement, item, slots)
}

// The claims about the fewest moves would say nothing if `allows` asked too much. It doesn't, since
// every rack allows the arrangement that it has.
pub proof fn allows_own_arrangement<Item: Key + Copy + Owned, Slot: Key + Copy + Owned>(
  rack: Rack<Item, Slot>,
  arrangement: Map<Item, Slot>,
) {
  require every item: Item { arrangement.get(item) == rack.slot_of(item) }
  claim rack.allows(arrangement)

  prove every slot, bay in rack.bays {
    arrangement.keys().count(item => arrangement.get(item) == slot) <= bay.capacity
  } by {
    prove every item in arrangement.keys() {
      arrangement.get(item) != slot or bay.occupants.keys().has(item)
    }

    count_fits_in(arrangement.keys(), item => arrangement.get(item) == slot, bay.occupants.keys())
  }
}

// Nor does it only allow that one. Any other rack will do, if it has these items on the same terms,
// with the pinned ones in the same slots, and its slots are no larger.
pub proof fn allows_any_rearrangement<Item: Key + Copy + Owned, Slot: Key + Copy + Owned>(
  rack: Rack<Item, Slot>,
  other: Rack<Item, Slot>,
  arrangement: Map<Item, Slot>,
) {
  require every item: Item { arrangement.get(item) == other.slot_of(item) }
  require every item in rack.items() {
    rack.has_same_terms(other, item)
      and (other.slot_of(item) == rack.slot_of(item) or not rack.is_pinned(item))
  }

  require every slot in rack.slots() {
    other.capacity_of(slot) is some(capacity) and capacity <= (rack.capacity_of(slot) else 0)
  }

  claim rack.allows(arrangement)

  allows_own_arrangement(other, arrangement)
}

// The same goes for giving an item a list. The other rack can have it in any slot on that list,
// unless it's pinned.
pub proof fn any_rack_makes_room<Item: Key + Copy + Owned, Slot: Key + Copy + Owned>(
  rack: Rack<Item, Slot>,
  item: Item,
  accepted: [Slot],
  other: Rack<Item, Slot>,
  arrangement: Map<Item, Slot>,
) {
  require every each: Item { arrangement.get(each) == other.slot_of(each) }
  require other.slot_of(item) is some(slot) and accepted.has(slot)
  require every each in rack.items() {
    (each == item or rack.has_same_terms(other, each))
      and (other.slot_of(each) == rack.slot_of(each) or not rack.is_pinned(each))
  }

  require every slot in rack.slots() {
    other.capacity_of(slot) is some(capacity) and capacity <= (rack.capacity_of(slot) else 0)
  }

  claim rack.makes_room(arrangement, item, accepted)

  allows_own_arrangement(other, arrangement)
}

// The same goes for a revision. Any rack will do, if it has the revision's items on their terms,
// with the pinned ones in the same slots, and its slots are no larger than the revision makes them.
pub proof fn could_become_any_rack<Item: Key + Copy + Owned, Slot: Key + Copy + Owned>(
  rack: Rack<Item, Slot>,
  revision: Revision<Item, Slot>,
  other: Rack<Item, Slot>,
  arrangement: Map<Item, Slot>,
) {
  require every item: Item { arrangement.get(item) == other.slot_of(item) }
  require every item: Item {
    if rack.will_have(revision, item) {
      other.entries.get(item) is some(entry)
        and entry.accepted == rack.accepted_by(revision, item)
        and (other.slot_of(item) == rack.slot_of(item) or not rack.is_pinned(item))
    }
  }

  require every slot: Slot {
    (other.capacity_of(slot) else 0) <= (rack.new_capacity(revision, slot) else 0)
  }

  claim rack.could_become(revision, arrangement)

  prove every slot: Slot {
    arrangement.keys()
        .count(item => rack.will_have(revision, item) and arrangement.get(item) == slot)
      <= other.load(slot)
  } by {
    count_fits_in(
      arrangement.keys(),
      item => rack.will_have(revision, item) and arrangement.get(item) == slot,
      other.occupants(slot),
    )
  }
}

// If each slot takes no more of the items than it has room for, the slots together take no more
// than all of their room.
proof fn slots_take_at_most<Item: Key, Slot: Key>(
  items: [Item],
  place: fn(Item) -> Slot?,
  slots: [Slot],
  room: fn(Slot) -> Int,
) {
  require every slot in slots { items.count(item => place(item) == slot) <= room(slot) }
  decreases slots.size
  claim items.count(item => is_among(place(item), slots)) <= slots.sum(room)

  if slots.last() is some(slot) {
    rest = slots[..slots.size - 1]
    slots_take_at_most(items, place, rest, room)
  }
}
