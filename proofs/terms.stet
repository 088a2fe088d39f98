part of slotting

// The public lemmas, which show that the terms in src/terms.stet mean what their names say. They're
// for a reader who wants to trust the claims, and for an importer to cite in a proof of its own. So
// they're kept, and proved, even though nothing in the package calls most of them.

// The claims about the fewest moves would say nothing if `allows` asked too much. It doesn't, since
// every rack allows the arrangement that it has.
pub proof fn allows_own_arrangement<Item: Key + Copy + Owned, Slot: Key + Copy + Owned>(
  rack: Rack<Item, Slot>,
  arrangement: Map<Item, Slot>,
) {
  require every item: Item { arrangement.get(item) == rack.slot_of(item) }
  claim rack.allows(arrangement)

  prove every slot, bay in rack.bays {
    arrangement.keys().count(item => arrangement.get(item) == slot) <= bay.capacity
  } by {
    prove every item in arrangement.keys() {
      arrangement.get(item) != slot or bay.occupants.keys().has(item)
    }

    count_fits_in(arrangement.keys(), item => arrangement.get(item) == slot, bay.occupants.keys())
  }
}

// Nor does it only allow that one. Any other rack will do, if it has these items on the same terms,
// with the pinned ones in the same slots, and its slots are no larger.
pub proof fn allows_any_rearrangement<Item: Key + Copy + Owned, Slot: Key + Copy + Owned>(
  rack: Rack<Item, Slot>,
  other: Rack<Item, Slot>,
  arrangement: Map<Item, Slot>,
) {
  require every item: Item { arrangement.get(item) == other.slot_of(item) }
  require every item in rack.items() {
    rack.has_same_terms(other, item)
      and (other.slot_of(item) == rack.slot_of(item) or not rack.is_pinned(item))
  }

  require every slot in rack.slots() {
    other.capacity_of(slot) is some(capacity) and capacity <= (rack.capacity_of(slot) else 0)
  }

  claim rack.allows(arrangement)

  allows_own_arrangement(other, arrangement)
}

// The same goes for giving an item a list. The other rack can have it in any slot on that list,
// unless it's pinned.
pub proof fn any_rack_makes_room<Item: Key + Copy + Owned, Slot: Key + Copy + Owned>(
  rack: Rack<Item, Slot>,
  item: Item,
  accepted: [Slot],
  other: Rack<Item, Slot>,
  arrangement: Map<Item, Slot>,
) {
  require every each: Item { arrangement.get(each) == other.slot_of(each) }
  require other.slot_of(item) is some(slot) and accepted.has(slot)
  require every each in rack.items() {
    (each == item or rack.has_same_terms(other, each))
      and (other.slot_of(each) == rack.slot_of(each) or not rack.is_pinned(each))
  }

  require every slot in rack.slots() {
    other.capacity_of(slot) is some(capacity) and capacity <= (rack.capacity_of(slot) else 0)
  }

  claim rack.makes_room(arrangement, item, accepted)

  allows_own_arrangement(other, arrangement)
}

// The same goes for a revision. Any rack will do, if it has the revision's items on their terms,
// with the pinned ones in the same slots, and its slots are no larger than the revision makes them.
pub proof fn could_become_any_rack<Item: Key + Copy + Owned, Slot: Key + Copy + Owned>(
  rack: Rack<Item, Slot>,
  revision: Revision<Item, Slot>,
  other: Rack<Item, Slot>,
  arrangement: Map<Item, Slot>,
) {
  require every item: Item { arrangement.get(item) == other.slot_of(item) }
  require every item: Item {
    if rack.will_have(revision, item) {
      other.entries.get(item) is some(entry)
        and entry.accepted == rack.accepted_by(revision, item)
        and (other.slot_of(item) == rack.slot_of(item) or not rack.is_pinned(item))
    }
  }

  require every slot: Slot {
    (other.capacity_of(slot) else 0) <= (rack.new_capacity(revision, slot) else 0)
  }

  claim rack.could_become(revision, arrangement)

  prove every slot: Slot {
    arrangement.keys()
        .count(item => rack.will_have(revision, item) and arrangement.get(item) == slot)
      <= other.load(slot)
  } by {
    count_fits_in(
      arrangement.keys(),
      item => rack.will_have(revision, item) and arrangement.get(item) == slot,
      other.occupants(slot),
    )
  }
}

// If a shortage is a true reason to refuse a revision, no arrangement would work.
pub proof fn shortage_rules_out_revision<Item: Key + Copy + Owned, Slot: Key + Copy + Owned>(
  rack: Rack<Item, Slot>,
  revision: Revision<Item, Slot>,
  shortage: Shortage<Item, Slot>,
  arrangement: Map<Item, Slot>,
) {
  require rack.finds_no_mistake_in(revision), rack.explains_failed_revision(revision, shortage)
  claim not rack.could_become(revision, arrangement)

  if rack.could_become(revision, arrangement) {
    prove every slot: Slot { rack.new_open_places(revision, slot) >= 0 } by {
      open_places_suffice(rack, revision, arrangement, [], slot)
    }

    items = shortage.items
    prove every slot in shortage.slots {
      items.count(item => arrangement.get(item) == slot) <= rack.new_open_places(revision, slot)
    } by {
      // Each of the shortage's slots takes no more of its items than it has open places.
      open_places_suffice(rack, revision, arrangement, items, slot)
    }

    slots_take_at_most(
      items,
      item => arrangement.get(item),
      shortage.slots,
      slot => rack.new_open_places(revision, slot),
    )
  }
}

// If a shortage is a true reason not to close a slot, no arrangement empties that slot. `close` has
// no need of this, since it's a revision. It's for an importer that holds a shortage, and wants to
// prove from that alone that the slot can't be closed, as slow/own_claim.sh does.
pub proof fn shortage_rules_out_closing<Item: Key + Copy + Owned, Slot: Key + Copy + Owned>(
  rack: Rack<Item, Slot>,
  shortage: Shortage<Item, Slot>,
  closing: Slot,
  arrangement: Map<Item, Slot>,
) {
  require rack.explains_staying_open(shortage, closing)
  claim not rack.vacates(arrangement, closing)

  if rack.vacates(arrangement, closing) {
    revision = Revision<Item, Slot> { capacities: [Capacity { slot: closing, capacity: 0 }] }
    vacating_is_closing(rack, revision, closing, arrangement)
    prove every slot: Slot {
      rack.new_open_places(revision, slot)
        == if slot == closing { 0 } else { rack.open_places(slot) }
    } by {
      open_places_suffice(rack, revision, arrangement, [], slot)
    }

    shortage_rules_out_revision(rack, revision, shortage, arrangement)
  }
}
