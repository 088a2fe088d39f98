part of slotting

// Gathers the items that a refusal names.

// The search for a closing isn't proved, so this counts the items and places from the rack itself.
fn Rack.shortage_on_closing(self, closing: Slot, reached: [Slot]) -> Shortage<Item, Slot> {
  claim @explains_staying_open(result, closing)

  slots = Set.of([closing] + reached).keys()
  if slots.any(slot => not @bays.has(slot)) { panic("a search reaches only declared slots") }
  items = @confined_to(slots)
  places = slots.sum(slot => if slot == closing { 0 } else { @count_open_places(slot) })
  if places >= items.size { panic("a search fails only if there are too few places") }
  Shortage { items, slots, places }
}

fn Rack.count_open_places(self, slot: Slot) -> Int {
  claim result == @open_places(slot)

  @bays[slot].capacity - @bays[slot].occupants.keys().count(item => @is_pinned(item))
}

// Returns the unpinned items that accept only these slots.
fn Rack.confined_to(self, slots: [Slot]) -> List<Item> {
  spec is_trap = (every slot in slots { @is_full(slot) }) and every other, entry in @entries {
    if slots.has(entry.slot) and not entry.is_pinned { @is_confined(other, slots) }
  }

  proved require slots.all_distinct(slot => slot), every slot in slots { @bays.has(slot) }
  claim result.all_distinct(item => item) and every item in result { @is_confined(item, slots) }
  claim if is_trap { result.size == slots.sum(slot => @open_places(slot)) }

  inside = Set.of(slots)
  var items = List<Item>()
  for at, slot in slots {
    invariant items.all_distinct(item => item)
    invariant every item in items {
      @is_confined(item, slots) and is_among(@slot_of(item), slots[..at])
    }

    invariant if is_trap { items.size == slots[..at].sum(each => @open_places(each)) }

    occupants = @bays[slot].occupants.keys()
    confined = occupants.filter(item => @is_confined_in(item, inside))
    prove if is_trap { confined.size == @open_places(slot) } by {
      prove every item in occupants { @is_pinned(item) != @is_confined(item, slots) }
      filter_leaves_the_rest(
        occupants,
        item => @is_confined_in(item, inside),
        item => @is_pinned(item),
      )
    }

    prove confined.all_distinct(item => item)
    items.append(confined)
  }

  items
}

fn Rack.is_confined_in(self, item: Item, slots: Set<Slot>) -> Bool {
  @entries.get(item) is some(entry)
    and not entry.is_pinned
    and entry.accepted.all(slot => slots.has(slot))
}
