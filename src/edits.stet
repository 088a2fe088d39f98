part of slotting

// The edits to a rack that carry out an insertion, a change of list, a closing or a revision.

fn Rack.take_out(edit self, items: [Item]) {
  spec start = old self

  proved require items.all_distinct(item => item)
  claim every item: Item {
    @entries.get(item) == if items.has(item) { none } else { start.entries.get(item) }
  }

  claim every slot: Slot {
    @capacity_of(slot) == start.capacity_of(slot)
      and @load(slot) == start.load(slot) - items.count(item => start.slot_of(item) == slot)
  }

  for at, item in items {
    invariant every each: Item {
      @entries.get(each) == if items[..at].has(each) { none } else { start.entries.get(each) }
    }

    prove not items[..at].has(item) and @slot_of(item) == start.slot_of(item)
    _ = @remove(item)
  }
}

// Gives each slot its new capacity, or as near to that as its occupants allow. Declares the new
// ones.
fn Rack.resize(edit self, revision: Revision<Item, Slot>) {
  spec start = old self

  proved require revision.capacities.all_distinct(change => change.slot)
  claim identical(@entries, start.entries)
  claim every slot: Slot {
    @load(slot) == start.load(slot)
      and @capacity_of(slot)
        == start.new_capacity(revision, slot).map(capacity => max(capacity, start.load(slot)))
  }

  for at, change in revision.capacities {
    invariant identical(@entries, start.entries)
      and every slot: Slot { @load(slot) == start.load(slot) }
    invariant every done in revision.capacities[..at] {
      @capacity_of(done.slot) == max(done.capacity, start.load(done.slot))
    }

    invariant every slot: Slot {
      @capacity_of(slot) == start.capacity_of(slot)
        or any done in revision.capacities[..at] { done.slot == slot }
    }

    @set_capacity(change.slot, max(change.capacity, @count_in(change.slot)))
  }
}

fn Rack.set_capacity(edit self, slot: Slot, capacity: Size) {
  proved require @load(slot) <= capacity
  claim identical(@entries, old @entries)
  claim every each: Slot {
    @load(each) == (old self).load(each)
      and @capacity_of(each)
        == if each == slot { some(capacity) } else { (old self).capacity_of(each) }
  }

  edit bay = @bays.get_or_insert(slot, Bay { capacity, occupants: Set() })
  bay.capacity = capacity

  // An emptied Set keeps room for all that it once held.
  if capacity == 0 { bay.occupants = Set() }
}

// Puts each arrival in the slot at the same position.
fn Rack.put_in(edit self, arrivals: [Arrival<Item, Slot>], slots: [Slot]) {
  spec start = old self

  proved require arrivals.all_distinct(arrival => arrival.item), slots.size == arrivals.size
  proved require every at, arrival in arrivals {
    not start.entries.has(arrival.item)
      and arrival.accepted.has(slots[at])
      and every slot in arrival.accepted { start.bays.has(slot) }
  }

  proved require every slot: Slot {
    start.load(slot) + slots.count(each => each == slot) <= (start.capacity_of(slot) else 0)
  }

  claim every at, arrival in arrivals {
    @entries.get(arrival.item) == Entry { slot: slots[at], accepted: arrival.accepted }
  }

  claim every item: Item {
    @entries.get(item) == start.entries.get(item) or arrivals.any(arrival => arrival.item == item)
  }

  claim every slot: Slot {
    @capacity_of(slot) == start.capacity_of(slot)
      and @load(slot) == start.load(slot) + slots.count(each => each == slot)
  }

  for at, arrival in arrivals {
    invariant every done in 0..at {
      @entries.get(arrivals[done].item)
        == Entry { slot: slots[done], accepted: arrivals[done].accepted }
    }

    invariant every item: Item {
      @entries.get(item) == start.entries.get(item) or arrivals[..at].any(done => done.item == item)
    }

    invariant every slot: Slot {
      @capacity_of(slot) == start.capacity_of(slot)
        and @load(slot) == start.load(slot) + slots[..at].count(each => each == slot)
    }

    spec chosen = slots[at]
    prove slots[..at].count(each => each == chosen) < slots.count(each => each == chosen)
    @put(arrival.item, Entry { slot: slots[at], accepted: arrival.accepted })
  }
}

fn Rack.put(edit self, item: Item, take entry: Entry<Slot>) {
  proved require not @entries.has(item), every slot in entry.accepted { @bays.has(slot) }
  proved require entry.accepted.has(entry.slot), not @is_full(entry.slot)

  @bays[entry.slot].occupants.add(item)
  @entries[item] = entry
}

fn Rack.carry_out(edit self, moves: [Move<Item, Slot>]) {
  spec start = old self

  proved require start.is_workable(moves)
  claim every item: Item {
    @has_same_terms(start, item) and @slot_of(item) == start.slot_after(moves, item)
  }

  claim every item: Item {
    if start.is_pinned(item) { @slot_of(item) == start.slot_of(item) }
  }

  claim every slot: Slot {
    @capacity_of(slot) == start.capacity_of(slot) and @load(slot) == start.load_after(moves, slot)
  }

  for at, move in moves {
    invariant every item: Item {
      @has_same_terms(start, item) and @slot_of(item) == start.slot_after(moves[..at], item)
    }

    invariant every slot: Slot {
      @capacity_of(slot) == start.capacity_of(slot)
        and @load(slot) == start.load_after(moves[..at], slot)
    }

    @shift(move)
  }
}

fn Rack.shift(edit self, move: Move<Item, Slot>) {
  proved require @permits(move), not @is_full(move.to)
  claim every item: Item {
    @has_same_terms(old self, item)
      and @slot_of(item) == if item == move.item { some(move.to) } else { (old self).slot_of(item) }
  }

  claim every slot: Slot {
    @capacity_of(slot) == (old self).capacity_of(slot)
      and @load(slot) == (old self).load(slot) + Int(slot == move.to) - Int(slot == move.from)
  }

  @bays[move.from].occupants.swap_remove(move.item)
  @bays[move.to].occupants.add(move.item)
  @entries[move.item].slot = move.to
}
