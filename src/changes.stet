part of slotting

// The changes that an insertion or a revision is made of.

// Sets a slot's capacity, and declares the slot if it's new.
fn Rack.resize(edit self, slot: Slot, capacity: Size) {
  proved require @load(slot) <= capacity

  @bays.get_or_insert(slot, Bay { capacity, occupants: Set() }).capacity = capacity
}

fn Rack.put(edit self, item: Item, take entry: Entry<Slot>) {
  proved require not @entries.has(item), every slot in entry.accepted { @bays.has(slot) }
  proved require entry.accepted.has(entry.slot), not @is_full(entry.slot)

  @bays[entry.slot].occupants.add(item)
  @entries[item] = entry
}

fn Rack.carry_out(edit self, moves: [Move<Item, Slot>]) {
  spec start = old self

  proved require start.is_workable(moves)
  claim every item: Item {
    @has_same_terms(start, item) and @slot_of(item) == start.slot_after(moves, item)
  }

  claim every item: Item {
    if start.is_pinned(item) { @slot_of(item) == start.slot_of(item) }
  }

  claim every slot: Slot {
    @capacity_of(slot) == start.capacity_of(slot) and @load(slot) == start.load_after(moves, slot)
  }

  for at, move in moves {
    invariant every item: Item {
      @has_same_terms(start, item) and @slot_of(item) == start.slot_after(moves[..at], item)
    }

    invariant every slot: Slot {
      @capacity_of(slot) == start.capacity_of(slot)
        and @load(slot) == start.load_after(moves[..at], slot)
    }

    @shift(move)
  }
}

fn Rack.shift(edit self, move: Move<Item, Slot>) {
  proved require @permits(move), not @is_full(move.to)
  claim every item: Item {
    @has_same_terms(old self, item)
      and @slot_of(item) == if item == move.item { some(move.to) } else { (old self).slot_of(item) }
  }

  claim every slot: Slot {
    @capacity_of(slot) == (old self).capacity_of(slot)
      and @load(slot) == (old self).load(slot) + Int(slot == move.to) - Int(slot == move.from)
  }

  @bays[move.from].occupants.swap_remove(move.item)
  @bays[move.to].occupants.add(move.item)
  @entries[move.item].slot = move.to
}
