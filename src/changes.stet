part of slotting

// The changes that an insertion or a closing is made of.

fn Rack.put(edit self, item: Item, take entry: Entry<Slot>) {
  proved require not @entries.has(item), every slot in entry.accepted { @bays.has(slot) }
  require entry.accepted.has(entry.slot), @has_room(entry.slot)

  @bays[entry.slot].occupants.add(item)
  @entries[item] = entry
}

fn Rack.carry_out(edit self, moves: [Move<Item, Slot>]) {
  spec start = old self

  claim start.is_workable(moves)
  claim every item: Item {
    @has_same_terms(start, item) and @slot_of(item) == start.slot_after(moves, item)
  }

  claim every item: Item {
    if start.is_pinned(item) { @slot_of(item) == start.slot_of(item) }
  }

  claim every slot: Slot {
    @capacity_of(slot) == start.capacity_of(slot) and @load(slot) == start.load_after(moves, slot)
  }

  for at, move in moves {
    invariant start.is_workable(moves[..at])
    invariant every item: Item {
      @has_same_terms(start, item) and @slot_of(item) == start.slot_after(moves[..at], item)
    }

    invariant every item: Item {
      if start.is_pinned(item) { @slot_of(item) == start.slot_of(item) }
    }

    invariant every slot: Slot {
      @capacity_of(slot) == start.capacity_of(slot)
        and @load(slot) == start.load_after(moves[..at], slot)
    }

    // allow(slow-guard): it reads the item's own list of slots once.
    @shift(move)
  }
}

// Every move is checked here as it's made, so no slip in a search can break the rack.
fn Rack.shift(edit self, move: Move<Item, Slot>) {
  require @entries.get(move.item) is some(entry)
    and not entry.is_pinned
    and entry.slot == move.from
    and entry.accepted.has(move.to)
  require @has_room(move.to)
  claim every item: Item {
    @has_same_terms(old self, item)
      and @slot_of(item) == if item == move.item { some(move.to) } else { (old self).slot_of(item) }
  }

  claim every slot: Slot {
    @capacity_of(slot) == (old self).capacity_of(slot)
      and @load(slot) == (old self).load(slot) + Int(slot == move.to) - Int(slot == move.from)
  }

  @bays[move.from].occupants.swap_remove(move.item)
  @bays[move.to].occupants.add(move.item)
  @entries[move.item].slot = move.to
}
