part of slotting

// What's known of the search for a chain.

// Whether the item could make this move now, if there were room.
spec fn Rack.permits(self, move: Move<Item, Slot>) -> Bool {
  @slot_of(move.item) == move.from and not @is_pinned(move.item) and @accepts(move.item, move.to)
}

// Whether a slot is full, even once an item has left the one that's being vacated.
spec fn Rack.stays_full(self, slot: Slot, vacated: Slot?) -> Bool {
  @is_full(slot) and vacated != slot
}

// Whether the moves pass a free place along, until it's in the given slot. They never come back to
// a slot, or take anything out of one that's being vacated.
spec fn Rack.is_chain(self, moves: [Move<Item, Slot>], end: Slot, vacated: Slot?) -> Bool {
  (if moves.is_empty() {
    not @stays_full(end, vacated)
  } else {
    not @stays_full(moves[0].to, vacated) and moves[moves.size - 1].from == end
  })
    and (every move in moves { @permits(move) and move.to != end and vacated != move.from })
    and (every at in 1..moves.size { moves[at].to == moves[at - 1].from })
    and moves.all_distinct(move => move.to)
}

// Each move of a chain finds room, and the free place ends up at its end.
proof fn chain_is_workable<Item: Key + Copy + Owned, Slot: Key + Copy + Owned>(
  rack: Rack<Item, Slot>,
  moves: [Move<Item, Slot>],
  end: Slot,
) {
  require rack.is_chain(moves, end, none)
  decreases moves.size
  claim rack.is_workable(moves) and rack.load_after(moves, end) < (rack.capacity_of(end) else 0)
  claim every item: Item {
    rack.slot_after(moves, item) == rack.slot_of(item) or any move in moves { move.item == item }
  }

  if moves.last() is some(last) {
    earlier = moves[..moves.size - 1]
    chain_is_workable(rack, earlier, last.to)
    prove every move in earlier { move.item != last.item }
    prove moves.count(move => move.to == end) == 0
  }
}

// A chain that counts on an item's place can be followed once that item has been removed.
proof fn chain_survives_removal<Item: Key + Copy + Owned, Slot: Key + Copy + Owned>(
  rack: Rack<Item, Slot>,
  rest: Rack<Item, Slot>,
  item: Item,
  moves: [Move<Item, Slot>],
  end: Slot,
) {
  require rack.is_chain(moves, end, rack.slot_of(item))
  require every other: Item {
    other == item or rest.entries.get(other) == rack.entries.get(other)
  }

  require every slot: Slot {
    rest.capacity_of(slot) == rack.capacity_of(slot)
      and rest.load(slot) == rack.load(slot) - Int(rack.slot_of(item) == slot)
  }

  claim rest.is_workable(moves) and rest.load_after(moves, end) < (rest.capacity_of(end) else 0)
  claim rack.is_workable_without(item, moves)
  claim every other: Item {
    other == item or rest.slot_after(moves, other) == rack.slot_after(moves, other)
  }

  prove every move in moves { move.item != item }

  chain_is_workable(rest, moves, end)
  prove every at, move in moves {
    rest.slot_after(moves[..at], move.item) == rack.slot_after(moves[..at], move.item)
  }
}

// Whether each link's move is permitted, and comes from a slot that's one move nearer.
spec fn Rack.are_linked(self, reached: Reached<Item, Slot>) -> Bool {
  every slot, link in reached {
    @bays.has(slot) and match link.move {
      none => link.distance == 0
      some(move) => move.to == slot
        and @permits(move)
        and reached.get(move.from) is some(last)
        and link.distance == last.distance + 1
    }
  }
}

// Whether the links are sound, and start from exactly the accepted slots.
spec fn Rack.is_tree(self, reached: Reached<Item, Slot>, accepted: [Slot]) -> Bool {
  @are_linked(reached)
    and (every slot in accepted { reached.get(slot) is some(link) and link.distance == 0 })
    and every slot, link in reached { link.move is not none or accepted.has(slot) }
}

spec fn is_within<Item: Key, Slot: Key>(
  reached: Reached<Item, Slot>,
  slot: Slot,
  distance: Int,
) -> Bool {
  reached.get(slot) is some(link) and link.distance <= distance
}

// Whether every slot that this one's occupants could move to is at most one move further.
spec fn Rack.is_explored(self, slot: Slot, reached: Reached<Item, Slot>) -> Bool {
  reached.get(slot) is some(link) and every _, entry in @entries {
    if entry.slot == slot and not entry.is_pinned {
      every to in entry.accepted { is_within(reached, to, link.distance + 1) }
    }
  }
}

// Whether the search has only gained links at its end, each of them a move out of this slot.
spec fn Rack.is_extended(
  self,
  known: Reached<Item, Slot>,
  reached: Reached<Item, Slot>,
  from: Slot,
) -> Bool {
  known.has(from)
    and known.size <= reached.size
    and (every i in 0..known.size {
      reached.key_at(i) == known.key_at(i) and reached.value_at(i) == known.value_at(i)
    })
    and (every slot, link in known { reached.get(slot) == link })
    and (every i in known.size..reached.size {
      reached.value_at(i).distance == known[from].distance + 1
    })
    and every slot, link in reached {
      known.has(slot)
        or (link.distance == known[from].distance + 1
          and link.move is some(move)
          and move.from == from
          and move.to == slot
          and @permits(move))
    }
}

// Whether the slots nearer than this distance form rings of walls. They all stay full, and no item
// can get past more than one wall.
spec fn Rack.is_walled_in(self, reached: Reached<Item, Slot>, walls: Int, vacated: Slot?) -> Bool {
  every slot, link in reached {
    (link.distance >= walls or (@bays.has(slot) and @stays_full(slot, vacated)))
      and (link.distance + 1 >= walls or @is_explored(slot, reached))
  }
}

// To fit an item inside the walls, a different item has to cross each of them. If it's in the rack
// already, it moves too.
proof fn one_move_per_wall<Item: Key + Copy + Owned, Slot: Key + Copy + Owned>(
  rack: Rack<Item, Slot>,
  reached: Reached<Item, Slot>,
  arrangement: Map<Item, Slot>,
  item: Item,
  walls: Int,
) {
  require rack.allows_relisting(arrangement, item),
    rack.is_walled_in(reached, walls, rack.slot_of(item))
  require walls > 0, arrangement.get(item) is some(slot) and is_within(reached, slot, 0)
  claim walls + Int(rack.entries.has(item)) <= rack.count_moved(arrangement)

  moved_within(rack, reached, arrangement, item, walls - 1)
  prove not rack.is_moved_within(reached, arrangement, item, walls - 1)
}

spec fn Rack.is_moved_within(
  self,
  reached: Reached<Item, Slot>,
  arrangement: Map<Item, Slot>,
  item: Item,
  distance: Int,
) -> Bool {
  @slot_of(item) is some(slot)
    and is_within(reached, slot, distance)
    and arrangement.get(item) != slot
}

proof fn moved_within<Item: Key + Copy + Owned, Slot: Key + Copy + Owned>(
  rack: Rack<Item, Slot>,
  reached: Reached<Item, Slot>,
  arrangement: Map<Item, Slot>,
  item: Item,
  distance: Int,
) {
  require rack.allows_relisting(arrangement, item),
    rack.is_walled_in(reached, distance + 1, rack.slot_of(item))
  require arrangement.get(item) is some(slot) and is_within(reached, slot, 0)
  decreases distance + 1
  claim rack.entries.keys()
      .count(other => rack.is_moved_within(reached, arrangement, other, distance))
    > distance

  if distance >= 0 {
    moved_within(rack, reached, arrangement, item, distance - 1)
    inside = reached.keys().filter(slot => is_within(reached, slot, distance))
    prove every slot: Slot { inside.has(slot) == is_within(reached, slot, distance) }
    someone_leaves(rack, arrangement, item, inside)
    prove any other in rack.entries.keys() {
      rack.is_moved_within(reached, arrangement, other, distance)
        and not rack.is_moved_within(reached, arrangement, other, distance - 1)
    }

    count_at_most(
      rack.entries.keys(),
      other => rack.is_moved_within(reached, arrangement, other, distance - 1),
      other => rack.is_moved_within(reached, arrangement, other, distance),
    )
  }
}
