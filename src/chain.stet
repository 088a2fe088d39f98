part of slotting

// Finds the shortest chain of moves that makes room for an item, by a breadth-first search over
// slots, or else names the items that compete with it. It only reads the rack. The item is either
// new, or is leaving a slot that it no longer accepts, and then the place that it vacates counts as
// free.
//
// This isn't the search in search.stet, which places many items together. That one has to undo
// earlier moves, so it needs prices, and it first copies all of each full slot into a network. With
// one item, every move costs the same, so this one can read the rack in place and stop at the first
// occupant that can leave. In a large slot, that can be a thousand times as fast.

// How a search reached a slot: the number of moves in the chain, and its move into this slot.
// There's none if the item can go there itself.
type Link<Item, Slot> { distance: Size, move: Move<Item, Slot>? }

// The slots that a search has reached, in the order it reached them.
type Reached<Item, Slot: Key> = Map<Slot, Link<Item, Slot>>

fn Rack.shortest_chain(self, item: Item, accepted: [Slot]) -> Placement<Item, Slot>
    fails Shortage<Item, Slot> {
  proved require not is_among(@slot_of(item), accepted), every slot in accepted { @bays.has(slot) }
  claim if succeeds {
    @is_chain(result.moves, result.slot, @slot_of(item)) and accepted.has(result.slot)
  }

  claim if accepted.first_where(slot => not @is_full(slot)) is some(free) {
    succeeds and result.slot == free and result.moves.is_empty()
  }

  claim if fails Shortage(shortage) { @explains_refusal(shortage, item, accepted) }
  claim every arrangement: Map<Item, Slot> {
    if @makes_room(arrangement, item, accepted) {
      succeeds and result.moves.size + Int(@entries.has(item)) <= @count_moved(arrangement)
    }
  }

  if accepted.first_where(slot => @has_room(slot)) is some(slot) {
    return Placement { moves: [], slot }
  }

  // From here on, there's no slot with room for the item to prefer.
  prove accepted.first_where(slot => not @is_full(slot)) is none

  vacated = @slot_of(item)
  var reached = Reached<Item, Slot>(), next = 0
  for at, slot in accepted {
    invariant every start in accepted[..at] { reached.has(start) }
    invariant every start, link in reached {
      accepted.has(start) and link.distance == 0 and link.move is none
    }

    reached[slot] = Link { distance: 0, move: none }
  }

  while next < reached.size {
    invariant 0 <= next <= reached.size
    invariant @is_tree(reached, accepted)
    invariant every i in 0..reached.size { reached.value_at(i).distance <= i }
    invariant every slot, _ in reached { @stays_full(slot, vacated) }
    invariant every i in 0..next { @is_explored(reached.key_at(i), reached) }
    invariant every j in 0..reached.size {
      every i in 0..j { reached.value_at(i).distance <= reached.value_at(j).distance }
    }

    invariant every i in next..reached.size {
      reached.value_at(i).distance <= reached.value_at(next).distance + 1
    }

    decreases @bays.size - next

    proof pigeonhole(reached.keys(), slot => slot, @bays.keys())
    from = copy reached.key_at(next)
    if @reach_from(from, vacated, edit reached) is some(free) {
      prove @is_tree(reached, accepted)

      // The slots that are nearer than this one were all explored before it.
      prove every i in 0..reached.size {
        reached.value_at(i).distance + 1 >= reached[free].distance or i < next
      }

      prove every i in 0..next { @is_explored(reached.key_at(i), reached) }
      prove @is_walled_in(reached, reached[free].distance, vacated)
      prove every arrangement: Map<Item, Slot> {
        if @makes_room(arrangement, item, accepted) {
          reached[free].distance + Int(@entries.has(item)) <= @count_moved(arrangement)
        }
      } by {
        one_move_per_wall(self, reached, arrangement, item, reached[free].distance)
      }

      return @trace_back(free, proof_only(vacated), reached)
    }

    next += 1
  }

  prove @is_walled_in(reached, @entries.size + 1, vacated)
  prove every arrangement: Map<Item, Slot> { not @makes_room(arrangement, item, accepted) } by {
    if @makes_room(arrangement, item, accepted) {
      one_move_per_wall(self, reached, arrangement, item, @entries.size + 1)
    }
  }

  slots = reached.keys()
  prove every slot in slots { @is_full(slot) and @is_explored(slot, reached) }
  prove every other, entry in @entries {
    if slots.has(entry.slot) and not entry.is_pinned { @is_confined(other, slots) }
  } by {
    // Its slot has been explored, so the search reached all that it accepts.
    prove if slots.has(entry.slot) { @is_explored(entry.slot, reached) }
    prove if slots.has(entry.slot) and not entry.is_pinned {
      every to in entry.accepted { reached.has(to) }
    }
  }

  rivals = @items_confined_to(slots)
  prove not is_among(vacated, slots)
  prove not @is_confined(item, slots)
  prove not rivals.has(item)
  fail Shortage { items: [item] + rivals, slots, places: rivals.size }
}

// Reaches the slots that this one's occupants could move to. It stops at the first that has room
// or is being vacated, and returns it.
fn Rack.reach_from(self, from: Slot, vacated: Slot?, edit reached: Reached<Item, Slot>) -> Slot? {
  spec known = old reached

  proved require @bays.has(from), known.has(from), known[from].distance < known.size
  proved require every _, link in known { link.distance <= known[from].distance + 1 }
  claim @is_extended(known, reached, from)
  claim every slot, _ in reached {
    known.has(slot) or result == slot or @stays_full(slot, vacated)
  }

  claim if result is some(free) {
    reached.has(free) and not known.has(free) and not @stays_full(free, vacated)
  } else {
    @is_explored(from, reached)
  }

  distance = reached[from].distance + 1
  occupants = @bays[from].occupants
  for item in occupants {
    invariant @is_extended(known, reached, from)
    invariant every slot, _ in reached { known.has(slot) or @stays_full(slot, vacated) }
    invariant every done in occupants {
      _rest.has(done) or @is_pinned(done) or every to in @entries[done].accepted { reached.has(to) }
    }

    entry = @entries[item]
    if entry.is_pinned { continue }
    spec earlier = reached
    for at, to in entry.accepted {
      invariant @is_extended(known, reached, from)
      invariant every slot, _ in reached { known.has(slot) or @stays_full(slot, vacated) }
      invariant every slot, _ in earlier { reached.has(slot) }
      invariant every slot in entry.accepted[..at] { reached.has(slot) }

      if reached.has(to) { continue }
      reached[to] = Link { distance, move: Move { item, from, to } }
      if @has_room(to) or vacated == to { return to }
    }
  }

  none
}

// Follows the moves back from a slot that has room. That's also the order to make them in, since
// each one frees the place that the next one needs.
fn Rack.trace_back(
  self,
  free: Slot,
  vacated: ProofOnly<Slot?>,
  reached: Reached<Item, Slot>,
) -> Placement<Item, Slot> {
  proved require @are_linked(reached), reached.has(free), not @stays_full(free, vacated)
  proved require every slot, _ in reached { slot == free or vacated != slot }
  claim @is_chain(result.moves, result.slot, vacated)
    and result.moves.size == reached[free].distance
  claim reached.get(result.slot) is some(link) and link.move is none

  var moves = List<Move<Item, Slot>>(), slot = free
  while reached[slot].move is some(move) {
    invariant reached.has(slot) and moves.size + reached[slot].distance == reached[free].distance

    // The moves so far bring the free place to this slot.
    invariant @is_chain(moves, slot, vacated)
    invariant every made in moves {
      reached.has(made.to) and reached[made.to].distance > reached[slot].distance
    }

    decreases reached[slot].distance

    moves.push(move)
    slot = move.from
  }

  Placement { moves, slot }
}

// Returns the unpinned items that accept only these slots.
fn Rack.items_confined_to(self, slots: [Slot]) -> List<Item> {
  spec is_trap = (every slot in slots { @is_full(slot) }) and every other, entry in @entries {
    if slots.has(entry.slot) and not entry.is_pinned { @is_confined(other, slots) }
  }

  proved require slots.all_distinct(slot => slot), every slot in slots { @bays.has(slot) }
  claim result.all_distinct(item => item) and every item in result { @is_confined(item, slots) }
  claim every item: Item { result.has(item) or not @is_confined(item, slots) }
  claim if is_trap { result.size == slots.sum(slot => @open_places(slot)) }

  inside = Set.of(slots)
  var items = List<Item>()
  for at, slot in slots {
    invariant items.all_distinct(item => item)
    invariant every item in items {
      @is_confined(item, slots) and is_among(@slot_of(item), slots[..at])
    }

    invariant every item: Item {
      if @is_confined(item, slots) and is_among(@slot_of(item), slots[..at]) { items.has(item) }
    }

    invariant if is_trap { items.size == slots[..at].sum(each => @open_places(each)) }

    occupants = @bays[slot].occupants.keys()
    confined = occupants.filter(item => @is_confined_in(item, inside))
    prove if is_trap { confined.size == @open_places(slot) } by {
      prove every item in occupants { @is_pinned(item) != @is_confined(item, slots) }
      filter_leaves_the_rest(
        occupants,
        item => @is_confined_in(item, inside),
        item => @is_pinned(item),
      )
    }

    prove confined.all_distinct(item => item)
    prove every item: Item {
      if @is_confined(item, slots) and @slot_of(item) == slot { confined.has(item) }
    } by {
      prove if @slot_of(item) == slot { occupants.has(item) }
      prove if @is_confined(item, slots) { @is_confined_in(item, inside) }
    }

    spec earlier = items
    spec added = confined
    items.append(confined)
    prove every item: Item { items.has(item) == (earlier.has(item) or added.has(item)) }
    prove every each: Slot {
      slots[..at + 1].has(each) == (each == slot or slots[..at].has(each))
    }
  }

  items
}

fn Rack.is_confined_in(self, item: Item, slots: Set<Slot>) -> Bool {
  @entries.get(item) is some(entry)
    and not entry.is_pinned
    and entry.accepted.all(slot => slots.has(slot))
}
