// A collection in which every item occupies one of the slots that it accepts.

pub module

// An insertion or a change of list finds one chain.
part src/chain

// A closing or a revision makes a plan. Start with src/plan.stet, which calls on the others.
part src/plan, src/goal, src/refusals, src/draft, src/housing
part src/network, src/index, src/search, src/layers, src/effort

// All four then edit the rack.
part src/edits

// None of the rest is compiled.
part src/terms
part proofs/terms
part proofs/lists
part proofs/counting
part proofs/chain
part proofs/network
part proofs/index
part proofs/search
part proofs/layers
part proofs/draft
part proofs/plan
part proofs/fewest
part proofs/first_fit
part proofs/refusals
part proofs/edits
part proofs/closing

// Items and slots are both keys of the caller's own types.
pub type Rack<Item: Key + Copy + Owned, Slot: Key + Copy + Owned> {
  bays: Map<Slot, Bay<Item>>,
  entries: Map<Item, Entry<Slot>>,
}
  // Every item sits in a slot that it accepts, and no slot is over capacity.
  claim every _, entry in @entries { entry.accepted.has(entry.slot) }
  claim every _, bay in @bays { bay.occupants.size <= bay.capacity }
  // Where an item is and what a slot holds agree.
  claim every item, entry in @entries {
    @bays.get(entry.slot) is some(bay) and bay.occupants.has(item)
  }
  claim every slot, bay in @bays {
    every item in bay.occupants { @entries.get(item) is some(entry) and entry.slot == slot }
  }
  claim every _, entry in @entries {
    every slot in entry.accepted { @bays.has(slot) }
  }
  // These also cover a method that's added later. A refusal changes nothing, and a pinned item
  // stays where it is for as long as it's in the rack.
  claim every pub method {
    if fails { identical(self, old self) }
  }
  claim every pub method {
    every item, entry in old @entries {
      if entry.is_pinned and @entries.has(item) { @slot_of(item) == entry.slot }
    }
  }
  // Only `remove` and a revision take an item out.
  claim every pub method except [remove, revise] {
    every item, _ in old @entries { @entries.has(item) }
  }

// What the rack knows about one slot.
type Bay<Item: Key> { capacity: Size, occupants: Set<Item> }

// What the rack knows about one item.
type Entry<Slot> { slot: Slot, accepted: List<Slot>, is_pinned: Bool = false }

pub data Move<Item, Slot> { item: Item, from: Slot, to: Slot }

// What an insertion or a change of list did. With the item out of the rack, make the moves in
// order, and then the slot has room for it.
pub data Placement<Item, Slot> { moves: List<Move<Item, Slot>>, slot: Slot }

// Changes that are made together, or not at all.
pub data Revision<Item, Slot> {
  // Items to take out, pinned or not.
  departures: List<Item> = [],
  // Slots to resize, close, reopen or declare.
  capacities: List<Capacity<Slot>> = [],
  // New items, which may accept slots that this revision declares.
  arrivals: List<Arrival<Item, Slot>> = [],
}

pub data Capacity<Slot> { slot: Slot, capacity: Size }
pub data Arrival<Item, Slot> { item: Item, accepted: List<Slot> }

// How to carry out a revision. Take out its departures, make the moves in order, and then put each
// arrival in the slot that's at the same position in `slots`.
pub data Plan<Item, Slot> { moves: List<Move<Item, Slot>>, slots: List<Slot> }

// Says why there's no room. These items can go nowhere but these slots, which have fewer places
// than there are items. A place that a pinned item holds isn't counted.
pub data Shortage<Item, Slot> { items: List<Item>, slots: List<Slot>, places: Size }

Shortage<Item: Shown, Slot> is Shown {
  fn text(self) -> Text {
    claim never panics

    places = @places.with_noun("place", "places")
    names = @items.map(item => "{item}").join(", ")
    "{places} for {@items.size.with_noun("item", "items")}: {names}"
  }
}

// A call that names the wrong item or slot.
pub type Mistake<Item, Slot> =
  | unknown_slot(Slot)
  | duplicate_slot(Slot)
  | unknown_item(Item)
  | duplicate_item(Item)
  | repeated_departure(Item)
  | repeated_capacity(Slot)
  | repeated_arrival(Item)

Mistake<Item: Shown, Slot: Shown> is Shown {
  fn text(self) -> Text {
    claim never panics

    match self {
      :unknown_slot(slot) => "slot {slot} hasn't been declared"
      :duplicate_slot(slot) => "slot {slot} is already open"
      :unknown_item(item) => "item {item} isn't in the rack"
      :duplicate_item(item) => "item {item} is already in the rack"
      :repeated_departure(item) => "item {item} is listed twice as a departure"
      :repeated_capacity(slot) => "slot {slot} is given a capacity twice"
      :repeated_arrival(item) => "item {item} is listed twice as an arrival"
    }
  }
}

pub fn Rack.new() -> Rack<Item, Slot> {
  claim never panics
  claim result.bays.is_empty() and result.entries.is_empty()

  Rack { bays: Map(), entries: Map() }
}

// Adds a slot that can hold this many items, or reopens one that's closed.
pub fn Rack.declare(edit self, slot: Slot, capacity: Size) fails Mistake<Item, Slot> {
  claim never panics
  claim fails == (((old self).capacity_of(slot) else 0) > 0)
  claim if fails { identical(self, old self) } else { @capacity_of(slot) == capacity }
  claim every other: Slot {
    other == slot or @capacity_of(other) == (old self).capacity_of(other)
  }

  claim identical(@entries, old @entries)

  if @bays.get(slot) is some(bay) and bay.capacity > 0 { fail :duplicate_slot(slot) }
  @bays[slot] = Bay { capacity, occupants: Set() }
}

// Puts an item in one of the slots that it accepts, moving as few other items as possible. If
// several of those slots have room, it takes the one that's listed first.
pub fn Rack.insert(edit self, item: Item, accepted: [Slot]) -> Placement<Item, Slot>
    fails Shortage<Item, Slot> | Mistake<Item, Slot> {
  spec start = old self

  claim terminates
  claim never panics
  claim fails Mistake(_)
    == (start.entries.has(item) or accepted.any(slot => not start.bays.has(slot)))
  claim if fails { identical(self, start) }
  claim every slot: Slot { @capacity_of(slot) == start.capacity_of(slot) }

  // The item is where the result says, and the others are where its moves take them.
  claim if succeeds {
    start.is_workable(result.moves)
      and @entries.get(item) is some(entry)
      and entry.slot == result.slot
      and entry.accepted == accepted
      and not entry.is_pinned
  }

  claim if succeeds {
    every other: Item {
      other == item
        or (@has_same_terms(start, other)
          and @slot_of(other) == start.slot_after(result.moves, other))
    }
  }

  claim every other: Item {
    if start.is_pinned(other) { @slot_of(other) == start.slot_of(other) }
  }

  // No other way of making room moves fewer items, and it's only refused if there's no way at all.
  claim every arrangement: Map<Item, Slot> {
    if start.makes_room(arrangement, item, accepted) {
      fails Mistake(_) or (succeeds and result.moves.size <= start.count_moved(arrangement))
    }
  }

  claim if succeeds and accepted.first_where(slot => not start.is_full(slot)) is some(free) {
    result.slot == free and result.moves.is_empty()
  }

  claim if fails Shortage(shortage) { start.explains_refusal(shortage, item, accepted) }

  if @entries.has(item) { fail :duplicate_item(item) }
  if accepted.first_where(slot => not @bays.has(slot)) is some(slot) { fail :unknown_slot(slot) }

  placement = @shortest_chain(item, accepted)
  proof chain_is_workable(self, placement.moves, placement.slot)
  @carry_out(placement.moves)
  @put(item, Entry { slot: placement.slot, accepted: copy accepted })
  placement
}

// Gives an item a new list of slots, in place of its old one. It stays where it is if that's on the
// list, and otherwise is placed as an insertion would place it. Take it out before making the
// moves, since they may use the place that it leaves.
pub fn Rack.set_accepted(edit self, item: Item, accepted: [Slot]) -> Placement<Item, Slot>
    fails Shortage<Item, Slot> | Mistake<Item, Slot> {
  spec start = old self

  claim terminates
  claim never panics
  claim fails Mistake(_)
    == (not start.entries.has(item) or accepted.any(slot => not start.bays.has(slot)))
  claim if fails { identical(self, start) }
  claim every slot: Slot { @capacity_of(slot) == start.capacity_of(slot) }

  // The item has its new list and is where the result says. The others keep their lists, and are
  // where its moves take them.
  claim if succeeds {
    start.is_workable_without(item, result.moves)
      and @accepted_of(item) == accepted
      and @slot_of(item) == result.slot
      and accepted.has(result.slot)
      and @is_pinned(item) == start.is_pinned(item)
  }

  claim if succeeds {
    every other: Item {
      other == item
        or (@has_same_terms(start, other)
          and @slot_of(other) == start.slot_after(result.moves, other))
    }
  }

  claim every each: Item {
    if start.is_pinned(each) { @slot_of(each) == start.slot_of(each) }
  }

  // No other way of making the change moves fewer items, counting this one, and it's only refused
  // if there's no way at all.
  claim every arrangement: Map<Item, Slot> {
    if start.makes_room(arrangement, item, accepted) {
      fails Mistake(_)
        or (succeeds
          and result.moves.size + Int(start.slot_of(item) != result.slot)
            <= start.count_moved(arrangement))
    }
  }

  // It stays if it can, and otherwise takes the first of its new slots that has room.
  claim if start.slot_of(item) is some(slot) and accepted.has(slot) {
    fails Mistake(_) or (succeeds and result.slot == slot and result.moves.is_empty())
  } else if succeeds and accepted.first_where(slot => not start.is_full(slot)) is some(free) {
    result.slot == free and result.moves.is_empty()
  }

  claim if fails Shortage(shortage) {
    if start.is_pinned(item) {
      shortage.items == [item] and shortage.slots.is_empty() and shortage.places == 0
    } else {
      start.explains_refusal(shortage, item, accepted)
    }
  }

  home = @slot_of(item) else fail :unknown_item(item)
  if accepted.first_where(slot => not @bays.has(slot)) is some(slot) { fail :unknown_slot(slot) }

  if accepted.has(home) {
    @entries[item].accepted = copy accepted
    return Placement { moves: [], slot: home }
  }

  // It can't stay and it can't move, so no slot is open to it.
  if @is_pinned(item) {
    fail Shortage<Item, Slot> { items: [item], slots: [], places: 0 }
  }

  placement = @shortest_chain(item, accepted)
  _ = @remove(item)
  proof chain_survives_removal(start, self, item, placement.moves, placement.slot)
  @carry_out(placement.moves)
  @put(item, Entry { slot: placement.slot, accepted: copy accepted })
  placement
}

// Empties a slot and sets its capacity to 0. It moves as few items as possible, each of them once,
// and returns the moves in the order to make them.
pub fn Rack.close(edit self, slot: Slot) -> List<Move<Item, Slot>>
    fails Shortage<Item, Slot> | Mistake<Item, Slot> {
  spec start = old self

  claim terminates
  claim never panics
  claim fails Mistake(_) == not start.bays.has(slot)
  claim if fails { identical(self, start) }
  claim every other: Slot {
    other == slot or @capacity_of(other) == start.capacity_of(other)
  }

  claim if succeeds {
    start.is_workable(result) and result.all_distinct(move => move.item)
  }

  claim if succeeds { @capacity_of(slot) == 0 }
  claim if succeeds {
    every item: Item {
      @has_same_terms(start, item) and @slot_of(item) == start.slot_after(result, item)
    }
  }

  claim every item: Item {
    if start.is_pinned(item) { @slot_of(item) == start.slot_of(item) }
  }

  // No other way of emptying the slot moves fewer items, and it's only refused if there's none at
  // all.
  claim every arrangement: Map<Item, Slot> {
    if start.vacates(arrangement, slot) {
      fails Mistake(_) or (succeeds and result.size <= start.count_moved(arrangement))
    }
  }

  claim if fails Shortage(shortage) { start.explains_staying_open(shortage, slot) }

  if not @bays.has(slot) { fail :unknown_slot(slot) }

  revision = Revision<Item, Slot> { capacities: [Capacity { slot, capacity: 0 }] }
  proof closing_changes_one_capacity(start, revision, slot)
  prove every arrangement: Map<Item, Slot> {
    if start.vacates(arrangement, slot) {
      start.could_become(revision, arrangement)
        and start.count_rehoused(revision, arrangement) == start.count_moved(arrangement)
    }
  } by {
    // Any way of emptying the slot is a way of making that revision.
    vacating_is_closing(start, revision, slot, arrangement)
  }

  plan = @revise(revision) catch Shortage(shortage) {
    proof shortage_explains_closing(start, revision, slot, shortage)
    fail shortage
  }

  proof closing_is_workable(start, revision, slot, plan.moves)
  plan.moves
}

// Makes all of a revision's changes, or none of them. It moves as few items as possible, each of
// them once.
pub fn Rack.revise(edit self, revision: Revision<Item, Slot>) -> Plan<Item, Slot>
    fails Shortage<Item, Slot> | Mistake<Item, Slot> {
  spec start = old self

  claim terminates
  claim never panics
  claim fails Mistake(_) == not start.finds_no_mistake_in(revision)
  claim if fails { identical(self, start) }
  claim if succeeds {
    start.can_follow(revision, result) and @is_revision_of(start, revision, result)
  }

  // Only the departures go, and no other pinned item moves.
  claim every item: Item {
    if start.keeps(revision, item) { @entries.has(item) }
  }

  claim every item: Item {
    if start.stays_pinned(revision, item) { @slot_of(item) == start.slot_of(item) }
  }

  // No other way of making the revision moves fewer items, and it's only refused if there's none at
  // all.
  claim every arrangement: Map<Item, Slot> {
    if start.could_become(revision, arrangement) {
      fails Mistake(_)
        or (succeeds and result.moves.size <= start.count_rehoused(revision, arrangement))
    }
  }

  claim if fails Shortage(shortage) { start.explains_failed_revision(revision, shortage) }
  claim if fails Shortage(shortage) { start.singles_out_stranded(revision, shortage) }
  claim if succeeds { start.keeps_preferences(revision, result) }
  claim every slots: List<Slot> {
    if start.is_first_fit(revision, slots) {
      fails Mistake(_) or (succeeds and result.moves.is_empty() and result.slots == slots)
    }
  }

  plan = @preview(revision)
  @take_out(revision.departures)

  // A slot that shrinks keeps room for its surplus until that has left.
  @resize(revision)
  proof moves_are_workable(start, revision, plan.moves, self)
  @carry_out(plan.moves)
  prove every slot: Slot {
    @load(slot)
      == (start.new_capacity(revision, slot) else 0) - start.room_after(revision, plan.moves, slot)
  }

  prove every slot: Slot {
    start.room_after(revision, plan.moves, slot) >= plan.slots.count(each => each == slot)
  }

  // Now it has, so every slot can take its new capacity.
  @resize(revision)
  prove every slot: Slot { @capacity_of(slot) == start.new_capacity(revision, slot) }
  @put_in(revision.arrivals, plan.slots)
  plan
}

// Returns what `revise` would, or fails as it would, and changes nothing.
pub fn Rack.preview(self, revision: Revision<Item, Slot>) -> Plan<Item, Slot>
    fails Shortage<Item, Slot> | Mistake<Item, Slot> {
  claim never panics
  claim fails Mistake(_) == not @finds_no_mistake_in(revision)
  claim if succeeds {
    @can_follow(revision, result) and @keeps_preferences(revision, result)
  }

  claim if fails Shortage(shortage) { @explains_failed_revision(revision, shortage) }
  claim if fails Shortage(shortage) { @singles_out_stranded(revision, shortage) }
  claim every arrangement: Map<Item, Slot> {
    if @could_become(revision, arrangement) {
      fails Mistake(_) or (succeeds and result.moves.size <= @count_rehoused(revision, arrangement))
    }
  } by {
    if fails Shortage(shortage) {
      shortage_rules_out_revision(self, revision, shortage, arrangement)
    }
  }

  claim every slots: List<Slot> {
    if @is_first_fit(revision, slots) {
      fails Mistake(_) or (succeeds and result.moves.is_empty() and result.slots == slots)
    }
  }

  @goal_of(revision).plan()
}

// Takes an item out, even if it's pinned, and returns the slot that it was in. Nothing else moves.
pub fn Rack.remove(edit self, item: Item) -> Slot? {
  claim never panics
  claim result == (old self).slot_of(item) and @slot_of(item) is none
  claim every other: Item {
    other == item or @entries.get(other) == (old @entries).get(other)
  }

  claim every slot: Slot { @capacity_of(slot) == (old self).capacity_of(slot) }
  claim every slot: Slot { @load(slot) == (old self).load(slot) - Int(result == slot) }

  entry = try @entries.swap_remove(item)
  @bays[entry.slot].occupants.swap_remove(item)
  entry.slot
}

// Keeps an item in its slot until it's unpinned or removed.
pub fn Rack.pin(edit self, item: Item) fails Mistake<Item, Slot> {
  claim never panics
  claim fails == not (old @entries).has(item)
  claim if fails { identical(self, old self) } else { @is_pinned(item) }
  claim @is_same_but_for_pin(old self, item)

  edit entry = @entries.get(item) else fail :unknown_item(item)
  entry.is_pinned = true
}

pub fn Rack.unpin(edit self, item: Item) fails Mistake<Item, Slot> {
  claim never panics
  claim fails == not (old @entries).has(item)
  claim if fails { identical(self, old self) } else { not @is_pinned(item) }
  claim @is_same_but_for_pin(old self, item)

  edit entry = @entries.get(item) else fail :unknown_item(item)
  entry.is_pinned = false
}

// Whether the item is in the rack and is pinned.
pub fn Rack.is_pinned(self, item: Item) -> Bool {
  claim never panics

  @entries.get(item) is some(entry) and entry.is_pinned
}

// Returns where an item is, or none if it isn't in the rack.
pub fn Rack.slot_of(self, item: Item) -> Slot? {
  claim never panics

  @entries.get(item)?.slot
}

// Returns the slots that an item accepts, just as they were last given, or none if it isn't in the
// rack.
pub fn Rack.accepted_of(self, item: Item) -> List<Slot>? {
  claim never panics
  claim result == @entries.get(item)?.accepted

  (try @entries.get(item)).accepted
}

// Returns what a slot holds, or none if it hasn't been declared.
pub fn Rack.items_in(self, slot: Slot) -> List<Item>? {
  claim never panics
  claim (result is none) == (@capacity_of(slot) is none)
  claim if result is some(items) {
    items.size == @load(slot) and every item: Item { items.has(item) == (@slot_of(item) == slot) }
  }

  (try @bays.get(slot)).occupants.keys()
}

// Returns how many items a slot can hold, or none if it hasn't been declared.
pub fn Rack.capacity_of(self, slot: Slot) -> Size? {
  claim never panics

  @bays.get(slot)?.capacity
}

// Returns every slot, in the order they were declared.
pub fn Rack.slots(self) -> List<Slot> {
  claim never panics
  claim result.all_distinct(slot => slot)
  claim every slot: Slot { result.has(slot) == (@capacity_of(slot) is not none) }

  @bays.keys()
}

pub fn Rack.items(self) -> List<Item> {
  claim never panics
  claim result.all_distinct(item => item)
  claim every item: Item { result.has(item) == (@slot_of(item) is not none) }

  @entries.keys()
}

fn Rack.count_in(self, slot: Slot) -> Size { @bays.get(slot)?.occupants.size else 0 }

fn Rack.has_room(self, slot: Slot) -> Bool { @bays[slot].occupants.size < @bays[slot].capacity }
