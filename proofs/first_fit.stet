part of slotting

// Why the arrivals take the first of their slots with room, if that fits them all.

// Whether the draft has just the first few arrivals, and has them in these slots.
spec fn Draft.has_seated(self, slots: [Slot]) -> Bool {
  arrivals = @goal.revision.arrivals
  @items.size == slots.size <= arrivals.size and every at, slot in slots {
    @items[at] == arrivals[at].item and @place(arrivals[at].item) == slot
  }
}

// Whether this is the earlier draft with one more arrival, which is in the first of its slots that
// had room.
spec fn Draft.has_added(self, earlier: Draft<Item, Slot>, arrival: Arrival<Item, Slot>) -> Bool {
  @items == earlier.items + [arrival.item]
    and (every item in earlier.items { @place(item) == earlier.place(item) })
    and @place(arrival.item)
      == arrival.accepted.first_where(slot => earlier.load(slot) < earlier.quota(slot))
}

// If the arrivals all fit that way, neither of the refusals that come before a draft applies.
proof fn first_fit_is_not_refused<Item: Key + Copy + Owned, Slot: Key + Copy + Owned>(
  goal: Goal<Item, Slot>,
  slots: [Slot],
) {
  spec rack = goal.rack
  spec revision = goal.revision

  require rack.is_first_fit(revision, slots)

  claim every slot: Slot { rack.new_open_places(revision, slot) >= 0 }

  claim every at, arrival in revision.arrivals { not rack.strands(revision, arrival) } by {
    kept_counts_occupants(goal, slots[at])
  }
}

proof fn seating_keeps_first_fit<Item: Key + Copy + Owned, Slot: Key + Copy + Owned>(
  earlier: Draft<Item, Slot>,
  later: Draft<Item, Slot>,
  slots: [Slot],
  at: Int,
) {
  require earlier.goal.rack.is_first_fit(earlier.goal.revision, slots), 0 <= at < slots.size
  require earlier.has_seated(slots[..at]),
    identical(later.goal, earlier.goal),
    later.has_added(earlier, earlier.goal.revision.arrivals[at])
  claim later.has_seated(slots[..at + 1])

  rack = earlier.goal.rack
  revision = earlier.goal.revision
  seated = slots[..at]
  items = earlier.items
  prove every item in items { rack.slot_of(item) is none }
  prove every slot: Slot {
    earlier.load(slot) == seated.count(each => each == slot)
      and earlier.quota(slot) == rack.room_after(revision, [], slot)
  } by {
    counts_line_up(items, item => earlier.place(item) == slot, seated, each => each == slot)
    count_range(items, item => rack.slot_of(item) == slot)
  }

  accepted = revision.arrivals[at].accepted
  firsts_line_up(
    accepted,
    slot => earlier.load(slot) < earlier.quota(slot),
    accepted,
    slot => seated.count(each => each == slot) < rack.room_after(revision, [], slot),
  )
  prove later.place(revision.arrivals[at].item) == slots[at]
}

proof fn seated_draft_has_none_waiting<Item: Key + Copy + Owned, Slot: Key + Copy + Owned>(
  draft: Draft<Item, Slot>,
  slots: [Slot],
) {
  require draft.is_faithful(), draft.has_seated(slots)
  claim draft.network.has_none_waiting()
}

proof fn seated_draft_moves_nothing<Item: Key + Copy + Owned, Slot: Key + Copy + Owned>(
  draft: Draft<Item, Slot>,
  plan: Plan<Item, Slot>,
  slots: [Slot],
) {
  require draft.has_seated(slots),
    slots.size == draft.goal.revision.arrivals.size,
    draft.is_written_in(plan)
  claim plan.moves.is_empty() and plan.slots == slots
}
