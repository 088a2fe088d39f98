part of slotting

// Checks a revision for mistakes, and looks up what it asks of each slot. It only reads the rack.

// A revision that has no mistakes, with what's needed to look things up in it quickly.
type Goal<Item: Key + Copy + Owned, Slot: Key + Copy + Owned> {
  rack: read Rack<Item, Slot>,
  revision: read Revision<Item, Slot>,
  departures: Set<Item>,
  // How many of the departures leave each slot.
  departure_counts: Map<Slot, Int>,
  capacities: Map<Slot, Size>,
}
  claim @rack.finds_no_mistake_in(@revision)
  claim every item: Item { @departures.has(item) == @revision.departures.has(item) }
  claim every slot: Slot {
    (@departure_counts.get(slot) else 0)
      == @revision.departures.count(item => @rack.slot_of(item) == slot)
  }
  claim every slot: Slot {
    (@capacities.get(slot) else @rack.capacity_of(slot)) == @rack.new_capacity(@revision, slot)
  }

fn Rack.goal_of(self, revision: Revision<Item, Slot>) -> Goal<Item, Slot>
    fails Mistake<Item, Slot> {
  claim succeeds == @finds_no_mistake_in(revision)
  claim if succeeds {
    identical(result.rack, self) and identical(result.revision, revision)
  }

  var departures = Set<Item>(), departure_counts = Map<Slot, Int>()
  for at, item in revision.departures {
    invariant revision.departures[..at].all_distinct(each => each)
      and every each in revision.departures[..at] { @entries.has(each) }
    invariant every each: Item { departures.has(each) == revision.departures[..at].has(each) }
    invariant every slot: Slot {
      (departure_counts.get(slot) else 0)
        == revision.departures[..at].count(each => @slot_of(each) == slot)
    }

    entry = @entries.get(item) else fail :unknown_item(item)
    if not departures.add(item) { fail :repeated_departure(item) }
    departure_counts.increment(entry.slot)
  }

  var capacities = Map<Slot, Size>()
  for at, change in revision.capacities {
    invariant revision.capacities[..at].all_distinct(each => each.slot)
    invariant every each in revision.capacities[..at] { capacities.get(each.slot) == each.capacity }
    invariant every slot, _ in capacities {
      any each in revision.capacities[..at] { each.slot == slot }
    }

    if capacities.has(change.slot) { fail :repeated_capacity(change.slot) }
    capacities[change.slot] = change.capacity
  }

  prove every slot: Slot {
    (capacities.get(slot) else @capacity_of(slot)) == @new_capacity(revision, slot)
  }

  var arrivals = Set<Item>()
  for at, arrival in revision.arrivals {
    invariant revision.arrivals[..at].all_distinct(each => each.item)
    invariant every item: Item {
      arrivals.has(item) == any each in revision.arrivals[..at] { each.item == item }
    }

    invariant every each in revision.arrivals[..at] {
      not @entries.has(each.item)
        and every slot in each.accepted { @new_capacity(revision, slot) is not none }
    }

    if @entries.has(arrival.item) { fail :duplicate_item(arrival.item) }
    if not arrivals.add(arrival.item) { fail :repeated_arrival(arrival.item) }
    unknown = arrival.accepted.first_where(slot => not @bays.has(slot) and not capacities.has(slot))
    if unknown is some(slot) { fail :unknown_slot(slot) }
  }

  Goal { rack: self, revision, departures, departure_counts, capacities }
}

// Returns the slots that keep more items than their new capacities, in the revision's order.
fn Goal.overfull_slots(self) -> List<Slot> {
  claim @are_overfull(result)

  var slots = List<Slot>()
  for slot, capacity in @capacities {
    invariant every each: Slot {
      slots.has(each) == (@kept(each) > @capacity(each) and not _rest.has(each))
    }

    if @kept_in(slot) > capacity { slots.push(slot) }
  }

  slots
}

// How many items a slot holds once the departures have gone.
fn Goal.kept_in(self, slot: Slot) -> Int {
  claim result == @kept(slot) and result >= 0 by { kept_counts_occupants(self, slot) }

  // For some importers' keys, it takes this step to rule out an overflow.
  prove (@departure_counts.get(slot) else 0) >= 0 by {
    // Pruning can't see that an importer with u8 keys needs this.
    count_range(@revision.departures, item => @rack.slot_of(item) == slot)
  }

  @rack.count_in(slot) - (@departure_counts.get(slot) else 0)
}

fn Goal.capacity(self, slot: Slot) -> Size {
  @capacities.get(slot) else @rack.capacity_of(slot) else 0
}
