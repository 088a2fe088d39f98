part of slotting

// Checks a revision for mistakes, and plans it. It only reads the rack.

// A revision that has no mistakes, in a form that's quick to look things up in.
type Goal<Item: Key + Copy + Owned, Slot: Key + Copy + Owned> {
  rack: read Rack<Item, Slot>,
  departures: Set<Item>,
  // How many of the departures each slot has.
  vacated: Map<Slot, Int>,
  capacities: Map<Slot, Size>,
  arrivals: Map<Item, List<Slot>>,
}
  claim every item in @departures { @rack.entries.has(item) }
  claim every slot: Slot {
    (@vacated.get(slot) else 0) == @departures.keys().count(item => @rack.slot_of(item) == slot)
  }
  claim every item, accepted in @arrivals {
    not @rack.entries.has(item)
      and every slot in accepted { @rack.bays.has(slot) or @capacities.has(slot) }
  }

fn Rack.goal_of(self, revision: Revision<Item, Slot>) -> Goal<Item, Slot>
    fails Mistake<Item, Slot> {
  var departures = Set<Item>(), vacated = Map<Slot, Int>()
  for item in revision.departures {
    if not @entries.has(item) { fail :unknown_item(item) }
    if not departures.add(item) { fail :repeated_departure(item) }
    vacated.increment(@entries[item].slot)
  }

  var capacities = Map<Slot, Size>()
  for change in revision.capacities {
    if capacities.has(change.slot) { fail :repeated_capacity(change.slot) }
    capacities[change.slot] = change.capacity
  }

  var arrivals = Map<Item, List<Slot>>()
  for arrival in revision.arrivals {
    if @entries.has(arrival.item) { fail :duplicate_item(arrival.item) }
    if arrivals.has(arrival.item) { fail :repeated_arrival(arrival.item) }
    unknown = arrival.accepted.first_where(slot => not @bays.has(slot) and not capacities.has(slot))
    if unknown is some(slot) { fail :unknown_slot(slot) }
    arrivals[arrival.item] = arrival.accepted
  }

  Goal { rack: self, departures, vacated, capacities, arrivals }
}

fn Goal.plan(self) -> Plan<Item, Slot> fails Shortage<Item, Slot> {
  var draft = Draft { goal: self }
  for slot, _ in @capacities { draft.lift_surplus(slot) }
  for item, accepted in @arrivals { draft.seat(item, accepted) }
  draft.house_all() catch NoRoom(stuck) { fail draft.shortage_in(stuck.nodes) }
  Plan { moves: draft.moves(), slots: @arrivals.keys().map(item => draft.slot_of(item)) }
}

// How many items a slot holds once the departures have gone.
fn Goal.kept_in(self, slot: Slot) -> Int {
  claim result == @kept(slot) and result >= 0 by { kept_counts_occupants(self, slot) }

  @rack.count_in(slot) - (@vacated.get(slot) else 0)
}

fn Goal.capacity(self, slot: Slot) -> Size {
  @capacities.get(slot) else @rack.capacity_of(slot) else 0
}
