part of slotting

// Checks a revision for mistakes, and plans it. It only reads the rack.

// A revision that has no mistakes, in a form that's quick to look things up in.
type Goal<Item: Key + Copy + Owned, Slot: Key + Copy + Owned> {
  rack: read Rack<Item, Slot>,
  departures: Set<Item>,
  capacities: Map<Slot, Size>,
  arrivals: Map<Item, List<Slot>>,
}

// Where an item is now, which is nowhere for an arrival, and where it may end up.
type Choices<Slot> { home: Slot?, accepted: [Slot] }

fn Rack.goal_of(self, revision: Revision<Item, Slot>) -> Goal<Item, Slot>
    fails Mistake<Item, Slot> {
  var departures = Set<Item>()
  for item in revision.departures {
    if not @entries.has(item) { fail :unknown_item(item) }
    if not departures.add(item) { fail :repeated_departure(item) }
  }

  var capacities = Map<Slot, Size>()
  for change in revision.capacities {
    if capacities.has(change.slot) { fail :repeated_capacity(change.slot) }
    capacities[change.slot] = change.capacity
  }

  var arrivals = Map<Item, List<Slot>>()
  for arrival in revision.arrivals {
    if @entries.has(arrival.item) { fail :duplicate_item(arrival.item) }
    if arrivals.has(arrival.item) { fail :repeated_arrival(arrival.item) }
    unknown = arrival.accepted.first_where(slot => not @bays.has(slot) and not capacities.has(slot))
    if unknown is some(slot) { fail :unknown_slot(slot) }
    arrivals[arrival.item] = arrival.accepted
  }

  Goal { rack: self, departures, capacities, arrivals }
}

fn Goal.plan(self) -> Plan<Item, Slot> fails Shortage<Item, Slot> {
  var draft = Draft { goal: self }, waiting = List<Item>()
  for item in @departures { draft.lift(item, @rack.entries[item].slot) }
  for slot, _ in @capacities { waiting.append(draft.lift_surplus(slot)) }
  waiting.append(draft.seat_arrivals())
  draft.house_all(waiting) catch NoRoom(stuck) { fail @shortage_in(stuck.slots) }
  Plan { moves: draft.moves(), slots: @arrivals.keys().map(item => draft.slot_of(item) else never) }
}

fn Goal.choices(self, item: Item) -> Choices<Slot> {
  entry = @rack.entries.get(item) else return Choices { home: none, accepted: @arrivals[item] }
  Choices { home: entry.slot, accepted: entry.accepted }
}

fn Goal.capacity(self, slot: Slot) -> Size {
  @capacities.get(slot) else @rack.capacity_of(slot) else 0
}
