part of slotting

// Checks a revision for mistakes, and plans it. It only reads the rack.

// A revision that has no mistakes, in a form that's quick to look things up in.
type Goal<Item: Key + Copy + Owned, Slot: Key + Copy + Owned> {
  rack: read Rack<Item, Slot>,
  departures: Set<Item>,
  capacities: Map<Slot, Size>,
}

fn Rack.goal_of(self, revision: Revision<Item, Slot>) -> Goal<Item, Slot>
    fails Mistake<Item, Slot> {
  var departures = Set<Item>()
  for item in revision.departures {
    if not @entries.has(item) { fail :unknown_item(item) }
    if not departures.add(item) { fail :repeated_departure(item) }
  }

  var capacities = Map<Slot, Size>()
  for change in revision.capacities {
    if capacities.has(change.slot) { fail :repeated_capacity(change.slot) }
    capacities[change.slot] = change.capacity
  }

  Goal { rack: self, departures, capacities }
}

fn Goal.plan(self) -> Plan<Item, Slot> fails Shortage<Item, Slot> {
  var draft = Draft { goal: self }, waiting = List<Item>()
  for item in @departures { draft.lift(item, @rack.entries[item].slot) }
  for slot, _ in @capacities { waiting.append(draft.lift_surplus(slot)) }
  draft.house_all(waiting) catch NoRoom(stuck) { fail @shortage_in(stuck.slots) }
  Plan { moves: draft.moves() }
}

fn Goal.capacity(self, slot: Slot) -> Size {
  @capacities.get(slot) else @rack.capacity_of(slot) else 0
}
