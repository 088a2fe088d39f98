part of slotting

// What a draft has to fit the items into. It only reads the rack.

type Goal<Item: Key + Copy + Owned, Slot: Key + Copy + Owned> {
  rack: read Rack<Item, Slot>,
  // The slots whose capacities are to change.
  capacities: Map<Slot, Size>,
}

fn Goal.capacity(self, slot: Slot) -> Size {
  @capacities.get(slot) else @rack.capacity_of(slot) else 0
}
