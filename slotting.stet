// A collection in which every item occupies one of the slots that it accepts.

pub module

// Items and slots are both keys of the caller's own types.
pub type Rack<Item: Key + Copy + Owned, Slot: Key + Copy + Owned> {
  bays: Map<Slot, Bay<Item>>,
  entries: Map<Item, Entry<Slot>>,
}

// What the rack knows about one slot.
type Bay<Item: Key> { capacity: Size, occupants: Set<Item> }

// What the rack knows about one item.
type Entry<Slot> { slot: Slot, accepted: List<Slot> }

// A call that names the wrong item or slot.
pub type Mistake<Item, Slot> = unknown_slot(Slot) | duplicate_slot(Slot) | duplicate_item(Item)

Mistake<Item: Shown, Slot: Shown> is Shown {
  fn text(self) -> Text {
    match self {
      :unknown_slot(slot) => "slot {slot} hasn't been declared"
      :duplicate_slot(slot) => "slot {slot} is already open"
      :duplicate_item(item) => "item {item} is already in the rack"
    }
  }
}

pub fn Rack.new() -> Rack<Item, Slot> { Rack { bays: Map(), entries: Map() } }

// Adds a slot that can hold this many items.
pub fn Rack.declare(edit self, slot: Slot, capacity: Size) fails Mistake<Item, Slot> {
  if @bays.has(slot) { fail :duplicate_slot(slot) }
  @bays[slot] = Bay { capacity, occupants: Set() }
}

// Puts an item in the first slot that it accepts and that has room, and returns that slot.
pub fn Rack.insert(edit self, item: Item, accepted: [Slot]) -> Slot? fails Mistake<Item, Slot> {
  if @entries.has(item) { fail :duplicate_item(item) }
  if accepted.first_where(slot => not @bays.has(slot)) is some(slot) { fail :unknown_slot(slot) }

  slot = try accepted.first_where(choice => @has_room(choice))
  @bays[slot].occupants.add(item)
  @entries[item] = Entry { slot, accepted: copy accepted }
  slot
}

// Takes an item out, and returns the slot that it was in. Nothing else moves.
pub fn Rack.remove(edit self, item: Item) -> Slot? {
  entry = try @entries.swap_remove(item)
  @bays[entry.slot].occupants.swap_remove(item)
  entry.slot
}

// Returns where an item is, or none if it isn't in the rack.
pub fn Rack.slot_of(self, item: Item) -> Slot? { @entries.get(item)?.slot }

// Returns what a slot holds, or none if it hasn't been declared.
pub fn Rack.items_in(self, slot: Slot) -> List<Item>? { (try @bays.get(slot)).occupants.keys() }

// Returns how many items a slot can hold, or none if it hasn't been declared.
pub fn Rack.capacity_of(self, slot: Slot) -> Size? { @bays.get(slot)?.capacity }

// Returns every slot, in the order they were declared.
pub fn Rack.slots(self) -> List<Slot> { @bays.keys() }

pub fn Rack.items(self) -> List<Item> { @entries.keys() }

fn Rack.has_room(self, slot: Slot) -> Bool { @bays[slot].occupants.size < @bays[slot].capacity }
