// A generic function is proved for the types that it's called with, so this file makes every call
// with each kind of key. It has no "pub module" line, so the package's users can't import it.
import ./slotting { Mistake, Plan, Rack, Revision, Shortage }

// This covers all of the package. It can't go in slotting.stet, because a user's release would then
// have to prove the generic code's guards, and fails to where they rest on a `proved require`. Each
// call claims that it never panics instead.
must not panic

pub data Gear { name: Text, serial: Int }
pub type Side = left | right
pub type Socket = head | hand(Side) | pocket(Int)

fn make_every_call<Item: Key + Copy + Owned, Slot: Key + Copy + Owned>(
  edit rack: Rack<Item, Slot>,
  item: Item,
  slots: [Slot],
  slot: Slot,
  capacity: Size,
  revision: Revision<Item, Slot>,
) {
  rack.declare(slot, capacity) catch _ {}
  _ = rack.insert(item, slots) catch _ {}
  _ = rack.set_accepted(item, slots) catch _ {}
  rack.pin(item) catch _ {}
  rack.unpin(item) catch _ {}
  _ = rack.close(slot) catch _ {}
  _ = rack.preview(revision) catch _ {}
  _ = rack.revise(revision) catch _ {}
  _ = (rack.is_pinned(item), rack.slot_of(item), rack.items_in(slot), rack.capacity_of(slot))
  _ = (rack.accepted_of(item), rack.items(), rack.slots(), rack.remove(item))
  rack = Rack.new()
}

pub fn with_numbers(
  edit rack: Rack<Int, Int>,
  item: Int,
  slots: [Int],
  slot: Int,
  capacity: Size,
  revision: Revision<Int, Int>,
) {
  make_every_call(edit rack, item, slots, slot, capacity, revision)
}

pub fn with_letters(
  edit rack: Rack<Text, Char>,
  item: Text,
  slots: [Char],
  slot: Char,
  capacity: Size,
  revision: Revision<Text, Char>,
) {
  make_every_call(edit rack, item, slots, slot, capacity, revision)
}

pub fn with_names(
  edit rack: Rack<Text, Text>,
  item: Text,
  slots: [Text],
  slot: Text,
  capacity: Size,
  revision: Revision<Text, Text>,
) {
  make_every_call(edit rack, item, slots, slot, capacity, revision)
}

pub fn with_gear(
  edit rack: Rack<Gear, Socket>,
  item: Gear,
  slots: [Socket],
  slot: Socket,
  capacity: Size,
  revision: Revision<Gear, Socket>,
) {
  make_every_call(edit rack, item, slots, slot, capacity, revision)
}

type Answer<Item, Slot> =
  | planned(Plan<Item, Slot>)
  | short(Shortage<Item, Slot>)
  | mistaken(Mistake<Item, Slot>)

// A preview gives exactly the answer or failure that making the revision then does.
pub fn preview_agrees(edit rack: Rack<Text, Text>, revision: Revision<Text, Text>) -> Bool {
  claim result

  previewed = Answer.planned(rack.preview(revision)) catch failure {
    match failure {
      Shortage(shortage) => Answer.short(shortage)
      Mistake(mistake) => Answer.mistaken(mistake)
    }
  }

  revised = Answer.planned(rack.revise(revision)) catch failure {
    match failure {
      Shortage(shortage) => Answer.short(shortage)
      Mistake(mistake) => Answer.mistaken(mistake)
    }
  }

  previewed == revised
}
