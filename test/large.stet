// Runs the package on large racks, and prints how long each job takes.
import random
import slotting { Capacity, Shortage }
import /tests/insist { Unexpected, insist }
import /tests/shapes { add_lanes, delivery, empty_slots, row_with_room, two_full_slots }

fn timed<E>(job: Str, work: fn() fails E) fails E {
  start = Clock.monotonic()
  work()
  Console.print("{job}: {(Clock.monotonic() - start).ms()} ms")
}

// Each item accepts five slots at random. With this seed, they all fit.
fn fill_and_close(slot_count: Int, capacity: Size, item_count: Int, closings: Int) {
  var rack = empty_slots(slot_count, capacity), rng = random.new(1)
  timed("insert {item_count} items in {slot_count} slots of {capacity}", () => {
    for item in 0..item_count {
      _ = rack.insert(item, List.filled_by(5, _ => rng.below(slot_count)))
    }
  })

  timed("close {closings} of those slots", () => {
    for slot in 0..closings { _ = rack.close(slot) }
  })

  insist(rack.items().size == item_count and rack.items_in(0) == [], "no item to be lost")
}

fn shift_everything(length: Int) {
  var rack = empty_slots(length + 1, 1)
  for item in 0..length { _ = rack.insert(item, [item, item + 1]) }
  timed("insert by a chain of {length} moves", () => {
    insist(rack.insert(-1, [0]).moves.size == length, "every item to move")
  })

  timed("refuse an item that competes with all of them", () => {
    _ = rack.insert(-2, [length]) catch Shortage(shortage) {
      insist(shortage.items.size == length + 2, "every item to be named")
      return
    }

    fail Unexpected { wanted: "a refusal" }
  })

  _ = rack.remove(-1)
  timed(
    "close by the same chain",
    () => insist(rack.close(length).size == length, "every item to move back"),
  )
}

// The rack is full, so the chain has to end in the place that the item leaves.
fn change_round_a_ring(length: Int) {
  var rack = empty_slots(length + 1, 1)
  for item in 0..=length { _ = rack.insert(item, [item, (item + 1) % (length + 1)]) }
  timed("change a list by a chain of {length} moves", () => {
    insist(rack.set_accepted(0, [1]).moves.size == length, "every other item to move")
  })
}

// Gives some items five new slots at random, and then does that to others by inserting them again.
// With this seed, they all fit.
fn change_lists(slot_count: Int, item_count: Int, changes: Int) {
  var rack = empty_slots(slot_count, 1), rng = random.new(1)
  for item in 0..item_count {
    _ = rack.insert(item, List.filled_by(5, _ => rng.below(slot_count)))
  }

  timed("change {changes} lists among {item_count} items in {slot_count} slots of 1", () => {
    for item in 0..changes {
      _ = rack.set_accepted(item, List.filled_by(5, _ => rng.below(slot_count)))
    }
  })

  timed("remove and insert as many of those items", () => {
    for item in changes..2 * changes {
      _ = rack.remove(item)
      _ = rack.insert(item, List.filled_by(5, _ => rng.below(slot_count)))
    }
  })

  insist(rack.items().size == item_count, "no item to be lost")
}

fn close_into_full_slot(size: Size) {
  var rack = two_full_slots(size)
  timed("close a slot of {size} into a full one", () => {
    insist(rack.close(0).size == 2 * size, "two moves for each occupant")
  })
}

fn insert_into_full_slot(size: Size) {
  var rack = two_full_slots(size)
  timed("insert {size} items into a full slot of {size}", () => {
    for item in 0..size {
      insist(rack.insert(2 * size + item, [1]).moves.size == 1, "one move")
    }
  })
}

fn deliver_into_full_slot(size: Size) {
  var rack = two_full_slots(size)
  revision = delivery(size, _ => [1])
  timed("revise with {size} arrivals into a full slot of {size}", () => {
    insist(rack.revise(revision).moves.size == size, "one move for each arrival")
  })
}

fn close_along_row(size: Size) {
  var rack = row_with_room(size, size, 1)
  timed("close the first of {size} nearly full slots of {size}", () => {
    insist(rack.close(0).size == size * (size - 1) / 2, "every room to be used")
  })
}

fn deliver_along_row(slot_count: Int, size: Size) {
  var rack = row_with_room(slot_count, size, size / slot_count)
  closed = -1
  rack.declare(closed, 0)
  revision = delivery(size, _ => [0])
  var hopeless = copy revision
  hopeless.arrivals[size - 1].accepted = [closed]
  timed("refuse {size} arrivals whose last accepts only a closed slot", () => {
    _ = rack.revise(hopeless) catch Shortage(shortage) {
      insist(
        shortage == Shortage { items: [-size], slots: [closed], places: 0 },
        "just that arrival",
      )
      return
    }

    fail Unexpected { wanted: "a refusal" }
  })

  timed("revise with {size} arrivals along {slot_count} nearly full slots of {size}", () => {
    insist(rack.revise(revision).moves.size == size * (slot_count - 1) / 2, "every room to be used")
  })
}

fn deliver_past_useless_slot(count: Int, size: Size) {
  var rack = empty_slots(1, size)
  for item in 1..=size { _ = rack.insert(-count - item, [0]) }

  starts = add_lanes(edit rack, count, 1)
  revision = delivery(count, at => [0, starts[at]])
  timed("revise with {count} arrivals to as many lanes, past a full slot of {size}", () => {
    insist(rack.revise(revision).moves.size == count * (count - 1) / 2, "every lane to move")
  })
}

fn deliver_through_full_slot(lane_count: Int, size: Size) {
  var rack = empty_slots(1, size)
  starts = add_lanes(edit rack, lane_count, size / lane_count + 1)
  for item in 1..=size {
    _ = rack.insert(-size - item, [0, starts[item % lane_count]])
  }

  revision = delivery(size, _ => [0])
  timed("revise with {size} arrivals through a full slot to {lane_count} wide lanes", () => {
    insist(rack.revise(revision).moves.size == size * (lane_count + 1) / 2, "every lane to move")
  })
}

// Each item accepts five slots at random. With this seed, they all fit.
fn revise_small_slots(count: Int) {
  slot_count = 2 * count + count / 5
  var rack = empty_slots(slot_count, 1), rng = random.new(1)
  for item in 0..count {
    _ = rack.insert(item, List.filled_by(5, _ => rng.below(slot_count)))
  }

  var revision = delivery(count, _ => List.filled_by(5, _ => rng.below(slot_count)))
  for slot in 0..count / 10 { revision.capacities.push(Capacity { slot, capacity: 0 }) }
  timed("revise with {count} arrivals and {count / 10} closings in {slot_count} slots of 1", () => {
    _ = rack.revise(revision)
  })

  insist(rack.items().size == 2 * count, "no item to be lost")
}

fn main() {
  // These take gigabytes, so they only run when asked for.
  if Env.args() is ["largest"] {
    close_along_row(2_000)
    deliver_along_row(200, 100_000)
    deliver_past_useless_slot(2_000, 2_000_000)
    deliver_through_full_slot(100, 100_000)
    return
  }

  fill_and_close(1_000_000, 1, 950_000, 10_000)
  fill_and_close(1_000, 1_000, 950_000, 40)
  shift_everything(1_000_000)
  change_round_a_ring(1_000_000)
  change_lists(1_000_000, 950_000, 100_000)
  close_into_full_slot(1_000_000)
  insert_into_full_slot(10_000)
  deliver_into_full_slot(100_000)
  close_along_row(1_000)
  deliver_along_row(50, 100_000)
  deliver_past_useless_slot(1_000, 1_000_000)
  deliver_through_full_slot(100, 10_000)
  revise_small_slots(100_000)
}
