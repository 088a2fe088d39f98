// Makes large closings and revisions in racks of many shapes. A test may only take so many steps,
// on any machine, and these racks are too large for work in proportion to them for each item.
import random
import slotting { Arrival, Capacity, Rack, Revision, Shortage }
import ./shapes { add_lane, add_lanes, delivery, empty_slots, row_with_room, two_full_slots }

const crowd = 30_000

// Returns a rack whose slots are in rows, with `crowd` places in each. Row 0 is slot 0, and every
// other row is cut into slots of a size that's drawn. All but the last row are full. An item
// accepts the place straight ahead of it, and a few others in its own row and the two beside it. So
// each occupant of slot 0 has to push one item out of every full row.
fn rack_in_rows(full_rows: Int, edit rng: random.Rng) -> Rack<Int, Int> {
  sizes: [Size; 5] = [1, 100, crowd / 10, crowd / 2, crowd]
  capacities =
    List.filled_by(full_rows + 1, row => if row == 0 { crowd } else { sizes[rng.below(5)] })
  var rack = Rack<Int, Int>.new()
  for row, capacity in capacities {
    for place in 0..crowd by capacity { rack.declare(slot_at(capacities, row, place), capacity) }
  }

  extras = rng.below(3)
  for row in 0..full_rows {
    for place in 0..crowd {
      var accepted = List.filled_by(
        extras,
        _ => slot_at(capacities, max(row - 1 + rng.below(3), 0), rng.below(crowd)),
      )
      accepted.push(slot_at(capacities, row + 1, place))
      _ = rack.insert(row * crowd + place, [slot_at(capacities, row, place)] + accepted)
    }
  }

  rack
}

// A slot is numbered by its first place.
fn slot_at(capacities: [Size], row: Int, place: Int) -> Int {
  row * crowd + place - place % capacities[row]
}

// A closing that read the full slot again for each occupant would run out of the test's steps.
test "a large slot can be closed into one that's as large, and full" {
  size = 40_000
  var rack = two_full_slots(size)
  expect rack.close(0).size == 2 * size
  for item in 0..size {
    expect rack.slot_of(item) == 1 and rack.slot_of(size + item) == 2
  }
}

test "a large closing is quick, whatever the sizes of the slots in its way" {
  var rng = random.new(each(0..8))
  full_rows = 2 + rng.below(3)
  var rack = rack_in_rows(full_rows, edit rng)
  expect rack.close(0).size == full_rows * crowd
}

test "a large closing is quickly refused, even if only its last occupant has no place" {
  var rng = random.new(each(8..12))
  full_rows = 2 + rng.below(3)
  var rack = rack_in_rows(full_rows, edit rng)
  _ = rack.insert(-1, [full_rows * crowd])
  expect rack.close(0) fails Shortage(shortage) and shortage.items.size == shortage.places + 1
}

test "a closing is quick when its occupants all accept the same small, full slots" {
  count = 1_500
  overflow = count + 1
  var rack = Rack<Int, Int>.new()
  rack.declare(0, count)
  rack.declare(overflow, count)
  for slot in 1..=count {
    rack.declare(slot, 1)
    _ = rack.insert(-slot, [slot, overflow])
  }

  for item in 0..count {
    _ = rack.insert(item, List.filled_by(count + 1, slot => slot))
  }

  expect rack.close(0).size == 2 * count
}

// Two occupants share each lane, so that the second finds the pinned slot as cheap as its lane.
test "a closing is quick when its occupants all accept a large slot that's full of pinned items" {
  var rack = Rack<Int, Int>.new()
  rack.declare(0, crowd)
  rack.declare(1, 10 * crowd)
  for item in 0..10 * crowd {
    _ = rack.insert(-crowd - item, [1])
    rack.pin(-crowd - item)
  }

  for item in 0..crowd {
    lane = 2 + 3 * (item / 2)
    if item % 2 == 0 { add_lane(edit rack, lane, 2, 2) }
    _ = rack.insert(-item, [0, 1, lane])
  }

  expect rack.close(0).size == 3 * crowd
}

// Here it's searching for all of the occupants together that would repeat work.
test "a closing is quick when its occupants have separate chains of every length" {
  count = 800
  var rack = Rack<Int, Int>.new()
  rack.declare(0, count)
  for length, start in add_lanes(edit rack, count, 1) { _ = rack.insert(-length, [0, start]) }
  expect rack.close(0).size == count * (count + 1) / 2
}

test "100,000 arrivals push as many out of a large full slot, and one more is refused" {
  size = 100_000
  var rack = empty_slots(2, size)
  for item in 0..size { _ = rack.insert(item, [0, 1]) }

  before = copy rack
  expect rack.revise(delivery(size + 1, _ => [0])) fails Shortage(shortage)
    and shortage.items.size == size + 1
    and shortage.places == size
  expect rack == before

  revision = delivery(size, _ => [0])
  plan = rack.preview(revision)
  expect rack == before and rack.revise(revision) == plan
  expect plan.moves.size == size and plan.moves.all(move => move.from == 0 and move.to == 1)
  expect plan.slots == List.filled(size, 0)
}

test "a large delivery is quick, whatever the sizes of the slots in its way" {
  var rng = random.new(each(12..16))
  full_rows = 2 + rng.below(3)
  var rack = rack_in_rows(full_rows, edit rng)
  expect rack.revise(delivery(crowd, _ => [0])).moves.size == full_rows * crowd
}

test "a delivery is quick along a row of large slots that each have a little room" {
  rows = 30
  size = 6_000
  room = size / rows
  var rack = row_with_room(rows, size, room)
  expect rack.revise(delivery(size, _ => [0])).moves.size == room * rows * (rows - 1) / 2
}

test "a closing is quick along 1,000 slots of 1,000 that each have one free place" {
  var rack = row_with_room(1_000, 1_000, 1)
  expect rack.close(0).size == 499_500
  for slot in 1..1_000 { expect rack.items_in(slot)?.size == 1_000 }
  expect rack.items_in(1_000) == []
}

test "a delivery to lanes of every length is quick when its arrivals list a useless full slot" {
  count = 1_000
  var rack = Rack<Int, Int>.new()
  rack.declare(0, 1_000_000)
  for item in 1..=1_000_000 { _ = rack.insert(-count - item, [0]) }

  starts = add_lanes(edit rack, count, 1)
  plan = rack.revise(delivery(count, at => [0, starts[at]]))
  expect plan.moves.size == 499_500 and plan.slots == starts
}

const tier_count = 600
const tier_size = 1_200

// Returns a rack whose slots are in tiers. Tier 0 is slot 0, which is full. Every other tier has 2
// free places, and is one slot or two. An item accepts the place straight ahead of it, and a few
// slots that are no use: nearby ones, a closed one, and a large one whose items can't leave.
fn rack_in_tiers(edit rng: random.Rng) -> Rack<Int, Int> {
  var rack = Rack<Int, Int>.new()
  (closed, stuck) = (-1, -2)
  rack.declare(closed, 0)
  rack.declare(stuck, crowd)
  for item in 0..crowd { _ = rack.insert(-crowd - item, [stuck]) }

  widths = List.filled_by(tier_count + 1, tier => if tier == 0 { 1 } else { 1 + rng.below(2) })
  for tier, width in widths {
    for part in 0..width { rack.declare(2 * tier + part, tier_size / width) }
  }

  for tier in 0..tier_count {
    for place in 2 * Int(tier > 0)..tier_size {
      near = max(tier - rng.below(3), 0)
      extras = [closed, stuck, 2 * near + rng.below(widths[near])].filter(_ => rng.below(3) == 0)
      ahead = 2 * (tier + 1) + place % widths[tier + 1]
      _ = rack.insert(
        tier * tier_size + place,
        [2 * tier + place % widths[tier]] + extras + [ahead],
      )
    }
  }

  rack
}

test "a revision is quick when chains of hundreds of lengths pass through large slots" {
  seed = each(0..3)
  var rng = random.new(seed), rack = rack_in_tiers(edit rng)

  // Slot 0 closes, halves or stays as it is, and arrivals take all that's left of it.
  capacity = tier_size * seed / 2
  revision = Revision {
    ..delivery(capacity, _ => [0]),
    capacities: [Capacity { slot: 0, capacity }],
  }

  expect rack.revise(revision).moves.size == tier_count * (tier_count + 1)
}

// Each arrival lists two slots at random, before the one that's known to let them all fit.
test "a delivery is quick when it takes every place in many small slots" {
  var rack = empty_slots(crowd, 1), rng = random.new(1)
  plan = rack.revise(delivery(crowd, at => [rng.below(crowd), rng.below(crowd), at]))
  expect Set.of(plan.slots).size == crowd
}

test "halving a large slot is quick, whichever of its occupants can leave" {
  leaving = each(0, 1)
  var rack = Rack<Int, Int>.new()
  rack.declare(-1, 2 * crowd)
  for item in 0..2 * crowd {
    rack.declare(item, if item / crowd == leaving { 1 } else { 0 })
    _ = rack.insert(item, [-1, item])
  }

  expect rack.revise(Revision { capacities: [Capacity { slot: -1, capacity: crowd }] }).moves.size
    == crowd
}

test "a small revision doesn't read a large slot that it has no need to" {
  var rack = Rack<Int, Int>.new()
  rack.declare(0, crowd)
  for item in 0..crowd { _ = rack.insert(item, [0]) }
  for item in 0..crowd {
    swap = Revision {
      departures: [item],
      arrivals: [Arrival { item: crowd + item, accepted: [0] }],
    }

    expect rack.revise(swap).slots == [0]
  }
}

test "a change of list reads no needless large slot, whether its item stays, swaps or is refused" {
  var rack = Rack<Int, Int>.new()
  rack.declare(-1, crowd)
  rack.declare(-2, 0)
  for item in 0..crowd {
    rack.declare(item, 1)
    _ = rack.insert(item, [-1])
    _ = rack.insert(crowd + item, [item, -1])
  }

  for item in 0..crowd {
    expect rack.set_accepted(item, [item, -1]).slot == -1
    expect rack.set_accepted(item, [-2]) fails Shortage { places: 0, .. }
    expect rack.set_accepted(item, [item]).moves.size == 1
  }
}

test "an arrival that can go nowhere is refused without a search, wherever it's listed" {
  size = 2_000
  var rack = row_with_room(100, size, size / 100)
  rack.declare(-1, 0)
  for stranded in reverse 0..size by 4 {
    expect rack.revise(delivery(size, at => [if at == stranded { -1 } else { 0 }])) fails Shortage(
      shortage
    ) and shortage == Shortage { items: [-1 - stranded], slots: [-1], places: 0 }
  }
}
