// Compares the rack with a model that's written from the spec. It tries every arrangement of a
// small rack, and solves a large one as a flow. It uses only what the package's users can.
import random
import slotting { Arrival, Capacity, Move, Rack, Revision, Shortage }
import ./flow { Traveler, fewest_to_leave_home }

type Piece { id: Int, slot: Int, accepted: List<Int>, is_pinned: Bool = false }

// A slot is an index into the capacities.
type Model { capacities: List<Int>, pieces: List<Piece> = [], is_large: Bool = false }

// The slot of a piece that's waiting to be inserted.
const outside = -1

// A pinned piece has none if it's given a list without its slot.
fn Piece.choices(self) -> List<Int> {
  if @is_pinned { @accepted.filter(slot => slot == @slot) } else { @accepted }
}

fn Model.position(self, id: Int) -> Int {
  @pieces.find_where(piece => piece.id == id) else panic("the model has no item {id}")
}

fn Model.load(self, slot: Int) -> Int { @pieces.count(piece => piece.slot == slot) }

// Returns the fewest pieces that have to change slots for all of them to fit, or none if they
// can't. A piece that comes from outside counts as one.
fn Model.fewest_changes(self) -> Int? {
  travelers = @pieces.map(piece => Traveler { home: piece.slot, choices: piece.choices() })
  by_flow = fewest_to_leave_home(@capacities, travelers)
  if @is_large { return by_flow }

  // The small racks check the flow too.
  var room = copy @capacities
  fewest = fewest_changes(@pieces, edit room)
  expect by_flow == fewest
  fewest
}

fn fewest_changes(pieces: [Piece], edit room: List<Int>) -> Int? {
  piece = pieces.first() else return 0
  var totals = List<Int>()
  for slot in Set.of(piece.choices()) {
    if room[slot] == 0 { continue }
    room[slot] -= 1
    if fewest_changes(pieces[1..], edit room) is some(rest) {
      totals.push(rest + Int(slot != piece.slot))
    }

    room[slot] += 1
  }

  totals.min()
}

// Returns where the pieces from outside go, if no slot has a surplus and each in turn finds room.
fn Model.first_fits(self) -> List<Int>? {
  var room = List.filled_by(@capacities.size, slot => @capacities[slot] - @load(slot))
  if room.any(places => places < 0) { return none }

  var slots = List<Int>()
  for piece in @pieces.filter(piece => piece.slot == outside) {
    slot = try piece.accepted.first_where(slot => room[slot] > 0)
    room[slot] -= 1
    slots.push(slot)
  }

  slots
}

// Makes the moves one at a time, as a person would, and expects each to be possible.
fn Model.carry_out(edit self, moves: [Move<Int, Int>]) {
  for move in moves {
    at = @position(move.item)
    expect @pieces[at].slot == move.from and @pieces[at].choices().has(move.to)
    expect @load(move.to) < @capacities[move.to]
    @pieces[at].slot = move.to
  }
}

fn Model.pinned_in(self, slot: Int) -> List<Int> {
  @pieces.filter(piece => piece.is_pinned and piece.slot == slot).map(piece => piece.id)
}

fn Model.open_places(self, slot: Int) -> Int { @capacities[slot] - @pinned_in(slot).size }

// Counts the places that are open to the shortage's items, and expects there to be too few.
fn Model.expect_shortage(self, shortage: Shortage<Int, Int>) {
  if @pieces.any(piece => piece.is_pinned and @open_places(piece.slot) < 0) {
    expect shortage.slots is [slot]
      and shortage.items.sorted() == @pinned_in(slot).sorted()
      and shortage.places == @capacities[slot]
      and shortage.places < shortage.items.size
    return
  }

  stranded = @pieces.first_where(
    piece => piece.slot == outside and piece.accepted.all(slot => @capacities[slot] == 0)
  )
  if stranded is some(piece) { expect shortage.items == [piece.id] }

  open = Set.of(shortage.items.flat_map(id => @pieces[@position(id)].choices()))
  places = open.keys().sum(slot => @open_places(slot))
  expect Set.of(shortage.items).size == shortage.items.size
  expect shortage.slots.sorted() == open.keys().sorted()
  expect shortage.places == places and places < shortage.items.size
  if not @is_large { @expect_no_bystander(shortage) }
}

// An item has a part in a shortage if it could be one that's left out, while the others take all of
// the places.
fn Model.expect_no_bystander(self, shortage: Shortage<Int, Int>) {
  left_out = @capacities.size
  var room = List.filled_by(left_out, slot => @open_places(slot))
  room.push(shortage.items.size - shortage.places - 1)
  for absent in shortage.items {
    others = shortage.items
      .filter(id => id != absent)
      .map(id => Traveler { home: outside, choices: @pieces[@position(id)].choices() + [left_out] })

    expect fewest_to_leave_home(room, others) is not none
  }
}

fn Model.expect_matches(self, rack: Rack<Int, Int>) {
  expect rack.items().sorted() == @pieces.map(piece => piece.id).sorted()
  for piece in @pieces {
    expect rack.slot_of(piece.id) == piece.slot and piece.accepted.has(piece.slot)
    expect rack.is_pinned(piece.id) == piece.is_pinned
    expect rack.accepted_of(piece.id) == piece.accepted
  }

  for slot, capacity in @capacities {
    held = @pieces.filter(piece => piece.slot == slot).map(piece => piece.id)
    expect rack.items_in(slot).map(items => items.sorted()) == held.sorted()
    expect rack.capacity_of(slot) == capacity and held.size <= capacity
  }
}

// A rack and its model, which take each step together.
type Pair { rack: Rack<Int, Int>, model: Model, next_id: Int = 0 }

fn Pair.new(capacities: [Size]) -> Pair {
  var rack = Rack<Int, Int>.new()
  for slot, capacity in capacities { rack.declare(slot, capacity) }
  Pair { rack, model: Model { capacities: capacities.map(capacity => Int(capacity)) } }
}

fn Pair.insert(edit self, accepted: [Int]) {
  id = @next_id
  @next_id += 1
  before = copy @rack
  var wanted = copy @model
  wanted.pieces.push(Piece { id, slot: outside, accepted: copy accepted })
  fewest = wanted.fewest_changes()

  placement = @rack.insert(id, accepted) catch Shortage(shortage) {
    expect fewest is none and @rack == before and shortage.items.has(id)
    wanted.expect_shortage(shortage)
    return
  }

  expect fewest == placement.moves.size + 1
  wanted.carry_out(placement.moves + [Move { item: id, from: outside, to: placement.slot }])
  @model = wanted
}

fn Pair.set_accepted(edit self, at: Int, accepted: [Int]) {
  id = @model.pieces[at].id
  home = @model.pieces[at].slot
  before = copy @rack
  var wanted = copy @model
  wanted.pieces[at].accepted = copy accepted
  fewest = wanted.fewest_changes()

  placement = @rack.set_accepted(id, accepted) catch Shortage(shortage) {
    expect fewest is none and @rack == before and shortage.items.has(id)
    wanted.expect_shortage(shortage)
    return
  }

  expect fewest == placement.moves.size + Int(placement.slot != home)
  if accepted.has(home) {
    expect placement.slot == home
  } else if accepted.first_where(slot => wanted.load(slot) < wanted.capacities[slot])
      is some(free) {
    expect placement.slot == free
  }

  if placement.slot != home {
    expect not wanted.pieces[at].is_pinned
    wanted.pieces[at].slot = outside
    wanted.carry_out(placement.moves + [Move { item: id, from: outside, to: placement.slot }])
  }

  @model = wanted
}

fn Pair.close(edit self, slot: Int) {
  before = copy @rack
  var wanted = copy @model
  wanted.capacities[slot] = 0
  fewest = wanted.fewest_changes()

  moves = @rack.close(slot) catch Shortage(shortage) {
    expect fewest is none and @rack == before
    wanted.expect_shortage(shortage)
    return
  }

  expect fewest == moves.size
  wanted.carry_out(moves)
  @model = wanted
}

fn Pair.revise(edit self, revision: Revision<Int, Int>) {
  before = copy @rack
  var wanted = copy @model
  wanted.pieces.retain(piece => not revision.departures.has(piece.id))
  for change in revision.capacities {
    if change.slot == wanted.capacities.size { wanted.capacities.push(0) }
    wanted.capacities[change.slot] = change.capacity
  }

  for arrival in revision.arrivals {
    wanted.pieces.push(Piece { id: arrival.item, slot: outside, accepted: arrival.accepted })
  }

  @next_id += revision.arrivals.size
  fewest = wanted.fewest_changes()
  plan = @rack.revise(revision) catch Shortage(shortage) {
    expect fewest is none and @rack == before
    expect before.preview(revision) fails Shortage(previewed) and previewed == shortage
    wanted.expect_shortage(shortage)
    return
  }

  expect before.preview(revision) == plan
  expect fewest == plan.moves.size + revision.arrivals.size
  if wanted.first_fits() is some(slots) { expect plan.moves == [] and plan.slots == slots }

  wanted.carry_out(plan.moves)
  expect plan.slots.size == revision.arrivals.size
  for at, arrival in revision.arrivals {
    wanted.carry_out([Move { item: arrival.item, from: outside, to: plan.slots[at] }])
  }

  for at, arrival in revision.arrivals {
    preferred = arrival.accepted.split_where(slot => slot == plan.slots[at])[0]
    for slot in preferred { expect wanted.load(slot) == wanted.capacities[slot] }
  }

  @model = wanted
}

// Returns a revision that has no mistakes. It may declare a slot, if there are few.
fn Pair.random_revision(self, edit rng: random.Rng) -> Revision<Int, Int> {
  slot_count = @model.capacities.size + Int(@model.capacities.size < 7 and rng.below(4) == 0)
  var revision = Revision<Int, Int> {}
  for slot in 0..slot_count {
    if slot == @model.capacities.size or rng.below(3) == 0 {
      revision.capacities.push(Capacity { slot, capacity: rng.below(4) })
    }
  }

  rng.shuffle(edit revision.capacities)
  for piece in @model.pieces {
    if rng.below(8) == 0 { revision.departures.push(piece.id) }
  }

  for at in 0..rng.below(4) {
    count = if rng.below(30) == 0 { 0 } else { 1 + rng.below(4) }
    accepted = List.filled_by(count, _ => rng.below(slot_count))
    revision.arrivals.push(Arrival { item: @next_id + at, accepted })
  }

  revision
}

fn Pair.reopen(edit self, slot: Int, capacity: Size) {
  if @model.capacities[slot] > 0 {
    expect @rack.declare(slot, capacity) fails :duplicate_slot(_)
  } else {
    @rack.declare(slot, capacity)
    @model.capacities[slot] = capacity
  }
}

fn Pair.remove(edit self, at: Int) {
  piece = @model.pieces.remove(at)
  expect @rack.remove(piece.id) == piece.slot
}

fn Pair.toggle_pin(edit self, at: Int) {
  edit piece = @model.pieces[at]
  piece.is_pinned = not piece.is_pinned
  if piece.is_pinned { @rack.pin(piece.id) } else { @rack.unpin(piece.id) }
}

// Most items accept two or three slots and most steps insert, which keeps the rack nearly full and
// makes for long chains.
fn Pair.take_random_step(edit self, edit rng: random.Rng) {
  slot_count = @model.capacities.size
  piece_count = @model.pieces.size
  match rng.below(14) {
    0 | 1 if piece_count > 0 => @remove(rng.below(piece_count))
    2 if piece_count > 0 => @toggle_pin(rng.below(piece_count))
    3 => @insert(List.filled_by(rng.below(5), _ => rng.below(slot_count)))
    4 | 5 => @close(rng.below(slot_count))
    6 | 7 => @reopen(rng.below(slot_count), 1 + rng.below(3))
    else => @insert(List.filled_by(2 + rng.below(2), _ => rng.below(slot_count)))
  }

  @model.expect_matches(@rack)
}

test "the rack agrees with trying every arrangement" (seed: u32) {
  var rng = random.new(seed)
  capacities: [Size; 6] = [0, 1, 1, 1, 2, 3]
  var pair = Pair(List.filled_by(2 + rng.below(6), _ => capacities[rng.below(6)]))
  for _ in 0..40 { pair.take_random_step(edit rng) }
}

test "revisions agree with trying every arrangement" (seed: u32) {
  var rng = random.new(seed)
  var pair = Pair(List.filled_by(2 + rng.below(4), _ => Size(rng.below(4))))
  for _ in 0..20 {
    pair.take_random_step(edit rng)
    pair.revise(pair.random_revision(edit rng))
    pair.model.expect_matches(pair.rack)
  }
}

test "changes of list agree with trying every arrangement" (seed: u32) {
  var rng = random.new(seed)
  capacities: [Size; 6] = [0, 1, 1, 1, 1, 2]
  var pair = Pair(List.filled_by(2 + rng.below(6), _ => capacities[rng.below(6)]))
  for step in 0..30 {
    pair.take_random_step(edit rng)
    if step % 10 == 9 { pair.revise(pair.random_revision(edit rng)) }
    if pair.model.pieces.is_empty() { continue }

    accepted = List.filled_by(rng.below(4), _ => rng.below(pair.model.capacities.size))
    pair.set_accepted(rng.below(pair.model.pieces.size), accepted)
    pair.model.expect_matches(pair.rack)
  }
}

// Returns a rack whose slot 0 is crowded, and whose other slots are mostly taken.
fn crowded_pair(edit rng: random.Rng) -> Pair {
  crowd = 2 + rng.below(5)
  slot_count = crowd + 2 + rng.below(6)
  var pair =
    Pair(List.filled_by(slot_count, slot => if slot == 0 { crowd } else { 1 + rng.below(5) / 4 }))
  for slot in 1..slot_count - crowd {
    pair.insert([slot, rng.below(slot_count), rng.below(slot_count)])
  }

  for _ in 0..crowd {
    pair.insert([0, rng.below(slot_count), rng.below(slot_count)])
  }

  pair
}

// Random steps seldom close a slot whose occupants all need chains, and get in each other's way.
test "closing a crowded slot agrees with trying every arrangement" (seed: u32) {
  var rng = random.new(seed)
  for _ in 0..20 {
    var pair = crowded_pair(edit rng)
    pair.close(0)
    pair.model.expect_matches(pair.rack)
  }
}

// Pins about one in this many of the pieces that are outside a slot.
fn Pair.pin_some_outside(edit self, slot: Int, one_in: Int, edit rng: random.Rng) {
  for at in 0..@model.pieces.size {
    if @model.pieces[at].slot != slot and rng.below(one_in) == 0 { @toggle_pin(at) }
  }
}

// A pin inside the slot would end the closing before any search.
test "closing a crowded slot round pinned items agrees with trying every arrangement" (seed: u32) {
  var rng = random.new(seed)
  for _ in 0..20 {
    var pair = crowded_pair(edit rng)
    pair.pin_some_outside(0, 3, edit rng)
    pair.close(0)
    pair.model.expect_matches(pair.rack)
  }
}

// Puts a piece straight into a slot that has room, which is quicker than checking an insertion.
fn Pair.seat(edit self, slot: Int, others: [Int]) {
  accepted = [slot] + others
  expect @rack.insert(@next_id, accepted).slot == slot
  @model.pieces.push(Piece { id: @next_id, slot, accepted })
  @next_id += 1
}

// Returns a rack whose slots lie in a row. Slot 0 has 10 to 49 occupants, the next 25 are full, and
// the last 15 are empty. A piece only accepts slots near its own, so the chains are long, and
// cross.
fn row_pair(edit rng: random.Rng) -> Pair {
  crowd = 10 + rng.below(40)
  var pair =
    Pair(List.filled_by(41, slot => if slot == 0 { crowd } else { 1 + rng.below(crowd / 2) }))
  pair.model.is_large = true
  for slot in 0..=25 {
    for _ in 0..pair.model.capacities[slot] {
      pair.seat(slot, List.filled_by(2 + rng.below(3), _ => max(slot - 2, 1) + rng.below(12)))
    }
  }

  pair
}

test "closing large slots agrees with a least-cost flow" (seed: u32) {
  var rng = random.new(seed)
  var pair = row_pair(edit rng)
  pair.pin_some_outside(0, 10, edit rng)
  pair.close(0)
  for _ in 0..3 { pair.insert([1 + rng.below(25)]) }

  slot = 1 + rng.below(25)
  for at in 0..pair.model.pieces.size {
    if pair.model.pieces[at].slot == slot and pair.model.pieces[at].is_pinned {
      pair.toggle_pin(at)
    }
  }

  pair.close(slot)
  pair.model.expect_matches(pair.rack)
}

test "changes of list in a large rack agree with a least-cost flow" (seed: u32) {
  var rng = random.new(seed)
  var pair = row_pair(edit rng)
  pair.pin_some_outside(0, 10, edit rng)
  for _ in 0..4 {
    pair.set_accepted(rng.below(pair.model.pieces.size), [1 + rng.below(25)])
  }

  pair.model.expect_matches(pair.rack)
}

// Shrinks or grows a few slots, and brings in items that compete for the full ones.
fn Pair.large_revision(self, edit rng: random.Rng) -> Revision<Int, Int> {
  var revision = Revision<Int, Int> {}
  for slot, capacity in @model.capacities {
    if rng.below(8) == 0 {
      pinned = @model.pinned_in(slot).size
      revision.capacities.push(Capacity { slot, capacity: pinned + rng.below(capacity + 3) })
    }
  }

  for piece in @model.pieces {
    if rng.below(40) == 0 { revision.departures.push(piece.id) }
  }

  for at in 0..rng.below(2 * @model.capacities[0] + 1) {
    accepted = List.filled_by(1 + rng.below(3), _ => rng.below(28))
    revision.arrivals.push(Arrival { item: @next_id + at, accepted })
  }

  revision
}

// These are large enough to have rounds.
test "large revisions agree with a least-cost flow" (seed: u32) {
  var rng = random.new(seed)
  var pair = row_pair(edit rng)
  pair.pin_some_outside(0, 10, edit rng)
  for _ in 0..2 {
    pair.revise(pair.large_revision(edit rng))
    pair.model.expect_matches(pair.rack)
  }
}

// These slots are large enough to have indexes, and pieces pass through them in both directions.
test "revisions through large, nearly full slots agree with a least-cost flow" (seed: u32) {
  var rng = random.new(seed)
  var pair = Pair(List.filled_by(10, _ => Size(20 + rng.below(20))))
  pair.model.is_large = true
  for slot in 0..8 {
    for _ in rng.below(4)..pair.model.capacities[slot] {
      pair.seat(slot, List.filled_by(1 + rng.below(3), _ => max(slot - 1, 0) + rng.below(4)))
    }
  }

  pair.pin_some_outside(0, 10, edit rng)
  for _ in 0..2 {
    slot = rng.below(4)
    capacity = pair.model.pinned_in(slot).size + 16 + rng.below(8)
    arrivals = List.filled_by(rng.below(20), at => Arrival<Int, Int> {
      item: pair.next_id + at,
      accepted: [rng.below(3), rng.below(6)],
    })

    pair.revise(Revision { capacities: [Capacity { slot, capacity }], arrivals })
    pair.model.expect_matches(pair.rack)
  }
}
