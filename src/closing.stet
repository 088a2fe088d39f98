part of slotting

// Plans the fewest moves that empty a slot. It only reads the rack.
//
// Taking the shortest chain for each occupant in turn isn't enough, since one occupant may take the
// place that a later one needs, and then be moved again. So the chains are followed in a draft,
// where moving an item that has already moved costs nothing, and sending it home saves a move. This
// is the Hungarian method: each slot has a price, which keeps every step's cost from being
// negative, so that Dijkstra's search can stop at the first slot that has room.

// How a planned arrangement differs from the rack. Every unpinned item outside the closing slot is
// where its `cost` is lowest, and a slot that has room has no price.
type Draft<Item: Key + Copy + Owned, Slot: Key + Copy + Owned> {
  rack: read Rack<Item, Slot>,
  closing: Slot,
  destinations: Map<Item, Slot> = Map(),
  // The same entries as `destinations`, by slot.
  arrivals: Map<Slot, Set<Item>> = Map(),
  places_taken: Map<Slot, Int> = Map(),
  prices: Map<Slot, Int> = Map(),
}

// Every slot that a search could reach, none of which has room.
type NoRoom<Slot> { slots: List<Slot> }

fn Rack.plan_closing(self, slot: Slot) -> List<Move<Item, Slot>> fails Shortage<Item, Slot> {
  claim if fails Shortage(shortage) { @explains_staying_open(shortage, slot) }
  claim every arrangement: Map<Item, Slot> { succeeds or not @vacates(arrangement, slot) } by {
    if fails Shortage(shortage) {
      shortage_rules_out_closing(self, shortage, slot, arrangement)
    }
  }

  occupants = @bays[slot].occupants
  pinned = occupants.keys().filter(item => @is_pinned(item))
  if not pinned.is_empty() { fail Shortage { items: pinned, slots: [slot], places: 0 } }

  var draft = Draft { rack: self, closing: slot }
  for item in occupants {
    draft.rehouse(item) catch NoRoom(stuck) { fail @shortage_on_closing(slot, stuck.slots) }
  }

  draft.moves()
}

// Checks a plan before any of it is carried out, so that a slip in the search can't break the rack.
fn Rack.empties(self, slot: Slot, moves: [Move<Item, Slot>]) -> Bool {
  claim if result {
    @is_workable(moves) and moves.all_distinct(move => move.item) and @load_after(moves, slot) == 0
  }

  var moved = Set<Item>(), gains = Map<Slot, Int>()
  for at, move in moves {
    invariant @is_workable(moves[..at]) and moves[..at].all_distinct(made => made.item)
    invariant every made in moves[..at] { moved.has(made.item) }
    invariant every item: Item {
      moved.has(item) or @slot_after(moves[..at], item) == @slot_of(item)
    }

    invariant every each: Slot {
      @load_after(moves[..at], each) == @load(each) + (gains.get(each) else 0)
    }

    entry = @entries[move.item]
    if entry.is_pinned or entry.slot != move.from or not entry.accepted.has(move.to) {
      return false
    }

    if not moved.add(move.item) { return false }
    gains.get_or_insert(move.to, 0) += 1
    if @bays[move.to].occupants.size + gains[move.to] > @bays[move.to].capacity { return false }
    gains.get_or_insert(move.from, 0) -= 1
  }

  @bays[slot].occupants.size + (gains.get(slot) else 0) == 0
}

// Finds the cheapest chain for one occupant of the closing slot, and adds it to the draft.
fn Draft.rehouse(edit self, item: Item) fails NoRoom<Slot> {
  var search = Search<Item, Slot> {}
  free = @find_room(item, edit search) else fail NoRoom { slots: search.routes.keys() }
  @raise_prices(search.routes[free].cost, search.routes)
  @follow_chain(free, search.routes)
}

// Settles routes from the cheapest up, and returns the first of their slots that has room.
fn Draft.find_room(self, item: Item, edit search: Search<Item, Slot>) -> Slot? {
  @offer_routes(item, @closing, 0, edit search)
  while search.settle_cheapest() is some(slot) {
    if not @is_full(slot) { return slot }
    cost = search.routes[slot].cost
    for occupant in @movable_in(slot) { @offer_routes(occupant, slot, cost, edit search) }
  }

  none
}

// Extends a route by each move that this item could make, and keeps those that are the best so far.
fn Draft.offer_routes(
  self,
  item: Item,
  from: Slot,
  cost_so_far: Int,
  edit search: Search<Item, Slot>,
) {
  entry = @rack.entries[item]
  cost_of_leaving = cost_so_far - @cost(entry, from)
  for to in entry.accepted {
    if to == @closing { continue }
    cost = cost_of_leaving + @cost(entry, to)
    if search.routes.get(to) is some(known) and known.cost <= cost { continue }
    search.offer(to, Route { cost, move: Move { item, from, to } }, @is_full(to))
  }
}

// Makes every slot that the search passed through as dear to reach as the one that it ended at.
fn Draft.raise_prices(edit self, final_cost: Int, routes: Routes<Item, Slot>) {
  for slot, route in routes {
    if route.cost < final_cost { @prices.get_or_insert(slot, 0) += final_cost - route.cost }
  }
}

fn Draft.follow_chain(edit self, free: Slot, routes: Routes<Item, Slot>) {
  @places_taken.increment(free)
  var slot = free
  while slot != @closing {
    move = routes[slot].move
    if @destinations.put(move.item, move.to) is some(left) {
      @arrivals[left].swap_remove(move.item)
    }

    @arrivals.get_or_insert(move.to, Set()).add(move.item)
    slot = move.from
  }
}

// Returns the draft's moves in a workable order. An item only leaves an open slot for a cheaper
// one, so going by the price of the destination puts every move out of a slot before any move into
// it.
fn Draft.moves(self) -> List<Move<Item, Slot>> {
  @destinations
    .map((item, to) => Move { item, from: @rack.entries[item].slot, to })
    .filter(move => move.from != move.to)
    .sorted_by(move => @price(move.to))
}

fn Draft.price(self, slot: Slot) -> Int { @prices.get(slot) else 0 }

// What it costs for an item to end up in a slot: one move unless it's there now, plus the price.
fn Draft.cost(self, entry: Entry<Slot>, slot: Slot) -> Int {
  Int(slot != entry.slot) + @price(slot)
}

fn Draft.is_full(self, slot: Slot) -> Bool {
  bay = @rack.bays[slot]
  bay.occupants.size + (@places_taken.get(slot) else 0) >= bay.capacity
}

// Returns the unpinned items that the draft has in a slot.
fn Draft.movable_in(self, slot: Slot) -> List<Item> {
  var items = @rack.bays[slot].occupants.keys()
  items.retain(item => not @destinations.has(item) and not @rack.is_pinned(item))
  if @arrivals.get(slot) is some(arrived) { items.append(arrived.keys()) }
  items
}
