part of slotting

// Plans the fewest moves that empty a slot. It only reads the rack.
//
// Taking the shortest chain for each occupant in turn isn't enough, since one occupant may take the
// place that a later one needs, and then be moved again. So the chains are followed in a draft,
// where moving an item that has already moved costs nothing, and sending it home saves a move. This
// is the Hungarian method: each slot has a price, which keeps every step's cost from being
// negative, so that Dijkstra's search can stop at the first slot that has room.

// How a planned arrangement differs from the rack. Every unpinned item outside the closing slot is
// where its `cost` is lowest, and a slot that has room has no price.
type Draft<Item: Key + Copy + Owned, Slot: Key + Copy + Owned> {
  rack: read Rack<Item, Slot>,
  closing: Slot,
  destinations: Map<Item, Slot> = Map(),
  // The same entries as `destinations`, by slot.
  arrivals: Map<Slot, Set<Item>> = Map(),
  places_taken: Map<Slot, Int> = Map(),
  prices: Map<Slot, Size> = Map(),
}

// Every slot that a search could reach, none of which has room.
type NoRoom<Slot> { slots: List<Slot> }

fn Rack.plan_closing(self, slot: Slot) -> List<Move<Item, Slot>> fails Shortage<Item, Slot> {
  proved require @bays.has(slot)
  claim if succeeds {
    @is_workable(result)
      and result.all_distinct(move => move.item)
      and @load_after(result, slot) == 0
  }

  claim if fails Shortage(shortage) { @explains_staying_open(shortage, slot) }
  claim every arrangement: Map<Item, Slot> { succeeds or not @vacates(arrangement, slot) } by {
    if fails Shortage(shortage) {
      shortage_rules_out_closing(self, shortage, slot, arrangement)
    }
  }

  claim every arrangement: Map<Item, Slot> {
    if succeeds and @vacates(arrangement, slot) { result.size <= @count_moved(arrangement) }
  }

  occupants = @bays[slot].occupants
  pinned = occupants.keys().filter(item => @is_pinned(item))
  if not pinned.is_empty() { fail Shortage { items: pinned, slots: [slot], places: 0 } }

  var draft = Draft { rack: self, closing: slot }
  prove every each: Slot { draft.load(each) == @load(each) } by { load_counts_items(self, each) }
  for item in occupants {
    invariant draft.is_sound() and identical(draft.rack, self) and draft.closing == slot
    invariant every other: Item { (draft.place(other) == slot) == _rest.has(other) }

    draft.rehouse(item) catch NoRoom(stuck) { fail @shortage_on_closing(slot, stuck.slots) }
  }

  moves = draft.moves()
  proof plan_is_workable(draft, moves)
  proof count_range(@entries.keys(), item => draft.place(item) == slot)
  prove every arrangement: Map<Item, Slot> {
    if @vacates(arrangement, slot) { moves.size <= @count_moved(arrangement) }
  } by {
    if @vacates(arrangement, slot) { plan_is_shortest(draft, moves, arrangement) }
  }

  moves
}

// Finds the cheapest chain for one occupant of the closing slot, and adds it to the draft.
fn Draft.rehouse(edit self, item: Item) fails NoRoom<Slot> {
  spec start = old self

  proved require start.is_sound(), start.can_leave(item, start.closing)
  claim @is_sound() and identical(@rack, start.rack) and @closing == start.closing
  claim if succeeds { @has_rehoused(start, item) }
  claim if fails NoRoom(stuck) { @rack.is_overcrowded(@closing, stuck.slots) }

  var search = Search<Item, Slot> {}
  free = @find_room(item, edit search) else {
    proof failed_search_is_overcrowded(self, search.routes, item)
    fail NoRoom { slots: search.routes.keys() }
  }

  @raise_prices(search.routes[free].cost, search.routes)
  proof prices_favor_routes(start, self, search.routes, item, free)
  @follow_chain(free, search.routes, proof_only(item))
}

// Settles routes from the cheapest up, and returns the first of their slots that has room.
fn Draft.find_room(self, item: Item, edit search: Search<Item, Slot>) -> Slot? {
  proved require @is_sound(), @can_leave(item, @closing), search.routes.is_empty()
  claim terminates
  claim @has_searched(search.routes, item, result)
  claim if result is some(free) {
    is_settled_at(search.routes, free)
      and not @is_filled(free)
      and are_split_at(search.routes, cost_to(search.routes, free))
  } else {
    every _, route in search.routes { route.is_settled }
  }

  @offer_routes(item, @closing, 0, edit search)
  spec var cost_so_far = 0
  loop {
    invariant @has_searched(search.routes, item, none) and are_split_at(search.routes, cost_so_far)
    decreases @rack.bays.size - count_settled(search.routes)

    spec waiting = search.routes
    settled = search.settle_cheapest()
    proof settling_keeps_search(self, waiting, search.routes, item, settled, cost_so_far)
    slot = try settled
    if not @is_full(slot) { return slot }

    spec known = search.routes
    spec cost_so_far = known[slot].cost
    @explore(slot, edit search)
    proof exploring_keeps_search(self, known, search.routes, item, slot)
  }
}

// Offers every move out of a settled slot.
fn Draft.explore(self, from: Slot, edit search: Search<Item, Slot>) {
  spec known = old search.routes

  proved require @is_sound(), is_settled_at(known, from), @are_ready(known, from)
  claim @are_extended(known, search.routes, from)
  claim every item: Item {
    if @can_leave(item, from) { @is_offered(search.routes, item, from) }
  }

  cost = search.routes[from].cost
  occupants = @movable_in(from)
  for at, occupant in occupants {
    invariant @are_extended(known, search.routes, from)
    invariant every done in occupants[..at] { @is_offered(search.routes, done, from) }

    spec earlier = search.routes
    @offer_routes(occupant, from, cost, edit search)
    proof extensions_add_up(self, known, earlier, search.routes, from)
    proof offers_stay_made(self, earlier, search.routes)
  }
}

// Extends a route by each move that this item could make, and keeps those that are the best so far.
fn Draft.offer_routes(
  self,
  item: Item,
  from: Slot,
  cost_so_far: Int,
  edit search: Search<Item, Slot>,
) {
  spec known = old search.routes

  proved require @is_sound(),
    @can_leave(item, from),
    @are_ready(known, from),
    cost_so_far == cost_to(known, from)
  claim @are_extended(known, search.routes, from) and @is_offered(search.routes, item, from)
  claim every slot, route in search.routes { known.get(slot) == route or route.move.item == item }

  entry = @rack.entries[item]
  cost_of_leaving = cost_so_far - @cost(entry, from)
  for at, to in entry.accepted {
    invariant @are_extended(known, search.routes, from)
    invariant every slot, route in search.routes {
      known.get(slot) == route or route.move.item == item
    }

    invariant every done in entry.accepted[..at] {
      done == @closing
        or (search.routes.get(done) is some(route)
          and route.cost <= @cost_by(known, item, from, done))
    }

    if to == @closing { continue }
    cost = cost_of_leaving + @cost(entry, to)
    if search.routes.get(to) is some(last) and last.cost <= cost { continue }

    spec earlier = search.routes
    length: ProofOnly<Int> = proof_only(length_to(known, from) + 1)
    search.offer(to, Route { cost, move: Move { item, from, to }, length }, @is_full(to))
    proof offer_extends_routes(self, earlier, search.routes, item, from, to)
    proof extensions_add_up(self, known, earlier, search.routes, from)
  }
}

// Makes every slot that the search passed through as dear to reach as the one that it ended at.
fn Draft.raise_prices(edit self, final_cost: Int, routes: Routes<Item, Slot>) {
  spec start = old self

  claim identical(self, Draft { ..start, prices: @prices })
  claim every slot: Slot {
    @price(slot) == start.price(slot) + rise(routes, slot, final_cost)
  }

  claim every slot, _ in @prices { start.prices.has(slot) or rise(routes, slot, final_cost) > 0 }

  for slot, route in routes {
    invariant every each: Slot {
      @price(each)
        == start.price(each) + if _rest.has(each) { 0 } else { rise(routes, each, final_cost) }
    }

    invariant every each, _ in @prices {
      start.prices.has(each) or rise(routes, each, final_cost) > 0
    }

    if route.cost < final_cost { @prices.get_or_insert(slot, 0) += final_cost - route.cost }
  }
}

// Makes the moves of the chain that ends at this slot, from its end back to the occupant's.
fn Draft.follow_chain(
  edit self,
  free: Slot,
  routes: Routes<Item, Slot>,
  occupant: ProofOnly<Item>,
) {
  spec start = old self

  proved require start.is_sound(), start.are_linked(routes), start.favors(routes)
  proved require is_settled_at(routes, free),
    not start.is_filled(free),
    start.start_with(routes, occupant)
  claim terminates
  claim @is_sound() and identical(@rack, start.rack) and @closing == start.closing
  claim @has_rehoused(start, occupant)

  @places_taken.increment(free)
  var slot = free
  while slot != @closing {
    invariant @is_recorded() and @is_cheapest()
    invariant slot == @closing or is_settled_at(routes, slot)

    // The chain has left a gap in this slot, and hasn't touched those that are nearer its start.
    invariant every each: Slot {
      @load(each) == start.load(each) + Int(each == free) - Int(each == slot)
    }

    invariant every item: Item {
      if start.place(item) is some(home) and length_to(routes, home) < length_to(routes, slot) {
        @place(item) == home
      }
    }

    invariant @has_rehoused(start, if slot == @closing { some(occupant) } else { none })
    decreases length_to(routes, slot)

    move = routes[slot].move
    prove 0 <= length_to(routes, move.from) < length_to(routes, slot)
    @send(move)
    slot = move.from
  }
}

fn Draft.send(edit self, move: Move<Item, Slot>) {
  spec start = old self

  proved require start.is_recorded(),
    start.can_leave(move.item, move.from),
    start.can_enter(move.item, move.to)
  claim @is_recorded()
    and identical(self, Draft { ..start, destinations: @destinations, arrivals: @arrivals })
  claim every item: Item {
    @place(item) == if item == move.item { some(move.to) } else { start.place(item) }
  }

  claim every slot: Slot {
    @load(slot) == start.load(slot) + Int(slot == move.to) - Int(slot == move.from)
  } by {
    count_differs_for(
      @rack.entries.keys(),
      move.item,
      item => @place(item) == slot,
      item => start.place(item) == slot,
    )
  }

  if @destinations.put(move.item, move.to) is some(left) { @arrivals[left].swap_remove(move.item) }
  @arrivals.get_or_insert(move.to, Set()).add(move.item)
}

// Returns the draft's moves in a workable order. An item only leaves an open slot for a cheaper
// one, so going by the price of the destination puts every move out of a slot before any move into
// it.
fn Draft.moves(self) -> List<Move<Item, Slot>> {
  proved require @is_recorded()
  claim @is_listed_by(result) and @is_in_price_order(result)

  sent = @destinations.map((item, to) => Move { item, from: @rack.entries[item].slot, to })
  prove sent.all_distinct(move => move.item)
  sent.filter(move => move.from != move.to).sorted_by(move => @price(move.to))
}

fn Draft.price(self, slot: Slot) -> Size { @prices.get(slot) else 0 }

// What it costs for an item to end up in a slot: one move unless it's there now, plus the price.
fn Draft.cost(self, entry: Entry<Slot>, slot: Slot) -> Int {
  Int(slot != entry.slot) + @price(slot)
}

fn Draft.is_full(self, slot: Slot) -> Bool {
  bay = @rack.bays[slot]
  bay.occupants.size + (@places_taken.get(slot) else 0) >= bay.capacity
}

// Returns the unpinned items that the draft has in a slot.
fn Draft.movable_in(self, slot: Slot) -> List<Item> {
  proved require @is_recorded(), @rack.bays.has(slot)
  claim every item: Item { result.has(item) == @can_leave(item, slot) }

  var items = @rack.bays[slot].occupants.keys()
  items.retain(item => not @destinations.has(item) and not @rack.is_pinned(item))
  prove every item: Item {
    items.has(item) == (@can_leave(item, slot) and not @destinations.has(item))
  }

  if @arrivals.get(slot) is some(arrived) { items.append(arrived.keys()) }
  items
}
