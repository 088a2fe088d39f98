part of slotting

// Plans the fewest moves that empty a slot. It only reads the rack.
//
// Taking the shortest chain for each occupant in turn isn't enough, since one occupant may take the
// place that a later one needs, and then be moved again. So the chains are followed in a draft,
// where moving an item that has already moved costs nothing, and sending it home saves a move. This
// is the Hungarian method: each slot has a price, which keeps every step's cost from being
// negative, so that Dijkstra's search can stop at the first slot that has room.
//
// Those searches may read the same slots again and again. So now and then there's a round, in which
// one search sets prices for all of the occupants that are left, and layers.stet finds many chains
// at those prices.

// How a planned arrangement differs from the rack. Every unpinned item outside the closing slot is
// where its `cost` is lowest, and a slot that has room has no price.
type Draft<Item: Key + Copy + Owned, Slot: Key + Copy + Owned> {
  rack: read Rack<Item, Slot>,
  closing: Slot,
  destinations: Map<Item, Slot> = Map(),
  // The same entries as `destinations`, by slot.
  arrivals: Map<Slot, Set<Item>> = Map(),
  places_taken: Map<Slot, Int> = Map(),
  prices: Map<Slot, Size> = Map(),
}

// Every slot that a search could reach, none of which has room.
type NoRoom<Slot> { slots: List<Slot> }

// A round can rehouse thousands of occupants, or read the whole rack to rehouse one. So before the
// next, single searches get this many times the effort that the last round's search took. A round
// costs a few times its search, so neither way can waste much more time than the other takes.
const effort_ratio = 8

fn Rack.plan_closing(self, slot: Slot) -> List<Move<Item, Slot>> fails Shortage<Item, Slot> {
  proved require @bays.has(slot)
  claim if succeeds {
    @is_workable(result)
      and result.all_distinct(move => move.item)
      and @load_after(result, slot) == 0
  }

  claim if fails Shortage(shortage) { @explains_staying_open(shortage, slot) }
  claim every arrangement: Map<Item, Slot> { succeeds or not @vacates(arrangement, slot) } by {
    if fails Shortage(shortage) {
      shortage_rules_out_closing(self, shortage, slot, arrangement)
    }
  }

  claim every arrangement: Map<Item, Slot> {
    if succeeds and @vacates(arrangement, slot) { result.size <= @count_moved(arrangement) }
  }

  occupants = @bays[slot].occupants
  pinned = occupants.keys().filter(item => @is_pinned(item))
  if not pinned.is_empty() { fail Shortage { items: pinned, slots: [slot], places: 0 } }

  var draft = Draft { rack: self, closing: slot }
  prove every each: Slot { draft.load(each) == @load(each) } by { load_counts_items(self, each) }
  var effort = 0, round_effort = 0
  for item in occupants {
    invariant draft.is_sound() and identical(draft.rack, self) and draft.closing == slot
    invariant every other: Item { draft.place(other) != slot or _rest.has(other) }

    // A round may have rehoused it already.
    if draft.slot_of(item) != slot { continue }
    spent = draft.rehouse(item) catch NoRoom(stuck) { fail @shortage_on_closing(slot, stuck.slots) }
    effort = effort.saturating_add(spent)
    if effort / effort_ratio > max(round_effort, occupants.size) {
      round_effort = draft.rehouse_many()
      effort = 0
    }
  }

  moves = draft.moves()
  proof plan_is_workable(draft, moves)
  proof count_range(@entries.keys(), item => draft.place(item) == slot)
  prove every arrangement: Map<Item, Slot> {
    if @vacates(arrangement, slot) { moves.size <= @count_moved(arrangement) }
  } by {
    if @vacates(arrangement, slot) { plan_is_shortest(draft, moves, arrangement) }
  }

  moves
}

// Adds the cheapest chain for one occupant of the closing slot to the draft, and returns the effort
// that its search took.
fn Draft.rehouse(edit self, item: Item) -> Int fails NoRoom<Slot> {
  spec start = old self

  proved require start.is_sound(), start.can_leave(item, start.closing)
  claim @is_sound() and @follows_from(start)
  claim if succeeds { @place(item) != @closing }
  claim if fails NoRoom(stuck) { @rack.is_overcrowded(@closing, stuck.slots) }

  var search = Search<Item, Slot> {}
  free = @find_room([item], edit search) else {
    proof failed_search_is_overcrowded(self, search.routes, item)
    fail NoRoom { slots: search.routes.keys() }
  }

  @raise_prices(search.routes[free].cost, search.routes)
  proof prices_favor_routes(start, self, search.routes, [item], free)
  @follow(@chain_to(free, search.routes))
  search.effort
}

// Makes one search for all of the occupants that are left, and adds the chains that its prices
// favor to the draft. Returns the effort that the search took. If it finds no room, the refusal is
// left to the next occupant's own search.
fn Draft.rehouse_many(edit self) -> Int {
  spec start = old self

  proved require start.is_sound()
  claim @is_sound() and @follows_from(start)

  var search = Search<Item, Slot> {}
  occupants = @movable_in(@closing)
  free = @find_room(occupants, edit search) else return search.effort
  @raise_prices(search.routes[free].cost, search.routes)
  proof prices_favor_routes(start, self, search.routes, occupants, free)

  var layers = @layers_before(search.routes[free], search.routes)
  while @next_chain(edit layers) is some(chain) {
    invariant @is_sound() and @follows_from(start) and @are_favored(layers)
    decreases @load(@closing)

    @follow(chain)
  }

  search.effort
}

// Settles these occupants' routes from the cheapest up, and returns the first of their slots that
// has room.
fn Draft.find_room(self, occupants: [Item], edit search: Search<Item, Slot>) -> Slot? {
  proved require @is_sound(), search.routes.is_empty()
  proved require every item in occupants { @can_leave(item, @closing) }
  claim terminates
  claim @has_searched(search.routes, occupants, result)
  claim if result is some(free) {
    is_settled_at(search.routes, free)
      and not @is_filled(free)
      and are_split_at(search.routes, cost_to(search.routes, free))
  } else {
    every _, route in search.routes { route.is_settled }
  }

  @explore(@closing, occupants, edit search)
  spec var cost_so_far = 0
  loop {
    invariant @has_searched(search.routes, occupants, none)
      and are_split_at(search.routes, cost_so_far)
    decreases @rack.bays.size - count_settled(search.routes)

    spec waiting = search.routes
    settled = search.settle_cheapest()
    proof settling_keeps_search(self, waiting, search.routes, occupants, settled, cost_so_far)
    slot = try settled
    if not @is_full(slot) { return slot }

    spec known = search.routes
    spec cost_so_far = known[slot].cost
    search.add_effort(@rack.bays[slot].occupants.size)
    @explore(slot, @movable_in(slot), edit search)
    proof exploring_keeps_search(self, known, search.routes, occupants, slot)
  }
}

// Offers every move that these items could make out of a settled slot, or the closing one.
fn Draft.explore(self, from: Slot, items: [Item], edit search: Search<Item, Slot>) {
  spec known = old search.routes

  proved require @is_sound(),
    @are_ready(known, from),
    every item in items { @can_leave(item, from) }
  claim @are_extended(known, search.routes, from)
  claim every item in items { @is_offered(search.routes, item, from) }
  claim every slot, route in search.routes {
    known.get(slot) == route or items.has(route.move.item)
  }

  cost = search.routes.get(from)?.cost else 0
  length = search.routes.get(from)?.length else 0
  for at, item in items {
    invariant every done in items[..at] { @is_offered(search.routes, done, from) }
    invariant every slot, route in search.routes {
      known.get(slot) == route or items.has(route.move.item)
    }

    spec earlier = search.routes
    @offer_routes(item, from, cost, length, edit search)
    proof extensions_add_up(self, known, earlier, search.routes, from)
    proof offers_stay_made(self, earlier, search.routes)
  }
}

// Extends a route by each move that this item could make, and keeps those that are the best so far.
fn Draft.offer_routes(
  self,
  item: Item,
  from: Slot,
  cost_so_far: Int,
  length_so_far: Int,
  edit search: Search<Item, Slot>,
) {
  spec known = old search.routes

  proved require @is_sound(),
    @can_leave(item, from),
    @are_ready(known, from),
    cost_so_far == cost_to(known, from),
    length_so_far == length_to(known, from)
  claim @are_extended(known, search.routes, from) and @is_offered(search.routes, item, from)
  claim every slot, route in search.routes { known.get(slot) == route or route.move.item == item }

  entry = @rack.entries[item]
  search.add_effort(entry.accepted.size)
  cost_of_leaving = cost_so_far - @cost(entry, from)
  for at, to in entry.accepted {
    invariant @are_extended(known, search.routes, from)
    invariant every slot, route in search.routes {
      known.get(slot) == route or route.move.item == item
    }

    invariant every done in entry.accepted[..at] {
      done == @closing
        or (search.routes.get(done) is some(route)
          and route.cost <= @cost_by(known, item, from, done))
    }

    if to == @closing { continue }
    cost = cost_of_leaving + @cost(entry, to)
    if search.routes.get(to) is some(last) and last.cost <= cost { continue }

    spec earlier = search.routes
    length = length_so_far + 1
    search.offer(to, Route { cost, move: Move { item, from, to }, length }, @is_full(to))
    proof offer_extends_routes(self, earlier, search.routes, item, from, to)
    proof extensions_add_up(self, known, earlier, search.routes, from)
  }
}

// Makes every slot that the search passed through as dear to reach as the one that it ended at.
fn Draft.raise_prices(edit self, final_cost: Int, routes: Routes<Item, Slot>) {
  spec start = old self

  claim identical(self, Draft { ..start, prices: @prices })
  claim every slot: Slot {
    @price(slot) == start.price(slot) + rise(routes, slot, final_cost)
  }

  claim every slot, _ in @prices { start.prices.has(slot) or rise(routes, slot, final_cost) > 0 }

  for slot, route in routes {
    invariant every each: Slot {
      @price(each)
        == start.price(each) + if _rest.has(each) { 0 } else { rise(routes, each, final_cost) }
    }

    invariant every each, _ in @prices {
      start.prices.has(each) or rise(routes, each, final_cost) > 0
    }

    if route.cost < final_cost { @prices.get_or_insert(slot, 0) += final_cost - route.cost }
  }
}

// Returns the moves of the route to a settled slot, starting with the one out of the closing slot.
fn Draft.chain_to(self, free: Slot, routes: Routes<Item, Slot>) -> List<Move<Item, Slot>> {
  proved require @are_linked(routes), @favors(routes), is_settled_at(routes, free)
  claim terminates
  claim @is_chain(result) and not result.is_empty() and @end_of(result) == free
  claim routes.get(result[0].to)?.move == result[0]

  var moves = List<Move<Item, Slot>>(), slot = free
  while slot != @closing {
    invariant slot == @closing or is_settled_at(routes, slot)
    invariant slot == (moves.last()?.from else free)
    invariant every at, move in moves {
      @can_leave(move.item, move.from)
        and @is_favored(move)
        and routes.get(move.to)?.move == move
        and move.to == (if at == 0 { free } else { moves[at - 1].from })
        and at + 1 + length_to(routes, move.from) == length_to(routes, free)
    }

    decreases length_to(routes, slot)

    move = routes[slot].move
    moves.push(move)
    slot = move.from
  }

  moves.reversed()
}

// Makes the moves of a chain that leads from the closing slot to one that has room.
fn Draft.follow(edit self, chain: [Move<Item, Slot>]) {
  spec start = old self

  proved require start.is_sound(), start.leads_to_room(chain)
  claim @is_sound() and identical(@prices, start.prices)
  claim @follows_from(start) and @place(chain[0].item) != @closing
  claim @load(@closing) == start.load(@closing) - 1

  @places_taken.increment(chain[chain.size - 1].to)
  for at, move in chain {
    invariant @is_recorded() and @is_cheapest() and identical(@prices, start.prices)
    invariant @follows_from(start) and (at == 0 or @place(chain[0].item) != @closing)

    // The moves so far have left one item too many in the slot that they end at.
    invariant every slot: Slot {
      @load(slot)
        == start.load(slot) + Int(slot == start.end_of(chain[..at])) - Int(slot == @closing)
    }

    invariant every later in at..chain.size { @place(chain[later].item) == chain[later].from }

    @send(move)
  }
}

fn Draft.send(edit self, move: Move<Item, Slot>) {
  spec start = old self

  proved require start.is_recorded(),
    start.can_leave(move.item, move.from),
    start.can_enter(move.item, move.to)
  claim @is_recorded()
    and identical(self, Draft { ..start, destinations: @destinations, arrivals: @arrivals })
  claim every item: Item {
    @place(item) == if item == move.item { some(move.to) } else { start.place(item) }
  }

  claim every slot: Slot {
    @load(slot) == start.load(slot) + Int(slot == move.to) - Int(slot == move.from)
  } by {
    count_differs_for(
      @rack.entries.keys(),
      move.item,
      item => @place(item) == slot,
      item => start.place(item) == slot,
    )
  }

  if @destinations.put(move.item, move.to) is some(left) { @arrivals[left].swap_remove(move.item) }
  @arrivals.get_or_insert(move.to, Set()).add(move.item)
}

// Returns the draft's moves in a workable order. An item only leaves an open slot for a cheaper
// one, so going by the price of the destination puts every move out of a slot before any move into
// it.
fn Draft.moves(self) -> List<Move<Item, Slot>> {
  proved require @is_recorded()
  claim @is_listed_by(result) and @is_in_price_order(result)

  sent = @destinations.map((item, to) => Move { item, from: @rack.entries[item].slot, to })
  prove sent.all_distinct(move => move.item)
  sent.filter(move => move.from != move.to).sorted_by(move => @price(move.to))
}

fn Draft.slot_of(self, item: Item) -> Slot? { @destinations.get(item) else @rack.slot_of(item) }

fn Draft.price(self, slot: Slot) -> Size { @prices.get(slot) else 0 }

// What it costs for an item to end up in a slot: one move unless it's there now, plus the price.
fn Draft.cost(self, entry: Entry<Slot>, slot: Slot) -> Int {
  Int(slot != entry.slot) + @price(slot)
}

fn Draft.is_full(self, slot: Slot) -> Bool {
  bay = @rack.bays[slot]
  bay.occupants.size + (@places_taken.get(slot) else 0) >= bay.capacity
}

// Returns the unpinned items that the draft has in a slot.
fn Draft.movable_in(self, slot: Slot) -> List<Item> {
  proved require @is_recorded(), @rack.bays.has(slot)
  claim every item: Item { result.has(item) == @can_leave(item, slot) }

  var items = @rack.bays[slot].occupants.keys()
  items.retain(item => not @destinations.has(item) and not @rack.is_pinned(item))
  prove every item: Item {
    items.has(item) == (@can_leave(item, slot) and not @destinations.has(item))
  }

  if @arrivals.get(slot) is some(arrived) { items.append(arrived.keys()) }
  items
}
