part of slotting

// Plans the fewest moves that reach a goal. It only reads the rack.
//
// The items that a slot has no room for are lifted out of it, and wait for a place, as the arrivals
// do. Taking the shortest chain for each in turn isn't enough, since one may take the place that a
// later one needs, and then be moved again. So the chains are followed in a draft, where moving an
// item that has already moved costs nothing, and sending it home saves a move. This is the
// Hungarian method: each slot has a price, which keeps every step's cost from being negative, so
// that Dijkstra's search can stop at the first slot that has room.
//
// Those searches may read the same slots again and again. So now and then there's a round, in which
// one search sets prices for all of the items that are still waiting, and layers.stet finds many
// chains at those prices.

// How a planned arrangement differs from the rack. Every unpinned item that has a place is where
// its `cost` is lowest, and a slot that has room has no price.
type Draft<Item: Key + Copy + Owned, Slot: Key + Copy + Owned> {
  goal: read Goal<Item, Slot>,
  // It's none for an item that has been lifted out of its slot.
  destinations: Map<Item, Slot?> = Map(),
  // The same entries as `destinations`, by slot.
  incoming: Map<Slot, Set<Item>> = Map(),
  places_taken: Map<Slot, Int> = Map(),
  prices: Map<Slot, Size> = Map(),
}

// A move in a draft. An item that's waiting for a place comes from no slot.
type Step<Item, Slot> { item: Item, from: Slot?, to: Slot }

// Every slot that a search could reach, none of which has room.
type NoRoom<Slot> { slots: List<Slot> }

// A round can house thousands of items, or read the whole rack to house one. So before the
// next, single searches get this many times the effort that the last round's search took. A round
// costs a few times its search, so neither way can waste much more time than the other takes.
const effort_ratio = 8

// Lifts out as many items as a slot has no room for, and returns them. Any will do, since a chain
// can send one back, and push another out instead.
fn Draft.lift_surplus(edit self, slot: Slot) -> List<Item> fails Shortage<Item, Slot> {
  capacity = @goal.capacity(slot)
  surplus = @count_in(slot) - capacity
  if surplus <= 0 { return [] }

  var movable = @movable_in(slot)
  if movable.size < surplus {
    fail Shortage { items: @goal.pinned_in(slot), slots: [slot], places: capacity }
  }

  movable.truncate(surplus)
  for item in movable { @lift(item, slot) }
  movable
}

// Takes an item out of the slot that the rack has it in.
fn Draft.lift(edit self, item: Item, from: Slot) {
  @destinations[item] = none
  @places_taken.get_or_insert(from, 0) -= 1
}

// Puts each arrival in turn in the first of its slots that has room, and returns those left
// waiting.
fn Draft.seat_arrivals(edit self) -> List<Item> {
  var waiting = List<Item>()
  for item in @goal.arrivals.keys() {
    if @first_with_room(item) is some(to) {
      @follow([Step { item, from: none, to }])
    } else {
      waiting.push(item)
    }
  }

  waiting
}

// Finds a place for each of these items.
fn Draft.house_all(edit self, waiting: [Item]) fails NoRoom<Slot> {
  spec start = old self

  proved require start.is_sound(), every item in waiting { start.can_leave(item, none) }
  claim @is_sound() and @follows_from(start)
  claim if succeeds {
    every item in waiting { @place(item) is not none }
  }

  var effort = 0, round_effort = 0
  for at, item in waiting {
    invariant @is_sound() and @follows_from(start)
    invariant every done in waiting[..at] { @place(done) is not none }

    // A round may have housed it already.
    if @slot_of(item) is not none { continue }
    effort = effort.saturating_add(@house(item))
    if effort / effort_ratio > max(round_effort, waiting.size) {
      round_effort = @house_many(waiting.filter(other => @slot_of(other) is none))
      effort = 0
    }
  }
}

// Adds the cheapest chain for one waiting item to the draft, and returns the effort that its search
// took.
fn Draft.house(edit self, item: Item) -> Int fails NoRoom<Slot> {
  spec start = old self

  proved require start.is_sound(), start.can_leave(item, none)
  claim @is_sound() and @follows_from(start)
  claim if succeeds { @place(item) is not none }

  var search = Search<Item, Slot> {}
  free = @find_room([item], edit search) else fail NoRoom { slots: search.routes.keys() }
  @raise_prices(search.routes[free].cost, search.routes)
  proof prices_favor_routes(start, self, search.routes, [item], free)
  @follow(@cut_short(@chain_to(free, search.routes)))
  search.effort
}

// Makes one search for all of these waiting items, and adds the chains that its prices favor to the
// draft. Returns the effort that the search took. If it finds no room, the refusal is left to the
// next item's own search.
fn Draft.house_many(edit self, waiting: [Item]) -> Int {
  spec start = old self

  proved require start.is_sound(), every item in waiting { start.can_leave(item, none) }
  claim @is_sound() and @follows_from(start)

  var search = Search<Item, Slot> {}
  free = @find_room(waiting, edit search) else return search.effort
  @raise_prices(search.routes[free].cost, search.routes)
  proof prices_favor_routes(start, self, search.routes, waiting, free)

  var layers = @layers_before(waiting, search.routes[free], search.routes)
  while @next_chain(edit layers) is some(chain) {
    invariant @is_sound() and @follows_from(start) and @are_favored(layers)
    decreases @load(none)

    @follow(@cut_short(chain))
  }

  search.effort
}

// Settles these waiting items' routes from the cheapest up, and returns the first of their slots
// that has room.
fn Draft.find_room(self, waiting: [Item], edit search: Search<Item, Slot>) -> Slot? {
  proved require @is_sound(), search.routes.is_empty()
  proved require every item in waiting { @can_leave(item, none) }
  claim terminates
  claim @has_searched(search.routes, waiting, result)
  claim if result is some(free) {
    is_settled_at(search.routes, free)
      and not @is_filled(free)
      and are_split_at(search.routes, cost_to(search.routes, free))
  } else {
    every _, route in search.routes { route.is_settled }
  }

  @explore(none, waiting, edit search)
  spec var cost_so_far = 0
  loop {
    invariant @has_searched(search.routes, waiting, none)
      and are_split_at(search.routes, cost_so_far)
    decreases @goal.rack.bays.size - count_settled(search.routes)

    spec unsettled = search.routes
    settled = search.settle_cheapest()
    proof settling_keeps_search(self, unsettled, search.routes, waiting, settled, cost_so_far)
    slot = try settled
    if not @is_full(slot) { return slot }

    spec known = search.routes
    spec cost_so_far = known[slot].cost

    // All the searches for a closed slot's items reach it, so they mustn't read it.
    if @goal.capacity(slot) > 0 {
      search.add_effort(@goal.rack.count_in(slot))
      @explore(slot, @movable_in(slot), edit search)
    }

    proof exploring_keeps_search(self, known, search.routes, waiting, slot)
  }
}

// Offers every step that these items could take out of a settled slot, or out of none.
fn Draft.explore(self, from: Slot?, items: [Item], edit search: Search<Item, Slot>) {
  spec known = old search.routes

  proved require @is_sound(),
    @are_ready(known, from),
    every item in items { @can_leave(item, from) }
  claim @are_extended(known, search.routes, from)
  claim every item in items { @is_offered(search.routes, item, from) }
  claim every slot, route in search.routes {
    known.get(slot) == route or items.has(route.step.item)
  }

  cost = if from is some(slot) { search.routes[slot].cost } else { 0 }
  length = if from is some(slot) { search.routes[slot].length } else { 0 }
  for at, item in items {
    invariant every done in items[..at] { @is_offered(search.routes, done, from) }
    invariant every slot, route in search.routes {
      known.get(slot) == route or items.has(route.step.item)
    }

    spec earlier = search.routes
    @offer_routes(item, from, cost, length, edit search)
    proof extensions_add_up(self, known, earlier, search.routes, from)
    proof offers_stay_made(self, earlier, search.routes)
  }
}

// Extends a route by each step that this item could take, and keeps those that are the best so far.
fn Draft.offer_routes(
  self,
  item: Item,
  from: Slot?,
  cost_so_far: Int,
  length_so_far: Int,
  edit search: Search<Item, Slot>,
) {
  spec known = old search.routes

  proved require @is_sound(),
    @can_leave(item, from),
    @are_ready(known, from),
    cost_so_far == cost_to(known, from),
    length_so_far == length_to(known, from)
  claim @are_extended(known, search.routes, from) and @is_offered(search.routes, item, from)
  claim every slot, route in search.routes { known.get(slot) == route or route.step.item == item }

  choices = @goal.choices(item)
  search.add_effort(choices.accepted.size)
  cost_of_leaving = if from is some(slot) { cost_so_far - @cost(choices, slot) } else { 0 }
  for at, to in choices.accepted {
    invariant @are_extended(known, search.routes, from)
    invariant every slot, route in search.routes {
      known.get(slot) == route or route.step.item == item
    }

    invariant every done in choices.accepted[..at] {
      search.routes.get(done) is some(route) and route.cost <= @cost_by(known, item, from, done)
    }

    cost = cost_of_leaving + @cost(choices, to)
    if search.routes.get(to) is some(last) and last.cost <= cost { continue }

    spec earlier = search.routes
    length = length_so_far + 1
    search.offer(to, Route { cost, step: Step { item, from, to }, length }, @is_full(to))
    proof offer_extends_routes(self, earlier, search.routes, item, from, to)
    proof extensions_add_up(self, known, earlier, search.routes, from)
  }
}

// Makes every slot that the search passed through as dear to reach as the one that it ended at.
fn Draft.raise_prices(edit self, final_cost: Int, routes: Routes<Item, Slot>) {
  spec start = old self

  claim identical(self, Draft { ..start, prices: @prices })
  claim every slot: Slot {
    @price(slot) == start.price(slot) + rise(routes, slot, final_cost)
  }

  claim every slot, _ in @prices { start.prices.has(slot) or rise(routes, slot, final_cost) > 0 }

  for slot, route in routes {
    invariant every each: Slot {
      @price(each)
        == start.price(each) + if _rest.has(each) { 0 } else { rise(routes, each, final_cost) }
    }

    invariant every each, _ in @prices {
      start.prices.has(each) or rise(routes, each, final_cost) > 0
    }

    if route.cost < final_cost { @prices.get_or_insert(slot, 0) += final_cost - route.cost }
  }
}

// Returns the steps of the route to a settled slot, starting with the waiting item's.
fn Draft.chain_to(self, free: Slot, routes: Routes<Item, Slot>) -> List<Step<Item, Slot>> {
  proved require @are_linked(routes), @favors(routes), is_settled_at(routes, free)
  claim terminates
  claim @is_chain(result) and not result.is_empty() and end_of(result) == free
  claim routes.get(result[0].to)?.step == result[0]

  var steps = List<Step<Item, Slot>>(), next = some(free)
  while next is some(slot) {
    invariant is_open_to_leave(routes, next)
    invariant next == if steps.last() is some(last) { last.from } else { some(free) }
    invariant every at, step in steps {
      @can_leave(step.item, step.from)
        and @is_favored(step)
        and routes.get(step.to)?.step == step
        and (if at == 0 { step.to == free } else { steps[at - 1].from == step.to })
        and at + 1 + length_to(routes, step.from) == length_to(routes, free)
    }

    decreases length_to(routes, next)

    step = routes[slot].step
    steps.push(step)
    next = step.from
  }

  steps.reversed()
}

// Ends a chain early if one of its arrivals accepts a slot that has room, and in the first such
// slot. A slot that's full stays full, so no arrival is left with a free place that it would
// prefer.
fn Draft.cut_short(self, take chain: List<Step<Item, Slot>>) -> List<Step<Item, Slot>> {
  for at in 0..chain.size {
    if @first_with_room(chain[at].item) is some(to) {
      chain.truncate(at + 1)
      chain[at].to = to
      break
    }
  }

  chain
}

// Returns none unless the item is an arrival, and one of its slots has room.
fn Draft.first_with_room(self, item: Item) -> Slot? {
  (try @goal.arrivals.get(item)).first_where(slot => not @is_full(slot))
}

// Takes the steps of a chain that leads from a waiting item to a slot that has room.
fn Draft.follow(edit self, chain: [Step<Item, Slot>]) {
  spec start = old self

  proved require start.is_sound(), start.leads_to_room(chain)
  claim @is_sound() and identical(@prices, start.prices)
  claim @follows_from(start) and @place(chain[0].item) is not none
  claim @load(none) == start.load(none) - 1

  @places_taken.increment(chain[chain.size - 1].to)
  for at, step in chain {
    invariant @is_recorded() and @is_cheapest() and identical(@prices, start.prices)
    invariant @follows_from(start) and (at == 0 or @place(chain[0].item) is not none)

    // The steps so far have left one item too many in the slot that they end at.
    invariant every slot: Slot? {
      @load(slot) == start.load(slot) + Int(slot == end_of(chain[..at])) - Int(slot is none)
    }

    invariant every later in at..chain.size { @place(chain[later].item) == chain[later].from }

    @send(step)
  }
}

fn Draft.send(edit self, step: Step<Item, Slot>) {
  spec start = old self

  proved require start.is_recorded(),
    start.can_leave(step.item, step.from),
    start.can_enter(step.item, step.to)
  claim @is_recorded()
    and identical(self, Draft { ..start, destinations: @destinations, incoming: @incoming })
  claim every item: Item {
    @place(item) == if item == step.item { some(step.to) } else { start.place(item) }
  }

  claim every slot: Slot? {
    @load(slot) == start.load(slot) + Int(slot == step.to) - Int(slot == step.from)
  } by {
    count_differs_for(
      @goal.rack.entries.keys(),
      step.item,
      item => @place(item) == slot,
      item => start.place(item) == slot,
    )
  }

  if @destinations.put(step.item, some(step.to)) is some(some(left)) {
    @incoming[left].swap_remove(step.item)
  }

  @incoming.get_or_insert(step.to, Set()).add(step.item)
}

// Returns the draft's moves in a workable order. An item only leaves a slot for a cheaper one, so
// going by the price of the destination puts every move out of a slot before any move into it.
fn Draft.moves(self) -> List<Move<Item, Slot>> {
  proved require @is_recorded()
  claim @is_listed_by(result) and @is_in_price_order(result)

  sent = @destinations.filter_map((item, to) => Move {
    item,
    from: try @goal.rack.slot_of(item),
    to: try to,
  })

  sent.filter(move => move.from != move.to).sorted_by(move => @price(move.to))
}

fn Draft.slot_of(self, item: Item) -> Slot? {
  if @destinations.get(item) is some(slot) { slot } else { @goal.rack.slot_of(item) }
}

fn Draft.price(self, slot: Slot) -> Size { @prices.get(slot) else 0 }

// What it costs for an item to end up in a slot: one move unless it's there now, plus the price. An
// arrival pays that move wherever it goes, so it sways no choice.
fn Draft.cost(self, choices: Choices<Slot>, slot: Slot) -> Int {
  Int(choices.home != slot) + @price(slot)
}

fn Draft.count_in(self, slot: Slot) -> Int {
  @goal.rack.count_in(slot) + (@places_taken.get(slot) else 0)
}

fn Draft.is_full(self, slot: Slot) -> Bool { @count_in(slot) >= @goal.capacity(slot) }

// Returns the unpinned items that the draft has in a slot.
fn Draft.movable_in(self, slot: Slot) -> List<Item> {
  proved require @is_recorded(), @is_counted()
  claim every item: Item { result.has(item) == @can_leave(item, slot) }

  var items = @goal.rack.items_in(slot) else []
  items.retain(item => not @destinations.has(item) and not @goal.rack.is_pinned(item))
  prove every item: Item {
    items.has(item) == (@can_leave(item, slot) and not @destinations.has(item))
  }

  if @incoming.get(slot) is some(sent) { items.append(sent.keys()) }
  items
}
