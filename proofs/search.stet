part of slotting

// What's known of the search for a draft's cheapest chain, which is Dijkstra's.

// What it costs to reach a slot. Every chain starts from none.
spec fn cost_to<Item: Key, Slot: Key>(routes: Routes<Item, Slot>, place: Slot?) -> Int {
  if place is some(slot) and routes.get(slot) is some(route) { route.cost } else { 0 }
}

spec fn length_to<Item: Key, Slot: Key>(routes: Routes<Item, Slot>, place: Slot?) -> Int {
  if place is some(slot) and routes.get(slot) is some(route) { route.length } else { 0 }
}

spec fn is_settled_at<Item: Key, Slot: Key>(routes: Routes<Item, Slot>, slot: Slot) -> Bool {
  routes.get(slot) is some(route) and route.is_settled
}

// Whether a route may be extended from here, which is either a settled slot or none.
spec fn is_open_to_leave<Item: Key, Slot: Key>(routes: Routes<Item, Slot>, place: Slot?) -> Bool {
  if place is some(slot) { is_settled_at(routes, slot) } else { true }
}

// Whether each route's step is allowed, and extends a settled route or is a waiting item's.
spec fn Draft.are_linked(self, routes: Routes<Item, Slot>) -> Bool {
  every slot, route in routes { @is_linked(routes, slot, route) }
}

spec fn Draft.is_linked(
  self,
  routes: Routes<Item, Slot>,
  slot: Slot,
  route: Route<Item, Slot>,
) -> Bool {
  route.step.to == slot
    and @can_leave(route.step.item, route.step.from)
    and @can_enter(route.step.item, slot)
    and is_open_to_leave(routes, route.step.from)
    and route.length == length_to(routes, route.step.from) + 1
    and route.length > 0
}

// What it costs to reach a slot by way of this step.
spec fn Draft.cost_by(self, routes: Routes<Item, Slot>, item: Item, from: Slot?, to: Slot) -> Int {
  cost_to(routes, from) - @cost_for(item, from) + @cost_for(item, to)
}

// Whether each route costs what its steps do. Apart from its slot's price, that's at most 1 for
// each step, so no cost or price can overflow.
spec fn Draft.are_costed(self, routes: Routes<Item, Slot>) -> Bool {
  every slot, route in routes {
    route.cost == @cost_by(routes, route.step.item, route.step.from, slot)
      and -route.length <= route.cost - @price(slot) <= route.length
      and route.length <= count_settled(routes) + Int(not route.is_settled)
  }
}

// Whether the settled routes cost no more than this, and the others no less.
spec fn are_split_at<Item: Key, Slot: Key>(routes: Routes<Item, Slot>, cost: Int) -> Bool {
  every _, route in routes {
    if route.is_settled { route.cost <= cost } else { cost <= route.cost }
  }
}

// Whether every chain starts with one of these items.
spec fn Draft.start_with(self, routes: Routes<Item, Slot>, waiting: [Item]) -> Bool {
  every _, route in routes { route.step.from is not none or waiting.has(route.step.item) }
}

// Whether the search has a route that's as cheap as each step that this item could take.
spec fn Draft.is_offered(self, routes: Routes<Item, Slot>, item: Item, from: Slot?) -> Bool {
  every to: Slot {
    if @can_enter(item, to) {
      routes.get(to) is some(route) and route.cost <= @cost_by(routes, item, from, to)
    }
  }
}

// Whether a slot is full, and the steps out of it have all been offered.
spec fn Draft.is_explored(self, routes: Routes<Item, Slot>, slot: Slot) -> Bool {
  @is_filled(slot) and every item: Item {
    if @can_leave(item, slot) { @is_offered(routes, item, slot) }
  }
}

// Whether the settled routes are as they were, and no other has become dearer.
spec fn are_improved<Item: Key + Copy + Owned, Slot: Key + Copy + Owned>(
  known: Routes<Item, Slot>,
  routes: Routes<Item, Slot>,
) -> Bool {
  count_settled(routes) == count_settled(known)
    and (every slot, last in known {
      routes.get(slot) is some(route)
        and route.cost <= last.cost
        and (route == last or not last.is_settled)
    })
    and every slot, route in routes { not route.is_settled or known.get(slot) == route }
}

// Whether the search is ready to offer the steps out of this slot.
spec fn Draft.are_ready(self, routes: Routes<Item, Slot>, from: Slot?) -> Bool {
  @are_linked(routes)
    and @are_costed(routes)
    and is_open_to_leave(routes, from)
    and are_split_at(routes, cost_to(routes, from))
}

// Whether the search has only gained steps out of this slot.
spec fn Draft.are_extended(
  self,
  known: Routes<Item, Slot>,
  routes: Routes<Item, Slot>,
  from: Slot?,
) -> Bool {
  @are_ready(routes, from)
    and are_improved(known, routes)
    and cost_to(routes, from) == cost_to(known, from)
    and length_to(routes, from) == length_to(known, from)
    and every slot, route in routes { known.get(slot) == route or route.step.from == from }
}

// Whether a search for these items' chains has tried every step from the slots that it has
// settled, apart from the last one.
spec fn Draft.has_searched(self, routes: Routes<Item, Slot>, waiting: [Item], last: Slot?) -> Bool {
  @are_linked(routes)
    and @are_costed(routes)
    and @start_with(routes, waiting)
    and (every item in waiting { @is_offered(routes, item, none) })
    and every slot, route in routes {
      if route.is_settled and last != slot { @is_explored(routes, slot) }
    }
}

// An offer isn't undone by later ones.
proof fn offers_stay_made<Item: Key + Copy + Owned, Slot: Key + Copy + Owned>(
  draft: Draft<Item, Slot>,
  known: Routes<Item, Slot>,
  routes: Routes<Item, Slot>,
) {
  require are_improved(known, routes)
  claim every item: Item {
    every from: Slot? {
      if is_open_to_leave(known, from) and draft.is_offered(known, item, from) {
        draft.is_offered(routes, item, from)
      }
    }
  }
}

// A step that's cheaper than the route to its slot can replace that route. No step costs less than
// nothing, so the route isn't a settled one.
proof fn offer_extends_routes<Item: Key + Copy + Owned, Slot: Key + Copy + Owned>(
  draft: Draft<Item, Slot>,
  known: Routes<Item, Slot>,
  routes: Routes<Item, Slot>,
  item: Item,
  from: Slot?,
  to: Slot,
) {
  spec cost = draft.cost_by(known, item, from, to)

  require draft.is_sound(),
    draft.are_ready(known, from),
    draft.can_leave(item, from),
    draft.can_enter(item, to)
  require if known.get(to) is some(last) { cost < last.cost }
  require routes.get(to) is some(route)
    and route.cost == cost
    and route.step == Step { item, from, to }
    and route.length == length_to(known, from) + 1
    and not route.is_settled
  require every other: Slot { other == to or routes.get(other) == known.get(other) }
  require is_settled_at(known, to) or count_settled(routes) == count_settled(known)

  claim draft.are_extended(known, routes, from)

  prove draft.cost_for(item, from) <= draft.cost_for(item, to)
  prove not is_settled_at(known, to) and from != to
  prove every slot: Slot {
    if is_settled_at(known, slot) { routes.get(slot) == known.get(slot) }
  }

  prove draft.are_linked(routes)
  prove draft.are_costed(routes)
}

proof fn extensions_add_up<Item: Key + Copy + Owned, Slot: Key + Copy + Owned>(
  draft: Draft<Item, Slot>,
  first: Routes<Item, Slot>,
  second: Routes<Item, Slot>,
  third: Routes<Item, Slot>,
  from: Slot?,
) {
  require draft.are_extended(first, second, from), draft.are_extended(second, third, from)
  claim draft.are_extended(first, third, from)
}

// Settling the cheapest route leaves its slot as the only one to explore.
proof fn settling_keeps_search<Item: Key + Copy + Owned, Slot: Key + Copy + Owned>(
  draft: Draft<Item, Slot>,
  known: Routes<Item, Slot>,
  routes: Routes<Item, Slot>,
  waiting: [Item],
  settled: Slot?,
  cost_so_far: Int,
) {
  require draft.has_searched(known, waiting, none),
    are_split_at(known, cost_so_far),
    is_next_settled(known, routes, settled)
  claim draft.has_searched(routes, waiting, settled)
    and count_settled(routes) <= draft.goal.rack.bays.size
  claim if settled is some(slot) {
    draft.are_ready(routes, slot) and draft.goal.rack.bays.has(slot)
  }

  prove every slot: Slot? {
    cost_to(routes, slot) == cost_to(known, slot)
      and length_to(routes, slot) == length_to(known, slot)
  }

  prove draft.are_linked(routes)
  prove draft.are_costed(routes)
  prove every slot, route in known { routes.has(slot) and routes[slot].cost == route.cost }
  prove every other: Item {
    every from: Slot? {
      if draft.is_offered(known, other, from) { draft.is_offered(routes, other, from) }
    }
  }

  prove every slot, _ in routes { draft.goal.rack.bays.has(slot) }

  pigeonhole(routes.keys(), slot => slot, draft.goal.rack.bays.keys())
}

proof fn exploring_keeps_search<Item: Key + Copy + Owned, Slot: Key + Copy + Owned>(
  draft: Draft<Item, Slot>,
  known: Routes<Item, Slot>,
  routes: Routes<Item, Slot>,
  waiting: [Item],
  from: Slot,
) {
  require draft.has_searched(known, waiting, from),
    draft.are_extended(known, routes, from),
    draft.is_explored(routes, from)
  claim draft.has_searched(routes, waiting, none)

  offers_stay_made(draft, known, routes)
}
