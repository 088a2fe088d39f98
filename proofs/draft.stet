part of slotting

// What's known of a draft.

// Where the draft has an item.
spec fn Draft.place(self, item: Item) -> Slot? {
  if @destinations.get(item) is some(slot) { slot } else { @goal.rack.slot_of(item) }
}

// How many items the draft has in a slot, or in none.
spec fn Draft.load(self, slot: Slot?) -> Int {
  @goal.rack.entries.keys().count(item => @place(item) == slot)
}

// Whether the draft has this unpinned item in this slot, or in none if it's waiting.
spec fn Draft.can_leave(self, item: Item, slot: Slot?) -> Bool {
  @goal.rack.entries.has(item) and not @goal.rack.is_pinned(item) and @place(item) == slot
}

// Whether an item may be sent to a slot.
spec fn Draft.can_enter(self, item: Item, slot: Slot) -> Bool {
  @goal.rack.accepts(item, slot) and not @goal.rack.is_pinned(item)
}

// The same as `cost`, for an item's key. It costs nothing to wait.
spec fn Draft.cost_for(self, item: Item, place: Slot?) -> Int {
  if place is some(slot) { Int(@goal.rack.slot_of(item) != slot) + @price(slot) } else { 0 }
}

// Whether an item would cost no less in any other slot that it may be sent to.
spec fn Draft.is_best(self, item: Item, slot: Slot) -> Bool {
  every other: Slot {
    if @can_enter(item, other) { @cost_for(item, slot) <= @cost_for(item, other) }
  }
}

// Whether every destination is allowed, and `incoming` says the same.
spec fn Draft.is_recorded(self) -> Bool {
  (every item, place in @destinations {
    if place is some(slot) {
      @can_enter(item, slot) and @incoming.get(slot) is some(sent) and sent.has(item)
    }
  })
    and every slot, sent in @incoming {
      every item in sent { @destinations.get(item) is some(place) and place == slot }
    }
}

// Whether `places_taken` is what each slot has gained.
spec fn Draft.is_counted(self) -> Bool {
  every slot: Slot {
    @load(slot) == @goal.rack.load(slot) + (@places_taken.get(slot) else 0)
  }
}

// Whether the draft has as many items in a slot as it can hold.
spec fn Draft.is_filled(self, slot: Slot) -> Bool { @load(slot) == @goal.capacity(slot) }

// Whether every item that could move, and has a place, is where it costs least.
spec fn Draft.is_cheapest(self) -> Bool {
  every item: Item {
    if @place(item) is some(slot) { @is_best(item, slot) }
  }
}

// What holds between one chain and the next.
spec fn Draft.is_sound(self) -> Bool {
  @is_recorded()
    and @is_counted()
    and (every slot: Slot { @load(slot) <= @goal.capacity(slot) })
    and @is_cheapest()
    and every slot, _ in @prices { @is_filled(slot) }
}

// Whether this is a later draft for the same goal, which has lifted no more items.
spec fn Draft.follows_from(self, earlier: Draft<Item, Slot>) -> Bool {
  identical(@goal, earlier.goal)
    and every item: Item { @place(item) is not none or earlier.place(item) is none }
}

// Whether a step is allowed, and takes its item to where it costs least.
spec fn Draft.is_favored(self, step: Step<Item, Slot>) -> Bool {
  @can_enter(step.item, step.to) and @is_best(step.item, step.to)
}

// Whether each layer's steps are favored ones out of its slot.
spec fn Draft.are_favored(self, layers: Layers<Item, Slot>) -> Bool {
  every slot, layer in layers {
    every step in layer.untried { step.from == slot and @is_favored(step) }
  }
}

spec fn end_of<Item: Key, Slot: Key>(chain: [Step<Item, Slot>]) -> Slot? {
  if chain.last() is some(last) { some(last.to) } else { none }
}

// Whether these favored steps lead on from a waiting item, and never leave a slot twice.
spec fn Draft.is_chain(self, steps: [Step<Item, Slot>]) -> Bool {
  steps.all_distinct(step => step.from) and every at, step in steps {
    @can_leave(step.item, step.from)
      and @is_favored(step)
      and if at == 0 { step.from is none } else { step.from == steps[at - 1].to }
  }
}

spec fn Draft.leads_to_room(self, steps: [Step<Item, Slot>]) -> Bool {
  @is_chain(steps) and end_of(steps) is some(end) and not @is_filled(end)
}

// How much a slot's price goes up, after a search that ended at this cost.
spec fn rise<Item: Key, Slot: Key>(routes: Routes<Item, Slot>, slot: Slot, final_cost: Int) -> Int {
  if routes.get(slot) is some(route) { max(final_cost - route.cost, 0) } else { 0 }
}

// Whether each settled route's step takes its item to where it costs least.
spec fn Draft.favors(self, routes: Routes<Item, Slot>) -> Bool {
  every slot, route in routes { not route.is_settled or @is_best(route.step.item, slot) }
}

// A slot's price only rises if the search explored it, and then no step out of it becomes a saving.
proof fn rise_keeps_best<Item: Key + Copy + Owned, Slot: Key + Copy + Owned>(
  draft: Draft<Item, Slot>,
  routes: Routes<Item, Slot>,
  final_cost: Int,
  item: Item,
  from: Slot,
) {
  require draft.is_best(item, from),
    rise(routes, from, final_cost) == 0 or draft.is_offered(routes, item, from)
  claim draft.is_best_after_rise(routes, final_cost, item, from)
}

// Whether an item would cost no less in any other slot, once the prices have risen.
spec fn Draft.is_best_after_rise(
  self,
  routes: Routes<Item, Slot>,
  final_cost: Int,
  item: Item,
  slot: Slot,
) -> Bool {
  every other: Slot {
    if @can_enter(item, other) {
      @cost_for(item, slot) + rise(routes, slot, final_cost)
        <= @cost_for(item, other) + rise(routes, other, final_cost)
    }
  }
}

// After the prices rise, no item would rather be anywhere else, and the steps that the search
// settled on cost nothing extra.
proof fn prices_favor_routes<Item: Key + Copy + Owned, Slot: Key + Copy + Owned>(
  before: Draft<Item, Slot>,
  after: Draft<Item, Slot>,
  routes: Routes<Item, Slot>,
  waiting: [Item],
  free: Slot,
) {
  spec final_cost = cost_to(routes, free)

  require before.is_sound(),
    before.has_searched(routes, waiting, free),
    are_split_at(routes, final_cost)
  require identical(after, Draft { ..before, prices: after.prices })
  require every slot: Slot {
    after.price(slot) == before.price(slot) + rise(routes, slot, final_cost)
  }

  require every slot, _ in after.prices {
    before.prices.has(slot) or rise(routes, slot, final_cost) > 0
  }

  claim after.is_sound()
    and after.are_linked(routes)
    and after.favors(routes)
    and after.is_filled(free) == before.is_filled(free)

  prove every slot: Slot? { after.load(slot) == before.load(slot) }

  prove every slot: Slot {
    rise(routes, slot, final_cost) == 0 or before.is_explored(routes, slot)
  }

  prove every other: Item {
    if before.place(other) is some(slot) {
      before.is_best_after_rise(routes, final_cost, other, slot)
    }
  } by {
    if before.place(other) is some(slot) {
      rise_keeps_best(before, routes, final_cost, other, slot)
    }
  }

  prove after.is_cheapest()
}

// A slot's occupants are the items that are in it.
proof fn load_counts_items<Item: Key + Copy + Owned, Slot: Key + Copy + Owned>(
  rack: Rack<Item, Slot>,
  slot: Slot,
) {
  claim rack.load(slot) == rack.entries.keys().count(item => rack.slot_of(item) == slot)

  if rack.bays.get(slot) is some(bay) {
    count_at_least(rack.entries.keys(), bay.occupants.keys(), item => rack.slot_of(item) == slot)
    count_fits_in(rack.entries.keys(), item => rack.slot_of(item) == slot, bay.occupants.keys())
  }
}
