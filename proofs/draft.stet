part of slotting

// What's known of a closing's draft.

// Where the draft has an item.
spec fn Draft.place(self, item: Item) -> Slot? {
  if @destinations.get(item) is some(slot) { slot } else { @rack.slot_of(item) }
}

// How many items the draft has in a slot.
spec fn Draft.load(self, slot: Slot) -> Int {
  @rack.entries.keys().count(item => @place(item) == slot)
}

// Whether the draft has this unpinned item in this slot.
spec fn Draft.can_leave(self, item: Item, slot: Slot) -> Bool {
  @rack.entries.has(item) and not @rack.is_pinned(item) and @place(item) == slot
}

// Whether an item may be sent to a slot.
spec fn Draft.can_enter(self, item: Item, slot: Slot) -> Bool {
  slot != @closing and @rack.accepts(item, slot) and not @rack.is_pinned(item)
}

// The same as `cost`, for an item's key.
spec fn Draft.cost_for(self, item: Item, slot: Slot) -> Int {
  Int(@rack.slot_of(item) != slot) + @price(slot)
}

// Whether an item would cost no less in any other slot that it may be sent to.
spec fn Draft.is_best(self, item: Item, slot: Slot) -> Bool {
  every other: Slot {
    if @can_enter(item, other) { @cost_for(item, slot) <= @cost_for(item, other) }
  }
}

// Whether every destination is allowed, and `arrivals` says the same.
spec fn Draft.is_recorded(self) -> Bool {
  (every item, slot in @destinations {
    @can_enter(item, slot) and @arrivals.get(slot) is some(arrived) and arrived.has(item)
  })
    and every slot, arrived in @arrivals {
      every item in arrived { @destinations.get(item) == slot }
    }
}

// Whether `places_taken` is what each slot has gained, and none is over capacity.
spec fn Draft.is_counted(self) -> Bool {
  every slot, bay in @rack.bays {
    slot == @closing
      or (@load(slot) == bay.occupants.size + (@places_taken.get(slot) else 0)
        and @load(slot) <= bay.capacity)
  }
}

// Whether the draft has as many items in a slot as it can hold.
spec fn Draft.is_filled(self, slot: Slot) -> Bool {
  slot != @closing and @rack.capacity_of(slot) == @load(slot)
}

// Whether every item that could move, outside the closing slot, is where it costs least.
spec fn Draft.is_cheapest(self) -> Bool {
  every item: Item {
    if @place(item) is some(slot) and slot != @closing { @is_best(item, slot) }
  }
}

// What holds between one chain and the next.
spec fn Draft.is_sound(self) -> Bool {
  @rack.bays.has(@closing)
    and @is_recorded()
    and @is_counted()
    and @is_cheapest()
    and every slot, _ in @prices { @is_filled(slot) }
}

// Whether this is a later draft of the same closing, which has put no item back in that slot.
spec fn Draft.follows_from(self, earlier: Draft<Item, Slot>) -> Bool {
  identical(@rack, earlier.rack)
    and @closing == earlier.closing
    and every item: Item { @place(item) != @closing or earlier.place(item) == @closing }
}

// Whether a move is allowed, and takes its item to where it costs least.
spec fn Draft.is_favored(self, move: Move<Item, Slot>) -> Bool {
  @can_enter(move.item, move.to) and @is_best(move.item, move.to)
}

// Whether each layer's moves are favored ones out of its slot.
spec fn Draft.are_favored(self, layers: Layers<Item, Slot>) -> Bool {
  every slot, layer in layers {
    every move in layer.untried { move.from == slot and @is_favored(move) }
  }
}

spec fn Draft.end_of(self, chain: [Move<Item, Slot>]) -> Slot { chain.last()?.to else @closing }

// Whether these favored moves lead on from the closing slot, and never leave a slot twice.
spec fn Draft.is_chain(self, moves: [Move<Item, Slot>]) -> Bool {
  moves.all_distinct(move => move.from) and every at, move in moves {
    @can_leave(move.item, move.from)
      and @is_favored(move)
      and move.from == if at == 0 { @closing } else { moves[at - 1].to }
  }
}

spec fn Draft.leads_to_room(self, moves: [Move<Item, Slot>]) -> Bool {
  @is_chain(moves) and not moves.is_empty() and not @is_filled(@end_of(moves))
}

// How much a slot's price goes up, after a search that ended at this cost.
spec fn rise<Item: Key, Slot: Key>(routes: Routes<Item, Slot>, slot: Slot, final_cost: Int) -> Int {
  if routes.get(slot) is some(route) { max(final_cost - route.cost, 0) } else { 0 }
}

// Whether each settled route's move takes its item to where it costs least.
spec fn Draft.favors(self, routes: Routes<Item, Slot>) -> Bool {
  every slot, route in routes { not route.is_settled or @is_best(route.move.item, slot) }
}

// A slot's price only rises if the search explored it, and then no move out of it becomes a saving.
proof fn rise_keeps_best<Item: Key + Copy + Owned, Slot: Key + Copy + Owned>(
  draft: Draft<Item, Slot>,
  routes: Routes<Item, Slot>,
  final_cost: Int,
  item: Item,
  from: Slot,
) {
  require draft.is_best(item, from),
    rise(routes, from, final_cost) == 0 or draft.is_offered(routes, item, from)
  claim draft.is_best_after_rise(routes, final_cost, item, from)
}

// Whether an item would cost no less in any other slot, once the prices have risen.
spec fn Draft.is_best_after_rise(
  self,
  routes: Routes<Item, Slot>,
  final_cost: Int,
  item: Item,
  slot: Slot,
) -> Bool {
  every other: Slot {
    if @can_enter(item, other) {
      @cost_for(item, slot) + rise(routes, slot, final_cost)
        <= @cost_for(item, other) + rise(routes, other, final_cost)
    }
  }
}

// After the prices rise, no item would rather be anywhere else, and the moves that the search
// settled on cost nothing extra.
proof fn prices_favor_routes<Item: Key + Copy + Owned, Slot: Key + Copy + Owned>(
  before: Draft<Item, Slot>,
  after: Draft<Item, Slot>,
  routes: Routes<Item, Slot>,
  occupants: [Item],
  free: Slot,
) {
  spec final_cost = cost_to(routes, free)

  require before.is_sound(),
    before.has_searched(routes, occupants, free),
    are_split_at(routes, final_cost)
  require identical(after, Draft { ..before, prices: after.prices })
  require every slot: Slot {
    after.price(slot) == before.price(slot) + rise(routes, slot, final_cost)
  }

  require every slot, _ in after.prices {
    before.prices.has(slot) or rise(routes, slot, final_cost) > 0
  }

  claim after.is_sound()
    and after.are_linked(routes)
    and after.favors(routes)
    and after.is_filled(free) == before.is_filled(free)

  prove every slot: Slot { after.load(slot) == before.load(slot) }

  prove every slot: Slot {
    rise(routes, slot, final_cost) == 0 or before.is_explored(routes, slot)
  }

  prove every other: Item {
    if before.place(other) is some(slot) and slot != before.closing {
      before.is_best_after_rise(routes, final_cost, other, slot)
    }
  } by {
    if before.place(other) is some(slot) and slot != before.closing {
      rise_keeps_best(before, routes, final_cost, other, slot)
    }
  }

  prove after.is_cheapest()
}

// A slot's occupants are the items that are in it.
proof fn load_counts_items<Item: Key + Copy + Owned, Slot: Key + Copy + Owned>(
  rack: Rack<Item, Slot>,
  slot: Slot,
) {
  claim rack.load(slot) == rack.entries.keys().count(item => rack.slot_of(item) == slot)

  if rack.bays.get(slot) is some(bay) {
    count_at_least(rack.entries.keys(), bay.occupants.keys(), item => rack.slot_of(item) == slot)
    count_fits_in(rack.entries.keys(), item => rack.slot_of(item) == slot, bay.occupants.keys())
  }
}
