part of slotting

// Why no arrangement makes a revision in fewer moves than a finished draft. Each item costs no less
// in the other arrangement, counting its move and its slot's price. But the other can't pay more in
// prices, since the slots that have a price are full in the draft. So it pays the rest in moves.

// A slot's price, if it's one of these.
spec fn Draft.price_among(self, slot: Slot?, slots: [Slot]) -> Int {
  if slot is some(it_is) and slots.has(it_is) { @price(it_is) } else { 0 }
}

// An arrangement that has no more items in some slots than the draft does pays no more for them.
proof fn filled_slots_earn_most<Item: Key + Copy + Owned, Slot: Key + Copy + Owned>(
  draft: Draft<Item, Slot>,
  arrangement: Map<Item, Slot>,
  slots: [Slot],
) {
  require slots.all_distinct(slot => slot)
  require every slot in slots {
    draft.price(slot) >= 0
      and draft.items.count(item => arrangement.get(item) == slot) <= draft.load(slot)
  }

  decreases slots.size
  claim draft.items.sum(item => draft.price_among(arrangement.get(item), slots))
    <= draft.items.sum(item => draft.price_among(draft.place(item), slots))

  items = draft.items
  if slots.last() is some(slot) {
    rest = slots[..slots.size - 1]
    filled_slots_earn_most(draft, arrangement, rest)
    sum_with_charge(
      items,
      item => arrangement.get(item) == slot,
      draft.price(slot),
      item => draft.price_among(arrangement.get(item), rest),
      item => draft.price_among(arrangement.get(item), slots),
    )
    sum_with_charge(
      items,
      item => draft.place(item) == slot,
      draft.price(slot),
      item => draft.price_among(draft.place(item), rest),
      item => draft.price_among(draft.place(item), slots),
    )
  }
}

spec fn Draft.priced_slots(self) -> [Slot] {
  claim result.all_distinct(slot => slot)
    and every slot: Slot { result.has(slot) == (@slots.has(slot) and @price(slot) > 0) }

  @slots.keys().filter(slot => @price(slot) > 0)
}

// What an item costs in a slot, written so that a total can be split into moves and prices.
spec fn Draft.outlay(self, item: Item, slot: Slot?) -> Int {
  Int(@goal.rack.is_move(item, slot)) + @price_among(slot, @priced_slots())
}

proof fn plan_is_shortest<Item: Key + Copy + Owned, Slot: Key + Copy + Owned>(
  draft: Draft<Item, Slot>,
  moves: [Move<Item, Slot>],
  arrangement: Map<Item, Slot>,
) {
  require draft.is_finished(), draft.is_listed_by(moves)
  require draft.goal.rack.could_become(draft.goal.revision, arrangement)
  claim moves.size <= draft.goal.rack.count_rehoused(draft.goal.revision, arrangement)

  rack = draft.goal.rack
  revision = draft.goal.revision
  items = draft.items
  priced = draft.priced_slots()
  prove every item in items { draft.is_best_placed(item) } by { item_is_best_placed(draft, item) }
  prove every slot in priced {
    items.count(item => arrangement.get(item) == slot) <= draft.load(slot)
  } by {
    open_places_suffice(rack, revision, arrangement, items, slot)
    quota_is_open_places(draft, slot)
    load_is_within_quota(draft, slot)
  }

  prove every slot: Slot { draft.price_among(slot, priced) == draft.price(slot) }
  prove every item in items {
    draft.outlay(item, draft.place(item)) <= draft.outlay(item, arrangement.get(item))
  } by {
    prove draft.is_best_placed(item) and rack.will_have(revision, item)
  }

  sum_le(
    items,
    item => draft.outlay(item, draft.place(item)),
    item => draft.outlay(item, arrangement.get(item)),
  )
  sum_with_charge(
    items,
    item => rack.is_move(item, draft.place(item)),
    1,
    item => draft.price_among(draft.place(item), priced),
    item => draft.outlay(item, draft.place(item)),
  )
  sum_with_charge(
    items,
    item => rack.is_move(item, arrangement.get(item)),
    1,
    item => draft.price_among(arrangement.get(item), priced),
    item => draft.outlay(item, arrangement.get(item)),
  )
  filled_slots_earn_most(draft, arrangement, priced)
  count_at_least(items, moves.map(move => move.item), item => rack.is_move(item, draft.place(item)))
  count_fits_in(
    items,
    item => rack.is_move(item, arrangement.get(item)),
    rack.entries.keys()
      .filter(item => rack.keeps(revision, item) and arrangement.get(item) != rack.slot_of(item)),
  )
}
