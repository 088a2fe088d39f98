part of slotting

// Why no arrangement empties a slot in fewer moves than a finished draft. Each item costs no less
// in the other arrangement, counting its move and its slot's price. But the other can't pay more in
// prices, since the slots that have a price are full in the draft. So it pays the rest in moves.

// A slot's price, if it's one of these.
spec fn Draft.price_among(self, slot: Slot?, slots: [Slot]) -> Int {
  if slot is some(it_is) and slots.has(it_is) { @price(it_is) } else { 0 }
}

// If the items that pass a test each add the same amount, the sum grows by that times their count.
proof fn sum_with_charge<T: Exact>(
  xs: [T],
  is_charged: fn(T) -> Bool,
  charge: Int,
  before: fn(T) -> Int,
  after: fn(T) -> Int,
) {
  require every x in xs {
    after(x) == before(x) + if is_charged(x) { charge } else { 0 }
  }

  claim xs.sum(after) == xs.sum(before) + charge * xs.count(is_charged)
}

// No arrangement pays more for some slots that are full in the draft than the draft does.
proof fn filled_slots_earn_most<Item: Key + Copy + Owned, Slot: Key + Copy + Owned>(
  draft: Draft<Item, Slot>,
  arrangement: Map<Item, Slot>,
  slots: [Slot],
) {
  require draft.goal.rack.allows(arrangement),
    slots.all_distinct(slot => slot),
    every slot in slots { draft.is_filled(slot) }
  decreases slots.size
  claim draft.goal.rack.entries.keys().sum(item => draft.price_among(arrangement.get(item), slots))
    <= draft.goal.rack.entries.keys().sum(item => draft.price_among(draft.place(item), slots))

  items = draft.goal.rack.entries.keys()
  if slots.last() is some(slot) {
    rest = slots[..slots.size - 1]
    filled_slots_earn_most(draft, arrangement, rest)
    prove not rest.has(slot)
    prove every other: Slot { slots.has(other) == (other == slot or rest.has(other)) }
    sum_with_charge(
      items,
      item => arrangement.get(item) == slot,
      draft.price(slot),
      item => draft.price_among(arrangement.get(item), rest),
      item => draft.price_among(arrangement.get(item), slots),
    )
    sum_with_charge(
      items,
      item => draft.place(item) == slot,
      draft.price(slot),
      item => draft.price_among(draft.place(item), rest),
      item => draft.price_among(draft.place(item), slots),
    )
    count_at_least(
      arrangement.keys(),
      items.filter(item => arrangement.get(item) == slot),
      item => arrangement.get(item) == slot,
    )
    prove items.count(item => arrangement.get(item) == slot) <= draft.load(slot)
    prove draft.price(slot) * items.count(item => arrangement.get(item) == slot)
      <= draft.price(slot) * draft.load(slot)
  } else {
    sum_same(
      items,
      item => draft.price_among(arrangement.get(item), slots),
      item => draft.price_among(draft.place(item), slots),
    )
  }
}

// What an item costs in a slot, written so that a total can be split into moves and prices.
spec fn Draft.outlay(self, item: Item, slot: Slot?) -> Int {
  Int(slot != @goal.rack.slot_of(item)) + @price_among(slot, @prices.keys())
}

proof fn plan_is_shortest<Item: Key + Copy + Owned, Slot: Key + Copy + Owned>(
  draft: Draft<Item, Slot>,
  moves: [Move<Item, Slot>],
  closing: Slot,
  arrangement: Map<Item, Slot>,
) {
  require draft.is_sound(),
    draft.is_listed_by(moves),
    every item: Item { draft.place(item) != closing }
  require draft.goal.rack.vacates(arrangement, closing)
  claim moves.size <= draft.goal.rack.count_moved(arrangement)

  rack = draft.goal.rack
  items = rack.entries.keys()
  priced = draft.prices.keys()
  prove every slot: Slot { draft.price_among(slot, priced) == draft.price(slot) }
  prove every item in items {
    draft.outlay(item, draft.place(item)) <= draft.outlay(item, arrangement.get(item))
  }

  sum_le(
    items,
    item => draft.outlay(item, draft.place(item)),
    item => draft.outlay(item, arrangement.get(item)),
  )
  sum_with_charge(
    items,
    item => draft.place(item) != rack.slot_of(item),
    1,
    item => draft.price_among(draft.place(item), priced),
    item => draft.outlay(item, draft.place(item)),
  )
  sum_with_charge(
    items,
    item => arrangement.get(item) != rack.slot_of(item),
    1,
    item => draft.price_among(arrangement.get(item), priced),
    item => draft.outlay(item, arrangement.get(item)),
  )
  filled_slots_earn_most(draft, arrangement, priced)
  count_at_least(
    items,
    moves.map(move => move.item),
    item => draft.place(item) != rack.slot_of(item),
  )
}
