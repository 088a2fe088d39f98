part of slotting

// The routes that a draft's search has found, and the queue that says which to extend next.

// The cheapest known chain to a slot, and that chain's step into it. It's settled once it has been
// the cheapest of those that were waiting.
type Route<Item, Slot> {
  cost: Int,
  step: Step<Item, Slot>,
  // The number of steps in the chain.
  length: Int,
  is_settled: Bool = false,
}

type Routes<Item, Slot: Key> = Map<Slot, Route<Item, Slot>>

// A route that's waiting to be extended. The cheapest comes first, then one that ends the search,
// then the shortest, and then the one that was found first.
type Candidate { cost: Int, is_full: Bool, length: Int, position: Int }
Candidate is Ordered

type Search<Item: Key + Copy + Owned, Slot: Key + Copy + Owned> {
  routes: Routes<Item, Slot> = Map(),
  queue: Heap<Candidate> = Heap(),
  // How many occupants and steps the search has looked at.
  effort: Int = 0,
}
  claim is_heap(@queue.items(), (a, b) => a < b)
  // A route that has been bettered leaves its dearer candidate in the queue.
  claim every candidate in @queue.items() {
    0 <= candidate.position < @routes.size
      and @routes.value_at(candidate.position).cost <= candidate.cost
  }
  claim every position in 0..@routes.size {
    @routes.value_at(position).is_settled or any candidate in @queue.items() {
      candidate.position == position and candidate.cost == @routes.value_at(position).cost
    }
  }

spec fn count_settled<Item: Key + Copy + Owned, Slot: Key + Copy + Owned>(
  routes: Routes<Item, Slot>,
) -> Int {
  routes.values().count(route => route.is_settled)
}

// Whether the routes differ only in that this slot's is settled, and it was the cheapest of those
// that weren't. With no slot, they were all settled already.
spec fn is_next_settled<Item: Key + Copy + Owned, Slot: Key + Copy + Owned>(
  known: Routes<Item, Slot>,
  routes: Routes<Item, Slot>,
  settled: Slot?,
) -> Bool {
  (every other: Slot { settled == other or routes.get(other) == known.get(other) })
    and count_settled(routes) == count_settled(known) + Int(settled is not none)
    and match settled {
      none => every _, route in known { route.is_settled }
      some(slot) => known.get(slot) is some(route)
        and not route.is_settled
        and routes.get(slot) == Route { ..route, is_settled: true }
        and every _, other in known { other.is_settled or route.cost <= other.cost }
    }
}

fn Search.add_effort(edit self, more: Size) { @effort = @effort.saturating_add(more) }

// Records the first route to a slot, or one that's cheaper than the last.
fn Search.offer(edit self, slot: Slot, take route: Route<Item, Slot>, is_full: Bool) {
  spec known = old @routes

  proved require if known.get(slot) is some(last) { route.cost < last.cost }
  claim @routes.get(slot) == old route
  claim every other: Slot { other == slot or @routes.get(other) == known.get(other) }
  claim count_settled(@routes)
    == count_settled(known)
      + Int((old route).is_settled)
      - Int(known.get(slot) is some(last) and last.is_settled)

  cost = route.cost
  length = route.length
  position = @routes.position_or_insert(slot, route)
  @routes.value_at(position) = route
  @queue.push(Candidate { cost, is_full, length, position }, (a, b) => a < b)
}

// Settles the cheapest route that's waiting, and returns its slot.
fn Search.settle_cheapest(edit self) -> Slot? {
  spec known = old @routes

  claim terminates
  claim is_next_settled(known, @routes, result)

  while @queue.pop((a, b) => a < b) is some(candidate) {
    invariant is_heap(@queue.items(), (a, b) => a < b)

    invariant every position in 0..@routes.size {
      @routes.value_at(position).is_settled or any waiting in @queue.items() {
        waiting.position == position and waiting.cost == @routes.value_at(position).cost
      }
    }

    decreases @queue.size

    if @routes.value_at(candidate.position).is_settled { continue }
    @routes.value_at(candidate.position).is_settled = true
    return @routes.key_at(candidate.position)
  }

  none
}
