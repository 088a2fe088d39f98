part of slotting

// Finds more chains for a closing, at the prices that a search has just set. Any chain will do
// whose moves each take an item to where it costs least. This is Dinic's method: a chain only goes
// from one layer of slots to the next, so no move has to be tried twice. A chain that's missed here
// is left for the next search.

// How many moves a slot is from the closing one, and the moves out of it. The next to try is last.
type Layer<Item, Slot> { depth: Int, untried: List<Move<Item, Slot>> }

type Layers<Item, Slot: Key> = Map<Slot, Layer<Item, Slot>>

// Returns the slots that a chain could pass through, if it's no dearer or longer than this route.
fn Draft.layers_before(
  self,
  end: Route<Item, Slot>,
  routes: Routes<Item, Slot>,
) -> Layers<Item, Slot> {
  proved require @is_sound(), every slot, _ in routes { @rack.bays.has(slot) }
  claim @are_favored(result)

  var layers = Layers<Item, Slot>()
  layers[@closing] = Layer { depth: 0, untried: @cheapest_moves(@closing).reversed() }
  for slot, route in routes {
    if route.cost <= end.cost and route.length < end.length {
      layers[slot] = Layer { depth: route.length, untried: @cheapest_moves(slot).reversed() }
    }
  }

  layers
}

// Returns each move out of a slot that takes an item to where it costs least.
fn Draft.cheapest_moves(self, from: Slot) -> List<Move<Item, Slot>> {
  proved require @is_sound(), @rack.bays.has(from)
  claim every move in result { move.from == from and @is_favored(move) }

  var moves = List<Move<Item, Slot>>()
  for item in @movable_in(from) {
    invariant every move in moves { move.from == from and @is_favored(move) }

    entry = @rack.entries[item]
    others = entry.accepted.filter(to => to != @closing)
    least = others.map(to => @cost(entry, to)).min()
    for to in others {
      invariant every move in moves { move.from == from and @is_favored(move) }

      if to != from and @cost(entry, to) == least { moves.push(Move { item, from, to }) }
    }
  }

  moves
}

// Returns a chain of untried moves that ends in a slot with room, and backs out of dead ends on the
// way.
fn Draft.next_chain(self, edit layers: Layers<Item, Slot>) -> List<Move<Item, Slot>>? {
  proved require @is_sound(), @are_favored(layers)
  claim terminates
  claim @are_favored(layers)
  claim if result is some(chain) { @leads_to_room(chain) }

  var chain = List<Move<Item, Slot>>()
  loop {
    invariant @are_favored(layers) and @is_chain(chain)
    invariant every at, move in chain { layers.get(move.from)?.depth == at }
    decreases (layers.values().sum(layer => layer.untried.size), chain.size)

    from = chain.last()?.to else @closing
    move = take_untried(edit layers, from, chain.size) else {
      _ = try chain.pop()
      continue
    }

    // An earlier chain may have taken the item elsewhere.
    if @slot_of(move.item) != from { continue }
    chain.push(move)
    if not @is_full(move.to) { return chain }
  }
}

// Takes the next move out of a slot, if the slot is at this depth.
fn take_untried<Item: Key + Copy + Owned, Slot: Key + Copy + Owned>(
  edit layers: Layers<Item, Slot>,
  from: Slot,
  depth: Int,
) -> Move<Item, Slot>? {
  edit layer = layers.get(from) else return none
  if layer.depth == depth { layer.untried.pop() } else { none }
}
