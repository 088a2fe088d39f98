part of slotting

// Finds more chains for a draft, at the prices that a search has just set. Any chain will do whose
// steps each take an item to where it costs least. This is Dinic's method: a chain only goes from
// one layer of slots to the next, so no step has to be tried twice. A chain that's missed here is
// left for the next search.

// How many steps a slot is from the waiting items, and the steps out of it. The next to try is
// last.
type Layer<Item, Slot> { depth: Int, untried: List<Step<Item, Slot>> }

// The waiting items' own steps are listed under none.
type Layers<Item, Slot: Key> = Map<Slot?, Layer<Item, Slot>>

// Returns the slots that a chain could pass through, if it's no dearer or longer than this route.
fn Draft.layers_before(
  self,
  waiting: [Item],
  end: Route<Item, Slot>,
  routes: Routes<Item, Slot>,
) -> Layers<Item, Slot> {
  proved require @is_sound(), every item in waiting { @can_leave(item, none) }
  claim @are_favored(result)

  var layers = Layers<Item, Slot>()
  layers[none] = Layer { depth: 0, untried: @cheapest_steps(waiting, none).reversed() }
  for slot, route in routes {
    if route.cost <= end.cost and route.length < end.length and @goal.capacity(slot) > 0 {
      untried = @cheapest_steps(@movable_in(slot), slot).reversed()
      layers[some(slot)] = Layer { depth: route.length, untried }
    }
  }

  layers
}

// Returns each step that takes one of these items to where it costs least.
fn Draft.cheapest_steps(self, items: [Item], from: Slot?) -> List<Step<Item, Slot>> {
  proved require @is_sound(), every item in items { @can_leave(item, from) }
  claim every step in result { step.from == from and @is_favored(step) }

  var steps = List<Step<Item, Slot>>()
  for item in items {
    invariant every step in steps { step.from == from and @is_favored(step) }

    choices = @goal.choices(item)
    least = choices.accepted.map(to => @cost(choices, to)).min()
    for to in choices.accepted {
      invariant every step in steps { step.from == from and @is_favored(step) }

      if from != to and @cost(choices, to) == least { steps.push(Step { item, from, to }) }
    }
  }

  steps
}

// Returns a chain of untried steps that ends in a slot with room, and backs out of dead ends on the
// way.
fn Draft.next_chain(self, edit layers: Layers<Item, Slot>) -> List<Step<Item, Slot>>? {
  proved require @is_sound(), @are_favored(layers)
  claim terminates
  claim @are_favored(layers)
  claim if result is some(chain) { @leads_to_room(chain) }

  var chain = List<Step<Item, Slot>>()
  loop {
    invariant @are_favored(layers) and @is_chain(chain)
    invariant every at, step in chain { layers.get(step.from)?.depth == at }
    decreases (layers.values().sum(layer => layer.untried.size), chain.size)

    from = chain.last().map(last => last.to)
    step = take_untried(edit layers, from, chain.size) else {
      _ = try chain.pop()
      continue
    }

    // An earlier chain may have taken the item elsewhere.
    if @slot_of(step.item) != from { continue }
    chain.push(step)
    if not @is_full(step.to) { return chain }
  }
}

// Takes the next step out of a slot, if the slot is at this depth.
fn take_untried<Item: Key + Copy + Owned, Slot: Key + Copy + Owned>(
  edit layers: Layers<Item, Slot>,
  from: Slot?,
  depth: Int,
) -> Step<Item, Slot>? {
  edit layer = layers.get(from) else return none
  if layer.depth == depth { layer.untried.pop() } else { none }
}
