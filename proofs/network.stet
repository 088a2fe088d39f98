part of slotting

// What's known of a network. These terms take any number, whether or not it's a piece or a node.

spec fn Network.is_piece(self, piece: Int) -> Bool { 0 <= piece < @pieces.size }

spec fn Network.is_node(self, node: Int) -> Bool { 0 <= node < @held.size }

// Whether a piece is in this node, or is waiting if that's nowhere.
spec fn Network.is_at(self, piece: Int, node: Int) -> Bool { @places.get(piece) == node }

spec fn Network.accepts(self, piece: Int, node: Int) -> Bool {
  @is_piece(piece) and @pieces[piece].choices.has(node)
}

spec fn Network.load(self, node: Int) -> Int { @held.get(node)?.size else 0 }

spec fn Network.capacity(self, node: Int) -> Int { @capacities.get(node) else 0 }

spec fn Network.price(self, node: Int) -> Int { @prices.get(node) else 0 }

spec fn Network.is_full(self, node: Int) -> Bool { @load(node) >= @capacity(node) }

spec fn Network.has_read(self, node: Int) -> Bool { @is_read.get(node) else false }

spec fn Network.count_waiting(self) -> Int { @places.count(place => place == nowhere) }

spec fn Network.has_none_waiting(self) -> Bool {
  every piece: Int { not @is_at(piece, nowhere) }
}

// The same as `cost`.
spec fn Network.cost_for(self, piece: Int, node: Int) -> Int {
  if node == nowhere { 0 } else { Int(@pieces.get(piece)?.home != node) + @price(node) }
}

// Whether a piece would cost no less in any other node that it accepts.
spec fn Network.is_best(self, piece: Int, node: Int) -> Bool {
  every other: Int {
    if @accepts(piece, other) { @cost_for(piece, node) <= @cost_for(piece, other) }
  }
}

// Whether every piece that has a place is where it costs least.
spec fn Network.is_cheapest(self) -> Bool {
  every piece, place in @places { place == nowhere or @is_best(piece, place) }
}

// Whether an arrival lists no node that has room before this one.
spec fn Network.is_preferred(self, piece: Int, node: Int) -> Bool {
  if @is_piece(piece) and @pieces[piece].home == nowhere {
    choices = @pieces[piece].choices
    every at, choice in choices { @is_full(choice) or choices[..at + 1].has(node) }
  } else {
    true
  }
}

// What holds between one chain and the next.
spec fn Network.is_sound(self) -> Bool {
  (every node: Int { @load(node) <= max(@capacity(node), 0) })
    and (every node: Int { @price(node) == 0 or (@is_full(node) and @has_read(node)) })
    and @is_cheapest()
    and every piece, place in @places { place == nowhere or @is_preferred(piece, place) }
}

// Whether only places and prices have changed, and no piece has lost its place.
spec fn Network.follows_from(self, earlier: Network) -> Bool {
  identical(@pieces, earlier.pieces)
    and identical(@capacities, earlier.capacities)
    and identical(@is_read, earlier.is_read)
    and every piece: Int { earlier.is_at(piece, nowhere) or not @is_at(piece, nowhere) }
}

// Whether the earlier pieces are as they were, and so are the earlier nodes' prices and free
// places.
spec fn Network.extends(self, earlier: Network) -> Bool {
  earlier.pieces.size <= @pieces.size
    and earlier.held.size <= @held.size
    and (every piece in 0..earlier.pieces.size {
      identical(@pieces[piece], earlier.pieces[piece]) and @places[piece] == earlier.places[piece]
    })
    and (every node: Int { @price(node) == earlier.price(node) })
    and (every node: Int { @has_read(node) or not earlier.has_read(node) })
    and every node in 0..earlier.held.size {
      @is_full(node) == earlier.is_full(node) and @capacity(node) >= earlier.capacity(node)
    }
}

// Whether all of the new pieces are in this node.
spec fn Network.has_gained_only_in(self, node: Int, earlier: Network) -> Bool {
  every piece in earlier.pieces.size..@pieces.size { @is_at(piece, node) }
}

// Whether a step is allowed, and takes its piece to where it costs least.
spec fn Network.is_favored(self, piece: Int, to: Int) -> Bool {
  @accepts(piece, to) and @is_best(piece, to)
}

spec fn end_of(chain: [Step]) -> Int { chain.last()?.to else nowhere }

// Whether these favored steps lead on from a waiting piece, and never leave a node twice.
spec fn Network.is_chain(self, steps: [Step]) -> Bool {
  steps.all_distinct(step => step.from) and every at, step in steps {
    @is_at(step.piece, step.from)
      and @is_favored(step.piece, step.to)
      and step.from == if at == 0 { nowhere } else { steps[at - 1].to }
  }
}

spec fn Network.leads_to_room(self, steps: [Step]) -> Bool {
  @is_chain(steps) and not steps.is_empty() and not @is_full(end_of(steps))
}

// New pieces and nodes leave the earlier pieces where they cost least, and where they prefer.
proof fn extending_keeps_choices(earlier: Network, later: Network) {
  require later.extends(earlier)
  claim every piece in 0..earlier.pieces.size {
    every node: Int {
      later.accepts(piece, node) == earlier.accepts(piece, node)
        and later.cost_for(piece, node) == earlier.cost_for(piece, node)
        and later.is_at(piece, node) == earlier.is_at(piece, node)
    }
  }

  claim every piece in 0..earlier.pieces.size {
    every node: Int {
      if earlier.is_best(piece, node) { later.is_best(piece, node) }
    }
  }

  claim every piece in 0..earlier.pieces.size {
    every node: Int {
      if earlier.is_preferred(piece, node) { later.is_preferred(piece, node) }
    }
  }
}

proof fn extending_adds_up(first: Network, second: Network, third: Network) {
  require second.extends(first), third.extends(second)
  claim third.extends(first)
}
