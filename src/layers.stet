part of slotting

// Finds more chains at the prices that a search has just set. Any chain will do whose steps each
// take a piece to where it costs least. This is Dinic's method: a chain only goes from one layer of
// nodes to the next, so no dead end has to be tried twice. A chain that's missed here is left for a
// later pass.

// A step out of whichever node lists it.
type Exit { piece: Int, to: Int }

// How many steps a node is from the waiting pieces, and which of the exits are its untried ones.
type Layer { depth: Size, start: Size = 0, end: Size = 0 }

type Layers {
  // The waiting pieces' own layer comes before node 0's, so go through `layer` and `set_layer`.
  by_node: List<Layer?>,
  // The nodes that have layers, nearest first.
  reached: List<Int>,
  exits: List<Exit> = [],
}

// Returns a node's layer, if it has been reached. Ask for nowhere to get the waiting pieces' own.
fn Layers.layer(self, node: Int) -> Layer? {
  proved require nowhere <= node < @by_node.size - 1

  @by_node[node + 1]
}

fn Layers.set_layer(edit self, node: Int, layer: Layer) {
  proved require nowhere <= node < @by_node.size - 1

  @by_node[node + 1] = layer
}

// Houses all of these pieces that it can at today's prices.
fn Network.house_in_layers(edit self, take waiting: List<Int>, edit effort: Effort) {
  spec start = old self

  proved require start.is_sound(), every piece in waiting { start.is_piece(piece) }
  claim terminates
  claim @is_sound() and @follows_from(start)

  loop {
    decreases waiting.size

    var layers = @layers_from(waiting, edit effort)
    while @next_chain(edit layers) is some(chain) {
      decreases @count_waiting()

      @follow(@cut_short(chain))
    }

    count = waiting.size
    waiting.retain(piece => @is_waiting(piece))
    if waiting.size == count { return }
  }
}

// Sorts the nodes that these pieces' chains could pass through into layers.
fn Network.layers_from(self, waiting: [Int], edit effort: Effort) -> Layers {
  proved require @is_cheapest(), every piece in waiting { @is_piece(piece) }
  claim terminates
  claim @favors_exits(result)

  effort.add(@prices.size)
  by_node = [some(Layer { depth: 0 })] + List<Layer?>.filled(@prices.size, none)
  var layers = Layers { by_node, reached: [nowhere] }, next = 0
  while next < layers.reached.size {
    decreases layers.by_node.size - next

    from = layers.reached[next]
    depth = (layers.layer(from) else never).depth
    start = layers.exits.size
    if from == nowhere {
      @add_exits(waiting, depth + 1, edit layers, edit effort)
    } else if @indexes.has(from) {
      @add_indexed_exits(from, depth + 1, edit layers, edit effort)
    } else {
      @add_exits(@held[from], depth + 1, edit layers, edit effort)
    }

    layers.set_layer(from, Layer { depth, start, end: layers.exits.size })
    next += 1
  }

  layers
}

// Lists each step that takes one of these pieces to where it costs least.
fn Network.add_exits(self, pieces: [Int], depth: Size, edit layers: Layers, edit effort: Effort) {
  spec start = old layers

  proved require @is_cheapest(), every piece in pieces { @is_piece(piece) }
  proved require @favors_exits(start), start.is_listed(), depth <= start.reached.size
  claim @favors_exits(layers) and layers.is_listed() and layers.extends(start)

  for piece in pieces {
    invariant @favors_exits(layers) and layers.is_listed() and layers.extends(start)

    choices = @pieces[piece].choices
    effort.add(choices.size)
    least = @least_cost(piece)
    for to in choices {
      if to != @places[piece] and @cost(piece, to) == least {
        @add_exit(Exit { piece, to }, depth, edit layers)
      }
    }
  }
}

// The same for a node that has an index, where one piece stands for each way.
fn Network.add_indexed_exits(
  self,
  from: Int,
  depth: Size,
  edit layers: Layers,
  edit effort: Effort,
) {
  spec start = old layers

  proved require @is_cheapest(), @indexes.has(from)
  proved require @favors_exits(start), start.is_listed(), depth <= start.reached.size
  claim @favors_exits(layers) and layers.is_listed() and layers.extends(start)

  index = @indexes[from]
  effort.add_index(index)
  for way, listed in index.by_way {
    if way.added_moves == @prices[from] - @prices[way.to]
        and @last_in(from, listed) is some(piece) {
      proof listed_piece_can_leave(self, from, way, piece)
      @add_exit(Exit { piece, to: way.to }, depth, edit layers)
    }
  }
}

// Lists an exit, if its node has room or is at this depth.
fn Network.add_exit(self, exit: Exit, depth: Size, edit layers: Layers) {
  spec start = old layers

  proved require @is_favored(exit.piece, exit.to)
  proved require @favors_exits(start), start.is_listed(), depth <= start.reached.size
  claim @favors_exits(layers) and layers.is_listed() and layers.extends(start)

  if layers.layer(exit.to) is some(layer) {
    if layer.depth != depth and not @has_room(exit.to) { return }
  } else {
    layers.set_layer(exit.to, Layer { depth })
    layers.reached.push(exit.to)
  }

  layers.exits.push(exit)
}

// Returns none if the piece accepts no node.
fn Network.least_cost(self, piece: Int) -> Int? {
  proved require @is_cheapest(), @is_piece(piece)
  claim every node: Int {
    if result == @cost_for(piece, node) { @is_best(piece, node) }
  }

  if not @is_waiting(piece) { return @cost(piece, @places[piece]) }
  @pieces[piece].choices.map(node => @cost(piece, node)).min()
}

// Returns a chain of untried steps that ends in a node with room, and backs out of dead ends on the
// way.
fn Network.next_chain(self, edit layers: Layers) -> List<Step>? {
  proved require @is_cheapest(), @favors_exits(layers)
  claim terminates
  claim @favors_exits(layers)
  claim if result is some(chain) { @leads_to_room(chain) }

  var chain = List<Step>()
  loop {
    invariant @favors_exits(layers) and @is_chain(chain)
    invariant every at, step in chain {
      layers.depth_of(step.from) == at and layers.has_tried(step.from)
    }

    decreases (layers.count_untried(), chain.size)

    from = chain.last()?.to else nowhere
    exit = layers.take_untried(from, chain.size) else {
      _ = try chain.pop()
      continue
    }

    piece = @piece_for(exit, from) else continue
    chain.push(Step { piece, from, to: exit.to })
    if @has_room(exit.to) {
      // An index may have more pieces for these exits.
      layers.put_back(chain)
      return chain
    }
  }
}

// Returns an exit's piece, or another that's as good if an earlier chain has taken it elsewhere.
fn Network.piece_for(self, exit: Exit, from: Int) -> Int? {
  proved require @is_cheapest(), @is_favored(exit.piece, exit.to)
  claim if result is some(piece) { @is_at(piece, from) and @is_favored(piece, exit.to) }

  if @places[exit.piece] == from { exit.piece } else { @favored_piece(from, exit.to) }
}

// Takes the next step out of a node, if the node is at this depth.
fn Layers.take_untried(edit self, from: Int, depth: Int) -> Exit? {
  proved require nowhere <= from < @by_node.size - 1, @are_in_range()

  layer = try @layer(from)
  if layer.depth != depth or layer.start == layer.end { return none }
  @set_layer(from, Layer { ..layer, start: layer.start + 1 })
  @exits[layer.start]
}

// Lets the exits that a chain has just taken be tried again.
fn Layers.put_back(edit self, chain: [Step]) {
  proved require @are_in_range(),
    chain.all_distinct(step => step.from),
    every step in chain { @has_tried(step.from) }
  claim @are_in_range() and @by_node.size == (old @by_node).size

  for at, step in chain {
    invariant every later in at..chain.size { @has_tried(chain[later].from) }

    layer = @layer(step.from) else never
    @set_layer(step.from, Layer { ..layer, start: layer.start - 1 })
  }
}
