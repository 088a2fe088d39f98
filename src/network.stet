part of slotting

// The items and slots that a draft has met, by number, since a large revision reads them hundreds
// of times. An item that may move is a piece, and a slot is a node.
//
// Taking the shortest chain for each waiting piece in turn isn't enough, since one may take the
// place that a later one needs, and then be moved again. So moving a piece that has already moved
// costs nothing, and sending it home saves a move. This is the Hungarian method: each node has a
// price, which keeps every step's cost from being negative, so that Dijkstra's search can stop at
// the first node that has room.

// An arrival's home, and the place of a piece that's waiting for one.
const nowhere = -1

type Piece { home: Int, choices: List<Int> }

type Step { piece: Int, from: Int, to: Int }

// Every piece that has a place is where its `cost` is lowest, and a node that has room has no
// price.
type Network {
  pieces: List<Piece> = [],
  places: List<Int> = [],
  // Where each piece is in the list of those that its node holds.
  ranks: List<Int> = [],
  // The rest are by node. Its capacity leaves out the places of occupants that aren't pieces, so
  // it's negative if they alone are too many.
  capacities: List<Int> = [],
  held: List<List<Int>> = [],
  prices: List<Size> = [],
  // Whether all of its occupants that may move are pieces.
  is_read: List<Bool> = [],
  // Only some large nodes have one.
  indexes: Map<Int, Index> = Map(),
}
  claim @places.size == @ranks.size == @pieces.size
  claim @capacities.size == @held.size == @prices.size == @is_read.size
  claim every capacity in @capacities { capacity <= Size.largest() + @pieces.size }
  claim every piece in @pieces {
    (piece.home == nowhere or piece.choices.has(piece.home))
      and every node in piece.choices { 0 <= node < @held.size }
  }
  // Where a piece is and what a node holds agree.
  claim every piece, place in @places {
    place == nowhere
      or (@pieces[piece].choices.has(place) and @held[place].get(@ranks[piece]) == piece)
  }
  claim every node, held in @held {
    every rank, piece in held { @places.get(piece) == node and @ranks[piece] == rank }
  }
  claim every node, index in @indexes { index.describes(node, @pieces, @places, @held.size) }

fn Network.add_node(edit self, capacity: Int) {
  spec start = old self

  proved require start.is_sound(), capacity <= Size.largest()
  claim @is_sound() and @extends(start)
  claim @capacities == start.capacities + [capacity] and identical(@pieces, start.pieces)
  claim every node: Int {
    @has_read(node) == start.has_read(node) and @load(node) == start.load(node)
  }

  @capacities.push(capacity)
  @held.push([])
  @prices.push(0)
  @is_read.push(false)
}

// Adds a piece, which stays at home unless that has a surplus. It doesn't matter which ones are
// left waiting, since a chain can send one back and push another out instead.
fn Network.add_piece(edit self, home: Int, take choices: List<Int>) {
  spec start = old self

  proved require start.is_sound(), every node in choices { start.is_node(node) }
  proved require home == nowhere or (choices.has(home) and not start.has_read(home))
  claim @is_sound() and @extends(start) and identical(@is_read, start.is_read)
  claim @pieces.size == start.pieces.size + 1
    and @pieces[start.pieces.size].home == home
    and identical(@pieces[start.pieces.size].choices, old choices)
  claim @is_at(start.pieces.size, if start.capacity(home) < 0 { nowhere } else { home })
  claim every node: Int {
    @capacity(node) == start.capacity(node) + Int(node == home and home != nowhere)
  }

  claim if home == nowhere { identical(@held, start.held) }

  piece = @pieces.size
  @pieces.push(Piece { home, choices })
  @places.push(nowhere)
  @ranks.push(0)
  if home != nowhere {
    @capacities[home] += 1
    if @has_room(home) { @send(Step { piece, from: nowhere, to: home }) }
  }
}

fn Network.has_room(self, node: Int) -> Bool {
  proved require @is_node(node)

  @held[node].size < @capacities[node]
}

fn Network.is_waiting(self, piece: Int) -> Bool { @places.get(piece) == nowhere }

// What it costs for a piece to end up in a node: one move unless that's its home, plus the price.
// An arrival pays that move wherever it goes, so it sways no choice.
fn Network.cost(self, piece: Int, node: Int) -> Int {
  proved require @is_piece(piece), node == nowhere or @is_node(node)

  if node == nowhere { 0 } else { Int(node != @pieces[piece].home) + @prices[node] }
}

// Makes every node that a search passed through as dear to reach as the one that it ended at.
fn Network.raise_prices(edit self, search: Search, free: Int) {
  spec start = old self
  spec routes = search.routes

  proved require start.are_linked(routes), start.are_costed(routes), is_settled_at(routes, free)
  proved require start.price(free) == 0
  claim @follows_from(start) and identical(@places, start.places) and identical(@held, start.held)
  claim every node: Int {
    @price(node) == start.price(node) + rise(routes, node, cost_to(routes, free))
  }

  final_cost = search.route_to(free).cost
  for at, node in search.reached {
    invariant every each: Int {
      @price(each)
        == start.price(each)
          + if search.reached[..at].has(each) { rise(routes, each, final_cost) } else { 0 }
    }

    cost = search.route_to(node).cost
    if cost < final_cost { @prices[node] += final_cost - cost }
  }
}

// Returns none unless the piece is an arrival, and one of its choices has room.
fn Network.first_with_room(self, piece: Int) -> Int? {
  proved require @is_sound(), @is_piece(piece)
  claim if @pieces[piece].home == nowhere {
    result == @pieces[piece].choices.first_where(node => not @is_full(node))
  }

  claim if result is some(to) {
    @is_favored(piece, to) and @is_preferred(piece, to) and not @is_full(to)
  } else {
    every node: Int { @is_preferred(piece, node) }
  }

  if @pieces[piece].home != nowhere { return none }
  @pieces[piece].choices.first_where(node => @has_room(node))
}

// Ends a chain early if one of its arrivals accepts a node that has room, and in the first such
// node. A node that's full stays full, so no arrival is left with a free place that it would
// prefer.
fn Network.cut_short(self, take chain: List<Step>) -> List<Step> {
  spec whole = old chain

  proved require @is_sound(), @leads_to_room(whole)
  claim @leads_to_room(result) and result[0].piece == whole[0].piece
  claim every step in result { @is_preferred(step.piece, step.to) }

  for at in 0..chain.size {
    if @first_with_room(chain[at].piece) is some(to) {
      chain.truncate(at + 1)
      chain[at].to = to
      break
    }
  }

  chain
}

// Takes the steps of a chain that leads from a waiting piece to a node that has room.
fn Network.follow(edit self, chain: [Step]) {
  spec start = old self

  proved require start.is_sound(), start.leads_to_room(chain)
  proved require every step in chain { start.is_preferred(step.piece, step.to) }
  claim @is_sound() and identical(@prices, start.prices) and @follows_from(start)
  claim not @is_at(chain[0].piece, nowhere) and @count_waiting() == start.count_waiting() - 1
  claim if chain is [only] { @places == start.places.with_item_at(only.piece, only.to) }

  for at, step in chain {
    invariant @is_cheapest() and identical(@prices, start.prices) and @follows_from(start)

    invariant at == 0 or not @is_at(chain[0].piece, nowhere)
    invariant @count_waiting() == start.count_waiting() - Int(at > 0)
    invariant every piece, place in @places { place == nowhere or start.is_preferred(piece, place) }

    // The steps so far have left one piece too many in the node that they end at.
    invariant every node: Int {
      @load(node) == start.load(node) + Int(at > 0 and node == end_of(chain[..at]))
    }

    invariant every later in at..chain.size { @is_at(chain[later].piece, chain[later].from) }

    @send(step)
  }
}

fn Network.send(edit self, step: Step) {
  spec start = old self

  proved require start.is_at(step.piece, step.from), start.accepts(step.piece, step.to)
  claim @follows_from(start) and identical(@prices, start.prices)
  claim @places == start.places.with_item_at(step.piece, step.to)
  claim every node: Int {
    @load(node)
      == start.load(node) + Int(node == step.to) - Int(node == step.from and node != nowhere)
  }

  if step.from != nowhere {
    edit held = @held[step.from]
    rank = @ranks[step.piece]
    @ranks[held[held.size - 1]] = rank
    _ = held.swap_remove(rank)
  }

  @ranks[step.piece] = @held[step.to].size
  @held[step.to].push(step.piece)
  @places[step.piece] = step.to
  if edit @indexes.get(step.from) is some(index) {
    index.trim(@pieces[step.piece], step.from, @places)
  }

  if edit @indexes.get(step.to) is some(index) { index.add(step.piece, step.to, @pieces) }
}
