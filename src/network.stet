part of slotting

// The items and slots that a draft has met, by number, since a large revision reads them hundreds
// of times. An item that may move is a piece, and a slot is a node.
//
// Taking the shortest chain for each waiting piece in turn isn't enough, since one may take the
// place that a later one needs, and then be moved again. So moving a piece that has already moved
// costs nothing, and sending it home saves a move. This is the Hungarian method: each node has a
// price, which keeps every step's cost from being negative, so that Dijkstra's search can stop at
// the first node that has room.

// An arrival's home, and the place of a piece that's waiting for one.
const nowhere = -1

type Piece { home: Int, choices: List<Int> }

type Step { piece: Int, from: Int, to: Int }

// Every piece that has a place is where its `cost` is lowest, and a node that has room has no
// price.
type Network {
  pieces: List<Piece> = [],
  places: List<Int> = [],
  // The rest are by node. Its capacity leaves out the places of occupants that aren't pieces, so
  // it's negative if they alone are too many.
  capacities: List<Int> = [],
  held: List<Set<Int>> = [],
  prices: List<Size> = [],
  // Whether all of its occupants that may move are pieces.
  is_read: List<Bool> = [],
}

fn Network.add_node(edit self, capacity: Int) {
  @capacities.push(capacity)
  @held.push(Set())
  @prices.push(0)
  @is_read.push(false)
}

// Adds a piece, which stays at home unless that has a surplus. It doesn't matter which ones are
// left waiting, since a chain can send one back and push another out instead.
fn Network.add_piece(edit self, home: Int, take choices: List<Int>) {
  piece = @pieces.size
  @pieces.push(Piece { home, choices })
  @places.push(nowhere)
  if home == nowhere { return }

  @capacities[home] += 1
  if @has_room(home) { @send(Step { piece, from: nowhere, to: home }) }
}

fn Network.has_room(self, node: Int) -> Bool { @held[node].size < @capacities[node] }

fn Network.is_waiting(self, piece: Int) -> Bool { @places[piece] == nowhere }

// What it costs for a piece to end up in a node: one move unless that's its home, plus the price.
// An arrival pays that move wherever it goes, so it sways no choice.
fn Network.cost(self, piece: Int, node: Int) -> Int {
  if node == nowhere { 0 } else { Int(node != @pieces[piece].home) + @prices[node] }
}

// Makes every node that a search passed through as dear to reach as the one that it ended at.
fn Network.raise_prices(edit self, search: Search, free: Int) {
  final_cost = search.route_to(free).cost
  for node in search.reached {
    cost = search.route_to(node).cost
    if cost < final_cost { @prices[node] += final_cost - cost }
  }
}

// Returns none unless the piece is an arrival, and one of its choices has room.
fn Network.first_with_room(self, piece: Int) -> Int? {
  if @pieces[piece].home != nowhere { return none }
  @pieces[piece].choices.first_where(node => @has_room(node))
}

// Ends a chain early if one of its arrivals accepts a node that has room, and in the first such
// node. A node that's full stays full, so no arrival is left with a free place that it would
// prefer.
fn Network.cut_short(self, take chain: List<Step>) -> List<Step> {
  for at in 0..chain.size {
    if @first_with_room(chain[at].piece) is some(to) {
      chain.truncate(at + 1)
      chain[at].to = to
      break
    }
  }

  chain
}

// Takes the steps of a chain that leads from a waiting piece to a node that has room.
fn Network.follow(edit self, chain: [Step]) {
  for step in chain { @send(step) }
}

fn Network.send(edit self, step: Step) {
  if step.from != nowhere { @held[step.from].swap_remove(step.piece) }
  @held[step.to].add(step.piece)
  @places[step.piece] = step.to
}
