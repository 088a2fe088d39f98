part of slotting

// A large node may hold thousands of pieces that can only leave it in a few ways, and a search
// needs just one piece for each way. An index finds those without reading the rest.

// A step to a node, and what it adds to the number of added_moves: 1 if it takes its piece from
// home, -1 if it takes it back there, and otherwise 0.
type Way { to: Int, added_moves: Int }

// The pieces that can leave a node in each way. One that has left stays listed until all those
// after it have too, so that leaving never has to search a list.
type Index { by_way: Map<Way, List<Int>> = Map() }

// A node with fewer pieces is about as quick to read without an index.
const fewest_indexed = 16

fn Piece.way(self, from: Int, to: Int) -> Way {
  claim result.to == to and result.added_moves == @added_moves(from, to)

  Way { to, added_moves: Int(to != @home) - Int(from != @home) }
}

// Gives a node an index, if it's large and has none.
fn Network.index_if_large(edit self, node: Int) {
  spec start = old self

  proved require start.is_node(node)

  if @held[node].size < fewest_indexed or @indexes.has(node) { return }
  var index = Index {}
  for at, piece in @held[node] {
    invariant index.is_accurate(node, @pieces, @held.size)
    invariant every done in @held[node][..at] { index.covers(done, node, @pieces) }

    index.add(piece, node, @pieces)
  }

  @indexes[node] = index
}

// Lists a piece that's in the index's node.
fn Index.add(edit self, piece: Int, node: Int, pieces: [Piece]) {
  spec start = old self

  proved require 0 <= piece < pieces.size
  claim @has_only_gained(start, piece, node, pieces) and @covers(piece, node, pieces)

  choices = pieces[piece].choices
  for to in choices {
    if to != node { @push(pieces[piece].way(node, to), piece) }
  }
}

fn Index.push(edit self, way: Way, piece: Int) {
  spec start = old self

  claim every other: Way {
    @by_way.has(other) == (start.by_way.has(other) or other == way)
  }

  claim every other: Way {
    every each: Int {
      @lists(other, each) == (start.lists(other, each) or (other == way and each == piece))
    }
  }

  @by_way.get_or_insert(way, []).push(piece)
}

// Shortens the lists that a piece is on, now that it has left the index's node.
fn Index.trim(edit self, left: Piece, node: Int, places: [Int]) {
  spec start = old self

  claim terminates
  claim @has_only_lost(start, node, places)

  for to in left.choices {
    invariant @has_only_lost(start, node, places)

    if edit @by_way.get(left.way(node, to)) is some(listed) {
      drop_leavers(edit listed, node, places)
    }
  }
}

// Drops the pieces at the end of a list that are no longer in this node.
fn drop_leavers(edit listed: List<Int>, node: Int, places: [Int]) {
  claim every piece: Int {
    if listed.has(piece) {
      (old listed).has(piece)
    } else {
      not (old listed).has(piece) or places.get(piece) != node
    }
  }

  last = listed.find_last_where(piece => places.get(piece) == node)
  listed.truncate(if last is some(at) { at + 1 } else { 0 })
}

// Returns the last of these pieces that's still in a node.
fn Network.last_in(self, node: Int, listed: [Int]) -> Int? {
  claim if result is some(piece) {
    listed.has(piece) and @is_at(piece, node)
  } else {
    every piece: Int { not listed.has(piece) or not @is_at(piece, node) }
  }

  listed.last_where(piece => @places.get(piece) == node)
}

// Returns a piece that can take this step at no extra cost, if an index lists one.
fn Network.favored_piece(self, from: Int, to: Int) -> Int? {
  proved require @is_cheapest(), @is_node(to)
  claim if result is some(piece) { @is_at(piece, from) and @is_favored(piece, to) }

  index = try @indexes.get(from)
  way = Way { to, added_moves: @prices[from] - @prices[to] }
  @last_in(from, try index.by_way.get(way))
}
