part of slotting

// Why an index leads a search to every step that it needs, and to no false one.

spec fn Piece.added_moves(self, from: Int, to: Int) -> Int { Int(to != @home) - Int(from != @home) }

spec fn Piece.can_leave(self, node: Int, way: Way) -> Bool {
  way.to != node and @choices.has(way.to) and way.added_moves == @added_moves(node, way.to)
}

spec fn Index.lists(self, way: Way, piece: Int) -> Bool {
  @by_way.get(way) is some(listed) and listed.has(piece)
}

// Whether each way leads to a node, and lists only pieces that could leave this one by it.
spec fn Index.is_accurate(self, node: Int, pieces: [Piece], node_count: Int) -> Bool {
  (every way: Way {
    if @by_way.has(way) { 0 <= way.to < node_count and -1 <= way.added_moves <= 1 }
  })
    and every way: Way {
      every piece: Int {
        if @lists(way, piece) {
          0 <= piece < pieces.size and pieces[piece].can_leave(node, way)
        }
      }
    }
}

// Whether a piece is listed for each way that it could leave this node.
spec fn Index.covers(self, piece: Int, node: Int, pieces: [Piece]) -> Bool {
  0 <= piece < pieces.size and every way: Way {
    if pieces[piece].can_leave(node, way) { @lists(way, piece) }
  }
}

spec fn Index.describes(self, node: Int, pieces: [Piece], places: [Int], node_count: Int) -> Bool {
  0 <= node < node_count
    and @is_accurate(node, pieces, node_count)
    and every piece, place in places { place != node or @covers(piece, node, pieces) }
}

// Whether the index has lost nothing, and gained only this piece's ways out of the node.
spec fn Index.has_only_gained(
  self,
  earlier: Index,
  piece: Int,
  node: Int,
  pieces: [Piece],
) -> Bool {
  0 <= piece < pieces.size
    and (every way: Way {
      if @by_way.has(way) {
        earlier.by_way.has(way) or pieces[piece].can_leave(node, way)
      }
    })
    and every way: Way {
      every other: Int {
        if earlier.lists(way, other) {
          @lists(way, other)
        } else if @lists(way, other) {
          other == piece and pieces[piece].can_leave(node, way)
        }
      }
    }
}

// Whether the index has gained nothing, and lost only pieces that aren't in the node.
spec fn Index.has_only_lost(self, earlier: Index, node: Int, places: [Int]) -> Bool {
  (every way: Way { @by_way.has(way) == earlier.by_way.has(way) }) and every way: Way {
    every piece: Int {
      if @lists(way, piece) {
        earlier.lists(way, piece)
      } else if earlier.lists(way, piece) {
        places.get(piece) != node
      }
    }
  }
}

// A listed piece's step costs what its way says, and is favored if that's nothing.
proof fn listed_piece_can_leave(network: Network, from: Int, way: Way, piece: Int) {
  require network.indexes.get(from) is some(index) and index.lists(way, piece)
  require network.is_cheapest(), network.is_at(piece, from)
  claim network.accepts(piece, way.to)
  claim network.cost_for(piece, way.to) - network.cost_for(piece, from)
    == way.added_moves + network.price(way.to) - network.price(from)
  claim if way.added_moves == network.price(from) - network.price(way.to) {
    network.is_favored(piece, way.to)
  }
}

// Whether the search has a route that's as cheap as this way, if any piece could take it.
spec fn Network.is_way_offered(self, routes: Routes, from: Int, way: Way) -> Bool {
  every piece: Int {
    if @indexes.get(from) is some(index) and index.lists(way, piece) and @is_at(piece, from) {
      route_at(routes, way.to) is some(route)
        and route.cost <= cost_to(routes, from) + way.added_moves + @price(way.to) - @price(from)
    }
  }
}

proof fn ways_stand_for_pieces(network: Network, routes: Routes, from: Int, piece: Int) {
  require network.indexes.has(from), network.is_at(piece, from), is_settled_at(routes, from)
  require every way: Way { network.is_way_offered(routes, from, way) }
  claim network.is_offered(routes, piece, from)

  index = network.indexes[from]
  prove index.describes(from, network.pieces, network.places, network.held.size)
  prove index.covers(piece, from, network.pieces)
  prove every to: Int {
    if network.accepts(piece, to) {
      route_at(routes, to) is some(route) and route.cost <= network.cost_by(routes, piece, from, to)
    }
  } by {
    spec way = Way { to, added_moves: network.pieces[piece].added_moves(from, to) }
    prove to == from or index.lists(way, piece)
    prove network.is_way_offered(routes, from, way)
  }
}
