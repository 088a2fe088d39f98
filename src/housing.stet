part of slotting

// Finds places for a draft's waiting pieces, with the fewest moves in all.
//
// Each waiting piece has a search of its own, but those may pass through the same nodes again and
// again. So now and then there's a round, in which one search sets prices for all of the pieces
// that are still waiting, and layers.stet finds many chains at those prices.

// Every node that a search could reach, none of which has room.
type NoRoom { nodes: List<Int> }

// Finds a place for every piece that's waiting.
fn Draft.house_all(edit self) fails NoRoom {
  spec start = old self

  proved require start.is_sound(), start.has_no_surplus()
  claim terminates
  claim @is_sound() and @has_no_surplus() and @follows_from(start)
  claim if succeeds { @network.has_none_waiting() }
  claim if start.network.has_none_waiting() { succeeds and identical(self, start) }
  claim if fails NoRoom(stuck) { @network.is_overcrowded(stuck.nodes) }

  waiting = @all_pieces().filter(piece => @network.is_waiting(piece))
  var search = Search {}, since_round = Effort {}, last_round = Effort {}
  for at, piece in waiting {
    invariant @is_sound() and @has_no_surplus() and @follows_from(start)
    invariant every done in waiting[..at] { not @network.is_at(done, nowhere) }

    // A round may have housed it already.
    if not @network.is_waiting(piece) { continue }
    @house(piece, edit search, edit since_round)
    if is_round_due(since_round, last_round, waiting.size) {
      last_round = @house_many(waiting.filter(other => @network.is_waiting(other)), edit search)
      since_round = Effort {}
    }
  }
}

// Follows the cheapest chain for one waiting piece.
fn Draft.house(edit self, piece: Int, edit search: Search, edit effort: Effort) fails NoRoom {
  spec start = old self

  proved require start.is_sound(), start.has_no_surplus(), search.routes.size <= start.slots.size
  proved require start.network.is_at(piece, nowhere)
  claim terminates
  claim @is_sound() and @has_no_surplus() and @follows_from(start)
  claim search.routes.size <= @slots.size
  claim if succeeds { not @network.is_at(piece, nowhere) }
  claim if fails NoRoom(stuck) { @network.is_overcrowded(stuck.nodes) }

  free = @find_room([piece], edit search, edit effort) else fail NoRoom { nodes: search.reached }
  spec found = @network
  @network.raise_prices(search, free)
  proof prices_favor_routes(found, @network, search.routes, [piece], free)
  @network.follow(@network.cut_short(@network.chain_to(free, search)))
}

// Has a round, and returns the effort that it took. It makes one search for all of these waiting
// pieces, and follows the chains that its prices favor. If it finds no room, the refusal is left to
// the next piece's own search.
fn Draft.house_many(edit self, take waiting: List<Int>, edit search: Search) -> Effort {
  spec start = old self

  proved require start.is_sound(), start.has_no_surplus(), search.routes.size <= start.slots.size
  proved require every piece in waiting { start.network.is_at(piece, nowhere) }
  claim terminates
  claim @is_sound() and @has_no_surplus() and @follows_from(start)
  claim search.routes.size <= @slots.size

  var effort = Effort {}
  free = @find_room(waiting, edit search, edit effort) else return effort
  spec found = @network
  @network.raise_prices(search, free)
  proof prices_favor_routes(found, @network, search.routes, waiting, free)
  @network.house_in_layers(waiting, edit effort)
  effort
}
