part of slotting

// Works out the fewest moves that reach a goal. It only reads the rack, and only as far as it has
// to: a slot's occupants join the network when the slot has a surplus, or a search finds it full.
//
// Each waiting piece has a search of its own, but those may pass through the same nodes again and
// again. So now and then there's a round, in which one search sets prices for all of the pieces
// that are still waiting, and layers.stet finds many chains at those prices.

type Draft<Item: Key + Copy + Owned, Slot: Key + Copy + Owned> {
  goal: read Goal<Item, Slot>,
  // An item's position here is its piece's number, and a slot's is its node's.
  items: List<Item> = [],
  slots: Set<Slot> = Set(),
  network: Network = Network {},
}

// Every node that a search could reach, none of which has room.
type NoRoom { nodes: List<Int> }

// Single searches get at least this much effort for each waiting piece before there's a round.
const effort_per_piece = 8

// Returns a slot's node, which it adds if the slot is new to the draft.
fn Draft.node_for(edit self, slot: Slot) -> Int {
  spec start = old self

  proved require start.is_faithful(), start.network.is_sound(), start.goal.is_declared(slot)
  claim @slot_at(result) == slot
  claim @is_faithful() and @network.is_sound() and @has_only_gained_nodes(start)

  if @slots.position(slot) is some(node) { return node }
  @slots.add(slot)
  @network.add_node(@goal.capacity(slot) - @goal.kept_in(slot))
  @slots.size - 1
}

fn Draft.add_item(edit self, item: Item, home: Int, accepted: [Slot]) {
  spec start = old self

  proved require start.is_faithful(), start.network.is_sound()
  proved require start.goal.is_movable(item),
    not start.items.has(item),
    accepted == start.goal.accepted(item)
  proved require start.slot_at(home) == start.goal.rack.slot_of(item),
    home == nowhere or (start.network.is_node(home) and not start.network.has_read(home))
  claim @is_faithful() and @network.is_sound() and @grows_from(start)
  claim @network.extends(start.network) and @has_read_like(start)
  claim @items == start.items + [item] and every other: Item {
    @items.has(other) == (other == item or start.items.has(other))
  }

  claim @network.pieces[start.items.size].home == home
  claim @network.is_at(
    start.items.size,
    if start.network.capacity(home) < 0 { nowhere } else { home },
  )
  claim if home == nowhere {
    every node: Int { @network.load(node) == start.network.load(node) }
  }

  var choices = List<Int>()
  choices.reserve(accepted.size)
  for at, slot in accepted {
    invariant @is_faithful() and @network.is_sound() and @has_only_gained_nodes(start)
    invariant choices.size == at
      and every done, node in choices { @slot_at(node) == accepted[done] }

    spec earlier = @network
    choices.push(@node_for(slot))
    proof extending_adds_up(start.network, earlier, @network)
  }

  spec ready = self
  @items.push(item)
  @network.add_piece(home, choices)
  proof extending_adds_up(start.network, ready.network, @network)
  prove every slot: Slot {
    @count_from(slot) == ready.count_from(slot) + Int(@goal.rack.slot_of(item) == slot)
  }
}

// Makes a piece of each of a node's occupants that may move.
fn Draft.read_node(edit self, node: Int) {
  spec start = old self

  proved require start.is_sound(), start.network.is_node(node)
  claim @is_sound()
    and @grows_from(start)
    and @network.extends(start.network)
    and @network.has_read(node)
  claim if start.network.capacity(node) >= 0 { @network.has_gained_only_in(node, start.network) }
  claim every item in @items { start.items.has(item) or @goal.rack.entries.has(item) }

  if @network.is_read[node] { return }
  goal = @goal
  if goal.rack.bays.get(@slots.key_at(node)) is some(bay) {
    for item in bay.occupants {
      invariant @is_faithful() and @network.is_sound() and @grows_from(start)
      invariant @network.extends(start.network) and @has_read_like(start)
      invariant every other: Item {
        @items.has(other)
          == (start.items.has(other)
            or (@goal.is_movable(other) and bay.occupants.has(other) and not _rest.has(other)))
      }

      invariant if start.network.capacity(node) >= 0 {
        @network.has_gained_only_in(node, start.network)
      }

      spec earlier = @network
      entry = goal.rack.entries[item]
      if not entry.is_pinned and not goal.departures.has(item) {
        @add_item(item, node, entry.accepted)
        proof extending_adds_up(start.network, earlier, @network)
      }
    }
  }

  // Each importer proves this afresh, and without these steps that takes a long search.
  prove every item: Item {
    if @goal.is_movable(item) and @goal.rack.slot_of(item) is some(slot) {
      @items.has(item) == (@node_of(slot) == node or @network.has_read(@node_of(slot)))
    }
  } by {
    if @goal.rack.slot_of(item) is some(home) {
      slots_keep_their_nodes(start, self, home)
      prove @items.has(item) == (start.items.has(item) or home == @slots.key_at(node))
      prove @network.has_read(@node_of(home)) == start.network.has_read(start.node_of(home))
    }
  }

  spec unread = @network
  @network.is_read[node] = true
  prove every other: Int {
    @network.has_read(other) == (other == node or unread.has_read(other))
  }

  prove @network.is_sound()
  prove @is_faithful()
}

// Leaves waiting as many of a slot's occupants as it has no room for.
fn Draft.lift_surplus(edit self, slot: Slot) fails Shortage<Item, Slot> {
  spec start = old self

  proved require start.is_sound(), start.goal.is_declared(slot)
  claim @is_sound() and @grows_from(start)
  claim every item in @items { start.items.has(item) or @goal.rack.entries.has(item) }
  claim if succeeds { @quota(slot) >= 0 }
  claim if start.goal.kept(slot) <= start.goal.capacity(slot) {
    succeeds and identical(self, start)
  }

  claim if fails Shortage(shortage) {
    start.goal.rack.explains_failed_revision(start.goal.revision, shortage)
  }

  if @goal.kept_in(slot) <= @goal.capacity(slot) { return }

  pinned = @goal.pinned_in(slot)
  if pinned.size > @goal.capacity(slot) {
    fail Shortage { items: pinned, slots: [slot], places: @goal.capacity(slot) }
  }

  node = @node_for(slot)
  @read_node(node)
  prove @node_of(slot) == node
  proof quota_is_open_places(self, slot)
}

// Puts an arrival in the first of its slots that has room, or else leaves it waiting.
fn Draft.seat(edit self, arrival: Arrival<Item, Slot>) {
  spec start = old self

  proved require start.is_sound(),
    not start.items.has(arrival.item),
    not start.goal.rack.entries.has(arrival.item)
  proved require start.goal.is_movable(arrival.item),
    arrival.accepted == start.goal.accepted(arrival.item)
  claim @is_sound() and @grows_from(start)
  claim every item: Item {
    @items.has(item) == (item == arrival.item or start.items.has(item))
  }

  claim @has_added(start, arrival)

  piece = @items.size
  @add_item(arrival.item, nowhere, arrival.accepted)
  prove every slot: Slot {
    @network.has_read(@node_of(slot)) == start.network.has_read(start.node_of(slot))
      and @network.load(@node_of(slot)) == start.load(slot)
      and @quota(slot) == start.quota(slot)
  } by {
    load_counts_pieces(start, slot)
    prove start.slots.has(slot) or @node_of(slot) == nowhere or @node_of(slot) >= start.slots.size
  }

  prove @is_sound()
  spec added = self
  spec choices = @network.pieces[piece].choices
  prove @items[piece] == arrival.item and @stands_for(@network.pieces[piece], arrival.item)
  prove every at, node in choices {
    @network.is_full(node)
      == (start.load(arrival.accepted[at]) >= start.quota(arrival.accepted[at]))
  } by {
    prove @node_of(arrival.accepted[at]) == node
  }

  proof firsts_line_up(
    choices,
    node => not @network.is_full(node),
    arrival.accepted,
    slot => start.load(slot) < start.quota(slot),
  )
  prove every item in start.items { @place(item) == start.place(item) } by {
    if start.items.find(item) is some(at) { prove @items[at] == item and @items.find(item) == at }
  }

  if @network.first_with_room(piece) is some(to) {
    @network.follow([Step { piece, from: nowhere, to }])
  }

  prove every item in start.items { @place(item) == added.place(item) }
}

// Finds a place for every piece that's waiting.
fn Draft.house_all(edit self) fails NoRoom {
  spec start = old self

  proved require start.is_sound(), start.has_no_surplus()
  claim terminates
  claim @is_sound() and @has_no_surplus() and @follows_from(start)
  claim if succeeds { @network.has_none_waiting() }
  claim if start.network.has_none_waiting() { succeeds and identical(self, start) }
  claim if fails NoRoom(stuck) { @network.is_overcrowded(stuck.nodes) }

  waiting = @all_pieces().filter(piece => @network.is_waiting(piece))
  var search = Search {}, round_effort = 0
  for at, piece in waiting {
    invariant @is_sound() and @has_no_surplus() and @follows_from(start)
    invariant every done in waiting[..at] { not @network.is_at(done, nowhere) }

    // A round may have housed it already.
    if not @network.is_waiting(piece) { continue }
    @house(piece, edit search)

    // A round can house thousands of pieces, or read the whole network to house one. So single
    // searches get as much effort as the last round took, and neither way can waste much more time
    // than the other takes.
    if search.effort > max(round_effort, effort_per_piece * waiting.size) {
      search.effort = 0
      @house_many(waiting.filter(other => @network.is_waiting(other)), edit search)
      round_effort = replace(edit search.effort, 0)
    }
  }
}

// Follows the cheapest chain for one waiting piece.
fn Draft.house(edit self, piece: Int, edit search: Search) fails NoRoom {
  spec start = old self

  proved require start.is_sound(), start.has_no_surplus(), search.routes.size <= start.slots.size
  proved require start.network.is_at(piece, nowhere)
  claim terminates
  claim @is_sound() and @has_no_surplus() and @follows_from(start)
  claim search.routes.size <= @slots.size
  claim if succeeds { not @network.is_at(piece, nowhere) }
  claim if fails NoRoom(stuck) { @network.is_overcrowded(stuck.nodes) }

  free = @find_room([piece], edit search) else fail NoRoom { nodes: search.reached }
  spec found = @network
  @network.raise_prices(search, free)
  proof prices_favor_routes(found, @network, search.routes, [piece], free)
  @network.follow(@network.cut_short(@network.chain_to(free, search)))
}

// Makes one search for all of these waiting pieces, and follows the chains that its prices favor.
// If it finds no room, the refusal is left to the next piece's own search.
fn Draft.house_many(edit self, take waiting: List<Int>, edit search: Search) {
  spec start = old self

  proved require start.is_sound(), start.has_no_surplus(), search.routes.size <= start.slots.size
  proved require every piece in waiting { start.network.is_at(piece, nowhere) }
  claim terminates
  claim @is_sound() and @has_no_surplus() and @follows_from(start)
  claim search.routes.size <= @slots.size

  free = @find_room(waiting, edit search) else return
  spec found = @network
  @network.raise_prices(search, free)
  proof prices_favor_routes(found, @network, search.routes, waiting, free)
  search.effort = search.effort.saturating_add(@network.house_in_layers(waiting))
}

// Settles these waiting pieces' routes from the cheapest up, and returns the first of their nodes
// that has room.
fn Draft.find_room(edit self, waiting: [Int], edit search: Search) -> Int? {
  spec start = old self

  proved require start.is_sound(), start.has_no_surplus(), search.routes.size <= start.slots.size
  proved require every piece in waiting { start.network.is_at(piece, nowhere) }
  claim terminates
  claim @is_sound() and @has_no_surplus() and @follows_from(start)
  claim if result is some(free) {
    @network.has_found(search.routes, waiting, free)
  } else {
    @network.has_searched(search.routes, waiting, none)
      and every node in search.reached { is_settled_at(search.routes, node) }
  }

  search.restart()
  search.cover(@slots.size)
  @network.explore(nowhere, waiting, edit search)
  spec var cost_so_far = 0
  loop {
    invariant @is_sound() and @has_no_surplus() and @follows_from(start)

    // Every settled node has been explored, and no route that's left is cheaper than theirs.
    invariant @network.has_searched(search.routes, waiting, none)
      and are_split_at(search.routes, cost_so_far)
    decreases @goal.rack.bays.size + @goal.capacities.size - count_settled(search.routes)

    proof only_declared_slots_are_nodes(self)
    spec unsettled = search.routes
    settled = search.settle_cheapest()
    proof settling_keeps_search(@network, unsettled, search.routes, waiting, settled, cost_so_far)
    node = try settled
    if @network.has_room(node) { return node }

    spec unread = @network
    spec uncovered = search.routes

    // An index only pays if searches come back to its node.
    if @network.is_read[node] { @network.index_if_large(node) } else { @read_node(node) }
    search.cover(@slots.size)
    proof reading_keeps_search(unread, @network, uncovered, search.routes, waiting, node)

    spec known = search.routes
    spec cost_so_far = cost_to(known, node)
    @network.explore_node(node, edit search)
    proof exploring_keeps_search(@network, known, search.routes, waiting, node)
  }
}

fn Draft.all_pieces(self) -> List<Int> {
  claim result.size == @items.size and every at, piece in result { piece == at }
  claim every piece: Int { result.has(piece) == (0 <= piece < @items.size) }

  List.filled_by(@items.size, piece => piece)
}

// Returns the draft's moves in a workable order. A piece only leaves its home for a cheaper node,
// so going by the price of the destination puts every move out of a slot before any move into it.
fn Draft.moves(self) -> List<Move<Item, Slot>> {
  proved require @is_finished()
  claim @is_listed_by(result) and @is_in_price_order(result)

  Network { pieces, places, prices, .. } = @network
  moved = @all_pieces()
    .filter(piece => pieces[piece].home != nowhere and pieces[piece].home != places[piece])
  prove moved.all_distinct(piece => piece)
  prove every piece in 0..@items.size {
    moved.has(piece) == @goal.rack.is_move(@items[piece], @place(@items[piece]))
  } by {
    prove @stands_for(pieces[piece], @items[piece])
  }

  var priced = moved.map(piece => (prices[places[piece]], piece))
  prove priced.all_distinct(pair => pair.1)
  prove every at, piece in moved { priced[at].1 == piece }
  prove every piece in moved {
    any pair in priced { pair.1 == piece }
  }

  priced.sort_by(pair => pair.0)
  prove priced.all_distinct(pair => pair.1)
  prove every pair in priced { moved.has(pair.1) and pair.0 == prices[places[pair.1]] }
  prove every piece in moved {
    any pair in priced { pair.1 == piece }
  }

  moves = priced.map(((_, piece)) => Move<Item, Slot> {
    item: @items[piece],
    from: @slots.key_at(pieces[piece].home),
    to: @slots.key_at(places[piece]),
  })

  prove every at, pair in priced {
    moves[at].item == @items[pair.1] and @price(moves[at].to) == pair.0
  }

  // Each importer proves this afresh, and without these steps that takes a long search.
  prove every at, move in moves {
    @goal.rack.slot_of(move.item) == move.from
      and @place(move.item) == move.to
      and move.from != move.to
  } by {
    prove moved.has(priced[at].1) and @items.find(move.item) == priced[at].1
    prove @stands_for(pieces[priced[at].1], move.item)
  }

  prove moves.all_distinct(move => move.item)
  prove every piece, item in @items {
    if @goal.rack.is_move(item, @place(item)) {
      any move in moves { move.item == item }
    }
  } by {
    prove moved.has(piece)
    prove priced.find_where(pair => pair.1 == piece) is some(at) and moves[at].item == item
  }

  moves
}

// Returns the arrivals' slots, given the piece that the first of them is.
fn Draft.arrival_slots(self, first: Int) -> List<Slot> {
  spec arrivals = @goal.revision.arrivals

  proved require @is_finished(), 0 <= first <= @items.size - arrivals.size
  proved require every at, arrival in arrivals { @items[first + at] == arrival.item }
  claim result.size == arrivals.size
    and every at, arrival in arrivals { @place(arrival.item) == result[at] }

  var slots = List<Slot>()
  for at in 0..@goal.revision.arrivals.size {
    invariant slots.size == at and every done, slot in slots { @place(arrivals[done].item) == slot }

    slots.push(@slots.key_at(@network.places[first + at]))
  }

  slots
}
