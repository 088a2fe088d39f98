part of slotting

// Works out the fewest moves that reach a goal. It only reads the rack, and only as far as it has
// to: a slot's occupants join the network when the slot has a surplus, or a search finds it full.
//
// Each waiting piece has a search of its own, but those may pass through the same nodes again and
// again. So now and then there's a round, in which one search sets prices for all of the pieces
// that are still waiting, and layers.stet finds many chains at those prices.

type Draft<Item: Key + Copy + Owned, Slot: Key + Copy + Owned> {
  goal: read Goal<Item, Slot>,
  // An item's position here is its piece's number, and a slot's is its node's.
  items: Set<Item> = Set(),
  slots: Set<Slot> = Set(),
  network: Network = Network {},
}

// Every node that a search could reach, none of which has room.
type NoRoom { nodes: List<Int> }

// Single searches get at least this much effort for each waiting piece before there's a round.
const effort_per_piece = 8

// Returns a slot's node, which it adds if the slot is new to the draft.
fn Draft.node_for(edit self, slot: Slot) -> Int {
  if @slots.position(slot) is some(node) { return node }
  @slots.add(slot)
  @network.add_node(@goal.capacity(slot) - @goal.kept_in(slot))
  @slots.size - 1
}

fn Draft.add_item(edit self, item: Item, home: Int, accepted: [Slot]) {
  var choices = List<Int>()
  choices.reserve(accepted.size)
  for slot in accepted { choices.push(@node_for(slot)) }
  @items.add(item)
  @network.add_piece(home, choices)
}

// Makes a piece of each of a node's occupants that may move.
fn Draft.read_node(edit self, node: Int) {
  if @network.is_read[node] { return }
  goal = @goal
  if goal.rack.bays.get(@slots.key_at(node)) is some(bay) {
    for item in bay.occupants {
      entry = goal.rack.entries[item]
      if not entry.is_pinned and not goal.departures.has(item) {
        @add_item(item, node, entry.accepted)
      }
    }
  }

  @network.is_read[node] = true
}

// Leaves waiting as many of a slot's occupants as it has no room for.
fn Draft.lift_surplus(edit self, slot: Slot) fails Shortage<Item, Slot> {
  if @goal.kept_in(slot) <= @goal.capacity(slot) { return }
  node = @node_for(slot)
  @read_node(node)
  if @network.capacities[node] < 0 {
    fail Shortage { items: @goal.pinned_in(slot), slots: [slot], places: @goal.capacity(slot) }
  }
}

// Puts an arrival in the first of its slots that has room, or else leaves it waiting.
fn Draft.seat(edit self, item: Item, accepted: [Slot]) {
  piece = @items.size
  @add_item(item, nowhere, accepted)
  if @network.first_with_room(piece) is some(to) {
    @network.follow([Step { piece, from: nowhere, to }])
  }
}

// Finds a place for every piece that's waiting.
fn Draft.house_all(edit self) fails NoRoom {
  waiting = @all_pieces().filter(piece => @network.is_waiting(piece))
  var search = Search {}, round_effort = 0
  for piece in waiting {
    // A round may have housed it already.
    if not @network.is_waiting(piece) { continue }
    @house(piece, edit search)

    // A round can house thousands of pieces, or read the whole network to house one. So single
    // searches get as much effort as the last round took, and neither way can waste much more time
    // than the other takes.
    if search.effort > max(round_effort, effort_per_piece * waiting.size) {
      search.effort = 0
      @house_many(waiting.filter(other => @network.is_waiting(other)), edit search)
      round_effort = replace(edit search.effort, 0)
    }
  }
}

// Follows the cheapest chain for one waiting piece.
fn Draft.house(edit self, piece: Int, edit search: Search) fails NoRoom {
  free = @find_room([piece], edit search) else fail NoRoom { nodes: search.reached }
  @network.raise_prices(search, free)
  @network.follow(@network.cut_short(@network.chain_to(free, search)))
}

// Makes one search for all of these waiting pieces, and follows the chains that its prices favor.
// If it finds no room, the refusal is left to the next piece's own search.
fn Draft.house_many(edit self, take waiting: List<Int>, edit search: Search) {
  free = @find_room(waiting, edit search) else return
  @network.raise_prices(search, free)
  search.effort = search.effort.saturating_add(@network.house_in_layers(waiting))
}

// Settles these waiting pieces' routes from the cheapest up, and returns the first of their nodes
// that has room.
fn Draft.find_room(edit self, waiting: [Int], edit search: Search) -> Int? {
  search.restart()
  search.cover(@slots.size)
  @network.explore(nowhere, waiting, edit search)
  loop {
    node = try search.settle_cheapest()
    if @network.has_room(node) { return node }

    @read_node(node)
    search.cover(@slots.size)
    @network.explore(node, @network.held[node].keys(), edit search)
  }
}

fn Draft.all_pieces(self) -> List<Int> { List.filled_by(@items.size, piece => piece) }

// Returns the draft's moves in a workable order. A piece only leaves its home for a cheaper node,
// so going by the price of the destination puts every move out of a slot before any move into it.
fn Draft.moves(self) -> List<Move<Item, Slot>> {
  Network { pieces, places, prices, .. } = @network
  moved = @all_pieces()
    .filter(piece => pieces[piece].home != nowhere and pieces[piece].home != places[piece])
  moved.sorted_by(piece => prices[places[piece]]).map(piece => Move {
    item: @items.key_at(piece),
    from: @slots.key_at(pieces[piece].home),
    to: @slots.key_at(places[piece]),
  })
}

// Returns where the draft has one of its items, once none is waiting.
fn Draft.slot_of(self, item: Item) -> Slot {
  @slots.key_at(@network.places[@items.position(item) else never])
}
