part of slotting

// Searches a draft for the cheapest chain from a waiting piece to a node that has room. This is
// Dijkstra's search, and `find_room` is its loop. Closings and revisions use it, and chain.stet
// says why a single item has a search of its own.

// The cheapest known chain to a node, and that chain's step into it. It's settled once it has been
// the cheapest of those that were waiting.
type Route {
  cost: Int,
  step: Step,
  // The number of steps in the chain.
  length: Int,
  is_settled: Bool = false,
}

// The routes by node.
type Routes = List<Route?>

// A route that's waiting to be extended. The cheapest comes first, then one that ends the search,
// then the shortest, and then the one whose node was met first.
type Candidate { cost: Int, is_full: Bool, length: Int, node: Int }
Candidate is Ordered

// One of these serves for all of a draft's searches, so that a short one needn't clear every route.
type Search {
  routes: Routes = [],
  // The nodes that have routes.
  reached: List<Int> = [],
  queue: Heap<Candidate> = Heap(),
}
  claim @reached.all_distinct(node => node)
  claim every node: Int { @reached.has(node) == (route_at(@routes, node) is not none) }
  claim is_heap(@queue.items(), (a, b) => a < b)
  // A route that has been bettered leaves its dearer candidate in the queue.
  claim every candidate in @queue.items() {
    route_at(@routes, candidate.node) is some(route) and route.cost <= candidate.cost
  }
  claim every node: Int {
    if route_at(@routes, node) is some(route) and not route.is_settled {
      any candidate in @queue.items() { candidate.node == node and candidate.cost == route.cost }
    }
  }

// Settles these waiting pieces' routes from the cheapest up, and returns the first of their nodes
// that has room.
fn Draft.find_room(edit self, waiting: [Int], edit search: Search, edit effort: Effort) -> Int? {
  spec start = old self

  proved require start.is_sound(), start.has_no_surplus(), search.routes.size <= start.slots.size
  proved require every piece in waiting { start.network.is_at(piece, nowhere) }
  claim terminates
  claim @is_sound() and @has_no_surplus() and @follows_from(start)
  claim if result is some(free) {
    @network.has_found(search.routes, waiting, free)
  } else {
    @network.has_searched(search.routes, waiting, none)
      and every node in search.reached { is_settled_at(search.routes, node) }
  }

  search.restart()
  search.cover(@slots.size)
  @network.explore(nowhere, waiting, edit search, edit effort)
  spec var cost_so_far = 0
  loop {
    invariant @is_sound() and @has_no_surplus() and @follows_from(start)

    // Every settled node has been explored, and no route that's left is cheaper than theirs.
    invariant @network.has_searched(search.routes, waiting, none)
      and are_split_at(search.routes, cost_so_far)
    decreases @goal.rack.bays.size + @goal.capacities.size - count_settled(search.routes)

    proof only_declared_slots_are_nodes(self)
    spec unsettled = search.routes
    settled = search.settle_cheapest()
    proof settling_keeps_search(@network, unsettled, search.routes, waiting, settled, cost_so_far)
    node = try settled
    if @network.has_room(node) { return node }

    spec unread = @network
    spec uncovered = search.routes

    // An index only pays if searches come back to its node.
    if @network.is_read[node] { @network.index_if_large(node) } else { @read_node(node) }
    search.cover(@slots.size)
    proof reading_keeps_search(unread, @network, uncovered, search.routes, waiting, node)

    spec known = search.routes
    spec cost_so_far = cost_to(known, node)
    @network.explore_node(node, edit search, edit effort)
    proof exploring_keeps_search(@network, known, search.routes, waiting, node)
  }
}

fn Search.restart(edit self) {
  claim @routes.size == (old @routes).size and every node: Int { route_at(@routes, node) is none }

  for at, node in @reached {
    invariant every other: Int {
      route_at(@routes, other) is none or @reached[at..].has(other)
    }

    @routes[node] = none
  }

  @reached.clear()
  @queue.clear()
}

// Makes room for the routes to this many nodes.
fn Search.cover(edit self, node_count: Size) {
  claim @routes.size == max((old @routes).size, node_count)
  claim every node: Int { route_at(@routes, node) == route_at(old @routes, node) }
  claim count_settled(@routes) == count_settled(old @routes)

  @routes.grow_to(node_count, none)
}

fn Search.route_to(self, node: Int) -> Route {
  proved require route_at(@routes, node) is not none

  @routes[node] else never
}

fn Search.has_route_within(self, node: Int, cost: Int) -> Bool {
  proved require 0 <= node < @routes.size

  @routes[node] is some(route) and route.cost <= cost
}

// Offers the steps out of a settled node. With an index, one piece stands for each way.
fn Network.explore_node(self, from: Int, edit search: Search, edit effort: Effort) {
  spec known = old search.routes

  proved require @is_cheapest(), @is_node(from), @are_ready(known, from)
  claim @are_extended(known, search.routes, from)
  claim every piece: Int {
    if @is_at(piece, from) { @is_offered(search.routes, piece, from) }
  }

  index = @indexes.get(from) else {
    @explore(from, @held[from], edit search, edit effort)
    prove every piece: Int {
      if @is_at(piece, from) { @held[from].has(piece) }
    }

    return
  }

  effort.add_index(index)
  cost_of_leaving = search.route_to(from).cost - @prices[from]
  for way, listed in index.by_way {
    invariant @are_extended(known, search.routes, from)
    invariant every done: Way {
      _rest.has(done) or @is_way_offered(search.routes, from, done)
    }

    prove @is_node(way.to) and -1 <= way.added_moves <= 1
    cost = cost_of_leaving + way.added_moves + @prices[way.to]
    if not search.has_route_within(way.to, cost) and @last_in(from, listed) is some(piece) {
      proof listed_piece_can_leave(self, from, way, piece)
      @offer_step(Step { piece, from, to: way.to }, cost, edit search, edit effort)
    }
  }

  prove every piece: Int {
    if @is_at(piece, from) { @is_offered(search.routes, piece, from) }
  } by {
    ways_stand_for_pieces(self, search.routes, from, piece)
  }
}

// Offers every step that these pieces could take out of a settled node, or out of nowhere.
fn Network.explore(self, from: Int, pieces: [Int], edit search: Search, edit effort: Effort) {
  spec known = old search.routes

  proved require @is_cheapest(),
    @are_ready(known, from),
    every piece in pieces { @is_at(piece, from) }
  claim @are_extended(known, search.routes, from)
  claim every piece in pieces { @is_offered(search.routes, piece, from) }
  claim every node: Int {
    if route_at(search.routes, node) is some(route) {
      route_at(known, node) == route or pieces.has(route.step.piece)
    }
  }

  for piece in pieces { @offer_routes(piece, from, edit search, edit effort) }
}

// Extends the route to a piece's place by each step that the piece could take, and keeps those that
// are the best so far.
fn Network.offer_routes(self, piece: Int, from: Int, edit search: Search, edit effort: Effort) {
  spec known = old search.routes

  proved require @is_cheapest(), @is_at(piece, from), @are_ready(known, from)
  claim @are_extended(known, search.routes, from) and @is_offered(search.routes, piece, from)
  claim every node: Int {
    if route_at(search.routes, node) is some(route) {
      route_at(known, node) == route or route.step.piece == piece
    }
  }

  choices = @pieces[piece].choices
  effort.add(choices.size)
  cost_so_far = if from == nowhere { 0 } else { search.route_to(from).cost }
  cost_of_leaving = cost_so_far - @cost(piece, from)
  for at, to in choices {
    invariant @are_extended(known, search.routes, from)

    invariant every done in choices[..at] {
      route_at(search.routes, done) is some(route)
        and route.cost <= @cost_by(known, piece, from, done)
    }

    cost = cost_of_leaving + @cost(piece, to)
    if not search.has_route_within(to, cost) {
      @offer_step(Step { piece, from, to }, cost, edit search, edit effort)
    }
  }
}

// Extends a route by a step that's cheaper than any other to its node so far.
fn Network.offer_step(self, step: Step, cost: Int, edit search: Search, edit effort: Effort) {
  spec known = old search.routes

  proved require @is_cheapest(), @are_ready(known, step.from)
  proved require @is_at(step.piece, step.from), @accepts(step.piece, step.to)
  proved require cost == @cost_by(known, step.piece, step.from, step.to)
  proved require if route_at(known, step.to) is some(last) { cost < last.cost }
  claim @are_extended(known, search.routes, step.from)
  claim route_at(search.routes, step.to) is some(route)
    and route.cost == cost
    and route.step == step
  claim every other: Int {
    other == step.to or route_at(search.routes, other) == route_at(known, other)
  }

  length = if step.from == nowhere { 1 } else { search.route_to(step.from).length + 1 }
  effort.add_queuing()
  search.offer(Route { cost, step, length }, not @has_room(step.to))
  proof offer_extends_routes(self, known, search.routes, step)
}

// Records the first route to a node, or one that's cheaper than the last.
fn Search.offer(edit self, route: Route, is_full: Bool) {
  spec known = old @routes

  proved require 0 <= route.step.to < known.size, not route.is_settled
  proved require if route_at(known, route.step.to) is some(last) { route.cost < last.cost }
  claim @routes.size == known.size and route_at(@routes, route.step.to) == route
  claim every other: Int {
    other == route.step.to or route_at(@routes, other) == route_at(known, other)
  }

  claim count_settled(@routes) == count_settled(known) - Int(is_settled_at(known, route.step.to))

  node = route.step.to
  if @routes[node] is none { @reached.push(node) }
  @routes[node] = route
  @queue.push(Candidate { cost: route.cost, is_full, length: route.length, node }, (a, b) => a < b)
}

// Settles the cheapest route that's waiting, and returns its node.
fn Search.settle_cheapest(edit self) -> Int? {
  spec known = old @routes

  claim terminates
  claim is_next_settled(known, @routes, result)

  while @queue.pop((a, b) => a < b) is some(candidate) {
    invariant identical(@routes, known) and is_heap(@queue.items(), (a, b) => a < b)

    decreases @queue.size

    edit route = @routes[candidate.node] else never
    if route.is_settled { continue }
    route.is_settled = true
    return candidate.node
  }

  none
}

// Returns the steps of the route to a settled node, starting with the waiting piece's.
fn Network.chain_to(self, free: Int, search: Search) -> List<Step> {
  spec routes = search.routes

  proved require @are_linked(routes), @favors(routes), is_settled_at(routes, free)
  claim terminates
  claim @is_chain(result) and not result.is_empty() and end_of(result) == free
  claim route_at(routes, result[0].to)?.step == result[0]

  var steps = List<Step>(), node = free
  while node != nowhere {
    invariant node == nowhere or is_settled_at(routes, node)
    invariant node == (steps.last()?.from else free)
    invariant every at, step in steps {
      @is_at(step.piece, step.from)
        and @is_favored(step.piece, step.to)
        and route_at(routes, step.to)?.step == step
        and step.to == (if at == 0 { free } else { steps[at - 1].from })
        and at + 1 + length_to(routes, step.from) == length_to(routes, free)
    }

    decreases length_to(routes, node)

    step = search.route_to(node).step
    steps.push(step)
    node = step.from
  }

  steps.reversed()
}
