part of slotting

// What's known of the search for a network's cheapest chain, which is Dijkstra's.

spec fn route_at(routes: Routes, node: Int) -> Route? {
  if 0 <= node < routes.size { routes[node] } else { none }
}

spec fn count_settled(routes: Routes) -> Int {
  routes.count(entry => entry is some(route) and route.is_settled)
}

// What it costs to reach a node. Every chain starts from nowhere, which has no route.
spec fn cost_to(routes: Routes, node: Int) -> Int { route_at(routes, node)?.cost else 0 }

spec fn length_to(routes: Routes, node: Int) -> Int { route_at(routes, node)?.length else 0 }

spec fn is_settled_at(routes: Routes, node: Int) -> Bool {
  route_at(routes, node) is some(route) and route.is_settled
}

// Whether the routes differ only in that this node's is settled, and it was the cheapest of those
// that weren't. With no node, they were all settled already.
spec fn is_next_settled(known: Routes, routes: Routes, settled: Int?) -> Bool {
  routes.size == known.size
    and (every other: Int {
      settled == other or route_at(routes, other) == route_at(known, other)
    })
    and count_settled(routes) == count_settled(known) + Int(settled is not none)
    and match settled {
      none => every other: Int { route_at(known, other)?.is_settled else true }
      some(node) => route_at(known, node) is some(route)
        and not route.is_settled
        and route_at(routes, node) == Route { ..route, is_settled: true }
        and every other: Int {
          if route_at(known, other) is some(rival) { rival.is_settled or route.cost <= rival.cost }
        }
    }
}

// Whether each route's step leads to its node, and extends a settled route or is a waiting piece's.
spec fn Network.are_linked(self, routes: Routes) -> Bool {
  every node: Int {
    if route_at(routes, node) is some(route) { @is_linked(routes, node, route) }
  }
}

spec fn Network.is_linked(self, routes: Routes, node: Int, route: Route) -> Bool {
  route.step.to == node
    and @is_at(route.step.piece, route.step.from)
    and @accepts(route.step.piece, node)
    and (route.step.from == nowhere or is_settled_at(routes, route.step.from))
    and route.length == length_to(routes, route.step.from) + 1
    and route.length > 0
}

// What it costs to reach a node by way of this step.
spec fn Network.cost_by(self, routes: Routes, piece: Int, from: Int, to: Int) -> Int {
  cost_to(routes, from) - @cost_for(piece, from) + @cost_for(piece, to)
}

// Whether each route costs what its steps do. Apart from its node's price, that's at most 1 for
// each step, so no cost or price can overflow.
spec fn Network.are_costed(self, routes: Routes) -> Bool {
  every node: Int {
    if route_at(routes, node) is some(route) {
      route.cost == @cost_by(routes, route.step.piece, route.step.from, node)
        and -route.length <= route.cost - @price(node) <= route.length
        and route.length <= count_settled(routes) + Int(not route.is_settled)
    }
  }
}

// Whether the settled routes cost no more than this, and the others no less.
spec fn are_split_at(routes: Routes, cost: Int) -> Bool {
  every node: Int {
    if route_at(routes, node) is some(route) {
      if route.is_settled { route.cost <= cost } else { cost <= route.cost }
    }
  }
}

// Whether every chain starts with one of these pieces.
spec fn start_with(routes: Routes, waiting: [Int]) -> Bool {
  every node: Int {
    if route_at(routes, node) is some(route) {
      route.step.from != nowhere or waiting.has(route.step.piece)
    }
  }
}

// Whether the search has a route that's as cheap as each step that this piece could take.
spec fn Network.is_offered(self, routes: Routes, piece: Int, from: Int) -> Bool {
  every to: Int {
    if @accepts(piece, to) {
      route_at(routes, to) is some(route) and route.cost <= @cost_by(routes, piece, from, to)
    }
  }
}

// Whether a node is full, and the steps out of it have all been offered.
spec fn Network.is_explored(self, routes: Routes, node: Int) -> Bool {
  @is_full(node) and @has_read(node) and every piece: Int {
    if @is_at(piece, node) { @is_offered(routes, piece, node) }
  }
}

// Whether the settled routes are as they were, and no other has become dearer.
spec fn are_improved(known: Routes, routes: Routes) -> Bool {
  count_settled(routes) == count_settled(known)
    and (every node: Int {
      if route_at(known, node) is some(last) {
        route_at(routes, node) is some(route)
          and route.cost <= last.cost
          and (route == last or not last.is_settled)
      }
    })
    and every node: Int {
      is_settled_at(known, node) or not is_settled_at(routes, node)
    }
}

// Whether the search is ready to offer the steps out of this node.
spec fn Network.are_ready(self, routes: Routes, from: Int) -> Bool {
  routes.size == @held.size
    and @are_linked(routes)
    and @are_costed(routes)
    and (from == nowhere or is_settled_at(routes, from))
    and are_split_at(routes, cost_to(routes, from))
}

// Whether the search has only gained steps out of this node.
spec fn Network.are_extended(self, known: Routes, routes: Routes, from: Int) -> Bool {
  @are_ready(routes, from)
    and are_improved(known, routes)
    and cost_to(routes, from) == cost_to(known, from)
    and length_to(routes, from) == length_to(known, from)
    and every node: Int {
      if route_at(routes, node) is some(route) {
        route_at(known, node) == route or route.step.from == from
      }
    }
}

// Whether a search for these pieces' chains has tried every step from the nodes that it has
// settled, apart from the last one.
spec fn Network.has_searched(self, routes: Routes, waiting: [Int], last: Int?) -> Bool {
  routes.size == @held.size
    and @are_linked(routes)
    and @are_costed(routes)
    and start_with(routes, waiting)
    and (every piece in waiting {
      @is_at(piece, nowhere) and @is_offered(routes, piece, nowhere)
    })
    and every node: Int {
      if is_settled_at(routes, node) and last != node { @is_explored(routes, node) }
    }
}

// Whether such a search has ended at a node that has room.
spec fn Network.has_found(self, routes: Routes, waiting: [Int], free: Int) -> Bool {
  @has_searched(routes, waiting, free)
    and is_settled_at(routes, free)
    and not @is_full(free)
    and are_split_at(routes, cost_to(routes, free))
}

// An offer isn't undone by later ones.
proof fn offers_stay_made(network: Network, known: Routes, routes: Routes) {
  require are_improved(known, routes)
  claim every piece: Int {
    every from: Int {
      if (from == nowhere or is_settled_at(known, from))
          and network.is_offered(known, piece, from) {
        network.is_offered(routes, piece, from)
      }
    }
  }
}

// A step that's cheaper than the route to its node can replace that route. No step costs less than
// nothing, so the route isn't a settled one.
proof fn offer_extends_routes(network: Network, known: Routes, routes: Routes, step: Step) {
  spec cost = network.cost_by(known, step.piece, step.from, step.to)

  require network.is_cheapest(), network.are_ready(known, step.from), routes.size == known.size
  require network.is_at(step.piece, step.from), network.accepts(step.piece, step.to)
  require if route_at(known, step.to) is some(last) { cost < last.cost }
  require route_at(routes, step.to) is some(route)
    and route.cost == cost
    and route.step == step
    and route.length == length_to(known, step.from) + 1
    and not route.is_settled
  require every other: Int {
    other == step.to or route_at(routes, other) == route_at(known, other)
  }

  require is_settled_at(known, step.to) or count_settled(routes) == count_settled(known)

  claim network.are_extended(known, routes, step.from)

  prove not is_settled_at(known, step.to) and step.to != step.from
  prove every node: Int {
    if node == nowhere or is_settled_at(known, node) {
      route_at(routes, node) == route_at(known, node)
    }
  }

  prove network.are_linked(routes)
}

// Settling the cheapest route leaves its node as the only one to explore.
proof fn settling_keeps_search(
  network: Network,
  known: Routes,
  routes: Routes,
  waiting: [Int],
  settled: Int?,
  cost_so_far: Int,
) {
  require network.has_searched(known, waiting, none),
    are_split_at(known, cost_so_far),
    is_next_settled(known, routes, settled)
  claim network.has_searched(routes, waiting, settled)
  claim if settled is some(node) { network.are_ready(routes, node) and network.is_node(node) }

  prove network.are_linked(routes)
  prove every piece: Int {
    every from: Int {
      if network.is_offered(known, piece, from) { network.is_offered(routes, piece, from) }
    }
  }
}

// Reading the node that has just been settled spoils no route, since its new pieces are all in it.
proof fn reading_keeps_search(
  earlier: Network,
  later: Network,
  known: Routes,
  routes: Routes,
  waiting: [Int],
  read_node: Int,
) {
  require earlier.has_searched(known, waiting, read_node), earlier.are_ready(known, read_node)
  require later.extends(earlier), later.has_gained_only_in(read_node, earlier)
  require routes.size == later.held.size, count_settled(routes) == count_settled(known)
  require every node: Int { route_at(routes, node) == route_at(known, node) }
  claim later.has_searched(routes, waiting, read_node) and later.are_ready(routes, read_node)

  extending_keeps_choices(earlier, later)
  prove later.are_linked(routes)
  prove later.are_costed(routes)
  prove every piece in 0..earlier.pieces.size {
    every from: Int {
      if earlier.is_offered(known, piece, from) { later.is_offered(routes, piece, from) }
    }
  }
}

proof fn exploring_keeps_search(
  network: Network,
  known: Routes,
  routes: Routes,
  waiting: [Int],
  from: Int,
) {
  require network.has_searched(known, waiting, from),
    from != nowhere,
    network.are_extended(known, routes, from),
    network.is_explored(routes, from)
  claim network.has_searched(routes, waiting, none)

  offers_stay_made(network, known, routes)
}

// How much a node's price goes up, after a search that ended at this cost.
spec fn rise(routes: Routes, node: Int, final_cost: Int) -> Int {
  if route_at(routes, node) is some(route) { max(final_cost - route.cost, 0) } else { 0 }
}

// Whether each settled route's step takes its piece to where it costs least.
spec fn Network.favors(self, routes: Routes) -> Bool {
  every node: Int {
    if route_at(routes, node) is some(route) and route.is_settled {
      @is_best(route.step.piece, node)
    }
  }
}

// After the prices rise, no piece would rather be anywhere else, and the steps that the search
// settled on cost nothing extra. A node's price only rises if the search explored it, and then no
// step out of it becomes a saving.
proof fn prices_favor_routes(
  before: Network,
  after: Network,
  routes: Routes,
  waiting: [Int],
  free: Int,
) {
  spec final_cost = cost_to(routes, free)

  require before.is_sound(), before.has_found(routes, waiting, free)
  require after.follows_from(before),
    identical(after.places, before.places),
    identical(after.held, before.held)
  require every node: Int {
    after.price(node) == before.price(node) + rise(routes, node, final_cost)
  }

  claim after.is_sound() and after.are_linked(routes) and after.favors(routes)

  prove every node: Int {
    rise(routes, node, final_cost) == 0 or before.is_explored(routes, node)
  }

  prove every piece, place in before.places { place == nowhere or after.is_best(piece, place) } by {
    prove place == nowhere or before.is_best(piece, place)
    prove rise(routes, place, final_cost) == 0 or before.is_offered(routes, piece, place)
  }
}
