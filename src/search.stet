part of slotting

// The routes that a draft's search has found, and the queue that says which to extend next.

// The cheapest known chain to a node, and that chain's step into it. It's settled once it has been
// the cheapest of those that were waiting.
type Route {
  cost: Int,
  step: Step,
  // The number of steps in the chain.
  length: Int,
  is_settled: Bool = false,
}

// A route that's waiting to be extended. The cheapest comes first, then one that ends the search,
// then the shortest, and then the one whose node was met first.
type Candidate { cost: Int, is_full: Bool, length: Int, node: Int }
Candidate is Ordered

// One of these serves for all of a draft's searches, so that a short one needn't clear every route.
type Search {
  routes: List<Route?> = [],
  // The nodes that have routes.
  reached: List<Int> = [],
  queue: Heap<Candidate> = Heap(),
  // Roughly how many steps the searches have looked at.
  effort: Int = 0,
}

// Queuing a route takes about as long as looking at this many steps.
const queuing_effort = 4

fn Search.restart(edit self) {
  for node in @reached { @routes[node] = none }
  @reached.clear()
  @queue.clear()
}

fn Search.route_to(self, node: Int) -> Route { @routes[node] else never }

fn Search.add_effort(edit self, more: Size) { @effort = @effort.saturating_add(more) }

// Extends the route to a piece's place by each step that the piece could take, and keeps those that
// are the best so far.
fn Network.offer_routes(self, piece: Int, from: Int, edit search: Search) {
  choices = @pieces[piece].choices
  search.add_effort(choices.size)
  cost_so_far = if from == nowhere { 0 } else { search.route_to(from).cost }
  length = if from == nowhere { 1 } else { search.route_to(from).length + 1 }
  cost_of_leaving = cost_so_far - @cost(piece, from)
  for to in choices {
    cost = cost_of_leaving + @cost(piece, to)
    if search.routes[to] is some(last) and last.cost <= cost { continue }
    search.offer(Route { cost, step: Step { piece, from, to }, length }, not @has_room(to))
  }
}

// Records the first route to a node, or one that's cheaper than the last.
fn Search.offer(edit self, route: Route, is_full: Bool) {
  node = route.step.to
  if @routes[node] is none { @reached.push(node) }
  @routes[node] = route
  @queue.push(Candidate { cost: route.cost, is_full, length: route.length, node }, (a, b) => a < b)
  @add_effort(queuing_effort)
}

// Settles the cheapest route that's waiting, and returns its node.
fn Search.settle_cheapest(edit self) -> Int? {
  while @queue.pop((a, b) => a < b) is some(candidate) {
    edit route = @routes[candidate.node] else never
    if route.is_settled { continue }
    route.is_settled = true
    return candidate.node
  }

  none
}

// Returns the steps of the route to a settled node, starting with the waiting piece's.
fn Search.chain_to(self, free: Int) -> List<Step> {
  var steps = List<Step>(), node = free
  while node != nowhere {
    step = @route_to(node).step
    steps.push(step)
    node = step.from
  }

  steps.reversed()
}
