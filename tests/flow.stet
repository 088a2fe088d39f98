// Works out the fewest moves as a least-cost flow, with Stet's graph library. It shares no code
// with the rack, and can check racks that are far too large for trying every arrangement.
import graph { Network }

// An item, with the slot that it's in and those that it may end up in. A slot is an index.
pub data Traveler { home: Int, choices: List<Int> }

// Returns the fewest travelers that have to leave home for all of them to fit, or none if they
// can't. One unit flows from the source to each traveler, and through one of its choices to the
// sink.
pub fn fewest_to_leave_home(capacities: [Int], travelers: [Traveler]) -> Int? {
  source = capacities.size + travelers.size
  sink = source + 1
  var edges = List<Edge>()
  for slot, capacity in capacities {
    edges.push(Edge { from: slot, to: sink, capacity: u32(capacity) })
  }

  for at, traveler in travelers {
    node = capacities.size + at
    edges.push(Edge { from: source, to: node })
    for slot in traveler.choices {
      edges.push(Edge { from: node, to: slot, cost: if slot == traveler.home { 0 } else { 1 } })
    }
  }

  network = Network.from_edges(sink + 1, edges.map(edge => (edge.from, edge.to)))
    else panic("a traveler chooses a slot that has no capacity listed")
  costs = edges.map(edge => edge.cost)
  flow =
    network.min_cost_flow(source, sink, edges.map(edge => edge.capacity), costs, travelers.size)
  if flow.total == travelers.size { Int(flow.cost(costs)) } else { none }
}

type Edge { from: Int, to: Int, capacity: u32 = 1, cost: u32 = 0 }
