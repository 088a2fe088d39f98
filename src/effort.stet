part of slotting

// Measures the work that searches and rounds do, to decide when to have a round. The weights affect
// the speed, and which of several equally short plans is found.

// Work, in units of the time that it takes to look at one step or one node.
type Effort { units: Int = 0 }

// The units that it takes to queue a route.
const queuing_effort = 4

// The units that it takes to find a node's index, and a piece in it.
const index_effort = 12

// Single searches get at least this many units for each waiting piece before there's a round.
const effort_per_piece = 8

fn Effort.add(edit self, units: Size) { @units = @units.saturating_add(units) }

fn Effort.add_queuing(edit self) { @add(queuing_effort) }

fn Effort.add_index(edit self, index: Index) { @add(index_effort + index.by_way.size) }

// A round can house thousands of pieces, or read the whole network to house one. So single searches
// get as much effort as the last round took, and neither way can waste much more time than the
// other takes.
fn is_round_due(since_round: Effort, last_round: Effort, piece_count: Size) -> Bool {
  since_round.units > max(last_round.units, effort_per_piece * piece_count)
}
