part of slotting

// Why a shortage is true, and why it settles the matter.

// A slot keeps its pinned items, so they can only be too many if it has a surplus.
proof fn pinned_items_are_kept<Item: Key + Copy + Owned, Slot: Key + Copy + Owned>(
  goal: Goal<Item, Slot>,
  slot: Slot,
) {
  claim goal.rack.new_open_places(goal.revision, slot) >= goal.capacity(slot) - goal.kept(slot)

  kept_counts_occupants(goal, slot)
}

// A slot's quota leaves out its pinned items' places, and once it has been read, no others.
proof fn quota_is_open_places<Item: Key + Copy + Owned, Slot: Key + Copy + Owned>(
  draft: Draft<Item, Slot>,
  slot: Slot,
) {
  spec open_places = draft.goal.rack.new_open_places(draft.goal.revision, slot)

  require draft.is_sound()

  claim draft.quota(slot) <= open_places
  claim if draft.network.has_read(draft.node_of(slot)) { draft.quota(slot) == open_places }

  goal = draft.goal
  occupants = goal.rack.occupants(slot)
  kept_counts_occupants(goal, slot)
  prove every item in occupants {
    goal.rack.entries.has(item) and not goal.revision.brings(item)
  }

  count_either(
    occupants,
    item => goal.is_movable(item),
    item => goal.rack.stays_pinned(goal.revision, item),
    item => not goal.departures.has(item),
  )
  prove every item in draft.items { goal.is_movable(item) } by {
    if draft.items.find(item) is some(piece) {
      prove draft.stands_for(draft.network.pieces[piece], item)
    }
  }

  if draft.network.has_read(draft.node_of(slot)) {
    counts_agree(
      draft.items,
      item => goal.rack.slot_of(item) == slot,
      occupants,
      item => goal.is_movable(item),
    )
  } else {
    count_range(draft.items, item => goal.rack.slot_of(item) == slot)
  }
}

// The pieces in some nodes can be counted node by node.
proof fn loads_add_up(network: Network, pieces: [Int], nodes: [Int]) {
  require pieces.all_distinct(piece => piece),
    nodes.all_distinct(node => node),
    every node in nodes { network.is_node(node) }
  require every piece, place in network.places { pieces.has(piece) or not nodes.has(place) }
  decreases nodes.size
  claim pieces.count(piece => is_among(network.places.get(piece), nodes))
    == nodes.sum(node => network.load(node))

  if nodes.last() is some(node) {
    rest = nodes[..nodes.size - 1]
    loads_add_up(network, pieces, rest)
    counts_agree(pieces, piece => network.is_at(piece, node), network.held[node], _ => true)
    count_either(
      pieces,
      piece => network.is_at(piece, node),
      piece => is_among(network.places.get(piece), rest),
      piece => is_among(network.places.get(piece), nodes),
    )
  }
}

// No arrangement puts more unpinned items in a slot than it has open places.
proof fn open_places_suffice<Item: Key + Copy + Owned, Slot: Key + Copy + Owned>(
  rack: Rack<Item, Slot>,
  revision: Revision<Item, Slot>,
  arrangement: Map<Item, Slot>,
  items: [Item],
  slot: Slot,
) {
  require rack.finds_no_mistake_in(revision), rack.could_become(revision, arrangement)
  require items.all_distinct(item => item), every item in items { rack.can_place(revision, item) }
  claim items.count(item => arrangement.get(item) == slot) <= rack.new_open_places(revision, slot)

  placed = items.filter(item => arrangement.get(item) == slot)
  pinned = rack.occupants(slot).filter(item => rack.stays_pinned(revision, item))
  prove placed.all_distinct(item => item)
  prove pinned.all_distinct(item => item)
  prove every item in placed {
    not rack.is_pinned(item) and rack.will_have(revision, item) and arrangement.get(item) == slot
  }

  prove every item in pinned {
    rack.is_pinned(item) and rack.will_have(revision, item) and arrangement.get(item) == slot
  }

  count_at_least(
    arrangement.keys(),
    placed + pinned,
    item => rack.will_have(revision, item) and arrangement.get(item) == slot,
  )
}
