part of slotting

// What's known of a round's layers.

// Whether every exit is a favored step, and each layer's are among them.
spec fn Network.favors_exits(self, layers: Layers) -> Bool {
  layers.by_node.size == @held.size + 1
    and (every exit in layers.exits { @is_favored(exit.piece, exit.to) })
    and layers.are_in_range()
}

spec fn Layers.are_in_range(self) -> Bool {
  every entry in @by_node {
    if entry is some(layer) { layer.start <= layer.end <= @exits.size }
  }
}

spec fn Layers.depth_of(self, node: Int) -> Int? {
  if @by_node.get(node + 1) is some(some(layer)) { layer.depth } else { none }
}

// Whether there's an exit before a node's untried ones.
spec fn Layers.has_tried(self, node: Int) -> Bool {
  @by_node.get(node + 1) is some(some(layer)) and layer.start > 0
}

spec fn Layers.count_untried(self) -> Int {
  @by_node.sum(entry => if entry is some(layer) { max(layer.end - layer.start, 0) } else { 0 })
}

// Whether `reached` has an entry for each layer, and no layer is deeper than there are layers.
spec fn Layers.is_listed(self) -> Bool {
  @reached.size == @by_node.count(entry => entry is not none)
    and every node in @reached { @depth_of(node) is some(depth) and depth < @reached.size }
}

spec fn Layers.extends(self, earlier: Layers) -> Bool {
  earlier.reached.size <= @reached.size and earlier.exits.size <= @exits.size and every node: Int {
    earlier.depth_of(node) is none or @depth_of(node) == earlier.depth_of(node)
  }
}
