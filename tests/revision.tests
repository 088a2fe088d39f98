// Examples of revisions. tests/model.tests tries random ones.
import slotting { Arrival, Capacity, Mistake, Plan, Revision, Shortage }
import ./letters { Bays, move, rack_with, set }

fn arrival(item: Str, accepted: Str) -> Arrival<Text, Char> {
  Arrival { item, accepted: accepted.char_list() }
}

// Makes a revision, and expects its preview to have given the same answer.
fn revise(edit rack: Bays, revision: Revision<Text, Char>) -> Plan<Text, Char> {
  previewed = rack.preview(revision)
  expect rack.revise(revision) == previewed
  previewed
}

// Returns the shortage that refuses a revision, with its items sorted.
fn shortage_of(rack: Bays, revision: Revision<Text, Char>) -> Shortage<Text, Char> {
  var revised = rack
  _ = revised.revise(revision) catch Shortage(shortage) {
    expect rack.preview(revision) fails Shortage(previewed) and previewed == shortage
    expect revised == rack
    return Shortage { ..shortage, items: shortage.items.sorted() }
  }

  panic("the revision wasn't refused")
}

fn expect_mistake(rack: Bays, revision: Revision<Text, Char>, message: Str) {
  var revised = rack
  expect rack.preview(revision) fails Mistake(mistake) and "{mistake}" == message
  expect revised.revise(revision) fails Mistake(mistake) and "{mistake}" == message
  expect revised == rack
}

test "an item moves once, though two slots close" {
  var rack = rack_with("abc", [("x", "abc")])
  expect revise(edit rack, Revision { capacities: [set('a', 0), set('b', 0)] }).moves
    == [move("x", 'a', 'c')]
  expect rack.slot_of("x") == 'c' and rack.capacity_of('a') == 0 and rack.capacity_of('b') == 0
}

test "an empty revision changes nothing" {
  before = rack_with("abc", [("x", "abc")])
  var rack = copy before
  expect revise(edit rack, Revision {}) == Plan { moves: [], slots: [] } and rack == before
}

fn shrinking_rack() -> Bays {
  rack_with("abcd", [("x", "a"), ("y", "ab"), ("z", "ac"), ("w", "bd")], [set('a', 3)])
}

test "a slot that shrinks gives up the item that's cheapest to rehouse" {
  var rack = shrinking_rack()
  expect revise(edit rack, Revision { capacities: [set('a', 2)] }).moves == [move("z", 'a', 'c')]
}

test "a slot that shrinks further pushes an item along a chain" {
  var rack = shrinking_rack()
  moves = revise(edit rack, Revision { capacities: [set('a', 1)] }).moves
  expect moves.size == 3 and moves.has(move("z", 'a', 'c'))
  expect moves.filter(each => each.item != "z") == [move("w", 'b', 'd'), move("y", 'a', 'b')]
}

test "a refusal doesn't name the items that could leave" {
  expect shortage_of(shrinking_rack(), Revision { capacities: [set('a', 0)] })
    == Shortage { items: ["x"], slots: ['a'], places: 0 }
}

test "a slot that grows or reopens makes room for another's surplus" {
  var rack = rack_with("abc", [("x", "ab"), ("y", "ac"), ("z", "b")], [set('a', 2), set('c', 0)])
  plan = revise(edit rack, Revision { capacities: [set('a', 0), set('b', 2), set('c', 1)] })
  expect plan.moves.sorted_by(each => each.to) == [move("x", 'a', 'b'), move("y", 'a', 'c')]
}

test "new slots are declared in the order listed, and the others keep theirs" {
  var rack = rack_with("ab", [("x", "a")], [set('b', 0)])
  _ = revise(edit rack, Revision {
    capacities: [set('z', 0), set('b', 1), set('c', 2), set('a', 1)],
  })

  expect rack.slots() == ['a', 'b', 'z', 'c']
  expect rack.slots().map(slot => rack.capacity_of(slot)) == [1, 1, 0, 2]
}

test "too many pinned items are named, whatever other shortage there is" {
  var rack = rack_with("ab", [("w", "a"), ("x", "b"), ("y", "b"), ("z", "b")], [set('b', 3)])
  rack.pin("x")
  rack.pin("z")
  expect shortage_of(rack, Revision { capacities: [set('a', 0), set('b', 1)] })
    == Shortage { items: ["x", "z"], slots: ['b'], places: 1 }
}

test "a departure makes room for a surplus, even if it's pinned" {
  var rack = rack_with("ab", [("x", "ab"), ("y", "b")])
  rack.pin("y")
  expect revise(edit rack, Revision { departures: ["y"], capacities: [set('a', 0)] }).moves
    == [move("x", 'a', 'b')]
  expect rack.items() == ["x"] and not rack.is_pinned("y")
}

test "a refusal doesn't name a departure, or count its pin" {
  var rack = rack_with("a", [("w", "a"), ("x", "a"), ("y", "a"), ("z", "a")], [set('a', 4)])
  rack.pin("w")
  expect shortage_of(rack, Revision { departures: ["w", "x"], capacities: [set('a', 1)] })
    == Shortage { items: ["y", "z"], slots: ['a'], places: 1 }

  rack.pin("y")
  expect shortage_of(rack, Revision { departures: ["w"], capacities: [set('a', 0)] })
    == Shortage { items: ["y"], slots: ['a'], places: 0 }
}

test "a departure has to be in the rack, and listed once" {
  rack = rack_with("a", [("x", "a")])
  expect_mistake(rack, Revision { departures: ["ghost"] }, "item ghost isn't in the rack")
  expect_mistake(rack, Revision { departures: ["x", "ghost"] }, "item ghost isn't in the rack")
  expect_mistake(rack, Revision { departures: ["x", "x"] }, "item x is listed twice as a departure")
}

test "a slot can't be given two capacities" {
  rack = rack_with("a", [("x", "a")])
  message = "slot a is given a capacity twice"
  expect_mistake(rack, Revision { capacities: [set('a', 2), set('a', 3)] }, message)
  expect_mistake(rack, Revision { capacities: [set('a', 0), set('a', 0)] }, message)
}

test "arrivals take the first of their slots with room, unless a later one needs it" {
  empty = rack_with("abc")
  var rack = copy empty
  expect revise(edit rack, Revision { arrivals: [arrival("x", "ab"), arrival("y", "ab")] })
    == Plan { moves: [], slots: ['a', 'b'] }

  rack = empty
  expect revise(edit rack, Revision { arrivals: [arrival("x", "abc"), arrival("y", "a")] })
    == Plan { moves: [], slots: ['b', 'a'] }
  expect rack.slot_of("x") == 'b' and rack.slot_of("y") == 'a' and not rack.is_pinned("x")
}

// The search finds c before b, by way of an item that would have to move.
test "an arrival that's pushed out goes to the first of its other slots with room" {
  var rack = rack_with("abc", [("w", "ac")], [set('a', 2)])
  expect revise(edit rack, Revision { arrivals: [arrival("x", "abc"), arrival("y", "a")] })
    == Plan { moves: [], slots: ['b', 'a'] }
}

test "nothing moves into a shrinking slot until it's below its new capacity" {
  var rack = rack_with("abcd", [("x", "ac"), ("y", "ad"), ("z", "ba")], [set('a', 2)])
  plan = revise(edit rack, Revision { capacities: [set('a', 1)], arrivals: [arrival("n", "b")] })
  expect plan.moves.size == 3 and plan.moves[2] == move("z", 'b', 'a') and plan.slots == ['b']
  expect plan.moves.has(move("x", 'a', 'c')) and plan.moves.has(move("y", 'a', 'd'))
}

test "a slot can grow and shrink around its pinned items" {
  var rack = rack_with("ab", [("x", "ab")])
  rack.pin("x")
  expect revise(edit rack, Revision { capacities: [set('a', 2)], arrivals: [arrival("y", "a")] })
    == Plan { moves: [], slots: ['a'] }
  expect rack.is_pinned("x")

  rack.pin("y")
  expect shortage_of(rack, Revision { capacities: [set('a', 1)] })
    == Shortage { items: ["x", "y"], slots: ['a'], places: 1 }
  expect revise(edit rack, Revision { departures: ["y"], capacities: [set('a', 1)] }).moves == []
  expect rack.items() == ["x"] and rack.capacity_of('a') == 1
}

test "a delivery that doesn't fit leaves no part of its revision behind" {
  var rack = rack_with("a", [("x", "a"), ("old", "a")], [set('a', 2)])
  var revision = Revision {
    departures: ["old"],
    capacities: [set('n', 1)],
    arrivals: [arrival("p", "n"), arrival("q", "a"), arrival("r", "a")],
  }

  expect shortage_of(rack, revision) == Shortage { items: ["q", "r", "x"], slots: ['a'], places: 2 }

  _ = revision.arrivals.pop()
  expect revise(edit rack, revision) == Plan { moves: [], slots: ['n', 'a'] }
  expect rack.slots() == ['a', 'n'] and rack.items().sorted() == ["p", "q", "x"]
}

test "a refusal counts a slot that its revision would declare" {
  rack = rack_with("a", [("x", "a")])
  arrivals: List<Arrival<Text, Char>> = [arrival("p", "na"), arrival("q", "nn")]
  expect shortage_of(rack, Revision { capacities: [set('n', 1)], arrivals })
    == Shortage { items: ["p", "q", "x"], slots: ['n', 'a'], places: 2 }
}

test "capacities can be as large as a size" {
  var rack = rack_with("a", [("x", "a")])
  capacities: List<Capacity<Char>> = [set('a', Size.largest()), set('b', Size.largest())]
  expect revise(edit rack, Revision { capacities, arrivals: [arrival("y", "ba")] }).slots == ['b']
  expect revise(edit rack, Revision { capacities: [set('b', 0)] }).moves == [move("y", 'b', 'a')]
}

test "an arrival that accepts nothing has no place" {
  expect shortage_of(rack_with("a"), Revision { arrivals: [arrival("x", "")] })
    == Shortage { items: ["x"], slots: [], places: 0 }
}

test "the first arrival that lists no open slot is named alone" {
  var rack = rack_with("ac", [("x", "a")], [set('c', 0)])
  expect shortage_of(rack, Revision { arrivals: [arrival("y", "a"), arrival("z", "")] })
    == Shortage { items: ["z"], slots: [], places: 0 }
  expect shortage_of(rack, Revision {
    arrivals: [arrival("y", "ac"), arrival("z", "cc"), arrival("w", "")],
  }) == Shortage { items: ["z"], slots: ['c'], places: 0 }

  expect shortage_of(rack, Revision { capacities: [set('a', 0)], arrivals: [arrival("z", "a")] })
    == Shortage { items: ["z"], slots: ['a'], places: 0 }
  expect revise(edit rack, Revision { capacities: [set('c', 1)], arrivals: [arrival("z", "c")] })
    == Plan { moves: [], slots: ['c'] }
}

test "a mistake, and then too many pinned items, come before such an arrival" {
  var rack = rack_with("a", [("x", "a")])
  rack.pin("x")
  expect shortage_of(rack, Revision { capacities: [set('a', 0)], arrivals: [arrival("z", "")] })
    == Shortage { items: ["x"], slots: ['a'], places: 0 }
  expect_mistake(
    rack,
    Revision { arrivals: [arrival("z", ""), arrival("y", "n")] },
    "slot n hasn't been declared",
  )
}

test "an arrival has to be new, listed once, and accept only declared slots" {
  rack = rack_with("a", [("x", "a")])
  expect_mistake(
    rack,
    Revision { departures: ["x"], arrivals: [arrival("x", "a")] },
    "item x is already in the rack",
  )
  expect_mistake(
    rack,
    Revision { arrivals: [arrival("y", "a"), arrival("y", "a")] },
    "item y is listed twice as an arrival",
  )
  expect_mistake(
    rack,
    Revision { capacities: [set('a', 2)], arrivals: [arrival("y", "az")] },
    "slot z hasn't been declared",
  )
}

test "a mistake comes before a shortage of places for pinned items" {
  var rack = rack_with("a", [("x", "a")])
  rack.pin("x")
  revision = Revision { capacities: [set('a', 0)], arrivals: [arrival("y", "z")] }
  expect_mistake(rack, revision, "slot z hasn't been declared")
}

test "the first mistake is named, going through departures, capacities and then arrivals" {
  rack = rack_with("a", [("x", "a")])
  var revision = Revision {
    departures: ["ghost"],
    capacities: [set('a', 2), set('a', 3)],
    arrivals: [arrival("y", "n")],
  }

  expect_mistake(rack, revision, "item ghost isn't in the rack")
  revision.departures = []
  expect_mistake(rack, revision, "slot a is given a capacity twice")
  revision.capacities = [set('a', 2)]
  revision.arrivals = [arrival("y", "n"), arrival("x", "a")]
  expect_mistake(rack, revision, "slot n hasn't been declared")
  revision.arrivals = [arrival("x", "n")]
  expect_mistake(rack, revision, "item x is already in the rack")
}

test "of two separate shortages, a refusal names one, and the other once that's gone" {
  var rack = rack_with("ab", [("x", "a"), ("y", "b")])
  capacities: List<Capacity<Char>> = [set('a', 0), set('b', 0)]
  expect shortage_of(rack, Revision { capacities })
    == Shortage { items: ["x"], slots: ['a'], places: 0 }
  expect shortage_of(rack, Revision { departures: ["x"], capacities })
    == Shortage { items: ["y"], slots: ['b'], places: 0 }
  expect revise(edit rack, Revision { departures: ["x", "y"], capacities }).moves == []
}
