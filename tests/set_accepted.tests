// Examples of changing an item's list. tests/model.tests tries random changes.
import slotting { Placement, Revision, Shortage }
import ./letters { move, rack_with, set }

test "an item stays in a slot that's on its new list, and later insertions go by that list" {
  var rack = rack_with("ab", [("x", "a")])
  expect rack.set_accepted("x", ['b', 'a']) == Placement { moves: [], slot: 'a' }
  expect rack.slot_of("x") == 'a' and rack.accepted_of("x") == ['b', 'a']
  expect rack.insert("y", ['a']) == Placement { moves: [move("x", 'a', 'b')], slot: 'a' }
}

test "otherwise it takes the first that has room, and later closings go by the new list" {
  var rack = rack_with("abc", [("x", "a")])
  expect rack.set_accepted("x", ['c', 'b']) == Placement { moves: [], slot: 'c' }
  expect rack.slot_of("x") == 'c' and rack.items_in('a') == []
  expect rack.close('c') == [move("x", 'c', 'b')]
}

test "if none has room, others shift along the shortest chain" {
  start = rack_with("abcd", [("x", "a"), ("y", "bc"), ("z", "cd")])
  var rack = copy start
  expect rack.set_accepted("x", ['b'])
    == Placement { moves: [move("z", 'c', 'd'), move("y", 'b', 'c')], slot: 'b' }
  expect rack.slot_of("x") == 'b' and rack.slot_of("y") == 'c' and rack.slot_of("z") == 'd'

  rack = start
  expect rack.set_accepted("x", ['b', 'c']) == Placement { moves: [move("z", 'c', 'd')], slot: 'c' }
  expect rack.slot_of("x") == 'c'
}

test "an item no longer moves to a slot that has left its list" {
  var rack = rack_with("ab", [("x", "ab")])
  expect rack.set_accepted("x", ['a']) == Placement { moves: [], slot: 'a' }
  expect rack.insert("y", ['a']) fails Shortage { items: ["y", "x"], slots: ['a'], places: 1 }
}

test "a refusal goes by the new list, and keeps the old one" {
  var rack = rack_with("ab", [("x", "a"), ("y", "b")])
  before = rack
  expect rack.set_accepted("x", ['b']) fails Shortage { items: ["x", "y"], slots: ['b'], places: 1 }
  expect rack.set_accepted("x", []) fails Shortage { items: ["x"], slots: [], places: 0 }
  expect rack == before and rack.items() == before.items()
  expect rack.slot_of("x") == 'a' and rack.accepted_of("x") == ['a']
}

test "a new list may have a closed slot, and later revisions go by it" {
  var rack = rack_with("ab", [("x", "a")])
  _ = rack.close('b')
  expect rack.set_accepted("x", ['b']) fails Shortage { items: ["x"], slots: ['b'], places: 0 }
  expect rack.set_accepted("x", ['b', 'a', 'b']) == Placement { moves: [], slot: 'a' }
  expect rack.accepted_of("x") == ['b', 'a', 'b']
  plan = rack.revise(Revision { capacities: [set('a', 0), set('b', 1)] })
  expect plan.moves == [move("x", 'a', 'b')]
}

test "an unknown item is a mistake, and then an undeclared slot is" {
  var rack = rack_with("a", [("x", "a")])
  before = rack
  expect rack.set_accepted("ghost", ['a']) fails :unknown_item("ghost")
  expect rack.set_accepted("ghost", ['?']) fails :unknown_item("ghost")
  expect rack.set_accepted("x", ['a', '?']) fails :unknown_slot('?')
  expect rack == before and rack.accepted_of("ghost") is none
}

test "a mistake comes before a shortage" {
  var rack = rack_with("ab", [("x", "a"), ("y", "b")])
  expect rack.set_accepted("x", ['b', '?']) fails :unknown_slot('?')
  rack.pin("x")
  expect rack.set_accepted("x", ['b', '?']) fails :unknown_slot('?')
}

test "two items can swap in a full rack" {
  var rack = rack_with("ab", [("x", "a"), ("y", "ba")])
  expect rack.set_accepted("x", ['b']) == Placement { moves: [move("y", 'b', 'a')], slot: 'b' }
  expect rack.items_in('a') == ["y"] and rack.items_in('b') == ["x"]
}

test "a chain to the place that the item leaves beats a longer one to an empty slot" {
  var rack = rack_with("abcd", [("x", "a"), ("y", "bca"), ("z", "cd")])
  expect rack.set_accepted("x", ['b']).moves == [move("y", 'b', 'a')]
}

test "a pinned item takes a list that has its slot, and stays pinned" {
  var rack = rack_with("ab", [("x", "a")])
  rack.pin("x")
  expect rack.set_accepted("x", ['b', 'a']) == Placement { moves: [], slot: 'a' }
  expect rack.is_pinned("x") and rack.accepted_of("x") == ['b', 'a']
}

test "a pinned item is refused any other list, until it's unpinned" {
  var rack = rack_with("ab", [("x", "a")])
  rack.pin("x")
  before = rack
  expect rack.set_accepted("x", ['b']) fails Shortage { items: ["x"], slots: [], places: 0 }
  expect rack == before
  rack.unpin("x")
  expect rack.set_accepted("x", ['b']).slot == 'b'
}

test "a change doesn't shift a pinned item" {
  var rack = rack_with("ab", [("x", "a"), ("y", "ba")])
  rack.pin("y")
  expect rack.set_accepted("x", ['b']) fails Shortage { items: ["x"], slots: ['b'], places: 0 }
}

test "a refusal names a rival's closed slot, and reopening that makes room" {
  var rack = rack_with("abc", [("x", "a"), ("y", "bc")], [set('c', 0)])
  expect rack.set_accepted("x", ['b']) fails Shortage(shortage)
    and shortage == Shortage { items: ["x", "y"], slots: ['b', 'c'], places: 1 }
  rack.declare('c', 1)
  expect rack.set_accepted("x", ['b']) == Placement { moves: [move("y", 'b', 'c')], slot: 'b' }
  expect rack.items_in('a') == []
}
