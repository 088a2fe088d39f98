// Examples of insertions, closings, pins and the calls that read a rack.
import ./tests/letters { move, rack_with, set }

// Returns items that each accept the letters of their own name.
fn words(names: [Str]) -> List<(Str, Str)> { names.map(name => (name, name)) }

test "an item takes the first of its slots that has room" {
  var rack = rack_with("abc")
  expect rack.insert("one", ['b', 'a']) == Placement { moves: [], slot: 'b' }
  expect rack.insert("two", ['b', 'c', 'a']) == Placement { moves: [], slot: 'c' }
  expect rack.slot_of("one") == 'b' and rack.slot_of("three") is none
  expect rack.items_in('c') == ["two"] and rack.items_in('a') == []
  expect rack.slots() == ['a', 'b', 'c'] and rack.items() == ["one", "two"]
}

test "a slot holds as many items as its capacity" {
  var rack = Rack<Int, Text>.new()
  rack.declare("shelf", 2)
  rack.declare("floor", 9)
  for crate in 1..=3 { _ = rack.insert(crate, ["shelf", "floor"]) }
  expect rack.items_in("shelf") == [1, 2] and rack.items_in("floor") == [3]
  expect rack.capacity_of("shelf") == 2
}

test "a slot that was never declared isn't mistaken for an empty one" {
  rack = rack_with("a")
  expect rack.items_in('z') is none and rack.capacity_of('z') is none
}

test "an item's list reads back as it was given, for as long as it's in the rack" {
  var rack = rack_with("abc", words(["bab"]))
  _ = rack.revise(Revision { arrivals: [Arrival { item: "cca", accepted: ['c', 'c', 'a'] }] })
  _ = rack.close('b')
  expect rack.accepted_of("bab") == ['b', 'a', 'b'] and rack.accepted_of("cca") == ['c', 'c', 'a']
  _ = rack.remove("bab")
  expect rack.accepted_of("bab") is none and rack.accepted_of("ghost") is none
}

test "removing an item frees its place" {
  var rack = rack_with("a")
  _ = rack.insert("one", ['a'])
  expect rack.remove("one") == 'a'
  expect rack.remove("one") is none
  _ = rack.insert("two", ['a'])
  expect rack.items_in('a') == ["two"] and rack.items() == ["two"]
}

test "a mistake changes nothing" {
  var rack = rack_with("ab")
  _ = rack.insert("one", ['a'])
  before = rack
  expect rack.declare('a', 5) fails :duplicate_slot('a')
  expect rack.insert("one", ['b']) fails :duplicate_item("one")
  expect rack.insert("two", ['b', 'z']) fails :unknown_slot('z')
  expect rack.close('z') fails :unknown_slot('z')
  expect rack.pin("two") fails :unknown_item("two")
  expect rack.unpin("two") fails :unknown_item("two")
  expect rack == before
}

test "a mistake says what was wrong" {
  expect "{Mistake<Text, Char>.unknown_item("two")}" == "item two isn't in the rack"
  expect "{Mistake<Text, Char>.unknown_slot('z')}" == "slot z hasn't been declared"
  expect "{Mistake<Text, Char>.duplicate_slot('a')}" == "slot a is already open"
  expect "{Mistake<Text, Char>.duplicate_item("one")}" == "item one is already in the rack"
}

test "a chain starts at its free end, so that each move finds room" {
  var rack = rack_with("abc", words(["ab", "bc"]))
  placement = rack.insert("a", ['a'])
  expect placement.moves == [move("bc", 'b', 'c'), move("ab", 'a', 'b')] and placement.slot == 'a'
  expect rack.items_in('a') == ["a"] and rack.items_in('b') == ["ab"] and rack.slot_of("bc") == 'c'
}

test "a shorter chain beats a slot that's listed earlier" {
  var rack = rack_with("abcde", words(["ab", "bc", "de"]))
  expect rack.insert("ad", ['a', 'd']) == Placement { moves: [move("de", 'd', 'e')], slot: 'd' }
}

test "a refusal names just the items that compete, and changes nothing" {
  var rack = rack_with("abcd", words(["ab", "ba", "ca"]))
  before = rack
  shortage = Shortage<Text, Char> { items: ["a", "ab", "ba"], slots: ['a', 'b'], places: 2 }
  expect rack.insert("a", ['a']) fails Shortage(found) and found == shortage
  expect rack == before
  expect "{shortage}" == "2 places for 3 items: a, ab, ba"
}

test "an item that accepts nothing has no place" {
  var rack = rack_with("a")
  expect rack.insert("none", []) fails Shortage { items: ["none"], slots: [], places: 0 }
}

test "a slot that's listed twice counts once" {
  var rack = rack_with("a", words(["aaa"]))
  expect rack.insert("aa", ['a', 'a']) fails Shortage {
    items: ["aa", "aaa"],
    slots: ['a'],
    places: 1,
  }
}

test "a chain can run through the whole rack" {
  length = 10_000
  var rack = Rack<Int, Int>.new()
  for slot in 0..=length { rack.declare(slot, 1) }
  for item in 0..length { _ = rack.insert(item, [item, item + 1]) }
  expect rack.insert(-1, [0]).moves.size == length
  for item in 0..length { expect rack.slot_of(item) == item + 1 }
}

test "a chain goes the long way round a pinned item" {
  var rack = rack_with("abcde", words(["ab", "bc", "de"]))
  rack.pin("de")
  expect rack.insert("da", ['d', 'a']).moves == [move("bc", 'b', 'c'), move("ab", 'a', 'b')]
  expect rack.slot_of("de") == 'd'
}

test "a pinned item's place isn't open until it's unpinned" {
  var rack = rack_with("ab", words(["ab"]))
  rack.pin("ab")
  expect rack.insert("a", ['a']) fails Shortage { items: ["a"], slots: ['a'], places: 0 }
  rack.unpin("ab")
  expect rack.insert("a", ['a']).moves == [move("ab", 'a', 'b')]
}

test "a pin goes when its item is removed" {
  var rack = rack_with("a", words(["a"]))
  rack.pin("a")
  expect rack.is_pinned("a")
  expect rack.remove("a") == 'a'
  _ = rack.insert("a", ['a'])
  expect not rack.is_pinned("a")
}

test "closing a slot rehouses its occupant along a chain" {
  var rack = rack_with("abc", words(["ab", "bc"]))
  expect rack.close('a') == [move("bc", 'b', 'c'), move("ab", 'a', 'b')]
  expect rack.items_in('a') == [] and rack.capacity_of('a') == 0
  expect rack.close('a') == []
}

test "an occupant leaves a place for a later one that needs it, and isn't moved twice" {
  var rack = rack_with("abx", words(["xab", "xa"]), [set('x', 2)])
  expect rack.close('x') == [move("xab", 'x', 'b'), move("xa", 'x', 'a')]
}

test "a closing that fails on its last occupant moves none of them" {
  var rack = rack_with("abx", words(["xb", "xa", "xaa"]), [set('x', 3)])
  before = rack
  expect rack.close('x') fails Shortage { items: ["xa", "xaa"], slots: ['x', 'a'], places: 1 }
  expect rack == before
}

test "a pinned occupant keeps its slot open" {
  var rack = rack_with("abx", words(["xa", "xb"]), [set('x', 2)])
  rack.pin("xb")
  expect rack.close('x') fails Shortage { items: ["xb"], slots: ['x'], places: 0 }
}

test "a closing goes the long way round a pinned item" {
  var rack = rack_with("abcdex", words(["ab", "cd", "de", "xac"]), [set('x', 4)])
  rack.pin("ab")
  expect rack.close('x') == [move("de", 'd', 'e'), move("cd", 'c', 'd'), move("xac", 'x', 'c')]
}

test "a refused closing doesn't count a pinned item, or its place" {
  var rack = rack_with("abcx", words(["ac", "xab", "xba"]), [set('x', 3)])
  rack.pin("ac")
  expect rack.close('x') fails Shortage(shortage)
    and shortage.items == ["xab", "xba"]
    and shortage.slots.sorted() == ['a', 'b', 'x']
    and shortage.places == 1
}

test "items still accept a closed slot, and can use it once it's declared again" {
  var rack = rack_with("ab")
  _ = rack.close('a')
  expect rack.insert("ab", ['a', 'b']).slot == 'b'
  expect rack.insert("b", ['b']) fails Shortage { places: 1, .. }
  rack.declare('a', 1)
  expect rack.insert("b", ['b']).moves == [move("ab", 'b', 'a')]
}

test "a rack can be rebuilt with each item where it was, though it lists another slot first" {
  var rack = rack_with("abc")
  expect rack.insert("x", ['b']) == Placement { moves: [], slot: 'b' }
  expect rack.set_accepted("x", ['a', 'b']) == Placement { moves: [], slot: 'b' }
  rack.pin("x")
  expect rack.insert("y", ['c']) == Placement { moves: [], slot: 'c' }
  expect rack.set_accepted("y", ['a', 'c']) == Placement { moves: [], slot: 'c' }

  expect rack.items_in('a') == [] and rack.slot_of("x") == 'b' and rack.slot_of("y") == 'c'
  expect rack.is_pinned("x")
  expect rack.accepted_of("x") == ['a', 'b'] and rack.accepted_of("y") == ['a', 'c']
  expect rack.insert("z", ['c']).moves == [move("y", 'c', 'a')]
}

test "pinning or unpinning twice is the same as doing so once" {
  var rack = rack_with("ab", [("x", "ab")])
  rack.pin("x")
  rack.pin("x")
  expect rack.close('a') fails Shortage(shortage) and "{shortage}" == "0 places for 1 item: x"
  rack.unpin("x")
  expect not rack.is_pinned("x")
  rack.unpin("x")
  expect rack.close('a') == [move("x", 'a', 'b')]
}

test "a closed slot can be declared again, which keeps its position and moves nothing back" {
  var rack = rack_with("abc", [("x", "ac")], [set('b', 0)])
  expect rack.close('a') == [move("x", 'a', 'c')]
  rack.declare('b', 0)
  rack.declare('b', 1)
  rack.declare('a', 2)
  expect rack.slots() == ['a', 'b', 'c'] and rack.slot_of("x") == 'c'
  expect rack.slots().map(slot => rack.capacity_of(slot)) == [2, 1, 1]
}
