// Returns a rack in which each of these letters is a slot for one item.
fn rack_of(letters: Str) -> Rack<Text, Char> {
  var rack = Rack<Text, Char>.new()
  for letter in letters.chars { rack.declare(letter, 1) }
  rack
}

test "an item takes the first of its slots that has room" {
  var rack = rack_of("abc")
  expect rack.insert("one", ['b', 'a']) == 'b'
  expect rack.insert("two", ['b', 'c', 'a']) == 'c'
  expect rack.slot_of("one") == 'b' and rack.slot_of("three") is none
  expect rack.items_in('c') == ["two"] and rack.items_in('a') == []
  expect rack.slots() == ['a', 'b', 'c'] and rack.items() == ["one", "two"]
}

test "a slot holds as many items as its capacity" {
  var rack = Rack<Int, Text>.new()
  rack.declare("shelf", 2)
  rack.declare("floor", 9)
  for crate in 1..=3 { _ = rack.insert(crate, ["shelf", "floor"]) }
  expect rack.items_in("shelf") == [1, 2] and rack.items_in("floor") == [3]
  expect rack.capacity_of("shelf") == 2
}

test "a slot that was never declared isn't mistaken for an empty one" {
  rack = rack_of("a")
  expect rack.items_in('z') is none and rack.capacity_of('z') is none
}

test "removing an item frees its place" {
  var rack = rack_of("a")
  _ = rack.insert("one", ['a'])
  expect rack.remove("one") == 'a'
  expect rack.remove("one") is none
  _ = rack.insert("two", ['a'])
  expect rack.items_in('a') == ["two"] and rack.items() == ["two"]
}

test "a mistake changes nothing" {
  var rack = rack_of("ab")
  _ = rack.insert("one", ['a'])
  before = rack
  expect rack.declare('a', 5) fails :duplicate_slot('a')
  expect rack.insert("one", ['b']) fails :duplicate_item("one")
  expect rack.insert("two", ['b', 'z']) fails :unknown_slot('z')
  expect rack == before
}

test "a mistake says what was wrong" {
  expect "{Mistake<Text, Char>.unknown_slot('z')}" == "slot z hasn't been declared"
  expect "{Mistake<Text, Char>.duplicate_slot('a')}" == "slot a is already open"
  expect "{Mistake<Text, Char>.duplicate_item("one")}" == "item one is already in the rack"
}
