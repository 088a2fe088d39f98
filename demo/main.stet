// Gives each command in a menu a shortcut letter from its own name.
import slotting { Move, Rack, Shortage }

type Menu = Rack<Text, Char>

fn print_moves(moves: [Move<Text, Char>]) {
  for move in moves {
    Console.print("  {move.item} moves from {move.from} to {move.to}")
  }
}

fn add_command(edit menu: Menu, name: Str) {
  Console.print("add {name}")
  placement = menu.insert(name, name.char_list()) catch Shortage(shortage) {
    Console.print("  refused, with {shortage}")
    return
  }

  print_moves(placement.moves)
  Console.print("  {name} gets {placement.slot}")
}

fn main() {
  var menu = Menu.new()
  for letter in "abcdefghijklmnopqrstuvwxyz".chars { menu.declare(letter, 1) }

  // Everyone expects s to save.
  add_command(edit menu, "save")
  menu.pin("save")
  for name in ["all", "lock", "edit", "see", "as", "sell"] { add_command(edit menu, name) }

  Console.print("close d")
  print_moves(menu.close('d'))

  for letter in menu.slots() {
    if menu.items_in(letter) is some([name]) { Console.print("{letter}: {name}") }
  }
}
