#!/bin/sh
# Releases a program that has its own claim about a closing. Run it from the package's folder.
. tests/importer.sh

# A release proves the program's own claims.
expect_release own_claim "1 is in slot 8" <<'END'
import local/slotting { Rack }

fn shut(edit rack: Rack<u32, u32>, slot: u32) {
  claim if succeeds { rack.capacity_of(slot) == 0 }

  _ = rack.close(slot)
}

fn main() {
  var rack = Rack<u32, u32>.new()
  rack.declare(7, 1)
  rack.declare(8, 1)
  _ = rack.insert(1, [7, 8])
  shut(edit rack, 7)
  if rack.slot_of(1) is some(slot) { Console.print("1 is in slot {slot}") }
}
END
