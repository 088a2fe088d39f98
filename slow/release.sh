#!/bin/sh
# Releases programs that close and revise, as a user would. Run it from the package's folder.
. tests/importer.sh

readme_example 3 | expect_release revision "move apples from cold to dry
the arrivals go in [cold, ice]"

sed 's|^import slotting|import local/slotting|' demo/main.stet | expect_release demo "add save
  save gets s
add all
  all gets a
add lock
  lock gets l
add edit
  edit gets e
add see
  edit moves from e to d
  see gets e
add as
  lock moves from l to o
  all moves from a to l
  as gets a
add sell
  refused, with 3 places for 4 items: sell, see, all, as
close d
  edit moves from d to i
a: as
e: see
i: edit
l: all
o: lock
s: save"

# A release proves the program's own claims.
expect_release own_claim "1 is in slot 8" <<'END'
import local/slotting { Rack }

fn shut(edit rack: Rack<u32, u32>, slot: u32) {
  claim if succeeds { rack.capacity_of(slot) == 0 }

  _ = rack.close(slot)
}

fn main() {
  var rack = Rack<u32, u32>.new()
  rack.declare(7, 1)
  rack.declare(8, 1)
  _ = rack.insert(1, [7, 8])
  shut(edit rack, 7)
  if rack.slot_of(1) is some(slot) { Console.print("1 is in slot {slot}") }
}
END
