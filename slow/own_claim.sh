#!/bin/sh
# Releases programs that have their own claims about a closing. Run it from the package's folder.
. tests/importer.sh

# A release proves the program's own claims.
expect_release own_claim "1 is in slot 8" <<'END'
import local/slotting { Rack }

fn shut(edit rack: Rack<u32, u32>, slot: u32) {
  claim if succeeds { rack.capacity_of(slot) == 0 }

  _ = rack.close(slot)
}

fn main() {
  var rack = Rack<u32, u32>.new()
  rack.declare(7, 1)
  rack.declare(8, 1)
  _ = rack.insert(1, [7, 8])
  shut(edit rack, 7)
  if rack.slot_of(1) is some(slot) { Console.print("1 is in slot {slot}") }
}
END

# It can cite the package's public lemmas in its own proofs.
expect_release own_lemma "0 places for 1 item: 1" <<'END'
import local/slotting { Rack, Shortage, shortage_rules_out_closing }

fn report(rack: Rack<u32, u32>, slot: u32, shortage: Shortage<u32, u32>) {
  proved require rack.explains_staying_open(shortage, slot)
  claim every arrangement: Map<u32, u32> { not rack.vacates(arrangement, slot) } by {
    shortage_rules_out_closing(rack, shortage, slot, arrangement)
  }

  Console.print("{shortage}")
}

fn main() {
  var rack = Rack<u32, u32>.new()
  rack.declare(7, 1)
  _ = rack.insert(1, [7])
  _ = rack.close(7) catch Shortage(shortage) {
    report(rack, 7, shortage)
    return
  }
}
END
