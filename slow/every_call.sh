#!/bin/sh
# Releases a program for each call, and one that makes them all for each of several kinds of key.
# Run it from the package's folder.
. tests/importer.sh

calls='declare(slot, 1) catch _ {}
insert(item, [slot]) catch _ {}
set_accepted(item, [slot]) catch _ {}
close(slot) catch _ {}
revise(slotting.Revision { departures: [item] }) catch _ {}
preview(slotting.Revision { departures: [item] }) catch _ {}
remove(item)
pin(item) catch _ {}
unpin(item) catch _ {}
is_pinned(item)
slot_of(item)
accepted_of(item)
items_in(slot)
capacity_of(slot)
slots()
items()'

# A call that's added to the package has to be listed above.
sed -n 's/^pub fn Rack\.\([a-z_]*\)(.*self.*/\1/p' slotting.stet > "$projects/calls"
echo "$calls" | cut -d '(' -f 1 | diff - "$projects/calls"

# Takes an item's type and value, a slot's type and value, the calls to make, and any claim to make
# of them.
program() {
  cat <<END
import local/slotting

pub data Crate { label: Text, lot: u16 }
pub type Place = dock | shelf(Int)

pub fn call(edit rack: slotting.Rack<$1, $3>, item: $1, slot: $3) {
  ${6:-}

$(echo "$5" | sed 's/.*/  _ = rack.&/')
}

fn main() {
  var rack = slotting.Rack<$1, $3>.new()
  call(edit rack, $2, $4)
  Console.print("done")
}
END
}

program Int 1 Int 2 "$calls" | expect_release numbers done
echo "$calls" | while read -r call; do
  program Int 1 Int 2 "$call" | expect_release "only_${call%%(*}" done
done

program u64 1 u8 2 "$calls" | expect_release unsigned done
program Crate 'Crate { label: "tea", lot: 1 }' Place :dock "$calls" | expect_release records done
program '(Int, Text)' '(1, "a")' 'Int?' none "$calls" | expect_release tuples done
program 'List<u8>' '[1]' Bool true "$calls" | expect_release lists done

# With a claim of its own, a program proves much of the package again for its own keys.
program Int 1 Int 2 "$calls" 'claim never panics' | expect_release claim_numbers done
program u32 1 u32 2 "$calls" 'claim never panics' | expect_release claim_unsigned done
program u8 1 u8 2 "$calls" 'claim never panics' | expect_release claim_bytes done
