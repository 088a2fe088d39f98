# Reviews

## 2027-01-08, at 1fc9a21
I used the package from a separate project. 360,000 random calls agreed with a model written afresh in Python: fewest moves, their order, pins, preferences, bystanders, which `Mistake`, and the order of `slots()`. They included empty and repeated lists and the largest capacity, and gave the same answers with optional, list, tuple, byte and extreme Int keys. README.md's examples print what they say. I also released and proved callers, and timed large revisions of several shapes. I found no wrong answer, lost item or panic.

### Bugs, worst first
**1. A program that uses the package can't be released.**
- Input: run `stet new app tool`, and in it `stet add PATH_TO_THIS_FOLDER local/slotting`. Empty src/ and test/, put one of README.md's examples in src/main.stet, and run `stet check --fix` and `stet release`.
- Right answer: a release. SPEC.md asks for a package that other programs import, and these are its own examples.
- What it did: `stet run` and `stet build` work, but the release failed for all three examples and for demo/main.stet, in two ways.
  - The first example gets 11 errors in the package, such as "slotting.stet:511:46: error: unproved: This index may be out of range, and `must not panic` covers it. … Its author needs to fix it." It gets as many with Int keys, or after `stet prove deps` has passed. The second example gets 12.
  - The third example, which calls `revise`, and the demo, which calls `close`, end with "the claim at deps/local.slotting/src/chain.stet:16 isn't proved". For the third, it reports "the proof obligation on shortage.stet:61 isn't proved".
- With the package as it was at 079fea3, the first example and the demo both release.

**2. A caller can't prove a claim about a closing.**
- Input: in such a project, run `stet prove` with `fn shut(edit rack: Rack<u32, u32>, slot: u32)`, whose body is `claim if succeeds { rack.capacity_of(slot) == 0 }` and `_ = rack.close(slot)`. `main` calls it.
- Right answer: it's proved. `close` makes that very claim, and README.md said that this is how to have a rule proved for your own keys.
- What it did: "NOT READY", with the same report about shortage.stet:61 as in bug 1. Similar claims about `set_accepted` were proved.

**3. A revision can take minutes when large, full slots are in its way.** NOTES.md says that one with 100,000 arrivals "takes seconds at most, even when the slots in its way are large and full". Its one exception is nearly filling a long row of small slots. The times are for `revise` alone, with Int keys, after `stet build`. The two longest in the table ran at the same time, on four cores.
- Input A: `deliver_along_row(n, 100_000)` from test/large.stet, which is 100,000 arrivals into a row of n nearly full slots of 100,000. Twice the row is twice the items and moves, but four times the wait.
- Input B: slot 0 holds 1,000n items that accept only slot 0, and is full. There are n separate lanes of slots of one. Lane k, from 0, has k full slots and then an empty one, and each of its items accepts its own slot and the next. There are only n arrivals, and arrival k accepts slot 0 and then lane k's first slot. Slot 0 is of no use to any of them, and no lane is shared.
- Input C: slot 0 holds 100,000 items and is full. There are 100 lanes as in B, but their slots hold 1,001 each. Item i of slot 0 also accepts the first slot of lane i mod 100. There are 100,000 arrivals that accept only slot 0.

| Input | Moves | Time |
|-|-|-|
| A, n = 20 | 950,000 | 2 s |
| A, n = 50 | 2,450,000 | 15 s |
| A, n = 100 | 4,950,000 | 56 s |
| A, n = 200 | 9,950,000 | 242 s |
| B, n = 1,000 | 499,500 | 24 s, or 0.7 s if the arrivals don't list slot 0 |
| B, n = 2,000 | 1,999,000 | 125 s, or 3 s if they don't |
| C | 5,050,000 | 26 s, or 39 s if slot 0 holds a million |

### For the owner to decide
- **Is the exception on speed only for a row?** I filled the last 100,000 places in a million slots of one, where each item accepts three slots at random, one of them from a known arrangement. That revision took 43 s, or 31 s with five slots each. README.md warns about nearly full small slots of any shape, but NOTES.md excuses only a long row.
- **Many changes of list into a large full slot have no quick way.** Take a full slot of 100,000, whose items could all go to an empty one. Changing 100,000 other items' lists to just the full slot took 143 s, and as many insertions took over 100 s. README.md's advice is to make insertions as one revision, but a revision can't change a list, or take an item out and bring it back.
- **A small revision into a large full slot costs far more than an insertion.** In that rack, 1,000 revisions of one arrival each took 8 s, and the same 1,000 insertions took 6 ms. Each revision reads the whole slot, as README.md allows. It matters to a caller who previews each insertion.
- **A refused change to a pinned item reads as a lack of room.** With x pinned in a, and b empty, changing x to (b) fails with "0 places for 1 item: x". Nothing in it mentions the pin, so a user may try adding places, which won't help. This goes with the first open question in NOTES.md.
- **A swap overfills a slot if it's carried out as an insertion is.** With x (a) in a and y (b, a) in b, changing x to (b) returns the move of y to a, while x is still there. README.md says to take x out first, but the result has the same type as an insertion's and doesn't show when that's needed. This goes with the second open question.

## 2027-01-08, a second review, at 9c47364
The code is the same as above, so I didn't try those three bugs again. From a separate project, I tried what that review hadn't:
- 30,000 random steps on racks of up to 300 items. A matching written afresh in Python confirmed their 5,803 shortages: none had a bystander among its items or slots, and each of 461 closings that pins blocked named just the pinned items.
- The same steps with ten more kinds of key, such as Frozen, Box, i128, Decimal, a recursive variant and a nested optional, and 1,200 of the steps as JavaScript. The answers were identical.
- A preview of one arrival against inserting it, which gave the same moves for all 11,973 chains. A rack as a constant, copies of a rack, and the failures' messages.
- The time for large closings, refusals, grids and long keys, and the memory of a rack that's used for long.

I found no wrong answer, lost item or panic. Both bugs below use the row from input A of bug 3 above, so try them along with that one. The times are for the one call, with Int keys, after `stet build`, and with two jobs running on four cores.

### Bugs, worst first
**1. Closing a slot with only 2,000 occupants can take minutes.**
- Input: declare slots 0 to n, each with a capacity of n. In each slot s below n, insert n - 1 items that accept (s, s + 1), which leaves it one free place. Then `close(0)`.
- Right answer: the moves, in seconds. NOTES.md promises that for 100,000 displaced items, "even when the slots in its way are large and full", and excuses only a row of small slots. With no place left free, the same closing makes twice the moves in under 3 s.
- What it did:

| n | With one free place in each slot | With none |
|-|-|-|
| 1,000 | 499,500 moves in 17 s | 1,000,000 moves in 0.7 s |
| 2,000 | 1,999,000 moves in 141 s | 4,000,000 moves in 2.7 s |

A grid is slow too. Take 200 by 200 slots of 100, each with 99 items that accept it and its four neighbors. A revision that closed one edge displaced 19,800 items, and took 26 s.

**2. A revision with an arrival that can go nowhere can take minutes to refuse.**
- Input: the rack of `deliver_along_row(200, 100_000)` from test/large.stet, and one more slot, which is closed. Of the 100,000 arrivals, the last accepts only the closed slot, and the rest accept slot 0.
- Right answer: a shortage that names that arrival, in seconds at most, by the same rule. It needs no moves, and doesn't depend on any other item.
- What it did: it refused after 249 s, naming one item. With that arrival listed first, it took 23 ms.

### For the owner to decide
- **A closed slot keeps the memory of all that it once held.** Each day, I declared a new slot, inserted 100,000 items in it, removed them and closed it. The empty rack took 1.1 GB after 365 days, and 3 GB after 1,000, against 13 MB when one slot was reopened each day. Emptying the slots by `close` took as much. Calling `declare(slot, 0)` after the closing frees it, which README.md doesn't say, and no call takes a slot away.
- **A rack can't be saved, and the obvious way to rebuild one moves items without warning.** A record that holds a Rack can't be `Bytes`. With x (a, b) pinned in b, and a empty, inserting x in a new rack with its `accepted_of` puts it in a. Inserting it with just its slot and then calling `set_accepted` works, but README.md doesn't mention it.
- **A displaced item doesn't take the first of its slots that has room,** though an insertion, an arrival and a change of list all do. Slots a, b and c hold 2 each, and x (a, b, c) and y (a, c, b) are in a. Closing a sends both to b, and leaves c empty. NOTES.md allows it, as a tie.
- **Two arrivals can each get the other's first choice.** In empty slots of one, the arrivals p (a, c, a), q (a, b) and r (b, a) go to c, b and a. Swapping q and r would cost no move. Rule 9 allows it, since neither slot has a free place.
- **An arrival with an empty list is counted in an unrelated shortage.** With x (a) in a slot of one, the arrivals y (a) and z () fail with "1 place for 3 items: y, z, x", in slot a. That reads as two places too few in a, but only y could use one. NOTES.md says that an item that lists none is refused with a shortage of 0 places, which here is so only if z comes first.

## Since those reviews
All five bugs have been fixed, along with the closed slot's memory and the arrival with an empty list. The owner has settled the other points as built.
