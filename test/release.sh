#!/bin/sh
# Releases README.md's examples and the demo, as a user would.
. tests/importer.sh

readme_example 1 | expect_release insertion "move apples from cold to dry
put milk in cold
1 place for 2 items: fish, milk"

readme_example 2 | expect_release change_of_list "move apples from cold to dry
put honey in cold"

readme_example 3 | expect_release revision "move apples from cold to dry
the arrivals go in [cold, ice]"

readme_example 4 | expect_release rebuilding "apples are in dry
pears are in shed"

sed 's|^import slotting|import local/slotting|' demo/main.stet | expect_release demo "add save
  save gets s
add all
  all gets a
add lock
  lock gets l
add edit
  edit gets e
add see
  edit moves from e to d
  see gets e
add as
  lock moves from l to o
  all moves from a to l
  as gets a
add sell
  refused, with 3 places for 4 items: sell, see, all, as
close d
  edit moves from d to i
a: as
e: see
i: edit
l: all
o: lock
s: save"
