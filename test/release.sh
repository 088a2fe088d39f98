#!/bin/sh
# Releases the examples that are quick to prove, as a user would. slow/release.sh has the others.
. tests/importer.sh

readme_example 1 | expect_release insertion "move apples from cold to dry
put milk in cold
1 place for 2 items: fish, milk"

readme_example 2 | expect_release change_of_list "move apples from cold to dry
put honey in cold"
