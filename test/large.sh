#!/bin/sh
# Runs the built program, $PROGRAM, on long histories. It starts in an empty folder.
set -eu

"$PROGRAM" invent --events 50000 --people 5000 --areas 100 > city
"$PROGRAM" notices city > indexed
"$PROGRAM" notices city --older > older
cmp indexed older
test "$(wc -l < indexed)" -gt 100000
"$PROGRAM" compare city > out
grep -qx 'The matchers agree over 50,000 events.' out

# Many searches in one area, each for one price. Testing them all on every change would take 40
# billion tests, so this only finishes in time if the index by price works.
awk 'BEGIN {
  for (i = 0; i < 200000; i++) print "save s" i, "p" i, i "-" i, "Oakfield"
  for (i = 0; i < 200000; i++) print "list L" i, i, i, "Elm Street, Oakfield"
}' > narrow
timeout 40 "$PROGRAM" notices narrow > out
test "$(wc -l < out)" -eq 200000
test "$(tail -n 1 out)" = 'line 400000: p199999, new home at 199999'

# The same for searches with no top price, which are all above the homes.
awk 'BEGIN {
  for (i = 0; i < 200000; i++) print "save s" i, "p" i, 900000 + i "-", "Oakfield"
  for (i = 0; i < 200000; i++) print "list L" i, 500000 + i, i, "Elm Street, Oakfield"
}' > open
timeout 40 "$PROGRAM" notices open > out
test ! -s out
