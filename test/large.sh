#!/bin/sh
# Runs the built program, $PROGRAM, on long histories. It starts in an empty folder.
set -eu

"$PROGRAM" invent --events 50000 --people 5000 --areas 100 > city
"$PROGRAM" notices city > indexed
"$PROGRAM" notices city --older > older
cmp indexed older
test "$(wc -l < indexed)" -gt 100000
"$PROGRAM" compare city > out
grep -qx 'The matchers agree over 50,000 events.' out

# Many searches in one area, each for one price. Testing them all on every change would take 40
# billion tests, so this only finishes in time if the index by price works.
awk 'BEGIN {
  for (i = 0; i < 200000; i++) print "save s" i, "p" i, i "-" i, "Oakfield"
  for (i = 0; i < 200000; i++) print "list L" i, i, i, "Elm Street, Oakfield"
}' > narrow
timeout 40 "$PROGRAM" notices narrow > out
test "$(wc -l < out)" -eq 200000
test "$(tail -n 1 out)" = 'line 400000: p199999, new home at 199999'

# The same for ranges of every shape that miss the homes, which cost from 500,000 to 599,999. Each
# shape alone would take 10 billion tests. Only the last search fits a home.
awk 'BEGIN {
  for (i = 0; i < 100000; i++) {
    print "save no-top" i, "p" i, 600000 + i "-", "Oakfield"
    print "save no-bottom" i, "p" i, "-" 499999 - i, "Oakfield"
    print "save above" i, "p" i, 600000 + i "-" 900000 + i, "Oakfield"
    print "save below" i, "p" i, 199999 - i "-" 499999 - i, "Oakfield"
    print "save elsewhere" i, "p" i, "-", "Millbrook"
    print "save dropped" i, "p" i, 400000 + i "-" 600000 + i, "Oakfield"
    print "drop dropped" i
  }
  print "save last ann 599999- Oakfield"
  for (i = 0; i < 100000; i++) print "list L" i, 500000 + i, i, "Elm Street, Oakfield"
}' > shapes
timeout 30 "$PROGRAM" notices shapes > out
test "$(cat out)" = 'line 800001: ann, new home at 599999'

# Rises that stay inside many ranges, or that jump over them. Looking at each of those ranges would
# take 10 billion tests. Only Ann's is entered.
for prices in '250000 255000' '250000 290000' '199000 321000'; do
  set -- $prices
  awk -v from="$1" -v to="$2" 'BEGIN {
    for (i = 0; i < 100000; i++) print "list L" i, from, i, "Elm Street, Oakfield"
    for (i = 0; i < 100000; i++) print "save s" i, "p" i, "200000-320000 Oakfield"
    print "save last ann 251000-330000 Oakfield"
    for (i = 0; i < 100000; i++) print "reprice L" i, to
  }' > rises
  timeout 30 "$PROGRAM" notices rises > out
  test "$(wc -l < out)" -eq 100000
  test "$(grep -c ": ann, price rise at $2$" out)" -eq 100000
done

# An audit of 200,000 events, with a log that agrees, in another order, and then with an empty one.
"$PROGRAM" invent --events 200000 --people 20000 --areas 500 > country
"$PROGRAM" notices country | sort > log
timeout 30 "$PROGRAM" audit country log > out
grep -qx 'The log agrees over 200,000 events.' out

code=0
timeout 30 "$PROGRAM" audit country /dev/null > out || code=$?
test "$code" -eq 1
test "$(awk '$1 == "unsent" { print $2 }' out | tr -d ,)" -eq "$(wc -l < log)"

# Every finding is shown at one event that has 200,000 of them. Looking through that event's notices
# for each would take 40 billion tests.
awk 'BEGIN {
  for (i = 0; i < 200000; i++) print "save s" i, "p" i, "- Oakfield"
  print "list L 5 14 Elm Street, Oakfield"
}' > crowd
"$PROGRAM" notices crowd | sed 's/at 5$/at 6/' > log
code=0
timeout 30 "$PROGRAM" audit crowd log --show 200000 > out || code=$?
test "$code" -eq 1
test "$(grep -c ', misworded$' out)" -eq 200000

# The same for a comparison, whose report finds a person's notices in the same way.
sed 's/ - Oakfield$/ -5 Oakfield/' crowd > at-the-top
code=0
timeout 30 "$PROGRAM" compare at-the-top --fault strict --show 200000 > out || code=$?
test "$code" -eq 1
test "$(grep -c ': extra notice: ' out)" -eq 200000
