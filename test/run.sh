#!/bin/sh
# Runs the built program, $PROGRAM, on real files. It starts in an empty folder.
set -eu

# Runs the program, saves what it prints in the files out and err, and checks its exit code.
expect_exit() {
  expected=$1
  shift
  code=0
  "$PROGRAM" "$@" > out 2> err || code=$?
  [ "$code" = "$expected" ] || { echo "$*: exit code $code, not $expected: $(cat err)"; exit 1; }
}

printf 'save s1 ann - Oakfield\nlist L1 300000 14 Elm Street, Oakfield\n' > history
test "$("$PROGRAM" notices history)" = 'line 2: ann, new home at 300000'

expect_exit 2 compare missing
grep -q 'no such file or folder' err

# A pipeline fails if its first half does.
"$PROGRAM" invent --seed x 2> /dev/null | expect_exit 2 compare -
test ! -s out
grep -qx 'homes: the history has no events' err

expect_exit 0 trial
grep -qx 'The matchers agree over 30,000 events.' out

for fault in duplicates forgetful eager once strict; do
  expect_exit 1 trial --histories 5 --fault "$fault"
  test "$(grep -c '^line .* notice: ' out)" = 10
done

# No command loses its output without saying so.
printf 'withdraw L1\nlist L1 300000 14 Elm Street, Oakfield\n' >> history
"$PROGRAM" notices history > log
if [ -c /dev/full ]; then
  for command in 'invent' 'notices history' 'compare history' 'trial --histories 1' \
    'compare history --fault forgetful' 'trial --histories 1 --fault once' \
    'audit history log' 'audit history /dev/null'; do
    if "$PROGRAM" $command > /dev/full 2> err; then echo "$command: exit code 0"; exit 1; fi
    grep -q "couldn't write" err || { echo "$command: said nothing of a full disk"; exit 1; }
  done
fi
