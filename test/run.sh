#!/bin/sh
# Runs the built program, $PROGRAM, on real files. It starts in an empty folder.
set -eu

echo 'list L1 300000 14 Elm Street, Oakfield' > history
test "$("$PROGRAM" history)" = '1 event'
