#!/bin/sh
# Runs the built program, $PROGRAM, on real files. It starts in an empty folder.
set -eu

printf 'save s1 ann - Oakfield\nlist L1 300000 14 Elm Street, Oakfield\n' > history
test "$("$PROGRAM" notices history)" = 'line 2: ann, new home at 300000'
