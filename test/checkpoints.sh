#!/bin/sh
# Runs a transaction of a million rows, with a checkpoint after every thousand. Each run takes a few
# seconds, and would take minutes if a checkpoint wrote all that the transaction had changed.
set -eu
. "$(dirname "$0")/helpers.sh"
time_limit=60

"$PROGRAM" create db
run db 0 'print "a: begin"
  for (i = 1; i <= 1000000; i++) {
    printf "a: insert \"%0100d\"\n", i
    if (i % 1000 == 0) print "checkpoint"
  }
  print "a: commit"'
[ "$(grep -c '^checkpointed$' out)" -eq 1000 ]
"$PROGRAM" rows db > before
[ "$(wc -l < before)" -eq 1000000 ]

# Every row is changed in the page file, and comes back after a kill.
run db 137 'print "a: begin"
  for (i = 0; i < 1000000; i++) {
    printf "a: update %d:%d \"changed\"\n", i / 37, i % 37
    if (i % 1000 == 999) print "checkpoint"
  }
  print "kill"'
[ "$(grep -c '^checkpointed$' out)" -eq 1000 ]
[ "$(grep -ao changed db/pages | wc -l)" -eq 1000000 ]
"$PROGRAM" rows db 2> err | cmp - before
[ "$(cat err)" = 'pagestore: recovery rolled back a' ]
