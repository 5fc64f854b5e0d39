#!/bin/sh
# Kills the built program with SIGKILL as it runs, and checks what the next command recovers.
set -eu

"$PROGRAM" create db --page-size 256
printf '%s\n' 'a: begin' "a: insert \"$(printf '%0100d' 7)\"" 'a: insert "0"' 'a: insert "0"' \
  'a: commit' | "$PROGRAM" run db > /dev/null

count=0
for delay in 0.05 0.1 0.2 0.3 0.5 0.8; do
  # "slow" shrinks the first row and never commits. Meanwhile "fast" keeps writing one count to both
  # of the other rows, at lengths that move them on and off that page.
  awk -v from="$count" 'BEGIN {
    print "slow: begin\nslow: update 0:0 \"\""
    for (n = from + 1; n < from + 1000000; n++) {
      text = sprintf("%0" (n % 200 + 1) "d", n)
      printf "fast: begin\nfast: update 0:1 \"%s\"\nfast: update 0:2 \"%s\"\nfast: commit\n", text, text
    }
  }' | "$PROGRAM" run db > out 2> err &
  pid=$!
  sleep "$delay"
  kill -9 "$pid"
  wait

  reported=$((count + $(grep -c '^fast: committed$' out || true)))
  "$PROGRAM" rows db 2> err | tr -d '"' > rows
  count=$(awk '$1 == "0:1" { print $2 + 0 }' rows)
  [ "$(wc -l < rows)" -eq 3 ]
  grep -qx "0:0 $(printf '%0100d' 7)" rows
  [ "$(awk '$1 == "0:2" { print $2 + 0 }' rows)" -eq "$count" ]

  # One commit may have been saved and not yet reported.
  [ "$count" -eq "$reported" ] || [ "$count" -eq $((reported + 1)) ]
done

[ "$count" -gt 0 ]
