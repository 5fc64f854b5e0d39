#!/bin/sh
# Runs the built program, $PROGRAM, on real files. It starts in an empty folder.
set -eu

"$PROGRAM" --help | grep -q 'rollback to NAME'
"$PROGRAM" --help | grep -q 'rename ROW @KEY'
"$PROGRAM" create db --page-size 64

code=0
"$PROGRAM" run db > out <<'SCRIPT' || code=$?
ann: begin
ann: insert "forty green apples"
ann: commit
bob: begin
bob: update 0:0 "figs"
checkpoint
kill
SCRIPT
[ "$code" = 137 ]

# The uncommitted change really is in the page file, and the next run takes it out.
grep -q figs db/pages
[ "$(echo rows | "$PROGRAM" run db)" = '0:0 "forty green apples"' ]
grep -q 'forty green apples' db/pages

# A run that waits for input while its store is moved away finishes there, and leaves the new one.
"$PROGRAM" create first
mkfifo input
"$PROGRAM" run first < input > out &
exec 3> input
printf 'a: begin\na: insert @a "tea"\na: commit\n' >&3
for _ in $(seq 100); do grep -q committed out && break; sleep 0.1; done
mv first moved
"$PROGRAM" create first
printf 'a: begin\na: insert @new "figs"\na: commit\n' | "$PROGRAM" run first > /dev/null
exec 3>&-
wait $!
[ "$("$PROGRAM" rows first)" = '0:0 @new "figs"' ]
[ "$("$PROGRAM" rows moved)" = '0:0 @a "tea"' ]

# However a command ends, it says so if its output was lost. Only a failure's exit code comes first.
loses_output() {
  code=0
  printf 'ann: begin\n%s\n' "$3" | "$PROGRAM" "$2" db 2> err >&- || code=$?
  [ "$code" = "$1" ] && grep -q 'output' err ||
    { echo "$2 $3: exit code $code, $(cat err)"; exit 1; }
}

loses_output 101 rows ''
loses_output 101 pages ''
loses_output 101 run 'ann: commit'
loses_output 101 run 'kill'
loses_output 101 run 'bob: commit'
loses_output 2 run 'a mistake'
