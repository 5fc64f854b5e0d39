#!/bin/sh
# Runs the built program, $PROGRAM, on real files. It starts in an empty folder.
set -eu

"$PROGRAM" --help | grep -q 'rollback to NAME'
"$PROGRAM" create db --page-size 64

code=0
"$PROGRAM" run db > out <<'SCRIPT' || code=$?
ann: begin
ann: insert "forty green apples"
ann: commit
bob: begin
bob: update 0:0 "figs"
checkpoint
kill
SCRIPT
[ "$code" = 137 ]

# The uncommitted change really is in the page file, and the next run takes it out.
grep -q figs db/pages
[ "$(echo rows | "$PROGRAM" run db)" = '0:0 "forty green apples"' ]
grep -q 'forty green apples' db/pages

# Output that's lost is reported, even if a statement was refused too.
code=0
echo 'ann: commit' | "$PROGRAM" run db 2> err >&- || code=$?
[ "$code" = 101 ] && [ -s err ] || { echo "lost output gave exit code $code"; exit 1; }
