#!/bin/sh
# Runs large scripts through the built program.
set -eu
. "$(dirname "$0")/helpers.sh"

# One transaction deletes 111,000 rows, 37 to a page, and another can use none of their room.
"$PROGRAM" create carts
run carts 0 'print "a: begin"
  for (i = 0; i < 111000; i++) printf "a: insert \"%0100d\"\n", i
  print "a: commit"'
"$PROGRAM" rows carts > before
[ "$(wc -l < before)" -eq 111000 ]
run carts 137 'print "a: begin\nb: begin"
  for (i = 0; i < 111000; i++) printf "a: delete %d:%d\nb: insert \"%0100d\"\n", i / 37, i % 37, i
  print "b: commit\ncheckpoint\nkill"'
"$PROGRAM" rows carts > after 2> err
head -n 111000 after | cmp - before
[ "$(wc -l < after)" -eq 222000 ]
[ "$("$PROGRAM" pages carts 2> err | grep -c '^page .* = 4096$')" -eq 6000 ]

# One transaction reads 111,000 rows, and is refused just the half that another then changes.
run carts 1 'print "a: begin\nb: begin"
  for (i = 0; i < 111000; i++) printf "a: read %d:%d\n", i / 37, i % 37
  for (i = 0; i < 111000; i += 2) printf "b: update %d:%d \"%0100d\"\n", i / 37, i % 37, i + 1
  print "b: commit"
  for (i = 0; i < 111000; i++) printf "a: delete %d:%d\n", i / 37, i % 37
  print "a: commit"'
[ "$(grep -c '^a: refused: row .* has changed since a read it$' out)" -eq 55500 ]
[ "$("$PROGRAM" rows carts | grep -c '^[0-9]*:[0-9]* "0*[0-9]*[13579]"$')" -eq 111000 ]
[ "$("$PROGRAM" rows carts | wc -l)" -eq 166500 ]

# 100,000 savepoints on one row are undone one by one.
"$PROGRAM" create savepoints
run savepoints 0 'print "a: begin\na: insert \"first\""
  for (i = 0; i < 100000; i++) printf "a: savepoint s%d\na: update 0:0 \"%0" (i % 50 + 1) "d\"\n", i, i
  for (i = 99999; i >= 0; i--) printf "a: %s s%d\n", i % 2 ? "release" : "rollback to", i
  print "a: commit"'
[ "$("$PROGRAM" rows savepoints)" = '0:0 "first"' ]

# Reading a row takes no longer for the savepoints that its holder has. This takes under a second.
"$PROGRAM" create readers
time_limit=20
run readers 0 'print "a: begin\na: insert \"first\"\na: commit\na: begin\nb: begin"
  for (i = 0; i < 400000; i++) print "a: savepoint s\na: update 0:0 \"later\"\nb: read 0:0"'
[ "$(grep -c '^b: read 0:0 "first"$' out)" -eq 400000 ]
time_limit=0

# The largest page takes the largest row, or a row in every slot.
"$PROGRAM" create wide --page-size 32768
run wide 0 'text = "x"; while (length(text) < 32752) text = text text
  print "a: begin\na: insert \"" substr(text, 1, 32752) "\""
  for (i = 0; i < 4095; i++) print "a: insert \"\""
  print "a: commit"'
[ "$("$PROGRAM" pages wide | grep -c '^page [01]: 32768 used + 0 reserved + 0 free')" -eq 2 ]

# The log is cut down as commits go on, and not just at the end of a run.
"$PROGRAM" create busy --page-size 64
run busy 137 'print "a: begin\na: insert \"\"\na: commit"
  for (i = 1; i <= 2000; i++) printf "a: begin\na: update 0:0 \"%d\"\na: commit\n", i
  print "kill"'
[ "$(wc -c < busy/log)" -lt 65000 ]
[ "$("$PROGRAM" rows busy)" = '0:0 "2000"' ]
