#!/bin/sh
# Runs large scripts with keys through the built program. Each takes a few seconds at most, and
# would take many minutes if a key were found by a search.
set -eu
. "$(dirname "$0")/helpers.sh"
time_limit=40

# A million keyed rows are loaded out of order. A later run reads each, and lists them ten at a time.
"$PROGRAM" create carts
run carts 0 'print "a: begin"
  for (i = 0; i < 1000000; i++) printf "a: insert @cart-%06d \"%d\"\n", i * 7919 % 1000000, i * 7919 % 1000000
  print "a: commit"'
run carts 0 'print "a: begin"
  for (i = 0; i < 1000000; i++) printf "a: read @cart-%06d\n", i
  for (i = 0; i < 100000; i++) printf "a: list @cart-%05d\n", i'
[ "$(grep -c '^a: listed 10 rows$' out)" -eq 100000 ]
awk '/@/ { i = n++ % 1000000; if ($(NF - 1) != sprintf("@cart-%06d", i) || $NF != "\"" i "\"") exit 1 }
  END { exit n != 2000000 }' out

# Each of them gets a longer key, so that some texts move, while another transaction is open. The
# pages have no room for the rest. No number or text changes.
"$PROGRAM" rows carts > before
run carts 1 'print "a: begin\nb: begin\nb: read @cart-000000"
  for (i = 0; i < 1000000; i++) printf "a: rename @cart-%06d @basket-%06d\n", i, i
  print "a: commit"'
renamed=$(grep -c '^a: renamed' out)
grep -q 'kept on page' out
[ $((renamed + $(grep -c "^a: refused: the row's own page has no room" out))) -eq 1000000 ]
"$PROGRAM" rows carts > after
[ "$(grep -c @basket- after)" -eq "$renamed" ]
sed s/@basket-/@cart-/ after | cmp - before

# One row passes through 100,000 keys, each under a savepoint, and another is refused the old ones.
"$PROGRAM" create names
run names 1 'print "a: begin\nb: begin\na: insert @k0 \"tea\""
  for (i = 0; i < 100000; i++) {
    printf "a: savepoint s%d\na: rename @k%d @k%d\nb: insert @k%d \"\"\n", i, i, i + 1, i
  }
  print "a: rollback to s7\na: commit"'
[ "$(grep -c '^b: refused: key @k[0-9]* is held by a$' out)" -eq 100000 ]
[ "$("$PROGRAM" rows names)" = '0:0 @k7 "tea"' ]

# One key passes through 100,000 numbers, each under a savepoint, and another is refused it.
"$PROGRAM" create moves
run moves 1 'print "a: begin\nb: begin"
  for (i = 0; i < 100000; i++) {
    printf "a: insert @cart \"%d\"\na: savepoint s%d\n", i, i
    print "a: delete @cart\na: insert \"filler\"\nb: insert @cart \"\""
  }
  print "a: rollback to s7\na: commit"'
[ "$(grep -c '^b: refused: key @cart is held by a$' out)" -eq 100000 ]
[ "$("$PROGRAM" rows moves | grep @)" = '0:7 @cart "7"' ]

# The largest page takes the longest key with the largest text, and no more.
"$PROGRAM" create wide --page-size 32768
run wide 1 'text = "x"; while (length(text) < 32752) text = text text
  key = "@" substr(text, 1, 40)
  print "a: begin\na: insert " key " \"" substr(text, 1, 32711) "\""
  print "a: update " key " \"" substr(text, 1, 32712) "\"\na: commit"'
grep -qx 'a: refused: the row has 32753 bytes, and a page can hold at most 32752' out
"$PROGRAM" pages wide | grep -q '^page 0: 32768 used + 0 reserved + 0 free'
