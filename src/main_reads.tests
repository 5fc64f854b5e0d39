// What the command says when a row has changed since a transaction read it.
import server/scenarios
import ./main { commit_rows, commit_statements, expect_dialog, with_empty_second_page, with_store }

test "a checkout can't overwrite a commit that it never saw" with scenarios {
  with_store(64, () => {
    expect_dialog(1, """
      ann: begin                       | ann: began
      ann: insert "tea"                | ann: inserted 0:0
      ann: commit                      | ann: committed
      ann: begin                       | ann: began
      bob: begin                       | bob: began
      ann: read 0:0                    | ann: read 0:0 "tea"
      bob: read 0:0                    | bob: read 0:0 "tea"
      ann: update 0:0 "tea, jam"       | ann: updated 0:0
      ann: commit                      | ann: committed
      bob: update 0:0 "tea, figs"      | bob: refused: row 0:0 has changed since bob read it
      bob: read 0:0                    | bob: read 0:0 "tea, jam"
      bob: update 0:0 "tea, jam, figs" | bob: updated 0:0
      bob: commit                      | bob: committed
      rows                             | 0:0 "tea, jam, figs"
      """)
  })
}

test "a checkout can't delete a new cart that has the number of the one that it read"
    with scenarios {
  with_store(64, () => {
    commit_rows([`"tea, jam, figs"`])
    expect_dialog(1, """
      ann: begin                       | ann: began
      ann: insert "ann's cart"         | ann: inserted 0:1
      ann: commit                      | ann: committed
      bob: begin                       | bob: began
      bob: read 0:1                    | bob: read 0:1 "ann's cart"
      ann: begin                       | ann: began
      ann: delete 0:1                  | ann: deleted 0:1
      ann: commit                      | ann: committed
      bob: delete 0:1                  | bob: refused: there is no row 0:1
      bob: read 0:1                    | bob: refused: there is no row 0:1
      cat: begin                       | cat: began
      cat: insert "cat's cart"         | cat: inserted 0:1
      cat: commit                      | cat: committed
      bob: delete 0:1                  | bob: refused: row 0:1 has changed since bob read it
      bob: commit                      | bob: committed
      rows                             | 0:0 "tea, jam, figs"
                                       | 0:1 "cat's cart"
      """)
  })
}

test "a read outlasts savepoints and reads of one's own changes, but not its transaction"
    with scenarios {
  with_store(64, () => {
    commit_rows([`"tea, jam, figs"`, `"cat's cart"`])
    expect_dialog(1, """
      ann: begin                       | ann: began
      ann: read 0:1                    | ann: read 0:1 "cat's cart"
      ann: savepoint s                 | ann: set savepoint s
      ann: update 0:1 "mine"           | ann: updated 0:1
      ann: read 0:1                    | ann: read 0:1 "mine"
      ann: rollback to s               | ann: rolled back to s
      ann: update 0:1 "mine again"     | ann: updated 0:1
      ann: rollback to s               | ann: rolled back to s
      ann: read 0:0                    | ann: read 0:0 "tea, jam, figs"
      ann: rollback to s               | ann: rolled back to s
      bob: begin                       | bob: began
      bob: update 0:0 "rye"            | bob: updated 0:0
      bob: update 0:1 "oats"           | bob: updated 0:1
      bob: commit                      | bob: committed
      ann: release s                   | ann: released s
      ann: update 0:0 "late"           | ann: refused: row 0:0 has changed since ann read it
      ann: update 0:1 "late"           | ann: refused: row 0:1 has changed since ann read it
      ann: rollback                    | ann: rolled back
      ann: begin                       | ann: began
      ann: update 0:1 "barley"         | ann: updated 0:1
      ann: commit                      | ann: committed
      rows                             | 0:0 "rye"
                                       | 0:1 "barley"
      """)
  })
}

test "only the committed text counts, even if it was changed and changed back" with scenarios {
  with_store(64, () => {
    commit_rows([`"rye"`, `"barley"`])
    expect_dialog(0, """
      ann: begin                       | ann: began
      bob: begin                       | bob: began
      bob: update 0:0 "spelt"          | bob: updated 0:0
      ann: read 0:0                    | ann: read 0:0 "rye"
      bob: rollback                    | bob: rolled back
      ann: read 0:1                    | ann: read 0:1 "barley"
      bob: begin                       | bob: began
      bob: update 0:1 "rice"           | bob: updated 0:1
      bob: commit                      | bob: committed
      bob: begin                       | bob: began
      bob: update 0:1 "barley"         | bob: updated 0:1
      bob: commit                      | bob: committed
      ann: update 0:0 "rye, salt"      | ann: updated 0:0
      ann: update 0:1 "barley, malt"   | ann: updated 0:1
      ann: commit                      | ann: committed
      rows                             | 0:0 "rye, salt"
                                       | 0:1 "barley, malt"
      """)
  })
}

test "a row is refused as held, then as changed, whatever the new text's size" with scenarios {
  with_store(64, () => {
    commit_rows([`"rye, salt"`, `"barley, malt"`])
    expect_dialog(1, """
      ann: begin                       | ann: began
      ann: update 0:0 "12 eggs, 2 loaves, 1 kg of coffee"
                                       | ann: updated 0:0, kept on page 1
                                       |   page 0 refused: 24 bytes needed, 19 available
                                       |     45 used + 0 reserved + 19 free = 64
      ann: commit                      | ann: committed
      bob: begin                       | bob: began
      bob: read 0:0                    | bob: read 0:0 "12 eggs, 2 loaves, 1 kg of coffee"
      ann: begin                       | ann: began
      ann: update 0:0 "24 eggs, 2 loaves, 1 kg of coffee"
                                       | ann: updated 0:0, kept on page 1
                                       |   page 0 refused: 33 bytes needed, 28 available
                                       |     36 used + 0 reserved + 28 free = 64
      ann: commit                      | ann: committed
      cat: begin                       | cat: began
      cat: update 0:0 "no eggs"        | cat: updated 0:0
      bob: update 0:0 "6 eggs"         | bob: refused: row 0:0 is held by cat, who has changed it
      cat: rollback                    | cat: rolled back
      bob: update 0:0 "this text has more bytes than any page here can hold"
                                       | bob: refused: row 0:0 has changed since bob read it
      bob: delete 0:0                  | bob: refused: row 0:0 has changed since bob read it
      pages                            | page 0: 36 used + 0 reserved + 28 free = 64
                                       |   0:0 forward to 1:0
                                       |   0:1 "barley, malt"
                                       | page 1: 49 used + 0 reserved + 15 free = 64
                                       |   1:0 guest "24 eggs, 2 loaves, 1 kg of coffee"
      bob: commit                      | bob: committed
      """)
  })
}

test "a transaction may change a row that it inserted, whatever it once read at that number"
    with scenarios {
  with_store(64, () => {
    commit_rows([`""`, `"barley, malt"`])
    commit_statements([`update 0:0 "24 eggs, 2 loaves, 1 kg of coffee"`])
    expect_dialog(1, """
      ann: begin                       | ann: began
      ann: read 0:1                    | ann: read 0:1 "barley, malt"
      bob: begin                       | bob: began
      bob: delete 0:1                  | bob: deleted 0:1
      bob: commit                      | bob: committed
      ann: savepoint s                 | ann: set savepoint s
      ann: insert on 0 "new"           | ann: inserted 0:1
      ann: update 0:1 "newer"          | ann: updated 0:1
      ann: rollback to s               | ann: rolled back to s
      bob: begin                       | bob: began
      bob: insert on 0 "bob's"         | bob: inserted 0:1
      bob: commit                      | bob: committed
      ann: update 0:1 "newest"         | ann: refused: row 0:1 has changed since ann read it
      ann: commit                      | ann: committed
      rows                             | 0:0 "24 eggs, 2 loaves, 1 kg of coffee"
                                       | 0:1 "bob's"
      """)
  })
}

test "a change is checked against what was read under the name that it gives" with scenarios {
  with_store(64, () => {
    // Bob reads by number, and then the two keys trade numbers.
    expect_dialog(1, """
      ann: begin                       | ann: began
      ann: insert @a "tea"             | ann: inserted 0:0 @a
      ann: insert @b "jam"             | ann: inserted 0:1 @b
      ann: commit                      | ann: committed
      bob: begin                       | bob: began
      bob: read 0:0                    | bob: read 0:0 @a "tea"
      bob: read 0:1                    | bob: read 0:1 @b "jam"
      ann: begin                       | ann: began
      ann: delete @a                   | ann: deleted 0:0 @a
      ann: delete 0:1                  | ann: deleted 0:1 @b
      ann: insert @b "tea"             | ann: inserted 0:0 @b
      ann: insert @a "tea"             | ann: inserted 0:1 @a
      ann: commit                      | ann: committed
      bob: delete @b                   | bob: refused: row @b has changed since bob read it
      bob: delete 0:1                  | bob: refused: row 0:1 has changed since bob read it
      bob: savepoint s                 | bob: set savepoint s
      bob: update 0:0 "figs"           | bob: updated 0:0 @b
      bob: update @a "oats"            | bob: updated 0:1 @a
      # Now he holds both rows, so neither name is refused.
      bob: update @b "rye"             | bob: updated 0:0 @b
      bob: delete 0:1                  | bob: deleted 0:1 @a
      bob: rollback to s               | bob: rolled back to s
      bob: delete @b                   | bob: refused: row @b has changed since bob read it
      bob: read @a                     | bob: read 0:1 @a "tea"
      bob: delete 0:1                  | bob: deleted 0:1 @a
      bob: commit                      | bob: committed
      rows                             | 0:0 @b "tea"
      """)
  })
}

test "renaming a cart doesn't let a checkout overwrite a commit that it never saw" with scenarios {
  with_store(96, () => {
    expect_dialog(1, """
      ann: begin                       | ann: began
      ann: insert @guest "tea"         | ann: inserted 0:0 @guest
      ann: commit                      | ann: committed
      ann: begin                       | ann: began
      ann: read @guest                 | ann: read 0:0 @guest "tea"
      bob: begin                       | bob: began
      bob: update @guest "tea, jam"    | bob: updated 0:0 @guest
      bob: commit                      | bob: committed
      ann: rename @guest @new          | ann: renamed 0:0 @new
      ann: update @new "tea, figs"     | ann: refused: row @new has changed since ann read it
      ann: rename @new @cart           | ann: renamed 0:0 @cart
      ann: delete @cart                | ann: refused: row @cart has changed since ann read it
      ann: update 0:0 "tea, figs"      | ann: refused: row 0:0 has changed since ann read it
      ann: read @cart                  | ann: read 0:0 @cart "tea, jam"
      ann: update @cart "jam, figs"    | ann: updated 0:0 @cart
      ann: commit                      | ann: committed
      rows                             | 0:0 @cart "jam, figs"
      """)
  })
}

test "a read after a rename still counts when the rename has been undone" with scenarios {
  with_store(96, () => {
    commit_rows([`@cart "jam, figs"`])
    expect_dialog(1, """
      ann: begin                       | ann: began
      ann: savepoint s                 | ann: set savepoint s
      ann: rename 0:0 @new             | ann: renamed 0:0 @new
      ann: read @new                   | ann: read 0:0 @new "jam, figs"
      ann: rollback to s               | ann: rolled back to s
      bob: begin                       | bob: began
      bob: update @cart "rye"          | bob: updated 0:0 @cart
      bob: insert @old "oats"          | bob: inserted 0:1 @old
      bob: commit                      | bob: committed
      ann: delete @cart                | ann: refused: row @cart has changed since ann read it
      ann: commit                      | ann: committed
      rows                             | 0:0 @cart "rye"
                                       | 0:1 @old "oats"
      """)
  })
}

test "a row that takes over a key isn't checked against the row that had it" with scenarios {
  with_store(96, () => {
    commit_rows([`@cart "rye"`, `@old "oats"`])
    expect_dialog(0, """
      ann: begin                       | ann: began
      ann: read @old                   | ann: read 0:1 @old "oats"
      ann: delete @old                 | ann: deleted 0:1 @old
      ann: rename @cart @old           | ann: renamed 0:0 @old
      ann: update @old "rye, oats"     | ann: updated 0:0 @old
      ann: commit                      | ann: committed
      rows                             | 0:0 @old "rye, oats"
      """)
  })
}

test "what was read of a cart follows it through another checkout's renames" with scenarios {
  with_store(96, () => {
    // Ann has read neither new key, but she has read both rows.
    expect_dialog(1, """
      ann: begin                       | ann: began
      ann: insert @guest "tea"         | ann: inserted 0:0 @guest
      ann: insert "rye"                | ann: inserted 0:1
      ann: commit                      | ann: committed
      ann: begin                       | ann: began
      ann: read @guest                 | ann: read 0:0 @guest "tea"
      ann: read 0:1                    | ann: read 0:1 "rye"
      bob: begin                       | bob: began
      bob: update @guest "tea, jam"    | bob: updated 0:0 @guest
      bob: rename @guest @cart         | bob: renamed 0:0 @cart
      bob: rename 0:1 @a               | bob: renamed 0:1 @a
      bob: commit                      | bob: committed
      ann: update @cart "tea, figs"    | ann: refused: row @cart has changed since ann read it
      bob: begin                       | bob: began
      bob: rename @a @b                | bob: renamed 0:1 @b
      bob: update @b "oats"            | bob: updated 0:1 @b
      bob: commit                      | bob: committed
      ann: delete @b                   | ann: refused: row @b has changed since ann read it
      # Her latest read counts, even if the row gets back a key that she read earlier.
      ann: read @cart                  | ann: read 0:0 @cart "tea, jam"
      bob: begin                       | bob: began
      bob: rename @cart @guest         | bob: renamed 0:0 @guest
      bob: commit                      | bob: committed
      ann: update @guest "figs"        | ann: updated 0:0 @guest
      ann: commit                      | ann: committed
      rows                             | 0:0 @guest "figs"
                                       | 0:1 @b "oats"
      """)
  })
}

test "a key that was read on one row is still checked when another checkout passes it on"
    with scenarios {
  with_store(96, () => {
    commit_rows([`@guest "figs"`, `@b "oats"`])
    expect_dialog(1, """
      ann: begin                       | ann: began
      ann: read @guest                 | ann: read 0:0 @guest "figs"
      ann: read @b                     | ann: read 0:1 @b "oats"
      bob: begin                       | bob: began
      bob: rename @b @c                | bob: renamed 0:1 @c
      bob: rename @guest @b            | bob: renamed 0:0 @b
      bob: commit                      | bob: committed
      ann: update @b "oats, salt"      | ann: refused: row @b has changed since ann read it
      ann: update @c "oats, salt"      | ann: updated 0:1 @c
      ann: commit                      | ann: committed
      rows                             | 0:0 @b "figs"
                                       | 0:1 @c "oats, salt"
      """)
  })
}

test "a new row that has the number of one that was read is still unread when it's renamed"
    with scenarios {
  with_store(96, () => {
    commit_rows([`@b "figs"`, `@c "oats, salt"`])
    expect_dialog(0, """
      ann: begin                       | ann: began
      ann: read @b                     | ann: read 0:0 @b "figs"
      bob: begin                       | bob: began
      bob: delete @b                   | bob: deleted 0:0 @b
      bob: insert @d "ham"             | bob: inserted 0:0 @d
      bob: commit                      | bob: committed
      bob: begin                       | bob: began
      bob: rename @d @e                | bob: renamed 0:0 @e
      bob: commit                      | bob: committed
      ann: delete @e                   | ann: deleted 0:0 @e
      ann: commit                      | ann: committed
      """)
  })
}

test "another's rename doesn't let a stale update through, though the cart has a new number"
    with scenarios {
  with_store(128, () => {
    expect_dialog(1, """
      ann: begin                           | ann: began
      ann: insert "x"                      | ann: inserted 0:0
      ann: insert @guest-41 "tea"          | ann: inserted 0:1 @guest-41
      ann: delete 0:0                      | ann: deleted 0:0
      ann: commit                          | ann: committed
      bob: begin                           | bob: began
      bob: read @guest-41                  | bob: read 0:1 @guest-41 "tea"
      ann: begin                           | ann: began
      ann: delete @guest-41                | ann: deleted 0:1 @guest-41
      ann: insert @guest-41 "tea, jam"     | ann: inserted 0:0 @guest-41
      ann: commit                          | ann: committed
      bob: update @guest-41 "tea, figs"    | bob: refused: row @guest-41 has changed since bob read it
      ann: begin                           | ann: began
      ann: rename @guest-41 @cart-9        | ann: renamed 0:0 @cart-9
      ann: commit                          | ann: committed
      bob: update @cart-9 "tea, figs"      | bob: refused: row @cart-9 has changed since bob read it
      bob: delete @cart-9                  | bob: refused: row @cart-9 has changed since bob read it
      bob: read @cart-9                    | bob: read 0:0 @cart-9 "tea, jam"
      bob: update @cart-9 "tea, jam, figs" | bob: updated 0:0 @cart-9
      bob: commit                          | bob: committed
      rows                                 | 0:0 @cart-9 "tea, jam, figs"
      """)
  })
}

test "another's rename doesn't let a stale update through, though its new key was read too"
    with scenarios {
  with_store(128, () => {
    commit_rows([`@cart-9 "tea, jam, figs"`])

    // Bob reads the new key on another row, with the very text that the renamed one then gets.
    expect_dialog(1, """
      ann: begin                           | ann: began
      ann: update @cart-9 ""               | ann: updated 0:0 @cart-9
      ann: insert @guest-41 "tea"          | ann: inserted 0:1 @guest-41
      ann: commit                          | ann: committed
      bob: begin                           | bob: began
      bob: list @                          | bob: listed 2 rows
                                           |   0:0 @cart-9 ""
                                           |   0:1 @guest-41 "tea"
      ann: begin                           | ann: began
      ann: delete @cart-9                  | ann: deleted 0:0 @cart-9
      ann: update @guest-41 ""             | ann: updated 0:1 @guest-41
      ann: rename @guest-41 @cart-9        | ann: renamed 0:1 @cart-9
      ann: commit                          | ann: committed
      bob: update 0:1 "tea, figs"          | bob: refused: row 0:1 has changed since bob read it
      bob: update @cart-9 "tea, figs"      | bob: refused: row @cart-9 has changed since bob read it
      bob: list @cart-                     | bob: listed 1 row
                                           |   0:1 @cart-9 ""
      bob: update @cart-9 "figs"           | bob: updated 0:1 @cart-9
      bob: commit                          | bob: committed
      rows                                 | 0:1 @cart-9 "figs"
      """)
  })
}

test "a read that follows a rename replaces only those made on the row's number" with scenarios {
  with_store(128, () => {
    commit_rows([`@cart-7 "caviar, toast"`, `@cart-10 "figs, tea"`])
    expect_dialog(1, """
      bob: begin                           | bob: began
      bob: list @                          | bob: listed 2 rows
                                           |   0:1 @cart-10 "figs, tea"
                                           |   0:0 @cart-7 "caviar, toast"
      ann: begin                           | ann: began
      ann: update @cart-10 "figs"          | ann: updated 0:1 @cart-10
      ann: rename @cart-10 @cart-9         | ann: renamed 0:1 @cart-9
      ann: commit                          | ann: committed
      bob: read @cart-9                    | bob: read 0:1 @cart-9 "figs"
      ann: begin                           | ann: began
      ann: rename @cart-9 @cart-10         | ann: renamed 0:1 @cart-10
      ann: delete @cart-7                  | ann: deleted 0:0 @cart-7
      ann: insert @cart-7 "jam"            | ann: inserted 0:0 @cart-7
      ann: commit                          | ann: committed
      bob: update @cart-10 "figs, nuts"    | bob: updated 0:1 @cart-10
      bob: commit                          | bob: committed
      bob: begin                           | bob: began
      bob: list @                          | bob: listed 2 rows
                                           |   0:1 @cart-10 "figs, nuts"
                                           |   0:0 @cart-7 "jam"
      ann: begin                           | ann: began
      ann: delete @cart-7                  | ann: deleted 0:0 @cart-7
      ann: rename @cart-10 @cart-7         | ann: renamed 0:1 @cart-7
      ann: commit                          | ann: committed
      bob: update @cart-7 "jam, tea"       | bob: refused: row @cart-7 has changed since bob read it
      bob: read @cart-7                    | bob: read 0:1 @cart-7 "figs, nuts"
      bob: delete @cart-7                  | bob: deleted 0:1 @cart-7
      bob: insert @cart-9 "tea, jam"       | bob: inserted 0:0 @cart-9
      bob: commit                          | bob: committed
      rows                                 | 0:0 @cart-9 "tea, jam"
      """)
  })
}

test "a row's former key is the one before the first of a transaction's renames" with scenarios {
  with_empty_second_page(() => {
    // Bob's read of @b doesn't follow the row that has that key only between two renames. His read
    // of @c does follow the row that's inserted with it.
    expect_dialog(1, """
      ann: begin                         | ann: began
      ann: insert on 1 @b "rye"          | ann: inserted 1:0 @b
      ann: commit                        | ann: committed
      bob: begin                         | bob: began
      bob: read @b                       | bob: read 1:0 @b "rye"
      ann: begin                         | ann: began
      ann: delete @b                     | ann: deleted 1:0 @b
      ann: rename @a @b                  | ann: renamed 0:0 @b
      ann: rename @b @c                  | ann: renamed 0:0 @c
      ann: commit                        | ann: committed
      bob: update @c "oats"              | bob: updated 0:0 @c
      bob: commit                        | bob: committed
      bob: begin                         | bob: began
      bob: read @c                       | bob: read 0:0 @c "oats"
      ann: begin                         | ann: began
      ann: delete @c                     | ann: deleted 0:0 @c
      ann: insert on 1 @c "oats, jam"    | ann: inserted 1:0 @c
      ann: rename @c @t                  | ann: renamed 1:0 @t
      ann: rename @t @d                  | ann: renamed 1:0 @d
      ann: commit                        | ann: committed
      bob: update @d "oats, figs"        | bob: refused: row @d has changed since bob read it
      bob: read @d                       | bob: read 1:0 @d "oats, jam"
      bob: update @d "oats, jam, figs"   | bob: updated 1:0 @d
      bob: commit                        | bob: committed
      rows                               | 0:1 "12 eggs, 2 loaves, 1 kg of jam"
                                         | 1:0 @d "oats, jam, figs"
      """)
  })
}

test "a rename by number doesn't take another customer's cart" with scenarios {
  with_store(128, () => {
    commit_statements([`insert ""`, `insert @cart-9 "figs"`, "delete 0:0"])

    // It's refused as changed after it's refused as held, and before its key is looked at.
    expect_dialog(1, """
      ann: begin                           | ann: began
      ann: insert @guest-41 "tea"          | ann: inserted 0:0 @guest-41
      ann: commit                          | ann: committed
      bob: begin                           | bob: began
      bob: read 0:0                        | bob: read 0:0 @guest-41 "tea"
      ann: begin                           | ann: began
      ann: delete @guest-41                | ann: deleted 0:0 @guest-41
      ann: insert @cart-7 "caviar"         | ann: inserted 0:0 @cart-7
      ann: commit                          | ann: committed
      bob: rename 0:0 @cart-8              | bob: refused: row 0:0 has changed since bob read it
      bob: rename 0:0 @cart-9              | bob: refused: row 0:0 has changed since bob read it
      ann: begin                           | ann: began
      ann: update @cart-7 "caviar, toast"  | ann: updated 0:0 @cart-7
      bob: rename 0:0 @cart-8              | bob: refused: row 0:0 is held by ann, who has changed it
      ann: commit                          | ann: committed
      bob: read 0:0                        | bob: read 0:0 @cart-7 "caviar, toast"
      bob: rename 0:0 @cart-70             | bob: renamed 0:0 @cart-70
      bob: commit                          | bob: committed
      rows                                 | 0:0 @cart-70 "caviar, toast"
                                           | 0:1 @cart-9 "figs"
      """)
  })
}

test "a rename by key is never refused as changed" with scenarios {
  with_store(128, () => {
    commit_rows([`@cart-70 "caviar, toast"`, `@cart-9 "figs"`])
    expect_dialog(1, """
      bob: begin                           | bob: began
      bob: read @cart-9                    | bob: read 0:1 @cart-9 "figs"
      ann: begin                           | ann: began
      ann: update @cart-9 "figs, tea"      | ann: updated 0:1 @cart-9
      ann: commit                          | ann: committed
      bob: rename @cart-9 @cart-10         | bob: renamed 0:1 @cart-10
      bob: update @cart-10 "figs, jam"     | bob: refused: row @cart-10 has changed since bob read it
      bob: rename 0:1 @cart-11             | bob: refused: row 0:1 has changed since bob read it
      bob: rename 0:0 @cart-7              | bob: renamed 0:0 @cart-7
      bob: commit                          | bob: committed
      rows                                 | 0:0 @cart-7 "caviar, toast"
                                           | 0:1 @cart-10 "figs, tea"
      """)
  })
}
