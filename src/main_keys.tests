// Finding, listing and renaming rows by their keys, through the command.
import server/scenarios { CommandResult }
import ./main { commit_rows, commit_statements, expect_dialog, failure, run_lines, with_store }

// The first three rows leave 7 bytes free on page 0, so @Gift is at 1:0.
fn with_carts(scene: fn()) {
  with_store(64, () => {
    commit_rows([`@cart-9 "tea"`, `"note"`, `@cart-10 "jam"`, `@Gift "card"`])
    scene()
  })
}

test "rows are found and listed by their keys" with scenarios {
  with_store(64, () => {
    expect_dialog(1, """
      ann: begin                       | ann: began
      ann: insert @cart-9 "tea"        | ann: inserted 0:0 @cart-9
      ann: insert "note"               | ann: inserted 0:1
      ann: insert on 0 @cart-10 "jam"  | ann: inserted 0:2 @cart-10
      ann: insert @Gift "card"         | ann: inserted 1:0 @Gift
                                       |   page 0 refused: 17 bytes needed, 7 available
                                       |     57 used + 0 reserved + 7 free = 64
      ann: insert @cart-9 "figs"       | ann: refused: row @cart-9 already exists
      ann: read @cart-9                | ann: read 0:0 @cart-9 "tea"
      ann: read 0:2                    | ann: read 0:2 @cart-10 "jam"
      ann: read @gift                  | ann: refused: there is no row @gift
      ann: list @cart-                 | ann: listed 2 rows
                                       |   0:2 @cart-10 "jam"
                                       |   0:0 @cart-9 "tea"
      ann: list @                      | ann: listed 3 rows
                                       |   1:0 @Gift "card"
                                       |   0:2 @cart-10 "jam"
                                       |   0:0 @cart-9 "tea"
      ann: list @x                     | ann: listed 0 rows
      ann: commit                      | ann: committed
      rows                             | 0:0 @cart-9 "tea"
                                       | 0:1 "note"
                                       | 0:2 @cart-10 "jam"
                                       | 1:0 @Gift "card"
      pages                            | page 0: 57 used + 0 reserved + 7 free = 64
                                       |   0:0 @cart-9 "tea"
                                       |   0:1 "note"
                                       |   0:2 @cart-10 "jam"
                                       | page 1: 25 used + 0 reserved + 39 free = 64
                                       |   1:0 @Gift "card"
      """)
  })
}

test "a key is refused to others for as long as a rollback could bring it back" with scenarios {
  with_carts(() => {
    expect_dialog(1, """
      ann: begin                       | ann: began
      bob: begin                       | bob: began
      ann: delete @Gift                | ann: deleted 1:0 @Gift
      bob: read @Gift                  | bob: read 1:0 @Gift "card"
      bob: update @Gift "bow"          | bob: refused: row @Gift is held by ann, who has changed it
      bob: insert @Gift "bow"          | bob: refused: row @Gift already exists
      ann: insert @new "a"             | ann: inserted 1:0 @new
      bob: read @new                   | bob: refused: there is no row @new
      bob: insert on 9 @new "b"        | bob: refused: there is no page 9
      bob: insert @new "b"             | bob: refused: key @new is held by ann
      ann: savepoint s                 | ann: set savepoint s
      ann: delete @new                 | ann: deleted 1:0 @new
      bob: insert @new "b"             | bob: refused: key @new is held by ann
      ann: rollback to s               | ann: rolled back to s
      ann: list @                      | ann: listed 3 rows
                                       |   0:2 @cart-10 "jam"
                                       |   0:0 @cart-9 "tea"
                                       |   1:0 @new "a"
      ann: delete @new                 | ann: deleted 1:0 @new
      ann: release s                   | ann: released s
      bob: insert @new "b"             | bob: inserted 1:1 @new
      ann: insert @Gift "box"          | ann: inserted 1:0 @Gift
      ann: rollback                    | ann: rolled back
      bob: list @G                     | bob: listed 1 row
                                       |   1:0 @Gift "card"
      bob: rollback                    | bob: rolled back
      rows                             | 0:0 @cart-9 "tea"
                                       | 0:1 "note"
                                       | 0:2 @cart-10 "jam"
                                       | 1:0 @Gift "card"
      """)
  })
}

test "a key stays on its row's own page when the text moves" with scenarios {
  with_carts(() => {
    expect_dialog(1, """
      ann: begin                       | ann: began
      ann: update @cart-9 "tea, jam, figs, oats, rice, salt, 12 eggs!"
                                       | ann: refused: the row has 49 bytes, and a page can hold at most 48
      ann: update @cart-9 "tea, jam, figs, oats, rice, salt, 12 eggs"
                                       | ann: updated 0:0 @cart-9, kept on page 2
                                       |   page 0 refused: 38 bytes needed, 7 available
                                       |     57 used + 0 reserved + 7 free = 64
      pages                            | page 0: 54 used + 3 reserved + 7 free = 64
                                       |   3 reserved for ann's rollback
                                       |   0:0 @cart-9 forward to 2:0, held by ann
                                       |   0:1 "note"
                                       |   0:2 @cart-10 "jam"
                                       | page 1: 25 used + 0 reserved + 39 free = 64
                                       |   1:0 @Gift "card"
                                       | page 2: 57 used + 0 reserved + 7 free = 64
                                       |   2:0 guest "tea, jam, figs, oats, rice, salt, 12 eggs", held by ann
      ann: commit                      | ann: committed
      ann: begin                       | ann: began
      ann: read @cart-9                | ann: read 0:0 @cart-9 "tea, jam, figs, oats, rice, salt, 12 eggs"
      ann: update 0:0 "tea"            | ann: updated 0:0 @cart-9
      ann: commit                      | ann: committed
      pages                            | page 0: 57 used + 0 reserved + 7 free = 64
                                       |   0:0 @cart-9 "tea"
                                       |   0:1 "note"
                                       |   0:2 @cart-10 "jam"
                                       | page 1: 25 used + 0 reserved + 39 free = 64
                                       |   1:0 @Gift "card"
                                       | page 2: 8 used + 0 reserved + 56 free = 64
      rows                             | 0:0 @cart-9 "tea"
                                       | 0:1 "note"
                                       | 0:2 @cart-10 "jam"
                                       | 1:0 @Gift "card"
      """)
  })
}

test "a listing counts as a read, even of a key that then moves to another number" with scenarios {
  with_carts(() => {
    expect_dialog(1, """
      ann: begin                       | ann: began
      bob: begin                       | bob: began
      bob: list @cart-                 | bob: listed 2 rows
                                       |   0:2 @cart-10 "jam"
                                       |   0:0 @cart-9 "tea"
      ann: delete @cart-9              | ann: deleted 0:0 @cart-9
      ann: insert on 1 @cart-9 "milk"  | ann: inserted 1:1 @cart-9
      ann: update @cart-10 "ham"       | ann: updated 0:2 @cart-10
      ann: commit                      | ann: committed
      bob: update @cart-9 "tea, figs"  | bob: refused: row @cart-9 has changed since bob read it
      bob: delete 0:2                  | bob: refused: row 0:2 has changed since bob read it
      bob: read 1:1                    | bob: read 1:1 @cart-9 "milk"
      bob: update @cart-9 "milk, figs" | bob: updated 1:1 @cart-9
      bob: commit                      | bob: committed
      rows                             | 0:1 "note"
                                       | 0:2 @cart-10 "ham"
                                       | 1:0 @Gift "card"
                                       | 1:1 @cart-9 "milk, figs"
      """)
  })
}

test "a kill takes away the keys that weren't committed, and brings back a deleted one"
    with scenarios {
  with_carts(() => {
    // The first of these adds page 2, which is then left empty.
    commit_statements([
      `update @cart-9 "tea, jam, figs, oats, rice, salt, 12 eggs"`,
      "delete @cart-9",
      `insert on 1 @cart-9 "milk, figs"`,
      `update @cart-10 "ham"`,
    ])

    expect_dialog(137, """
      ann: begin                       | ann: began
      ann: delete @Gift                | ann: deleted 1:0 @Gift
      ann: insert @lost "x"            | ann: inserted 1:0 @lost
      bob: begin                       | bob: began
      bob: insert @kept "y"            | bob: inserted 2:0 @kept
      bob: commit                      | bob: committed
      checkpoint                       | checkpointed
      kill
      """)

    expect_dialog(
      1,
      """
        cat: begin                       | cat: began
        cat: list @                      | cat: listed 4 rows
                                         |   1:0 @Gift "card"
                                         |   0:2 @cart-10 "ham"
                                         |   1:1 @cart-9 "milk, figs"
                                         |   2:0 @kept "y"
        cat: insert @Gift "bow"          | cat: refused: row @Gift already exists
        cat: insert @lost "z"            | cat: inserted 2:1 @lost
        cat: commit                      | cat: committed
        """,
      stderr: "pagestore: recovery rolled back ann\n",
    )
  })
}

test "a key that's too long is a mistake in the script" with scenarios {
  with_store(64, () => {
    expect run_lines("ann: begin; ann: insert @{"k".repeat(41)} \"\"; ann: commit")
      == CommandResult {
        ..failure(2, "line 2: a key is @ and then 1 to 40 ASCII letters, digits, - or _"),
        stdout: "ann: began\n",
      }
  })
}

test "others see a row's new key once it's committed" with scenarios {
  with_store(96, () => {
    expect_dialog(1, """
      ann: begin                          | ann: began
      ann: insert @guest-41 "tea"         | ann: inserted 0:0 @guest-41
      ann: insert "jam"                   | ann: inserted 0:1
      ann: commit                         | ann: committed
      ann: begin                          | ann: began
      bob: begin                          | bob: began
      ann: rename @guest-41 @customer-9   | ann: renamed 0:0 @customer-9
      ann: read @customer-9               | ann: read 0:0 @customer-9 "tea"
      ann: read @guest-41                 | ann: refused: there is no row @guest-41
      bob: read @guest-41                 | bob: read 0:0 @guest-41 "tea"
      bob: read @customer-9               | bob: refused: there is no row @customer-9
      ann: commit                         | ann: committed
      bob: read @customer-9               | bob: read 0:0 @customer-9 "tea"
      bob: read @guest-41                 | bob: refused: there is no row @guest-41
      bob: commit                         | bob: committed
      pages                               | page 0: 41 used + 0 reserved + 55 free = 96
                                          |   0:0 @customer-9 "tea"
                                          |   0:1 "jam"
      rows                                | 0:0 @customer-9 "tea"
                                          | 0:1 "jam"
      """)
  })
}

test "a renamed row needn't have had a key, and an old key can be used again" with scenarios {
  with_store(96, () => {
    commit_rows([`@guest-41 "tea"`, `"jam"`])
    commit_statements(["rename @guest-41 @customer-9"])
    expect_dialog(0, """
      ann: begin                          | ann: began
      ann: rename 0:1 @b                  | ann: renamed 0:1 @b
      ann: rename 0:0 @c                  | ann: renamed 0:0 @c
      ann: rename @b @d                   | ann: renamed 0:1 @d
      ann: list @                         | ann: listed 2 rows
                                          |   0:0 @c "tea"
                                          |   0:1 @d "jam"
      ann: commit                         | ann: committed
      bob: begin                          | bob: began
      bob: insert @guest-41 "figs"        | bob: inserted 0:2 @guest-41
      bob: commit                         | bob: committed
      rows                                | 0:0 @c "tea"
                                          | 0:1 @d "jam"
                                          | 0:2 @guest-41 "figs"
      pages                               | page 0: 55 used + 0 reserved + 41 free = 96
                                          |   0:0 @c "tea"
                                          |   0:1 @d "jam"
                                          |   0:2 @guest-41 "figs"
      rows                                | 0:0 @c "tea"
                                          | 0:1 @d "jam"
                                          | 0:2 @guest-41 "figs"
      """)
  })
}

test "a rename's row is refused as an update's is, and then its key as an insert's is"
    with scenarios {
  with_store(96, () => {
    commit_rows([`@c "tea"`, `@d "jam"`, `@guest-41 "figs"`])
    expect_dialog(1, """
      ann: begin                          | ann: began
      bob: begin                          | bob: began
      ann: rename @nobody @c              | ann: refused: there is no row @nobody
      ann: rename 0:7 @e                  | ann: refused: there is no row 0:7
      bob: update @d "ham"                | bob: updated 0:1 @d
      ann: rename @d @c                   | ann: refused: row @d is held by bob, who has changed it
      ann: rename 0:1 @e                  | ann: refused: row 0:1 is held by bob, who has changed it
      ann: rename @c @guest-41            | ann: refused: row @guest-41 already exists
      ann: rename @c @c                   | ann: refused: row @c already exists
      bob: insert @e ""                   | bob: inserted 0:3 @e
      ann: rename @c @e                   | ann: refused: key @e is held by bob
      bob: delete @e                      | bob: deleted 0:3 @e
      bob: commit                         | bob: committed
      ann: rename @c @e                   | ann: renamed 0:0 @e
      ann: commit                         | ann: committed
      rows                                | 0:0 @e "tea"
                                          | 0:1 @d "ham"
                                          | 0:2 @guest-41 "figs"
      """)
  })
}

test "a longer key can send the text to another page" with scenarios {
  with_store(96, () => {
    commit_rows([`@e "tea"`, `@d "ham"`, `@guest-41 "figs"`])
    expect_dialog(1, """
      ann: begin                          | ann: began
      ann: update @e "12 eggs, 2 loaves, 1 kg coffee, 6 lemons"
                                          | ann: updated 0:0 @e
      ann: commit                         | ann: committed
      ann: begin                          | ann: began
      ann: rename @e @ThisKeyHasFortyLettersAfterItsFirstSign1
                                          | ann: refused: the row has 81 bytes, and a page can hold at most 80
      ann: rename @e @customer-10         | ann: renamed 0:0 @customer-10, kept on page 1
                                          |   page 0 refused: 10 bytes needed, 4 available
                                          |     92 used + 0 reserved + 4 free = 96
      ann: read 0:0                       | ann: read 0:0 @customer-10 "12 eggs, 2 loaves, 1 kg coffee, 6 lemons"
      ann: commit                         | ann: committed
      pages                               | page 0: 62 used + 0 reserved + 34 free = 96
                                          |   0:0 @customer-10 forward to 1:0
                                          |   0:1 @d "ham"
                                          |   0:2 @guest-41 "figs"
                                          | page 1: 56 used + 0 reserved + 40 free = 96
                                          |   1:0 guest "12 eggs, 2 loaves, 1 kg coffee, 6 lemons"
      rows                                | 0:0 @customer-10 "12 eggs, 2 loaves, 1 kg coffee, 6 lemons"
                                          | 0:1 @d "ham"
                                          | 0:2 @guest-41 "figs"
      """)
  })
}

test "a shorter key can bring the text home, and outlasts a kill" with scenarios {
  with_store(96, () => {
    commit_rows([`@e "12 eggs, 2 loaves, 1 kg coffee, 6 lemons"`, `@d "ham"`, `@guest-41 "figs"`])
    commit_statements(["rename @e @customer-10"])
    expect_dialog(137, """
      bob: begin                          | bob: began
      bob: rename @customer-10 @customer-11
                                          | bob: renamed 0:0 @customer-11, kept on page 1
                                          |   page 0 refused: 40 bytes needed, 34 available
                                          |     62 used + 0 reserved + 34 free = 96
      bob: commit                         | bob: committed
      bob: begin                          | bob: began
      bob: rename @customer-11 @f         | bob: renamed 0:0 @f
      bob: commit                         | bob: committed
      pages                               | page 0: 92 used + 0 reserved + 4 free = 96
                                          |   0:0 @f "12 eggs, 2 loaves, 1 kg coffee, 6 lemons"
                                          |   0:1 @d "ham"
                                          |   0:2 @guest-41 "figs"
                                          | page 1: 8 used + 0 reserved + 88 free = 96
      kill
      """)

    expect_dialog(0, """
      ann: begin                          | ann: began
      ann: list @                         | ann: listed 3 rows
                                          |   0:1 @d "ham"
                                          |   0:0 @f "12 eggs, 2 loaves, 1 kg coffee, 6 lemons"
                                          |   0:2 @guest-41 "figs"
      ann: commit                         | ann: committed
      """)
  })
}

test "a new key without its @ is a mistake in the script" with scenarios {
  with_store(64, () => {
    commit_rows([`@f "tea"`])
    expect run_lines("ann: begin; ann: list @; ann: rename @f cart-9; ann: commit")
      == CommandResult {
        ..failure(2, "line 3: a key is @ and then 1 to 40 ASCII letters, digits, - or _"),
        stdout: "ann: began\nann: listed 1 row\n  0:0 @f \"tea\"\n",
      }
  })
}

test "a new key needs room on its row's own page" with scenarios {
  with_store(64, () => {
    // Bob's rollback needs the room, so the rename is refused, and holds neither row nor key.
    expect_dialog(1, """
      ann: begin                          | ann: began
      ann: insert @a "tea"                | ann: inserted 0:0 @a
      ann: insert "12 eggs, 2 loaves, 1 kg of jam"
                                          | ann: inserted 0:1
      ann: commit                         | ann: committed
      ann: begin                          | ann: began
      bob: begin                          | bob: began
      bob: update 0:1 "12 eggs, 2 loaves" | bob: updated 0:1
      ann: rename @a @customer-9          | ann: refused: the row's own page has no room for @customer-9
                                          |   page 0 refused: 6 bytes needed, 5 available
                                          |     46 used + 13 reserved + 5 free = 64
                                          |     13 reserved for bob's rollback
      bob: rename @a @customer-9          | bob: renamed 0:0 @customer-9
      bob: rollback                       | bob: rolled back
      pages                               | page 0: 59 used + 0 reserved + 5 free = 64
                                          |   0:0 @a "tea"
                                          |   0:1 "12 eggs, 2 loaves, 1 kg of jam"
      # A key that's one byte shorter fills the page, once the text has left it.
      ann: rename @a @customer9           | ann: renamed 0:0 @customer9, kept on page 1
                                          |   page 0 refused: 8 bytes needed, 5 available
                                          |     59 used + 0 reserved + 5 free = 64
      ann: rename 0:0 @customer-9         | ann: refused: the row's own page has no room for @customer-9
                                          |   page 0 refused: 1 byte needed, 0 available
                                          |     64 used + 0 reserved + 0 free = 64
      ann: commit                         | ann: committed
      rows                                | 0:0 @customer9 "tea"
                                          | 0:1 "12 eggs, 2 loaves, 1 kg of jam"
      """)
  })
}

test "a renamed row's text isn't given the room that its key needs" with scenarios {
  with_store(64, () => {
    expect_dialog(0, """
      ann: begin                          | ann: began
      ann: insert "tea"                   | ann: inserted 0:0
      ann: insert "12 eggs, 2 loaves"     | ann: inserted 0:1
      ann: rename 0:0 @customer-1234567890123
                                          | ann: renamed 0:0 @customer-1234567890123, kept on page 1
                                          |   page 0 refused: 23 bytes needed, 20 available
                                          |     44 used + 0 reserved + 20 free = 64
      ann: commit                         | ann: committed
      pages                               | page 0: 64 used + 0 reserved + 0 free = 64
                                          |   0:0 @customer-1234567890123 forward to 1:0
                                          |   0:1 "12 eggs, 2 loaves"
                                          | page 1: 19 used + 0 reserved + 45 free = 64
                                          |   1:0 guest "tea"
      """)
  })
}
