// These tests run the real main on a simulated machine. This file has the helpers for that, and the
// command's basic cases. Each of the main_*.tests files has one further subject.
import server/scenarios {
  CommandResult, HostProcess, read_file_bytes, run_command, start_command, write_file,
}

const carts: [u8] = embed "../examples/carts.txt"

// Runs a test's commands on a machine that has the program, and no store.
pub fn with_machine(scene: fn()) { scenarios.run(main, autostart: false, scene) }

// The same, with an empty store in the folder db.
pub fn with_store(page_size: Int, scene: fn()) {
  with_machine(() => {
    expect run_command("create db --page-size {page_size}") == CommandResult {}
    scene()
  })
}

// The same, with two committed rows that fill page 0, which has 64 bytes.
pub fn with_full_page(scene: fn()) {
  with_store(64, () => {
    commit_rows([`"apples, pears, plums"`, `"bread, butter, honey"`])
    scene()
  })
}

// The same, with too little room on page 0 for any more rows, and nothing on page 1.
pub fn with_empty_second_page(scene: fn()) {
  with_store(64, () => {
    commit_rows([`@a "tea"`, `"12 eggs, 2 loaves, 1 kg of jam"`, `"adds page 1"`])
    commit_statements(["delete 1:0"])
    scene()
  })
}

// So that a short script fits on one line of a test, "; " can stand for a line break.
fn with_line_breaks(script: Str) -> Text { script.replace("; ", "\n") }

pub fn run_lines(script: Str, store: Str = "db") -> CommandResult {
  run_command("run {store}", input: with_line_breaks(script))
}

// Commits these statements, as one transaction in a run of its own.
pub fn commit_statements(statements: [Text], store: Str = "db") {
  lines = statements.map(statement => "a: {statement}").join("; ")
  expect run_lines("a: begin; {lines}; a: commit", store).exit_code == 0
}

// Each row is written as it would be after `insert`.
pub fn commit_rows(rows: [Str], store: Str = "db") {
  commit_statements(rows.map(row => "insert {row}"), store)
}

// Runs the script that's left of the bars, which has to print what's right of them. If it ends with
// `rows`, then a later command has to find those same rows in the files.
pub fn expect_dialog(exit_code: Int, dialog: Str, stderr: Text = "") {
  var script = "", stdout = "", last_answer_at = 0
  for line in dialog.lines() {
    (typed, printed) = line.cut_text("| ")
    if not typed.is_blank() {
      script.add("{typed.trim()}\n")
      last_answer_at = stdout.size
    }

    if printed is some(text) { stdout.add("{text}\n") }
  }

  expect run_lines(script) == CommandResult { exit_code, stdout, stderr }
  if script.lines().last() == "rows" {
    expect run_command("rows db") == CommandResult { stdout: stdout[last_answer_at..] }
  }
}

// Starts a run, and returns once it has printed `last_answer` and is waiting for more lines.
pub fn start_run(script: Str, last_answer: Str) -> HostProcess {
  process = start_command("run db")
  type_lines(process, script)
  expect scenarios.becomes_true(1s, () => process.stdout().ends_with("{last_answer}\n"))
  process
}

pub fn type_lines(process: HostProcess, script: Str) {
  process.type_text("{with_line_breaks(script)}\n")
}

pub fn failure(exit_code: Int, message: Str) -> CommandResult {
  CommandResult { exit_code, stderr: "pagestore: {message}\n" }
}

pub fn store_file(name: Str) -> List<u8> {
  read_file_bytes("db/{name}") else panic("a store has both files")
}

test "the README's example" with scenarios {
  with_store(128, () => {
    write_file("carts.txt", carts)
    stdout = """
      shop: began
      shop: inserted 0:0
      shop: inserted 0:1
      shop: committed
      ann: began
      ann: updated 0:0
      bob: began
      bob: inserted 1:0
        page 0 refused: 30 bytes needed, 24 available
          68 used + 36 reserved + 24 free = 128
          36 reserved for ann's rollback
      ann: inserted 0:2
      bob: refused: row 0:0 is held by ann, who has changed it
      bob: committed
      page 0: 94 used + 10 reserved + 24 free = 128
        10 reserved for ann's rollback
        0:0 "ann: 12 eggs", held by ann
        0:1 "bob: 1 teapot, 4 cups, 4 saucers"
        0:2 "ann: coupon SPRING", held by ann
      page 1: 38 used + 0 reserved + 90 free = 128
        1:0 "bob: gift wrap, 1 card"
      checkpointed

      """
    expect run_command("run db carts.txt") == CommandResult { exit_code: 137, stdout }

    rows = """
      0:0 "ann: 12 eggs, 2 loaves, 1 kg of coffee, 6 lemons"
      0:1 "bob: 1 teapot, 4 cups, 4 saucers"
      1:0 "bob: gift wrap, 1 card"

      """
    recovered = CommandResult { stdout: rows, stderr: "pagestore: recovery rolled back ann\n" }
    expect run_command("rows db") == recovered
    expect run_lines("rows") == recovered
    expect run_command("rows db") == CommandResult { stdout: rows }
  })
}

test "a script in a file can have comments and blank lines, and goes on after refusals"
    with scenarios {
  with_store(64, () => {
    script = """
      # A script can be kept in a file, with comments and blank lines.

      ann: begin
      ann: begin
      bob: commit
      ann: insert @a "tea"
      ann: insert "12 eggs, 2 loaves, 1 kg of jam"
      ann: commit
      ann: begin
      ann: update @a "tea, jam"
      ann: savepoint full
      ann: update 0:1 "12 eggs"
      ann: release other
      bob: begin
      bob: insert on 0 "figs"
      bob: rename @a @b
      ann: rollback to full
      ann: rename @a @customer-9
      pages

      """
    write_file("carts.txt", script)

    stdout = """
      ann: began
      ann: refused: ann already has an open transaction
      bob: refused: bob has no open transaction
      ann: inserted 0:0 @a
      ann: inserted 0:1
      ann: committed
      ann: began
      ann: updated 0:0 @a
      ann: set savepoint full
      ann: updated 0:1
      ann: refused: ann has no savepoint other
      bob: began
      bob: inserted 1:0
        page 0 refused: 12 bytes needed, 0 available
          41 used + 23 reserved + 0 free = 64
          23 reserved for ann's rollback to full
      bob: refused: row @a is held by ann, who has changed it
      ann: rolled back to full
      ann: refused: the row's own page has no room for @customer-9
        page 0 refused: 1 byte needed, 0 available
          64 used + 0 reserved + 0 free = 64
      page 0: 64 used + 0 reserved + 0 free = 64
        0:0 @a "tea, jam", held by ann
        0:1 "12 eggs, 2 loaves, 1 kg of jam"
      page 1: 20 used + 0 reserved + 44 free = 64
        1:0 "figs", held by bob
      ann: rolled back, since the script has ended
      bob: rolled back, since the script has ended

      """
    expect run_command("run db carts.txt") == CommandResult { exit_code: 1, stdout }
  })
}

test "a page that has the bytes refuses a row if its empty slots are all held, and says so"
    with scenarios {
  with_empty_second_page(() => {
    // Each of Ann's seven savepoints has one row on page 1, in a different slot.
    var dialog = "ann: begin | ann: began\n"
    for last in 0..7 {
      for slot in 0..=last {
        dialog.add("ann: insert on 1 \"\" | ann: inserted 1:{slot}\n")
      }

      for slot in 0..last { dialog.add("ann: delete 1:{slot} | ann: deleted 1:{slot}\n") }
      dialog.add("ann: savepoint s | ann: set savepoint s\n")
      dialog.add("ann: delete 1:{last} | ann: deleted 1:{last}\n")
    }

    dialog.add("""
      bob: begin          | bob: began
      bob: insert on 1 "" | bob: inserted 2:0
                          |   page 1 refused: every empty slot is held for the undo of ann
                          |     8 used + 8 reserved + 48 free = 64
                          |     8 reserved for ann's rollback to s
      ann: rollback       | ann: rolled back
      bob: insert on 1 "" | bob: inserted 1:0
      bob: rollback       | bob: rolled back
      """)
    expect_dialog(0, dialog)
  })
}

test "a row that has outgrown its page is found again by a later run" with scenarios {
  with_store(64, () => {
    long = "x".repeat(40)
    _ = run_lines(
      "a: begin; a: insert \"\"; a: insert \"tea\"; a: update 0:0 \"{long}\"; a: commit"
    )
    expect run_command("rows db").stdout == "0:0 \"{long}\"\n0:1 \"tea\"\n"
    expect run_command("pages db").stdout == """
      page 0: 27 used + 0 reserved + 37 free = 64
        0:0 forward to 1:0
        0:1 "tea"
      page 1: 56 used + 0 reserved + 8 free = 64
        1:0 guest "{long}"

      """
  })
}

test "what's open at the end of a script is rolled back" with scenarios {
  with_store(64, () => {
    expect run_lines(`a: begin; a: insert "tea"; rows`) == CommandResult {
      stdout: "a: began\na: inserted 0:0\na: rolled back, since the script has ended\n",
    }

    expect run_command("rows db") == CommandResult {}
  })
}

test "a mistake stops the script, and only what was committed before it stays" with scenarios {
  with_store(64, () => {
    result = run_lines(
      `a: begin; a: insert "tea"; a: commit; a: begin; a: delete 0:0; a: read 0; a: commit`
    )
    expect result.exit_code == 2
    expect result.stderr == "pagestore: line 6: expected a row number, such as 0:3\n"
    expect run_command("rows db").stdout == "0:0 \"tea\"\n"
  })
}

test "each kind of failure has its exit code" with scenarios {
  with_store(64, () => {
    expect run_lines("a: commit")
      == CommandResult { exit_code: 1, stdout: "a: refused: a has no open transaction\n" }
    expect run_command("run db x") == failure(2, "\"x\": no such file or folder")
    expect run_command("create small --page-size 63").exit_code == 2
    expect run_command("create db") == failure(3, "that folder already has a store")
    expect run_command("rows other") == failure(3, "there is no store in that folder")
    write_file("db/log", "something else")
    expect run_lines("rows") == failure(3, "the store's log is damaged")
  })
}
