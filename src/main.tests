// These tests run the real main on a simulated machine.
import server/scenarios {
  CommandResult, HostProcess, check_all_or_nothing, check_concurrent, power_loss, read_file_bytes,
  run_command, start_command, write_file,
}
import codec
import random
import sim
import ./drawn_run { Ending, Store, run_drawn }

const carts: [u8] = embed "../examples/carts.txt"

// Runs a test's commands on a machine that has the program, and no store.
pub fn with_machine(scene: fn()) { scenarios.run(main, autostart: false, scene) }

// The same, with an empty store in the folder db.
pub fn with_store(page_size: Int, scene: fn()) {
  with_machine(() => {
    expect run_command("create db --page-size {page_size}") == CommandResult {}
    scene()
  })
}

// The same, with two committed rows that fill page 0, which has 64 bytes.
pub fn with_full_page(scene: fn()) {
  with_store(64, () => {
    commit_rows([`"apples, pears, plums"`, `"bread, butter, honey"`])
    scene()
  })
}

// So that a short script fits on one line of a test, "; " can stand for a line break.
fn with_line_breaks(script: Str) -> Text { script.replace("; ", "\n") }

pub fn run_lines(script: Str, store: Str = "db") -> CommandResult {
  run_command("run {store}", input: with_line_breaks(script))
}

// Commits these rows, in a run of their own. Each is written as it would be after `insert`.
pub fn commit_rows(rows: [Str], store: Str = "db") {
  inserts = rows.map(row => "a: insert {row}").join("; ")
  expect run_lines("a: begin; {inserts}; a: commit", store).exit_code == 0
}

// Runs the script that's left of the bars, which has to print what's right of them.
pub fn expect_dialog(exit_code: Int, dialog: Str, stderr: Text = "") {
  var script = "", stdout = ""
  for line in dialog.lines() {
    (typed, printed) = line.cut_text("| ")
    script.add("{typed.trim()}\n")
    if printed is some(text) { stdout.add("{text}\n") }
  }

  expect run_lines(script) == CommandResult { exit_code, stdout, stderr }
}

// Starts a run, and returns once it has printed `last_answer` and is waiting for more lines.
pub fn start_run(script: Str, last_answer: Str) -> HostProcess {
  process = start_command("run db")
  type_lines(process, script)
  expect scenarios.becomes_true(1s, () => process.stdout().ends_with("{last_answer}\n"))
  process
}

pub fn type_lines(process: HostProcess, script: Str) {
  process.type_text("{with_line_breaks(script)}\n")
}

pub fn failure(exit_code: Int, message: Str) -> CommandResult {
  CommandResult { exit_code, stderr: "pagestore: {message}\n" }
}

pub fn store_file(name: Str) -> List<u8> {
  read_file_bytes("db/{name}") else panic("a store has both files")
}

test "the README's example" with scenarios {
  with_store(128, () => {
    write_file("carts.txt", carts)
    stdout = """
      shop: began
      shop: inserted 0:0
      shop: inserted 0:1
      shop: committed
      ann: began
      ann: updated 0:0
      bob: began
      bob: inserted 1:0
        page 0 refused: 30 bytes needed, 24 available
          68 used + 36 reserved + 24 free = 128
          36 reserved for ann's rollback
      ann: inserted 0:2
      bob: refused: row 0:0 is held by ann, who has changed it
      bob: committed
      page 0: 94 used + 10 reserved + 24 free = 128
        10 reserved for ann's rollback
        0:0 "ann: 12 eggs", held by ann
        0:1 "bob: 1 teapot, 4 cups, 4 saucers"
        0:2 "ann: coupon SPRING", held by ann
      page 1: 38 used + 0 reserved + 90 free = 128
        1:0 "bob: gift wrap, 1 card"
      checkpointed

      """
    expect run_command("run db carts.txt") == CommandResult { exit_code: 137, stdout }

    rows = """
      0:0 "ann: 12 eggs, 2 loaves, 1 kg of coffee, 6 lemons"
      0:1 "bob: 1 teapot, 4 cups, 4 saucers"
      1:0 "bob: gift wrap, 1 card"

      """
    recovered = CommandResult { stdout: rows, stderr: "pagestore: recovery rolled back ann\n" }
    expect run_command("rows db") == recovered
    expect run_lines("rows") == recovered
    expect run_command("rows db") == CommandResult { stdout: rows }
  })
}

test "a row that has outgrown its page is found again by a later run" with scenarios {
  with_store(64, () => {
    long = "x".repeat(40)
    _ = run_lines(
      "a: begin; a: insert \"\"; a: insert \"tea\"; a: update 0:0 \"{long}\"; a: commit"
    )
    expect run_command("rows db").stdout == "0:0 \"{long}\"\n0:1 \"tea\"\n"
    expect run_command("pages db").stdout == """
      page 0: 27 used + 0 reserved + 37 free = 64
        0:0 forward to 1:0
        0:1 "tea"
      page 1: 56 used + 0 reserved + 8 free = 64
        1:0 guest "{long}"

      """
  })
}

test "what's open at the end of a script is rolled back" with scenarios {
  with_store(64, () => {
    expect run_lines(`a: begin; a: insert "tea"; rows`) == CommandResult {
      stdout: "a: began\na: inserted 0:0\na: rolled back, since the script has ended\n",
    }

    expect run_command("rows db") == CommandResult {}
  })
}

test "a mistake stops the script, and only what was committed before it stays" with scenarios {
  with_store(64, () => {
    result = run_lines(
      `a: begin; a: insert "tea"; a: commit; a: begin; a: delete 0:0; a: read 0; a: commit`
    )
    expect result.exit_code == 2
    expect result.stderr == "pagestore: line 6: expected a row number, such as 0:3\n"
    expect run_command("rows db").stdout == "0:0 \"tea\"\n"
  })
}

test "each kind of failure has its exit code" with scenarios {
  with_store(64, () => {
    expect run_lines("a: commit")
      == CommandResult { exit_code: 1, stdout: "a: refused: a has no open transaction\n" }
    expect run_command("run db x") == failure(2, "\"x\": no such file or folder")
    expect run_command("create small --page-size 63").exit_code == 2
    expect run_command("create db") == failure(3, "that folder already has a store")
    expect run_command("rows other") == failure(3, "there is no store in that folder")
    write_file("db/log", "something else")
    expect run_lines("rows") == failure(3, "the store's log is damaged")
  })
}

test "a damaged bit in a drawn store is reported, or does no harm" (seed: Int) with scenarios {
  with_store(64, () => {
    var store = Store.new(64), rng = random.new(seed)
    run = store.draw(60, :bytes, :is_killed, edit rng)
    _ = run_lines(run.script)
    var states_seen = run.commits
    states_seen.dedup()

    for name in ["log", "pages"] {
      whole = store_file(name)
      for _ in 0..min(whole.size, 8) {
        var damaged = copy whole
        damaged[rng.below(whole.size)] ^= u8(1 << rng.below(8))
        write_file("db/{name}", damaged)
        result = run_command("rows db")
        if result.exit_code != 0 {
          expect result.exit_code == 3
            and result.stdout == ""
            and result.stderr.ends_with(" is damaged\n")
        } else if name == "log" {
          // Only the last record may be dropped, as a torn write would be.
          expect result.stderr.contains("ignored an unfinished write")
          expect states_seen.last_items(2).has(result.stdout)
        } else {
          // The log has a later copy of that page.
          expect result == CommandResult { stdout: store.rows(), stderr: store.recovery() }
        }
      }

      write_file("db/{name}", whole)
    }
  })
}

test "damage that reaches back past the log's last record is reported" with scenarios {
  with_full_page(() => {
    updates = List.filled_by(20, count => "a: begin; a: update 0:0 \"{count}\"; a: commit")
    expect run_lines("{updates.join("; ")}; kill").stdout.count("committed") == 20

    // One lost sector has five of these records in it.
    var log = store_file("log")
    for edit byte in log[log.size - 512..] { byte = 0 }
    write_file("db/log", log)

    expect run_command("rows db") == failure(3, "the store's log is damaged")
    expect run_lines("") == failure(3, "the store's log is damaged")
    expect store_file("log") == log
  })
}

// Every command has to refuse the store, and leave its files as they are.
fn expect_mismatch() {
  files = (store_file("log"), store_file("pages"))
  for command in ["rows db", "pages db", "run db"] {
    expect run_command(command) == failure(3, "the store's pages don't match its log")
  }

  expect (store_file("log"), store_file("pages")) == files
}

test "a kill in a checkpoint and one bad bit don't commit an open change" with scenarios {
  with_full_page(() => {
    script = `a: begin; a: update 0:0 "never committed"; b: begin; b: commit`
    process = start_run(script, "b: committed")
    var log = store_file("log")
    type_lines(process, "checkpoint; kill")
    expect process.wait_for_exit(1s) == 137

    // The checkpoint has written the page and not yet replaced the log, whose last record has the
    // undo.
    log[log.size - 1] ^= 1
    write_file("db/log", log)
    expect_mismatch()
  })
}

test "an older page file is reported" with scenarios {
  with_full_page(() => {
    _ = run_lines(`a: begin; a: update 0:0 "never committed"; checkpoint; kill`)
    older = store_file("pages")
    expect run_lines(`a: begin; a: update 0:0 "jam"; a: commit`).exit_code == 0
    write_file("db/pages", older)
    expect_mismatch()
  })
}

test "an older log is reported, and the pages that it doesn't know of are kept" with scenarios {
  with_full_page(() => {
    older = store_file("log")
    expect run_lines(`a: begin; a: insert "jam"; a: commit`).stdout.contains("inserted 1:0")
    write_file("db/log", older)
    expect_mismatch()
  })
}

data Snapshot { log: List<u8>, pages: List<u8>, rows: Text }

test "a log gives its own rows or none, whatever times the pages are from" (seed: Int)
    with scenarios {
  with_store(64, () => {
    var store = Store.new(64), rng = random.new(seed), snapshots = List<Snapshot>()
    for _ in 0..4 {
      run_drawn(edit store, :bytes, Ending.all[rng.below(3)], edit rng)
      snapshots.push(Snapshot {
        log: store_file("log"),
        pages: store_file("pages"),
        rows: store.rows(),
      })
    }

    for snapshot in snapshots {
      // The page file is from any of these times, and has one page from any other.
      var pages = copy snapshots[rng.below(4)].pages
      other = snapshots[rng.below(4)].pages
      at = 64 * rng.below(pages.size / 64 + 1)
      for index in at..min(at + 64, min(pages.size, other.size)) { pages[index] = other[index] }
      write_file("db/log", snapshot.log)
      write_file("db/pages", pages)

      result = run_lines("rows")
      if result.exit_code == 0 {
        expect result.stdout == snapshot.rows and store_file("pages").size >= pages.size
      } else {
        expect result.exit_code == 3 and result.stdout == "" and pages != snapshot.pages
        expect store_file("log") == snapshot.log and store_file("pages") == pages
      }
    }
  })
}

// A store that was killed with b's delete open, from before a log had its pages' checksums.
const earlier_log = """
  9b385f8c110000000000000028b180e45be6ffc4822f3e64fa60835e9965e9fbf6021840025c000000000000008a819a
  d4df649759822f3e64faa1037f0f766bab8660015840c3d92cfa0100000000403d000000030000000000000000000000
  00000000000000000000000000000000000000000000000000000000000000000000006a616d835e9965e9fbf6021840
  026d000000000000008090d01410cea91e822f3e64faa1037f0f766bab86a1032a22e437b66d416200c17559436a616d
  0158406504c6770000000000000000000000000000000000000000000000000000000000000000000000000000000000
  00000000000000000000000000000000000000835e9965e9fbf602184002
  """

const earlier_pages = """
  72042adc010000000040230000001d00000000000000000000000000000000000000006170706c65732c207065617273
  2c20706c756d7320616e642066696773dc36c9a001000000004029000000170000000000000000000000000000000000
  00000000000000000062726561642c2062757474657220616e6420686f6e6579
  """

fn write_earlier_store() {
  for (name, hex) in [("log", earlier_log), ("pages", earlier_pages)] {
    write_file("db/{name}", codec.from_hex(hex.replace("\n", "")) else panic("it's hex"))
  }
}

test "a store from an earlier version takes keyed rows" with scenarios {
  with_store(64, () => {
    write_earlier_store()
    commit_rows([`@cart "tea"`])
    expect run_command("rows db").stdout
      == "0:0 \"apples, pears, plums and figs\"\n1:0 \"jam\"\n1:1 @cart \"tea\"\n"
  })
}

test "a store from an earlier version is read, and is checked after its next run" with scenarios {
  with_store(64, () => {
    write_earlier_store()
    older = store_file("pages")
    stdout = "0:0 \"apples, pears, plums and figs\"\n1:0 \"jam\"\n"
    expect run_lines("rows")
      == CommandResult { stdout, stderr: "pagestore: recovery rolled back b\n" }
    expect run_command("rows db") == CommandResult { stdout }
    write_file("db/pages", older)
    expect_mismatch()
  })
}

test "damage to a commit that a checkpoint has followed isn't taken for a crash" with scenarios {
  with_store(64, () => {
    // Ann's transaction is so large that the last checkpoint leaves the log uncut.
    inserts = List.filled(10, "ann: insert \"{"x".repeat(48)}\"").join("; ")
    commit = `bob: begin; bob: insert "figs"; bob: commit`
    _ = run_lines("ann: begin; {inserts}; checkpoint; {commit}; checkpoint; kill")
    var log = store_file("log")
    log[log.find_bytes("figs") else panic("the log has the commit")] ^= 1
    write_file("db/log", log)
    expect run_command("rows db") == failure(3, "the store's log is damaged")
  })
}
