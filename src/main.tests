// These tests run the real main on a simulated machine.
import server/scenarios {
  CommandResult, HostProcess, check_all_or_nothing, check_concurrent, power_loss, read_file_bytes,
  run_command, start_command, write_file,
}
import codec
import file_details
import io
import random
import sim
import ./drawn_run { Ending, Store }
import ./model { Scarce }

const carts: [u8] = embed "../examples/carts.txt"

// Runs a test's commands on a machine that has the program, and no store.
fn with_machine(scene: fn()) { scenarios.run(main, autostart: false, scene) }

// The same, with an empty store in the folder db.
fn with_store(page_size: Int, scene: fn()) {
  with_machine(() => {
    expect run_command("create db --page-size {page_size}") == CommandResult {}
    scene()
  })
}

// The same, with two committed rows that fill page 0, which has 64 bytes.
fn with_full_page(scene: fn()) {
  with_store(64, () => {
    commit_rows([`"apples, pears, plums"`, `"bread, butter, honey"`])
    scene()
  })
}

// So that a short script fits on one line of a test, "; " can stand for a line break.
fn with_line_breaks(script: Str) -> Text { script.replace("; ", "\n") }

fn run_lines(script: Str, store: Str = "db") -> CommandResult {
  run_command("run {store}", input: with_line_breaks(script))
}

// Commits these rows, in a run of their own. Each is written as it would be after `insert`.
fn commit_rows(rows: [Str], store: Str = "db") {
  inserts = rows.map(row => "a: insert {row}").join("; ")
  expect run_lines("a: begin; {inserts}; a: commit", store).exit_code == 0
}

// Runs the script that's left of the bars, which has to print what's right of them.
fn expect_dialog(exit_code: Int, dialog: Str, stderr: Text = "") {
  var script = "", stdout = ""
  for line in dialog.lines() {
    (typed, printed) = line.cut_text("| ")
    script.add("{typed.trim()}\n")
    if printed is some(text) { stdout.add("{text}\n") }
  }

  expect run_lines(script) == CommandResult { exit_code, stdout, stderr }
}

// Starts a run, and returns once it has printed `last_answer` and is waiting for more lines.
fn start_run(script: Str, last_answer: Str) -> HostProcess {
  process = start_command("run db")
  type_lines(process, script)
  expect scenarios.becomes_true(1s, () => process.stdout().ends_with("{last_answer}\n"))
  process
}

fn type_lines(process: HostProcess, script: Str) {
  process.type_text("{with_line_breaks(script)}\n")
}

fn failure(exit_code: Int, message: Str) -> CommandResult {
  CommandResult { exit_code, stderr: "pagestore: {message}\n" }
}

fn store_file(name: Str) -> List<u8> {
  read_file_bytes("db/{name}") else panic("a store has both files")
}

test "the README's example" with scenarios {
  with_store(128, () => {
    write_file("carts.txt", carts)
    stdout = """
      shop: began
      shop: inserted 0:0
      shop: inserted 0:1
      shop: committed
      ann: began
      ann: updated 0:0
      bob: began
      bob: inserted 1:0
        page 0 refused: 30 bytes needed, 24 available
          68 used + 36 reserved + 24 free = 128
          36 reserved for ann's rollback
      ann: inserted 0:2
      bob: refused: row 0:0 is held by ann, who has changed it
      bob: committed
      page 0: 94 used + 10 reserved + 24 free = 128
        10 reserved for ann's rollback
        0:0 "ann: 12 eggs", held by ann
        0:1 "bob: 1 teapot, 4 cups, 4 saucers"
        0:2 "ann: coupon SPRING", held by ann
      page 1: 38 used + 0 reserved + 90 free = 128
        1:0 "bob: gift wrap, 1 card"
      checkpointed

      """
    expect run_command("run db carts.txt") == CommandResult { exit_code: 137, stdout }

    rows = """
      0:0 "ann: 12 eggs, 2 loaves, 1 kg of coffee, 6 lemons"
      0:1 "bob: 1 teapot, 4 cups, 4 saucers"
      1:0 "bob: gift wrap, 1 card"

      """
    recovered = CommandResult { stdout: rows, stderr: "pagestore: recovery rolled back ann\n" }
    expect run_command("rows db") == recovered
    expect run_lines("rows") == recovered
    expect run_command("rows db") == CommandResult { stdout: rows }
  })
}

test "a row that has outgrown its page is found again by a later run" with scenarios {
  with_store(64, () => {
    long = "x".repeat(40)
    _ = run_lines(
      "a: begin; a: insert \"\"; a: insert \"tea\"; a: update 0:0 \"{long}\"; a: commit"
    )
    expect run_command("rows db").stdout == "0:0 \"{long}\"\n0:1 \"tea\"\n"
    expect run_command("pages db").stdout == """
      page 0: 27 used + 0 reserved + 37 free = 64
        0:0 forward to 1:0
        0:1 "tea"
      page 1: 56 used + 0 reserved + 8 free = 64
        1:0 guest "{long}"

      """
  })
}

test "what's open at the end of a script is rolled back" with scenarios {
  with_store(64, () => {
    expect run_lines(`a: begin; a: insert "tea"; rows`) == CommandResult {
      stdout: "a: began\na: inserted 0:0\na: rolled back, since the script has ended\n",
    }

    expect run_command("rows db") == CommandResult {}
  })
}

test "a mistake stops the script, and only what was committed before it stays" with scenarios {
  with_store(64, () => {
    result = run_lines(
      `a: begin; a: insert "tea"; a: commit; a: begin; a: delete 0:0; a: read 0; a: commit`
    )
    expect result.exit_code == 2
    expect result.stderr == "pagestore: line 6: expected a row number, such as 0:3\n"
    expect run_command("rows db").stdout == "0:0 \"tea\"\n"
  })
}

test "each kind of failure has its exit code" with scenarios {
  with_store(64, () => {
    expect run_lines("a: commit")
      == CommandResult { exit_code: 1, stdout: "a: refused: a has no open transaction\n" }
    expect run_command("run db x") == failure(2, "\"x\": no such file or folder")
    expect run_command("create small --page-size 63").exit_code == 2
    expect run_command("create db") == failure(3, "that folder already has a store")
    expect run_command("rows other") == failure(3, "there is no store in that folder")
    write_file("db/log", "something else")
    expect run_lines("rows") == failure(3, "the store's log is damaged")
  })
}

test "whatever fails, a store is created whole or not at all" with scenarios {
  with_machine(() => check_all_or_nothing("create db", reads: ["rows db"]))
}

// Bob's commit changes two pages, and the first of them also has Ann's open change.
const shared_commit = """
  ann: begin
  ann: update 0:0 "figs"
  bob: begin
  bob: update 0:1 "bread, butter, honey and marmalade"
  checkpoint
  bob: commit
  """

test "whatever fails, a commit is kept whole or not at all" with scenarios {
  with_full_page(() => check_all_or_nothing("run db", input: shared_commit, reads: ["rows db"]))
}

// What `rows` prints after each commit of `three_commits`.
const states: List<Text> = [
  "0:0 \"apples, pears, plums\"\n0:1 \"bread, butter, honey\"\n",
  "0:0 \"apples, pears, plums\"\n0:1 \"bread, butter, honey and jam\"\n",
  "0:0 \"apples, pears, plums\"\n",
  "0:0 \"figs\"\n",
]

const three_commits = """
  ann: begin
  ann: update 0:0 "figs"
  bob: begin
  bob: update 0:1 "bread, butter, honey and jam"
  bob: commit
  checkpoint
  bob: begin
  bob: delete 0:1
  bob: commit
  ann: commit
  cat: begin
  cat: delete 0:0
  checkpoint
  kill
  """

test "whatever fails in a run or in its recovery, each reported commit is kept" with scenarios {
  with_full_page(() => {
    reported = simulate(() => {
      stdout = run_lines(three_commits).stdout
      _ = run_lines("")
      stdout.count("committed")
    })

    // One more commit may have been saved, and not yet reported.
    recovered = run_lines("rows")
    expect recovered.exit_code == 0 and states[reported..].first_items(2).has(recovered.stdout)
    power_loss()
    expect run_command("rows db") == CommandResult { stdout: recovered.stdout }
  })
}

// Checks what the commands that only read make of the files.
fn expect_files_hold(store: Store) {
  expect run_command("rows db") == CommandResult { stdout: store.rows(), stderr: store.recovery() }
  pages = run_command("pages db").stdout
  expect pages.lines().filter(line => line.starts_with("page ")).map(line => "{line}")
    == store.accounts()
  expect not pages.contains("held by")
}

// Runs a drawn script, which has to print just what the model says.
fn run_drawn(edit store: Store, scarce: Scarce, ending: Ending, edit rng: random.Rng) {
  run = store.draw(rng.below(80), scarce, ending, edit rng)
  expect run_lines(run.script)
    == CommandResult { exit_code: run.exit_code, stdout: run.stdout, stderr: run.stderr }
}

test "drawn runs, each on what the last one left, agree with the model" (seed: Int, scarce: Scarce)
    with scenarios {
  page_size = 64 + seed.floor_mod(24)
  with_store(page_size, () => {
    var store = Store.new(page_size), rng = random.new(seed)
    for _ in 0..5 {
      run_drawn(edit store, scarce, Ending.all[rng.below(3)], edit rng)
      if rng.below(2) == 0 { power_loss() }
      expect_files_hold(store)
    }
  })
}

fn expect_reported_commits_kept(seed: Int, scarce: Scarce) {
  with_store(64, () => {
    var store = Store.new(64), rng = random.new(seed)
    run_drawn(edit store, scarce, :is_killed, edit rng)
    run = store.draw(60, scarce, Ending.all[rng.below(3)], edit rng)
    stdout = simulate(() => {
      printed = run_lines(run.script).stdout
      _ = run_lines("")
      printed
    })

    // One more commit may have been saved, and not yet reported.
    expect run.stdout.starts_with(stdout)
    recovered = run_lines("rows")
    expect recovered.exit_code == 0
    expect run.commits[stdout.count(": committed")..].first_items(2).has(recovered.stdout)
    power_loss()
    expect run_command("rows db") == CommandResult { stdout: recovered.stdout }
  })
}

test "whatever fails in a drawn run or in its recovery, each reported commit is kept" (seed: Int)
    with scenarios {
  expect_reported_commits_kept(seed, :bytes)
}

test "whatever fails in a drawn run with keys, each committed row keeps its key" (seed: Int)
    with scenarios {
  expect_reported_commits_kept(seed, :keys)
}

test "whatever fails in a drawn run with renames, each committed row has its last key" (seed: Int)
    with scenarios {
  expect_reported_commits_kept(seed, :new_keys)
}

test "a damaged bit in a drawn store is reported, or does no harm" (seed: Int) with scenarios {
  with_store(64, () => {
    var store = Store.new(64), rng = random.new(seed)
    run = store.draw(60, :bytes, :is_killed, edit rng)
    _ = run_lines(run.script)
    var states_seen = run.commits
    states_seen.dedup()

    for name in ["log", "pages"] {
      whole = store_file(name)
      for _ in 0..min(whole.size, 8) {
        var damaged = copy whole
        damaged[rng.below(whole.size)] ^= u8(1 << rng.below(8))
        write_file("db/{name}", damaged)
        result = run_command("rows db")
        if result.exit_code != 0 {
          expect result.exit_code == 3
            and result.stdout == ""
            and result.stderr.ends_with(" is damaged\n")
        } else if name == "log" {
          // Only the last record may be dropped, as a torn write would be.
          expect result.stderr.contains("ignored an unfinished write")
          expect states_seen.last_items(2).has(result.stdout)
        } else {
          // The log has a later copy of that page.
          expect result == CommandResult { stdout: store.rows(), stderr: store.recovery() }
        }
      }

      write_file("db/{name}", whole)
    }
  })
}

table Concurrent | arguments: Str {
  adds_tea       | "run db tea.txt"
  adds_jam       | "run db jam.txt"
  reads          | "rows db"
}

test "two commands at once act as if one ran after the other" (
  first: Concurrent,
  second: Concurrent,
) with scenarios {
  with_full_page(() => {
    for item in ["tea", "jam"] {
      write_file("{item}.txt", "a: begin\na: insert \"{item}\"\na: commit")
    }

    check_concurrent(first.arguments, second.arguments, reads: ["rows db"], busy: [
      "is using the store",
    ])
  })
}

test "a run answers each line as it comes, and keeps others out until it's killed" with scenarios {
  with_full_page(() => {
    process =
      start_run("a: begin; a: delete 0:0; b: begin; b: delete 0:1; b: commit", "b: committed")
    expect run_command("rows db") == failure(3, "another command is using the store")

    process.signal(:kill)
    expect run_command("rows db")
      == CommandResult { stdout: states[2], stderr: "pagestore: recovery rolled back a\n" }
  })
}

test "a run leaves alone a new store that has taken its path" with scenarios {
  with_store(64, () => {
    process = start_run(`a: begin; a: insert @a "tea"; a: commit`, "a: committed")
    io.rename("db", "db.old")
    expect run_command("create db") == CommandResult {}
    commit_rows([`@new "figs"`])

    process.close_input()
    expect process.wait_for_exit(1s) == 0
    expect run_command("rows db") == CommandResult { stdout: "0:0 @new \"figs\"\n" }
    expect run_command("rows db.old") == CommandResult { stdout: "0:0 @a \"tea\"\n" }
  })
}

// Ways for the store in `theirs` to take the place of the one in `mine`, which db is a link to.
table Takeover   | keeps_folder: Bool {
  switches_link  | false
  moves_folder   | false
  removes_folder | false
  moves_files    | true
  copies_files   | true
}

fn with_two_stores(scene: fn()) {
  with_machine(() => {
    for name in ["mine", "theirs"] {
      expect run_command("create {name} --page-size 64") == CommandResult {}
      commit_rows(["\"{name}\""], store: name)
    }

    file_details.make_symlink("mine", "db")
    scene()
  })
}

fn take_over(takeover: Takeover) {
  match takeover {
    :switches_link => {
      file_details.make_symlink("theirs", "link")
      io.rename("link", "db")
    }
    :moves_folder => {
      io.rename("mine", "old")
      io.rename("theirs", "mine")
    }
    :removes_folder => {
      io.remove_tree("mine")
      io.rename("theirs", "mine")
    }
    :moves_files => for name in ["log", "pages"] { io.rename("theirs/{name}", "mine/{name}") }
    :copies_files => for name in ["log", "pages"] {
      file = io.open_to_write("mine/{name}")
      file.resize(0)
      file.add(io.read("theirs/{name}"))
    }
  }
}

fn files_in(folder: Path) -> List<(Text, List<u8>)> {
  io.list_names(folder).map(name => (name, io.read("{folder}/{name}")))
}

test "whatever a run does after another store takes its place, that one is left alone" (
  seed: Int,
  takeover: Takeover,
) with scenarios {
  with_two_stores(() => {
    var rng = random.new(seed)
    steps = [`a: begin; a: update 0:0 "tea"`, `a: insert "jam"`, "a: commit", "checkpoint"]
    lines = List.filled_by(8, _ => "{steps[rng.below(steps.size)]}; ")
    cut = rng.below(lines.size + 1)
    theirs = files_in("theirs")

    process = start_run("{lines[..cut].join("")}z: begin", "z: began")
    take_over(takeover)
    type_lines(process, lines[cut..].join(""))
    process.close_input()

    expect process.wait_for_exit(1s) is some(code) and code is 0 | 1 | 3
    expect (process.exit_code() == 3) == (process.stderr() != "")
    expect files_in("db") == theirs
  })
}

test "at whatever point a run's path changes, it keeps to one store" with scenarios {
  set_time_limit(120s)
  with_two_stores(() => {
    takeover = each(Takeover.all.filter(way => not way.keeps_folder))
    operation = each(1..=150)
    (mine, theirs) = (files_in("mine"), files_in("theirs"))
    (run, taken) = sim.pause_at_file_operation(
      operation,
      1m,
      () => run_lines(`a: begin; a: insert "tea"; a: commit`),
      _ => take_over(takeover),
    )

    if operation == 150 { expect taken is none }  // So no operation was left out.
    if taken is none { return }

    // If the path changed first, then theirs is the store that the run opened.
    is_theirs = files_in("db") != theirs
    if is_theirs {
      expect run_command("rows db").stdout == "0:0 \"theirs\"\n0:1 \"tea\"\n"
    }

    if takeover is :removes_folder { return }
    moved: Path = if takeover is :moves_folder { "old" } else { "mine" }
    expect run.exit_code == 0
    if is_theirs {
      expect files_in(moved) == mine
    } else {
      expect run_command("rows {moved}").stdout == "0:0 \"mine\"\n0:1 \"tea\"\n"
    }
  })
}

test "a run stops once its store is gone, and doesn't report a commit" with scenarios {
  with_two_stores(() => {
    process = start_run("a: begin", "a: began")
    expect process.stdout() == "a: began\n"
    take_over(each(Takeover.removes_folder, :moves_files, :copies_files))
    type_lines(process, "a: delete 0:0; a: commit")
    expect process.wait_for_exit(1s) == 3 and not process.stdout().contains("committed")
    expect process.stderr()
      == "pagestore: the store's files were removed or replaced during the run\n"
  })
}

test "a store's files can be links to elsewhere in its folder" with scenarios {
  with_store(64, () => {
    io.make_folders("db/real")
    for name in ["log", "pages"] {
      io.rename("db/{name}", "db/real/{name}")
      file_details.make_symlink_below(io.Folder.open_to_edit("db"), name, "real/{name}")
    }

    commit_rows([`"tea"`])
    for store in ["db", "db/real"] {
      expect run_command("rows {store}") == CommandResult { stdout: "0:0 \"tea\"\n" }
    }
  })
}

test "damage that reaches back past the log's last record is reported" with scenarios {
  with_full_page(() => {
    updates = List.filled_by(20, count => "a: begin; a: update 0:0 \"{count}\"; a: commit")
    expect run_lines("{updates.join("; ")}; kill").stdout.count("committed") == 20

    // One lost sector has five of these records in it.
    var log = store_file("log")
    for edit byte in log[log.size - 512..] { byte = 0 }
    write_file("db/log", log)

    expect run_command("rows db") == failure(3, "the store's log is damaged")
    expect run_lines("") == failure(3, "the store's log is damaged")
    expect store_file("log") == log
  })
}

// Every command has to refuse the store, and leave its files as they are.
fn expect_mismatch() {
  files = (store_file("log"), store_file("pages"))
  for command in ["rows db", "pages db", "run db"] {
    expect run_command(command) == failure(3, "the store's pages don't match its log")
  }

  expect (store_file("log"), store_file("pages")) == files
}

test "a kill in a checkpoint and one bad bit don't commit an open change" with scenarios {
  with_full_page(() => {
    script = `a: begin; a: update 0:0 "never committed"; b: begin; b: commit`
    process = start_run(script, "b: committed")
    var log = store_file("log")
    type_lines(process, "checkpoint; kill")
    expect process.wait_for_exit(1s) == 137

    // The checkpoint has written the page and not yet replaced the log, whose last record has the
    // undo.
    log[log.size - 1] ^= 1
    write_file("db/log", log)
    expect_mismatch()
  })
}

test "an older page file is reported" with scenarios {
  with_full_page(() => {
    _ = run_lines(`a: begin; a: update 0:0 "never committed"; checkpoint; kill`)
    older = store_file("pages")
    expect run_lines(`a: begin; a: update 0:0 "jam"; a: commit`).exit_code == 0
    write_file("db/pages", older)
    expect_mismatch()
  })
}

test "an older log is reported, and the pages that it doesn't know of are kept" with scenarios {
  with_full_page(() => {
    older = store_file("log")
    expect run_lines(`a: begin; a: insert "jam"; a: commit`).stdout.contains("inserted 1:0")
    write_file("db/log", older)
    expect_mismatch()
  })
}

data Snapshot { log: List<u8>, pages: List<u8>, rows: Text }

test "a log gives its own rows or none, whatever times the pages are from" (seed: Int)
    with scenarios {
  with_store(64, () => {
    var store = Store.new(64), rng = random.new(seed), snapshots = List<Snapshot>()
    for _ in 0..4 {
      run_drawn(edit store, :bytes, Ending.all[rng.below(3)], edit rng)
      snapshots.push(Snapshot {
        log: store_file("log"),
        pages: store_file("pages"),
        rows: store.rows(),
      })
    }

    for snapshot in snapshots {
      // The page file is from any of these times, and has one page from any other.
      var pages = copy snapshots[rng.below(4)].pages
      other = snapshots[rng.below(4)].pages
      at = 64 * rng.below(pages.size / 64 + 1)
      for index in at..min(at + 64, min(pages.size, other.size)) { pages[index] = other[index] }
      write_file("db/log", snapshot.log)
      write_file("db/pages", pages)

      result = run_lines("rows")
      if result.exit_code == 0 {
        expect result.stdout == snapshot.rows and store_file("pages").size >= pages.size
      } else {
        expect result.exit_code == 3 and result.stdout == "" and pages != snapshot.pages
        expect store_file("log") == snapshot.log and store_file("pages") == pages
      }
    }
  })
}

// A store that was killed with b's delete open, from before a log had its pages' checksums.
const earlier_log = """
  9b385f8c110000000000000028b180e45be6ffc4822f3e64fa60835e9965e9fbf6021840025c000000000000008a819a
  d4df649759822f3e64faa1037f0f766bab8660015840c3d92cfa0100000000403d000000030000000000000000000000
  00000000000000000000000000000000000000000000000000000000000000000000006a616d835e9965e9fbf6021840
  026d000000000000008090d01410cea91e822f3e64faa1037f0f766bab86a1032a22e437b66d416200c17559436a616d
  0158406504c6770000000000000000000000000000000000000000000000000000000000000000000000000000000000
  00000000000000000000000000000000000000835e9965e9fbf602184002
  """

const earlier_pages = """
  72042adc010000000040230000001d00000000000000000000000000000000000000006170706c65732c207065617273
  2c20706c756d7320616e642066696773dc36c9a001000000004029000000170000000000000000000000000000000000
  00000000000000000062726561642c2062757474657220616e6420686f6e6579
  """

fn write_earlier_store() {
  for (name, hex) in [("log", earlier_log), ("pages", earlier_pages)] {
    write_file("db/{name}", codec.from_hex(hex.replace("\n", "")) else panic("it's hex"))
  }
}

test "a store from an earlier version takes keyed rows" with scenarios {
  with_store(64, () => {
    write_earlier_store()
    commit_rows([`@cart "tea"`])
    expect run_command("rows db").stdout
      == "0:0 \"apples, pears, plums and figs\"\n1:0 \"jam\"\n1:1 @cart \"tea\"\n"
  })
}

test "a store from an earlier version is read, and is checked after its next run" with scenarios {
  with_store(64, () => {
    write_earlier_store()
    older = store_file("pages")
    stdout = "0:0 \"apples, pears, plums and figs\"\n1:0 \"jam\"\n"
    expect run_lines("rows")
      == CommandResult { stdout, stderr: "pagestore: recovery rolled back b\n" }
    expect run_command("rows db") == CommandResult { stdout }
    write_file("db/pages", older)
    expect_mismatch()
  })
}

fn expect_shown_rows_to_last() {
  shown = run_command("rows db")
  power_loss()
  expect shown.exit_code == 0 and run_command("rows db").stdout == shown.stdout
}

test "`rows` doesn't show a commit that a power cut can still take away" with scenarios {
  with_full_page(() => {
    result = simulate(
      replay: "crash(Disk.sync_yielding, 3)",
      () => run_lines("a: begin; a: delete 0:1; a: commit"),
    )
    expect not result.stdout.contains("committed")
    expect_shown_rows_to_last()
  })
}

test "whatever fails in a drawn run, what `rows` then shows outlasts a power cut" (seed: Int)
    with scenarios {
  with_full_page(() => {
    var rng = random.new(seed)
    steps = [
      `a: begin; a: update 0:0 "figs"`,
      "a: commit",
      "checkpoint",
      `b: begin; b: insert "jam"; b: commit`,
      "c: begin; c: delete 0:1; c: commit",
    ]
    script = List.filled_by(4, _ => steps[rng.below(steps.size)]).join("; ")
    _ = simulate(() => run_lines(script))

    // If a sync failed and its bytes couldn't be cut off, they read like any others. Only a run,
    // which writes the log afresh, can settle that.
    if scenarios.main_host().edit_disk(disk => disk.has_lost_writes()) { _ = run_lines("") }
    expect_shown_rows_to_last()
  })
}

test "a checkout can't overwrite a commit that it never saw" with scenarios {
  with_store(64, () => {
    // Bob can't overwrite the jam until he has read it.
    expect_dialog(1, """
      ann: begin                       | ann: began
      ann: insert "tea"                | ann: inserted 0:0
      ann: commit                      | ann: committed
      ann: begin                       | ann: began
      bob: begin                       | bob: began
      ann: read 0:0                    | ann: read 0:0 "tea"
      bob: read 0:0                    | bob: read 0:0 "tea"
      ann: update 0:0 "tea, jam"       | ann: updated 0:0
      ann: commit                      | ann: committed
      bob: update 0:0 "tea, figs"      | bob: refused: row 0:0 has changed since bob read it
      bob: read 0:0                    | bob: read 0:0 "tea, jam"
      bob: update 0:0 "tea, jam, figs" | bob: updated 0:0
      bob: commit                      | bob: committed
      rows                             | 0:0 "tea, jam, figs"
      """)

    // Nor can he delete a new cart that has the number of the one that he read.
    expect_dialog(1, """
      ann: begin                       | ann: began
      ann: insert "ann's cart"         | ann: inserted 0:1
      ann: commit                      | ann: committed
      bob: begin                       | bob: began
      bob: read 0:1                    | bob: read 0:1 "ann's cart"
      ann: begin                       | ann: began
      ann: delete 0:1                  | ann: deleted 0:1
      ann: commit                      | ann: committed
      bob: delete 0:1                  | bob: refused: there is no row 0:1
      bob: read 0:1                    | bob: refused: there is no row 0:1
      cat: begin                       | cat: began
      cat: insert "cat's cart"         | cat: inserted 0:1
      cat: commit                      | cat: committed
      bob: delete 0:1                  | bob: refused: row 0:1 has changed since bob read it
      bob: commit                      | bob: committed
      rows                             | 0:0 "tea, jam, figs"
                                       | 0:1 "cat's cart"
      """)

    // What was read outlasts savepoints and reads of one's own changes, but not the transaction.
    expect_dialog(1, """
      ann: begin                       | ann: began
      ann: read 0:1                    | ann: read 0:1 "cat's cart"
      ann: savepoint s                 | ann: set savepoint s
      ann: update 0:1 "mine"           | ann: updated 0:1
      ann: read 0:1                    | ann: read 0:1 "mine"
      ann: rollback to s               | ann: rolled back to s
      ann: update 0:1 "mine again"     | ann: updated 0:1
      ann: rollback to s               | ann: rolled back to s
      ann: read 0:0                    | ann: read 0:0 "tea, jam, figs"
      ann: rollback to s               | ann: rolled back to s
      bob: begin                       | bob: began
      bob: update 0:0 "rye"            | bob: updated 0:0
      bob: update 0:1 "oats"           | bob: updated 0:1
      bob: commit                      | bob: committed
      ann: release s                   | ann: released s
      ann: update 0:0 "late"           | ann: refused: row 0:0 has changed since ann read it
      ann: update 0:1 "late"           | ann: refused: row 0:1 has changed since ann read it
      ann: rollback                    | ann: rolled back
      ann: begin                       | ann: began
      ann: update 0:1 "barley"         | ann: updated 0:1
      ann: commit                      | ann: committed
      rows                             | 0:0 "rye"
                                       | 0:1 "barley"
      """)

    // Only the committed text counts, even if it was changed and changed back.
    expect_dialog(0, """
      ann: begin                       | ann: began
      bob: begin                       | bob: began
      bob: update 0:0 "spelt"          | bob: updated 0:0
      ann: read 0:0                    | ann: read 0:0 "rye"
      bob: rollback                    | bob: rolled back
      ann: read 0:1                    | ann: read 0:1 "barley"
      bob: begin                       | bob: began
      bob: update 0:1 "rice"           | bob: updated 0:1
      bob: commit                      | bob: committed
      bob: begin                       | bob: began
      bob: update 0:1 "barley"         | bob: updated 0:1
      bob: commit                      | bob: committed
      ann: update 0:0 "rye, salt"      | ann: updated 0:0
      ann: update 0:1 "barley, malt"   | ann: updated 0:1
      ann: commit                      | ann: committed
      rows                             | 0:0 "rye, salt"
                                       | 0:1 "barley, malt"
      """)

    // A held row is refused as held, and a changed one as changed, whatever the new text's size.
    expect_dialog(1, """
      ann: begin                       | ann: began
      ann: update 0:0 "12 eggs, 2 loaves, 1 kg of coffee"
                                       | ann: updated 0:0, kept on page 1
                                       |   page 0 refused: 24 bytes needed, 19 available
                                       |     45 used + 0 reserved + 19 free = 64
      ann: commit                      | ann: committed
      bob: begin                       | bob: began
      bob: read 0:0                    | bob: read 0:0 "12 eggs, 2 loaves, 1 kg of coffee"
      ann: begin                       | ann: began
      ann: update 0:0 "24 eggs, 2 loaves, 1 kg of coffee"
                                       | ann: updated 0:0, kept on page 1
                                       |   page 0 refused: 33 bytes needed, 28 available
                                       |     36 used + 0 reserved + 28 free = 64
      ann: commit                      | ann: committed
      cat: begin                       | cat: began
      cat: update 0:0 "no eggs"        | cat: updated 0:0
      bob: update 0:0 "6 eggs"         | bob: refused: row 0:0 is held by cat, who has changed it
      cat: rollback                    | cat: rolled back
      bob: update 0:0 "this text has more bytes than any page here can hold"
                                       | bob: refused: row 0:0 has changed since bob read it
      bob: delete 0:0                  | bob: refused: row 0:0 has changed since bob read it
      pages                            | page 0: 36 used + 0 reserved + 28 free = 64
                                       |   0:0 forward to 1:0
                                       |   0:1 "barley, malt"
                                       | page 1: 49 used + 0 reserved + 15 free = 64
                                       |   1:0 guest "24 eggs, 2 loaves, 1 kg of coffee"
      bob: commit                      | bob: committed
      """)

    // A transaction may change the row that it inserted, whatever it once read at that number.
    expect_dialog(1, """
      ann: begin                       | ann: began
      ann: read 0:1                    | ann: read 0:1 "barley, malt"
      bob: begin                       | bob: began
      bob: delete 0:1                  | bob: deleted 0:1
      bob: commit                      | bob: committed
      ann: savepoint s                 | ann: set savepoint s
      ann: insert on 0 "new"           | ann: inserted 0:1
      ann: update 0:1 "newer"          | ann: updated 0:1
      ann: rollback to s               | ann: rolled back to s
      bob: begin                       | bob: began
      bob: insert on 0 "bob's"         | bob: inserted 0:1
      bob: commit                      | bob: committed
      ann: update 0:1 "newest"         | ann: refused: row 0:1 has changed since ann read it
      ann: commit                      | ann: committed
      rows                             | 0:0 "24 eggs, 2 loaves, 1 kg of coffee"
                                       | 0:1 "bob's"
      """)
  })
}

test "a change is checked against what was read under the name that it gives" with scenarios {
  with_store(64, () => {
    // Bob reads by number, and then the two keys trade numbers.
    expect_dialog(1, """
      ann: begin                       | ann: began
      ann: insert @a "tea"             | ann: inserted 0:0 @a
      ann: insert @b "jam"             | ann: inserted 0:1 @b
      ann: commit                      | ann: committed
      bob: begin                       | bob: began
      bob: read 0:0                    | bob: read 0:0 @a "tea"
      bob: read 0:1                    | bob: read 0:1 @b "jam"
      ann: begin                       | ann: began
      ann: delete @a                   | ann: deleted 0:0 @a
      ann: delete 0:1                  | ann: deleted 0:1 @b
      ann: insert @b "tea"             | ann: inserted 0:0 @b
      ann: insert @a "tea"             | ann: inserted 0:1 @a
      ann: commit                      | ann: committed
      bob: delete @b                   | bob: refused: row @b has changed since bob read it
      bob: delete 0:1                  | bob: refused: row 0:1 has changed since bob read it
      bob: savepoint s                 | bob: set savepoint s
      bob: update 0:0 "figs"           | bob: updated 0:0 @b
      bob: update @a "oats"            | bob: updated 0:1 @a
      # Now he holds both rows, so neither name is refused.
      bob: update @b "rye"             | bob: updated 0:0 @b
      bob: delete 0:1                  | bob: deleted 0:1 @a
      bob: rollback to s               | bob: rolled back to s
      bob: delete @b                   | bob: refused: row @b has changed since bob read it
      bob: read @a                     | bob: read 0:1 @a "tea"
      bob: delete 0:1                  | bob: deleted 0:1 @a
      bob: commit                      | bob: committed
      rows                             | 0:0 @b "tea"
      """)
  })
}

test "a cart is found by its key" with scenarios {
  with_store(64, () => {
    // Rows are found and listed by their keys.
    expect_dialog(1, """
      ann: begin                       | ann: began
      ann: insert @cart-9 "tea"        | ann: inserted 0:0 @cart-9
      ann: insert "note"               | ann: inserted 0:1
      ann: insert on 0 @cart-10 "jam"  | ann: inserted 0:2 @cart-10
      ann: insert @Gift "card"         | ann: inserted 1:0 @Gift
                                       |   page 0 refused: 17 bytes needed, 7 available
                                       |     57 used + 0 reserved + 7 free = 64
      ann: insert @cart-9 "figs"       | ann: refused: row @cart-9 already exists
      ann: read @cart-9                | ann: read 0:0 @cart-9 "tea"
      ann: read 0:2                    | ann: read 0:2 @cart-10 "jam"
      ann: read @gift                  | ann: refused: there is no row @gift
      ann: list @cart-                 | ann: listed 2 rows
                                       |   0:2 @cart-10 "jam"
                                       |   0:0 @cart-9 "tea"
      ann: list @                      | ann: listed 3 rows
                                       |   1:0 @Gift "card"
                                       |   0:2 @cart-10 "jam"
                                       |   0:0 @cart-9 "tea"
      ann: list @x                     | ann: listed 0 rows
      ann: commit                      | ann: committed
      rows                             | 0:0 @cart-9 "tea"
                                       | 0:1 "note"
                                       | 0:2 @cart-10 "jam"
                                       | 1:0 @Gift "card"
      pages                            | page 0: 57 used + 0 reserved + 7 free = 64
                                       |   0:0 @cart-9 "tea"
                                       |   0:1 "note"
                                       |   0:2 @cart-10 "jam"
                                       | page 1: 25 used + 0 reserved + 39 free = 64
                                       |   1:0 @Gift "card"
      """)

    // A key is refused to others for as long as a rollback could bring it back.
    expect_dialog(1, """
      ann: begin                       | ann: began
      bob: begin                       | bob: began
      ann: delete @Gift                | ann: deleted 1:0 @Gift
      bob: read @Gift                  | bob: read 1:0 @Gift "card"
      bob: update @Gift "bow"          | bob: refused: row @Gift is held by ann, who has changed it
      bob: insert @Gift "bow"          | bob: refused: row @Gift already exists
      ann: insert @new "a"             | ann: inserted 1:0 @new
      bob: read @new                   | bob: refused: there is no row @new
      bob: insert on 9 @new "b"        | bob: refused: there is no page 9
      bob: insert @new "b"             | bob: refused: key @new is held by ann
      ann: savepoint s                 | ann: set savepoint s
      ann: delete @new                 | ann: deleted 1:0 @new
      bob: insert @new "b"             | bob: refused: key @new is held by ann
      ann: rollback to s               | ann: rolled back to s
      ann: list @                      | ann: listed 3 rows
                                       |   0:2 @cart-10 "jam"
                                       |   0:0 @cart-9 "tea"
                                       |   1:0 @new "a"
      ann: delete @new                 | ann: deleted 1:0 @new
      ann: release s                   | ann: released s
      bob: insert @new "b"             | bob: inserted 1:1 @new
      ann: insert @Gift "box"          | ann: inserted 1:0 @Gift
      ann: rollback                    | ann: rolled back
      bob: list @G                     | bob: listed 1 row
                                       |   1:0 @Gift "card"
      bob: rollback                    | bob: rolled back
      """)

    // A key stays on its row's own page when the text moves.
    expect_dialog(1, """
      ann: begin                       | ann: began
      ann: update @cart-9 "tea, jam, figs, oats, rice, salt, 12 eggs!"
                                       | ann: refused: the row has 49 bytes, and a page can hold at most 48
      ann: update @cart-9 "tea, jam, figs, oats, rice, salt, 12 eggs"
                                       | ann: updated 0:0 @cart-9, kept on page 2
                                       |   page 0 refused: 38 bytes needed, 7 available
                                       |     57 used + 0 reserved + 7 free = 64
      pages                            | page 0: 54 used + 3 reserved + 7 free = 64
                                       |   3 reserved for ann's rollback
                                       |   0:0 @cart-9 forward to 2:0, held by ann
                                       |   0:1 "note"
                                       |   0:2 @cart-10 "jam"
                                       | page 1: 25 used + 0 reserved + 39 free = 64
                                       |   1:0 @Gift "card"
                                       | page 2: 57 used + 0 reserved + 7 free = 64
                                       |   2:0 guest "tea, jam, figs, oats, rice, salt, 12 eggs", held by ann
      ann: commit                      | ann: committed
      ann: begin                       | ann: began
      ann: read @cart-9                | ann: read 0:0 @cart-9 "tea, jam, figs, oats, rice, salt, 12 eggs"
      ann: update 0:0 "tea"            | ann: updated 0:0 @cart-9
      ann: commit                      | ann: committed
      pages                            | page 0: 57 used + 0 reserved + 7 free = 64
                                       |   0:0 @cart-9 "tea"
                                       |   0:1 "note"
                                       |   0:2 @cart-10 "jam"
                                       | page 1: 25 used + 0 reserved + 39 free = 64
                                       |   1:0 @Gift "card"
                                       | page 2: 8 used + 0 reserved + 56 free = 64
      """)

    // A listing counts as a read, even of a key that then moves to another number.
    expect_dialog(1, """
      ann: begin                       | ann: began
      bob: begin                       | bob: began
      bob: list @cart-                 | bob: listed 2 rows
                                       |   0:2 @cart-10 "jam"
                                       |   0:0 @cart-9 "tea"
      ann: delete @cart-9              | ann: deleted 0:0 @cart-9
      ann: insert on 1 @cart-9 "milk"  | ann: inserted 1:1 @cart-9
      ann: update @cart-10 "ham"       | ann: updated 0:2 @cart-10
      ann: commit                      | ann: committed
      bob: update @cart-9 "tea, figs"  | bob: refused: row @cart-9 has changed since bob read it
      bob: delete 0:2                  | bob: refused: row 0:2 has changed since bob read it
      bob: read 1:1                    | bob: read 1:1 @cart-9 "milk"
      bob: update @cart-9 "milk, figs" | bob: updated 1:1 @cart-9
      bob: commit                      | bob: committed
      rows                             | 0:1 "note"
                                       | 0:2 @cart-10 "ham"
                                       | 1:0 @Gift "card"
                                       | 1:1 @cart-9 "milk, figs"
      """)

    // A kill takes away the keys that weren't committed, and brings back a deleted one.
    expect_dialog(137, """
      ann: begin                       | ann: began
      ann: delete @Gift                | ann: deleted 1:0 @Gift
      ann: insert @lost "x"            | ann: inserted 1:0 @lost
      bob: begin                       | bob: began
      bob: insert @kept "y"            | bob: inserted 2:0 @kept
      bob: commit                      | bob: committed
      checkpoint                       | checkpointed
      kill
      """)

    expect_dialog(
      1,
      """
        cat: begin                       | cat: began
        cat: list @                      | cat: listed 4 rows
                                         |   1:0 @Gift "card"
                                         |   0:2 @cart-10 "ham"
                                         |   1:1 @cart-9 "milk, figs"
                                         |   2:0 @kept "y"
        cat: insert @Gift "bow"          | cat: refused: row @Gift already exists
        cat: insert @lost "z"            | cat: inserted 2:1 @lost
        cat: commit                      | cat: committed
        """,
      stderr: "pagestore: recovery rolled back ann\n",
    )

    expect run_lines("ann: begin; ann: insert @{"k".repeat(41)} \"\"; ann: commit")
      == CommandResult {
        ..failure(2, "line 2: a key is @ and then 1 to 40 ASCII letters, digits, - or _"),
        stdout: "ann: began\n",
      }
  })
}

test "a cart changes its key" with scenarios {
  with_store(96, () => {
    // Others see the new key once it's committed.
    expect_dialog(1, """
      ann: begin                          | ann: began
      ann: insert @guest-41 "tea"         | ann: inserted 0:0 @guest-41
      ann: insert "jam"                   | ann: inserted 0:1
      ann: commit                         | ann: committed
      ann: begin                          | ann: began
      bob: begin                          | bob: began
      ann: rename @guest-41 @customer-9   | ann: renamed 0:0 @customer-9
      ann: read @customer-9               | ann: read 0:0 @customer-9 "tea"
      ann: read @guest-41                 | ann: refused: there is no row @guest-41
      bob: read @guest-41                 | bob: read 0:0 @guest-41 "tea"
      bob: read @customer-9               | bob: refused: there is no row @customer-9
      ann: commit                         | ann: committed
      bob: read @customer-9               | bob: read 0:0 @customer-9 "tea"
      bob: read @guest-41                 | bob: refused: there is no row @guest-41
      bob: commit                         | bob: committed
      pages                               | page 0: 41 used + 0 reserved + 55 free = 96
                                          |   0:0 @customer-9 "tea"
                                          |   0:1 "jam"
      """)

    // A row needn't have had a key, and an old key can be used again.
    expect_dialog(0, """
      ann: begin                          | ann: began
      ann: rename 0:1 @b                  | ann: renamed 0:1 @b
      ann: rename 0:0 @c                  | ann: renamed 0:0 @c
      ann: rename @b @d                   | ann: renamed 0:1 @d
      ann: list @                         | ann: listed 2 rows
                                          |   0:0 @c "tea"
                                          |   0:1 @d "jam"
      ann: commit                         | ann: committed
      bob: begin                          | bob: began
      bob: insert @guest-41 "figs"        | bob: inserted 0:2 @guest-41
      bob: commit                         | bob: committed
      rows                                | 0:0 @c "tea"
                                          | 0:1 @d "jam"
                                          | 0:2 @guest-41 "figs"
      pages                               | page 0: 55 used + 0 reserved + 41 free = 96
                                          |   0:0 @c "tea"
                                          |   0:1 @d "jam"
                                          |   0:2 @guest-41 "figs"
      """)

    // The row is refused as an update's is, and then the key as an insert's is.
    expect_dialog(1, """
      ann: begin                          | ann: began
      bob: begin                          | bob: began
      ann: rename @nobody @c              | ann: refused: there is no row @nobody
      ann: rename 0:7 @e                  | ann: refused: there is no row 0:7
      bob: update @d "ham"                | bob: updated 0:1 @d
      ann: rename @d @c                   | ann: refused: row @d is held by bob, who has changed it
      ann: rename 0:1 @e                  | ann: refused: row 0:1 is held by bob, who has changed it
      ann: rename @c @guest-41            | ann: refused: row @guest-41 already exists
      ann: rename @c @c                   | ann: refused: row @c already exists
      bob: insert @e ""                   | bob: inserted 0:3 @e
      ann: rename @c @e                   | ann: refused: key @e is held by bob
      bob: delete @e                      | bob: deleted 0:3 @e
      bob: commit                         | bob: committed
      ann: rename @c @e                   | ann: renamed 0:0 @e
      ann: commit                         | ann: committed
      rows                                | 0:0 @e "tea"
                                          | 0:1 @d "ham"
                                          | 0:2 @guest-41 "figs"
      """)

    // A longer key can send the text to another page.
    expect_dialog(1, """
      ann: begin                          | ann: began
      ann: update @e "12 eggs, 2 loaves, 1 kg coffee, 6 lemons"
                                          | ann: updated 0:0 @e
      ann: commit                         | ann: committed
      ann: begin                          | ann: began
      ann: rename @e @ThisKeyHasFortyLettersAfterItsFirstSign1
                                          | ann: refused: the row has 81 bytes, and a page can hold at most 80
      ann: rename @e @customer-10         | ann: renamed 0:0 @customer-10, kept on page 1
                                          |   page 0 refused: 10 bytes needed, 4 available
                                          |     92 used + 0 reserved + 4 free = 96
      ann: read 0:0                       | ann: read 0:0 @customer-10 "12 eggs, 2 loaves, 1 kg coffee, 6 lemons"
      ann: commit                         | ann: committed
      pages                               | page 0: 62 used + 0 reserved + 34 free = 96
                                          |   0:0 @customer-10 forward to 1:0
                                          |   0:1 @d "ham"
                                          |   0:2 @guest-41 "figs"
                                          | page 1: 56 used + 0 reserved + 40 free = 96
                                          |   1:0 guest "12 eggs, 2 loaves, 1 kg coffee, 6 lemons"
      """)

    // A shorter one can bring it home.
    expect_dialog(137, """
      bob: begin                          | bob: began
      bob: rename @customer-10 @customer-11
                                          | bob: renamed 0:0 @customer-11, kept on page 1
                                          |   page 0 refused: 40 bytes needed, 34 available
                                          |     62 used + 0 reserved + 34 free = 96
      bob: commit                         | bob: committed
      bob: begin                          | bob: began
      bob: rename @customer-11 @f         | bob: renamed 0:0 @f
      bob: commit                         | bob: committed
      pages                               | page 0: 92 used + 0 reserved + 4 free = 96
                                          |   0:0 @f "12 eggs, 2 loaves, 1 kg coffee, 6 lemons"
                                          |   0:1 @d "ham"
                                          |   0:2 @guest-41 "figs"
                                          | page 1: 8 used + 0 reserved + 88 free = 96
      kill
      """)

    // The new key outlasts the kill, and one that's malformed is a mistake.
    stdout = """
      ann: began
      ann: listed 3 rows
        0:1 @d "ham"
        0:0 @f "12 eggs, 2 loaves, 1 kg coffee, 6 lemons"
        0:2 @guest-41 "figs"

      """
    expect run_lines("ann: begin; ann: list @; ann: rename @f cart-9; ann: commit")
      == CommandResult {
        ..failure(2, "line 3: a key is @ and then 1 to 40 ASCII letters, digits, - or _"),
        stdout,
      }
  })
}

test "a new key needs room on its row's own page" with scenarios {
  with_store(64, () => {
    // Bob's rollback needs the room, so the rename is refused, and holds neither row nor key.
    expect_dialog(1, """
      ann: begin                          | ann: began
      ann: insert @a "tea"                | ann: inserted 0:0 @a
      ann: insert "12 eggs, 2 loaves, 1 kg of jam"
                                          | ann: inserted 0:1
      ann: commit                         | ann: committed
      ann: begin                          | ann: began
      bob: begin                          | bob: began
      bob: update 0:1 "12 eggs, 2 loaves" | bob: updated 0:1
      ann: rename @a @customer-9          | ann: refused: the row's own page has no room for @customer-9
                                          |   page 0 refused: 6 bytes needed, 5 available
                                          |     46 used + 13 reserved + 5 free = 64
                                          |     13 reserved for bob's rollback
      bob: rename @a @customer-9          | bob: renamed 0:0 @customer-9
      bob: rollback                       | bob: rolled back
      pages                               | page 0: 59 used + 0 reserved + 5 free = 64
                                          |   0:0 @a "tea"
                                          |   0:1 "12 eggs, 2 loaves, 1 kg of jam"
      # A key that's one byte shorter fills the page, once the text has left it.
      ann: rename @a @customer9           | ann: renamed 0:0 @customer9, kept on page 1
                                          |   page 0 refused: 8 bytes needed, 5 available
                                          |     59 used + 0 reserved + 5 free = 64
      ann: rename 0:0 @customer-9         | ann: refused: the row's own page has no room for @customer-9
                                          |   page 0 refused: 1 byte needed, 0 available
                                          |     64 used + 0 reserved + 0 free = 64
      ann: commit                         | ann: committed
      rows                                | 0:0 @customer9 "tea"
                                          | 0:1 "12 eggs, 2 loaves, 1 kg of jam"
      """)
  })
}

test "a renamed row's text isn't given the room that its key needs" with scenarios {
  with_store(64, () => {
    expect_dialog(0, """
      ann: begin                          | ann: began
      ann: insert "tea"                   | ann: inserted 0:0
      ann: insert "12 eggs, 2 loaves"     | ann: inserted 0:1
      ann: rename 0:0 @customer-1234567890123
                                          | ann: renamed 0:0 @customer-1234567890123, kept on page 1
                                          |   page 0 refused: 23 bytes needed, 20 available
                                          |     44 used + 0 reserved + 20 free = 64
      ann: commit                         | ann: committed
      pages                               | page 0: 64 used + 0 reserved + 0 free = 64
                                          |   0:0 @customer-1234567890123 forward to 1:0
                                          |   0:1 "12 eggs, 2 loaves"
                                          | page 1: 19 used + 0 reserved + 45 free = 64
                                          |   1:0 guest "tea"
      """)
  })
}

test "renaming a cart doesn't let a checkout overwrite a commit that it never saw" with scenarios {
  with_store(96, () => {
    // The rename keeps Bob's text, and Ann can't change that until she has read it.
    expect_dialog(1, """
      ann: begin                       | ann: began
      ann: insert @guest "tea"         | ann: inserted 0:0 @guest
      ann: commit                      | ann: committed
      ann: begin                       | ann: began
      ann: read @guest                 | ann: read 0:0 @guest "tea"
      bob: begin                       | bob: began
      bob: update @guest "tea, jam"    | bob: updated 0:0 @guest
      bob: commit                      | bob: committed
      ann: rename @guest @new          | ann: renamed 0:0 @new
      ann: update @new "tea, figs"     | ann: refused: row @new has changed since ann read it
      ann: rename @new @cart           | ann: renamed 0:0 @cart
      ann: delete @cart                | ann: refused: row @cart has changed since ann read it
      ann: update 0:0 "tea, figs"      | ann: refused: row 0:0 has changed since ann read it
      ann: read @cart                  | ann: read 0:0 @cart "tea, jam"
      ann: update @cart "jam, figs"    | ann: updated 0:0 @cart
      ann: commit                      | ann: committed
      """)

    // A read after a rename still counts when the rename has been undone.
    expect_dialog(1, """
      ann: begin                       | ann: began
      ann: savepoint s                 | ann: set savepoint s
      ann: rename 0:0 @new             | ann: renamed 0:0 @new
      ann: read @new                   | ann: read 0:0 @new "jam, figs"
      ann: rollback to s               | ann: rolled back to s
      bob: begin                       | bob: began
      bob: update @cart "rye"          | bob: updated 0:0 @cart
      bob: insert @old "oats"          | bob: inserted 0:1 @old
      bob: commit                      | bob: committed
      ann: delete @cart                | ann: refused: row @cart has changed since ann read it
      ann: commit                      | ann: committed
      """)

    // A row that takes over a key isn't checked against the row that had it.
    expect_dialog(0, """
      ann: begin                       | ann: began
      ann: read @old                   | ann: read 0:1 @old "oats"
      ann: delete @old                 | ann: deleted 0:1 @old
      ann: rename @cart @old           | ann: renamed 0:0 @old
      ann: update @old "rye, oats"     | ann: updated 0:0 @old
      ann: commit                      | ann: committed
      rows                             | 0:0 @old "rye, oats"
      """)
  })
}

test "what was read of a cart follows it through another checkout's renames" with scenarios {
  with_store(96, () => {
    // Ann has read neither new key, but she has read both rows.
    expect_dialog(1, """
      ann: begin                       | ann: began
      ann: insert @guest "tea"         | ann: inserted 0:0 @guest
      ann: insert "rye"                | ann: inserted 0:1
      ann: commit                      | ann: committed
      ann: begin                       | ann: began
      ann: read @guest                 | ann: read 0:0 @guest "tea"
      ann: read 0:1                    | ann: read 0:1 "rye"
      bob: begin                       | bob: began
      bob: update @guest "tea, jam"    | bob: updated 0:0 @guest
      bob: rename @guest @cart         | bob: renamed 0:0 @cart
      bob: rename 0:1 @a               | bob: renamed 0:1 @a
      bob: commit                      | bob: committed
      ann: update @cart "tea, figs"    | ann: refused: row @cart has changed since ann read it
      bob: begin                       | bob: began
      bob: rename @a @b                | bob: renamed 0:1 @b
      bob: update @b "oats"            | bob: updated 0:1 @b
      bob: commit                      | bob: committed
      ann: delete @b                   | ann: refused: row @b has changed since ann read it
      # Her latest read counts, even if the row gets back a key that she read earlier.
      ann: read @cart                  | ann: read 0:0 @cart "tea, jam"
      bob: begin                       | bob: began
      bob: rename @cart @guest         | bob: renamed 0:0 @guest
      bob: commit                      | bob: committed
      ann: update @guest "figs"        | ann: updated 0:0 @guest
      ann: commit                      | ann: committed
      """)

    // A key that was read on one row is still checked when it passes to another.
    expect_dialog(1, """
      ann: begin                       | ann: began
      ann: read @guest                 | ann: read 0:0 @guest "figs"
      ann: read @b                     | ann: read 0:1 @b "oats"
      bob: begin                       | bob: began
      bob: rename @b @c                | bob: renamed 0:1 @c
      bob: rename @guest @b            | bob: renamed 0:0 @b
      bob: commit                      | bob: committed
      ann: update @b "oats, salt"      | ann: refused: row @b has changed since ann read it
      ann: update @c "oats, salt"      | ann: updated 0:1 @c
      ann: commit                      | ann: committed
      """)

    // A new row that has the number of one that was read is still unread when it's renamed.
    expect_dialog(0, """
      ann: begin                       | ann: began
      ann: read @b                     | ann: read 0:0 @b "figs"
      bob: begin                       | bob: began
      bob: delete @b                   | bob: deleted 0:0 @b
      bob: insert @d "ham"             | bob: inserted 0:0 @d
      bob: commit                      | bob: committed
      bob: begin                       | bob: began
      bob: rename @d @e                | bob: renamed 0:0 @e
      bob: commit                      | bob: committed
      ann: delete @e                   | ann: deleted 0:0 @e
      ann: commit                      | ann: committed
      """)
  })
}

test "another's rename doesn't let a stale update through" with scenarios {
  with_store(128, () => {
    // The cart has another number by the time that it's renamed.
    expect_dialog(1, """
      ann: begin                           | ann: began
      ann: insert "x"                      | ann: inserted 0:0
      ann: insert @guest-41 "tea"          | ann: inserted 0:1 @guest-41
      ann: delete 0:0                      | ann: deleted 0:0
      ann: commit                          | ann: committed
      bob: begin                           | bob: began
      bob: read @guest-41                  | bob: read 0:1 @guest-41 "tea"
      ann: begin                           | ann: began
      ann: delete @guest-41                | ann: deleted 0:1 @guest-41
      ann: insert @guest-41 "tea, jam"     | ann: inserted 0:0 @guest-41
      ann: commit                          | ann: committed
      bob: update @guest-41 "tea, figs"    | bob: refused: row @guest-41 has changed since bob read it
      ann: begin                           | ann: began
      ann: rename @guest-41 @cart-9        | ann: renamed 0:0 @cart-9
      ann: commit                          | ann: committed
      bob: update @cart-9 "tea, figs"      | bob: refused: row @cart-9 has changed since bob read it
      bob: delete @cart-9                  | bob: refused: row @cart-9 has changed since bob read it
      bob: read @cart-9                    | bob: read 0:0 @cart-9 "tea, jam"
      bob: update @cart-9 "tea, jam, figs" | bob: updated 0:0 @cart-9
      bob: commit                          | bob: committed
      rows                                 | 0:0 @cart-9 "tea, jam, figs"
      """)

    // Its new key was read on another row, which had the text that it has now.
    expect_dialog(1, """
      ann: begin                           | ann: began
      ann: update @cart-9 ""               | ann: updated 0:0 @cart-9
      ann: insert @guest-41 "tea"          | ann: inserted 0:1 @guest-41
      ann: commit                          | ann: committed
      bob: begin                           | bob: began
      bob: list @                          | bob: listed 2 rows
                                           |   0:0 @cart-9 ""
                                           |   0:1 @guest-41 "tea"
      ann: begin                           | ann: began
      ann: delete @cart-9                  | ann: deleted 0:0 @cart-9
      ann: update @guest-41 ""             | ann: updated 0:1 @guest-41
      ann: rename @guest-41 @cart-9        | ann: renamed 0:1 @cart-9
      ann: commit                          | ann: committed
      bob: update 0:1 "tea, figs"          | bob: refused: row 0:1 has changed since bob read it
      bob: update @cart-9 "tea, figs"      | bob: refused: row @cart-9 has changed since bob read it
      bob: list @cart-                     | bob: listed 1 row
                                           |   0:1 @cart-9 ""
      bob: update @cart-9 "figs"           | bob: updated 0:1 @cart-9
      bob: commit                          | bob: committed
      rows                                 | 0:1 @cart-9 "figs"
      """)
  })
}

test "a read that follows a rename replaces only those made on the row's number" with scenarios {
  with_store(128, () => {
    commit_rows([`@cart-7 "caviar, toast"`, `@cart-10 "figs, tea"`])
    expect_dialog(1, """
      bob: begin                           | bob: began
      bob: list @                          | bob: listed 2 rows
                                           |   0:1 @cart-10 "figs, tea"
                                           |   0:0 @cart-7 "caviar, toast"
      ann: begin                           | ann: began
      ann: update @cart-10 "figs"          | ann: updated 0:1 @cart-10
      ann: rename @cart-10 @cart-9         | ann: renamed 0:1 @cart-9
      ann: commit                          | ann: committed
      bob: read @cart-9                    | bob: read 0:1 @cart-9 "figs"
      ann: begin                           | ann: began
      ann: rename @cart-9 @cart-10         | ann: renamed 0:1 @cart-10
      ann: delete @cart-7                  | ann: deleted 0:0 @cart-7
      ann: insert @cart-7 "jam"            | ann: inserted 0:0 @cart-7
      ann: commit                          | ann: committed
      bob: update @cart-10 "figs, nuts"    | bob: updated 0:1 @cart-10
      bob: commit                          | bob: committed
      bob: begin                           | bob: began
      bob: list @                          | bob: listed 2 rows
                                           |   0:1 @cart-10 "figs, nuts"
                                           |   0:0 @cart-7 "jam"
      ann: begin                           | ann: began
      ann: delete @cart-7                  | ann: deleted 0:0 @cart-7
      ann: rename @cart-10 @cart-7         | ann: renamed 0:1 @cart-7
      ann: commit                          | ann: committed
      bob: update @cart-7 "jam, tea"       | bob: refused: row @cart-7 has changed since bob read it
      bob: read @cart-7                    | bob: read 0:1 @cart-7 "figs, nuts"
      bob: delete @cart-7                  | bob: deleted 0:1 @cart-7
      bob: insert @cart-9 "tea, jam"       | bob: inserted 0:0 @cart-9
      bob: commit                          | bob: committed
      rows                                 | 0:0 @cart-9 "tea, jam"
      """)
  })
}

test "a rename by number doesn't take another customer's cart" with scenarios {
  with_store(128, () => {
    rows = `a: insert ""; a: insert @cart-9 "figs"; a: delete 0:0`
    expect run_lines("a: begin; {rows}; a: commit").exit_code == 0

    // It's refused as changed after it's refused as held, and before its key is looked at.
    expect_dialog(1, """
      ann: begin                           | ann: began
      ann: insert @guest-41 "tea"          | ann: inserted 0:0 @guest-41
      ann: commit                          | ann: committed
      bob: begin                           | bob: began
      bob: read 0:0                        | bob: read 0:0 @guest-41 "tea"
      ann: begin                           | ann: began
      ann: delete @guest-41                | ann: deleted 0:0 @guest-41
      ann: insert @cart-7 "caviar"         | ann: inserted 0:0 @cart-7
      ann: commit                          | ann: committed
      bob: rename 0:0 @cart-8              | bob: refused: row 0:0 has changed since bob read it
      bob: rename 0:0 @cart-9              | bob: refused: row 0:0 has changed since bob read it
      ann: begin                           | ann: began
      ann: update @cart-7 "caviar, toast"  | ann: updated 0:0 @cart-7
      bob: rename 0:0 @cart-8              | bob: refused: row 0:0 is held by ann, who has changed it
      ann: commit                          | ann: committed
      bob: read 0:0                        | bob: read 0:0 @cart-7 "caviar, toast"
      bob: rename 0:0 @cart-70             | bob: renamed 0:0 @cart-70
      bob: commit                          | bob: committed
      rows                                 | 0:0 @cart-70 "caviar, toast"
                                           | 0:1 @cart-9 "figs"
      """)

    // A rename by key is never refused as changed.
    expect_dialog(1, """
      bob: begin                           | bob: began
      bob: read @cart-9                    | bob: read 0:1 @cart-9 "figs"
      ann: begin                           | ann: began
      ann: update @cart-9 "figs, tea"      | ann: updated 0:1 @cart-9
      ann: commit                          | ann: committed
      bob: rename @cart-9 @cart-10         | bob: renamed 0:1 @cart-10
      bob: update @cart-10 "figs, jam"     | bob: refused: row @cart-10 has changed since bob read it
      bob: rename 0:1 @cart-11             | bob: refused: row 0:1 has changed since bob read it
      bob: rename 0:0 @cart-7              | bob: renamed 0:0 @cart-7
      bob: commit                          | bob: committed
      rows                                 | 0:0 @cart-7 "caviar, toast"
                                           | 0:1 @cart-10 "figs, tea"
      """)
  })
}

test "a kill after several checkpoints undoes what they wrote of an open transaction"
    with scenarios {
  with_store(128, () => {
    commit_rows([`@cart-9 "tea, jam"`])
    expect_dialog(137, """
      ann: begin                           | ann: began
      ann: update @cart-9 ""               | ann: updated 0:0 @cart-9
      checkpoint                           | checkpointed
      ann: insert @big "{"x".repeat(100)}"
                                           | ann: inserted 1:0 @big
                                           |   page 0 refused: 112 bytes needed, 105 available
                                           |     23 used + 8 reserved + 97 free = 128
                                           |     8 reserved for ann's rollback
      checkpoint                           | checkpointed
      bob: begin                           | bob: began
      bob: insert on 0 @cart-3 "rice"      | bob: inserted 0:1 @cart-3
      bob: commit                          | bob: committed
      checkpoint                           | checkpointed
      checkpoint                           | checkpointed
      kill
      """)

    expect_dialog(
      0,
      """
        rows                                 | 0:0 @cart-9 "tea, jam"
                                             | 0:1 @cart-3 "rice"
        pages                                | page 0: 50 used + 0 reserved + 78 free = 128
                                             |   0:0 @cart-9 "tea, jam"
                                             |   0:1 @cart-3 "rice"
                                             | page 1: 8 used + 0 reserved + 120 free = 128
        """,
      stderr: "pagestore: recovery rolled back ann\n",
    )
  })
}

test "damage to a commit that a checkpoint has followed isn't taken for a crash" with scenarios {
  with_store(64, () => {
    // Ann's transaction is so large that the last checkpoint leaves the log uncut.
    inserts = List.filled(10, "ann: insert \"{"x".repeat(48)}\"").join("; ")
    commit = `bob: begin; bob: insert "figs"; bob: commit`
    _ = run_lines("ann: begin; {inserts}; checkpoint; {commit}; checkpoint; kill")
    var log = store_file("log")
    log[log.find_bytes("figs") else panic("the log has the commit")] ^= 1
    write_file("db/log", log)
    expect run_command("rows db") == failure(3, "the store's log is damaged")
  })
}

test "whatever fails in checkpoints that leave the log uncut, a commit is kept whole or not at all"
    with scenarios {
  with_full_page(() => {
    insert = "cat: insert \"{"x".repeat(48)}\"\n"
    large = "cat: begin\n{insert.repeat(16)}checkpoint\n{insert}checkpoint"
    check_all_or_nothing("run db", input: "{large}\n{shared_commit}\ncheckpoint", reads: [
      "rows db",
    ])
  })
}
