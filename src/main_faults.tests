// What a store keeps through kills, power cuts and a failing disk.
import random
import server/scenarios { CommandResult, check_all_or_nothing, power_loss, run_command }
import ./drawn_run { Ending, Store, run_drawn }
import ./main {
  commit_rows, commit_statements, expect_dialog, failure, run_lines, with_empty_second_page,
  with_full_page, with_machine, with_store,
}
import ./workload { Workload }

// Bob's commit changes two pages, and the first of them also has Ann's open change.
const shared_commit = """
  ann: begin
  ann: update 0:0 "figs"
  bob: begin
  bob: update 0:1 "bread, butter, honey and marmalade"
  checkpoint
  bob: commit
  """

const three_commits = """
  ann: begin
  ann: update 0:0 "figs"
  bob: begin
  bob: update 0:1 "bread, butter, honey and jam"
  bob: commit
  checkpoint
  bob: begin
  bob: delete 0:1
  bob: commit
  ann: commit
  cat: begin
  cat: delete 0:0
  checkpoint
  kill
  """

// What `rows` prints after each commit of `three_commits`.
const states: List<Text> = [
  "0:0 \"apples, pears, plums\"\n0:1 \"bread, butter, honey\"\n",
  "0:0 \"apples, pears, plums\"\n0:1 \"bread, butter, honey and jam\"\n",
  "0:0 \"apples, pears, plums\"\n",
  "0:0 \"figs\"\n",
]

// Checks what the commands that only read make of the files.
fn expect_files_hold(store: Store) {
  expect run_command("rows db") == CommandResult { stdout: store.rows(), stderr: store.recovery() }
  pages = run_command("pages db").stdout
  expect pages.lines().filter(line => line.starts_with("page ")).map(line => "{line}")
    == store.accounts()
  expect not pages.contains("held by")
}

fn expect_reported_commits_kept(seed: Int, workload: Workload) {
  with_store(64, () => {
    var store = Store.new(64), rng = random.new(seed)
    run_drawn(edit store, workload, :is_killed, edit rng)
    run = store.draw(60, workload, Ending.all[rng.below(3)], edit rng)
    stdout = simulate(() => {
      printed = run_lines(run.script).stdout
      _ = run_lines("")
      printed
    })

    // One more commit may have been saved, and not yet reported.
    expect run.stdout.starts_with(stdout)
    recovered = run_lines("rows")
    expect recovered.exit_code == 0
    expect run.commits[stdout.count(": committed")..].first_items(2).has(recovered.stdout)
    power_loss()
    expect run_command("rows db") == CommandResult { stdout: recovered.stdout }
  })
}

fn expect_shown_rows_to_last() {
  shown = run_command("rows db")
  power_loss()
  expect shown.exit_code == 0 and run_command("rows db").stdout == shown.stdout
}

test "whatever fails, a store is created whole or not at all" with scenarios {
  with_machine(() => check_all_or_nothing("create db", reads: ["rows db"]))
}

test "whatever fails, a commit is kept whole or not at all" with scenarios {
  with_full_page(() => check_all_or_nothing("run db", input: shared_commit, reads: ["rows db"]))
}

test "whatever fails in checkpoints that leave the log uncut, a commit is kept whole or not at all"
    with scenarios {
  with_full_page(() => {
    insert = "cat: insert \"{"x".repeat(48)}\"\n"
    large = "cat: begin\n{insert.repeat(16)}checkpoint\n{insert}checkpoint"
    check_all_or_nothing("run db", input: "{large}\n{shared_commit}\ncheckpoint", reads: [
      "rows db",
    ])
  })
}

test "whatever fails in a run or in its recovery, each reported commit is kept" with scenarios {
  with_full_page(() => {
    reported = simulate(() => {
      stdout = run_lines(three_commits).stdout
      _ = run_lines("")
      stdout.count("committed")
    })

    // One more commit may have been saved, and not yet reported.
    recovered = run_lines("rows")
    expect recovered.exit_code == 0 and states[reported..].first_items(2).has(recovered.stdout)
    power_loss()
    expect run_command("rows db") == CommandResult { stdout: recovered.stdout }
  })
}

test "a kill after several checkpoints undoes what they wrote of an open transaction"
    with scenarios {
  with_store(128, () => {
    commit_rows([`@cart-9 "tea, jam"`])
    expect_dialog(137, """
      ann: begin                           | ann: began
      ann: update @cart-9 ""               | ann: updated 0:0 @cart-9
      checkpoint                           | checkpointed
      ann: insert @big "{"x".repeat(100)}"
                                           | ann: inserted 1:0 @big
                                           |   page 0 refused: 112 bytes needed, 105 available
                                           |     23 used + 8 reserved + 97 free = 128
                                           |     8 reserved for ann's rollback
      checkpoint                           | checkpointed
      bob: begin                           | bob: began
      bob: insert on 0 @cart-3 "rice"      | bob: inserted 0:1 @cart-3
      bob: commit                          | bob: committed
      checkpoint                           | checkpointed
      checkpoint                           | checkpointed
      kill
      """)

    expect_dialog(
      0,
      """
        rows                                 | 0:0 @cart-9 "tea, jam"
                                             | 0:1 @cart-3 "rice"
        pages                                | page 0: 50 used + 0 reserved + 78 free = 128
                                             |   0:0 @cart-9 "tea, jam"
                                             |   0:1 @cart-3 "rice"
                                             | page 1: 8 used + 0 reserved + 120 free = 128
        """,
      stderr: "pagestore: recovery rolled back ann\n",
    )
  })
}

test "a kill puts a moved row's text back on the page where it was a guest" with scenarios {
  with_empty_second_page(() => {
    commit_statements(["delete @a", `insert on 1 @d "oats, jam, figs"`])
    expect_dialog(137, """
      ann: begin              | ann: began
      ann: insert on 1 "note" | ann: inserted 1:1
      ann: update @d "oats, jam, figs, rice, salt, 12 eggs, 6 lemons"
                              | ann: updated 1:0 @d, kept on page 2
                              |   page 1 refused: 31 bytes needed, 19 available
                              |     45 used + 0 reserved + 19 free = 64
      ann: commit             | ann: committed
      ann: begin              | ann: began
      ann: update @d ""       | ann: updated 1:0 @d
      bob: begin              | bob: began
      bob: delete 0:1         | bob: deleted 0:1
      checkpoint              | checkpointed
      kill
      """)

    stderr = "pagestore: recovery rolled back ann\npagestore: recovery rolled back bob\n"
    rows = """
      0:1 "12 eggs, 2 loaves, 1 kg of jam"
      1:0 @d "oats, jam, figs, rice, salt, 12 eggs, 6 lemons"
      1:1 "note"

      """
    expect run_command("rows db") == CommandResult { stdout: rows, stderr }
    expect run_command("create db") == failure(3, "that folder already has a store")

    pages = """
      page 0: 46 used + 0 reserved + 18 free = 64
        0:1 "12 eggs, 2 loaves, 1 kg of jam"
      page 1: 30 used + 0 reserved + 34 free = 64
        1:0 @d forward to 2:0
        1:1 "note"
      page 2: 62 used + 0 reserved + 2 free = 64
        2:0 guest "oats, jam, figs, rice, salt, 12 eggs, 6 lemons"

      """
    expect run_command("pages db") == CommandResult { stdout: pages, stderr }
  })
}

test "drawn runs, each on what the last one left, agree with the model" (
  seed: Int,
  workload: Workload,
) with scenarios {
  page_size = 64 + seed.floor_mod(24)
  with_store(page_size, () => {
    var store = Store.new(page_size), rng = random.new(seed)
    for _ in 0..5 {
      run_drawn(edit store, workload, Ending.all[rng.below(3)], edit rng)
      if rng.below(2) == 0 { power_loss() }
      expect_files_hold(store)
    }
  })
}

test "whatever fails in a drawn run or in its recovery, each reported commit is kept" (seed: Int)
    with scenarios {
  expect_reported_commits_kept(seed, :scarce_bytes)
}

test "whatever fails in a drawn run with keys, each committed row keeps its key" (seed: Int)
    with scenarios {
  expect_reported_commits_kept(seed, :shared_keys)
}

test "whatever fails in a drawn run with renames, each committed row has its last key" (seed: Int)
    with scenarios {
  expect_reported_commits_kept(seed, :renames_that_resize_keys)
}

test "`rows` doesn't show a commit that a power cut can still take away" with scenarios {
  with_full_page(() => {
    result = simulate(
      replay: "crash(Disk.sync_yielding, 3)",
      () => run_lines("a: begin; a: delete 0:1; a: commit"),
    )
    expect not result.stdout.contains("committed")
    expect_shown_rows_to_last()
  })
}

test "whatever fails in a drawn run, what `rows` then shows outlasts a power cut" (seed: Int)
    with scenarios {
  with_full_page(() => {
    var rng = random.new(seed)
    steps = [
      `a: begin; a: update 0:0 "figs"`,
      "a: commit",
      "checkpoint",
      `b: begin; b: insert "jam"; b: commit`,
      "c: begin; c: delete 0:1; c: commit",
    ]
    script = List.filled_by(4, _ => steps[rng.below(steps.size)]).join("; ")
    _ = simulate(() => run_lines(script))

    // If a sync failed and its bytes couldn't be cut off, they read like any others. Only a run,
    // which writes the log afresh, can settle that.
    if scenarios.main_host().edit_disk(disk => disk.has_lost_writes()) { _ = run_lines("") }
    expect_shown_rows_to_last()
  })
}
