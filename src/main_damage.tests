// Damaged files, and files from different times, are reported and never shown as rows.
import random
import server/scenarios { CommandResult, run_command, write_file }
import ./drawn_run { Ending, Store, run_drawn }
import ./main { failure, run_lines, start_run, store_file, type_lines, with_full_page, with_store }

// A store's files at one time, and what `rows` printed for them.
data Snapshot { log: List<u8>, pages: List<u8>, rows: Text }

// Every command has to refuse the store, and leave its files as they are.
pub fn expect_mismatch() {
  files = (store_file("log"), store_file("pages"))
  for command in ["rows db", "pages db", "run db"] {
    expect run_command(command) == failure(3, "the store's pages don't match its log")
  }

  expect (store_file("log"), store_file("pages")) == files
}

test "a damaged bit in a drawn store is reported, or does no harm" (seed: Int) with scenarios {
  with_store(64, () => {
    var store = Store.new(64), rng = random.new(seed)
    run = store.draw(60, :scarce_bytes, :is_killed, edit rng)
    _ = run_lines(run.script)
    var states_seen = run.commits
    states_seen.dedup()

    for name in ["log", "pages"] {
      whole = store_file(name)
      for _ in 0..min(whole.size, 8) {
        var damaged = copy whole
        damaged[rng.below(whole.size)] ^= u8(1 << rng.below(8))
        write_file("db/{name}", damaged)
        result = run_command("rows db")
        if result.exit_code != 0 {
          expect result.exit_code == 3
            and result.stdout == ""
            and result.stderr.ends_with(" is damaged\n")
        } else if name == "log" {
          // Only the last record may be dropped, as a torn write would be.
          expect result.stderr.contains("ignored an unfinished write")
          expect states_seen.last_items(2).has(result.stdout)
        } else {
          // The log has a later copy of that page.
          expect result == CommandResult { stdout: store.rows(), stderr: store.recovery() }
        }
      }

      write_file("db/{name}", whole)
    }
  })
}

test "damage that reaches back past the log's last record is reported" with scenarios {
  with_full_page(() => {
    updates = List.filled_by(20, count => "a: begin; a: update 0:0 \"{count}\"; a: commit")
    expect run_lines("{updates.join("; ")}; kill").stdout.count("committed") == 20

    // One lost sector has five of these records in it.
    var log = store_file("log")
    for edit byte in log[log.size - 512..] { byte = 0 }
    write_file("db/log", log)

    expect run_command("rows db") == failure(3, "the store's log is damaged")
    expect run_lines("") == failure(3, "the store's log is damaged")
    expect store_file("log") == log
  })
}

test "damage to a commit that a checkpoint has followed isn't taken for a crash" with scenarios {
  with_store(64, () => {
    // Ann's transaction is so large that the last checkpoint leaves the log uncut.
    inserts = List.filled(10, "ann: insert \"{"x".repeat(48)}\"").join("; ")
    commit = `bob: begin; bob: insert "figs"; bob: commit`
    _ = run_lines("ann: begin; {inserts}; checkpoint; {commit}; checkpoint; kill")
    var log = store_file("log")
    log[log.find_bytes("figs") else panic("the log has the commit")] ^= 1
    write_file("db/log", log)
    expect run_command("rows db") == failure(3, "the store's log is damaged")
  })
}

test "a kill in a checkpoint and one bad bit don't commit an open change" with scenarios {
  with_full_page(() => {
    script = `a: begin; a: update 0:0 "never committed"; b: begin; b: commit`
    process = start_run(script, "b: committed")
    var log = store_file("log")
    type_lines(process, "checkpoint; kill")
    expect process.wait_for_exit(1s) == 137

    // The checkpoint has written the page and not yet replaced the log, whose last record has the
    // undo.
    log[log.size - 1] ^= 1
    write_file("db/log", log)
    expect_mismatch()
  })
}

test "an older page file is reported" with scenarios {
  with_full_page(() => {
    _ = run_lines(`a: begin; a: update 0:0 "never committed"; checkpoint; kill`)
    older = store_file("pages")
    expect run_lines(`a: begin; a: update 0:0 "jam"; a: commit`).exit_code == 0
    write_file("db/pages", older)
    expect_mismatch()
  })
}

test "an older log is reported, and the pages that it doesn't know of are kept" with scenarios {
  with_full_page(() => {
    older = store_file("log")
    expect run_lines(`a: begin; a: insert "jam"; a: commit`).stdout.contains("inserted 1:0")
    write_file("db/log", older)
    expect_mismatch()
  })
}

test "a log gives its own rows or none, whatever times the pages are from" (seed: Int)
    with scenarios {
  with_store(64, () => {
    var store = Store.new(64), rng = random.new(seed), snapshots = List<Snapshot>()
    for _ in 0..4 {
      run_drawn(edit store, :scarce_bytes, Ending.all[rng.below(3)], edit rng)
      snapshots.push(Snapshot {
        log: store_file("log"),
        pages: store_file("pages"),
        rows: store.rows(),
      })
    }

    for snapshot in snapshots {
      // The page file is from any of these times, and has one page from any other.
      var pages = copy snapshots[rng.below(4)].pages
      other = snapshots[rng.below(4)].pages
      at = 64 * rng.below(pages.size / 64 + 1)
      for index in at..min(at + 64, min(pages.size, other.size)) { pages[index] = other[index] }
      write_file("db/log", snapshot.log)
      write_file("db/pages", pages)

      result = run_lines("rows")
      if result.exit_code == 0 {
        expect result.stdout == snapshot.rows and store_file("pages").size >= pages.size
      } else {
        expect result.exit_code == 3 and result.stdout == "" and pages != snapshot.pages
        expect store_file("log") == snapshot.log and store_file("pages") == pages
      }
    }
  })
}
