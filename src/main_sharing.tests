// Commands that want the same store at once, and stores that change places during a run.
import file_details
import io
import random
import sim
import server/scenarios { CommandResult, check_concurrent, run_command, write_file }
import ./main {
  commit_rows, failure, run_lines, start_run, type_lines, with_full_page, with_machine, with_store,
}

table Concurrent | arguments: Str {
  adds_tea       | "run db tea.txt"
  adds_jam       | "run db jam.txt"
  reads          | "rows db"
}

// Ways for the store in `theirs` to take the place of the one in `mine`, which db is a link to.
table Takeover   | keeps_folder: Bool {
  switches_link  | false
  moves_folder   | false
  removes_folder | false
  moves_files    | true
  copies_files   | true
}

fn with_two_stores(scene: fn()) {
  with_machine(() => {
    for name in ["mine", "theirs"] {
      expect run_command("create {name} --page-size 64") == CommandResult {}
      commit_rows(["\"{name}\""], store: name)
    }

    file_details.make_symlink("mine", "db")
    scene()
  })
}

fn take_over(takeover: Takeover) {
  match takeover {
    :switches_link => {
      file_details.make_symlink("theirs", "link")
      io.rename("link", "db")
    }
    :moves_folder => {
      io.rename("mine", "old")
      io.rename("theirs", "mine")
    }
    :removes_folder => {
      io.remove_tree("mine")
      io.rename("theirs", "mine")
    }
    :moves_files => for name in ["log", "pages"] { io.rename("theirs/{name}", "mine/{name}") }
    :copies_files => for name in ["log", "pages"] {
      file = io.open_to_write("mine/{name}")
      file.resize(0)
      file.add(io.read("theirs/{name}"))
    }
  }
}

fn files_in(folder: Path) -> List<(Text, List<u8>)> {
  io.list_names(folder).map(name => (name, io.read("{folder}/{name}")))
}

test "two commands at once act as if one ran after the other" (
  first: Concurrent,
  second: Concurrent,
) with scenarios {
  with_full_page(() => {
    for item in ["tea", "jam"] {
      write_file("{item}.txt", "a: begin\na: insert \"{item}\"\na: commit")
    }

    check_concurrent(first.arguments, second.arguments, reads: ["rows db"], busy: [
      "is using the store",
    ])
  })
}

test "a run answers each line as it comes, and keeps others out until it's killed" with scenarios {
  with_full_page(() => {
    process =
      start_run("a: begin; a: delete 0:0; b: begin; b: delete 0:1; b: commit", "b: committed")
    expect run_command("rows db") == failure(3, "another command is using the store")

    process.signal(:kill)
    expect run_command("rows db") == CommandResult {
      stdout: "0:0 \"apples, pears, plums\"\n",
      stderr: "pagestore: recovery rolled back a\n",
    }
  })
}

test "a run leaves alone a new store that has taken its path" with scenarios {
  with_store(64, () => {
    process = start_run(`a: begin; a: insert @a "tea"; a: commit`, "a: committed")
    io.rename("db", "db.old")
    expect run_command("create db") == CommandResult {}
    commit_rows([`@new "figs"`])

    process.close_input()
    expect process.wait_for_exit(1s) == 0
    expect run_command("rows db") == CommandResult { stdout: "0:0 @new \"figs\"\n" }
    expect run_command("rows db.old") == CommandResult { stdout: "0:0 @a \"tea\"\n" }
  })
}

test "whatever a run does after another store takes its place, that one is left alone" (
  seed: Int,
  takeover: Takeover,
) with scenarios {
  with_two_stores(() => {
    var rng = random.new(seed)
    steps = [`a: begin; a: update 0:0 "tea"`, `a: insert "jam"`, "a: commit", "checkpoint"]
    lines = List.filled_by(8, _ => "{steps[rng.below(steps.size)]}; ")
    cut = rng.below(lines.size + 1)
    theirs = files_in("theirs")

    process = start_run("{lines[..cut].join("")}z: begin", "z: began")
    take_over(takeover)
    type_lines(process, lines[cut..].join(""))
    process.close_input()

    expect process.wait_for_exit(1s) is some(code) and code is 0 | 1 | 3
    expect (process.exit_code() == 3) == (process.stderr() != "")
    expect files_in("db") == theirs
  })
}

test "at whatever point a run's path changes, it keeps to one store" with scenarios {
  set_time_limit(120s)
  with_two_stores(() => {
    takeover = each(Takeover.all.filter(way => not way.keeps_folder))
    operation = each(1..=150)
    (mine, theirs) = (files_in("mine"), files_in("theirs"))
    (run, taken) = sim.pause_at_file_operation(
      operation,
      1m,
      () => run_lines(`a: begin; a: insert "tea"; a: commit`),
      _ => take_over(takeover),
    )

    if operation == 150 { expect taken is none }  // So no operation was left out.
    if taken is none { return }

    // If the path changed first, then theirs is the store that the run opened.
    is_theirs = files_in("db") != theirs
    if is_theirs {
      expect run_command("rows db").stdout == "0:0 \"theirs\"\n0:1 \"tea\"\n"
    }

    if takeover is :removes_folder { return }
    moved: Path = if takeover is :moves_folder { "old" } else { "mine" }
    expect run.exit_code == 0
    if is_theirs {
      expect files_in(moved) == mine
    } else {
      expect run_command("rows {moved}").stdout == "0:0 \"mine\"\n0:1 \"tea\"\n"
    }
  })
}

test "a run stops once its store is gone, and doesn't report a commit" with scenarios {
  with_two_stores(() => {
    process = start_run("a: begin", "a: began")
    expect process.stdout() == "a: began\n"
    take_over(each(Takeover.removes_folder, :moves_files, :copies_files))
    type_lines(process, "a: delete 0:0; a: commit")
    expect process.wait_for_exit(1s) == 3 and not process.stdout().contains("committed")
    expect process.stderr()
      == "pagestore: the store's files were removed or replaced during the run\n"
  })
}

test "a store's files can be links to elsewhere in its folder" with scenarios {
  with_store(64, () => {
    io.make_folders("db/real")
    for name in ["log", "pages"] {
      io.rename("db/{name}", "db/real/{name}")
      file_details.make_symlink_below(io.Folder.open_to_edit("db"), name, "real/{name}")
    }

    commit_rows([`"tea"`])
    for store in ["db", "db/real"] {
      expect run_command("rows {store}") == CommandResult { stdout: "0:0 \"tea\"\n" }
    }
  })
}
