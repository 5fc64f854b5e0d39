// Draws whole scripts for the command, and works out from the model what each should print.
import json
import random
import server/scenarios { CommandResult }
import ./cell
import ./main { run_lines }
import ./model { Model }
import ./workload { Workload, names, pick }
import ./report
import ./statement { Statement }

// The model of a store, with what a kill would leave of it besides the committed rows.
pub data Store { model: Model, saved_page_count: Int = 0, saved_holders: List<Text> = [] }

// `commits` has what `rows` would print at the start, and after each commit.
pub data Run {
  script: Text = "",
  stdout: Text = "",
  stderr: Text,
  exit_code: Int = 0,
  commits: List<Text>,
}

pub type Ending = finishes | is_killed | has_mistake

pub fn Store.new(page_size: Int) -> Store { Store { model: Model { page_size } } }

// What `rows` prints.
pub fn Store.rows(self) -> Text {
  lines = @model.all_addresses().filter_map(at => {
    @model.read("", at).map(text => "{at} {keyed(@model.key("", at), text)}\n")
  })

  lines.join("")
}

// The lines of `pages` that have the accounts, when no transaction is open.
pub fn Store.accounts(self) -> List<Text> {
  List.filled_by(@model.page_count, page => {
    used = @model.account(page).used
    "page {page}: {used} used + 0 reserved + {@model.page_size - used} free = {@model.page_size}"
  })
}

// What the next command says of its recovery.
pub fn Store.recovery(self) -> Text {
  @saved_holders.map(name => "pagestore: recovery rolled back {name}\n").join("")
}

// Runs a drawn script, which has to print just what the model says.
pub fn run_drawn(edit store: Store, workload: Workload, ending: Ending, edit rng: random.Rng) {
  run = store.draw(rng.below(80), workload, ending, edit rng)
  expect run_lines(run.script)
    == CommandResult { exit_code: run.exit_code, stdout: run.stdout, stderr: run.stderr }
}

// Draws a script, and leaves the store as that script would.
pub fn Store.draw(
  edit self,
  line_count: Int,
  workload: Workload,
  ending: Ending,
  edit rng: random.Rng,
) -> Run {
  var run = Run { stderr: @recovery(), commits: [@rows()] }
  @save()
  for _ in 0..line_count {
    match rng.below(30) {
      0 => run.add("rows", @rows())
      1 | 2 => @checkpoint(edit run)
      else => {
        name = names[rng.below(3)]
        @run(name, pick(@model, name, workload, edit rng), edit run)
      }
    }
  }

  @end(ending, edit run)
  run
}

fn Store.run(edit self, name: Text, statement: Statement, edit run: Run) {
  line = "{name}: {spelled(statement)}"
  answer = @model.run(name, statement) catch refusal {
    run.add(line, "{report.refusal(name, refusal)}\n")
    run.exit_code = 1
    return
  }

  run.add(line, "{report.answer(name, statement, answer)}\n")
  if statement is :commit {
    @save()
    run.commits.push(@rows())
  }
}

fn Store.checkpoint(edit self, edit run: Run) {
  run.add("checkpoint", "checkpointed\n")
  @save()
}

fn Store.end(edit self, ending: Ending, edit run: Run) {
  match ending {
    :finishes => {
      for name in @model.open.keys().sorted() {
        run.stdout.add("{name}: rolled back, since the script has ended\n")
      }

      @model.open.clear()
      @save()
    }
    :is_killed => {
      run.add("kill", "")
      run.exit_code = 137
    }
    :has_mistake => {
      run.add("ann: read 0", "")
      run.stderr.add(
        "pagestore: line {run.script.count("\n")}: expected a row number, such as 0:3\n"
      )
      run.exit_code = 2
    }
  }

  @model.open.clear()
  @model.page_count = @saved_page_count
}

fn Store.save(edit self) {
  @saved_page_count = @model.page_count
  @saved_holders = @model.holders()
}

fn Run.add(edit self, line: Str, printed: Str) {
  @script.add("{line}\n")
  @stdout.add(printed)
}

fn keyed(key: cell.RowKey?, text: Text) -> Text {
  if key is some(given) { "@{given} {json.encode(text)}" } else { json.encode(text) }
}

fn spelled(statement: Statement) -> Text {
  match statement {
    :begin => "begin"
    :insert(text, none, key) => "insert {keyed(key, text)}"
    :insert(text, some(page), key) => "insert on {page} {keyed(key, text)}"
    :read(row) => "read {row}"
    :list(prefix) => "list @{prefix}"
    :update(row, text) => "update {row} {json.encode(text)}"
    :rename(row, key) => "rename {row} @{key}"
    :delete(row) => "delete {row}"
    :savepoint(savepoint) => "savepoint {savepoint}"
    :roll_back_to(savepoint) => "rollback to {savepoint}"
    :release(savepoint) => "release {savepoint}"
    :commit => "commit"
    :roll_back => "rollback"
  }
}
