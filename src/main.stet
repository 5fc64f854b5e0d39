// The pagestore command. README.md describes it, and its scripts.
import cli
import io
import system
import ./cell { PageSize }
import ./engine { Engine }
import ./loading { Recovery }
import ./report
import ./session { Session }
import ./storage
import ./store_problem { Problem }

// A slotted page store that holds back the room that each transaction needs to roll back.
//
// A line of a script is `rows`, `pages`, `checkpoint`, `kill` or `NAME: STATEMENT`:
//   begin, commit, rollback
//   insert [on PAGE] [@KEY] "TEXT"
//   read ROW, update ROW "TEXT", delete ROW, where ROW is PAGE:SLOT or @KEY
//   rename ROW @KEY
//   list @PREFIX
//   savepoint NAME, rollback to NAME, release NAME
data Options { command: Command }

type Command =
  | create(store: cli.File, Create)          // make an empty store in a folder
  | run(store: cli.File, script: cli.File?)  // run a script, or standard input
  | rows(store: cli.File)                    // print the committed rows
  | pages(store: cli.File)                   // print each page's account and slots

data Create {
  page_size: PageSize = 4096,  // bytes in each page
}

Options is cli.Cli { command as "COMMAND" }
Create is cli.Cli { page_size as "--page-size BYTES" }

table Exit     | code: u8 {
  done         | 0
  refused      | 1
  bad_input    | 2
  store_failed | 3
  output_lost  | 101
  killed       | 137
}

fn main() -> u8 {
  options = cli.read<Options>("pagestore") catch e { return cli.report(e) }
  exit = run(options.command) catch e {
    match e {
      session.Failure(failure) => report_session_failure(failure)
      Problem(problem) => complain(:store_failed, describe(problem))
      io.Error(error) => complain(:store_failed, "{error}")
    }
  }

  check_output(exit).code
}

// The runtime would only report lost output after an exit code of 0.
fn check_output(exit: Exit) -> Exit {
  if Stdout.flush() is :done { return exit }
  complain(if exit is :bad_input | :store_failed { exit } else { :output_lost }, "output was lost")
}

fn run(command: Command) -> Exit {
  match command {
    :create(store, create) => storage.create(store.path(), create.page_size)
    :run(store, script) => return run_script(store.path(), script?.path())
    :rows(store) => report.rows(read_store(store.path()), line => Console.print(line))
    :pages(store) => report.pages(read_store(store.path()), line => Console.print(line))
  }

  :done
}

fn run_script(folder: Path, script: Path?) -> Exit {
  input = io.reader_or_stdin(script) catch e { fail session.Failure.unreadable_script(e) }
  (store, pages, keys, recovery) = storage.open(folder)
  report_recovery(recovery)

  match Session.new(store, pages, keys).run(input) {
    :finished => :done
    :finished_with_refusals => :refused
    :killed => :killed
  }
}

fn read_store(folder: Path) -> Engine {
  (pages, keys, recovery) = storage.read(folder)
  report_recovery(recovery)
  Engine.new(pages, keys)
}

fn report_recovery(recovery: Recovery) {
  if recovery.torn_bytes > 0 {
    Log.line("pagestore: recovery ignored an unfinished write of {recovery.torn_bytes} bytes")
  }

  for name in recovery.rolled_back { Log.line("pagestore: recovery rolled back {name}") }
}

fn report_session_failure(failure: session.Failure) -> Exit {
  match failure {
    :unreadable_script(error) => complain(:bad_input, "{error}")
    :bad_line(number, mistake) => complain(:bad_input, "line {number}: {mistake.message}")
    :unsure_commit(name, error) => {
      complain(:store_failed, "{name}'s commit may or may not have been saved: {error}")
    }
  }
}

fn describe(problem: Problem) -> Text {
  match problem {
    :exists => "that folder already has a store"
    :missing => "there is no store in that folder"
    :in_use => "another command is using the store"
    :replaced => "the store's files were removed or replaced during the run"
    :damaged_log => "the store's log is damaged"
    :damaged_page(number) => "page {number} of the store is damaged"
    :mismatch => "the store's pages don't match its log"
  }
}

fn complain(exit: Exit, message: Str) -> Exit {
  Log.line("pagestore: {system.unquoted_line(message)}")
  exit
}
