// Runs a script against a store, a line at a time, and prints what each line did.
import io
import ./engine { Engine }
import ./keys { Keys }
import ./pages { Pages }
import ./report
import ./rows
import ./script { Line, Mistake }
import ./statement { Statement }
import ./storage { Storage }

pub type Ending = finished | finished_with_refusals | killed

pub type Failure =
  | unreadable_script(io.Error)
  | bad_line(number: Int, Mistake)
  | unsure_commit(transaction: Text, io.Error)

pub program_only type Session { storage: Storage, engine: Engine }
  claim rows.are_whole(@engine.pages)
  claim @engine.keys.describes(@engine.pages)
  claim @engine.pages.has_noted_changes_from(@storage.last_saved)

pub fn Session.new(take storage: Storage, take pages: Pages, take keys: Keys) -> Session {
  proved require pages.is_settled() and rows.are_whole(pages) and keys.describes(pages)
  proved require identical(storage.last_saved, pages.all)

  Session { storage, engine: Engine.new(pages, keys) }
}

// A script that stops at a mistake keeps what it has committed, as one that's killed does.
pub fn Session.run(take self, take input: io.Reader) -> Ending {
  // The store is reached only through what's already open, since a path may come to mean another.
  claim never uses files except [
    io.Reader.read_line,
    io.Folder.open_to_write,
    io.Folder.save,
    io.Folder.stat,
    io.File.read_exact,
    io.File.resize,
    io.File.size,
    io.File.stat,
    io.File.sync,
    io.File.write_at,
  ]

  var ending = Ending.finished, line_number = 0
  loop {
    text = (input.read_line() catch e { fail Failure.unreadable_script(e) }) else break
    line_number += 1
    line = script.parse(text) catch mistake { fail Failure.bad_line(line_number, mistake) }
    match line {
      :blank => {}
      :statement(name, statement) => {
        if not @run_statement(name, statement) { ending = :finished_with_refusals }
      }
      :rows => report.rows(@engine, row => Console.print(row))
      :pages => report.pages(@engine, page => Console.print(page))
      :checkpoint => {
        @save()
        @storage.checkpoint()
        Console.print("checkpointed")
      }
      :kill => return :killed
    }
  }

  for name in @engine.open_transactions() {
    _ = @engine.run(name, :roll_back) catch _ { panic("an open transaction can roll back") }
    Console.print("{name}: rolled back, since the script has ended")
  }

  @save()
  @storage.checkpoint_and_cut()
  ending
}

// Returns false if the statement was refused.
fn Session.run_statement(edit self, name: Text, statement: Statement) -> Bool {
  claim if succeeds { result == (old @engine).accepts(name, statement) }

  // A commit is only reported once it has been saved.
  claim before report.answer(_, reported, _) { reported is not :commit or Session.save returned _ }
  claim if succeeds and result and statement is :commit {
    identical(@storage.last_saved, @engine.pages.all)
  }

  answer = @engine.run(name, statement) catch refusal {
    Console.print(report.refusal(name, refusal))
    return false
  }

  if statement is :commit {
    @save() catch io.Error(e) { fail Failure.unsure_commit(name, e) }
  }

  Console.print(report.answer(name, statement, answer))
  if statement is :commit {
    _ = Stdout.flush()  // If output is lost, main says so at the end.
    if @storage.is_cut_due() { @storage.checkpoint_and_cut() }
  }

  true
}

// This saves the open transactions' changes too, along with their undo. A rollback needs no save of
// its own, since recovery would come to the same rows.
fn Session.save(edit self) {
  claim if succeeds { Storage.save returned _ }

  changed = @engine.take_changed_pages()
  @storage.save(@engine.pages, changed)
}
