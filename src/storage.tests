import file_details
import random
import system { FakeDisk }
import ./cell { Address, Cell }
import ./page
import ./engine { Engine }
import ./statement { RowName, Statement }

with Fs, Disk, FileInfo, FileControl = FakeDisk.new()

const first_row = Address { page: 0, slot: 0 }

// Runs the statements on the store, saves every page, and stops as a kill would.
fn run_and_stop(statements: [(Text, Statement)], checkpoint: Bool = false) {
  var (storage, pages, keys, _) = open("db")
  var running = Engine.new(pages, keys)
  for (name, statement) in statements { _ = running.run(name, statement) }
  changed = running.take_changed_pages()
  storage.save(running.pages, changed)
  if checkpoint { storage.checkpoint() }
}

fn create_with_row(text: Text) {
  create("db", 64)
  run_and_stop(
    [("ann", :begin), ("ann", :insert(text, none, none)), ("ann", :commit)],
    checkpoint: true,
  )
}

fn first_row_text() -> Text? {
  (pages, keys, _) = read("db")
  Engine.new(pages, keys).committed_row(first_row)?.text
}

// Gives the store these pages, which needn't be ones that the engine could have made.
fn write_log_of(pages: Pages) {
  numbers = List.filled_by(pages.all.size, number => PageNumber(number))
  batch = batch_of(Extent { page_size: 64 }, pages, numbers)
  _ = LogWriter.start(lock_store("db", shared: false), bytes.encode(batch))
}

test "a store is created once, and has to exist to be opened" {
  expect read("db") fails Problem.missing
  create_with_row("tea")
  expect create("db", 128) fails Problem.exists
  expect first_row_text() == "tea"

  io.remove("db/log")
  expect create("db", 128) fails Problem.exists
}

test "an open transaction's change is undone, from the log or from the page file" {
  create_with_row("forty green apples")
  checkpoint = each(false, true)
  run_and_stop([("bob", :begin), ("bob", :update(:number(first_row), "figs"))], checkpoint)
  expect io.read("db/pages").contains("figs") == checkpoint

  expect read("db").2 == Recovery { rolled_back: ["bob"] }
  expect first_row_text() == "forty green apples"
  run_and_stop([])
  expect read("db").2 == Recovery {} and io.read("db/pages").contains("forty green apples")
}

test "a page that's damaged or missing is reported" {
  create_with_row("tea")
  Fs.files["db/pages"][63] ^= 1
  expect read("db") fails Problem.damaged_page(0)
  Fs.files["db/pages"].truncate(63)
  expect open("db") fails Problem.damaged_page(0)
}

test "a torn page is mended from the log" {
  create_with_row("tea")
  run_and_stop([("ann", :begin), ("ann", :update(:number(first_row), "jam")), ("ann", :commit)])
  Fs.files["db/pages"].truncate(10)
  run_and_stop([])
  expect first_row_text() == "jam"
}

test "a forward whose guest is gone or shared, and a guest with no forward, are reported" {
  forward: Cell? = :forward(Address { page: 0, slot: 1 })
  broken: List<List<Cell?>> = [[forward], [forward, :guest("tea"), forward], [none, :guest("tea")]]
  create("db", 64)
  var pages = Pages.new(64)
  pages.push(page.Page.of(64, broken[each(0..3)]) else panic("it fits"))
  write_log_of(pages)
  expect read("db") fails Problem.damaged_page(0)
}

test "two committed rows that share a key are reported" {
  create("db", 64)
  var pages = Pages.new(64)
  for text in ["tea", "jam"] {
    pages.push(page.Page.of(64, [cell.new_row("cart", text)]) else panic("it fits"))
  }

  write_log_of(pages)
  expect read("db") fails Problem.damaged_page(1)
  expect open("db") fails Problem.damaged_page(1)
}

test "a commit whose sync failed isn't read now and gone later" {
  create_with_row("tea")
  {
    var (storage, pages, keys, _) = open("db")
    var running = Engine.new(pages, keys)
    for statement in [Statement.begin, :update(:number(first_row), "jam"), :commit] {
      _ = running.run("ann", statement)
    }

    changed = running.take_changed_pages()
    Fs.failing_syncs = 1
    expect storage.save(running.pages, changed) fails io.Error { .. }
  }

  shown = first_row_text()
  Disk.restart(each(0..4))
  expect first_row_text() == shown
}

test "a store that can't be written is still read" {
  create_with_row("tea")
  for name in ["log", "pages"] { file_details.chmod("db/{name}", 0o444) }
  file_details.chmod("db", 0o555)
  Fs.free_bytes = 0
  expect first_row_text() == "tea"
}

// Ann's transaction grows throughout, and Bob's short ones come and go beside it.
test "checkpoints write every changed page, and little else" (seed: Int) {
  page_size = 256
  create("db", page_size)
  var (storage, pages, keys, _) = open("db")
  var running = Engine.new(pages, keys), rng = random.new(seed), changed_count = 0
  _ = running.run("ann", :begin)
  for _ in 0..120 {
    text = "x".repeat(rng.below(200))
    row = RowName.number(Address { page: rng.below(running.pages.all.size + 1), slot: 0 })
    (name, statement): (Text, Statement) = match rng.below(10) {
      0..=3 => ("ann", :insert(text, none, none))
      4 => ("ann", [Statement.update(row, text), :delete(row)][rng.below(2)])
      5..=6 => ("bob", [Statement.insert(text, none, none), :update(row, text)][rng.below(2)])
      else => ("bob", [Statement.begin, :begin, :commit, :roll_back][rng.below(4)])
    }

    _ = running.run(name, statement) catch _ {}
    if rng.below(4) == 0 { continue }
    changed = running.take_changed_pages()
    changed_count += changed.size
    storage.save(running.pages, changed)
    if rng.below(4) == 0 { continue }
    storage.checkpoint()
    images = List.filled_by(running.pages.all.size, number => {
      SavedPage.of(number, running.pages.all[number]).image
    })

    expect io.read("db/pages") == images.flat_map(image => copy image)
  }

  // A change goes to the page file once, and to the log with its undo, which may then be copied.
  written = Disk.write_at.calls.sum(call => call.args.data.size)
  expect changed_count * page_size <= written <= 6 * changed_count * page_size
}
