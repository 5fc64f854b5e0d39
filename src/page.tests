fn row(bytes: Int) -> Cell? { :row("x".repeat(bytes)) }

fn Page.totals(self) -> (Int, Int, Int) { (@used, @reserved, @free()) }

test "a page fills to its last byte, and no further" {
  var page = Page.new(64)
  page.write("ann", 0, 0, row(20))
  expect page.write("bob", 0, 1, row(21)) fails NoRoom { needed: 29 }
  page.write("bob", 0, 1, row(20))
  expect page.totals() == (64, 0, 0)
}

test "what a savepoint could need is refused to others, and open to its own transaction" {
  var page = Page.new(64)
  page.write("ann", 0, 0, row(40))
  page.write("ann", 1, 0, none)
  expect page.totals() == (8, 48, 8)
  expect page.vacant_slot("bob") == 1 and page.vacant_slot("ann") == 0

  expect page.write("bob", 0, 1, row(1)) fails NoRoom { needed: 9 }
  page.write("ann", 1, 0, row(48))
  expect page.totals() == (64, 0, 0)
}

// A page whose only row, of 40 bytes, is committed.
fn page_with_row() -> Page {
  var page = Page.new(64)
  page.write("setup", 0, 0, row(40))
  page.release("setup", 0)
  page
}

test "a shrunk row grows back after another transaction has taken all that it may" {
  var page = page_with_row()
  page.write("ann", 0, 0, row(5))
  expect page.write("bob", 0, 1, row(1)) fails NoRoom { needed: 9 }
  page.write("bob", 0, 1, row(0))

  page.roll_back("ann", 0)
  expect page.contents(0) == row(40) and page.totals() == (64, 0, 0)
}

test "a commit frees what was reserved" {
  var page = page_with_row()
  page.write("ann", 0, 0, none)
  page.release("ann", 0)
  expect page.totals() == (8, 0, 56) and page.vacant_slot("bob") == 0
}

test "one transaction's growth isn't lent to another's undo" {
  var page = page_with_row()
  page.write("ann", 0, 0, row(30))
  page.write("bob", 0, 1, row(0))
  expect page.totals() == (54, 10, 0)
  page.release("bob", 0)
  page.roll_back("ann", 0)
  expect page.totals() == (64, 0, 0)
}

test "savepoints can hold every slot of a page that has bytes to spare" {
  var page = Page.new(64)
  for number in 0..7 {
    page.write("ann", number, number, row(0))
    page.write("ann", number + 1, number, none)
  }

  expect page.totals() == (8, 8, 48) and page.vacant_slot("bob") is none
  page.release("ann", 7)
  expect page.vacant_slot("bob") == 6
}
