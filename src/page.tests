fn row(bytes: Int) -> Cell? { :row("x".repeat(bytes)) }

fn Page.totals(self) -> (Int, Int, Int) { (@used, @reserved, @free()) }

test "a page fills to its last byte, and no further" {
  var page = Page.new(64)
  page.write("ann", 0, 0, row(20))
  expect page.write("bob", 0, 1, row(21)) fails NoRoom { needed: 29 }
  page.write("bob", 0, 1, row(20))
  expect page.totals() == (64, 0, 0)
}

test "what a savepoint could need is refused to others, and open to its own transaction" {
  var page = Page.new(64)
  page.write("ann", 0, 0, row(40))
  page.write("ann", 1, 0, none)
  expect page.totals() == (8, 48, 8)
  expect page.vacant_slot("bob") == 1 and page.vacant_slot("ann") == 0

  expect page.write("bob", 0, 1, row(1)) fails NoRoom { needed: 9 }
  page.write("ann", 1, 0, row(48))
  expect page.totals() == (64, 0, 0)
}
