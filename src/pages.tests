// Commits a row that takes `bytes` with its slot, and returns where it went.
fn Pages.commit_row(edit self, bytes: Int) -> Address {
  address = @find_room("setup", bytes)
  @write("setup", 0, address, :row("x".repeat(bytes - cell.slot_bytes)))
  @release("setup", Set.of([address.page]), 0)
  address
}

test "a row goes to the fullest page that has room, and a page is added only if none has" {
  var pages = Pages.new(64)
  expect [30, 40, 16, 26, 8].map(bytes => pages.commit_row(bytes).page) == [0, 1, 1, 0, 2]
  expect pages.take_changed() == [0, 1, 2] and pages.take_changed().is_empty()
}

test "a transaction reuses the room that it freed, and another is sent elsewhere" {
  var pages = Pages.new(64)
  first = pages.commit_row(56)
  _ = pages.commit_row(20)
  pages.write("ann", 0, first, none)

  expect pages.find_room("ann", 30) == first
  expect pages.find_room("bob", 30) == Address { page: 1, slot: 1 }
  pages.release("ann", Set.of([first.page]), 0)
  expect pages.find_room("bob", 50) == first
}

test "a page that refuses a write can still be found" {
  var pages = Pages.new(64)
  first = pages.commit_row(40)
  expect pages.write("ann", 0, first, :row("x".repeat(49))) fails page.NoRoom { needed: 17 }
  expect pages.find_room("ann", 16).page == 0
}
