import ./lockstep { Lockstep }
import ./workload { Workload }

test "recovery puts a deleted row back in its slot, and takes out an uncommitted one" {
  var page = Page.of(64, [none, :row("apples and pears")]) else panic("it fits")
  page.write("ann", 0, 1, none)
  page.write("bob", 0, 0, :row("figs"))

  saved = SavedPage.of(3, page)
  expect page_image.decode(3, 64, saved.image) == [some(:row("figs"))]
  expect saved.recover(64) == Page.of(64, [none, :row("apples and pears")])
}

test "recovery puts a row back with its key" {
  cells: List<Cell?> = [cell.new_row("cart", "tea")]
  var page = Page.of(64, cells) else panic("it fits")
  page.write("ann", 0, 0, cell.new_row("gift", "tea"))
  expect SavedPage.of(3, page).recover(64) == Page.of(64, cells)
}

test "undo that doesn't fit is damage" {
  empty = SavedPage.of(0, Page.new(64))
  for (slot, bytes) in [(7, 0), (0, 49)] {
    undo = Undo { transaction: "ann", slot, committed: :row("x".repeat(bytes)) }
    expect SavedPage { ..empty, undo: [undo] }.recover(64) is none
  }
}

test "a page saved at any moment recovers to just what's committed" (
  seed: Int,
  workload: Workload,
) {
  var both = Lockstep.new(seed, 80, workload)
  for _ in 0..100 {
    turn = both.take_turn()
    if turn.expected is :refused(_) { continue }
    expect turn.actual is :answered(_)

    for number, page in both.engine.pages.all {
      recovered = SavedPage.of(number, page).recover(80) else panic("recovery always fits")
      for at in both.plain.addresses(number) {
        expect recovered.contents(at.slot) == both.plain.committed.get(at)
      }
    }
  }
}
