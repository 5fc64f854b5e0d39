import random
import ./engine { Engine }
import ./model { Model }
import ./workload { Workload, names, pick }
import ./pages { Pages }

test "recovery puts a deleted row back in its slot, and takes out an uncommitted one" {
  var page = Page.of(64, [none, :row("apples and pears")]) else panic("it fits")
  page.write("ann", 0, 1, none)
  page.write("bob", 0, 0, :row("figs"))

  saved = SavedPage.of(3, page)
  expect page_image.decode(3, 64, saved.image) == [some(:row("figs"))]
  expect saved.recover(64) == Page.of(64, [none, :row("apples and pears")])
}

test "recovery puts a row back with its key" {
  cells: List<Cell?> = [cell.new_row("cart", "tea")]
  var page = Page.of(64, cells) else panic("it fits")
  page.write("ann", 0, 0, cell.new_row("gift", "tea"))
  expect SavedPage.of(3, page).recover(64) == Page.of(64, cells)
}

test "undo that doesn't fit is damage" {
  empty = SavedPage.of(0, Page.new(64))
  for (slot, bytes) in [(7, 0), (0, 49)] {
    undo = Undo { transaction: "ann", slot, committed: :row("x".repeat(bytes)) }
    expect SavedPage { ..empty, undo: [undo] }.recover(64) is none
  }
}

test "a page saved at any moment recovers to just what's committed" (
  seed: Int,
  workload: Workload,
) {
  var running = Engine.new(Pages.new(80)), plain = Model { page_size: 80 }, rng = random.new(seed)
  for _ in 0..100 {
    name = names[rng.below(3)]
    statement = pick(plain, name, workload, edit rng)
    _ = plain.run(name, statement) catch _ { continue }
    _ = running.run(name, statement)

    for number, page in running.pages.all {
      recovered = SavedPage.of(number, page).recover(80) else panic("recovery always fits")
      for at in plain.addresses(number) {
        expect recovered.contents(at.slot) == plain.committed.get(at)
      }
    }
  }
}
