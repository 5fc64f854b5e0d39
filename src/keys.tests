import ./cell { Cell, new_forward, new_row }
import ./page { Page }

fn at(page: cell.PageNumber, slot: cell.SlotNumber) -> Address { Address { page, slot } }

fn one_page(cells: [Cell?]) -> Pages {
  var pages = Pages.new(64)
  pages.push(Page.of(64, cells) else panic("it fits"))
  pages
}

test "the keys of rows and of forwards are indexed, and one that's shared is reported" {
  keys = Keys.of(one_page([:row("x"), new_row("a", "x"), new_forward("b", at(0, 3)), :guest("x")]))
  expect keys.find("ann", "a") == at(0, 1) and keys.find("ann", "b") == at(0, 2)
  expect keys.find("ann", "A") is none

  expect Keys.of(one_page([
    new_row("a", "x"),
    new_forward("a", at(0, 2)),
    :guest("x"),
  ])) fails SharedKey { second: Address { page: 0, slot: 1 } }
}

test "others find a key on its committed row until the commit that moves it" {
  var keys = Keys.of(one_page([new_row("cart", "tea")]))
  keys.write("ann", 0, "cart", none)
  keys.write("ann", 0, "cart", at(1, 0))
  expect keys.find("ann", "cart") == at(1, 0) and keys.find("bob", "cart") == at(0, 0)

  keys.release("ann", 0)
  expect keys.find("bob", "cart") == at(1, 0) and keys.holder("cart") is none
}

test "a key is held for just as long as a rollback could bring it back" {
  var keys = Keys.new()
  keys.write("ann", 0, "cart", at(0, 0))
  keys.write("ann", 2, "cart", none)
  keys.release("ann", 2)
  expect keys.holder("cart") == "ann"

  keys.roll_back("ann", 1)
  expect keys.find("ann", "cart") == at(0, 0)
  keys.write("ann", 1, "cart", none)
  keys.release("ann", 1)
  expect keys.holder("cart") is none
}

test "nothing is kept of a key that has gone, or of a transaction that has ended" {
  var keys = Keys.of(one_page([new_row("old", "tea")]))
  keys.write("ann", 0, "old", none)
  keys.write("ann", 0, "brief", at(0, 0))
  keys.write("ann", 0, "brief", none)
  keys.write("ann", 1, "undone", at(0, 0))
  keys.roll_back("ann", 1)
  keys.release("ann", 0)
  expect keys.slots.by_key.is_empty() and keys.slots.in_order.is_empty() and keys.changed.is_empty()
}
