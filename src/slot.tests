import ./cell { Cell }

test "a deleted row's slot is held, and others still see the row, until the commit" {
  var slot = Slot<Cell>.new(:row("tea"))
  slot.write("ann", 0, none)
  expect not slot.is_open_to("bob")
  expect slot.seen_by("ann") is none and slot.seen_by("bob") == :row("tea")

  slot.release("ann", 0)
  expect slot.is_open_to("bob") and slot.seen_by("bob") is none
}

test "a slot that a row passed through is held only for a savepoint that has the row" {
  var slot = Slot<Cell>.new(none)
  slot.write("ann", 0, :row("tea"))
  slot.write("ann", 0, none)
  expect slot.holder is none

  slot.write("ann", 0, :row("tea"))
  slot.write("ann", 1, none)
  expect slot.holder == "ann"
  slot.release("ann", 1)
  expect slot.holder is none
}

test "a rollback lets go of a slot that was first changed after its savepoint" {
  var slot = Slot<Cell>.new(:row("tea"))
  slot.write("ann", 1, :row("tea"))
  slot.roll_back("bob", 0)
  expect slot.holder == "ann"
  slot.roll_back("ann", 1)
  expect slot == Slot<Cell>.new(:row("tea"))
}
