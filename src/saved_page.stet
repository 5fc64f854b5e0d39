// A page as the log keeps it: its image, with everyone's changes, and the way to undo the open
// ones.
import ./cell { Cell, PageNumber, PageSize, SlotNumber, cost }
import ./page { Page }
import ./page_image
import ./slot { Slot }

pub data SavedPage { number: PageNumber, image: List<u8>, undo: List<Undo> = [] }

// What a slot held before an open transaction changed it. Savepoints don't outlive a kill, so
// there's no record of them.
pub data Undo { transaction: Text, slot: SlotNumber, committed: Cell? }

// A rollback after a kill always fits, and has each committed row in its own slot and nothing else.
pub proof fn recovers_what_was_committed(number: PageNumber, page: Page) {
  claim SavedPage.of(number, page).recover(page.size) is some(recovered)
    and is_recovery_of(recovered, page)
}

pub spec fn is_recovery_of(recovered: Page, page: Page) -> Bool {
  recovered.size == page.size
    and recovered.is_settled()
    and every slot: Size { recovered.contents(slot) == page.committed(slot) }
}

// The image has the page as it is, and the undo has what's committed in every slot that's held.
pub spec fn SavedPage.is_of(self, page: Page) -> Bool {
  page_image.shows(@image, @number, page.size, page.slots.map(slot => slot.contents.now))
    and is_undo_of(@undo, page.slots)
}

spec fn is_undo_of(entries: [Undo], slots: [Slot<Cell>]) -> Bool {
  (every undo in entries {
    slots.get(undo.slot) is some(slot)
      and slot.holder == undo.transaction
      and undo.committed == slot.contents.at(0)
  })
    and every index, slot in slots {
      slot.holder is none or any undo in entries { undo.slot == index }
    }
}

pub fn SavedPage.of(number: PageNumber, page: Page) -> SavedPage {
  claim result.number == number and result.is_of(page)

  var undo = List<Undo>()
  for index, slot in page.slots {
    invariant is_undo_of(undo, page.slots[..index])

    some(transaction) = slot.holder else continue
    undo.push(Undo { transaction, slot: index, committed: slot.committed() })
  }

  image = page_image.encode(number, page.size, page.slots.map(slot => slot.contents.now))
  SavedPage { number, image, undo }
}

// Rolls back every transaction that was open. Returns none if what was saved is damaged.
pub fn SavedPage.recover(self, size: PageSize) -> Page? {
  claim if result is some(recovered) { recovered.size == size and recovered.is_settled() }
  claim every page: Page {
    if page.size == size and @is_of(page) {
      result is some(recovered) and is_recovery_of(recovered, page)
    }
  }

  var cells = try page_image.decode(@number, size, @image)
  for done, undo in @undo {
    invariant every page: Page {
      if page.size == size and @is_of(page) { is_partly_undone(cells, page, @undo[..done]) }
    }

    if undo.slot >= cell.slot_count(size) { return none }
    cells.grow_to(undo.slot + 1, none)
    cells[undo.slot] = undo.committed
  }

  prove every page: Page {
    if page.size == size and @is_of(page) {
      cell.header_bytes + cells.sum(contents => cost(contents)) <= size
        and every slot: Size { (cells.get(slot) else none) == page.committed(slot) }
    }
  } by {
    prove every slot: Size { (cells.get(slot) else none) == page.committed(slot) }
    costs_what_is_committed(cells, page.slots)
    page.has_room_to_recover()
  }

  Page.of(size, cells)
}

// Each slot has what's committed if it has been undone, or if nobody held it.
spec fn is_partly_undone(cells: [Cell?], page: Page, done: [Undo]) -> Bool {
  cells.size <= page.slots.size and every index, slot in page.slots {
    if slot.holder is none or any undo in done { undo.slot == index } {
      (cells.get(index) else none) == slot.contents.at(0)
    }
  }
}

proof fn costs_what_is_committed(cells: [Cell?], slots: [Slot<Cell>]) {
  require cells.size <= slots.size
  require every index, slot in slots { (cells.get(index) else none) == slot.contents.at(0) }
  claim cells.sum(contents => cost(contents)) == page.bytes_committed(slots)

  if slots.size > 0 {
    last = slots.size - 1
    costs_what_is_committed(cells[..min(cells.size, last)], slots[..last])
  }
}
