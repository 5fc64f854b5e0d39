// A page as the log keeps it: its image, with everyone's changes, and the way to undo the open
// ones.
import ./cell { Cell, PageNumber, PageSize, SlotNumber }
import ./page { Page }
import ./page_image

pub data SavedPage { number: PageNumber, image: List<u8>, undo: List<Undo> = [] }

// What a slot held before an open transaction changed it. Savepoints don't outlive a kill, so
// there's no record of them.
pub data Undo { transaction: Text, slot: SlotNumber, committed: Cell? }

pub fn SavedPage.of(number: PageNumber, page: Page) -> SavedPage {
  var undo = List<Undo>()
  for index, slot in page.slots {
    some(transaction) = slot.holder else continue
    undo.push(Undo { transaction, slot: index, committed: slot.committed() })
  }

  image = page_image.encode(number, page.size, page.slots.map(slot => slot.contents.now))
  SavedPage { number, image, undo }
}

// Rolls back every transaction that was open. Returns none if what was saved is damaged.
pub fn SavedPage.recover(self, size: PageSize) -> Page? {
  var cells = try page_image.decode(@number, size, @image)
  for undo in @undo {
    if undo.slot >= cell.slot_count(size) { return none }
    cells.grow_to(undo.slot + 1, none)
    cells[undo.slot] = undo.committed
  }

  Page.of(size, cells)
}
