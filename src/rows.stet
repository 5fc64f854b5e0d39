// The rows that the slots amount to, and why a moved row and its forward always stay together.
import ./cell { Address, Cell }
import ./history { Mark }
import ./pages { Pages }

// What a transaction would see after a rollback to `mark`, or with no mark, what it sees now.
pub spec data View { transaction: Text, mark: Mark? }

pub spec fn cell_in(pages: Pages, view: View, at: Address) -> Cell? {
  if view.mark is some(mark) {
    pages.view(view.transaction, mark, at)
  } else {
    pages.seen(view.transaction, at)
  }
}

// The text of the row that has this number, as the transaction sees it.
pub spec fn row_text(pages: Pages, transaction: Text, row: Address) -> Text? {
  match try pages.seen(transaction, row) {
    :row(text) => text
    :forward(target) => if pages.seen(transaction, target) is some(:guest(text)) {
      text
    } else {
      none
    }
    :guest(_) => none
  }
}

// The transaction now sees `text` in this row, and sees every other row as it did before.
pub spec fn has_set_only(
  before: Pages,
  after: Pages,
  transaction: Text,
  row: Address,
  text: Text?,
) -> Bool {
  every each: Address {
    row_text(after, transaction, each)
      == if each == row { text } else { row_text(before, transaction, each) }
  }
}

// Forwards and guests are paired for every transaction, now and after any rollback.
pub spec fn are_whole(pages: Pages) -> Bool {
  every view: View { is_paired(pages, view) }
}

// Every forward leads to a guest, and every guest has exactly one forward.
pub spec fn is_paired(pages: Pages, view: View) -> Bool {
  opaque
  (every row: Address {
    if cell_in(pages, view, row) is some(:forward(target)) {
      cell_in(pages, view, target) is some(:guest(_))
    }
  })
    and (every row: Address, other: Address {
      if cell_in(pages, view, row) is some(:forward(_))
          and cell_in(pages, view, other) == cell_in(pages, view, row) {
        other == row
      }
    })
    and every at: Address {
      if cell_in(pages, view, at) is some(:guest(_)) {
        any row: Address { leads_to(cell_in(pages, view, row), at) }
      }
    }
}

pub spec fn leads_to(contents: Cell?, at: Address) -> Bool {
  contents is some(:forward(target)) and target == at
}

// Pages from different times each have a good checksum, but a forward may then lead nowhere, or a
// guest have no forward. This finds such a slot in pages that were just read.
pub fn find_unpaired(pages: Pages) -> Address? {
  proved require pages.is_settled()
  claim (result is none) == are_whole(pages)

  spec view = View { transaction: "", mark: none }
  prove every any_view: View, at: Address { cell_in(pages, any_view, at) == pages.contents(at) }

  var rows_by_guest = Map<Address, Address>()
  for number, page in pages.all {
    invariant has_forwards_before(pages, rows_by_guest, number, 0)

    for index, slot in page.slots {
      invariant has_forwards_before(pages, rows_by_guest, number, index)

      some(:forward(target)) = slot.contents.now else continue
      row = Address { page: number, slot: index }
      is_guest = pages.slot(target)?.contents.now is some(:guest(_))
      if not is_guest or rows_by_guest.has(target) {
        prove not is_paired(pages, view)
        return row
      }

      rows_by_guest[target] = row
    }
  }

  for number, page in pages.all {
    invariant has_guests_before(pages, rows_by_guest, number, 0)

    for index, slot in page.slots {
      invariant has_guests_before(pages, rows_by_guest, number, index)

      at = Address { page: number, slot: index }
      if slot.contents.now is some(:guest(_)) and not rows_by_guest.has(at) {
        prove cell_in(pages, view, at) is some(:guest(_))
        prove not is_paired(pages, view)
        return at
      }
    }
  }

  prove every any_view: View { is_paired(pages, any_view) }

  none
}

spec fn is_before(at: Address, page: Int, slot: Int) -> Bool {
  at.page < page or (at.page == page and at.slot < slot)
}

// The map has just the forwards that come before this slot, and each of them leads to a guest.
spec fn has_forwards_before(
  pages: Pages,
  rows_by_guest: Map<Address, Address>,
  page: Int,
  slot: Int,
) -> Bool {
  (every guest, row in rows_by_guest {
    is_before(row, page, slot)
      and leads_to(pages.contents(row), guest)
      and pages.contents(guest) is some(:guest(_))
  })
    and every row: Address {
      if is_before(row, page, slot) and pages.contents(row) is some(:forward(target)) {
        rows_by_guest.get(target) == row
      }
    }
}

spec fn has_guests_before(
  pages: Pages,
  rows_by_guest: Map<Address, Address>,
  page: Int,
  slot: Int,
) -> Bool {
  every at: Address {
    if is_before(at, page, slot) and pages.contents(at) is some(:guest(_)) { rows_by_guest.has(at) }
  }
}

// One row has been given `text`, or deleted. Any guest that it had is reused or gone, any new one
// has taken an empty slot, and no other slot has changed.
pub spec fn has_set_row(
  before: Pages,
  after: Pages,
  transaction: Text,
  row: Address,
  text: Text?,
) -> Bool {
  was = before.seen(transaction, row)
  now = after.seen(transaction, row)
  was is not some(:guest(_))
    and row_text(after, transaction, row) == text
    and (now is none) == (text is none)
    and (if now is some(:forward(target)) {
      before.seen(transaction, target) is none or now == was
    })
    and every at: Address {
      at == row
        or leads_to(now, at)
        or after.seen(transaction, at)
          == if leads_to(was, at) { none } else { before.seen(transaction, at) }
    }
}

pub proof fn forward_has_guest(pages: Pages, transaction: Text, row: Address) {
  require are_whole(pages)
  claim if pages.seen(transaction, row) is some(:forward(target)) {
    pages.seen(transaction, target) is some(:guest(_))
  }

  spec view = View { transaction, mark: none }
  prove is_paired(pages, view)
}

pub proof fn same_cells_are_paired(before: Pages, was: View, after: Pages, view: View) {
  require is_paired(before, was)
  require every at: Address { cell_in(after, view, at) == cell_in(before, was, at) }
  claim is_paired(after, view)
}

pub proof fn setting_a_row_keeps_pairs(
  before: Pages,
  after: Pages,
  transaction: Text,
  row: Address,
  text: Text?,
) {
  require are_whole(before) and has_set_row(before, after, transaction, row, text)
  claim is_paired(after, View { transaction, mark: none })
  claim every other: Address {
    other == row or row_text(after, transaction, other) == row_text(before, transaction, other)
  }

  spec view = View { transaction, mark: none }
  prove is_paired(before, view)
  prove every at: Address { cell_in(before, view, at) == before.seen(transaction, at) }
  prove every at: Address { cell_in(after, view, at) == after.seen(transaction, at) }
}

// After a commit, another transaction sees its own changes together with the ones just committed.
// Each was paired beside what was committed before, and no slot has a change from both.
pub proof fn committing_keeps_pairs(before: Pages, after: Pages, transaction: Text, view: View) {
  require are_whole(before)
  require every at: Address {
    cell_in(after, view, at)
      == if before.holder(at) == transaction {
        before.contents(at)
      } else {
        cell_in(before, view, at)
      }
  }

  claim is_paired(after, view)

  spec start = View { transaction, mark: 0 }
  spec end = View { transaction, mark: none }
  if view.transaction == transaction {
    same_cells_are_paired(before, end, after, view)
  } else {
    merged_cells_are_paired(before, start, end, view, after)
  }
}

proof fn merged_cells_are_paired(
  before: Pages,
  base: View,
  first: View,
  second: View,
  after: Pages,
) {
  require is_paired(before, base) and is_paired(before, first) and is_paired(before, second)
  require every at: Address {
    (cell_in(after, second, at) == cell_in(before, first, at)
        and cell_in(before, second, at) == cell_in(before, base, at))
      or (cell_in(after, second, at) == cell_in(before, second, at)
        and cell_in(before, first, at) == cell_in(before, base, at))
  }

  claim is_paired(after, second)
}
