// The rows that the slots amount to, and the rule that a moved row and its forward stay together.
part rows_lemmas

import ./cell { Address, Cell, RowKey, key_of, target_of }
import ./history { Mark }
import ./pages { Pages }

// What a transaction would see after a rollback to `mark`, or with no mark, what it sees now.
pub spec data View { transaction: Text, mark: Mark? }

// The view has the changes that `transaction` makes after the mark `latest`.
pub spec fn View.is_after(self, transaction: Text, latest: Mark) -> Bool {
  @transaction == transaction and (@mark else latest + 1) > latest
}

// The view that showed the same as this one does after the rollback, or after the release.
pub spec fn View.before_rollback(self, transaction: Text, target: Mark) -> View {
  if @is_after(transaction, target) { View { transaction, mark: target } } else { self }
}

pub spec fn View.before_release(self, transaction: Text, first: Mark) -> View {
  if @transaction == transaction and (@mark else first) >= first {
    View { transaction, mark: none }
  } else {
    self
  }
}

pub spec fn cell_in(pages: Pages, view: View, at: Address) -> Cell? {
  if view.mark is some(mark) {
    pages.view(view.transaction, mark, at)
  } else {
    pages.seen(view.transaction, at)
  }
}

// The text of the row that has this number, as the transaction sees it.
pub spec fn row_text(pages: Pages, transaction: Text, row: Address) -> Text? {
  match try pages.seen(transaction, row) {
    :row(text) | :keyed_row((_, text)) => text
    :forward(target) | :keyed_forward((_, target)) => if pages.seen(transaction, target)
        is some(:guest(text)) {
      text
    } else {
      none
    }
    :guest(_) => none
  }
}

// The text that's committed under this row number.
pub spec fn committed_text(pages: Pages, row: Address) -> Text? {
  match try pages.committed(row) {
    :row(text) | :keyed_row((_, text)) => text
    :forward(target) | :keyed_forward((_, target)) => if pages.committed(target)
        is some(:guest(text)) {
      text
    } else {
      none
    }
    :guest(_) => none
  }
}

// The transaction now sees `key` and `text` in this row, and sees every other row as it did before.
pub spec fn has_set_only(
  before: Pages,
  after: Pages,
  transaction: Text,
  row: Address,
  key: RowKey?,
  text: Text?,
) -> Bool {
  (every each: Address {
    row_text(after, transaction, each)
      == if each == row { text } else { row_text(before, transaction, each) }
  })
    and every each: Address {
      key_of(after.seen(transaction, each))
        == if each == row { key } else { key_of(before.seen(transaction, each)) }
    }
}

// Forwards and guests are paired for every transaction, now and after any rollback.
pub spec fn are_whole(pages: Pages) -> Bool {
  every view: View { is_paired(pages, view) }
}

// Every forward leads to a guest, and every guest has exactly one forward.
pub spec fn is_paired(pages: Pages, view: View) -> Bool {
  opaque
  (every row: Address {
    if target_of(cell_in(pages, view, row)) is some(target) {
      cell_in(pages, view, target) is some(:guest(_))
    }
  })
    and (every row: Address, other: Address {
      if target_of(cell_in(pages, view, row)) is some(target)
          and leads_to(cell_in(pages, view, other), target) {
        other == row
      }
    })
    and every at: Address {
      if cell_in(pages, view, at) is some(:guest(_)) {
        any row: Address { leads_to(cell_in(pages, view, row), at) }
      }
    }
}

pub spec fn leads_to(contents: Cell?, at: Address) -> Bool { target_of(contents) == at }

// Pages from different times each have a good checksum, but a forward may then lead nowhere, or a
// guest have no forward. This finds such a slot in pages that were just read.
pub fn find_unpaired(pages: Pages) -> Address? {
  proved require pages.is_settled()
  claim (result is none) == are_whole(pages)

  spec view = View { transaction: "", mark: none }
  prove every any_view: View, at: Address { cell_in(pages, any_view, at) == pages.contents(at) }

  var rows_by_guest = Map<Address, Address>()
  for number, page in pages.all {
    invariant has_forwards_before(pages, rows_by_guest, number, 0)

    for index, slot in page.slots {
      invariant has_forwards_before(pages, rows_by_guest, number, index)

      target = target_of(slot.contents.now) else continue
      row = Address { page: number, slot: index }
      is_guest = pages.slot(target)?.contents.now is some(:guest(_))
      if not is_guest or rows_by_guest.has(target) {
        prove not is_paired(pages, view)
        return row
      }

      rows_by_guest[target] = row
    }
  }

  for number, page in pages.all {
    invariant has_guests_before(pages, rows_by_guest, number, 0)

    for index, slot in page.slots {
      invariant has_guests_before(pages, rows_by_guest, number, index)

      at = Address { page: number, slot: index }
      if slot.contents.now is some(:guest(_)) and not rows_by_guest.has(at) {
        prove cell_in(pages, view, at) is some(:guest(_))
        prove not is_paired(pages, view)
        return at
      }
    }
  }

  prove every any_view: View { is_paired(pages, any_view) }

  none
}

// One row has been given `text`, or deleted. Any guest that it had is reused or gone, any new one
// has taken an empty slot, and no other slot has changed.
pub spec fn has_set_row(
  before: Pages,
  after: Pages,
  transaction: Text,
  row: Address,
  text: Text?,
) -> Bool {
  was = before.seen(transaction, row)
  now = after.seen(transaction, row)
  was is not some(:guest(_))
    and row_text(after, transaction, row) == text
    and (now is none) == (text is none)
    and (if target_of(now) is some(target) {
      before.seen(transaction, target) is none or leads_to(was, target)
    })
    and every at: Address {
      at == row
        or leads_to(now, at)
        or after.seen(transaction, at)
          == if leads_to(was, at) { none } else { before.seen(transaction, at) }
    }
}
