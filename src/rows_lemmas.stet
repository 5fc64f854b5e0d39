// Why forwards and guests stay paired through each kind of change.
part of rows

pub proof fn forward_has_guest(pages: Pages, transaction: Text, row: Address) {
  require are_whole(pages)
  claim if target_of(pages.seen(transaction, row)) is some(target) {
    pages.seen(transaction, target) is some(:guest(_))
  }

  spec view = View { transaction, mark: none }
  prove is_paired(pages, view)
}

pub proof fn same_cells_are_paired(before: Pages, was: View, after: Pages, view: View) {
  require is_paired(before, was)
  require every at: Address { cell_in(after, view, at) == cell_in(before, was, at) }
  claim is_paired(after, view)
}

pub proof fn setting_a_row_keeps_pairs(
  before: Pages,
  after: Pages,
  transaction: Text,
  row: Address,
  text: Text?,
) {
  require are_whole(before) and has_set_row(before, after, transaction, row, text)
  claim is_paired(after, View { transaction, mark: none })
  claim every other: Address {
    other == row or row_text(after, transaction, other) == row_text(before, transaction, other)
  }

  claim every other: Address {
    other == row
      or key_of(after.seen(transaction, other)) == key_of(before.seen(transaction, other))
  }

  spec view = View { transaction, mark: none }
  prove is_paired(before, view)
  prove every at: Address { cell_in(before, view, at) == before.seen(transaction, at) }
  prove every at: Address { cell_in(after, view, at) == after.seen(transaction, at) }
}

// After a commit, another transaction sees its own changes together with the ones just committed.
// Each was paired beside what was committed before, and no slot has a change from both.
pub proof fn committing_keeps_pairs(before: Pages, after: Pages, transaction: Text, view: View) {
  require are_whole(before)
  require every at: Address {
    cell_in(after, view, at)
      == if before.holder(at) == transaction {
        before.contents(at)
      } else {
        cell_in(before, view, at)
      }
  }

  claim is_paired(after, view)

  spec start = View { transaction, mark: 0 }
  spec end = View { transaction, mark: none }
  if view.transaction == transaction {
    same_cells_are_paired(before, end, after, view)
  } else {
    merged_cells_are_paired(before, start, end, view, after)
  }
}

proof fn merged_cells_are_paired(
  before: Pages,
  base: View,
  first: View,
  second: View,
  after: Pages,
) {
  require is_paired(before, base) and is_paired(before, first) and is_paired(before, second)
  require every at: Address {
    (cell_in(after, second, at) == cell_in(before, first, at)
        and cell_in(before, second, at) == cell_in(before, base, at))
      or (cell_in(after, second, at) == cell_in(before, second, at)
        and cell_in(before, first, at) == cell_in(before, base, at))
  }

  claim is_paired(after, second)

  // A guest that was there before has one forward, and whoever changes that takes the guest along.
  prove every row: Address {
    if target_of(cell_in(after, second, row)) is some(target) {
      cell_in(after, second, target) is some(:guest(_))
    }
  }

  // Two transactions can't have given the same slot to different rows.
  prove every row: Address, other: Address {
    if target_of(cell_in(after, second, row)) is some(target)
        and leads_to(cell_in(after, second, other), target) {
      other == row
    }
  }
}

pub spec fn is_before(at: Address, page: Int, slot: Int) -> Bool {
  at.page < page or (at.page == page and at.slot < slot)
}

// The map has just the forwards that come before this slot, and each of them leads to a guest.
spec fn has_forwards_before(
  pages: Pages,
  rows_by_guest: Map<Address, Address>,
  page: Int,
  slot: Int,
) -> Bool {
  (every guest, row in rows_by_guest {
    is_before(row, page, slot)
      and leads_to(pages.contents(row), guest)
      and pages.contents(guest) is some(:guest(_))
  })
    and every row: Address {
      if is_before(row, page, slot) and target_of(pages.contents(row)) is some(target) {
        rows_by_guest.get(target) == row
      }
    }
}

spec fn has_guests_before(
  pages: Pages,
  rows_by_guest: Map<Address, Address>,
  page: Int,
  slot: Int,
) -> Bool {
  every at: Address {
    if is_before(at, page, slot) and pages.contents(at) is some(:guest(_)) { rows_by_guest.has(at) }
  }
}
