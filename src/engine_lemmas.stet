// Why a rollback or a commit reaches every page that it must, and why rows stay whole.
part of engine

spec fn has_every_account(pages: Pages, open: Map<Text, Transaction>) -> Bool {
  every name: Text, number: PageNumber {
    if pages.has_account(name, number) {
      open.get(name) is some(transaction) and transaction.all_pages.has(number)
    }
  }
}

// A slot's holder is open, and has noted the slot's page between any two marks at which it differs.
spec fn is_noted(pages: Pages, open: Map<Text, Transaction>, at: Address) -> Bool {
  some(name) = pages.holder(at) else return true
  some(transaction) = open.get(name) else return false
  (every mark: Mark {
    if mark > transaction.latest_mark() { pages.version(at, mark) == pages.contents(at) }
  })
    and every early: Mark, late: Mark {
      if early <= late and transaction.has_left_alone(at.page, early, late) {
        pages.version(at, early) == pages.version(at, late)
      }
    }
}

spec fn is_rolled_back(before: Pages, after: Pages, name: Text, target: Int, at: Address) -> Bool {
  if before.holder(at) == name {
    after.has_rolled_back(before, at, target)
  } else {
    after.has_kept(before, at)
  }
}

spec fn is_released(before: Pages, after: Pages, name: Text, first: Int, at: Address) -> Bool {
  if before.holder(at) == name {
    after.has_released(before, at, first)
  } else {
    after.has_kept(before, at)
  }
}

// On a page that wasn't noted after `from`, a slot has had its present contents since then.
proof fn untouched_since(
  pages: Pages,
  open: Map<Text, Transaction>,
  name: Text,
  changed: Set<PageNumber>,
  from: Mark,
  at: Address,
) {
  require is_noted(pages, open, at) and open.has(name)
  require every mark: Mark {
    if mark >= from and open[name].has_changed(at.page, mark) { changed.has(at.page) }
  }

  claim every mark: Mark {
    if pages.holder(at) == name and not changed.has(at.page) and mark >= from {
      pages.version(at, mark) == pages.contents(at)
    }
  } by {
    prove open[name].has_left_alone(at.page, mark, max(mark, open[name].latest_mark() + 1))
  }
}

// The transaction has the same marks and reads, and the others are as they were.
spec fn Engine.has_only_noted(self, before: Engine, name: Text) -> Bool {
  @has_left_others_alone(before, name)
    and @savepoints(name) == before.savepoints(name)
    and @rename_counts(name) == before.rename_counts(name)
    and identical(@open.get(name)?.reads, before.open.get(name)?.reads)
}

// All that has changed is what `name` sees now. Every mark would bring back what it did before.
spec fn Engine.has_only_written(self, before: Engine, name: Text) -> Bool {
  @has_only_noted(before, name)
    and identical(@open.get(name)?.only_renamed, before.open.get(name)?.only_renamed)
    and identical(@open.get(name)?.renames, before.open.get(name)?.renames)
    and every at: Address, mark: Mark {
      if mark == 0 or mark < @savepoints(name).size {
        @pages.version(at, mark) == before.pages.version(at, mark)
      }
    }
}

// What each statement that changes a row starts from, and leaves.
spec fn Engine.is_ready_for(self, name: Text) -> Bool {
  @is_open(name) and are_whole(@pages) and @keys.describes(@pages)
}

// The transaction sees this key and this text in the row. No other row has changed for it, and nor
// has what's committed, or what any of its marks would bring back.
spec fn Engine.has_changed_row(
  self,
  before: Engine,
  name: Text,
  row: Address,
  key: RowKey?,
  text: Text?,
) -> Bool {
  @is_ready_for(name)
    and has_set_only(before.pages, @pages, name, row, key, text)
    and @has_only_noted(before, name)
    and @has_kept_marks(before, name)
    and every at: Address { @pages.committed(at) == before.pages.committed(at) }
}

// The row no longer counts as only renamed, and nothing else about renames has changed.
spec fn Engine.has_noted_own_text(self, before: Engine, name: Text, row: Address) -> Bool {
  @renames(name) == before.renames(name) and every at: Address {
    @given_name(name, at) == if at == row { none } else { before.given_name(name, at) }
  }
}

proof fn row_was_set(before: Engine, after: Engine, name: Text, row: Address, text: Text?) {
  require are_whole(before.pages) and before.is_open(name) and after.has_only_written(before, name)
  require has_set_row(before.pages, after.pages, name, row, text)
  claim after.has_kept_marks(before, name)
  claim are_whole(after.pages)
  claim has_set_only(
    before.pages,
    after.pages,
    name,
    row,
    key_of(after.pages.seen(name, row)),
    text,
  )

  rows.setting_a_row_keeps_pairs(before.pages, after.pages, name, row, text)
  spec own = View { transaction: name, mark: none }
  prove every view: View { is_paired(after.pages, view) } by {
    if view.is_after(name, after.savepoints(name).size - 1) {
      prove every at: Address { cell_in(after.pages, view, at) == after.pages.seen(name, at) }
      rows.same_cells_are_paired(after.pages, own, after.pages, view)
    } else {
      prove every at: Address {
        cell_in(after.pages, view, at) == cell_in(before.pages, view, at)
      }

      rows.same_cells_are_paired(before.pages, view, after.pages, view)
    }
  }
}

proof fn rollback_keeps_rows_whole(before: Pages, after: Pages, name: Text, target: Mark) {
  require are_whole(before)
    and every at: Address { is_rolled_back(before, after, name, target, at) }
  claim are_whole(after)

  prove every view: View { is_paired(after, view) } by {
    rows.same_cells_are_paired(before, view.before_rollback(name, target), after, view)
  }
}

proof fn release_keeps_rows_whole(before: Pages, after: Pages, name: Text, first: Mark) {
  require first > 0
  require are_whole(before) and every at: Address { is_released(before, after, name, first, at) }
  claim are_whole(after)

  prove every view: View { is_paired(after, view) } by {
    rows.same_cells_are_paired(before, view.before_release(name, first), after, view)
  }
}

proof fn commit_keeps_rows_whole(before: Pages, after: Pages, name: Text) {
  require are_whole(before) and every at: Address { is_released(before, after, name, 0, at) }
  claim are_whole(after)

  prove every view: View { is_paired(after, view) } by {
    rows.committing_keeps_pairs(before, after, name, view)
  }
}

// A row has been given `key`, or has kept it, or has been deleted, and the index has followed.
proof fn key_was_set(before: Engine, after: Engine, name: Text, row: Address, key: RowKey?) {
  spec was = key_of(before.pages.seen(name, row))

  require before.keys.describes(before.pages)
    and before.is_open(name)
    and after.has_only_written(before, name)
  require every at: Address {
    key_of(after.pages.seen(name, at))
      == if at == row { key } else { key_of(before.pages.seen(name, at)) }
  }

  require if key is some(given) and key != was { before.keys.find(name, given) is none }

  require every view: View, each: Text {
    after.keys.row_in(view, each)
      == if key != was
          and (each == key or each == was)
          and view.is_after(name, before.open[name].latest_mark()) {
            if each == key { some(row) } else { none }
          } else {
            before.keys.row_in(view, each)
          }
  }

  claim after.keys.describes(after.pages)

  spec own = View { transaction: name, mark: none }
  prove every view: View { after.keys.agrees_with(after.pages, view) } by {
    prove before.keys.agrees_with(before.pages, view) and before.keys.agrees_with(before.pages, own)
    if view.is_after(name, before.open[name].latest_mark()) {
      prove every at: Address {
        cell_in(before.pages, view, at) == before.pages.seen(name, at)
      }

      prove every at: Address { cell_in(after.pages, view, at) == after.pages.seen(name, at) }
      prove every each: Text, at: Address {
        (after.keys.row_in(view, each) == at) == (key_of(cell_in(after.pages, view, at)) == each)
      } by {
        keys.agrees_at(before.keys, before.pages, view, each, at)
        keys.agrees_at(before.keys, before.pages, view, each, row)
        keys.agrees_at(before.keys, before.pages, own, each, at)
      }
    } else {
      prove every at: Address {
        cell_in(after.pages, view, at) == cell_in(before.pages, view, at)
      }

      keys.same_views_agree(before.keys, before.pages, view, after.keys, after.pages, view)
    }
  }
}

proof fn rollback_keeps_keys(
  index: Keys,
  before: Pages,
  new_index: Keys,
  after: Pages,
  name: Text,
  target: Mark,
) {
  require index.describes(before)
    and every at: Address { is_rolled_back(before, after, name, target, at) }
  require every view: View, key: Text {
    new_index.row_in(view, key) == index.row_in(view.before_rollback(name, target), key)
  }

  claim new_index.describes(after)

  prove every view: View { new_index.agrees_with(after, view) } by {
    spec was = view.before_rollback(name, target)
    prove every at: Address { cell_in(after, view, at) == cell_in(before, was, at) }
    keys.same_views_agree(index, before, was, new_index, after, view)
  }
}

proof fn release_keeps_keys(
  index: Keys,
  before: Pages,
  new_index: Keys,
  after: Pages,
  name: Text,
  first: Mark,
) {
  require index.describes(before)
    and every at: Address { is_released(before, after, name, first, at) }
  require every view: View, key: Text {
    new_index.row_in(view, key)
      == if first == 0 and index.holder(key) == name {
        index.find(name, key)
      } else {
        index.row_in(view.before_release(name, first), key)
      }
  }

  claim new_index.describes(after)

  prove every view: View { new_index.agrees_with(after, view) } by {
    if first == 0 and view.transaction != name {
      keys.committing_keeps_agreement(index, before, new_index, after, name, view)
    } else {
      spec was = view.before_release(name, first)
      prove every at: Address { cell_in(after, view, at) == cell_in(before, was, at) }
      keys.same_views_agree(index, before, was, new_index, after, view)
    }
  }
}
