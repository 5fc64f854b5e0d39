// Why a rollback or a commit reaches every key that it must, and why the index stays true.
part of keys

spec fn Slots.holder(self, key: Text) -> Text? { (try @by_key.get(key)).holder }

spec fn Slots.now(self, key: Text) -> Address? { (try @by_key.get(key)).contents.now }

spec fn Slots.version(self, key: Text, mark: Int) -> Address? {
  (try @by_key.get(key)).contents.at(mark)
}

spec fn Slots.has_kept(self, before: Slots, key: Text) -> Bool {
  @holder(key) == before.holder(key)
    and @now(key) == before.now(key)
    and every mark: Mark { @version(key, mark) == before.version(key, mark) }
}

spec fn Slots.has_rolled_back(self, before: Slots, key: Text, target: Int) -> Bool {
  (@holder(key) is none or @holder(key) == before.holder(key))
    and @now(key) == before.version(key, target)
    and every mark: Mark {
      @version(key, mark) == before.version(key, min(mark, target))
    }
}

spec fn Slots.has_released(self, before: Slots, key: Text, first: Int) -> Bool {
  (@holder(key) is none or @holder(key) == before.holder(key))
    and @now(key) == before.now(key)
    and every mark: Mark {
      @version(key, mark) == if mark < first { before.version(key, mark) } else { before.now(key) }
    }
}

spec fn has_changed(changed: Map<Text, Spans>, transaction: Text, key: Text, mark: Int) -> Bool {
  changed.get(transaction) is some(spans) and spans.get(mark) is some(keys) and keys.has(key)
}

// A key's holder has noted it between any two marks at which it differs.
spec fn is_noted(slots: Slots, changed: Map<Text, Spans>, key: Text) -> Bool {
  some(name) = slots.holder(key) else return true
  (every mark: Mark {
    if mark >= (changed.get(name)?.size else 0) { slots.version(key, mark) == slots.now(key) }
  })
    and every early: Mark, late: Mark {
      if early <= late and every mark in early..late { not has_changed(changed, name, key, mark) } {
        slots.version(key, early) == slots.version(key, late)
      }
    }
}

// The map has just the keys that come before this slot, and nobody holds them.
spec fn has_keys_before(
  pages: Pages,
  by_key: Map<Text, Slot<Address>>,
  page: Int,
  slot: Int,
) -> Bool {
  (every key, entry in by_key {
    entry.holder is none
      and entry.contents.now is some(row)
      and rows.is_before(row, page, slot)
      and key_of(pages.contents(row)) == key
  })
    and every row: Address {
      if rows.is_before(row, page, slot) and key_of(pages.contents(row)) is some(key) {
        by_key.get(key)?.contents.now == row
      }
    }
}

// A key that wasn't noted after `from` has had its present row since then.
proof fn untouched_since(
  slots: Slots,
  changed: Map<Text, Spans>,
  name: Text,
  keys: Set<Text>,
  from: Mark,
) {
  require every key: Text { is_noted(slots, changed, key) }
  require every key: Text, mark: Mark {
    if mark >= from and has_changed(changed, name, key, mark) { keys.has(key) }
  }

  claim every key: Text, mark: Mark {
    if slots.holder(key) == name and not keys.has(key) and mark >= from {
      slots.version(key, mark) == slots.now(key)
    }
  } by {
    spec end = max(mark, changed.get(name)?.size else 0)
    prove slots.version(key, mark) == slots.version(key, end)
  }
}

pub proof fn leads_to_row(keys: Keys, pages: Pages, view: View, at: Address) {
  require keys.describes(pages)
  claim if key_of(cell_in(pages, view, at)) is some(key) { keys.row_in(view, key) == at }
}

pub proof fn agrees_at(keys: Keys, pages: Pages, view: View, key: Text, at: Address) {
  require keys.agrees_with(pages, view)
  claim (keys.row_in(view, key) == at) == (key_of(cell_in(pages, view, at)) == key)
}

// Both the pages and the index now show in `view` what they did in `was`.
pub proof fn same_views_agree(
  keys: Keys,
  pages: Pages,
  was: View,
  new_keys: Keys,
  new_pages: Pages,
  view: View,
) {
  require keys.agrees_with(pages, was)
  require every key: Text { new_keys.row_in(view, key) == keys.row_in(was, key) }
  require every at: Address {
    key_of(cell_in(new_pages, view, at)) == key_of(cell_in(pages, was, at))
  }

  claim new_keys.agrees_with(new_pages, view)
}

// After a commit, another transaction sees its own changes together with the ones just committed.
// No key and no slot has a change from both.
pub proof fn committing_keeps_agreement(
  keys: Keys,
  pages: Pages,
  new_keys: Keys,
  new_pages: Pages,
  transaction: Text,
  view: View,
) {
  spec start = View { transaction, mark: 0 }
  spec end = View { transaction, mark: none }

  require keys.describes(pages)
  require every key: Text {
    new_keys.row_in(view, key)
      == keys.row_in(if keys.holder(key) == transaction { end } else { view }, key)
  }

  require every at: Address {
    cell_in(new_pages, view, at)
      == cell_in(pages, if pages.holder(at) == transaction { end } else { view }, at)
  }

  claim new_keys.agrees_with(new_pages, view)

  prove every key: Text, at: Address {
    (new_keys.row_in(view, key) == at) == (key_of(cell_in(new_pages, view, at)) == key)
  } by {
    agrees_at(keys, pages, start, key, at)
    agrees_at(keys, pages, end, key, at)
    agrees_at(keys, pages, view, key, at)
  }
}

// A key that the transaction doesn't see is held by another just when that one has it, or would
// after a rollback.
pub proof fn holder_could_need(keys: Keys, pages: Pages, transaction: Text, key: Text) {
  require keys.describes(pages)
  claim (keys.find(transaction, key) is not none
      or (keys.holder(key) else transaction) != transaction)
    == is_denied(pages, transaction, key)

  prove every view: View, at: Address {
    (keys.row_in(view, key) == at) == (key_of(cell_in(pages, view, at)) == key)
  }

  if keys.find(transaction, key) is not none { return }

  // The holder's own slot has the key at some mark, since no committed row does.
  if keys.slots.by_key.get(key) is some(slot)
      and slot.holder is some(holder)
      and holder != transaction {
    spec mark = slot.contents.past.first_where(version => version.value is not none)?.mark
    if slot.contents.past.find_where(version => version.value is not none) is some(index) {
      history.version_is_reached(slot.contents.past, slot.contents.now, index)
    }

    spec view = View { transaction: holder, mark }
    if keys.row_in(view, key) is some(at) {
      prove key_of(cell_in(pages, View { transaction: holder, mark: 0 }, at)) != key
    }
  } else {
    prove every view: View, at: Address {
      if view.transaction != transaction and pages.holder(at) == view.transaction {
        key_of(cell_in(pages, view, at)) != key
      }
    } by {
      prove key_of(cell_in(pages, View { transaction, mark: 0 }, at)) != key
    }
  }
}

proof fn has_just_the_prefix(all: [sorted.Entry<Text, ()>], prefix: Text) {
  claim every entry in sorted.entries_with_prefix(all, prefix) { entry.key.starts_with(prefix) }
  claim every entry in all {
    if entry.key.starts_with(prefix) {
      any kept in sorted.entries_with_prefix(all, prefix) { kept.key == entry.key }
    }
  }

  if all.size > 0 { has_just_the_prefix(all[1..], prefix) }
}
