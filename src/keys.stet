// The number of the row that has each key. A key is held, rolled back and committed just as a
// page's slot is. None of this is saved, since the pages have the keys.
part keys_lemmas

import sorted { SortedMap }
import ./cell { Address, Cell, RowKey, key_of }
import ./history { Mark }
import ./pages { Pages }
import ./rows { View, cell_in }
import ./slot { Slot }

// A Map finds a key several times as fast as a SortedMap, so `in_order` is only used for listing.
type Slots {
  by_key: Map<Text, Slot<Address>> = Map(),
  in_order: SortedMap<Text, ()> = SortedMap.new(),
}
  claim @in_order.is_valid()
  claim every key: Text { @in_order.has(key) == @by_key.has(key) }

// The keys that a transaction has changed between each of its marks and the next.
type Spans = List<Set<Text>>

pub type Keys { slots: Slots = Slots {}, changed: Map<Text, Spans> = Map() }
  // Each transaction's spans lead to every key that its commit or any of its rollbacks must reach.
  claim every key: Text { is_noted(@slots, @changed, key) }

pub data Listed { key: Text, row: Address }

// The row at `second` has the key of an earlier one.
pub data SharedKey { second: Address }

// The row that the index gives for a key, in this view.
pub spec fn Keys.row_in(self, view: View, key: Text) -> Address? {
  if @slots.holder(key) != view.transaction { return @slots.version(key, 0) }
  if view.mark is some(mark) { @slots.version(key, mark) } else { @slots.now(key) }
}

// The index gives just the rows that have each key, for every transaction, now and after any
// rollback.
pub spec fn Keys.describes(self, pages: Pages) -> Bool {
  every view: View { @agrees_with(pages, view) }
}

pub spec fn Keys.agrees_with(self, pages: Pages, view: View) -> Bool {
  opaque
  every key: Text, at: Address {
    (@row_in(view, key) == at) == (key_of(cell_in(pages, view, at)) == key)
  }
}

// The transaction sees a row with this key, or another has changed a row that has it, or would
// have it after a rollback.
pub spec fn is_denied(pages: Pages, transaction: Text, key: Text) -> Bool {
  opaque
  any view: View, at: Address {
    key_of(cell_in(pages, view, at)) == key
      and if view.transaction == transaction {
        view.mark is none
      } else {
        pages.holder(at) == view.transaction
      }
  }
}

pub spec fn share_a_key(one: Cell?, other: Cell?) -> Bool {
  key_of(one) is not none and key_of(one) == key_of(other)
}

// No two rows share a key as any transaction sees them, now or after a rollback. Nor do two
// committed rows.
pub proof fn Keys.are_unique(self, pages: Pages, view: View, one: Address, other: Address) {
  require @describes(pages) and one != other
  claim not share_a_key(cell_in(pages, view, one), cell_in(pages, view, other))
  claim not share_a_key(pages.committed(one), pages.committed(other))

  spec start = View { ..view, mark: 0 }
  leads_to_row(self, pages, start, one)
  leads_to_row(self, pages, start, other)
}

pub fn Keys.new() -> Keys { Keys {} }

// Indexes pages that were just read.
pub fn Keys.of(pages: Pages) -> Keys {
  proved require pages.is_settled()
  claim if succeeds { result.describes(pages) }
  claim if fails SharedKey { second } {
    any first: Address {
      first != second and share_a_key(pages.contents(first), pages.contents(second))
    }
  }

  var by_key = Map<Text, Slot<Address>>()
  for number, page in pages.all {
    invariant has_keys_before(pages, by_key, number, 0)

    for index, slot in page.slots {
      invariant has_keys_before(pages, by_key, number, index)

      key = key_of(slot.contents.now) else continue
      row = Address { page: number, slot: index }
      if by_key.has(key) { fail SharedKey { second: row } }
      by_key[key] = Slot<Address>.new(row)
    }
  }

  keys = Keys { slots: Slots.of(by_key) }
  prove every view: View, at: Address { cell_in(pages, view, at) == pages.contents(at) }
  prove every view: View { keys.agrees_with(pages, view) }
  keys
}

// The row with this key that the transaction sees.
pub fn Keys.find(self, transaction: Text, key: Text) -> Address? {
  claim result == @row_in(View { transaction, mark: none }, key)

  (try @slots.by_key.get(key)).seen_by(transaction)
}

// The rows that the transaction sees whose keys begin with `prefix`, in byte order of their keys.
pub fn Keys.list(self, transaction: Text, prefix: Text) -> List<Listed> {
  claim every listed in result {
    listed.key.starts_with(prefix) and @find(transaction, listed.key) == listed.row
  }

  claim every key: Text {
    if key.starts_with(prefix) and @find(transaction, key) is not none {
      any listed in result { listed.key == key }
    }
  }

  claim every late in 0..result.size, early in 0..late { result[early].key < result[late].key }

  matching = sorted.with_prefix(@slots.in_order.iter(), prefix)
  spec entries = matching.entries()
  proof { matching.is_ascending_when_valid() }
  proof has_just_the_prefix(@slots.in_order.entries(), prefix)
  prove every key: Text {
    if key.starts_with(prefix) and @slots.in_order.has(key) {
      any entry in entries { entry.key == key }
    }
  }

  prove every late in 0..entries.size, early in 0..late { entries[early].key < entries[late].key }

  var found = List<Listed>()
  spec var done = 0
  for entry in matching {
    invariant 0 <= done <= entries.size and _rest.entries() == entries[done..]

    invariant every index in 0..done {
      if @find(transaction, entries[index].key) is not none {
        any listed in found { listed.key == entries[index].key }
      }
    }

    invariant every listed in found, index in done..entries.size { listed.key < entries[index].key }

    spec done += 1
    if @find(transaction, entry.key) is some(row) { found.push(Listed { key: entry.key, row }) }
  }

  found
}

// The transaction that has given this key to a row or taken it away, and could still undo that.
pub fn Keys.holder(self, key: Text) -> Text? { (try @slots.by_key.get(key)).holder }

// Gives the key to a row, or with none, takes it away. `latest` is the transaction's latest mark.
pub fn Keys.write(edit self, transaction: Text, latest: Mark, key: RowKey, row: Address?) {
  claim every view: View, each: Text {
    @row_in(view, each)
      == if each == key and view.is_after(transaction, latest) {
        row
      } else {
        (old self).row_in(view, each)
      }
  }

  @slots.change(key, (edit slot) => slot.write(transaction, latest, row))
  edit spans = @changed.get_or_insert(transaction, [])
  spans.grow_to(latest + 1, Set())
  _ = spans[latest].add(key)
}

pub fn Keys.roll_back(edit self, transaction: Text, target: Mark) {
  claim never panics except [sorted.SortedMap.count_one_more]
  claim every view: View, key: Text {
    @row_in(view, key) == (old self).row_in(view.before_rollback(transaction, target), key)
  }

  edit spans = @changed.get(transaction) else return
  undone = take_keys(edit spans, target)
  proof untouched_since(@slots, old @changed, transaction, undone, target)
  @slots.roll_back(transaction, undone, target)
}

// Stops holding keys for the mark `first` and the later ones. To release mark 0 is to commit.
pub fn Keys.release(edit self, transaction: Text, first: Mark) {
  claim never panics except [sorted.SortedMap.count_one_more]
  claim every view: View, key: Text {
    @row_in(view, key)
      == if first == 0 and (old self).holder(key) == transaction {
        (old self).find(transaction, key)
      } else {
        (old self).row_in(view.before_release(transaction, first), key)
      }
  }

  edit spans = @changed.get(transaction) else return
  if first >= spans.size and first > 0 { return }
  released = take_keys(edit spans, first)
  proof untouched_since(@slots, old @changed, transaction, released, first)
  if first > 0 { spans[first - 1].add_all(released) } else { _ = @changed.swap_remove(transaction) }
  @slots.release(transaction, released, first)
}

fn Slots.of(take by_key: Map<Text, Slot<Address>>) -> Slots {
  claim identical(result.by_key, old by_key)

  // Adding them in order is much faster.
  keys = by_key.keys().sorted()
  var in_order: SortedMap<Text, ()> = SortedMap.new()
  for done, key in keys {
    invariant in_order.is_valid()
    invariant every each: Text { in_order.has(each) == keys[..done].has(each) }

    _ = in_order.put(key, ())
  }

  Slots { by_key, in_order }
}

fn Slots.roll_back(edit self, transaction: Text, keys: Set<Text>, target: Mark) {
  claim every key: Text {
    if keys.has(key) and (old self).holder(key) == transaction {
      @has_rolled_back(old self, key, target)
    } else {
      @has_kept(old self, key)
    }
  }

  for key in keys {
    invariant every each: Text {
      if keys.has(each) and not _rest.has(each) and (old self).holder(each) == transaction {
        @has_rolled_back(old self, each, target)
      } else {
        @has_kept(old self, each)
      }
    }

    @change(key, (edit slot) => slot.roll_back(transaction, target))
  }
}

fn Slots.release(edit self, transaction: Text, keys: Set<Text>, first: Mark) {
  claim every key: Text {
    if keys.has(key) and (old self).holder(key) == transaction {
      @has_released(old self, key, first)
    } else {
      @has_kept(old self, key)
    }
  }

  for key in keys {
    invariant every each: Text {
      if keys.has(each) and not _rest.has(each) and (old self).holder(each) == transaction {
        @has_released(old self, each, first)
      } else {
        @has_kept(old self, each)
      }
    }

    @change(key, (edit slot) => slot.release(transaction, first))
  }
}

// A key is kept only while a row has it, or a transaction holds it.
inline fn Slots.change(edit self, key: Text, change: fn(edit Slot<Address>)) {
  if not @by_key.has(key) { _ = @in_order.put(key, ()) }
  edit slot = @by_key.get_or_insert(key, Slot<Address>.new(none))
  change(edit slot)
  if slot.holder is none and slot.contents.now is none {
    _ = @by_key.swap_remove(key)
    _ = @in_order.remove(key)
  }
}

// Drops the spans from the mark `from` on, and returns their keys.
fn take_keys(edit spans: Spans, from: Mark) -> Set<Text> {
  claim spans.size == min(old spans.size, from)
  claim every mark in 0..spans.size { identical(spans[mark], (old spans)[mark]) }
  claim every mark in from..old spans.size, key: Text {
    if (old spans)[mark].has(key) { result.has(key) }
  }

  var keys = Set<Text>()
  for mark in from..spans.size { keys.add_all(spans[mark]) }
  spans.truncate(from)
  keys
}
