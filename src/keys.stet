// The number of the row that has each key. A key is held, rolled back and committed just as a
// page's slot is. None of this is saved, since the pages have the keys.
import sorted { SortedMap }
import ./cell { Address, RowKey, key_of }
import ./history { Mark }
import ./pages { Pages }
import ./slot { Slot }

type Slots = SortedMap<Text, Slot<Address>>

// The keys that a transaction has changed between each of its marks and the next.
type Spans = List<Set<Text>>

pub type Keys { slots: Slots = SortedMap.new(), changed: Map<Text, Spans> = Map() }
  claim @slots.is_valid()

// The row at `second` has the key of an earlier one.
pub data SharedKey { second: Address }

pub fn Keys.new() -> Keys { Keys {} }

// Indexes pages that were just read.
pub fn Keys.of(pages: Pages) -> Keys {
  var slots: Slots = SortedMap.new()
  for number, page in pages.all {
    for index, slot in page.slots {
      key = key_of(slot.contents.now) else continue
      row = Address { page: number, slot: index }
      if slots.put(key, Slot<Address>.new(row)) is not none { fail SharedKey { second: row } }
    }
  }

  Keys { slots }
}

// The row with this key that the transaction sees.
pub fn Keys.find(self, transaction: Text, key: Text) -> Address? {
  (try @slots.get(key)).seen_by(transaction)
}

// The rows that the transaction sees whose keys begin with `prefix`, in byte order of their keys.
pub fn Keys.list(self, transaction: Text, prefix: Text) -> List<Address> {
  sorted.with_prefix(@slots.iter(), prefix).filter_map((_, slot) => slot.seen_by(transaction))
}

// The transaction that has added or deleted a row with this key, and could still undo that.
pub fn Keys.holder(self, key: Text) -> Text? { (try @slots.get(key)).holder }

// Gives the key to a row, or with none, takes it away. `latest` is the transaction's latest mark.
pub fn Keys.write(edit self, transaction: Text, latest: Mark, key: RowKey, row: Address?) {
  edit slot = @slots.get_or_insert(key, Slot<Address>.new(none))
  slot.write(transaction, latest, row)
  if is_unused(slot) { _ = @slots.remove(key) }

  edit spans = @changed.get_or_insert(transaction, [])
  spans.grow_to(latest + 1, Set())
  _ = spans[latest].add(key)
}

pub fn Keys.roll_back(edit self, transaction: Text, target: Mark) {
  edit spans = @changed.get(transaction) else return
  for key in take_keys(edit spans, target) {
    edit slot = @slots.get(key) else continue
    slot.roll_back(transaction, target)
    if is_unused(slot) { _ = @slots.remove(key) }
  }
}

// Stops holding keys for the mark `first` and the later ones. To release mark 0 is to commit.
pub fn Keys.release(edit self, transaction: Text, first: Mark) {
  edit spans = @changed.get(transaction) else return
  if first >= spans.size and first > 0 { return }
  released = take_keys(edit spans, first)
  if first > 0 { spans[first - 1].add_all(released) } else { _ = @changed.swap_remove(transaction) }

  for key in released {
    edit slot = @slots.get(key) else continue
    slot.release(transaction, first)
    if is_unused(slot) { _ = @slots.remove(key) }
  }
}

fn is_unused(slot: Slot<Address>) -> Bool { slot.holder is none and slot.contents.now is none }

// Drops the spans from the mark `from` on, and returns their keys.
fn take_keys(edit spans: Spans, from: Mark) -> Set<Text> {
  var keys = Set<Text>()
  for mark in from..spans.size { keys.add_all(spans[mark]) }
  spans.truncate(from)
  keys
}
