// The number of the row that has each key. A key is held, rolled back and committed just as a
// page's slot is. None of this is saved, since the pages have the keys.
import sorted { SortedMap }
import ./cell { Address, RowKey, key_of }
import ./history { Mark }
import ./pages { Pages }
import ./slot { Slot }

// A Map finds a key several times as fast as a SortedMap, so `in_order` is only used for listing.
type Slots {
  by_key: Map<Text, Slot<Address>> = Map(),
  in_order: SortedMap<Text, ()> = SortedMap.new(),
}
  claim @in_order.is_valid()
  claim every key: Text { @in_order.has(key) == @by_key.has(key) }

// The keys that a transaction has changed between each of its marks and the next.
type Spans = List<Set<Text>>

pub type Keys { slots: Slots = Slots {}, changed: Map<Text, Spans> = Map() }

// The row at `second` has the key of an earlier one.
pub data SharedKey { second: Address }

pub fn Keys.new() -> Keys { Keys {} }

// Indexes pages that were just read.
pub fn Keys.of(pages: Pages) -> Keys {
  var by_key = Map<Text, Slot<Address>>()
  for number, page in pages.all {
    for index, slot in page.slots {
      key = key_of(slot.contents.now) else continue
      row = Address { page: number, slot: index }
      if by_key.has(key) { fail SharedKey { second: row } }
      by_key[key] = Slot<Address>.new(row)
    }
  }

  // Adding them in order is much faster.
  var in_order: SortedMap<Text, ()> = SortedMap.new()
  for key in take by_key.keys().sorted() { _ = in_order.put(key, ()) }
  Keys { slots: Slots { by_key, in_order } }
}

// The row with this key that the transaction sees.
pub fn Keys.find(self, transaction: Text, key: Text) -> Address? {
  (try @slots.by_key.get(key)).seen_by(transaction)
}

// The rows that the transaction sees whose keys begin with `prefix`, in byte order of their keys.
pub fn Keys.list(self, transaction: Text, prefix: Text) -> List<Address> {
  sorted.with_prefix(@slots.in_order.iter(), prefix).filter_map((key, _) => @find(transaction, key))
}

// The transaction that has added or deleted a row with this key, and could still undo that.
pub fn Keys.holder(self, key: Text) -> Text? { (try @slots.by_key.get(key)).holder }

// Gives the key to a row, or with none, takes it away. `latest` is the transaction's latest mark.
pub fn Keys.write(edit self, transaction: Text, latest: Mark, key: RowKey, row: Address?) {
  @slots.change(key, (edit slot) => slot.write(transaction, latest, row))
  edit spans = @changed.get_or_insert(transaction, [])
  spans.grow_to(latest + 1, Set())
  _ = spans[latest].add(key)
}

pub fn Keys.roll_back(edit self, transaction: Text, target: Mark) {
  edit spans = @changed.get(transaction) else return
  for key in take_keys(edit spans, target) {
    @slots.change(key, (edit slot) => slot.roll_back(transaction, target))
  }
}

// Stops holding keys for the mark `first` and the later ones. To release mark 0 is to commit.
pub fn Keys.release(edit self, transaction: Text, first: Mark) {
  edit spans = @changed.get(transaction) else return
  if first >= spans.size and first > 0 { return }
  released = take_keys(edit spans, first)
  if first > 0 { spans[first - 1].add_all(released) } else { _ = @changed.swap_remove(transaction) }

  for key in released {
    @slots.change(key, (edit slot) => slot.release(transaction, first))
  }
}

// A key is kept only while a row has it, or a transaction holds it.
fn Slots.change(edit self, key: Text, change: fn(edit Slot<Address>)) {
  if not @by_key.has(key) { _ = @in_order.put(key, ()) }
  edit slot = @by_key.get_or_insert(key, Slot<Address>.new(none))
  change(edit slot)
  if slot.holder is none and slot.contents.now is none {
    _ = @by_key.swap_remove(key)
    _ = @in_order.remove(key)
  }
}

// Drops the spans from the mark `from` on, and returns their keys.
fn take_keys(edit spans: Spans, from: Mark) -> Set<Text> {
  var keys = Set<Text>()
  for mark in from..spans.size { keys.add_all(spans[mark]) }
  spans.truncate(from)
  keys
}
