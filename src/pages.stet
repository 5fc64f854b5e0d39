// All of a store's pages, indexed by the room that they have.
import sorted { SortedSet }
import ./cell { Address, Cell, PageNumber, PageSize }
import ./history { Mark }
import ./page { Page }
import ./slot { Slot }

// Page numbers, in order of the bytes that each has to offer.
type RoomIndex = SortedSet<(Int, PageNumber)>

pub type Pages {
  pub readonly page_size: PageSize,
  pub readonly all: List<Page> = [],
  by_free_bytes: RoomIndex = SortedSet.new(),
  by_own_room: Map<Text, RoomIndex> = Map(),  // For each transaction, the pages with its reserves.
  changed: SortedSet<PageNumber> = SortedSet.new(),
}

pub fn Pages.new(page_size: PageSize) -> Pages { Pages { page_size } }

pub fn Pages.push(edit self, take page: Page) {
  require page.size == @page_size

  @all.push(page)
  @add_to_indexes(@all.size - 1)
}

pub fn Pages.slot(self, address: Address) -> read Slot? {
  (try @all.get(address.page)).slots.get(address.slot)
}

// Finds a place for a new cell of `bytes`, and adds a page only if no other will take it. Pages on
// which the transaction has a reserve come first, since nobody else can use that. Of several, it
// picks the one with the least room.
pub fn Pages.find_room(edit self, transaction: Text, bytes: Int) -> Address {
  if @find_own_room(transaction, bytes) is some(found) { return found }
  if @search(@by_free_bytes, transaction, bytes) is some(found) { return found }
  number = @all.size
  @push(Page.new(@page_size))
  _ = @changed.add(number)
  Address { page: number, slot: 0 }
}

// Looks only at the pages on which the transaction has a reserve.
pub fn Pages.find_own_room(self, transaction: Text, bytes: Int) -> Address? {
  @search(try @by_own_room.get(transaction), transaction, bytes)
}

pub fn Pages.write(
  edit self,
  transaction: Text,
  latest: Mark,
  address: Address,
  take contents: Cell?,
) {
  @change(address.page, (edit page) => page.write(transaction, latest, address.slot, contents))
}

pub fn Pages.roll_back(edit self, transaction: Text, number: PageNumber, target: Mark) {
  @change(number, (edit page) => page.roll_back(transaction, target))
}

pub fn Pages.release(edit self, transaction: Text, number: PageNumber, first: Mark) {
  @change(number, (edit page) => page.release(transaction, first))
}

// The pages that have changed since the last call, in order.
pub fn Pages.take_changed(edit self) -> List<PageNumber> {
  replace(edit @changed, SortedSet.new()).keys()
}

fn Pages.search(self, index: RoomIndex, transaction: Text, bytes: Int) -> Address? {
  for (_, page) in index.iter().at_least((bytes, 0)) {
    if @all[page].vacant_slot(transaction) is some(slot) { return Address { page, slot } }
  }

  none
}

// Every change to a page goes through here, which keeps the indexes true.
fn Pages.change<E>(edit self, number: PageNumber, apply: fn(edit Page) fails E) {
  @remove_from_indexes(number)
  apply(edit @all[number]) catch e {
    @add_to_indexes(number)
    fail e
  }

  @add_to_indexes(number)
  _ = @changed.add(number)
}

fn Pages.add_to_indexes(edit self, number: PageNumber) {
  free = @all[number].free()
  _ = @by_free_bytes.add((free, number))
  for transaction, account in @all[number].accounts {
    if account.reserved() == 0 { continue }
    _ = @by_own_room.get_or_insert(transaction, SortedSet.new())
      .add((free + account.reserved(), number))
  }
}

fn Pages.remove_from_indexes(edit self, number: PageNumber) {
  free = @all[number].free()
  _ = @by_free_bytes.remove((free, number))
  for transaction, account in @all[number].accounts {
    if account.reserved() == 0 { continue }
    edit own = @by_own_room.get(transaction) else panic("every reserve is indexed")
    _ = own.remove((free + account.reserved(), number))
    if own.is_empty() { _ = @by_own_room.swap_remove(transaction) }
  }
}
