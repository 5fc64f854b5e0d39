// All of a store's pages, indexed by the room that they have.
import sorted { SortedMap }
import ./cell { Address, Cell, PageNumber, PageSize }
import ./history { Mark }
import ./page { Page }
import ./room_index { RoomIndex }
import ./slot { Slot }

pub type Pages {
  pub readonly page_size: PageSize,
  pub readonly all: List<Page> = [],
  index: RoomIndex = RoomIndex.new(),
  changed: SortedMap<PageNumber, ()> = SortedMap.new(),
}
  claim @all.size <= 1 << 32
  claim every page in @all { page.size == @page_size }
  claim @index.describes(@all)

pub fn Pages.new(page_size: PageSize) -> Pages { Pages { page_size } }

pub fn Pages.push(edit self, take page: Page) {
  require page.size == @page_size

  @index.add(@all.size, page)
  @all.push(page)
}

pub fn Pages.slot(self, address: Address) -> read Slot? {
  (try @all.get(address.page)).slots.get(address.slot)
}

// Finds a place for a new cell of `bytes`, and adds a page only if no other will take it. Pages on
// which the transaction has a reserve come first, since nobody else can use that. Of several, it
// picks the one with the least room.
pub fn Pages.find_room(edit self, transaction: Text, bytes: Int) -> Address {
  claim result.page < @all.size
  claim if bytes <= @page_size - cell.header_bytes {
    @all[result.page].offers(transaction, bytes) == result.slot
  }

  claim if @all.size > old @all.size {
    every page in old @all { page.offers(transaction, bytes) is none }
  }

  if @find_own_room(transaction, bytes) is some(found) { return found }
  if @index.find_free(@all, transaction, bytes) is some(found) { return found }
  number = @all.size
  @push(Page.new(@page_size))
  _ = @changed.put(number, ())
  Address { page: number, slot: 0 }
}

// Looks only at the pages on which the transaction has a reserve.
pub fn Pages.find_own_room(self, transaction: Text, bytes: Int) -> Address? {
  @index.find_own(@all, transaction, bytes)
}

pub fn Pages.write(
  edit self,
  transaction: Text,
  latest: Mark,
  address: Address,
  take contents: Cell?,
) {
  number = address.page
  @index.remove(number, @all[number])
  @all[number].write(transaction, latest, address.slot, contents) catch no_room {
    @index.add(number, @all[number])
    fail no_room
  }

  @index.add(number, @all[number])
  _ = @changed.put(number, ())
}

pub fn Pages.roll_back(edit self, transaction: Text, number: PageNumber, target: Mark) {
  @index.remove(number, @all[number])
  @all[number].roll_back(transaction, target)
  @index.add(number, @all[number])
  _ = @changed.put(number, ())
}

pub fn Pages.release(edit self, transaction: Text, number: PageNumber, first: Mark) {
  @index.remove(number, @all[number])
  @all[number].release(transaction, first)
  @index.add(number, @all[number])
  _ = @changed.put(number, ())
}

// The pages that have changed since the last call, in order.
pub fn Pages.take_changed(edit self) -> List<PageNumber> {
  replace(edit @changed, SortedMap.new()).keys()
}
