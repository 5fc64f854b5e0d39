// Page numbers, in order of the bytes that each page has to offer.
import sorted { SortedMap }
import ./cell { Address, PageNumber }
import ./page { Page }

// This is a set. It's kept as a SortedMap because that has claims, and a SortedSet has none.
type ByRoom = SortedMap<(Int, PageNumber), ()>

pub type RoomIndex {
  by_free_bytes: ByRoom = SortedMap.new(),
  by_own_room: Map<Text, ByRoom> = Map(),  // For each transaction, the pages with its reserves.
}
  claim @by_free_bytes.is_valid()
  claim every _, own in @by_own_room { own.is_valid() }

// The index has every page under the room that it has now, and has nothing else.
pub spec fn RoomIndex.describes(self, pages: [Page]) -> Bool {
  (every number: PageNumber, room: Int {
    @has_free(number, room) == (pages.get(number) is some(page) and page.free() == room)
  })
    and every transaction: Text, number: PageNumber, room: Int {
      @has_own(transaction, number, room)
        == (pages.get(number) is some(page) and is_own_room(page, transaction, room))
    }
}

pub spec fn RoomIndex.has_free(self, number: PageNumber, room: Int) -> Bool {
  @by_free_bytes.has((room, number))
}

pub spec fn RoomIndex.has_own(self, transaction: Text, number: PageNumber, room: Int) -> Bool {
  lists(@by_own_room, transaction, number, room)
}

pub spec fn is_own_room(page: Page, transaction: Text, room: Int) -> Bool {
  page.reserved_for(transaction) != 0 and page.room_for(transaction) == room
}

spec fn lists(
  by_own_room: Map<Text, ByRoom>,
  transaction: Text,
  number: PageNumber,
  room: Int,
) -> Bool {
  by_own_room.get(transaction) is some(own) and own.has((room, number))
}

pub fn RoomIndex.new() -> RoomIndex {
  claim result.describes([])

  RoomIndex {}
}

pub fn RoomIndex.add(edit self, number: PageNumber, page: Page) {
  claim every each: PageNumber, room: Int {
    @has_free(each, room)
      == ((old self).has_free(each, room) or (each == number and room == page.free()))
  }

  claim every transaction: Text, each: PageNumber, room: Int {
    @has_own(transaction, each, room)
      == ((old self).has_own(transaction, each, room)
        or (each == number and is_own_room(page, transaction, room)))
  }

  free = page.free()
  _ = @by_free_bytes.put((free, number), ())
  for transaction, account in page.accounts {
    invariant every _, own in @by_own_room { own.is_valid() }
    invariant every other: Text, each: PageNumber, room: Int {
      lists(@by_own_room, other, each, room)
        == ((old self).has_own(other, each, room)
          or (each == number and not _rest.has(other) and is_own_room(page, other, room)))
    }

    if account.reserved() == 0 { continue }
    _ = @by_own_room.get_or_insert(transaction, SortedMap.new())
      .put((free + account.reserved(), number), ())
  }
}

pub fn RoomIndex.remove(edit self, number: PageNumber, page: Page) {
  proved require every transaction: Text {
    page.reserved_for(transaction) == 0 or @has_own(transaction, number, page.room_for(transaction))
  }

  claim never panics
  claim every each: PageNumber, room: Int {
    @has_free(each, room)
      == ((old self).has_free(each, room) and not (each == number and room == page.free()))
  }

  claim every transaction: Text, each: PageNumber, room: Int {
    @has_own(transaction, each, room)
      == ((old self).has_own(transaction, each, room)
        and not (each == number and is_own_room(page, transaction, room)))
  }

  free = page.free()
  _ = @by_free_bytes.remove((free, number))
  for transaction, account in page.accounts {
    invariant every _, own in @by_own_room { own.is_valid() }
    invariant every other: Text, each: PageNumber, room: Int {
      lists(@by_own_room, other, each, room)
        == ((old self).has_own(other, each, room)
          and not (each == number and not _rest.has(other) and is_own_room(page, other, room)))
    }

    if account.reserved() == 0 { continue }
    edit own = @by_own_room.get(transaction) else panic("every reserve is indexed")
    _ = own.remove((free + account.reserved(), number))
    if own.is_empty() { _ = @by_own_room.swap_remove(transaction) }
  }
}

// Of the pages on which the transaction has a reserve, finds the fullest that will take a new cell.
pub fn RoomIndex.find_own(self, pages: [Page], transaction: Text, bytes: Int) -> Address? {
  proved require @describes(pages)
  claim if result is some(found) {
    pages.get(found.page) is some(page)
      and page.reserved_for(transaction) != 0
      and page.offers(transaction, bytes) == found.slot
  }

  claim if result is none {
    every number: PageNumber {
      if pages.get(number) is some(page) and page.reserved_for(transaction) != 0 {
        page.offers(transaction, bytes) is none
      }
    }
  }

  prove every number: PageNumber {
    if pages.get(number) is some(page) and page.reserved_for(transaction) != 0 {
      @has_own(transaction, number, page.room_for(transaction))
    }
  }

  search(try @by_own_room.get(transaction), pages, transaction, bytes)
}

// Finds the fullest page that will take a new cell in its free bytes.
pub fn RoomIndex.find_free(self, pages: [Page], transaction: Text, bytes: Int) -> Address? {
  proved require @describes(pages)
  claim if result is some(found) {
    pages.get(found.page) is some(page) and page.offers(transaction, bytes) == found.slot
  }

  claim if result is none {
    every number: PageNumber {
      if pages.get(number) is some(page) and page.reserved_for(transaction) == 0 {
        page.offers(transaction, bytes) is none
      }
    }
  }

  prove every number: PageNumber {
    if pages.get(number) is some(page) { @has_free(number, page.free()) }
  }

  search(@by_free_bytes, pages, transaction, bytes)
}

fn search(index: ByRoom, pages: [Page], transaction: Text, bytes: Int) -> Address? {
  proved require index.is_valid()
  claim if result is some(found) {
    found.page < pages.size
      and pages[found.page].vacant_slot(transaction) == found.slot
      and any room: Int { room >= bytes and index.has((room, found.page)) }
  }

  claim every room: Int, number: PageNumber {
    if result is none and room >= bytes and index.has((room, number)) {
      number < pages.size and pages[number].vacant_slot(transaction) is none
    }
  }

  roomy = index.iter().at_least((bytes, 0))
  spec entries = roomy.entries()
  prove every entry in entries { entry.key.0 >= bytes and index.has(entry.key) }

  spec var done = 0
  for entry in roomy {
    invariant 0 <= done <= entries.size and _rest.entries() == entries[done..]
    invariant every passed in entries[..done] {
      passed.key.1 < pages.size and pages[passed.key.1].vacant_slot(transaction) is none
    }

    spec done += 1
    page = entry.key.1
    if pages[page].vacant_slot(transaction) is some(slot) { return Address { page, slot } }
  }

  none
}
