// All of a store's pages, indexed by the room that they have.
import sorted { SortedMap }
import ./cell { Address, Cell, PageNumber, PageSize }
import ./history { Mark }
import ./page { Page }
import ./room_index { RoomIndex }
import ./slot { Slot }

pub type Pages {
  pub readonly page_size: PageSize,
  pub readonly all: List<Page> = [],
  index: RoomIndex = RoomIndex.new(),
  changed: SortedMap<PageNumber, ()> = SortedMap.new(),
}
  claim @all.size <= 1 << 32
  claim every page in @all { page.size == @page_size }
  claim @index.describes(@all)
  claim @changed.is_valid()
  claim every method except [push, take_changed] { @has_noted_changes_since(old self) }

pub spec fn Pages.holder(self, at: Address) -> Text? { (try @slot(at)).holder }

// What a slot contains now, whether or not that's committed.
pub spec fn Pages.contents(self, at: Address) -> Cell? { (try @slot(at)).contents.now }

// What a slot would contain if its holder rolled back to `mark`.
pub spec fn Pages.version(self, at: Address, mark: Int) -> Cell? {
  (try @slot(at)).contents.at(mark)
}

pub spec fn Pages.committed(self, at: Address) -> Cell? { @version(at, 0) }

// What `transaction` would see in a slot if it rolled back to `mark`.
pub spec fn Pages.view(self, transaction: Text, mark: Int, at: Address) -> Cell? {
  @version(at, if @holder(at) == transaction { mark } else { 0 })
}

// What `transaction` sees in a slot: its own change, or else what's committed.
pub spec fn Pages.seen(self, transaction: Text, at: Address) -> Cell? {
  if @holder(at) == transaction { @contents(at) } else { @committed(at) }
}

pub spec fn Pages.has_account(self, transaction: Text, number: PageNumber) -> Bool {
  @all.get(number) is some(page) and page.accounts.has(transaction)
}

// The slot's page has room for it to grow to `bytes`, beside the rows and the others' reserves.
pub spec fn Pages.has_room_for(self, transaction: Text, at: Address, bytes: Int) -> Bool {
  @all.get(at.page) is some(page) and bytes - cell.cost(@contents(at)) <= page.room_for(transaction)
}

pub spec fn Pages.is_changed(self, number: PageNumber) -> Bool { @changed.has(number) }

// Every page is as it is in `saved`, or else will be returned by `take_changed`.
pub spec fn Pages.has_noted_changes_from(self, saved: [Page]) -> Bool {
  every number: PageNumber {
    if @all.get(number) is some(page) and not @is_changed(number) {
      saved.get(number) is some(was) and identical(page, was)
    }
  }
}

// Every page that has changed since `before` is noted, and no earlier note has been lost.
pub spec fn Pages.has_noted_changes_since(self, before: Pages) -> Bool {
  @has_noted_changes_from(before.all) and every number: PageNumber {
    if before.is_changed(number) { @is_changed(number) }
  }
}

pub spec fn Pages.is_settled(self) -> Bool {
  every page in @all { page.is_settled() }
}

pub spec fn Pages.has_kept_other_pages(self, before: Pages, written: PageNumber) -> Bool {
  @all.size == before.all.size
    and every number, page in before.all { number == written or identical(@all[number], page) }
}

// The slot is as it was in `before`. The next two say that it has been rolled back, or released.
pub spec fn Pages.has_kept(self, before: Pages, at: Address) -> Bool {
  @holder(at) == before.holder(at)
    and @contents(at) == before.contents(at)
    and every mark: Mark { @version(at, mark) == before.version(at, mark) }
}

pub spec fn Pages.has_rolled_back(self, before: Pages, at: Address, target: Int) -> Bool {
  (@holder(at) is none or @holder(at) == before.holder(at))
    and @contents(at) == before.version(at, target)
    and every mark: Mark { @version(at, mark) == before.version(at, min(mark, target)) }
}

pub spec fn Pages.has_released(self, before: Pages, at: Address, first: Int) -> Bool {
  (@holder(at) is none or (@holder(at) == before.holder(at) and first > 0))
    and @contents(at) == before.contents(at)
    and every mark: Mark {
      @version(at, mark)
        == if mark < first { before.version(at, mark) } else { before.contents(at) }
    }
}

// A slot that nobody holds has nothing to undo, and a holder has an account with its page.
pub proof fn Pages.holders_have_accounts(self) {
  claim every at: Address, mark: Mark {
    if @holder(at) is none { @version(at, mark) == @contents(at) }
  }

  claim every at: Address {
    if @holder(at) is some(holder) { @has_account(holder, at.page) }
  }
}

pub fn Pages.new(page_size: PageSize) -> Pages {
  claim result.page_size == page_size and result.all.is_empty()

  Pages { page_size }
}

pub fn Pages.push(edit self, take page: Page) {
  require page.size == @page_size
  claim identical(@all, old @all + [old page])

  @index.add(@all.size, page)
  @all.push(page)
}

pub fn Pages.slot(self, address: Address) -> read Slot<Cell>? {
  (try @all.get(address.page)).slots.get(address.slot)
}

// Finds a place for a new cell of `bytes`, and adds a page only if no other will take it. Pages on
// which the transaction has a reserve come first, since nobody else can use that. Of several, it
// picks the one with the least room.
pub fn Pages.find_room(edit self, transaction: Text, bytes: Int) -> Address {
  claim every at: Address { @has_kept(old self, at) }
  claim every other: Text, number: PageNumber {
    @has_account(other, number) == (old self).has_account(other, number)
  }

  claim result.page < old @all.size or result.slot == 0
  claim result.page < @all.size and @seen(transaction, result) is none
  claim if bytes <= @page_size - cell.header_bytes {
    @all[result.page].offers(transaction, bytes) == result.slot
  }

  claim if @all.size > old @all.size {
    every page in old @all { page.offers(transaction, bytes) is none }
  }

  if @find_own_room(transaction, bytes) is some(found) { return found }
  if @index.find_free(@all, transaction, bytes) is some(found) { return found }
  number = @all.size
  @push(Page.new(@page_size))
  _ = @changed.put(number, ())
  Address { page: number, slot: 0 }
}

// Looks only at the pages on which the transaction has a reserve.
pub fn Pages.find_own_room(self, transaction: Text, bytes: Int) -> Address? {
  @index.find_own(@all, transaction, bytes)
}

pub fn Pages.write(
  edit self,
  transaction: Text,
  latest: Mark,
  address: Address,
  take contents: Cell?,
) {
  claim succeeds == (old self).has_room_for(transaction, address, cell.cost(old contents))
  claim if fails { identical(@all, old @all) }
  claim @has_kept_other_pages(old self, address.page)
  claim every at: Address { (succeeds and at == address) or @has_kept(old self, at) }
  claim (old self).holder(address) is none or (old self).holder(address) == transaction
  claim @holder(address) is none or @holder(address) == transaction
  claim if succeeds {
    @contents(address) == old contents and every mark: Mark {
      @version(address, mark)
        == if mark <= latest { (old self).version(address, mark) } else { old contents }
    }
  }

  claim every other: Text, number: PageNumber {
    if @has_account(other, number) {
      (old self).has_account(other, number)
        or (succeeds and other == transaction and number == address.page)
    }
  }

  number = address.page
  @index.remove(number, @all[number])
  @all[number].write(transaction, latest, address.slot, contents) catch no_room {
    @index.add(number, @all[number])
    fail no_room
  }

  @index.add(number, @all[number])
  _ = @changed.put(number, ())
}

pub fn Pages.roll_back(edit self, transaction: Text, numbers: Set<PageNumber>, target: Mark) {
  proved require every number in numbers { number < @all.size }
  claim never panics except [sorted.SortedMap.count_one_more]
  claim @all.size == old @all.size
  claim every at: Address {
    if numbers.has(at.page) and (old self).holder(at) == transaction {
      @has_rolled_back(old self, at, target)
    } else {
      @has_kept(old self, at)
    }
  }

  claim every other: Text, each: PageNumber {
    @has_account(other, each) == (old self).has_account(other, each)
  }

  for number in numbers {
    invariant every at: Address {
      if numbers.has(at.page) and not _rest.has(at.page) and (old self).holder(at) == transaction {
        @has_rolled_back(old self, at, target)
      } else {
        @has_kept(old self, at)
      }
    }

    @roll_back_page(transaction, number, target)
  }
}

pub fn Pages.release(edit self, transaction: Text, numbers: Set<PageNumber>, first: Mark) {
  proved require every number in numbers { number < @all.size }
  claim never panics except [sorted.SortedMap.count_one_more]
  claim @all.size == old @all.size
  claim every at: Address {
    if numbers.has(at.page) and (old self).holder(at) == transaction {
      @has_released(old self, at, first)
    } else {
      @has_kept(old self, at)
    }
  }

  claim every other: Text, each: PageNumber {
    @has_account(other, each)
      == ((old self).has_account(other, each)
        and not (other == transaction and numbers.has(each) and first == 0))
  }

  for number in numbers {
    invariant every at: Address {
      if numbers.has(at.page) and not _rest.has(at.page) and (old self).holder(at) == transaction {
        @has_released(old self, at, first)
      } else {
        @has_kept(old self, at)
      }
    }

    invariant every other: Text, each: PageNumber {
      @has_account(other, each)
        == ((old self).has_account(other, each)
          and not (other == transaction
            and numbers.has(each)
            and not _rest.has(each)
            and first == 0))
    }

    @release_page(transaction, number, first)
  }
}

fn Pages.roll_back_page(edit self, transaction: Text, number: PageNumber, target: Mark) {
  proved require number < @all.size
  claim never panics except [sorted.SortedMap.count_one_more]
  claim every at: Address {
    if at.page == number and (old self).holder(at) == transaction {
      @has_rolled_back(old self, at, target)
    } else {
      @has_kept(old self, at)
    }
  }

  claim every other: Text, each: PageNumber {
    @has_account(other, each) == (old self).has_account(other, each)
  }

  @index.remove(number, @all[number])
  @all[number].roll_back(transaction, target)
  @index.add(number, @all[number])
  _ = @changed.put(number, ())
}

fn Pages.release_page(edit self, transaction: Text, number: PageNumber, first: Mark) {
  proved require number < @all.size
  claim never panics except [sorted.SortedMap.count_one_more]
  claim every at: Address {
    if at.page == number and (old self).holder(at) == transaction {
      @has_released(old self, at, first)
    } else {
      @has_kept(old self, at)
    }
  }

  claim every other: Text, each: PageNumber {
    @has_account(other, each)
      == ((old self).has_account(other, each)
        and not (other == transaction and each == number and first == 0))
  }

  @index.remove(number, @all[number])
  @all[number].release(transaction, first)
  @index.add(number, @all[number])
  _ = @changed.put(number, ())
}

// The pages that have changed since the last call, in order.
pub fn Pages.take_changed(edit self) -> List<PageNumber> {
  claim every number: PageNumber { result.has(number) == (old self).is_changed(number) }

  replace(edit @changed, SortedMap.new()).keys()
}
