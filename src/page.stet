// A page that transactions share. It refuses any change that would leave one unable to roll back.
part page_lemmas

import ./account { Account }
import ./cell { Cell, PageSize, SlotNumber, cost, header_bytes, slot_count }
import ./history { Mark }
import ./slot { Slot }

pub type Page {
  pub readonly size: PageSize,
  pub readonly slots: List<Slot<Cell>>,
  pub readonly accounts: Map<Text, Account> = Map(),
  pub readonly used: Int,
  pub readonly reserved: Int = 0,
}
  claim @used == header_bytes + bytes_now(@slots)
  claim @reserved == @accounts.values().sum(account => account.reserved())
  claim @used + @reserved <= @size
  claim @slots.size <= slot_count(@size)
  claim every slot in @slots {
    if slot.holder is some(holder) { @accounts.has(holder) }
  }

  // Each account agrees with the rows that its transaction would have to bring back.
  claim every transaction: Text, mark: Mark {
    bytes_at(@slots, transaction, mark) == bytes_now(@slots) + need(@accounts, transaction, mark)
  }

  // All the accounts together agree with what's committed, which is what a recovery brings back.
  claim bytes_committed(@slots)
    == bytes_now(@slots) + @accounts.values().sum(account => account.need(0))

pub spec fn bytes_committed(slots: [Slot<Cell>]) -> Int {
  slots.sum(slot => cost(slot.contents.at(0)))
}

pub spec fn bytes_now(slots: [Slot<Cell>]) -> Int { slots.sum(slot => cost(slot.contents.now)) }

// The bytes that the slots would take if `transaction` rolled back to `mark`.
pub spec fn bytes_at(slots: [Slot<Cell>], transaction: Text, mark: Int) -> Int {
  slots.sum(slot => cost(slot.at(transaction, mark)))
}

// Only the transaction's own slots have changed, and none has passed to another.
pub spec fn leaves_others_alone(
  before: [Slot<Cell>],
  after: [Slot<Cell>],
  transaction: Text,
) -> Bool {
  after.size == before.size and every number, slot in before {
    if slot.holder == transaction {
      after[number].is_open_to(transaction)
    } else {
      after[number] == slot
    }
  }
}

spec fn need(accounts: Map<Text, Account>, transaction: Text, mark: Int) -> Int {
  if accounts.get(transaction) is some(account) { account.need(mark) } else { 0 }
}

// The page lacks room for a change that would add `needed` bytes.
pub data NoRoom { needed: Int }

pub fn Page.new(size: PageSize) -> Page { Page { size, slots: [], used: header_bytes } }

// A page with no open transactions. Returns none just when the cells don't fit.
pub fn Page.of(size: PageSize, cells: [Cell?]) -> Page? {
  require cells.size <= slot_count(size)
  claim (result is none) == (header_bytes + cells.sum(contents => cost(contents)) > size)
  claim if result is some(page) {
    page.size == size
      and page.reserved == 0
      and page.is_settled()
      and page.slots.size == cells.size
      and every number, contents in cells { page.contents(number) == contents }
  }

  used = header_bytes + cells.sum(contents => cost(contents))
  if used > size { return none }
  slots = cells.map(contents => Slot.new(contents))
  Page { size, slots, used }
}

// What a slot contains now, whether or not that's committed.
pub fn Page.contents(self, number: Size) -> Cell? { (try @slots.get(number)).contents.now }

// What a slot would contain if every open transaction rolled back.
pub spec fn Page.committed(self, number: Int) -> Cell? { (try @slots.get(number)).contents.at(0) }

// No transaction has an account with the page, or holds any of its slots.
pub spec fn Page.is_settled(self) -> Bool {
  @accounts.is_empty() and every slot in @slots { slot.holder is none }
}

// What a slot would contain if `transaction` rolled back to `mark`.
pub spec fn Page.at(self, number: Int, transaction: Text, mark: Int) -> Cell? {
  (try @slots.get(number)).at(transaction, mark)
}

pub fn Page.free(self) -> Int {
  claim @used >= 0 and @reserved >= 0 and result >= 0
  claim @used + @reserved + result == @size

  @size - @used - @reserved
}

pub fn Page.reserved_for(self, transaction: Text) -> Int {
  if @accounts.get(transaction) is some(account) { account.reserved() } else { 0 }
}

// A transaction may use the free bytes, and those that are reserved for its own undo.
pub fn Page.room_for(self, transaction: Text) -> Int { @free() + @reserved_for(transaction) }

// Every rollback fits, and needs no more than is reserved for it.
pub proof fn Page.has_room_to_roll_back(self, transaction: Text, mark: Mark) {
  claim header_bytes + bytes_at(@slots, transaction, mark) <= @size
  claim bytes_at(@slots, transaction, mark) <= bytes_now(@slots) + @reserved_for(transaction)

  // These steps only make the proof quicker and steadier.
  prove need(@accounts, transaction, mark) <= @reserved_for(transaction)
  prove every account in @accounts.values() { account.reserved() >= 0 }
  prove @reserved_for(transaction) <= @reserved
}

// The page has room for all of its open transactions to be undone at once, as they are after a
// kill.
pub proof fn Page.has_room_to_recover(self) {
  claim header_bytes + bytes_committed(@slots) <= @size
}

// No byte is reserved in vain, since one of the transaction's rollbacks would need them all.
pub proof fn Page.reserves_no_more_than_needed(self, transaction: Text) {
  claim if @accounts.get(transaction) is some(account) {
    bytes_at(@slots, transaction, account.neediest_mark()) == bytes_now(@slots) + account.reserved()
  }
}

// The slot is occupied, or another transaction would need it for one of its rollbacks.
pub spec fn Page.denies_slot(self, number: Int, transaction: Text) -> Bool {
  @slots.get(number) is some(slot) and slot.is_denied_to(transaction)
}

// The lowest slot that's empty, and that no other transaction could need back.
pub fn Page.vacant_slot(self, transaction: Text) -> SlotNumber? {
  claim every lower in 0..(result else slot_count(@size)) { @denies_slot(lower, transaction) }
  claim if result is some(number) {
    number < slot_count(@size) and not @denies_slot(number, transaction)
  }

  // `write` accepts that slot.
  claim if result is some(number) {
    number == @slots.size or (number < @slots.size and @slots[number].is_open_to(transaction))
  }

  found = @slots.find_where(slot => slot.is_vacant_for(transaction))
  if found is some(number) { return number }
  if @slots.size < slot_count(@size) { @slots.size } else { none }
}

// The slot that a new cell of `bytes` would get, if the page has both a slot and the bytes.
pub spec fn Page.offers(self, transaction: Text, bytes: Int) -> SlotNumber? {
  if bytes <= @room_for(transaction) { @vacant_slot(transaction) } else { none }
}

// Fills, changes or empties a slot. `latest` is the transaction's latest mark.
pub fn Page.write(
  edit self,
  transaction: Text,
  latest: Mark,
  number: SlotNumber,
  take contents: Cell?,
) {
  require number <= @slots.size and number < slot_count(@size)
  require number == @slots.size or @slots[number].is_open_to(transaction)

  // It's refused just when the change wouldn't fit beside the rows and the others' reserves.
  claim fails
    == (old @used
        + cost(old contents)
        - cost((old self).contents(number))
        + old @reserved
        - (old self).reserved_for(transaction)
      > @size)
  claim if fails { identical(self, old self) } else { @contents(number) == old contents }
  claim @size == old @size and @slots.size >= old @slots.size
  claim if succeeds {
    number < @slots.size and @slots[number].is_open_to(transaction)
  }

  claim every other: Text {
    other == transaction or @accounts.has(other) == (old @accounts).has(other)
  }

  // No other slot changes, and nor does what a rollback to any of the marks would bring back.
  claim every other in 0..@slots.size {
    if other != number {
      other < old @slots.size and @slots[other] == (old @slots)[other]
    }
  }

  claim every each: Size, mark: Mark {
    if mark <= latest {
      @at(each, transaction, mark) == (old self).at(each, transaction, mark)
    }
  }

  // A savepoint that's set next will bring back the new contents.
  claim every mark: Mark {
    if succeeds and mark > latest { @at(number, transaction, mark) == old contents }
  }

  growth = cost(contents) - cost(@contents(number))
  if growth > @room_for(transaction) { fail NoRoom { needed: growth } }

  if number == @slots.size { @slots.push(Slot.new(none)) }
  write_slot(edit @slots, transaction, latest, number, contents)
  @used += growth

  // This step only makes the proof quicker and steadier.
  prove every mark: Mark {
    if mark <= latest {
      @at(number, transaction, mark) == (old self).at(number, transaction, mark)
    }
  }

  edit account = @accounts.get_or_insert(transaction, Account.new())
  reserved_before = account.reserved()
  account.record(latest, growth)
  @reserved += account.reserved() - reserved_before
}

// Undoes the transaction's changes since `target`. It never has to ask whether they fit.
pub fn Page.roll_back(edit self, transaction: Text, target: Mark) {
  claim never panics
  claim @size == old @size and @slots.size == old @slots.size

  // Each slot has what it had at the mark, and the earlier marks can still be reached.
  claim every number in 0..@slots.size {
    @contents(number) == (old self).at(number, transaction, target)
  }

  claim every number: Size, mark: Mark {
    @at(number, transaction, mark) == (old self).at(number, transaction, min(mark, target))
  }

  claim leaves_others_alone(old @slots, @slots, transaction)
  claim every other: Text { @accounts.has(other) == (old @accounts).has(other) }

  roll_back_slots(edit @slots, transaction, target)
  proof rolled_back_sums(old @slots, @slots, transaction, target)
  edit account = @accounts.get(transaction) else return
  reserved_before = account.reserved()
  @used += account.roll_back(target)
  @reserved += account.reserved() - reserved_before
}

// Stops holding room and slots for the mark `first` and the later ones. To release mark 0 is to end
// the transaction, and to keep what's on the page.
pub fn Page.release(edit self, transaction: Text, first: Mark) {
  claim @size == old @size and @slots.size == old @slots.size and @used == old @used
  claim every number in 0..@slots.size { @contents(number) == (old self).contents(number) }
  claim every number: Size, mark: Mark {
    @at(number, transaction, mark)
      == if mark < first { (old self).at(number, transaction, mark) } else { @contents(number) }
  }

  claim leaves_others_alone(old @slots, @slots, transaction)
  claim every other: Text {
    @accounts.has(other) == ((old @accounts).has(other) and (other != transaction or first > 0))
  }

  // A transaction that has ended holds nothing.
  claim if first == 0 {
    @reserved_for(transaction) == 0 and every slot in @slots { slot.holder != transaction }
  }

  @reserved -= @reserved_for(transaction)
  release_slots(edit @slots, transaction, first)
  proof released_sums(old @slots, @slots, transaction, first)
  if first == 0 {
    _ = @accounts.swap_remove(transaction)
  } else if edit @accounts.get(transaction) is some(account) {
    account.release(first)
    @reserved += account.reserved()
  }

  prove every other: Text, mark: Mark {
    need(@accounts, other, mark)
      == if other == transaction and mark >= first { 0 } else { need(old @accounts, other, mark) }
  }
}

fn write_slot(
  edit slots: [Slot<Cell>],
  transaction: Text,
  latest: Mark,
  number: SlotNumber,
  take contents: Cell?,
) {
  require number < slots.size and slots[number].is_open_to(transaction)
  spec growth = cost(old contents) - cost((old slots)[number].contents.now)
  claim bytes_now(slots) == bytes_now(old slots) + growth
  claim bytes_committed(slots) == bytes_committed(old slots)
  claim every other: Text, mark: Mark {
    bytes_at(slots, other, mark)
      == bytes_at(old slots, other, mark)
        + if other == transaction and mark <= latest { 0 } else { growth }
  }

  slots[number].write(transaction, latest, contents)
}

fn roll_back_slots(edit slots: [Slot<Cell>], transaction: Text, target: Mark) {
  claim every number in 0..slots.size {
    is_rolled_back((old slots)[number], slots[number], transaction, target)
  }

  for edit slot in slots { slot.roll_back(transaction, target) }
}

fn release_slots(edit slots: [Slot<Cell>], transaction: Text, first: Mark) {
  claim every number in 0..slots.size {
    is_released((old slots)[number], slots[number], transaction, first)
  }

  for edit slot in slots { slot.release(transaction, first) }
}
