// A page that transactions share. It refuses any change that would leave one unable to roll back.
import ./account { Account }
import ./cell { Cell, PageSize, SlotNumber, cost, header_bytes, slot_count }
import ./history { Mark }
import ./slot { Slot }

pub type Page {
  pub readonly size: PageSize,
  pub readonly slots: List<Slot>,
  pub readonly accounts: Map<Text, Account> = Map(),
  pub readonly used: Int,
  pub readonly reserved: Int = 0,
}
  claim @used == header_bytes + bytes_now(@slots)
  claim @reserved == @accounts.values().sum(account => account.reserved())
  claim @used + @reserved <= @size

  // Each account agrees with the rows that its transaction would have to bring back.
  claim every transaction: Text, mark: Mark {
    bytes_at(@slots, transaction, mark) == bytes_now(@slots) + need(@accounts, transaction, mark)
  }

pub spec fn bytes_now(slots: [Slot]) -> Int { slots.sum(slot => cost(slot.contents.now)) }

// The bytes that the slots would take if `transaction` rolled back to `mark`.
pub spec fn bytes_at(slots: [Slot], transaction: Text, mark: Int) -> Int {
  slots.sum(slot => cost(slot.at(transaction, mark)))
}

spec fn need(accounts: Map<Text, Account>, transaction: Text, mark: Int) -> Int {
  if accounts.get(transaction) is some(account) { account.need(mark) } else { 0 }
}

// The page lacks room for a change that would add `needed` bytes.
pub data NoRoom { needed: Int }

pub fn Page.new(size: PageSize) -> Page { Page { size, slots: [], used: header_bytes } }

// What a slot contains now, whether or not that's committed.
pub fn Page.contents(self, number: Size) -> Cell? { (try @slots.get(number)).contents.now }

// What a slot would contain if `transaction` rolled back to `mark`.
pub spec fn Page.at(self, number: Int, transaction: Text, mark: Int) -> Cell? {
  (try @slots.get(number)).at(transaction, mark)
}

pub fn Page.free(self) -> Int {
  claim result >= 0 and @used + @reserved + result == @size

  @size - @used - @reserved
}

pub fn Page.reserved_for(self, transaction: Text) -> Int {
  if @accounts.get(transaction) is some(account) { account.reserved() } else { 0 }
}

// A transaction may use the free bytes, and those that are reserved for its own undo.
pub fn Page.room_for(self, transaction: Text) -> Int { @free() + @reserved_for(transaction) }

// The lowest slot that's empty, and that no other transaction could need back.
pub fn Page.vacant_slot(self, transaction: Text) -> SlotNumber? {
  found = @slots.find_where(slot => slot.contents.now is none and slot.is_open_to(transaction))
  if found is some(number) { return number }
  if @slots.size < slot_count(@size) { @slots.size } else { none }
}

// Fills, changes or empties a slot. `latest` is the transaction's latest mark.
pub fn Page.write(
  edit self,
  transaction: Text,
  latest: Mark,
  number: SlotNumber,
  take contents: Cell?,
) {
  require number <= @slots.size
  require number == @slots.size or @slots[number].is_open_to(transaction)

  // It's refused just when the change wouldn't fit beside the rows and the others' reserves.
  claim fails
    == (old @used
        + cost(old contents)
        - cost((old self).contents(number))
        + old @reserved
        - (old self).reserved_for(transaction)
      > @size)
  claim if fails { identical(self, old self) } else { @contents(number) == old contents }
  claim @size == old @size

  // No other slot changes, and nor does what a rollback to any of the marks would bring back.
  claim every other in 0..@slots.size {
    if other != number {
      other < old @slots.size and @slots[other] == (old @slots)[other]
    }
  }

  claim every each: Size, mark: Mark {
    if mark <= latest {
      @at(each, transaction, mark) == (old self).at(each, transaction, mark)
    }
  }

  growth = cost(contents) - cost(@contents(number))
  if growth > @room_for(transaction) { fail NoRoom { needed: growth } }

  if number == @slots.size { @slots.push(Slot.new(none)) }
  write_slot(edit @slots, transaction, latest, number, contents)
  @used += growth

  edit account = @accounts.get_or_insert(transaction, Account.new())
  reserved_before = account.reserved()
  account.record(latest, growth)
  @reserved += account.reserved() - reserved_before
}

fn write_slot(
  edit slots: [Slot],
  transaction: Text,
  latest: Mark,
  number: SlotNumber,
  take contents: Cell?,
) {
  require number < slots.size and slots[number].is_open_to(transaction)
  spec growth = cost(old contents) - cost((old slots)[number].contents.now)
  claim bytes_now(slots) == bytes_now(old slots) + growth
  claim every other: Text, mark: Mark {
    bytes_at(slots, other, mark)
      == bytes_at(old slots, other, mark)
        + if other == transaction and mark <= latest { 0 } else { growth }
  }

  slots[number].write(transaction, latest, contents)
}
