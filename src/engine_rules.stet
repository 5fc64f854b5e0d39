// The terms in which `Engine.run` says what each statement does.
part of engine

pub spec fn Engine.is_open(self, name: Text) -> Bool { @open.has(name) }

// The name at each of a transaction's marks. One that isn't open has no marks.
pub spec fn Engine.savepoints(self, name: Text) -> [Text?] {
  if @open.get(name) is some(transaction) { transaction.savepoints() } else { [] }
}

// This read counts for the transaction under this number or key.
pub spec fn Engine.has_read(self, name: Text, named: RowName, read: Read) -> Bool {
  @open.get(name) is some(transaction) and transaction.reads.has(named, read)
}

// The name that the transaction's first rename of this row gave, if it has done nothing else to it.
pub spec fn Engine.given_name(self, name: Text, row: Address) -> RowName? {
  (try @open.get(name)).only_renamed.get(row)
}

// A read that counts for the row that the transaction gives this name, unless it has set its text.
// A key that it has given the row itself stands for the name that it renamed.
pub spec fn Engine.relies_on(self, name: Text, named: RowName, read: Read) -> Bool {
  row = @number_of(name, named) else return false
  if @pages.holder(row) != name { return @has_read(name, named, read) }
  given = @given_name(name, row) else return false
  @has_read(name, if named is :key(_) { given } else { named }, read)
}

// The transaction's renames, in order, without those that have been undone.
pub spec fn Engine.renames(self, name: Text) -> [Rename] {
  if @open.get(name) is some(transaction) { transaction.renames } else { [] }
}

// How many of them it had made at each of its marks.
pub spec fn Engine.rename_counts(self, name: Text) -> [Size] {
  if @open.get(name) is some(transaction) { transaction.rename_counts() } else { [] }
}

// The key that the transaction sees on this row, or else its number.
pub spec fn Engine.name_of(self, name: Text, row: Address) -> RowName {
  if key_of(@pages.seen(name, row)) is some(key) { :key(key) } else { :number(row) }
}

// The number of the row that the transaction sees under this name.
pub spec fn Engine.number_of(self, name: Text, named: RowName) -> Address? {
  match named {
    :number(row) => if row_text(@pages, name, row) is none { none } else { row }
    :key(key) => @keys.find(name, key)
  }
}

// The transaction sees this key and this text under this number.
pub spec fn Engine.sees(self, name: Text, row: Row) -> Bool {
  row_text(@pages, name, row.number) == row.text
    and key_of(@pages.seen(name, row.number)) == row.key
}

// These are just the rows that the transaction sees whose keys begin with `prefix`, in byte order.
pub spec fn is_listing(pages: Pages, name: Text, prefix: Text, listed: [Row]) -> Bool {
  opaque
  (every row in listed {
    row_text(pages, name, row.number) == row.text
      and key_of(pages.seen(name, row.number)) == row.key
      and row.key is some(key)
      and key.starts_with(prefix)
  })
    and (every at: Address, key: Text {
      if key_of(pages.seen(name, at)) == key and key.starts_with(prefix) {
        any row in listed { row.number == at }
      }
    })
    and every late in 0..listed.size, early in 0..late {
      listed[early].key is some(first) and listed[late].key is some(second) and first < second
    }
}

pub spec fn rows_in(answer: Answer) -> [Row] {
  match answer {
    :row(row) => [row]
    :listed(listed) => listed
    else => []
  }
}

// The row that's shown under this name, unless the transaction has set its text. A row that it has
// only renamed counts under its committed key.
pub spec fn counted_read(
  pages: Pages,
  name: Text,
  only_renamed: Map<Address, RowName>,
  shown: [Row],
  named: RowName,
) -> Read? {
  row = try shown.last()
  counts = if pages.holder(row.number) != name {
    row.has_name(named)
  } else {
    only_renamed.has(row.number)
      and Row { ..row, key: key_of(pages.committed(row.number)) }.has_name(named)
  }

  if counts { return Read { number: row.number, text: row.text } }
  counted_read(pages, name, only_renamed, shown[..shown.size - 1], named)
}

pub spec fn Engine.counted_read(self, name: Text, shown: [Row], named: RowName) -> Read? {
  counted_read(@pages, name, (try @open.get(name)).only_renamed, shown, named)
}

// These are all the reasons to refuse a statement. Lack of room for a text isn't one of them.
pub spec fn Engine.accepts(self, name: Text, statement: Statement) -> Bool {
  if not @is_open(name) { return statement is :begin }
  match statement {
    :begin => false
    :insert(text, page, key) => @may_insert(name, text, page, key)
    :read(named) => @number_of(name, named) is not none
    :update(named, text) => @may_update(name, named, text)
    :rename(named, key) => @may_rename(name, named, key)
    :delete(named) => @may_change(name, named)
    :roll_back_to(savepoint) | :release(savepoint) => @savepoints(name).has(savepoint)
    :list(_) | :savepoint(_) | :commit | :roll_back => true
  }
}

pub spec fn Engine.may_insert(
  self,
  name: Text,
  text: Text,
  page: PageNumber?,
  key: RowKey?,
) -> Bool {
  (page is none or (page else 0) < @pages.all.size)
    and not (key is some(wanted) and keys.is_denied(@pages, name, wanted))
    and @is_small_enough(key, text)
}

pub spec fn Engine.may_update(self, name: Text, named: RowName, text: Text) -> Bool {
  @may_change(name, named)
    and @number_of(name, named) is some(row)
    and @is_small_enough(key_of(@pages.seen(name, row)), text)
}

pub spec fn Engine.is_small_enough(self, key: RowKey?, text: Text) -> Bool {
  (if key is some(given) { 1 + given.size } else { 0 }) + text.size <= @pages.page_size - 16
}

pub spec fn Engine.may_rename(self, name: Text, named: RowName, key: RowKey) -> Bool {
  (if named is :number(_) { @may_change(name, named) } else { @may_hold(name, named) })
    and not keys.is_denied(@pages, name, key)
    and @number_of(name, named) is some(row)
    and row_text(@pages, name, row) is some(text)
    and @is_small_enough(key, text)
    and @pages.has_room_for(name, row, 8 + 1 + key.size)
}

pub spec fn Engine.may_hold(self, name: Text, named: RowName) -> Bool {
  @number_of(name, named) is some(row)
    and (@pages.holder(row) is none or @pages.holder(row) == name)
}

pub spec fn Engine.may_change(self, name: Text, named: RowName) -> Bool {
  @may_hold(name, named) and not @has_changed_since_read(name, named)
}

pub spec fn Engine.has_changed_since_read(self, name: Text, named: RowName) -> Bool {
  @number_of(name, named) is some(row)
    and committed_text(@pages, row) is some(committed)
    and any read: Read { @relies_on(name, named, read) and read.text != committed }
}

// A rollback keeps its savepoint, and a release doesn't. Both mean the latest of that name.
pub spec fn savepoints_after(before: [Text?], statement: Statement) -> [Text?] {
  match statement {
    :begin => [none]
    :insert(_, _, _) | :read(_) | :list(_) | :update(_, _) | :rename(_, _) | :delete(_) => before
    :savepoint(savepoint) => before + [some(savepoint)]
    :roll_back_to(savepoint) =>
      before[..(before.find_last_where(each => each == savepoint) else -1) + 1]
    :release(savepoint) => before[..before.find_last_where(each => each == savepoint) else 0]
    :commit | :roll_back => []
  }
}

// Each of the transaction's marks would bring back what it would before, and a new one what it saw.
pub spec fn Engine.has_kept_marks(self, before: Engine, name: Text) -> Bool {
  every mark: Mark, at: Address {
    if mark < @savepoints(name).size {
      @pages.view(name, mark, at)
        == if mark < before.savepoints(name).size {
          before.pages.view(name, mark, at)
        } else {
          before.pages.seen(name, at)
        }
    }
  }
}

// The others have the same savepoints and reads, and hold the same slots with the same past and
// contents.
pub spec fn Engine.has_left_others_alone(self, before: Engine, name: Text) -> Bool {
  @has_left_their_slots_alone(before, name) and every other: Text {
    other == name or identical(@open.get(other), before.open.get(other))
  }
}

pub spec fn Engine.has_left_their_slots_alone(self, before: Engine, name: Text) -> Bool {
  every at: Address {
    if before.pages.holder(at) is none or before.pages.holder(at) == name {
      @pages.holder(at) is none or @pages.holder(at) == name
    } else {
      @pages.has_kept(before.pages, at)
    }
  }
}

// All that differs for the others is that their reads have followed the renames of `name`.
pub spec fn Engine.has_passed_on_renames(self, before: Engine, name: Text) -> Bool {
  every other: Text {
    other == name
      or if before.open.get(other) is some(was) {
        @open.get(other) is some(reader)
          and reader.has_only_read(was)
          and every named: RowName, read: Read {
            reader.reads.has(named, read)
              == was.reads.counts_after(before.origin_of(name, named), named, read)
          }
      } else {
        not @is_open(other)
      }
  }
}

// The row that the transaction has renamed to this key, and the name that it had at first.
pub spec fn Engine.origin_of(self, name: Text, named: RowName) -> Origin? {
  :key(key) = named else return none
  Origin { row: try @keys.find(name, key), former_name: try former_name(@renames(name), key) }
}

// A transaction that has ended holds no slot and no bytes, on any page.
pub proof fn Engine.only_the_open_hold_room(self, name: Text) {
  require not @is_open(name)
  claim every at: Address { @pages.holder(at) != name }
  claim every number: PageNumber {
    if @pages.all.get(number) is some(page) { page.reserved_for(name) == 0 }
  }
}

// A key means the row with that key that the transaction sees, wherever its text is.
pub proof fn Engine.key_names_its_row(self, name: Text, key: RowKey) {
  require are_whole(@pages) and @keys.describes(@pages)
  claim every at: Address {
    (@number_of(name, :key(key)) == at) == (key_of(@pages.seen(name, at)) == key)
  }

  claim every at: Address {
    if @number_of(name, :key(key)) == at { row_text(@pages, name, at) is not none }
  } by {
    rows.forward_has_guest(@pages, name, at)
  }
}
