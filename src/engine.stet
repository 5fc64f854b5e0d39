// Runs the statements of many open transactions against shared pages, in memory.
part engine_rules, engine_lemmas

import sorted
import ./cell {
  Address, Cell, PageNumber, RowKey, key_bytes, key_of, max_row_bytes, new_forward, new_row,
  slot_bytes, target_of,
}
import ./history { Mark }
import ./keys { Keys }
import ./page { NoRoom }
import ./pages { Pages }
import ./reads { Read }
import ./renames { Origin, Rename, former_name }
import ./rows {
  View, are_whole, cell_in, committed_text, has_set_only, has_set_row, is_paired, row_text,
}
import ./slot { Slot }
import ./statement {
  Answer, PageAccount, PageRefusal, Placement, Refusal, Reserve, Row, RowName, Shortage, Statement,
}
import ./transaction { Transaction }

pub type Engine {
  pub readonly pages: Pages,
  pub readonly keys: Keys,
  open: Map<Text, Transaction> = Map(),
}
  // Each transaction's notes lead to every page that its commit or any of its rollbacks must reach.
  claim has_every_account(@pages, @open)
  claim every _, transaction in @open {
    every number in transaction.all_pages { number < @pages.all.size }
  }
  claim every at: Address { is_noted(@pages, @open, at) }

  // The next save will have every page that has changed.
  claim every method except [take_changed_pages] { @pages.has_noted_changes_since(old @pages) }

pub fn Engine.new(take pages: Pages, take keys: Keys = Keys.new()) -> Engine {
  proved require pages.is_settled()
  claim identical(result.pages, old pages) and identical(result.keys, old keys)

  Engine { pages, keys }
}

pub fn Engine.run(edit self, name: Text, statement: Statement) -> Answer {
  // A moved row and its forward stay together.
  proved require are_whole(@pages)
  claim are_whole(@pages)

  // The index stays true, and so no two rows share a key (`Keys.are_unique`).
  proved require @keys.describes(@pages)
  claim @keys.describes(@pages)

  // A statement is refused only for a reason in `accepts`, and then it changes nothing.
  claim succeeds == (old self).accepts(name, statement)
  claim if fails { identical(self, old self) }

  claim if succeeds {
    @savepoints(name) == savepoints_after((old self).savepoints(name), statement)
  }

  // Only a commit changes what's committed, and it commits all that its transaction saw.
  claim every at: Address {
    @pages.committed(at)
      == if succeeds and statement is :commit {
        (old @pages).seen(name, at)
      } else {
        (old @pages).committed(at)
      }
  }

  // A new savepoint remembers what its transaction sees, and nothing changes that afterward.
  claim @has_kept_marks(old self, name)

  // A rollback to a savepoint brings all of that back, on every page.
  claim if succeeds and statement is :roll_back_to(_) {
    every at: Address {
      @pages.seen(name, at) == (old @pages).view(name, @savepoints(name).size - 1, at)
    }
  }

  // These statements change nothing that their transaction sees.
  claim if statement is :begin | :read(_) | :list(_) | :savepoint(_) | :release(_) {
    every at: Address { @pages.seen(name, at) == (old @pages).seen(name, at) }
  }

  // A statement sets the row that it's about, and no other. A new row's number wasn't in use.
  // A row keeps its key until it's renamed or deleted.
  claim if statement is :insert(text, _, key) and succeeds {
    result is :placed(placement)
      and placement.key == key
      and row_text(old @pages, name, placement.row) is none
      and has_set_only(old @pages, @pages, name, placement.row, key, text)
  }

  claim if statement is :update(named, text) and succeeds {
    result is :placed(placement)
      and (old self).number_of(name, named) == placement.row
      and placement.key == key_of((old @pages).seen(name, placement.row))
      and has_set_only(old @pages, @pages, name, placement.row, placement.key, text)
  }

  claim if statement is :rename(named, key) and succeeds {
    result is :placed(placement)
      and (old self).number_of(name, named) == placement.row
      and placement.key == key
      and row_text(old @pages, name, placement.row) is some(text)
      and has_set_only(old @pages, @pages, name, placement.row, key, text)
  }

  claim if statement is :delete(named) and succeeds {
    result is :deleted(row, key)
      and (old self).number_of(name, named) == row
      and key == key_of((old @pages).seen(name, row))
      and has_set_only(old @pages, @pages, name, row, none, none)
  }

  claim if statement is :read(named) and succeeds {
    result is :row(row) and @number_of(name, named) == row.number and @sees(name, row)
  }

  claim if statement is :list(prefix) and succeeds {
    result is :listed(listed) and is_listing(@pages, name, prefix, listed)
  }

  // A read is remembered unless it's of the reader's own text, and until its transaction ends.
  // It replaces all that counted under the row's number and under its key, whichever was given.
  claim every named: RowName, read: Read {
    @has_read(name, named, read)
      == if succeeds and statement is :begin | :commit | :roll_back {
        false
      } else if succeeds and @counted_read(name, rows_in(result), named) is some(latest) {
        read == latest
      } else {
        (old self).has_read(name, named, read)
      }
  }

  // Nobody overwrites a committed text that differs from any of their reads that count.
  // Renaming it first makes no difference. Only a text that they have set themselves is exempt.
  claim if succeeds and statement is :update(named, _) | :delete(named) {
    (old self).number_of(name, named) is some(row) and every read: Read {
      if (old self).relies_on(name, named, read) { committed_text(old @pages, row) == read.text }
    }
  }

  // Nor does anyone change a row by its number, in any way, unless it has the text that they last
  // read there, or one that they have set.
  claim if succeeds
      and statement is :update(named, _) | :rename(named, _) | :delete(named)
      and named is :number(row)
      and ((old @pages).holder(row) != name or (old self).given_name(name, row) is not none) {
    every read: Read {
      if (old self).has_read(name, named, read) { committed_text(old @pages, row) == read.text }
    }
  }

  // A row counts as only renamed from the rename that takes hold of it until its text is set. A
  // rollback to a savepoint may make it count again.
  claim every at: Address {
    (statement is :roll_back_to(_) and (old self).given_name(name, at) is none)
      or @given_name(name, at)
        == if succeeds and statement is :begin | :commit | :roll_back {
          none
        } else if not (succeeds and result is :placed(placement) and placement.row == at) {
          (old self).given_name(name, at)
        } else if statement is :rename(named, _) {
          if (old @pages).holder(at) == name { (old self).given_name(name, at) } else { named }
        } else {
          none
        }
  }

  // Nobody is told that a row has changed unless they read it, it has, and they haven't set it.
  claim if fails Refusal.changed_since_read(named) { @has_changed_since_read(name, named) }

  // A read holds nothing, and changes nothing about what anyone else may do.
  claim if statement is :read(_) | :list(_) {
    identical(@pages, old @pages) and every other: Text, next: Statement {
      other == name or @accepts(other, next) == (old self).accepts(other, next)
    }
  }

  // The other transactions' changes, savepoints and reads are left alone, except that a commit
  // makes what they read of a renamed row count under its new key too.
  claim if succeeds and statement is :commit {
    @has_left_their_slots_alone(old self, name) and @has_passed_on_renames(old self, name)
  } else {
    @has_left_others_alone(old self, name)
  }

  // Each rename is remembered, with the name that it took away, until a rollback undoes it.
  claim @renames(name)
    == if succeeds and statement is :begin | :commit | :roll_back {
      []
    } else if succeeds and statement is :rename(_, key) and result is :placed(placement) {
      (old self).renames(name)
        + [Rename { old_name: (old self).name_of(name, placement.row), new_key: key }]
    } else if succeeds and statement is :roll_back_to(_) {
      (old self).renames(name)[..(old self).rename_counts(name)[@savepoints(name).size - 1]]
    } else {
      (old self).renames(name)
    }

  claim every mark, count in @rename_counts(name) {
    count == ((old self).rename_counts(name).get(mark) else @renames(name).size)
  }

  if statement is not :begin and not @open.has(name) { fail Refusal.not_open }

  match statement {
    :begin => @begin(name)
    :insert(text, first_choice, key) => {
      placement = @insert(name, text, first_choice, key)
      proof row_was_set(old self, self, name, placement.row, text)
      @give_key(name, key, placement.row)
      proof key_was_set(old self, self, name, placement.row, key)
      @note_own_text(name, placement.row)
      return :placed(placement)
    }
    :read(named) => {
      row = @find(name, named)
      @note_reads(name, [row])
      return :row(row)
    }
    :list(prefix) => {
      listed = @list(name, prefix)
      @note_reads(name, listed)
      return :listed(listed)
    }
    :update(named, text) => {
      row = @find_writable(name, named).number
      placement = @update(name, row, text)
      proof row_was_set(old self, self, name, row, text)
      proof key_was_set(old self, self, name, row, placement.key)
      @note_own_text(name, row)
      return :placed(placement)
    }
    :rename(named, key) => return :placed(@rename(name, named, key))
    :delete(named) => {
      Row { number: row, key, .. } = @find_writable(name, named)
      @delete(name, row)
      proof row_was_set(old self, self, name, row, none)
      @give_key(name, key, none)
      proof key_was_set(old self, self, name, row, none)
      return :deleted(row, key)
    }
    :savepoint(savepoint) => @add_savepoint(name, savepoint)
    :roll_back_to(savepoint) => @roll_back_to(name, @mark_of(name, savepoint))
    :release(savepoint) => @release(name, @mark_of(name, savepoint))
    :commit => {
      @pass_on_renames(name)
      @finish(name)
    }
    :roll_back => @roll_back(name)
  }

  :done
}

pub fn Engine.open_transactions(self) -> List<Text> { @open.keys().sorted() }

pub fn Engine.take_changed_pages(edit self) -> List<PageNumber> {
  claim every number: PageNumber { result.has(number) == (old @pages).is_changed(number) }
  claim identical(@pages.all, old @pages.all)
  claim if are_whole(old @pages) { are_whole(@pages) } by {
    prove every view: View { is_paired(@pages, view) }
  }

  claim if (old @keys).describes(old @pages) { @keys.describes(@pages) }

  @pages.take_changed()
}

// The row as the transaction `name` sees it.
pub fn Engine.seen_row(self, name: Text, number: Address) -> Row? {
  claim result?.text == row_text(@pages, name, number)
  claim if result is some(row) { row.number == number and @sees(name, row) }

  @row_at(number, slot => slot.seen_by(name))
}

pub fn Engine.committed_row(self, number: Address) -> Row? {
  claim result?.text == committed_text(@pages, number)
  claim if result is some(row) {
    row.number == number and row.key == key_of(@pages.committed(number))
  }

  @row_at(number, slot => slot.committed())
}

fn Engine.row_at(self, number: Address, contents: fn(Slot<Cell>) -> Cell?) -> Row? {
  (key, target): (RowKey?, Address) = match try contents(try @pages.slot(number)) {
    :row(text) => return Row { number, text }
    :keyed_row((key, text)) => return Row { number, key, text }
    :guest(_) => return none
    :forward(target) => (none, target)
    :keyed_forward((key, target)) => (key, target)
  }

  guest = @pages.slot(target) else panic("a forward leads to a slot")
  some(:guest(text)) = contents(guest) else panic("a forward has a guest")
  Row { number, key, text }
}

// The row that the transaction sees under this name.
fn Engine.find(self, name: Text, named: RowName) -> Row {
  proved require are_whole(@pages) and @keys.describes(@pages)
  claim succeeds == (@number_of(name, named) is not none)
  claim if succeeds {
    @number_of(name, named) == result.number and @sees(name, result)
  }

  proof if named is :key(key) { @key_names_its_row(name, key) }
  number = match named {
    :number(given) => given
    :key(key) => @keys.find(name, key) else fail Refusal.no_row(named)
  }

  @seen_row(name, number) else fail Refusal.no_row(named)
}

fn Engine.list(self, name: Text, prefix: Text) -> List<Row> {
  proved require @keys.describes(@pages)
  claim is_listing(@pages, name, prefix, result)

  prove every key: Text, at: Address {
    (@keys.find(name, key) == at) == (key_of(@pages.seen(name, at)) == key)
  } by {
    prove @keys.agrees_with(@pages, View { transaction: name, mark: none })
  }

  found = @keys.list(name, prefix)
  listed = found.map(each => @seen_row(name, each.row) else panic("a key has a row"))
  prove every index, each in found {
    listed[index].number == each.row and listed[index].key == each.key
  }

  prove every at: Address, key: Text {
    if key_of(@pages.seen(name, at)) == key and key.starts_with(prefix) {
      any row in listed { row.number == at }
    }
  }

  listed
}

// A read of a text that the transaction has set doesn't count.
fn Engine.note_reads(edit self, name: Text, given: [Row]) {
  proved require @is_open(name)
  claim @has_left_others_alone(old self, name) and @savepoints(name) == (old self).savepoints(name)
  claim every named: RowName, read: Read {
    @has_read(name, named, read)
      == if @counted_read(name, given, named) is some(latest) {
        read == latest
      } else {
        (old self).has_read(name, named, read)
      }
  }

  note_each(edit @open[name], @pages, name, given)
}

fn note_each(edit reader: Transaction, pages: Pages, name: Text, given: [Row]) {
  claim reader.has_only_read(old reader)
  claim every named: RowName {
    if counted_read(pages, name, reader.only_renamed, given, named) is some(latest) {
      reader.reads.by_name.get(named) is some([only]) and only.value == latest
    } else {
      identical(reader.reads.by_name.get(named), (old reader).reads.by_name.get(named))
    }
  }

  for done, row in given {
    invariant every named: RowName {
      if counted_read(pages, name, reader.only_renamed, given[..done], named) is some(latest) {
        reader.reads.by_name.get(named) is some([only]) and only.value == latest
      } else {
        identical(reader.reads.by_name.get(named), (old reader).reads.by_name.get(named))
      }
    }

    if pages.slot(row.number)?.holder != name {
      reader.note_read(row)
    } else if reader.only_renamed.has(row.number) {
      reader.note_read(Row { ..row, key: key_of(pages.slot(row.number)?.committed()) })
    }
  }
}

pub fn Engine.account(self, number: PageNumber) -> PageAccount {
  claim result.page == number

  page = @pages.all[number]
  var reserves = List<Reserve>()
  for name, account in page.accounts {
    if account.reserved() == 0 { continue }
    savepoint = @open[name].savepoint_at(account.neediest_mark())
    reserves.push(Reserve { transaction: name, bytes: account.reserved(), savepoint })
  }

  reserves.sort_by(reserve => reserve.transaction[..])
  PageAccount {
    page: number,
    used: page.used,
    reserved: page.reserved,
    free: page.free(),
    reserves,
  }
}

fn Engine.begin(edit self, name: Text) {
  claim @has_kept_marks(old self, name) and @has_left_others_alone(old self, name)

  if @open.has(name) { fail Refusal.already_open }
  @open[name] = Transaction.new()
}

// With no first choice, it reuses room that the transaction has freed, or else asks the last page.
fn Engine.insert(
  edit self,
  name: Text,
  text: Text,
  first_choice: PageNumber?,
  key: RowKey? = none,
) -> Placement {
  spec bytes = slot_bytes + key_bytes(key) + text.size
  proved require @keys.describes(@pages)
  claim succeeds == (old self).may_insert(name, text, first_choice, key)

  // A page is only passed over, or added, for want of bytes or a slot that `name` may use.
  claim if succeeds
      and first_choice is some(page)
      and (old @pages).all[page].offers(name, bytes) is some(slot) {
    result.row == Address { page, slot }
  }

  claim if succeeds {
    every refusal in result.passed_over {
      (old @pages).all.get(refusal.account.page) is some(page) and page.offers(name, bytes) is none
    }
  }

  claim if @pages.all.size > old @pages.all.size {
    every page in old @pages.all { page.offers(name, bytes) is none }
  }

  // Whichever page takes the row, it gets the lowest slot there that's open to it.
  claim if succeeds {
    if (old @pages).all.get(result.row.page) is some(page) {
      page.offers(name, bytes) == result.row.slot
    } else {
      result.row.slot == 0
    }
  }

  claim if succeeds {
    (old @pages).seen(name, result.row) is none
      and has_set_row(old @pages, @pages, name, result.row, text)
  }

  claim if succeeds {
    result.key == key and key_of(@pages.seen(name, result.row)) == key
  }

  claim if succeeds and key is some(given) { @keys.find(name, given) is none }

  claim if fails { identical(self, old self) }
  claim @has_only_written(old self, name)

  if first_choice is some(page) and page >= @pages.all.size { fail Refusal.no_page(page) }
  if key is some(wanted) { @check_key(name, wanted) }
  @check_size(key, text)

  var passed_over = List<PageRefusal>()
  needed = slot_bytes + key_bytes(key) + text.size
  own_page = @pages.find_own_room(name, needed)?.page
  if (first_choice else own_page else PageNumber.of(@pages.all.size - 1)) is some(page) {
    if @pages.all[page].vacant_slot(name) is some(slot) {
      row = Address { page, slot }
      passed_over.push(@offer(name, row, new_row(key, text))
        else return Placement { row, key, page, passed_over })
    } else {
      passed_over.push(PageRefusal {
        shortage: @slot_shortage(name, page, needed),
        account: @account(page),
      })
    }
  }

  prove every refusal in passed_over {
    (old @pages).all.get(refusal.account.page) is some(page) and page.offers(name, needed) is none
  }

  row = @pages.find_room(name, needed)
  @put(name, row, new_row(key, text))
  Placement { row, key, page: row.page, passed_over }
}

// The row's own page is asked first, and then the page where it's a guest, if it is one.
fn Engine.update(
  edit self,
  name: Text,
  row: Address,
  text: Text,
  new_key: RowKey? = none,
) -> Placement {
  proved require are_whole(@pages)
  proved require row_text(@pages, name, row) is not none
  proved require if new_key is not none { row_text(@pages, name, row) == text }
  spec key_after = new_key else key_of((old @pages).seen(name, row))
  claim succeeds
    == (@is_small_enough(key_after, text)
      and (new_key is none
        or (old @pages).has_room_for(name, row, slot_bytes + key_bytes(new_key))))

  claim never fails Refusal.changed_since_read(_)

  // The row stays on its own page just when it fits. A page is added only if none has room.
  claim if succeeds {
    (@pages.seen(name, row) is some(:row(_) | :keyed_row(_)))
      == (old @pages).has_room_for(name, row, slot_bytes + key_bytes(key_after) + text.size)
  }

  // A row that can't come home isn't moved again while it fits where it's a guest.
  claim if succeeds
      and target_of((old @pages).seen(name, row)) is some(stay)
      and (old @pages).has_room_for(name, stay, slot_bytes + text.size) {
    @pages.seen(name, row) is some(:row(_) | :keyed_row(_))
      or @pages.seen(name, row) == new_forward(key_after, stay)
  }

  // The row's own page may have room for the text alone, when that's needed for a new key.
  claim if @pages.all.size > old @pages.all.size {
    every number, page in old @pages.all {
      page.offers(name, slot_bytes + text.size) is none
        or (new_key is not none and number == row.page)
    }
  }

  claim if succeeds {
    has_set_row(old @pages, @pages, name, row, text) and result.row == row
  }

  claim if succeeds {
    result.key == key_after and key_of(@pages.seen(name, row)) == key_after
  }

  claim if fails { identical(self, old self) }
  claim @has_only_written(old self, name)

  proof rows.forward_has_guest(@pages, name, row)
  home = @seen_cell(name, row)
  guest = target_of(home)
  key = new_key else key_of(home)
  @check_size(key, text)
  if new_key is some(given) { @check_room_for_key(name, row, given) }

  refusal = @offer(name, row, new_row(key, text)) else {
    if guest is some(left) { @put(name, left, none) }
    return Placement { row, key, page: row.page, passed_over: [] }
  }

  // A forward that outgrows the slot takes its room first, or else the text could be given that.
  if slot_bytes + key_bytes(key) > cell.cost(home) {
    @put(name, row, new_forward(key, guest else row))
  }

  prove @has_only_written(old self, name) and @pages.has_noted_changes_since(old @pages)
  prove cell.cost(@pages.seen(name, row)) >= slot_bytes + key_bytes(key)
  prove every at: Address {
    at == row or @pages.seen(name, at) == (old @pages).seen(name, at)
  }

  var passed_over: List<PageRefusal> = [refusal]
  if guest is some(stay) {
    passed_over.push(@offer(name, stay, :guest(text)) else {
      @put(name, row, new_forward(key, stay))  // Even if it's unchanged, this holds the row.
      return Placement { row, key, page: stay.page, passed_over }
    })
  }

  target = @pages.find_room(name, slot_bytes + text.size)
  prove @has_only_written(old self, name) and @pages.has_noted_changes_since(old @pages)
  prove target != row and (old @pages).seen(name, target) is none
  @put(name, target, :guest(text))
  @put(name, row, new_forward(key, target))
  if guest is some(left) { @put(name, left, none) }
  Placement { row, key, page: target.page, passed_over }
}

fn Engine.rename(edit self, name: Text, named: RowName, key: RowKey) -> Placement {
  proved require are_whole(@pages) and @keys.describes(@pages) and @is_open(name)
  claim are_whole(@pages) and @keys.describes(@pages)
  claim succeeds == (old self).may_rename(name, named, key)
  claim if fails { identical(self, old self) }
  claim if fails Refusal.changed_since_read(reported) {
    reported is :number(_) and @has_changed_since_read(name, reported)
  }

  claim if succeeds {
    (old self).number_of(name, named) == result.row
      and result.key == key
      and row_text(old @pages, name, result.row) is some(text)
      and has_set_only(old @pages, @pages, name, result.row, key, text)
  }

  claim @has_kept_marks(old self, name) and @has_left_others_alone(old self, name)
  claim @savepoints(name) == (old self).savepoints(name)
  claim every at: Address { @pages.committed(at) == (old @pages).committed(at) }
  claim identical(@open.get(name)?.reads, old @open.get(name)?.reads)
  claim every at: Address {
    @given_name(name, at)
      == if succeeds and result.row == at and (old @pages).holder(at) != name {
        named
      } else {
        (old self).given_name(name, at)
      }
  }

  claim @rename_counts(name) == (old self).rename_counts(name)
  claim if succeeds {
    @renames(name)
      == (old self).renames(name)
        + [Rename { old_name: (old self).name_of(name, result.row), new_key: key }]
  }

  // A number may have passed to another cart since it was read, while a key says which is meant.
  row = if named is :number(_) { @find_writable(name, named) } else { @find_unheld(name, named) }
  @check_key(name, key)
  proof @key_names_its_row(name, key)
  prove row.key != key
  was_held = @pages.slot(row.number)?.holder == name
  placement = @update(name, row.number, row.text, key)
  proof row_was_set(old self, self, name, row.number, row.text)
  @give_key(name, row.key, none)
  @give_key(name, key, row.number)
  proof key_was_set(old self, self, name, row.number, key)
  old_name: RowName = if row.key is some(had) { :key(had) } else { :number(row.number) }
  @note_rename(name, row.number, if was_held { none } else { named }, Rename {
    old_name,
    new_key: key,
  })

  placement
}

// `given` is the name that the rename gave, if it took hold of the row.
fn Engine.note_rename(edit self, name: Text, row: Address, given: RowName?, rename: Rename) {
  claim @has_only_noted(old self, name)
  claim every at: Address {
    @given_name(name, at)
      == if at == row and given is not none { given } else { (old self).given_name(name, at) }
  }

  claim @renames(name) == (old self).renames(name) + [rename]
  claim @rename_counts(name) == (old self).rename_counts(name)

  @open[name].note_rename(row, given, rename)
}

fn Engine.delete(edit self, name: Text, row: Address) {
  proved require are_whole(@pages)
  proved require row_text(@pages, name, row) is not none
  claim has_set_row(old @pages, @pages, name, row, none)
  claim @has_only_written(old self, name)

  proof rows.forward_has_guest(@pages, name, row)
  if target_of(@seen_cell(name, row)) is some(guest) { @put(name, guest, none) }
  @put(name, row, none)
}

// Follows the insert, the rename or the delete of a row, which may have a key.
fn Engine.give_key(edit self, name: Text, key: RowKey?, row: Address?) {
  if key is some(given) { @keys.write(name, @open[name].latest_mark(), given, row) }
}

fn Engine.note_own_text(edit self, name: Text, row: Address) {
  claim @has_only_noted(old self, name)
  claim identical(@open.get(name)?.renames, old @open.get(name)?.renames)
  claim @rename_counts(name) == (old self).rename_counts(name)
  claim every at: Address {
    @given_name(name, at) == if at == row { none } else { (old self).given_name(name, at) }
  }

  @open[name].note_own_text(row)
}

fn Engine.add_savepoint(edit self, name: Text, savepoint: Text) {
  claim @savepoints(name) == (old self).savepoints(name) + [some(savepoint)]
  claim @has_kept_marks(old self, name) and @has_left_others_alone(old self, name)

  @open[name].add_savepoint(savepoint)
}

fn Engine.mark_of(self, name: Text, savepoint: Text) -> Mark {
  @open[name].mark_of(savepoint) else fail Refusal.no_savepoint(savepoint)
}

// The panic that this and the functions below allow for is a SortedMap's, at 2^48 entries.
fn Engine.roll_back_to(edit self, name: Text, target: Mark) {
  proved require target < @savepoints(name).size
  claim never panics except [sorted.SortedMap.count_one_more]
  claim if are_whole(old @pages) { are_whole(@pages) } by {
    rollback_keeps_rows_whole(old @pages, @pages, name, target)
  }

  claim if (old @keys).describes(old @pages) { @keys.describes(@pages) } by {
    rollback_keeps_keys(old @keys, old @pages, @keys, @pages, name, target)
  }

  claim @savepoints(name) == (old self).savepoints(name)[..target + 1]
  claim @has_kept_marks(old self, name) and @has_left_others_alone(old self, name)
  claim every at: Address { @pages.seen(name, at) == (old @pages).view(name, target, at) }
  claim every at: Address { @pages.committed(at) == (old @pages).committed(at) }

  changed = @open[name].roll_back(target)
  @pages.roll_back(name, changed, target)
  @keys.roll_back(name, target)
  prove every at: Address { is_rolled_back(old @pages, @pages, name, target, at) } by {
    untouched_since(old @pages, old @open, name, changed, target, at)
  }
}

fn Engine.release(edit self, name: Text, first: Mark) {
  claim if are_whole(old @pages) { are_whole(@pages) } by {
    release_keeps_rows_whole(old @pages, @pages, name, first)
  }

  claim if (old @keys).describes(old @pages) { @keys.describes(@pages) } by {
    release_keeps_keys(old @keys, old @pages, @keys, @pages, name, first)
  }

  claim 0 < first < (old self).savepoints(name).size
  claim @savepoints(name) == (old self).savepoints(name)[..first]
  claim @has_kept_marks(old self, name) and @has_left_others_alone(old self, name)
  claim every at: Address { @pages.seen(name, at) == (old @pages).seen(name, at) }
  claim every at: Address { @pages.committed(at) == (old @pages).committed(at) }

  changed = @open[name].release(first)
  @pages.release(name, changed, first)
  @keys.release(name, first)
  prove every at: Address { is_released(old @pages, @pages, name, first, at) } by {
    untouched_since(old @pages, old @open, name, changed, first, at)
  }
}

fn Engine.roll_back(edit self, name: Text) {
  proved require @is_open(name)
  claim never panics except [sorted.SortedMap.count_one_more]
  claim if are_whole(old @pages) { are_whole(@pages) }
  claim if (old @keys).describes(old @pages) { @keys.describes(@pages) }
  claim not @is_open(name) and @has_left_others_alone(old self, name)
  claim every at: Address { @pages.committed(at) == (old @pages).committed(at) }

  @roll_back_to(name, 0)
  @finish(name)
}

// Before a commit, makes what the others have read of the renamed rows count under the new keys.
fn Engine.pass_on_renames(edit self, name: Text) {
  proved require @is_open(name)
  claim identical(@open.get(name), old @open.get(name)) and @has_passed_on_renames(old self, name)

  if @open.size == 1 or @open[name].renames.is_empty() { return }
  origins = @origins(name)
  follow_each(edit @open, name, origins)
}

fn follow_each(edit open: Map<Text, Transaction>, name: Text, origins: Map<RowKey, Origin>) {
  claim identical(open.get(name), (old open).get(name))
  claim every other: Text { open.has(other) == (old open).has(other) }
  claim every other, reader in open {
    other == name or reader.has_followed((old open)[other], origins)
  }

  others = open.keys()
  for done, other in others {
    invariant every each: Text { open.has(each) == (old open).has(each) }
    invariant every each, reader in open {
      if each != name and others[..done].has(each) {
        reader.has_followed((old open)[each], origins)
      } else {
        identical(reader, (old open)[each])
      }
    }

    if other != name { open[other].follow(origins) }
  }
}

// The rows that the transaction has renamed, by their new keys.
fn Engine.origins(self, name: Text) -> Map<RowKey, Origin> {
  claim every key: RowKey { result.get(key) == @origin_of(name, :key(key)) }

  former_names = renames.former_names(@open[name].renames)
  var origins = Map<RowKey, Origin>()
  for key, former in former_names {
    invariant every each: RowKey {
      origins.get(each) == if _rest.has(each) { none } else { @origin_of(name, :key(each)) }
    }

    if @keys.find(name, key) is some(row) { origins[key] = Origin { row, former_name: former } }
  }

  origins
}

// Ends the transaction, and keeps what it has left on the pages.
fn Engine.finish(edit self, name: Text) {
  proved require @is_open(name)
  claim never panics except [sorted.SortedMap.count_one_more]
  claim if are_whole(old @pages) { are_whole(@pages) } by {
    commit_keeps_rows_whole(old @pages, @pages, name)
  }

  claim if (old @keys).describes(old @pages) { @keys.describes(@pages) } by {
    release_keeps_keys(old @keys, old @pages, @keys, @pages, name, 0)
  }

  claim not @is_open(name) and @has_left_others_alone(old self, name)
  claim every at: Address { @pages.committed(at) == (old @pages).seen(name, at) }

  proof { @pages.holders_have_accounts() }
  transaction = @open.swap_remove(name) else panic("the transaction is open")
  @pages.release(name, transaction.all_pages, 0)
  @keys.release(name, 0)
}

fn Engine.check_key(self, name: Text, key: RowKey) {
  proved require @keys.describes(@pages)
  claim fails == keys.is_denied(@pages, name, key)
  claim if succeeds { @keys.find(name, key) is none }

  proof keys.holder_could_need(@keys, @pages, name, key)
  if @keys.find(name, key) is not none { fail Refusal.key_exists(key) }
  if @keys.holder(key) is some(holder) and holder != name { fail Refusal.key_held(key, holder) }
}

fn Engine.check_size(self, key: RowKey?, text: Text) {
  bytes = key_bytes(key) + text.size
  limit = max_row_bytes(@pages.page_size)
  if bytes > limit { fail Refusal.too_large(bytes, limit) }
}

// A key stays on its row's own page, so that needs room for a forward with it at the least.
fn Engine.check_room_for_key(self, name: Text, row: Address, key: RowKey) {
  claim succeeds == @pages.has_room_for(name, row, slot_bytes + key_bytes(key))

  page = @pages.all[row.page]
  needed = slot_bytes + key_bytes(key) - cell.cost(page.contents(row.slot))
  if needed <= page.room_for(name) { return }
  shortage: Shortage = :bytes(needed, page.room_for(name))
  fail Refusal.no_room_for_key(key, PageRefusal { shortage, account: @account(row.page) })
}

// Like `find`, but fails if another transaction holds the row.
fn Engine.find_unheld(self, name: Text, named: RowName) -> Row {
  proved require are_whole(@pages) and @keys.describes(@pages)
  claim succeeds == @may_hold(name, named)
  claim if succeeds {
    @number_of(name, named) == result.number and @sees(name, result)
  }

  row = @find(name, named)
  if @pages.slot(row.number)?.holder is some(holder) and holder != name {
    fail Refusal.held(named, holder)
  }

  row
}

// Like `find`, but fails unless the transaction may overwrite the row's text.
fn Engine.find_writable(self, name: Text, named: RowName) -> Row {
  proved require are_whole(@pages) and @keys.describes(@pages)
  claim succeeds == @may_change(name, named)
  claim if succeeds {
    @number_of(name, named) == result.number and @sees(name, result)
  }

  claim if succeeds {
    every read: Read {
      if @relies_on(name, named, read) { committed_text(@pages, result.number) == read.text }
    }
  }

  claim if fails Refusal.changed_since_read(reported) { @has_changed_since_read(name, reported) }

  row = @find_unheld(name, named)
  writer = @open[name]
  read_as = if @pages.slot(row.number)?.holder != name {
    named
  } else {
    // Unless it has only been renamed, it passed at its first update, or else it's new.
    given = writer.only_renamed.get(row.number) else return row
    if named is :key(_) { given } else { named }
  }

  counted = writer.reads.by_name.get(read_as) else return row
  committed = @committed_row(row.number) else panic("a row that isn't new is committed")
  if counted.any(read => read.text != committed.text) { fail Refusal.changed_since_read(named) }
  row
}

fn Engine.seen_cell(self, name: Text, at: Address) -> Cell? { (try @pages.slot(at)).seen_by(name) }

// Writes to a slot if its page has room, and otherwise returns the page's reason.
fn Engine.offer(edit self, name: Text, address: Address, take contents: Cell?) -> PageRefusal? {
  claim (result is none) == (old @pages).has_room_for(name, address, cell.cost(old contents))
  claim if cell.cost(old contents) <= cell.cost((old @pages).seen(name, address)) { result is none }
  claim if result is some(refusal) {
    refusal.account.page == address.page and identical(@pages.all, old @pages.all)
  }

  claim @pages.has_kept_other_pages(old @pages, address.page)
  claim @has_only_written(old self, name)
  claim every at: Address {
    @pages.seen(name, at)
      == if result is none and at == address { old contents } else { (old @pages).seen(name, at) }
  }

  @pages.write(name, @open[name].latest_mark(), address, contents) catch NoRoom { needed } {
    available = @pages.all[address.page].room_for(name)
    return PageRefusal { shortage: :bytes(needed, available), account: @account(address.page) }
  }

  @open[name].note_change(address.page)

  // Only the slot that was written needs the new note.
  prove is_noted(@pages, @open, address)
  prove every at: Address {
    if at != address { is_noted(@pages, @open, at) }
  }

  none
}

// Makes a change that frees bytes, or for which room was just found.
fn Engine.put(edit self, name: Text, address: Address, take contents: Cell?) {
  proved require cell.cost(contents) <= cell.cost(@pages.seen(name, address))
    or @pages.has_room_for(name, address, cell.cost(contents))
  claim @pages.has_kept_other_pages(old @pages, address.page)
  claim @has_only_written(old self, name)
  claim every at: Address {
    @pages.seen(name, at) == if at == address { old contents } else { (old @pages).seen(name, at) }
  }

  refusal = @offer(name, address, contents)
  prove refusal is none  // So no call reaches the panic.
  if refusal is not none { panic("the page has room for this change") }
}

// Why a page that has no vacant slot can't take a row. If it lacks the bytes too, that's the
// reason.
fn Engine.slot_shortage(self, name: Text, number: PageNumber, needed: Int) -> Shortage {
  page = @pages.all[number]
  if needed > page.room_for(name) { return :bytes(needed, page.room_for(name)) }

  holders =
    page.slots.filter_map(slot => if slot.contents.now is none { slot.holder } else { none })
  :slots(Set.of(holders).keys().sorted())
}
