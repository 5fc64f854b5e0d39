// An open transaction's savepoints, the pages that it has changed since each one, and what it has
// read.
import ./cell { Address, PageNumber, RowKey }
import ./history { Mark }
import ./renames { Renames, Rename }
import ./statement { Row, RowName }

// The time from one mark to the next. The first span follows the start, and so has no savepoint.
// `overwritten` has the entries that it removed from `only_renamed`, for a rollback to put back.
data Span {
  savepoint: Text? = none,
  pages: Set<PageNumber> = Set(),
  overwritten: Map<Address, RowName> = Map(),
}

// A committed text, and the row that it was read from.
pub data Read { number: Address, text: Text }

// A read is shared, as renames can make it count under many keys.
pub type Reads = List<Frozen<Read>> where it.size > 0

// Where a committed rename's new key has come from: the row that has it, and that row's name before
// the first of the transaction's renames.
pub data Origin { row: Address, former_name: RowName }

pub type Transaction {
  spans: List<Span>,                                // A mark is an index into this.
  pub readonly all_pages: Set<PageNumber> = Set(),  // Even those whose changes have been undone.
  // What counts as read under each name. No savepoint affects it.
  pub readonly reads: Map<RowName, Reads> = Map(),
  // The name that a rename gave for a row that wasn't yet held. An insert or an update removes the
  // entry, and one that's left by a rollback means nothing, since its row is no longer held.
  pub readonly only_renamed: Map<Address, RowName> = Map(),
  pub readonly renames: Renames = Renames.new(),
}
  claim @spans.size > 0 and @renames.counts.size == @spans.size
  claim every span in @spans {
    every page in span.pages { @all_pages.has(page) }
  }

// The name at each mark.
pub spec fn Transaction.savepoints(self) -> [Text?] { @spans.map(span => span.savepoint) }

// The page was changed between `mark` and the next one.
pub spec fn Transaction.has_changed(self, page: PageNumber, mark: Int) -> Bool {
  @spans.get(mark) is some(span) and span.pages.has(page)
}

pub spec fn Transaction.has_left_alone(self, page: PageNumber, early: Int, late: Int) -> Bool {
  every mark in early..late { not @has_changed(page, mark) }
}

pub spec fn Transaction.has_only_read(self, before: Transaction) -> Bool {
  identical(self, Transaction { ..before, reads: @reads })
}

pub spec fn Transaction.has_read(self, named: RowName, read: Read) -> Bool {
  @reads.get(named) is some(reads) and is_among(read, reads)
}

spec fn is_among(read: Read, reads: [Frozen<Read>]) -> Bool {
  any each in reads { each.value == read }
}

// What counted under a row's former name counts under its new key too. If there is any, it replaces
// what was read under that key on the row's own number.
pub spec fn Transaction.counts_after(self, origin: Origin?, named: RowName, read: Read) -> Bool {
  if origin is some(from) and @reads.has(from.former_name) {
    @has_read(from.former_name, read) or (@has_read(named, read) and read.number != from.row)
  } else {
    @has_read(named, read)
  }
}

pub spec fn Transaction.has_followed(
  self,
  before: Transaction,
  origins: Map<RowKey, Origin>,
) -> Bool {
  @has_only_read(before) and every named: RowName, read: Read {
    @has_read(named, read)
      == before.counts_after(if named is :key(key) { origins.get(key) } else { none }, named, read)
  }
}

pub fn Transaction.new() -> Transaction {
  claim result.savepoints() == [none]

  Transaction { spans: [Span {}] }
}

pub fn Transaction.latest_mark(self) -> Mark { @spans.size - 1 }

// If two savepoints have the same name, the later one hides the earlier.
pub fn Transaction.mark_of(self, savepoint: Text) -> Mark? {
  claim if result is some(mark) { mark <= @latest_mark() and @savepoints()[mark] == savepoint }
  claim every later in (result else -1) + 1..@savepoints().size {
    @savepoints()[later] != savepoint
  }

  @spans.find_last_where(span => span.savepoint == savepoint)
}

pub fn Transaction.savepoint_at(self, mark: Mark) -> Text? { @spans[mark].savepoint }

pub fn Transaction.add_savepoint(edit self, savepoint: Text) {
  claim @savepoints() == (old self).savepoints() + [some(savepoint)]
  claim every page: PageNumber, mark: Mark {
    @has_changed(page, mark) == (old self).has_changed(page, mark)
  }

  @spans.push(Span { savepoint })
  @renames.add_savepoint()
}

pub fn Transaction.note_change(edit self, page: PageNumber) {
  claim @savepoints() == (old self).savepoints()
  claim every each: PageNumber {
    @all_pages.has(each) == ((old @all_pages).has(each) or each == page)
  }

  claim every each: PageNumber, mark: Mark {
    @has_changed(each, mark)
      == ((old self).has_changed(each, mark) or (each == page and mark == @latest_mark()))
  }

  _ = @spans[@spans.size - 1].pages.add(page)
  _ = @all_pages.add(page)
}

pub fn Transaction.note_read(edit self, row: Row) {
  read = Frozen.of(Read { number: row.number, text: row.text })
  if row.key is some(key) { @reads[:key(key)] = [read] }
  @reads[:number(row.number)] = [read]
}

// What will count under `key` once it's that row's, or none if nothing changes.
fn Transaction.reads_after(self, key: RowKey, origin: Origin) -> Reads? {
  claim (result is none) == not @reads.has(origin.former_name)
  claim if result is some(reads) {
    every read: Read {
      is_among(read, reads) == @counts_after(origin, :key(key), read)
    }
  }

  followed = try @reads.get(origin.former_name)
  earlier = @reads.get(:key(key)) else return followed
  followed + earlier.filter(read => read.number != origin.row and not followed.has(read))
}

// Another transaction is committing these renames. They take effect together, as keys may be
// traded.
pub fn Transaction.follow(edit self, origins: Map<RowKey, Origin>) {
  claim @has_followed(old self, origins)

  if @reads.is_empty() { return }
  var due = Map<RowKey, Reads>()
  for key, origin in origins {
    invariant every each: RowKey {
      due.has(each)
        == (origins.get(each) is some(done)
          and not _rest.has(each)
          and @reads.has(done.former_name))
    }

    invariant every each: RowKey, read: Read {
      if due.get(each) is some(reads) {
        is_among(read, reads) == @counts_after(origins.get(each), :key(each), read)
      }
    }

    if @reads_after(key, origin) is some(followed) { due[key] = followed }
  }

  for key, followed in due {
    invariant every named: RowName {
      @reads.get(named)
        == if named is :key(each) and due.has(each) and not _rest.has(each) {
          due.get(each)
        } else {
          (old @reads).get(named)
        }
    }

    @reads[:key(key)] = followed
  }
}

pub fn Transaction.note_rename(edit self, row: Address, given: RowName?, take rename: Rename) {
  if given is some(named) { @only_renamed[row] = named }
  @renames.add(rename)
}

pub fn Transaction.note_own_text(edit self, row: Address) {
  claim @savepoints() == (old self).savepoints()
  claim every page: PageNumber, mark: Mark {
    @has_changed(page, mark) == (old self).has_changed(page, mark)
  }

  claim every each: Address {
    @only_renamed.get(each) == if each == row { none } else { (old @only_renamed).get(each) }
  }

  given = @only_renamed.swap_remove(row) else return
  @spans[@spans.size - 1].overwritten[row] = given
}

// Drops the marks after `target`, and returns the pages that have changed since it.
pub fn Transaction.roll_back(edit self, target: Mark) -> Set<PageNumber> {
  require target <= @latest_mark()
  claim every page in result { @all_pages.has(page) }
  claim @savepoints() == (old self).savepoints()[..target + 1]
  claim every page: PageNumber, mark: Mark {
    if (old self).has_changed(page, mark) {
      if mark < target { @has_changed(page, mark) } else { result.has(page) }
    }
  }

  claim every row, named in old @only_renamed { @only_renamed.get(row) == named }

  changed = pages_of(@spans[target..])
  add_missing(edit @only_renamed, overwritten_in(@spans[target..]))
  @spans.truncate(target + 1)
  @renames.roll_back(target)
  @spans[target].pages = Set()
  @spans[target].overwritten = Map()
  changed
}

// Drops the savepoint `first` and the later ones, and returns the pages that have changed since it.
pub fn Transaction.release(edit self, first: Mark) -> Set<PageNumber> {
  require 0 < first <= @latest_mark()
  claim every page in result { @all_pages.has(page) }
  claim @savepoints() == (old self).savepoints()[..first]
  claim every page: PageNumber, mark: Mark {
    if (old self).has_changed(page, mark) {
      @has_changed(page, min(mark, first - 1)) and (mark < first or result.has(page))
    }
  }

  changed = pages_of(@spans[first..])
  overwritten = overwritten_in(@spans[first..])
  @spans.truncate(first)
  @renames.release(first)
  add_missing(edit @spans[first - 1].overwritten, overwritten)
  @spans[first - 1].pages.add_all(changed)
  changed
}

fn pages_of(spans: [Span]) -> Set<PageNumber> {
  claim every page in result {
    any span in spans { span.pages.has(page) }
  }

  claim every span in spans {
    every page in span.pages { result.has(page) }
  }

  var pages = Set<PageNumber>()
  for span in spans { pages.add_all(span.pages) }
  pages
}

fn overwritten_in(spans: [Span]) -> Map<Address, RowName> {
  var overwritten = Map<Address, RowName>()
  for span in spans { add_missing(edit overwritten, span.overwritten) }
  overwritten
}

fn add_missing(edit names: Map<Address, RowName>, more: Map<Address, RowName>) {
  claim every row, named in old names { names.get(row) == named }

  for row, named in more { _ = names.get_or_insert(row, named) }
}
