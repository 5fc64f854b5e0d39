// An open transaction's savepoints, the pages that it has changed since each one, and what it has
// read.
import ./cell { Address, PageNumber, RowKey }
import ./history { Mark }
import ./reads { Reads }
import ./renames { Origin, Rename }
import ./statement { Row, RowName }

// The time from one mark to the next, with all that a rollback to its mark has to undo. The first
// span follows the start, and so has no savepoint.
data Span {
  savepoint: Text? = none,
  rename_count: Size = 0,  // How many renames came before it.
  pages: Set<PageNumber> = Set(),
  overwritten: Map<Address, RowName> = Map(),  // The entries that it removed from `only_renamed`.
}

// Renames are noted in two ways, and neither can be worked out from the other. `renames` is for the
// others' reads. It goes by key, and a rename stays in it even if the row is then updated, or
// deleted and inserted again. `only_renamed` is for the transaction's own reads. It goes by row,
// and a row leaves it once the transaction has set its text, since no read matters after that.
pub type Transaction {
  spans: List<Span>,                                // A mark is an index into this.
  pub readonly all_pages: Set<PageNumber> = Set(),  // Even those whose changes have been undone.
  pub readonly reads: Reads = Reads.new(),          // No savepoint affects these.
  // In order, without those that have been undone.
  pub readonly renames: List<Rename> = [],
  // The given name of each row that it holds by renames alone. An entry that's left by a rollback
  // means nothing, since its row is no longer held.
  pub readonly only_renamed: Map<Address, RowName> = Map(),
}
  claim @spans.size > 0
  claim every span in @spans {
    every page in span.pages { @all_pages.has(page) }
  }
  claim every span in @spans { span.rename_count <= @renames.size }
  claim every late in 0..@spans.size, early in 0..late {
    @spans[early].rename_count <= @spans[late].rename_count
  }

// The name at each mark.
pub spec fn Transaction.savepoints(self) -> [Text?] { @spans.map(span => span.savepoint) }

// How many renames it had made at each mark.
pub spec fn Transaction.rename_counts(self) -> [Size] { @spans.map(span => span.rename_count) }

// The page was changed between `mark` and the next one.
pub spec fn Transaction.has_changed(self, page: PageNumber, mark: Int) -> Bool {
  @spans.get(mark) is some(span) and span.pages.has(page)
}

pub spec fn Transaction.has_left_alone(self, page: PageNumber, early: Int, late: Int) -> Bool {
  every mark in early..late { not @has_changed(page, mark) }
}

pub spec fn Transaction.has_only_read(self, before: Transaction) -> Bool {
  identical(self, Transaction { ..before, reads: @reads })
}

pub spec fn Transaction.has_followed(
  self,
  before: Transaction,
  origins: Map<RowKey, Origin>,
) -> Bool {
  @has_only_read(before) and @reads.have_followed(before.reads, origins)
}

pub fn Transaction.new() -> Transaction {
  claim result.savepoints() == [none] and result.rename_counts() == [0]

  Transaction { spans: [Span {}] }
}

pub fn Transaction.latest_mark(self) -> Mark { @spans.size - 1 }

// If two savepoints have the same name, the later one hides the earlier.
pub fn Transaction.mark_of(self, savepoint: Text) -> Mark? {
  claim if result is some(mark) { mark <= @latest_mark() and @savepoints()[mark] == savepoint }
  claim every later in (result else -1) + 1..@savepoints().size {
    @savepoints()[later] != savepoint
  }

  @spans.find_last_where(span => span.savepoint == savepoint)
}

pub fn Transaction.savepoint_at(self, mark: Mark) -> Text? { @spans[mark].savepoint }

pub fn Transaction.add_savepoint(edit self, savepoint: Text) {
  claim @savepoints() == (old self).savepoints() + [some(savepoint)]
  claim @rename_counts() == (old self).rename_counts() + [@renames.size]
  claim every page: PageNumber, mark: Mark {
    @has_changed(page, mark) == (old self).has_changed(page, mark)
  }

  @spans.push(Span { savepoint, rename_count: @renames.size })
}

pub fn Transaction.note_change(edit self, page: PageNumber) {
  claim @savepoints() == (old self).savepoints() and @rename_counts() == (old self).rename_counts()
  claim every each: PageNumber {
    @all_pages.has(each) == ((old @all_pages).has(each) or each == page)
  }

  claim every each: PageNumber, mark: Mark {
    @has_changed(each, mark)
      == ((old self).has_changed(each, mark) or (each == page and mark == @latest_mark()))
  }

  _ = @spans[@spans.size - 1].pages.add(page)
  _ = @all_pages.add(page)
}

pub fn Transaction.note_read(edit self, row: Row) { @reads.note(row) }

pub fn Transaction.follow(edit self, origins: Map<RowKey, Origin>) {
  claim @has_followed(old self, origins)

  @reads.follow(origins)
}

// `given` is the row's given name, if this is the rename that took hold of it.
pub fn Transaction.note_rename(edit self, row: Address, given: RowName?, take rename: Rename) {
  if given is some(named) { @only_renamed[row] = named }
  @renames.push(rename)
}

// Follows an insert or an update.
pub fn Transaction.note_own_text(edit self, row: Address) {
  claim @savepoints() == (old self).savepoints() and @rename_counts() == (old self).rename_counts()
  claim every page: PageNumber, mark: Mark {
    @has_changed(page, mark) == (old self).has_changed(page, mark)
  }

  claim every each: Address {
    @only_renamed.get(each) == if each == row { none } else { (old @only_renamed).get(each) }
  }

  given = @only_renamed.swap_remove(row) else return
  @spans[@spans.size - 1].overwritten[row] = given
}

// Drops the marks after `target`, and returns the pages that have changed since it.
pub fn Transaction.roll_back(edit self, target: Mark) -> Set<PageNumber> {
  require target <= @latest_mark()
  claim every page in result { @all_pages.has(page) }
  claim @savepoints() == (old self).savepoints()[..target + 1]
  claim @rename_counts() == (old self).rename_counts()[..target + 1]
  claim @renames == (old @renames)[..(old self).rename_counts()[target]]
  claim every page: PageNumber, mark: Mark {
    if (old self).has_changed(page, mark) {
      if mark < target { @has_changed(page, mark) } else { result.has(page) }
    }
  }

  claim every row, named in old @only_renamed { @only_renamed.get(row) == named }

  changed = pages_of(@spans[target..])
  add_missing(edit @only_renamed, overwritten_in(@spans[target..]))
  @spans.truncate(target + 1)
  @renames.truncate(@spans[target].rename_count)
  @spans[target].pages = Set()
  @spans[target].overwritten = Map()
  changed
}

// Drops the savepoint `first` and the later ones, and returns the pages that have changed since it.
pub fn Transaction.release(edit self, first: Mark) -> Set<PageNumber> {
  require 0 < first <= @latest_mark()
  claim every page in result { @all_pages.has(page) }
  claim @savepoints() == (old self).savepoints()[..first]
  claim @rename_counts() == (old self).rename_counts()[..first]
  claim every page: PageNumber, mark: Mark {
    if (old self).has_changed(page, mark) {
      @has_changed(page, min(mark, first - 1)) and (mark < first or result.has(page))
    }
  }

  changed = pages_of(@spans[first..])
  overwritten = overwritten_in(@spans[first..])
  @spans.truncate(first)
  add_missing(edit @spans[first - 1].overwritten, overwritten)
  @spans[first - 1].pages.add_all(changed)
  changed
}

fn pages_of(spans: [Span]) -> Set<PageNumber> {
  claim every page in result {
    any span in spans { span.pages.has(page) }
  }

  claim every span in spans {
    every page in span.pages { result.has(page) }
  }

  var pages = Set<PageNumber>()
  for span in spans { pages.add_all(span.pages) }
  pages
}

fn overwritten_in(spans: [Span]) -> Map<Address, RowName> {
  var overwritten = Map<Address, RowName>()
  for span in spans { add_missing(edit overwritten, span.overwritten) }
  overwritten
}

fn add_missing(edit names: Map<Address, RowName>, more: Map<Address, RowName>) {
  claim every row, named in old names { names.get(row) == named }

  for row, named in more { _ = names.get_or_insert(row, named) }
}
