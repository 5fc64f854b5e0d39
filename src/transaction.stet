// An open transaction's savepoints, and the pages that it has changed since each one.
import ./cell { PageNumber }
import ./history { Mark }

// The time from one mark to the next. The first span follows the start, and so has no savepoint.
data Span { savepoint: Text? = none, pages: Set<PageNumber> = Set() }

pub type Transaction {
  spans: List<Span>,                                // A mark is an index into this.
  pub readonly all_pages: Set<PageNumber> = Set(),  // Even those whose changes have been undone.
}
  claim @spans.size > 0

pub fn Transaction.new() -> Transaction { Transaction { spans: [Span {}] } }

pub fn Transaction.latest_mark(self) -> Mark { @spans.size - 1 }

// If two savepoints have the same name, the later one hides the earlier.
pub fn Transaction.mark_of(self, savepoint: Text) -> Mark? {
  @spans.find_last_where(span => span.savepoint == savepoint)
}

pub fn Transaction.savepoint_at(self, mark: Mark) -> Text? { @spans[mark].savepoint }

pub fn Transaction.add_savepoint(edit self, savepoint: Text) { @spans.push(Span { savepoint }) }

pub fn Transaction.note_change(edit self, page: PageNumber) {
  _ = @spans[@spans.size - 1].pages.add(page)
  _ = @all_pages.add(page)
}

// Drops the marks after `target`, and returns the pages that have changed since it.
pub fn Transaction.roll_back(edit self, target: Mark) -> Set<PageNumber> {
  changed = pages_of(@spans[target..])
  @spans.truncate(target + 1)
  @spans[target].pages = Set()
  changed
}

// Drops the savepoint `first` and the later ones, and returns the pages that have changed since it.
pub fn Transaction.release(edit self, first: Mark) -> Set<PageNumber> {
  require first > 0

  changed = pages_of(@spans[first..])
  @spans.truncate(first)
  @spans[first - 1].pages.add_all(changed)
  changed
}

fn pages_of(spans: [Span]) -> Set<PageNumber> {
  var pages = Set<PageNumber>()
  for span in spans { pages.add_all(span.pages) }
  pages
}
