// A place for one value, such as a page's slot for a cell. The transaction that changes it holds it
// for as long as it could undo that.
import ./history { History, Mark }

pub type Slot<T> { pub readonly holder: Text? = none, pub readonly contents: History<T?> }
  claim (@holder is none) == @contents.past.is_empty()

  // An empty slot is only held if a rollback would fill it.
  claim if @holder is not none and @contents.now is none {
    any version in @contents.past { version.value is not none }
  }

pub fn Slot.new<T: Copy + Equal>(take contents: T?) -> Slot<T> {
  claim result.holder is none and result.contents.now == old contents

  Slot { contents: History.new(contents) }
}

// What the slot would contain if `transaction` rolled back to `mark`.
pub spec fn Slot.at<T: Copy + Equal>(self, transaction: Text, mark: Int) -> T? {
  if @holder == transaction { @contents.at(mark) } else { @contents.now }
}

pub fn Slot.committed<T: Copy + Equal>(self) -> T? {
  claim result == @contents.at(0)

  @contents.original()
}

pub fn Slot.is_open_to<T: Copy + Equal>(self, transaction: Text) -> Bool {
  @holder is none or @holder == transaction
}

// The slot is occupied, or another transaction would need it for one of its rollbacks.
pub spec fn Slot.is_denied_to<T: Copy + Equal>(self, transaction: Text) -> Bool {
  @contents.now is not none
    or any other: Text, mark: Mark { other != transaction and @at(other, mark) is not none }
}

pub fn Slot.is_vacant_for<T: Copy + Equal>(self, transaction: Text) -> Bool {
  claim result == not @is_denied_to(transaction)

  proof if @holder is some(holder)
      and @contents.past.find_where(version => version.value is not none) is some(index) {
    history.version_is_reached(@contents.past, @contents.now, index)
    prove @at(holder, @contents.past[index].mark) is not none
  }

  @contents.now is none and @is_open_to(transaction)
}

// A transaction sees its own changes, and nobody else's until they're committed.
pub fn Slot.seen_by<T: Copy + Equal>(self, transaction: Text) -> T? {
  claim result == if @holder == transaction { @contents.now } else { @contents.at(0) }

  if @is_open_to(transaction) { @contents.now } else { @committed() }
}

pub fn Slot.write<T: Copy + Equal>(edit self, transaction: Text, latest: Mark, take contents: T?) {
  require @is_open_to(transaction)
  claim @is_open_to(transaction) and @contents.now == old contents
  claim every mark: Mark {
    @contents.at(mark) == if mark <= latest { (old self).contents.at(mark) } else { old contents }
  }

  @contents.set(latest, contents)
  @holder = if forget_if_unneeded(edit @contents) { none } else { transaction }
}

pub fn Slot.roll_back<T: Copy + Equal>(edit self, transaction: Text, target: Mark) {
  claim if (old self).holder != transaction { self == old self }
  claim if (old self).holder == transaction { @is_open_to(transaction) }
  claim @contents.now == (old self).at(transaction, target)
  claim every mark: Mark {
    @at(transaction, mark) == (old self).at(transaction, min(mark, target))
  }

  claim @contents.at(0) == (old self).contents.at(0)
  claim if target == 0 { @holder != transaction }

  if @holder != transaction { return }
  @contents.roll_back(target)
  if forget_if_unneeded(edit @contents) { @holder = none }
}

// Gives up the way back to `first` and to every later mark. To give up mark 0 is to commit.
pub fn Slot.release<T: Copy + Equal>(edit self, transaction: Text, first: Mark) {
  claim if (old self).holder != transaction { self == old self }
  claim if (old self).holder == transaction { @is_open_to(transaction) }
  claim @contents.now == (old self).contents.now
  claim every mark: Mark {
    @at(transaction, mark)
      == if mark < first { (old self).at(transaction, mark) } else { @contents.now }
  }

  claim if first == 0 { @holder != transaction }

  if @holder != transaction { return }
  @contents.release(first)
  if forget_if_unneeded(edit @contents) { @holder = none }
}

// A slot that's empty now and at every mark has nothing to undo, even if a row has passed through.
// Returns true if there's nothing to undo, so that the slot needn't be held.
fn forget_if_unneeded<T: Copy + Equal>(edit contents: History<T?>) -> Bool {
  claim result == contents.past.is_empty()
  claim result
    or contents.now is not none
    or any version in contents.past { version.value is not none }
  claim contents.now == (old contents).now
  claim every mark: Mark { contents.at(mark) == (old contents).at(mark) }
  claim if not (old contents).has_changed_since(0) { result }

  if contents.now is none and contents.past.all(version => version.value is none) {
    proof always_empty(contents.past)
    contents = History.new(none)
  }

  contents.past.is_empty()
}

proof fn always_empty<T: Copy + Equal>(past: [history.Version<T?>]) {
  require every version in past { version.value is none }
  claim every mark: Mark { history.rewound(past, none, mark) is none }

  if past.size > 0 { always_empty(past[..past.size - 1]) }
}
