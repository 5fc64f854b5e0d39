// A value that one transaction changes, with what it was at each point that it can roll back to.

// A point that a transaction can roll back to. 0 is its start, and n is its nth open savepoint.
pub type Mark = Int where it >= 0

// What the value was before the first change that followed `mark`.
pub data Version<T> { mark: Mark, value: T }

// `past` is in order of mark, and leaves out the marks that no change followed.
pub type History<T> { pub readonly now: T, pub readonly past: List<Version<T>> = [] }
  claim is_in_order(@past)

pub spec fn is_in_order<T>(past: [Version<T>]) -> Bool {
  every late in 0..past.size {
    every early in 0..late { past[early].mark < past[late].mark }
  }
}

pub spec fn rewound<T: Copy>(past: [Version<T>], now: T, mark: Int) -> T {
  last = past.last() else return now
  if last.mark < mark { now } else { rewound(past[..past.size - 1], last.value, mark) }
}

// What a rollback to `mark` has to bring back. After the latest mark, that's the present value.
pub spec fn History.at<T: Copy>(self, mark: Int) -> T { rewound(@past, @now, mark) }

// No version is kept in vain, since a rollback to its mark would bring it back.
pub proof fn version_is_reached<T: Copy>(past: [Version<T>], now: T, index: Int) {
  require is_in_order(past) and 0 <= index < past.size
  claim identical(rewound(past, now, past[index].mark), past[index].value)

  last = past.size - 1
  if index < last { version_is_reached(past[..last], past[last].value, index) }
}

pub fn History.new<T>(take value: T) -> History<T> {
  claim result.past.is_empty() and identical(result.now, old value)

  History { now: value }
}

pub fn History.has_changed_since<T>(self, mark: Int) -> Bool {
  @past.last() is some(last) and last.mark >= mark
}

// The value at the transaction's start.
pub fn History.original<T: Copy>(self) -> T {
  claim identical(result, @at(0))

  proof starts_with_first_version(@past, @now)
  if @past.first() is some(first) { first.value } else { @now }
}

proof fn starts_with_first_version<T: Copy>(past: [Version<T>], now: T) {
  claim identical(
    rewound(past, now, 0),
    if past.first() is some(first) { first.value } else { now },
  )

  if past.last() is some(last) { starts_with_first_version(past[..past.size - 1], last.value) }
}

// This takes a step for each change since `mark`.
pub fn History.value_at<T: Copy>(self, mark: Mark) -> T {
  claim identical(result, @at(mark))

  var end = @past.size
  while end > 0 and @past[end - 1].mark >= mark {
    invariant identical(
      @at(mark),
      rewound(@past[..end], if end < @past.size { @past[end].value } else { @now }, mark),
    )

    end -= 1
  }

  if end < @past.size { @past[end].value } else { @now }
}

// Changes the value. `latest` is the transaction's latest mark.
pub fn History.set<T: Copy>(edit self, latest: Mark, take value: T) {
  require not @has_changed_since(latest + 1)
  claim every mark: Int {
    identical(@at(mark), if mark <= latest { (old self).at(mark) } else { old value })
  }

  claim identical(@now, old value)
  claim @has_changed_since(latest) and not @has_changed_since(latest + 1)

  before = replace(edit @now, value)
  if not @has_changed_since(latest) { @past.push(Version { mark: latest, value: before }) }
}

pub fn History.roll_back<T: Copy>(edit self, target: Mark) {
  claim every mark: Int { identical(@at(mark), (old self).at(min(mark, target))) }
  claim identical(@now, (old self).at(target))
  claim not @has_changed_since(target)

  while @has_changed_since(target) {
    invariant every mark: Int {
      if mark <= target { identical(@at(mark), (old self).at(mark)) }
    }

    version = @past.pop() else panic("a value that has changed has a past")
    @now = version.value
  }
}

// Keeps the present value, and gives up the way back to `first` and to every later mark.
pub fn History.release<T: Copy>(edit self, first: Mark) {
  claim every mark: Mark {
    identical(@at(mark), if mark < first { (old self).at(mark) } else { old @now })
  }

  claim identical(@now, old @now)
  claim not @has_changed_since(first)

  if not @has_changed_since(first) { return }
  kept = copy @now
  @roll_back(first)
  if first == 0 { @now = kept } else { @set(first - 1, kept) }
}
