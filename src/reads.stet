// What one transaction has read, and how that follows a row through the others' renames.
import ./cell { Address, RowKey }
import ./renames { Origin }
import ./statement { Row, RowName }

// A committed text, and the row that it was read from.
pub data Read { number: Address, text: Text }

// The reads that count under one name. There are several only after a rename. A read is shared, as
// renames can make it count under many keys.
pub type Counted = List<Frozen<Read>> where it.size > 0

pub type Reads { pub readonly by_name: Map<RowName, Counted> = Map() }

// This read counts under this number or key.
pub spec fn Reads.has(self, named: RowName, read: Read) -> Bool {
  @by_name.get(named) is some(counted) and is_among(read, counted)
}

spec fn is_among(read: Read, counted: [Frozen<Read>]) -> Bool {
  any each in counted { each.value == read }
}

// What counted under a row's former name counts under its new key too. If there is any, it replaces
// what was read under that key on the row's own number.
pub spec fn Reads.counts_after(self, origin: Origin?, named: RowName, read: Read) -> Bool {
  if origin is some(from) and @by_name.has(from.former_name) {
    @has(from.former_name, read) or (@has(named, read) and read.number != from.row)
  } else {
    @has(named, read)
  }
}

pub spec fn Reads.have_followed(self, before: Reads, origins: Map<RowKey, Origin>) -> Bool {
  every named: RowName, read: Read {
    @has(named, read)
      == before.counts_after(if named is :key(key) { origins.get(key) } else { none }, named, read)
  }
}

pub fn Reads.new() -> Reads { Reads {} }

// Replaces all that counted under the row's number and under its key.
pub fn Reads.note(edit self, row: Row) {
  read = Frozen.of(Read { number: row.number, text: row.text })
  if row.key is some(key) { @by_name[:key(key)] = [read] }
  @by_name[:number(row.number)] = [read]
}

// Another transaction is committing these keys. They take effect together, as keys may be traded.
pub fn Reads.follow(edit self, origins: Map<RowKey, Origin>) {
  claim @have_followed(old self, origins)

  if @by_name.is_empty() { return }
  var due = Map<RowKey, Counted>()
  for key, origin in origins {
    invariant every each: RowKey {
      due.has(each)
        == (origins.get(each) is some(done)
          and not _rest.has(each)
          and @by_name.has(done.former_name))
    }

    invariant every each: RowKey, read: Read {
      if due.get(each) is some(counted) {
        is_among(read, counted) == @counts_after(origins.get(each), :key(each), read)
      }
    }

    if @counted_after(key, origin) is some(followed) { due[key] = followed }
  }

  for key, followed in due {
    invariant every named: RowName {
      @by_name.get(named)
        == if named is :key(each) and due.has(each) and not _rest.has(each) {
          due.get(each)
        } else {
          (old @by_name).get(named)
        }
    }

    @by_name[:key(key)] = followed
  }
}

// What will count under `key` once it's that row's, or none if nothing changes.
fn Reads.counted_after(self, key: RowKey, origin: Origin) -> Counted? {
  claim (result is none) == not @by_name.has(origin.former_name)
  claim if result is some(counted) {
    every read: Read {
      is_among(read, counted) == @counts_after(origin, :key(key), read)
    }
  }

  followed = try @by_name.get(origin.former_name)
  earlier = @by_name.get(:key(key)) else return followed
  followed + earlier.filter(read => read.number != origin.row and not followed.has(read))
}
