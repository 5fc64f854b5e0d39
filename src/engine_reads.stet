// Keeps a transaction from overwriting a commit that it hasn't seen. This notes what it reads,
// checks its changes against that, and passes the others' renames on to it. renames.stet explains
// the terms.
part of engine

// A read of a text that the transaction has set doesn't count.
fn Engine.note_reads(edit self, name: Text, shown: [Row]) {
  proved require @is_open(name)
  claim @has_left_others_alone(old self, name) and @savepoints(name) == (old self).savepoints(name)
  claim every named: RowName, read: Read {
    @has_read(name, named, read)
      == if @counted_read(name, shown, named) is some(latest) {
        read == latest
      } else {
        (old self).has_read(name, named, read)
      }
  }

  note_each(edit @open[name], @pages, name, shown)
}

fn note_each(edit reader: Transaction, pages: Pages, name: Text, shown: [Row]) {
  claim reader.has_only_read(old reader)
  claim every named: RowName {
    if counted_read(pages, name, reader.only_renamed, shown, named) is some(latest) {
      reader.reads.by_name.get(named) is some([only]) and only.value == latest
    } else {
      identical(reader.reads.by_name.get(named), (old reader).reads.by_name.get(named))
    }
  }

  for done, row in shown {
    invariant every named: RowName {
      if counted_read(pages, name, reader.only_renamed, shown[..done], named) is some(latest) {
        reader.reads.by_name.get(named) is some([only]) and only.value == latest
      } else {
        identical(reader.reads.by_name.get(named), (old reader).reads.by_name.get(named))
      }
    }

    if pages.slot(row.number)?.holder != name {
      reader.note_read(row)
    } else if reader.only_renamed.has(row.number) {
      reader.note_read(Row { ..row, key: key_of(pages.slot(row.number)?.committed()) })
    }
  }
}

// Like `find`, but fails unless the transaction may overwrite the row's text.
fn Engine.find_writable(self, name: Text, named: RowName) -> Row {
  proved require are_whole(@pages) and @keys.describes(@pages)
  claim succeeds == @may_change(name, named)
  claim if succeeds {
    @number_of(name, named) == result.number and @sees(name, result)
  }

  claim if succeeds {
    every read: Read {
      if @relies_on(name, named, read) { committed_text(@pages, result.number) == read.text }
    }
  }

  claim if fails Refusal.changed_since_read(reported) { @has_changed_since_read(name, reported) }

  row = @find_unheld(name, named)
  writer = @open[name]
  read_as = if @pages.slot(row.number)?.holder != name {
    named
  } else {
    // Unless it has only been renamed, it passed at its first update, or else it's new.
    given = writer.only_renamed.get(row.number) else return row
    if named is :key(_) { given } else { named }
  }

  counted = writer.reads.by_name.get(read_as) else return row
  committed = @committed_row(row.number) else panic("a row that isn't new is committed")
  if counted.any(read => read.text != committed.text) { fail Refusal.changed_since_read(named) }
  row
}

// `given` is the name that the rename gave, if it took hold of the row.
fn Engine.note_rename(edit self, name: Text, row: Address, given: RowName?, rename: Rename) {
  claim @has_only_noted(old self, name)
  claim every at: Address {
    @given_name(name, at)
      == if at == row and given is not none { given } else { (old self).given_name(name, at) }
  }

  claim @renames(name) == (old self).renames(name) + [rename]

  @open[name].note_rename(row, given, rename)
}

// Follows an insert or an update, after which no read matters for the row.
fn Engine.note_own_text(edit self, name: Text, row: Address) {
  claim @has_only_noted(old self, name) and @has_noted_own_text(old self, name, row)

  @open[name].note_own_text(row)
}

// Before a commit, makes what the others have read of the renamed rows count under the new keys.
fn Engine.pass_on_renames(edit self, name: Text) {
  proved require @is_open(name)
  claim identical(@open.get(name), old @open.get(name)) and @has_passed_on_renames(old self, name)

  if @open.size == 1 or @open[name].renames.is_empty() { return }
  origins = @origins(name)
  follow_each(edit @open, name, origins)
}

// The rows that the transaction has renamed, by their new keys.
fn Engine.origins(self, name: Text) -> Map<RowKey, Origin> {
  claim every key: RowKey { result.get(key) == @origin_of(name, :key(key)) }

  former_names = renames.former_names(@open[name].renames)
  var origins = Map<RowKey, Origin>()
  for key, former in former_names {
    invariant every each: RowKey {
      origins.get(each) == if _rest.has(each) { none } else { @origin_of(name, :key(each)) }
    }

    if @keys.find(name, key) is some(row) { origins[key] = Origin { row, former_name: former } }
  }

  origins
}

fn follow_each(edit open: Map<Text, Transaction>, name: Text, origins: Map<RowKey, Origin>) {
  claim identical(open.get(name), (old open).get(name))
  claim every other: Text { open.has(other) == (old open).has(other) }
  claim every other, reader in open {
    other == name or reader.has_followed((old open)[other], origins)
  }

  others = open.keys()
  for done, other in others {
    invariant every each: Text { open.has(each) == (old open).has(each) }
    invariant every each, reader in open {
      if each != name and others[..done].has(each) {
        reader.has_followed((old open)[each], origins)
      } else {
        identical(reader, (old open)[each])
      }
    }

    if other != name { open[other].follow(origins) }
  }
}
