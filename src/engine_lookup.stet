// Finds the rows that a transaction sees.
part of engine

// The row as the transaction `name` sees it.
pub fn Engine.seen_row(self, name: Text, number: Address) -> Row? {
  claim result?.text == row_text(@pages, name, number)
  claim if result is some(row) { row.number == number and @sees(name, row) }

  @row_at(number, slot => slot.seen_by(name))
}

pub fn Engine.committed_row(self, number: Address) -> Row? {
  claim result?.text == committed_text(@pages, number)
  claim if result is some(row) {
    row.number == number and row.key == key_of(@pages.committed(number))
  }

  @row_at(number, slot => slot.committed())
}

fn Engine.row_at(self, number: Address, contents: fn(Slot<Cell>) -> Cell?) -> Row? {
  (key, target): (RowKey?, Address) = match try contents(try @pages.slot(number)) {
    :row(text) => return Row { number, text }
    :keyed_row((key, text)) => return Row { number, key, text }
    :guest(_) => return none
    :forward(target) => (none, target)
    :keyed_forward((key, target)) => (key, target)
  }

  guest = @pages.slot(target) else panic("a forward leads to a slot")
  some(:guest(text)) = contents(guest) else panic("a forward has a guest")
  Row { number, key, text }
}

// The row that the transaction sees under this name.
fn Engine.find(self, name: Text, named: RowName) -> Row {
  proved require are_whole(@pages) and @keys.describes(@pages)
  claim succeeds == (@number_of(name, named) is not none)
  claim if succeeds {
    @number_of(name, named) == result.number and @sees(name, result)
  }

  proof if named is :key(key) { @key_names_its_row(name, key) }
  number = match named {
    :number(given) => given
    :key(key) => @keys.find(name, key) else fail Refusal.no_row(named)
  }

  @seen_row(name, number) else fail Refusal.no_row(named)
}

// Like `find`, but fails if another transaction holds the row.
fn Engine.find_unheld(self, name: Text, named: RowName) -> Row {
  proved require are_whole(@pages) and @keys.describes(@pages)
  claim succeeds == @may_hold(name, named)
  claim if succeeds {
    @number_of(name, named) == result.number and @sees(name, result)
  }

  row = @find(name, named)
  if @pages.slot(row.number)?.holder is some(holder) and holder != name {
    fail Refusal.held(named, holder)
  }

  row
}

fn Engine.list(self, name: Text, prefix: Text) -> List<Row> {
  proved require @keys.describes(@pages)
  claim is_listing(@pages, name, prefix, result)

  prove every key: Text, at: Address {
    (@keys.find(name, key) == at) == (key_of(@pages.seen(name, at)) == key)
  } by {
    prove @keys.agrees_with(@pages, View { transaction: name, mark: none })
  }

  found = @keys.list(name, prefix)
  listed = found.map(each => @seen_row(name, each.row) else panic("a key has a row"))
  prove every index, each in found {
    listed[index].number == each.row and listed[index].key == each.key
  }

  prove every at: Address, key: Text {
    if key_of(@pages.seen(name, at)) == key and key.starts_with(prefix) {
      any row in listed { row.number == at }
    }
  }

  listed
}
