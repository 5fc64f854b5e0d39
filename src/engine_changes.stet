// The statements that change a row. Each makes its checks, has the row's cells placed, brings the
// index of keys up to date, and notes what it means for reads.
part of engine

fn Engine.insert(
  edit self,
  name: Text,
  text: Text,
  first_choice: PageNumber?,
  key: RowKey? = none,
) -> Placement {
  proved require @is_ready_for(name)
  claim succeeds == (old self).may_insert(name, text, first_choice, key)
  claim if fails { identical(self, old self) }
  claim if succeeds {
    result.key == key
      and row_text(old @pages, name, result.row) is none
      and @has_changed_row(old self, name, result.row, key, text)
      and @has_noted_own_text(old self, name, result.row)
  }

  if first_choice is some(page) and page >= @pages.all.size { fail Refusal.no_page(page) }
  if key is some(wanted) { @check_key(name, wanted) }
  @check_size(key, text)

  placement = @place_new_row(name, key, text, first_choice)
  proof row_was_set(old self, self, name, placement.row, text)
  @reindex(name, placement.row, old_key: none, new_key: key)
  proof key_was_set(old self, self, name, placement.row, key)
  @note_own_text(name, placement.row)
  placement
}

fn Engine.update(edit self, name: Text, named: RowName, text: Text) -> Placement {
  proved require @is_ready_for(name)
  claim succeeds == (old self).may_update(name, named, text)
  claim if fails { identical(self, old self) }
  claim if fails Refusal.changed_since_read(reported) { @has_changed_since_read(name, reported) }
  claim if succeeds {
    (old self).number_of(name, named) == result.row
      and result.key == key_of((old @pages).seen(name, result.row))
      and @has_changed_row(old self, name, result.row, result.key, text)
      and @has_noted_own_text(old self, name, result.row)
  }

  row = @find_writable(name, named)
  @check_size(row.key, text)

  placement = @place_row(name, row.number, row.key, text)
  proof row_was_set(old self, self, name, row.number, text)
  proof key_was_set(old self, self, name, row.number, row.key)
  @note_own_text(name, row.number)
  placement
}

fn Engine.rename(edit self, name: Text, named: RowName, key: RowKey) -> Placement {
  proved require @is_ready_for(name)
  claim succeeds == (old self).may_rename(name, named, key)
  claim if fails { identical(self, old self) }
  claim if fails Refusal.changed_since_read(reported) {
    reported is :number(_) and @has_changed_since_read(name, reported)
  }

  claim if succeeds {
    (old self).number_of(name, named) == result.row
      and result.key == key
      and row_text(old @pages, name, result.row) is some(text)
      and @has_changed_row(old self, name, result.row, key, text)
  }

  claim every at: Address {
    @given_name(name, at)
      == if succeeds and result.row == at and (old @pages).holder(at) != name {
        named
      } else {
        (old self).given_name(name, at)
      }
  }

  claim if succeeds {
    @renames(name)
      == (old self).renames(name)
        + [Rename { old_name: (old self).name_of(name, result.row), new_key: key }]
  }

  // A number may have passed to another cart since it was read, while a key says which is meant.
  row = if named is :number(_) { @find_writable(name, named) } else { @find_unheld(name, named) }
  @check_key(name, key)
  @check_size(key, row.text)
  @check_room_for_key(name, row.number, key)
  proof @key_names_its_row(name, key)
  prove row.key != key

  given = if @pages.slot(row.number)?.holder == name { none } else { some(named) }
  placement = @place_row(name, row.number, key, row.text)
  proof row_was_set(old self, self, name, row.number, row.text)
  @reindex(name, row.number, old_key: row.key, new_key: key)
  proof key_was_set(old self, self, name, row.number, key)
  @note_rename(name, row.number, given, Rename { old_name: row.name(), new_key: key })
  placement
}

// Returns the row as it was.
fn Engine.delete(edit self, name: Text, named: RowName) -> Row {
  proved require @is_ready_for(name)
  claim succeeds == (old self).may_change(name, named)
  claim if fails { identical(self, old self) }
  claim if fails Refusal.changed_since_read(reported) { @has_changed_since_read(name, reported) }
  claim if succeeds {
    (old self).number_of(name, named) == result.number
      and (old self).sees(name, result)
      and @has_changed_row(old self, name, result.number, none, none)
      and @has_only_written(old self, name)
  }

  row = @find_writable(name, named)
  @remove_row(name, row.number)
  proof row_was_set(old self, self, name, row.number, none)
  @reindex(name, row.number, old_key: row.key, new_key: none)
  proof key_was_set(old self, self, name, row.number, none)
  row
}

// Tells the index that a row has lost one key and gained another.
fn Engine.reindex(edit self, name: Text, row: Address, old_key: RowKey?, new_key: RowKey?) {
  if old_key is some(key) { @keys.write(name, @open[name].latest_mark(), key, none) }
  if new_key is some(key) { @keys.write(name, @open[name].latest_mark(), key, row) }
}

fn Engine.check_key(self, name: Text, key: RowKey) {
  proved require @keys.describes(@pages)
  claim fails == keys.is_denied(@pages, name, key)
  claim if succeeds { @keys.find(name, key) is none }

  proof keys.holder_could_need(@keys, @pages, name, key)
  if @keys.find(name, key) is not none { fail Refusal.key_exists(key) }
  if @keys.holder(key) is some(holder) and holder != name { fail Refusal.key_held(key, holder) }
}

fn Engine.check_size(self, key: RowKey?, text: Text) {
  bytes = key_bytes(key) + text.size
  limit = max_row_bytes(@pages.page_size)
  if bytes > limit { fail Refusal.too_large(bytes, limit) }
}

// A key stays on its row's own page, so that needs room for a forward with it at the least.
fn Engine.check_room_for_key(self, name: Text, row: Address, key: RowKey) {
  claim succeeds == @pages.has_room_for(name, row, slot_bytes + key_bytes(key))

  page = @pages.all[row.page]
  needed = slot_bytes + key_bytes(key) - cell.cost(page.contents(row.slot))
  if needed <= page.room_for(name) { return }
  shortage: Shortage = :bytes(needed, page.room_for(name))
  fail Refusal.no_room_for_key(key, PageRefusal { shortage, account: @account(row.page) })
}
