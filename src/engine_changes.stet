// The statements that change a row.
part of engine

fn Engine.rename(edit self, name: Text, named: RowName, key: RowKey) -> Placement {
  proved require are_whole(@pages) and @keys.describes(@pages) and @is_open(name)
  claim are_whole(@pages) and @keys.describes(@pages)
  claim succeeds == (old self).may_rename(name, named, key)
  claim if fails { identical(self, old self) }
  claim if fails Refusal.changed_since_read(reported) {
    reported is :number(_) and @has_changed_since_read(name, reported)
  }

  claim if succeeds {
    (old self).number_of(name, named) == result.row
      and result.key == key
      and row_text(old @pages, name, result.row) is some(text)
      and has_set_only(old @pages, @pages, name, result.row, key, text)
  }

  claim @has_kept_marks(old self, name) and @has_left_others_alone(old self, name)
  claim @savepoints(name) == (old self).savepoints(name)
  claim every at: Address { @pages.committed(at) == (old @pages).committed(at) }
  claim identical(@open.get(name)?.reads, old @open.get(name)?.reads)
  claim every at: Address {
    @given_name(name, at)
      == if succeeds and result.row == at and (old @pages).holder(at) != name {
        named
      } else {
        (old self).given_name(name, at)
      }
  }

  claim @rename_counts(name) == (old self).rename_counts(name)
  claim if succeeds {
    @renames(name)
      == (old self).renames(name)
        + [Rename { old_name: (old self).name_of(name, result.row), new_key: key }]
  }

  // A number may have passed to another cart since it was read, while a key says which is meant.
  row = if named is :number(_) { @find_writable(name, named) } else { @find_unheld(name, named) }
  @check_key(name, key)
  proof @key_names_its_row(name, key)
  prove row.key != key
  was_held = @pages.slot(row.number)?.holder == name
  placement = @update(name, row.number, row.text, key)
  proof row_was_set(old self, self, name, row.number, row.text)
  @give_key(name, row.key, none)
  @give_key(name, key, row.number)
  proof key_was_set(old self, self, name, row.number, key)
  old_name: RowName = if row.key is some(had) { :key(had) } else { :number(row.number) }
  @note_rename(name, row.number, if was_held { none } else { named }, Rename {
    old_name,
    new_key: key,
  })

  placement
}

// Follows the insert, the rename or the delete of a row, which may have a key.
fn Engine.give_key(edit self, name: Text, key: RowKey?, row: Address?) {
  if key is some(given) { @keys.write(name, @open[name].latest_mark(), given, row) }
}

fn Engine.check_key(self, name: Text, key: RowKey) {
  proved require @keys.describes(@pages)
  claim fails == keys.is_denied(@pages, name, key)
  claim if succeeds { @keys.find(name, key) is none }

  proof keys.holder_could_need(@keys, @pages, name, key)
  if @keys.find(name, key) is not none { fail Refusal.key_exists(key) }
  if @keys.holder(key) is some(holder) and holder != name { fail Refusal.key_held(key, holder) }
}

fn Engine.check_size(self, key: RowKey?, text: Text) {
  bytes = key_bytes(key) + text.size
  limit = max_row_bytes(@pages.page_size)
  if bytes > limit { fail Refusal.too_large(bytes, limit) }
}

// A key stays on its row's own page, so that needs room for a forward with it at the least.
fn Engine.check_room_for_key(self, name: Text, row: Address, key: RowKey) {
  claim succeeds == @pages.has_room_for(name, row, slot_bytes + key_bytes(key))

  page = @pages.all[row.page]
  needed = slot_bytes + key_bytes(key) - cell.cost(page.contents(row.slot))
  if needed <= page.room_for(name) { return }
  shortage: Shortage = :bytes(needed, page.room_for(name))
  fail Refusal.no_room_for_key(key, PageRefusal { shortage, account: @account(row.page) })
}
