// Decides which slots a row's cells go in, and explains why a page was passed over.
part of engine

// With no first choice, it reuses room that the transaction has freed, or else asks the last page.
fn Engine.place_new_row(
  edit self,
  name: Text,
  key: RowKey?,
  text: Text,
  first_choice: PageNumber?,
) -> Placement {
  spec bytes = slot_bytes + key_bytes(key) + text.size
  proved require @is_small_enough(key, text)

  // A page is only passed over, or added, for want of bytes or a slot that `name` may use.
  claim if first_choice is some(page) and (old @pages).all[page].offers(name, bytes) is some(slot) {
    result.row == Address { page, slot }
  }

  claim every refusal in result.passed_over {
    (old @pages).all.get(refusal.account.page) is some(page) and page.offers(name, bytes) is none
  }

  claim if @pages.all.size > old @pages.all.size {
    every page in old @pages.all { page.offers(name, bytes) is none }
  }

  // Whichever page takes the row, it gets the lowest slot there that's open to it.
  claim if (old @pages).all.get(result.row.page) is some(page) {
    page.offers(name, bytes) == result.row.slot
  } else {
    result.row.slot == 0
  }

  claim (old @pages).seen(name, result.row) is none
    and has_set_row(old @pages, @pages, name, result.row, text)
  claim result.key == key and key_of(@pages.seen(name, result.row)) == key
  claim @has_only_written(old self, name)

  var passed_over = List<PageRefusal>()
  needed = slot_bytes + key_bytes(key) + text.size
  own_page = @pages.find_own_room(name, needed)?.page
  if (first_choice else own_page else PageNumber.of(@pages.all.size - 1)) is some(page) {
    if @pages.all[page].vacant_slot(name) is some(slot) {
      row = Address { page, slot }
      passed_over.push(@offer(name, row, new_row(key, text))
        else return Placement { row, key, page, passed_over })
    } else {
      passed_over.push(PageRefusal {
        shortage: @slot_shortage(name, page, needed),
        account: @account(page),
      })
    }
  }

  prove every refusal in passed_over {
    (old @pages).all.get(refusal.account.page) is some(page) and page.offers(name, needed) is none
  }

  row = @pages.find_room(name, needed)
  @put(name, row, new_row(key, text))
  Placement { row, key, page: row.page, passed_over }
}

// Places a row again, under the same number, once it has a new key or a new text. Its own page is
// asked first, and then the page where it's a guest, if it is one.
fn Engine.place_row(edit self, name: Text, row: Address, key: RowKey?, text: Text) -> Placement {
  spec has_new_key = key != key_of((old @pages).seen(name, row))
  proved require are_whole(@pages) and row_text(@pages, name, row) is not none
  proved require @is_small_enough(key, text)
  proved require if has_new_key {
    row_text(@pages, name, row) == text
      and @pages.has_room_for(name, row, slot_bytes + key_bytes(key))
  }

  // The row stays on its own page just when it fits. A page is added only if none has room.
  claim (@pages.seen(name, row) is some(:row(_) | :keyed_row(_)))
    == (old @pages).has_room_for(name, row, slot_bytes + key_bytes(key) + text.size)

  // A row that can't come home isn't moved again while it fits where it's a guest.
  claim if target_of((old @pages).seen(name, row)) is some(stay)
      and (old @pages).has_room_for(name, stay, slot_bytes + text.size) {
    @pages.seen(name, row) is some(:row(_) | :keyed_row(_))
      or @pages.seen(name, row) == new_forward(key, stay)
  }

  // The row's own page may have room for the text alone, when that's needed for a new key.
  claim if @pages.all.size > old @pages.all.size {
    every number, page in old @pages.all {
      page.offers(name, slot_bytes + text.size) is none or (has_new_key and number == row.page)
    }
  }

  claim has_set_row(old @pages, @pages, name, row, text) and result.row == row
  claim result.key == key and key_of(@pages.seen(name, row)) == key
  claim @has_only_written(old self, name)

  proof rows.forward_has_guest(@pages, name, row)
  home = @seen_cell(name, row)
  guest = target_of(home)
  refusal = @offer(name, row, new_row(key, text)) else {
    if guest is some(left) { @put(name, left, none) }
    return Placement { row, key, page: row.page, passed_over: [] }
  }

  // If the key has grown, its forward takes its room now, or else the search below could give that
  // room to the text. With no guest to lead to yet, the forward leads to its own row. It gets its
  // real target before this returns, so nobody sees that.
  if slot_bytes + key_bytes(key) > cell.cost(home) {
    @put(name, row, new_forward(key, guest else row))
  }

  prove @has_only_written(old self, name) and @pages.has_noted_changes_since(old @pages)
  prove cell.cost(@pages.seen(name, row)) >= slot_bytes + key_bytes(key)
  prove every at: Address {
    at == row or @pages.seen(name, at) == (old @pages).seen(name, at)
  }

  var passed_over: List<PageRefusal> = [refusal]
  if guest is some(stay) {
    passed_over.push(@offer(name, stay, :guest(text)) else {
      @put(name, row, new_forward(key, stay))  // Even if it's unchanged, this holds the row.
      return Placement { row, key, page: stay.page, passed_over }
    })
  }

  target = @pages.find_room(name, slot_bytes + text.size)
  prove @has_only_written(old self, name) and @pages.has_noted_changes_since(old @pages)
  prove target != row and (old @pages).seen(name, target) is none
  @put(name, target, :guest(text))
  @put(name, row, new_forward(key, target))
  if guest is some(left) { @put(name, left, none) }
  Placement { row, key, page: target.page, passed_over }
}

// Empties the row's slot, and its guest's if it has one.
fn Engine.remove_row(edit self, name: Text, row: Address) {
  proved require are_whole(@pages)
  proved require row_text(@pages, name, row) is not none
  claim has_set_row(old @pages, @pages, name, row, none)
  claim @has_only_written(old self, name)

  proof rows.forward_has_guest(@pages, name, row)
  if target_of(@seen_cell(name, row)) is some(guest) { @put(name, guest, none) }
  @put(name, row, none)
}

fn Engine.seen_cell(self, name: Text, at: Address) -> Cell? { (try @pages.slot(at)).seen_by(name) }

// Writes to a slot if its page has room, and otherwise returns the page's reason.
fn Engine.offer(edit self, name: Text, address: Address, take contents: Cell?) -> PageRefusal? {
  claim (result is none) == (old @pages).has_room_for(name, address, cell.cost(old contents))
  claim if cell.cost(old contents) <= cell.cost((old @pages).seen(name, address)) { result is none }
  claim if result is some(refusal) {
    refusal.account.page == address.page and identical(@pages.all, old @pages.all)
  }

  claim @pages.has_kept_other_pages(old @pages, address.page)
  claim @has_only_written(old self, name)
  claim every at: Address {
    @pages.seen(name, at)
      == if result is none and at == address { old contents } else { (old @pages).seen(name, at) }
  }

  @pages.write(name, @open[name].latest_mark(), address, contents) catch NoRoom { needed } {
    available = @pages.all[address.page].room_for(name)
    return PageRefusal { shortage: :bytes(needed, available), account: @account(address.page) }
  }

  @open[name].note_change(address.page)

  // Only the slot that was written needs the new note.
  prove is_noted(@pages, @open, address)
  prove every at: Address {
    if at != address { is_noted(@pages, @open, at) }
  }

  none
}

// Makes a change that frees bytes, or for which room was just found.
fn Engine.put(edit self, name: Text, address: Address, take contents: Cell?) {
  proved require cell.cost(contents) <= cell.cost(@pages.seen(name, address))
    or @pages.has_room_for(name, address, cell.cost(contents))
  claim @pages.has_kept_other_pages(old @pages, address.page)
  claim @has_only_written(old self, name)
  claim every at: Address {
    @pages.seen(name, at) == if at == address { old contents } else { (old @pages).seen(name, at) }
  }

  refusal = @offer(name, address, contents)
  prove refusal is none  // So no call reaches the panic.
  if refusal is not none { panic("the page has room for this change") }
}

pub fn Engine.account(self, number: PageNumber) -> PageAccount {
  claim result.page == number

  page = @pages.all[number]
  var reserves = List<Reserve>()
  for name, account in page.accounts {
    if account.reserved() == 0 { continue }
    savepoint = @open[name].savepoint_at(account.neediest_mark())
    reserves.push(Reserve { transaction: name, bytes: account.reserved(), savepoint })
  }

  reserves.sort_by(reserve => reserve.transaction[..])
  PageAccount {
    page: number,
    used: page.used,
    reserved: page.reserved,
    free: page.free(),
    reserves,
  }
}

// Why a page that has no vacant slot can't take a row. If it lacks the bytes too, that's the
// reason.
fn Engine.slot_shortage(self, name: Text, number: PageNumber, needed: Int) -> Shortage {
  page = @pages.all[number]
  if needed > page.room_for(name) { return :bytes(needed, page.room_for(name)) }

  holders =
    page.slots.filter_map(slot => if slot.contents.now is none { slot.holder } else { none })
  :slots(Set.of(holders).keys().sorted())
}
