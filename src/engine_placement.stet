// Decides which slots a row's cells go in, and explains why a page was passed over.
part of engine

// With no first choice, it reuses room that the transaction has freed, or else asks the last page.
fn Engine.insert(
  edit self,
  name: Text,
  text: Text,
  first_choice: PageNumber?,
  key: RowKey? = none,
) -> Placement {
  spec bytes = slot_bytes + key_bytes(key) + text.size
  proved require @keys.describes(@pages)
  claim succeeds == (old self).may_insert(name, text, first_choice, key)

  // A page is only passed over, or added, for want of bytes or a slot that `name` may use.
  claim if succeeds
      and first_choice is some(page)
      and (old @pages).all[page].offers(name, bytes) is some(slot) {
    result.row == Address { page, slot }
  }

  claim if succeeds {
    every refusal in result.passed_over {
      (old @pages).all.get(refusal.account.page) is some(page) and page.offers(name, bytes) is none
    }
  }

  claim if @pages.all.size > old @pages.all.size {
    every page in old @pages.all { page.offers(name, bytes) is none }
  }

  // Whichever page takes the row, it gets the lowest slot there that's open to it.
  claim if succeeds {
    if (old @pages).all.get(result.row.page) is some(page) {
      page.offers(name, bytes) == result.row.slot
    } else {
      result.row.slot == 0
    }
  }

  claim if succeeds {
    (old @pages).seen(name, result.row) is none
      and has_set_row(old @pages, @pages, name, result.row, text)
  }

  claim if succeeds {
    result.key == key and key_of(@pages.seen(name, result.row)) == key
  }

  claim if succeeds and key is some(given) { @keys.find(name, given) is none }

  claim if fails { identical(self, old self) }
  claim @has_only_written(old self, name)

  if first_choice is some(page) and page >= @pages.all.size { fail Refusal.no_page(page) }
  if key is some(wanted) { @check_key(name, wanted) }
  @check_size(key, text)

  var passed_over = List<PageRefusal>()
  needed = slot_bytes + key_bytes(key) + text.size
  own_page = @pages.find_own_room(name, needed)?.page
  if (first_choice else own_page else PageNumber.of(@pages.all.size - 1)) is some(page) {
    if @pages.all[page].vacant_slot(name) is some(slot) {
      row = Address { page, slot }
      passed_over.push(@offer(name, row, new_row(key, text))
        else return Placement { row, key, page, passed_over })
    } else {
      passed_over.push(PageRefusal {
        shortage: @slot_shortage(name, page, needed),
        account: @account(page),
      })
    }
  }

  prove every refusal in passed_over {
    (old @pages).all.get(refusal.account.page) is some(page) and page.offers(name, needed) is none
  }

  row = @pages.find_room(name, needed)
  @put(name, row, new_row(key, text))
  Placement { row, key, page: row.page, passed_over }
}

// The row's own page is asked first, and then the page where it's a guest, if it is one.
fn Engine.update(
  edit self,
  name: Text,
  row: Address,
  text: Text,
  new_key: RowKey? = none,
) -> Placement {
  proved require are_whole(@pages)
  proved require row_text(@pages, name, row) is not none
  proved require if new_key is not none { row_text(@pages, name, row) == text }
  spec key_after = new_key else key_of((old @pages).seen(name, row))
  claim succeeds
    == (@is_small_enough(key_after, text)
      and (new_key is none
        or (old @pages).has_room_for(name, row, slot_bytes + key_bytes(new_key))))

  claim never fails Refusal.changed_since_read(_)

  // The row stays on its own page just when it fits. A page is added only if none has room.
  claim if succeeds {
    (@pages.seen(name, row) is some(:row(_) | :keyed_row(_)))
      == (old @pages).has_room_for(name, row, slot_bytes + key_bytes(key_after) + text.size)
  }

  // A row that can't come home isn't moved again while it fits where it's a guest.
  claim if succeeds
      and target_of((old @pages).seen(name, row)) is some(stay)
      and (old @pages).has_room_for(name, stay, slot_bytes + text.size) {
    @pages.seen(name, row) is some(:row(_) | :keyed_row(_))
      or @pages.seen(name, row) == new_forward(key_after, stay)
  }

  // The row's own page may have room for the text alone, when that's needed for a new key.
  claim if @pages.all.size > old @pages.all.size {
    every number, page in old @pages.all {
      page.offers(name, slot_bytes + text.size) is none
        or (new_key is not none and number == row.page)
    }
  }

  claim if succeeds {
    has_set_row(old @pages, @pages, name, row, text) and result.row == row
  }

  claim if succeeds {
    result.key == key_after and key_of(@pages.seen(name, row)) == key_after
  }

  claim if fails { identical(self, old self) }
  claim @has_only_written(old self, name)

  proof rows.forward_has_guest(@pages, name, row)
  home = @seen_cell(name, row)
  guest = target_of(home)
  key = new_key else key_of(home)
  @check_size(key, text)
  if new_key is some(given) { @check_room_for_key(name, row, given) }

  refusal = @offer(name, row, new_row(key, text)) else {
    if guest is some(left) { @put(name, left, none) }
    return Placement { row, key, page: row.page, passed_over: [] }
  }

  // A forward that outgrows the slot takes its room first, or else the text could be given that.
  if slot_bytes + key_bytes(key) > cell.cost(home) {
    @put(name, row, new_forward(key, guest else row))
  }

  prove @has_only_written(old self, name) and @pages.has_noted_changes_since(old @pages)
  prove cell.cost(@pages.seen(name, row)) >= slot_bytes + key_bytes(key)
  prove every at: Address {
    at == row or @pages.seen(name, at) == (old @pages).seen(name, at)
  }

  var passed_over: List<PageRefusal> = [refusal]
  if guest is some(stay) {
    passed_over.push(@offer(name, stay, :guest(text)) else {
      @put(name, row, new_forward(key, stay))  // Even if it's unchanged, this holds the row.
      return Placement { row, key, page: stay.page, passed_over }
    })
  }

  target = @pages.find_room(name, slot_bytes + text.size)
  prove @has_only_written(old self, name) and @pages.has_noted_changes_since(old @pages)
  prove target != row and (old @pages).seen(name, target) is none
  @put(name, target, :guest(text))
  @put(name, row, new_forward(key, target))
  if guest is some(left) { @put(name, left, none) }
  Placement { row, key, page: target.page, passed_over }
}

fn Engine.delete(edit self, name: Text, row: Address) {
  proved require are_whole(@pages)
  proved require row_text(@pages, name, row) is not none
  claim has_set_row(old @pages, @pages, name, row, none)
  claim @has_only_written(old self, name)

  proof rows.forward_has_guest(@pages, name, row)
  if target_of(@seen_cell(name, row)) is some(guest) { @put(name, guest, none) }
  @put(name, row, none)
}

fn Engine.seen_cell(self, name: Text, at: Address) -> Cell? { (try @pages.slot(at)).seen_by(name) }

// Writes to a slot if its page has room, and otherwise returns the page's reason.
fn Engine.offer(edit self, name: Text, address: Address, take contents: Cell?) -> PageRefusal? {
  claim (result is none) == (old @pages).has_room_for(name, address, cell.cost(old contents))
  claim if cell.cost(old contents) <= cell.cost((old @pages).seen(name, address)) { result is none }
  claim if result is some(refusal) {
    refusal.account.page == address.page and identical(@pages.all, old @pages.all)
  }

  claim @pages.has_kept_other_pages(old @pages, address.page)
  claim @has_only_written(old self, name)
  claim every at: Address {
    @pages.seen(name, at)
      == if result is none and at == address { old contents } else { (old @pages).seen(name, at) }
  }

  @pages.write(name, @open[name].latest_mark(), address, contents) catch NoRoom { needed } {
    available = @pages.all[address.page].room_for(name)
    return PageRefusal { shortage: :bytes(needed, available), account: @account(address.page) }
  }

  @open[name].note_change(address.page)

  // Only the slot that was written needs the new note.
  prove is_noted(@pages, @open, address)
  prove every at: Address {
    if at != address { is_noted(@pages, @open, at) }
  }

  none
}

// Makes a change that frees bytes, or for which room was just found.
fn Engine.put(edit self, name: Text, address: Address, take contents: Cell?) {
  proved require cell.cost(contents) <= cell.cost(@pages.seen(name, address))
    or @pages.has_room_for(name, address, cell.cost(contents))
  claim @pages.has_kept_other_pages(old @pages, address.page)
  claim @has_only_written(old self, name)
  claim every at: Address {
    @pages.seen(name, at) == if at == address { old contents } else { (old @pages).seen(name, at) }
  }

  refusal = @offer(name, address, contents)
  prove refusal is none  // So no call reaches the panic.
  if refusal is not none { panic("the page has room for this change") }
}

pub fn Engine.account(self, number: PageNumber) -> PageAccount {
  claim result.page == number

  page = @pages.all[number]
  var reserves = List<Reserve>()
  for name, account in page.accounts {
    if account.reserved() == 0 { continue }
    savepoint = @open[name].savepoint_at(account.neediest_mark())
    reserves.push(Reserve { transaction: name, bytes: account.reserved(), savepoint })
  }

  reserves.sort_by(reserve => reserve.transaction[..])
  PageAccount {
    page: number,
    used: page.used,
    reserved: page.reserved,
    free: page.free(),
    reserves,
  }
}

// Why a page that has no vacant slot can't take a row. If it lacks the bytes too, that's the
// reason.
fn Engine.slot_shortage(self, name: Text, number: PageNumber, needed: Int) -> Shortage {
  page = @pages.all[number]
  if needed > page.room_for(name) { return :bytes(needed, page.room_for(name)) }

  holders =
    page.slots.filter_map(slot => if slot.contents.now is none { slot.holder } else { none })
  :slots(Set.of(holders).keys().sorted())
}
