// A slow, plain version of the engine. It keeps no accounts: a savepoint is a whole copy of the
// transaction's changes, and a change fits if every combination of rollbacks would.
import ./cell { Address, Cell, RowKey }
import ./statement {
  Answer, PageAccount, PageRefusal, Placement, Refusal, Reserve, Row, RowName, Statement,
}

type Changes = Map<Address, Cell?>

pub data Point {
  savepoint: Text?,
  changes: Changes,
  took_hold: Map<Address, Statement> = Map(),
  former: Map<RowKey, RowName> = Map(),
}

// `took_hold` has the statement with which it last took hold of each row, or a later one that has
// set the text. `former` has, for each key that it has given by renames, the name before them.
pub data Open {
  points: List<Point>,
  changes: Changes = Map(),
  reads: Set<(RowName, Address, Text)> = Set(),
  former: Map<RowKey, RowName> = Map(),
  took_hold: Map<Address, Statement> = Map(),
}

pub data Model {
  page_size: Int,
  page_count: Int = 0,
  committed: Map<Address, Cell> = Map(),
  open: Map<Text, Open> = Map(),
}

fn bytes_of(contents: Cell?) -> Int {
  match contents {
    some(:row(text)) | some(:guest(text)) => 8 + text.size
    some(:forward(_)) => 8
    some(:keyed_row((key, text))) => 8 + "@{key}".size + text.size
    some(:keyed_forward((key, _))) => 8 + "@{key}".size
    none => 0
  }
}

fn Model.under(self, changes: Changes, address: Address) -> Cell? {
  if changes.get(address) is some(contents) { contents } else { @committed.get(address) }
}

fn Model.seen(self, name: Text, address: Address) -> Cell? {
  @under(@open.get(name)?.changes else Map(), address)
}

pub fn Model.read(self, name: Text, row: Address) -> Text? {
  match try @seen(name, row) {
    :row(text) | :keyed_row((_, text)) => text
    :forward(target) | :keyed_forward((_, target)) => if @seen(name, target) is some(:guest(text)) {
      text
    } else {
      none
    }
    :guest(_) => none
  }
}

fn key_in(contents: Cell?) -> RowKey? {
  if contents is some(:keyed_row((key, _)) | :keyed_forward((key, _))) { key } else { none }
}

fn home_cell(key: RowKey?, text: Text) -> Cell {
  :keyed_row(Box.of((key else return :row(text), text)))
}

fn forward_cell(key: RowKey?, target: Address) -> Cell {
  :keyed_forward(Box.of((key else return :forward(target), target)))
}

pub fn Model.key(self, name: Text, row: Address) -> RowKey? { key_in(@seen(name, row)) }

fn Model.name_of(self, name: Text, row: Address) -> RowName {
  :key(@key(name, row) else return :number(row))
}

fn Model.guest(self, name: Text, row: Address) -> Address? {
  if @seen(name, row) is some(:forward(at) | :keyed_forward((_, at))) { at } else { none }
}

fn Model.find(self, changes: Changes, key: RowKey) -> Address? {
  @all_addresses().filter(at => key_in(@under(changes, at)) == key).first()
}

fn Model.number(self, name: Text, named: RowName) -> Address {
  found = match named {
    :number(row) => if @read(name, row) is none { none } else { some(row) }
    :key(key) => @find(@open[name].changes, key)
  }

  found else fail Refusal.no_row(named)
}

// The name that the first rename gave, if the transaction holds the row by renames alone.
fn Model.given_name(self, name: Text, row: Address) -> RowName? {
  if @holder(row) != name { return none }
  if @open[name].took_hold.get(row) is some(:rename(named, _)) { named } else { none }
}

// Reads a row, and remembers it under both of its committed names unless the reader set its text.
fn Model.fetch(edit self, name: Text, number: Address) -> Row {
  row = Row { number, key: @key(name, number), text: @read(name, number) else panic("checked") }
  if not @open[name].changes.has(number) or @given_name(name, number) is not none {
    for named in [RowName.number(number), @name_of("", number)] {
      @open[name].reads.retain(read => read.0 != named)
      _ = @open[name].reads.add((named, number, row.text))
    }
  }

  row
}

pub fn Model.addresses(self, page: Int) -> List<Address> {
  List.filled_by((@page_size - 8) / 8, slot => Address { page, slot })
}

pub fn Model.all_addresses(self) -> List<Address> {
  List.filled_by(@page_count, page => page).flat_map(page => @addresses(page))
}

fn Model.growth(self, changes: Changes, page: Int) -> Int {
  @addresses(page).sum(at => bytes_of(@under(changes, at)) - bytes_of(@committed.get(at)))
}

fn Model.committed_bytes(self, page: Int) -> Int {
  8 + @addresses(page).sum(at => bytes_of(@committed.get(at)))
}

// The most that the page could hold, as each transaction rolls back to any point or stays as it is.
fn Model.worst_case(self, page: Int) -> Int {
  var totals: List<Int> = [@committed_bytes(page)]
  for _, open in @open {
    choices = open.points.map(point => @growth(point.changes, page)) + [@growth(open.changes, page)]
    totals = Set.of(totals.flat_map(total => choices.map(choice => total + choice))).keys()
  }

  totals.max() else panic("there's always a total")
}

pub fn Model.account(self, page: Int) -> PageAccount {
  var used = @committed_bytes(page), reserves = List<Reserve>()
  for name in @open.keys().sorted() {
    now = @growth(@open[name].changes, page)
    used += now
    point = @open[name].points.min_by(point => -@growth(point.changes, page)) else panic("no start")
    bytes = @growth(point.changes, page) - now
    if bytes > 0 {
      reserves.push(Reserve { transaction: name, bytes, savepoint: point.savepoint })
    }
  }

  worst = @worst_case(page)
  PageAccount { page, used, reserved: worst - used, free: @page_size - worst, reserves }
}

pub fn Model.holder(self, address: Address) -> Text? {
  for name, open in @open {
    if not open.changes.has(address) { continue }
    if @under(open.changes, address) is not none { return name }
    if open.points.any(point => @under(point.changes, address) is not none) { return name }
  }

  none
}

pub fn Model.vacancy(self, name: Text, page: Int) -> Address? {
  @addresses(page).filter(at => @seen(name, at) is none and (@holder(at) else name) == name).first()
}

fn Model.put(edit self, name: Text, address: Address, contents: Cell?) {
  @open[name].changes[address] = contents
  if @holder(address) is none { _ = @open[name].changes.swap_remove(address) }
}

fn Model.fits(self, name: Text, address: Address, contents: Cell?) -> Bool {
  var trial = copy self
  trial.put(name, address, contents)
  trial.worst_case(address.page) <= @page_size
}

fn Model.own_reserve(self, name: Text, page: Int) -> Int {
  @account(page).reserves
    .sum(reserve => if reserve.transaction == name { reserve.bytes } else { 0 })
}

pub fn Model.room(self, name: Text, page: Int) -> Int {
  @account(page).free + @own_reserve(name, page)
}

fn Model.too_full(self, name: Text, page: Int, needed: Int) -> PageRefusal {
  PageRefusal { shortage: :bytes(needed, @room(name, page)), account: @account(page) }
}

// A guest is never put on its `home` page.
fn Model.best_place(self, name: Text, contents: Cell, home: Int? = none) -> Address? {
  vacancies = List.filled_by(@page_count, page => page).filter_map(page => @vacancy(name, page))
  fitting = vacancies.filter(at => at.page != home and @fits(name, at, contents))
  fitting.min_by(at => (@own_reserve(name, at.page) == 0, @room(name, at.page)))
}

fn Model.elsewhere(edit self, name: Text, contents: Cell, home: Int? = none) -> Address {
  address = @best_place(name, contents, home) else Address { page: @page_count, slot: 0 }
  @page_count = max(@page_count, address.page + 1)
  @put(name, address, contents)
  address
}

fn Model.insert(
  edit self,
  name: Text,
  text: Text,
  first_choice: cell.PageNumber?,
  key: RowKey?,
) -> Placement {
  contents = home_cell(key, text)
  var page = @page_count - 1
  if @best_place(name, contents) is some(best) and @own_reserve(name, best.page) > 0 {
    page = best.page
  }

  if first_choice is some(chosen) { page = chosen }

  var passed_over = List<PageRefusal>()
  if page >= 0 {
    if @vacancy(name, page) is some(row) and @fits(name, row, contents) {
      @put(name, row, contents)
      return Placement { row, key, page, passed_over }
    }

    var refusal = @too_full(name, page, bytes_of(contents))
    if @vacancy(name, page) is none and bytes_of(contents) <= @room(name, page) {
      others = @open.keys().sorted()
      refusal.shortage = :slots(others.filter(other => {
        @addresses(page).any(at => @holder(at) == other and @seen(other, at) is none)
      }))
    }

    passed_over.push(refusal)
  }

  row = @elsewhere(name, contents)
  Placement { row, key, page: row.page, passed_over }
}

fn Model.update(edit self, name: Text, row: Address, key: RowKey?, text: Text) -> Placement {
  var places: List<Address> = [row], passed_over = List<PageRefusal>(), chosen: Address? = none
  if @guest(name, row) is some(guest) { places.push(guest) }
  for place in places {
    contents = if place == row { home_cell(key, text) } else { :guest(text) }
    if @fits(name, place, contents) {
      chosen = place
      break
    }

    passed_over.push(@too_full(name, place.page, bytes_of(contents) - bytes_of(@seen(name, place))))
  }

  target = chosen else @elsewhere(name, :guest(text), row.page)
  for place in places {
    if place != target and place != row { @put(name, place, none) }
  }

  @put(name, target, :guest(text))
  @put(name, row, if target == row { home_cell(key, text) } else { forward_cell(key, target) })
  Placement { row, key, page: target.page, passed_over }
}

fn Model.check(self, name: Text, statement: Statement) {
  if statement is :begin {
    if @open.has(name) { fail Refusal.already_open }
    return
  }

  open = @open.get(name) else fail Refusal.not_open
  if statement is :update(named, _) | :rename(named, _) | :delete(named) {
    row = @number(name, named)
    if @holder(row) is some(holder) and holder != name { fail Refusal.held(named, holder) }
  }

  if statement is :update(named, _) | :rename(named, _) | :delete(named)
      and statement is not :rename(:key(_), _) {
    row = @number(name, named)
    given = @given_name(name, row)
    read_as = if named is :key(_) { given else named } else { named }
    if (@holder(row) != name or given is not none)
        and open.reads.any(((under, _, text)) => under == read_as and text != @read("", row)) {
      fail Refusal.changed_since_read(named)
    }
  }

  if statement is :rename(named, key) {
    row = @number(name, named)
    @check_key(name, key)
    @check_size(key, @read(name, row) else panic("checked"))
    least = forward_cell(key, row)
    if not @fits(name, row, least) {
      needed = bytes_of(least) - bytes_of(@seen(name, row))
      fail Refusal.no_room_for_key(key, @too_full(name, row.page, needed))
    }
  }

  if statement is :insert(text, page, key) {
    if page is some(asked) and asked >= @page_count { fail Refusal.no_page(asked) }
    if key is some(wanted) { @check_key(name, wanted) }
    @check_size(key, text)
  }

  if statement is :update(named, text) { @check_size(@key(name, @number(name, named)), text) }

  if statement is :roll_back_to(savepoint) | :release(savepoint) {
    if not open.points.any(point => point.savepoint == savepoint) {
      fail Refusal.no_savepoint(savepoint)
    }
  }
}

fn Model.check_key(self, name: Text, key: RowKey) {
  if @find(@open[name].changes, key) is not none { fail Refusal.key_exists(key) }
  for other, open in @open {
    for changes in open.points.map(point => point.changes) + [open.changes] {
      if other != name and changes.any((_, contents) => key_in(contents) == key) {
        fail Refusal.key_held(key, other)
      }
    }
  }
}

fn Model.check_size(self, key: RowKey?, text: Text) {
  bytes = bytes_of(home_cell(key, text)) - 8
  if bytes > @page_size - 16 { fail Refusal.too_large(bytes, @page_size - 16) }
}

// Whatever counted under a renamed row's former name counts under its new key too, in place of what
// was read under that key on the row's number.
fn Model.pass_on_reads(edit self, name: Text) {
  before = copy self
  for key, former in before.open[name].former {
    row = before.find(before.open[name].changes, key) else continue
    for reader, open in before.open {
      followed = open.reads.filter(read => read.0 == former)
      if followed.is_empty() { continue }
      @open[reader].reads.retain(((under, number, _)) => under != :key(key) or number != row)
      for (_, number, text) in followed { _ = @open[reader].reads.add((:key(key), number, text)) }
    }
  }
}

pub fn Model.run(edit self, name: Text, statement: Statement) -> Answer {
  @check(name, statement)
  match statement {
    :begin => @open[name] = Open { points: [Point { savepoint: none, changes: Map() }] }
    :insert(text, page, key) => {
      placement = @insert(name, text, page, key)
      @open[name].took_hold[placement.row] = statement
      return :placed(placement)
    }
    :read(named) => return :row(@fetch(name, @number(name, named)))
    :list(prefix) => {
      found = @all_addresses().filter(at => @key(name, at) is some(key) and key.starts_with(prefix))
      in_order = found.sorted_by(at => @key(name, at) else panic("it has one"))
      return :listed(in_order.map(at => @fetch(name, at)))
    }
    :update(named, text) => {
      row = @number(name, named)
      @open[name].took_hold[row] = statement
      return :placed(@update(name, row, @key(name, row), text))
    }
    :rename(named, key) => {
      row = @number(name, named)
      var former = @name_of(name, row)
      if former is :key(had) and @open[name].former.swap_remove(had) is some(first) {
        former = first
      }

      @open[name].former[key] = former
      if @holder(row) != name { @open[name].took_hold[row] = statement }
      return :placed(@update(name, row, key, @read(name, row) else panic("checked")))
    }
    :delete(named) => {
      row = @number(name, named)
      key = @key(name, row)
      if @guest(name, row) is some(guest) { @put(name, guest, none) }
      @put(name, row, none)
      return :deleted(row, key)
    }
    :savepoint(savepoint) => {
      Open { changes, took_hold, former, .. } = copy @open[name]
      @open[name].points.push(Point { savepoint, changes, took_hold, former })
    }
    :roll_back_to(savepoint) => {
      edit open = @open[name]
      while open.points.last()?.savepoint != savepoint { _ = open.points.pop() }
      open.changes = open.points[open.points.size - 1].changes
      open.took_hold = open.points[open.points.size - 1].took_hold
      open.former = open.points[open.points.size - 1].former
    }
    :release(savepoint) => {
      while @open[name].points.pop()?.savepoint != savepoint {}
      for address, contents in copy @open[name].changes { @put(name, address, contents) }
    }
    :commit => {
      @pass_on_reads(name)
      for address, contents in @open.swap_remove(name)?.changes else Map() {
        if contents is some(kept) {
          @committed[address] = kept
        } else {
          _ = @committed.swap_remove(address)
        }
      }
    }
    :roll_back => _ = @open.swap_remove(name)
  }

  :done
}

// Everyone who has a change that a recovery would have to undo.
pub fn Model.holders(self) -> List<Text> {
  Set.of(@all_addresses().filter_map(at => @holder(at))).keys().sorted()
}
