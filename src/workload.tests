// Draws statements for tests. It looks at the model to find rows and room, so that most of them can
// run.
import random
import ./cell { Address, RowKey }
import ./model { Model }
import ./statement { RowName, Statement }

pub const names: List<Text> = ["ann", "bob", "cat"]

// What a drawn script mostly does.
pub type Workload =
  | scarce_bytes              // Rows of all sizes grow and shrink.
  | scarce_slots              // Empty rows come and go under savepoints.
  | shared_rows               // Everyone reads and changes two row numbers.
  | shared_keys               // Everyone inserts, changes and deletes three keys.
  | renames_that_resize_keys  // Rows are renamed to longer and shorter keys.
  | renames_that_reuse_keys   // Rows are renamed to keys that other rows have had.

// Picks a transaction's next statement. Most are ones that it can run, and a few are mistakes.
pub fn pick(plain: Model, name: Text, workload: Workload, edit rng: random.Rng) -> Statement {
  if not plain.open.has(name) and rng.below(10) > 0 { return :begin }
  if workload is :scarce_slots and rng.below(5) > 0 {
    return pick_to_hold_slots(plain, name, edit rng)
  }

  if workload is :shared_rows and rng.below(10) > 0 { return pick_to_share_rows(edit rng) }
  if workload is :shared_keys and rng.below(10) > 0 { return pick_to_share_keys(edit rng) }
  if workload is :renames_that_resize_keys and rng.below(20) > 0 {
    return pick_to_resize_keys(plain, name, edit rng)
  }

  if workload is :renames_that_reuse_keys and rng.below(20) > 0 {
    return pick_to_reuse_keys(plain, name, edit rng)
  }

  rows = plain.all_addresses().filter(at => plain.read(name, at) is not none)
  stray = Address { page: rng.below(plain.page_count + 1), slot: rng.below(4) }
  number = if rows.is_empty() or rng.below(12) == 0 { stray } else { rows[rng.below(rows.size)] }
  row = RowName.number(number)
  text = "{rng.below(10)}".repeat(rng.below([3, 20, plain.page_size - 14][rng.below(3)]))
  savepoint = "s{rng.below(3)}"

  match rng.below(40) {
    0..=8 if rows.size < 10 =>
      :insert(text, if rng.below(2) == 0 { stray.page } else { none }, none)
    0..=17 => :update(row, text)
    18..=23 => :delete(row)
    24 => :read(row)
    25..=29 => :savepoint(savepoint)
    30..=32 => :roll_back_to(savepoint)
    33..=34 => :release(savepoint)
    35..=37 => :commit
    38 => :roll_back
    else => :begin
  }
}

// Slots only run out before bytes do if a transaction's savepoints have their rows in different
// slots. So ann fills page 0 with empty rows, and deletes some before each savepoint. The others
// ask that page for a slot, and give back what they get.
fn pick_to_hold_slots(plain: Model, name: Text, edit rng: random.Rng) -> Statement {
  if plain.page_count == 0 { return :insert("", none, none) }
  own = plain.addresses(0)
    .filter(at => plain.read(name, at) is not none and (plain.holder(at) else name) == name)
  is_hoarder = name == "ann" or rng.below(4) == 0
  if own.is_empty() or (plain.vacancy(name, 0) is none) != is_hoarder and rng.below(3) > 0 {
    return :insert("", 0, none)
  }

  has_changed = plain.open.get(name) is some(open) and open.points.last()?.changes != open.changes
  if is_hoarder and has_changed and plain.room(name, 0) >= 8 and rng.below(2) == 0 {
    return :savepoint("s{rng.below(3)}")
  }

  :delete(:number(own[rng.below(own.size)]))
}

// Everyone reads and changes the same two row numbers. There are few texts, so a row often gets an
// earlier one back. The long ones have to move, or are too large.
fn pick_to_share_rows(edit rng: random.Rng) -> Statement {
  row = RowName.number(Address { page: 0, slot: rng.below(2) })
  text = ["a", "b"][rng.below(2)].repeat([3, 3, 44, 44, 99][rng.below(5)])

  match rng.below(20) {
    0..=4 => :read(row)
    5..=9 => :update(row, text)
    10 => :delete(row)
    11..=12 => :insert(text.first_bytes(3), none, none)
    13 => :savepoint("s0")
    14..=15 => :roll_back_to("s0")
    else => :commit
  }
}

// Everyone adds, deletes and changes rows that have the same few keys, so a key often passes from
// one number to another, and a number from one key to another. The long texts have to move, or are
// too large beside the longest key.
fn pick_to_share_keys(edit rng: random.Rng) -> Statement {
  key: RowKey = ["a", "a-longer", "B"][rng.below(3)]
  number = Address { page: rng.below(3) / 2, slot: rng.below(2) }
  row: RowName = if rng.below(2) == 0 { :number(number) } else { :key(key) }
  text = ["a", "b"][rng.below(2)].repeat([3, 3, 3, 39, 44][rng.below(5)])
  savepoint = "s{rng.below(2)}"

  match rng.below(30) {
    0..=6 => :insert(text, if rng.below(2) == 0 { number.page } else { none }, key)
    7..=9 => :read(row)
    10..=11 => :list(key.first_bytes(rng.below(3)))
    12..=15 => :update(row, text)
    16..=19 => :delete(row)
    20..=22 => :savepoint(savepoint)
    23..=24 => :roll_back_to(savepoint)
    25 => :release(savepoint)
    else => :commit
  }
}

// Everyone reads, renames and changes the same few rows. The keys differ in length, so a rename
// often moves a text, or finds no room.
fn pick_to_resize_keys(plain: Model, name: Text, edit rng: random.Rng) -> Statement {
  key: RowKey = ["a", "B", "a-longer", "c", "a-much-longer-key-than-that"][rng.below(5)]
  rows = plain.all_addresses().filter(at => plain.read(name, at) is not none)
  text = ["a", "b"][rng.below(2)].repeat([1, 5, 5, 12, 30][rng.below(5)])
  if rows.size <= rng.below(3) { return :insert(text, none, [none, some(key)][rng.below(2)]) }
  number = rows[rng.below(rows.size)]
  var row = RowName.number(number)
  if plain.key(name, number) is some(own) and rng.below(3) > 0 { row = :key(own) }
  savepoint = "s{rng.below(2)}"

  // Ann's transactions are long, so the others' commits overtake her reads.
  match rng.below(if name == "ann" { 25 } else { 34 }) {
    0..=6 => :rename(row, key)
    7..=11 => :update(row, text)
    12..=14 => :read(row)
    15 => :list("")
    16 => :delete(row)
    17 => :insert(text, none, key)
    18..=19 => :savepoint(savepoint)
    20..=21 => :roll_back_to(savepoint)
    22 => :release(savepoint)
    23 => :roll_back
    else => :commit
  }
}

// Bob deletes, inserts and renames rows that have the same few keys and texts, so a key passes from
// row to row. The others read the rows, and mostly undo their changes and stay open.
fn pick_to_reuse_keys(plain: Model, name: Text, edit rng: random.Rng) -> Statement {
  key: RowKey = ["a", "b", "c", "d"][rng.below(4)]
  rows = plain.all_addresses().filter(at => plain.read(name, at) is not none)
  text = ["x", "y"][rng.below(2)]
  if name == "bob" and rows.size <= rng.below(4) {
    return :insert(text, none, if rng.below(6) == 0 { none } else { key })
  }

  if rows.is_empty() { return :list("") }
  number = rows[rng.below(rows.size)]
  var row = RowName.number(number)
  if plain.key(name, number) is some(own) and rng.below(4) > 0 { row = :key(own) }
  if name == "bob" {
    return match rng.below(16) {
      0..=5 => :rename(row, key)
      6..=7 => :delete(row)
      8..=9 => :update(row, text)
      10 => :savepoint("s{rng.below(2)}")
      11 => [Statement.roll_back_to("s0"), :release("s1")][rng.below(2)]
      else => :commit
    }
  }

  open = plain.open.get(name) else return :begin
  if open.points.size == 1 { return :savepoint("start") }
  if not open.changes.is_empty() and rng.below(4) > 0 { return :roll_back_to("start") }
  match rng.below(30) {
    0..=1 => :list("")
    2..=4 => :read(row)
    5..=7 => :rename(row, key)
    8 => :commit
    else => :update(row, text)
  }
}
