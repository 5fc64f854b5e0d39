// What a page holds, and how many bytes that takes.
import bytes { Bytes }

pub const header_bytes = 8
pub const slot_bytes = 8

// The largest size leaves every offset and slot number room in the 16 bits that a page gives it.
pub type PageSize = Int where 64 <= it <= 32_768, "must be from 64 to 32768"
pub type PageNumber = Int where 0 <= it < 1 << 32
pub type SlotNumber = Int where 0 <= it < 1 << 16

// A row's number, which is written as PAGE:SLOT. It stays the same until the row is deleted.
pub data Address { page: PageNumber, slot: SlotNumber }

pub Address is Bytes

Address is Shown {
  fn text(self) -> Text { "{@page}:{@slot}" }
}

// A row's key, without the @ that it's written with.
pub type RowKey = Text where 1 <= it.size <= 40

// A row that outgrows its page becomes a `guest` of another, and leaves a `forward` in its slot.
// A forward takes only the slot and the key, so there is room for one unless the key grows.
//
// The keyed cases are separate, and boxed, so that a row without a key pays nothing for them in
// memory or in the log. Use the functions below to treat both kinds alike.
pub type Cell =
  | row(Text)
  | forward(Address)
  | guest(Text)
  | keyed_row(Box<(RowKey, Text)>)
  | keyed_forward(Box<(RowKey, Address)>)

pub fn new_row(take key: RowKey?, take text: Text) -> Cell {
  if key is some(given) { :keyed_row(Box.of((given, text))) } else { :row(text) }
}

pub fn new_forward(take key: RowKey?, target: Address) -> Cell {
  if key is some(given) { :keyed_forward(Box.of((given, target))) } else { :forward(target) }
}

pub fn key_of(contents: Cell?) -> RowKey? {
  if contents is some(:keyed_row((key, _))) | some(:keyed_forward((key, _))) { key } else { none }
}

// Where a forward leads.
pub fn target_of(contents: Cell?) -> Address? {
  if contents is some(:forward(at)) | some(:keyed_forward((_, at))) { at } else { none }
}

// A key's bytes include its @.
pub fn key_bytes(key: RowKey?) -> Int {
  if key is some(given) { 1 + given.size } else { 0 }
}

// The bytes that a slot's contents take on its page. A slot that's empty takes none.
pub fn cost(contents: Cell?) -> Int {
  match contents {
    none => 0
    some(:forward(_)) => slot_bytes
    some(:row(text)) | some(:guest(text)) => slot_bytes + text.size
    some(:keyed_forward((key, _))) => slot_bytes + 1 + key.size
    some(:keyed_row((key, text))) => slot_bytes + 1 + key.size + text.size
  }
}

// A page has a slot number for each row that it could hold, if they were all empty.
pub fn slot_count(size: PageSize) -> Int {
  // No row is left without a slot for lack of numbers, however small the rows are.
  claim header_bytes + (result + 1) * cost(:row("")) > size

  (size - header_bytes) / slot_bytes
}

pub fn max_row_bytes(size: PageSize) -> Int { size - header_bytes - slot_bytes }

expect cost(none) == 0 and cost(:row("")) == 8 and cost(:guest("thé")) == 12
expect cost(:forward(Address { page: 7, slot: 1 })) == 8
expect cost(new_row("cart-9", "tea")) == 18
expect cost(new_forward("cart-9", Address { page: 7, slot: 1 })) == 15
expect slot_count(64) == 7 and max_row_bytes(64) == 48
