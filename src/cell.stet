// What a page holds, and how many bytes that takes.
import bytes { Bytes }

pub const header_bytes = 8
pub const slot_bytes = 8

// The largest size leaves every offset and slot number room in the 16 bits that a page gives it.
pub type PageSize = Int where 64 <= it <= 32_768, "must be from 64 to 32768"
pub type PageNumber = Int where 0 <= it < 1 << 32
pub type SlotNumber = Int where 0 <= it < 1 << 16

// A row's number, which is written as PAGE:SLOT. It stays the same until the row is deleted.
pub data Address { page: PageNumber, slot: SlotNumber }

pub Address is Bytes

Address is Shown {
  fn text(self) -> Text { "{@page}:{@slot}" }
}

// A row that outgrows its page becomes a `guest` of another, and leaves a `forward` in its slot.
// A forward fits inside the slot, so there is always room for one.
pub type Cell = row(Text) | forward(Address) | guest(Text)

// The bytes that a slot's contents take on its page. A slot that's empty takes none.
pub fn cost(contents: Cell?) -> Int {
  match contents {
    none => 0
    some(:forward(_)) => slot_bytes
    some(:row(text)) | some(:guest(text)) => slot_bytes + text.size
  }
}

// A page has a slot number for each row that it could hold, if they were all empty.
pub fn slot_count(size: PageSize) -> Int {
  // No row is left without a slot for lack of numbers, however small the rows are.
  claim header_bytes + (result + 1) * cost(:row("")) > size

  (size - header_bytes) / slot_bytes
}

pub fn max_row_bytes(size: PageSize) -> Int { size - header_bytes - slot_bytes }

expect cost(none) == 0 and cost(:row("")) == 8 and cost(:guest("thé")) == 12
expect cost(:forward(Address { page: 7, slot: 1 })) == 8
expect slot_count(64) == 7 and max_row_bytes(64) == 48
