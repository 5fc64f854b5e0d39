// Where each slot and its text are in an image, and why they're found there again.
part of page_image

spec fn filled(cells: [Cell?]) -> Int { cells.count(contents => contents is not none) }

spec fn text_size(contents: Cell?) -> Int {
  if contents is some(:row(text) | :keyed_row((_, text)) | :guest(text)) { text.size } else { 0 }
}

spec fn text_bytes(cells: [Cell?]) -> Int { cells.sum(contents => text_size(contents)) }

spec fn entry_bytes(cells: [Cell?]) -> Int { cells.sum(contents => entry_size(contents)) }

spec fn has_numbers(bytes: [u8], at: Int, tag: Int, wide: Int, narrow: Int) -> Bool {
  0 <= at <= bytes.size - slot_bytes
    and bytes[at] + 256 * bytes[at + 1] == tag
    and bytes[at + 2] + 256 * bytes[at + 3] + 65_536 * bytes[at + 4] + 16_777_216 * bytes[at + 5]
      == wide
    and bytes[at + 6] + 256 * bytes[at + 7] == narrow
}

spec fn has_entry(bytes: [u8], at: Int, slot: Int, kept: Cell, offset: Int) -> Bool {
  match kept {
    :row(text) => has_numbers(bytes, at, 0x4000 + slot, offset, text.size)
    :forward(target) => has_numbers(bytes, at, 0x8000 + slot, target.page, target.slot)
    :guest(text) => has_numbers(bytes, at, 0xc000 + slot, offset, text.size)
    :keyed_row((key, text)) =>
      has_numbers(bytes, at, 0x6000 + slot, offset, text.size) and has_key(bytes, at + 8, key)
    :keyed_forward((key, target)) => has_numbers(bytes, at, 0xa000 + slot, target.page, target.slot)
      and has_key(bytes, at + 8, key)
  }
}

spec fn has_key(bytes: [u8], at: Int, key: RowKey) -> Bool {
  0 <= at < bytes.size and bytes[at] == key.size and appears_at(bytes, key.bytes, at + 1)
}

spec fn has_text(bytes: [u8], kept: Cell, offset: Int) -> Bool {
  if kept is :row(text) | :keyed_row((_, text)) | :guest(text) {
    appears_at(bytes, text.bytes, offset)
  } else {
    true
  }
}

spec fn shows_slot(image: [u8], cells: [Cell?], slot: Int) -> Bool {
  opaque
  some(some(kept)) = cells.get(slot) else return true
  offset = image.size - text_bytes(cells) + text_bytes(cells[..slot])
  has_entry(image, header_bytes + entry_bytes(cells[..slot]), slot, kept, offset)
    and has_text(image, kept, offset)
}

// `body` follows the checksum, and `rows` will be put at `rows_at`.
spec fn has_written(body: [u8], rows: [u8], rows_at: Int, cells: [Cell?], slot: Int) -> Bool {
  opaque
  some(some(kept)) = cells.get(slot) else return true
  has_entry(body, 4 + entry_bytes(cells[..slot]), slot, kept, rows_at + text_bytes(cells[..slot]))
    and has_text(rows, kept, text_bytes(cells[..slot]))
}

proof fn stays_written(
  body: [u8],
  rows: [u8],
  longer_body: [u8],
  longer_rows: [u8],
  rows_at: Int,
  cells: [Cell?],
  slot: Int,
) {
  require has_written(body, rows, rows_at, cells, slot)
  require body.is_prefix_of(longer_body) and rows.is_prefix_of(longer_rows)
  claim has_written(longer_body, longer_rows, rows_at, cells, slot)
}

proof fn written_is_shown(image: [u8], body: [u8], rows: [u8], cells: [Cell?], slot: Int) {
  require has_written(body, rows, image.size - text_bytes(cells), cells, slot)
  require appears_at(image, body, 4) and appears_at(image, rows, image.size - text_bytes(cells))
  claim shows_slot(image, cells, slot)
}

proof fn costs_add_up(cells: [Cell?]) {
  claim cells.sum(contents => cost(contents)) == entry_bytes(cells) + text_bytes(cells)
}

// `slot` is the first from `from` on that isn't empty, and it has `kept`.
spec fn comes_next(cells: [Cell?], from: Int, slot: Int, kept: Cell) -> Bool {
  0 <= from <= slot < cells.size
    and cells[slot] == kept
    and filled(cells[..slot]) == filled(cells[..from])
    and entry_bytes(cells[..slot]) == entry_bytes(cells[..from])
    and every between in from..slot { cells[between] is none }
}

spec fn next_filled(cells: [Cell?], from: Int) -> Int {
  decreases cells.size - from

  if cells.get(from) is some(none) { next_filled(cells, from + 1) } else { from }
}

proof fn next_filled_comes_next(cells: [Cell?], from: Int) {
  require 0 <= from <= cells.size and filled(cells[..from]) < filled(cells)
  decreases cells.size - from
  claim cells.get(next_filled(cells, from)) is some(some(kept))
    and comes_next(cells, from, next_filled(cells, from), kept)

  if cells.get(from) is some(none) { next_filled_comes_next(cells, from + 1) }
}

proof fn rest_is_empty(found: [Cell?], cells: [Cell?]) {
  require found.is_prefix_of(cells) and filled(found) == filled(cells)
  claim is_trimmed(found, cells)
}
