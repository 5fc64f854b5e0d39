// A page as bytes. Numbers are little-endian.
//
//     header   u32 checksum of the page's number and the bytes that follow, u32 count of slots
//     slots    u16 kind << 14 | has a key << 13 | slot number, and then
//                for a row or a guest: u32 offset, u16 length
//                for a forward:        u32 page,   u16 slot
//              and then any key, with its length as a u8 in place of its @
//     zeros    the reserved bytes and the free ones
//     rows     packed against the end of the page
//
// Each slot carries its number, so an empty one is left out and takes no room. That makes the
// accounts exact: what one transaction needs never depends on which slots the others are using.
part page_image_lemmas

import crc
import ./cell {
  Address, Cell, PageNumber, PageSize, RowKey, cost, header_bytes, key_bytes, key_of, new_forward,
  new_row, slot_bytes, slot_count,
}

const row_kind = 1
const forward_kind = 2
const guest_kind = 3
const kind_shift = 14
const key_flag = 1 << 13

// The image has these cells, in the layout that's described above.
pub spec fn shows(image: [u8], number: PageNumber, size: PageSize, cells: [Cell?]) -> Bool {
  image.size == size
    and cells.size <= slot_count(size)
    and image.le32(0) == crc.crc32c_of(crc.crc32c_of(0, u32(number).le_bytes()), image[4..])
    and image.le32(4) is some(count)
    and Int(count) == filled(cells)
    and every slot in 0..cells.size { shows_slot(image, cells, slot) }
}

// The two lists differ only in that `short` may lack some empty slots at the end.
pub spec fn is_trimmed(short: [Cell?], cells: [Cell?]) -> Bool {
  short.size <= cells.size and every slot in 0..cells.size {
    cells[slot] == if slot < short.size { short[slot] } else { none }
  }
}

// `cells` has the contents of each slot, by number.
pub fn encode(number: PageNumber, size: PageSize, cells: [Cell?]) -> List<u8> {
  require cells.size <= slot_count(size)
  proved require header_bytes + cells.sum(contents => cost(contents)) <= size
  claim shows(result, number, size, cells)

  var body = List<u8>(), rows = List<u8>()
  row_bytes = cells.sum(contents => cost(contents) - entry_size(contents))
  body.put_le32(u32(cells.count(contents => contents is not none)))
  prove row_bytes == text_bytes(cells)
  spec start = body
  for slot, contents in cells {
    invariant body.size == 4 + entry_bytes(cells[..slot]) and body[..4] == start
    invariant rows.size == text_bytes(cells[..slot])
    invariant every done in 0..slot { has_written(body, rows, size - row_bytes, cells, done) }

    some(kept) = contents else continue
    spec body_before = body
    spec rows_before = rows
    put_entry(edit body, slot, kept, size - row_bytes + rows.size)
    if kept is :row(text) | :keyed_row((_, text)) | :guest(text) { rows.extend(text) }
    prove every done in 0..slot { has_written(body, rows, size - row_bytes, cells, done) } by {
      stays_written(body_before, rows_before, body, rows, size - row_bytes, cells, done)
    }

    prove has_written(body, rows, size - row_bytes, cells, slot)
  }

  spec entries = body
  proof costs_add_up(cells)
  body.grow_by(size - 4 - body.size - rows.size, 0)
  body.extend(rows)
  image = concat([checksum(number, body).le_bytes(), body])
  prove image.size == size and image[4..] == body
  prove appears_at(image, entries, 4)
  prove appears_at(image, rows, size - row_bytes)
  prove every slot in 0..cells.size { shows_slot(image, cells, slot) } by {
    written_is_shown(image, entries, rows, cells, slot)
  }

  image
}

// The bytes that a slot takes at the front of the page.
fn entry_size(contents: Cell?) -> Int {
  if contents is none { 0 } else { slot_bytes + key_bytes(key_of(contents)) }
}

// `offset` is where the cell's text goes, if it has any.
fn put_entry(edit body: List<u8>, slot: Size, kept: Cell, offset: Int) {
  require slot < key_flag
  claim body.size == old body.size + entry_size(kept) and (old body).is_prefix_of(body)
  claim has_entry(body, old body.size, slot, kept, offset)

  (kind, wide, narrow) = match kept {
    :row(text) | :keyed_row((_, text)) => (row_kind, offset, text.size)
    :guest(text) => (guest_kind, offset, text.size)
    :forward(target) | :keyed_forward((_, target)) => (forward_kind, target.page, target.slot)
  }

  key = key_of(kept)
  body.put_le16(u16((kind << kind_shift) + (if key is none { 0 } else { key_flag }) + slot))
  body.put_le32(u32(wide))
  body.put_le16(u16(narrow))
  if key is some(given) {
    body.push(u8(given.size))
    body.extend(given)
  }
}

// Returns none if the image is damaged, or belongs to another page.
pub fn decode(number: PageNumber, size: PageSize, image: [u8]) -> List<Cell?>? {
  claim if result is some(found) { found.size <= slot_count(size) }
  claim every cells: List<Cell?> {
    if shows(image, number, size, cells) { result is some(found) and is_trimmed(found, cells) }
  }

  if image.size != size or image.le32(0) != checksum(number, image[4..]) { return none }

  var found = List<Cell?>(), at = header_bytes
  for index in 0..Int(try image.le32(4)) {
    invariant found.size <= slot_count(size)
    invariant every cells: List<Cell?> {
      if shows(image, number, size, cells) { found.is_prefix_of(cells) and filled(found) == index }
    }

    invariant at == header_bytes + entry_bytes(found)

    entry = read_entry(image, at)
    prove every cells: List<Cell?> {
      if shows(image, number, size, cells) {
        entry is some((slot, kept)) and comes_next(cells, found.size, slot, kept)
      }
    } by {
      next_filled_comes_next(cells, found.size)
      prove shows_slot(image, cells, next_filled(cells, found.size))
    }

    (slot, kept) = try entry
    if slot < found.size or slot >= slot_count(size) { return none }
    at += entry_size(kept)
    spec before = found
    found.grow_to(slot, none)
    found.push(kept)
    prove every cells: List<Cell?> {
      if shows(image, number, size, cells) {
        found.is_prefix_of(cells) and filled(found) == index + 1
      }
    } by {
      prove comes_next(cells, before.size, slot, kept)
      prove found == cells[..slot + 1]
      prove before == cells[..before.size]
    }
  }

  prove every cells: List<Cell?> {
    if shows(image, number, size, cells) { is_trimmed(found, cells) }
  } by {
    rest_is_empty(found, cells)
  }

  found
}

// The checksum that a whole image carries, which tells it from the page's other versions.
pub fn checksum_in(image: [u8]) -> u32 { image.le32(0) else panic("an image has a header") }

// Returns a slot's number and its contents.
fn read_entry(image: [u8], at: Int) -> (Int, Cell)? {
  claim every slot: Size, kept: Cell, offset: Int {
    if slot < key_flag
        and has_entry(image, at, slot, kept, offset)
        and has_text(image, kept, offset) {
      result is some(entry) and entry.0 == slot and entry.1 == kept
    }
  }

  tag = Int(try image.le16(at))
  wide = Int(try image.le32(at + 2))
  narrow = Int(try image.le16(at + 6))
  key = if (tag & key_flag) == 0 { none } else { some(try key_at(image, at + slot_bytes)) }
  kept: Cell = match tag >> kind_shift {
    page_image.row_kind => new_row(key, try text_at(image, wide, narrow))
    page_image.guest_kind if key is none => :guest(try text_at(image, wide, narrow))
    page_image.forward_kind => new_forward(key, Address { page: wide, slot: narrow })
    else => return none
  }

  (tag & (key_flag - 1), kept)
}

fn key_at(image: [u8], at: Int) -> RowKey? {
  RowKey.of(try text_at(image, at + 1, try image.get(at)))
}

fn text_at(image: [u8], offset: Int, length: Int) -> Str? {
  (try image.slice(offset, offset + length)).utf8()
}

fn checksum(number: PageNumber, body: [u8]) -> u32 {
  crc.crc32c(crc.crc32c(0, u32(number).le_bytes()), body)
}
