// A page as bytes. Numbers are little-endian.
//
//     header   u32 checksum of the page's number and the bytes that follow, u32 count of slots
//     slots    u16 kind << 14 | slot number, and then
//                for a row or a guest: u32 offset, u16 length
//                for a forward:        u32 page,   u16 slot
//     zeros    the reserved bytes and the free ones
//     rows     packed against the end of the page
//
// Each slot carries its number, so an empty one is left out and takes no room. That makes the
// accounts exact: what one transaction needs never depends on which slots the others are using.
import crc
import ./cell { Address, Cell, PageNumber, PageSize, cost, header_bytes, slot_bytes, slot_count }

const row_kind = 1
const forward_kind = 2
const guest_kind = 3
const kind_shift = 14

// `cells` has the contents of each slot, by number.
pub fn encode(number: PageNumber, size: PageSize, cells: [Cell?]) -> List<u8> {
  require cells.size <= slot_count(size)

  var body = List<u8>(), rows = List<u8>()
  row_bytes = cells.sum(contents => if contents is none { 0 } else { cost(contents) - slot_bytes })
  body.put_le32(u32(cells.count(contents => contents is not none)))
  for slot, contents in cells {
    some(kept) = contents else continue
    (kind, wide, narrow) = match kept {
      :row(text) => (row_kind, size - row_bytes + rows.size, text.size)
      :guest(text) => (guest_kind, size - row_bytes + rows.size, text.size)
      :forward(target) => (forward_kind, target.page, target.slot)
    }

    body.put_le16(u16((kind << kind_shift) | slot))
    body.put_le32(u32(wide))
    body.put_le16(u16(narrow))
    if kept is :row(text) | :guest(text) { rows.extend(text) }
  }

  body.grow_by(size - 4 - body.size - rows.size, 0)
  body.extend(rows)
  concat([checksum(number, body).le_bytes(), body])
}

// Returns none if the image is damaged, or belongs to another page.
pub fn decode(number: PageNumber, size: PageSize, image: [u8]) -> List<Cell?>? {
  if image.size != size or image.le32(0) != checksum(number, image[4..]) { return none }

  var cells = List<Cell?>()
  for index in 0..Int(try image.le32(4)) {
    at = header_bytes + index * slot_bytes
    tag = Int(try image.le16(at))
    wide = Int(try image.le32(at + 2))
    narrow = Int(try image.le16(at + 6))
    slot = tag & ((1 << kind_shift) - 1)
    if slot < cells.size or slot >= slot_count(size) { return none }

    cells.grow_to(slot, none)
    cells.push(match tag >> kind_shift {
      page_image.row_kind => :row(try text_at(image, wide, narrow))
      page_image.guest_kind => :guest(try text_at(image, wide, narrow))
      page_image.forward_kind => :forward(Address { page: wide, slot: narrow })
      else => return none
    })
  }

  cells
}

fn text_at(image: [u8], offset: Int, length: Int) -> Str? {
  (try image.slice(offset, offset + length)).utf8()
}

fn checksum(number: PageNumber, body: [u8]) -> u32 {
  crc.crc32c(crc.crc32c(0, u32(number).le_bytes()), body)
}
