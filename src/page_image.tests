fn sample() -> List<Cell?> {
  [:row("thé"), none, :forward(Address { page: 70_000, slot: 3 }), :guest("ab")]
}

test "slots are at the front, and rows at the back" {
  image = encode(5, 64, sample())
  expect image[4..32] == [
    3, 0, 0, 0, 0, 0x40, 58, 0, 0, 0, 4, 0, 2, 0x80, 0x70, 0x11, 1, 0, 3, 0, 3, 0xc0, 62, 0, 0, 0,
    2, 0,
  ]
  expect image[32..58].all(byte => byte == 0) and image[58..] == "théab".bytes
}

fn keyed_sample() -> List<Cell?> {
  [new_row("k", "tea"), new_forward("ab", Address { page: 7, slot: 3 }), :row("x")]
}

test "a key follows its slot" {
  image = encode(5, 64, keyed_sample())
  expect image[8..18] == [0, 0x60, 60, 0, 0, 0, 3, 0, 1, 'k']
  expect image[18..29] == [1, 0xa0, 7, 0, 0, 0, 3, 0, 2, 'a', 'b']
  expect image[29..37] == [2, 0x40, 63, 0, 0, 0, 1, 0] and image[60..] == "teax".bytes
  expect decode(5, 64, image) == keyed_sample()
}

test "the longest key and its text can fill a page" {
  size = each(64, 32_768)
  cells: List<Cell?> = [new_row("k".repeat(40), "x".repeat(size - 57))]
  expect decode(0, size, encode(0, size, cells)) == cells
}

test "whatever the accounts say will fit is read back" (cells: List<Cell?>, spare: u8) {
  var kept = cells
  while kept.last() is some(none) { _ = kept.pop() }
  used = header_bytes + kept.sum(contents => cost(contents))
  size = max(max(64, used + spare % 2), header_bytes + kept.size * slot_bytes)
  if size > 32_768 { return }
  expect decode(9, size, encode(9, size, kept)) == kept
}

test "the largest page can be all slots, or all one row" {
  slots = List<Cell?>.filled(4095, :row(""))
  expect decode(0, 32_768, encode(0, 32_768, slots)) == slots
  one: List<Cell?> = [:row("x".repeat(32_752))]
  expect decode(0, 32_768, encode(0, 32_768, one)) == one
}

test "a changed byte, a short page and another page's image are all noticed" {
  image = encode(5, 64, sample())
  expect decode(4, 64, image) is none and decode(5, 64, image[..63]) is none
  for at in 0..64 {
    var damaged = copy image
    damaged[at] ^= 1
    expect decode(5, 64, damaged) is none
  }
}

test "nonsense with a good checksum doesn't crash the reader" (at: u8, byte: u8) {
  var body = copy encode(5, 64, if each(false, true) { keyed_sample() } else { sample() })[4..]
  body[Int(at) % body.size] = byte
  _ = decode(5, 64, concat([checksum(5, body).le_bytes(), body]))
}
