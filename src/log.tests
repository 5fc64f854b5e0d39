const first_end = 4 + 16 + 3

fn two_records() -> List<u8> { start(7, "one") + frame(7, "second") }

fn texts(log: [u8]) -> List<Text>? { (try parse(log)).records.map(record => record.utf8_lossy()) }

test "records are read back in order" { expect texts(two_records()) == ["one", "second"] }

test "a last record that's cut short, or ends in zeros, is dropped" {
  whole = two_records()
  for end in first_end..whole.size {
    expect texts(whole[..end]) == ["one"] and parse(whole[..end])?.torn_bytes == end - first_end
    expect texts(concat([whole[..end], List.filled(whole.size - end, u8(0))])) == ["one"]
  }
}

test "a record from an older log isn't replayed" {
  expect texts(start(7, "one") + frame(8, "stale")) == ["one"]
}

test "damage before the last record is reported" {
  log = two_records() + frame(7, "third")
  for at in 0..two_records().size {
    var damaged = copy log
    damaged[at] ^= 0x10
    expect parse(damaged) is none
  }

  for end in 0..first_end { expect parse(log[..end]) is none }
}
