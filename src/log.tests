import random

const first_end = 4 + 16 + 3

fn two_records() -> List<u8> { start(7, "one") + frame(7, "second") }

fn texts(log: [u8]) -> List<Text>? { (try parse(log)).records.map(record => record.utf8_lossy()) }

test "records are read back in order" { expect texts(two_records()) == ["one", "second"] }

test "a last record that's cut short, or ends in zeros, is dropped" {
  whole = two_records()
  for end in first_end..whole.size {
    expect texts(whole[..end]) == ["one"] and parse(whole[..end])?.torn_bytes == end - first_end
    expect texts(concat([whole[..end], List.filled(whole.size - end, u8(0))])) == ["one"]
  }
}

test "a record from an older log isn't replayed" {
  expect texts(start(7, "one") + frame(8, "stale")) == ["one"]
}

test "damage before the last record is reported" {
  log = two_records() + frame(7, "third")
  for at in 0..two_records().size {
    var damaged = copy log
    damaged[at] ^= 0x10
    expect parse(damaged) is none
  }

  for end in 0..first_end { expect parse(log[..end]) is none }
}

// A log of two to six drawn records, and where each of them starts.
fn drawn_log(edit rng: random.Rng) -> (List<u8>, List<Int>) {
  salt = u32(rng.below(1 << 32))
  var log = copy start(salt, "first"), starts: List<Int> = [salt_bytes]
  for _ in 0..=rng.below(5) {
    starts.push(log.size)
    log.extend(frame(salt, List.filled_by(1 + rng.below(60), _ => u8(rng.below(256)))))
  }

  (log, starts)
}

// Spoils a stretch that begins at `from`, and may cut the log short after that byte.
fn spoil(edit log: List<u8>, from: Int, edit rng: random.Rng) {
  end = if rng.below(2) == 0 { log.size } else { from + 1 + rng.below(log.size - from) }
  has_zeros = rng.below(2) == 0
  log[from] ^= u8(1 + rng.below(255))
  for edit byte in log[from + 1..end] {
    byte = if has_zeros { 0 } else { u8(rng.below(256)) }
  }

  if rng.below(4) == 0 { log.truncate(end) }
}

test "whatever becomes of the last record, only that one is dropped" (seed: Int) {
  var rng = random.new(seed)
  var (log, starts) = drawn_log(edit rng)
  last = starts[starts.size - 1]
  spoil(edit log, last + rng.below(log.size - last), edit rng)
  expect parse(log) is some(contents)
    and contents.records.size == starts.size - 1
    and contents.torn_bytes == log.size - last
}

// The frame is spared, since a log that's lost from a frame onward is just what a crash can leave.
test "damage that begins in any earlier record is reported, however far it goes" (seed: Int) {
  var rng = random.new(seed)
  var (log, starts) = drawn_log(edit rng)
  index = rng.below(starts.size - 1)
  (text_start, next) = (starts[index] + frame_bytes, starts[index + 1])
  spoil(edit log, text_start + rng.below(next - text_start), edit rng)

  // A log that's cut before the next record has no sign left that there was one.
  expect (parse(log) is none) == (index == 0 or log.size > next)
}
