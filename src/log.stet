// The bytes of the log: a salt, and then records.
//
//     salt     u32, chosen anew for each log
//     record   u64 length, u32 checksum of the length, u32 checksum of the contents, contents
//
// Every checksum starts from the salt, so neither a leftover from an older log nor the text of a
// row can pass for a record.
import crc

pub const salt_bytes = 4
const frame_bytes = 16

// `torn_bytes` is the size of the unfinished record at the end, if there is one.
pub data Contents { records: List<[u8]>, torn_bytes: Size }

// A log is created whole, with its first record.
pub fn start(salt: u32, first: [u8]) -> List<u8> { concat([salt.le_bytes(), frame(salt, first)]) }

pub fn frame(salt: u32, record: [u8]) -> List<u8> {
  length = u64(record.size).le_bytes()
  concat([length, crc.crc32c(salt, length).le_bytes(), crc.crc32c(salt, record).le_bytes(), record])
}

// Returns none if the log is damaged. Each record is synced before the next is begun, so a crash
// can only spoil the last. A bad record that has anything after it is therefore damage.
pub fn parse(log: [u8]) -> Contents? {
  salt = try log.le32(0)
  var records = List<[u8]>(), end = salt_bytes
  while record_at(log, salt, end) is some(record) {
    records.push(record)
    end += frame_bytes + record.size
  }

  if records.is_empty() { return none }

  // The bad record's frame says where it ends. If that's spoiled too, look for a whole record.
  if length_at(log, salt, end) is some(length) and end + frame_bytes + length < log.size {
    return none
  }

  for later in end..log.size {
    if record_at(log, salt, later) is not none { return none }
  }

  Contents { records, torn_bytes: log.size - end }
}

fn record_at(log: [u8], salt: u32, at: Size) -> [u8]? {
  length = try length_at(log, salt, at)
  record = try log.slice(at + frame_bytes, at + frame_bytes + length)
  if log.le32(at + 12) == crc.crc32c(salt, record) { record } else { none }
}

// The length that a frame gives, if that part of it is intact.
fn length_at(log: [u8], salt: u32, at: Size) -> Size? {
  length = try Size.of(try log.le64(at))
  if length > 0 and log.le32(at + 8) == crc.crc32c(salt, log[at..at + 8]) { length } else { none }
}
