// The log as a file. Loading a store only reads it. A run adds only to a log that it has started
// itself, and cuts that down by starting another in its place.
import io
import ./log
import ./store_folder { StoreFolder }
import ./store_problem { Problem }

// A log as this command last read it or left it, by which to tell if anyone has replaced it.
pub type KnownLog { file: io.File, salt: u32, size: Int }

// `size_at_cut` is the size that the log was started with, when it had just its first record.
pub type LogWriter { pub readonly known: KnownLog, size_at_cut: Int }

// Opens the log only to read, and returns its bytes too.
pub fn read(home: StoreFolder) -> (KnownLog, List<u8>) {
  file = home.folder.open(home.log)
  contents = file.read_all()
  salt = contents.le32(0) else fail Problem.damaged_log
  (KnownLog { file, salt, size: contents.size }, contents)
}

// Fails if another log has been moved into this one's place, or copied over it.
pub fn KnownLog.check(self, home: StoreFolder) {
  home.check_still_has(home.log, @file)
  if @file.size() != @size or @file.read_exact(0, log.salt_bytes)?.le32(0) != @salt {
    fail Problem.replaced
  }
}

// Saves a log that has just this record, in place of any that was there.
pub fn LogWriter.start(home: StoreFolder, first: [u8]) -> LogWriter {
  salt = u32(Random.below(1 << 32))
  contents = log.start(salt, first)
  home.folder.save(home.log, contents)
  file = home.folder.open_to_write(home.log, create: false)
  LogWriter { known: KnownLog { file, salt, size: contents.size }, size_at_cut: contents.size }
}

pub fn LogWriter.frame(self, record: [u8]) -> List<u8> { log.frame(@known.salt, record) }

// Adds a record that `frame` has framed, and syncs it.
pub fn LogWriter.append(edit self, home: StoreFolder, framed: [u8]) {
  @known.file.write_at(@known.size, framed)
  @known.file.sync() catch e {
    // No later sync would save this record, so cut it off before anyone reads it from the cache.
    // That takes a new handle, and if it fails too, the first failure is the one to report.
    home.reopen(home.log, @known.file).resize(@known.size) catch _ {}
    fail e
  }

  @known.size += framed.size
}

pub fn LogWriter.bytes_since_cut(self) -> Int { @known.size - @size_at_cut }

// A cut copies every page that has changes to undo. Waiting for this keeps a large open transaction
// from being copied again and again.
pub fn LogWriter.has_doubled(self) -> Bool { @bytes_since_cut() >= @size_at_cut }
