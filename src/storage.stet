// A store's two files, in a folder of their own.
//
// `pages` holds each page's image, in order. `log` holds the pages that have been saved since the
// last checkpoint, with their undo, and those take the place of what's in `pages`. An image is only
// written to `pages` once the log has it, so a torn write there is never read. The log also has the
// checksum of each page that it leaves to `pages`, so a copy from another time is never read
// either.
import bytes { Bytes }
import io
import ./cell { PageNumber, PageSize }
import ./keys { Keys, SharedKey }
import ./log
import ./page { Page }
import ./page_image
import ./pages { Pages }
import ./rows
import ./saved_page { SavedPage }

const lock_wait = 10s
const pages_between_checkpoints = 1000

// `synced_count` is the number of pages at the last checkpoint. Every later page is in the log.
data Extent { page_size: PageSize, page_count: Size = 0, synced_count: Size = 0 }

// One record of the log, which takes effect whole or not at all. Only a log's first record has
// `checksums`, by page number, and not even that if an earlier version wrote it.
data Batch { extent: Extent, pages: List<SavedPage> = [], checksums: List<u32>? = none }

Batch is Bytes { is_saved = true }

pub type Problem = exists | missing | in_use | damaged_log | damaged_page(PageNumber) | mismatch

// What had to be put right when the store was opened.
pub data Recovery { rolled_back: List<Text> = [], torn_bytes: Size = 0 }

// The committed state. `logged` has the pages that `pages` can't be trusted for.
data Loaded {
  pages: Pages,
  keys: Keys,
  recovery: Recovery,
  extent: Extent,
  logged: List<PageNumber>,
  checksums: List<u32>,
}

type LogFile { file: io.File, salt: u32, size: Int, first_size: Int }

pub program_only type Storage {
  folder: Path,
  _lock: io.Lock,
  log_file: LogFile,
  extent: Extent,
  logged: Map<PageNumber, SavedPage>,
  checksums: List<u32>,  // By page number. Those of the logged pages may be out of date.
  // The pages at the last save, or as they were loaded.
  pub readonly last_saved: ProofOnly<List<Page>>,
}

pub fn create(folder: Path, page_size: PageSize) {
  io.make_folders(folder)
  _lock = lock_folder(folder, shared: false)
  if io.exists("{folder}/log") { fail Problem.exists }
  if io.open_to_write("{folder}/pages").size() > 0 { fail Problem.exists }
  _ = replace_log(folder, Batch { extent: Extent { page_size } })
}

// Reads what's committed, and leaves the files as they are.
pub fn read(folder: Path) -> (Pages, Keys, Recovery) {
  claim if succeeds {
    result.0.is_settled() and rows.are_whole(result.0) and result.1.describes(result.0)
  }

  _lock = lock_store(folder, shared: true)

  // A run that was killed may have left a commit that's only in the system's cache.
  io.sync_all(["{folder}/log", folder]) catch io.Error { reason: :read_only | :unsupported, .. } {}
  loaded = load(folder)
  (take loaded.pages, take loaded.keys, take loaded.recovery)
}

// Opens a store for this run alone, and rolls back whatever an earlier run left open.
pub fn open(folder: Path) -> (Storage, Pages, Keys, Recovery) {
  claim if succeeds {
    result.1.is_settled() and rows.are_whole(result.1) and result.2.describes(result.1)
  }

  claim if succeeds { identical(result.0.last_saved, result.1.all) }

  lock = lock_store(folder, shared: false)
  Loaded { pages, keys, recovery, extent, logged, checksums } = take load(folder)
  batch = Batch { ..batch_of(extent, pages, logged), checksums }

  // The log is always written afresh. If an earlier run's sync failed, then what was just read may
  // be in the system's cache and not on the disk, and nothing may be built on that.
  var storage = Storage {
    folder,
    _lock: lock,
    log_file: replace_log(folder, batch),
    extent,
    logged: Map.of(batch.pages, saved => (saved.number, saved)),
    checksums,
    last_saved: proof_only(pages.all),
  }

  storage.checkpoint()
  (storage, pages, keys, recovery)
}

// Makes these pages durable, all or none. After a failure, the run has to end.
pub fn Storage.save(edit self, pages: Pages, changed: [PageNumber]) {
  // No page that differs from the last save is left out.
  proved require every number: PageNumber {
    if pages.all.get(number) is some(page) and not changed.has(number) {
      @last_saved.get(number) is some(was) and identical(page, was)
    }
  }

  claim identical(@last_saved, pages.all)

  // They go in one record, each with its undo, and that's synced after it's written.
  claim if succeeds and not changed.is_empty() {
    io.File.write_at returned _ and io.File.sync returned _
  }

  claim if succeeds {
    after io.File.write_at(_, _, _) returned _ { io.File.sync returned _ }
  }

  claim io.File.write_at.calls.size <= 1
  claim before io.File.write_at(_, _, written) {
    last log.frame returned framed and written == framed
  }

  claim before log.frame(_, record) {
    bytes.try_decode<Batch>(record) is some(batch) and batch.has_saved(pages, changed)
  }

  @last_saved = proof_only(pages.all)
  if changed.is_empty() { return }
  batch = batch_of(@extent, pages, changed)
  record = log.frame(@log_file.salt, bytes.encode(batch))
  @log_file.file.write_at(@log_file.size, record)
  @log_file.file.sync() catch e {
    // No later sync would save this record, so cut it off before anyone reads it from the cache.
    // That takes a new handle, and if it fails too, the first failure is the one to report.
    io.open_to_write("{@folder}/log", create: false).resize(@log_file.size) catch _ {}
    fail e
  }

  @log_file.size += record.size
  @extent = batch.extent
  for saved in take batch.pages { @logged[saved.number] = saved }
}

// Waiting for the log to double keeps a large open transaction from being copied again and again.
pub fn Storage.is_checkpoint_due(self) -> Bool {
  @log_file.size - @log_file.first_size
    >= max(@log_file.first_size, pages_between_checkpoints * @extent.page_size)
}

// Writes the saved pages in place, and cuts the log down to those that have changes to undo.
pub fn Storage.checkpoint(edit self) {
  if @logged.is_empty() { return }
  file = io.open_to_write("{@folder}/pages", create: false)

  // If an earlier checkpoint's sync failed, the space that it added may stay lost even when it's
  // written again, until it has been cut off.
  synced_bytes = @extent.synced_count * @extent.page_size
  if file.size() > synced_bytes { file.resize(synced_bytes) }
  for number, saved in @logged { file.write_at(number * @extent.page_size, saved.image) }
  file.sync()

  @extent.synced_count = @extent.page_count
  @checksums.grow_to(@extent.page_count, 0)
  for number, saved in @logged { @checksums[number] = page_image.checksum_in(saved.image) }
  @logged.retain((_, saved) => not saved.undo.is_empty())
  batch = Batch { extent: @extent, pages: @logged.values(), checksums: @checksums }
  @log_file = replace_log(@folder, batch)
}

fn lock_store(folder: Path, shared: Bool) -> io.Lock {
  if not io.exists("{folder}/log") { fail Problem.missing }
  lock_folder(folder, shared)
}

fn lock_folder(folder: Path, shared: Bool) -> io.Lock {
  io.lock("{folder}/", lock_wait, shared) catch io.Error { reason: :busy, .. } {
    fail Problem.in_use
  }
}

spec fn Batch.has_saved(self, pages: Pages, numbers: [PageNumber]) -> Bool {
  @extent.page_count == pages.all.size
    and @pages.size == numbers.size
    and every index, saved in @pages {
      saved.number == numbers[index]
        and pages.all.get(saved.number) is some(page)
        and saved.is_of(page)
    }
}

fn batch_of(extent: Extent, pages: Pages, numbers: [PageNumber]) -> Batch {
  claim result.has_saved(pages, numbers)

  saved = numbers.map(number => SavedPage.of(number, pages.all[number]))
  Batch { extent: Extent { ..extent, page_count: pages.all.size }, pages: saved }
}

fn replace_log(folder: Path, first: Batch) -> LogFile {
  salt = u32(Random.below(1 << 32))
  contents = log.start(salt, bytes.encode(first))
  io.save("{folder}/log", contents)
  file = io.open_to_write("{folder}/log", create: false)
  LogFile { file, salt, size: contents.size, first_size: contents.size }
}

fn load(folder: Path) -> Loaded {
  claim if succeeds { result.pages.is_settled() and rows.are_whole(result.pages) }
  claim if succeeds { result.keys.describes(result.pages) }

  log_bytes = io.read("{folder}/log")
  contents = log.parse(log_bytes) else fail Problem.damaged_log
  var logged = Map<PageNumber, SavedPage>(), latest: Extent? = none
  var expected: List<u32>? = none
  for index, record in contents.records {
    batch = bytes.try_decode<Batch>(record) else fail Problem.damaged_log
    if index == 0 { expected = batch.checksums }
    latest = batch.extent
    for saved in take batch.pages { logged[saved.number] = saved }
  }

  extent = latest else panic("a log has a first record")
  Extent { page_size, page_count, .. } = extent
  if logged.any((number, _) => number >= page_count) { fail Problem.damaged_log }
  file = io.open("{folder}/pages")
  if file.size() > page_count * page_size { fail Problem.mismatch }
  var pages = Pages.new(page_size), checksums = List<u32>()
  for number in 0..page_count {
    saved = logged.get(number) else read_page(file, number, page_size)
    pages.push(saved.recover(page_size) else fail Problem.damaged_page(number))
    checksum = page_image.checksum_in(saved.image)
    if not logged.has(number) and expected is some(listed) and listed.get(number) != checksum {
      fail Problem.mismatch
    }

    checksums.push(checksum)
  }

  if rows.find_unpaired(pages) is some(at) { fail Problem.damaged_page(at.page) }
  keys = Keys.of(pages) catch SharedKey { second } { fail Problem.damaged_page(second.page) }
  var rolled_back = Set<Text>()
  for _, saved in logged { rolled_back.extend(saved.undo.map(undo => undo.transaction)) }
  recovery = Recovery { rolled_back: rolled_back.keys().sorted(), torn_bytes: contents.torn_bytes }
  Loaded { pages, keys, recovery, extent, logged: logged.keys(), checksums }
}

fn read_page(file: io.File, number: PageNumber, page_size: PageSize) -> SavedPage {
  image = file.read_exact(number * page_size, page_size) else fail Problem.damaged_page(number)
  SavedPage { number, image }
}
