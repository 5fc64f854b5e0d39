// Creates and opens a store, saves its commits and makes its checkpoints.
//
// A store is two files, in a folder of their own. `pages` holds each page's image, in order. `log`
// holds the pages that have been saved since it was last cut down, and all that have changes to
// undo, and those take the place of what's in `pages`. An image is only written to `pages` once the
// log has it, so a torn write there is never read. The log also has the checksum of each page that
// it leaves to `pages`, so a copy from another time is never read either.
import bytes
import io
import ./batch { Batch, Extent, batch_of }
import ./cell { PageNumber, PageSize }
import ./keys { Keys }
import ./loading { Loaded, Recovery, load }
import ./log
import ./log_file { KnownLog, LogWriter }
import ./page { Page }
import ./page_image
import ./pages { Pages }
import ./rows
import ./saved_page { SavedPage }
import ./store_folder { StoreFolder, lock_folder, lock_store }
import ./store_problem { Problem }

const pages_between_cuts = 1000

pub program_only type Storage {
  home: StoreFolder,
  log: LogWriter,
  page_file: io.File,  // It's open only to read.
  extent: Extent,
  // The pages that have been saved since the last checkpoint.
  unwritten: Map<PageNumber, SavedPage>,
  // As of that checkpoint: the pages that had changes to undo, and each page's checksum.
  uncommitted: Map<PageNumber, SavedPage> = Map(),
  checksums: List<u32>,
  // The pages at the last save, or as they were loaded.
  pub readonly last_saved: ProofOnly<List<Page>>,
}

pub fn create(path: Path, page_size: PageSize) {
  io.make_folders(path)
  home = lock_folder(path, shared: false)
  if home.folder.exists("log") { fail Problem.exists }
  if home.folder.open_to_write(home.pages).size() > 0 { fail Problem.exists }
  _ = LogWriter.start(home, bytes.encode(Batch { extent: Extent { page_size } }))
}

// Reads what's committed, and leaves the files as they are.
pub fn read(path: Path) -> (Pages, Keys, Recovery) {
  claim if succeeds {
    result.0.is_settled() and rows.are_whole(result.0) and result.1.describes(result.0)
  }

  home = lock_store(path, shared: true)

  // A run that was killed may have left a commit that's only in the system's cache.
  home.folder.sync_all([home.log, ""]) catch io.Error { reason: :read_only | :unsupported, .. } {}
  loaded = load(home)
  (take loaded.pages, take loaded.keys, take loaded.recovery)
}

// Opens a store for this run alone, and rolls back whatever an earlier run left open.
pub fn open(path: Path) -> (Storage, Pages, Keys, Recovery) {
  claim if succeeds {
    result.1.is_settled() and rows.are_whole(result.1) and result.2.describes(result.1)
  }

  claim if succeeds { identical(result.0.last_saved, result.1.all) }

  home = lock_store(path, shared: false)
  Loaded { pages, keys, recovery, extent, logged, checksums, known_log, page_file } =
    take load(home)

  // The recovered pages go to a new log first, since a page is only written in place once the log
  // has it. The old log won't do: if an earlier run's sync failed, then what was just read may be
  // in the system's cache and not on the disk, and nothing may be built on that.
  batch = Batch { ..batch_of(extent, pages, logged), checksums }
  check_files(home, known_log, page_file)
  _ = take known_log  // While it's open, the old log keeps its space on the disk.
  var storage = Storage {
    log: LogWriter.start(home, bytes.encode(batch)),
    home,
    page_file,
    extent,
    unwritten: Map.of(batch.pages, saved => (saved.number, saved)),
    checksums,
    last_saved: proof_only(pages.all),
  }

  // Now they can be written in place, and that takes a second new log, which leaves them out. If
  // the old log had no pages, there's nothing more to do.
  storage.checkpoint_and_cut()
  (storage, pages, keys, recovery)
}

// Makes these pages durable, all or none. After a failure, the run has to end.
pub fn Storage.save(edit self, pages: Pages, changed: [PageNumber]) {
  // No page that differs from the last save is left out.
  proved require every number: PageNumber {
    if pages.all.get(number) is some(page) and not changed.has(number) {
      @last_saved.get(number) is some(was) and identical(page, was)
    }
  }

  claim identical(@last_saved, pages.all)

  // They go in one record, each with its undo, and that's synced after it's written.
  claim if succeeds and not changed.is_empty() {
    io.File.write_at returned _ and io.File.sync returned _
  }

  claim if succeeds {
    after io.File.write_at(_, _, _) returned _ { io.File.sync returned _ }
  }

  claim io.File.write_at.calls.size <= 1
  claim before io.File.write_at(_, _, written) {
    last log.frame returned framed and written == framed
  }

  claim before log.frame(_, record) {
    bytes.try_decode<Batch>(record) is some(batch) and batch.has_saved(pages, changed)
  }

  @last_saved = proof_only(pages.all)
  if changed.is_empty() { return }
  batch = batch_of(@extent, pages, changed)
  @append(batch)
  @extent = batch.extent
  for saved in take batch.pages { @unwritten[saved.number] = saved }
}

// Writes the saved pages in place. The log is cut down too, if that's worth its cost.
pub fn Storage.checkpoint(edit self) {
  if @unwritten.is_empty() { return }
  if @log.has_doubled() { return @checkpoint_and_cut() }
  @write_pages()

  // The page file now depends on the last record, so damage to that mustn't pass for a torn write.
  @append(Batch { extent: @extent })
}

// Writes the saved pages in place, and cuts the log down to those that have changes to undo.
pub fn Storage.checkpoint_and_cut(edit self) {
  if @unwritten.is_empty() and @log.bytes_since_cut() == 0 { return }
  @write_pages()
  @replace_log(Batch { extent: @extent, pages: @uncommitted.values(), checksums: @checksums })
}

pub fn Storage.is_cut_due(self) -> Bool {
  @log.has_doubled() and @log.bytes_since_cut() >= pages_between_cuts * @extent.page_size
}

fn Storage.write_pages(edit self) {
  check_files(@home, @log.known, @page_file)
  file = @home.reopen(@home.pages, @page_file)

  // If an earlier checkpoint's sync failed, the space that it added may stay lost even when it's
  // written again, until it has been cut off.
  synced_bytes = @extent.synced_count * @extent.page_size
  if file.size() > synced_bytes { file.resize(synced_bytes) }
  for number, saved in @unwritten { file.write_at(number * @extent.page_size, saved.image) }
  file.sync()

  @extent.synced_count = @extent.page_count
  @checksums.grow_to(@extent.page_count, 0)
  for number, saved in replace(edit @unwritten, Map()) {
    @checksums[number] = page_image.checksum_in(saved.image)
    if saved.undo.is_empty() {
      _ = @uncommitted.swap_remove(number)
    } else {
      @uncommitted[number] = saved
    }
  }
}

fn Storage.append(edit self, batch: Batch) {
  framed = @log.frame(bytes.encode(batch))
  check_files(@home, @log.known, @page_file)
  @log.append(@home, framed)
}

fn Storage.replace_log(edit self, first: Batch) {
  check_files(@home, @log.known, @page_file)
  @log = LogWriter.start(@home, bytes.encode(first))
}

// The lock doesn't stop anyone from moving another store's files into the folder, or from copying
// them over these, so this comes before writing to either.
fn check_files(home: StoreFolder, known_log: KnownLog, page_file: io.File) {
  home.check_still_has(home.pages, page_file)
  known_log.check(home)
}
