// Reads a store's files, checks them against each other, and recovers what's committed in memory.
import bytes
import io
import ./batch { Batch, Extent }
import ./cell { PageNumber, PageSize }
import ./keys { Keys, SharedKey }
import ./log
import ./log_file { KnownLog }
import ./page_image
import ./pages { Pages }
import ./rows
import ./saved_page { SavedPage }
import ./store_folder { StoreFolder }
import ./store_problem { Problem }

// What had to be put right when the store was opened.
pub data Recovery { rolled_back: List<Text> = [], torn_bytes: Size = 0 }

// The committed state. `logged` has the pages that the page file can't be trusted for.
pub data Loaded {
  pages: Pages,
  keys: Keys,
  recovery: Recovery,
  extent: Extent,
  logged: List<PageNumber>,
  checksums: List<u32>,
  known_log: KnownLog,
  page_file: io.File,
}

pub fn load(home: StoreFolder) -> Loaded {
  claim if succeeds { result.pages.is_settled() and rows.are_whole(result.pages) }
  claim if succeeds { result.keys.describes(result.pages) }

  (known_log, log_bytes) = log_file.read(home)
  contents = log.parse(log_bytes) else fail Problem.damaged_log
  var logged = Map<PageNumber, SavedPage>(), latest: Extent? = none
  var expected: List<u32>? = none
  for index, record in contents.records {
    batch = bytes.try_decode<Batch>(record) else fail Problem.damaged_log
    if index == 0 { expected = batch.checksums }
    latest = batch.extent
    for saved in take batch.pages { logged[saved.number] = saved }
  }

  extent = latest else panic("a log has a first record")
  Extent { page_size, page_count, .. } = extent
  if logged.any((number, _) => number >= page_count) { fail Problem.damaged_log }
  page_file = home.folder.open(home.pages)
  if page_file.size() > page_count * page_size { fail Problem.mismatch }
  var pages = Pages.new(page_size), checksums = List<u32>()
  for number in 0..page_count {
    saved = logged.get(number) else read_page(page_file, number, page_size)
    pages.push(saved.recover(page_size) else fail Problem.damaged_page(number))
    checksum = page_image.checksum_in(saved.image)
    if not logged.has(number) and expected is some(listed) and listed.get(number) != checksum {
      fail Problem.mismatch
    }

    checksums.push(checksum)
  }

  if rows.find_unpaired(pages) is some(at) { fail Problem.damaged_page(at.page) }
  keys = Keys.of(pages) catch SharedKey { second } { fail Problem.damaged_page(second.page) }
  var rolled_back = Set<Text>()
  for _, saved in logged { rolled_back.extend(saved.undo.map(undo => undo.transaction)) }
  recovery = Recovery { rolled_back: rolled_back.keys().sorted(), torn_bytes: contents.torn_bytes }
  Loaded { pages, keys, recovery, extent, logged: logged.keys(), checksums, known_log, page_file }
}

fn read_page(file: io.File, number: PageNumber, page_size: PageSize) -> SavedPage {
  image = file.read_exact(number * page_size, page_size) else fail Problem.damaged_page(number)
  SavedPage { number, image }
}
