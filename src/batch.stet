// What one record of the log says.
import bytes { Bytes }
import ./cell { PageNumber, PageSize }
import ./pages { Pages }
import ./saved_page { SavedPage }

// `synced_count` is the number of pages at the last checkpoint. Every later page is in the log.
pub data Extent { page_size: PageSize, page_count: Size = 0, synced_count: Size = 0 }

// One record of the log, which takes effect whole or not at all. Only a log's first record has
// `checksums`, by page number, and not even that if an earlier version wrote it.
pub data Batch { extent: Extent, pages: List<SavedPage> = [], checksums: List<u32>? = none }

Batch is Bytes { is_saved = true }

pub spec fn Batch.has_saved(self, pages: Pages, numbers: [PageNumber]) -> Bool {
  @extent.page_count == pages.all.size
    and @pages.size == numbers.size
    and every index, saved in @pages {
      saved.number == numbers[index]
        and pages.all.get(saved.number) is some(page)
        and saved.is_of(page)
    }
}

pub fn batch_of(extent: Extent, pages: Pages, numbers: [PageNumber]) -> Batch {
  claim result.has_saved(pages, numbers)

  saved = numbers.map(number => SavedPage.of(number, pages.all[number]))
  Batch { extent: Extent { ..extent, page_count: pages.all.size }, pages: saved }
}
