// Why a store can't be used.
import ./cell { PageNumber }

pub type Problem =
  | exists
  | missing
  | in_use
  | replaced
  | damaged_log
  | damaged_page(PageNumber)
  | mismatch
