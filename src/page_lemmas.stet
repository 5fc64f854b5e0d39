// How the totals of a page follow from what's known of each slot.
part of page

spec fn is_rolled_back(
  before: Slot<Cell>,
  after: Slot<Cell>,
  transaction: Text,
  target: Int,
) -> Bool {
  after.contents.now == before.at(transaction, target)
    and (if before.holder == transaction { after.is_open_to(transaction) } else { after == before })
    and after.contents.at(0) == before.contents.at(0)
    and every mark: Mark {
      after.at(transaction, mark) == before.at(transaction, min(mark, target))
    }
}

proof fn rolled_back_sums(
  before: [Slot<Cell>],
  after: [Slot<Cell>],
  transaction: Text,
  target: Mark,
) {
  require before.size == after.size
  require every number in 0..after.size {
    is_rolled_back(before[number], after[number], transaction, target)
  }

  claim bytes_now(after) == bytes_at(before, transaction, target)
  claim bytes_committed(after) == bytes_committed(before)
  claim every other: Text, mark: Mark {
    bytes_at(after, other, mark)
      == if other == transaction {
        bytes_at(before, other, min(mark, target))
      } else {
        bytes_at(before, other, mark) + bytes_now(after) - bytes_now(before)
      }
  }

  if after.size > 0 {
    last = after.size - 1
    rolled_back_sums(before[..last], after[..last], transaction, target)
  }
}

spec fn is_released(before: Slot<Cell>, after: Slot<Cell>, transaction: Text, first: Int) -> Bool {
  after.contents.now == before.contents.now
    and (if before.holder == transaction { after.is_open_to(transaction) } else { after == before })
    and (first > 0 or after.holder != transaction)
    and every mark: Mark {
      after.at(transaction, mark)
        == if mark < first { before.at(transaction, mark) } else { after.contents.now }
    }
}

proof fn released_sums(before: [Slot<Cell>], after: [Slot<Cell>], transaction: Text, first: Mark) {
  require before.size == after.size
  require every number in 0..after.size {
    is_released(before[number], after[number], transaction, first)
  }

  claim bytes_now(after) == bytes_now(before)
  claim bytes_committed(after)
    == bytes_committed(before)
      - if first == 0 { bytes_at(before, transaction, 0) - bytes_now(before) } else { 0 }
  claim every other: Text, mark: Mark {
    bytes_at(after, other, mark)
      == if other == transaction and mark >= first {
        bytes_now(after)
      } else {
        bytes_at(before, other, mark)
      }
  }

  if after.size > 0 {
    last = after.size - 1
    released_sums(before[..last], after[..last], transaction, first)
  }
}
