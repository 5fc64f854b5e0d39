// The renames that an open transaction has made and not undone, and what they come to at its
// commit.
import ./cell { RowKey }
import ./history { Mark }
import ./statement { RowName }

// `old_name` is the row's key just before this rename, or else its number.
pub data Rename { old_name: RowName, new_key: RowKey }

// `counts` has the number of steps at each of the transaction's marks.
pub type Renames { pub readonly steps: List<Rename> = [], pub readonly counts: List<Size> = [0] }
  claim every count in @counts { count <= @steps.size }
  claim every late in 0..@counts.size, early in 0..late { @counts[early] <= @counts[late] }

// The name that the row with this key had before the first of its renames.
pub spec fn former_name(steps: [Rename], key: RowKey) -> RowName? {
  last = try steps.last()
  earlier = steps[..steps.size - 1]
  if last.new_key == key {
    (if last.old_name is :key(had) { former_name(earlier, had) } else { none }) else last.old_name
  } else if last.old_name == :key(key) {
    none
  } else {
    former_name(earlier, key)
  }
}

pub fn Renames.new() -> Renames { Renames {} }

pub fn Renames.add(edit self, take step: Rename) { @steps.push(step) }

pub fn Renames.add_savepoint(edit self) { @counts.push(@steps.size) }

pub fn Renames.roll_back(edit self, target: Mark) {
  require target < @counts.size

  @steps.truncate(@counts[target])
  @counts.truncate(target + 1)
}

pub fn Renames.release(edit self, first: Mark) { @counts.truncate(first) }

// A key that a row had only between two renames is left out, since nobody else could see it.
pub fn Renames.former_names(self) -> Map<RowKey, RowName> {
  claim every key: RowKey { result.get(key) == former_name(@steps, key) }

  var names = Map<RowKey, RowName>()
  for done, step in @steps {
    invariant every key: RowKey { names.get(key) == former_name(@steps[..done], key) }

    first = if step.old_name is :key(had) { names.swap_remove(had) } else { none }
    names[step.new_key] = first else step.old_name
  }

  names
}
