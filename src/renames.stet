// What a transaction's renames come to at its commit.
//
// A row's name is its key, or else its number. The code keeps three earlier names of a row apart:
// - Its old name is the one that it had just before one rename.
// - Its former name is the one that it had before the first of the transaction's renames. After
//   @a to @b to @c, that's @a. At the commit, the others' reads follow from there to the new key.
// - Its given name is the key or the number by which a statement named it, in the rename that took
//   hold of it. The transaction's own later changes are checked against its reads under that.
import ./cell { Address, RowKey }
import ./statement { RowName }

pub data Rename { old_name: RowName, new_key: RowKey }

// Where a key that's being committed has come from.
pub data Origin { row: Address, former_name: RowName }

// The former name of the row that has this key, if these renames have given it that.
pub spec fn former_name(renames: [Rename], key: RowKey) -> RowName? {
  last = try renames.last()
  earlier = renames[..renames.size - 1]
  if last.new_key == key {
    (if last.old_name is :key(had) { former_name(earlier, had) } else { none }) else last.old_name
  } else if last.old_name == :key(key) {
    none
  } else {
    former_name(earlier, key)
  }
}

// A key that a row had only between two renames is left out, since nobody else could see it.
pub fn former_names(renames: [Rename]) -> Map<RowKey, RowName> {
  claim every key: RowKey { result.get(key) == former_name(renames, key) }

  var names = Map<RowKey, RowName>()
  for done, rename in renames {
    invariant every key: RowKey { names.get(key) == former_name(renames[..done], key) }

    first = if rename.old_name is :key(had) { names.swap_remove(had) } else { none }
    names[rename.new_key] = first else rename.old_name
  }

  names
}
