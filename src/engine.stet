// Runs the statements of many open transactions against shared pages, in memory. This file says
// what each statement does, and the parts carry that out.
part engine_lookup, engine_reads, engine_changes, engine_placement, engine_marks
part engine_rules, engine_lemmas

import sorted
import ./cell {
  Address, Cell, PageNumber, RowKey, key_bytes, key_of, max_row_bytes, new_forward, new_row,
  slot_bytes, target_of,
}
import ./history { Mark }
import ./keys { Keys }
import ./page { NoRoom }
import ./pages { Pages }
import ./reads { Read }
import ./renames { Origin, Rename, former_name }
import ./rows {
  View, are_whole, cell_in, committed_text, has_set_only, has_set_row, is_paired, row_text,
}
import ./slot { Slot }
import ./statement {
  Answer, PageAccount, PageRefusal, Placement, Refusal, Reserve, Row, RowName, Shortage, Statement,
}
import ./transaction { Transaction }

pub type Engine {
  pub readonly pages: Pages,
  pub readonly keys: Keys,
  open: Map<Text, Transaction> = Map(),
}
  // Each transaction's notes lead to every page that its commit or any of its rollbacks must reach.
  claim has_every_account(@pages, @open)
  claim every _, transaction in @open {
    every number in transaction.all_pages { number < @pages.all.size }
  }
  claim every at: Address { is_noted(@pages, @open, at) }

  // The next save will have every page that has changed.
  claim every method except [take_changed_pages] { @pages.has_noted_changes_since(old @pages) }

pub fn Engine.new(take pages: Pages, take keys: Keys = Keys.new()) -> Engine {
  proved require pages.is_settled()
  claim identical(result.pages, old pages) and identical(result.keys, old keys)

  Engine { pages, keys }
}

pub fn Engine.run(edit self, name: Text, statement: Statement) -> Answer {
  // A moved row and its forward stay together.
  proved require are_whole(@pages)
  claim are_whole(@pages)

  // The index stays true, and so no two rows share a key (`Keys.are_unique`).
  proved require @keys.describes(@pages)
  claim @keys.describes(@pages)

  // A statement is refused only for a reason in `accepts`, and then it changes nothing.
  claim succeeds == (old self).accepts(name, statement)
  claim if fails { identical(self, old self) }

  claim if succeeds {
    @savepoints(name) == savepoints_after((old self).savepoints(name), statement)
  }

  // Only a commit changes what's committed, and it commits all that its transaction saw.
  claim every at: Address {
    @pages.committed(at)
      == if succeeds and statement is :commit {
        (old @pages).seen(name, at)
      } else {
        (old @pages).committed(at)
      }
  }

  // A new savepoint remembers what its transaction sees, and nothing changes that afterward.
  claim @has_kept_marks(old self, name)

  // A rollback to a savepoint brings all of that back, on every page.
  claim if succeeds and statement is :roll_back_to(_) {
    every at: Address {
      @pages.seen(name, at) == (old @pages).view(name, @savepoints(name).size - 1, at)
    }
  }

  // These statements change nothing that their transaction sees.
  claim if statement is :begin | :read(_) | :list(_) | :savepoint(_) | :release(_) {
    every at: Address { @pages.seen(name, at) == (old @pages).seen(name, at) }
  }

  // A statement sets the row that it's about, and no other. A new row's number wasn't in use.
  // A row keeps its key until it's renamed or deleted.
  claim if statement is :insert(text, _, key) and succeeds {
    result is :placed(placement)
      and placement.key == key
      and row_text(old @pages, name, placement.row) is none
      and has_set_only(old @pages, @pages, name, placement.row, key, text)
  }

  claim if statement is :update(named, text) and succeeds {
    result is :placed(placement)
      and (old self).number_of(name, named) == placement.row
      and placement.key == key_of((old @pages).seen(name, placement.row))
      and has_set_only(old @pages, @pages, name, placement.row, placement.key, text)
  }

  claim if statement is :rename(named, key) and succeeds {
    result is :placed(placement)
      and (old self).number_of(name, named) == placement.row
      and placement.key == key
      and row_text(old @pages, name, placement.row) is some(text)
      and has_set_only(old @pages, @pages, name, placement.row, key, text)
  }

  claim if statement is :delete(named) and succeeds {
    result is :deleted(row, key)
      and (old self).number_of(name, named) == row
      and key == key_of((old @pages).seen(name, row))
      and has_set_only(old @pages, @pages, name, row, none, none)
  }

  claim if statement is :read(named) and succeeds {
    result is :row(row) and @number_of(name, named) == row.number and @sees(name, row)
  }

  claim if statement is :list(prefix) and succeeds {
    result is :listed(listed) and is_listing(@pages, name, prefix, listed)
  }

  // A read is remembered unless it's of the reader's own text, and until its transaction ends.
  // It replaces all that counted under the row's number and under its key, whichever was given.
  claim every named: RowName, read: Read {
    @has_read(name, named, read)
      == if succeeds and statement is :begin | :commit | :roll_back {
        false
      } else if succeeds and @counted_read(name, rows_in(result), named) is some(latest) {
        read == latest
      } else {
        (old self).has_read(name, named, read)
      }
  }

  // Nobody overwrites a committed text that differs from any of their reads that count.
  // Renaming it first makes no difference. Only a text that they have set themselves is exempt.
  claim if succeeds and statement is :update(named, _) | :delete(named) {
    (old self).number_of(name, named) is some(row) and every read: Read {
      if (old self).relies_on(name, named, read) { committed_text(old @pages, row) == read.text }
    }
  }

  // Nor does anyone change a row by its number, in any way, unless it has the text that they last
  // read there, or one that they have set.
  claim if succeeds
      and statement is :update(named, _) | :rename(named, _) | :delete(named)
      and named is :number(row)
      and ((old @pages).holder(row) != name or (old self).given_name(name, row) is not none) {
    every read: Read {
      if (old self).has_read(name, named, read) { committed_text(old @pages, row) == read.text }
    }
  }

  // A row counts as only renamed from the rename that takes hold of it until its text is set. A
  // rollback to a savepoint may make it count again.
  claim every at: Address {
    (statement is :roll_back_to(_) and (old self).given_name(name, at) is none)
      or @given_name(name, at)
        == if succeeds and statement is :begin | :commit | :roll_back {
          none
        } else if not (succeeds and result is :placed(placement) and placement.row == at) {
          (old self).given_name(name, at)
        } else if statement is :rename(named, _) {
          if (old @pages).holder(at) == name { (old self).given_name(name, at) } else { named }
        } else {
          none
        }
  }

  // Nobody is told that a row has changed unless they read it, it has, and they haven't set it.
  claim if fails Refusal.changed_since_read(named) { @has_changed_since_read(name, named) }

  // A read holds nothing, and changes nothing about what anyone else may do.
  claim if statement is :read(_) | :list(_) {
    identical(@pages, old @pages) and every other: Text, next: Statement {
      other == name or @accepts(other, next) == (old self).accepts(other, next)
    }
  }

  // The other transactions' changes, savepoints and reads are left alone, except that a commit
  // makes what they read of a renamed row count under its new key too.
  claim if succeeds and statement is :commit {
    @has_left_their_slots_alone(old self, name) and @has_passed_on_renames(old self, name)
  } else {
    @has_left_others_alone(old self, name)
  }

  // Each rename is remembered, with the name that it took away, until a rollback undoes it.
  claim @renames(name)
    == if succeeds and statement is :begin | :commit | :roll_back {
      []
    } else if succeeds and statement is :rename(_, key) and result is :placed(placement) {
      (old self).renames(name)
        + [Rename { old_name: (old self).name_of(name, placement.row), new_key: key }]
    } else if succeeds and statement is :roll_back_to(_) {
      (old self).renames(name)[..(old self).rename_counts(name)[@savepoints(name).size - 1]]
    } else {
      (old self).renames(name)
    }

  claim every mark, count in @rename_counts(name) {
    count == ((old self).rename_counts(name).get(mark) else @renames(name).size)
  }

  if statement is not :begin and not @open.has(name) { fail Refusal.not_open }

  match statement {
    :begin => @begin(name)
    :insert(text, first_choice, key) => return :placed(@insert(name, text, first_choice, key))
    :read(named) => {
      row = @find(name, named)
      @note_reads(name, [row])
      return :row(row)
    }
    :list(prefix) => {
      listed = @list(name, prefix)
      @note_reads(name, listed)
      return :listed(listed)
    }
    :update(named, text) => return :placed(@update(name, named, text))
    :rename(named, key) => return :placed(@rename(name, named, key))
    :delete(named) => {
      Row { number, key, .. } = take @delete(name, named)
      return :deleted(number, key)
    }
    :savepoint(savepoint) => @add_savepoint(name, savepoint)
    :roll_back_to(savepoint) => @roll_back_to(name, @mark_of(name, savepoint))
    :release(savepoint) => @release(name, @mark_of(name, savepoint))
    :commit => {
      @pass_on_renames(name)
      @finish(name)
    }
    :roll_back => @roll_back(name)
  }

  :done
}

pub fn Engine.open_transactions(self) -> List<Text> { @open.keys().sorted() }

pub fn Engine.take_changed_pages(edit self) -> List<PageNumber> {
  claim every number: PageNumber { result.has(number) == (old @pages).is_changed(number) }
  claim identical(@pages.all, old @pages.all)
  claim if are_whole(old @pages) { are_whole(@pages) } by {
    prove every view: View { is_paired(@pages, view) }
  }

  claim if (old @keys).describes(old @pages) { @keys.describes(@pages) }

  @pages.take_changed()
}
