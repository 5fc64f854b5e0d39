// The statements that begin and end a transaction, and those about its savepoints.
part of engine

fn Engine.begin(edit self, name: Text) {
  claim @has_kept_marks(old self, name) and @has_left_others_alone(old self, name)

  if @open.has(name) { fail Refusal.already_open }
  @open[name] = Transaction.new()
}

fn Engine.add_savepoint(edit self, name: Text, savepoint: Text) {
  claim @savepoints(name) == (old self).savepoints(name) + [some(savepoint)]
  claim @has_kept_marks(old self, name) and @has_left_others_alone(old self, name)

  @open[name].add_savepoint(savepoint)
}

fn Engine.mark_of(self, name: Text, savepoint: Text) -> Mark {
  @open[name].mark_of(savepoint) else fail Refusal.no_savepoint(savepoint)
}

// The panic that this and the functions below allow for is a SortedMap's, at 2^48 entries.
fn Engine.roll_back_to(edit self, name: Text, target: Mark) {
  proved require target < @savepoints(name).size
  claim never panics except [sorted.SortedMap.count_one_more]
  claim if are_whole(old @pages) { are_whole(@pages) } by {
    rollback_keeps_rows_whole(old @pages, @pages, name, target)
  }

  claim if (old @keys).describes(old @pages) { @keys.describes(@pages) } by {
    rollback_keeps_keys(old @keys, old @pages, @keys, @pages, name, target)
  }

  claim @savepoints(name) == (old self).savepoints(name)[..target + 1]
  claim @has_kept_marks(old self, name) and @has_left_others_alone(old self, name)
  claim every at: Address { @pages.seen(name, at) == (old @pages).view(name, target, at) }
  claim every at: Address { @pages.committed(at) == (old @pages).committed(at) }
  claim every at: Address {
    (old self).given_name(name, at) is none
      or @given_name(name, at) == (old self).given_name(name, at)
  }

  changed = @open[name].roll_back(target)
  @pages.roll_back(name, changed, target)
  @keys.roll_back(name, target)
  prove every at: Address { is_rolled_back(old @pages, @pages, name, target, at) } by {
    untouched_since(old @pages, old @open, name, changed, target, at)
  }
}

fn Engine.release(edit self, name: Text, first: Mark) {
  claim if are_whole(old @pages) { are_whole(@pages) } by {
    release_keeps_rows_whole(old @pages, @pages, name, first)
  }

  claim if (old @keys).describes(old @pages) { @keys.describes(@pages) } by {
    release_keeps_keys(old @keys, old @pages, @keys, @pages, name, first)
  }

  claim 0 < first < (old self).savepoints(name).size
  claim @savepoints(name) == (old self).savepoints(name)[..first]
  claim @has_kept_marks(old self, name) and @has_left_others_alone(old self, name)
  claim every at: Address { @pages.seen(name, at) == (old @pages).seen(name, at) }
  claim every at: Address { @pages.committed(at) == (old @pages).committed(at) }

  changed = @open[name].release(first)
  @pages.release(name, changed, first)
  @keys.release(name, first)
  prove every at: Address { is_released(old @pages, @pages, name, first, at) } by {
    untouched_since(old @pages, old @open, name, changed, first, at)
  }
}

fn Engine.roll_back(edit self, name: Text) {
  proved require @is_open(name)
  claim never panics except [sorted.SortedMap.count_one_more]
  claim if are_whole(old @pages) { are_whole(@pages) }
  claim if (old @keys).describes(old @pages) { @keys.describes(@pages) }
  claim not @is_open(name) and @has_left_others_alone(old self, name)
  claim every at: Address { @pages.committed(at) == (old @pages).committed(at) }

  @roll_back_to(name, 0)
  @finish(name)
}

// Ends the transaction, and keeps what it has left on the pages.
fn Engine.finish(edit self, name: Text) {
  proved require @is_open(name)
  claim never panics except [sorted.SortedMap.count_one_more]
  claim if are_whole(old @pages) { are_whole(@pages) } by {
    commit_keeps_rows_whole(old @pages, @pages, name)
  }

  claim if (old @keys).describes(old @pages) { @keys.describes(@pages) } by {
    release_keeps_keys(old @keys, old @pages, @keys, @pages, name, 0)
  }

  claim not @is_open(name) and @has_left_others_alone(old self, name)
  claim every at: Address { @pages.committed(at) == (old @pages).seen(name, at) }

  proof { @pages.holders_have_accounts() }
  transaction = @open.swap_remove(name) else panic("the transaction is open")
  @pages.release(name, transaction.all_pages, 0)
  @keys.release(name, 0)
}
