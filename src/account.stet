// One transaction's account with one page: the room that its rollbacks could need there.
import ./history { History, Mark }

// The bytes that a transaction has added to a page since it began, less those that it has freed.
pub type Growth = Int where -32_768 <= it <= 32_768

// `peak` is the most that `grown` is now or was at an earlier mark, and `peak_mark` says which mark
// that was. Keeping them with each version means that no change has to search the savepoints.
data Balance { grown: Growth = 0, peak: Growth = 0, peak_mark: Mark = 0 }

pub type Account { balances: History<Balance> }
  claim @balances.at(0).grown == 0
  claim every early: Mark, late: Mark {
    if early <= late { @balances.at(early).grown <= @balances.at(late).peak }
  }
  claim every early: Mark, late: Mark {
    if early <= late { @balances.at(early).peak <= @balances.at(late).peak }
  }
  claim every mark: Mark { is_peak_reached(@balances, mark) }
  claim @balances.now.grown <= @balances.now.peak
  claim every mark: Mark { @balances.at(mark).peak <= @balances.now.peak }
  claim @balances.at(@balances.now.peak_mark).grown == @balances.now.peak

spec fn is_peak_reached(balances: History<Balance>, mark: Int) -> Bool {
  balance = balances.at(mark)
  balance.peak_mark <= mark and balances.at(balance.peak_mark).grown == balance.peak
}

pub fn Account.new() -> Account {
  claim result.reserved() == 0
  claim every mark: Mark { result.need(mark) == 0 }

  Account { balances: History.new(Balance {}) }
}

// The bytes that a rollback to `mark` would add to the page. It's negative if it would free some.
pub spec fn Account.need(self, mark: Int) -> Int { @balances.at(mark).grown - @balances.now.grown }

pub fn Account.reserved(self) -> Int { @balances.now.peak - @balances.now.grown }

// The mark whose rollback would need all of the reserved bytes.
pub fn Account.neediest_mark(self) -> Mark { @balances.now.peak_mark }

// The reserve covers every rollback, and one of them would need all of it.
pub proof fn Account.reserve_is_exact(self) {
  claim @reserved() >= 0
  claim every mark: Mark { @need(mark) <= @reserved() }
  claim @need(@neediest_mark()) == @reserved()
}

// Notes a change that added `growth` bytes to the page, or freed some if that's negative.
pub fn Account.record(edit self, latest: Mark, growth: Int) {
  claim every mark: Mark {
    @need(mark) == if mark <= latest { (old self).need(mark) - growth } else { 0 }
  }

  claim @reserved() <= max((old self).reserved() - growth, 0)

  grown = @balances.now.grown + growth
  @balances.set(latest, next_balance(@balances.value_at(latest), latest, grown))
}

// Returns the bytes that the rollback adds to the page.
pub fn Account.roll_back(edit self, target: Mark) -> Int {
  claim result == (old self).need(target)
  claim every mark: Mark {
    @need(mark) == (old self).need(min(mark, target)) - (old self).need(target)
  }

  claim @reserved() <= (old self).reserved() - (old self).need(target)

  grown_before = @balances.now.grown
  @balances.roll_back(target)
  @balances.now.grown - grown_before
}

// Stops holding room for the savepoint `first`, and for the later ones.
pub fn Account.release(edit self, first: Mark) {
  require first > 0
  claim every mark: Mark {
    @need(mark) == if mark < first { (old self).need(mark) } else { 0 }
  }

  claim @reserved() <= (old self).reserved()

  grown = @balances.now.grown
  @balances.roll_back(first)
  @balances.set(first - 1, next_balance(@balances.value_at(first - 1), first - 1, grown))
}

// The balance after a change that follows the mark `latest`, where the balance was `at_latest`.
fn next_balance(at_latest: Balance, latest: Mark, grown: Growth) -> Balance {
  if grown > at_latest.peak {
    Balance { grown, peak: grown, peak_mark: latest + 1 }
  } else {
    Balance { ..at_latest, grown }
  }
}
