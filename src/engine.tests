import random
import ./lockstep { Lockstep, Outcome, Turn }
import ./workload { Workload, names }

fn at(page: PageNumber, slot: cell.SlotNumber) -> Address { Address { page, slot } }

fn numbered(page: PageNumber, slot: cell.SlotNumber) -> RowName { :number(at(page, slot)) }

fn text(bytes: Int) -> Text { "x".repeat(bytes) }

fn Engine.read(self, name: Text, row: Address) -> Text? { @seen_row(name, row)?.text }

fn Engine.read_committed(self, row: Address) -> Text? { @committed_row(row)?.text }

// An engine with pages of 64 bytes and committed rows of these sizes, where ann and bob have begun.
fn with_rows(sizes: [Int]) -> Engine {
  var engine = Engine.new(Pages.new(64))
  engine.begin("setup")
  for size in sizes { _ = engine.insert("setup", text(size), none) }
  engine.finish("setup")
  engine.begin("ann")
  engine.begin("bob")
  engine
}

test "another transaction is sent past the bytes that a shrunk row could need, and told why" {
  var engine = with_rows([40])
  _ = engine.update("ann", numbered(0, 0), text(10))

  reserves: List<Reserve> = [Reserve { transaction: "ann", bytes: 30 }]
  account = PageAccount { page: 0, used: 26, reserved: 30, free: 8, reserves }
  expect engine.insert("bob", text(20), none) == Placement {
    row: at(1, 0),
    page: 1,
    passed_over: [PageRefusal { shortage: :bytes(28, 8), account }],
  }

  expect engine.insert("ann", text(20), none).row == at(0, 1)

  engine.roll_back("ann")
  expect engine.read("bob", at(0, 0)) == text(40) and engine.read("bob", at(0, 1)) is none
}

test "a row that outgrows its page keeps its number, and comes home when it fits" {
  var engine = with_rows([20, 20])
  expect engine.update("ann", numbered(0, 0), text(30)).page == 1
  expect engine.read("ann", at(0, 0)) == text(30) and engine.read("bob", at(0, 0)) == text(20)
  expect engine.read("ann", at(1, 0)) is none
  expect engine.update("ann", numbered(0, 0), text(48)).page == 1
  engine.finish("ann")

  expect engine.update("bob", numbered(0, 0), text(5)).page == 0
  expect engine.account(1).reserved == 56
  engine.roll_back("bob")
  expect engine.read("bob", at(0, 0)) == text(48)
}

test "a changed row is held until its transaction ends" {
  var engine = with_rows([10])
  _ = engine.delete("ann", numbered(0, 0))
  expect engine.run("bob", :read(numbered(0, 0))) == :row(Row { number: at(0, 0), text: text(10) })
  expect engine.run("bob", :update(numbered(0, 0), "")) fails Refusal.held(_, "ann")
  expect engine.run("ann", :delete(numbered(0, 0))) fails Refusal.no_row(_)

  engine.roll_back("ann")
  expect engine.run("bob", :delete(numbered(0, 0))) == :deleted(at(0, 0), none)
}

test "statements that make no sense are refused" {
  var engine = with_rows([10])
  expect engine.run("ann", :begin) fails Refusal.already_open
  expect engine.run("cat", :commit) fails Refusal.not_open
  expect engine.run("ann", :insert("", 1, none)) fails Refusal.no_page(1)
  expect engine.run("ann", :insert(text(49), none, none)) fails Refusal.too_large(49, 48)
  expect engine.run("ann", :update(numbered(0, 0), text(49))) fails Refusal.too_large(49, 48)
  expect engine.run("ann", :read(numbered(9, 0))) fails Refusal.no_row(_)
}

fn Engine.ann(edit self, statement: Statement) { _ = @run("ann", statement) }

test "room is held for a savepoint until it's released" {
  var engine = with_rows([10])
  engine.ann(:update(numbered(0, 0), text(40)))
  engine.ann(:savepoint("big"))
  engine.ann(:update(numbered(0, 0), text(4)))
  expect engine.account(0).reserves == [Reserve { transaction: "ann", bytes: 36, savepoint: "big" }]

  engine.ann(:release("big"))
  expect engine.account(0).reserves == [Reserve { transaction: "ann", bytes: 6 }]
  expect engine.run("ann", :roll_back_to("big")) fails Refusal.no_savepoint("big")
  engine.roll_back("ann")
  expect engine.read("bob", at(0, 0)) == text(10)
}

test "a rollback keeps its savepoint, and drops the later ones" {
  var engine = with_rows([1])
  for savepoint in ["a", "b", "a", "c"] {
    engine.ann(:savepoint(savepoint))
    engine.ann(:update(numbered(0, 0), "after {savepoint}"))
  }

  engine.ann(:roll_back_to("a"))
  expect engine.read("ann", at(0, 0)) == "after b"
  expect engine.run("ann", :release("c")) fails Refusal.no_savepoint("c")
  engine.ann(:release("a"))
  engine.ann(:roll_back_to("a"))
  expect engine.read("ann", at(0, 0)) == text(1)
  expect engine.run("bob", :delete(numbered(0, 0))) == :deleted(at(0, 0), none)
}

test "a page whose slots are all held says who holds them" {
  var engine = with_rows([])
  for slot in 0..7 {
    for _ in 0..=slot { engine.ann(:insert("", none, none)) }
    for lower in 0..slot { engine.ann(:delete(numbered(0, lower))) }
    engine.ann(:savepoint("s"))
    engine.ann(:delete(numbered(0, slot)))
  }

  placement = engine.insert("bob", "", 0)
  expect placement.row == at(1, 0) and placement.passed_over[0].shortage == :slots(["ann"])
}

// Runs a drawn script on the engine and on the model. Returns how often a page had no slot to give.
fn compare_with_model(seed: Int, page_size: cell.PageSize, workload: Workload) -> Int {
  var both = Lockstep.new(seed, page_size, workload), slot_refusals = 0
  for _ in 0..150 {
    turn = both.take_turn()
    expect turn.actual == turn.expected
    if turn.actual is :answered(:placed(placement)) {
      slot_refusals += placement.passed_over.count(refusal => refusal.shortage is :slots(_))
    }

    reader = names[both.rng.below(3)]
    Lockstep { engine, plain, .. } = both
    expect engine.pages.all.size == plain.page_count
    for page in 0..plain.page_count { expect engine.account(page) == plain.account(page) }
    for row in plain.all_addresses() {
      expect engine.read(reader, row) == plain.read(reader, row)
      expect engine.pages.slot(row)?.holder == plain.holder(row)
    }
  }

  // With nobody left, no byte and no slot is held back.
  for name in both.engine.open_transactions() { both.engine.roll_back(name) }
  Lockstep { engine, plain, .. } = both
  for row in plain.all_addresses() { expect engine.read_committed(row) == plain.read("", row) }
  for page in engine.pages.all {
    expect page.reserved == 0 and page.accounts.is_empty()
    expect page.slots.all(slot => slot.holder is none)
  }

  slot_refusals
}

test "interleaved transactions agree with the model" (seed: Int, extra_bytes: u8) {
  _ = compare_with_model(seed, 64 + Int(extra_bytes) % 40, :scarce_bytes)
}

test "transactions that compete for slots agree with the model" (seed: Int, extra_bytes: u8) {
  _ = compare_with_model(seed, 64 + Int(extra_bytes) % 16, :scarce_slots)
}

test "transactions that compete for rows agree with the model" (seed: Int, extra_bytes: u8) {
  _ = compare_with_model(seed, 64 + Int(extra_bytes) % 16, :shared_rows)
}

test "transactions that compete for keys agree with the model" (seed: Int, extra_bytes: u8) {
  _ = compare_with_model(seed, 64 + Int(extra_bytes) % 16, :shared_keys)
}

test "transactions that rename rows agree with the model" (seed: Int, extra_bytes: u8) {
  _ = compare_with_model(seed, 64 + Int(extra_bytes) % 16, :renames_that_resize_keys)
}

test "transactions that pass keys between rows agree with the model" (seed: Int) {
  _ = compare_with_model(seed, 64, :renames_that_reuse_keys)
}

test "the scripts that compete for slots do run out of them" {
  refusals = List.filled_by(20, seed => compare_with_model(seed, 64, :scarce_slots))
  expect refusals.count(count => count > 0) >= 10 and refusals.sum() >= 60
}

test "a row is held even if only its guest has changed" {
  var engine = with_rows([20, 20])
  engine.ann(:update(numbered(0, 0), text(30)))
  engine.ann(:commit)
  _ = engine.update("bob", numbered(0, 0), text(31))
  engine.ann(:begin)
  expect engine.run("ann", :delete(numbered(0, 0))) fails Refusal.held(_, "bob")
}

// Bob commits a new text for row 0:0, and begins again.
fn Engine.bob_commits(edit self, text: Text) {
  for statement in [Statement.update(numbered(0, 0), text), :commit, :begin] {
    _ = @run("bob", statement)
  }
}

test "a row that has moved since it was read is accepted if its text is the same" {
  var engine = with_rows([20, 20])
  engine.bob_commits(text(30))
  engine.ann(:read(numbered(0, 0)))
  expect engine.pages.slot(at(0, 0))?.committed() is some(:forward(_))

  _ = engine.run("bob", :delete(numbered(0, 1)))
  engine.bob_commits(text(30))
  expect engine.pages.slot(at(0, 0))?.committed() is some(:row(_))
  expect engine.run("ann", :delete(numbered(0, 0))) == :deleted(at(0, 0), none)
}

test "a read of one's own change doesn't count, even if it has the committed text" {
  var engine = with_rows([10])
  engine.ann(:savepoint("s"))
  engine.ann(:update(numbered(0, 0), text(10)))
  engine.ann(:read(numbered(0, 0)))
  engine.ann(:roll_back_to("s"))
  engine.bob_commits("jam")
  expect engine.run("ann", :delete(numbered(0, 0))) == :deleted(at(0, 0), none)
}

test "a row that's only read can change before the commit, unless it's written back" {
  var engine = with_rows([10])
  engine.ann(:read(numbered(0, 0)))
  engine.bob_commits("jam")
  expect engine.run("ann", :commit) == :done

  engine.ann(:begin)
  engine.ann(:read(numbered(0, 0)))
  engine.ann(:update(numbered(0, 0), "jam"))
  expect engine.bob_commits("figs") fails Refusal.held(_, "ann")
}

// The model only picks the statements here, so this doesn't depend on its rules.
test "a commit replaces no text but the one that its transaction last read" (seed: Int) {
  var both = Lockstep.new(seed, 64, :shared_rows), last_read = Map<Text, Map<Address, Text>>()
  for _ in 0..300 {
    before = copy both.engine
    Turn { name, statement, actual: :answered(answer), .. } = both.take_turn() else continue

    match (statement, answer) {
      (:begin, _) => last_read[name] = Map()
      (_, :row(row)) if both.engine.pages.slot(row.number)?.holder != name => {
        last_read[name][row.number] = row.text
      }
      (:commit, _) => for row, text in last_read[name] {
        replaced = before.read_committed(row) else continue
        if both.engine.read_committed(row) != replaced { expect replaced == text }
      }
      else => {}
    }
  }
}

// The keyed rows that a transaction sees, from a search of every page that doesn't use the index.
fn Engine.search(self, name: Text) -> List<Row> {
  var found = List<Row>()
  for number, page in @pages.all {
    for slot in 0..page.slots.size {
      if @seen_row(name, at(number, slot)) is some(row) and row.key is not none { found.push(row) }
    }
  }

  found.sorted_by(row => row.key else panic("it has one"))
}

// The keyed rows that the transaction has changed, now or at one of its savepoints.
fn Engine.could_need(self, name: Text) -> List<Row> {
  var trial = copy self, needed = @search(name)
  for mark in reverse 0..=@open[name].latest_mark() {
    trial.roll_back_to(name, mark)
    needed.append(trial.search(name))
  }

  needed.filter(row => @pages.slot(row.number)?.holder == name)
}

// The model only picks the statements here. Returns how often a key was refused as held.
fn check_keys(seed: Int, workload: Workload = :shared_keys) -> Int {
  var both = Lockstep.new(seed, 64, workload), held_count = 0
  for _ in 0..200 {
    Turn { name, actual, .. } = both.take_turn()
    engine = both.engine
    if actual is :refused(:key_exists(key)) {
      expect engine.search(name).any(row => row.key == key)
    }

    if actual is :refused(:key_held(key, holder)) {
      expect holder != name and engine.could_need(holder).any(row => row.key == key)
      held_count += 1
    }

    // A transaction that isn't open sees the committed rows.
    for reader in names + ["nobody"] {
      seen = engine.search(reader)
      expect Set.of(seen.filter_map(row => row.key)).size == seen.size
      expect engine.list(reader, "") == seen
    }
  }

  held_count
}

test "no key is shared, lost or refused without cause" (seed: Int) { _ = check_keys(seed) }

test "no key is shared, lost or refused without cause by renames" (seed: Int) {
  _ = check_keys(seed, :renames_that_resize_keys)
}

test "the scripts that compete for keys are refused some as held" {
  expect List.filled_by(20, seed => check_keys(seed)).count(count => count > 0) >= 15
}

data Checkout { name: Text, cart: RowName, next: Statement = :begin }

// Fifty checkouts take turns at random, and each adds an "x" to one of the carts. If that has a key
// and isn't there yet, the checkout creates it. One that's refused reads its cart again.
fn Engine.run_fifty_checkouts(edit self, carts: [RowName], seed: Int) {
  var rng = random.new(seed)
  var checkouts =
    List.filled_by(50, number => Checkout { name: "{number}", cart: carts[number % carts.size] })
  while not checkouts.is_empty() {
    index = rng.below(checkouts.size)
    Checkout { name, cart, next } = copy checkouts[index]
    outcome = Outcome.answered(@run(name, next)) catch refusal { :refused(refusal) }
    checkouts[index].next = match outcome {
      :refused(:no_row(:key(key))) => :insert("x", none, key)
      :answered(:row(found)) => :update(cart, "{found.text}x")
      :answered(:placed(_)) => :commit
      else => :read(cart)
    }

    if next is :commit { _ = checkouts.swap_remove(index) }
  }
}

test "fifty checkouts at once each add an item to a cart, and none is lost" (seed: Int) {
  var engine = with_rows([0, 0])
  engine.run_fifty_checkouts([numbered(0, 0), numbered(0, 1)], seed)
  expect engine.read_committed(at(0, 0)) == text(25) and engine.read_committed(at(0, 1)) == text(25)
}

test "fifty checkouts at once each create a cart or add to it, and none is lost" (seed: Int) {
  var engine = with_rows([])
  engine.run_fifty_checkouts([:key("cart-0"), :key("cart-1")], seed)
  expect engine.search("ann").map(row => row.text) == [text(25), text(25)]
}

// Rows are never deleted here, and no key passes from one to another, so a number says which row
// was read. Each text is new, so it says who wrote it. This doesn't depend on the model. Returns
// how often a change by key was refused as changed.
fn check_reads_through_renames(seed: Int) -> Int {
  var engine = with_rows([1, 2]), rng = random.new(seed), changed_count = 0
  for name in engine.open_transactions() { engine.roll_back(name) }
  var last_read = Map<Text, Map<Address, Text>>()
  for step in 0..2000 {
    name = names[rng.below(3)]
    if not engine.open.has(name) {
      engine.begin(name)
      engine.add_savepoint(name, "start")
      last_read[name] = Map()
    }

    edit known = last_read[name]
    row = engine.seen_row(name, at(0, rng.below(2))) else panic("no row is deleted")
    named: RowName = if row.key is some(key) and rng.below(4) > 0 {
      :key(key)
    } else {
      :number(row.number)
    }

    is_committed = engine.read_committed(row.number) == row.text
    savepoint = "s{rng.below(2)}"

    // Ann's transactions are long, and she often lets go of her rows, so the others overtake her.
    statement: Statement = match rng.below(19) {
      0..=3 => :rename(named, "{row.number.slot}-{rng.below(3)}")
      4..=6 => :update(named, "{step}!")
      7..=8 => :read(named)
      9..=10 => :savepoint(savepoint)
      11..=12 => :roll_back_to(savepoint)
      13 => :release(savepoint)
      14..=17 if name == "ann" => :roll_back_to("start")
      else => :commit
    }

    is_stale = is_committed and (known.get(row.number) else row.text) != row.text
    _ = engine.run(name, statement) catch refusal {
      if refusal is :changed_since_read(_) { expect is_stale }
      if refusal is :changed_since_read(:key(_)) { changed_count += 1 }
      continue
    }

    if statement is :update(_, _) | :rename(:number(_), _) { expect not is_stale }
    if statement is :read(_) and is_committed { known[row.number] = row.text }
  }

  changed_count
}

test "however a row is renamed, it's refused as changed just when it has" (seed: Int) {
  _ = check_reads_through_renames(seed)
}

test "the scripts that rename rows are refused some as changed" {
  expect List.filled_by(20, seed => check_reads_through_renames(seed)).count(count => count > 0)
    >= 15
}

// Whether `reader` would be refused this row as changed, if `writer` committed now.
fn Engine.is_stale_after(self, writer: Text, reader: Text, named: RowName) -> Bool {
  var trial = copy self
  _ = trial.run(writer, :commit)
  _ = trial.run(reader, :delete(named)) catch refusal { return refusal is :changed_since_read(_) }
  false
}

// Tries each rename's commit with and without it. The model only picks the statements here. Returns
// how often a reader would have been refused under the former name.
fn check_renames_hide_no_change(seed: Int) -> Int {
  var both = Lockstep.new(seed, 64, :renames_that_reuse_keys)
  var given = Set<(Text, RowKey)>(), stale_count = 0
  for _ in 0..600 {
    before = copy both.engine
    Turn { name, statement, actual: :answered(answer), .. } = both.take_turn() else continue
    if statement is :begin { given.retain(((giver, _)) => giver != name) }
    (:rename(_, key), :placed(placement)) = (statement, answer) else continue
    had = before.seen_row(name, placement.row)?.key
    former: RowName = if had is some(old_key) { :key(old_key) } else { :number(placement.row) }

    // Nobody else ever sees a key that a row has only between two renames.
    is_first = not (had is some(old_key) and given.has((name, old_key)))
    _ = given.add((name, key))
    for reader in names {
      if is_first and reader != name and before.is_stale_after(name, reader, former) {
        expect both.engine.is_stale_after(name, reader, :key(key))
        stale_count += 1
      }
    }
  }

  stale_count
}

test "a change that would be refused under a row's former key is refused under its new one" (
  seed: Int,
) {
  _ = check_renames_hide_no_change(seed)
}

test "the scripts that pass keys between rows rename some that have changed" {
  expect List.filled_by(20, seed => check_renames_hide_no_change(seed)).count(count => count > 0)
    >= 15
}

// Ann reads @a at 0:0 and @b at 0:1, and Bob then commits these statements.
fn after_bob_commits(statements: [Statement]) -> Engine {
  var engine = with_rows([])
  for statement in [
    Statement.insert("tea", none, "a"),
    :insert("rye", none, "b"),
    :commit,
    :begin,
  ] {
    _ = engine.run("bob", statement)
  }

  engine.ann(:list(""))
  for statement in statements + [:commit] { _ = engine.run("bob", statement) }
  engine
}

test "a read follows a cart that's deleted, inserted and renamed in one transaction" {
  var statements: List<Statement> = [:delete(:key("a"))]
  if each(false, true) { statements.push(:insert("takes the number", none, none)) }
  statements.append([:insert("jam", none, "a"), :rename(:key("a"), "t"), :rename(:key("t"), "c")])
  var engine = after_bob_commits(statements)
  expect engine.run("ann", :delete(:key("c"))) fails Refusal.changed_since_read(_)
}

test "a cart that's deleted and inserted under a new key is a new row" {
  var engine = after_bob_commits([
    :savepoint("s"),
    :rename(:key("a"), "c"),
    :roll_back_to("s"),
    :delete(:key("a")),
    :insert("jam", none, "c"),
  ])
  expect engine.run("ann", :delete(:key("c"))) == :deleted(at(0, 0), "c")
}

test "a key that a row has only between two renames brings no read with it" {
  var engine =
    after_bob_commits([:delete(:key("b")), :rename(:key("a"), "b"), :rename(:key("b"), "c")])
  expect engine.run("ann", :delete(:key("c"))) == :deleted(at(0, 0), "c")
}

test "reads don't multiply as two rows trade keys again and again" {
  var engine = after_bob_commits([])
  for _ in 0..20 {
    engine.begin("bob")
    for (from, to) in [("a", "t"), ("b", "a"), ("t", "b")] {
      _ = engine.run("bob", :rename(:key(from), to))
    }

    _ = engine.run("bob", :commit)
    expect engine.open["ann"].reads.by_name.all((_, reads) => reads.size <= 2)
  }
}

test "a read of a renamed row counts again once its update has been rolled back" {
  var engine = with_rows([10])
  engine.ann(:savepoint("unnamed"))
  engine.ann(:rename(numbered(0, 0), "cart"))
  engine.ann(:savepoint("renamed"))
  engine.ann(:savepoint("brief"))
  engine.ann(:update(:key("cart"), "mine"))
  if each(false, true) { engine.ann(:release("brief")) }
  engine.ann(:roll_back_to("renamed"))
  engine.ann(:read(:key("cart")))
  engine.ann(:roll_back_to("unnamed"))
  engine.bob_commits("jam")
  expect engine.run("ann", :delete(numbered(0, 0))) fails Refusal.changed_since_read(_)
}

test "the scripts that rename rows do move texts, and run out of room for keys" {
  var moved_count = 0, no_room_count = 0
  for seed in 0..20 {
    var both = Lockstep.new(seed, 64, :renames_that_resize_keys)
    for _ in 0..150 {
      Turn { statement, expected, .. } = both.take_turn()
      if expected is :refused(:no_room_for_key(_, _)) { no_room_count += 1 }
      if statement is :rename(_, _) and expected is :answered(:placed(placement)) {
        if placement.page != placement.row.page { moved_count += 1 }
      }
    }
  }

  expect moved_count >= 10 and no_room_count >= 10
}
