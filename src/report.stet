// Puts the engine's answers, refusals and accounts into words.
import json
import ./cell { Address, Cell, RowKey }
import ./engine { Engine }
import ./statement { Answer, PageAccount, PageRefusal, Refusal, Row, Statement }

// The first line says what happened, and any others why a page was passed over.
pub fn answer(name: Str, statement: Statement, outcome: Answer) -> Text {
  match outcome {
    :done => "{name}: {past_tense(statement)}"
    :row(row) => "{name}: {past_tense(statement)} {whole_row(row)}"
    :listed(listed) => {
      var report = "{name}: {past_tense(statement)} {listed.size} row"
      if listed.size != 1 { report.add("s") }
      for row in listed { report.add("\n  {whole_row(row)}") }
      report
    }
    :deleted(row, key) => "{name}: {past_tense(statement)} {label(row, key)}"
    :placed(placement) => {
      var report = "{name}: {past_tense(statement)} {label(placement.row, placement.key)}"
      if placement.page != placement.row.page { report.add(", kept on page {placement.page}") }
      for passed in placement.passed_over { report.add(page_refusal(passed)) }
      report
    }
  }
}

pub fn refusal(name: Str, reason: Refusal) -> Text {
  explanation = match reason {
    :not_open => "{name} has no open transaction"
    :already_open => "{name} already has an open transaction"
    :no_savepoint(savepoint) => "{name} has no savepoint {savepoint}"
    :no_page(page) => "there is no page {page}"
    :no_row(row) => "there is no row {row}"
    :held(row, holder) => "row {row} is held by {holder}, who has changed it"
    :changed_since_read(row) => "row {row} has changed since {name} read it"
    :key_exists(key) => "row @{key} already exists"
    :key_held(key, holder) => "key @{key} is held by {holder}"
    :too_large(bytes, limit) => "the row has {bytes} bytes, and a page can hold at most {limit}"
    :no_room_for_key(key, home) => "the row's own page has no room for @{key}{page_refusal(home)}"
  }

  "{name}: refused: {explanation}"
}

// Every committed row, in order.
pub fn rows(state: Engine, print: fn(Str)) {
  for number, page in state.pages.all {
    for slot in 0..page.slots.size {
      if state.committed_row(Address { page: number, slot }) is some(row) { print(whole_row(row)) }
    }
  }
}

// Every page's account and slots as they stand, with the changes that aren't committed.
pub fn pages(state: Engine, print: fn(Str)) {
  for number, page in state.pages.all {
    print("page {number}: {account(state.account(number), indent: "  ")}")
    for index, slot in page.slots {
      if slot.contents.now is none and slot.holder is none { continue }
      held = if slot.holder is some(holder) { ", held by {holder}" } else { "" }
      print("  {number}:{index} {contents(slot.contents.now)}{held}")
    }
  }
}

fn label(number: Address, key: RowKey?) -> Text {
  if key is some(given) { "{number} @{given}" } else { "{number}" }
}

fn whole_row(row: Row) -> Text {
  var line = "{label(row.number, row.key)} "
  json.encode_to(row.text, edit line)
  line
}

fn past_tense(statement: Statement) -> Text {
  match statement {
    :begin => "began"
    :insert(_, _, _) => "inserted"
    :read(_) => "read"
    :list(_) => "listed"
    :update(_, _) => "updated"
    :rename(_, _) => "renamed"
    :delete(_) => "deleted"
    :savepoint(savepoint) => "set savepoint {savepoint}"
    :roll_back_to(savepoint) => "rolled back to {savepoint}"
    :release(savepoint) => "released {savepoint}"
    :commit => "committed"
    :roll_back => "rolled back"
  }
}

fn page_refusal(passed: PageRefusal) -> Text {
  reason = match passed.shortage {
    :bytes(needed, available) => "{needed.with_noun("byte", "bytes")} needed, {available} available"
    :slots(holders) => "every empty slot is held for the undo of {holders.join(", ")}"
  }

  "\n  page {passed.account.page} refused: {reason}\n    {account(passed.account, indent: "    ")}"
}

fn account(page: PageAccount, indent: Str) -> Text {
  size = page.used + page.reserved + page.free
  var report = "{page.used} used + {page.reserved} reserved + {page.free} free = {size}"
  for reserve in page.reserves {
    report.add("\n{indent}{reserve.bytes} reserved for {reserve.transaction}'s rollback")
    if reserve.savepoint is some(savepoint) { report.add(" to {savepoint}") }
  }

  report
}

fn contents(slot: Cell?) -> Text {
  match slot {
    none => "empty"
    some(:row(text)) => json.encode(text)
    some(:forward(target)) => "forward to {target}"
    some(:guest(text)) => "guest {json.encode(text)}"
    some(:keyed_row((key, text))) => "@{key} {json.encode(text)}"
    some(:keyed_forward((key, target))) => "@{key} forward to {target}"
  }
}
