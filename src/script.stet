// Reads one line of a script.
import json
import ./cell { Address, PageNumber, RowKey, SlotNumber }
import ./statement { RowName, Statement }

pub type Line = blank | statement(transaction: Text, Statement) | rows | pages | checkpoint | kill

pub table Mistake   | message: Str {
  not_utf8          | "the line isn't UTF-8"
  unknown_line      | "expected NAME: STATEMENT, rows, pages, checkpoint or kill"
  unknown_statement | "unknown statement, or the wrong words after it (--help lists them)"
  bad_name          | "a name has only ASCII letters, digits, - and _"
  bad_row           | "expected a row number, such as 0:3"
  bad_key           | "a key is @ and then 1 to 40 ASCII letters, digits, - or _"
  bad_page          | "expected a page number"
  bad_text          | "expected the line to end with one text in quotes, written as in JSON"
}

pub fn parse(bytes: [u8]) -> Line {
  line = (bytes.utf8() else fail Mistake.not_utf8).trim()
  if line.is_empty() or line.starts_with("#") { return :blank }
  if line.cut(':') is (name, some(rest)) {
    return :statement(parse_name(name), parse_statement(rest))
  }

  match line {
    "rows" => :rows
    "pages" => :pages
    "checkpoint" => :checkpoint
    "kill" => :kill
    else => fail Mistake.unknown_line
  }
}

fn parse_statement(source: Str) -> Statement {
  quote = source.find_or_end('"')
  quoted = source[quote..]
  words = source[..quote].words().list()
  if not quoted.is_empty() and words is not ["insert" | "update", ..] {
    fail Mistake.unknown_statement
  }

  match words {
    ["begin"] => :begin
    ["insert", "on", page, key] if is_key(key) => parse_insert(quoted, page, key)
    ["insert", "on", page] => parse_insert(quoted, page, none)
    ["insert", "on", ..] => fail Mistake.bad_page
    ["insert", key] if is_key(key) => parse_insert(quoted, none, key)
    ["insert"] => parse_insert(quoted, none, none)
    ["update", row] => :update(parse_row(row), parse_text(quoted))
    ["insert", ..] | ["update", _, ..] => fail Mistake.bad_text
    ["rename", row, key] => :rename(parse_row(row), parse_key(key))
    ["read", row] => :read(parse_row(row))
    ["list", "@"] => :list("")
    ["list", prefix] => :list(parse_key(prefix))
    ["delete", row] => :delete(parse_row(row))
    ["savepoint", name] => :savepoint(parse_name(name))
    ["rollback", "to", name] => :roll_back_to(parse_name(name))
    ["release", name] => :release(parse_name(name))
    ["commit"] => :commit
    ["rollback"] => :roll_back
    else => fail Mistake.unknown_statement
  }
}

fn parse_insert(quoted: Str, page: Str?, key: Str?) -> Statement {
  :insert(
    parse_text(quoted),
    page.map(word => parse_page(word) else fail Mistake.bad_page),
    key.map(word => parse_key(word)),
  )
}

fn is_name(word: Str) -> Bool {
  not word.is_empty()
    and word.bytes.all(byte => byte.is_letter() or byte.is_digit() or byte is '-' | '_')
}

fn parse_name(word: Str) -> Text {
  if not is_name(word) { fail Mistake.bad_name }
  word
}

// The word is meant as a key, though it may be malformed.
fn is_key(word: Str) -> Bool { word.starts_with("@") }

fn parse_key(word: Str) -> RowKey {
  name = word.strip_prefix("@") else fail Mistake.bad_key
  if not is_name(name) { fail Mistake.bad_key }
  RowKey.of(name) else fail Mistake.bad_key
}

fn parse_text(quoted: Str) -> Text {
  if json.has_lone_surrogate(quoted) { fail Mistake.bad_text }  // It would be read as U+FFFD.
  json.try_decode<Text>(quoted) else fail Mistake.bad_text
}

fn parse_page(word: Str) -> PageNumber? { PageNumber.of(try word.parse_digits(10)) }

fn parse_slot(word: Str) -> SlotNumber? { SlotNumber.of(try word.parse_digits(10)) }

fn parse_row(word: Str) -> RowName {
  if is_key(word) { :key(parse_key(word)) } else { :number(parse_number(word)) }
}

fn parse_number(word: Str) -> Address {
  (page, some(slot)) = word.cut(':') else fail Mistake.bad_row
  Address {
    page: parse_page(page) else fail Mistake.bad_row,
    slot: parse_slot(slot) else fail Mistake.bad_row,
  }
}
