// Reads one line of a script.
import json
import ./cell { Address, PageNumber, SlotNumber }
import ./statement { Statement }

pub type Line = blank | statement(transaction: Text, Statement) | rows | pages | checkpoint | kill

pub table Mistake   | message: Str {
  not_utf8          | "the line isn't UTF-8"
  unknown_line      | "expected NAME: STATEMENT, rows, pages, checkpoint or kill"
  unknown_statement | "unknown statement, or the wrong words after it (--help lists them)"
  bad_name          | "a name has only ASCII letters, digits, - and _"
  bad_row           | "expected a row number, such as 0:3"
  bad_page          | "expected a page number"
  bad_text          | "expected the line to end with one text in quotes, written as in JSON"
}

pub fn parse(bytes: [u8]) -> Line {
  line = (bytes.utf8() else fail Mistake.not_utf8).trim()
  if line.is_empty() or line.starts_with("#") { return :blank }
  if line.cut(':') is (name, some(rest)) {
    return :statement(parse_name(name), parse_statement(rest))
  }

  match line {
    "rows" => :rows
    "pages" => :pages
    "checkpoint" => :checkpoint
    "kill" => :kill
    else => fail Mistake.unknown_line
  }
}

fn parse_statement(source: Str) -> Statement {
  quote = source.find_or_end('"')
  quoted = source[quote..]
  words = source[..quote].words().list()
  if not quoted.is_empty() and words is not ["insert" | "update", ..] {
    fail Mistake.unknown_statement
  }

  match words {
    ["begin"] => :begin
    ["insert", "on", ..] => {
      [_, _, page] = words else fail Mistake.bad_page
      :insert(parse_text(quoted), parse_page(page) else fail Mistake.bad_page)
    }
    ["insert"] => :insert(parse_text(quoted), none)
    ["update", row] => :update(parse_row(row), parse_text(quoted))
    ["insert", ..] | ["update", _, ..] => fail Mistake.bad_text
    ["read", row] => :read(parse_row(row))
    ["delete", row] => :delete(parse_row(row))
    ["savepoint", name] => :savepoint(parse_name(name))
    ["rollback", "to", name] => :roll_back_to(parse_name(name))
    ["release", name] => :release(parse_name(name))
    ["commit"] => :commit
    ["rollback"] => :roll_back
    else => fail Mistake.unknown_statement
  }
}

fn parse_name(word: Str) -> Text {
  is_valid = word.bytes.all(byte => byte.is_letter() or byte.is_digit() or byte is '-' | '_')
  if word.is_empty() or not is_valid { fail Mistake.bad_name }
  word
}

fn parse_text(quoted: Str) -> Text {
  if json.has_lone_surrogate(quoted) { fail Mistake.bad_text }  // It would be read as U+FFFD.
  json.try_decode<Text>(quoted) else fail Mistake.bad_text
}

fn parse_page(word: Str) -> PageNumber? { PageNumber.of(try word.parse_digits(10)) }

fn parse_slot(word: Str) -> SlotNumber? { SlotNumber.of(try word.parse_digits(10)) }

fn parse_row(word: Str) -> Address {
  (page, some(slot)) = word.cut(':') else fail Mistake.bad_row
  Address {
    page: parse_page(page) else fail Mistake.bad_row,
    slot: parse_slot(slot) else fail Mistake.bad_row,
  }
}
