const row: RowName = :number(Address { page: 12, slot: 3 })

fn by_ann(statement: Statement) -> Line { :statement("ann", statement) }

expect parse("") == :blank and parse("  # ann: commit") == :blank
expect parse("rows") == :rows and parse("pages") == :pages
expect parse("checkpoint") == :checkpoint and parse(" kill ") == :kill

expect parse("ann: begin") == by_ann(:begin)
expect parse(`ann: insert "a: \"b\"\n"`) == by_ann(:insert("a: \"b\"\n", none, none))
expect parse(`ann:insert  on 4 ""`) == by_ann(:insert("", 4, none))
expect parse(`ann: update 12:3 "thé # 2"`) == by_ann(:update(row, "thé # 2"))
expect parse("ann: read 12:3") == by_ann(:read(row))
expect parse("ann: delete 12:3") == by_ann(:delete(row))
expect parse("ann: savepoint to") == by_ann(:savepoint("to"))
expect parse("ann: rollback to step-1") == by_ann(:roll_back_to("step-1"))
expect parse("ann: release step_1") == by_ann(:release("step_1"))
expect parse("ann: commit") == by_ann(:commit)
expect parse("ann: rollback") == by_ann(:roll_back)

expect parse([0xff]) fails Mistake.not_utf8
expect parse("commit") fails Mistake.unknown_line
expect parse(": begin") fails Mistake.bad_name
expect parse("a b: begin") fails Mistake.bad_name
expect parse("ann: rollback to") fails Mistake.unknown_statement
expect parse(`ann: commit "now"`) fails Mistake.unknown_statement
expect parse("ann: insert tea") fails Mistake.bad_text
expect parse("ann: update 0:0") fails Mistake.bad_text
expect parse(`ann: insert "tea" "jam"`) fails Mistake.bad_text
expect parse(`ann: insert on -1 "tea"`) fails Mistake.bad_page
expect parse("ann: read 7") fails Mistake.bad_row
expect parse("ann: read 0:65536") fails Mistake.bad_row
expect parse("ann: read 99999999999999999999:0") fails Mistake.bad_row

const longest_key = "k".repeat(40)

expect parse(`ann: insert @Cart_9-x "a"`) == by_ann(:insert("a", none, "Cart_9-x"))
expect parse("ann: insert on 4 @{longest_key} \"\"") == by_ann(:insert("", 4, longest_key))
expect parse("ann: read @cart") == by_ann(:read(:key("cart")))
expect parse(`ann: update @cart "a"`) == by_ann(:update(:key("cart"), "a"))
expect parse("ann: delete @0") == by_ann(:delete(:key("0")))
expect parse("ann: rename @cart @Cart") == by_ann(:rename(:key("cart"), "Cart"))
expect parse("ann: rename 12:3 @{longest_key}") == by_ann(:rename(row, longest_key))
expect parse("ann: rename @cart") fails Mistake.unknown_statement
expect parse("ann: rename @cart @a @b") fails Mistake.unknown_statement
expect parse(`ann: rename @cart @a "tea"`) fails Mistake.unknown_statement
expect parse("ann: rename @cart 12:3") fails Mistake.bad_key
expect parse("ann: rename cart @a") fails Mistake.bad_row
expect parse("ann: list @cart-") == by_ann(:list("cart-"))
expect parse("ann: list @") == by_ann(:list(""))
expect parse("ann: list") fails Mistake.unknown_statement
expect parse("ann: list cart") fails Mistake.bad_key
expect parse("ann: list @{longest_key}k") fails Mistake.bad_key
expect parse("ann: insert @cart") fails Mistake.bad_text
expect parse(`ann: insert on @cart "a"`) fails Mistake.bad_page

test "a malformed key is a mistake" {
  key = each("@", "@@a", "@a.b", "@a:b", "@é", "@{longest_key}k")
  statement = each(
    `insert KEY "a"`,
    `insert on 0 KEY "a"`,
    "read KEY",
    `update KEY "a"`,
    "delete KEY",
    "rename KEY @a",
    "rename @a KEY",
  )
  expect parse("ann: {statement.replace("KEY", key)}") fails Mistake.bad_key
}

test "half of a surrogate pair is refused, and isn't stored as another character" {
  half = each(`\ud83d`, `\ude00`, `\ude00\ud83d`)
  expect parse("ann: insert \"tea {half}\"") fails Mistake.bad_text
  expect parse("ann: update 12:3 \"{half} jam\"") fails Mistake.bad_text
}

expect parse(`ann: insert "\ud83d\ude00 \ufffd \\ud83d"`)
  == by_ann(:insert(`😀 � \ud83d`, none, none))

test "any text can be written in a script" (text: Text) {
  expect parse("ann: insert {json.encode(text)}") == by_ann(:insert(text, none, none))
}

test "a damaged line is read or refused" (position: u8, byte: u8) {
  var line = copy `ann: update 12:3 "th\u00e9 é"`.bytes
  line[Int(position) % line.size] = byte
  _ = parse(line) catch _ { return }
}
