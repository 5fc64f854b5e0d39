// What a transaction can ask of the engine, and the answers that it can get.
import ./cell { Address, PageNumber, RowKey }

// How a statement names a row. A key means the row with that key that the transaction sees.
pub type RowName = number(Address) | key(RowKey)

RowName is Shown {
  fn text(self) -> Text {
    match self {
      :number(row) => "{row}"
      :key(key) => "@{key}"
    }
  }
}

pub type Statement =
  | begin
  | insert(text: Text, first_choice: PageNumber?, key: RowKey?)
  | read(RowName)
  | list(prefix: Text)  // Like a key, the prefix is without its @.
  | update(RowName, text: Text)
  | rename(RowName, key: RowKey)
  | delete(RowName)
  | savepoint(Text)
  | roll_back_to(Text)
  | release(Text)
  | commit
  | roll_back

pub type Answer =
  | done
  | row(Row)
  | listed(List<Row>)
  | placed(Placement)
  | deleted(Address, RowKey?)

pub data Row { number: Address, key: RowKey? = none, text: Text }

// Its key, or else its number.
pub fn Row.name(self) -> RowName {
  if @key is some(key) { :key(key) } else { :number(@number) }
}

pub spec fn Row.has_name(self, named: RowName) -> Bool {
  match named {
    :number(number) => number == @number
    :key(key) => key == @key
  }
}

// `page` holds the row's bytes, and differs from the page in `row` if the row has outgrown that.
// `passed_over` has the pages that were asked first.
pub data Placement {
  row: Address,
  key: RowKey? = none,
  page: PageNumber,
  passed_over: List<PageRefusal>,
}

pub data PageRefusal { shortage: Shortage, account: PageAccount }

pub type Shortage =
  | bytes(needed: Int, available: Int)
  | slots(holders: List<Text>)  // Every empty slot is held for one of these transactions.

pub data PageAccount {
  page: PageNumber,
  used: Int,
  reserved: Int,
  free: Int,
  reserves: List<Reserve>,
}

// `savepoint` is the one that would need all of the bytes. It's none for a whole rollback.
pub data Reserve { transaction: Text, bytes: Int, savepoint: Text? = none }

// Why a statement was refused. It has then changed nothing.
pub type Refusal =
  | not_open
  | already_open
  | no_savepoint(Text)
  | no_page(PageNumber)
  | no_row(RowName)
  | held(RowName, holder: Text)
  | changed_since_read(RowName)
  | key_exists(RowKey)
  | key_held(RowKey, holder: Text)
  | too_large(bytes: Int, limit: Int)
  | no_room_for_key(RowKey, PageRefusal)  // The row's own page refuses even a forward with the key.
