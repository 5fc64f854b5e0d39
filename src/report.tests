import ./statement { Placement, Reserve }

const row = Address { page: 0, slot: 1 }

expect answer("ann", :roll_back_to("a"), :done) == "ann: rolled back to a"

expect answer("ann", :read(:number(row)), :row(Row { number: row, text: "a\nb" }))
  == `ann: read 0:1 "a\nb"`

test "a listing's count has no commas" {
  listed = List.filled(1000, Row { number: row, key: "k", text: "" })
  expect answer("ann", :list(""), :listed(listed)).starts_with("ann: listed 1000 rows\n  0:1 @k")
}

expect refusal("bob", :held(:number(row), "ann"))
  == "bob: refused: row 0:1 is held by ann, who has changed it"

test "each page that was passed over gives its reason and its account" {
  reserves: List<Reserve> = [
    Reserve { transaction: "ann", bytes: 20 },
    Reserve { transaction: "cat", bytes: 8, savepoint: "coupon" },
  ]
  full = PageAccount { page: 0, used: 36, reserved: 28, free: 0, reserves }
  held = PageAccount { page: 1, used: 8, reserved: 0, free: 56, reserves: [] }
  passed_over: List<PageRefusal> = [
    PageRefusal { shortage: :bytes(1, 0), account: full },
    PageRefusal { shortage: :slots(["ann", "cat"]), account: held },
  ]

  expect answer("bob", :update(:number(row), ""), :placed(Placement { row, page: 2, passed_over }))
    == """
      bob: updated 0:1, kept on page 2
        page 0 refused: 1 byte needed, 0 available
          36 used + 28 reserved + 0 free = 64
          20 reserved for ann's rollback
          8 reserved for cat's rollback to coupon
        page 1 refused: every empty slot is held for the undo of ann, cat
          8 used + 0 reserved + 56 free = 64
      """
}
