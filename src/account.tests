test "freed bytes are reserved until the transaction uses them again" {
  var account = Account.new()
  account.record(0, -40)
  expect account.reserved() == 40
  account.record(0, 25)
  expect account.reserved() == 15
  account.record(0, 25)
  expect account.reserved() == 0
}

test "bytes that were added and then freed are reserved only for a savepoint in between" {
  var account = Account.new()
  account.record(0, 30)
  account.record(0, -30)
  expect account.reserved() == 0

  account.record(0, 30)
  account.record(1, -30)
  expect account.reserved() == 30 and account.neediest_mark() == 1
  account.release(1)
  expect account.reserved() == 0
}

test "a rollback to a savepoint leaves what the earlier marks need" {
  var account = Account.new()
  account.record(0, -10)
  account.record(1, -20)
  expect account.reserved() == 30
  expect account.roll_back(1) == 20
  expect account.reserved() == 10 and account.neediest_mark() == 0
}
