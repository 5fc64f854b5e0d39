test "a rollback brings back the value at its mark" {
  var history = History.new(1)
  history.set(0, 2)
  history.set(0, 3)
  history.set(2, 4)

  history.roll_back(1)
  expect history.now == 3
  history.roll_back(0)
  expect history.now == 1 and history.past.is_empty()
}

test "a release keeps the value, and the way back to earlier marks" {
  var history = History.new(1)
  history.set(1, 2)
  history.set(2, 3)

  history.release(1)
  expect history.now == 3 and history.past == [Version { mark: 0, value: 1 }]
  history.release(0)
  expect history.now == 3 and history.past.is_empty()
}
