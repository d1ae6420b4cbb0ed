test "the head leaves the jar first, and is the last to leave the floor" {
  var ledger = Ledger.new()
  expect [ledger.lift(:jar), ledger.lift(:jar), ledger.lift(:jar)] == [0, 1, 2]
  expect [ledger.land(:floor), ledger.land(:floor)] == [0, 1]
  expect (ledger.on_floor, ledger.in_flight, ledger.in_jar) == (2, 1, 2997)

  expect [ledger.lift(:floor), ledger.lift(:floor)] == [1, 0]
  expect [ledger.land(:jar), ledger.land(:jar), ledger.land(:jar)] == [2, 1, 0]
  expect ledger == Ledger.new()
}
