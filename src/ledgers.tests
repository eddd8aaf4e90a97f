import ./instant { Instant }

fn ledger_of(lines: [Size]) -> Ledger {
  var ledger = Ledger.new()
  for line in lines {
    ledger.add(Key { time: Instant { micros: 0 }, source: 0, line })
  }

  ledger
}

test "a stretch may follow another only if all of its entries are later" {
  earlier = ledger_of([1, 3])
  expect earlier.may_precede(ledger_of([4, 5]))
  expect earlier.may_precede(Ledger.new()) and Ledger.new().may_precede(earlier)
  expect not earlier.may_precede(ledger_of([3, 4]))
  expect not earlier.may_precede(ledger_of([2, 4]))
}
