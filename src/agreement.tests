test "a crash aborts the open tickets, and no others" {
  var ledger = Ledger.new()
  kept = ledger.issue()
  lost = ledger.issue()
  ledger.decide(kept, :commit)
  expect ledger.verdict(lost) is none
  ledger.abort_open()
  expect ledger.verdict(kept) == :commit and ledger.verdict(lost) == :abort
}

test "a repeated verdict finds no promise" {
  var promises = Promises.new<Int>()
  ticket = Ticket { issuer: 0, number: 0 }
  promises.put(ticket, 7)
  expect promises.settle(ticket) == 7
  expect promises.settle(ticket) is none
}
