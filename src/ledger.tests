import ./samples { plain_hop, spaced_hop }

fn ledger_of(objective: Outage, hops: [Hop]) -> Ledger {
  Ledger(objective, false, hops, hops.map(hop => hop_prediction.predict(hop)))
}

test "a hop passes at exactly its share, and fails a millisecond over it" {
  at_share = ledger_of(30, [plain_hop(10, 10), plain_hop(20, 20)])
  expect at_share.passes and at_share.lines.map(line => line.spare().units) == [0, 0]

  over = ledger_of(30, [plain_hop(10, 10), plain_hop(20, 20.001)])
  expect not over.passes and over.lines.map(line => line.passes) == [true, false]
  expect over.lines[1].spare() == -0.001
}

test "one hop's spare time doesn't make up for another's excess" {
  ledger = ledger_of(30, [plain_hop(10, 11), plain_hop(20, 1)])
  expect ledger.outage() == 12 and not ledger.passes
}

test "credit decides whether a hop passes" {
  expect ledger_of(5, [spaced_hop(50, 30)]).passes
  expect not ledger_of(5, [spaced_hop(55, 60)]).passes
}

test "a leftover millisecond can decide a tie between equal hops" {
  ledger = ledger_of(0.001, [plain_hop(10, 0.001), plain_hop(10, 0.001)])
  expect ledger.lines.map(line => line.passes) == [true, false]
}
