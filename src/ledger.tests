import ./samples { eight }

// Ten seconds each: under, over and unknown.
fn half_a_minute() -> Ledger {
  var ledger = Ledger.new(eight)
  ledger.count_until(eight + 4s, :under)
  ledger.count_until(eight + 10s, :under)
  ledger.count_until(eight + 20s, :over)
  ledger.count_until(eight + 30s, :unknown)
  ledger
}

test "time that's taken back can be counted again" {
  var ledger = half_a_minute()
  ledger.take_back(eight + 13s)
  expect ledger.tally() == Tally { under: 10s, over: 3s } and ledger.end == eight + 13s
  ledger.count_until(eight + 30s, :under)
  expect ledger.tally() == Tally { under: 27s, over: 3s }
}

test "time that's closed can't be taken back" {
  var ledger = half_a_minute()
  ledger.close_before(eight + 15s)
  expect ledger.tally() == half_a_minute().tally()
  ledger.take_back(eight + 25s)
  expect ledger.tally() == Tally { under: 10s, over: 10s, unknown: 5s }
  ledger.take_back(eight - 1h)
  expect ledger.tally() == Tally { under: 10s, over: 5s } and ledger.end == eight + 15s
}

test "when the clock is set back, only the time that it repeats is closed" {
  var ledger = half_a_minute()
  ledger.set_back(eight + 18s)
  expect ledger.tally() == half_a_minute().tally() and ledger.end == eight + 18s
  ledger.take_back(eight)
  expect ledger.tally() == Tally { over: 2s, unknown: 10s }
}

test "the clock can be set back to before the start" {
  var ledger = half_a_minute()
  ledger.set_back(eight - 1h)
  ledger.count_until(eight - 1h + 1s, :over)
  expect ledger.tally() == Tally { under: 10s, over: 11s, unknown: 10s }
}

test "a steady verdict takes no more room as time goes by" { expect half_a_minute().runs.size == 3 }
