import ./samples { eight, feed_reading, ordinary, readings_of }

fn all_read_at(time: Moment) -> Latest {
  var latest = Latest.new(60s)
  for each_reading in readings_of(ordinary, time) { latest.add(each_reading, time) }
  latest
}

test "readings are combined until the oldest is older than the gap" {
  var latest = all_read_at(eight)
  latest.add(feed_reading(10_000, eight + 30s), eight + 30s)
  expect latest.combine(eight + 60s) == Combined { conditions: ordinary, expires: eight + 60s }
  expect latest.combine(eight + 60s + 1us) fails :too_old(:solids)
}

test "a sensor that hasn't been heard from is named" {
  var latest = Latest.new(60s)
  latest.add(feed_reading(10_000, eight), eight)
  expect latest.combine(eight) fails :missing(:solids)
}

test "readings on both sides of the clock can still be too far apart" {
  var latest = all_read_at(eight)
  latest.add(feed_reading(10_000, eight + 61s), eight + 30s)
  expect latest.combine(eight + 30s) fails :too_old(:solids)
}

test "a faulty reading replaces a good one" {
  var latest = all_read_at(eight)
  latest.add(feed_reading(none, eight + 1s), eight + 1s)
  expect latest.combine(eight + 1s) fails :faulty(:feed)
}

test "a late line doesn't replace a newer reading, but a tie does" {
  var latest = all_read_at(eight)
  latest.add(feed_reading(1, eight - 1s), eight)
  expect latest.combine(eight).conditions.feed == 10_000
  latest.add(feed_reading(2, eight), eight)
  expect latest.combine(eight).conditions.feed == 2
}

test "a reading from far in the future doesn't shut out the true ones" {
  var latest = all_read_at(eight)
  expect latest.add(feed_reading(1, eight + 24h * 365), eight) == :too_far_ahead
  latest.add(feed_reading(2, eight + 1s), eight + 1s)
  expect latest.combine(eight + 1s).conditions.feed == 2
}

test "after the clock is set back, new readings take over" {
  var latest = all_read_at(eight)
  seven = eight - 1h
  expect latest.combine(seven) fails :too_far_ahead(:feed)
  for each_reading in readings_of(ordinary, seven) { latest.add(each_reading, seven) }
  expect latest.combine(seven).conditions == ordinary
}
