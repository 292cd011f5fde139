import ./samples { eight }

const here = Position { temperature: 80, humidity: 14 }

test "it keeps a mark a second, for ten minutes" {
  var trail = Trail.new()
  for quarter in 0..=3600 { trail.record(eight + 250ms * quarter, here) }
  expect trail.marks.size == 601 and trail.marks[0].time == eight + 5m
}

test "it fades while there's no position" {
  var trail = Trail.new()
  trail.record(eight, here)
  trail.record(eight + 10m, none)
  expect trail.positions() == [here]
  trail.record(eight + 10m + 1s, none)
  expect trail.marks.is_empty()
}

test "it carries on after the clock is set back" {
  var trail = Trail.new()
  trail.record(eight, here)
  trail.record(eight - 1h, here)
  expect trail.marks == [Mark { time: eight - 1h, position: here }]
}
