// The lemmas behind the claims of app.stet.
part of app

spec fn is_same_apart_from_readings(after: Watch, before: Watch) -> Bool {
  after.now == before.now
    and after.product == before.product
    and after.tally == before.tally
    and after.latest.max_gap == before.latest.max_gap
    and after.started == before.started
    and after.is_on_time == before.is_on_time
}

// Whether the entry may change how the time from `from` is counted.
spec fn reaches(entry: Line?, from: Moment) -> Bool {
  entry is not some(line) or (line.reading is some(new) and new.time <= from)
}

spec fn has_added(after: Watch, before: Watch, given: [Line?], now: Moment) -> Bool {
  is_same_apart_from_readings(after, before)
    and has_taken_in(after.latest, before.latest, given, now)
    and ((after.changed_from else now) >= min(before.changed_from else now, now)
      or any entry in given { reaches(entry, after.changed_from else now) })
}

spec fn has_added_one(after: Watch, before: Watch, entry: Line?, now: Moment) -> Bool {
  is_same_apart_from_readings(after, before)
    and has_taken_one(after.latest, before.latest, entry, now)
    and ((after.changed_from else now) >= min(before.changed_from else now, now)
      or reaches(entry, after.changed_from else now))
}

spec fn has_taken_one(after: Latest, before: Latest, entry: Line?, now: Moment) -> Bool {
  after.max_gap == before.max_gap and every sensor: Sensor {
    after.by_sensor.get(sensor) == held_after(before, entry, sensor, now)
  }
}

spec fn held_after(before: Latest, entry: Line?, sensor: Sensor, now: Moment) -> Reading? {
  held = if entry?.reading is some(new) and new.sensor == sensor and before.would_keep(new, now) {
    new
  } else {
    try before.by_sensor.get(sensor)
  }

  if withdraws(entry, sensor, before.max_gap, now) { held.without_value() } else { held }
}

proof fn one_more_entry(
  after: Watch,
  before: Watch,
  first: Watch,
  done: [Line?],
  entry: Line?,
  now: Moment,
) {
  require has_added(before, first, done, now) and has_added_one(after, before, entry, now)

  claim has_added(after, first, done + [entry], now)
}
