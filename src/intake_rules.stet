// What taking in the log's lines has to do. Only claims use this, and it's kept apart from
// intake.stet so that one slip can't change both.
import ./excerpt { Excerpt }
import ./latest { Gap, Latest }
import ./reading { Line, Reading, Sensor }
import ./watch { Watch }

// A batch has one of these for each line and each part that was passed over, in the log's order.
pub type LogEntry = line(Line) | passed_over

pub spec fn LogEntry.reading(self) -> Reading? {
  if self is :line(line) { line.reading } else { none }
}

pub spec fn batch_of(found: [Excerpt]) -> [LogEntry] {
  last = found.last() else return []
  unread: [LogEntry] = if last.follows_passed_over { [:passed_over] } else { [] }
  batch_of(found[..found.size - 1]) + unread + entries_of(last.lines.parts('\n'))
}

pub spec fn entries_of(lines: [[u8]]) -> [LogEntry] { lines.map(line => entry_of(line)) }

pub spec fn entry_of(line: [u8]) -> LogEntry {
  opaque

  // A proof can't see that the parser never panics, so this leaves that out.
  :line(if reading.parse(line) returns _ { reading.parse(line) } else { Line {} })
}

// Whether the entry may hide a reading of the sensor.
pub spec fn hides(entry: LogEntry, sensor: Sensor) -> Bool {
  match entry {
    :line(line) => line.damaged == sensor
    :passed_over => true
  }
}

// Whether the entry leaves the sensor with no value.
spec fn withdraws(entry: LogEntry, sensor: Sensor, max_gap: Gap, now: Moment) -> Bool {
  hides(entry, sensor)
    or (entry.reading() is some(new) and new.sensor == sensor and new.time > now + max_gap)
}

// The four rules for the latest readings, once a batch has been taken in.
pub spec fn obeys_reading_rules(
  after: Latest,
  before: Latest,
  batch: [LogEntry],
  now: Moment,
) -> Bool {
  outlives_nothing(after, batch, now)
    and heeds_last_lines(after, batch, now)
    and is_up_to_date(after, batch, now)
    and comes_from(after, before, batch, now)
}

// No value outlives a damaged line, one that's too far ahead, or a part that was passed over.
spec fn outlives_nothing(latest: Latest, batch: [LogEntry], now: Moment) -> Bool {
  every sensor: Sensor {
    every at in 0..batch.size {
      if withdraws(batch[at], sensor, latest.max_gap, now)
          and latest.by_sensor.get(sensor) is some(held)
          and held.value is not none {
        any later in at + 1..batch.size { batch[later].reading() == held }
      }
    }
  }
}

// Unless its value was withdrawn, a sensor's last line is held, or the clock has reached a later
// one.
spec fn heeds_last_lines(latest: Latest, batch: [LogEntry], now: Moment) -> Bool {
  every sensor: Sensor {
    if batch.find_last_where(entry => entry.reading()?.sensor == sensor or hides(entry, sensor))
          is some(at)
        and not withdraws(batch[at], sensor, latest.max_gap, now) {
      batch[at].reading() is some(last)
        and latest.by_sensor.get(sensor) is some(held)
        and (held == last or last.time < held.time <= now)
    }
  }
}

// A sensor goes back to an older reading only from one that's ahead of the clock.
spec fn is_up_to_date(latest: Latest, batch: [LogEntry], now: Moment) -> Bool {
  every entry in batch {
    if entry.reading() is some(new) and new.time <= now + latest.max_gap {
      (latest.by_sensor.get(new.sensor) is some(held) and new.time <= held.time <= now)
        or any other in batch {
          other.reading() is some(ahead)
            and ahead.sensor == new.sensor
            and now < ahead.time <= now + latest.max_gap
        }
    }
  }
}

// No reading is made up, and no value is dropped without a cause.
spec fn comes_from(after: Latest, before: Latest, batch: [LogEntry], now: Moment) -> Bool {
  every sensor: Sensor {
    after.by_sensor.get(sensor) == before.by_sensor.get(sensor)
      or (after.by_sensor.get(sensor) is some(held)
        and any entry in batch { entry.reading() == held })
      or (after.by_sensor.get(sensor)?.value is none
        and any entry in batch { withdraws(entry, sensor, before.max_gap, now) })
  }
}

// What a whole batch does to the watch. Its readings obey the rules, and no time is to be counted
// again unless an entry reaches it.
pub spec fn is_outcome_of_batch(
  after: Watch,
  before: Watch,
  batch: [LogEntry],
  now: Moment,
) -> Bool {
  is_same_apart_from_readings(after, before)
    and obeys_reading_rules(after.latest, before.latest, batch, now)
    and ((after.changed_from else now) >= min(before.changed_from else now, now)
      or any entry in batch { reaches(entry, after.changed_from else now) })
}

// What one entry does to the watch. This says exactly which readings it's left with.
pub spec fn is_outcome_of_entry(after: Watch, before: Watch, entry: LogEntry, now: Moment) -> Bool {
  is_same_apart_from_readings(after, before)
    and ((after.changed_from else now) >= min(before.changed_from else now, now)
      or reaches(entry, after.changed_from else now))
    and every sensor: Sensor {
      after.latest.by_sensor.get(sensor) == held_after(before.latest, entry, sensor, now)
    }
}

spec fn is_same_apart_from_readings(after: Watch, before: Watch) -> Bool {
  after.now == before.now
    and after.product == before.product
    and after.tally == before.tally
    and after.latest.max_gap == before.latest.max_gap
    and after.started == before.started
    and after.is_on_time == before.is_on_time
}

// Whether the entry may change how the time from `from` is counted.
spec fn reaches(entry: LogEntry, from: Moment) -> Bool {
  match entry {
    :line(line) => line.reading is some(new) and new.time <= from
    :passed_over => true
  }
}

spec fn held_after(before: Latest, entry: LogEntry, sensor: Sensor, now: Moment) -> Reading? {
  held = if entry.reading() is some(new) and new.sensor == sensor and before.would_keep(new, now) {
    new
  } else {
    try before.by_sensor.get(sensor)
  }

  if withdraws(entry, sensor, before.max_gap, now) { held.without_value() } else { held }
}
