// The recent readings and choices of product, kept so that time can be counted again.
must only panic explicitly

part proofs/history

import ./margin { Product }
import ./reading { Reading, Sensor }
import ./track { Entry, Track, end_of_time }

pub type Event = read(Reading) | chosen(Frozen<Product>)

pub data Change { from: Moment, event: Event }

pub spec fn Change.is_of(self, sensor: Sensor) -> Bool {
  @event is :read(new) and new.sensor == sensor
}

// The last of the sensor's readings that have begun to count by `time`.
pub spec fn reading_in(changes: [Change], sensor: Sensor, time: Moment) -> Reading? {
  at = try changes.find_last_where(change => change.is_of(sensor) and change.from <= time)
  if changes[at].event is :read(held) { held } else { none }
}

pub spec fn product_in(changes: [Change], time: Moment) -> Product? {
  at = try changes.find_last_where(change => change.event is :chosen(_) and change.from <= time)
  if changes[at].event is :chosen(held) { held.value } else { none }
}

pub type History {
  readings: Map<Sensor, Track<Reading>>,
  // When each sensor's last reading began to count. Its value may have been withdrawn since.
  counted_from: Map<Sensor, Moment> = Map(),
  products: Track<Frozen<Product>>,
  // Every change there has ever been, in the order that it came. Only proofs have these.
  all_changes: ProofOnly<List<Change>> = proof_only([]),
  pub readonly kept_from: ProofOnly<Moment>,
}
  // From `kept_from` on, the tracks agree with `all_changes`.
  claim every sensor: Sensor {
    every time: Moment {
      if time >= @kept_from {
        tracked(@readings, sensor, time) == reading_in(@all_changes, sensor, time)
      }
    }
  }

  claim every time: Moment {
    if time >= @kept_from {
      @products.value_at(time).map(held => held.value) == product_in(@all_changes, time)
    }
  }

spec fn tracked(readings: Map<Sensor, Track<Reading>>, sensor: Sensor, time: Moment) -> Reading? {
  (try readings.get(sensor)).value_at(time)
}

pub spec fn History.reading_at(self, sensor: Sensor, time: Moment) -> Reading? {
  reading_in(@all_changes, sensor, time)
}

pub spec fn History.product_at(self, time: Moment) -> Product? { product_in(@all_changes, time) }

// Each sensor's reading at `time`, in the order of `Sensor.all`.
pub spec fn History.held_at(self, time: Moment) -> [Reading?] {
  Sensor.all.map(sensor => @reading_at(sensor, time))
}

pub spec fn History.last_counted_from(self, sensor: Sensor) -> Moment? { @counted_from.get(sensor) }

pub spec fn History.last_chosen(self) -> Moment? { @products.last_change() }

pub fn History.new(start: Moment) -> History {
  History { readings: Map(), products: Track.new(), kept_from: proof_only(start) }
}

// Returns when the reading begins to count: when it was taken or read, whichever came first.
pub fn History.add(edit self, new: Reading, now: Moment) -> Moment {
  claim result
    == max(min(new.time, now), (old self).last_counted_from(new.sensor) else min(new.time, now))
  claim @all_changes == old @all_changes + [Change { from: result, event: :read(new) }]
  claim every sensor: Sensor {
    @last_counted_from(sensor)
      == if sensor == new.sensor { result } else { (old self).last_counted_from(sensor) }
  }

  claim @last_chosen() == (old self).last_chosen() and @kept_from == old @kept_from

  from = @overwrite(new, min(new.time, now))
  @counted_from[new.sensor] = from
  from
}

// Returns when `held` stops having a value. A late reading may still begin to count before that.
pub fn History.withdraw(edit self, held: Reading, time: Moment) -> Moment {
  claim result == max(time, (old self).last_counted_from(held.sensor) else time)
  claim @all_changes
    == old @all_changes + [Change { from: result, event: :read(held.without_value()) }]
  claim every sensor: Sensor {
    @last_counted_from(sensor) == (old self).last_counted_from(sensor)
  }

  claim @last_chosen() == (old self).last_chosen() and @kept_from == old @kept_from

  @overwrite(held.without_value(), time)
}

// Returns when `new` begins to count, which is never before its sensor's last reading did.
fn History.overwrite(edit self, new: Reading, time: Moment) -> Moment {
  claim result == max(time, (old self).last_counted_from(new.sensor) else time)
  claim @all_changes == old @all_changes + [Change { from: result, event: :read(new) }]
  claim identical(@counted_from, old @counted_from)
  claim @last_chosen() == (old self).last_chosen() and @kept_from == old @kept_from

  from = max(time, @counted_from.get(new.sensor) else time)
  @readings.get_or_insert(new.sensor, Track.new()).overwrite(from, new)
  @all_changes = proof_only(@all_changes + [Change { from, event: :read(new) }])
  from
}

pub fn History.choose(edit self, product: Product, now: Moment) {
  claim @last_chosen() == max(now, (old self).last_chosen() else now)
  claim every time: Moment {
    @product_at(time)
      == if time >= (@last_chosen() else now) { product } else { (old self).product_at(time) }
  }

  claim every sensor: Sensor {
    every time: Moment {
      @reading_at(sensor, time) == (old self).reading_at(sensor, time)
    }
  }

  claim identical(@readings, old @readings) and @kept_from == old @kept_from

  chosen = Frozen.of(product)
  spec event = Event.chosen(chosen)
  from = @products.add(now, chosen)
  @all_changes = proof_only(@all_changes + [Change { from, event }])
}

// Returns what held at `time`, and then each change since, in order.
pub fn History.since(self, time: Moment) -> List<Change> {
  proved require time >= @kept_from

  claim result.sorted((first, second) => first.from.micros() < second.from.micros())
  claim every sensor: Sensor {
    every later: Moment {
      if later >= time {
        reading_in(result, sensor, later) == @reading_at(sensor, later)
      }
    }
  }

  claim every later: Moment {
    if later >= time { product_in(result, later) == @product_at(later) }
  }

  var changes =
    @products.since(time).map(entry => Change { from: entry.from, event: :chosen(entry.value) })
  proof products_alone(changes, @products.since(time))
  for sensor, readings in @readings {
    invariant is_each_in_order(changes)
    invariant every later: Moment {
      if later >= time { product_in(changes, later) == @product_at(later) }
    }

    invariant every other: Sensor {
      every later: Moment {
        if later >= time and not _rest.has(other) {
          reading_in(changes, other, later) == @reading_at(other, later)
        }
      }
    }

    invariant every other: Sensor {
      if _rest.has(other) { not changes.any(change => change.is_of(other)) }
    }

    entries = readings.since(time)
    spec before = changes
    prove every entry in entries { entry.value.sensor == sensor } by {
      prove track.value_in(entries, max(entry.from, time)) == entry.value
      prove @reading_at(sensor, max(entry.from, time)) == entry.value
    }

    for at, entry in entries {
      invariant changes == before + as_changes(entries[..at])

      changes.push(Change { from: entry.from, event: :read(entry.value) })
    }

    proof one_more_sensor(before, sensor, entries)
  }

  spec unsorted = changes
  changes.sort_by_int(change => change.from.micros())
  proof sorting_changes_nothing(unsorted, changes)
  changes
}

// Returns the time that every sensor has reported up to. No new reading can begin to count before
// it.
pub fn History.complete_until(self) -> Moment? {
  claim if result is some(time) {
    every sensor: Sensor { @last_counted_from(sensor) is some(last) and last >= time }
  }

  times = Sensor.all.filter_map(sensor => @counted_from.get(sensor))
  if times.size == Sensor.all.size { times.min() } else { none }
}

// Returns when the newest reading began to count, if there has been one.
pub fn History.newest_counted_from(self) -> Moment? {
  claim every sensor: Sensor {
    @last_counted_from(sensor) is not some(last) or (result is some(time) and last <= time)
  }

  claim result is none or any sensor: Sensor { @last_counted_from(sensor) == result }

  Sensor.all.filter_map(sensor => @counted_from.get(sensor)).max()
}

pub fn History.forget_before(edit self, time: Moment) {
  claim @all_changes == old @all_changes and @kept_from == max(old @kept_from, time)
  claim every sensor: Sensor {
    @last_counted_from(sensor) == (old self).last_counted_from(sensor)
  }

  claim @last_chosen() == (old self).last_chosen()

  for _, edit readings in @readings { readings.forget_before(time) }
  @products.forget_before(time)
  @kept_from = proof_only(max(@kept_from, time))
}

// The clock has been set back to `time`, so whatever has happened has happened by then.
pub fn History.set_back(edit self, time: Moment) {
  claim every sensor: Sensor {
    every moment: Moment {
      @reading_at(sensor, moment)
        == (old self).reading_at(sensor, if moment < time { moment } else { end_of_time })
    }
  }

  claim every moment: Moment {
    @product_at(moment) == (old self).product_at(if moment < time { moment } else { end_of_time })
  }

  claim every sensor: Sensor {
    @last_counted_from(sensor) == (old self).last_counted_from(sensor).map(last => min(last, time))
  }

  claim @last_chosen() == (old self).last_chosen().map(last => min(last, time))
  claim @kept_from == min(old @kept_from, time)

  for _, edit readings in @readings { readings.set_back(time) }
  for _, edit from in @counted_from { from = min(from, time) }
  @products.set_back(time)
  @all_changes =
    proof_only(@all_changes.map(change => Change { ..change, from: min(change.from, time) }))
  @kept_from = proof_only(min(@kept_from, time))
}
