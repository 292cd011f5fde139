// The lemmas behind the claims of history.stet.
part of history

// Each sensor's own changes are in order of time, with no ties, and so are the product's.
spec fn is_each_in_order(changes: [Change]) -> Bool {
  every later in 0..changes.size {
    every earlier in 0..later {
      if sensor_of(changes[earlier]) == sensor_of(changes[later]) {
        changes[earlier].from < changes[later].from
      }
    }
  }
}

spec fn sensor_of(change: Change) -> Sensor? {
  if change.event is :read(new) { new.sensor } else { none }
}

spec fn as_changes(entries: [Entry<Reading>]) -> [Change] {
  entries.map(entry => Change { from: entry.from, event: :read(entry.value) })
}

proof fn products_alone(changes: [Change], entries: [Entry<Frozen<Product>>]) {
  require track.is_in_order(entries)
  require changes == entries.map(entry => Change { from: entry.from, event: :chosen(entry.value) })

  claim is_each_in_order(changes) and every change in changes { change.event is :chosen(_) }
  claim every time: Moment {
    product_in(changes, time) == track.value_in(entries, time).map(held => held.value)
  }
}

proof fn one_more_sensor(changes: [Change], sensor: Sensor, entries: [Entry<Reading>]) {
  require is_each_in_order(changes) and not changes.any(change => change.is_of(sensor))
  require track.is_in_order(entries) and every entry in entries { entry.value.sensor == sensor }

  spec more = changes + as_changes(entries)
  claim is_each_in_order(more)
  claim every time: Moment { product_in(more, time) == product_in(changes, time) }
  claim every time: Moment {
    reading_in(more, sensor, time) == track.value_in(entries, time)
  }

  claim every other: Sensor {
    every time: Moment {
      other == sensor or reading_in(more, other, time) == reading_in(changes, other, time)
    }
  }
}

proof fn sorting_changes_nothing(unsorted: [Change], sorted: [Change]) {
  require is_each_in_order(unsorted) and is_permutation(sorted, unsorted)
  require sorted.sorted((first, second) => first.from.micros() < second.from.micros())

  claim every time: Moment { product_in(sorted, time) == product_in(unsorted, time) }
  claim every sensor: Sensor {
    every time: Moment {
      reading_in(sorted, sensor, time) == reading_in(unsorted, sensor, time)
    }
  }
}
