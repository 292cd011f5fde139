// The lemmas behind the claims of watch.stet.
part of watch

proof fn unknown_unless_combinable(readings: Latest, product: Product?) {
  claim every time: Moment {
    if verdict_from(readings, product, time) != :unknown {
      has_margin(time, readings, product) and readings.is_combinable(time + 1us)
    }
  }
}

proof fn judged_by_margin(readings: Latest, product: Product?, first: Moment) {
  claim if product is some(chosen)
      and readings.combine(first) returns combined
      and margin.assess(combined.conditions, chosen) returns known
      and known.margin() is some(points) {
    every time: Moment {
      if first <= time < combined.expires {
        verdict_from(readings, product, time) == if points < 0 { :over } else { :under }
      }
    }
  }
}

proof fn open_as_verdicts(times: Ledger, past: History, max_gap: Gap) {
  require is_judged(times, past, max_gap, end_of_time)

  claim times.open() == verdicts(past, max_gap, times.open_from, times.end)

  open_by_moment(times)
}

proof fn open_by_moment(times: Ledger) {
  claim every at, time in moments.between(times.open_from, times.end) {
    times.verdict_at(time) == times.open()[at]
  }
}

// An exact count of the closed time stays exact as the open time up to `end` is added to it.
proof fn stays_exact(
  times: Ledger,
  sum: Tally,
  past: History,
  max_gap: Gap,
  start: Moment,
  end: Moment,
) {
  require start <= times.open_from <= end <= times.end
  require is_exact(times.closed, past, max_gap, start, times.open_from)
  require is_judged(times, past, max_gap, end)
  require adds_up(sum, times.closed, times.open()[..times.open_before(end)])

  claim is_exact(sum, past, max_gap, start, end)

  open_by_moment(times)
  spec closed = verdicts(past, max_gap, start, times.open_from)
  prove verdicts(past, max_gap, start, end) == closed + times.open()[..times.open_before(end)]
}

proof fn same_verdicts(past: History, other: History, max_gap: Gap, end: Moment) {
  require is_same_before(past, other, end)

  claim every time: Moment {
    if time < end {
      verdict_in(past, max_gap, time) == verdict_in(other, max_gap, time)
    }
  }

  claim every from: Moment {
    every to: Moment {
      if to <= end {
        verdicts(past, max_gap, from, to) == verdicts(other, max_gap, from, to)
      }
    }
  }
}

proof fn steady_from(past: History, readings: Latest, product: Product?, start: Moment) {
  require ends_with(past, readings, start)
  require every time: Moment {
    if time >= start { past.product_at(time) == product }
  }

  claim every time: Moment {
    if time >= start {
      verdict_in(past, readings.max_gap, time) == verdict_from(readings, product, time)
    }
  }
}

// Whether these are the readings and the product once all the changes have been made.
spec fn is_after(changes: [Change], readings: Latest, product: Product?) -> Bool {
  product == history.product_in(changes, end_of_time) and every sensor: Sensor {
    readings.by_sensor.get(sensor) == history.reading_in(changes, sensor, end_of_time)
  }
}

proof fn holds_until_the_next(
  past: History,
  changes: [Change],
  next: Int,
  start: Moment,
  readings: Latest,
  product: Product?,
) {
  require 0 <= next <= changes.size and every done in changes[..next] { done.from <= start }
  require changes.sorted((first, second) => first.from.micros() < second.from.micros())
  require is_after(changes[..next], readings, product)
  require every time: Moment {
    if time >= start {
      history.product_in(changes, time) == past.product_at(time) and every sensor: Sensor {
        history.reading_in(changes, sensor, time) == past.reading_at(sensor, time)
      }
    }
  }

  claim every time: Moment {
    if time >= start and (next == changes.size or time < changes[next].from) {
      verdict_in(past, readings.max_gap, time) == verdict_from(readings, product, time)
    }
  } by {
    prove past.product_at(time) == product
    prove every sensor: Sensor {
      past.reading_at(sensor, time) == readings.by_sensor.get(sensor)
    }
  }
}
