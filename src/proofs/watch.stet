// The lemmas behind the claims of watch.stet.
part of watch

proof fn unknown_unless_combinable(readings: Latest, product: Product?) {
  claim every time: Moment {
    if verdict_from(readings, product, time) != :unknown {
      has_margin(time, readings, product) and readings.is_combinable(time + 1us)
    }
  }
}

proof fn judged_by_margin(readings: Latest, product: Product?, first: Moment) {
  claim if product is some(chosen)
      and readings.combine(first) returns combined
      and margin.assess(combined.conditions, chosen) returns known
      and known.margin() is some(points) {
    every time: Moment {
      if first <= time < combined.expires {
        verdict_from(readings, product, time) == if points < 0 { :over } else { :under }
      }
    }
  }
}

proof fn open_by_moment(times: Ledger) {
  claim every at, time in moments.between(times.open_from, times.end) {
    times.verdict_at(time) == times.open()[at]
  }
}
