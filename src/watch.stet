// The dryer as time goes by: its margin now, and the time that it has spent over the line. There
// are no ports here, so the caller says what time it is.
must only panic explicitly

part proofs/watch

import ./history { Change, History }
import ./latest { Fate, Gap, Latest, Unusable }
import ./ledger { Ledger, Tally, Verdict, adds_up }
import ./margin { Assessment, Product }
import ./moments
import ./reading { Reading, Sensor }
import ./settling { Period, Settling }
import ./track { end_of_time }
import ./units { Number }

pub type Status = no_product | unusable(Unusable) | assessed(Assessment, expires: Moment)

pub fn Status.assessment(self) -> Assessment? {
  claim if self is :assessed(assessment, _) { result == assessment } else { result is none }

  if self is :assessed(assessment, _) { assessment } else { none }
}

pub fn Status.margin(self) -> Number? {
  claim if self is :assessed(known, _) { result == known.margin() } else { result is none }

  (try @assessment()).margin()
}

pub type Watch {
  pub readonly now: Moment,  // The tally goes up to this time.
  pub readonly latest: Latest,
  pub readonly product: Product? = none,
  pub readonly tally: Tally = Tally {},
  ledger: Ledger,
  history: History,
  pub readonly settling: Settling,
  // When the first reading since the last tick begins to count.
  pub readonly changed_from: Moment? = none,
  pub readonly started: ProofOnly<Moment>,  // The start, or the last reset.
  // Since then, the clock hasn't been set back, and no line has come too late to correct the times.
  pub readonly is_on_time: ProofOnly<Bool> = proof_only(true),
}
  claim @now == @ledger.end and @tally == @ledger.tally()
  claim @history.kept_from <= @ledger.open_from and (@history.last_chosen() else @now) <= @now

  // Each open moment has been counted by its own verdict, unless a reading has changed it since.
  claim is_judged(@ledger, @history, @latest.max_gap, @changed_from else end_of_time)

  // The history ends with the readings and the product that the screen shows.
  claim every time: Moment {
    if time >= @now { @history.product_at(time) == @product }
  }
  claim ends_with(@history, @latest, if @changed_from is none { @now } else { end_of_time })

  // However late the lines were within the gap, the times are those that the history gives.
  claim if @is_on_time and @changed_from is none {
    is_exact(@tally, @history, @latest.max_gap, @started, @now)
  }

  // That's because the closed time is right, and only time that no such line can change is closed.
  claim if @is_on_time {
    @started <= @ledger.open_from
      and (@ledger.open_from <= max(@started, @now - @latest.max_gap)
        or (is_complete(@history, @ledger.open_from)
          and (@changed_from else end_of_time) >= @ledger.open_from))
  }

  claim if @is_on_time and max(@changed_from else end_of_time, @started) >= @ledger.open_from {
    is_exact(@ledger.closed, @history, @latest.max_gap, @started, @ledger.open_from)
  }

  // Until the clock is set back, the feed values that are waited for are the history's.
  claim if @settling.set_back == 0s { has_same_feeds(@settling, @history) }

spec fn has_same_feeds(recent: Settling, past: History) -> Bool {
  (past.last_counted_from(:feed) else recent.now) <= recent.now and every time: Moment {
    if time >= recent.now - recent.period {
      recent.feed_at(time) == past.reading_at(:feed, time)?.value
    }
  }
}

// Whether a reading from `time` that's read at `now` can still correct all that it has to.
pub spec fn Watch.is_in_reach(self, time: Moment, now: Moment) -> Bool {
  max(time, @started) >= min(now - @latest.max_gap, @now)
}

// Whether `tally` has each microsecond from `start` to `end` once, by its own verdict.
spec fn is_exact(tally: Tally, past: History, max_gap: Gap, start: Moment, end: Moment) -> Bool {
  adds_up(tally, Tally {}, verdicts(past, max_gap, start, end))
}

// Whether each open moment before `until` has the verdict that the history gives it.
spec fn is_judged(times: Ledger, past: History, max_gap: Gap, until: Moment) -> Bool {
  every time: Moment {
    if times.open_from <= time < min(times.end, until) {
      times.verdict_at(time) == verdict_in(past, max_gap, time)
    }
  }
}

// Whether these readings hold at `from` and ever after.
spec fn ends_with(past: History, readings: Latest, from: Moment) -> Bool {
  every sensor: Sensor {
    every time: Moment {
      if time >= from {
        past.reading_at(sensor, time) == readings.by_sensor.get(sensor)
      }
    }
  }
}

spec fn is_same_before(past: History, other: History, end: Moment) -> Bool {
  every time: Moment {
    if time < end {
      past.product_at(time) == other.product_at(time) and every sensor: Sensor {
        past.reading_at(sensor, time) == other.reading_at(sensor, time)
      }
    }
  }
}

// Whether every sensor has reported up to `time`.
spec fn is_complete(past: History, time: Moment) -> Bool {
  every sensor: Sensor {
    past.last_counted_from(sensor) is some(last) and last >= time
  }
}

// Whether there have been lines, and they've all begun to count by `time`.
spec fn has_all_begun(past: History, time: Moment) -> Bool {
  (any sensor: Sensor { past.last_counted_from(sensor) is not none })
    and every sensor: Sensor { (past.last_counted_from(sensor) else time) <= time }
}

pub fn Watch.new(max_gap: Gap, now: Moment, settle_time: Period = 0s) -> Watch {
  claim result.tally == Tally {} and result.now == now
  claim result.latest.max_gap == max_gap and result.latest.by_sensor.is_empty()
  claim result.product is none and result.changed_from is none
  claim result.started == now and result.is_on_time
  claim result.settling.period == settle_time and result.settling.set_back == 0s

  Watch {
    now,
    latest: Latest.new(max_gap),
    ledger: Ledger.new(now),
    history: History.new(now),
    settling: Settling.new(settle_time, now),
    started: proof_only(now),
  }
}

// There's a margin just when the readings are close in time and inside the product's curve.
spec fn has_margin(time: Moment, readings: Latest, chosen: Product?) -> Bool {
  readings.is_combinable(time)
    and chosen is some(product)
    and readings.by_sensor[:outlet_temperature].value is some(temperature)
    and product.curve[0].temperature
      <= temperature
      <= product.curve[product.curve.size - 1].temperature
}

pub fn Watch.status(self) -> Status {
  claim (result.margin() is not none) == has_margin(@now, @latest, @product)
  claim if result is :assessed(assessment, expires) {
    @product is some(product)
      and assessment == margin.assess(@latest.combine(@now).conditions, product)
      and expires == @latest.combine(@now).expires
  }

  status_at(@now, @latest, @product)
}

// Whether the feed has changed so lately that the outlet may not have caught up with it.
pub fn Watch.is_settling(self) -> Bool {
  claim if @settling.set_back == 0s {
    result
      == (@latest.by_sensor.get(:feed)?.value is some(present) and any time: Moment {
        time >= @settling.now - @settling.period
          and settling.is_far_from(@history.reading_at(:feed, time)?.value, present)
      })
  }

  @latest.by_sensor.get(:feed)?.value is some(present) and @settling.differs_from(present)
}

// Both the present margin and each moment of the tally come from here.
fn status_at(time: Moment, readings: Latest, chosen: Product?) -> Status {
  claim (result.margin() is not none) == has_margin(time, readings, chosen)
  claim if result is :assessed(assessment, expires) {
    chosen is some(product)
      and assessment == margin.assess(readings.combine(time).conditions, product)
      and expires == readings.combine(time).expires
  }

  product = chosen else return :no_product
  combined = readings.combine(time) catch fault { return :unusable(fault) }
  :assessed(margin.assess(combined.conditions, product), combined.expires)
}

spec fn verdict_from(readings: Latest, product: Product?, time: Moment) -> Verdict {
  moments.verdict(time, readings.max_gap, readings.held(), product)
}

// What the microsecond from `time` counts as, with the readings and the product that it had.
spec fn verdict_in(past: History, max_gap: Gap, time: Moment) -> Verdict {
  opaque

  moments.verdict(time, max_gap, past.held_at(time), past.product_at(time))
}

// The verdict of each microsecond from `start` to `end`.
spec fn verdicts(past: History, max_gap: Gap, start: Moment, end: Moment) -> [Verdict] {
  moments.between(start, end).map(time => verdict_in(past, max_gap, time))
}

// Moves on to `now`, and counts the readings that were added since the last tick by their own
// times. If the clock was set back, counting goes on from there.
pub fn Watch.tick(edit self, now: Moment) {
  claim @now == now and @changed_from is none
  claim @settling.now == now and @settling.period == old @settling.period
  claim (@settling.set_back == 0s) == (old @settling.set_back == 0s and now >= old @settling.now)
  claim identical(@latest, old @latest) and @product == old @product

  // However the times are corrected, they add up to the time that has been counted.
  claim @tally.total() == (old @tally).total() + max(now - old @now, 0s)

  // Each microsecond that's new, or is open and within the gap, is counted once by its own verdict.
  // The rest stay as they were counted.
  spec gap = old @latest.max_gap
  spec start = min(max(old @ledger.open_from, now - gap), min(old @now, now))
  spec recounted = verdicts(old @history, gap, start, now)
  claim adds_up(@tally, old @ledger.closed, (old @ledger).open_outside(start, now) + recounted)

  claim @started == old @started
  claim @is_on_time
    == (old @is_on_time
      and now >= old @now
      and (old self).is_in_reach(old @changed_from else now, now))

  // Time within the gap is closed only once every sensor has reported past it.
  claim @ledger.open_from <= max(start, now - gap) or is_complete(@history, @ledger.open_from)

  // The readings and the product of each earlier moment stay as they were.
  claim is_same_before(@history, old @history, now)

  @is_on_time =
    proof_only(@is_on_time and now >= @now and @is_in_reach(@changed_from else now, now))
  @ledger.set_back(now)
  @history.set_back(now)
  proof same_verdicts(@history, old @history, @latest.max_gap, now)

  // What was counted longer ago than the gap stays as it was.
  reach = now - @latest.max_gap
  @ledger.close_before(reach)
  prove @ledger.open_from == start
  prove adds_up(@ledger.closed, old @ledger.closed, (old @ledger).open_outside(start, now))
  if @changed_from.take() is some(from) {
    @ledger.take_back(from)
    replay(edit @ledger, now, @history, @latest.max_gap)
  } else {
    proof steady_from(@history, @latest, @product, @ledger.end)
    count_until(edit @ledger, now, @latest, @product)
  }

  proof open_as_verdicts(@ledger, @history, @latest.max_gap)
  prove @ledger.open() == recounted

  spec caught_up = @ledger

  // Only what a late line could still change is kept.
  @ledger.close_before(max(reach, @history.complete_until() else reach))
  @history.forget_before(@ledger.open_from)
  proof same_verdicts(@history, old @history, @latest.max_gap, now)
  prove if @is_on_time {
    is_exact(@ledger.closed, @history, gap, @started, @ledger.open_from)
      and is_exact(@ledger.tally(), @history, gap, @started, now)
  } by {
    stays_exact(old @ledger, caught_up.closed, old @history, gap, @started, start)
    stays_exact(caught_up, @ledger.closed, @history, gap, @started, @ledger.open_from)
    stays_exact(caught_up, @ledger.tally(), @history, gap, @started, now)
  }

  @settling.tick(now)
  (@now, @tally) = (now, @ledger.tally())
}

// A reading that's kept is counted at the next tick, so the order of the sensors in a batch doesn't
// matter.
pub fn Watch.add(edit self, new: Reading, now: Moment) -> ignorable Fate {
  claim (result is :kept) == (old @latest).would_keep(new, now)
  claim @tally == old @tally and @now == old @now
  claim @product == old @product and @latest.max_gap == old @latest.max_gap
  claim (result is :too_far_ahead) == (new.time - now > @latest.max_gap)
  claim if result is :too_far_ahead {
    @latest.has_withdrawn(old @latest, new.sensor)
  } else {
    @latest.has_taken(old @latest, new, now)
  }

  // A reading that's kept holds from when it was taken or read, whichever came first, but never
  // from before its sensor's last one did. One that's too far ahead leaves its sensor with no value
  // from then. Nothing else in the history changes.
  spec earliest = min(new.time, now)
  spec start = max(earliest, (old @history).last_counted_from(new.sensor) else earliest)
  claim every sensor: Sensor {
    every time: Moment {
      @history.reading_at(sensor, time)
        == if sensor == new.sensor and time >= start and (old @latest).would_keep(new, now) {
          new
        } else if sensor == new.sensor and time >= start and result is :too_far_ahead {
          (old @latest).by_sensor.get(sensor).map(held => held.without_value())
        } else {
          (old @history).reading_at(sensor, time)
        }
    }
  }

  claim every time: Moment { @history.product_at(time) == (old @history).product_at(time) }
  claim identical(@ledger, old @ledger)
  claim @started == old @started and @is_on_time == old @is_on_time
  claim (@changed_from else end_of_time) >= min(old @changed_from else end_of_time, earliest)

  fate = @latest.add(new, now)
  match fate {
    :kept => {
      from = @history.add(new, now)
      if new.sensor is :feed { @settling.hold(new.value, from, now) }
      proof same_verdicts(@history, old @history, @latest.max_gap, from)
      @changed_from = min(from, @changed_from else from)
    }
    :out_of_order => {}
    :too_far_ahead => @withdraw(new.sensor, :too_far_ahead(new.sensor), now, now)
  }

  fate
}

// A line of the sensor's couldn't be read, so it has no value from `now` until its next kept one.
pub fn Watch.add_damaged(edit self, sensor: Sensor, now: Moment) {
  claim @latest.has_withdrawn(old @latest, sensor)
  claim @tally == old @tally and @now == old @now
  claim is_same_before(@history, old @history, now)
  claim every time: Moment {
    if time >= max(now, (old @history).last_counted_from(sensor) else now) {
      @history.reading_at(sensor, time)?.value is none
    }
  }

  claim (@changed_from else end_of_time) >= min(old @changed_from else end_of_time, now)

  @withdraw(sensor, :damaged(sensor), now, now)
}

// Part of the log was passed over. It may have had a line from any sensor, for any time since the
// newest line before it.
pub fn Watch.pass_over(edit self, now: Moment) {
  claim every sensor: Sensor {
    @latest.by_sensor.get(sensor)
      == (old @latest).by_sensor.get(sensor).map(held => held.without_value())
  }

  claim @tally == old @tally and @now == old @now
  claim is_same_before(
    @history,
    old @history,
    min((old @history).newest_counted_from() else now, now),
  )

  // Once the newest line has begun to count, no moment has a value from before the part.
  claim every time: Moment {
    if has_all_begun(old @history, time) {
      every sensor: Sensor { @history.reading_at(sensor, time)?.value is none }
    }
  }

  // The clock may have just been set back.
  from = min(@history.newest_counted_from() else now, now)
  for at, sensor in Sensor.all {
    invariant is_same_before(@history, old @history, from)
    invariant every other: Sensor {
      @latest.by_sensor.get(other)
        == (old @latest).by_sensor.get(other)
          .map(held => if Int(other) < at { held.without_value() } else { held })
    }

    invariant every other: Sensor {
      @history.last_counted_from(other) == (old @history).last_counted_from(other)
    }

    invariant every other: Sensor {
      every time: Moment {
        if Int(other) < at and has_all_begun(old @history, time) {
          @history.reading_at(other, time)?.value is none
        }
      }
    }

    @withdraw(sensor, @latest.withdrawn.get(sensor) else :passed_over(sensor), from, now)
  }
}

// The log has overtaken the sensor's value, so it has none from `since` until its next kept
// reading.
fn Watch.withdraw(edit self, sensor: Sensor, reason: Unusable, since: Moment, now: Moment) {
  proved require since <= now

  claim @latest.has_withdrawn(old @latest, sensor)

  spec start = max(since, (old @history).last_counted_from(sensor) else since)
  claim every other: Sensor {
    every time: Moment {
      @history.reading_at(other, time)
        == if other == sensor and time >= start {
          @latest.by_sensor.get(sensor)
        } else {
          (old @history).reading_at(other, time)
        }
    }
  }

  claim every time: Moment { @history.product_at(time) == (old @history).product_at(time) }

  prove @history.reading_at(sensor, end_of_time) == @latest.by_sensor.get(sensor)
  @latest.withdraw(sensor, reason)
  held = @latest.by_sensor.get(sensor) else return
  from = @history.withdraw(held, since)
  if sensor is :feed { @settling.hold(none, from, now) }
  proof same_verdicts(@history, old @history, @latest.max_gap, from)
  @changed_from = min(from, @changed_from else from)
}

// The tally carries on, since each moment in it is judged against the product of that moment.
pub fn Watch.choose(edit self, product: Product) {
  claim @product == product and identical(@latest, old @latest)
  claim identical(@settling, old @settling)
  claim @tally == old @tally and @now == old @now
  claim is_same_before(@history, old @history, @now) and identical(@ledger, old @ledger)
  claim @started == old @started and @is_on_time == old @is_on_time

  @product = product
  @history.choose(product, @now)
  proof same_verdicts(@history, old @history, @latest.max_gap, @now)
}

pub fn Watch.reset_tally(edit self) {
  claim @tally == Tally {} and @now == old @now
  claim identical(@latest, old @latest) and @product == old @product
  claim identical(@history, old @history) and @ledger.open_from == @now
  claim @started == @now and @is_on_time
  claim identical(@settling, old @settling)

  (@ledger, @tally) = (Ledger.new(@now), Tally {})
  (@started, @is_on_time) = (proof_only(@now), proof_only(true))
}

// Whether `after` has the open time of `before`, and then each moment's verdict from the history.
spec fn is_extended(after: Ledger, before: Ledger, past: History, max_gap: Gap) -> Bool {
  every time: Moment {
    after.verdict_at(time)
      == if before.end <= time < after.end {
        verdict_in(past, max_gap, time)
      } else {
        before.verdict_at(time)
      }
  }
}

// Counts from the ledger's end up to `end`, each moment with the readings and the product it had.
fn replay(edit times: Ledger, end: Moment, past: History, max_gap: Gap) {
  proved require times.end >= past.kept_from

  claim times.open_from == old times.open_from and times.closed == old times.closed
  claim times.end == max(old times.end, end)
  claim times.tally().total() == (old times).tally().total() + (times.end - old times.end)
  claim is_extended(times, old times, past, max_gap)

  var readings = Latest.new(max_gap), product: Product? = none
  changes = past.since(times.end)
  proof holds_until_the_next(past, changes, 0, times.end, readings, product)
  for at, change in changes {
    invariant old times.end <= times.end <= max(old times.end, end)
    invariant is_extended(times, old times, past, max_gap)
    invariant readings.max_gap == max_gap and is_after(changes[..at], readings, product)
    invariant every done in changes[..at] { done.from <= times.end }
    invariant every time: Moment {
      if time >= times.end and (at == changes.size or time < changes[at].from) {
        verdict_in(past, max_gap, time) == verdict_from(readings, product, time)
      }
    }

    if change.from >= end { break }
    count_until(edit times, change.from, readings, product)
    match change.event {
      :read(kept) => readings.hold(kept)
      :chosen(chosen) => product = chosen.value
    }

    proof holds_until_the_next(past, changes, at + 1, times.end, readings, product)
  }

  count_until(edit times, end, readings, product)
}

// Counts from the ledger's end up to `end`, with readings and a product that hold all that while.
fn count_until(edit times: Ledger, end: Moment, readings: Latest, product: Product?) {
  claim times.end == max(old times.end, end)
  claim every time: Moment {
    times.verdict_at(time)
      == if old times.end <= time < end {
        verdict_from(readings, product, time)
      } else {
        (old times).verdict_at(time)
      }
  }

  claim times.open_from == old times.open_from and times.closed == old times.closed
  claim times.tally().total() == (old times).tally().total() + (times.end - old times.end)

  if end <= times.end { return }

  // After the clock is set back, it may have to catch up with the readings.
  if readings.usable_from() is some(from) { times.count_until(min(end, from), :unknown) }
  spec first = times.end
  proof unknown_unless_combinable(readings, product)
  prove every time: Moment {
    if old times.end <= time < first { not readings.is_combinable(time) }
  }

  if status_at(times.end, readings, product) is :assessed(assessment, expires)
      and assessment.margin() is some(points) {
    proof judged_by_margin(readings, product, first)
    times.count_until(min(end, expires), if points < 0 { :over } else { :under })
  } else {
    prove every time: Moment {
      if first <= time < end { not has_margin(time, readings, product) }
    }
  }

  times.count_until(end, :unknown)
}
