// The state behind the screen. This module knows nothing about drawing or files.
part proofs/app

import ./excerpt { Excerpt }
import ./forecast { Outlook, Prospect }
import ./plant { Plant }
import ./latest { Gap, Latest }
import ./ledger { Tally }
import ./pump { FeedStep }
import ./reading { Line, Problem, Reading, Sensor }
import ./trail { Trail }
import ./trial { Trial }
import ./watch { Watch }

pub data Skipped { count: Int, last_reason: Problem }

// `highlighted` is a position in the plant's list of products.
pub type Dialog = products(highlighted: Size) | confirm_reset

pub data App {
  plant: Frozen<Plant>,
  watch: Watch,
  trail: Trail = Trail.new(),
  is_zoomed: Bool = false,
  skipped: Skipped? = none,
  has_passed_over: Bool = false,  // Part of the log has been passed over since the last reset.
  log_failure: Text? = none,
  dialog: Dialog? = none,
  trial: Trial? = none,
}

// `product` is a position in the plant's list. If there's none, the operator is asked first.
pub fn App.new(plant: Plant, product: Size?, now: Moment) -> App {
  claim result.watch.tally == Tally {} and result.watch.now == now
  claim result.watch.is_on_time
    and result.watch.started == now
    and result.watch.changed_from is none
  claim result.watch.latest.max_gap.micros() == plant.max_gap_seconds * 1_000_000
  claim result.watch.settling.period.micros()
    == (plant.fixed_heat?.settle_seconds else 0) * 1_000_000
  claim if product is some(chosen) {
    result.watch.product == plant.products[chosen]
  } else {
    result.watch.product is none
  }

  var app = App {
    plant: Frozen.of(plant),
    watch: Watch.new(plant.max_gap(), now, plant.settle_time()),
  }

  if product is some(chosen) { app.choose_product(chosen) } else { app.open_products() }
  app
}

pub fn App.open_products(edit self) {
  current = @plant.products.find_where(product => product.name == @watch.product?.name)
  @dialog = :products(current else 0)
}

pub fn App.choose_product(edit self, position: Size) {
  claim @watch.product == @plant.products[position]
  claim @watch.tally == old @watch.tally and @watch.now == old @watch.now

  product = @plant.products[position]
  if product.name != @watch.product?.name { @trail = Trail.new() }
  @watch.choose(product)
  @dialog = none
}

pub fn App.reset_tally(edit self) {
  claim @watch.tally == Tally {} and @watch.now == old @watch.now

  @watch.reset_tally()
  @has_passed_over = false
  @dialog = none
}

// The highest feed for fixed heat and the trial both start from this.
pub fn App.prospect(self) -> Prospect {
  // Nothing is forecast while the dryer is settling or the real margin is unknown.
  claim (result is :settling) == @watch.is_settling()
  claim (result is :known(_)) == (not @watch.is_settling() and @watch.status().margin() is not none)
  claim if result is :known(outlook) {
    @watch.status().assessment() == outlook.present
      and @watch.product?.curve == outlook.curve
      and @plant.fixed_heat == outlook.fixed_heat
  }

  if @watch.is_settling() { return :settling }
  present = @watch.status().assessment() else return :no_margin
  if present.margin() is none { return :no_margin }
  product = @watch.product else panic("there's no margin without a product")
  :known(Outlook { present, curve: product.curve, fixed_heat: @plant.fixed_heat })
}

pub proof fn a_trial_changes_no_prospect(app: App, trial: Trial?) {
  claim App { ..app, trial }.prospect() == app.prospect()
}

// The watch has the margin, the times and the settling, and every forecast is made from a prospect.
pub proof fn a_step_changes_no_watch_or_prospect(app: App, feed_step: FeedStep?, now: Moment) {
  spec stepped = Plant { ..app.plant.value, feed_step }
  claim every product: Size? {
    if (product else 0) < stepped.products.size {
      identical(App.new(stepped, product, now).watch, App.new(app.plant.value, product, now).watch)
    }
  }

  claim App { ..app, plant: Frozen.of(stepped) }.prospect() == app.prospect()
}

// Takes in what has been read from the log, and then moves on to `now`.
pub fn App.update(edit self, found: [Excerpt], now: Moment) {
  spec given = entries_in(found)
  claim @watch.now == now and @watch.product == old @watch.product
  claim @watch.latest.max_gap == old @watch.latest.max_gap and @watch.started == old @watch.started

  // Whatever the lines say, the times grow by just the time that has passed.
  claim @watch.tally.total() == (old @watch.tally).total() + max(now - old @watch.now, 0s)

  // Every reading goes to the watch, and has been counted by the end.
  claim every entry in given {
    entry?.reading is not some(new) or Watch.add(_, new, now) called
  }

  claim @watch.changed_from is none

  // If they're all within the gap, the times stay exact. The claims on Watch say what that means.
  claim if old @watch.is_on_time
      and old @watch.changed_from is none
      and now >= old @watch.now
      and every entry in given {
        entry is some(line)
          and (line.reading is not some(new) or (old @watch).is_in_reach(new.time, now))
      } {
    @watch.is_on_time
  }

  claim has_taken_in(@watch.latest, old @watch.latest, given, now)

  @take_in(found, now)
  @watch.tick(now)
  @trail.record(now, @watch.status().assessment()?.position)
}

fn App.take_in(edit self, found: [Excerpt], now: Moment) {
  spec given = entries_in(found)
  claim every entry in given {
    entry?.reading is not some(new) or Watch.add(_, new, now) called
  }

  claim has_added(@watch, old @watch, given, now)

  spec var done: [Line?] = []
  for at, excerpt in found {
    invariant done == entries_in(found[..at]) and has_added(@watch, old @watch, done, now)
    invariant every entry in done {
      entry?.reading is not some(new) or Watch.add(_, new, now) called
    }

    if excerpt.follows_skip {
      spec before = @watch
      @watch.pass_over(now)
      @has_passed_over = true
      proof one_more_entry(@watch, before, old @watch, done, none, now)
      spec done = done + [none]
    }

    for line in excerpt.lines.split('\n') {
      invariant done + entries_of(_rest.remaining()) == entries_in(found[..at + 1])

      spec before = @watch
      if @add_line(line, excerpt.was_there, now) is some(problem) {
        @skipped = Skipped { count: (@skipped?.count else 0) + 1, last_reason: problem }
      }

      proof one_more_entry(@watch, before, old @watch, done, entry_of(line), now)
      spec done = done + [entry_of(line)]
    }
  }
}

// Returns why the line counts as skipped, if it does. A log that's new to the program may repeat
// lines from the last one, so what `was_there` isn't counted for being old.
fn App.add_line(edit self, line: [u8], was_there: Bool, now: Moment) -> Problem? {
  claim entry_of(line)?.reading is not some(new) or Watch.add(_, new, now) called
  claim has_added_one(@watch, old @watch, entry_of(line), now)

  // No reading that's added to the log is ignored without notice.
  claim if entry_of(line)?.reading is some(new) and not was_there and result is none {
    @watch.latest.by_sensor.get(new.sensor) == new or hides(entry_of(line), new.sensor)
  }

  found = reading.examine(line)
  var problem = found.problem
  if found.reading is some(new) {
    is_kept = @watch.add(new, now) catch refusal {
      problem = refusal
      false
    }

    if not is_kept and not was_there and problem is none { problem = :out_of_order }
  }

  prove has_added_one(@watch, old @watch, Line { reading: found.reading }, now)
  if found.damaged is some(sensor) { @watch.add_damaged(sensor, now) }
  problem
}

// An entry for each line, in order, with none for each part that was passed over.
spec fn entries_in(found: [Excerpt]) -> [Line?] {
  last = found.last() else return []
  skip: [Line?] = if last.follows_skip { [none] } else { [] }
  entries_in(found[..found.size - 1]) + skip + entries_of(last.lines.parts('\n'))
}

spec fn entries_of(lines: [[u8]]) -> [Line?] { lines.map(line => entry_of(line)) }

spec fn entry_of(line: [u8]) -> Line? {
  opaque

  // A proof can't see that the parser never panics, so this leaves that out.
  if reading.examine(line) returns _ { reading.examine(line) } else { Line {} }
}

// Whether the entry may hide a reading of the sensor.
spec fn hides(entry: Line?, sensor: Sensor) -> Bool {
  entry is not some(line) or line.damaged == sensor
}

// Whether the entry leaves the sensor with no value.
spec fn withdraws(entry: Line?, sensor: Sensor, max_gap: Gap, now: Moment) -> Bool {
  hides(entry, sensor)
    or (entry?.reading is some(new) and new.sensor == sensor and new.time > now + max_gap)
}

spec fn has_taken_in(after: Latest, before: Latest, given: [Line?], now: Moment) -> Bool {
  outlives_nothing(after, given, now)
    and heeds_last_lines(after, given, now)
    and is_up_to_date(after, given, now)
    and comes_from(after, before, given, now)
}

// No value outlives a damaged line, one that's too far ahead, or a part that was passed over.
spec fn outlives_nothing(latest: Latest, given: [Line?], now: Moment) -> Bool {
  every sensor: Sensor {
    every at in 0..given.size {
      if withdraws(given[at], sensor, latest.max_gap, now)
          and latest.by_sensor.get(sensor) is some(held)
          and held.value is not none {
        any later in at + 1..given.size { given[later]?.reading == held }
      }
    }
  }
}

// Unless its value was withdrawn, a sensor's last line is held, or the clock has reached a later
// one.
spec fn heeds_last_lines(latest: Latest, given: [Line?], now: Moment) -> Bool {
  every sensor: Sensor {
    if given.find_last_where(entry => entry?.reading?.sensor == sensor or hides(entry, sensor))
          is some(at)
        and not withdraws(given[at], sensor, latest.max_gap, now) {
      given[at]?.reading is some(last)
        and latest.by_sensor.get(sensor) is some(held)
        and (held == last or last.time < held.time <= now)
    }
  }
}

// A sensor goes back to an older reading only from one that's ahead of the clock.
spec fn is_up_to_date(latest: Latest, given: [Line?], now: Moment) -> Bool {
  every entry in given {
    if entry?.reading is some(new) and new.time <= now + latest.max_gap {
      (latest.by_sensor.get(new.sensor) is some(held) and new.time <= held.time <= now)
        or any other in given {
          other?.reading is some(ahead)
            and ahead.sensor == new.sensor
            and now < ahead.time <= now + latest.max_gap
        }
    }
  }
}

// No reading is made up, and no value is dropped without a cause.
spec fn comes_from(after: Latest, before: Latest, given: [Line?], now: Moment) -> Bool {
  every sensor: Sensor {
    after.by_sensor.get(sensor) == before.by_sensor.get(sensor)
      or (after.by_sensor.get(sensor) is some(held)
        and any entry in given { entry?.reading == held })
      or (after.by_sensor.get(sensor)?.value is none
        and any entry in given { withdraws(entry, sensor, before.max_gap, now) })
  }
}
