// The state behind the screen. This module knows nothing about drawing or files.
import ./excerpt { Excerpt }
import ./forecast { Outlook, Prospect }
import ./plant { Plant }
import ./latest { Gap, Latest }
import ./ledger { Tally }
import ./pump { FeedStep }
import ./reading { Problem, Reading, Sensor }
import ./trail { Trail }
import ./trial { Trial }
import ./watch { Watch }

pub data Skipped { count: Int, last_reason: Problem }

// `highlighted` is a position in the plant's list of products.
pub type Dialog = products(highlighted: Size) | confirm_reset

pub data App {
  plant: Frozen<Plant>,
  watch: Watch,
  trail: Trail = Trail.new(),
  is_zoomed: Bool = false,
  skipped: Skipped? = none,
  has_passed_over: Bool = false,  // Part of the log has been passed over since the last reset.
  log_failure: Text? = none,
  dialog: Dialog? = none,
  trial: Trial? = none,
}

// `product` is a position in the plant's list. If there's none, the operator is asked first.
pub fn App.new(plant: Plant, product: Size?, now: Moment) -> App {
  claim result.watch.tally == Tally {} and result.watch.now == now
  claim result.watch.is_on_time
    and result.watch.started == now
    and result.watch.changed_from is none
  claim result.watch.latest.max_gap.micros() == plant.max_gap_seconds * 1_000_000
  claim result.watch.settling.period.micros()
    == (plant.fixed_heat?.settle_seconds else 0) * 1_000_000
  claim if product is some(chosen) {
    result.watch.product == plant.products[chosen]
  } else {
    result.watch.product is none
  }

  var app = App {
    plant: Frozen.of(plant),
    watch: Watch.new(plant.max_gap(), now, plant.settle_time()),
  }

  if product is some(chosen) { app.choose_product(chosen) } else { app.open_products() }
  app
}

pub fn App.open_products(edit self) {
  current = @plant.products.find_where(product => product.name == @watch.product?.name)
  @dialog = :products(current else 0)
}

pub fn App.choose_product(edit self, position: Size) {
  claim @watch.product == @plant.products[position]
  claim @watch.tally == old @watch.tally and @watch.now == old @watch.now

  product = @plant.products[position]
  if product.name != @watch.product?.name { @trail = Trail.new() }
  @watch.choose(product)
  @dialog = none
}

pub fn App.reset_tally(edit self) {
  claim @watch.tally == Tally {} and @watch.now == old @watch.now

  @watch.reset_tally()
  @has_passed_over = false
  @dialog = none
}

// The highest feed for fixed heat and the trial both start from this.
pub fn App.prospect(self) -> Prospect {
  // Nothing is forecast while the dryer is settling or the real margin is unknown.
  claim (result is :settling) == @watch.is_settling()
  claim (result is :known(_)) == (not @watch.is_settling() and @watch.status().margin() is not none)
  claim if result is :known(outlook) {
    @watch.status().assessment() == outlook.present
      and @watch.product?.curve == outlook.curve
      and @plant.fixed_heat == outlook.fixed_heat
  }

  if @watch.is_settling() { return :settling }
  present = @watch.status().assessment() else return :no_margin
  if present.margin() is none { return :no_margin }
  product = @watch.product else panic("there's no margin without a product")
  :known(Outlook { present, curve: product.curve, fixed_heat: @plant.fixed_heat })
}

pub proof fn a_trial_changes_no_prospect(app: App, trial: Trial?) {
  claim App { ..app, trial }.prospect() == app.prospect()
}

// The watch has the margin, the times and the settling, and every forecast is made from a prospect.
pub proof fn a_step_changes_no_watch_or_prospect(app: App, feed_step: FeedStep?, now: Moment) {
  spec stepped = Plant { ..app.plant.value, feed_step }
  claim every product: Size? {
    if (product else 0) < stepped.products.size {
      identical(App.new(stepped, product, now).watch, App.new(app.plant.value, product, now).watch)
    }
  }

  claim App { ..app, plant: Frozen.of(stepped) }.prospect() == app.prospect()
}

// The readings in these lines, in order.
spec fn readings_in(lines: [[u8]]) -> [Reading] { lines.filter_map(line => parsed(line)) }

spec fn parsed(line: [u8]) -> Reading? {
  opaque

  if reading.parse(line) returns some(new) { new } else { none }
}

// Whether the held reading is between `given` and the clock, unless `given` is too far ahead.
spec fn is_up_to_date(latest: Latest, given: Reading, now: Moment) -> Bool {
  given.time > now + latest.max_gap
    or (latest.by_sensor.get(given.sensor) is some(held) and given.time <= held.time <= now)
}

// Whether one of the sensor's readings is ahead of the clock, and near enough to be kept.
spec fn has_one_ahead(given: [Reading], sensor: Sensor, max_gap: Gap, now: Moment) -> Bool {
  any new in given { new.sensor == sensor and now < new.time <= now + max_gap }
}

spec fn is_heeded(latest: Latest, last: Reading, now: Moment) -> Bool {
  if last.time > now + latest.max_gap { return latest.by_sensor.get(last.sensor)?.value is none }
  latest.by_sensor.get(last.sensor) is some(held) and (held == last or last.time < held.time <= now)
}

spec fn heeds_last_lines(latest: Latest, given: [Reading], now: Moment) -> Bool {
  every sensor: Sensor {
    if given.find_last_where(new => new.sensor == sensor) is some(at) {
      is_heeded(latest, given[at], now)
    }
  }
}

// Whether each reading of `after` was in `before`, is one of those given, or has lost its value to
// one that's too far ahead.
spec fn comes_from(after: Latest, before: Latest, given: [Reading], now: Moment) -> Bool {
  every sensor: Sensor {
    after.by_sensor.get(sensor) == before.by_sensor.get(sensor)
      or (after.by_sensor.get(sensor) is some(held) and given.has(held))
      or (after.by_sensor.get(sensor)?.value is none
        and any new in given { new.sensor == sensor and new.time > now + before.max_gap })
  }
}

// Takes in what has been read from the log, and then moves on to `now`.
pub fn App.catch_up(edit self, found: Excerpt, now: Moment) {
  spec given = readings_in(found.lines.parts('\n'))
  claim @watch.tally.total() == (old @watch.tally).total() + max(now - old @watch.now, 0s)
  claim heeds_last_lines(@watch.latest, given, now)
  claim App.update(_, found.lines, now) called
  claim if found.earlier_lines is some(earlier) {
    every new in readings_in(earlier.parts('\n')) { Watch.add(_, new, now) called }
  }

  // No value outlives a part of the log that was passed over.
  claim if found.earlier_lines is not none {
    every _, held in @watch.latest.by_sensor { held.value is none or given.has(held) }
  }

  if found.earlier_lines is some(earlier) {
    @add_lines(earlier, now)
    @watch.pass_over(now)
    @has_passed_over = true
  }

  @update(found.lines, now)
}

// Takes in an unbroken run of the log's lines, and then moves on to `now`.
pub fn App.update(edit self, lines: [u8], now: Moment) {
  spec given = readings_in(lines.parts('\n'))
  claim @watch.now == now and @watch.product == old @watch.product
  claim @watch.latest.max_gap == old @watch.latest.max_gap and @watch.started == old @watch.started

  // Whatever the lines say, the times grow by just the time that has passed.
  claim @watch.tally.total() == (old @watch.tally).total() + max(now - old @watch.now, 0s)

  // Every reading goes to the watch, and has been counted by the end.
  claim every new in given { Watch.add(_, new, now) called }
  claim @watch.changed_from is none

  // If they're all within the gap, the times stay exact. The claims on Watch say what that means.
  claim if old @watch.is_on_time
      and old @watch.changed_from is none
      and now >= old @watch.now
      and every new in given { (old @watch).is_in_reach(new.time, now) } {
    @watch.is_on_time
  }

  // If a sensor's last line is too far ahead, the sensor has no value. Otherwise that line is held,
  // unless the clock has reached a later one.
  claim heeds_last_lines(@watch.latest, given, now)

  // A sensor goes back to an older reading only from one that's ahead, and none is made up.
  spec gap = old @watch.latest.max_gap
  claim every new in given {
    is_up_to_date(@watch.latest, new, now) or has_one_ahead(given, new.sensor, gap, now)
  }

  claim comes_from(@watch.latest, old @watch.latest, given, now)

  @add_lines(lines, now)
  @watch.tick(now)
  @trail.record(now, @watch.status().assessment()?.position)
}

fn App.add_lines(edit self, lines: [u8], now: Moment) {
  spec given = readings_in(lines.parts('\n'))
  spec gap = old @watch.latest.max_gap
  claim is_same_apart_from_readings(@watch, old @watch)
  claim every new in given { Watch.add(_, new, now) called }
  claim heeds_last_lines(@watch.latest, given, now)
  claim every new in given {
    is_up_to_date(@watch.latest, new, now) or has_one_ahead(given, new.sensor, gap, now)
  }

  claim comes_from(@watch.latest, old @watch.latest, given, now)
  claim (@watch.changed_from else now) >= min(old @watch.changed_from else now, now)
    or any new in given { new.time <= (@watch.changed_from else now) }

  spec var done: [Reading] = []
  for line in lines.split('\n') {
    invariant done + readings_in(_rest.remaining()) == given
    invariant is_same_apart_from_readings(@watch, old @watch)
    invariant every new in done { Watch.add(_, new, now) called }
    invariant heeds_last_lines(@watch.latest, done, now)
    invariant every new in done {
      is_up_to_date(@watch.latest, new, now) or has_one_ahead(done, new.sensor, gap, now)
    }

    invariant comes_from(@watch.latest, old @watch.latest, done, now)
    invariant (@watch.changed_from else now) >= min(old @watch.changed_from else now, now)
      or any new in done { new.time <= (@watch.changed_from else now) }

    if @add_line(line, now) is some(problem) {
      @skipped = Skipped { count: (@skipped?.count else 0) + 1, last_reason: problem }
    }

    spec done = done + readings_in([line])
  }
}

spec fn is_same_apart_from_readings(after: Watch, before: Watch) -> Bool {
  after.now == before.now
    and after.product == before.product
    and after.tally == before.tally
    and after.latest.max_gap == before.latest.max_gap
    and after.started == before.started
    and after.is_on_time == before.is_on_time
}

// Returns why the line counts as skipped, if it does.
fn App.add_line(edit self, line: [u8], now: Moment) -> Problem? {
  claim every new in readings_in([line]) { Watch.add(_, new, now) called }
  claim parsed(line) is not none or identical(@watch, old @watch)
  claim is_same_apart_from_readings(@watch, old @watch)
  claim if parsed(line) is some(new) {
    (@watch.changed_from else now) >= min(old @watch.changed_from else now, min(new.time, now))
      and if new.time > now + @watch.latest.max_gap {
        @watch.latest.has_withdrawn(old @watch.latest, new.sensor)
      } else {
        @watch.latest.has_taken(old @watch.latest, new, now)
      }
  }

  found = reading.examine(line)
  var problem = found.problem
  if found.reading is some(new) {
    @watch.add(new, now) catch refusal { problem = refusal }
  }

  if found.damaged is some(sensor) { @watch.withdraw(sensor, :damaged(sensor), now) }
  problem
}
