// The state behind the screen. This module knows nothing about drawing or files.
import ./plant { Plant }
import ./ledger { Tally }
import ./reading { Problem, Reading, Sensor }
import ./trail { Trail }
import ./watch { Watch }

pub data Skipped { count: Int, last_reason: Problem }

// `highlighted` is a position in the plant's list of products.
pub type Dialog = products(highlighted: Size) | confirm_reset

pub data App {
  plant: Frozen<Plant>,
  watch: Watch,
  trail: Trail = Trail.new(),
  is_zoomed: Bool = false,
  skipped: Skipped? = none,
  log_failure: Text? = none,
  dialog: Dialog? = none,
}

// `product` is a position in the plant's list. If there's none, the operator is asked first.
pub fn App.new(plant: Plant, product: Size?, now: Moment) -> App {
  claim result.watch.tally == Tally {} and result.watch.now == now
  claim result.watch.is_on_time
    and result.watch.started == now
    and result.watch.changed_from is none
  claim result.watch.latest.max_gap.micros() == plant.max_gap_seconds * 1_000_000
  claim (result.watch.product is none) == (product is none)

  var app = App { plant: Frozen.of(plant), watch: Watch.new(plant.max_gap(), now) }
  if product is some(chosen) { app.choose_product(chosen) } else { app.open_products() }
  app
}

pub fn App.open_products(edit self) {
  current = @plant.products.find_where(product => product.name == @watch.product?.name)
  @dialog = :products(current else 0)
}

pub fn App.choose_product(edit self, position: Size) {
  claim @watch.product == @plant.products[position]
  claim @watch.tally == old @watch.tally and @watch.now == old @watch.now

  product = @plant.products[position]
  if product.name != @watch.product?.name { @trail = Trail.new() }
  @watch.choose(product)
  @dialog = none
}

pub fn App.reset_tally(edit self) {
  claim @watch.tally == Tally {} and @watch.now == old @watch.now

  @watch.reset_tally()
  @dialog = none
}

// Whether the sensor's held reading is as new as this one, unless this is too far ahead to be kept.
spec fn is_up_to_date(watch: Watch, given: Reading, now: Moment) -> Bool {
  given.time > now + watch.latest.max_gap
    or (watch.latest.by_sensor.get(given.sensor) is some(held)
      and given.time <= held.time <= now + watch.latest.max_gap)
}

// Takes in the log's new lines, and then moves on to `now`.
pub fn App.update(edit self, lines: [u8], now: Moment) {
  claim @watch.now == now and @watch.product == old @watch.product
  claim @watch.latest.max_gap == old @watch.latest.max_gap

  // Whatever the lines say, the times grow by just the time that has passed.
  claim @watch.tally.total() == (old @watch.tally).total() + max(now - old @watch.now, 0s)

  // Every reading goes to the watch, and has been counted by the end.
  claim @watch.changed_from is none and @watch.started == old @watch.started
  claim every line in lines.parts('\n') {
    if reading.parse(line) returns some(new) { Watch.add(_, new, now) called }
  }

  // If they're all within the gap, the times stay exact. The claims on Watch say what that means.
  claim if old @watch.is_on_time
      and old @watch.changed_from is none
      and now >= old @watch.now
      and every line in lines.parts('\n') {
        if reading.parse(line) returns some(new) { (old @watch).is_in_reach(new.time, now) }
      } {
    @watch.is_on_time
  }

  // No sensor is left with an older reading than one of these lines gave it.
  claim every line in lines.parts('\n') {
    if reading.parse(line) returns some(new) { is_up_to_date(@watch, new, now) }
  }

  // No reading is made up.
  claim every sensor: Sensor {
    @watch.latest.by_sensor.get(sensor) == (old @watch.latest).by_sensor.get(sensor)
      or any line in lines.parts('\n') {
        reading.parse(line) returns some(new) and @watch.latest.by_sensor.get(sensor) == new
      }
  }

  spec all = lines.parts('\n')
  for line in lines.split('\n') {
    invariant @watch.now == old @watch.now and @watch.product == old @watch.product
    invariant @watch.tally == old @watch.tally
      and @watch.latest.max_gap == old @watch.latest.max_gap
    invariant @watch.started == old @watch.started and @watch.is_on_time == old @watch.is_on_time
    invariant (@watch.changed_from else now) >= min(old @watch.changed_from else now, now)
      or any done in all {
        reading.parse(done) returns some(new) and new.time <= (@watch.changed_from else now)
      }

    invariant _rest.remaining().size <= all.size
      and _rest.remaining() == all[all.size - _rest.remaining().size..]
    invariant every done in all[..all.size - _rest.remaining().size] {
      if reading.parse(done) returns some(new) {
        is_up_to_date(@watch, new, now) and Watch.add(_, new, now) called
      }
    }

    invariant every sensor: Sensor {
      @watch.latest.by_sensor.get(sensor) == (old @watch.latest).by_sensor.get(sensor)
        or any done in all {
          reading.parse(done) returns some(new) and @watch.latest.by_sensor.get(sensor) == new
        }
    }

    @add_line(line, now) catch problem {
      @skipped = Skipped { count: (@skipped?.count else 0) + 1, last_reason: problem }
    }
  }

  @watch.tick(now)
  @trail.record(now, @watch.status().assessment()?.position)
}

fn App.add_line(edit self, line: [u8], now: Moment) {
  if reading.parse(line) is some(new) { @watch.add(new, now) }
}
