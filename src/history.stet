// The recent readings and choices of product, kept so that time can be counted again.
must only panic explicitly

import ./margin { Product }
import ./reading { Reading, Sensor }
import ./track { Track }

pub type Event = read(Reading) | chosen(Frozen<Product>)

pub data Change { from: Moment, event: Event }

pub type History { readings: Map<Sensor, Track<Reading>>, products: Track<Frozen<Product>> }

pub fn History.new() -> History { History { readings: Map(), products: Track.new() } }

// Returns when the reading takes effect: when it was taken or read, whichever came first.
pub fn History.add(edit self, new: Reading, now: Moment) -> Moment {
  @readings.get_or_insert(new.sensor, Track.new()).add(min(new.time, now), new)
}

pub fn History.choose(edit self, product: Product, now: Moment) {
  @products.add(now, Frozen.of(product))
}

// Returns what held at `time`, and then each change since, in order.
pub fn History.since(self, time: Moment) -> List<Change> {
  var changes =
    @products.since(time).map(entry => Change { from: entry.from, event: :chosen(entry.value) })
  for _, readings in @readings {
    for entry in readings.since(time) {
      changes.push(Change { from: entry.from, event: :read(entry.value) })
    }
  }

  changes.sort_by_int(change => change.from.micros())
  changes
}

// Returns the time that every sensor has reported up to. No new reading can take effect before it.
pub fn History.complete_until(self) -> Moment? {
  times = Sensor.all.filter_map(sensor => (try @readings.get(sensor)).last_change())
  if times.size == Sensor.all.size { times.min() } else { none }
}

pub fn History.forget_before(edit self, time: Moment) {
  for _, edit readings in @readings { readings.forget_before(time) }
  @products.forget_before(time)
}

pub fn History.set_back(edit self, time: Moment) {
  for _, edit readings in @readings { readings.set_back(time) }
  @products.set_back(time)
}
