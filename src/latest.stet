// The latest reading from each sensor, and the only way to combine them.
must only panic explicitly

import ./balance { Conditions }
import ./reading { Reading, Sensor }
import ./units { AirRate, Celsius, FeedRate, Hectopascals, Number, Percent, Solids, WeatherCelsius }

// How far readings may be from each other, and from the clock.
pub type Gap = Duration where 1s <= it <= 24h

pub type Latest {
  pub readonly max_gap: Gap,
  pub readonly by_sensor: Map<Sensor, Reading> = Map(),
  // The sensors that the log has overtaken since their last kept reading, and how.
  pub readonly withdrawn: Map<Sensor, Unusable> = Map(),
}
  claim every sensor, held in @by_sensor { held.sensor == sensor }
  claim every sensor, _ in @withdrawn { @by_sensor.get(sensor)?.value is none }

// Why there's no set of readings to work from. It names the sensor to look at.
pub type Unusable =
  | missing(Sensor)
  | faulty(Sensor)
  | too_old(Sensor)
  | too_far_ahead(Sensor)
  | damaged(Sensor)
  | passed_over(Sensor)

// What becomes of a new reading.
pub type Fate = kept | out_of_order | too_far_ahead

pub data Combined {
  conditions: Conditions,
  expires: Moment,  // After this, the oldest of the readings is too old.
}

pub fn Latest.new(max_gap: Gap) -> Latest { Latest { max_gap } }

fn Latest.is_too_far_ahead(self, time: Moment, now: Moment) -> Bool { time - now > @max_gap }

// A reading is kept unless it's too far ahead of the clock, or its sensor has a later one that the
// clock has reached.
pub spec fn Latest.would_keep(self, new: Reading, now: Moment) -> Bool {
  new.time <= now + @max_gap
    and not (@by_sensor.get(new.sensor) is some(held) and new.time < held.time <= now)
}

// Whether these are the readings of `before`, with `new` in its sensor's place if it was to be
// kept.
pub spec fn Latest.has_taken(self, before: Latest, new: Reading, now: Moment) -> Bool {
  every sensor: Sensor {
    @by_sensor.get(sensor)
      == if sensor == new.sensor and before.would_keep(new, now) {
        new
      } else {
        before.by_sensor.get(sensor)
      }
  }
}

// Of two readings with the same time, the second wins.
pub fn Latest.add(edit self, new: Reading, now: Moment) -> ignorable Fate {
  claim (result is :too_far_ahead) == (new.time - now > @max_gap)
  claim @max_gap == old @max_gap
  claim (result is :kept) == (old self).would_keep(new, now)
  claim @has_taken(old self, new, now)

  // A reading that's ahead of the clock never shuts out a later line.
  claim if result is not :too_far_ahead {
    @by_sensor.get(new.sensor) is some(held) and (held == new or held.time <= now)
  }

  if @is_too_far_ahead(new.time, now) { return :too_far_ahead }

  // A time that the clock hasn't reached may be wrong, so it can't show that `new` is out of date.
  if @by_sensor.get(new.sensor) is some(held) and new.time < held.time <= now {
    return :out_of_order
  }

  @hold(new)
  :kept
}

// Takes a reading that `add` has kept before, to go over the past again.
pub fn Latest.hold(edit self, kept: Reading) {
  @by_sensor[kept.sensor] = kept
  _ = @withdrawn.swap_remove(kept.sensor)
}

// Whether these are the readings of `before`, without the sensor's value.
pub spec fn Latest.has_withdrawn(self, before: Latest, sensor: Sensor) -> Bool {
  every other: Sensor {
    @by_sensor.get(other)
      == if other == sensor {
        before.by_sensor.get(other).map(held => held.without_value())
      } else {
        before.by_sensor.get(other)
      }
  }
}

// The sensor has no value until its next reading is kept. Its reading's time stays, so that an
// older line is still ignored.
pub fn Latest.withdraw(edit self, sensor: Sensor, reason: Unusable) {
  claim @has_withdrawn(old self, sensor) and @max_gap == old @max_gap

  if @by_sensor.get(sensor) is some(held) { @by_sensor[sensor] = held.without_value() }
  @withdrawn[sensor] = reason
}

// Returns what's wrong with one sensor's reading at `now`, if anything.
pub fn Latest.fault(self, sensor: Sensor, now: Moment) -> Unusable? {
  if @withdrawn.get(sensor) is some(reason) { return reason }
  held = @by_sensor.get(sensor) else return :missing(sensor)
  if @is_too_far_ahead(held.time, now) { return :too_far_ahead(sensor) }
  if now - held.time > @max_gap { return :too_old(sensor) }
  if held.value is none { return :faulty(sensor) }

  // Another reading may be a little ahead of the clock.
  if @by_sensor.any((_, other) => other.time - held.time > @max_gap) {
    :too_old(sensor)
  } else {
    none
  }
}

// Every sensor has a value, and no two of their times and the clock are more than the gap apart.
pub spec fn Latest.is_combinable(self, now: Moment) -> Bool {
  every sensor: Sensor {
    @by_sensor.get(sensor) is some(held)
      and held.value is not none
      and (held.time.micros() - now.micros()).abs() <= @max_gap.micros()
      and every _, other in @by_sensor {
        (held.time.micros() - other.time.micros()).abs() <= @max_gap.micros()
      }
  }
}

pub fn Latest.combine(self, now: Moment) -> Combined {
  // Readings too far apart in time are never combined, and all others are.
  claim succeeds == @is_combinable(now)

  // Each value is its own sensor's.
  claim if succeeds {
    @by_sensor[:feed].value == result.conditions.feed
      and @by_sensor[:solids].value == result.conditions.solids
      and @by_sensor[:airflow].value == result.conditions.airflow
      and @by_sensor[:outlet_temperature].value == result.conditions.outlet_temperature
      and @by_sensor[:weather_temperature].value == result.conditions.weather_temperature
      and @by_sensor[:weather_humidity].value == result.conditions.weather_humidity
      and @by_sensor[:pressure].value == result.conditions.pressure
  }

  // They can be combined from now until they expire, and no longer.
  claim if succeeds {
    result.expires >= now and every later: Moment {
      if later >= now { @is_combinable(later) == (later <= result.expires) }
    }
  }

  // These come first, since the time of a withdrawn reading can make the others look too old.
  for sensor in Sensor.all {
    if @withdrawn.get(sensor) is some(reason) { fail reason }
  }

  for sensor in Sensor.all {
    if @fault(sensor, now) is some(fault) { fail fault }
  }

  oldest = Sensor.all.map(sensor => @by_sensor[sensor].time).min() else panic("there are sensors")
  conditions = Conditions {
    feed: FeedRate(@value(:feed)),
    solids: Solids(@value(:solids)),
    airflow: AirRate(@value(:airflow)),
    outlet_temperature: Celsius(@value(:outlet_temperature)),
    weather_temperature: WeatherCelsius(@value(:weather_temperature)),
    weather_humidity: Percent(@value(:weather_humidity)),
    pressure: Hectopascals(@value(:pressure)),
  }

  Combined { conditions, expires: oldest + @max_gap }
}

// Before this time, a reading is too far ahead of the clock. It's none if there are no readings.
pub fn Latest.usable_from(self) -> Moment? {
  claim every time: Moment {
    (result is some(from) and time < from)
      == any _, held in @by_sensor { held.time - time > @max_gap }
  }

  var newest: Moment? = none
  for _, held in @by_sensor { newest = max(held.time, newest else held.time) }
  (try newest) - @max_gap
}

// Each sensor's reading, in the order of `Sensor.all`.
pub spec fn Latest.held(self) -> [Reading?] { Sensor.all.map(sensor => @by_sensor.get(sensor)) }

fn Latest.value(self, sensor: Sensor) -> Number {
  @by_sensor.get(sensor)?.value else panic("a sensor with no fault has a value")
}
