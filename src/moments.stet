// What one moment counts as, written from the rules in NOTES.md. Only claims use this, and it's
// kept apart from the code that counts so that one slip can't change both.
import ./balance { Conditions }
import ./latest { Gap }
import ./ledger { Verdict }
import ./margin { Product }
import ./reading { Reading, Sensor }
import ./units { AirRate, Celsius, FeedRate, Hectopascals, Number, Percent, Solids, WeatherCelsius }

// The start of each microsecond from `start` to `end`.
pub spec fn between(start: Moment, end: Moment) -> [Moment] {
  decreases end.micros() - start.micros()
  claim result.size == max(end.micros() - start.micros(), 0)
  claim every at in 0..result.size { result[at].micros() == start.micros() + at }

  if end <= start { [] } else { between(start, end - 1us) + [end - 1us] }
}

// What the microsecond from `time` counts as. `held` has each sensor's reading then, in the order
// of `Sensor.all`.
pub spec fn verdict(time: Moment, max_gap: Gap, held: [Reading?], chosen: Product?) -> Verdict {
  opaque

  if not is_close_in_time(time, max_gap, held) { return :unknown }
  conditions = conditions_of(held) else return :unknown
  product = chosen else return :unknown

  // A proof can't see that the vapor pressure's floats stay in range, so this leaves out a panic.
  if not (margin.assess(conditions, product) returns _) { return :unknown }
  known = margin.assess(conditions, product)
  limit = known.limit else return :unknown
  if known.position.humidity > limit { :over } else { :under }
}

// Every reading is within the gap of every other, and of both ends of the microsecond.
pub spec fn is_close_in_time(time: Moment, max_gap: Gap, held: [Reading?]) -> Bool {
  every one in held {
    one is some(first)
      and first.time - time <= max_gap
      and time - first.time < max_gap
      and every other in held {
        other is some(second) and second.time - first.time <= max_gap
      }
  }
}

pub spec fn conditions_of(held: [Reading?]) -> Conditions? {
  Conditions {
    feed: try FeedRate.of(try value_of(held, :feed)),
    solids: try Solids.of(try value_of(held, :solids)),
    airflow: try AirRate.of(try value_of(held, :airflow)),
    outlet_temperature: try Celsius.of(try value_of(held, :outlet_temperature)),
    weather_temperature: try WeatherCelsius.of(try value_of(held, :weather_temperature)),
    weather_humidity: try Percent.of(try value_of(held, :weather_humidity)),
    pressure: try Hectopascals.of(try value_of(held, :pressure)),
  }
}

spec fn value_of(held: [Reading?], sensor: Sensor) -> Number? {
  if Int(sensor) < held.size { held[Int(sensor)]?.value } else { none }
}
