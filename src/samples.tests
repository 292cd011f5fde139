// Values and helpers that several modules' tests share.
import random
import ./app { App }
import ./balance { Conditions }
import ./curve { Curve, Point }
import ./excerpt { Excerpt }
import ./forecast { Outlook }
import ./heat { FixedHeat }
import ./margin { Product }
import ./plant { Plant }
import ./pump { FeedStep }
import ./reading { Reading, Sensor }
import ./units { Celsius, Number, Percent }

// A large dryer on an ordinary day. Its outlet air is at 13.90 %RH.
pub const ordinary = Conditions {
  feed: 10_000,
  solids: 48,
  airflow: 140_000,
  outlet_temperature: 80,
  weather_temperature: 20,
  weather_humidity: 50,
  pressure: 1013.25,
}

// This is over the line for skim milk, with a margin of -1.03.
pub const sticky = Conditions { ..ordinary, feed: 12_000 }

pub const gentle = Conditions { ..ordinary, feed: 9000 }

pub const heating = FixedHeat { feed_temperature: 70, settle_seconds: 120 }

pub const skim_curve: Curve = [
  Point { temperature: 60, humidity: 30 },
  Point { temperature: 70, humidity: 22 },
  Point { temperature: 80, humidity: 15 },
  Point { temperature: 95, humidity: 7.5 },
]

pub const skim = Product { name: "Skim milk", powder_moisture: 4, curve: skim_curve }

pub const skim_from_70 = Product { ..skim, curve: copy skim_curve[1..] }

pub fn skim_with_curve(points: [(Celsius, Percent)]) -> Product {
  Product {
    ..skim,
    curve: points.map(((temperature, humidity)) => Point { temperature, humidity }),
  }
}

pub fn outlook_for(
  now: Conditions,
  product: Product = skim,
  setting: FixedHeat? = heating,
) -> Outlook {
  Outlook { present: margin.assess(now, product), curve: product.curve, fixed_heat: setting }
}

// 2027-01-07T08:00:00Z
pub const eight = Moment.from_seconds(1_799_308_800)

pub fn at(second: Int) -> Moment { eight + 1s * second }

pub fn feed_reading(value: Number?, time: Moment) -> Reading {
  Reading { sensor: :feed, time, value }
}

pub fn draw_sensor(edit rng: random.Rng) -> Sensor { Sensor.all[rng.below(Sensor.all.size)] }

// The value is in the sensor's range.
pub fn draw_value(edit rng: random.Rng, sensor: Sensor) -> Number {
  Number(rng.below(50) + if sensor is :pressure { 1000 } else { 1 })
}

pub fn readings_of(conditions: Conditions, time: Moment) -> List<Reading> {
  [
    Reading { sensor: :feed, time, value: conditions.feed },
    Reading { sensor: :solids, time, value: conditions.solids },
    Reading { sensor: :airflow, time, value: conditions.airflow },
    Reading { sensor: :outlet_temperature, time, value: conditions.outlet_temperature },
    Reading { sensor: :weather_temperature, time, value: conditions.weather_temperature },
    Reading { sensor: :weather_humidity, time, value: conditions.weather_humidity },
    Reading { sensor: :pressure, time, value: conditions.pressure },
  ]
}

pub const plant_json: [u8] = embed "../sample/plant.json"

pub fn sample_plant() -> Plant { plant.parse(plant_json) }

pub fn heated_plant(product: Product = skim, settle_seconds: Int = 120) -> Plant {
  sample = sample_plant()
  Plant {
    ..sample,
    fixed_heat: FixedHeat { ..heating, settle_seconds },
    products: [product, sample.products[1]],
  }
}

pub fn stepped(feed_step: FeedStep?, settings: Plant = heated_plant()) -> Plant {
  Plant { ..settings, feed_step }
}

// The sample plant's file, with this JSON as one of its settings.
pub fn plant_json_with(setting: Str, value: Str) -> List<u8> {
  others = plant_json.utf8_lossy().lines().filter(line => not line.contains(setting)).join("\n")
  others.replace(`"products"`, "\"{setting}\": {value}, \"products\"").into_bytes()
}

// A set of lines, with one for each sensor.
pub fn log_of(conditions: Conditions, time: Moment) -> Text {
  readings_of(conditions, time)
    .map(each_reading => "{time},{each_reading.sensor.name},{each_reading.value else 0}\n")
    .join("")
}

pub fn log_without_solids(time: Moment) -> Text {
  log_of(ordinary, time).replace("{time},solids,48.00\n", "")
}

// A set that's over the line for each of 30 seconds from `start`, and then one that's under it.
pub fn half_a_minute_over(start: Moment) -> Text {
  List.filled_by(30, second => log_of(sticky, start + 1s * second)).join("")
    + log_of(ordinary, start + 30s)
}

// An update at `now` finds that these lines have been added to the log.
pub fn read_lines(edit app: App, lines: [u8], now: Moment) {
  app.update([Excerpt { lines: copy lines }], now)
}
