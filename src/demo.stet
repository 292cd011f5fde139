// A made-up dryer to try the screen on. It writes the same lines as a plant's logger.
import math { tau }
import extra/term_ui as ui
import ./plant { Plant }
import ./reading { Sensor }

const plant_json: [u8] = embed "../sample/plant.json"

// The + and - keys move the target by this much, in kg/h, from zero up to `max_target`.
const target_change = 250
const max_target = 20_000

// How fast the feed follows its target, in kg/h each second.
const pump_speed = 125

pub type Demo {
  start: Moment,
  last_logged: Moment? = none,
  feed: Int = 10_000,
  target_feed: Int = 10_000,
  has_weather: Bool = true,
}

pub fn settings() -> Plant {
  sample = plant.parse(plant_json) catch e { panic("the sample plant isn't valid: {e}") }
  Plant { ..sample, dryer: "DEMO with made-up readings", fixed_heat: none, feed_step: none }
}

pub fn Demo.new(now: Moment) -> Demo { Demo { start: now } }

// Returns a line from each sensor, or nothing if it did so less than a second ago.
pub fn Demo.read_new(edit self, now: Moment) -> Text {
  if @last_logged is some(last) and (now - last).abs() < 1s { return "" }
  @last_logged = now
  @feed += (@target_feed - @feed).clamp(-pump_speed, pump_speed)
  Sensor.all
    .filter(sensor => @has_weather or sensor is not (:weather_temperature | :weather_humidity))
    .map(sensor => "{now},{sensor.name},{@value(sensor, now - @start).to_fixed(2)}\n")
    .join("")
}

// The weather turns muggy and clears again, which takes the dryer over the line for a while.
fn Demo.value(self, sensor: Sensor, elapsed: Duration) -> F64 {
  match sensor {
    :feed => F64(@feed)
    :solids => 48.0 + 0.3 * wave(elapsed, 70s)
    :airflow => 140_000.0 + 900.0 * wave(elapsed, 23s)
    :outlet_temperature => 80.0 + 1.5 * wave(elapsed, 50s)
    :weather_temperature => 20.0 + 3.0 * wave(elapsed, 180s)
    :weather_humidity => 50.0 + 20.0 * wave(elapsed, 180s)
    :pressure => 1013.0 - 2.0 * wave(elapsed, 180s)
  }
}

fn wave(elapsed: Duration, period: Duration) -> F64 {
  (tau * elapsed.float_seconds() / period.float_seconds()).sin()
}

pub fn Demo.handle_keys(edit self) {
  if ui.is_pressed(:char('+'), help: "more") { @move_target(target_change) }
  if ui.is_pressed(:char('-'), help: "less") { @move_target(-target_change) }
  if ui.is_pressed(:char('w'), help: if @has_weather { "cut weather" } else { "fix weather" }) {
    @has_weather = not @has_weather
  }
}

fn Demo.move_target(edit self, change: Int) {
  @target_feed = (@target_feed + change).clamp(0, max_target)
}
