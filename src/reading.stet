// The dryer's sensors, and one line of the log: `2027-01-07T08:00:00Z,feed,10000`.
import csv
import time
import ./units { AirRate, Celsius, FeedRate, Hectopascals, Number, Percent, Solids, WeatherCelsius }

// A sensor goes by its case's name in the log.
pub table Sensor      | title: Str    | unit: Str {
  feed                | "Feed"        | "kg/h"
  solids              | "Feed solids" | "%"
  airflow             | "Airflow"     | "kg/h"
  outlet_temperature  | "Outlet air"  | "°C"
  weather_temperature | "Weather"     | "°C"
  weather_humidity    | "Weather RH"  | "%"
  pressure            | "Pressure"    | "hPa"
}

pub fn Sensor.accepts(self, value: Number) -> Bool {
  match self {
    :feed => FeedRate.of(value) is not none
    :solids => Solids.of(value) is not none
    :airflow => AirRate.of(value) is not none
    :outlet_temperature => Celsius.of(value) is not none
    :weather_temperature => WeatherCelsius.of(value) is not none
    :weather_humidity => Percent.of(value) is not none
    :pressure => Hectopascals.of(value) is not none
  }
}

// `value` is none if the sensor gave something unusable. That's still a reading, so that the value
// before it isn't trusted any longer.
pub data Reading { sensor: Sensor, time: Moment, value: Number? }
  where value is not some(number) or sensor.accepts(number)

pub fn Reading.without_value(self) -> Reading { Reading { ..self, value: none } }

pub table Problem | message: Str {
  malformed       | "it isn't time,sensor,value"
  bad_time        | "its time isn't like 2027-01-07T08:00:00Z"
  unknown_sensor  | "its sensor is unknown"
  too_far_ahead   | "its time is ahead of this clock"
  out_of_order    | "it was older than its sensor's last reading"
}

// All that can be learned from one line, which may be what's left of two.
pub data Line {
  reading: Reading? = none,  // What it begins with.
  damaged: Sensor? = none,   // The sensor whose reading it ends with, if that can't be used.
  problem: Problem? = none,
}

// What a line's first two fields make of it.
type Start = blank_or_header | reading(Sensor, Moment) | unreadable(Problem)

// A line is damaged if its last field but one names a sensor, and it isn't that sensor's own
// time,sensor,value line with a good time.
pub fn parse(line: [u8]) -> Line {
  text = line.trim().utf8_lossy()

  // The start is read apart from the rest, so that a garbled value can't hide whose it is.
  (start, rest) = cut_at_second_comma(text)
  match parse_start(start) {
    :blank_or_header => followed_by(none, rest)
    :reading(sensor, taken) =>
      followed_by(Reading { sensor, time: taken, value: parse_value(sensor, rest) }, rest)
    :unreadable(problem) => Line { damaged: sensor_at_end(text), problem }
  }
}

fn cut_at_second_comma(text: Str) -> (Str, Str) {
  (first, some(others)) = text.cut(',') else return (text, "")
  (second, rest) = others.cut(',')
  (text[..first.size + 1 + second.size], rest else "")
}

fn parse_start(text: Str) -> Start {
  if text.is_empty() { return :blank_or_header }
  if not text.has(',') { return :unreadable(:malformed) }
  some([time_cell, sensor_cell]) = cells_of(text) else return :unreadable(:malformed)
  if time_cell.trim() == "time" and sensor_cell.trim() == "sensor" { return :blank_or_header }

  taken = time.parse(time_cell.trim()) else return :unreadable(:bad_time)
  sensor = Sensor.from_name(sensor_cell.trim()) else return :unreadable(:unknown_sensor)
  :reading(sensor, taken)
}

// If `rest` has more than one field, it may end with another line's sensor and value. It gets its
// comma back, so that it isn't read as the start of a file, whose byte order mark is dropped.
fn followed_by(reading: Reading?, rest: Str) -> Line {
  if rest.has(',') and sensor_at_end(",{rest}") is some(damaged) {
    Line { reading, damaged, problem: :malformed }
  } else {
    Line { reading }
  }
}

// Returns the sensor that the last field but one names. Damage may have left a quote open, and then
// every comma ends a field.
fn sensor_at_end(text: Str) -> Sensor? {
  fields = cells_of(text) else text.split(',').map(field => Text(field.trim().trim_chars(`"`)))
  Sensor.from_name((try fields.get(fields.size - 2)).trim())
}

// Returns none unless the text is one row of CSV.
fn cells_of(text: Str) -> List<Text>? {
  rows = csv.rows(text, ',') catch _ { return none }
  if rows is [cells] { cells } else { none }
}

fn parse_value(sensor: Sensor, text: Str) -> Number? {
  // A second cell may be the rest of a number with a comma in it.
  [cell] = try cells_of(text) else return none
  value = try Number.from_float(try cell.trim().to_float(), :half_even)
  if sensor.accepts(value) { value } else { none }
}
