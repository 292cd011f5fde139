// The dryer's sensors, and one line of the log: `2027-01-07T08:00:00Z,feed,10000`.
import csv
import time
import ./units { AirRate, Celsius, FeedRate, Hectopascals, Number, Percent, Solids, WeatherCelsius }

// A sensor goes by its case's name in the log.
pub table Sensor      | title: Str    | unit: Str {
  feed                | "Feed"        | "kg/h"
  solids              | "Feed solids" | "%"
  airflow             | "Airflow"     | "kg/h"
  outlet_temperature  | "Outlet air"  | "°C"
  weather_temperature | "Weather"     | "°C"
  weather_humidity    | "Weather RH"  | "%"
  pressure            | "Pressure"    | "hPa"
}

pub fn Sensor.accepts(self, value: Number) -> Bool {
  match self {
    :feed => FeedRate.of(value) is not none
    :solids => Solids.of(value) is not none
    :airflow => AirRate.of(value) is not none
    :outlet_temperature => Celsius.of(value) is not none
    :weather_temperature => WeatherCelsius.of(value) is not none
    :weather_humidity => Percent.of(value) is not none
    :pressure => Hectopascals.of(value) is not none
  }
}

// `value` is none if the sensor gave something unusable. That's still a reading, so that the value
// before it isn't trusted any longer.
pub data Reading { sensor: Sensor, time: Moment, value: Number? }
  where value is not some(number) or sensor.accepts(number)

pub fn Reading.without_value(self) -> Reading { Reading { ..self, value: none } }

pub table Problem | message: Str {
  malformed       | "it isn't time,sensor,value"
  bad_time        | "its time isn't like 2027-01-07T08:00:00Z"
  unknown_sensor  | "its sensor is unknown"
  too_far_ahead   | "its time is ahead of this clock"
  out_of_order    | "it was older than its sensor's last reading"
}

// All that can be learned from one line, which may be what's left of two.
pub data Line {
  reading: Reading? = none,  // What it begins with.
  damaged: Sensor? = none,   // The sensor whose reading it ends with, if that can't be used.
  problem: Problem? = none,
}

// A line is damaged if its last field but one names a sensor, and it isn't that sensor's own
// time,sensor,value line with a good time.
pub fn examine(line: [u8]) -> Line {
  reading = parse(line) catch problem {
    return Line { damaged: sensor_at_end(fields_of(line)), problem }
  }

  // Nearly every line is like this, and needn't be split again.
  if reading is not none and line.count(byte => byte == ',') <= 2 { return Line { reading } }

  fields = fields_of(line)
  damaged = sensor_at_end(fields) else return Line { reading }
  if reading is not none and fields.size == 3 { return Line { reading } }
  Line { reading, damaged, problem: :malformed }
}

// Damage may have left a quote open, and then every comma ends a field.
fn fields_of(line: [u8]) -> List<Text> {
  text = line.trim().utf8_lossy()
  cells_of(text) else text.split(',').map(field => Text(field.trim().trim_chars(`"`)))
}

fn sensor_at_end(fields: [Text]) -> Sensor? {
  Sensor.from_name((try fields.get(fields.size - 2)).trim())
}

// Returns none for a blank line or the header.
pub fn parse(line: [u8]) -> Reading? {
  text = line.trim().utf8_lossy()
  if text.is_empty() { return none }

  // The value is read by itself, so that a garbled one can't hide whose it is.
  (time_text, some(rest)) = text.cut(',') else fail Problem.malformed
  (sensor_text, value_text) = rest.cut(',')
  some([time_cell, sensor_cell]) = cells_of("{time_text},{sensor_text}") else fail Problem.malformed
  if time_cell.trim() == "time" and sensor_cell.trim() == "sensor" { return none }

  taken = time.parse(time_cell.trim()) else fail Problem.bad_time
  sensor = Sensor.from_name(sensor_cell.trim()) else fail Problem.unknown_sensor
  Reading { sensor, time: taken, value: parse_value(sensor, value_text else "") }
}

// Returns none unless the text is one row of CSV.
fn cells_of(text: Str) -> List<Text>? {
  rows = csv.rows(text, ',') catch _ { return none }
  if rows is [cells] { cells } else { none }
}

fn parse_value(sensor: Sensor, text: Str) -> Number? {
  // A second cell may be the rest of a number with a comma in it.
  [cell] = try cells_of(text) else return none
  value = try Number.from_float(try cell.trim().to_float(), :half_even)
  if sensor.accepts(value) { value } else { none }
}
