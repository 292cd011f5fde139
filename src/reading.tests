import ./samples { eight }

fn value_of(sensor: Sensor, text: Str) -> Number? {
  line = parse("2027-01-07T08:00:00Z,{sensor.name},{text}")
  (line.reading else panic("it's a reading")).value
}

test "a line is a time, a sensor and a value" {
  line = each(
    "2027-01-07T08:00:00Z,feed,10000.5",
    "2027-01-07T21:00:00+13:00, feed , 1.00005e4\r",
    `"2027-01-07T08:00:00.000Z","feed","10000.499"`,
  )
  expect parse(line) == Line { reading: Reading { sensor: :feed, time: eight, value: 10_000.5 } }
}

test "a blank line and the header say nothing" {
  expect parse(each("", " \r", "time,sensor,value", "\u{feff}time,sensor,value\r")) == Line {}
}

test "a value that isn't one number is a reading with no value" {
  expect value_of(:feed, each("", "NaN", "inf", "Bad", "1e300", "10,000", "48,5")) is none
}

test "each sensor's range includes its ends and no more" {
  (sensor, low, high): (Sensor, Number, Number) = each(
    (:feed, 0, 1_000_000),
    (:solids, 0, 80),
    (:airflow, 1, 10_000_000),
    (:outlet_temperature, -50, 200),
    (:weather_temperature, -50, 60),
    (:weather_humidity, 0, 100),
    (:pressure, 500, 1200),
  )
  expect value_of(sensor, "{low}") == low and value_of(sensor, "{high}") == high
  expect value_of(sensor, "{low - 0.01}") is none and value_of(sensor, "{high + 0.01}") is none
}

test "other lines have no reading, and say what's wrong with them" {
  (text, problem): (Str, Problem) = each(
    ("hello", :malformed),
    (`"open,feed,1`, :malformed),
    ("2027-01-07T08:00:00,feed,1", :bad_time),  // It has no zone.
    ("2027-01-07T08:00:00Z,fan,1", :unknown_sensor),
    ("2027-01-07T08:00:00Z,Feed,1", :unknown_sensor),
  )
  expect parse(text).reading is none and parse(text).problem == problem
}

test "a line is damaged if it ends with a sensor and a value, and isn't that sensor's own" {
  line = each(
    "feed,1",
    ", feed ,\r",
    "time,sensor,valueTIME,feed,1",
    "TIME,feed,1TIME,feed,1",
    "TIME,pressure,1013\rTIME,feed,1",
    "TIME,fan,feed,1",
    `noon,feed,"10,000"`,
    `"TIME","pressure","10"TIME","feed","1"`,
    `"TIME","pres"TIME","feed","1"`,
  )
  found = parse(line.replace("TIME", "{eight}"))
  expect found.damaged == :feed and found.problem is not none
}

test "a sensor's own line isn't damaged by a bad value, and nor is a line that names no sensor" {
  rest = each("feed", "feed,", "feed,10,000", `feed,"1`, `feed,"a,solids,b"`, "fan,1", "Feed,1")
  expect parse("{eight},{rest}").damaged is none
  expect parse(each("", "time,sensor,value")) == Line {}
}

test "a line that was cut short is still its own sensor's reading, with no value" {
  expect parse("{eight},pressure,10{eight},feed,12000") == Line {
    reading: Reading { sensor: :pressure, time: eight, value: none },
    damaged: :feed,
    problem: :malformed,
  }
}

test "no bytes make it panic" (start: Bool, rest: List<u8>) {
  _ = parse(concat([if start { "2027-01-07T08:00:00Z,feed," } else { "" }, rest]))
}

test "whatever follows a time and a sensor, the line is that sensor's reading" (
  sensor: Sensor,
  choices: List<u8>,
  rest: List<u8>,
) {
  awkward = `"",, 1.` + "\r"
  value = choices.map(choice => awkward[choice % awkward.size]) + rest.filter(byte => byte != '\n')
  expect parse(concat(["2027-01-07T08:00:00Z,{sensor.name},", value])).reading is some(reading)
    and reading.sensor == sensor
    and reading.time == eight
}
