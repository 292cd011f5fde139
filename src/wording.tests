// What the verdict and the foot of the screen say.
import ./balance { Conditions }
import ./excerpt { Excerpt }
import ./ledger { Tally }
import ./plant
import ./samples { eight, ordinary, plant_json_with, read_lines, sample_plant }
import ./screens { drying, headlines, screen, shows }
import ./units { FeedRate }

test "the margin is under the line, close to it or over it" {
  (feed, expected): (FeedRate, Str) = each(
    (10_000, "UNDER THE LINE   Margin +1.10 %RH"),
    (10_500, "CLOSE TO THE LINE   Margin +0.57 %RH"),
    (11_032, "CLOSE TO THE LINE   Margin +0.00 %RH"),
    (11_033, "OVER THE LINE   Margin -0.01 %RH"),
  )
  expect headlines(drying(Conditions { ..ordinary, feed }))
    == [expected, "Highest feed: 11,032 kg/h, with the outlet held at 80.00 °C"]
}

test "a margin is close to the line if it's below the plant's warning margin, or is zero" {
  (warning_margin, feed, expected): (Str, FeedRate, Str) = each(
    ("1.11", 10_000, "CLOSE TO THE LINE   Margin +1.10 %RH"),
    ("1.1", 10_000, "UNDER THE LINE   Margin +1.10 %RH"),
    ("0", 10_500, "UNDER THE LINE   Margin +0.57 %RH"),
    ("0", 11_032, "CLOSE TO THE LINE   Margin +0.00 %RH"),
  )
  settings = plant.parse(plant_json_with("warning_margin", warning_margin))
  expect headlines(drying(Conditions { ..ordinary, feed }, settings))[0] == expected
}

test "outside the curve, the margin and the feed are unknown" {
  expect headlines(drying(Conditions { ..ordinary, outlet_temperature: each(59.99, 95.01) }))
    == ["UNKNOWN   The outlet is outside the curve's 60 to 95 °C", "Highest feed: unknown"]
}

test "readings that are too far apart give no margin and no feed" {
  var app = drying(ordinary)
  read_lines(edit app, "2027-01-07T08:00:31Z,feed,9000\n", eight + 31s)
  expect headlines(app)
    == ["UNKNOWN   Feed solids is too old to combine with the rest", "Highest feed: unknown"]
}

test "a sensor's fault is named" {
  var app = drying(ordinary)
  read_lines(edit app, "2027-01-07T08:00:01Z,airflow,0\n", eight + 1s)
  expect headlines(app)[0] == "UNKNOWN   Airflow is unreadable or out of range"
}

test "a garbled value makes the margin unknown, even if it has a quote in it" {
  var app = drying(ordinary)
  read_lines(edit app, "2027-01-07T08:00:01Z,feed,12\"000\n", eight + 1s)
  expect headlines(app) == ["UNKNOWN   Feed is unreadable or out of range", "Highest feed: unknown"]
}

test "after the clock is set back, it says that the readings are ahead of it" {
  var app = drying(ordinary)
  read_lines(edit app, "", eight - 31s)
  expect headlines(app) == ["UNKNOWN   Feed is dated ahead of this clock", "Highest feed: unknown"]
}

test "lines that are skipped are counted, and the rest are used" {
  var app = drying(ordinary)
  read_lines(
    edit app,
    "oops\n2030-01-01T00:00:00Z,feed,1\n2027-01-07T08:00:01Z,feed,12000\n",
    eight + 1s,
  )
  expect screen(app).contains("Skipped 2 lines. The last: its time is ahead of this clock")
  expect headlines(app)[0] == "OVER THE LINE   Margin -1.03 %RH"
}

test "a sensor whose last line is too far ahead is named, whatever else is wrong" {
  var app = each(drying(ordinary), App.new(sample_plant(), 0, eight))
  read_lines(edit app, "2027-01-07T09:00:00Z,airflow,140000\n", eight + each(3s, 40s))
  expect headlines(app)
    == ["UNKNOWN   Airflow is dated ahead of this clock", "Highest feed: unknown"]
  expect shows(screen(app), "Airflow ! unknown") and shows(screen(app), "Skipped 1 line.")
}

const feed_with_no_zone = "2027-01-07T08:00:01,feed,12000\n"
const feed_after_zero_bytes = "\x00".repeat(300) + "2027-01-07T08:00:01Z,feed,12000\n"

test "a sensor whose last line is damaged is named, and the line is counted" {
  var app = drying(ordinary)
  read_lines(edit app, each(Text(feed_with_no_zone), feed_after_zero_bytes), eight + 1s)
  expect headlines(app) == ["UNKNOWN   Feed had a damaged line", "Highest feed: unknown"]
  expect shows(screen(app), "Feed ! unknown")
  expect shows(screen(app), "Skipped 1 line. The last: its time isn't like")
}

test "a damaged line costs nothing if its sensor's next line is read with it" {
  var app = drying(ordinary)
  damaged = each(Text(feed_with_no_zone), feed_after_zero_bytes)
  read_lines(edit app, damaged + "2027-01-07T08:00:01Z,feed,10000\n", eight + 2s)
  read_lines(edit app, "", eight + 5s)
  expect headlines(app)[0] == "UNDER THE LINE   Margin +1.10 %RH"
  expect app.watch.tally == Tally { under: 5s } and app.notices.skipped?.count == 1
}

test "another sensor's line is only counted, and the header isn't even that" {
  var app = drying(ordinary)
  read_lines(edit app, "time,sensor,value\n", eight)
  expect screen(app) == screen(drying(ordinary))
  read_lines(edit app, "2027-01-07T08:00:01Z,inlet_temperature,180\n", eight + 1s)
  expect headlines(app)[0] == "UNDER THE LINE   Margin +1.10 %RH"
  expect shows(screen(app), "Skipped 1 line. The last: its sensor is unknown")
}

test "skipped lines and a failure come before the notice that part of the log was passed over" {
  var app = drying(ordinary)
  read_lines(edit app, "2027-01-07T09:00:00Z,feed,10000\n", eight)
  app.update([Excerpt { follows_passed_over: true }], eight)
  expect headlines(app)[0] == "UNKNOWN   Feed is dated ahead of this clock"
  expect shows(screen(app), "Feed solids ! unknown")
  expect shows(
    screen(app),
    "Skipped 1 line. The last: its time is ahead of this clock · Passed over",
  )
  app.log_failure = "its disk isn't answering"
  expect shows(
    screen(app),
    "Can't read the log: its disk isn't answering · Passed over part of the log",
  )
}
