// A Session runs the view with no terminal.
import random
import ./balance { Conditions }
import ./excerpt { Excerpt }
import ./plant { Plant }
import ./pump { FeedStep }
import ./samples {
  eight, gentle, heated_plant, log_of, ordinary, plant_json_with, read_lines, sample_plant,
  skim_from_70, skim_with_curve, sticky,
}
import ./units {
  AirRate, Celsius, FeedRate, Hectopascals, Number, Percent, Solids, WeatherCelsius, signed,
}
import ./margin
import ./trail
import ./ledger
import ./curve

// Skim milk is being dried, and these readings have just come in.
fn drying(conditions: Conditions, settings: Plant = sample_plant()) -> App {
  var app = App.new(settings, 0, eight)
  read_lines(edit app, log_of(conditions, eight), eight)
  app
}

// Returns the text on the screen after these keys are typed.
fn screen_after(edit app: App, keys: Str, size: (Int, Int) = (80, 24)) -> Text {
  var session = ui.Session.new(size)
  session.send_keys(keys)
  frame = session.render((edit provider) => with ui.View = edit provider { show(edit app) })
  frame.text()
}

// Returns how the first text on the screen that has these words is drawn.
fn style_of(take app: App, words: Str) -> Style {
  var session = ui.Session.new((80, 24))
  frame = session.render((edit provider) => with ui.View = edit provider { show(edit app) })
  runs = frame.runs().flat_map(row => row)
  (runs.first_where(run => run.text.contains(words)) else panic("it isn't shown")).style
}

fn screen(take app: App) -> Text { screen_after(edit app, "") }

// The verdict and the feed advice.
fn headlines(app: App) -> List<Text> { screen(app).lines()[1..3].map(line => Text(line.trim())) }

test "the margin is under the line, close to it or over it" {
  (feed, expected): (FeedRate, Str) = each(
    (10_000, "UNDER THE LINE   Margin +1.10 %RH"),
    (10_500, "CLOSE TO THE LINE   Margin +0.57 %RH"),
    (11_032, "CLOSE TO THE LINE   Margin +0.00 %RH"),
    (11_033, "OVER THE LINE   Margin -0.01 %RH"),
  )
  expect headlines(drying(Conditions { ..ordinary, feed }))
    == [expected, "Highest feed: 11,032 kg/h, with the outlet held at 80.00 °C"]
}

test "a margin is close to the line if it's below the plant's warning margin, or is zero" {
  (warning_margin, feed, expected): (Str, FeedRate, Str) = each(
    ("1.11", 10_000, "CLOSE TO THE LINE   Margin +1.10 %RH"),
    ("1.1", 10_000, "UNDER THE LINE   Margin +1.10 %RH"),
    ("0", 10_500, "UNDER THE LINE   Margin +0.57 %RH"),
    ("0", 11_032, "CLOSE TO THE LINE   Margin +0.00 %RH"),
  )
  settings = plant.parse(plant_json_with("warning_margin", warning_margin))
  expect headlines(drying(Conditions { ..ordinary, feed }, settings))[0] == expected
}

test "outside the curve, the margin and the feed are unknown" {
  expect headlines(drying(Conditions { ..ordinary, outlet_temperature: each(59.99, 95.01) }))
    == ["UNKNOWN   The outlet is outside the curve's 60 to 95 °C", "Highest feed: unknown"]
}

test "readings that are too far apart give no margin and no feed" {
  var app = drying(ordinary)
  read_lines(edit app, "2027-01-07T08:00:31Z,feed,9000\n", eight + 31s)
  expect headlines(app)
    == ["UNKNOWN   Feed solids is too old to combine with the rest", "Highest feed: unknown"]
}

test "a sensor's fault is named" {
  var app = drying(ordinary)
  read_lines(edit app, "2027-01-07T08:00:01Z,airflow,0\n", eight + 1s)
  expect headlines(app)[0] == "UNKNOWN   Airflow is unreadable or out of range"
}

test "a garbled value makes the margin unknown, even if it has a quote in it" {
  var app = drying(ordinary)
  read_lines(edit app, "2027-01-07T08:00:01Z,feed,12\"000\n", eight + 1s)
  expect headlines(app) == ["UNKNOWN   Feed is unreadable or out of range", "Highest feed: unknown"]
}

test "after the clock is set back, it says that the readings are ahead of it" {
  var app = drying(ordinary)
  read_lines(edit app, "", eight - 31s)
  expect headlines(app) == ["UNKNOWN   Feed is dated ahead of this clock", "Highest feed: unknown"]
}

test "it says so if no feed rate would do" {
  steam = Conditions { ..ordinary, weather_temperature: 45, weather_humidity: 100 }
  expect headlines(drying(steam))[1]
    == "Highest feed: none. The air is over the line even with no feed"
}

test "running the feed that's on the screen isn't over the line, and one more kg/h is" (seed: Int) {
  var rng = random.new(seed)
  conditions = Conditions {
    feed: FeedRate(rng.below(30_000)),
    solids: Solids.units(rng.below(8001)),
    airflow: AirRate(1000 + rng.below(300_000)),
    outlet_temperature: Celsius.units(6000 + rng.below(3501)),
    weather_temperature: WeatherCelsius.units(rng.below(5000) - 2000),
    weather_humidity: Percent.units(rng.below(10_001)),
    pressure: Hectopascals(900 + rng.below(150)),
  }

  figure = headlines(drying(conditions))[1].words().get(2) else panic("it has a figure")
  rate = figure.replace(",", "").to_int() else panic("this weather leaves room for some feed")
  expect headlines(drying(Conditions { ..conditions, feed: FeedRate(rate) }))[0]
    .contains("Margin +")
  expect headlines(drying(Conditions { ..conditions, feed: FeedRate(rate + 1) }))[0]
    .starts_with("OVER THE LINE")
}

test "lines that are skipped are counted, and the rest are used" {
  var app = drying(ordinary)
  read_lines(
    edit app,
    "oops\n2030-01-01T00:00:00Z,feed,1\n2027-01-07T08:00:01Z,feed,12000\n",
    eight + 1s,
  )
  expect screen(app).contains("Skipped 2 lines. The last: its time is ahead of this clock")
  expect headlines(app)[0] == "OVER THE LINE   Margin -1.03 %RH"
}

test "a sensor whose last line is too far ahead is named, whatever else is wrong" {
  var app = each(drying(ordinary), App.new(sample_plant(), 0, eight))
  read_lines(edit app, "2027-01-07T09:00:00Z,airflow,140000\n", eight + each(3s, 40s))
  expect headlines(app)
    == ["UNKNOWN   Airflow is dated ahead of this clock", "Highest feed: unknown"]
  expect shows(screen(app), "Airflow ! unknown") and shows(screen(app), "Skipped 1 line.")
}

const feed_with_no_zone = "2027-01-07T08:00:01,feed,12000\n"
const feed_after_zero_bytes = "\x00".repeat(300) + "2027-01-07T08:00:01Z,feed,12000\n"

test "a sensor whose last line is damaged is named, and the line is counted" {
  var app = drying(ordinary)
  read_lines(edit app, each(Text(feed_with_no_zone), feed_after_zero_bytes), eight + 1s)
  expect headlines(app) == ["UNKNOWN   Feed had a damaged line", "Highest feed: unknown"]
  expect shows(screen(app), "Feed ! unknown")
  expect shows(screen(app), "Skipped 1 line. The last: its time isn't like")
}

test "a damaged line costs nothing if its sensor's next line is read with it" {
  var app = drying(ordinary)
  damaged = each(Text(feed_with_no_zone), feed_after_zero_bytes)
  read_lines(edit app, damaged + "2027-01-07T08:00:01Z,feed,10000\n", eight + 2s)
  read_lines(edit app, "", eight + 5s)
  expect headlines(app)[0] == "UNDER THE LINE   Margin +1.10 %RH"
  expect app.watch.tally == ledger.Tally { under: 5s } and app.notices.skipped?.count == 1
}

test "another sensor's line is only counted, and the header isn't even that" {
  var app = drying(ordinary)
  read_lines(edit app, "time,sensor,value\n", eight)
  expect screen(app) == screen(drying(ordinary))
  read_lines(edit app, "2027-01-07T08:00:01Z,inlet_temperature,180\n", eight + 1s)
  expect headlines(app)[0] == "UNDER THE LINE   Margin +1.10 %RH"
  expect shows(screen(app), "Skipped 1 line. The last: its sensor is unknown")
}

test "skipped lines and a failure come before the notice that part of the log was passed over" {
  var app = drying(ordinary)
  read_lines(edit app, "2027-01-07T09:00:00Z,feed,10000\n", eight)
  app.update([Excerpt { follows_skip: true }], eight)
  expect headlines(app)[0] == "UNKNOWN   Feed is dated ahead of this clock"
  expect shows(screen(app), "Feed solids ! unknown")
  expect shows(
    screen(app),
    "Skipped 1 line. The last: its time is ahead of this clock · Passed over",
  )
  app.log_failure = "its disk isn't answering"
  expect shows(
    screen(app),
    "Can't read the log: its disk isn't answering · Passed over part of the log",
  )
}

// Whether a row of the screen has these words, however they're spaced.
fn shows(text: Str, words: Str) -> Bool {
  text.lines().any(row => row.words().list().join(" ").contains(words))
}

test "the panels show the outlet air, the water balance and the readings" {
  text = screen(drying(ordinary))
  expect shows(text, "Humidity 13.90 %RH") and shows(text, "Sticks above 15.00 %RH")
  expect shows(text, "Water content 43.2 g/kg")
  expect shows(text, "Airflow 140,000.00 kg/h 0s") and shows(text, "Pressure 1,013.25 hPa 0s")

  // The weather's share is rounded up to 7,211 mg/kg, so it brings in 1,009.54 kg/h.
  expect shows(text, "In feed 5,200 air 1,010") and shows(text, "Out powder 200 air 6,010")
}

test "outside the curve the humidity is still shown, but no limit" {
  text = screen(drying(Conditions { ..ordinary, outlet_temperature: 100 }))
  expect shows(text, "Humidity 6.50 %RH") and shows(text, "Sticks above unknown")
}

test "old readings are marked, and nothing that came from them is left" {
  var app = drying(sticky)
  read_lines(edit app, "2027-01-07T08:01:35Z,pressure,oops\n", eight + 95s)
  text = screen(app)
  expect shows(text, "Feed ! 12,000.00 kg/h 95s") and shows(text, "Pressure ! bad hPa 0s")
  expect shows(text, "Humidity unknown") and not shows(text, "Out powder")
  expect shows(text, "Over the line 0:00:30") and shows(text, "Unknown 0:01:05")
}

test "each time has its own row, and only the time over the line is rounded up" {
  var app = drying(ordinary)
  read_lines(edit app, log_of(sticky, eight + 5.9s), eight + 5.9s)
  expect shows(screen(app), "Over the line 0:00:00")
    and style_of(app, "Over the line").color == :usual

  read_lines(
    edit app,
    log_of(Conditions { ..ordinary, outlet_temperature: 50 }, eight + 5.901s),
    eight + 9.8s,
  )
  text = screen(app)
  expect shows(text, "Over the line 0:00:01") and style_of(app, "Over the line").color == :red
  expect shows(text, "Under the line 0:00:05") and shows(text, "Unknown 0:00:03")
}

const up = "\x1b[A"
const down = "\x1b[B"
const escape = "\x1b"

test "with no product, it asks for one and shows no margin meanwhile" {
  var app = App.new(sample_plant(), none, eight)
  read_lines(edit app, log_of(ordinary, eight), eight)
  expect screen(app).contains("Which product") and screen(app).contains("Infant formula")
  expect headlines(app) == ["UNKNOWN   No product is chosen. Press p", "Highest feed: unknown"]
  expect screen_after(edit app, "\r").contains("UNDER THE LINE   Margin +1.10 %RH")
}

test "another product's curve is used as soon as it's chosen" {
  var app = drying(ordinary)
  text = screen_after(edit app, "p{down}{down}\r")
  expect text.contains("· Infant formula") and shows(text, "Sticks above 12.66 %RH")
  expect text.contains("OVER THE LINE") and app.dialog is none

  // The list opens at the current product.
  expect screen_after(edit app, "p\r").contains("· Infant formula")
}

test "Escape leaves the product as it was" {
  var app = drying(ordinary)
  expect screen_after(edit app, "p{down}{escape}").contains("· Skim milk") and app.dialog is none
}

test "the times are reset only after y" {
  var app = drying(sticky)
  read_lines(edit app, "", eight + 10s)
  expect shows(screen_after(edit app, "rr\r{escape}y"), "Over the line 0:00:10")
  expect shows(screen_after(edit app, "ry"), "Over the line 0:00:00")
}

test "no other key changes the times" {
  var app = drying(sticky)
  read_lines(edit app, "", eight + 10s)
  keys = each("z", "y", "\r", "p{down}\r", "py{escape}", "rn{escape}", "+-w")
  expect shows(screen_after(edit app, keys), "Over the line 0:00:10")
}

// The rows of the chart, without the panels beside it.
fn chart_rows(app: App) -> List<Text> {
  screen(app).lines()[4..17].map(row => Text(row.cut_text("││").0))
}

fn is_point_in_the_shading(app: App) -> Bool {
  row = chart_rows(app).first_where(line => line.contains("●")) else panic("there's a point")
  row.contains("░●")
}

test "the chart shows the present product's curve" {
  var app = drying(Conditions { ..ordinary, feed: 12_500 })
  app.is_zoomed = true
  expect is_point_in_the_shading(app)
  app.choose_product(1)
  expect not is_point_in_the_shading(app)
    and app.watch.status().margin() is some(points)
    and points > 0
}

test "the chart traces where the point has been" {
  var app = drying(Conditions { ..ordinary, feed: 2000 })
  read_lines(edit app, log_of(ordinary, eight + 1s), eight + 1s)
  expect chart_rows(app) != chart_rows(drying(ordinary))
  app.trail = trail.Trail.new()
  expect chart_rows(app) == chart_rows(drying(ordinary))
}

test "the trail isn't drawn on while the readings are too old" {
  var app = drying(ordinary)
  read_lines(edit app, "", eight + 31s)
  expect app.trail.marks.size == 1
}

test "the point is on the chart only while the readings can be combined" {
  var app = drying(ordinary)
  expect screen(app).contains("●")
  read_lines(edit app, "", eight + 31s)
  expect not screen(app).contains("●")
}

test "z goes in close, and back out" {
  var app = drying(ordinary)
  expect screen_after(edit app, "z").contains("close up")
  expect screen(app).contains("79┤") and screen(app).contains("●")
  expect screen_after(edit app, "z") == screen(drying(ordinary))
}

test "the trail starts again for another product, but not for the same one" {
  var app = drying(ordinary)
  _ = screen_after(edit app, "p\r")
  expect app.trail.marks.size == 1
  _ = screen_after(edit app, "p{down}\r")
  expect app.trail.marks.is_empty()
}

test "any keys, at any size, leave the margin as the readings give it" (
  conditions: Conditions,
  choices: List<u8>,
  columns: u8,
  rows: u8,
) {
  var app = drying(conditions), session = ui.Session.new((columns % 120, rows % 40))
  for choice in choices.first_items(12) {
    _ = session.render((edit provider) => with ui.View = edit provider { show(edit app) })
    events = session.active_events()
    if events.is_empty() { break }
    session.send_event(events[choice % events.size])
  }

  product = app.watch.product else panic("a product stays chosen")
  expect app.watch.status().margin() == margin.assess(conditions, product).margin()
}

test "the verdict's words are inside its colored bar" {
  var app = drying(ordinary), session = ui.Session.new((80, 24))
  frame = session.render((edit provider) => with ui.View = edit provider { show(edit app) })
  expect frame.runs()[1].all(run => run.style.reverse and run.style.color == :green)
}

test "the bar is green only when the margin is clear of the line" {
  (conditions, words, color): (Conditions, Str, tui.Color) = each(
    (Conditions { ..ordinary, feed: 10_100 }, "UNDER THE LINE   Margin +1.00", :green),
    (Conditions { ..ordinary, feed: 10_110 }, "CLOSE TO THE LINE   Margin +0.99", :yellow),
    (Conditions { ..ordinary, feed: 11_033 }, "OVER THE LINE", :red),
    (Conditions { ..ordinary, outlet_temperature: 50 }, "UNKNOWN", :usual),
  )
  expect style_of(drying(conditions), words).color == color
}

test "with fixed heat, it shows the highest feed, the outlet there and the lowest feed" {
  (conditions, verdict, advice): (Conditions, Str, Str) = each(
    (gentle, "UNDER THE LINE   Margin +2.19 %RH", "10,457 kg/h at 69.18 °C, lowest 7,053"),
    (
      Conditions { ..gentle, feed: 11_032, outlet_temperature: 65.01 },
      "OVER THE LINE   Margin -2.40 %RH",
      "10,457 kg/h at 69.18 °C, lowest 7,053",
    ),
    (
      Conditions { ..gentle, weather_temperature: 40, weather_humidity: 90 },
      "OVER THE LINE   Margin -8.60 %RH",
      "none. No rate up to the present feed is safe",
    ),
    (
      Conditions { ..gentle, feed: 600_000, airflow: 10_000_000 },
      "UNDER THE LINE   Margin +2.85 %RH",
      "725,664 kg/h at 66.90 °C, lowest 461,802",
    ),
    (
      Conditions { ..gentle, outlet_temperature: 95.01 },
      "UNKNOWN   The outlet is outside the curve's 60 to 95 °C",
      "unknown",
    ),
  )
  expect headlines(drying(conditions, heated_plant())) == [verdict, "Highest feed: {advice}"]
}

test "fixed heat that's null is taken as left out" {
  expect headlines(drying(gentle, plant.parse(plant_json_with("fixed_heat", "null")))) == [
    "UNDER THE LINE   Margin +2.19 %RH",
    "Highest feed: 11,032 kg/h, with the outlet held at 80.00 °C",
  ]
}

test "it says so if the curve's range stops the highest feed" {
  expect headlines(drying(gentle, heated_plant(skim_from_70)))[1]
    == "Highest feed: 10,345 kg/h at 70.00 °C (end of curve's range), lowest 7,053"
}

test "the longest advice fits in 80 columns" {
  hot = margin.Product {
    ..skim_from_70,
    curve: [110, 130].map(degrees => curve.Point { temperature: Celsius(degrees), humidity: 50 }),
  }

  large = Conditions { ..gentle, feed: 600_000, airflow: 10_000_000, outlet_temperature: 120 }
  advice = headlines(drying(large, stepped(each(none, 2500), heated_plant(hot))))[1]
  expect " {advice}".char_count() == 79 and not advice.ends_with("…")
}

// Logs these readings each second, up to and including `last`.
fn log_until(edit app: App, last: Int, conditions: Conditions) {
  while app.watch.now < eight + 1s * last {
    now = app.watch.now + 1s
    read_lines(edit app, log_of(conditions, now), now)
  }
}

const settling = "Highest feed: unknown. The dryer is settling after a change of feed"

test "after a rise in the feed, there's no advice until the dryer has settled" {
  var app = drying(gentle, heated_plant(settle_seconds: 10))
  risen = Conditions { ..gentle, feed: 10_457 }
  cooled = Conditions { ..risen, outlet_temperature: 69.18 }
  log_until(edit app, 4, gentle)
  log_until(edit app, 7, risen)
  expect headlines(app) == ["CLOSE TO THE LINE   Margin +0.61 %RH", settling]
  log_until(edit app, 8, risen)
  log_until(edit app, 12, cooled)
  _ = screen_after(edit app, each("ry", "p{down}\rp{up}\r"))
  log_until(edit app, 14, cooled)
  expect headlines(app)[1] == settling
  log_until(edit app, 16, cooled)
  expect headlines(app)[1] == "Highest feed: 10,457 kg/h at 69.18 °C, lowest 7,052"
  expect app.watch.tally.unknown == 0s
}

test "a change that's in the log at the start is waited for from its own time" {
  var app = App.new(heated_plant(), 0, eight), log = ""
  for second in -300..=0 {
    feed: FeedRate = if second <= -61 { 8000 } else { 9000 }
    log.add(log_of(Conditions { ..gentle, feed }, eight + 1s * second))
  }

  read_lines(edit app, log, eight)
  log_until(edit app, 59, gentle)
  expect headlines(app)[1] == settling
  log_until(edit app, 61, gentle)
  expect headlines(app)[1].starts_with("Highest feed: 10,457 kg/h")
}

test "without fixed heat, or with no time to settle, a change of feed isn't waited for" {
  var app = drying(ordinary, each(sample_plant(), heated_plant(settle_seconds: 0)))
  log_until(edit app, 1, gentle)
  expect headlines(app) == headlines(drying(gentle, app.plant.value))
    and app.prospect() is :known(_)
}

// The trial's title and its rows, after these keys.
fn trial_after(edit app: App, keys: Str) -> Text {
  rows = screen_after(edit app, keys).lines()[18..21]
  rows
    .map(row => Text(row.cut_text(if row.starts_with("╭") { " ─" } else { "││" }).0))
    .map(row => Text(row.trim_prefix("╭").trim_prefix("│").trim()))
    .filter(row => not row.is_empty())
    .join(" / ")
}

fn tried(rate: Str, outlet: Str, margin: Str) -> Text {
  "TRIAL of {rate} kg/h (↑ ↓ Esc) / Outlet would be {outlet} °C / Margin would be {margin} %RH"
}

test "a trial shows its rate's forecast, and the arrows move it until Escape" {
  var app = drying(gentle, heated_plant())
  expect trial_after(edit app, "t9000\r") == tried("9,000", "80.00", "+2.19")
  expect trial_after(edit app, up) == tried("9,100", "79.24", "+2.21")
  expect trial_after(edit app, down) == tried("9,000", "80.00", "+2.19")
  expect trial_after(edit app, "t11032\r") == tried("11,032", "65.01", "-2.40")
  log_until(edit app, 5, gentle)
  expect headlines(app) == headlines(drying(gentle, heated_plant()))
  expect app.watch.tally == ledger.Tally { under: 5s }
  expect trial_after(edit app, "t12000\r")
    == "TRIAL of 12,000 kg/h (↑ ↓ Esc) / Outlet would be outside the curve"
  expect trial_after(edit app, escape).starts_with("Water")
}

test "a rate that's refused is asked for again" {
  var app = drying(gentle, heated_plant())
  expect trial_after(edit app, "t{each("1000001", "", "9000.5", "prz")}\r")
    == "TRIAL of what feed, in kg/h? / Refused. Whole rates, 0 to 1,000,000"
  if each(false, true) {
    expect trial_after(edit app, "9100\r") == tried("9,100", "79.24", "+2.21")
  } else {
    expect screen_after(edit app, escape) == screen(drying(gentle, heated_plant()))
  }
}

test "without fixed heat a trial holds the outlet, and it's unknown while the margin is" {
  var app = drying(gentle)
  expect trial_after(edit app, "t11033\r") == tried("11,033", "80.00", "-0.01")
  later = eight + 31s
  others = log_of(gentle, later).lines().filter(line => not line.contains("weather"))
  read_lines(edit app, others.join("\n"), later)
  unknown = "Forecast unknown / The real margin is unknown"
  expect trial_after(edit app, "").ends_with(unknown)
  log_until(edit app, 32, gentle)
  expect trial_after(edit app, "") == tried("11,033", "80.00", "-0.01")
  log_until(edit app, 33, Conditions { ..gentle, outlet_temperature: 59 })
  expect trial_after(edit app, "").ends_with(unknown)
}

test "a trial is unknown while the dryer is settling" {
  var app = drying(ordinary, heated_plant(settle_seconds: 10))
  log_until(edit app, 10, gentle)
  expect trial_after(edit app, "t9100\r").ends_with("Forecast unknown / The dryer is settling")
  log_until(edit app, 11, gentle)
  expect trial_after(edit app, "") == tried("9,100", "79.24", "+2.21")
}

test "a trial follows new readings and a change of product, and a dialog keeps its own keys" {
  var app = drying(gentle, heated_plant())
  _ = screen_after(edit app, "t9000\r")
  log_until(edit app, 1, Conditions { ..gentle, outlet_temperature: 70 })
  expect trial_after(edit app, "r{escape}ry") == tried("9,000", "70.00", signed(real_margin(app)))
  before = real_margin(app)
  expect trial_after(edit app, "p{down}\r") == tried("9,000", "70.00", signed(real_margin(app)))
  expect real_margin(app) != before
}

fn real_margin(app: App) -> Number { app.watch.status().margin() else panic("there's a margin") }

test "a trial and its question hide nothing but the water" {
  var app = drying(gentle, heated_plant())
  read_lines(edit app, "oops\n", eight + 1s)
  before = screen(app).lines().map(row => Text(row))
  after = screen_after(edit app, each("t", "tx\r", "t1000000\r", "t9100\r")).lines()
  for row in [0, 1, 2, 22] { expect after[row] == before[row] }
  for row in 3..22 {
    expect after[row].char_list()[41..] == before[row].char_list()[41..]
  }

  expect after[22].contains("Skipped 1 line")
}

test "whatever is tried, the margin, the highest feed, the trail and the times are as without it" (
  seed: Int,
) {
  var rng = random.new(seed), app = drying(gentle, heated_plant(settle_seconds: 1))
  var untouched = copy app
  for second in 1..=5 {
    keys = ["t{rng.below(15_000)}\r", "t", "x\r", up, down, escape][rng.below(6)]
    _ = screen_after(edit app, keys)
    conditions = Conditions { ..gentle, feed: FeedRate(9000 + 3000 * rng.below(2)) }
    log_until(edit app, second, conditions)
    log_until(edit untouched, second, conditions)
    expect headlines(app) == headlines(untouched) and app.trail == untouched.trail
    expect app.watch.tally == untouched.watch.tally
  }
}

test "a trial has its own mark beside the real point, in the close-up too" {
  var app = drying(gentle, heated_plant())
  app.is_zoomed = each(false, true)
  text = screen_after(edit app, "t11032\r")
  expect text.contains("[◆]░") and text.contains("●") and style_of(app, "◆").color == :magenta
  expect screen_after(edit app, "t9000\r").contains("[●]")
}

test "a trial with no forecast has no mark" {
  var app = drying(ordinary, heated_plant())
  expect not screen_after(edit app, "t14000\r").contains("[")
  expect screen_after(edit app, "t11000\r").contains("[◆]")
  log_until(edit app, 1, gentle)
  expect not screen(app).contains("[")
}

fn stepped(feed_step: FeedStep?, settings: Plant = heated_plant()) -> Plant {
  Plant { ..settings, feed_step }
}

test "with a step and a held outlet, the highest feed is rounded down to a setting" {
  (step, highest): (FeedStep?, Str) =
    each((250, "11,000"), (10_000, "10,000"), (8, "11,032"), (1, "11,032"), (none, "11,032"))
  expect headlines(drying(gentle, stepped(step, sample_plant()))) == [
    "UNDER THE LINE   Margin +2.19 %RH",
    "Highest feed: {highest} kg/h, with the outlet held at 80.00 °C",
  ]
}

test "a step can round the highest feed down to zero, or from the top of the feed's range" {
  (conditions, advice): (Conditions, Str) = each(
    (Conditions { ..gentle, airflow: 1000 }, "0 kg/h"),
    (Conditions { ..gentle, solids: 80, airflow: 10_000_000 }, "999,900 kg/h"),
    (Conditions { ..gentle, weather_temperature: 45, weather_humidity: 100 }, "none. The air"),
    (Conditions { ..gentle, outlet_temperature: 95.01 }, "unknown"),
  )
  expect headlines(drying(conditions, stepped(300, sample_plant())))[1]
    .starts_with("Highest feed: {advice}")
}

test "with a step and fixed heat, both ends are settings, and the outlet is the highest one's" {
  large = Conditions { ..gentle, feed: 600_000, airflow: 10_000_000 }
  (conditions, step, points, advice): (Conditions, FeedStep, Str, Str) = each(
    (gentle, 400, "+2.19", "10,400 kg/h at 69.60 °C, lowest 7,200"),
    (gentle, 1, "+2.19", "10,457 kg/h at 69.18 °C, lowest 7,053"),
    (gentle, 9000, "+2.19", "9,000 kg/h at 80.00 °C, lowest 9,000"),
    (gentle, 6000, "+2.19", "none. The longest run of safe rates has no pump setting"),
    (large, 2500, "+2.85", "725,000 kg/h at 66.96 °C, lowest 462,500"),
  )
  expect headlines(drying(conditions, stepped(step)))
    == ["UNDER THE LINE   Margin {points} %RH", "Highest feed: {advice}"]
}

test "nothing is suggested if the longest run has no setting, even if the present one is safe" {
  dipped = skim_with_curve([(71, 22), (73, 20), (73.5, 15), (74, 20), (79, 16), (80, 10)])
  (step, advice): (FeedStep?, Str) = each(
    (none, "9,832 kg/h at 73.78 °C, lowest 9,069"),
    (1000, "none. The longest run of safe rates has no pump setting"),
  )
  cooler = Conditions { ..ordinary, outlet_temperature: 72.54 }
  expect headlines(drying(cooler, stepped(step, heated_plant(dipped))))
    == ["UNDER THE LINE   Margin +1.52 %RH", "Highest feed: {advice}"]
}

test "with a step, it says that the curve's range stops the highest just where it does without" {
  expect headlines(drying(gentle, stepped(100, heated_plant(skim_from_70))))[1]
    == "Highest feed: 10,300 kg/h at 70.33 °C (end of curve's range), lowest 7,100"

  // The next setting, 12,000, is outside the curve, but it's the line that stops the run.
  expect headlines(drying(gentle, stepped(3000)))[1]
    == "Highest feed: 9,000 kg/h at 80.00 °C, lowest 9,000"
}

test "with a step, the feed's readings are taken as they are" {
  var app = drying(gentle, stepped(400))
  log_until(edit app, 5, Conditions { ..gentle, feed: 9100 })
  expect app.prospect() is :known(_) and shows(screen(app), "Feed 9,100.00 kg/h")
  log_until(edit app, 6, Conditions { ..gentle, feed: 10_457 })
  expect headlines(app) == ["CLOSE TO THE LINE   Margin +0.61 %RH", settling]
}

test "with a step, a trial is of the rate that was typed, and the arrows go to settings" {
  var app = drying(gentle, stepped(250))
  expect trial_after(edit app, "t9100\r") == tried("9,100", "79.24", "+2.21")
  expect trial_after(edit app, up) == tried("9,250", "78.11", "+2.19")
  expect trial_after(edit app, down) == tried("9,000", "80.00", "+2.19")
  expect trial_after(edit app, down) == tried("8,750", "81.89", "+2.43")
  expect trial_after(edit app, "t9100\r{down}") == tried("9,000", "80.00", "+2.19")
}

test "a trial stays where it is if there's no setting beyond it" {
  var app = drying(gentle, stepped(300, each(heated_plant(), sample_plant())))
  expect trial_after(edit app, "t999950\r{up}").starts_with("TRIAL of 999,950 kg/h")
  expect trial_after(edit app, down).starts_with("TRIAL of 999,900 kg/h")
  expect trial_after(edit app, up).starts_with("TRIAL of 999,900 kg/h")
  expect trial_after(edit app, "t50\r{down}").starts_with("TRIAL of 0 kg/h")
  expect trial_after(edit app, down).starts_with("TRIAL of 0 kg/h")
}

test "a step changes nothing on the screen but the suggested feed" (seed: Int, step: FeedStep) {
  var rng = random.new(seed)
  settings = if rng.below(2) == 0 { heated_plant(settle_seconds: 1) } else { sample_plant() }

  var app = drying(gentle, stepped(step, settings)), without = drying(gentle, settings)
  feeds: List<FeedRate> = [9000, 9100.25, 11_457]
  for second in 1..=4 {
    conditions = Conditions { ..gentle, feed: feeds[rng.below(3)] }
    log_until(edit app, second, conditions)
    log_until(edit without, second, conditions)
    keys = "t{6000 + rng.below(6000)}\r"
    rows = screen_after(edit app, keys).lines()
    expected = screen_after(edit without, keys).lines()
    expect rows[..2] == expected[..2] and rows[3..] == expected[3..]
    expect app.trail == without.trail and app.watch.tally == without.watch.tally
    expect app.prospect() == without.prospect()
  }
}
