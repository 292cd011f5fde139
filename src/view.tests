// The panels, the chart and the colors.
import ./balance { Conditions }
import ./excerpt { Excerpt }
import ./ledger { Tally }
import ./margin
import ./plant
import ./samples { eight, log_of, ordinary, plant_json_with, read_lines, sample_plant, sticky }
import ./screens { down, drying, escape, headlines, render, screen, screen_after, shows, style_of }
import ./trail { Trail }
import ./units { FeedRate }

test "the margin is under the line, close to it or over it" {
  (feed, expected): (FeedRate, Str) = each(
    (10_000, "UNDER THE LINE   Margin +1.10 %RH"),
    (10_500, "CLOSE TO THE LINE   Margin +0.57 %RH"),
    (11_032, "CLOSE TO THE LINE   Margin +0.00 %RH"),
    (11_033, "OVER THE LINE   Margin -0.01 %RH"),
  )
  expect headlines(drying(Conditions { ..ordinary, feed }))
    == [expected, "Highest feed: 11,032 kg/h, with the outlet held at 80.00 °C"]
}

test "a margin is close to the line if it's below the plant's warning margin, or is zero" {
  (warning_margin, feed, expected): (Str, FeedRate, Str) = each(
    ("1.11", 10_000, "CLOSE TO THE LINE   Margin +1.10 %RH"),
    ("1.1", 10_000, "UNDER THE LINE   Margin +1.10 %RH"),
    ("0", 10_500, "UNDER THE LINE   Margin +0.57 %RH"),
    ("0", 11_032, "CLOSE TO THE LINE   Margin +0.00 %RH"),
  )
  settings = plant.parse(plant_json_with("warning_margin", warning_margin))
  expect headlines(drying(Conditions { ..ordinary, feed }, settings))[0] == expected
}

test "outside the curve, the margin and the feed are unknown" {
  expect headlines(drying(Conditions { ..ordinary, outlet_temperature: each(59.99, 95.01) }))
    == ["UNKNOWN   The outlet is outside the curve's 60 to 95 °C", "Highest feed: unknown"]
}

test "readings that are too far apart give no margin and no feed" {
  var app = drying(ordinary)
  read_lines(edit app, "2027-01-07T08:00:31Z,feed,9000\n", eight + 31s)
  expect headlines(app)
    == ["UNKNOWN   Feed solids is too old to combine with the rest", "Highest feed: unknown"]
}

test "a sensor's fault is named" {
  var app = drying(ordinary)
  read_lines(edit app, "2027-01-07T08:00:01Z,airflow,0\n", eight + 1s)
  expect headlines(app)[0] == "UNKNOWN   Airflow is unreadable or out of range"
}

test "a garbled value makes the margin unknown, even if it has a quote in it" {
  var app = drying(ordinary)
  read_lines(edit app, "2027-01-07T08:00:01Z,feed,12\"000\n", eight + 1s)
  expect headlines(app) == ["UNKNOWN   Feed is unreadable or out of range", "Highest feed: unknown"]
}

test "after the clock is set back, it says that the readings are ahead of it" {
  var app = drying(ordinary)
  read_lines(edit app, "", eight - 31s)
  expect headlines(app) == ["UNKNOWN   Feed is dated ahead of this clock", "Highest feed: unknown"]
}

test "lines that are skipped are counted, and the rest are used" {
  var app = drying(ordinary)
  read_lines(
    edit app,
    "oops\n2030-01-01T00:00:00Z,feed,1\n2027-01-07T08:00:01Z,feed,12000\n",
    eight + 1s,
  )
  expect screen(app).contains("Skipped 2 lines. The last: its time is ahead of this clock")
  expect headlines(app)[0] == "OVER THE LINE   Margin -1.03 %RH"
}

test "a sensor whose last line is too far ahead is named, whatever else is wrong" {
  var app = each(drying(ordinary), App.new(sample_plant(), 0, eight))
  read_lines(edit app, "2027-01-07T09:00:00Z,airflow,140000\n", eight + each(3s, 40s))
  expect headlines(app)
    == ["UNKNOWN   Airflow is dated ahead of this clock", "Highest feed: unknown"]
  expect shows(screen(app), "Airflow ! unknown") and shows(screen(app), "Skipped 1 line.")
}

const feed_with_no_zone = "2027-01-07T08:00:01,feed,12000\n"
const feed_after_zero_bytes = "\x00".repeat(300) + "2027-01-07T08:00:01Z,feed,12000\n"

test "a sensor whose last line is damaged is named, and the line is counted" {
  var app = drying(ordinary)
  read_lines(edit app, each(Text(feed_with_no_zone), feed_after_zero_bytes), eight + 1s)
  expect headlines(app) == ["UNKNOWN   Feed had a damaged line", "Highest feed: unknown"]
  expect shows(screen(app), "Feed ! unknown")
  expect shows(screen(app), "Skipped 1 line. The last: its time isn't like")
}

test "a damaged line costs nothing if its sensor's next line is read with it" {
  var app = drying(ordinary)
  damaged = each(Text(feed_with_no_zone), feed_after_zero_bytes)
  read_lines(edit app, damaged + "2027-01-07T08:00:01Z,feed,10000\n", eight + 2s)
  read_lines(edit app, "", eight + 5s)
  expect headlines(app)[0] == "UNDER THE LINE   Margin +1.10 %RH"
  expect app.watch.tally == Tally { under: 5s } and app.notices.skipped?.count == 1
}

test "another sensor's line is only counted, and the header isn't even that" {
  var app = drying(ordinary)
  read_lines(edit app, "time,sensor,value\n", eight)
  expect screen(app) == screen(drying(ordinary))
  read_lines(edit app, "2027-01-07T08:00:01Z,inlet_temperature,180\n", eight + 1s)
  expect headlines(app)[0] == "UNDER THE LINE   Margin +1.10 %RH"
  expect shows(screen(app), "Skipped 1 line. The last: its sensor is unknown")
}

test "skipped lines and a failure come before the notice that part of the log was passed over" {
  var app = drying(ordinary)
  read_lines(edit app, "2027-01-07T09:00:00Z,feed,10000\n", eight)
  app.update([Excerpt { follows_skip: true }], eight)
  expect headlines(app)[0] == "UNKNOWN   Feed is dated ahead of this clock"
  expect shows(screen(app), "Feed solids ! unknown")
  expect shows(
    screen(app),
    "Skipped 1 line. The last: its time is ahead of this clock · Passed over",
  )
  app.log_failure = "its disk isn't answering"
  expect shows(
    screen(app),
    "Can't read the log: its disk isn't answering · Passed over part of the log",
  )
}

test "the panels show the outlet air, the water balance and the readings" {
  text = screen(drying(ordinary))
  expect shows(text, "Humidity 13.90 %RH") and shows(text, "Sticks above 15.00 %RH")
  expect shows(text, "Water content 43.2 g/kg")
  expect shows(text, "Airflow 140,000.00 kg/h 0s") and shows(text, "Pressure 1,013.25 hPa 0s")

  // The weather's share is rounded up to 7,211 mg/kg, so it brings in 1,009.54 kg/h.
  expect shows(text, "In feed 5,200 air 1,010") and shows(text, "Out powder 200 air 6,010")
}

test "outside the curve the humidity is still shown, but no limit" {
  text = screen(drying(Conditions { ..ordinary, outlet_temperature: 100 }))
  expect shows(text, "Humidity 6.50 %RH") and shows(text, "Sticks above unknown")
}

test "old readings are marked, and nothing that came from them is left" {
  var app = drying(sticky)
  read_lines(edit app, "2027-01-07T08:01:35Z,pressure,oops\n", eight + 95s)
  text = screen(app)
  expect shows(text, "Feed ! 12,000.00 kg/h 95s") and shows(text, "Pressure ! bad hPa 0s")
  expect shows(text, "Humidity unknown") and not shows(text, "Out powder")
  expect shows(text, "Over the line 0:00:30") and shows(text, "Unknown 0:01:05")
}

test "each time has its own row, and only the time over the line is rounded up" {
  var app = drying(ordinary)
  read_lines(edit app, log_of(sticky, eight + 5.9s), eight + 5.9s)
  expect shows(screen(app), "Over the line 0:00:00")
    and style_of(app, "Over the line").color == :usual

  read_lines(
    edit app,
    log_of(Conditions { ..ordinary, outlet_temperature: 50 }, eight + 5.901s),
    eight + 9.8s,
  )
  text = screen(app)
  expect shows(text, "Over the line 0:00:01") and style_of(app, "Over the line").color == :red
  expect shows(text, "Under the line 0:00:05") and shows(text, "Unknown 0:00:03")
}

test "with no product, it asks for one and shows no margin meanwhile" {
  var app = App.new(sample_plant(), none, eight)
  read_lines(edit app, log_of(ordinary, eight), eight)
  expect screen(app).contains("Which product") and screen(app).contains("Infant formula")
  expect headlines(app) == ["UNKNOWN   No product is chosen. Press p", "Highest feed: unknown"]
  expect screen_after(edit app, "\r").contains("UNDER THE LINE   Margin +1.10 %RH")
}

test "another product's curve is used as soon as it's chosen" {
  var app = drying(ordinary)
  text = screen_after(edit app, "p{down}{down}\r")
  expect text.contains("· Infant formula") and shows(text, "Sticks above 12.66 %RH")
  expect text.contains("OVER THE LINE") and app.dialog is none

  // The list opens at the current product.
  expect screen_after(edit app, "p\r").contains("· Infant formula")
}

test "Escape leaves the product as it was" {
  var app = drying(ordinary)
  expect screen_after(edit app, "p{down}{escape}").contains("· Skim milk") and app.dialog is none
}

test "the times are reset only after y" {
  var app = drying(sticky)
  read_lines(edit app, "", eight + 10s)
  expect shows(screen_after(edit app, "rr\r{escape}y"), "Over the line 0:00:10")
  expect shows(screen_after(edit app, "ry"), "Over the line 0:00:00")
}

test "no other key changes the times" {
  var app = drying(sticky)
  read_lines(edit app, "", eight + 10s)
  keys = each("z", "y", "\r", "p{down}\r", "py{escape}", "rn{escape}", "+-w")
  expect shows(screen_after(edit app, keys), "Over the line 0:00:10")
}

// The rows of the chart, without the panels beside it.
fn chart_rows(app: App) -> List<Text> {
  screen(app).lines()[4..17].map(row => Text(row.cut_text("││").0))
}

fn is_point_in_the_shading(app: App) -> Bool {
  row = chart_rows(app).first_where(line => line.contains("●")) else panic("there's a point")
  row.contains("░●")
}

test "the chart shows the present product's curve" {
  var app = drying(Conditions { ..ordinary, feed: 12_500 })
  app.is_zoomed = true
  expect is_point_in_the_shading(app)
  app.choose_product(1)
  expect not is_point_in_the_shading(app)
    and app.watch.status().margin() is some(points)
    and points > 0
}

test "the chart traces where the point has been" {
  var app = drying(Conditions { ..ordinary, feed: 2000 })
  read_lines(edit app, log_of(ordinary, eight + 1s), eight + 1s)
  expect chart_rows(app) != chart_rows(drying(ordinary))
  app.trail = Trail.new()
  expect chart_rows(app) == chart_rows(drying(ordinary))
}

test "the trail isn't drawn on while the readings are too old" {
  var app = drying(ordinary)
  read_lines(edit app, "", eight + 31s)
  expect app.trail.marks.size == 1
}

test "the point is on the chart only while the readings can be combined" {
  var app = drying(ordinary)
  expect screen(app).contains("●")
  read_lines(edit app, "", eight + 31s)
  expect not screen(app).contains("●")
}

test "z goes in close, and back out" {
  var app = drying(ordinary)
  expect screen_after(edit app, "z").contains("close up")
  expect screen(app).contains("79┤") and screen(app).contains("●")
  expect screen_after(edit app, "z") == screen(drying(ordinary))
}

test "the trail starts again for another product, but not for the same one" {
  var app = drying(ordinary)
  _ = screen_after(edit app, "p\r")
  expect app.trail.marks.size == 1
  _ = screen_after(edit app, "p{down}\r")
  expect app.trail.marks.is_empty()
}

test "any keys, at any size, leave the margin as the readings give it" (
  conditions: Conditions,
  choices: List<u8>,
  columns: u8,
  rows: u8,
) {
  var app = drying(conditions), session = ui.Session.new((columns % 120, rows % 40))
  for choice in choices.first_items(12) {
    _ = render(edit session, edit app)
    events = session.active_events()
    if events.is_empty() { break }
    session.send_event(events[choice % events.size])
  }

  product = app.watch.product else panic("a product stays chosen")
  expect app.watch.status().margin() == margin.assess(conditions, product).margin()
}

test "the verdict's words are inside its colored bar" {
  var app = drying(ordinary), session = ui.Session.new((80, 24))
  frame = render(edit session, edit app)
  expect frame.runs()[1].all(run => run.style.reverse and run.style.color == :green)
}

test "the bar is green only when the margin is clear of the line" {
  (conditions, words, color): (Conditions, Str, tui.Color) = each(
    (Conditions { ..ordinary, feed: 10_100 }, "UNDER THE LINE   Margin +1.00", :green),
    (Conditions { ..ordinary, feed: 10_110 }, "CLOSE TO THE LINE   Margin +0.99", :yellow),
    (Conditions { ..ordinary, feed: 11_033 }, "OVER THE LINE", :red),
    (Conditions { ..ordinary, outlet_temperature: 50 }, "UNKNOWN", :usual),
  )
  expect style_of(drying(conditions), words).color == color
}
