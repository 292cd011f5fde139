// The panels, the chart and the colors.
import ./balance { Conditions }
import ./samples { eight, log_of, ordinary, read_lines, sticky }
import ./screens { drying, render, screen, shows, style_of }
import ./trail { Trail }

test "the panels show the outlet air, the water balance and the readings" {
  text = screen(drying(ordinary))
  expect shows(text, "Humidity 13.90 %RH") and shows(text, "Sticks above 15.00 %RH")
  expect shows(text, "Water content 43.2 g/kg")
  expect shows(text, "Airflow 140,000.00 kg/h 0s") and shows(text, "Pressure 1,013.25 hPa 0s")

  // The weather's share is rounded up to 7,211 mg/kg, so it brings in 1,009.54 kg/h.
  expect shows(text, "In feed 5,200 air 1,010") and shows(text, "Out powder 200 air 6,010")
}

test "outside the curve the humidity is still shown, but no limit" {
  text = screen(drying(Conditions { ..ordinary, outlet_temperature: 100 }))
  expect shows(text, "Humidity 6.50 %RH") and shows(text, "Sticks above unknown")
}

test "old readings are marked, and nothing that came from them is left" {
  var app = drying(sticky)
  read_lines(edit app, "2027-01-07T08:01:35Z,pressure,oops\n", eight + 95s)
  text = screen(app)
  expect shows(text, "Feed ! 12,000.00 kg/h 95s") and shows(text, "Pressure ! bad hPa 0s")
  expect shows(text, "Humidity unknown") and not shows(text, "Out powder")
  expect shows(text, "Over the line 0:00:30") and shows(text, "Unknown 0:01:05")
}

test "each time has its own row, and only the time over the line is rounded up" {
  var app = drying(ordinary)
  read_lines(edit app, log_of(sticky, eight + 5.9s), eight + 5.9s)
  expect shows(screen(app), "Over the line 0:00:00")
    and style_of(app, "Over the line").color == :usual

  read_lines(
    edit app,
    log_of(Conditions { ..ordinary, outlet_temperature: 50 }, eight + 5.901s),
    eight + 9.8s,
  )
  text = screen(app)
  expect shows(text, "Over the line 0:00:01") and style_of(app, "Over the line").color == :red
  expect shows(text, "Under the line 0:00:05") and shows(text, "Unknown 0:00:03")
}

// The rows of the chart, without the panels beside it.
fn chart_rows(app: App) -> List<Text> {
  screen(app).lines()[4..17].map(row => Text(row.cut_text("││").0))
}

fn is_point_in_the_shading(app: App) -> Bool {
  row = chart_rows(app).first_where(line => line.contains("●")) else panic("there's a point")
  row.contains("░●")
}

test "the chart shows the present product's curve" {
  var app = drying(Conditions { ..ordinary, feed: 12_500 })
  app.is_zoomed = true
  expect is_point_in_the_shading(app)
  app.choose_product(1)
  expect not is_point_in_the_shading(app)
    and app.watch.status().margin() is some(points)
    and points > 0
}

test "the chart traces where the point has been" {
  var app = drying(Conditions { ..ordinary, feed: 2000 })
  read_lines(edit app, log_of(ordinary, eight + 1s), eight + 1s)
  expect chart_rows(app) != chart_rows(drying(ordinary))
  app.trail = Trail.new()
  expect chart_rows(app) == chart_rows(drying(ordinary))
}

test "the trail isn't drawn on while the readings are too old" {
  var app = drying(ordinary)
  read_lines(edit app, "", eight + 31s)
  expect app.trail.marks.size == 1
}

test "the point is on the chart only while the readings can be combined" {
  var app = drying(ordinary)
  expect screen(app).contains("●")
  read_lines(edit app, "", eight + 31s)
  expect not screen(app).contains("●")
}

test "the verdict's words are inside its colored bar" {
  var app = drying(ordinary), session = ui.Session.new((80, 24))
  frame = render(edit session, edit app)
  expect frame.runs()[1].all(run => run.style.reverse and run.style.color == :green)
}

test "the bar is green only when the margin is clear of the line" {
  (conditions, words, color): (Conditions, Str, tui.Color) = each(
    (Conditions { ..ordinary, feed: 10_100 }, "UNDER THE LINE   Margin +1.00", :green),
    (Conditions { ..ordinary, feed: 10_110 }, "CLOSE TO THE LINE   Margin +0.99", :yellow),
    (Conditions { ..ordinary, feed: 11_033 }, "OVER THE LINE", :red),
    (Conditions { ..ordinary, outlet_temperature: 50 }, "UNKNOWN", :usual),
  )
  expect style_of(drying(conditions), words).color == color
}
