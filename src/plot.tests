import ./samples { skim_curve }
import ./units { OutletHumidity }

fn chart_with(present: Position?) -> Text {
  var frame = Frame.new((39, 13))
  draw(edit frame, whole_curve(skim_curve), skim_curve, [], present, :green)
  frame.text()
}

fn row_with(mark: Str, temperature: Celsius, humidity: OutletHumidity) -> Text {
  text = chart_with(Position { temperature, humidity })
  Text(text.lines().first_where(row => row.contains(mark)) else panic("no {mark} in {text}"))
}

test "a point under the line is left of the shading, and one over it is inside" {
  expect row_with("●", 80, 10).cut_text("●").0.count("░") == 0
  expect row_with("●", 80, 20).contains("░●░")
}

test "a point outside the curve's range is in a row with no shading" {
  row = row_with("●", each(57, 98), 20)
  expect row.contains("?") and not row.contains("░")
}

test "a point that's off the chart is an arrow at the edge" {
  expect row_with("▶", 80, 250).ends_with("▶")
  expect chart_with(Position { temperature: 150, humidity: 2 }).lines()[0].contains("▲")
  expect chart_with(Position { temperature: 20, humidity: 90 }).lines()[10].ends_with("▼")
}

test "with no position there's no point" { expect not chart_with(none).contains("●") }

test "any curve and point can be drawn at any size" (
  points: Curve,
  trail: List<Position>,
  present: Position?,
  trial: Position?,
  columns: u8,
  rows: u8,
) {
  var frame = Frame.new((columns % 100, rows % 40))
  draw(edit frame, whole_curve(points), points, trail, present, :green, trial)
  draw(edit frame, close_up(points, trail), points, trail, present, :green, trial)
}

test "a close-up holds the trail and the line beside its end" {
  trail = [
    Position { temperature: 83.5, humidity: 9.2 },
    Position { temperature: 80, humidity: 11 },
  ]
  expect close_up(skim_curve, trail) == Window {
    humidity: Span { low: 8.0, high: 16.0 },
    temperature: Span { low: 79.0, high: 85.0 },
  }

  expect close_up(skim_curve, []) == whole_curve(skim_curve)
}

test "the trail is a dot at each past position" {
  var frame = Frame.new((14, 7))
  window = Window {
    humidity: Span { low: 0.0, high: 10.0 },
    temperature: Span { low: 70.0, high: 75.0 },
  }

  trail = [
    Position { temperature: 74.9, humidity: 0.2 },
    Position { temperature: 70.1, humidity: 9.7 },
  ]
  draw(edit frame, window, skim_curve, trail, none, :green)
  expect frame.text().lines()[0].ends_with("⠁") and frame.text().lines()[4].ends_with("⢀")
}
