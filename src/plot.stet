// The chart: the outlet air as a point, against the product's curve. Humidity runs across and
// temperature up, so the sticky side is the right.
import extra/tui { Frame, Style }
import ./curve { Curve }
import ./margin { Position }
import ./units { Celsius }

pub data Span { low: F64, high: F64 }

// The part of the chart that's on the screen.
pub data Window { humidity: Span, temperature: Span }

// The temperatures and their axis take this many columns, and the humidities this many rows.
const left_border = 4
const bottom_border = 2

const axis_style = Style { dim: true }
pub const trial_style = Style { color: :magenta, bold: true }

// A braille character is two dots wide and four high. These are their bits, by row and column.
const dot_bits = [[0x01, 0x08], [0x02, 0x10], [0x04, 0x20], [0x40, 0x80]]

// Shows all of the curve, with some room on each side.
pub fn whole_curve(points: Curve) -> Window {
  dampest = points.map(point => point.humidity).max() else panic("a curve has points")
  (coolest, warmest) = (F64(curve.coolest(points)), F64(curve.warmest(points)))
  room = (warmest - coolest) / 8.0
  Window {
    humidity: Span { low: 0.0, high: F64(dampest) * 1.1 + 1.0 },
    temperature: Span { low: coolest - room, high: warmest + room },
  }
}

// Shows these positions and the nearest part of the line. Its edges are whole numbers, so that it
// doesn't move with every reading.
pub fn close_up(points: Curve, positions: [Position]) -> Window {
  last = positions.last() else return whole_curve(points)
  var humidities = positions.map(position => F64(position.humidity))
  if curve.limit_at(points, last.temperature) is some(limit) { humidities.push(F64(limit)) }
  Window {
    humidity: span_around(humidities),
    temperature: span_around(positions.map(position => F64(position.temperature))),
  }
}

fn span_around(values: [F64]) -> Span {
  require not values.is_empty()

  var span = Span { low: values[0], high: values[0] }
  for value in values {
    span = Span { low: min(span.low, value), high: max(span.high, value) }
  }

  Span { low: span.low.floor() - 1.0, high: span.high.ceil() + 1.0 }
}

// Returns which of `count` equal parts of the span holds `value`. It's -1 or `count` outside it.
fn Span.part_of(self, value: F64, count: Int) -> Int {
  ((value - @low) / (@high - @low) * F64(count)).floor().to_int_clamped(-1, count)
}

fn Span.middle_of(self, part: Int, count: Int) -> F64 {
  @low + (F64(part) + 0.5) / F64(count) * (@high - @low)
}

// Returns round numbers in the span, and about `wanted` of them at most.
fn Span.ticks(self, wanted: Int) -> List<Int> {
  steps = [1, 2, 5, 10, 20, 50, 100, 200, 500, 1000]
  step = steps.first_where(size => F64(size * wanted) >= @high - @low) else return []
  first = (@low / F64(step)).ceil().to_int() else panic("a span is of readings")
  last = (@high / F64(step)).floor().to_int() else panic("a span is of readings")
  List.filled_by(last - first + 1, at => (first + at) * step)
}

// The area inside the axes.
type Chart { window: Window, columns: Int, rows: Int }

// These take the number of dots to a cell, which is 1 for the cell itself.
fn Chart.across(self, humidity: F64, dots: Int) -> Int {
  @window.humidity.part_of(humidity, @columns * dots)
}

fn Chart.down(self, temperature: F64, dots: Int) -> Int {
  @rows * dots - 1 - @window.temperature.part_of(temperature, @rows * dots)
}

// Returns the curve's limit at the middle of a row of dots.
fn Chart.limit_on(self, points: Curve, row: Int, dots: Int) -> F64? {
  degrees = @window.temperature.middle_of(@rows * dots - 1 - row, @rows * dots)
  temperature = try Celsius.of(try units.Number.from_float(degrees, :half_even))
  F64(try curve.limit_at(points, temperature))
}

// Dots are in the chart's own coordinates, and those outside it are left out.
fn Chart.put_dots(self, edit frame: Frame, dots: [(Int, Int)], style: Style) {
  var cells = Map<(Int, Int), Int>()
  for (x, y) in dots {
    if 0 <= x < @columns * 2 and 0 <= y < @rows * 4 {
      cells.get_or_insert((x / 2, y / 4), 0) |= dot_bits[y % 4][x % 2]
    }
  }

  for (column, row), bits in cells {
    braille = Char.of(u32(0x2800 + bits)) else panic("every pattern of dots is a character")
    frame.put(left_border + column, row, "{braille}", style)
  }
}

// `present` is none if the readings don't give a position.
pub fn draw(
  edit frame: Frame,
  window: Window,
  points: Curve,
  trail: [Position],
  present: Position?,
  color: tui.Color,
  trial: Position? = none,
) {
  chart = Chart { window, columns: frame.columns - left_border, rows: frame.rows - bottom_border }
  if chart.columns < 8 or chart.rows < 3 { return frame.put(0, 0, "No room", axis_style) }

  chart.draw_axes(edit frame)
  chart.draw_zones(edit frame, points)
  chart.draw_trail(edit frame, trail)
  chart.draw_curve(edit frame, points)
  if trial is some(position) { chart.draw_trial(edit frame, position) }
  if present is some(position) { chart.draw_point(edit frame, position, color) }
}

fn Chart.draw_axes(self, edit frame: Frame) {
  for row in 0..@rows { frame.put(left_border - 1, row, "│", axis_style) }
  frame.put(left_border - 1, @rows, "└{"─".repeat(@columns)}", axis_style)

  for degrees in @window.temperature.ticks(@rows / 2) {
    row = @down(F64(degrees), 1)
    if 0 <= row < @rows {
      frame.put(0, row, "{degrees}┤".pad_start(left_border), axis_style)
    }
  }

  for percent in @window.humidity.ticks(@columns / 5) {
    column = left_border + @across(F64(percent), 1)
    label = "{percent}"
    if column + label.size <= frame.columns {
      frame.put(column, @rows, "┬", axis_style)
      frame.put(column, @rows + 1, label, axis_style)
    }
  }
}

// Shades the sticky side, and marks the temperatures that the curve says nothing about.
fn Chart.draw_zones(self, edit frame: Frame, points: Curve) {
  for row in 0..@rows {
    if @limit_on(points, row, 1) is some(limit) {
      for column in @across(limit, 1) + 1..@columns {
        frame.put(left_border + column, row, "░", Style { color: :red, dim: true })
      }
    } else {
      for column in 1 + row % 2 * 2..@columns by 4 {
        frame.put(left_border + column, row, "?", axis_style)
      }
    }
  }
}

fn Chart.draw_curve(self, edit frame: Frame, points: Curve) {
  var dots = List<(Int, Int)>(), above: Int? = none
  for y in 0..@rows * 4 {
    here = @limit_on(points, y, 4).map(limit => @across(limit, 2))
    if here is some(x) {
      // Where the curve is shallow, it crosses several dots between one row and the next.
      from = above else x
      for between in min(from + 1, x)..=max(from - 1, x) { dots.push((between, y)) }
    }

    above = here
  }

  @put_dots(edit frame, dots, Style { color: :red, bold: true })
}

fn Chart.draw_trail(self, edit frame: Frame, trail: [Position]) {
  dots = trail.map(past => (@across(F64(past.humidity), 2), @down(F64(past.temperature), 4)))
  @put_dots(edit frame, dots, Style { color: :cyan })
}

fn Chart.draw_point(self, edit frame: Frame, position: Position, color: tui.Color) {
  (column, row, mark) = @place(position, "●")
  frame.put(column, row, mark, Style { color, bold: true })
}

// Its brackets still show when the real point is drawn over it.
fn Chart.draw_trial(self, edit frame: Frame, position: Position) {
  (column, row, mark) = @place(position, "◆")
  frame.put(column - 1, row, "[{mark}]", trial_style)
}

// Returns a point's column, row and mark. One that's off the chart is an arrow at the edge.
fn Chart.place(self, position: Position, usual_mark: Str) -> (Int, Int, Str) {
  column = @across(F64(position.humidity), 1)
  row = @down(F64(position.temperature), 1)
  mark = if row < 0 {
    "▲"
  } else if row >= @rows {
    "▼"
  } else if column < 0 {
    "◀"
  } else if column >= @columns {
    "▶"
  } else {
    usual_mark
  }

  (left_border + column.clamp(0, @columns - 1), row.clamp(0, @rows - 1), mark)
}
