// The panels of figures behind the verdict.
import extra/term_ui as ui
import extra/tui { Style }
import ./balance { Flow }
import ./ledger { Tally }
import ./reading { Sensor }
import ./watch { Status, Watch }

pub const width = 39

fn line(title: Str, figure: Str, unit: Str, note: Str = "", style: Style = Style {}) {
  ui.row(() => {
    ui.label(" {title}", style: style)
    ui.label(
      "{figure} {unit.pad_end(4)} {note.pad_start(3)} ",
      style: style,
      align: :right,
      width: :fill,
    )
  })
}

fn line_or_unknown(title: Str, figure: Text?, unit: Str) {
  if figure is some(known) { line(title, known, unit) } else { line(title, "unknown", "") }
}

pub fn outlet_air(status: Status) {
  assessment = status.assessment()
  ui.panel("Outlet air", () => {
    line_or_unknown("Humidity", assessment.map(known => "{known.position.humidity}"), "%RH")
    line_or_unknown("Sticks above", assessment?.limit.map(limit => "{limit}"), "%RH")
    grams = assessment.map(known => known.dryer.outlet_grams_per_kg(known.feed).to_fixed(1))
    line_or_unknown("Water content", grams, "g/kg")
  })
}

pub fn time_spent(tally: Tally) {
  ui.panel("Time", () => {
    over_style = if tally.over > 0s { Style { color: :red, bold: true } } else { Style {} }

    // This is rounded up, so that a moment over the line isn't shown as none.
    line("Over the line", stopwatch(tally.over.round_up(1s)), "", style: over_style)
    line("Under the line", stopwatch(tally.under), "")
    line("Unknown", stopwatch(tally.unknown), "")
  })
}

pub fn readings(watch: Watch) {
  ui.panel("Readings", height: :fill, () => {
    for sensor in Sensor.all { reading_line(watch, sensor) }
  })
}

fn reading_line(watch: Watch, sensor: Sensor) {
  has_fault = watch.latest.fault(sensor, watch.now) is not none
  style = Style { color: if has_fault { :yellow } else { :usual } }
  title = if has_fault { "{sensor.title} !" } else { Text(sensor.title) }
  if watch.latest.withdrawn.has(sensor) { return line(title, "unknown", "", style: style) }
  held = watch.latest.by_sensor.get(sensor) else return line(title, "none", "", style: style)
  figure = held.value.map(value => value.text().with_commas()) else "bad"
  line(title, figure, sensor.unit, age(watch.now - held.time), style)
}

pub fn water_balance(status: Status) {
  ui.panel("Water, kg/h", height: :fixed(4), padding: (1, 0), () => {
    known = status.assessment() else return ui.label("unknown")
    water = known.dryer.water(known.feed)
    ui.label("In   feed   {kilograms(water.in_feed)}   air {kilograms(water.in_air)}")
    ui.label("Out  powder {kilograms(water.out_powder)}   air {kilograms(water.out_air)}")
  })
}

fn kilograms(flow: Flow) -> Text { ((flow + 500_000) / 1_000_000).with_commas().pad_start(7) }

fn stopwatch(time: Duration) -> Text {
  seconds = time.seconds()
  "{seconds / 3600}:{(seconds / 60 % 60).zero_pad(2)}:{(seconds % 60).zero_pad(2)}"
}

// A reading that's ahead of the clock has a negative age.
fn age(time: Duration) -> Text {
  (unit, letter): (Duration, Str) = match time.abs() {
    size if size < 100s => (1s, "s")
    size if size < 100m => (1m, "m")
    size if size < 48h => (1h, "h")
    else => (24h, "d")
  }

  "{time / unit}{letter}"
}

expect stopwatch(0s) == "0:00:00" and stopwatch(100h + 61.9s) == "100:01:01"
expect age(99s) == "99s" and age(100s) == "1m" and age(3h) == "3h" and age(72h) == "3d"
expect age(-5s) == "-5s"
