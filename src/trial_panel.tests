// A trial's keys, its panel and its mark on the chart.
import random
import ./app { App }
import ./balance { Conditions }
import ./ledger { Tally }
import ./samples {
  eight, gentle, heated_plant, log_of, ordinary, read_lines, sample_plant, stepped,
}
import ./screens { down, drying, escape, headlines, log_until, screen, screen_after, style_of, up }
import ./units { Number }

// The trial's title and its rows, after these keys.
fn trial_after(edit app: App, keys: Str) -> Text {
  rows = screen_after(edit app, keys).lines()[18..21]
  rows
    .map(row => Text(row.cut_text(if row.starts_with("╭") { " ─" } else { "││" }).0))
    .map(row => Text(row.trim_prefix("╭").trim_prefix("│").trim()))
    .filter(row => not row.is_empty())
    .join(" / ")
}

fn tried(rate: Str, outlet: Str, margin: Str) -> Text {
  "TRIAL of {rate} kg/h (↑ ↓ Esc) / Outlet would be {outlet} °C / Margin would be {margin} %RH"
}

test "a trial shows its rate's forecast, and the arrows move it until Escape" {
  var app = drying(gentle, heated_plant())
  expect trial_after(edit app, "t9000\r") == tried("9,000", "80.00", "+2.19")
  expect trial_after(edit app, up) == tried("9,100", "79.24", "+2.21")
  expect trial_after(edit app, down) == tried("9,000", "80.00", "+2.19")
  expect trial_after(edit app, "t11032\r") == tried("11,032", "65.01", "-2.40")
  log_until(edit app, 5, gentle)
  expect headlines(app) == headlines(drying(gentle, heated_plant()))
  expect app.watch.tally == Tally { under: 5s }
  expect trial_after(edit app, "t12000\r")
    == "TRIAL of 12,000 kg/h (↑ ↓ Esc) / Outlet would be outside the curve"
  expect trial_after(edit app, escape).starts_with("Water")
}

test "a rate that's refused is asked for again" {
  var app = drying(gentle, heated_plant())
  expect trial_after(edit app, "t{each("1000001", "", "9000.5", "prz")}\r")
    == "TRIAL of what feed, in kg/h? / Refused. Whole rates, 0 to 1,000,000"
  if each(false, true) {
    expect trial_after(edit app, "9100\r") == tried("9,100", "79.24", "+2.21")
  } else {
    expect screen_after(edit app, escape) == screen(drying(gentle, heated_plant()))
  }
}

test "without fixed heat a trial holds the outlet, and it's unknown while the margin is" {
  var app = drying(gentle)
  expect trial_after(edit app, "t11033\r") == tried("11,033", "80.00", "-0.01")
  later = eight + 31s
  others = log_of(gentle, later).lines().filter(line => not line.contains("weather"))
  read_lines(edit app, others.join("\n"), later)
  unknown = "Forecast unknown / The real margin is unknown"
  expect trial_after(edit app, "").ends_with(unknown)
  log_until(edit app, 32, gentle)
  expect trial_after(edit app, "") == tried("11,033", "80.00", "-0.01")
  log_until(edit app, 33, Conditions { ..gentle, outlet_temperature: 59 })
  expect trial_after(edit app, "").ends_with(unknown)
}

test "a trial is unknown while the dryer is settling" {
  var app = drying(ordinary, heated_plant(settle_seconds: 10))
  log_until(edit app, 10, gentle)
  expect trial_after(edit app, "t9100\r").ends_with("Forecast unknown / The dryer is settling")
  log_until(edit app, 11, gentle)
  expect trial_after(edit app, "") == tried("9,100", "79.24", "+2.21")
}

test "a trial follows new readings and a change of product, and a dialog keeps its own keys" {
  var app = drying(gentle, heated_plant())
  _ = screen_after(edit app, "t9000\r")
  log_until(edit app, 1, Conditions { ..gentle, outlet_temperature: 70 })
  expect trial_after(edit app, "r{escape}ry") == tried("9,000", "70.00", signed(real_margin(app)))
  before = real_margin(app)
  expect trial_after(edit app, "p{down}\r") == tried("9,000", "70.00", signed(real_margin(app)))
  expect real_margin(app) != before
}

fn real_margin(app: App) -> Number { app.watch.status().margin() else panic("there's a margin") }

test "a trial and its question hide nothing but the water" {
  var app = drying(gentle, heated_plant())
  read_lines(edit app, "oops\n", eight + 1s)
  before = screen(app).lines().map(row => Text(row))
  after = screen_after(edit app, each("t", "tx\r", "t1000000\r", "t9100\r")).lines()
  for row in [0, 1, 2, 22] { expect after[row] == before[row] }
  for row in 3..22 {
    expect after[row].char_list()[41..] == before[row].char_list()[41..]
  }

  expect after[22].contains("Skipped 1 line")
}

test "whatever is tried, the margin, the highest feed, the trail and the times are as without it" (
  seed: Int,
) {
  var rng = random.new(seed), app = drying(gentle, heated_plant(settle_seconds: 1))
  var untouched = copy app
  for second in 1..=5 {
    keys = ["t{rng.below(15_000)}\r", "t", "x\r", up, down, escape][rng.below(6)]
    _ = screen_after(edit app, keys)
    conditions = Conditions { ..gentle, feed: FeedRate(9000 + 3000 * rng.below(2)) }
    log_until(edit app, second, conditions)
    log_until(edit untouched, second, conditions)
    expect headlines(app) == headlines(untouched) and app.trail == untouched.trail
    expect app.watch.tally == untouched.watch.tally
  }
}

test "a trial has its own mark beside the real point, in the close-up too" {
  var app = drying(gentle, heated_plant())
  app.is_zoomed = each(false, true)
  text = screen_after(edit app, "t11032\r")
  expect text.contains("[◆]░") and text.contains("●") and style_of(app, "◆").color == :magenta
  expect screen_after(edit app, "t9000\r").contains("[●]")
}

test "a trial with no forecast has no mark" {
  var app = drying(ordinary, heated_plant())
  expect not screen_after(edit app, "t14000\r").contains("[")
  expect screen_after(edit app, "t11000\r").contains("[◆]")
  log_until(edit app, 1, gentle)
  expect not screen(app).contains("[")
}

test "with a step, a trial is of the rate that was typed, and the arrows go to settings" {
  var app = drying(gentle, stepped(250))
  expect trial_after(edit app, "t9100\r") == tried("9,100", "79.24", "+2.21")
  expect trial_after(edit app, up) == tried("9,250", "78.11", "+2.19")
  expect trial_after(edit app, down) == tried("9,000", "80.00", "+2.19")
  expect trial_after(edit app, down) == tried("8,750", "81.89", "+2.43")
  expect trial_after(edit app, "t9100\r{down}") == tried("9,000", "80.00", "+2.19")
}

test "a trial stays where it is if there's no setting beyond it" {
  var app = drying(gentle, stepped(300, each(heated_plant(), sample_plant())))
  expect trial_after(edit app, "t999950\r{up}").starts_with("TRIAL of 999,950 kg/h")
  expect trial_after(edit app, down).starts_with("TRIAL of 999,900 kg/h")
  expect trial_after(edit app, up).starts_with("TRIAL of 999,900 kg/h")
  expect trial_after(edit app, "t50\r{down}").starts_with("TRIAL of 0 kg/h")
  expect trial_after(edit app, down).starts_with("TRIAL of 0 kg/h")
}
