// The feed that the screen suggests, with a held outlet, with fixed heat and with the pump's step.
import random
import ./balance { Conditions }
import ./curve { Point }
import ./margin { Product }
import ./samples {
  gentle, heated_plant, ordinary, plant_json_with, sample_plant, skim_from_70, skim_with_curve,
  stepped,
}
import ./screens { drying, headlines, log_until, screen_after }
import ./units { AirRate, Hectopascals, Percent, Solids, WeatherCelsius }

test "it says so if no feed rate would do" {
  steam = Conditions { ..ordinary, weather_temperature: 45, weather_humidity: 100 }
  expect headlines(drying(steam))[1]
    == "Highest feed: none. The air is over the line even with no feed"
}

test "running the feed that's on the screen isn't over the line, and one more kg/h is" (seed: Int) {
  var rng = random.new(seed)
  conditions = Conditions {
    feed: FeedRate(rng.below(30_000)),
    solids: Solids.units(rng.below(8001)),
    airflow: AirRate(1000 + rng.below(300_000)),
    outlet_temperature: Celsius.units(6000 + rng.below(3501)),
    weather_temperature: WeatherCelsius.units(rng.below(5000) - 2000),
    weather_humidity: Percent.units(rng.below(10_001)),
    pressure: Hectopascals(900 + rng.below(150)),
  }

  figure = headlines(drying(conditions))[1].words().get(2) else panic("it has a figure")
  rate = figure.replace(",", "").to_int() else panic("this weather leaves room for some feed")
  expect headlines(drying(Conditions { ..conditions, feed: FeedRate(rate) }))[0]
    .contains("Margin +")
  expect headlines(drying(Conditions { ..conditions, feed: FeedRate(rate + 1) }))[0]
    .starts_with("OVER THE LINE")
}

test "with fixed heat, it shows the highest feed, the outlet there and the lowest feed" {
  (conditions, verdict, advice): (Conditions, Str, Str) = each(
    (gentle, "UNDER THE LINE   Margin +2.19 %RH", "10,457 kg/h at 69.18 °C, lowest 7,053"),
    (
      Conditions { ..gentle, feed: 11_032, outlet_temperature: 65.01 },
      "OVER THE LINE   Margin -2.40 %RH",
      "10,457 kg/h at 69.18 °C, lowest 7,053",
    ),
    (
      Conditions { ..gentle, weather_temperature: 40, weather_humidity: 90 },
      "OVER THE LINE   Margin -8.60 %RH",
      "none. No rate up to the present feed is safe",
    ),
    (
      Conditions { ..gentle, feed: 600_000, airflow: 10_000_000 },
      "UNDER THE LINE   Margin +2.85 %RH",
      "725,664 kg/h at 66.90 °C, lowest 461,802",
    ),
    (
      Conditions { ..gentle, outlet_temperature: 95.01 },
      "UNKNOWN   The outlet is outside the curve's 60 to 95 °C",
      "unknown",
    ),
  )
  expect headlines(drying(conditions, heated_plant())) == [verdict, "Highest feed: {advice}"]
}

test "fixed heat that's null is taken as left out" {
  expect headlines(drying(gentle, plant.parse(plant_json_with("fixed_heat", "null")))) == [
    "UNDER THE LINE   Margin +2.19 %RH",
    "Highest feed: 11,032 kg/h, with the outlet held at 80.00 °C",
  ]
}

test "it says so if the curve's range stops the highest feed" {
  expect headlines(drying(gentle, heated_plant(skim_from_70)))[1]
    == "Highest feed: 10,345 kg/h at 70.00 °C (end of curve's range), lowest 7,053"
}

test "the longest advice fits in 80 columns" {
  hot = Product {
    ..skim_from_70,
    curve: [110, 130].map(degrees => Point { temperature: Celsius(degrees), humidity: 50 }),
  }

  large = Conditions { ..gentle, feed: 600_000, airflow: 10_000_000, outlet_temperature: 120 }
  advice = headlines(drying(large, stepped(each(none, 2500), heated_plant(hot))))[1]
  expect " {advice}".char_count() == 79 and not advice.ends_with("…")
}

test "with a step and a held outlet, the highest feed is rounded down to a setting" {
  (step, highest): (FeedStep?, Str) =
    each((250, "11,000"), (10_000, "10,000"), (8, "11,032"), (1, "11,032"), (none, "11,032"))
  expect headlines(drying(gentle, stepped(step, sample_plant()))) == [
    "UNDER THE LINE   Margin +2.19 %RH",
    "Highest feed: {highest} kg/h, with the outlet held at 80.00 °C",
  ]
}

test "a step can round the highest feed down to zero, or from the top of the feed's range" {
  (conditions, advice): (Conditions, Str) = each(
    (Conditions { ..gentle, airflow: 1000 }, "0 kg/h"),
    (Conditions { ..gentle, solids: 80, airflow: 10_000_000 }, "999,900 kg/h"),
    (Conditions { ..gentle, weather_temperature: 45, weather_humidity: 100 }, "none. The air"),
    (Conditions { ..gentle, outlet_temperature: 95.01 }, "unknown"),
  )
  expect headlines(drying(conditions, stepped(300, sample_plant())))[1]
    .starts_with("Highest feed: {advice}")
}

test "with a step and fixed heat, both ends are settings, and the outlet is the highest one's" {
  large = Conditions { ..gentle, feed: 600_000, airflow: 10_000_000 }
  (conditions, step, points, advice): (Conditions, FeedStep, Str, Str) = each(
    (gentle, 400, "+2.19", "10,400 kg/h at 69.60 °C, lowest 7,200"),
    (gentle, 1, "+2.19", "10,457 kg/h at 69.18 °C, lowest 7,053"),
    (gentle, 9000, "+2.19", "9,000 kg/h at 80.00 °C, lowest 9,000"),
    (gentle, 6000, "+2.19", "none. The longest run of safe rates has no pump setting"),
    (large, 2500, "+2.85", "725,000 kg/h at 66.96 °C, lowest 462,500"),
  )
  expect headlines(drying(conditions, stepped(step)))
    == ["UNDER THE LINE   Margin {points} %RH", "Highest feed: {advice}"]
}

test "nothing is suggested if the longest run has no setting, even if the present one is safe" {
  dipped = skim_with_curve([(71, 22), (73, 20), (73.5, 15), (74, 20), (79, 16), (80, 10)])
  (step, advice): (FeedStep?, Str) = each(
    (none, "9,832 kg/h at 73.78 °C, lowest 9,069"),
    (1000, "none. The longest run of safe rates has no pump setting"),
  )
  cooler = Conditions { ..ordinary, outlet_temperature: 72.54 }
  expect headlines(drying(cooler, stepped(step, heated_plant(dipped))))
    == ["UNDER THE LINE   Margin +1.52 %RH", "Highest feed: {advice}"]
}

test "with a step, it says that the curve's range stops the highest just where it does without" {
  expect headlines(drying(gentle, stepped(100, heated_plant(skim_from_70))))[1]
    == "Highest feed: 10,300 kg/h at 70.33 °C (end of curve's range), lowest 7,100"

  // The next setting, 12,000, is outside the curve, but it's the line that stops the run.
  expect headlines(drying(gentle, stepped(3000)))[1]
    == "Highest feed: 9,000 kg/h at 80.00 °C, lowest 9,000"
}

test "a step changes nothing on the screen but the suggested feed" (seed: Int, step: FeedStep) {
  var rng = random.new(seed)
  settings = if rng.below(2) == 0 { heated_plant(settle_seconds: 1) } else { sample_plant() }

  var app = drying(gentle, stepped(step, settings)), without = drying(gentle, settings)
  feeds: List<FeedRate> = [9000, 9100.25, 11_457]
  for second in 1..=4 {
    conditions = Conditions { ..gentle, feed: feeds[rng.below(3)] }
    log_until(edit app, second, conditions)
    log_until(edit without, second, conditions)
    keys = "t{6000 + rng.below(6000)}\r"
    rows = screen_after(edit app, keys).lines()
    expected = screen_after(edit without, keys).lines()
    expect rows[..2] == expected[..2] and rows[3..] == expected[3..]
    expect app.trail == without.trail and app.watch.tally == without.watch.tally
    expect app.prospect() == without.prospect()
  }
}
