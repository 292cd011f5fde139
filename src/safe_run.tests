import random
import ./balance { Conditions }
import ./curve { Curve, Point }
import ./heat { FixedHeat }
import ./margin { Product }
import ./samples { gentle, heating, outlook_for, skim, skim_from_70, skim_with_curve }
import ./units { AirRate, Celsius, Percent, PowderMoisture, Solids, FeedCelsius }

test "the run is the same from under the line and from over it" {
  over = Conditions { ..gentle, feed: 11_032, outlet_temperature: 65.01 }
  outlook = outlook_for(each(gentle, over))
  run = Run { lowest: 7053, highest: 10_457 }
  expect longest(outlook) == run and not run.is_stopped_by_range(outlook)
}

test "of several runs that roundings have broken apart, it's the longest" {
  outlook = outlook_for(Conditions { ..gentle, feed: 12_000 })
  expect longest(outlook) is some(run)
    and (run.lowest - 10_325).abs() <= 5
    and (run.highest - 11_258).abs() <= 5
  expect runs_one_by_one(outlook).size > 1 and longest(outlook) == longest_one_by_one(outlook)
}

test "in muggy weather there's no run" {
  muggy = Conditions { ..gentle, weather_temperature: 40, weather_humidity: 90 }
  expect longest(outlook_for(muggy)) is none
}

test "the curve's range can stop the run" {
  outlook = outlook_for(gentle, skim_from_70)
  expect longest(outlook) is some(run)
    and run.highest == 10_345
    and run.is_stopped_by_range(outlook)
}

test "a longer run that begins above the present feed isn't chosen" {
  dipped = skim_with_curve([(60, 45), (70, 35), (77, 13), (78, 16.4), (80, 15), (83, 13.5)])
  outlook = outlook_for(gentle, dipped)
  expect longest(outlook) == Run { lowest: 8603, highest: 9335 }
  expect outlook.forecast(9335)?.position.temperature == 77.48
  expect outlook.forecast(10_000)?.position.temperature == 72.54
    and outlook.forecast(10_000)?.margin == 8.07
}

// In this dryer, 1 kg/h moves the outlet by about a degree.
const small = Conditions { ..gentle, feed: 70, airflow: 1000 }

test "a run may begin at the present feed rounded up, and no higher" {
  cool_only = skim_with_curve([(60, 100), (79.99, 100), (80, 0)])
  expect longest(outlook_for(small, cool_only)) is none
  expect longest(outlook_for(Conditions { ..small, feed: 70.01 }, cool_only))?.lowest == 71
}

test "of two runs that are as long as each other, it's the lower" {
  outlook =
    outlook_for(small, skim_with_curve([(79.5, 100), (80.5, 100), (81, 0), (82, 100), (82.5, 100)]))
  expect runs_one_by_one(outlook)
    == [Run { lowest: 68, highest: 68 }, Run { lowest: 70, highest: 70 }]
  expect longest(outlook)?.lowest == 68
}

test "a run can reach both ends of the feed's range" {
  now = Conditions { ..gentle, feed: each(0, 1_000_000), solids: 80, airflow: 10_000_000 }
  outlook = outlook_for(now, skim_with_curve([(-50, 100), (200, 100)]))
  run = Run { lowest: 0, highest: max_feed }
  expect longest(outlook) == run and not run.is_stopped_by_range(outlook)
}

test "a large dryer has a run of a quarter of a million rates" {
  outlook = outlook_for(Conditions { ..gentle, feed: 600_000, airflow: 10_000_000 })
  expect longest(outlook) == Run { lowest: 461_802, highest: 725_664 }
}

// A slow search, written from README.md's rule for the highest feed with fixed heat.
fn runs_one_by_one(outlook: Outlook) -> List<Run> {
  var runs = List<Run>()
  for rate in 0..=max_feed {
    is_safe = outlook.forecast(FeedRate(rate)) is some(known) and known.margin >= 0
    if is_safe and edit runs.last() is some(run) and run.highest == rate - 1 {
      run.highest = rate
    } else if F64(rate) > F64(outlook.present.feed).ceil() {
      break
    } else if is_safe {
      runs.push(Run { lowest: rate, highest: rate })
    }
  }

  runs
}

fn longest_one_by_one(outlook: Outlook) -> Run? {
  runs_one_by_one(outlook).min_by(run => (run.lowest - run.highest, run.lowest))
}

// The curve wanders about the present humidity, so that there are often several runs. With a hot,
// thick feed and a cool outlet, more feed may even warm the outlet.
fn draw_outlook(edit rng: random.Rng) -> Outlook {
  airflow = 1 + rng.below([100, 10_000, 200_000][rng.below(3)])
  now = Conditions {
    ..gentle,
    feed: FeedRate.units(rng.below(airflow * 12)),
    solids: Solids.units(min(rng.below(10_000), 8000)),
    airflow: AirRate(airflow),
    outlet_temperature: Celsius.units(1500 + rng.below(9000)),
  }

  powder_moisture = PowderMoisture.units(min(rng.below(2000), 1500))
  humidity = balance.Dryer.new(now, powder_moisture).outlet_humidity(now.feed).units
  spacing = 1 + rng.below(600)
  points = List.filled_by(11, at => Point {
    temperature: Celsius.units(now.outlet_temperature.units + (at - 5) * spacing),
    humidity: Percent.units(min(humidity * (70 + rng.below(80)) / 100, 10_000)),
  })

  feed_temperature = FeedCelsius(min(rng.below(130), 100))
  product = Product { ..skim, powder_moisture, curve: points }
  outlook_for(now, product, FixedHeat { ..heating, feed_temperature })
}

test "the search agrees with judging every rate" (seed: Int) {
  var rng = random.new(seed)
  outlook = draw_outlook(edit rng)
  expect longest(outlook) == longest_one_by_one(outlook)
}

test "a run is narrowed to the pump's settings in it, if it has any" {
  run = Run { lowest: 7053, highest: 10_457 }
  expect run.narrowed_to(1) == run
  expect run.narrowed_to(400) == Run { lowest: 7200, highest: 10_400 }
  expect run.narrowed_to(7053) == Run { lowest: 7053, highest: 7053 }
  expect run.narrowed_to(each(6000, 7052)) is none
  expect Run { lowest: 0, highest: max_feed }.narrowed_to(300)
    == Run { lowest: 0, highest: 999_900 }
  expect Run { lowest: 999_901, highest: max_feed }.narrowed_to(300) is none
}

// A slow model of the suggestion with a step, which keeps the run's multiples.
fn settings_one_by_one(outlook: Outlook, step: Int) -> Run? {
  run = try longest_one_by_one(outlook)
  var settings = List<Int>()
  for rate in run.lowest..=run.highest {
    if rate % step == 0 { settings.push(rate) }
  }

  Run { lowest: try settings.first(), highest: try settings.last() }
}

test "narrowing agrees with trying every rate of the run" (seed: Int) {
  var rng = random.new(seed)
  outlook = draw_outlook(edit rng)
  step = 1 + rng.below([10, 300, 10_000][rng.below(3)])
  expect longest(outlook)?.narrowed_to(step) == settings_one_by_one(outlook, step)
}
