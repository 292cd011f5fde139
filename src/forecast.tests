import ./samples { gentle, heating, outlook_for, skim_from_70 }

fn Outlook.outlet_and_margin(self, feed: FeedRate) -> (Celsius, Number)? {
  @forecast(feed).map(known => (known.position.temperature, known.margin))
}

test "with fixed heat, more feed cools the outlet" {
  expect outlook_for(gentle).outlet_and_margin(9000) == (80, 2.19)
  expect outlook_for(gentle).outlet_and_margin(9100) == (79.24, 2.21)
  expect outlook_for(gentle).outlet_and_margin(11_032) == (65.01, -2.40)
  expect outlook_for(gentle).forecast(each(0, 12_000, 1_000_000)) is none
}

test "the end of the curve is inside it" {
  expect outlook_for(gentle, skim_from_70).outlet_and_margin(10_345) == (70, 0.32)
  expect outlook_for(gentle, skim_from_70).forecast(10_346) is none
}

test "without fixed heat, the outlet is held" {
  expect outlook_for(gentle, setting: none).outlet_and_margin(11_033) == (80, -0.01)
}

test "the ends of every range can be forecast" {
  now = Conditions {
    ..gentle,
    feed: each(0, 1_000_000),
    solids: each(0, 80),
    airflow: each(1, 10_000_000),
    outlet_temperature: each(60, 95),
  }

  known = outlook_for(now, setting: FixedHeat { ..heating, feed_temperature: each(0, 100) })
  expect known.forecast(now.feed)?.position == known.present.position
  expect known.forecast(now.feed)?.margin == known.present.margin()
  expect known.forecast(1_000_000 - now.feed)?.position != known.present.position
}
