import ./samples { ordinary, skim, sticky }

fn margin_at(conditions: Conditions) -> Number? { assess(conditions, skim).margin() }

fn suggestion_at(conditions: Conditions) -> WholeFeedRate? {
  assessment = assess(conditions, skim)
  highest_feed(assessment.dryer, assessment.limit else panic("it's inside the curve"))
}

test "the margin is the limit less the humidity" {
  expect margin_at(ordinary) == 1.10
  expect margin_at(sticky) == -1.03  // By hand, 16.028 %RH.
}

test "outside the curve there's a position, but no margin" {
  assessment = assess(Conditions { ..ordinary, outlet_temperature: each(59.99, 95.01) }, skim)
  expect assessment.position.humidity > 0 and assessment.margin() is none
}

test "the highest feed rate is rounded down" {
  // By hand, 15% of 47,412 Pa is 46.95 g/kg. That's room to evaporate 5,516.5 kg/h, and half of the
  // feed evaporates.
  expect suggestion_at(ordinary) == 11_032
  expect margin_at(Conditions { ..ordinary, feed: 11_032 }) == 0
  expect margin_at(Conditions { ..ordinary, feed: 11_033 }) == -0.01
}

test "the highest feed rate doesn't depend on the present one" {
  expect suggestion_at(Conditions { ..ordinary, feed: each(0, 50_000) }) == suggestion_at(ordinary)
}

test "muggy weather allows less feed" {
  muggy = Conditions { ..ordinary, weather_temperature: 30, weather_humidity: 80 }
  expect suggestion_at(muggy) is some(rate) and 6500 < rate < 7500
}

test "no rate is suggested if the weather alone is over the line" {
  steam = Conditions { ..ordinary, weather_temperature: 45, weather_humidity: 100 }
  expect suggestion_at(steam) is none
}

test "a limit that no feed can reach gives the highest rate that can be read" {
  expect highest_feed(Dryer.new(Conditions { ..ordinary, outlet_temperature: 150 }, 4), 50)
    == max_feed
}
