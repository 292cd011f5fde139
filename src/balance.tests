import ./samples { ordinary }

// The textbook's balance, in floats and by humidity ratios.
fn textbook_humidity(conditions: Conditions, powder_moisture: PowderMoisture) -> F64 {
  pascals = F64(conditions.pressure) * 100.0
  weather_vapor = F64(air.saturation_pressure(conditions.weather_temperature)) / 1000.0
    * F64(conditions.weather_humidity) / 100.0
  inlet_ratio = 0.622 * weather_vapor / (pascals - weather_vapor)
  dry_air = F64(conditions.airflow) / (1.0 + inlet_ratio)
  powder = F64(conditions.feed) * F64(conditions.solids) / (100.0 - F64(powder_moisture))
  outlet_ratio = inlet_ratio + (F64(conditions.feed) - powder) / dry_air
  outlet_vapor = pascals * outlet_ratio / (0.622 + outlet_ratio)
  100.0 * outlet_vapor / (F64(air.saturation_pressure(conditions.outlet_temperature)) / 1000.0)
}

test "a balance that was worked by hand" {
  // 4,800 kg/h of solids make 5,000 of powder, so 5,000 evaporate. With the weather's 1,009, that's
  // 43.2 g to a kilogram of dry air, or a vapor pressure of 6,585 Pa out of 47,412.
  dryer = Dryer.new(ordinary, 4)
  water = dryer.water(10_000)
  expect water.in_feed == 5_200_000_000 and water.out_powder == 200_000_000
  expect water.in_air / 1_000_000 == 1009 and water.out_air / 1_000_000 == 6009
  expect dryer.outlet_grams_per_kg(10_000).to_fixed(1) == "43.2"

  // That's 13.89%. The weather's water is rounded up, which tips it into the next hundredth.
  expect dryer.outlet_humidity(10_000) == 13.90
}

test "with no feed and no heat, the air leaves as it came" {
  dryer = Dryer.new(Conditions { ..ordinary, outlet_temperature: 20 }, 4)
  expect 50 <= dryer.outlet_humidity(0) <= 50.01
}

test "the humidity is the textbook's, rounded up" (
  conditions: Conditions,
  moisture: PowderMoisture,
) {
  humidity = F64(Dryer.new(conditions, moisture).outlet_humidity(conditions.feed))
  expected = textbook_humidity(conditions, moisture)

  // Three roundings can each add a milligram to a kilogram of air.
  rounding = 3e-6 / 0.622 * F64(conditions.pressure) * 1e7
    / F64(air.saturation_pressure(conditions.outlet_temperature))
  expect expected * (1.0 - 1e-12) <= humidity <= expected + 0.01 + rounding
}

test "the ends of every range can be balanced" {
  conditions = Conditions {
    feed: each(0, 1_000_000),
    solids: each(0, 80),
    airflow: each(1, 10_000_000),
    outlet_temperature: each(-50, 200),
    weather_temperature: each(-50, 60),
    weather_humidity: each(0, 100),
    pressure: each(500, 1200),
  }

  expect Dryer.new(conditions, each(0, 15)).outlet_humidity(conditions.feed) >= 0
}
