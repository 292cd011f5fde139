test "the vapor pressure is within 0.05% of the steam tables" {
  (temperature, pascals): (Celsius, F64) = each(
    (0.01, 611.657),
    (20, 2339.3),
    (60, 19946.0),
    (80, 47414.0),
    (100, 101418.0),
    (200, 1554900.0),
  )
  expect (F64(saturation_pressure(temperature)) / 1000.0 / pascals - 1.0).abs() < 0.0005
}

test "the vapor pressure rises through every temperature that can be read" {
  for hundredths in -5000..20_000 {
    expect saturation_pressure(Celsius.units(hundredths))
      < saturation_pressure(Celsius.units(hundredths + 1))
  }
}

test "the weather's water agrees with a psychrometric table" {
  // Air at 20 °C and 50% has 7.26 g to a kilogram of dry air, which is 7.21 g in one of moist air.
  expect 7200 <= water_share(20, 50, 1013.25) <= 7220
  expect water_share(20, 0, 1013.25) == 0
}

test "the dampest weather is in range" { expect water_share(60, 100, 500) < 300_000 }
