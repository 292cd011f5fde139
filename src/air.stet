// How much water air holds. These are the only formulas of the balance that use floats.
must only panic explicitly

import ./units { Celsius, Hectopascals, Percent, WeatherCelsius }

// The molar mass of water is this many thousandths of dry air's.
pub const water_to_air_mass = 622

pub type Millipascals = Int where 1000 <= it <= 2_000_000_000

// Milligrams of water in a kilogram of moist air.
pub type WaterShare = Int where 0 <= it <= 500_000

// Returns the vapor pressure over liquid water, by Hyland and Wexler's formula. Weather stations
// give their humidity over water even in a frost, so there's no formula for ice.
pub fn saturation_pressure(temperature: Celsius) -> Millipascals {
  kelvin = F64(temperature) + 273.15
  log_pascals = -5800.2206 / kelvin
    + 1.3914993
    - 0.048640239 * kelvin
    + 4.1764768e-5 * kelvin.powi(2)
    - 1.4452093e-8 * kelvin.powi(3)
    + 6.5459673 * kelvin.ln()
  (log_pascals.exp() * 1000.0).round().to_int(1000, 2_000_000_000)
    else panic("from -50 to 200 °C, it's between 6 Pa and 1.6 MPa")
}

pub fn water_share(
  temperature: WeatherCelsius,
  humidity: Percent,
  pressure: Hectopascals,
) -> WaterShare {
  vapor_pascals = F64(saturation_pressure(temperature)) / 1000.0 * F64(humidity) / 100.0
  water = vapor_pascals * F64(water_to_air_mass) / 1000.0
  dry_air = F64(pressure) * 100.0 - vapor_pascals
  (water / (water + dry_air) * 1e6).ceil().to_int(0, 500_000)
    else panic("the dampest weather is under 30% water")
}
