// The balance of the water that enters and leaves the dryer, and the outlet humidity that follows.
// It's worked out in whole numbers, and each step rounds toward damper air.
must only panic explicitly

import ./air { Millipascals, water_to_air_mass }
import ./units {
  AirRate, Celsius, FeedRate, Hectopascals, OutletHumidity, Percent, PowderMoisture, Solids,
  WeatherCelsius,
}

// One reading from each sensor.
pub data Conditions {
  feed: FeedRate,
  solids: Solids,
  airflow: AirRate,
  outlet_temperature: Celsius,
  weather_temperature: WeatherCelsius,
  weather_humidity: Percent,
  pressure: Hectopascals,
}

// A mass flow, in mg/h.
pub type Flow = Int where 0 <= it <= 10_000_000_000_000

pub data Water { in_feed: Flow, in_air: Flow, out_powder: Flow, out_air: Flow }

// All that the outlet humidity depends on, apart from the feed rate.
pub data Dryer {
  dry_air: Flow,
  air_water: Flow,
  solids: Solids,
  powder_moisture: PowderMoisture,
  pressure: Hectopascals,
  outlet_saturation: Millipascals,
} where dry_air > 0 and air_water <= 5_000_000_000_000

// Whether `whole` is the least whole number that isn't below `numerator / denominator`.
spec fn is_rounded_up(whole: Int, numerator: Int, denominator: Int) -> Bool {
  (whole - 1) * denominator < numerator <= whole * denominator
}

pub fn Dryer.new(conditions: Conditions, powder_moisture: PowderMoisture) -> Dryer {
  claim result.dry_air + result.air_water == conditions.airflow.units * 10_000

  // The air brings in the weather's share of water, rounded up.
  claim is_rounded_up(
    result.air_water,
    conditions.airflow.units * air.water_share(
      conditions.weather_temperature, conditions.weather_humidity, conditions.pressure,
    ),
    100,
  )

  claim result.solids == conditions.solids and result.powder_moisture == powder_moisture
  claim result.pressure == conditions.pressure
  claim result.outlet_saturation == air.saturation_pressure(conditions.outlet_temperature)

  share = air.water_share(
    conditions.weather_temperature, conditions.weather_humidity, conditions.pressure,
  )
  air_water = (conditions.airflow.units * share).ceil_div(100)
  Dryer {
    dry_air: conditions.airflow.units * 10_000 - air_water,
    air_water,
    solids: conditions.solids,
    powder_moisture,
    pressure: conditions.pressure,
    outlet_saturation: air.saturation_pressure(conditions.outlet_temperature),
  }
}

pub fn Dryer.water(self, feed: FeedRate) -> Water {
  // All the water that enters the dryer leaves it.
  claim result.in_feed + result.in_air == result.out_powder + result.out_air

  // It enters as all of the feed that isn't solids, and with the air.
  claim result.in_feed == feed.units * (10_000 - @solids.units) and result.in_air == @air_water

  // The powder is all the solids, with the most water that keeps it within its moisture.
  claim every held: Flow {
    (held <= result.out_powder)
      == (held * 10_000 <= (feed.units * @solids.units + held) * @powder_moisture.units)
  }

  // Drying never takes water out of the air.
  claim result.out_air >= result.in_air

  // Hundredths of a kg/h, times hundredths of a percent, are mg/h.
  solids = feed.units * @solids.units
  in_feed = feed.units * 10_000 - solids
  powder = solids * 10_000 / (10_000 - @powder_moisture.units)
  evaporated = feed.units * 10_000 - powder
  Water {
    in_feed,
    in_air: @air_water,
    out_powder: powder - solids,
    out_air: @air_water + evaporated,
  }
}

// Returns the relative humidity of the outlet air, in percent. It's over 100 if that air couldn't
// carry the water.
pub fn Dryer.outlet_humidity(self, feed: FeedRate) -> OutletHumidity {
  // It's the vapor's pressure over the saturation pressure, rounded up to a hundredth of a percent.
  // A hundredth of a hectopascal is 1,000 millipascals, and water weighs 0.622 of what air does.
  claim is_rounded_up(
    result.units,
    10_000 * (@pressure.units * 1000) * (@water(feed).out_air * 1000),
    @outlet_saturation * (@water(feed).out_air * 1000 + @dry_air * 622),
  )

  // The vapor's share of the pressure is its share of the molecules.
  vapor = i128(@water(feed).out_air) * 1000
  molecules = vapor + i128(@dry_air) * water_to_air_mass
  pressure = i128(@pressure.units) * 1000
  numerator = vapor * pressure * 10_000
  denominator = molecules * @outlet_saturation
  OutletHumidity.units(Int((numerator + denominator - 1) / denominator))
}

// Returns the grams of water that leave with each kilogram of dry air.
pub fn Dryer.outlet_grams_per_kg(self, feed: FeedRate) -> F64 {
  F64(@water(feed).out_air) / F64(@dry_air) * 1000.0
}

pub proof fn more_feed_is_never_drier(dryer: Dryer, less: FeedRate, more: FeedRate) {
  require less <= more

  claim dryer.outlet_humidity(less) <= dryer.outlet_humidity(more)

  // More feed puts more vapor in the same dry air, so the vapor has more of the pressure.
  spec drier = dryer.water(less).out_air * 1000
  spec damper = dryer.water(more).out_air * 1000
  spec air = dryer.dry_air * water_to_air_mass
  spec scale = dryer.pressure.units * 10_000_000
  spec saturation = dryer.outlet_saturation
  share_rises(drier, damper, air, scale, saturation)
}

proof fn share_rises(less: Int, more: Int, rest: Int, scale: Int, divisor: Int) {
  require 0 <= less <= more and rest > 0 and scale > 0 and divisor > 0

  claim rounded_up(less * scale, (less + rest) * divisor)
    <= rounded_up(more * scale, (more + rest) * divisor)
}

spec fn rounded_up(numerator: Int, denominator: Int) -> Int {
  if denominator > 0 { (numerator + denominator - 1) / denominator } else { 0 }
}
