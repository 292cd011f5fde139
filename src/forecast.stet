// What the outlet and the margin would be at another feed rate, with the other readings as they
// are.
must only panic explicitly

import ./air
import ./balance { Dryer }
import ./curve { Curve }
import ./heat { FixedHeat, Supply }
import ./margin { Assessment, Position }
import ./units { Celsius, FeedRate, Number }

// All that a forecast depends on.
pub data Outlook { present: Assessment, curve: Curve, fixed_heat: FixedHeat? }

pub data Forecast { position: Position, margin: Number }

// Returns none if the outlet would be outside the curve's range.
pub fn Outlook.forecast(self, feed: FeedRate) -> Forecast? {
  temperature = try Celsius.of(Number.units(try Int.of(@outlet(feed))))
  @forecast_at(feed, temperature)
}

// Returns the outlet temperature in hundredths.
fn Outlook.outlet(self, feed: FeedRate) -> i128 {
  if @supply() is some(supply) { supply.outlet(feed) } else { @present.position.temperature.units }
}

fn Outlook.supply(self) -> Supply? {
  feed_temperature = (try @fixed_heat).feed_temperature
  Supply.new(@present.dryer, feed_temperature, @present.feed, @present.position.temperature)
}

fn Outlook.forecast_at(self, feed: FeedRate, temperature: Celsius) -> Forecast? {
  limit = try curve.limit_at(@curve, temperature)
  humidity = @dryer_at(temperature).outlet_humidity(feed)
  Forecast { position: Position { temperature, humidity }, margin: limit - humidity }
}

fn Outlook.dryer_at(self, temperature: Celsius) -> Dryer {
  Dryer { ..@present.dryer, outlet_saturation: air.saturation_pressure(temperature) }
}
