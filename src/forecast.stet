// What the outlet and the margin would be at another feed rate, with the other readings as they
// are.
must only panic explicitly

import ./air
import ./balance { Dryer }
import ./curve { Curve }
import ./heat { FixedHeat, Supply }
import ./margin { Assessment, Position, WholeFeedRate }
import ./units { Celsius, FeedRate, Number }

// All that a forecast depends on.
pub data Outlook { present: Assessment, curve: Curve, fixed_heat: FixedHeat? }

// Whether anything can be forecast just now.
pub type Prospect = settling | no_margin | known(Outlook)

pub data Forecast { position: Position, margin: Number }

// Returns none if the outlet would be outside the curve's range.
pub fn Outlook.forecast(self, feed: FeedRate) -> Forecast? {
  temperature = try Celsius.of(Number.units(try Int.of(@outlet(feed))))
  @forecast_at(feed, temperature)
}

pub fn Outlook.is_safe(self, rate: WholeFeedRate) -> Bool {
  is_under_line(@forecast(FeedRate(rate)))
}

// Returns true only if all of these rates are safe, or all unsafe, as `is_safe` asks. It tries each
// temperature that they might give, and not each rate, so it can't always tell.
pub fn Outlook.are_surely(self, is_safe: Bool, low: WholeFeedRate, high: WholeFeedRate) -> Bool {
  (coolest, warmest) = @outlet_bounds(FeedRate(low), FeedRate(high))
  first = max(coolest, i128(curve.coolest(@curve).units))
  last = min(warmest, i128(curve.warmest(@curve).units))
  if is_safe and (first != coolest or last != warmest) { return false }
  if first > last { return true }

  // At any one temperature, more feed is never drier.
  closest = FeedRate(if is_safe { high } else { low })
  for hundredths in Int(first)..Int(last) + 1 {
    if is_under_line(@forecast_at(closest, Celsius.units(hundredths))) != is_safe { return false }
  }

  true
}

fn is_under_line(forecast: Forecast?) -> Bool { forecast is some(known) and known.margin >= 0 }

fn Outlook.outlet_bounds(self, low: FeedRate, high: FeedRate) -> (i128, i128) {
  if @supply() is some(supply) {
    supply.outlet_bounds(low, high)
  } else {
    (@outlet(low), @outlet(high))
  }
}

// Returns the outlet temperature in hundredths.
fn Outlook.outlet(self, feed: FeedRate) -> i128 {
  if @supply() is some(supply) { supply.outlet(feed) } else { @present.position.temperature.units }
}

fn Outlook.supply(self) -> Supply? {
  feed_temperature = (try @fixed_heat).feed_temperature
  Supply.new(@present.dryer, feed_temperature, @present.feed, @present.position.temperature)
}

fn Outlook.forecast_at(self, feed: FeedRate, temperature: Celsius) -> Forecast? {
  limit = try curve.limit_at(@curve, temperature)
  humidity = @dryer_at(temperature).outlet_humidity(feed)
  Forecast { position: Position { temperature, humidity }, margin: limit - humidity }
}

fn Outlook.dryer_at(self, temperature: Celsius) -> Dryer {
  Dryer { ..@present.dryer, outlet_saturation: air.saturation_pressure(temperature) }
}
