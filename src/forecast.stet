// What the outlet and the margin would be at another feed rate, with the other readings as they
// are.
must only panic explicitly

import ./air
import ./balance { Conditions, Dryer }
import ./curve { Curve }
import ./heat { FixedHeat, Supply }
import ./margin { Assessment, Position, Product, WholeFeedRate }
import ./units { Celsius, FeedRate, Number }

// All that a forecast depends on.
pub data Outlook { present: Assessment, curve: Curve, fixed_heat: FixedHeat? }

// Whether anything can be forecast just now.
pub type Prospect = settling | no_margin | known(Outlook)

pub data Forecast { position: Position, margin: Number }

// Whether this is the outlet temperature at `feed`, rounded down.
spec fn Outlook.is_outlet(self, feed: FeedRate, temperature: Celsius) -> Bool {
  setting = @fixed_heat else return temperature == @present.position.temperature
  (dryer, warmth) = (@present.dryer, setting.feed_temperature)
  heat.heat_at(dryer, warmth, feed, temperature.units)
    <= heat.heat_at(dryer, warmth, @present.feed, @present.position.temperature.units)
    < heat.heat_at(dryer, warmth, feed, temperature.units + 1)
}

// Returns none if the outlet would be outside the curve's range.
pub fn Outlook.forecast(self, feed: FeedRate) -> Forecast? {
  claim every temperature: Celsius {
    (result?.position.temperature == temperature)
      == (@is_outlet(feed, temperature)
        and @curve[0].temperature <= temperature <= @curve[@curve.size - 1].temperature)
  }

  temperature = try Celsius.of(Number.units(try Int.of(@outlet(feed))))
  @forecast_at(feed, temperature)
}

pub fn Outlook.is_safe(self, rate: WholeFeedRate) -> Bool {
  claim result == (@forecast(FeedRate(rate)) is some(known) and known.margin >= 0)

  is_under_line(@forecast(FeedRate(rate)))
}

// Returns true only if all of these rates are safe, or all unsafe, as `is_safe` asks. It tries each
// temperature that they might give, and not each rate, so it can't always tell.
pub fn Outlook.are_surely(self, is_safe: Bool, low: WholeFeedRate, high: WholeFeedRate) -> Bool {
  claim if result {
    every rate in low..=high { @is_safe(rate) == is_safe }
  }

  (coolest, warmest) = @outlet_bounds(FeedRate(low), FeedRate(high))
  first = max(coolest, i128(curve.coolest(@curve).units))
  last = min(warmest, i128(curve.warmest(@curve).units))
  if is_safe and (first != coolest or last != warmest) { return false }
  if first > last { return true }

  // At any one temperature, more feed is never drier.
  closest = FeedRate(if is_safe { high } else { low })
  for hundredths in Int(first)..Int(last) + 1 {
    invariant every temperature: Celsius {
      if first <= temperature.units < hundredths {
        is_under_line(@forecast_at(closest, temperature)) == is_safe
      }
    }

    if is_under_line(@forecast_at(closest, Celsius.units(hundredths))) != is_safe { return false }
  }

  prove every rate in low..=high { @is_safe(rate) == is_safe } by {
    if first <= @outlet(FeedRate(rate)) <= last {
      spec temperature = Celsius.units(Int(@outlet(FeedRate(rate))))
      prove is_under_line(@forecast_at(closest, temperature)) == is_safe
      prove @forecast(FeedRate(rate)) == @forecast_at(FeedRate(rate), temperature)
      balance.more_feed_is_never_drier(@dryer_at(temperature), FeedRate(low), FeedRate(rate))
      balance.more_feed_is_never_drier(@dryer_at(temperature), FeedRate(rate), FeedRate(high))
    }
  }

  true
}

fn is_under_line(forecast: Forecast?) -> Bool { forecast is some(known) and known.margin >= 0 }

fn Outlook.outlet_bounds(self, low: FeedRate, high: FeedRate) -> (i128, i128) {
  claim every feed: FeedRate {
    if low <= feed <= high { result.0 <= @outlet(feed) <= result.1 }
  }

  if @supply() is some(supply) {
    supply.outlet_bounds(low, high)
  } else {
    (@outlet(low), @outlet(high))
  }
}

// Returns the outlet temperature in hundredths.
fn Outlook.outlet(self, feed: FeedRate) -> i128 {
  if @supply() is some(supply) { supply.outlet(feed) } else { @present.position.temperature.units }
}

fn Outlook.supply(self) -> Supply? {
  feed_temperature = (try @fixed_heat).feed_temperature
  Supply.new(@present.dryer, feed_temperature, @present.feed, @present.position.temperature)
}

fn Outlook.forecast_at(self, feed: FeedRate, temperature: Celsius) -> Forecast? {
  limit = try curve.limit_at(@curve, temperature)
  humidity = @dryer_at(temperature).outlet_humidity(feed)
  Forecast { position: Position { temperature, humidity }, margin: limit - humidity }
}

fn Outlook.dryer_at(self, temperature: Celsius) -> Dryer {
  Dryer { ..@present.dryer, outlet_saturation: air.saturation_pressure(temperature) }
}

// An operator who runs a rate, and gets the outlet that was forecast, gets its margin too.
pub proof fn forecast_margin_is_the_ordinary_one(
  now: Conditions,
  product: Product,
  fixed_heat: FixedHeat?,
  feed: FeedRate,
) {
  claim if margin.assess(now, product) returns present
      and Outlook { present, curve: product.curve, fixed_heat }.forecast(feed) is some(known) {
    then = margin.assess(
      Conditions { ..now, feed, outlet_temperature: known.position.temperature },
      product,
    )
    then.position == known.position and then.margin() == known.margin
  }
}

pub proof fn present_feed_forecasts_the_present(
  now: Conditions,
  product: Product,
  fixed_heat: FixedHeat?,
) {
  claim if margin.assess(now, product) returns present and present.margin() is some(points) {
    Outlook { present, curve: product.curve, fixed_heat }.forecast(now.feed)
      == Forecast { position: present.position, margin: points }
  }

  spec outlook = Outlook { present: margin.assess(now, product), curve: product.curve, fixed_heat }
  prove outlook.is_outlet(now.feed, now.outlet_temperature)
}
