// How close the powder is to sticking, and the highest feed rate that keeps it under the line.
must only panic explicitly

import json { Json }
import ./balance { Conditions, Dryer }
import ./curve { Curve }
import ./units { Celsius, FeedRate, Number, OutletHumidity, Percent, PowderMoisture, max_feed }

pub data Product is Json { name: Name, powder_moisture: PowderMoisture, curve: Curve }

pub type Name = Text where not it.is_blank(), "can't be blank"

// Where the outlet air is on the curve's chart.
pub data Position { temperature: Celsius, humidity: OutletHumidity }

pub data Assessment {
  dryer: Dryer,
  feed: FeedRate,
  position: Position,
  limit: Percent?,  // This is none outside the curve's range.
}

pub type WholeFeedRate = Int where 0 <= it <= max_feed

pub type Suggestion = unknown | no_feed_will_do | up_to(WholeFeedRate)

pub fn assess(conditions: Conditions, product: Product) -> Assessment {
  claim result.dryer == Dryer.new(conditions, product.powder_moisture)
  claim result.feed == conditions.feed
  claim result.position.temperature == conditions.outlet_temperature
  claim result.position.humidity == result.dryer.outlet_humidity(conditions.feed)
  claim result.limit == curve.limit_at(product.curve, conditions.outlet_temperature)

  dryer = Dryer.new(conditions, product.powder_moisture)
  temperature = conditions.outlet_temperature
  Assessment {
    dryer,
    feed: conditions.feed,
    position: Position { temperature, humidity: dryer.outlet_humidity(conditions.feed) },
    limit: curve.limit_at(product.curve, temperature),
  }
}

// Returns the points of relative humidity that are left. It's negative over the line.
pub fn Assessment.margin(self) -> Number? {
  claim match @limit {
    some(limit) => result is some(points) and points.units == limit.units - @position.humidity.units
    none => result is none
  }

  // Air that's damper than the limit is never shown as safe.
  claim (result is some(points) and points >= 0)
    == (@limit is some(limit) and @position.humidity <= limit)

  (try @limit) - @position.humidity
}

// Returns the highest whole feed rate whose outlet humidity is within `limit`, or none if the air
// is over it with no feed at all. This searches with the function that gives the margin, so the two
// can't disagree by a rounding.
fn highest_feed(dryer: Dryer, limit: Percent) -> WholeFeedRate? {
  claim (result is none) == (dryer.outlet_humidity(0) > limit)
  claim if result is some(rate) {
    dryer.outlet_humidity(FeedRate(rate)) <= limit
      and (rate == max_feed or dryer.outlet_humidity(FeedRate(rate + 1)) > limit)
  }

  if dryer.outlet_humidity(0) > limit { return none }
  var within = 0, over = max_feed + 1
  while over - within > 1 {
    // The answer is never below `within`.
    invariant dryer.outlet_humidity(FeedRate(within)) <= limit

    // It's always below `over`.
    invariant over > max_feed or dryer.outlet_humidity(FeedRate(over)) > limit

    middle = (within + over) / 2
    if dryer.outlet_humidity(FeedRate(middle)) <= limit { within = middle } else { over = middle }
  }

  within
}

pub fn Assessment.suggestion(self) -> Suggestion {
  claim (result is :unknown) == (@limit is none)
  claim if @limit is some(limit) {
    (result is :no_feed_will_do) == (@dryer.outlet_humidity(0) > limit)
  }

  claim if result is :up_to(rate) {
    @limit is some(limit) and highest_feed(@dryer, limit) == rate
  }

  limit = @limit else return :unknown
  if highest_feed(@dryer, limit) is some(rate) { :up_to(rate) } else { :no_feed_will_do }
}

// An operator who runs the suggested rate, or any lower one, isn't shown as over the line.
pub proof fn following_the_suggestion_is_safe(now: Conditions, product: Product, feed: FeedRate) {
  claim if assess(now, product) returns known
      and known.suggestion() is :up_to(rate)
      and feed <= FeedRate(rate) {
    assess(Conditions { ..now, feed }, product).margin() is some(margin) and margin >= 0
  }

  if assess(now, product).suggestion() is :up_to(rate) and feed <= FeedRate(rate) {
    balance.more_feed_is_never_drier(assess(now, product).dryer, feed, FeedRate(rate))
  }
}

// Nor is an operator held back from a whole rate that would have been safe.
pub proof fn no_safe_rate_is_withheld(now: Conditions, product: Product, feed: WholeFeedRate) {
  claim if assess(Conditions { ..now, feed: FeedRate(feed) }, product).margin() is some(margin)
      and margin >= 0 {
    assess(now, product).suggestion() is :up_to(rate) and rate >= feed
  }

  spec running = assess(Conditions { ..now, feed: FeedRate(feed) }, product)
  balance.more_feed_is_never_drier(running.dryer, 0, FeedRate(feed))
  if running.suggestion() is :up_to(rate) and rate < feed {
    balance.more_feed_is_never_drier(running.dryer, FeedRate(rate + 1), FeedRate(feed))
  }
}
