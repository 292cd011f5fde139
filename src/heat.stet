// The heat balance of a dryer whose inlet heat is fixed, so that more feed cools its outlet. It's
// worked out in whole numbers, so the present feed gives exactly the present outlet.
must only panic explicitly

import json { Json }
import ./balance { Dryer }
import ./units { Celsius, FeedCelsius, FeedRate }

pub data FixedHeat is Json { feed_temperature: FeedCelsius, settle_seconds: SettleSeconds }

// How long the outlet takes to follow a change of feed.
pub type SettleSeconds = Int where 0 <= it <= 3600

// These are in J/kg for each degree.
const dry_air_heat = 1006
const vapor_heat = 1860
const solids_heat = 1500
const water_heat = 4190

const evaporation_heat = 2_501_000  // J/kg

// The heat that a dryer is given. Each heat here is a flow in mg/h, times J/kg, times 100, so that
// dividing it by a capacity gives hundredths of a degree.
pub type Supply {
  pub readonly dryer: Dryer,
  pub readonly feed_temperature: FeedCelsius,
  pub readonly heat: i128,
}
  claim -(1 << 80) <= @heat <= 1 << 80

// The owner's formula, for an outlet in hundredths. It's kept apart from the code that it checks.
pub spec fn heat_at(
  dryer: Dryer,
  feed_temperature: FeedCelsius,
  feed: FeedRate,
  outlet: Int,
) -> Int {
  water = dryer.water(feed)
  solids = feed.units * dryer.solids.units
  outlet * (1006 * dryer.dry_air + 1860 * water.out_air + 1500 * solids + 4190 * water.out_powder)
    + 250_100_000 * water.out_air
    - feed_temperature.units * (1500 * solids + 4190 * water.in_feed)
}

// Works out the heat from the outlet temperature that it gives with one feed.
pub fn Supply.new(
  dryer: Dryer,
  feed_temperature: FeedCelsius,
  feed: FeedRate,
  outlet: Celsius,
) -> Supply {
  claim result.dryer == dryer and result.feed_temperature == feed_temperature
  claim result.heat == heat_at(dryer, feed_temperature, feed, outlet.units)

  heat = i128(outlet.units) * outlet_capacity(dryer, feed)
    + to_evaporate(dryer, feed)
    - in_feed(dryer, feed, feed_temperature)
  Supply { dryer, feed_temperature, heat }
}

// Returns the outlet temperature in hundredths, rounded down. It may be far outside a sensor's
// range.
pub fn Supply.outlet(self, feed: FeedRate) -> i128 {
  claim every outlet: Int {
    (outlet <= result) == (heat_at(@dryer, @feed_temperature, feed, outlet) <= @heat)
  }

  left = @heat + in_feed(@dryer, feed, @feed_temperature) - to_evaporate(@dryer, feed)
  left.floor_div(outlet_capacity(@dryer, feed))
}

// Returns two temperatures, in hundredths, that the outlet is between at every feed in this range.
pub fn Supply.outlet_bounds(self, low: FeedRate, high: FeedRate) -> (i128, i128) {
  claim every feed: FeedRate {
    if low <= feed <= high { result.0 <= @outlet(feed) <= result.1 }
  }

  // Each part of the balance grows with the feed, even where the outlet doesn't fall with it.
  least = @heat + in_feed(@dryer, low, @feed_temperature) - to_evaporate(@dryer, high)
  most = @heat + in_feed(@dryer, high, @feed_temperature) - to_evaporate(@dryer, low)
  (small, large) = (outlet_capacity(@dryer, low), outlet_capacity(@dryer, high))
  prove every feed: FeedRate {
    if low <= feed <= high {
      least.floor_div(if least < 0 { small } else { large })
        <= @outlet(feed)
        <= most.floor_div(if most < 0 { large } else { small })
    }
  } by {
    parts_grow(@dryer, @feed_temperature, low, feed)
    parts_grow(@dryer, @feed_temperature, feed, high)
    spec left = @heat + in_feed(@dryer, feed, @feed_temperature) - to_evaporate(@dryer, feed)
    quotient_is_between(least, left, most, small, outlet_capacity(@dryer, feed), large)
  }

  (
    least.floor_div(if least < 0 { small } else { large }),
    most.floor_div(if most < 0 { large } else { small }),
  )
}

// The heat that warms the outlet air and the powder by a hundredth of a degree.
fn outlet_capacity(dryer: Dryer, feed: FeedRate) -> i128 {
  water = dryer.water(feed)
  dry_air_heat * dryer.dry_air
    + vapor_heat * water.out_air
    + solids_heat * feed.units * dryer.solids.units
    + water_heat * water.out_powder
}

fn to_evaporate(dryer: Dryer, feed: FeedRate) -> i128 {
  i128(dryer.water(feed).out_air) * evaporation_heat * 100
}

fn in_feed(dryer: Dryer, feed: FeedRate, temperature: FeedCelsius) -> i128 {
  capacity = solids_heat * feed.units * dryer.solids.units + water_heat * dryer.water(feed).in_feed
  i128(capacity) * temperature.units
}

proof fn parts_grow(dryer: Dryer, temperature: FeedCelsius, less: FeedRate, more: FeedRate) {
  require less <= more

  claim 0 < outlet_capacity(dryer, less) <= outlet_capacity(dryer, more)
  claim to_evaporate(dryer, less) <= to_evaporate(dryer, more)
  claim in_feed(dryer, less, temperature) <= in_feed(dryer, more, temperature)
}

proof fn quotient_is_between(
  least: Int,
  part: Int,
  most: Int,
  small: Int,
  divisor: Int,
  large: Int,
) {
  require least <= part <= most and 0 < small <= divisor <= large

  claim least.floor_div(if least < 0 { small } else { large }) <= part.floor_div(divisor)
  claim part.floor_div(divisor) <= most.floor_div(if most < 0 { large } else { small })
}
