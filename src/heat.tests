import ./balance { Conditions }
import ./units { PowderMoisture }

// The owner's formula, in floats and kJ/h.
fn heat_at(dryer: Dryer, feed: FeedRate, outlet: F64, feed_temperature: FeedCelsius) -> F64 {
  water = dryer.water(feed)
  solids = F64(feed) * F64(dryer.solids) / 100.0
  (dry_air, in_feed) = (F64(dryer.dry_air) / 1e6, F64(water.in_feed) / 1e6)
  (in_air, in_powder) = (F64(water.out_air) / 1e6, F64(water.out_powder) / 1e6)
  outlet * (1.006 * dry_air + 1.86 * in_air + 1.5 * solids + 4.19 * in_powder)
    + 2501.0 * in_air
    - F64(feed_temperature) * (1.5 * solids + 4.19 * in_feed)
}

test "the outlet is the warmest hundredth whose heat isn't above the present heat" (
  now: Conditions,
  moisture: PowderMoisture,
  feed_temperature: FeedCelsius,
  feed: FeedRate,
) {
  dryer = Dryer.new(now, moisture)
  supply = Supply.new(dryer, feed_temperature, now.feed, now.outlet_temperature)
  expect supply.outlet(now.feed) == now.outlet_temperature.units

  outlet = F64(Int(supply.outlet(feed))) / 100.0
  present = heat_at(dryer, now.feed, F64(now.outlet_temperature), feed_temperature)
  float_error = 1e-4  // A heat is up to 1e10, and a hundredth of a degree is at least 5e-3.
  expect heat_at(dryer, feed, outlet, feed_temperature) <= present + float_error
  expect heat_at(dryer, feed, outlet + 0.01, feed_temperature) > present - float_error
}
