// The plant's stickiness curve for one product.
must only panic explicitly

import json { Json }
import ./units { Celsius, Percent }

// At this outlet temperature, the powder sticks if the air's relative humidity is any higher.
pub data Point is Json { temperature: Celsius, humidity: Percent }

pub type Curve = List<Point>
  where it.size >= 2, "needs at least two points",
    is_rising(it), "must be in order of temperature, with no temperature given twice"

fn is_rising(points: [Point]) -> Bool {
  every at in 1..points.size { points[at - 1].temperature < points[at].temperature }
}

pub fn coolest(curve: Curve) -> Celsius { curve[0].temperature }

pub fn warmest(curve: Curve) -> Celsius { curve[curve.size - 1].temperature }

// Whether `humidity` is at or under the straight line from `cool` to `warm`. It's in hundredths.
pub spec fn is_under_line(cool: Point, warm: Point, temperature: Celsius, humidity: Int) -> Bool {
  humidity * (warm.temperature.units - cool.temperature.units)
    <= cool.humidity.units * (warm.temperature.units - temperature.units)
      + warm.humidity.units * (temperature.units - cool.temperature.units)
}

// Returns the highest humidity that's not over the line, or none outside the curve's range.
pub fn limit_at(curve: Curve, temperature: Celsius) -> Percent? {
  // The curve is never extended, and has no holes.
  claim (result is none)
    == (temperature < curve[0].temperature or temperature > curve[curve.size - 1].temperature)

  // The limit is on the line between the plant's two nearest points, rounded down.
  claim if result is some(limit) {
    every at in 1..curve.size {
      if curve[at - 1].temperature <= temperature <= curve[at].temperature {
        is_under_line(curve[at - 1], curve[at], temperature, limit.units)
          and not is_under_line(curve[at - 1], curve[at], temperature, limit.units + 1)
      }
    }
  }

  if temperature < coolest(curve) or temperature > warmest(curve) { return none }

  // A late line may have a whole day counted again, so this is a binary search.
  at = max(curve.partition_point(point => point.temperature < temperature), 1)
  interpolate(curve[at - 1], curve[at], temperature)
}

fn interpolate(cool: Point, warm: Point, temperature: Celsius) -> Percent {
  require cool.temperature <= temperature <= warm.temperature
  require cool.temperature < warm.temperature

  weighted = cool.humidity.units * (warm.temperature - temperature).units
    + warm.humidity.units * (temperature - cool.temperature).units
  Percent.units(weighted / (warm.temperature - cool.temperature).units)
}
