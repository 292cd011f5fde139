// The quantities that the dryer is measured in, and the ranges in which they make sense.

// Every reading and every result is exact to two decimal places.
pub type Number = Decimal(2)

pub type Celsius = Number where -50 <= it <= 200
pub type WeatherCelsius = Number where -50 <= it <= 60
pub type FeedCelsius = Number where 0 <= it <= 100
pub type Percent = Number where 0 <= it <= 100
pub type OutletHumidity = Number where it >= 0  // In percent. A balance can give more than 100.
pub type Hectopascals = Number where 500 <= it <= 1200

// These are in kg/h. With no air flowing, there's no outlet air to have a humidity.
pub const max_feed = 1_000_000
pub type FeedRate = Number where 0 <= it <= 1_000_000
pub type AirRate = Number where 1 <= it <= 10_000_000

// These are percentages by mass. Between them, they keep the feed wetter than the powder.
pub type Solids = Number where 0 <= it <= 80
pub type PowderMoisture = Number where 0 <= it <= 15

pub fn signed(number: Number) -> Text { "{if number < 0 { "" } else { "+" }}{number}" }
