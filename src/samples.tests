// Values that several modules' tests share.
import ./balance { Conditions }

// A large dryer on an ordinary day. Its outlet air is at 13.90 %RH.
pub const ordinary = Conditions {
  feed: 10_000,
  solids: 48,
  airflow: 140_000,
  outlet_temperature: 80,
  weather_temperature: 20,
  weather_humidity: 50,
  pressure: 1013.25,
}
