// Values that several modules' tests share.
import ./balance { Conditions }
import ./curve { Curve, Point }
import ./margin { Product }

// A large dryer on an ordinary day. Its outlet air is at 13.90 %RH.
pub const ordinary = Conditions {
  feed: 10_000,
  solids: 48,
  airflow: 140_000,
  outlet_temperature: 80,
  weather_temperature: 20,
  weather_humidity: 50,
  pressure: 1013.25,
}

pub const skim_curve: Curve = [
  Point { temperature: 60, humidity: 30 },
  Point { temperature: 70, humidity: 22 },
  Point { temperature: 80, humidity: 15 },
  Point { temperature: 95, humidity: 7.5 },
]

pub const skim = Product { name: "Skim milk", powder_moisture: 4, curve: skim_curve }
