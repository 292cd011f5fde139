// The heat balance of a dryer whose inlet heat is fixed, so that more feed cools its outlet.
must only panic explicitly

import json { Json }
import ./units { FeedCelsius }

pub data FixedHeat is Json { feed_temperature: FeedCelsius, settle_seconds: SettleSeconds }

// How long the outlet takes to follow a change of feed.
pub type SettleSeconds = Int where 0 <= it <= 3600
