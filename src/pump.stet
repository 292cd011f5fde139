// The rates that a feed pump can be set to, which are the multiples of its step.
must only panic explicitly

import ./balance { Conditions }
import ./margin { Product, WholeFeedRate }
import ./units { FeedRate, max_feed }

pub type FeedStep = Int where 1 <= it <= 10_000  // kg/h

pub spec fn is_setting(rate: Int, step: FeedStep) -> Bool { rate % step == 0 }

pub fn setting_at_or_below(rate: WholeFeedRate, step: FeedStep) -> WholeFeedRate {
  claim is_setting(result, step) and rate - step < result <= rate

  rate.round_down(step)
}

// Returns none if that would be beyond the feed's range.
pub fn setting_at_or_above(rate: WholeFeedRate, step: FeedStep) -> WholeFeedRate? {
  claim match result {
    some(setting) => is_setting(setting, step) and rate <= setting < rate + step
    none => every higher in rate..=max_feed { not is_setting(higher, step) }
  }

  WholeFeedRate.of(rate.round_up(step))
}

// With the outlet held, a setting is safe just when it's no higher than the one that's suggested.
pub proof fn safe_settings_end_at_the_suggested_one(
  now: Conditions,
  product: Product,
  step: FeedStep,
  setting: WholeFeedRate,
) {
  claim if is_setting(setting, step)
      and margin.assess(now, product) returns known
      and known.suggestion() is :up_to(rate) {
    then = margin.assess(Conditions { ..now, feed: FeedRate(setting) }, product)
    (then.margin() is some(points) and points >= 0) == (setting <= setting_at_or_below(rate, step))
  }

  margin.following_the_suggestion_is_safe(now, product, FeedRate(setting))
  margin.no_safe_rate_is_withheld(now, product, setting)
}
