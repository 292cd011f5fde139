// The rates that a feed pump can be set to, which are the multiples of its step.
must only panic explicitly

import ./margin { WholeFeedRate }

pub type FeedStep = Int where 1 <= it <= 10_000  // kg/h

pub fn setting_at_or_below(rate: WholeFeedRate, step: FeedStep) -> WholeFeedRate {
  claim result % step == 0 and rate - step < result <= rate

  rate.round_down(step)
}

// Returns none if that would be beyond the feed's range.
pub fn setting_at_or_above(rate: WholeFeedRate, step: FeedStep) -> WholeFeedRate? {
  WholeFeedRate.of(rate.round_up(step))
}
