// A feed rate that the operator tries on the screen, before running it.
must only panic explicitly

import ./forecast { Prospect }
import ./margin { Position, WholeFeedRate }
import ./pump { FeedStep, is_setting }
import ./units { FeedRate, max_feed }

// How far the arrows move a trial if the pump has no step.
const nudge = 100

pub type Trial = asking(Question) | trying(WholeFeedRate)

pub data Question { typed: Text = "", has_refused: Bool = false }

// Returns where the outlet air would be, if that's known and inside the curve's range.
pub fn Trial.position(self, prospect: Prospect) -> Position? {
  (:trying(rate), :known(outlook)) = (self, prospect) else return none
  outlook.forecast(FeedRate(rate))?.position
}

// Starts the trial that was typed, or else asks again.
pub fn Question.answered(self) -> Trial {
  rate = parse_rate(@typed.trim()) else return :asking(Question { has_refused: true })
  :trying(rate)
}

// A comma that isn't between thousands may be a decimal point, so it's refused.
fn parse_rate(typed: Str) -> WholeFeedRate? {
  rate = try WholeFeedRate.of(try typed.replace(",", "").parse_digits(10))
  if typed.has(',') and typed != rate.with_commas() { none } else { rate }
}

pub fn raised(rate: WholeFeedRate, feed_step: FeedStep?) -> WholeFeedRate {
  claim if feed_step is some(step) {
    (is_setting(result, step) and rate < result <= rate + step)
      or (result == rate and every higher in rate + 1..=max_feed { not is_setting(higher, step) })
  }

  step = feed_step else return min(rate + nudge, max_feed)
  if rate == max_feed { rate } else { pump.setting_at_or_above(rate + 1, step) else rate }
}

pub fn lowered(rate: WholeFeedRate, feed_step: FeedStep?) -> WholeFeedRate {
  claim if feed_step is some(step) {
    is_setting(result, step) and (rate - step <= result < rate or result == rate == 0)
  }

  step = feed_step else return max(rate - nudge, 0)
  if rate == 0 { rate } else { pump.setting_at_or_below(rate - 1, step) }
}
