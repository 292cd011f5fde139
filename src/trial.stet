// A feed rate that the operator tries on the screen, before running it.
must only panic explicitly

import ./forecast { Prospect }
import ./margin { Position, WholeFeedRate }
import ./units { FeedRate, max_feed }

const step = 100

pub type Trial = asking(Question) | trying(WholeFeedRate)

pub data Question { typed: Text = "", has_refused: Bool = false }

// Returns where the outlet air would be, if that's known and inside the curve's range.
pub fn Trial.position(self, prospect: Prospect) -> Position? {
  (:trying(rate), :known(outlook)) = (self, prospect) else return none
  outlook.forecast(FeedRate(rate))?.position
}

// Starts the trial that was typed, or else asks again.
pub fn Question.answered(self) -> Trial {
  rate = parse_rate(@typed.trim()) else return :asking(Question { has_refused: true })
  :trying(rate)
}

// A comma that isn't between thousands may be a decimal point, so it's refused.
fn parse_rate(typed: Str) -> WholeFeedRate? {
  rate = try WholeFeedRate.of(try typed.replace(",", "").parse_digits(10))
  if typed.has(',') and typed != rate.with_commas() { none } else { rate }
}

pub fn raised(rate: WholeFeedRate) -> WholeFeedRate { min(rate + step, max_feed) }

pub fn lowered(rate: WholeFeedRate) -> WholeFeedRate { max(rate - step, 0) }
