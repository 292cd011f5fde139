// The values that the feed has had lately, which say whether the outlet may still be following it.
must only panic explicitly

import ./track { Track }
import ./units { Number }

pub type Settling {
  pub readonly period: Duration,
  now: Moment,
  // How far the clock has been set back in all. The track's times have this added, so that they
  // never go back, and the wait is as long as it would have been.
  set_back: Duration = 0s,
  feeds: Track<Number?>,
}

pub fn Settling.new(period: Duration, now: Moment) -> Settling {
  Settling { period, now, feeds: Track.new() }
}

// The feed has this value, or none, from `from` on.
pub fn Settling.hold(edit self, feed: Number?, from: Moment, now: Moment) {
  @tick(now)
  @feeds.overwrite(min(from, now) + @set_back, feed)
}

pub fn Settling.tick(edit self, now: Moment) {
  @set_back += max(@now - now, 0s)
  @now = now
  @feeds.forget_before(@period_start())
}

// Whether a value that was held in the period differs from `present` by more than 2% of that.
pub fn Settling.differs_from(self, present: Number) -> Bool {
  @feeds.since(@period_start()).any(
    entry => entry.value is some(held)
      and (i128(held.units) - present.units).abs() * 50 > present.units
  )
}

fn Settling.period_start(self) -> Moment { @now + @set_back - @period }
