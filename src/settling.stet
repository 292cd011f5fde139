// The values that the feed has had lately, which say whether the outlet may still be following it.
must only panic explicitly

import ./track { Track, end_of_time }
import ./units { Number }

pub type Period = Duration where 0s <= it <= 1h

pub type Settling {
  pub readonly period: Period,
  pub readonly now: Moment,
  // How far the clock has been set back in all. The track's times have this added, so that they
  // never go back, and the wait is as long as it would have been.
  pub readonly set_back: Duration = 0s,
  feeds: Track<Number?>,
}
  claim @set_back >= 0s

  // The last value has begun.
  claim every time: Moment {
    if time >= @now + @set_back { @feeds.value_at(time) == @feeds.value_at(end_of_time) }
  }

pub spec fn Settling.feed_at(self, time: Moment) -> Number? { try @feeds.value_at(time) }

pub spec fn is_far_from(held: Number?, present: Number) -> Bool {
  held is some(value) and (value.units - present.units).abs() * 100 > present.units * 2
}

pub fn Settling.new(period: Period, now: Moment) -> Settling {
  Settling { period, now, feeds: Track.new() }
}

// The feed has this value, or none, from `from` on.
pub fn Settling.hold(edit self, feed: Number?, from: Moment, now: Moment) {
  claim @now == now and @period == old @period
  claim (@set_back == 0s) == (old @set_back == 0s and now >= old @now)
  claim every time: Moment {
    if @set_back == 0s and time >= now - @period {
      @feed_at(time) == if time >= min(from, now) { feed } else { (old self).feed_at(time) }
    }
  }

  @tick(now)
  @feeds.overwrite(min(from, now) + @set_back, feed)
}

pub fn Settling.tick(edit self, now: Moment) {
  claim @now == now and @period == old @period
  claim (@set_back == 0s) == (old @set_back == 0s and now >= old @now)
  claim every time: Moment {
    if time >= now + @set_back - @period { @feed_at(time) == (old self).feed_at(time) }
  }

  @set_back += max(@now - now, 0s)
  @now = now
  @feeds.forget_before(@period_start())
}

// Whether a value that was held in the period differs from `present` by more than 2% of that.
pub fn Settling.differs_from(self, present: Number) -> Bool {
  claim result == any time: Moment {
    time >= @now + @set_back - @period and is_far_from(@feed_at(time), present)
  }

  spec entries = @feeds.since(@period_start())
  prove every entry in entries { @feed_at(max(entry.from, @period_start())) == entry.value }

  @feeds.since(@period_start()).any(
    entry => entry.value is some(held)
      and (i128(held.units) - present.units).abs() * 50 > present.units
  )
}

fn Settling.period_start(self) -> Moment { @now + @set_back - @period }
