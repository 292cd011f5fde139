// The run of safe feed rates that's suggested to a dryer with fixed heat. Less feed warms its
// outlet, and roundings can break a run anywhere, so one binary search wouldn't do.
must only panic explicitly

import ./forecast { Outlook }
import ./margin { WholeFeedRate }
import ./pump { FeedStep, is_setting }
import ./units { FeedRate, max_feed }

pub data Run { lowest: WholeFeedRate, highest: WholeFeedRate }

// Whether all of these rates are safe, and the next one at either end isn't, or is out of range.
pub spec fn is_whole_run(outlook: Outlook, lowest: WholeFeedRate, highest: WholeFeedRate) -> Bool {
  lowest <= highest
    and (lowest == 0 or not outlook.is_safe(lowest - 1))
    and (highest == max_feed or not outlook.is_safe(highest + 1))
    and every rate in lowest..=highest { outlook.is_safe(rate) }
}

// Whether `best` beats or is each run that begins below `end`.
spec fn is_best_below(outlook: Outlook, best: Run?, end: Int) -> Bool {
  every lowest: WholeFeedRate {
    every highest: WholeFeedRate {
      if lowest < end and is_whole_run(outlook, lowest, highest) {
        best is some(run)
          and (run.highest - run.lowest > highest - lowest
            or (run.highest - run.lowest == highest - lowest and run.lowest <= lowest))
      }
    }
  }
}

// Returns the longest run that begins at or below the present feed rounded up, or the lower on a
// tie.
pub fn longest(outlook: Outlook) -> Run? {
  spec start_limit = (outlook.present.feed.units + 99) / 100
  claim (result is none) == every rate in 0..=start_limit { not outlook.is_safe(rate) }
  claim if result is some(run) {
    is_whole_run(outlook, run.lowest, run.highest) and run.lowest <= start_limit
  }

  claim is_best_below(outlook, result, start_limit + 1)

  var best: Run? = none, first = 0
  while first <= outlook.present.feed.units.ceil_div(100) {
    invariant first == 0 or first > max_feed or outlook.is_safe(first) != outlook.is_safe(first - 1)
    invariant if best is some(run) {
      is_whole_run(outlook, run.lowest, run.highest) and run.lowest <= min(start_limit, first)
    } else {
      every rate in 0..first { not outlook.is_safe(rate) }
    }

    invariant is_best_below(outlook, best, first)

    last = last_alike(outlook, first)
    is_longer = best is not some(run) or last - first > run.highest - run.lowest
    if is_longer and outlook.is_safe(first) { best = Run { lowest: first, highest: last } }
    first = last + 1
  }

  best
}

// Returns the end of the stretch from `first` whose rates are all safe, or all unsafe. Judging a
// million rates one by one would hold up the keys, so it takes strides that grow while they work.
fn last_alike(outlook: Outlook, first: WholeFeedRate) -> WholeFeedRate {
  claim result >= first
  claim every rate in first..=result { outlook.is_safe(rate) == outlook.is_safe(first) }
  claim result == max_feed or outlook.is_safe(result + 1) != outlook.is_safe(first)

  is_safe = outlook.is_safe(first)
  var last = first, stride = 1
  while last < max_feed and outlook.is_safe(last + 1) == is_safe {
    // No stride has jumped over a rate of the other kind.
    invariant every rate in first..=last { outlook.is_safe(rate) == is_safe }

    last += 1
    ahead = min(last + stride, max_feed)
    if outlook.are_surely(is_safe, last, ahead) {
      (last, stride) = (ahead, min(stride * 2, max_feed))
    } else {
      stride = max(stride / 2, 1)
    }
  }

  last
}

// Whether one more kg/h would take the outlet outside the curve's range.
pub fn Run.is_stopped_by_range(self, outlook: Outlook) -> Bool {
  @highest < max_feed and outlook.forecast(FeedRate(@highest + 1)) is none
}

// Returns the part of this run from the pump's first setting in it to its last, or none if it has
// no setting. Both ends move inward, since the rates just outside a run aren't safe.
pub fn Run.narrowed_to(self, step: FeedStep) -> Run? {
  claim (result is none) == every rate in @lowest..=@highest { not is_setting(rate, step) }
  claim if result is some(run) {
    is_setting(run.lowest, step)
      and is_setting(run.highest, step)
      and @lowest <= run.lowest < @lowest + step
      and @highest - step < run.highest <= @highest
      and run.lowest <= run.highest
  }

  lowest = try pump.setting_at_or_above(@lowest, step)
  highest = pump.setting_at_or_below(@highest, step)
  if lowest <= highest { Run { lowest, highest } } else { none }
}

// An operator who runs either suggested setting, or any rate between them, isn't over the line.
pub proof fn suggested_settings_are_safe(outlook: Outlook, step: FeedStep) {
  claim if longest(outlook)?.narrowed_to(step) is some(run) {
    outlook.is_safe(run.lowest)
      and outlook.is_safe(run.highest)
      and every rate in run.lowest..=run.highest { outlook.is_safe(rate) }
  }
}
