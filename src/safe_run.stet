// The run of safe feed rates that's suggested to a dryer with fixed heat. Less feed warms its
// outlet, and roundings can break a run anywhere, so one binary search wouldn't do.
must only panic explicitly

import ./forecast { Outlook }
import ./margin { WholeFeedRate }
import ./units { FeedRate, max_feed }

pub data Run { lowest: WholeFeedRate, highest: WholeFeedRate }

// Returns the longest run that begins at or below the present feed rounded up, or the lower on a
// tie.
pub fn longest(outlook: Outlook) -> Run? {
  var best: Run? = none, first = 0
  while first <= outlook.present.feed.units.ceil_div(100) {
    last = last_alike(outlook, first)
    is_longer = best is not some(run) or last - first > run.highest - run.lowest
    if is_longer and outlook.is_safe(first) { best = Run { lowest: first, highest: last } }
    first = last + 1
  }

  best
}

// Returns the end of the stretch from `first` whose rates are all safe, or all unsafe. Judging a
// million rates one by one would hold up the keys, so it takes strides that grow while they work.
fn last_alike(outlook: Outlook, first: WholeFeedRate) -> WholeFeedRate {
  is_safe = outlook.is_safe(first)
  var last = first, stride = 1
  while last < max_feed and outlook.is_safe(last + 1) == is_safe {
    last += 1
    ahead = min(last + stride, max_feed)
    if outlook.are_surely(is_safe, last, ahead) {
      (last, stride) = (ahead, min(stride * 2, max_feed))
    } else {
      stride = max(stride / 2, 1)
    }
  }

  last
}

// Whether one more kg/h would take the outlet outside the curve's range.
pub fn Run.is_stopped_by_range(self, outlook: Outlook) -> Bool {
  @highest < max_feed and outlook.forecast(FeedRate(@highest + 1)) is none
}
