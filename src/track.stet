// The values that one thing has had over time, such as a sensor's readings.
must only panic explicitly

pub data Entry<T> { from: Moment, value: T }

// Each value holds until the next one's `from`. The oldest comes first.
pub type Track<T> { entries: List<Entry<T>> = [] }

pub fn Track.new<T>() -> Track<T> { Track {} }

pub fn Track.last_change(self) -> Moment? { @entries.last()?.from }

// Returns when the value takes effect, which is never before the one that it replaces.
pub fn Track.add(edit self, time: Moment, take value: T) -> ignorable Moment {
  from = max(time, @last_change() else time)
  if @last_change() == from { _ = @entries.pop() }
  @entries.push(Entry { from, value })
  from
}

// Returns the entry that holds at `time`, if there is one, and all that follow it.
pub fn Track.since<T: Copy>(self, time: Moment) -> List<Entry<T>> {
  copy @entries[@position_at(time)..]
}

pub fn Track.forget_before(edit self, time: Moment) { @entries.remove_range(0, @position_at(time)) }

// The clock has been set back to `time`, and the last value holds from there.
pub fn Track.set_back(edit self, time: Moment) {
  if (@last_change() else time) <= time { return }
  last = @entries.pop() else return
  @entries.retain(entry => entry.from < time)
  @entries.push(Entry { from: time, value: take last.value })
}

fn Track.position_at(self, time: Moment) -> Size {
  max(@entries.partition_point(entry => entry.from <= time) - 1, 0)
}
