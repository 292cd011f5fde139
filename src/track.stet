// The values that one thing has had over time, such as a sensor's readings.
must only panic explicitly

const block_size = 256

pub data Entry<T> { from: Moment, value: T }

// Each value holds until the next one's `from`, and the oldest comes first. The screen copies its
// state at every event, so all but the last few entries are in blocks that the copies share.
pub type Track<T: Copy + Owned> {
  blocks: List<Frozen<List<Entry<T>>>> = [],
  recent: List<Entry<T>> = [],
}

pub fn Track.new<T: Copy + Owned>() -> Track<T> { Track {} }

pub fn Track.last_change(self) -> Moment? { @recent.last()?.from }

// Returns when the value takes effect, which is never before the one that it replaces.
pub fn Track.add(edit self, time: Moment, take value: T) -> ignorable Moment {
  from = max(time, @last_change() else time)
  if @last_change() == from { _ = @recent.pop() }
  if @recent.size == block_size { @blocks.push(Frozen.of(replace(edit @recent, []))) }
  @recent.push(Entry { from, value })
  from
}

// Returns the entry that holds at `time`, if there is one, and all that follow it.
pub fn Track.since(self, time: Moment) -> List<Entry<T>> {
  var entries = @entries_from(@block_at(time))
  entries.remove_range(0, position_at(entries, time))
  entries
}

// Afterward, `since` can't be asked about an earlier time.
pub fn Track.forget_before(edit self, time: Moment) {
  @blocks.remove_range(0, @block_at(time))
  @recent.remove_range(0, position_at(@recent, time))
}

// The clock has been set back to `time`, and the last value holds from there.
pub fn Track.set_back(edit self, time: Moment) {
  if (@last_change() else time) <= time { return }
  entries = @entries_from(0)
  self = Track.new()
  for entry in entries { @add(min(entry.from, time), entry.value) }
}

fn Track.entries_from(self, first_block: Size) -> List<Entry<T>> {
  require first_block <= @blocks.size

  var entries = List<Entry<T>>()
  for block in @blocks[first_block..] { entries.extend(block.value) }
  entries.extend(@recent)
  entries
}

// Returns how many blocks come before the entry that holds at `time`.
fn Track.block_at(self, time: Moment) -> Size {
  if has_begun(@recent, time) { return @blocks.size }
  max(@blocks.partition_point(block => has_begun(block.value, time)) - 1, 0)
}

fn has_begun<T>(entries: [Entry<T>], time: Moment) -> Bool {
  entries.first() is some(first) and first.from <= time
}

fn position_at<T>(entries: [Entry<T>], time: Moment) -> Size {
  max(entries.partition_point(entry => entry.from <= time) - 1, 0)
}
