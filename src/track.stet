// The values that one thing has had over time, such as a sensor's readings.
must only panic explicitly

const block_size = 256

// No value takes effect after this.
pub const end_of_time = Moment.epoch() + 1us * (1 << 59)

pub data Entry<T> { from: Moment, value: T }

// Each value holds until the next one's `from`, and the oldest comes first. The screen copies its
// state at every event, so all but the last few entries are in blocks that the copies share.
pub type Track<T: Copy + Owned> {
  blocks: List<Frozen<List<Entry<T>>>> = [],
  recent: List<Entry<T>> = [],
}
  claim is_in_order(joined(@blocks) + @recent)
  claim every block in @blocks { block.value.size > 0 and @recent.size > 0 }

spec fn joined<T: Copy + Owned>(blocks: [Frozen<List<Entry<T>>>]) -> [Entry<T>] {
  blocks.flat_map(block => block.value)
}

pub spec fn is_in_order<T: Copy + Owned>(entries: [Entry<T>]) -> Bool {
  every later in 0..entries.size {
    every earlier in 0..later { entries[earlier].from < entries[later].from }
  }
}

pub spec fn value_in<T: Copy + Owned>(entries: [Entry<T>], time: Moment) -> T? {
  entries[try entries.find_last_where(entry => entry.from <= time)].value
}

spec fn Track.entries(self) -> [Entry<T>] { joined(@blocks) + @recent }

pub spec fn Track.value_at(self, time: Moment) -> T? {
  opaque

  value_in(@entries(), time)
}

pub fn Track.new<T: Copy + Owned>() -> Track<T> { Track {} }

pub fn Track.last_change(self) -> Moment? { @recent.last()?.from }

// Returns when the value takes effect, which is never before the one that it replaces.
pub fn Track.add(edit self, time: Moment, take value: T) -> ignorable Moment {
  claim result == max(time, (old self).last_change() else time) and @last_change() == result
  claim every moment: Moment {
    if moment >= result {
      @value_at(moment) is some(held) and identical(held, value)
    } else {
      identical(@value_at(moment), (old self).value_at(moment))
    }
  }

  from = max(time, @last_change() else time)
  if @last_change() == from { _ = @recent.pop() }
  if @recent.size == block_size { @blocks.push(Frozen.of(replace(edit @recent, []))) }
  @recent.push(Entry { from, value })
  from
}

// The value holds from `time` on, in place of any that came after that.
pub fn Track.overwrite(edit self, time: Moment, take value: T) {
  claim @last_change() == time
  claim every moment: Moment {
    if moment >= time {
      @value_at(moment) is some(held) and identical(held, value)
    } else {
      identical(@value_at(moment), (old self).value_at(moment))
    }
  }

  while @last_change() is some(last) and last > time {
    invariant every moment: Moment {
      if moment < time { identical(@value_at(moment), (old self).value_at(moment)) }
    }

    _ = @recent.pop()
    if @recent.is_empty() and @blocks.pop() is some(block) { @recent = block.value }
  }

  @add(time, value)
}

// Returns the entry that holds at `time`, if there is one, and all that follow it.
pub fn Track.since(self, time: Moment) -> List<Entry<T>> {
  claim is_in_order(result) and every at in 1..result.size { result[at].from > time }
  claim every moment: Moment {
    if moment >= time { identical(value_in(result, moment), @value_at(moment)) }
  }

  var entries = @entries_from(@block_at(time))
  entries.remove_range(0, position_at(entries, time))
  entries
}

// Afterward, `since` can't be asked about an earlier time.
pub fn Track.forget_before(edit self, time: Moment) {
  claim @last_change() == (old self).last_change()
  claim every moment: Moment {
    if moment >= time { identical(@value_at(moment), (old self).value_at(moment)) }
  }

  @blocks.remove_range(0, @block_at(time))
  @recent.remove_range(0, position_at(@recent, time))
}

// The clock has been set back to `time`, and the last value holds from there.
pub fn Track.set_back(edit self, time: Moment) {
  claim @last_change() == (old self).last_change().map(last => min(last, time))
  claim every moment: Moment {
    identical(
      @value_at(moment),
      (old self).value_at(if moment < time { moment } else { end_of_time }),
    )
  }

  if @recent.last() is some(last) and last.from > time { @overwrite(time, last.value) }
}

fn Track.entries_from(self, first_block: Size) -> List<Entry<T>> {
  require first_block <= @blocks.size

  claim identical(result, joined(@blocks[first_block..]) + @recent)

  var entries = List<Entry<T>>()
  for block in @blocks[first_block..] { entries.extend(block.value) }
  entries.extend(@recent)
  entries
}

// Returns how many blocks come before the entry that holds at `time`.
fn Track.block_at(self, time: Moment) -> Size {
  claim result <= @blocks.size
  claim result == 0
    or (joined(@blocks[result..]) + @recent).first() is some(first) and first.from <= time
  claim if @recent.first() is some(first) and first.from <= time { result == @blocks.size }

  if has_begun(@recent, time) { return @blocks.size }
  max(@blocks.partition_point(block => has_begun(block.value, time)) - 1, 0)
}

fn has_begun<T>(entries: [Entry<T>], time: Moment) -> Bool {
  entries.first() is some(first) and first.from <= time
}

fn position_at<T: Copy + Owned>(entries: [Entry<T>], time: Moment) -> Size {
  claim result == 0 or (result < entries.size and entries[result].from <= time)
  claim if is_in_order(entries) {
    every at in result + 1..entries.size { entries[at].from > time }
  }

  max(entries.partition_point(entry => entry.from <= time) - 1, 0)
}
