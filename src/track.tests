import ./samples { at }

const length = 3 * block_size + 10

// Its value from each even second is that second.
fn long_track() -> Track<Int> {
  var track = Track.new<Int>()
  for number in 0..length { track.add(at(2 * number), 2 * number) }
  track
}

fn Track.values_since(self, second: Int) -> List<T> { @since(at(second)).map(entry => entry.value) }

test "a long track gives what held at any time and all that followed, even after forgetting" {
  track = long_track()
  var trimmed = long_track()
  for second in -1..=2 * length {
    first = (second / 2).clamp(0, length - 1)
    expected = List.filled_by(length - first, number => 2 * (first + number))
    trimmed.forget_before(at(second))
    expect track.values_since(second) == expected and trimmed.values_since(second) == expected
    expect trimmed.entries_from(0).size < expected.size + block_size
  }
}

test "a value takes the place of one that's as late, at the end of a block too" {
  var track = Track.new<Int>()
  for second in 0..length {
    track.add(at(second), -1)
    expect track.add(at(second - 1), second) == at(second)
  }

  expect track.values_since(0) == List.filled_by(length, second => second)
}

test "after the clock is set back by several blocks, the last value holds" {
  var track = long_track()
  track.set_back(at(5))
  expect track.values_since(0) == [0, 2, 4, 2 * (length - 1)] and track.last_change() == at(5)
}

test "a value overwrites all that came after it, however many blocks that is" {
  var track = long_track()
  kept = each(0, 1, block_size - 1, block_size, block_size + 1, 3 * block_size, length)
  track.overwrite(at(2 * kept - each(0, 1)), -1)
  expect track.values_since(-1) == List.filled_by(kept, number => 2 * number) + [-1]
}
