// Follows a log that another program adds lines to, and may replace or empty at any time.
import io

// If more than this is unread, only its end is read. The screen is about the present, and would
// freeze while a year's log went by.
const max_backlog_bytes = 4 << 20

const remembered_bytes = 4096

pub type Follower {
  max_backlog: Size,
  offset: Size = 0,  // This is just after the last whole line that was read.
  // The bytes before `offset`. If they've changed, it's a new log, whatever its size or its inode.
  last_bytes: List<u8> = [],
}

pub fn Follower.new(max_backlog: Size = max_backlog_bytes) -> Follower { Follower { max_backlog } }

// Returns the whole lines that are new since the last call, each with its line break. A line that's
// still being written is left for later, since half of a number is also a number.
pub fn Follower.read_new(edit self, path: Path) -> List<u8> {
  file = io.open(path)
  stat = file.stat()
  if stat.kind is not :file { fail file.error(:not_file) }
  if file.read_exact(@offset - @last_bytes.size, @last_bytes.size) != @last_bytes {
    (@offset, @last_bytes) = (0, [])
  }

  start = max(@offset, stat.size - @max_backlog)
  if start >= stat.size { return [] }
  unread = file.read_exact(start, stat.size - start) else fail file.error(:changed)
  end = (unread.find_last('\n') else return []) + 1

  // After a skip, the first line may have lost its beginning.
  has_skipped = start > @offset
  if has_skipped { @last_bytes.clear() }
  @last_bytes.extend(unread[..end].last_items(remembered_bytes))
  @last_bytes = copy @last_bytes.last_items(remembered_bytes)
  @offset = start + end
  copy unread[if has_skipped { unread.find_or_end('\n') + 1 } else { 0 }..end]
}
