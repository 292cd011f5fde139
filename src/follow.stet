// Follows a log that another program adds lines to, and may rotate or empty at any time.
import io

// If more than this is unread, only its end is read. The screen is about the present, and would
// freeze while a year's log went by.
const max_backlog_bytes = 4 << 20

const remembered_bytes = 4096

// The file that was last written to, and two empty ones that have taken its place in turn.
const max_open_files = 3

pub type Follower {
  max_backlog: Size,
  // The files that the logger may still write to, wherever they've been moved. The oldest is first.
  files: List<io.File> = [],
  offset: Size = 0,  // This is just after the last whole line that was read.
  // The bytes before `offset`. If they've changed, it's a new log, whatever its size or its inode.
  last_bytes: List<u8> = [],
}

pub fn Follower.new(max_backlog: Size = max_backlog_bytes) -> Follower { Follower { max_backlog } }

// Adds the whole lines that are new since the last call to `lines`, each with its line break. It
// may add some and still fail, as when the log has been moved away.
pub fn Follower.read_new(edit self, path: Path, edit lines: List<u8>) {
  newest = open_log(path) catch e {
    @read_open_files(edit lines)
    fail e
  }

  @files.push(newest)
  @read_open_files(edit lines) catch _ {
    // On a network share, a file that was removed can't be read. That mustn't hold up the new one.
    @files.push(open_log(path))
    @read_open_files(edit lines)
  }
}

fn open_log(path: Path) -> io.File {
  file = io.open(path)
  if file.stat().kind is not :file { fail file.error(:not_file) }
  file
}

// A file that's there twice gives nothing the second time. A failure closes them all.
fn Follower.read_open_files(edit self, edit lines: List<u8>) {
  var files = replace(edit @files, [])

  // The logger is done with a file once it has written to a later one, so look for that first.
  stats = files.map(file => file.stat())
  last_written = stats.find_last_where(stat => stat.size > 0) else 0
  for at, file in take files {
    if at <= last_written { lines.append(@read_from(file)) }
    is_repeat = at > last_written and stats[at].is_same_file(stats[at - 1])
    if at >= last_written and not is_repeat { @files.push(file) }
  }

  if @files.size > max_open_files { _ = @files.remove(1) }
}

// A line that's still being written is left for later, since half of a number is also a number.
fn Follower.read_from(edit self, file: io.File) -> List<u8> {
  size = file.size()
  if file.read_exact(@offset - @last_bytes.size, @last_bytes.size) != @last_bytes {
    (@offset, @last_bytes) = (0, [])
  }

  start = max(@offset, size - @max_backlog)
  if start >= size { return [] }
  unread = file.read_exact(start, size - start) else fail file.error(:changed)
  end = (unread.find_last('\n') else return []) + 1

  // After a skip, the first line may have lost its beginning.
  has_skipped = start > @offset
  if has_skipped { @last_bytes.clear() }
  @last_bytes.extend(unread[..end].last_items(remembered_bytes))
  @last_bytes = copy @last_bytes.last_items(remembered_bytes)
  @offset = start + end
  copy unread[if has_skipped { unread.find_or_end('\n') + 1 } else { 0 }..end]
}
