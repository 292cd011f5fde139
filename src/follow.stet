// Follows a log that another program adds lines to, and may rotate or empty at any time.
import io
import ./excerpt { Excerpt }

// If more than this is unread, only its end is read. The screen is about the present, and would
// freeze while a year's log went by.
const max_backlog_bytes = 4 << 20

// While it's the same file, a look compares only this much with what it has read.
const spot_check_bytes = 4096

// The file that was last written to, and two empty ones that have taken its place in turn.
const max_open_files = 3

pub type Follower {
  max_backlog: Size,
  // The files that the logger may still write to, wherever they've been moved. The oldest is first.
  files: List<io.File> = [],
  offset: Size = 0,  // All that's before this has been read or passed over.
  // Up to `max_backlog` bytes before `offset`. If they've changed, it's a new log, whatever its
  // size or its inode.
  last_bytes: List<u8> = [],
  // What the first read passes over isn't reported, since it's from before the watch began.
  is_first_read: Bool = true,
  is_new_log: Bool = true,  // This log has only just been found, and is still to be read.
}

// What's known of a file before it's read.
type Known = last_read | was_empty | never_seen

pub fn Follower.new(max_backlog: Size = max_backlog_bytes) -> Follower { Follower { max_backlog } }

// Adds the whole lines that are new since the last call to `found`. It may add some and still fail,
// as when the log has been moved away.
pub fn Follower.read_new(edit self, path: Path, edit found: List<Excerpt>) {
  newest = open_log(path) catch e {
    if e.reason is :missing { @is_first_read = false }
    @read_files(none, edit found)
    fail e
  }

  @read_files(newest, edit found) catch _ {
    // On a network share, a file that was removed can't be read. That mustn't hold up the new one.
    @read_files(open_log(path), edit found)
  }

  @is_first_read = false
}

fn open_log(path: Path) -> io.File {
  file = io.open(path)
  if file.stat().kind is not :file { fail file.error(:not_file) }
  file
}

// Reads the open files and then `newest`. A file that's there twice gives nothing the second time.
// A failure closes them all.
fn Follower.read_files(edit self, take newest: io.File?, edit found: List<Excerpt>) {
  var files = replace(edit @files, [])
  already_open = files.size
  if take newest is some(file) { files.push(file) }

  // The logger is done with a file once it has written to a later one, so look for that first.
  stats = files.map(file => file.stat())
  last_written = stats.find_last_where(stat => stat.size > 0) else 0
  for at, file in take files {
    is_same_file = if at == 0 { already_open > 0 } else { stats[at].is_same_file(stats[at - 1]) }
    if at <= last_written {
      known: Known = if is_same_file {
        :last_read
      } else if at < already_open {
        :was_empty
      } else {
        :never_seen
      }

      @start_again_if_changed(file, known)
      @read_from(file, edit found)
      @is_new_log = false
    }

    if at == last_written or (at > last_written and not is_same_file) { @files.push(file) }
  }

  if @files.size > max_open_files { _ = @files.remove(1) }
}

// Another file than the one that was last read may be a copy of it, with a correction anywhere.
fn Follower.start_again_if_changed(edit self, file: io.File, known: Known) {
  compared = if known is :last_read { spot_check_bytes } else { @max_backlog }
  if @has_changed(file, compared) or (@offset == 0 and known is :never_seen) {
    (@offset, @last_bytes, @is_new_log) = (0, [], known is not :was_empty)
  }
}

fn Follower.has_changed(self, file: io.File, compared: Size) -> Bool {
  expected = @last_bytes.last_items(compared)
  file.read_exact(@offset - expected.size, expected.size) != expected
}

// A line that's still being written is left for later, since half of a number is also a number.
fn Follower.read_from(edit self, file: io.File, edit found: List<Excerpt>) {
  size = file.size()
  start = max(@offset, size - @max_backlog)
  if start >= size { return }
  unread = file.read_exact(start, size - start) else fail file.error(:changed)

  // If the program has just been suspended, the log may have been emptied and filled again.
  if @has_changed(file, spot_check_bytes) { fail file.error(:changed) }
  has_skipped = start > @offset
  if has_skipped { @last_bytes.clear() }

  // After a skip, the first line may have lost its beginning, so it's dropped even if it's
  // unfinished.
  is_mid_line = has_skipped or (@last_bytes.last() is some(byte) and byte != '\n')
  first = if is_mid_line { min(unread.find_or_end('\n') + 1, unread.size) } else { 0 }
  end = if unread.find_last('\n') is some(at) { at + 1 } else { first }
  follows_skip = has_skipped and not @is_first_read
  found.push(Excerpt { lines: copy unread[first..end], follows_skip, was_there: @is_new_log })
  @last_bytes.extend(unread[..end])
  @last_bytes.remove_range(0, max(@last_bytes.size - @max_backlog, 0))
  @offset = start + end
}
