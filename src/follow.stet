// Follows a log that another program adds lines to, and may rotate or empty at any time.
import io
import system
import ./excerpt { Excerpt }

// If more than this is unread, only its end is read. The screen is about the present, and would
// freeze while a year's log went by.
const max_backlog_bytes = 4 << 20

// While it's the same file, a look compares only this much with what it has read.
const spot_check_bytes = 4096

// The file that was last written to, and two empty ones that have taken its place in turn.
const max_open_files = 3

pub type Follower {
  max_backlog: Size,
  // The files that the logger may still write to, wherever they've been moved. The oldest is first.
  files: List<io.File> = [],
  offset: Size = 0,  // All that's before this has been read or passed over.
  // Up to `max_backlog` bytes before `offset`. If they've changed, it's a new log, whatever its
  // size or its inode.
  last_bytes: List<u8> = [],
  // A long log that's there at the start is from before the watch began, so nothing is reported as
  // passed over until the log has been read once, or found to be missing.
  reports_passing_over: Bool = false,
}

// How the follower knows a file, and the two rules that go by that. One that `may_be_a_copy` of the
// last log may have a correction anywhere. If one that `comes_with_lines` holds a new log, those
// lines were there when it was first read, and weren't added to it.
table Origin   | may_be_a_copy: Bool | comes_with_lines: Bool {
  same_as_last | false               | true
  seen_empty   | true                | false
  never_seen   | true                | true
}

// An open file, as one look finds it.
data LogFile { file: io.File, stat: system.Stat, origin: Origin }

pub fn Follower.new(max_backlog: Size = max_backlog_bytes) -> Follower { Follower { max_backlog } }

// Adds the whole lines that are new since the last call to `found`. It may add some and still fail,
// as when the log has been moved away.
pub fn Follower.read_new(edit self, path: Path, edit found: List<Excerpt>) {
  newest = open_log(path) catch e {
    if e.reason is :missing { @reports_passing_over = true }
    @read_files(none, edit found)
    fail e
  }

  @read_files(newest, edit found) catch _ {
    // On a network share, a file that was removed can't be read. That mustn't hold up the new one.
    @read_files(open_log(path), edit found)
  }

  @reports_passing_over = true
}

fn open_log(path: Path) -> io.File {
  file = io.open(path)
  if file.stat().kind is not :file { fail file.error(:not_file) }
  file
}

// Reads the open files and then `newest`. A file that's there twice gives nothing the second time.
// A failure closes them all.
fn Follower.read_files(edit self, take newest: io.File?, edit found: List<Excerpt>) {
  logs = identify(replace(edit @files, []), newest)

  // The logger is done with a file once it has written to a later one, so look for that first.
  last_written = logs.find_last_where(log => log.stat.size > 0) else 0
  for log in logs.first_items(last_written + 1) {
    is_new_log = @start_again_if_new(log.file, log.origin)
    @read_from(log.file, edit found, was_there: is_new_log and log.origin.comes_with_lines)
  }

  @files = still_in_use(logs, last_written)
}

// Of the files that were kept open, the first is the one that was read last, and the rest were
// empty.
fn identify(take kept: List<io.File>, take newest: io.File?) -> List<LogFile> {
  var logs = List<LogFile>()
  for at, file in take kept {
    add_file(edit logs, file, if at == 0 { :same_as_last } else { :seen_empty })
  }

  if take newest is some(file) { add_file(edit logs, file, :never_seen) }
  logs
}

// The file has this origin unless it's the one before it again, as it is at nearly every look.
fn add_file(edit logs: List<LogFile>, take file: io.File, origin: Origin) {
  stat = file.stat()
  is_repeat = logs.last() is some(last) and stat.is_same_file(last.stat)
  logs.push(LogFile { file, stat, origin: if is_repeat { :same_as_last } else { origin } })
}

// Returns the file that was last written to and the empty ones after it, each of them once.
fn still_in_use(take logs: List<LogFile>, last_written: Size) -> List<io.File> {
  var files = List<io.File>()
  for log in take logs.split_off(last_written) {
    if files.is_empty() or log.origin is not :same_as_last { files.push(take log.file) }
  }

  if files.size > max_open_files { _ = files.remove(1) }
  files
}

// Returns whether the file holds a new log, and not the one that has been read up to `offset`.
fn Follower.start_again_if_new(edit self, file: io.File, origin: Origin) -> Bool {
  compared = if origin.may_be_a_copy { @max_backlog } else { spot_check_bytes }
  is_new_log = @has_changed(file, compared) or (@offset == 0 and origin is :never_seen)
  if is_new_log { (@offset, @last_bytes) = (0, []) }
  is_new_log
}

fn Follower.has_changed(self, file: io.File, compared: Size) -> Bool {
  expected = @last_bytes.last_items(compared)
  file.read_exact(@offset - expected.size, expected.size) != expected
}

// A line that's still being written is left for later, since half of a number is also a number.
fn Follower.read_from(edit self, file: io.File, edit found: List<Excerpt>, was_there: Bool) {
  size = file.size()
  start = max(@offset, size - @max_backlog)
  if start >= size { return }
  unread = file.read_exact(start, size - start) else fail file.error(:changed)

  // If the program has just been suspended, the log may have been emptied and filled again.
  if @has_changed(file, spot_check_bytes) { fail file.error(:changed) }
  has_passed_over = start > @offset
  if has_passed_over { @last_bytes.clear() }

  // After a part that's passed over, the first line may have lost its beginning, so it's dropped
  // even if it's unfinished.
  is_mid_line = has_passed_over or (@last_bytes.last() is some(byte) and byte != '\n')
  first = if is_mid_line { min(unread.find_or_end('\n') + 1, unread.size) } else { 0 }
  end = if unread.find_last('\n') is some(at) { at + 1 } else { first }
  follows_passed_over = has_passed_over and @reports_passing_over
  found.push(Excerpt { lines: copy unread[first..end], follows_passed_over, was_there })
  @last_bytes.extend(unread[..end])
  @last_bytes.remove_range(0, max(@last_bytes.size - @max_backlog, 0))
  @offset = start + end
}
