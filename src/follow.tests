import system { FakeDisk }

with Fs, Disk, FileInfo, FileControl = FakeDisk.new()

fn text_of(found: [Excerpt]) -> Text { found.map(excerpt => excerpt.lines.utf8_lossy()).join("") }

fn Follower.new_lines(edit self) -> Text {
  var found = List<Excerpt>()
  @read_new("log", edit found)
  text_of(found)
}

// Returns what's read once the log holds `contents`.
fn Follower.after(edit self, contents: Str) -> Text {
  Fs.files["log"] = copy contents.bytes
  @new_lines()
}

test "each line is read once, when it's whole" {
  var follower = Follower.new()
  expect follower.after("") == ""
  expect follower.after("a,1\nb,10") == "a,1\n"
  expect follower.after("a,1\nb,1000") == ""
  expect follower.after("a,1\nb,10000\nc,3\n") == "b,10000\nc,3\n"
  expect follower.after("a,1\nb,10000\nc,3\n") == ""
}

test "a log that's replaced is read from its start, whatever its size" {
  var follower = Follower.new()
  _ = follower.after("a,1\nz,9\n")
  replacement = each("b,2\n", "b,2\nz,9\n", "b,2\nc,3\nd,4\n")
  expect follower.after(replacement) == replacement
}

test "a log that goes missing and comes back carries on" {
  var follower = Follower.new()
  _ = follower.after("a,1\n")
  io.remove("log")
  expect follower.new_lines() fails io.Error { reason: :missing, .. }
  expect follower.after("a,1\nb,2\n") == "b,2\n"
}

test "a long backlog is read from a whole line near its end" {
  var follower = Follower.new(max_backlog: 10)
  expect follower.after("a,1\nb,2\nc,3\nd,4\n") == "c,3\nd,4\n"
  expect follower.after("a,1\nb,2\nc,3\nd,4\ne,5\n") == "e,5\n"
}

test "a line that's longer than the backlog is passed over" {
  var follower = Follower.new(max_backlog: 10)
  long = "x".repeat(30)
  expect follower.after(long) == ""
  expect follower.after("{long}\na,1\n") == "a,1\n"
}

test "no line is read twice after a backlog was cut" {
  var follower = Follower.new(max_backlog: 10)
  _ = follower.after("a,1\n")
  expect follower.after("a,1\nb,2\nc,3\nd,4\ne,5\n") == "d,4\ne,5\n"
  expect follower.after("a,1\nb,2\nc,3\nd,4\ne,5\n") == ""
}

test "a batch of 4 MiB is read whole, and a byte more loses its first line" {
  run_as_written()  // The sizes are the point.
  rest = "{"x".repeat((4 << 20) - 5)}\n"
  var whole = Follower.new(), cut = Follower.new()
  expect whole.after("a,1\n{rest}").size == 4 << 20
  expect cut.after("a,10\n{rest}").size == rest.size
}

// Returns whether anything is reported as passed over once the log holds `contents`.
fn Follower.passes_over(edit self, contents: Str) -> Bool {
  Fs.files["log"] = copy contents.bytes
  var found = List<Excerpt>()
  @read_new("log", edit found)
  found.any(excerpt => excerpt.follows_passed_over)
}

test "a long log isn't reported if it was there at the first read, and a later backlog is once" {
  var follower = Follower.new(max_backlog: 10)
  long = each("a,1\n", "xxxx").repeat(3)
  expect not follower.passes_over(long) and not follower.passes_over(long)
  expect follower.passes_over(long + long) and not follower.passes_over(long + long)
}

test "a long log is reported if it was missing at first, but not if it was only unreadable" {
  var follower = Follower.new(max_backlog: 10)
  was_missing = each(true, false)
  if not was_missing { (Fs.files["log"], Fs.denied) = ([], ["log"]) }
  expect follower.new_lines() fails io.Error { .. }
  Fs.denied = []
  expect follower.passes_over("a,1\n".repeat(3)) == was_missing
}

test "the end of a line that was passed over isn't taken for a line" {
  var follower = Follower.new(max_backlog: 10)
  long = "x".repeat(30)
  expect follower.after(long) == "" and follower.after("{long}a,1\nb,2\n") == "b,2\n"
}

test "a new log is noticed even if its last lines are the same as the old one's" {
  same = "2027-01-07T08:00:00Z,pressure,1013.25\n".repeat(50)
  var follower = Follower.new()
  _ = follower.after("a,1\n{same}")
  expect follower.after("b,2\n{same}") == "b,2\n{same}"
}

test "a folder isn't a log" {
  io.make_folders("log")
  var follower = Follower.new()
  expect follower.new_lines() fails io.Error { reason: :not_file, .. }
}

type Piece = letter | line_break | look

test "however the writing is cut up, the lines come out as they went in" (pieces: List<Piece>) {
  var follower = Follower.new(), written = "", seen = ""
  for piece in pieces {
    match piece {
      :letter => written.add("{written.size}")
      :line_break => written.add("\n")
      :look => seen.add(follower.after(written))
    }
  }

  written.add("\n")
  expect seen + follower.after(written) == written
}

// Returns what's read, whether or not there's a log just now.
fn Follower.look(edit self) -> Text {
  var found = List<Excerpt>()
  @read_new("log", edit found) catch io.Error { reason: :missing, .. } {}
  text_of(found)
}

// A rotation moves the log away, and makes a new one. Until the logger reopens it, its lines still
// go to the old one.
type Step = write | look | move_away | make_new | reopen

test "however the log is rotated, each line comes out once, in order" (steps: List<Step>) {
  var follower = Follower.new(), written = "", seen = ""
  var writing_to = "log", was_looked_at = false
  Fs.files["log"] = []
  for at, step in steps {
    match step {
      :write => {
        written.add("{at}\n")
        Fs.files[writing_to].extend("{at}\n")
      }
      :look => {
        seen.add(follower.look())
        was_looked_at = Fs.files.has("log")
        expect seen == written
      }
      // A file that comes and goes between two looks can't be known of.
      :move_away => if writing_to == "log" and was_looked_at {
        (writing_to, was_looked_at) = ("old{at}", false)
        io.rename("log", "./{writing_to}")
      }
      :make_new | :reopen => {
        if not Fs.files.has("log") { Fs.files["log"] = [] }
        if step is :reopen { writing_to = "log" }
      }
    }
  }

  expect seen + follower.look() == written
}

test "empty logs that replace each other aren't all kept open" {
  var follower = Follower.new()
  _ = follower.after("a,1\n")
  for _ in 0..10 {
    io.remove("log")
    expect follower.after("") == "" and Fs.open_count() <= 3
  }

  expect follower.after("b,2\n") == "b,2\n" and Fs.open_count() == 1
}

test "an old log that can no longer be read doesn't hold up the new one" {
  run_as_written()
  var follower = Follower.new()
  _ = follower.after("a,1\n")
  io.remove("log")
  Disk.size.answer_next(:failed(:other))
  expect follower.after("b,2\n") == "b,2\n"
}

// A suspension can put any amount of time between two calls on a file.
test "a log that's rewritten in the middle of a read is still read from its start" {
  var follower = Follower.new(), found = List<Excerpt>()
  _ = follower.after("a,1\n")
  file = open_log("log")
  expect not follower.start_again_if_new(file, :same_as_last)
  rewritten = "b,2\n".repeat(2000)
  Fs.files["log"] = copy rewritten.bytes
  follower.read_from(file, edit found, was_there: false) catch io.Error { reason: :changed, .. } {}
  expect text_of(found) + follower.new_lines() == rewritten
  expect follower.new_lines() == ""
}
