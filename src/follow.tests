import system { FakeDisk }

with Fs, Disk, FileInfo, FileControl = FakeDisk.new()

// Returns what's read once the log holds `contents`.
fn Follower.after(edit self, contents: Str) -> Text {
  Fs.files["log"] = copy contents.bytes
  @read_new("log").utf8_lossy()
}

test "each line is read once, when it's whole" {
  var follower = Follower.new()
  expect follower.after("") == ""
  expect follower.after("a,1\nb,10") == "a,1\n"
  expect follower.after("a,1\nb,1000") == ""
  expect follower.after("a,1\nb,10000\nc,3\n") == "b,10000\nc,3\n"
  expect follower.after("a,1\nb,10000\nc,3\n") == ""
}

test "a log that's replaced is read from its start, whatever its size" {
  var follower = Follower.new()
  _ = follower.after("a,1\nz,9\n")
  replacement = each("b,2\n", "b,2\nz,9\n", "b,2\nc,3\nd,4\n")
  expect follower.after(replacement) == replacement
}

test "a log that goes missing and comes back carries on" {
  var follower = Follower.new()
  _ = follower.after("a,1\n")
  io.remove("log")
  expect follower.read_new("log") fails io.Error { reason: :missing, .. }
  expect follower.after("a,1\nb,2\n") == "b,2\n"
}

test "a long backlog is read from a whole line near its end" {
  var follower = Follower.new(max_backlog: 10)
  expect follower.after("a,1\nb,2\nc,3\nd,4\n") == "c,3\nd,4\n"
  expect follower.after("a,1\nb,2\nc,3\nd,4\ne,5\n") == "e,5\n"
}

test "a line that's longer than the backlog is passed over" {
  var follower = Follower.new(max_backlog: 10)
  long = "x".repeat(30)
  expect follower.after(long) == ""
  expect follower.after("{long}\na,1\n") == "a,1\n"
}

type Piece = letter | line_break | look

test "however the writing is cut up, the lines come out as they went in" (pieces: List<Piece>) {
  var follower = Follower.new(), written = "", seen = ""
  for piece in pieces {
    match piece {
      :letter => written.add("{written.size}")
      :line_break => written.add("\n")
      :look => seen.add(follower.after(written))
    }
  }

  written.add("\n")
  expect seen + follower.after(written) == written
}
