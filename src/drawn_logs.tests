// These tests follow drawn logs from the disk into the screen's state, through backlogs, rotations,
// corrected copies and failed reads.
import io
import random
import system { FakeDisk }
import ./app { App }
import ./excerpt { Excerpt }
import ./follow { Follower }
import ./plant { Plant }
import ./reading { Sensor }
import ./samples { draw_sensor, draw_value, eight, log_of, ordinary, sample_plant, sticky }
import ./units { Number }

with Fs, Disk, FileInfo, FileControl = FakeDisk.new()

// A few lines go over this.
const max_backlog = 200

fn look(edit follower: Follower, edit app: App, now: Moment = eight) {
  var found = List<Excerpt>()
  follower.read_new("log", edit found)
  app.update(found, now)
}

// `offset` is where the line begins in its batch.
data Written { sensor: Sensor, value: Number, offset: Size }

// Adds a batch to the log, and notes what can be known of each sensor in it.
fn write_batch(edit rng: random.Rng, edit known: List<Number?>) {
  var batch = "", written = List<Written>()
  for _ in 0..rng.below(9) {
    sensor = draw_sensor(edit rng)
    value = draw_value(edit rng, sensor)
    written.push(Written { sensor, value, offset: batch.size + 1 })
    batch.add("\n{eight},{sensor.name},{value}\n")
  }

  // It may end in an unfinished line, which is over the limit by itself.
  if rng.chance(0.1) { batch.add("x".repeat(max_backlog + 1)) }
  Fs.files["log"].extend(batch)
  if batch.size > max_backlog { known = List.filled(7, none) }
  for line in written {
    known[Int(line.sensor)] = if line.offset > batch.size - max_backlog { line.value } else { none }
  }
}

test "each sensor has the value of its last line, unless that may have been passed over" (
  seed: Int,
) {
  var rng = random.new(seed), known = List<Number?>.filled(7, none)
  var follower = Follower.new(max_backlog), app = App.new(sample_plant(), 0, eight)
  Fs.files["log"] = []
  look(edit follower, edit app)
  for _ in 0..20 {
    write_batch(edit rng, edit known)
    if rng.chance(0.3) {
      io.rename("log", "old")
      Fs.files["log"] = []
      write_batch(edit rng, edit known)
    }

    look(edit follower, edit app)
    expect Sensor.all.map(sensor => app.watch.latest.by_sensor.get(sensor)?.value) == known
  }
}

// This is far more than the few lines that a look compares to notice a log that's been emptied.
const long_backlog = 20_000

// Every value is as wide as every other, so that a correction moves no line.
fn padded_line(sensor: Sensor, value: Number) -> Text {
  "{eight},{sensor.name},{value.text().pad_start(7)}\n"
}

fn draw_padded_line(edit rng: random.Rng, sensor: Sensor) -> Text {
  padded_line(sensor, draw_value(edit rng, sensor))
}

fn is_in_backlog(lines: [Text], at: Size) -> Bool {
  lines[at..].sum(line => line.size) < long_backlog
}

test "whatever a copy corrects within the limit, no sensor keeps its old value" (seed: Int) {
  var rng = random.new(seed), lines = List<Text>()
  var follower = Follower.new(long_backlog), app = App.new(sample_plant(), 0, eight)
  for sensor in Sensor.all { lines.push(draw_padded_line(edit rng, sensor)) }
  Fs.files["log"] = lines.join("").into_bytes()
  for _ in 0..6 {
    look(edit follower, edit app)
    for sensor in Sensor.all {
      at = lines.find_last_where(line => line.contains(sensor.name)) else panic("each has a line")
      value = app.watch.latest.by_sensor.get(sensor)?.value
      if is_in_backlog(lines, at) or value is not none {
        expect value is some(held) and lines[at] == padded_line(sensor, held)
      }
    }

    // One sensor's lines push the others' further back.
    busy = draw_sensor(edit rng)
    for _ in 0..rng.below(250) { lines.push(draw_padded_line(edit rng, busy)) }
    if rng.chance(0.3) {
      Fs.files["log"] = lines.join("").into_bytes()
      continue
    }

    wrong = draw_sensor(edit rng)
    at = lines.find_last_where(line => line.contains(wrong.name)) else panic("each has a line")
    if is_in_backlog(lines, at) { lines[at] = draw_padded_line(edit rng, wrong) }

    // The follower may have to tell the copy from a log that it no longer has open.
    if rng.chance(0.2) {
      Disk.size.answer_next(:failed(:other))
      Disk.size.answer_next(:failed(:other))
      expect look(edit follower, edit app) fails io.Error { .. }
    }

    Fs.files["copy"] = lines.join("").into_bytes()
    io.rename("copy", "log")
  }
}

// A rotation's new log is first seen either empty or with lines in it.
type Step = append | extend_copy | replace | rotate | rewrite | empty | fail_to_read

test "each line that's added to the log is either kept or counted at the foot" (
  steps: List<Step>,
  seed: Int,
) {
  var rng = random.new(seed), log = "", newest = Map<Sensor, Moment>(), ignored = 0
  var follower = Follower.new(), app = App.new(sample_plant(), 0, eight)
  for at, step in [Step.rewrite] + steps {
    match step {
      :append | :extend_copy => {}
      :replace | :rewrite => log = ""
      :rotate | :empty => {
        if step is :rotate { io.rename("log", "old") }
        (Fs.files["log"], log) = ([], "")
        look(edit follower, edit app)
      }
      :fail_to_read => {
        Disk.size.answer_next(:failed(:other))
        Disk.size.answer_next(:failed(:other))
        expect look(edit follower, edit app) fails io.Error { .. }
      }
    }

    // No two batches are alike, so a new log is never a copy of the last one.
    for _ in 0..1 + rng.below(12) {
      (sensor, time) = (draw_sensor(edit rng), eight - 1h + 1s * (at + rng.below(9)))
      log.add("{time},{sensor.name},{at}\n")
      is_older = time < (newest.get(sensor) else time)
      if is_older and step is not (:replace | :rewrite) { ignored += 1 }
      if not is_older { newest[sensor] = time }
    }

    is_renamed = step is :extend_copy | :replace
    Fs.files[if is_renamed { "copy" } else { "log" }] = copy log.bytes
    if is_renamed { io.rename("copy", "log") }
    look(edit follower, edit app)
    expect (app.notices.skipped?.count else 0) == ignored
  }
}

// Adds a set for each of some seconds after `now`, and moves on to the last of them.
fn write_sets(edit rng: random.Rng, edit now: Moment) {
  for _ in 0..rng.below(8) {
    now += 1s
    conditions = if rng.chance(0.5) { ordinary } else { sticky }
    Fs.files["log"].extend(log_of(conditions, now))
  }
}

// The second program reads every line. Both logs of a rotation may have a part passed over.
test "passing over a part of the log only ever turns time into unknown time" (seed: Int) {
  var rng = random.new(seed), now = eight
  settings = Plant { ..sample_plant(), max_gap_seconds: 3600 }
  var follower = Follower.new(300 + rng.below(900)), app = App.new(settings, 0, eight)
  var full_follower = Follower.new(), full = App.new(settings, 0, eight)
  Fs.files["log"] = log_of(ordinary, eight).into_bytes()
  for _ in 0..10 {
    (before, full_before) = (app.watch.tally, full.watch.tally)
    look(edit follower, edit app, now)
    look(edit full_follower, edit full, now)
    expect app.watch.tally.under - before.under <= full.watch.tally.under - full_before.under
    expect app.watch.tally.over - before.over <= full.watch.tally.over - full_before.over
    if not app.notices.has_passed_over { expect app.watch.tally == full.watch.tally }

    write_sets(edit rng, edit now)
    if rng.chance(0.3) {
      io.rename("log", "old")
      Fs.files["log"] = []
      write_sets(edit rng, edit now)
    }
  }
}
