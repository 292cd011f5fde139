// What the log's lines do to the margin, the times and the foot, when they're late, dated ahead,
// passed over or damaged. Set N is a line from each sensor, dated second N.
import random
import ./app { App }
import ./balance { Conditions }
import ./ledger { Tally }
import ./plant { Plant }
import ./reading { Sensor }
import ./samples {
  at, draw_sensor, draw_value, eight, log_of, log_without_solids, ordinary, read_lines,
  sample_plant, sticky,
}
import ./units { Number }

const whole_milk = 1

// The sets from `first` to `last` have these conditions, and the rest are ordinary.
data Upset { conditions: Conditions, first: Int, last: Int }

const long_upset = Upset { conditions: sticky, first: 22, last: 36 }

fn Upset.sets(self, first: Int, last: Int) -> Text {
  var lines = ""
  for set in first..=last {
    lines.add(log_of(if @first <= set <= @last { @conditions } else { ordinary }, at(set)))
  }

  lines
}

fn started(max_gap_seconds: Int = 30) -> App {
  var app = App.new(Plant { ..sample_plant(), max_gap_seconds }, 0, eight)
  read_lines(edit app, log_of(ordinary, eight), eight)
  app
}

// Looks at the log once a second until `second`, and finds `lines` there at the last look.
fn App.look_until(edit self, second: Int, lines: Str = "") {
  while @watch.now + 1s < at(second) { read_lines(edit self, "", @watch.now + 1s) }
  read_lines(edit self, lines, at(second))
}

fn after_first_batch(upset: Upset) -> App {
  var app = started()
  app.look_until(20, upset.sets(1, 20))
  app
}

test "time over the line in the middle of a batch is counted" {
  var app = after_first_batch(long_upset)
  app.look_until(40, long_upset.sets(21, 40))
  expect app.watch.tally == Tally { over: 15s, under: 25s }
  expect app.watch.status().margin() == 1.10
}

test "a spike at the end of a batch counts only until the next batch corrects it" {
  spike = Upset { conditions: sticky, first: 20, last: 20 }
  var app = after_first_batch(spike)
  app.look_until(39)
  expect app.watch.tally == Tally { over: 19s, under: 20s }
  app.look_until(40, spike.sets(21, 40))
  expect app.watch.tally == Tally { over: 1s, under: 39s }
}

fn grouped_by_sensor(lines: Str) -> Text {
  Sensor.all
    .flat_map(sensor => lines.lines().filter(line => line.contains(",{sensor.name},")))
    .map(line => "{line}\n")
    .join("")
}

test "a batch may have all of one sensor's lines before the next sensor's" {
  var app = started()
  app.look_until(20, grouped_by_sensor(long_upset.sets(1, 20)))
  app.look_until(40, grouped_by_sensor(long_upset.sets(21, 40)))
  expect app.watch.tally == Tally { over: 15s, under: 25s }
}

test "time outside the curve in the middle of a batch is unknown" {
  cold = Upset { ..long_upset, conditions: Conditions { ..ordinary, outlet_temperature: 59 } }
  var app = after_first_batch(cold)
  app.look_until(40, cold.sets(21, 40))
  expect app.watch.tally == Tally { under: 25s, unknown: 15s }
}

test "a batch doesn't bring back time from before a reset" {
  var app = after_first_batch(long_upset)
  app.look_until(30)
  app.reset_tally()
  app.look_until(40, long_upset.sets(21, 40))
  expect app.watch.tally == Tally { over: 7s, under: 3s }
}

test "each moment of a batch is judged against the product of that moment" {
  var app = after_first_batch(long_upset)
  app.look_until(30)
  app.choose_product(whole_milk)
  app.look_until(40, long_upset.sets(21, 40))
  expect app.watch.tally == Tally { over: 8s, under: 32s }
}

test "a batch corrects only as far back as the gap" {
  var app = started()
  app.look_until(49)
  expect app.watch.tally == Tally { under: 30s, unknown: 19s }
  app.look_until(50, Upset { conditions: sticky, first: 10, last: 24 }.sets(1, 50))
  expect app.watch.tally == Tally { over: 5s, under: 45s }
}

test "a batch's lines are taken in order, so the later of two with one time wins" {
  var app = started()
  app.look_until(10, log_of(ordinary, at(4)) + log_of(sticky, at(4)))
  expect app.watch.tally == Tally { under: 4s, over: 6s }
}

fn feed_line(feed: Int, second: Int) -> Text { "{at(second)},feed,{feed}\n" }

test "the lines of a logger whose fast clock is put right count at once" {
  var app = started()
  for second in 1..=4 { app.look_until(second, log_of(ordinary, at(second + 20))) }
  for second in 5..=15 { app.look_until(second, log_of(sticky, at(second))) }
  expect app.watch.status().margin() == -1.03
  expect app.watch.tally == Tally { over: 10s, under: 5s }
}

test "with a long gap, one line that's dated ahead doesn't shut out the next" {
  var app = started(max_gap_seconds: 3600)
  app.look_until(1, feed_line(10_000, 3000))
  app.look_until(5, feed_line(12_000, 5))
  app.look_until(15)
  expect app.watch.status().margin() == -1.03
  expect app.watch.tally == Tally { over: 10s, under: 5s }
}

test "new lines count at once after the clock is set back by less than the gap" {
  var app = started()
  app.look_until(25, log_of(ordinary, at(25)))
  read_lines(edit app, log_of(sticky, at(5)), at(5))
  app.look_until(15)
  expect app.watch.status().margin() == -1.03
  expect app.watch.tally == Tally { over: 10s, under: 25s }
}

test "a line that replaces one from ahead doesn't count from before that one did" {
  var app = started()
  app.look_until(5, feed_line(10_000, 25))
  app.look_until(10, feed_line(12_000, 2))
  expect app.watch.tally == Tally { over: 5s, under: 5s }
}

test "an older line is ignored once the clock has reached its sensor's reading" {
  var app = started()
  for second in 1..=4 { app.look_until(second, log_of(ordinary, at(second))) }
  app.look_until(5, feed_line(12_000, 2))
  app.look_until(7)
  expect app.watch.status().margin() == 1.10
  expect app.watch.tally == Tally { under: 7s }
}

test "a logger that's an hour fast gives no margin from an hour ago" {
  var app = App.new(sample_plant(), 0, eight), log = ""
  for second in -600..=3600 by 10 {
    log.add(log_of(if second < 3000 { ordinary } else { sticky }, at(second)))
  }

  read_lines(edit app, log, eight)
  app.look_until(5)
  expect app.watch.status() == :unusable(:too_far_ahead(:feed))
  expect app.watch.tally == Tally { unknown: 5s } and app.notices.skipped?.count == 2499
}

test "after a line from too far ahead, the time is unknown until its sensor's next line" {
  var app = started()
  app.look_until(3, feed_line(12_000, 3600))
  expect app.watch.status() == :unusable(:too_far_ahead(:feed)) and app.notices.skipped?.count == 1
  app.look_until(8, feed_line(10_000, 8))
  app.look_until(10)
  expect app.watch.status().margin() == 1.10
  expect app.watch.tally == Tally { under: 5s, unknown: 5s }
}

test "a line that's ignored doesn't make up for one from too far ahead" {
  var app = started()
  app.look_until(3, feed_line(12_000, 3600) + feed_line(10_000, -1))
  app.look_until(8, feed_line(10_000, -1))
  expect app.watch.status() == :unusable(:too_far_ahead(:feed))
  expect app.watch.tally == Tally { under: 3s, unknown: 5s }
}

test "a line from too far ahead changes nothing in a batch, even one that's read in two parts" {
  upset = Upset { conditions: sticky, first: 5, last: 14 }
  (start, rest) = (upset.sets(1, 3) + feed_line(12_000, 3600), upset.sets(4, 20))
  var app = started()
  if each(false, true) {
    app.look_until(19, start)
    app.look_until(20, rest)
  } else {
    app.look_until(20, start + rest)
  }

  expect app.watch.status().margin() == 1.10
  expect app.watch.tally == Tally { over: 10s, under: 10s } and app.notices.skipped?.count == 1
}

test "a late line ends the unknown time at its own time" {
  var app = started()
  app.look_until(3, feed_line(10_000, 3600))
  app.look_until(10, feed_line(12_000, 6))
  expect app.watch.tally == Tally { under: 3s, unknown: 3s, over: 4s }
}

fn after_passing_over(lines: Str) -> Excerpt {
  Excerpt { lines: copy lines.bytes, follows_passed_over: true }
}

test "the lines on both sides of a part that's passed over count by their own times" {
  var app = started()
  found = [
    Excerpt { lines: long_upset.sets(1, 25).into_bytes() },
    after_passing_over(long_upset.sets(35, 100)),
  ]
  app.update(found, at(100))
  expect app.watch.status().margin() == 1.10 and app.notices.has_passed_over
  expect app.watch.tally == Tally { over: 5s, unknown: 10s, under: 85s }
}

test "a line that's ignored doesn't make up for a part that was passed over" {
  var app = started()
  app.update([after_passing_over(log_of(ordinary, at(-1)))], at(2))
  app.look_until(5)
  expect app.watch.status() == :unusable(:passed_over(:feed))
  expect app.watch.tally == Tally { unknown: 5s }
}

test "a part that's passed over corrects only as far back as the gap" {
  var app = started()
  app.look_until(39)
  app.update([after_passing_over(long_upset.sets(38, 40))], at(40))
  expect app.watch.tally == Tally { under: 12s, unknown: 28s }
}

test "a part that's passed over reaches back to the newest line, whatever else was withdrawn" {
  var app = started(max_gap_seconds: 3600)
  app.look_until(5, feed_line(10_000, 3000))  // This counts from when it's read.
  app.look_until(8, "noon,solids,48\n")
  app.update([after_passing_over(log_without_solids(at(6)))], at(10))
  expect app.watch.status() == :unusable(:damaged(:solids))
  expect app.watch.tally == Tally { under: 5s, unknown: 5s }
}

// A logger may put its fields in quotes, and end its lines with CR LF.
fn draw_line(edit rng: random.Rng, time: Str, sensor: Sensor, value: Number) -> Text {
  quote: Str = if rng.chance(0.3) { `"` } else { "" }
  fields = [Text(time), Text(sensor.name), "{value}"].map(field => "{quote}{field}{quote}")
  fields.join(",") + if rng.chance(0.3) { "\r" } else { "" }
}

test "however a line's beginning is damaged, it's counted and its sensor has no value" (seed: Int) {
  var rng = random.new(seed), app = App.new(sample_plant(), 0, eight)
  var known = List<Number?>.filled(7, none), damaged_count = 0
  for second in 1..=10 {
    time = "{at(second)}"
    var batch = ""
    for _ in 0..rng.below(12) {
      sensor = draw_sensor(edit rng)
      value = draw_value(edit rng, sensor)
      whole = draw_line(edit rng, time, sensor, value)
      line = match rng.below(10) {
        0 => "\x00".repeat(1 + rng.below(300)) + whole
        1 => draw_line(edit rng, time[..rng.below(time.size)], sensor, value)
        2 => Text(whole[1 + rng.below(whole.find_or_end(',') + 1)..])
        3 => {
          other = draw_sensor(edit rng)
          before = draw_line(edit rng, time, other, draw_value(edit rng, other))
          stump = before[..1 + rng.below(before.size)]
          if stump.count(",") == 2 { known[Int(other)] = none }
          stump + whole
        }
        else => whole
      }

      known[Int(sensor)] = if line == whole { value } else { none }
      if line != whole { damaged_count += 1 }
      batch.add("{line}\n")
    }

    read_lines(edit app, batch, at(second))
    expect Sensor.all.map(sensor => app.watch.latest.by_sensor.get(sensor)?.value) == known
    expect (app.notices.skipped?.count else 0) == damaged_count
  }
}
