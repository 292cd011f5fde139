import random
import ./balance { Conditions }
import ./curve { Point }
import ./reading { Sensor }
import ./samples { draw_sensor, eight, feed_reading, ordinary, readings_of, skim, sticky }
import ./units { AirRate, Celsius, FeedRate, Hectopascals, Percent, Solids, WeatherCelsius }

fn watching_skim() -> Watch {
  var watch = Watch.new(60s, eight)
  watch.choose(skim)
  watch
}

fn Watch.add_all(edit self, conditions: Conditions, time: Moment, now: Moment) {
  for each_reading in readings_of(conditions, time) { @add(each_reading, now) }
}

test "there's no margin until a product is chosen" {
  var watch = Watch.new(60s, eight)
  watch.add_all(ordinary, eight, eight)
  watch.tick(eight + 5s)
  expect watch.status() == :no_product and watch.tally == Tally { unknown: 5s }
  watch.choose(skim)
  expect watch.status().margin() == 1.10
}

test "time over the line stops being counted when the readings get too old" {
  var watch = watching_skim()
  watch.add_all(sticky, eight, eight)
  watch.tick(eight + 1h)
  expect watch.tally == Tally { over: 1m, unknown: 59m }
}

test "exactly on the line isn't over it, and outside the curve is unknown" {
  var watch = watching_skim()
  watch.add_all(Conditions { ..ordinary, feed: 11_032 }, eight, eight)
  watch.add_all(Conditions { ..sticky, outlet_temperature: 50 }, eight + 10s, eight + 10s)
  watch.tick(eight + 15s)
  expect watch.tally == Tally { under: 10s, unknown: 5s }
}

test "a backlog is counted by its own times" {
  var watch = watching_skim()
  watch.add_all(ordinary, eight, eight + 1h)
  watch.add_all(sticky, eight + 20s, eight + 1h)
  watch.add_all(ordinary, eight + 50s, eight + 1h)
  watch.tick(eight + 1h)
  expect watch.tally == Tally { under: 80s, over: 30s, unknown: 1h - 110s }
}

test "what was logged before the watch began isn't counted" {
  var watch = watching_skim()
  watch.add_all(sticky, eight - 50s, eight)
  watch.tick(eight + 5s)
  expect watch.tally == Tally { over: 5s }
}

test "a line from the future doesn't make the rest of a backlog count as unknown" {
  var watch = watching_skim()
  future = Reading { sensor: :feed, time: eight + 24h, value: 1 }
  expect watch.add(future, eight + 1h) == :too_far_ahead
  watch.add_all(sticky, eight, eight + 1h)
  watch.tick(eight + 1h)
  expect watch.tally.over == 1m
}

test "counting goes on after the clock is set back" {
  var watch = watching_skim()
  watch.add_all(sticky, eight, eight)
  watch.tick(eight + 10s)
  watch.tick(eight - 1h)
  watch.add_all(sticky, eight - 1h, eight - 1h)
  watch.tick(eight - 1h + 5s)
  expect watch.tally == Tally { over: 15s }
}

test "readings that the clock was set back from count once it's near them, with no look needed" {
  var watch = watching_skim()
  watch.add_all(sticky, eight, eight)
  watch.tick(eight - 70s)
  for _ in 0..each(0, 1, 139) { watch.tick(watch.now + 1s) }
  watch.tick(eight + 70s)
  expect watch.tally == Tally { over: 2m, unknown: 20s }
}

test "the tally outlasts a change of product, but not a reset" {
  var watch = watching_skim()
  watch.add_all(sticky, eight, eight)
  watch.tick(eight + 10s)
  watch.choose(Product { ..skim, name: "Other" })
  expect watch.tally.over == 10s
  watch.reset_tally()
  expect watch.tally == Tally {}
}

test "a line that's older than its sensor's latest corrects nothing" {
  var watch = watching_skim()
  watch.add_all(ordinary, eight, eight)
  watch.add(feed_reading(10_000, eight + 10s), eight + 10s)
  watch.tick(eight + 10s)
  watch.add(feed_reading(12_000, eight + 5s), eight + 20s)
  watch.tick(eight + 20s)
  expect watch.tally == Tally { under: 20s }
}

test "a line that's ahead of the clock counts from when it was read, even in a correction" {
  var watch = watching_skim()
  watch.add_all(ordinary, eight, eight)
  watch.add(feed_reading(12_000, eight + 25s), eight + 10s)
  watch.tick(eight + 20s)
  watch.add(Reading { sensor: :solids, time: eight + 1s, value: 48 }, eight + 30s)
  watch.tick(eight + 30s)
  expect watch.tally == Tally { under: 10s, over: 20s }
}

test "a late line isn't combined with a reading that was too far from it" {
  var watch = watching_skim()
  watch.add_all(ordinary, eight, eight)
  watch.add(feed_reading(12_000, eight + 70s), eight + 10s)
  watch.tick(eight + 30s)
  for late in readings_of(ordinary, eight + 5s) + readings_of(ordinary, eight + 25s) {
    if late.sensor is not :feed { watch.add(late, eight + 40s) }
  }

  watch.tick(eight + 40s)
  expect watch.tally == Tally { under: 10s, unknown: 15s, over: 15s }
}

test "a batch still corrects the time before a small step back of the clock" {
  var watch = watching_skim()
  watch.add_all(ordinary, eight, eight)
  watch.tick(eight + 30s)
  watch.tick(eight + 29s)
  watch.add(feed_reading(12_000, eight + 10s), eight + 40s)
  watch.add(feed_reading(10_000, eight + 25s), eight + 40s)
  watch.tick(eight + 40s)
  expect watch.tally == Tally { under: 26s, over: 15s }
}

test "with the longest gap, one line corrects a whole day" {
  set_time_limit(120s)
  var watch = Watch.new(24h, eight)
  watch.choose(skim)
  watch.add_all(ordinary, eight, eight)
  for second in 1..=86_400 {
    now = eight + 1s * second
    watch.add(feed_reading(if second % 3600 < 900 { 10_900 } else { 10_000 }, now), now)
    watch.tick(now)
  }

  expect watch.tally == Tally { under: 24h }
  watch.add(Reading { sensor: :solids, time: eight + 1h, value: 46 }, eight + 24h)
  watch.tick(eight + 24h)
  expect watch.tally == Tally { over: 15m * 23, under: 24h - 15m * 23 }
}

test "while every sensor is up to date, only the present is kept" {
  var watch = Watch.new(24h, eight)
  for second in 0..1000 {
    now = eight + 1s * second
    watch.add_all(ordinary, now, now)
    watch.tick(now)
  }

  expect watch.history.since(eight).size == 7
}

type Seconds = Int where 0 <= it <= 70
type Scene = calm | damp | cold
type Step = wait(Seconds) | read_all(Scene) | refresh(Sensor) | break_down(Sensor)

test "the tally agrees with looking once a second" (steps: List<Step>) {
  var watch = watching_skim(), second = 0
  var scene = Scene.calm, read_at = Map<Sensor, Int>(), expected = Tally {}
  for step in steps {
    now = eight + 1s * second
    match step {
      :read_all(next) => {
        scene = next
        watch.add_all(conditions_in(scene), now, now)
        for sensor in Sensor.all { read_at[sensor] = second }
      }
      :refresh(sensor) => {
        watch.add(readings_of(conditions_in(scene), now)[Int(sensor)], now)
        read_at[sensor] = second
      }
      :break_down(sensor) => {
        watch.add(Reading { sensor, time: now, value: none }, now)
        _ = read_at.swap_remove(sensor)
      }
      :wait(seconds) => for _ in 0..seconds {
        second += 1
        is_fresh = read_at.count((_, time) => second - time <= 60) == 7
        match scene {
          :calm if is_fresh => expected.under += 1s
          :damp if is_fresh => expected.over += 1s
          else => expected.unknown += 1s
        }
      }
    }
  }

  watch.tick(eight + 1s * second)
  expect watch.tally == expected
}

table conditions_in(scene: Scene) -> Conditions {
  :calm => ordinary
  :damp => sticky
  :cold => Conditions { ..ordinary, outlet_temperature: 40 }
}

// The feed has been `before` for a minute, and it's waited for for 10 seconds.
fn steady_at(before: Number) -> Watch {
  var watch = Watch.new(30s, eight, settle_time: 10s)
  watch.add(feed_reading(before, eight - 1m), eight)
  watch
}

fn Watch.is_settling_at(edit self, now: Moment) -> Bool {
  @tick(now)
  @is_settling()
}

test "it's settling if the feed differed by more than 2% of what it is now" {
  (before, present, expected): (Number, Number, Bool) = each(
    (9180, 9000, false),
    (9180.01, 9000, true),
    (8820, 9000, false),
    (8819.99, 9000, true),
    (0.01, 0, true),
    (0, 0, false),
  )
  var watch = steady_at(before)
  watch.add(feed_reading(present, eight), eight)
  expect watch.is_settling_at(eight + 10s - 1us) == expected
  expect not watch.is_settling_at(eight + 10s)
}

test "small steps add up, and a spike in a late batch counts from its own time" {
  var watch = steady_at(9000)
  for second, value in each([9100, 9200, 9300], [9000, 12_000, 9000]) {
    watch.add(feed_reading(Number(value), eight + 1s * second), eight + 5s)
  }

  expect watch.is_settling_at(eight + 9s) and not watch.is_settling_at(eight + 12s)
}

test "setting the clock back neither ends the settling nor starts it again" {
  var watch = steady_at(8000)
  watch.add(feed_reading(9000, eight + 1s), eight + 1s)
  watch.tick(eight + 5s)
  back = eight + 5s - each(1s, 8s, 1h)
  if each(false, true) { watch.add(feed_reading(9000, back), back) }
  expect watch.is_settling_at(back) and watch.is_settling_at(back + 5.9s)
  expect not watch.is_settling_at(back + 6s)
}

test "a value is held no longer once the feed has none" {
  var watch = steady_at(8000)
  watch.add(Reading { sensor: :solids, time: eight, value: 48 }, eight)
  match each(0..4) {
    0 => watch.add(Reading { sensor: :feed, time: eight, value: none }, eight)
    1 => watch.add(feed_reading(8000, eight + 1h), eight)
    2 => watch.add_damaged(:feed, eight)
    else => watch.pass_over(eight + 3s)
  }

  watch.add(feed_reading(9000, eight + 5s), eight + 5s)
  expect watch.is_settling_at(eight + 9s) and not watch.is_settling_at(eight + 10s)
}

// The tests below draw a plant's lines from a seed, with a short gap so that it often matters.
const gap_seconds = 5
const gap = 1s * gap_seconds

// Its powder is under the line at the sticky feed too, unless another reading adds to it.
const hardy = Product {
  ..skim,
  name: "Hardy",
  curve: [Point { temperature: 60, humidity: 33 }, Point { temperature: 80, humidity: 17 }],
}

// Any one of these readings changes the margin.
const upset = Conditions {
  feed: 12_000,
  solids: 40,
  airflow: 120_000,
  outlet_temperature: 59,
  weather_temperature: 28,
  weather_humidity: 80,
  pressure: 1100,
}

fn draw_reading(edit rng: random.Rng, sensor: Sensor, time: Moment) -> Reading {
  if rng.chance(0.02) { return Reading { sensor, time, value: none } }
  readings_of(if rng.chance(0.15) { upset } else { ordinary }, time)[Int(sensor)]
}

// Returns the lines that are due, with the sensors mixed at random and each one's own in order.
fn take_batch(
  edit rng: random.Rng,
  edit buffers: List<List<Reading>>,
  now: Moment,
) -> List<Reading> {
  var due = List<List<Reading>>(), batch = List<Reading>()
  for edit buffer in buffers {
    if buffer.first() is some(oldest) and (now - oldest.time >= gap or rng.chance(0.05)) {
      due.push(replace(edit buffer, []))
    }
  }

  while not due.is_empty() {
    batch.push(due[rng.below(due.size)].remove(0))
    due.retain(lines => not lines.is_empty())
  }

  batch
}

test "lines that are read within the gap give the times that they'd give if none were late" (
  seed: Int,
) {
  var rng = random.new(seed), buffers = List.filled(7, List<Reading>())
  var prompt = Watch.new(gap, eight), late = Watch.new(gap, eight)
  for quarter in 0..=260 {
    now = eight + 250ms * quarter

    // The sensors stop for the last gap, so that all of their lines get in.
    for sensor in Sensor.all {
      if quarter <= 240 and rng.chance(0.2) {
        new = draw_reading(edit rng, sensor, now)
        prompt.add(new, now)
        buffers[Int(sensor)].push(new)
      }
    }

    for new in take_batch(edit rng, edit buffers, now) { late.add(new, now) }
    prompt.tick(now)
    late.tick(now)
    if rng.chance(0.05) {
      product = if rng.chance(0.5) { skim } else { hardy }
      prompt.choose(product)
      late.choose(product)
    }

    if rng.chance(0.005) {
      prompt.reset_tally()
      late.reset_tally()
    }

    if buffers.all(buffer => buffer.is_empty()) { expect late.tally == prompt.tally }
  }

  expect late.tally == prompt.tally and late.status() == prompt.status()
}

// A slow watch, written from the rules in README.md and NOTES.md. It keeps every line and every
// second, and judges all the seconds that are in reach again whenever it looks at the log.
data Model {
  now: Moment = eight,
  product: Product? = none,
  lines: List<UsedLine> = [],
  seconds: List<Second> = [],
}

data UsedLine { reading: Reading, from: Moment, is_kept: Bool = true }

data Second {
  start: Moment,
  product: Product?,
  counts_as: Tally = Tally {},
  is_final: Bool = false,
}

type Logged = line(Reading) | damaged(Sensor) | passed_over

fn Model.withdraw(edit self, sensor: Sensor, from: Moment) {
  @lines.push(UsedLine {
    reading: Reading { sensor, time: from, value: none },
    from,
    is_kept: false,
  })
}

fn Model.add(edit self, new: Reading, now: Moment) {
  if new.time - now > gap { return @withdraw(new.sensor, now) }
  var from = min(new.time, now)
  if @lines.last_where(line => line.is_kept and line.reading.sensor == new.sensor) is some(held) {
    if new.time < held.reading.time and held.reading.time <= now { return }
    from = max(from, held.from)
  }

  @lines.push(UsedLine { reading: new, from })
}

fn Model.look(edit self, batch: [Logged], now: Moment) {
  // If the clock was set back, the seconds that it repeats are over, and their lines have been
  // read.
  for edit second in @seconds {
    if second.start >= now or second.start < now - gap { second.is_final = true }
  }

  for edit line in @lines { line.from = min(line.from, now) }
  for logged in batch {
    match logged {
      :line(new) => @add(new, now)
      :damaged(sensor) => @withdraw(sensor, now)
      :passed_over => {
        newest = @lines.filter(line => line.is_kept).map(line => line.from).max() else continue
        for sensor in Sensor.all { @withdraw(sensor, newest) }
      }
    }
  }

  while @now < now {
    @seconds.push(Second { start: @now, product: @product })
    @now += 1s
  }

  @now = now
  for edit second in @seconds {
    if second.is_final { continue }
    second.counts_as = judge(second, @lines)
    second.is_final = second.start < now - gap
  }
}

fn judge(second: Second, lines: [UsedLine]) -> Tally {
  unknown = Tally { unknown: 1s }
  var values = List<Number>(), times = List<Moment>()
  for sensor in Sensor.all {
    line = lines.last_where(line => line.reading.sensor == sensor and line.from <= second.start)
      else return unknown
    if not line.is_kept { return unknown }
    values.push(line.reading.value else return unknown)
    times.push(line.reading.time)
  }

  times.append([second.start, second.start + 1s])
  if times.any(first => times.any(other => other - first > gap)) { return unknown }
  conditions = Conditions {
    feed: FeedRate(values[0]),
    solids: Solids(values[1]),
    airflow: AirRate(values[2]),
    outlet_temperature: Celsius(values[3]),
    weather_temperature: WeatherCelsius(values[4]),
    weather_humidity: Percent(values[5]),
    pressure: Hectopascals(values[6]),
  }

  product = second.product else return unknown
  points = margin.assess(conditions, product).margin() else return unknown
  if points < 0 { Tally { over: 1s } } else { Tally { under: 1s } }
}

fn Model.tally(self) -> Tally {
  Tally {
    under: 1s * @seconds.count(second => second.counts_as.under > 0s),
    over: 1s * @seconds.count(second => second.counts_as.over > 0s),
    unknown: 1s * @seconds.count(second => second.counts_as.unknown > 0s),
  }
}

fn Model.feed_at(self, time: Moment) -> Number? {
  line = try @lines.last_where(line => line.reading.sensor is :feed and line.from <= time)
  if line.is_kept { line.reading.value } else { none }
}

fn Model.is_settling(self, settle_seconds: Int) -> Bool {
  present = @feed_at(@now) else return false
  for ago in 0..=settle_seconds {
    held = @feed_at(@now - 1s * ago) else continue
    if (F64(held) - F64(present)).abs() > 0.02 * F64(present) { return true }
  }

  false
}

// Most lines are a little late. Some are later than the gap, and some are ahead of the clock.
fn draw_batch(edit rng: random.Rng, now: Moment) -> List<Logged> {
  var batch = List<Reading>()
  for _ in 0..rng.below(30) {
    age = if rng.chance(0.95) { rng.below(gap_seconds) } else { rng.below(24) - 8 }
    batch.push(draw_reading(edit rng, draw_sensor(edit rng), now - 1s * age))
  }

  if rng.chance(0.7) { batch.sort_by(new => (Int(new.sensor), new.time)) }
  var logged = batch.map(new => Logged.line(new))
  while rng.chance(0.2) {
    loss: Logged = if rng.chance(0.5) { :passed_over } else { :damaged(draw_sensor(edit rng)) }
    logged.insert(rng.below(logged.size + 1), loss)
  }

  logged
}

fn Watch.look(edit self, batch: [Logged], now: Moment) {
  for logged in batch {
    match logged {
      :line(new) => @add(new, now)
      :damaged(sensor) => @add_damaged(sensor, now)
      :passed_over => @pass_over(now)
    }
  }

  @tick(now)
}

test "the times agree with a slow model, whenever the lines come and whatever the clock does" (
  seed: Int,
) {
  var rng = random.new(seed), watch = Watch.new(gap, eight), model = Model {}
  for _ in 0..40 {
    now = watch.now
      + 1s * match rng.below(20) {
        0 => -rng.below(10)  // The clock is set back.
        1 => rng.below(15)   // The program is suspended.
        else => rng.below(3)
      }

    batch = if rng.chance(0.5) { draw_batch(edit rng, now) } else { [] }
    watch.look(batch, now)
    model.look(batch, now)
    expect watch.tally == model.tally()

    if rng.chance(0.2) {
      product = if rng.chance(0.5) { skim } else { hardy }
      watch.choose(product)
      model.product = product
    }

    if rng.chance(0.03) {
      watch.reset_tally()
      model.seconds.clear()
    }
  }
}

test "settling agrees with the slow model, whenever the lines come" (seed: Int) {
  var rng = random.new(seed)
  settle_seconds = rng.below(3 * gap_seconds)
  var watch = Watch.new(gap, eight, 1s * settle_seconds), model = Model {}
  for _ in 0..40 {
    now = watch.now + 1s * rng.below(if rng.chance(0.05) { 15 } else { 3 })
    batch = if rng.chance(0.5) { draw_batch(edit rng, now) } else { [] }
    watch.look(batch, now)
    model.look(batch, now)
    if rng.chance(0.1) { watch.choose(hardy) }
    if rng.chance(0.1) { watch.reset_tally() }
    expect watch.is_settling() == model.is_settling(settle_seconds)
  }
}
