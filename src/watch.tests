import ./balance { Conditions }
import ./reading { Sensor }
import ./samples { eight, ordinary, readings_of, skim }

const sticky = Conditions { ..ordinary, feed: 12_000 }

fn watching_skim() -> Watch {
  var watch = Watch.new(60s, eight)
  watch.choose(skim)
  watch
}

fn Watch.add_all(edit self, conditions: Conditions, time: Moment, now: Moment) {
  for each_reading in readings_of(conditions, time) { @add(each_reading, now) }
}

test "there's no margin until a product is chosen" {
  var watch = Watch.new(60s, eight)
  watch.add_all(ordinary, eight, eight)
  watch.tick(eight + 5s)
  expect watch.status() == :no_product and watch.tally == Tally { unknown: 5s }
  watch.choose(skim)
  expect watch.status().margin() == 1.10
}

test "time over the line stops being counted when the readings get too old" {
  var watch = watching_skim()
  watch.add_all(sticky, eight, eight)
  watch.tick(eight + 1h)
  expect watch.tally == Tally { over: 1m, unknown: 59m }
}

test "exactly on the line isn't over it, and outside the curve is unknown" {
  var watch = watching_skim()
  watch.add_all(Conditions { ..ordinary, feed: 11_032 }, eight, eight)
  watch.add_all(Conditions { ..sticky, outlet_temperature: 50 }, eight + 10s, eight + 10s)
  watch.tick(eight + 15s)
  expect watch.tally == Tally { under: 10s, unknown: 5s }
}

test "a backlog is counted by its own times" {
  var watch = watching_skim()
  watch.add_all(ordinary, eight, eight + 1h)
  watch.add_all(sticky, eight + 20s, eight + 1h)
  watch.add_all(ordinary, eight + 50s, eight + 1h)
  watch.tick(eight + 1h)
  expect watch.tally == Tally { under: 80s, over: 30s, unknown: 1h - 110s }
}

test "what was logged before the watch began isn't counted" {
  var watch = watching_skim()
  watch.add_all(sticky, eight - 50s, eight)
  watch.tick(eight + 5s)
  expect watch.tally == Tally { over: 5s }
}

test "a line from the future doesn't make the rest of a backlog count as unknown" {
  var watch = watching_skim()
  future = Reading { sensor: :feed, time: eight + 24h, value: 1 }
  expect watch.add(future, eight + 1h) fails :from_the_future
  watch.add_all(sticky, eight, eight + 1h)
  watch.tick(eight + 1h)
  expect watch.tally.over == 1m
}

test "counting goes on after the clock is set back" {
  var watch = watching_skim()
  watch.add_all(sticky, eight, eight)
  watch.tick(eight + 10s)
  watch.tick(eight - 1h)
  watch.add_all(sticky, eight - 1h, eight - 1h)
  watch.tick(eight - 1h + 5s)
  expect watch.tally == Tally { over: 15s }
}

test "the tally outlasts a change of product, but not a reset" {
  var watch = watching_skim()
  watch.add_all(sticky, eight, eight)
  watch.tick(eight + 10s)
  watch.choose(Product { ..skim, name: "Other" })
  expect watch.tally.over == 10s
  watch.reset_tally()
  expect watch.tally == Tally {}
}

type Seconds = Int where 0 <= it <= 70
type Scene = calm | damp | cold
type Step = wait(Seconds) | read_all(Scene) | refresh(Sensor) | break_down(Sensor)

test "the tally agrees with looking once a second" (steps: List<Step>) {
  var watch = watching_skim(), second = 0
  var scene = Scene.calm, read_at = Map<Sensor, Int>(), expected = Tally {}
  for step in steps {
    now = eight + 1s * second
    match step {
      :read_all(next) => {
        scene = next
        watch.add_all(conditions_in(scene), now, now)
        for sensor in Sensor.all { read_at[sensor] = second }
      }
      :refresh(sensor) => {
        watch.add(readings_of(conditions_in(scene), now)[Int(sensor)], now)
        read_at[sensor] = second
      }
      :break_down(sensor) => {
        watch.add(Reading { sensor, time: now, value: none }, now)
        _ = read_at.swap_remove(sensor)
      }
      :wait(seconds) => for _ in 0..seconds {
        second += 1
        is_fresh = read_at.count((_, time) => second - time <= 60) == 7
        match scene {
          :calm if is_fresh => expected.under += 1s
          :damp if is_fresh => expected.over += 1s
          else => expected.unknown += 1s
        }
      }
    }
  }

  watch.tick(eight + 1s * second)
  expect watch.tally == expected
}

table conditions_in(scene: Scene) -> Conditions {
  :calm => ordinary
  :damp => sticky
  :cold => Conditions { ..ordinary, outlet_temperature: 40 }
}
