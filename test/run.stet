// Runs the built program, PROGRAM, on a terminal of its own with real files, and checks what it
// draws. Whole screens are tested with a ui.Session.
import exec
import io
import net
import settings
import tasks
import extra/tui

const fixed_heat = `"fixed_heat":{"feed_temperature":70,"settle_seconds":3600},`

// `points` is the curve, as JSON objects.
fn save_plant(points: [Text], more_settings: Str = "") {
  product = `{"name":"Skim milk","powder_moisture":4,"curve":[` + points.join(",") + "]}"
  start = `{"dryer":"Test","max_gap_seconds":86400,` + more_settings
  io.save("plant.json", start + `"products":[` + product + "]}")
}

type Percent = Decimal(2)

fn point(temperature: F64, humidity: Percent) -> Text {
  "\{\"temperature\":{temperature.to_fixed(2)},\"humidity\":{humidity}}"
}

// Returns a line from each sensor.
fn readings(feed: Int) -> Text { lines_at(Clock.now(), feed).join("") }

fn lines_at(time: Moment, feed: Int) -> List<Text> {
  values = [
    "feed,{feed}",
    "solids,48",
    "airflow,140000",
    "outlet_temperature,80",
    "weather_temperature,20",
    "weather_humidity,50",
    "pressure,1013.25",
  ]
  values.map(value => "{time},{value}\n")
}

fn set_without_solids(time: Moment) -> Text {
  lines_at(time, 10_000).filter(line => not line.contains("solids")).join("")
}

// Plays the program's output on `screen`, which is a terminal emulator, until that shows `text`.
fn wait_for(terminal: net.Conn, edit screen: tui.Pane, text: Str) {
  start = Clock.monotonic()
  while not screen.frame(0).text().contains(text) {
    output = tasks.limit_waits(20s, () => terminal.next()) catch _ { none }
    if output is some(bytes) and Clock.monotonic() - start < 20s {
      _ = screen.push(bytes)
    } else {
      panic("it didn't show {text}, but {screen.frame(0).text()}")
    }
  }
}

// Starts the program on plant.json and log.csv, runs `script`, and then quits it.
fn while_running<E>(script: fn(net.Conn, edit tui.Pane) fails E) {
  program = settings.program("PROGRAM") else panic("PROGRAM isn't set")
  options = exec.Start {
    input: :terminal,
    output: :terminal,
    rows: 24,
    columns: 80,
    input_permit: exec.any_input(),
  }

  :started(child) =
    exec.start("{program} plant.json log.csv", options) else panic("it didn't start")
  terminal = Exec.stream(child, :input) else panic("it has no terminal")
  var screen = tui.Pane.new(80, 24, 0)
  script(terminal, edit screen)
  terminal.add("q".bytes)

  // Read to the end, since it can't end while the terminal's buffer is full.
  while tasks.limit_waits(10s, () => terminal.next()) is not none {}
  if not exec.wait_for_end(child) is :exited(0) { panic("it didn't end cleanly") }
}

fn follow_a_log_that_appears_and_is_rotated() {
  save_plant([point(70.0, 22), point(80.0, 15)])
  while_running((terminal, edit screen) => {
    wait_for(terminal, edit screen, "Can't read the log")
    io.append_lines("log.csv", readings(feed: 10_000))
    wait_for(terminal, edit screen, "UNDER THE LINE   Margin +1.10 %RH")

    io.rename("log.csv", "old.csv")
    io.append_lines("log.csv", readings(feed: 12_000))
    wait_for(terminal, edit screen, "OVER THE LINE   Margin -1.03 %RH")
  })
}

// It has a point at every temperature that can be read.
fn largest_curve() -> List<Text> {
  List.filled_by(25_001, at => point(F64(at - 5000) / 100.0, 15))
}

// The log has 60 MB.
fn follow_a_long_log_with_the_largest_curve() {
  save_plant(largest_curve())
  io.save("log.csv", readings(feed: 12_000).repeat(200_000) + readings(feed: 10_000))
  while_running((terminal, edit screen) => {
    wait_for(terminal, edit screen, "UNDER THE LINE   Margin +1.10 %RH")
    io.append_lines("log.csv", readings(feed: 10_000).repeat(50_000) + readings(feed: 12_000))
    wait_for(terminal, edit screen, "OVER THE LINE   Margin -1.03 %RH")
    terminal.add("z".bytes)
    wait_for(terminal, edit screen, "close up")
  })
}

// The batch has nearly 4 MiB, a sensor at a time. It's over the line for 1.5 s, which rounds up.
fn correct_the_times_from_the_largest_batch() {
  save_plant(largest_curve())
  io.save("log.csv", readings(feed: 10_000))
  while_running((terminal, edit screen) => {
    wait_for(terminal, edit screen, "UNDER THE LINE")
    start = Clock.now()
    _ = tasks.sleep(2s)
    sets = List.filled_by(
      12_001,
      at => lines_at(start + 125us * at, if at < 12_000 { 12_000 } else { 10_000 }),
    )
    var batch = ""
    for sensor in 0..7 {
      for set in sets { batch.add(set[sensor]) }
    }

    io.append_lines("log.csv", batch)
    wait_for(terminal, edit screen, "Over the line      0:00:02")
  })
}

// The logs are saved whole, so that no look can find half of a batch.
fn pass_over_a_backlog_with_one_solids_line() {
  save_plant(largest_curve())
  first = readings(feed: 10_000)
  io.save("log.csv", first)
  while_running((terminal, edit screen) => {
    wait_for(terminal, edit screen, "UNDER THE LINE")
    solids = "{Clock.now()},solids,40\n"
    others = set_without_solids(Clock.now())
    io.save("log.csv", first + solids + others.repeat(6_000_000 / others.size))
    wait_for(terminal, edit screen, "UNKNOWN   Feed solids may have had a line passed over")
    wait_for(terminal, edit screen, "Part of the log was passed over")
    io.append_lines("log.csv", solids)
    wait_for(terminal, edit screen, "OVER THE LINE   Margin -0.68 %RH")
  })
}

// In nearly 4 MiB, every other line withdraws the feed's value, and the next one takes that back.
fn skip_half_of_the_largest_batch() {
  save_plant(largest_curve())
  var log = lines_at(Clock.now() - 1h, 10_000).join("")
  start = Clock.now() - 1m
  for at in 0..52_000 {
    log.add("{start + 48h},feed,10000\n{start + 1ms * at},feed,12000\n")
  }

  io.save("log.csv", log)
  while_running((terminal, edit screen) => {
    wait_for(terminal, edit screen, "OVER THE LINE   Margin -1.03 %RH")
    wait_for(terminal, edit screen, "Skipped 52,000 lines")
  })
}

// The solids are at the start of nearly 4 MiB. The copy's other lines are old, and aren't counted.
fn correct_the_start_of_the_largest_copy() {
  save_plant(largest_curve())
  start = Clock.now() - 1m
  others = List.filled_by(15_000, at => set_without_solids(start + 1ms * at)).join("")
  io.save("log.csv", "{start},solids,48\n" + others)
  while_running((terminal, edit screen) => {
    wait_for(terminal, edit screen, "UNDER THE LINE   Margin +1.10 %RH")
    corrected = "{start},solids,40\n" + others
    io.save("log.csv", corrected)
    wait_for(terminal, edit screen, "OVER THE LINE   Margin -0.68 %RH")
    io.save("log.csv", corrected + others)
    wait_for(terminal, edit screen, "Skipped 89,994 lines. The last: it was older")
  })
}

// In nearly 4 MiB, every line is written onto the end of one that was cut short.
fn damage_all_of_the_largest_batch() {
  save_plant(largest_curve())
  io.save("log.csv", readings(feed: 10_000))
  while_running((terminal, edit screen) => {
    wait_for(terminal, edit screen, "UNDER THE LINE")
    now = Clock.now()
    io.append_lines("log.csv", "{now},pressure,10{now},feed,12000\n".repeat(53_000))
    wait_for(terminal, edit screen, "UNKNOWN   Feed had a damaged line")
    wait_for(terminal, edit screen, "Skipped 53,000 lines")
  })
}

fn large_dryer(feed: Int) -> Text { readings(feed).replace("airflow,140000", "airflow,10000000") }

// Each key comes with new readings, so that the highest feed is never the one from before.
fn step_a_trial(
  terminal: net.Conn,
  edit screen: tui.Pane,
  feed: Int,
  keys: Int,
  time_limit: Duration,
) {
  terminal.add("t500000\r".bytes)
  start = Clock.monotonic()
  for step in 1..=keys {
    io.append_lines("log.csv", large_dryer(feed - step))
    terminal.add("\x1b[A".bytes)
    wait_for(terminal, edit screen, "TRIAL of {(500_000 + 100 * step).with_commas()} kg/h")
  }

  taken = Clock.monotonic() - start
  if taken > time_limit { panic("{keys} keys took {taken}") }
}

// The log has nearly 4 MiB of feed values, all of them within the time to settle.
fn advise_a_large_dryer() {
  save_plant([point(60.0, 30), point(70.0, 22), point(80.0, 15), point(95.0, 7.5)], fixed_heat)
  start = Clock.now() - 50m
  feeds = List.filled_by(100_000, at => "{start + 30ms * at},feed,{600_000 + at % 1000}\n")
  io.save("log.csv", feeds.join("") + large_dryer(600_000))
  while_running((terminal, edit screen) => {
    wait_for(terminal, edit screen, "725,664 kg/h at 66.90 °C, lowest 461,802")
    step_a_trial(terminal, edit screen, feed: 600_000, keys: 50, time_limit: 5s)
    io.append_lines("log.csv", large_dryer(620_000))
    wait_for(terminal, edit screen, "unknown. The dryer is settling")
  })
}

// The search is slowest when every hundredth of a degree starts a new run.
fn zigzag_curve() -> List<Text> {
  List.filled_by(25_001, at => point(F64(at - 5000) / 100.0, if at % 2 == 0 { 0 } else { 100 }))
}

fn advise_with_the_most_runs() {
  save_plant(zigzag_curve(), fixed_heat)
  io.save("log.csv", large_dryer(1_000_000))
  while_running((terminal, edit screen) => {
    wait_for(terminal, edit screen, "970,447 kg/h")
    step_a_trial(terminal, edit screen, feed: 1_000_000, keys: 10, time_limit: 20s)
  })
}

fn advise_a_large_pump() {
  points = [point(60.0, 30), point(70.0, 22), point(80.0, 15), point(95.0, 7.5)]
  save_plant(points, fixed_heat + `"feed_step":2500,`)
  io.save("log.csv", large_dryer(600_000))
  while_running((terminal, edit screen) => {
    wait_for(terminal, edit screen, "725,000 kg/h at 66.96 °C, lowest 462,500")
    terminal.add("t999999\r\x1b[A".bytes)
    wait_for(terminal, edit screen, "TRIAL of 1,000,000 kg/h")
  })
}

// None of its runs is as long as a step, and the longest has no setting in it.
fn advise_the_largest_step_with_the_most_runs() {
  save_plant(zigzag_curve(), fixed_heat + `"feed_step":10000,`)
  io.save("log.csv", large_dryer(1_000_000))
  while_running((terminal, edit screen) => {
    wait_for(terminal, edit screen, "none. The longest run of safe rates has no pump setting")
  })
}

fn main() {
  follow_a_log_that_appears_and_is_rotated()
  follow_a_long_log_with_the_largest_curve()
  correct_the_times_from_the_largest_batch()
  pass_over_a_backlog_with_one_solids_line()
  skip_half_of_the_largest_batch()
  correct_the_start_of_the_largest_copy()
  damage_all_of_the_largest_batch()
  advise_a_large_dryer()
  advise_with_the_most_runs()
  advise_a_large_pump()
  advise_the_largest_step_with_the_most_runs()
}
