// These tests run the real main on a fake terminal. Time is simulated, so waiting takes no time.
import sim
import sockets { FakeSignals }
import system { FakeDisk, FakeEnv, FakeLog, FakeStdin, FakeStdout }
import tasks
import unix { FakeTerminal }
import ./balance { Conditions }
import ./machine { foot, terminal_text }
import ./samples {
  half_a_minute_over, log_of, log_without_solids, ordinary, plant_json, plant_json_with,
  sample_plant, sticky,
}

with Env = FakeEnv { vars: Map(), arguments: ["plant.json", "log.csv", "--product", "Skim milk"] },
  Fs, Disk, FileInfo, FileControl = disk_with_plant(),
  Log = FakeLog.new(),
  Signals = FakeSignals.new(),
  Stdin = FakeStdin { input: [], stays_open: true },
  Stdout, Console = FakeStdout.new(),
  Terminal = FakeTerminal.new()

fn disk_with_plant() -> FakeDisk {
  var disk = FakeDisk.new()
  disk.files["plant.json"] = copy plant_json
  disk
}

fn next_screen() -> Text { screen_in(1s) }

// Returns what the terminal shows after `delay`.
fn screen_in(delay: Duration) -> Text {
  _ = tasks.sleep(delay)
  terminal_text(Stdout.out)
}

// Runs `script` while main runs, and then quits.
fn while_running(script: concurrent fn()) {
  run_as_written()  // If the q were lost, the program would rightly keep running.
  Stdin.after(2m, "q")
  (exit_code, _) = tasks.all(() => main(), () => script())
  expect exit_code == 0 and Terminal.mode is :normal
}

fn write(lines: Str) { Fs.files.get_or_insert("log.csv", []).extend(lines) }

fn log_now(conditions: Conditions) { write(log_of(conditions, Clock.now())) }

test "the screen follows the log, and is unknown once the logger stops" {
  log_now(ordinary)
  while_running(() => {
    expect next_screen().contains("UNDER THE LINE   Margin +1.10 %RH")
    log_now(sticky)
    expect next_screen().contains("OVER THE LINE   Margin -1.03 %RH")
    _ = tasks.sleep(27s)
    expect next_screen().contains("OVER THE LINE")
    _ = tasks.sleep(1s)
    expect next_screen().contains("UNKNOWN   Feed is too old")
  })
}

test "the first frame already has the log's readings" {
  log_now(ordinary)
  while_running(() => {
    expect next_screen().contains("UNDER THE LINE") and not Stdout.out.contains("UNKNOWN")
  })
}

test "time over the line is counted by the clock, and shown" {
  log_now(sticky)
  while_running(() => {
    _ = tasks.sleep(39.5s)
    screen = next_screen()
    expect screen.contains("Over the line      0:00:30")
    expect screen.contains("Under the line     0:00:00")
    expect screen.contains("Unknown            0:00:10")
  })
}

test "a batch that's written just before the log is rotated is still counted" {
  start = Clock.now()
  log_now(ordinary)
  while_running(() => {
    _ = tasks.sleep(20.1s)
    upset = log_of(sticky, start + 2s)
    Fs.files["log.csv"].extend(upset + log_of(ordinary, start + 17s))
    io.rename("log.csv", "old.csv") catch e { panic("{e}") }
    log_now(ordinary)
    expect next_screen().contains("Over the line      0:00:15")
  })
}

// A place is just before or just after the program asks the time. A suspension anywhere else is
// like one at the place before it, if the read that's under way sees the new lines, or else the
// next.
type Places = Int where 1 <= it <= 12

// Suspends the program for half a minute over the line, after each of these numbers of places.
type Suspensions { places: List<Int>, lost: Duration = 0s }

fn Suspensions.pass_a_place(edit self) {
  edit left = @places.first() else return
  left -= 1
  if left > 0 { return }
  _ = @places.remove(0)
  write(half_a_minute_over(Clock.now() + @lost))
  @lost += 30s
}

Suspensions is Clock {
  forward monotonic, monotonic_micros

  fn now(edit self) -> Moment {
    @pass_a_place()
    time = Clock.now() + @lost
    @pass_a_place()
    time
  }
}

test "the times are the same wherever suspensions begin" (first: Places, more: List<Places>) {
  Fs.files["plant.json"] = plant_json_with("max_gap_seconds", "5")
  log_now(ordinary)
  var state = start(cli.read<Options>("stickwatch"))
  places = [Int(first)] + more.first_items(2).map(count => Int(count))
  tasks.cancel_when(
    () => with Clock = Suspensions { places } {
      for _ in 0..places.sum() / 2 + 2 {
        _ = tasks.sleep(poll_interval)
        poll(edit state)
        expect state.app.log_failure is none and state.app.notices.skipped is none
      }
    },
    () => log_reader.serve("log.csv"),
  )

  tally = state.app.watch.tally
  expect tally.over == 30s * places.size and tally.unknown == 0s
  expect state.app.watch.status().margin() == 1.10
}

test "the screen carries on even if it's suspended during every read" {
  log_now(ordinary)
  var state = start(cli.read<Options>("stickwatch"))
  tasks.cancel_when(
    () => with Clock = Suspensions { places: List.filled(100, 1) } { poll(edit state) },
    () => log_reader.serve("log.csv"),
  )

  expect state.app.watch.tally.over > 0s and state.app.watch.now < Clock.now() + 30s * 100
}

const passed_over_notice = "Part of the log was passed over"

test "a backlog that's passed over doesn't leave an old value in the margin" {
  set_time_limit(120s)
  sim.set_max_delay(0ms)  // The times are whole seconds only if a read takes no time.
  Fs.files["plant.json"] = plant_json_with("max_gap_seconds", "86400")
  start = Clock.now()
  others = log_without_solids(start + 2s)
  log_now(ordinary)
  Stdin.after(10.5s, "ry")
  while_running(() => {
    // Each write comes just before the look that finds it.
    _ = tasks.sleep(1.9s)
    Fs.files["log.csv"].extend("{start + 2s},solids,40\n" + others.repeat(6_000_000 / others.size))
    after_backlog = next_screen()
    expect after_backlog.contains("UNKNOWN   Feed solids may have had a line passed over")
    expect after_backlog.contains("Highest feed: unknown")
    expect after_backlog.contains(passed_over_notice)

    _ = tasks.sleep(3s)
    Fs.files["log.csv"].extend("{start + 6s},solids,40\n")
    _ = tasks.sleep(3.2s)
    after_solids = next_screen()
    expect after_solids.contains("OVER THE LINE   Margin -0.68 %RH")
    expect after_solids.contains("Over the line      0:00:04")
    expect after_solids.contains("Under the line     0:00:00")
    expect after_solids.contains("Unknown            0:00:06")
    expect after_solids.contains(passed_over_notice)
    expect not next_screen().contains(passed_over_notice)
  })
}

test "the time of a backlog that's passed over is unknown" {
  set_time_limit(120s)
  sim.set_max_delay(0ms)  // The times are whole seconds only if a read takes no time.
  Fs.files["plant.json"] = plant_json_with("max_gap_seconds", "86400")
  start = Clock.now()
  var batch = ""
  for second in 1..=20 {
    set = log_of(sticky, start + 1s * second)
    batch.add(set.repeat(if second == 10 { (5 << 20) / set.size } else { 1 }))
  }

  log_now(ordinary)
  while_running(() => {
    _ = tasks.sleep(19.9s)
    write(batch)
    screen = screen_in(200ms)
    expect screen.contains("OVER THE LINE   Margin -1.03 %RH")
      and foot(screen) == passed_over_notice
    expect screen.contains("Under the line     0:00:00")
    expect screen.contains("Over the line      0:00:10")
    expect screen.contains("Unknown            0:00:10")
  })
}

fn rename_over_log(contents: Str) {
  Fs.files["copy.csv"] = copy contents.bytes
  io.rename("copy.csv", "log.csv") catch e { panic("{e}") }
}

test "a long log at the start gives a margin and no notice, and so does a copy that adds to it" {
  set_time_limit(120s)
  log = List.filled_by(22_001, at => log_of(ordinary, Clock.now() - 1s * (22_000 - at))).join("")
  expect log.size > 5 << 20
  Fs.files["log.csv"] = copy log.bytes
  while_running(() => {
    screen = next_screen()
    expect screen.contains("UNDER THE LINE   Margin +1.10 %RH") and foot(screen) == ""

    rename_over_log(log + log_of(sticky, Clock.now()))
    after_copy = next_screen()
    expect after_copy.contains("OVER THE LINE   Margin -1.03 %RH") and foot(after_copy) == ""
    expect after_copy.contains("Unknown            0:00:00")
  })
}

test "a corrected copy that's renamed over the log is read" {
  set_time_limit(120s)
  solids = "{Clock.now()},solids,48.00\n"
  log = solids + log_without_solids(Clock.now()).repeat(each(30, 3000))
  Fs.files["log.csv"] = copy log.bytes
  while_running(() => {
    expect next_screen().contains("Margin +1.10 %RH")
    rename_over_log(log.replace("solids,48", "solids,40"))
    screen = next_screen()
    expect screen.contains("OVER THE LINE   Margin -0.68 %RH")
    expect screen.contains("Highest feed: 9,456 kg/h") and foot(screen) == ""
  })
}

test "a line that's cut short doesn't hide the one that's written onto its end" {
  log_now(ordinary)
  while_running(() => {
    write("{Clock.now()},pressure,10")
    expect next_screen().contains("Margin +1.10 %RH")
    log_now(sticky)
    screen = next_screen()
    expect screen.contains("UNKNOWN   Feed had a damaged line")
    expect screen.contains("Highest feed: unknown") and foot(screen).starts_with("Skipped 1 line.")

    write("{Clock.now()},feed,12000\n")
    expect next_screen().contains("OVER THE LINE   Margin -1.03 %RH")
  })
}

test "lines that are older than their sensors' last are counted, unless the log began with them" {
  Fs.files["plant.json"] = plant_json_with("max_gap_seconds", "3600")
  older = log_of(sticky, Clock.now() - 10m)
  was_there = each(false, true)
  log_now(ordinary)
  if was_there { write(older) }
  while_running(() => {
    expect foot(next_screen()) == ""
    if not was_there { write(older) }
    screen = next_screen()
    expect screen.contains("UNDER THE LINE   Margin +1.10 %RH")
    notice = "Skipped 7 lines. The last: it was older than its sensor's last reading"
    expect foot(screen) == if was_there { "" } else { notice }
  })
}

test "a log that's missing is reported until it appears" {
  while_running(() => {
    expect next_screen().contains(`Can't read the log: "log.csv": no such file`)
    log_now(ordinary)
    screen = next_screen()
    expect screen.contains("UNDER THE LINE") and not screen.contains("Can't read")
  })
}

test "the margin doesn't outlive a log that can no longer be read" {
  log_now(ordinary)
  while_running(() => {
    expect next_screen().contains("UNDER THE LINE")
    Fs.denied = ["log.csv"]
    _ = tasks.sleep(30s)
    screen = next_screen()
    expect screen.contains("UNKNOWN") and screen.contains("Can't read the log")
  })
}

test "Ctrl-C isn't a success" {
  run_as_written()
  Stdin.after(1s, "\x03")
  expect main() == 130
}

test "the terminal is put back after SIGTERM" {
  run_as_written()  // If the signal were lost, the program would rightly keep running.
  Signals.after(1s, :term)
  _ = main()
  expect Terminal.mode is :normal and Signals.exit_signal == :term
}

test "it says so if there's no terminal" {
  Terminal.attached = false
  expect main() == 1 and Log.lines.any(line => line.contains("can't use the terminal"))
}

test "a plant's file that's missing or wrong stops it from starting" {
  run_as_written()
  Fs.files["plant.json"] = copy "\{}".bytes
  expect main() == 2 and Log.lines[0].contains("the plant's file isn't valid")
  io.remove("plant.json")
  expect main() == 2 and Log.lines[1].contains("can't read the plant's file")
}

test "fixed heat with a part that's missing or wrong stops it from starting" {
  run_as_written()
  (fixed_heat, words): (Str, Str) = each(
    (`{"feed_temperature": 70}`, "settle_seconds"),
    (`{"feed_temperature": 70, "settle_seconds": -1}`, "settle_seconds"),
    (`{"feed_temperature": 70, "settle_seconds": 1.5}`, "settle_seconds"),
    (`{"feed_temperature": 70, "settle_seconds": 3601}`, "settle_seconds"),
    (`{"settle_seconds": 120}`, "feed_temperature"),
    (`{"feed_temperature": -0.01, "settle_seconds": 120}`, "feed_temperature"),
    (`{"feed_temperature": 100.01, "settle_seconds": 120}`, "feed_temperature"),
    (`{"feed_temperature": 70, "settle_seconds": 120, "inlet": 180}`, "isn't allowed"),
  )
  Fs.files["plant.json"] = plant_json_with("fixed_heat", fixed_heat)
  expect main() == 2 and Log.lines[0].contains(words)
}

test "a feed step that isn't a whole number from 1 to 10,000 stops it from starting" {
  run_as_written()
  step = each("0", "10001", "2.5", "-250", "250.0", `"250"`, "true", "[250]", "null")
  Fs.files["plant.json"] = plant_json_with("feed_step", step)
  expect main() == 2 and Log.lines[0].contains("feed_step")
}

test "a null warning margin stops it from starting" {
  run_as_written()
  Fs.files["plant.json"] = plant_json_with("warning_margin", "null")
  expect main() == 2 and Log.lines[0].contains("warning_margin")
}

test "a product that the plant doesn't have stops it from starting" {
  run_as_written()
  Env.arguments = ["plant.json", "log.csv", "--product", "Whey"]
  expect main() == 2 and Log.lines == ["stickwatch: the plant's file has no product Whey"]
}

test "a product is assumed only if it's the plant's only one" {
  var settings = sample_plant()
  expect first_product(settings, none) is none and first_product(settings, "Whole milk") == 1
  settings.products = [samples.skim]
  expect first_product(settings, none) == 0
}

test "the log is still followed while a dialog is open" {
  log_now(ordinary)
  Stdin.after(500ms, "p")
  while_running(() => {
    expect next_screen().contains("Which product")
    log_now(sticky)
    screen = next_screen()
    expect screen.contains("Which product") and screen.contains("OVER THE LINE")
  })
}

test "the demo's keys push it over the line, and cut off its weather" {
  Env.arguments = ["--demo"]
  Stdin.after(500ms, "\r")
  Stdin.after(1500ms, "+".repeat(12))
  Stdin.after(30s, "w")
  while_running(() => {
    expect next_screen().contains("UNDER THE LINE")
    _ = tasks.sleep(26s)
    screen = next_screen()
    expect screen.contains("DEMO")
      and screen.contains("13,000.00")
      and screen.contains("OVER THE LINE")
    _ = tasks.sleep(33s)
    expect next_screen().contains("UNKNOWN   Weather is too old")
  })
}

test "the demo's minus key lowers its feed" {
  Env.arguments = ["--demo", "--product", "Skim milk"]
  Stdin.after(500ms, "--")
  while_running(() => {
    _ = tasks.sleep(5s)
    expect next_screen().contains(" 9,500.00 kg/h")
  })
}

test "the demo has trials too, and its keys still fit on one row" {
  Env.arguments = ["--demo", "--product", "Skim milk"]
  Stdin.after(500ms, "wt9000\r")
  while_running(() => {
    screen = next_screen()
    expect screen.contains("TRIAL of 9,000 kg/h") and screen.contains("with the outlet held at")
    expect screen.lines()[23].starts_with("p product") and screen.contains("w fix weather")
  })
}

test "made-up readings are shown only if --demo alone asks for them" {
  run_as_written()
  Env.arguments = match each(0..3) {
    0 => []
    1 => ["plant.json"]
    else => ["plant.json", "log.csv", "--demo"]
  }

  expect main() == 2 and Log.lines[0].contains("give PLANT and LOG, or else --demo")
}
