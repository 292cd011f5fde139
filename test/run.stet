// Types into the built program, PROGRAM, on a terminal of its own, and checks what it draws.
//
// Keep this to starting, a key or two and quitting. Test whole screens with a ui.Session.
import exec
import io
import net
import settings
import tasks
import extra/tui

const plant_json = `{"dryer":"Test","max_gap_seconds":60,"products":[{"name":"Skim milk",`
  + `"powder_moisture":4,"curve":[{"temperature":70,"humidity":22},{"temperature":80,"humidity":15}]}]}`

// Adds a reading from each sensor to the log.
fn log_readings(feed: Int) {
  values = [
    "feed,{feed}",
    "solids,48",
    "airflow,140000",
    "outlet_temperature,80",
    "weather_temperature,20",
    "weather_humidity,50",
    "pressure,1013.25",
  ]
  now = Clock.now()
  io.append_lines("log.csv", values.map(value => "{now},{value}\n").join(""))
}

// Plays the program's output on `screen`, which is a terminal emulator, until that shows `text`.
fn wait_for(terminal: net.Conn, edit screen: tui.Pane, text: Str) {
  while not screen.frame(0).text().contains(text) {
    output = tasks.limit_waits(10s, () => terminal.next()) catch _ { none }
    _ = screen.push(output else panic("it didn't show {text}, but {screen.frame(0).text()}"))
  }
}

fn main() {
  program = settings.program("PROGRAM") else panic("PROGRAM isn't set")
  options = exec.Start {
    input: :terminal,
    output: :terminal,
    rows: 24,
    columns: 80,
    input_permit: exec.any_input(),
  }

  io.save("plant.json", plant_json)
  :started(child) =
    exec.start("{program} plant.json log.csv", options) else panic("it didn't start")
  terminal = Exec.stream(child, :input) else panic("it has no terminal")
  var screen = tui.Pane.new(80, 24, 0)
  wait_for(terminal, edit screen, "Can't read the log")
  log_readings(feed: 10_000)
  wait_for(terminal, edit screen, "UNDER THE LINE   Margin +1.10 %RH")

  // The log is rotated.
  io.rename("log.csv", "old.csv")
  log_readings(feed: 12_000)
  wait_for(terminal, edit screen, "OVER THE LINE   Margin -1.03 %RH")
  terminal.add("q".bytes)

  // Read to the end, since it can't end while the terminal's buffer is full.
  while tasks.limit_waits(10s, () => terminal.next()) is not none {}
  if not exec.wait_for_end(child) is :exited(0) { panic("it didn't end cleanly") }
}
