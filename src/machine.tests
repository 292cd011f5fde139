// Helpers for the tests that run the real main on a simulated machine.
import extra/tui
import server/scenarios { HostProcess, start_command, write_file }
import ./samples { plant_json }

pub fn start_watching(log: Str, plant_file: [u8] = plant_json) -> HostProcess {
  write_file("plant.json", plant_file)
  write_file("log.csv", log)
  start_program()
}

pub fn start_program() -> HostProcess {
  start_command(`plant.json log.csv --product "Skim milk"`, has_terminal: true)
}

// Returns what a terminal shows once it has been sent `output`.
pub fn terminal_text(output: [u8]) -> Text {
  var pane = tui.Pane.new(80, 24, 0)
  _ = pane.push(output)
  pane.frame(0).text()
}

pub fn screen_of(program: HostProcess) -> Text { terminal_text(program.terminal_output()) }

pub fn foot(screen: Str) -> Str { screen.lines()[22].trim() }
