// These tests run the real main on a simulated machine, whose disk can hang.
import extra/tui
import server/scenarios { HostProcess, set_disk_fault, start_command, wait, write_file }
import ./main
import ./samples { log_of, ordinary, plant_json }

fn screen_of(program: HostProcess) -> Text {
  var pane = tui.Pane.new(80, 24, 0)
  _ = pane.push(program.terminal_output().bytes)
  pane.frame(0).text()
}

fn start_watching(log: Str) -> HostProcess {
  write_file("plant.json", plant_json)
  write_file("log.csv", log)
  start_command(`plant.json log.csv --product "Skim milk"`, has_terminal: true)
}

test "the margin doesn't outlive a log whose disk has hung" with scenarios {
  scenarios.run(main.main, autostart: false, () => {
    program = start_watching(log_of(ordinary, Clock.now()))
    wait(1s)
    expect screen_of(program).contains("UNDER THE LINE")
    set_disk_fault(:stalled("log.csv"))
    wait(30s)
    expect screen_of(program).contains("UNKNOWN   Feed is too old")
    expect screen_of(program).contains("Can't read the log: its disk isn't answering")

    program.type_text("q")
    expect program.wait_for_exit(1s) == 0
  })
}
