// These tests run the real main on a simulated machine, whose disk can hang.
import server/scenarios { set_disk_fault, wait, write_file }
import ./balance { Conditions }
import ./machine { screen_of, start_watching }
import ./main
import ./samples { half_a_minute_over, log_of, ordinary, plant_json_with, sticky }
import ./units { FeedRate }

test "the margin doesn't outlive a log whose disk has hung" with scenarios {
  scenarios.run(main.main, autostart: false, () => {
    program = start_watching(log_of(ordinary, Clock.now()))
    wait(1s)
    expect screen_of(program).contains("UNDER THE LINE")
    set_disk_fault(:stalled("log.csv"))
    wait(30s)
    expect screen_of(program).contains("UNKNOWN   Feed is too old")
    expect screen_of(program).contains("Can't read the log: its disk isn't answering")

    program.type_text("q")
    expect program.wait_for_exit(1s) == 0
  })
}

// The reader and the screen wake together, and the screen mustn't count that time first.
test "lines that piled up while the program was suspended are counted by their own times"
    with scenarios {
  scenarios.run(main.main, autostart: false, () => {
    start = Clock.now()
    program = start_watching(log_of(ordinary, start))
    wait(1.1s)
    scenarios.main_host().pause(5m)
    wait(2m)
    upset = log_of(sticky, start + 10s)
    write_file("log.csv", log_of(ordinary, start) + upset + log_of(ordinary, start + 25s))
    wait(4m)
    expect screen_of(program).contains("Over the line      0:00:15")
  })
}

// A simulated read takes no time, so a moment's stall on each side of the pause keeps it under way.
test "a suspension that begins as the log is opened loses no time over the line" with scenarios {
  scenarios.run(main.main, autostart: false, () => {
    log = log_of(ordinary, Clock.now())
    program = start_watching(log, plant_json_with("max_gap_seconds", "5"))
    wait(1.1s)
    set_disk_fault(:stalled("log.csv"))
    wait(200ms)
    start = Clock.now()
    scenarios.main_host().pause(30s)
    wait(30s + 10ms)
    write_file("log.csv", log + half_a_minute_over(start))
    set_disk_fault(:ok)
    wait(1s)
    screen = screen_of(program)
    expect screen.contains("UNDER THE LINE   Margin +1.10 %RH")
    expect screen.contains("Over the line      0:00:30")
    expect screen.contains("Unknown            0:00:00")
    expect not program.terminal_output().contains("isn't answering")
  })
}

table Scene | feed: FeedRate | headline: Str {
  calm      | 10_000         | "UNDER THE LINE"
  damp      | 12_000         | "OVER THE LINE"
}

type Step = log(Scene) | hang | mend | pause

data Logged { scene: Scene, time: Moment }

// A step takes 4 s or 16 s, so no look comes within 2 s of the end of the 30 s gap.
test "whenever the disk hangs, the screen shows the last readings that it gave, until they're old" (
  steps: List<Step>,
) with scenarios {
  scenarios.run(main.main, autostart: false, () => {
    program = start_watching("")
    var log = "", is_hung = false, written: Logged? = none, readable: Logged? = none
    for step in steps.first_items(8) {
      match step {
        :log(scene) => {
          log.add(log_of(Conditions { ..ordinary, feed: scene.feed }, Clock.now()))
          write_file("log.csv", log)
          written = Logged { scene, time: Clock.now() }
        }
        :hang | :mend => {
          is_hung = step is :hang
          set_disk_fault(if is_hung { :stalled("log.csv") } else { :ok })
        }
        :pause => wait(12s)
      }

      wait(4s)
      if not is_hung { readable = written }
      headline = match readable {
        some(last) if Clock.now() - last.time <= 30s => last.scene.headline
        else => "UNKNOWN"
      }

      screen = screen_of(program)
      expect screen.contains(headline) and screen.contains("Can't read the log") == is_hung
    }

    program.type_text("q")
    expect program.wait_for_exit(1s) == 0
  })
}
