// The limits of following a log that README.md warns of, with the real main.
import io
import server/scenarios { HostProcess, main_host, wait, write_file }
import ./balance { Conditions }
import ./machine { foot, screen_of, start_program, start_watching }
import ./main
import ./samples { gentle, log_of, ordinary, plant_json_with }

const plant_with_long_gap = plant_json_with("max_gap_seconds", "3600")

fn add_lines(lines: Str, file: Str = "log.csv") {
  main_host().edit_disk(disk => disk.files[file].extend(lines))
}

fn rename(from: Path, to: Path) {
  main_host().run_function(() => io.rename(from, to) catch e { panic("{e}") })
}

fn replace_log(contents: Str) {
  write_file("copy.csv", contents)
  rename("copy.csv", "log.csv")
}

fn screen_a_second_later(program: HostProcess) -> Text {
  wait(1s)
  screen_of(program)
}

test "deleting a line doesn't withdraw its reading, until a restart" with scenarios {
  scenarios.run(main.main, autostart: false, () => {
    thin = log_of(Conditions { ..ordinary, solids: 40 }, Clock.now() - 5s)
    program = start_watching(thin + "{Clock.now()},solids,48\n", plant_with_long_gap)
    wait(1s)
    replace_log(thin)
    screen = screen_a_second_later(program)
    expect screen.contains("Margin +1.10 %RH") and foot(screen) == ""
    expect screen_a_second_later(start_program()).contains("Margin -0.68 %RH")
  })
}

test "a rotated log's lines are lost once the new log has even a header" with scenarios {
  (new_log, points): (Str, Str) = each(("time,sensor,value\n", "+1.10"), ("", "-1.03"))
  scenarios.run(main.main, autostart: false, () => {
    program = start_watching(log_of(ordinary, Clock.now()))
    wait(1s)
    rename("log.csv", "old.csv")
    write_file("log.csv", new_log)
    wait(1s)
    add_lines("{Clock.now()},feed,12000\n", "old.csv")
    expect screen_a_second_later(program).contains("Margin {points} %RH")
  })
}

test "a restart brings back a line that was dated ahead" with scenarios {
  scenarios.run(main.main, autostart: false, () => {
    log = log_of(ordinary, Clock.now()) + "{Clock.now() + 3s},solids,48\n"
    program = start_watching(log, plant_with_long_gap)
    wait(1s)
    add_lines("{Clock.now()},solids,40\n")
    wait(4s)
    expect screen_of(program).contains("Margin -0.68 %RH")
    restarted = screen_a_second_later(start_program())
    expect restarted.contains("Margin +1.10 %RH") and foot(restarted) == ""
  })
}

test "a copy's damaged line is counted again, and a reset doesn't clear the count" with scenarios {
  scenarios.run(main.main, autostart: false, () => {
    no_zone = "{Clock.now()},feed,12000\n".replace("Z", "")
    log = log_of(ordinary, Clock.now()) + no_zone
    program = start_watching(log)
    first = screen_a_second_later(program)
    expect first.contains("UNKNOWN") and foot(first).starts_with("Skipped 1 line.")

    replace_log(log.replace("solids,48", "solids,40"))
    copied = screen_a_second_later(program)
    expect copied.contains("UNKNOWN   Feed had a damaged line")
    expect foot(copied).starts_with("Skipped 2 lines.")
    program.type_text("ry")
    expect foot(screen_a_second_later(program)).starts_with("Skipped 2 lines.")

    add_lines("{Clock.now()},feed,10000\n")
    expect screen_a_second_later(program).contains("Margin -0.68 %RH")
  })
}

test "for the settling, the feed isn't held through a part that's passed over" with scenarios {
  set_time_limit(120s)
  (settling, advice) = ("The dryer is settling", "10,457 kg/h at 69.18 °C, lowest 7,053")
  (earlier_sets, meanwhile): (Int, Str) = each((0, advice), (5, settling))
  scenarios.run(main.main, autostart: false, () => {
    var log = ""
    for second in -earlier_sets..=0 {
      log.add(log_of(Conditions { ..gentle, feed: 8000 }, Clock.now() + 1s * second))
    }

    heated = plant_json_with("fixed_heat", `{"feed_temperature": 70, "settle_seconds": 20}`)
    program = start_watching(log, heated)
    wait(10s)
    set = log_of(gentle, Clock.now())
    add_lines(set.repeat((5 << 20) / set.size))
    expect screen_a_second_later(program).contains(meanwhile)
    wait(8s)
    expect screen_of(program).contains(meanwhile)
    wait(2s)
    expect screen_of(program).contains(advice)
  })
}
