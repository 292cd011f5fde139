import ./app { App }
import ./samples { eight, read_lines }

test "left alone, the demo goes over the line and comes back, and every line is read" {
  var dryer = Demo.new(eight), app = App.new(settings(), 0, eight)
  for second in 0..=150 {
    now = eight + 1s * second
    read_lines(edit app, dryer.read_new(now), now)
  }

  expect app.notices.skipped is none
    and app.watch.tally.unknown == 0s
    and app.watch.tally.over > 10s
  expect app.watch.status().margin() is some(points) and points > 0
}
