// The wait for the dryer after a change of feed, as the screen shows it.
import ./app { App }
import ./balance { Conditions }
import ./samples {
  eight, gentle, heated_plant, log_of, ordinary, read_lines, sample_plant, stepped,
}
import ./screens { down, drying, headlines, log_until, screen, screen_after, shows, up }
import ./units { FeedRate }

const settling_row = "Highest feed: unknown. The dryer is settling after a change of feed"

test "after a rise in the feed, there's no advice until the dryer has settled" {
  var app = drying(gentle, heated_plant(settle_seconds: 10))
  risen = Conditions { ..gentle, feed: 10_457 }
  cooled = Conditions { ..risen, outlet_temperature: 69.18 }
  log_until(edit app, 4, gentle)
  log_until(edit app, 7, risen)
  expect headlines(app) == ["CLOSE TO THE LINE   Margin +0.61 %RH", settling_row]
  log_until(edit app, 8, risen)
  log_until(edit app, 12, cooled)
  _ = screen_after(edit app, each("ry", "p{down}\rp{up}\r"))
  log_until(edit app, 14, cooled)
  expect headlines(app)[1] == settling_row
  log_until(edit app, 16, cooled)
  expect headlines(app)[1] == "Highest feed: 10,457 kg/h at 69.18 °C, lowest 7,052"
  expect app.watch.tally.unknown == 0s
}

test "a change that's in the log at the start is waited for from its own time" {
  var app = App.new(heated_plant(), 0, eight), log = ""
  for second in -300..=0 {
    feed: FeedRate = if second <= -61 { 8000 } else { 9000 }
    log.add(log_of(Conditions { ..gentle, feed }, eight + 1s * second))
  }

  read_lines(edit app, log, eight)
  log_until(edit app, 59, gentle)
  expect headlines(app)[1] == settling_row
  log_until(edit app, 61, gentle)
  expect headlines(app)[1].starts_with("Highest feed: 10,457 kg/h")
}

test "without fixed heat, or with no time to settle, a change of feed isn't waited for" {
  var app = drying(ordinary, each(sample_plant(), heated_plant(settle_seconds: 0)))
  log_until(edit app, 1, gentle)
  expect headlines(app) == headlines(drying(gentle, app.plant.value))
    and app.prospect() is :known(_)
}

test "with a step, the feed's readings are taken as they are" {
  var app = drying(gentle, stepped(400))
  log_until(edit app, 5, Conditions { ..gentle, feed: 9100 })
  expect app.prospect() is :known(_) and shows(screen(app), "Feed 9,100.00 kg/h")
  log_until(edit app, 6, Conditions { ..gentle, feed: 10_457 })
  expect headlines(app) == ["CLOSE TO THE LINE   Margin +0.61 %RH", settling_row]
}
