// What the keys and the dialogs do.
import ./balance { Conditions }
import ./margin
import ./samples { eight, log_of, ordinary, read_lines, sample_plant, sticky }
import ./screens { down, drying, escape, headlines, render, screen, screen_after, shows }

test "with no product, it asks for one and shows no margin meanwhile" {
  var app = App.new(sample_plant(), none, eight)
  read_lines(edit app, log_of(ordinary, eight), eight)
  expect screen(app).contains("Which product") and screen(app).contains("Infant formula")
  expect headlines(app) == ["UNKNOWN   No product is chosen. Press p", "Highest feed: unknown"]
  expect screen_after(edit app, "\r").contains("UNDER THE LINE   Margin +1.10 %RH")
}

test "another product's curve is used as soon as it's chosen" {
  var app = drying(ordinary)
  text = screen_after(edit app, "p{down}{down}\r")
  expect text.contains("· Infant formula") and shows(text, "Sticks above 12.66 %RH")
  expect text.contains("OVER THE LINE") and app.dialog is none

  // The list opens at the current product.
  expect screen_after(edit app, "p\r").contains("· Infant formula")
}

test "Escape leaves the product as it was" {
  var app = drying(ordinary)
  expect screen_after(edit app, "p{down}{escape}").contains("· Skim milk") and app.dialog is none
}

test "the times are reset only after y" {
  var app = drying(sticky)
  read_lines(edit app, "", eight + 10s)
  expect shows(screen_after(edit app, "rr\r{escape}y"), "Over the line 0:00:10")
  expect shows(screen_after(edit app, "ry"), "Over the line 0:00:00")
}

test "no other key changes the times" {
  var app = drying(sticky)
  read_lines(edit app, "", eight + 10s)
  keys = each("z", "y", "\r", "p{down}\r", "py{escape}", "rn{escape}", "+-w")
  expect shows(screen_after(edit app, keys), "Over the line 0:00:10")
}

test "z goes in close, and back out" {
  var app = drying(ordinary)
  expect screen_after(edit app, "z").contains("close up")
  expect screen(app).contains("79┤") and screen(app).contains("●")
  expect screen_after(edit app, "z") == screen(drying(ordinary))
}

test "the trail starts again for another product, but not for the same one" {
  var app = drying(ordinary)
  _ = screen_after(edit app, "p\r")
  expect app.trail.marks.size == 1
  _ = screen_after(edit app, "p{down}\r")
  expect app.trail.marks.is_empty()
}

test "any keys, at any size, leave the margin as the readings give it" (
  conditions: Conditions,
  choices: List<u8>,
  columns: u8,
  rows: u8,
) {
  var app = drying(conditions), session = ui.Session.new((columns % 120, rows % 40))
  for choice in choices.first_items(12) {
    _ = render(edit session, edit app)
    events = session.active_events()
    if events.is_empty() { break }
    session.send_event(events[choice % events.size])
  }

  product = app.watch.product else panic("a product stays chosen")
  expect app.watch.status().margin() == margin.assess(conditions, product).margin()
}
