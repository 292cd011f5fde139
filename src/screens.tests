// Helpers for the tests that read the screen. A Session runs the view with no terminal.
import extra/term_ui as ui
import extra/tui { Style }
import ./app { App }
import ./balance { Conditions }
import ./plant { Plant }
import ./samples { eight, log_of, read_lines, sample_plant }
import ./view

pub const up = "\x1b[A"
pub const down = "\x1b[B"
pub const escape = "\x1b"

// Skim milk is being dried, and these readings have just come in.
pub fn drying(conditions: Conditions, settings: Plant = sample_plant()) -> App {
  var app = App.new(settings, 0, eight)
  read_lines(edit app, log_of(conditions, eight), eight)
  app
}

// Logs these readings each second, up to and including `last`.
pub fn log_until(edit app: App, last: Int, conditions: Conditions) {
  while app.watch.now < eight + 1s * last {
    now = app.watch.now + 1s
    read_lines(edit app, log_of(conditions, now), now)
  }
}

pub fn render(edit session: ui.Session, edit app: App) -> tui.Frame {
  session.render((edit provider) => with ui.View = edit provider { view.show(edit app) })
}

// Returns the text on the screen after these keys are typed.
pub fn screen_after(edit app: App, keys: Str, size: (Int, Int) = (80, 24)) -> Text {
  var session = ui.Session.new(size)
  session.send_keys(keys)
  frame = render(edit session, edit app)
  frame.text()
}

// Returns how the first text on the screen that has these words is drawn.
pub fn style_of(take app: App, words: Str) -> Style {
  var session = ui.Session.new((80, 24))
  frame = render(edit session, edit app)
  runs = frame.runs().flat_map(row => row)
  (runs.first_where(run => run.text.contains(words)) else panic("it isn't shown")).style
}

pub fn screen(take app: App) -> Text { screen_after(edit app, "") }

// The verdict and the feed advice.
pub fn headlines(app: App) -> List<Text> {
  screen(app).lines()[1..3].map(line => Text(line.trim()))
}

// Whether a row of the screen has these words, however they're spaced.
pub fn shows(text: Str, words: Str) -> Bool {
  text.lines().any(row => row.words().list().join(" ").contains(words))
}
