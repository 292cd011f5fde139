// stickwatch PLANT LOG
//
// Follows a milk dryer's readings, and shows how close its powder is to sticking.
import cli
import io
import screen_io { ScreenIo }
import terminal
import extra/term_ui as ui
import ./app { App }
import ./follow { Follower }
import ./plant { Plant }
import ./view

// Shows how close a milk dryer's powder is to sticking.
data Options {
  plant: cli.File,  // the products and their curves, as JSON
  log: cli.File,    // the readings, as lines of time,sensor,value
  product: Text?,   // the product that's being dried
}

Options is cli.Cli { plant as "PLANT", log as "LOG", product as "--product NAME" }

const poll_interval = 250ms

// How long the program has to finish after a signal such as SIGTERM.
const time_to_stop = 5s

type Failure { exit_code: u8, message: LogLine }

type State { app: App, follower: Follower }

fn load_plant(path: Path) -> Plant {
  contents = io.read(path) catch e {
    fail Failure { exit_code: 2, message: "can't read the plant's file: {e}" }
  }

  plant.parse(contents) catch e {
    fail Failure { exit_code: 2, message: "the plant's file isn't valid: {e}" }
  }
}

// With several products, none is assumed: the wrong curve would give a believable, wrong margin.
fn first_product(settings: Plant, name: Text?) -> Size? {
  wanted = name else return if settings.products.size == 1 { 0 } else { none }
  settings.products.find_where(product => product.name == wanted)
    else fail Failure { exit_code: 2, message: "the plant's file has no product {wanted}" }
}

// Time moves on even if the log can't be read, so that the last readings get too old.
fn poll(log: Path, edit state: State) {
  state.app.log_failure = none
  lines = state.follower.read_new(log) catch e {
    state.app.log_failure = "{e}"
    []
  }

  state.app.update(lines, Clock.now())
}

// Takes over the terminal, runs the view until it ends, and then puts the terminal back.
fn run(options: Options) -> ui.Ending {
  settings = load_plant(options.plant.path())
  product = first_product(settings, options.product)
  log = options.log.path()
  var state = State { app: App.new(settings, product, Clock.now()), follower: Follower.new() }
  poll(log, edit state)

  (ending, received) = terminal.full_screen(time_to_stop, screen => with ScreenIo = screen.io() {
    ui.run(
      edit state,
      ui.Options { uses_mouse: false },
      (edit draft, edit provider) => with ui.View = edit provider {
        if ui.every("poll", poll_interval) { poll(log, edit draft) }
        view.show(edit draft.app)
      },
    )
  }) catch e {
    fail Failure { exit_code: 1, message: "can't use the terminal: {e}" }
  }

  // If a signal stopped the program, it exits by that signal once main has returned.
  if received is some(signal) { Signals.exit_with_signal(signal) }
  ending
}

fn main() -> u8 {
  options = cli.read<Options>("stickwatch") catch e { return cli.report(e) }
  ending = run(options) catch failure {
    return io.report(failure.exit_code, "stickwatch: {failure.message}")
  }

  match ending {
    :quit => 0
    :interrupted => 130  // as a shell reports Ctrl-C
  }
}
