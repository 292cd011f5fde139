// stickwatch PLANT LOG [--product NAME]
// stickwatch --demo
//
// Follows a milk dryer's readings, and shows how close its powder is to sticking.
import cli
import io
import screen_io { ScreenIo }
import tasks
import terminal
import extra/term_ui as ui
import ./app { App }
import ./demo { Demo }
import ./excerpt { Excerpt }
import ./log_reader
import ./plant { Plant }
import ./view

// Shows how close a milk dryer's powder is to sticking.
data Options {
  plant: cli.File?,  // the products and their curves, as JSON
  log: cli.File?,    // the readings, as lines of time,sensor,value
  product: Text?,    // the product that's being dried
  demo: Bool,        // watch a made-up dryer, with no PLANT or LOG
} where if demo { plant is none } else { log is not none }, "give PLANT and LOG, or else --demo"

Options is cli.Cli { plant as "PLANT", log as "LOG", product as "--product NAME" }

const poll_interval = 250ms

// How long the program has to finish after a signal such as SIGTERM.
const time_to_stop = 5s

type Failure { exit_code: u8, message: LogLine }

type Source = log | demo(Demo)

type State { app: App, source: Source }

fn load_plant(path: Path) -> Plant {
  contents = io.read(path) catch e {
    fail Failure { exit_code: 2, message: "can't read the plant's file: {e}" }
  }

  plant.parse(contents) catch e {
    fail Failure { exit_code: 2, message: "the plant's file isn't valid: {e}" }
  }
}

// With several products, none is assumed: the wrong curve would give a believable, wrong margin.
fn first_product(settings: Plant, name: Text?) -> Size? {
  wanted = name else return if settings.products.size == 1 { 0 } else { none }
  settings.products.find_where(product => product.name == wanted)
    else fail Failure { exit_code: 2, message: "the plant's file has no product {wanted}" }
}

fn start(options: Options) -> State {
  now = Clock.now()
  (settings, source): (Plant, Source) = match options.plant {
    some(plant_file) => (load_plant(plant_file.path()), :log)
    none => (demo.settings(), :demo(Demo.new(now)))
  }

  State { app: App.new(settings, first_product(settings, options.product), now), source }
}

// Time moves on even if the log can't be read, so that the last readings get too old.
fn poll(edit state: State) {
  match edit state.source {
    :log => {
      (batch, now) = log_reader.next_batch()
      state.app.log_failure = batch.failure
      state.app.update(batch.excerpts, now)
    }
    :demo(dryer) => {
      now = Clock.now()
      state.app.update([Excerpt { lines: dryer.read_new(now).into_bytes() }], now)
    }
  }
}

fn show(edit state: State) {
  // A call on a file can hang, which would leave an old margin on the screen.
  claim never uses files

  if ui.every("poll", poll_interval) { poll(edit state) }
  view.show(edit state.app)
  if edit state.source is :demo(dryer) { dryer.handle_keys() }
}

// Takes over the terminal, runs the view until it ends, and then puts the terminal back.
fn run_screen(edit state: State) -> ui.Ending {
  poll(edit state)

  screen_options = ui.Options { uses_mouse: false }
  (ending, received) = terminal.full_screen(time_to_stop, screen => with ScreenIo = screen.io() {
    ui.run(edit state, screen_options, (edit draft, edit provider) => with ui.View = edit provider {
      show(edit draft)
    })
  }) catch e {
    fail Failure { exit_code: 1, message: "can't use the terminal: {e}" }
  }

  // If a signal stopped the program, it exits by that signal once main has returned.
  if received is some(signal) { Signals.exit_with_signal(signal) }
  ending
}

fn run(options: Options) -> ui.Ending {
  var state = start(options)
  log = options.log else return run_screen(edit state)
  tasks.cancel_when(() => run_screen(edit state), () => log_reader.serve(log.path()))
}

pub fn main() -> u8 {
  options = cli.read<Options>("stickwatch") catch e { return cli.report(e) }
  ending = run(options) catch failure {
    return io.report(failure.exit_code, "stickwatch: {failure.message}")
  }

  match ending {
    :quit => 0
    :interrupted => 130  // as a shell reports Ctrl-C
  }
}
