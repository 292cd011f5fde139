// The state behind the screen. This module knows nothing about drawing or files.
import ./plant { Plant }
import ./reading { Problem }
import ./watch { Watch }

pub data Skipped { count: Int, last_reason: Problem }

pub data App {
  plant: Frozen<Plant>,
  watch: Watch,
  skipped: Skipped? = none,
  log_failure: Text? = none,
}

// `product` is a position in the plant's list.
pub fn App.new(plant: Plant, product: Size?, now: Moment) -> App {
  var app = App { plant: Frozen.of(plant), watch: Watch.new(plant.max_gap(), now) }
  if product is some(chosen) { app.watch.choose(plant.products[chosen]) }
  app
}

// Takes in the log's new lines, and then moves on to `now`.
pub fn App.update(edit self, lines: [u8], now: Moment) {
  for line in lines.split('\n') {
    @add_line(line, now) catch problem {
      @skipped = Skipped { count: (@skipped?.count else 0) + 1, last_reason: problem }
    }
  }

  @watch.tick(now)
}

fn App.add_line(edit self, line: [u8], now: Moment) {
  if reading.parse(line) is some(new) { @watch.add(new, now) }
}
