// The state behind the screen. This module knows nothing about drawing or files.
import ./plant { Plant }
import ./reading { Problem }
import ./trail { Trail }
import ./watch { Watch }

pub data Skipped { count: Int, last_reason: Problem }

// `highlighted` is a position in the plant's list of products.
pub type Dialog = products(highlighted: Size) | confirm_reset

pub data App {
  plant: Frozen<Plant>,
  watch: Watch,
  trail: Trail = Trail.new(),
  is_zoomed: Bool = false,
  skipped: Skipped? = none,
  log_failure: Text? = none,
  dialog: Dialog? = none,
}

// `product` is a position in the plant's list. If there's none, the operator is asked first.
pub fn App.new(plant: Plant, product: Size?, now: Moment) -> App {
  var app = App { plant: Frozen.of(plant), watch: Watch.new(plant.max_gap(), now) }
  if product is some(chosen) { app.choose_product(chosen) } else { app.open_products() }
  app
}

pub fn App.open_products(edit self) {
  current = @plant.products.find_where(product => product.name == @watch.product?.name)
  @dialog = :products(current else 0)
}

pub fn App.choose_product(edit self, position: Size) {
  product = @plant.products[position]
  if product.name != @watch.product?.name { @trail = Trail.new() }
  @watch.choose(product)
  @dialog = none
}

pub fn App.reset_tally(edit self) {
  @watch.reset_tally()
  @dialog = none
}

// Takes in the log's new lines, and then moves on to `now`.
pub fn App.update(edit self, lines: [u8], now: Moment) {
  for line in lines.split('\n') {
    @add_line(line, now) catch problem {
      @skipped = Skipped { count: (@skipped?.count else 0) + 1, last_reason: problem }
    }
  }

  @watch.tick(now)
  @trail.record(now, @watch.status().assessment()?.position)
}

fn App.add_line(edit self, line: [u8], now: Moment) {
  if reading.parse(line) is some(new) { @watch.add(new, now) }
}
