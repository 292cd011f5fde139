// The state behind the screen. This module knows nothing about drawing or files.
import ./excerpt { Excerpt }
import ./forecast { Outlook, Prospect }
import ./intake { Notices }
import ./intake_rules { batch_of, obeys_reading_rules }
import ./ledger { Tally }
import ./plant { Plant }
import ./pump { FeedStep }
import ./trail { Trail }
import ./trial { Trial }
import ./watch { Watch }

// `highlighted` is a position in the plant's list of products.
pub type Dialog = products(highlighted: Size) | confirm_reset

pub data App {
  plant: Frozen<Plant>,
  watch: Watch,
  trail: Trail = Trail.new(),
  is_zoomed: Bool = false,
  notices: Notices = Notices {},
  log_failure: Text? = none,
  dialog: Dialog? = none,
  trial: Trial? = none,
}

// `product` is a position in the plant's list. If there's none, the operator is asked first.
pub fn App.new(plant: Plant, product: Size?, now: Moment) -> App {
  claim result.watch.tally == Tally {} and result.watch.now == now
  claim result.watch.is_on_time
    and result.watch.started == now
    and result.watch.changed_from is none
  claim result.watch.latest.max_gap.micros() == plant.max_gap_seconds * 1_000_000
  claim result.watch.settling.period.micros()
    == (plant.fixed_heat?.settle_seconds else 0) * 1_000_000
  claim if product is some(chosen) {
    result.watch.product == plant.products[chosen]
  } else {
    result.watch.product is none
  }

  var app = App {
    plant: Frozen.of(plant),
    watch: Watch.new(plant.max_gap(), now, plant.settle_time()),
  }

  if product is some(chosen) { app.choose_product(chosen) } else { app.open_products() }
  app
}

pub fn App.open_products(edit self) {
  current = @plant.products.find_where(product => product.name == @watch.product?.name)
  @dialog = :products(current else 0)
}

pub fn App.choose_product(edit self, position: Size) {
  claim @watch.product == @plant.products[position]
  claim @watch.tally == old @watch.tally and @watch.now == old @watch.now

  product = @plant.products[position]
  if product.name != @watch.product?.name { @trail = Trail.new() }
  @watch.choose(product)
  @dialog = none
}

pub fn App.reset_tally(edit self) {
  claim @watch.tally == Tally {} and @watch.now == old @watch.now

  @watch.reset_tally()
  @notices.has_passed_over = false
  @dialog = none
}

// The highest feed for fixed heat and the trial both start from this.
pub fn App.prospect(self) -> Prospect {
  // Nothing is forecast while the dryer is settling or the real margin is unknown.
  claim (result is :settling) == @watch.is_settling()
  claim (result is :known(_)) == (not @watch.is_settling() and @watch.status().margin() is not none)
  claim if result is :known(outlook) {
    @watch.status().assessment() == outlook.present
      and @watch.product?.curve == outlook.curve
      and @plant.fixed_heat == outlook.fixed_heat
  }

  if @watch.is_settling() { return :settling }
  present = @watch.status().assessment() else return :no_margin
  if present.margin() is none { return :no_margin }
  product = @watch.product else panic("there's no margin without a product")
  :known(Outlook { present, curve: product.curve, fixed_heat: @plant.fixed_heat })
}

pub proof fn a_trial_changes_no_prospect(app: App, trial: Trial?) {
  claim App { ..app, trial }.prospect() == app.prospect()
}

// The watch has the margin, the times and the settling, and every forecast is made from a prospect.
pub proof fn a_step_changes_no_watch_or_prospect(app: App, feed_step: FeedStep?, now: Moment) {
  spec stepped = Plant { ..app.plant.value, feed_step }
  claim every product: Size? {
    if (product else 0) < stepped.products.size {
      identical(App.new(stepped, product, now).watch, App.new(app.plant.value, product, now).watch)
    }
  }

  claim App { ..app, plant: Frozen.of(stepped) }.prospect() == app.prospect()
}

// Takes in what has been read from the log, and then moves on to `now`.
pub fn App.update(edit self, found: [Excerpt], now: Moment) {
  spec batch = batch_of(found)
  claim @watch.now == now and @watch.product == old @watch.product
  claim @watch.latest.max_gap == old @watch.latest.max_gap and @watch.started == old @watch.started

  // Whatever the lines say, the times grow by just the time that has passed.
  claim @watch.tally.total() == (old @watch.tally).total() + max(now - old @watch.now, 0s)

  // Every reading goes to the watch, and has been counted by the end.
  claim every entry in batch {
    entry.reading() is not some(new) or Watch.add(_, new, now) called
  }

  claim @watch.changed_from is none

  // If they're all within the gap, the times stay exact. The claims on Watch say what that means.
  claim if old @watch.is_on_time
      and old @watch.changed_from is none
      and now >= old @watch.now
      and every entry in batch {
        entry is :line(line)
          and (line.reading is not some(new) or (old @watch).is_in_reach(new.time, now))
      } {
    @watch.is_on_time
  }

  claim obeys_reading_rules(@watch.latest, old @watch.latest, batch, now)

  intake.take_in(edit @watch, edit @notices, found, now)
  @watch.tick(now)
  @trail.record(now, @watch.status().assessment()?.position)
}
