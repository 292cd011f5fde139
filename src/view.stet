// What the screen shows, and what each key does.
import extra/term_ui as ui
import extra/tui { Style }
import ./advice { Advice }
import ./app { App }
import ./curve
import ./forecast { Prospect }
import ./latest { Unusable }
import ./panels
import ./plot
import ./trial { Question }
import ./trial_panel
import ./units { Number, signed }
import ./watch { Status }

// Each color has its own words, so that none of them depends on being seen.
table Standing | words: Str          | color: tui.Color {
  under        | "UNDER THE LINE"    | :green
  close        | "CLOSE TO THE LINE" | :yellow
  over         | "OVER THE LINE"     | :red
  unknown      | "UNKNOWN"           | :usual
}

// This runs again after every key or timer, so change the state only inside a handler.
pub fn show(edit app: App) {
  // The margin and the suggested feed that are drawn are the watch's own.
  claim any ui.label(content: line) returned _ {
    line == " {headline(old app, (old app).watch.status())}"
  }

  claim any ui.label(content: line) returned _ {
    advised = advice.advise(old app.plant.value, (old app).watch.status(), (old app).prospect())
    line == " Highest feed: {highest_feed(advised)}"
  }

  // No key of a trial's changes the readings, the times or the trail.
  claim (identical(app.watch, old app.watch) and app.trail == old app.trail)
    or App.choose_product called
    or App.reset_tally called

  status = app.watch.status()
  prospect = app.prospect()
  product: Str = if app.watch.product is some(chosen) { chosen.name } else { "no product" }
  ui.label(" {app.plant.dryer} · {product}", style: Style { bold: true })
  verdict(app, status)
  advised = advice.advise(app.plant.value, status, prospect)
  ui.label(" Highest feed: {highest_feed(advised)}", style: Style { bold: true })
  ui.row(height: :fill, () => {
    ui.column(width: :fill, () => {
      chart(app, status, prospect)
      if app.trial is none { panels.water_balance(status) }
      trial_panel.show(edit app.trial, prospect, app.plant.feed_step)
    })

    ui.column(width: :fixed(panels.width), () => {
      panels.outlet_air(status)
      panels.time_spent(app.watch.tally)
      panels.readings(app.watch)
    })
  })

  log_notice(app)

  if ui.is_pressed(:char('p'), help: "product") { app.open_products() }
  if ui.is_pressed(:char('z'), help: "zoom") { app.is_zoomed = not app.is_zoomed }
  if ui.is_pressed(:char('r'), help: "reset times") { app.dialog = :confirm_reset }
  if ui.is_pressed(:char('t'), help: "trial") { app.trial = :asking(Question {}) }
  if ui.is_pressed(:char('q'), help: "quit") { ui.quit() }
  ui.key_help()

  match app.dialog {
    some(:products(highlighted)) => product_dialog(edit app, highlighted)
    some(:confirm_reset) => reset_dialog(edit app)
    none => {}
  }
}

fn product_dialog(edit app: App, highlighted: Size) {
  ui.dialog("products", "Which product is being dried?", () => {
    products = app.plant.products
    row = ui.list(
      "products",
      products.size,
      highlighted,
      height: :at_most(10),
      at => ui.label(products[at].name),
    )
    app.dialog = :products(row)
    if ui.is_pressed(:enter, help: "choose") { app.choose_product(row) }
    dialog_keys(edit app)
  })
}

fn reset_dialog(edit app: App) {
  ui.dialog("reset", "Set the times back to zero?", () => {
    if ui.is_pressed(:char('y'), help: "reset") { app.reset_tally() }
    dialog_keys(edit app)
  })
}

fn dialog_keys(edit app: App) {
  if ui.is_pressed(:escape, help: "cancel") { app.dialog = none }
  if ui.is_pressed(:char('q'), help: "quit") { ui.quit() }
  ui.key_help()
}

fn standing(app: App, status: Status) -> Standing {
  claim (result is :unknown) == (status.margin() is none)
  claim (result is :over) == (status.margin() is some(points) and points < 0)
  claim (result is :under)
    == (status.margin() is some(points) and points > 0 and points >= app.plant.warning_margin)

  points = status.margin() else return :unknown
  if points < 0 { return :over }
  if points == 0 or points < app.plant.warning_margin { :close } else { :under }
}

fn headline(app: App, status: Status) -> Text {
  claim match status.margin() {
    some(points) if points < 0 => result == "OVER THE LINE   Margin {points} %RH"
    some(points) => result == "UNDER THE LINE   Margin +{points} %RH"
      or result == "CLOSE TO THE LINE   Margin +{points} %RH"
    none => result.starts_with("UNKNOWN")
  }

  detail = match status.margin() {
    some(points) => "Margin {signed(points)} %RH"
    none => why_unknown(app, status)
  }

  "{standing(app, status).words}   {detail}"
}

fn verdict(app: App, status: Status) {
  bar = Style { color: standing(app, status).color, reverse: true, bold: true }
  ui.row(style: bar, () => ui.label(" {headline(app, status)}"))
}

fn chart(app: App, status: Status, prospect: Prospect) {
  ui.panel(
    "Outlet °C against %RH{if app.is_zoomed { ", close up" } else { "" }}",
    height: :fill,
    () => {
      points = app.watch.product?.curve else return
      present = status.assessment()?.position
      var trail = app.trail.positions()
      if present is some(position) { trail.push(position) }
      tried = if app.trial is some(state) { state.position(prospect) } else { none }
      var in_view = copy trail
      if tried is some(position) { in_view.insert(0, position) }
      window = if app.is_zoomed { plot.close_up(points, in_view) } else { plot.whole_curve(points) }
      color = standing(app, status).color
      ui.canvas((edit frame) => plot.draw(edit frame, window, points, trail, present, color, tried))
    },
  )
}

fn why_unknown(app: App, status: Status) -> Text {
  product = app.watch.product else return "No product is chosen. Press p"
  if status is :unusable(fault) { return describe(fault) }
  coolest = short(curve.coolest(product.curve))
  "The outlet is outside the curve's {coolest} to {short(curve.warmest(product.curve))} °C"
}

fn describe(fault: Unusable) -> Text {
  match fault {
    :missing(sensor) => "{sensor.title} has no reading yet"
    :faulty(sensor) => "{sensor.title} is unreadable or out of range"
    :too_old(sensor) => "{sensor.title} is too old to combine with the rest"
    :too_far_ahead(sensor) => "{sensor.title} is dated ahead of this clock"
    :damaged(sensor) => "{sensor.title} had a damaged line"
    :passed_over(sensor) => "{sensor.title} may have had a line passed over"
  }
}

// With the longest figures, its row just fits in 80 columns.
fn highest_feed(advised: Advice) -> Text {
  claim match advised {
    :up_to(rate, _) => result.starts_with("{rate.with_commas()} kg/h")
    :within(run, outlet, _) => result.starts_with("{run.highest.with_commas()} kg/h at {outlet} °C")
      and result.ends_with(", lowest {run.lowest.with_commas()}")
    :no_feed_will_do | :no_safe_run | :no_setting_in_run => result.starts_with("none")
    :unknown | :settling => result.starts_with("unknown")
  }

  claim if advised is :unknown { result == "unknown" }

  match advised {
    :unknown => "unknown"
    :up_to(rate, outlet) => "{rate.with_commas()} kg/h, with the outlet held at {outlet} °C"
    :no_feed_will_do => "none. The air is over the line even with no feed"
    :within(run, outlet, is_stopped_by_range) => {
      stop: Str = if is_stopped_by_range { " (end of curve's range)" } else { "" }
      highest = "{run.highest.with_commas()} kg/h at {outlet} °C"
      "{highest}{stop}, lowest {run.lowest.with_commas()}"
    }
    :no_safe_run => "none. No rate up to the present feed is safe"
    :no_setting_in_run => "none. The longest run of safe rates has no pump setting"
    :settling => "unknown. The dryer is settling after a change of feed"
  }
}

fn log_notice(app: App) {
  // A narrow screen cuts this short, so the words that matter come first.
  also: Str = if app.notices.has_passed_over { " · Passed over part of the log" } else { "" }
  warning = Style { color: :yellow }
  if app.log_failure is some(failure) {
    ui.label(" Can't read the log: {failure}{also}", style: Style { color: :red, bold: true })
  } else if app.notices.skipped is some(skipped) {
    lines = skipped.count.with_noun("line", "lines")
    ui.label(" Skipped {lines}. The last: {skipped.last_reason.message}{also}", style: warning)
  } else if app.notices.has_passed_over {
    ui.label(" Part of the log was passed over", style: warning)
  } else {
    ui.label("")
  }
}

fn short(number: Number) -> Text { number.text().without_trailing_zeros() }
