// The layout of the screen.
import extra/term_ui as ui
import extra/tui { Style }
import ./advice
import ./app { App }
import ./controls
import ./forecast { Prospect }
import ./panels
import ./plot
import ./trial_panel
import ./watch { Status }
import ./wording

// This runs again after every key or timer, so change the state only inside a handler.
pub fn show(edit app: App) {
  // The margin and the suggested feed that are drawn are the watch's own.
  claim any ui.label(content: line) returned _ {
    line == " {wording.headline(old app, (old app).watch.status())}"
  }

  claim any ui.label(content: line) returned _ {
    advised = advice.advise(old app.plant.value, (old app).watch.status(), (old app).prospect())
    line == " Highest feed: {wording.highest_feed(advised)}"
  }

  // No key of a trial's changes the readings, the times or the trail.
  claim (identical(app.watch, old app.watch) and app.trail == old app.trail)
    or App.choose_product called
    or App.reset_tally called

  status = app.watch.status()
  prospect = app.prospect()
  product: Str = if app.watch.product is some(chosen) { chosen.name } else { "no product" }
  ui.label(" {app.plant.dryer} · {product}", style: Style { bold: true })
  verdict(app, status)
  advised = advice.advise(app.plant.value, status, prospect)
  ui.label(" Highest feed: {wording.highest_feed(advised)}", style: Style { bold: true })
  ui.row(height: :fill, () => {
    ui.column(width: :fill, () => {
      chart(app, status, prospect)
      if app.trial is none { panels.water_balance(status) }
      trial_panel.show(edit app.trial, prospect, app.plant.feed_step)
    })

    ui.column(width: :fixed(panels.width), () => {
      panels.outlet_air(status)
      panels.time_spent(app.watch.tally)
      panels.readings(app.watch)
    })
  })

  foot(app)
  controls.show(edit app)
}

fn verdict(app: App, status: Status) {
  bar = Style { color: wording.standing(app, status).color, reverse: true, bold: true }
  ui.row(style: bar, () => ui.label(" {wording.headline(app, status)}"))
}

fn chart(app: App, status: Status, prospect: Prospect) {
  ui.panel(
    "Outlet °C against %RH{if app.is_zoomed { ", close up" } else { "" }}",
    height: :fill,
    () => {
      points = app.watch.product?.curve else return
      present = status.assessment()?.position
      var trail = app.trail.positions()
      if present is some(position) { trail.push(position) }
      tried = if app.trial is some(state) { state.position(prospect) } else { none }
      var in_view = copy trail
      if tried is some(position) { in_view.insert(0, position) }
      window = if app.is_zoomed { plot.close_up(points, in_view) } else { plot.whole_curve(points) }
      color = wording.standing(app, status).color
      ui.canvas((edit frame) => plot.draw(edit frame, window, points, trail, present, color, tried))
    },
  )
}

fn foot(app: App) {
  notice = wording.foot(app.log_failure, app.notices) else return ui.label("")
  has_failed = app.log_failure is not none
  ui.label(" {notice}", style: Style {
    color: if has_failed { :red } else { :yellow },
    bold: has_failed,
  })
}
