// The words of the verdict, the advice and the foot of the screen. Nothing is drawn here.
import extra/tui
import ./advice { Advice }
import ./app { App }
import ./curve
import ./intake { Notices }
import ./latest { Unusable }
import ./units { Number, signed }
import ./watch { Status }

// Each color has its own words, so that none of them depends on being seen.
pub table Standing | words: Str          | color: tui.Color {
  under            | "UNDER THE LINE"    | :green
  close            | "CLOSE TO THE LINE" | :yellow
  over             | "OVER THE LINE"     | :red
  unknown          | "UNKNOWN"           | :usual
}

pub fn standing(app: App, status: Status) -> Standing {
  claim (result is :unknown) == (status.margin() is none)
  claim (result is :over) == (status.margin() is some(points) and points < 0)
  claim (result is :under)
    == (status.margin() is some(points) and points > 0 and points >= app.plant.warning_margin)

  points = status.margin() else return :unknown
  if points < 0 { return :over }
  if points == 0 or points < app.plant.warning_margin { :close } else { :under }
}

pub fn headline(app: App, status: Status) -> Text {
  claim match status.margin() {
    some(points) if points < 0 => result == "OVER THE LINE   Margin {points} %RH"
    some(points) => result == "UNDER THE LINE   Margin +{points} %RH"
      or result == "CLOSE TO THE LINE   Margin +{points} %RH"
    none => result.starts_with("UNKNOWN")
  }

  detail = match status.margin() {
    some(points) => "Margin {signed(points)} %RH"
    none => why_unknown(app, status)
  }

  "{standing(app, status).words}   {detail}"
}

fn why_unknown(app: App, status: Status) -> Text {
  product = app.watch.product else return "No product is chosen. Press p"
  if status is :unusable(fault) { return describe(fault) }
  coolest = short(curve.coolest(product.curve))
  "The outlet is outside the curve's {coolest} to {short(curve.warmest(product.curve))} °C"
}

fn short(number: Number) -> Text { number.text().without_trailing_zeros() }

fn describe(fault: Unusable) -> Text {
  match fault {
    :missing(sensor) => "{sensor.title} has no reading yet"
    :faulty(sensor) => "{sensor.title} is unreadable or out of range"
    :too_old(sensor) => "{sensor.title} is too old to combine with the rest"
    :too_far_ahead(sensor) => "{sensor.title} is dated ahead of this clock"
    :damaged(sensor) => "{sensor.title} had a damaged line"
    :passed_over(sensor) => "{sensor.title} may have had a line passed over"
  }
}

// With the longest figures, its row just fits in 80 columns.
pub fn highest_feed(advised: Advice) -> Text {
  claim match advised {
    :up_to(rate, _) => result.starts_with("{rate.with_commas()} kg/h")
    :within(run, outlet, _) => result.starts_with("{run.highest.with_commas()} kg/h at {outlet} °C")
      and result.ends_with(", lowest {run.lowest.with_commas()}")
    :no_feed_will_do | :no_safe_run | :no_setting_in_run => result.starts_with("none")
    :unknown | :settling => result.starts_with("unknown")
  }

  claim if advised is :unknown { result == "unknown" }

  match advised {
    :unknown => "unknown"
    :up_to(rate, outlet) => "{rate.with_commas()} kg/h, with the outlet held at {outlet} °C"
    :no_feed_will_do => "none. The air is over the line even with no feed"
    :within(run, outlet, is_stopped_by_range) => {
      stop: Str = if is_stopped_by_range { " (end of curve's range)" } else { "" }
      highest = "{run.highest.with_commas()} kg/h at {outlet} °C"
      "{highest}{stop}, lowest {run.lowest.with_commas()}"
    }
    :no_safe_run => "none. No rate up to the present feed is safe"
    :no_setting_in_run => "none. The longest run of safe rates has no pump setting"
    :settling => "unknown. The dryer is settling after a change of feed"
  }
}

// Returns none if there's nothing to say. A narrow screen cuts this short, so the words that matter
// come first.
pub fn foot(log_failure: Text?, notices: Notices) -> Text? {
  also: Str = if notices.has_passed_over { " · Passed over part of the log" } else { "" }
  if log_failure is some(failure) { return "Can't read the log: {failure}{also}" }
  if notices.skipped is some(skipped) {
    lines = skipped.count.with_noun("line", "lines")
    return "Skipped {lines}. The last: {skipped.last_reason.message}{also}"
  }

  if notices.has_passed_over { "Part of the log was passed over" } else { none }
}
