// The trial's panel and its keys. They're given nothing to change but the trial.
import extra/term_ui as ui
import extra/tui { Style }
import ./forecast { Prospect }
import ./margin { WholeFeedRate }
import ./plot
import ./pump { FeedStep }
import ./trial { Question, Trial }
import ./units { FeedRate, signed }

pub fn show(edit state: Trial?, prospect: Prospect, feed_step: FeedStep?) {
  match state {
    some(:asking(question)) => {
      state = ask(question)
      if ui.is_pressed(:escape, help: "cancel") { state = none }
    }
    some(:trying(rate)) => {
      // The title names these keys, since the screen's last row has no room for them.
      panel("TRIAL of {rate.with_commas()} kg/h (↑ ↓ Esc)", () => {
        for line in findings(rate, prospect) { ui.label(line) }
      })

      if ui.is_pressed(:up) { state = :trying(trial.raised(rate, feed_step)) }
      if ui.is_pressed(:down) { state = :trying(trial.lowered(rate, feed_step)) }
      if ui.is_pressed(:escape) { state = none }
    }
    none => {}
  }
}

// This isn't a dialog, which would cover the times.
fn ask(take question: Question) -> Trial {
  var is_answered = false
  panel("TRIAL of what feed, in kg/h?", () => {
    is_answered = ui.text_input("trial", edit question.typed)
    if question.has_refused {
      ui.label("Refused. Whole rates, 0 to 1,000,000", style: Style { color: :red, bold: true })
    } else {
      ui.label("A whole rate from 0 to 1,000,000")
    }
  })

  if is_answered { question.answered() } else { :asking(question) }
}

fn findings(rate: WholeFeedRate, prospect: Prospect) -> List<Text> {
  match prospect {
    :settling => ["Forecast unknown", "The dryer is settling"]
    :no_margin => ["Forecast unknown", "The real margin is unknown"]
    :known(outlook) if outlook.forecast(FeedRate(rate)) is some(forecast) => [
      "Outlet would be {forecast.position.temperature} °C",
      "Margin would be {signed(forecast.margin)} %RH",
    ]
    :known(_) => ["Outlet would be outside the curve"]
  }
}

fn panel(title: Str, children: fn()) {
  ui.panel(title, height: :fixed(4), padding: (1, 0), border_style: plot.trial_style, children)
}
