// The feed rates that the screen suggests, rounded to the pump's step, or why it suggests none.
import ./forecast { Outlook, Prospect }
import ./margin { WholeFeedRate }
import ./plant { Plant }
import ./pump { FeedStep }
import ./safe_run { Run }
import ./units { Celsius, FeedRate }
import ./watch { Status }

// `outlet` is the temperature at the highest rate.
pub type Advice =
  | unknown
  // These are for a dryer that holds its outlet temperature.
  | up_to(WholeFeedRate, outlet: Celsius)
  | no_feed_will_do
  // These are for one with fixed heat.
  | within(Run, outlet: Celsius, is_stopped_by_range: Bool)
  | no_safe_run
  | no_setting_in_run
  | settling

pub fn advise(plant: Plant, status: Status, prospect: Prospect) -> Advice {
  claim match prospect {
    _ if plant.fixed_heat is none => result == for_held_outlet(status, plant.feed_step else 1)
    :known(outlook) => result == for_fixed_heat(outlook, plant.feed_step else 1)
    else => result is :unknown | :settling
  }

  step = plant.feed_step else 1
  if plant.fixed_heat is none { return for_held_outlet(status, step) }
  match prospect {
    :settling => :settling
    :no_margin => :unknown
    :known(outlook) => for_fixed_heat(outlook, step)
  }
}

fn for_held_outlet(status: Status, step: FeedStep) -> Advice {
  claim match status.assessment() {
    some(known) if known.suggestion() is :up_to(rate) =>
      result == :up_to(pump.setting_at_or_below(rate, step), known.position.temperature)
    some(known) if known.suggestion() is :no_feed_will_do => result is :no_feed_will_do
    else => result is :unknown
  }

  known = status.assessment() else return :unknown
  match known.suggestion() {
    :unknown => :unknown
    :no_feed_will_do => :no_feed_will_do
    :up_to(rate) => :up_to(pump.setting_at_or_below(rate, step), known.position.temperature)
  }
}

fn for_fixed_heat(outlook: Outlook, step: FeedStep) -> Advice {
  claim match safe_run.longest(outlook)?.narrowed_to(step) {
    some(run) => result is :within(advised, outlet, _)
      and advised == run
      and outlook.forecast(FeedRate(run.highest))?.position.temperature == outlet
    none => result is :no_safe_run | :no_setting_in_run
  }

  whole = safe_run.longest(outlook) else return :no_safe_run
  run = whole.narrowed_to(step) else return :no_setting_in_run
  top = outlook.forecast(FeedRate(run.highest)) else panic("a safe rate is inside the curve")
  :within(run, top.position.temperature, whole.is_stopped_by_range(outlook))
}
