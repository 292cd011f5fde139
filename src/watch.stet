// The dryer as time goes by: its margin now, and the time that it has spent over the line. There
// are no ports here, so the caller says what time it is.
must only panic explicitly

import ./latest { Gap, Latest, Unusable }
import ./margin { Assessment, Product }
import ./reading { Reading }
import ./units { Number }

pub data Tally { under: Duration = 0s, over: Duration = 0s, unknown: Duration = 0s }

pub type Status = no_product | unusable(Unusable) | assessed(Assessment, expires: Moment)

pub fn Status.assessment(self) -> Assessment? {
  if self is :assessed(assessment, _) { assessment } else { none }
}

pub fn Status.margin(self) -> Number? { (try @assessment()).margin() }

pub type Watch {
  pub readonly now: Moment,  // The tally goes up to this time.
  pub readonly latest: Latest,
  pub readonly product: Product? = none,
  pub readonly tally: Tally = Tally {},
}

pub fn Watch.new(max_gap: Gap, now: Moment) -> Watch { Watch { now, latest: Latest.new(max_gap) } }

pub fn Watch.status(self) -> Status {
  // There's a margin just when the readings are close in time and inside the product's curve.
  claim (result.margin() is not none)
    == (@latest.is_combinable(@now)
      and @product is some(product)
      and @latest.by_sensor[:outlet_temperature].value is some(temperature)
      and product.curve[0].temperature
        <= temperature
        <= product.curve[product.curve.size - 1].temperature)
  claim if result is :assessed(assessment, expires) {
    @product is some(product)
      and assessment == margin.assess(@latest.combine(@now).conditions, product)
      and expires == @latest.combine(@now).expires
  }

  product = @product else return :no_product
  combined = @latest.combine(@now) catch fault { return :unusable(fault) }
  :assessed(margin.assess(combined.conditions, product), combined.expires)
}

// Whether `after` is this watch's tally with each moment up to `end` counted once: as over or under
// while there's a margin that says so, and as unknown for the rest.
spec fn Watch.is_counted(self, end: Moment, after: Tally) -> Bool {
  span = max(end - @now, 0s)
  (over, under) = match @status() {
    :assessed(assessment, expires) if assessment.margin() is some(points) => if points < 0 {
      (min(span, expires - @now), 0s)
    } else {
      (0s, min(span, expires - @now))
    }
    else => (0s, 0s)
  }

  over >= 0s
    and under >= 0s
    and after.over == @tally.over + over
    and after.under == @tally.under + under
    and after.unknown == @tally.unknown + (span - over - under)
}

// Moves on to `now`. If the clock was set back, counting goes on from there.
pub fn Watch.tick(edit self, now: Moment) {
  claim (old self).is_counted(now, @tally) and @now == now

  @count_until(now)
  @now = now
}

// The time before a reading was taken is counted first, so a backlog is judged as it happened.
pub fn Watch.add(edit self, new: Reading, now: Moment) {
  claim (old self).is_counted(@now, @tally)
  claim @now == if fails { old @now } else { max(old @now, min(new.time, now)) }

  if not @latest.is_too_far_ahead(new.time, now) { @count_until(min(new.time, now)) }
  @latest.add(new, now)
}

// The tally carries on, since each moment in it was judged against the product of that moment.
pub fn Watch.choose(edit self, product: Product) { @product = product }

pub fn Watch.reset_tally(edit self) { @tally = Tally {} }

fn Watch.count_until(edit self, end: Moment) {
  if end <= @now { return }
  var known_until = @now
  if @status() is :assessed(assessment, expires) and assessment.margin() is some(points) {
    known_until = min(end, expires)
    if points < 0 { @tally.over += known_until - @now } else { @tally.under += known_until - @now }
  }

  @tally.unknown += end - known_until
  @now = end
}
