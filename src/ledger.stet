// The time that has been counted, with its latest part kept open so that it can be taken back.
must only panic explicitly

pub type Verdict = under | over | unknown

type Length = Duration where it >= 0s

pub data Tally { under: Length = 0s, over: Length = 0s, unknown: Length = 0s }

pub spec fn Tally.total(self) -> Duration { @under + @over + @unknown }

fn Tally.plus(self, verdict: Verdict, length: Length) -> Tally {
  match verdict {
    :under => Tally { ..self, under: @under + length }
    :over => Tally { ..self, over: @over + length }
    :unknown => Tally { ..self, unknown: @unknown + length }
  }
}

// A stretch of time that has one verdict.
data Run { verdict: Verdict, length: Length }

spec fn micros_of(runs: [Run], verdict: Verdict) -> Int {
  claim result >= 0

  runs.sum(run => if run.verdict == verdict { run.length.micros() } else { 0 })
}

spec fn micros_in(runs: [Run]) -> Int {
  micros_of(runs, :under) + micros_of(runs, :over) + micros_of(runs, :unknown)
}

pub spec fn repeated(verdict: Verdict, micros: Int) -> [Verdict] {
  decreases micros
  claim result.size == max(micros, 0) and every each_verdict in result { each_verdict == verdict }
  claim every other: Verdict {
    result.count_of(other) == if other == verdict { result.size } else { 0 }
  }

  if micros <= 0 { [] } else { repeated(verdict, micros - 1) + [verdict] }
}

// The verdict of each microsecond of the runs, in order.
spec fn timeline(runs: [Run]) -> [Verdict] {
  claim result.size == micros_in(runs)
  claim every verdict: Verdict { result.count_of(verdict) == micros_of(runs, verdict) }

  last = runs.last() else return []
  timeline(runs[..runs.size - 1]) + repeated(last.verdict, last.length.micros())
}

// A Duration stops growing at about 36,000 years.
spec fn is_sum(sum: Duration, start: Duration, micros: Int) -> Bool {
  sum.micros() == min(start.micros() + micros, 1 << 60)
}

// Whether `sum` is `start` with a microsecond more for each of the verdicts.
pub spec fn adds_up(sum: Tally, start: Tally, verdicts: [Verdict]) -> Bool {
  is_sum(sum.under, start.under, verdicts.count_of(:under))
    and is_sum(sum.over, start.over, verdicts.count_of(:over))
    and is_sum(sum.unknown, start.unknown, verdicts.count_of(:unknown))
}

fn Tally.plus_all(self, runs: [Run]) -> Tally {
  claim adds_up(result, self, timeline(runs))

  var sum = self
  for at, run in runs {
    invariant adds_up(sum, self, timeline(runs[..at]))

    sum = sum.plus(run.verdict, run.length)
  }

  sum
}

pub type Ledger {
  pub readonly open_from: Moment,
  pub readonly end: Moment,
  pub readonly closed: Tally = Tally {},  // The time that can no longer be taken back.
  runs: List<Run> = [],                   // The time from `open_from` to `end`, oldest first.
}
  claim micros_in(@runs) == @end.micros() - @open_from.micros()

// The verdict of each microsecond from `open_from` to `end`.
pub spec fn Ledger.open(self) -> [Verdict] {
  claim result.size == @end.micros() - @open_from.micros()

  timeline(@runs)
}

// This is none unless `time` is open.
pub spec fn Ledger.verdict_at(self, time: Moment) -> Verdict? {
  opaque

  if @open_from <= time < @end { @open()[time.micros() - @open_from.micros()] } else { none }
}

// How many of the open microseconds come before `time`.
pub spec fn Ledger.open_before(self, time: Moment) -> Int {
  min(max(time, @open_from), @end).micros() - @open_from.micros()
}

// The open microseconds, without those from `start` to `end`.
pub spec fn Ledger.open_outside(self, start: Moment, end: Moment) -> [Verdict] {
  @open()[..@open_before(start)] + @open()[@open_before(end)..]
}

// Whether each moment that's open in `part` has the same verdict in `whole`.
pub spec fn is_part_of(part: Ledger, whole: Ledger) -> Bool {
  every time: Moment {
    if part.open_from <= time < part.end { part.verdict_at(time) == whole.verdict_at(time) }
  }
}

pub fn Ledger.new(start: Moment) -> Ledger { Ledger { open_from: start, end: start } }

pub fn Ledger.tally(self) -> Tally {
  claim adds_up(result, @closed, @open())

  @closed.plus_all(@runs)
}

// Counts the time from the ledger's end up to `time`, if there is any.
pub fn Ledger.count_until(edit self, time: Moment, verdict: Verdict) {
  claim @end == max(old @end, time)
  claim @tally() == (old self).tally().plus(verdict, @end - old @end)
  claim @open() == (old self).open() + repeated(verdict, @end.micros() - (old @end).micros())
  claim every moment: Moment {
    @verdict_at(moment)
      == if old @end <= moment < time { verdict } else { (old self).verdict_at(moment) }
  }

  claim @open_from == old @open_from and @closed == old @closed

  if time <= @end { return }
  if edit @runs.last() is some(last) and last.verdict == verdict {
    last.length += time - @end
  } else {
    @runs.push(Run { verdict, length: time - @end })
  }

  @end = time
}

// Takes back the open time after `time`, so that it can be counted again.
pub fn Ledger.take_back(edit self, time: Moment) {
  claim @end == min(max(time, @open_from), old @end)
  claim @tally().total() + (old @end - @end) == (old self).tally().total()
  claim @open() == (old self).open()[..(old self).open_before(time)]
  claim @open_from == old @open_from and @closed == old @closed
  claim is_part_of(self, old self)

  _ = @cut(time)
}

// The clock has been set back to `time`. What it will repeat stays as it was counted.
pub fn Ledger.set_back(edit self, time: Moment) {
  claim @end == min(old @end, time) and @tally() == (old self).tally()
  claim @open_from == min(old @open_from, time)
  claim @open() == (old self).open()[..(old self).open_before(time)]
  claim adds_up(@closed, old @closed, (old self).open()[(old self).open_before(time)..])
  claim is_part_of(self, old self)

  first_pass = @cut(time)
  @closed = @closed.plus_all(first_pass)
  if time < @open_from { (@open_from, @end) = (time, time) }
}

// Closes the time before `time`.
pub fn Ledger.close_before(edit self, time: Moment) {
  claim @end == old @end and @tally() == (old self).tally()
  claim @open_from == min(max(time, old @open_from), @end)
  claim @open() == (old self).open()[(old self).open_before(time)..]
  claim adds_up(@closed, old @closed, (old self).open()[..(old self).open_before(time)])
  claim is_part_of(self, old self)

  if time <= @open_from { return }
  end = @end
  open = @cut(time)
  self = Ledger { open_from: @end, end, closed: @tally(), runs: open }
}

// Removes and returns the runs after `time`, and splits one if it has to.
fn Ledger.cut(edit self, time: Moment) -> List<Run> {
  claim @closed == old @closed and @open_from == old @open_from
  claim @end == min(max(time, @open_from), old @end)
  claim timeline(@runs) + timeline(result) == timeline(old @runs)

  var removed = List<Run>()
  while @end > time and @runs.pop() is some(last) {
    invariant timeline(@runs) + timeline(removed.reversed()) == timeline(old @runs)

    length = min(last.length, @end - time)
    if length < last.length { @runs.push(Run { ..last, length: last.length - length }) }
    proof repeated_join(last.verdict, last.length.micros() - length.micros(), length.micros())
    proof timeline_join([Run { ..last, length }], removed.reversed())
    prove (removed + [Run { ..last, length }]).reversed()
      == [Run { ..last, length }] + removed.reversed()
    removed.push(Run { ..last, length })
    @end -= length
  }

  removed.reverse()
  removed
}

proof fn timeline_join(first: [Run], second: [Run]) {
  claim timeline(first + second) == timeline(first) + timeline(second)
}

proof fn repeated_join(verdict: Verdict, first: Int, second: Int) {
  require first >= 0 and second >= 0

  claim repeated(verdict, first + second) == repeated(verdict, first) + repeated(verdict, second)
}
