// The time that has been counted, with its latest part kept open so that it can be taken back.
must only panic explicitly

pub type Verdict = under | over | unknown

type Length = Duration where it >= 0s

pub data Tally { under: Length = 0s, over: Length = 0s, unknown: Length = 0s }

pub spec fn Tally.total(self) -> Duration { @under + @over + @unknown }

fn Tally.plus(self, verdict: Verdict, length: Length) -> Tally {
  match verdict {
    :under => Tally { ..self, under: @under + length }
    :over => Tally { ..self, over: @over + length }
    :unknown => Tally { ..self, unknown: @unknown + length }
  }
}

// A stretch of time that has one verdict.
data Run { verdict: Verdict, length: Length }

spec fn micros_of(runs: [Run], verdict: Verdict) -> Int {
  claim result >= 0

  runs.sum(run => if run.verdict == verdict { run.length.micros() } else { 0 })
}

spec fn micros_in(runs: [Run]) -> Int {
  micros_of(runs, :under) + micros_of(runs, :over) + micros_of(runs, :unknown)
}

// A Duration stops growing at about 36,000 years.
spec fn is_sum(sum: Duration, start: Duration, micros: Int) -> Bool {
  sum.micros() == min(start.micros() + micros, 1 << 60)
}

spec fn adds_up(sum: Tally, start: Tally, runs: [Run]) -> Bool {
  is_sum(sum.under, start.under, micros_of(runs, :under))
    and is_sum(sum.over, start.over, micros_of(runs, :over))
    and is_sum(sum.unknown, start.unknown, micros_of(runs, :unknown))
}

fn Tally.plus_all(self, runs: [Run]) -> Tally {
  claim adds_up(result, self, runs)

  var sum = self
  for run in runs { sum = sum.plus(run.verdict, run.length) }
  sum
}

pub type Ledger {
  pub readonly open_from: Moment,
  pub readonly end: Moment,
  settled: Tally = Tally {},  // The time that can no longer be taken back.
  runs: List<Run> = [],       // The time from `open_from` to `end`, oldest first.
}
  claim micros_in(@runs) == @end.micros() - @open_from.micros()

pub fn Ledger.new(start: Moment) -> Ledger { Ledger { open_from: start, end: start } }

pub fn Ledger.tally(self) -> Tally { @settled.plus_all(@runs) }

// Counts the time from the ledger's end up to `time`, if there is any.
pub fn Ledger.count_until(edit self, time: Moment, verdict: Verdict) {
  claim @end == max(old @end, time)
  claim @tally() == (old self).tally().plus(verdict, @end - old @end)

  if time <= @end { return }
  if edit @runs.last() is some(last) and last.verdict == verdict {
    last.length += time - @end
  } else {
    @runs.push(Run { verdict, length: time - @end })
  }

  @end = time
}

// Takes back the open time after `time`, so that it can be counted again.
pub fn Ledger.take_back(edit self, time: Moment) {
  claim @end == min(max(time, @open_from), old @end)
  claim @tally().total() + (old @end - @end) == (old self).tally().total()

  _ = @cut(time)
}

// The clock has been set back to `time`. What it will repeat stays as it was counted.
pub fn Ledger.set_back(edit self, time: Moment) {
  claim @end == min(old @end, time) and @tally() == (old self).tally()

  repeated = @cut(time)
  @settled = @settled.plus_all(repeated)
  if time < @open_from { (@open_from, @end) = (time, time) }
}

// Closes the time before `time`.
pub fn Ledger.settle(edit self, time: Moment) {
  claim @end == old @end and @tally() == (old self).tally()
  claim @open_from == min(max(time, old @open_from), @end)

  if time <= @open_from { return }
  end = @end
  open = @cut(time)
  self = Ledger { open_from: @end, end, settled: @tally(), runs: open }
}

// Removes and returns the runs after `time`, and splits one if it has to.
fn Ledger.cut(edit self, time: Moment) -> List<Run> {
  claim @settled == old @settled and @open_from == old @open_from
  claim @end == min(max(time, @open_from), old @end)
  claim every verdict: Verdict {
    micros_of(@runs, verdict) + micros_of(result, verdict) == micros_of(old @runs, verdict)
  }

  var removed = List<Run>()
  while @end > time and @runs.pop() is some(last) {
    invariant every verdict: Verdict {
      micros_of(@runs, verdict) + micros_of(removed, verdict) == micros_of(old @runs, verdict)
    }

    length = min(last.length, @end - time)
    if length < last.length { @runs.push(Run { ..last, length: last.length - length }) }
    removed.push(Run { ..last, length })
    @end -= length
  }

  removed.reverse()
  removed
}
