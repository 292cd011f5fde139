// The time that has been counted, with its latest part kept open so that it can be taken back.
must only panic explicitly

pub type Verdict = under | over | unknown

type Length = Duration where it >= 0s

pub data Tally { under: Length = 0s, over: Length = 0s, unknown: Length = 0s }

pub fn Tally.total(self) -> Duration { @under + @over + @unknown }

pub fn Tally.plus(self, verdict: Verdict, length: Length) -> Tally {
  match verdict {
    :under => Tally { ..self, under: @under + length }
    :over => Tally { ..self, over: @over + length }
    :unknown => Tally { ..self, unknown: @unknown + length }
  }
}

// A stretch of time that has one verdict.
data Run { verdict: Verdict, length: Length }

pub type Ledger {
  pub readonly open_from: Moment,
  pub readonly end: Moment,
  settled: Tally = Tally {},  // The time that can no longer be taken back.
  runs: List<Run> = [],       // The time from `open_from` to `end`, oldest first.
}

pub fn Ledger.new(start: Moment) -> Ledger { Ledger { open_from: start, end: start } }

pub fn Ledger.tally(self) -> Tally {
  var tally = @settled
  for run in @runs { tally = tally.plus(run.verdict, run.length) }
  tally
}

// Counts the time from the ledger's end up to `time`, if there is any.
pub fn Ledger.count_until(edit self, time: Moment, verdict: Verdict) {
  if time <= @end { return }
  if edit @runs.last() is some(last) and last.verdict == verdict {
    last.length += time - @end
  } else {
    @runs.push(Run { verdict, length: time - @end })
  }

  @end = time
}

// Takes back the open time after `time`, so that it can be counted again.
pub fn Ledger.take_back(edit self, time: Moment) { _ = @cut(time) }

// The clock has been set back to `time`. What it will repeat stays as it was counted.
pub fn Ledger.set_back(edit self, time: Moment) {
  for run in @cut(time) { @settled = @settled.plus(run.verdict, run.length) }
  if time < @open_from { (@open_from, @end) = (time, time) }
}

// Closes the time before `time`.
pub fn Ledger.settle(edit self, time: Moment) {
  if time <= @open_from { return }
  end = @end
  open = @cut(time)
  self = Ledger { open_from: @end, end, settled: @tally(), runs: open }
}

// Removes and returns the runs after `time`, and splits one if it has to.
fn Ledger.cut(edit self, time: Moment) -> List<Run> {
  var removed = List<Run>()
  while @end > time and @runs.pop() is some(last) {
    length = min(last.length, @end - time)
    if length < last.length { @runs.push(Run { ..last, length: last.length - length }) }
    removed.push(Run { ..last, length })
    @end -= length
  }

  removed.reverse()
  removed
}
