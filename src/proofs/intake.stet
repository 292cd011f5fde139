// The lemma behind the claims of intake.stet.
part of intake

proof fn one_more_entry(
  after: Watch,
  before: Watch,
  first: Watch,
  done: [LogEntry],
  entry: LogEntry,
  now: Moment,
) {
  require is_outcome_of_batch(before, first, done, now)
  require is_outcome_of_entry(after, before, entry, now)

  claim is_outcome_of_batch(after, first, done + [entry], now)
}
