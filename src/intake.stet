// Takes the log's lines into the watch, and notes what couldn't be used.
part proofs/intake

import ./excerpt { Excerpt }
import ./intake_rules {
  LogEntry, batch_of, entries_of, entry_of, hides, is_outcome_of_batch, is_outcome_of_entry,
}
import ./latest { Fate }
import ./reading { Line, Problem }
import ./watch { Watch }

// What the foot of the screen has to say about the log's lines.
pub data Notices {
  skipped: Skipped? = none,
  has_passed_over: Bool = false,  // Part of the log has been passed over since the last reset.
}

pub data Skipped { count: Int, last_reason: Problem }

// The readings are counted at the watch's next tick.
pub fn take_in(edit watch: Watch, edit notices: Notices, found: [Excerpt], now: Moment) {
  spec batch = batch_of(found)
  claim every entry in batch {
    entry.reading() is not some(new) or Watch.add(_, new, now) called
  }

  claim is_outcome_of_batch(watch, old watch, batch, now)

  spec var done: [LogEntry] = []
  for at, excerpt in found {
    invariant done == batch_of(found[..at]) and is_outcome_of_batch(watch, old watch, done, now)
    invariant every entry in done {
      entry.reading() is not some(new) or Watch.add(_, new, now) called
    }

    if excerpt.follows_passed_over {
      spec before = watch
      watch.pass_over(now)
      notices.has_passed_over = true
      proof one_more_entry(watch, before, old watch, done, :passed_over, now)
      spec done = done + [:passed_over]
    }

    for line in excerpt.lines.split('\n') {
      invariant done + entries_of(_rest.remaining()) == batch_of(found[..at + 1])

      spec before = watch
      if take_line(edit watch, line, excerpt.was_there, now) is some(problem) {
        notices.skipped = Skipped {
          count: (notices.skipped?.count else 0) + 1,
          last_reason: problem,
        }
      }

      proof one_more_entry(watch, before, old watch, done, entry_of(line), now)
      spec done = done + [entry_of(line)]
    }
  }
}

// Returns why the line counts as skipped, if it does.
fn take_line(edit watch: Watch, line: [u8], was_there: Bool, now: Moment) -> Problem? {
  claim entry_of(line).reading() is not some(new) or Watch.add(_, new, now) called
  claim is_outcome_of_entry(watch, old watch, entry_of(line), now)

  // No reading that's added to the log is ignored without notice.
  claim if entry_of(line).reading() is some(new) and not was_there and result is none {
    watch.latest.by_sensor.get(new.sensor) == new or hides(entry_of(line), new.sensor)
  }

  parsed = reading.parse(line)
  fate: Fate? = if parsed.reading is some(new) { watch.add(new, now) } else { none }
  prove is_outcome_of_entry(watch, old watch, :line(Line { reading: parsed.reading }), now)
  if parsed.damaged is some(sensor) { watch.add_damaged(sensor, now) }
  why_skipped(fate, parsed.problem, was_there)
}

// `fate` is that of the line's reading, and `problem` is what's wrong with its text. A log that's
// new to the program may repeat lines from the last one, so what `was_there` isn't counted for
// being old.
table why_skipped(fate: Fate?, problem: Problem?, was_there: Bool) -> Problem? {
  some(:too_far_ahead) | _    | _     => :too_far_ahead
  some(:out_of_order)  | none | false => :out_of_order
  _                    | _    | _     => problem
}
