// Reads the log in a task of its own, so that a disk that hangs can't freeze the screen.
import cores
import tasks
import ./excerpt { Excerpt }
import ./follow { Follower }

// The screen waits this long for one read, and then carries on without it.
const patience = 1s

// While it waits, it wakes this often. A disk that hangs doesn't stop that, but a suspension does.
const beat = 50ms

// A computer that's too busy to keep the beat mustn't freeze the screen with one read after
// another.
const max_reads = 10

const tray_changed = tasks.Notify.new()

// The log's new lines, and why it can't be read, if it can't.
pub data Batch { excerpts: List<Excerpt> = [], failure: Text? = none }

// Where the screen asks for a read, and the reader leaves what it found.
locked port Tray = Handover { is_waiting, ask, deliver, collect }

default Tray = Handover {}

type Handover { is_asked: Bool = false, found: Batch = Batch {} }

fn Handover.is_waiting(self) -> Bool { @is_asked }

fn Handover.ask(edit self) {
  @is_asked = true
  tray_changed.wake_all()
}

// A read that ended late may have left lines that haven't been collected.
fn Handover.deliver(edit self, take batch: Batch) {
  @found.excerpts.append(take batch.excerpts)
  (@found.failure, @is_asked) = (batch.failure, false)
  tray_changed.wake_all()
}

fn Handover.collect(edit self) -> Batch {
  if @is_asked { @found.failure = "its disk isn't answering" }
  replace(edit @found, Batch {})
}

// Reads the log whenever `next_batch` asks, until this task is canceled.
pub fn serve(path: Path) {
  cores.without_blocking(() => {
    var follower = Follower.new()
    while tray_changed.wait_until(() => Tray.is_waiting()) {
      var batch = Batch {}
      follower.read_new(path, edit batch.excerpts) catch e { batch.failure = "{e}" }
      Tray.deliver(batch)
    }
  }) catch cores.Interrupted(_) {}
}

// Has the log read now, and returns it with the time that can be counted up to. Lines that piled up
// have to be in before their time is counted, so the log is read again after a suspension.
pub fn next_batch() -> (Batch, Moment) {
  var excerpts = List<Excerpt>(), reads = 0
  loop {
    var pulse = Pulse { now: Clock.now() }
    batch = read_once(edit pulse)
    pulse.check()
    excerpts.append(take batch.excerpts)
    reads += 1
    if not pulse.was_suspended or reads == max_reads {
      return (Batch { excerpts, failure: batch.failure }, pulse.now)
    }
  }
}

// It doesn't wait again for a read that's already overdue. A suspension uses up only one beat.
fn read_once(edit pulse: Pulse) -> Batch {
  if not Tray.is_waiting() {
    Tray.ask()
    for _ in 0..patience / beat {
      if tray_changed.wait_until(beat, () => not Tray.is_waiting()) { break }
      pulse.check()
    }
  }

  Tray.collect()
}

// The time when it was last checked. It's the wall clock's, which runs on while a computer sleeps.
type Pulse { now: Moment, was_suspended: Bool = false }

fn Pulse.check(edit self) {
  now = Clock.now()
  if now - @now > beat * 2 { @was_suspended = true }
  @now = now
}
