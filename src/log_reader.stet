// Reads the log in a task of its own, so that a disk that hangs can't freeze the screen.
import cores
import tasks
import ./excerpt { Excerpt }
import ./follow { Follower }

// The screen waits this long for one read, and then carries on without it.
const patience = 1s

const tray_changed = tasks.Notify.new()

// The log's new lines, and why it can't be read, if it can't.
pub data Batch { excerpts: List<Excerpt> = [], failure: Text? = none }

// Where the screen asks for a read, and the reader leaves what it found.
locked port Tray = Handover { is_waiting, ask, deliver, collect }

default Tray = Handover {}

type Handover { is_asked: Bool = false, found: Batch = Batch {} }

fn Handover.is_waiting(self) -> Bool { @is_asked }

fn Handover.ask(edit self) {
  @is_asked = true
  tray_changed.wake_all()
}

// A read that ended late may have left lines that haven't been collected.
fn Handover.deliver(edit self, take batch: Batch) {
  @found.excerpts.append(take batch.excerpts)
  (@found.failure, @is_asked) = (batch.failure, false)
  tray_changed.wake_all()
}

fn Handover.collect(edit self) -> Batch {
  if @is_asked { @found.failure = "its disk isn't answering" }
  replace(edit @found, Batch {})
}

// Reads the log whenever `next_batch` asks, until this task is canceled.
pub fn serve(path: Path) {
  cores.without_blocking(() => {
    var follower = Follower.new()
    while tray_changed.wait_until(() => Tray.is_waiting()) {
      var batch = Batch {}
      follower.read_new(path, edit batch.excerpts) catch e { batch.failure = "{e}" }
      Tray.deliver(batch)
    }
  }) catch cores.Interrupted(_) {}
}

// Has the log read now, so that lines which piled up are in before their time is counted. It
// doesn't wait again for a read that's already overdue.
pub fn next_batch() -> Batch {
  if not Tray.is_waiting() {
    Tray.ask()
    _ = tray_changed.wait_until(patience, () => not Tray.is_waiting())
  }

  Tray.collect()
}
