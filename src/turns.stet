// How commands take turns at a table. Readers share a lock on its folder, and a writer has it
// alone. The system drops a killed command's locks, so there's nothing to clean up after one.
import io

pub data Busy {}

Busy is Shown {
  fn text(self) -> LogLine { "the table is busy: try again, or with a longer --wait" }
}

// It lasts until it's dropped.
pub type Turn { folder: io.File }

fn Turn.new(folder: Path) -> Turn {
  Turn { folder: io.File.of(io.Folder.open_to_edit(folder).into_handle(), folder.display()) }
}

fn Turn.try_lock(self, shared: Bool) -> Bool {
  @folder.lock(0s, shared) catch io.Error { reason: :busy, .. } { return false }
  true
}

// The time that a command has for all of its waiting.
type Wait { start: MonotonicTime, limit: Duration }

fn Wait.new(limit: Duration) -> Wait { Wait { start: Clock.monotonic(), limit } }

fn Wait.elapsed(self) -> Duration { Clock.monotonic() - @start }

// After a second it tries less often, so that a crowd that's stuck leaves the processors free.
fn Wait.until(self, is_over: fn() -> Bool fails io.Error) {
  while not is_over() {
    elapsed = @elapsed()
    if elapsed >= @limit { fail Busy {} }
    _ = Timer.sleep(min(@limit - elapsed, if elapsed < 1s { 1ms } else { 20ms }))
  }
}

pub fn to_read(folder: Path, limit: Duration) -> Turn {
  turn = Turn(folder)
  Wait(limit).until(() => turn.try_lock(shared: true))
  turn
}

pub fn to_write(folder: Path, limit: Duration) -> Turn {
  turn = Turn(folder)
  Wait(limit).until(() => turn.try_lock(shared: false))
  turn
}
