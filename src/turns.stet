// How commands take turns at a table. Readers share a lock on its folder, and a writer has it
// alone. The system drops a killed command's locks, so there's nothing to clean up after one.
import io
import ./line { Access }

pub data Busy {}

Busy is Shown {
  fn text(self) -> LogLine { "the table is busy: try again, or with a longer --wait" }
}

// It lasts until it's dropped.
pub type Turn { folder: io.File, pub readonly began_alone: Bool = false }

fn Turn.new(folder: Path) -> Turn {
  Turn { folder: io.File.of(io.Folder.open_to_edit(folder).into_handle(), folder.display()) }
}

fn Turn.try_lock(edit self, shared: Bool) -> Bool {
  @folder.lock(0s, shared) catch io.Error { reason: :busy, .. } { return false }
  @began_alone = not shared
  true
}

// Lets readers in. The system changes the lock in one step, so no writer can come between.
pub fn Turn.share(self) {
  if @began_alone { @folder.lock(0s, shared: true) }
}

// The time that a command has for all of its waiting.
type Wait { start: MonotonicTime, limit: Duration }

fn Wait.new(limit: Duration) -> Wait { Wait { start: Clock.monotonic(), limit } }

fn Wait.elapsed(self) -> Duration { Clock.monotonic() - @start }

// Tries until the time is up, and once more then. After a second it tries less often, so that a
// crowd that's stuck leaves the processors free.
fn Wait.until(self, is_over: fn(Duration) -> Bool fails io.Error) {
  loop {
    elapsed = @elapsed()
    if is_over(elapsed) { return }
    if elapsed >= @limit { fail Busy {} }
    _ = Timer.sleep(min(@limit - elapsed, if elapsed < 1s { 1ms } else { 20ms }))
  }
}

// How long a search waits for its turn to rearrange. One that gives up becomes a reader, so if each
// had its own time, they could spoil each other's turns all day. Instead all of them give up at the
// same ticks of the clock, and between two ticks the table can empty.
fn rearranging_wait(now: Moment) -> Duration {
  claim 100ms < result <= 900ms

  tick = 800ms
  100ms + tick - now.micros().floor_mod(tick.micros()) * 1us
}

// There's no line until there's a table.
pub fn wait_to_create(folder: Path, limit: Duration) -> Turn {
  var turn = Turn(folder)
  Wait(limit).until(_ => turn.try_lock(shared: false))
  turn
}

// A command gives way to those of other kinds that came before it, so no kind can keep another out.
// Those of one kind go in any order, which leaves the table idle for less time between them.
pub fn wait_for(folder: Path, access: Access, limit: Duration) -> Turn {
  var turn = Turn(folder)
  place = line.join(folder, access)
  wait = Wait(limit)
  if access is :read_write {
    wait.until(_ => not place.is_behind_another_kind() and turn.try_lock(shared: false))
    return turn
  }

  wait.until(_ => not place.is_behind(:read_write))

  // Rearranging, whether its own or another's, is only worth a short wait.
  patience = min(limit, wait.elapsed() + rearranging_wait(Clock.now()))
  wait.until(elapsed => if elapsed < patience {
    not place.is_behind_another_kind() and turn.try_lock(shared: access is :read_only)
  } else {
    (access is :write_if_free and turn.try_lock(shared: false)) or turn.try_lock(shared: true)
  })

  turn
}
