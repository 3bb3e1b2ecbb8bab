// How commands take turns at a table. Readers share a lock on its folder, and a writer has it
// alone. The system drops a killed command's locks, so there's nothing to clean up after one.
import io
import system
import unix { FileControl }
import ./line { Access }

pub data Busy {}

Busy is Shown {
  fn text(self) -> LogLine { "the table is busy: try again, or with a longer --wait" }
}

// It lasts until it's dropped. A table's files are only found through its turn's open folder, which
// stays the same one whatever happens to its name.
pub type Turn { pub readonly folder: io.Folder, pub readonly began_alone: Bool = false }

fn Turn.try_lock(edit self, mode: system.Lock) -> Bool {
  match FileControl.flock(@folder.handle, mode) {
    :done => @began_alone = mode is :exclusive
    :failed(:busy) => return false
    :failed(reason) => fail @folder.error("", reason)
  }

  true
}

// Lets readers in. The system changes the lock in one step, so no writer can come between.
pub fn Turn.share(self) {
  claim if succeeds and @began_alone { FileControl.flock(@folder.handle, :shared) returned :done }

  if @began_alone and FileControl.flock(@folder.handle, :shared) is :failed(reason) {
    fail @folder.error("", reason)
  }
}

// The time that a command has for all of its waiting.
type Wait { start: MonotonicTime, limit: Duration }

fn Wait.new(limit: Duration) -> Wait { Wait { start: Clock.monotonic(), limit } }

fn Wait.elapsed(self) -> Duration { Clock.monotonic() - @start }

// Tries until the time is up, and once more then. After a second it tries less often, so that a
// crowd that's stuck leaves the processors free.
fn Wait.until(self, is_over: fn(Duration) -> Bool fails io.Error) {
  claim before Timer.sleep(pause) {
    last Clock.monotonic returned now and now - @start + pause <= @limit
  }

  claim if fails Busy(_) { last Clock.monotonic returned now and now - @start >= @limit }

  loop {
    elapsed = @elapsed()
    if is_over(elapsed) { return }
    if elapsed >= @limit { fail Busy {} }
    _ = Timer.sleep(min(@limit - elapsed, if elapsed < 1s { 1ms } else { 20ms }))
  }
}

// How long a search waits for its turn to rearrange. One that gives up becomes a reader, so if each
// had its own time, they could spoil each other's turns all day. Instead all of them give up at the
// same ticks of the clock, and between two ticks the table can empty.
fn rearranging_wait(now: Moment) -> Duration {
  claim 100ms < result <= 900ms

  tick = 800ms
  100ms + tick - now.micros().floor_mod(tick.micros()) * 1us
}

// There's no line until there's a table.
pub fn wait_to_create(take folder: io.Folder, limit: Duration) -> Turn {
  var turn = Turn { folder }
  Wait(limit).until(_ => turn.try_lock(:exclusive))
  turn
}

// A command gives way to those of other kinds that came before it, so no kind can keep another out.
// Those of one kind go in any order, which leaves the table idle for less time between them.
pub fn wait_for(take folder: io.Folder, access: Access, limit: Duration) -> Turn {
  // All of its waiting comes out of one allowance.
  claim Wait.new.calls.size <= 1
  claim before Wait.until(shared_wait) { Wait.new(limit) returned shared_wait }

  claim if succeeds and access is :read_write { result.began_alone }

  var turn = Turn { folder }
  place = line.join(turn.folder, access)
  wait = Wait(limit)
  if access is :read_write {
    wait.until(_ => not place.is_behind_another_kind() and turn.try_lock(:exclusive))
    return turn
  }

  wait.until(_ => not place.is_behind(:read_write))

  // Rearranging, whether its own or another's, is only worth a short wait.
  patience = min(limit, wait.elapsed() + rearranging_wait(Clock.now()))
  wanted: system.Lock = if access is :read_only { :shared } else { :exclusive }
  wait.until(elapsed => if elapsed < patience {
    not place.is_behind_another_kind() and turn.try_lock(wanted)
  } else {
    turn.try_lock(wanted) or turn.try_lock(:shared)
  })

  turn
}
