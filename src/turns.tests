// These tests run many commands at once, in simulated time, where only waiting takes any.
import sim
import system { FakeDisk }
import tasks
import ./engine
import ./journal { Shape }
import ./record { PriceRange, Record }
import ./table_folder

with Fs, Disk, FileInfo, FileControl = FakeDisk.new()

const first_count = 100

fn price_of(id: Size) -> Size { id * 37 % 100 }

// The names are long, so that an answer is handed over in parts, with pages read between them.
fn line_of(id: Size) -> Text {
  Record { id: u64(id), price: price_of(id), name: "n".repeat(1000) }.line()
}

fn insert(edit opened: engine.Table, ids: [Size]) {
  var chunks = ids.map(id => line_of(id).into_bytes())
  _ = opened.insert(() => chunks.pop())
  opened.settle()
}

fn first_ids() -> List<Size> { List.filled_by(first_count, id => id) }

type Low = Int where 0 <= it <= 39
type Command = insert | check | search(Low, may_write: Bool)

data Plan {
  command: Command,
  start: Duration,
  stay: Duration,  // how long it keeps the table, as a search does whose answer is read slowly
  wait: Duration = 60s,
}

data Visit {
  plan: Plan,
  id: Size,            // of the record that it inserts
  wait_end: Duration,  // when it got in, or gave up
  is_busy: Bool,
  answer: Text,
}

fn range_from(low: Low) -> PriceRange { PriceRange { low, high: low + 60 } }

fn visit(plan: Plan, id: Size, origin: MonotonicTime) -> Visit {
  _ = Timer.sleep(plan.start)
  var entry: MonotonicTime? = none, answer = "", is_busy = false
  {
    if plan.command is :search(low, may_write) {
      budget = if may_write { 1 << 30 } else { 0 }
      _ = engine.search("t", range_from(low), budget, :records, plan.wait, lines => {
        if entry is none {
          entry = Clock.monotonic()
          _ = Timer.sleep(plan.stay)
        }

        answer += lines.utf8_lossy()
      })
    } else {
      access: Access = if plan.command is :insert { :read_write } else { :read_only }
      var opened = engine.open("t", access, plan.wait)
      entry = Clock.monotonic()
      _ = Timer.sleep(plan.stay)
      if plan.command is :insert { insert(edit opened, [id]) } else { opened.check() }
    }
  } catch Busy(_) {
    is_busy = true
  }

  Visit { plan, id, wait_end: (entry else Clock.monotonic()) - origin, is_busy, answer }
}

fn run_all(plans: [Plan]) -> List<Visit> {
  table_folder.create("t", Shape { name_bytes: 1000, batch_pages: 32 })
  {
    var opened = engine.open("t", :read_write)
    insert(edit opened, first_ids())
  }

  sim.set_max_delay(0s)  // A late timer would pass for a long wait.
  origin = Clock.monotonic()
  tasks.map_index(plans.size, at => visit(plans[at], first_count + at, origin))
}

type Tenths = Int where 0 <= it <= 20
type Seconds = Int where 0 <= it <= 4
type Crowd = List<(Command, Tenths, Tenths, Seconds)> where it.size <= 7

// Each stays for a moment at least, so that their times tell which got in first.
fn run_crowd(crowd: Crowd) -> List<Visit> {
  run_all(crowd.map(((command, start, stay, wait)) => {
    Plan { command, start: start * 100ms, stay: stay * 100ms + 1ms, wait: wait * 1s }
  }))
}

test "no reader gets in ahead of an insert that was waiting before it started" (crowd: Crowd) {
  visits = run_crowd(crowd)
  for writer in visits.filter(it => it.plan.command is :insert) {
    for reader in visits.filter(it => it.plan.command is not :insert and not it.is_busy) {
      if reader.plan.start > writer.plan.start { expect reader.wait_end >= writer.wait_end }
    }
  }
}

test "no command waits longer than it was told to, or gives up sooner" (crowd: Crowd) {
  for it in run_crowd(crowd) {
    waited = it.wait_end - it.plan.start
    if it.is_busy { expect waited == it.plan.wait } else { expect waited <= it.plan.wait }
  }
}

// The lines that a search should give at this time.
fn lines_at(time: Duration, visits: [Visit], range: PriceRange) -> List<Text> {
  added = visits.filter(it => it.plan.command is :insert and not it.is_busy and it.wait_end <= time)
  ids = first_ids() + added.map(it => it.id)
  ids.filter(id => range.has(price_of(id))).map(id => line_of(id)).sorted()
}

fn sorted_lines(answer: Str) -> List<Text> { answer.lines().map(line => "{line}\n").sorted() }

test "an answer is the table at one moment, and a busy insert adds nothing" (crowd: Crowd) {
  visits = run_crowd(crowd)
  for it in visits {
    if it.is_busy { expect it.answer == "" }
    if not it.is_busy and it.plan.command is :search(low, _) {
      expect sorted_lines(it.answer) == lines_at(it.wait_end, visits, range_from(low))
    }
  }

  var all = ""
  _ = engine.search("t", record.every_price, 0, :records, lines => { all += lines.utf8_lossy() })
  expect sorted_lines(all) == lines_at(1h, visits, record.every_price)
}

test "a reader doesn't wait for the end of a steady load" {
  inserts = List.filled_by(20, at => Plan { command: :insert, start: at * 80ms, stay: 100ms })
  command: Command = each(:check, :search(5, true), :search(5, false))
  visits = run_all([Plan { command, start: 250ms, stay: 0s, wait: 1s }] + inserts)
  expect visits.all(it => not it.is_busy)
}

test "where nobody inserts, every command gets in within a second" (crowd: Crowd) {
  for it in run_crowd(crowd.filter(((command, _, _, _)) => command is not :insert)) {
    expect not it.is_busy and it.wait_end - it.plan.start < 1s
  }
}

fn has_boundary() -> Bool {
  engine.open("t", :read_only).index.cuts.any(cut => cut.is_boundary())
}

test "readers that keep overlapping let a search rearrange" {
  readers = List.filled_by(40, at => Plan { command: :check, start: at * 100ms, stay: 250ms })
  searches = [1s, 1.4s].map(start => Plan { command: :search(5, true), start, stay: 0s })
  _ = run_all(readers + searches)
  expect has_boundary()
}

// A search that gives up its turn becomes a reader, and so is in the way of the next.
test "searches that keep overlapping sort the table, even after an answer has held them all up" {
  stay = each(30ms, 250ms, 700ms)
  unread = Plan { command: :search(5, false), start: 0s, stay: 1.5s }
  searches =
    List.filled_by(50, at => Plan { command: :search(5, true), start: (at + 1) * 100ms, stay })

  // This one keeps the last of them from doing it, once the others are over.
  last = Plan { command: :check, start: 4.5s, stay: 5s, wait: 0s }
  _ = run_all([unread, last] + searches)
  expect has_boundary()
}
