// Searches and inserts, which drive the index's steps over the pages.
import io
import ./costs { Cost }
import ./index { Index, Span, Step }
import ./pager { Access, NotSaved, Pager }
import ./parser { Parser }
import ./partition
import ./record { PriceRange, Record, every_price }

const no_budget = Int.max_value()

// An insert takes its records about this much at a time.
const run_bytes = 256 << 10

pub type Table { pager: Pager, pub readonly index: Index }
  tested claim @pager.is_batch_in_limit()

pub fn open(folder: Path, access: Access) -> Table {
  (pages, index) = pager.open(folder, access)
  Table { pager: pages, index }
}

pub fn Table.page_count(self) -> Size { @pager.pages_for(@index.record_count) }

// A cut takes as many of its steps at once as the batch and the budget have room for.
fn Table.take_step(edit self, step: Step, budget: Int) {
  require @can_afford_step(budget)
  tested claim @pager.bytes_written <= budget
  tested claim if succeeds { @pager.written_if_committed(@index) <= budget }

  @pager.make_room(@index)
  if step is :narrow_cut(at) {
    room = @pager.room_within(budget, @index)
    @index.cuts[at] = partition.narrowed(@index.cuts[at], edit @pager, room)
  } else {
    @index.take_step(step, edit @pager)
  }
}

fn Table.finish_ripple(edit self) {
  while @index.allows(:ripple) { @take_step(:ripple, no_budget) }
}

// The disk failed, perhaps after the journal had been replaced.
pub data Unconfirmed { cause: NotSaved }

Unconfirmed is Shown {
  fn text(self) -> LogLine {
    "the records may be in, so count them before you retry: {@cause}"
  }
}

// Adds a record for each line of the input, or none at all, and returns how many. When it returns
// they're durable, and searches find them.
pub fn Table.insert(edit self, next_chunk: fn() -> List<u8>? fails io.Error) -> Size {
  if @pager.is_unapplied() or @index.allows(:ripple) { @settle() }

  var lines = Parser(@pager.shape.name_bytes), has_ended = false
  count = @pager.append(@index.record_count, (edit slots) => {
    while slots.size < run_bytes and not has_ended {
      if next_chunk() is some(chunk) {
        lines.feed(chunk, edit slots)
      } else {
        lines.end_line(edit slots)
        has_ended = true
      }
    }
  })

  @index.admit(count)

  // The journal alone decides it, so nothing else here can fail once the records are in.
  @pager.save_entry(@index, in_place: false) catch e {
    if e.error.reason is :other { fail Unconfirmed { cause: e } }
    fail e
  }

  count
}

// Ripples the inserted records into their pieces. If it's cut short, later runs go on with it.
pub fn Table.settle(edit self) {
  @finish_ripple()
  @pager.commit(@index)
}

// Works toward a boundary at each end of the range, for as long as the budget allows.
fn Table.crack(edit self, range: PriceRange, budget: Int) {
  tested claim @pager.bytes_written <= max(budget, old @pager.bytes_written)

  var has_changes = @pager.is_unapplied()
  for price in [Int(range.low), range.high + 1] {
    if price == 0 { continue }  // Nothing is cheaper.
    while @index.step_toward(price, @pager.per_page) is some(step) and @can_afford_step(budget) {
      @take_step(step, budget)
      has_changes = true
    }
  }

  // Each step left room for this, but a batch that a killed run left behind may be too large.
  if has_changes and @pager.written_if_committed(@index) <= budget { @pager.commit(@index) }
}

fn Table.can_afford_step(self, budget: Int) -> Bool { @pager.written_after_step(@index) <= budget }

pub data Outcome {
  cost: Cost,
  not_saved: NotSaved?,  // A disk that can't be written doesn't stop the answer.
}

// Passes on each record in the range, in no particular order, and writes at most `budget` bytes.
pub fn search<E>(
  folder: Path,
  range: PriceRange,
  budget: Size,
  visit: fn(Record) fails E,
) -> Outcome {
  tested claim if succeeds { result.cost.bytes_written <= budget }

  // These are the writes that are counted.
  claim never uses files except [files.read, pager.open, Pager.commit, costs.add]

  may_write = budget >= costs.entry_bytes
  var opened = open(folder, if may_write { :read_write } else { :read_only })
  var not_saved: NotSaved? = none
  opened.crack(range, budget - costs.entry_bytes) catch NotSaved(e) { not_saved = e }

  var found = 0
  opened.pager.scan(opened.index.span_for(range), range, (_, record) => {
    found += 1
    visit(record)
  })

  var cost = Cost {
    found,
    pages_read: opened.pager.pages_read,
    bytes_written: opened.pager.bytes_written,
  }

  if may_write {
    cost.bytes_written += costs.entry_bytes
    costs.add(folder, cost) catch error { not_saved = not_saved else NotSaved { error } }
  }

  Outcome { cost, not_saved }
}

pub data Misplaced { slot: Size, id: u64 }

Misplaced is Shown {
  fn text(self) -> LogLine {
    "record {@id}, in slot {@slot}, is on the wrong side of a boundary"
  }
}

// Reads every record, and fails unless each is where a search for its price would look.
pub fn Table.check(edit self) {
  @pager.scan(Span { start: 0, end: @index.record_count }, every_price, (slot, record) => {
    span = @index.span_for(PriceRange { low: record.price, high: record.price })
    if not (span.start <= slot < span.end) { fail Misplaced { slot, id: record.id } }
  })
}
