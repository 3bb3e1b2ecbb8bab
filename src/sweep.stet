// The first half of an update. Every record in the row whose id is in `Index.removed_ids` has left
// the table, and the records that take their place wait past its end, sorted by price. A sweep goes
// up the row and gathers the slots that were left. Each piece fills them with its own last records,
// which leaves them to the piece above. At the end they become a gap for the waiting records
// (gap.stet), and any that are over are dropped.
//
// Until the sweep has passed a record, a search has to look at its id.
import ./gap { Gap, Move }
import ./index { Cut, Index, Span }
import ./page { Run }

pub data Sweep {
  cuts_behind: Size,  // the cuts that it has wholly crossed
  open: Span,         // the empty slots that come after all that it has passed
  vacated: Size,      // the number of empty slots just before the next cut
  end: Size,          // of the row
  waiting_count: Size,
}

// Where the stretch that has the open slots ends. A cut that's under way is crossed in two stages.
fn Sweep.edge(self, cuts: [Cut]) -> Size {
  cut = cuts.get(@cuts_behind) else return @end
  if @open.start < cut.left { cut.left } else { cut.right }
}

// The slots before that edge whose records it hasn't looked at.
pub fn Sweep.rest(self, cuts: [Cut]) -> Span {
  Span { start: @open.end, end: @edge(cuts) - @vacated }
}

// Whether the sweep could be among these cuts, which are in order.
pub fn Sweep.fits(self, cuts: [Cut], record_count: Size) -> Bool {
  if @cuts_behind > cuts.size or @waiting_count > record_count { return false }
  start = if @cuts_behind == 0 { 0 } else { cuts[@cuts_behind - 1].right }
  start <= @open.start <= @open.end <= @edge(cuts) - @vacated
}

// The records that an update takes out of the table, and the new ones that it has left waiting.
pub data Exchange { ids: Set<u64>, removed_count: Size, waiting_page: Size, waiting_count: Size }

pub fn begin(edit index: Index, take exchange: Exchange) {
  require not index.is_rippling()

  Exchange { ids, removed_count, waiting_page, waiting_count } = take exchange
  end = index.record_count

  // With nothing to take out, it starts at the end.
  (cuts_behind, start) = if ids.is_empty() { (index.cuts.size, end) } else { (0, 0) }
  open = Span { start, end: start }
  index.sweep = Sweep { cuts_behind, open, vacated: 0, end, waiting_count }
  index.record_count += waiting_count - removed_count
  index.removed_ids = ids
  index.waiting_page = waiting_page
}

// The same table, with an update under way that changes nothing.
pub fn idle(take index: Index, waiting_page: Size) -> Index {
  begin(edit index, Exchange { ids: Set(), removed_count: 0, waiting_page, waiting_count: 0 })
  index
}

// With no slot to fill, it goes on over the first records of the rest.
pub fn pass(edit index: Index, run: Run) {
  var sweep = index.sweep else panic("there's no sweep under way")
  sweep.open.end += run.count
  if not run.is_removed { sweep.open.start = sweep.open.end }
  index.sweep = sweep
}

// Takes the last records of the rest. Any that stay go in the open slots, which have to have room.
pub fn fill(edit index: Index, run: Run) -> Move {
  var sweep = index.sweep else panic("there's no sweep under way")
  (end, to) = (sweep.rest(index.cuts).end, sweep.open.start)
  moved_count = if run.is_removed { 0 } else { run.count }
  sweep.open.start += moved_count
  sweep.vacated += run.count
  index.sweep = sweep
  Move { from: Span { start: end - moved_count, end }, to }
}

// Once there's no rest, the edge comes down to the last record, and the empty slots are beyond it.
pub fn cross(edit index: Index) {
  var sweep = index.sweep else panic("there's no sweep under way")
  if sweep.cuts_behind == index.cuts.size { return finish(edit index, sweep) }

  edge = sweep.edge(index.cuts)
  edit cut = index.cuts[sweep.cuts_behind]
  if cut.left == edge { cut.left = sweep.open.start }
  if cut.right == edge {
    cut.right = sweep.open.start
    sweep.cuts_behind += 1
  }

  (sweep.open.end, sweep.vacated) = (edge, 0)
  index.sweep = sweep
}

fn finish(edit index: Index, sweep: Sweep) {
  open = Span { start: sweep.open.start, end: index.record_count }
  if open.size() != sweep.waiting_count { panic("the sweep finds the records that were counted") }
  index.sweep = none
  index.removed_ids = Set()
  if open.size() > 0 {
    index.gap = Gap { cuts_ahead: index.cuts.size, open, vacated: 0 }
  }
}

// The parts of the span that aren't empty, and the slots of the records that wait.
pub fn Sweep.parts_for(self, cuts: [Cut], span: Span, waiting_start: Size) -> List<Span> {
  edge = @edge(cuts)
  [
    Span { start: span.start, end: min(span.end, @open.start) },
    Span { start: max(span.start, @open.end), end: min(span.end, edge - @vacated) },
    Span { start: max(span.start, edge), end: span.end },
    Span { start: waiting_start, end: waiting_start + @waiting_count },
  ]
}
