// The first half of an update. Every record in the row whose id is in `removed_ids` has left
// the table, and the records that take their place wait past its end, sorted by price. A sweep goes
// up the row and gathers the slots that were left. Each piece fills them with its own last records,
// which leaves them to the piece above. At the end they become a gap for the waiting records
// (gap.stet), and any that are over are dropped.
//
// Until the sweep has passed a record, a search has to look at its id.
import ./gap { Gap, Move }
import ./index { Cut, Index, Job, Span }
import ./item { without }
import ./page { Run }
import ./row as rows { has_copied }
import ./truth { Row, edge_ahead, is_rearranged, is_true_of, keeps_cuts, records_of, unswept }

pub data Sweep {
  cuts_behind: Size,  // the cuts that it has wholly crossed
  open: Span,         // the empty slots that come after all that it has passed
  vacated: Size,      // the number of empty slots just before the next cut
  end: Size,          // of the row
  removed_ids: Set<u64>,
  update_page: Size,  // where the new records wait
  waiting_count: Size,
}

// Where the stretch that has the open slots ends. A cut that's under way is crossed in two stages.
fn Sweep.edge(self, cuts: [Cut]) -> Size {
  cut = cuts.get(@cuts_behind) else return @end
  if @open.start < cut.left { cut.left } else { cut.right }
}

// The slots before that edge whose records it hasn't looked at.
pub fn Sweep.rest(self, cuts: [Cut]) -> Span {
  Span { start: @open.end, end: @edge(cuts) - @vacated }
}

// Whether the sweep could be among these cuts, which are in order.
pub fn Sweep.fits(self, cuts: [Cut], record_count: Size) -> Bool {
  if @cuts_behind > cuts.size or @waiting_count > record_count { return false }
  start = if @cuts_behind == 0 { 0 } else { cuts[@cuts_behind - 1].right }
  start <= @open.start <= @open.end <= @edge(cuts) - @vacated
}

// The records that an update takes out of the table, and the new ones that it has left waiting.
pub data Exchange { ids: Set<u64>, removed_count: Size, update_page: Size, waiting_count: Size }

pub fn begin(edit index: Index, take exchange: Exchange) {
  require not index.has_job()
  claim index.cuts == old index.cuts

  // The table keeps every record whose id isn't given, and gains the waiting ones and no other.
  claim every row: Row {
    kept = without(records_of(old index, row), old exchange.ids)
    arrivals = row.between(row.waiting_start, row.waiting_start + old exchange.waiting_count)
    if is_true_of(old index, row)
        and kept.size == old index.record_count - old exchange.removed_count
        and old index.record_count + old exchange.waiting_count <= row.waiting_start
        and row.waiting_start + old exchange.waiting_count <= row.items.size
        and item.is_by_price(arrivals) {
      is_true_of(index, row) and records_of(index, row) == kept + arrivals
    }
  }

  Exchange { ids, removed_count, update_page, waiting_count } = take exchange
  end = index.record_count

  // With nothing to take out, it starts at the end.
  (cuts_behind, start) = if ids.is_empty() { (index.cuts.size, end) } else { (0, 0) }
  open = Span { start, end: start }
  index.job = :sweep(Sweep {
    cuts_behind,
    open,
    vacated: 0,
    end,
    removed_ids: ids,
    update_page,
    waiting_count,
  })

  index.record_count += waiting_count - removed_count
}

// The same table, with an update under way that changes nothing.
pub fn idle(take index: Index, update_page: Size) -> Index {
  begin(edit index, Exchange { ids: Set(), removed_count: 0, update_page, waiting_count: 0 })
  index
}

// Whether the sweep has crossed a cut, or one side of it, or has fewer records left to look at.
pub spec fn is_nearer(index: Index, before: Index) -> Bool {
  :sweep(was) = before.job else return false
  :sweep(now) = index.job else return true
  if now.cuts_behind != was.cuts_behind { return now.cuts_behind > was.cuts_behind }
  (edge, old_edge) = (edge_ahead(now, index.cuts), edge_ahead(was, before.cuts))
  edge > old_edge or (edge == old_edge and now.open.end + now.vacated > was.open.end + was.vacated)
}

// Whether the rest begins with this run.
pub spec fn is_first(run: Run, index: Index, row: Row) -> Bool {
  index.job is :sweep(sweep)
    and sweep.open.end + run.count <= edge_ahead(sweep, index.cuts) - sweep.vacated
    and run.is_at(row.items, sweep.open.end, sweep.removed_ids)
}

// Whether it ends with it.
pub spec fn is_last(run: Run, index: Index, row: Row) -> Bool {
  :sweep(sweep) = index.job else return false
  first = edge_ahead(sweep, index.cuts) - sweep.vacated - run.count
  sweep.open.end <= first and run.is_at(row.items, first, sweep.removed_ids)
}

// With no slot to fill, it goes on over the first records of the rest.
pub fn pass(edit index: Index, run: Run) {
  require index.job is :sweep(current) and current.open.size() == 0
  claim every row: Row {
    if is_true_of(old index, row) and is_first(run, old index, row) {
      is_rearranged(index, row, old index, row) and is_nearer(index, old index)
    }
  } by {
    if is_true_of(old index, row)
        and is_first(run, old index, row)
        and (old index).job is :sweep(was)
        and index.job is :sweep(now) {
      passed = row.between(was.open.end, now.open.end)
      prove unswept(was, index.cuts, row) == passed + unswept(now, index.cuts, row)
      prove without(passed, was.removed_ids) == if run.is_removed { [] } else { passed }
      prove records_of(index, row) == records_of(old index, row)
    }
  }

  :sweep(sweep) = edit index.job else panic("there's no sweep under way")
  sweep.open.end += run.count
  if not run.is_removed { sweep.open.start = sweep.open.end }
}

// Takes the last records of the rest. Any that stay go in the open slots, which have to have room.
pub fn fill(edit index: Index, run: Run) -> Move {
  require index.job is :sweep(current) and (run.is_removed or run.count <= current.open.size())
  claim result.from.size() <= run.count
  claim every row: Row {
    if is_true_of(old index, row) and is_last(run, old index, row) {
      result.rearranges(index, old index, row) and is_nearer(index, old index)
    }
  } by {
    after = result.applied_to(row)
    if is_true_of(old index, row)
        and is_last(run, old index, row)
        and (old index).job is :sweep(was)
        and index.job is :sweep(now) {
      edge = edge_ahead(was, index.cuts)
      prove edge_ahead(now, index.cuts) == edge
      prove has_copied(after.items, row.items, result.from.start, result.to, result.from.size())
      ids = was.removed_ids
      moved = row.between(result.from.start, result.from.end)
      taken = row.between(edge - now.vacated, edge - was.vacated)
      lower = row.between(0, was.open.start)
      near = row.between(was.open.end, edge - now.vacated)
      far = row.between(edge, was.end)
      waiting = row.between(row.waiting_start, row.waiting_start + was.waiting_count)
      prove without(taken, ids) == moved
      prove unswept(was, index.cuts, row) == near + taken + far
      prove unswept(now, index.cuts, after) == near + far
      prove after.between(0, now.open.start) == lower + moved
      prove after.between(row.waiting_start, row.waiting_start + was.waiting_count) == waiting
      prove records_of(old index, row)
        == lower + without(near, ids) + moved + without(far, ids) + waiting
      prove records_of(index, after)
        == lower + moved + without(near, ids) + without(far, ids) + waiting
      prove is_permutation(records_of(index, after), records_of(old index, row))
      prove is_true_of(index, after)
      unfold is_rearranged(index, after, old index, row)
    }
  }

  :sweep(sweep) = edit index.job else panic("there's no sweep under way")
  (end, to) = (sweep.rest(index.cuts).end, sweep.open.start)
  moved_count = if run.is_removed { 0 } else { run.count }
  sweep.open.start += moved_count
  sweep.vacated += run.count
  Move { from: Span { start: end - moved_count, end }, to }
}

// Once there's no rest, the edge comes down to the last record, and the empty slots are beyond it.
pub fn cross(edit index: Index) {
  require index.job is :sweep(current) and current.rest(index.cuts).size() == 0
  claim index.cuts.size == old index.cuts.size
  claim every row: Row {
    if is_true_of(old index, row) {
      is_rearranged(index, row, old index, row)
        and keeps_cuts(index.cuts, old index.cuts)
        and is_nearer(index, old index)
    }
  } by {
    if is_true_of(old index, row) and (old index).job is :sweep(was) {
      if index.job is :sweep(now) {
        prove unswept(now, index.cuts, row) == unswept(was, old index.cuts, row)
      } else {
        prove unswept(was, old index.cuts, row).size == 0
      }

      prove records_of(index, row) == records_of(old index, row)
      prove is_true_of(index, row)
      unfold is_rearranged(index, row, old index, row)
    }
  }

  :sweep(sweep) = edit index.job else panic("there's no sweep under way")
  if sweep.cuts_behind == index.cuts.size {
    index.job = sweep.next_job(index.record_count)
    return
  }

  edge = sweep.edge(index.cuts)
  edit cut = index.cuts[sweep.cuts_behind]
  if cut.left == edge { cut.left = sweep.open.start }
  if cut.right == edge {
    cut.right = sweep.open.start
    sweep.cuts_behind += 1
  }

  (sweep.open.end, sweep.vacated) = (edge, 0)
}

// Once it has crossed every cut, the empty slots that the table keeps become a gap.
fn Sweep.next_job(self, record_count: Size) -> Job {
  open = Span { start: @open.start, end: record_count }
  if open.size() != @waiting_count { panic("the sweep finds the records that were counted") }
  if open.size() == 0 { return :no_job }
  :gap(Gap { cuts_ahead: @cuts_behind, open, vacated: 0, update_page: @update_page })
}

// The parts of the span that aren't empty, and the slots of the records that wait.
pub fn Sweep.parts_for(self, cuts: [Cut], span: Span, waiting_start: Size) -> List<Span> {
  edge = @edge(cuts)
  [
    Span { start: span.start, end: min(span.end, @open.start) },
    Span { start: max(span.start, @open.end), end: min(span.end, edge - @vacated) },
    Span { start: max(span.start, edge), end: span.end },
    Span { start: waiting_start, end: waiting_start + @waiting_count },
  ]
}
