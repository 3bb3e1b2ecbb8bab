// How new records get to their pieces. They wait past the end of the row, sorted by price, and a
// gap with a slot for each travels down it. Each piece takes its own new records into the gap's
// end, and then moves its first records there too, which leaves the rest of the gap in the piece
// below. So no record moves twice, however many pieces there are.
//
// The cuts are true of every slot that's outside the gap, after every move.
import ./index { Cut, Index, Span }
import ./item { Item, matches, without }
import ./record { PriceRange }
import ./row as rows { has_copied }
import ./sweep { Sweep }
import ./truth { Row, are_waiting_below, is_rearranged, is_true_of, matches_in, records_of }

part proofs/gap

pub data Gap {
  cuts_ahead: Size,  // the cuts that it hasn't wholly crossed
  open: Span,        // the slots that are still to be filled on this side of the next cut
  vacated: Size,     // the number that are already on the other side, just before the cut

  // Where an update's records wait, which is past the old row too. An insert's are on the first
  // page after the row.
  update_page: Size? = none,
}

// The new records that haven't been placed, which are the cheapest.
pub fn Gap.waiting_count(self) -> Size { @open.size() + @vacated }

pub fn under_way(index: Index) -> Gap {
  :gap(gap) = index.job else panic("there's no gap under way")
  gap
}

// Records to copy into the gap.
pub data Move { from: Span, to: Size }

// Whether the move can't overwrite what it copies, and takes the table from `before` to `index`.
pub spec fn Move.rearranges(self, index: Index, before: Index, row: Row) -> Bool {
  end = @to + @from.end - @from.start
  @from.start <= @from.end <= row.items.size
    and end <= row.items.size
    and (@from.end <= @to or end <= @from.start)
    and is_rearranged(index, @applied_to(row), before, row)
}

pub spec fn Move.applied_to(self, row: Row) -> Row {
  end = @to + @from.end - @from.start
  Row {
    ..row,
    items: row.between(0, @to)
      + row.between(@from.start, @from.end)
      + row.between(end, row.items.size),
  }
}

// A cut that's under way is crossed in two stages, at its `right` and then at its `left`.
fn Gap.is_inside(self, cut: Cut) -> Bool { @open.start < cut.right }

// Where the stretch that has the open slots begins.
fn Gap.edge(self, cuts: [Cut]) -> Size {
  if @cuts_ahead == 0 { return 0 }
  cut = cuts[@cuts_ahead - 1]
  if @is_inside(cut) { cut.left } else { cut.right }
}

// Whether the gap could be among these cuts, which are in order.
pub fn Gap.fits(self, cuts: [Cut], record_count: Size) -> Bool {
  if @cuts_ahead > cuts.size or @open.size() <= 0 { return false }
  next_start = if @cuts_ahead == cuts.size { record_count } else { cuts[@cuts_ahead].left }
  if @cuts_ahead == 0 { return @vacated == 0 and @open.end <= next_start }

  cut = cuts[@cuts_ahead - 1]
  piece_start = if @cuts_ahead == 1 { 0 } else { cuts[@cuts_ahead - 2].right }
  if @is_inside(cut) {
    piece_start + @vacated <= cut.left <= @open.start and @open.end <= cut.right
  } else {
    floor = if cut.is_boundary() { piece_start } else { cut.left }
    floor + @vacated <= cut.right and @open.end <= next_start
  }
}

// Lengthens the row by a gap for this many records.
pub fn begin(edit index: Index, count: Size) {
  require count > 0, not index.has_job()
  claim every row: Row {
    arrivals = row.between(row.waiting_start, row.waiting_start + count)
    if is_true_of(old index, row)
        and index.record_count <= row.waiting_start
        and arrivals.size == count
        and item.is_by_price(arrivals) {
      is_true_of(index, row) and records_of(index, row) == records_of(old index, row) + arrivals
    }
  }

  open = Span { start: index.record_count, end: index.record_count + count }
  index.record_count = open.end
  index.job = :gap(Gap { cuts_ahead: index.cuts.size, open, vacated: 0 })
}

// The lowest price of the new records that belong where the gap is, unless it has begun to leave.
pub fn Gap.lowest_price(self, cuts: [Cut]) -> Int? {
  if @cuts_ahead == 0 { return 0 }
  cut = cuts[@cuts_ahead - 1]
  if @vacated > 0 or @is_inside(cut) { none } else { cut.price }
}

// Whether the dearest `count` of the waiting records belong where the gap is.
pub spec fn are_due(index: Index, count: Int, row: Row) -> Bool {
  :gap(gap) = index.job else return false
  end = row.waiting_start + truth.waiting_count(gap)
  gap.vacated == 0
    and count <= truth.waiting_count(gap)
    and if index.cuts.get(gap.cuts_ahead - 1) is some(cut) {
      cut.right <= gap.open.start and every slot in end - count..end {
        if row.items.get(slot) is some(item) { item.price >= cut.price }
      }
    }
}

pub spec fn is_none_due(index: Index, row: Row) -> Bool {
  index.job is :gap(gap) and are_waiting_below(gap, index.cuts, gap.cuts_ahead - 1, row)
}

// Places the dearest of the waiting records, which begin at the slot `waiting_start`.
pub fn place(edit index: Index, waiting_start: Size, count: Size) -> Move {
  claim result.from.size() == count and index.cuts == old index.cuts
  claim if count > 0 { is_nearer(index, old index) }
  claim every row: Row {
    if is_true_of(old index, row)
        and waiting_start == row.waiting_start
        and are_due(old index, count, row) {
      result.rearranges(index, old index, row)
    }
  } by {
    after = result.applied_to(row)
    if is_true_of(old index, row)
        and waiting_start == row.waiting_start
        and are_due(old index, count, row) {
      prove has_copied(after.items, row.items, result.from.start, result.to, result.from.size())
      prove is_true_of(index, after)
      if (old index).job is :gap(was) {
        moved = row.between(result.from.start, result.from.end)
        lower = row.between(0, was.open.start)
        upper = row.between(was.open.end, index.record_count)
        waiting = row.between(row.waiting_start, result.from.start)
        prove records_of(old index, row) == lower + upper + waiting + moved
        prove records_of(index, after) == lower + moved + upper + waiting
      }

      prove is_permutation(records_of(index, after), records_of(old index, row))
      unfold is_rearranged(index, after, old index, row)
    }
  }

  var gap = under_way(index)
  from_end = waiting_start + gap.waiting_count()
  gap.open.end -= count
  index.job = if gap.open.size() == 0 { :no_job } else { :gap(gap) }
  Move { from: Span { start: from_end - count, end: from_end }, to: gap.open.end }
}

// Whether the gap has crossed a cut, or one side of it, or has fewer slots to fill before it does.
pub spec fn is_nearer(index: Index, before: Index) -> Bool {
  :gap(was) = before.job else return false
  :gap(now) = index.job else return true
  if now.cuts_ahead != was.cuts_ahead { return now.cuts_ahead < was.cuts_ahead }
  is_inside = index.cuts.get(now.cuts_ahead - 1) is some(cut) and now.open.start < cut.right
  was_inside = before.cuts.get(was.cuts_ahead - 1) is some(cut) and was.open.start < cut.right
  if is_inside == was_inside { now.open.size() < was.open.size() } else { is_inside }
}

// Takes the gap toward the next cut's other side, by at most `max_count` records. Those that belong
// on this side have to be placed first.
pub fn advance(edit index: Index, max_count: Int) -> Move {
  claim result.from.size() <= max_count and index.cuts.size == old index.cuts.size
  claim every row: Row {
    if is_true_of(old index, row) and max_count > 0 {
      is_nearer(index, old index) and truth.keeps_cuts(index.cuts, old index.cuts)
    }
  }

  claim every row: Row {
    if is_true_of(old index, row) and is_none_due(old index, row) and max_count > 0 {
      result.rearranges(index, old index, row)
    }
  } by {
    after = result.applied_to(row)
    if is_true_of(old index, row) and is_none_due(old index, row) and max_count > 0 {
      prove has_copied(after.items, row.items, result.from.start, result.to, result.from.size())
      prove is_true_of(index, after)
      if (old index).job is :gap(was) {
        moved = row.between(result.from.start, result.from.end)
        lower = row.between(0, result.from.start - was.vacated)
        unmoved = row.between(result.from.end, was.open.start)
        upper = row.between(was.open.end, index.record_count)
        waiting = row.between(row.waiting_start, row.waiting_start + truth.waiting_count(was))
        prove records_of(old index, row) == lower + moved + unmoved + upper + waiting
        prove records_of(index, after) == lower + unmoved + moved + upper + waiting
      }

      prove is_permutation(records_of(index, after), records_of(old index, row))
      unfold is_rearranged(index, after, old index, row)
    }
  }

  var gap = under_way(index)
  start = gap.edge(index.cuts)
  edit cut = index.cuts[gap.cuts_ahead - 1]
  (moves_left, moves_right) = (gap.is_inside(cut) or cut.is_boundary(), not gap.is_inside(cut))

  count = min(max_count, min(gap.open.size(), gap.open.start - start))
  gap.open.end -= count
  gap.vacated += count
  moved = Move { from: Span { start, end: start + count }, to: gap.open.end }

  // If the stretch has run out of records, the slots that are still open cross with the others.
  edge = if start + count == gap.open.start { gap.open.end } else { start + count }
  if moves_left { cut.left = edge }
  if moves_right { cut.right = edge }

  has_crossed = gap.open.size() == 0 or edge == gap.open.end
  if has_crossed {
    gap.cuts_ahead -= Int(moves_left)
    (gap.open, gap.vacated) = (Span { start: edge - gap.waiting_count(), end: edge }, 0)
  }

  index.job = :gap(gap)
  moved
}

// The slots that a search for this range has to read.
pub fn spans_for(index: Index, range: PriceRange, waiting_start: Size) -> List<Span> {
  claim every span in result { span.start <= span.end }

  // They have each of the table's records in the range once, and no other in it.
  claim every row: Row {
    if is_true_of(index, row) and waiting_start == row.waiting_start {
      matches_in(index, row, result, range) == matches(records_of(index, row), range)
    }
  }

  span = index.span_for(range)
  parts = parts_for(index, span, waiting_start)
  found = parts.filter(part => part.size() > 0)
  prove every row: Row {
    if is_true_of(index, row) and waiting_start == row.waiting_start {
      matches_in(index, row, found, range) == matches(records_of(index, row), range)
    }
  } by {
    filter_flat_map(
      parts,
      part => part.size() > 0,
      part => matches(truth.records_in(index, row, part), range),
    )
    if index.job is :sweep(sweep) {
      sweep_parts_keep_matches(index, sweep, row, span, parts, range)
    } else if index.job is :gap(gap) {
      gap_parts_keep_matches(index, gap, row, span, parts, range)
    } else {
      clipping_keeps_matches(row, 0, index.record_count, span, range)
    }

    prove matches_in(index, row, parts, range) == matches(records_of(index, row), range)
  }

  found
}

// The parts of the span that are outside any gap, and the slots of the records that wait for it.
inline fn parts_for(index: Index, span: Span, waiting_start: Size) -> List<Span> {
  match index.job {
    :no_job | :ripple(_) => [span]
    :gap(gap) => gap.parts_for(index.cuts, span, waiting_start)
    :sweep(sweep) => sweep.parts_for(index.cuts, span, waiting_start)
  }
}

inline fn Gap.parts_for(self, cuts: [Cut], span: Span, waiting_start: Size) -> List<Span> {
  edge = @edge(cuts)
  [
    Span { start: span.start, end: min(span.end, edge - @vacated) },
    Span { start: max(span.start, edge), end: min(span.end, @open.start) },
    Span { start: max(span.start, @open.end), end: span.end },
    Span { start: waiting_start, end: waiting_start + @waiting_count() },
  ]
}
