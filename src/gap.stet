// The ripple of an insert. The new records wait past the end of the row, sorted by price, and a gap
// with a slot for each travels down it. Each piece takes its own new records into the gap's end,
// and then moves its first records there too, which leaves the rest of the gap in the piece below.
// So no record moves twice, however many pieces there are.
//
// The cuts are true of every slot that's outside the gap, after every move.
import ./index { Cut, Index, Span }
import ./record { PriceRange }

pub data Gap {
  cuts_ahead: Size,  // the cuts that it hasn't wholly crossed
  open: Span,        // the slots that are still to be filled on this side of the next cut
  vacated: Size,     // the number that are already on the other side, just before the cut
}

// The new records that haven't been placed, which are the cheapest.
pub fn Gap.waiting_count(self) -> Size { @open.size() + @vacated }

// Records to copy into the gap.
pub data Move { from: Span, to: Size }

// A cut that's under way is crossed in two stages, at its `right` and then at its `left`.
fn Gap.is_inside(self, cut: Cut) -> Bool { @open.start < cut.right }

// Where the stretch that has the open slots begins.
fn Gap.edge(self, cuts: [Cut]) -> Size {
  if @cuts_ahead == 0 { return 0 }
  cut = cuts[@cuts_ahead - 1]
  if @is_inside(cut) { cut.left } else { cut.right }
}

// Whether the gap could be among these cuts, which are in order.
pub fn Gap.fits(self, cuts: [Cut], record_count: Size) -> Bool {
  if @cuts_ahead > cuts.size or @open.size() <= 0 { return false }
  next_start = if @cuts_ahead == cuts.size { record_count } else { cuts[@cuts_ahead].left }
  if @cuts_ahead == 0 { return @vacated == 0 and @open.end <= next_start }

  cut = cuts[@cuts_ahead - 1]
  piece_start = if @cuts_ahead == 1 { 0 } else { cuts[@cuts_ahead - 2].right }
  if @is_inside(cut) {
    piece_start + @vacated <= cut.left <= @open.start and @open.end <= cut.right
  } else {
    floor = if cut.is_boundary() { piece_start } else { cut.left }
    floor + @vacated <= cut.right and @open.end <= next_start
  }
}

// Lengthens the row by a gap for this many records.
pub fn begin(edit index: Index, count: Size) {
  require count > 0, index.ripple is none, index.gap is none

  open = Span { start: index.record_count, end: index.record_count + count }
  index.record_count = open.end
  index.gap = Gap { cuts_ahead: index.cuts.size, open, vacated: 0 }
}

// The lowest price of the new records that belong where the gap is, unless it has begun to leave.
pub fn Gap.lowest_price(self, cuts: [Cut]) -> Int? {
  if @cuts_ahead == 0 { return 0 }
  cut = cuts[@cuts_ahead - 1]
  if @vacated > 0 or @is_inside(cut) { none } else { cut.price }
}

// Places the dearest of the waiting records, which begin at the slot `waiting_start`.
pub fn place(edit index: Index, waiting_start: Size, count: Size) -> Move {
  var gap = index.gap else panic("there's no ripple under way")
  from_end = waiting_start + gap.waiting_count()
  gap.open.end -= count
  index.gap = if gap.open.size() == 0 { none } else { gap }
  Move { from: Span { start: from_end - count, end: from_end }, to: gap.open.end }
}

// Takes the gap toward the next cut's other side, by at most `max_count` records. Those that belong
// on this side have to be placed first.
pub fn advance(edit index: Index, max_count: Int) -> Move {
  claim result.from.size() <= max_count

  var gap = index.gap else panic("there's no ripple under way")
  start = gap.edge(index.cuts)
  edit cut = index.cuts[gap.cuts_ahead - 1]
  (moves_left, moves_right) = (gap.is_inside(cut) or cut.is_boundary(), not gap.is_inside(cut))

  count = min(max_count, min(gap.open.size(), gap.open.start - start))
  gap.open.end -= count
  gap.vacated += count
  moved = Move { from: Span { start, end: start + count }, to: gap.open.end }

  // If the stretch has run out of records, the slots that are still open cross with the others.
  edge = if start + count == gap.open.start { gap.open.end } else { start + count }
  if moves_left { cut.left = edge }
  if moves_right { cut.right = edge }

  has_crossed = gap.open.size() == 0 or edge == gap.open.end
  index.gap = if has_crossed {
    Gap {
      cuts_ahead: gap.cuts_ahead - Int(moves_left),
      open: Span { start: edge - gap.waiting_count(), end: edge },
      vacated: 0,
    }
  } else {
    gap
  }

  moved
}

// The slots that a search for this range has to read.
pub fn spans_for(index: Index, range: PriceRange, waiting_start: Size) -> List<Span> {
  span = index.span_for(range)
  gap = index.gap else return [span]
  edge = gap.edge(index.cuts)
  parts: List<Span> = [
    Span { start: span.start, end: min(span.end, edge - gap.vacated) },
    Span { start: max(span.start, edge), end: min(span.end, gap.open.start) },
    Span { start: max(span.start, gap.open.end), end: span.end },
    Span { start: waiting_start, end: waiting_start + gap.waiting_count() },
  ]

  parts.filter(part => part.size() > 0)
}
