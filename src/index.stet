// What's known about the order of the records, and the small steps that add to it.
//
// The records stand in a row of numbered slots. Each step reads a few prices, swaps a few records
// and leaves the index true, so a batch can end after any of them. steps.stet proves that.
import ./gap { Gap }
import ./item
import ./record { Price, PriceRange }
import ./sweep { Sweep }
import ./truth { Row, is_in_gap, is_true_of, records_of }

// The row of records. A step can only swap them, so it has no way to lose or copy one.
pub trait Slots {
  type Failure
  price_at(edit self, slot: Size) -> Price fails Self.Failure
  swap(edit self, first: Size, second: Size) fails Self.Failure
}

// The slots from `start` up to, but not including, `end`.
pub data Span { start: Size, end: Size }

pub fn Span.size(self) -> Int { @end - @start }

// A partition around a price. Each record before `left` is cheaper than `price`, and none from
// `right` on is. Those in between haven't been looked at yet.
pub data Cut { price: Int, left: Size, right: Size }

// A cut is published as a boundary once its two sides meet.
pub fn Cut.is_boundary(self) -> Bool { @left == @right }

// New records on their way from the end of the row to their pieces. They travel together, and
// cross one cut at a time, starting with the highest. Inserts now use a gap (gap.stet), but the
// first version may have left one of these to finish.
pub data Ripple {
  cut_at: Size,         // the position of the cut that they're crossing
  crossed_start: Size,  // those that have crossed it are from here to its `left`
  waiting: Span,        // those that may still have to
}

pub data Index {
  record_count: Size = 0,
  cuts: List<Cut> = [],  // in order of price
  ripple: Ripple? = none,
  gap: Gap? = none,
  sweep: Sweep? = none,
  removed_ids: Set<u64> = Set(),  // of the records that the sweep takes out
  waiting_page: Size? = none,     // where an update's records wait, as that's past the old row too
}

// Whether an update has begun since the last insert. It may be over by now.
pub fn Index.has_update(self) -> Bool { @waiting_page is not none }

// The row keeps its length until a sweep is over.
pub fn Index.row_end(self) -> Size { @sweep?.end else @record_count }

const no_ids = Set<u64>()

// The ids to pass over in these slots, which are all on one side of any sweep.
pub fn Index.removed_among(self, span: Span) -> read Set<u64> {
  claim every row: Row {
    item.without(row.between(span.start, span.end), result) == truth.records_in(self, row, span)
  }

  is_unswept = @sweep is some(sweep) and sweep.open.end <= span.start < sweep.end
  if is_unswept { @removed_ids } else { no_ids }
}

// Whether the index could be true of some records: its prices rise, and its slots are in order.
pub fn Index.is_well_formed(self) -> Bool {
  // Refusing a true index would lock a sound table's owner out.
  claim every row: Row {
    if is_true_of(self, row) { result }
  }

  var slot = 0
  for at, cut in @cuts {
    if at > 0 and @cuts[at - 1].price >= cut.price { return false }
    if not (slot <= cut.left <= cut.right) { return false }
    if @ripple is some(ripple) and ripple.cut_at == at {
      if not (slot <= ripple.crossed_start <= cut.left) { return false }
      if not (cut.right <= ripple.waiting.start <= ripple.waiting.end) { return false }
      slot = ripple.waiting.end
    } else {
      slot = cut.right
    }
  }

  slot <= @row_end()
    and not (@ripple is some(ripple) and ripple.cut_at >= @cuts.size)
    and not (@gap is some(gap) and not gap.fits(@cuts, @record_count))
    and not (@sweep is some(sweep) and not sweep.fits(@cuts, @record_count))
}

pub fn Index.is_rippling(self) -> Bool {
  @ripple is not none or @gap is not none or @sweep is not none
}

// The stretch between two published boundaries, whose prices are from `low` to just under `above`.
pub data Piece { low: Int, above: Int?, slots: Span, cut_under_way: Cut? }

pub fn Index.pieces(self) -> List<Piece> {
  var pieces = List<Piece>(), piece = @last_piece_from(0, 0)
  for cut in @cuts {
    if cut.is_boundary() {
      (piece.above, piece.slots.end) = (cut.price, cut.left)
      pieces.push(replace(edit piece, @last_piece_from(cut.price, cut.left)))
    } else {
      piece.cut_under_way = cut
    }
  }

  pieces + [piece]
}

fn Index.last_piece_from(self, low: Int, start: Size) -> Piece {
  Piece { low, above: none, slots: Span { start, end: @record_count }, cut_under_way: none }
}

// The number of cuts at or below this price.
fn Index.cuts_up_to(self, price: Int) -> Size { @cuts.partition_point(cut => cut.price <= price) }

// The slots that may hold a price that's above the first `below` cuts, and under cut `above`.
fn Index.span_between(self, below: Size, above: Size) -> Span {
  Span {
    start: if below == 0 { 0 } else { @cuts[below - 1].left },
    end: if above == @cuts.size { @row_end() } else { @cuts[above].right },
  }
}

// The slots that a search for this range has to read. Even an unfinished cut narrows them.
pub fn Index.span_for(self, range: PriceRange) -> Span {
  // Each record in the range is among them, however far the cuts have got.
  claim every row: Row {
    if is_true_of(self, row) {
      result.start <= result.end <= @row_end() and every slot in 0..@row_end() {
        if range.low <= row.items[slot].price <= range.high and not is_in_gap(self, slot) {
          result.start <= slot < result.end
        }
      }
    }
  }

  above = @cuts_up_to(range.high)
  span = @span_between(@cuts_up_to(range.low), above)
  if @ripple is some(ripple) and above <= ripple.cut_at {
    return Span { start: span.start, end: ripple.waiting.end }
  }

  span
}

// The cheap end of a range, up to the first cut that has this many of the range's slots before it.
pub fn Index.start_of(self, range: PriceRange, slot_count: Size) -> PriceRange {
  claim result.low == range.low and result.high <= range.high

  end = @span_for(range).start + slot_count
  next = @cuts.first_where(cut => range.low < cut.price <= range.high and cut.left >= end)
  if next is some(cut) { PriceRange { low: range.low, high: cut.price - 1 } } else { range }
}

// Takes note of records that have been put at the end of the row.
pub fn Index.admit(edit self, count: Size) {
  require @ripple is none and @sweep is none
  claim every row: Row {
    if is_true_of(old self, row)
        and @gap is none
        and @record_count <= min(row.waiting_start, row.items.size) {
      is_true_of(self, row)
        and records_of(self, row)
          == records_of(old self, row) + row.between(old @record_count, old @record_count + count)
    }
  }

  arrivals = Span { start: @record_count, end: @record_count + count }
  @record_count = arrivals.end
  @waiting_page = none
  @ripple = @ripple_below(@cuts.size, arrivals)
}

// The ripple that takes these records across the cuts before position `at`, if they need one.
fn Index.ripple_below(self, at: Size, waiting: Span) -> Ripple? {
  if at == 0 or waiting.size() == 0 { return none }
  Ripple { cut_at: at - 1, crossed_start: @cuts[at - 1].left, waiting }
}

// `at` is a position in the list of cuts.
pub type Step = begin_cut(at: Size, price: Int) | narrow_cut(at: Size) | ripple

// The next step toward a boundary at this price. It's none if there is one, or if the piece around
// it has no more than `small_piece` records. A piece has one cut under way at a time, so a cut that
// an earlier search left there is finished first, and so is a ripple.
pub fn Index.step_toward(self, price: Int, small_piece: Size) -> Step? {
  require @gap is none and @sweep is none
  claim if result is some(step) { @allows(step) }

  if @ripple is not none { return :ripple }
  at = @cuts_up_to(price)
  if at > 0 and not @cuts[at - 1].is_boundary() { return :narrow_cut(at - 1) }
  if at > 0 and @cuts[at - 1].price == price { return none }
  if at < @cuts.size and not @cuts[at].is_boundary() { return :narrow_cut(at) }
  if @span_between(at, at).size() > small_piece { :begin_cut(at, price) } else { none }
}

pub fn Index.allows(self, step: Step) -> Bool {
  if @gap is not none or @sweep is not none { return false }
  if @ripple is not none { return step is :ripple }
  match step {
    :ripple => false
    :begin_cut(at, price) => at <= @cuts.size
      and (at == 0 or (@cuts[at - 1].is_boundary() and @cuts[at - 1].price < price))
      and (at == @cuts.size or (@cuts[at].is_boundary() and price < @cuts[at].price))
    :narrow_cut(at) => at < @cuts.size and not @cuts[at].is_boundary()
  }
}

pub fn Index.take_step<S: Slots>(edit self, step: Step, edit slots: S) {
  require @allows(step)

  match step {
    :begin_cut(at, price) => @begin_cut(at, price)
    :narrow_cut(at) => @cuts[at].narrow(edit slots)
    :ripple => @advance_ripple(edit slots)
  }
}

pub fn Index.begin_cut(edit self, at: Size, price: Int) {
  require @allows(:begin_cut(at, price))
  claim @cuts.size == old @cuts.size + 1
    and @cuts[at].price == price
    and @record_count == old @record_count
  claim every row: Row {
    if is_true_of(old self, row) { truth.is_rearranged(self, row, old self, row) }
  } by {
    if is_true_of(old self, row) { prove is_true_of(self, row) }
    unfold truth.is_rearranged(self, row, old self, row)
  }

  piece = @span_between(at, at)
  @cuts.insert(at, Cut { price, left: piece.start, right: piece.end })
}

// One step of Hoare's partition, which only moves records that are on the wrong side.
fn Cut.narrow<S: Slots>(edit self, edit slots: S) {
  if slots.price_at(@left) < @price {
    @left += 1
  } else if slots.price_at(@right - 1) >= @price {
    @right -= 1
  } else {
    slots.swap(@left, @right - 1)
    @left += 1
    @right -= 1
  }
}

pub inline fn Index.advance_ripple<S: Slots>(edit self, edit slots: S) {
  var ripple = @ripple else panic("this step is only allowed during a ripple")
  if ripple.waiting.size() > 0 {
    @cuts[ripple.cut_at].let_through(edit ripple.waiting, edit slots)
    @ripple = ripple
  } else {
    crossed = Span { start: ripple.crossed_start, end: @cuts[ripple.cut_at].left }
    @ripple = @ripple_below(ripple.cut_at, crossed)
  }
}

// Settles one waiting record. It stays behind, or trades places with the first record after the
// cut, which then moves up by a slot. A piece has no order, so the rest of it needn't move.
inline fn Cut.let_through<S: Slots>(edit self, edit waiting: Span, edit slots: S) {
  last = waiting.end - 1
  if slots.price_at(last) >= @price {
    waiting.end = last
    return
  }

  // If more records cross than the piece had, the first after the cut may be waiting too.
  if slots.price_at(@right) >= @price {
    slots.swap(@right, last)
    waiting.end = last
  }

  if not @is_boundary() { slots.swap(@left, @right) }
  @left += 1
  @right += 1
  waiting.start = max(waiting.start, @right)
}
