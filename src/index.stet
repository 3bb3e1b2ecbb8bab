// What's known about the order of the records, and which step adds to it next.
//
// The records stand in a row of numbered slots. A step moves some of them and leaves the index
// true, so a batch can end after any step. steps.stet takes the steps, and proves that.
import ./gap { Gap }
import ./item
import ./record { PriceRange }
import ./ripple { Ripple }
import ./sweep { Sweep }
import ./truth { Row, is_in_gap, is_true_of, records_of }

// The slots from `start` up to, but not including, `end`.
pub data Span { start: Size, end: Size }

pub fn Span.size(self) -> Int { @end - @start }

// A partition around a price. Each record before `left` is cheaper than `price`, and none from
// `right` on is. Those in between haven't been looked at yet.
pub data Cut { price: Int, left: Size, right: Size }

// A cut is published as a boundary once its two sides meet.
pub fn Cut.is_boundary(self) -> Bool { @left == @right }

// What an insert or an update that has been saved still has to do, to put its records in place. An
// insert makes a gap, or a ripple in the first version. An update makes a sweep, and then a gap.
pub type Job = no_job | ripple(Ripple) | gap(Gap) | sweep(Sweep)

pub data Index {
  record_count: Size = 0,
  cuts: List<Cut> = [],  // in order of price
  job: Job = :no_job,
}

pub fn Index.has_job(self) -> Bool { @job is not :no_job }

// The page where the new records of an unfinished update wait.
pub fn Index.update_page(self) -> Size? {
  match @job {
    :no_job | :ripple(_) => none
    :gap(gap) => gap.update_page
    :sweep(sweep) => sweep.update_page
  }
}

pub fn Index.is_updating(self) -> Bool { @update_page() is not none }

// Whether new records wait on pages after the table's own.
pub fn Index.has_waiting_pages(self) -> Bool { @job is :gap(_) | :sweep(_) }

// The row keeps its length until a sweep is over.
pub fn Index.row_end(self) -> Size {
  if @job is :sweep(sweep) { sweep.end } else { @record_count }
}

const no_ids = Set<u64>()

// The ids to pass over in these slots, which are all on one side of any sweep.
pub fn Index.removed_among(self, span: Span) -> read Set<u64> {
  claim every row: Row {
    item.without(row.between(span.start, span.end), result) == truth.records_in(self, row, span)
  }

  if @job is :sweep(sweep) and sweep.open.end <= span.start < sweep.end { return sweep.removed_ids }
  no_ids
}

// Whether the index could be true of some records: its prices rise, and its slots are in order.
pub fn Index.is_well_formed(self) -> Bool {
  // Refusing a true index would lock a sound table's owner out.
  claim every row: Row {
    if is_true_of(self, row) { result }
  }

  var slot = 0
  for at, cut in @cuts {
    if at > 0 and @cuts[at - 1].price >= cut.price { return false }
    if not (slot <= cut.left <= cut.right) { return false }
    if @job is :ripple(ripple) and ripple.cut_at == at {
      if not (slot <= ripple.crossed_start <= cut.left) { return false }
      if not (cut.right <= ripple.waiting.start <= ripple.waiting.end) { return false }
      slot = ripple.waiting.end
    } else {
      slot = cut.right
    }
  }

  slot <= @row_end() and match @job {
    :no_job => true
    :ripple(ripple) => ripple.cut_at < @cuts.size
    :gap(gap) => gap.fits(@cuts, @record_count)
    :sweep(sweep) => sweep.fits(@cuts, @record_count)
  }
}

// The stretch between two published boundaries, whose prices are from `low` to just under `above`.
pub data Piece { low: Int, above: Int?, slots: Span, cut_under_way: Cut? }

pub fn Index.pieces(self) -> List<Piece> {
  var pieces = List<Piece>(), piece = @last_piece_from(0, 0)
  for cut in @cuts {
    if cut.is_boundary() {
      (piece.above, piece.slots.end) = (cut.price, cut.left)
      pieces.push(replace(edit piece, @last_piece_from(cut.price, cut.left)))
    } else {
      piece.cut_under_way = cut
    }
  }

  pieces + [piece]
}

fn Index.last_piece_from(self, low: Int, start: Size) -> Piece {
  Piece { low, above: none, slots: Span { start, end: @record_count }, cut_under_way: none }
}

// The number of cuts at or below this price.
fn Index.cuts_up_to(self, price: Int) -> Size { @cuts.partition_point(cut => cut.price <= price) }

// The slots that may hold a price that's above the first `below` cuts, and under cut `above`.
fn Index.span_between(self, below: Size, above: Size) -> Span {
  Span {
    start: if below == 0 { 0 } else { @cuts[below - 1].left },
    end: if above == @cuts.size { @row_end() } else { @cuts[above].right },
  }
}

// The slots that a search for this range has to read. Even an unfinished cut narrows them.
pub fn Index.span_for(self, range: PriceRange) -> Span {
  // Each record in the range is among them, however far the cuts have got.
  claim every row: Row {
    if is_true_of(self, row) {
      result.start <= result.end <= @row_end() and every slot in 0..@row_end() {
        if range.low <= row.items[slot].price <= range.high and not is_in_gap(self, slot) {
          result.start <= slot < result.end
        }
      }
    }
  }

  above = @cuts_up_to(range.high)
  span = @span_between(@cuts_up_to(range.low), above)
  if @job is :ripple(ripple) and above <= ripple.cut_at {
    return Span { start: span.start, end: ripple.waiting.end }
  }

  span
}

// The cheap end of a range, up to the first cut that has this many of the range's slots before it.
pub fn Index.start_of(self, range: PriceRange, slot_count: Size) -> PriceRange {
  claim result.low == range.low and result.high <= range.high

  end = @span_for(range).start + slot_count
  next = @cuts.first_where(cut => range.low < cut.price <= range.high and cut.left >= end)
  if next is some(cut) { PriceRange { low: range.low, high: cut.price - 1 } } else { range }
}

// Takes note of records that have been put at the end of the row, and have no cut to cross.
pub fn Index.admit(edit self, count: Size) {
  require not @has_job(), count == 0 or @cuts.is_empty()
  claim every row: Row {
    if is_true_of(old self, row) and @record_count <= min(row.waiting_start, row.items.size) {
      is_true_of(self, row)
        and records_of(self, row)
          == records_of(old self, row) + row.between(old @record_count, old @record_count + count)
    }
  }

  @record_count += count
}

// `at` is a position in the list of cuts.
pub type Step = begin_cut(at: Size, price: Int) | narrow_cut(at: Size) | advance_job

// The next step toward a boundary at this price. It's none if there is one, or if the piece around
// it has no more than `small_piece` records. A piece has one cut under way at a time, so a cut that
// an earlier search left there is finished first.
pub fn Index.step_toward(self, price: Int, small_piece: Size) -> Step? {
  require not @has_job()
  claim if result is some(step) { @allows(step) }

  at = @cuts_up_to(price)
  if at > 0 and not @cuts[at - 1].is_boundary() { return :narrow_cut(at - 1) }
  if at > 0 and @cuts[at - 1].price == price { return none }
  if at < @cuts.size and not @cuts[at].is_boundary() { return :narrow_cut(at) }
  if @span_between(at, at).size() > small_piece { :begin_cut(at, price) } else { none }
}

pub fn Index.allows(self, step: Step) -> Bool {
  if @has_job() { return step is :advance_job }
  match step {
    :advance_job => false
    :begin_cut(at, price) => at <= @cuts.size
      and (at == 0 or (@cuts[at - 1].is_boundary() and @cuts[at - 1].price < price))
      and (at == @cuts.size or (@cuts[at].is_boundary() and price < @cuts[at].price))
    :narrow_cut(at) => at < @cuts.size and not @cuts[at].is_boundary()
  }
}

pub fn Index.begin_cut(edit self, at: Size, price: Int) {
  require @allows(:begin_cut(at, price))
  claim @cuts.size == old @cuts.size + 1
    and @cuts[at].price == price
    and @record_count == old @record_count
  claim every row: Row {
    if is_true_of(old self, row) { truth.is_rearranged(self, row, old self, row) }
  }

  piece = @span_between(at, at)
  @cuts.insert(at, Cut { price, left: piece.start, right: piece.end })
}
