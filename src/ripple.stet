// How the first version took an insert's records to their pieces. This version begins no ripple, as
// it uses a gap (gap.stet), but it finishes one that it finds in an old table.
//
// The new records start at the end of the row. They travel together, by swaps, and cross one cut at
// a time, starting with the highest.
import ./index { Cut, Index, Job, Span }
import ./record { Price }
import ./truth { Row, is_true_of, records_of }

// The row of records. A ripple can only swap them, so it has no way to lose or copy one.
pub trait Slots {
  type Failure
  price_at(edit self, slot: Size) -> Price fails Self.Failure
  swap(edit self, first: Size, second: Size) fails Self.Failure
}

pub data Ripple {
  cut_at: Size,         // the position of the cut that the new records are crossing
  crossed_start: Size,  // those that have crossed it are from here to its `left`
  waiting: Span,        // those that may still have to
}

// The ripple that takes these records across all of these cuts, if they need one.
pub fn across(cuts: [Cut], waiting: Span) -> Job {
  if cuts.is_empty() or waiting.size() == 0 { return :no_job }
  :ripple(Ripple { cut_at: cuts.size - 1, crossed_start: cuts[cuts.size - 1].left, waiting })
}

// The index that the first version saved for an insert was true, and had the new records.
pub proof fn a_new_ripple_is_true(before: Index, arrivals: Span, row: Row) {
  spec index = Index { ..before, record_count: arrivals.end, job: across(before.cuts, arrivals) }

  require is_true_of(before, row), not before.has_job()
  require before.record_count == arrivals.start <= arrivals.end
  require arrivals.end <= min(row.waiting_start, row.items.size)

  claim is_true_of(index, row)
    and records_of(index, row)
      == records_of(before, row) + row.between(arrivals.start, arrivals.end)
}

// Whether the ripple has crossed a cut, or has fewer records that may still have to.
pub spec fn is_nearer(index: Index, before: Index) -> Bool {
  :ripple(was) = before.job else return false
  :ripple(now) = index.job else return true
  now.cut_at < was.cut_at or (now.cut_at == was.cut_at and now.waiting.size() < was.waiting.size())
}

// Settles one record, or goes on to the next cut.
pub inline fn advance<S: Slots>(edit index: Index, edit slots: S) {
  :ripple(ripple) = edit index.job else panic("there's no ripple under way")
  if ripple.waiting.size() > 0 {
    let_through(edit index.cuts[ripple.cut_at], edit ripple.waiting, edit slots)
  } else {
    crossed = Span { start: ripple.crossed_start, end: index.cuts[ripple.cut_at].left }
    index.job = across(index.cuts[..ripple.cut_at], crossed)
  }
}

// Settles one waiting record. It stays behind, or trades places with the first record after the
// cut, which then moves up by a slot. A piece has no order, so the rest of it needn't move.
inline fn let_through<S: Slots>(edit cut: Cut, edit waiting: Span, edit slots: S) {
  last = waiting.end - 1
  if slots.price_at(last) >= cut.price {
    waiting.end = last
    return
  }

  // If more records cross than the piece had, the first after the cut may be waiting too.
  if slots.price_at(cut.right) >= cut.price {
    slots.swap(cut.right, last)
    waiting.end = last
  }

  if not cut.is_boundary() { slots.swap(cut.left, cut.right) }
  cut.left += 1
  cut.right += 1
  waiting.start = max(waiting.start, cut.right)
}
