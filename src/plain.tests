// A plain model of the table, for tests to compare with. It has a list in place of the pages, and
// moves a record at a time.
import ./index { Cut, Index, Span, Step }
import ./record { Price }
import ./ripple { Slots }

pub type Digit = Int where 0 <= it <= 9

// `id` stands for everything in a record but its price.
pub data PlainItem { id: Int, price: Price }

pub data PlainRow { items: List<PlainItem> }

pub PlainRow is Slots {
  fn price_at(edit self, slot: Size) -> Price { @items[slot].price }
  fn swap(edit self, first: Size, second: Size) { @items.swap(first, second) }
}

// One step of Hoare's partition, which only moves records that are on the wrong side.
fn narrow(edit cut: Cut, edit row: PlainRow) {
  if row.price_at(cut.left) < cut.price {
    cut.left += 1
  } else if row.price_at(cut.right - 1) >= cut.price {
    cut.right -= 1
  } else {
    row.swap(cut.left, cut.right - 1)
    cut.left += 1
    cut.right -= 1
  }
}

pub fn take_step(edit index: Index, step: Step, edit row: PlainRow) {
  require index.allows(step)

  match step {
    :begin_cut(at, price) => index.begin_cut(at, price)
    :narrow_cut(at) => narrow(edit index.cuts[at], edit row)
    :advance_job => ripple.advance(edit index, edit row)
  }
}

// Makes a boundary at this price, unless its piece has no more than `small_piece` records.
pub fn crack(edit index: Index, price: Int, edit row: PlainRow, small_piece: Size = 0) {
  while index.step_toward(price, small_piece) is some(step) {
    take_step(edit index, step, edit row)
  }
}

// Each bound gets only so many steps, so some cuts are left under way.
pub fn crack_partly(bounds: [(Digit, u8)], edit row: PlainRow) -> Index {
  var index = Index { record_count: row.items.size }
  for (bound, step_count) in bounds {
    for _ in 0..step_count % 16 {
      if index.step_toward(bound, 0) is some(step) { take_step(edit index, step, edit row) }
    }
  }

  index
}

// Takes note of records at the end of the row, as the first version did.
pub fn begin_ripple(edit index: Index, count: Size) {
  arrivals = Span { start: index.record_count, end: index.record_count + count }
  index.record_count = arrivals.end
  index.job = ripple.across(index.cuts, arrivals)
}

pub fn insert(edit index: Index, items: [PlainItem], edit row: PlainRow) {
  row.items.extend(items)
  begin_ripple(edit index, items.size)
  while index.has_job() { take_step(edit index, :advance_job, edit row) }
}
