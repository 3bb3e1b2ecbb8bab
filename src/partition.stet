// Hoare's partition, a batch of pages at a time. plain.tests has the same a record at a time.
//
// The pages that have to be written anyway are sorted, and not just partitioned. Each then holds a
// narrow band of prices, so a later cut finds most pages wholly on one side, and leaves them be.
import ./extremes { Window }
import ./index { Cut, Span }
import ./item { Item, cheaper_count, is_by_price }
import ./pager { Pager }
import ./row { is_reordered_at, picked, rise_within, slots_of }

part proofs/partition

// Whether a cut has gone from `was` to `now` by reordering the records that it hadn't looked at.
pub spec fn is_narrowing(now: Cut, was: Cut, after: [Item], before: [Item]) -> Bool {
  now.price == was.price
    and was.left <= now.left <= now.right <= was.right <= after.size
    and after.size == before.size
    and is_permutation(after, before)
    and every slot, item in after {
      (if slot < was.left or slot >= was.right { item == before[slot] })
        and (if was.left <= slot < now.left { item.price < was.price })
        and (if now.right <= slot < was.right { item.price >= was.price })
    }
}

// The cut once the misplaced stretches are sorted. Those left over are then at the inner edge of
// their side. If the sides met, they change sides.
fn cut_after(price: Int, left: Size, right: Size, surplus: Int) -> Cut {
  if left == right {
    return Cut { price, left: left - surplus, right: right - surplus }
  }

  Cut { price, left: left - max(surplus, 0), right: right - min(surplus, 0) }
}

// How many of these slots, which are on one page, have a record on the wrong side. If there are
// any, it holds their page.
inline fn count_misplaced(
  edit pages: Pager,
  edit window: Window,
  slots: Span,
  price: Int,
  is_left: Bool,
) -> Size {
  spec cheaper = cheaper_count((old pages).row()[slots.start..slots.end], price)
  proved require pages.is_stretch(slots)
  claim pages.follows(old pages) and pages.starts_as(old pages, old pages.batch_size())
  claim old pages.batch_size() <= pages.batch_size() <= old pages.batch_size() + 1
  claim if succeeds { pages.has_row_of(old pages) and result <= slots.size() }
  claim if succeeds and result == 0 { pages.batch_size() == old pages.batch_size() }
  claim if succeeds and pages.reads_agree() {
    result == if is_left { slots.size() - cheaper } else { cheaper }
  }

  proof row.slots_are_side_by_side(pages.layout(), slots.start, slots.end)
  proof count_range(pages.row()[slots.start..slots.end], item => item.price < price)
  if pages.extremes_of(edit window, slots.start / pages.per_page) is some(prices) {
    if (if is_left { prices.above <= price } else { prices.low >= price }) { return 0 }
  }

  size = pages.batch_size()
  found = pages.count_cheaper(slots, price)
  misplaced = if is_left { slots.size() - found } else { found }
  if misplaced == 0 { pages.release_from(size) }
  misplaced
}

// Brings the cut's sides closer, and adds at most `room` pages to the batch.
pub fn narrowed(cut: Cut, edit pages: Pager, room: Size) -> Cut {
  require room >= 2 and cut.left <= cut.right
  claim pages.batch_size() <= old pages.batch_size() + room and pages.follows(old pages)
  claim if succeeds and pages.reads_agree() {
    is_narrowing(result, cut, pages.row(), (old pages).row())
  }

  claim if succeeds and cut.left < cut.right { result.right - result.left < cut.right - cut.left }

  spec before = pages.row()
  first_size = pages.batch_size()
  var left = cut.left, right = cut.right, lows = List<Span>(), highs = List<Span>()

  // The dear records in `lows`, less the cheap ones in `highs`. The next page comes from the side
  // that evens them out, so those left over are all from one page.
  var surplus = 0, left_window = Window(), right_window = Window()
  while left < right and pages.batch_size() < first_size + room {
    spec sides = Sides { left, right, lows, highs: highs.reversed(), surplus }

    invariant first_size <= pages.batch_size() <= first_size + room
    invariant cut.left <= left <= right <= cut.right
    invariant pages.has_row_of(old pages) and pages.row_within(first_size) == before
    invariant every slots in lows + highs { pages.is_stretch(slots) }
    invariant rise_within(slots_of(lows), cut.left, left)
      and rise_within(slots_of(highs.reversed()), right, cut.right)
    invariant if pages.reads_agree() { sides.are_true(cut, before) }
    invariant -(cut.right - right) <= surplus <= left - cut.left
    invariant right - left + surplus.abs() < cut.right - cut.left
      or (right == cut.right and pages.batch_size() <= first_size + Int(surplus > 0))

    spec was = Sides { left, right, lows, highs: highs.reversed(), surplus }
    if surplus <= 0 {
      slots = Span { start: left, end: min(right, (left / pages.per_page + 1) * pages.per_page) }
      misplaced = count_misplaced(edit pages, edit left_window, slots, cut.price, is_left: true)
      prove slots_of(lows + [slots]) == slots_of(lows) + range_list(slots.start, slots.end)
      if misplaced > 0 { lows.push(slots) }
      (left, surplus) = (slots.end, surplus + misplaced)
      proof if pages.reads_agree() {
        take_from_left(
          was,
          Sides { left, right, lows, highs: highs.reversed(), surplus },
          slots,
          misplaced,
          cut,
          before,
        )
      }
    } else {
      slots = Span { start: max(left, (right - 1) / pages.per_page * pages.per_page), end: right }
      prove slots.start / pages.per_page == (right - 1) / pages.per_page
      misplaced = count_misplaced(edit pages, edit right_window, slots, cut.price, is_left: false)
      prove (highs + [slots]).reversed() == [slots] + highs.reversed()
      prove slots_of([slots] + highs.reversed())
        == range_list(slots.start, slots.end) + slots_of(highs.reversed())
      if misplaced > 0 { highs.push(slots) }
      (right, surplus) = (slots.start, surplus - misplaced)
      proof if pages.reads_agree() {
        take_from_right(
          was,
          Sides { left, right, lows, highs: highs.reversed(), surplus },
          slots,
          misplaced,
          cut,
          before,
        )
      }
    }
  }

  spec last = Sides { left, right, lows, highs: highs.reversed(), surplus }
  prove slots_of(lows + highs.reversed()) == slots_of(lows) + slots_of(highs.reversed())
  if not pages.sort(lows + highs.reversed()) { pages.release_from(first_size) }
  now = cut_after(cut.price, left, right, surplus)
  proof if pages.reads_agree() { sorting_narrows(last, now, cut, pages.row(), before) }
  now
}
