// Hoare's partition, a batch of pages at a time. `Cut.narrow` is the same a record at a time.
//
// The pages that have to be written anyway are sorted, and not just partitioned. Each then holds a
// narrow band of prices, so a later cut finds most pages wholly on one side, and leaves them be.
import ./extremes { Window }
import ./index { Cut, Span }
import ./pager { Pager }

// Brings the cut's sides closer, and adds at most `room` pages to the batch.
pub fn narrowed(cut: Cut, edit pages: Pager, room: Size) -> Cut {
  require room >= 2
  claim pages.batch_size() <= old pages.batch_size() + room

  first_size = pages.batch_size()
  var left = cut.left, right = cut.right, lows = List<Span>(), highs = List<Span>()

  // The dear records in `lows`, less the cheap ones in `highs`. The next page comes from the side
  // that evens them out, so those left over are all from one page.
  var surplus = 0, left_window = Window(), right_window = Window()
  while left < right and pages.batch_size() < first_size + room {
    invariant pages.batch_size() <= first_size + room

    size = pages.batch_size()
    var misplaced = 0
    if surplus <= 0 {
      slots = Span { start: left, end: min(right, (left / pages.per_page + 1) * pages.per_page) }
      known = pages.extremes_of(edit left_window, left / pages.per_page)
      if not (known is some(prices) and prices.above <= cut.price) {
        misplaced = slots.size() - pages.count_cheaper(slots, cut.price)
      }

      if misplaced > 0 { lows.push(slots) }
      (left, surplus) = (slots.end, surplus + misplaced)
    } else {
      slots = Span { start: max(left, (right - 1) / pages.per_page * pages.per_page), end: right }
      known = pages.extremes_of(edit right_window, slots.start / pages.per_page)
      if not (known is some(prices) and prices.low >= cut.price) {
        misplaced = pages.count_cheaper(slots, cut.price)
      }

      if misplaced > 0 { highs.push(slots) }
      (right, surplus) = (slots.start, surplus - misplaced)
    }

    if misplaced == 0 { pages.release_from(size) }
  }

  if not pages.sort(lows + highs.reversed()) { pages.release_from(first_size) }

  // Those left over are now at the inner edge of their side. If the sides met, they change sides.
  have_met = left == right
  if surplus > 0 {
    left = (lows.last() else panic("a surplus comes from the left")).end - surplus
    if have_met { right = left }
  } else if surplus < 0 {
    right = (highs.last() else panic("a shortfall comes from the right")).start - surplus
    if have_met { left = right }
  }

  Cut { price: cut.price, left, right }
}
