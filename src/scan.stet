// Reads a search's slots a page at a time, and passes over the pages whose extremes settle them.
import ./extremes { Window }
import ./index { Span }
import ./item { Item, id_of, matches, without }
import ./order { keys_of }
import ./pager { Pager, pages_per_call }
import ./printer { Printer }
import ./record { PriceRange }
import ./row
import ./shortlist { Shortlist }

type Finding = no_match | all_match | has_to_be_read

spec fn Finding.is_true_of(self, price: Int, range: PriceRange) -> Bool {
  self is :has_to_be_read or (range.low <= price <= range.high) == (self is :all_match)
}

// A removed record is no match, whatever its price.
spec fn Finding.holds_for(self, item: Item, range: PriceRange, removed_ids: Set<u64>) -> Bool {
  if removed_ids.has(id_of(item)) { self is :no_match } else { @is_true_of(item.price, range) }
}

type Scan {
  range: PriceRange,
  may_count_unread: Bool,  // whether a page that's wholly in the range needn't be read
  rest: Span,  // the slots that are still to come
  loaded: Span = Span { start: 0, end: 0 },  // the pages that are in the pager's buffer
  window: Window = Window(),
}

spec fn Scan.fits(self, pages: Pager) -> Bool {
  @loaded.start <= @rest.start / pages.per_page
    and if pages.reads_agree() { pages.has_loaded(@loaded.start, @loaded.size()) }
}

// What a page's extremes say about its records.
fn Scan.judge(edit self, edit pages: Pager, number: Size) -> Finding {
  claim pages.has_row_of(old pages)
  claim if (old self).fits(old pages) { @fits(pages) }
  claim if succeeds and result is :all_match { @may_count_unread }
  claim if succeeds and pages.reads_agree() {
    every slot, item in pages.row() {
      if slot / pages.per_page == number { result.is_true_of(item.price, @range) }
    }
  }

  prices = pages.extremes_of(edit @window, number) else return :has_to_be_read
  if not prices.meets(@range) { return :no_match }
  if @may_count_unread and prices.is_within(@range) { :all_match } else { :has_to_be_read }
}

// The slots on the next page. If it has to be read, it's loaded with those after it that do too.
fn Scan.next(edit self, edit pages: Pager) -> (Span, Finding) {
  proved require @rest.start < @rest.end and @fits(pages)
  claim pages.has_row_of(old pages)
  claim if succeeds {
    (slots, finding) = result
    @fits(pages)
      and pages.is_stretch(slots)
      and slots.start == old @rest.start
      and slots.start < slots.end == @rest.start
      and @rest.start <= @rest.end == old @rest.end
      and (if finding is :all_match { @may_count_unread })
      and (if finding is :has_to_be_read {
        @loaded.start <= slots.start / pages.per_page < @loaded.end
      })
      and if pages.reads_agree() {
        every item in pages.row()[slots.start..slots.end] { finding.is_true_of(item.price, @range) }
      }
  }

  number = @rest.start / pages.per_page
  slots = Span { start: @rest.start, end: min(@rest.end, (number + 1) * pages.per_page) }
  finding: Finding = if number < @loaded.end { :has_to_be_read } else { @judge(edit pages, number) }
  if number >= @loaded.end and finding is :has_to_be_read {
    limit = min(number + pages_per_call, pages.pages_for(@rest.end))
    var end = number + 1
    while end < limit and @judge(edit pages, end) is :has_to_be_read { end += 1 }

    pages.load(number, end - number)
    @loaded = Span { start: number, end }
  }

  @rest.start = slots.end
  prove number <= slots.end / pages.per_page
  (slots, finding)
}

// The same, but if the page has to be read it stops where removed records start or end.
fn Scan.next_run(edit self, edit pages: Pager, removed_ids: Set<u64>) -> (Span, Finding) {
  proved require @rest.start < @rest.end and @fits(pages)
  proved require removed_ids.is_empty() or not @may_count_unread
  claim pages.has_row_of(old pages)
  claim if succeeds {
    (slots, finding) = result
    @fits(pages)
      and pages.is_stretch(slots)
      and slots.start == old @rest.start
      and slots.start < slots.end == @rest.start
      and @rest.start <= @rest.end == old @rest.end
      and (if finding is :all_match { @may_count_unread })
      and (if finding is :has_to_be_read {
        @loaded.start <= slots.start / pages.per_page < @loaded.end
      })
      and if pages.reads_agree() {
        every item in pages.row()[slots.start..slots.end] {
          finding.holds_for(item, @range, removed_ids)
        }
      }
  }

  (slots, finding) = @next(edit pages)
  if removed_ids.is_empty() or finding is :no_match { return (slots, finding) }

  (current, first) = pages.loaded_stretch(@loaded.start, slots, proof_only(@loaded.size()))
  run = current.first_run(first, first + slots.size(), removed_ids)
  @rest.start = slots.start + run.count
  (Span { start: slots.start, end: @rest.start }, if run.is_removed { :no_match } else { finding })
}

proof fn matches_go_on(
  row: [Item],
  start: Size,
  slots: Span,
  range: PriceRange,
  ids: Set<u64>,
  finding: Finding,
) {
  spec items = row[slots.start..slots.end]
  spec found = matches(without(items, ids), range)

  require start <= slots.start <= slots.end <= row.size
  require every item in items { finding.holds_for(item, range, ids) }

  claim matches(without(row[start..slots.end], ids), range)
    == matches(without(row[start..slots.start], ids), range) + found
  claim if finding is :no_match { found.size == 0 } else { found == matches(items, range) }
  claim if finding is :all_match { found.size == slots.size() }

  prove row[start..slots.end] == row[start..slots.start] + items
  prove if finding is not :no_match { without(items, ids) == items }
}

// Counts the records in these slots whose price is in the range, but for those that were removed.
pub fn count(edit pages: Pager, span: Span, range: PriceRange, removed_ids: Set<u64>) -> Size {
  spec row = (old pages).row()
  require span.start <= span.end
  claim pages.has_row_of(old pages)
  claim if succeeds and pages.reads_agree() {
    result == matches(without(row[span.start..span.end], removed_ids), range).size
  }

  // Extremes can't count a page that may have removed records.
  var scan = Scan { range, may_count_unread: removed_ids.is_empty(), rest: span }, found = 0
  while scan.rest.size() > 0 {
    // It has counted just the matches in the slots that it has passed.
    invariant if pages.reads_agree() {
      found == matches(without(row[span.start..scan.rest.start], removed_ids), range).size
    }

    (slots, finding) = scan.next_run(edit pages, removed_ids)
    proof if pages.reads_agree() {
      matches_go_on(row, span.start, slots, range, removed_ids, finding)
    }

    match finding {
      :no_match => {}
      :all_match => found += slots.size()
      :has_to_be_read => {
        (current, first) =
          pages.loaded_stretch(scan.loaded.start, slots, proof_only(scan.loaded.size()))
        found += current.count_within(first, first + slots.size(), range)
      }
    }
  }

  found
}

// Prints them, and passes the lines on whenever there are many.
pub fn print<E>(
  edit pages: Pager,
  span: Span,
  range: PriceRange,
  removed_ids: Set<u64>,
  edit lines: Printer,
  write: fn([u8]) fails E,
) {
  spec row = (old pages).row()
  require span.start <= span.end
  claim pages.has_row_of(old pages)
  claim if succeeds and pages.reads_agree() {
    lines.has_added(old lines, matches(without(row[span.start..span.end], removed_ids), range))
  }

  var scan = Scan { range, may_count_unread: false, rest: span }
  while scan.rest.size() > 0 {
    invariant span.start <= scan.rest.start <= scan.rest.end == span.end
    invariant if pages.reads_agree() {
      lines.has_added(
        old lines,
        matches(without(row[span.start..scan.rest.start], removed_ids), range),
      )
    }

    (slots, finding) = scan.next_run(edit pages, removed_ids)
    proof if pages.reads_agree() {
      matches_go_on(row, span.start, slots, range, removed_ids, finding)
    }

    if finding is :has_to_be_read {
      (current, first) =
        pages.loaded_stretch(scan.loaded.start, slots, proof_only(scan.loaded.size()))
      lines.add(current, first, first + slots.size(), range)
      if lines.is_full() { lines.flush(write) }
    }
  }
}

// Offers them to a shortlist. As that fills up, it passes over the pages that are now too dear.
pub fn offer(edit pages: Pager, span: Span, removed_ids: Set<u64>, edit list: Shortlist) {
  spec row = (old pages).row()
  require span.start <= span.end
  claim pages.has_row_of(old pages)
  claim if succeeds and pages.reads_agree() {
    list.has_seen(old list, keys_of(without(row[span.start..span.end], removed_ids)))
  }

  var scan = Scan { range: list.prices, may_count_unread: false, rest: span }
  while scan.rest.size() > 0 {
    invariant span.start <= scan.rest.start <= scan.rest.end == span.end
    invariant pages.has_row_of(old pages)
      and scan.fits(pages)
      and scan.range == list.prices
      and not scan.may_count_unread
    invariant if pages.reads_agree() {
      list.has_seen(old list, keys_of(without(row[span.start..scan.rest.start], removed_ids)))
    }

    (slots, finding) = scan.next_run(edit pages, removed_ids)
    proof if pages.reads_agree() {
      matches_go_on(row, span.start, slots, scan.range, removed_ids, finding)
      order.matches_have_keys(without(row[span.start..slots.end], removed_ids), scan.range)
      order.matches_have_keys(without(row[span.start..slots.start], removed_ids), scan.range)
      order.matches_have_keys(row[slots.start..slots.end], scan.range)
    }

    if finding is :has_to_be_read {
      (current, first) =
        pages.loaded_stretch(scan.loaded.start, slots, proof_only(scan.loaded.size()))
      list.add(current, first, first + slots.size())
      scan.range = list.prices
    }
  }
}
