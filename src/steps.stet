// Each step that moves records, with the claim that it leaves the index true and the table with
// the records that it had.
import ./gap
import ./index { Index, Span, Step }
import ./item { Item }
import ./page { Page, Run }
import ./pager { Pager }
import ./partition { is_narrowing }
import ./ripple
import ./sweep
import ./truth { Row, is_rearranged, is_true_of }
import ./journal

part proofs/steps

// The new records of a gap or a sweep wait on pages of their own, after the others.
pub fn waiting_start(index: Index, pages: Pager) -> Size {
  claim result == row_of(index, pages).waiting_start

  (index.update_page() else pages.pages_for(index.record_count)) * pages.per_page
}

spec fn waiting_page_of(index: Index, pages: Pager) -> Int {
  if index.job is :sweep(sweep) { return sweep.update_page }
  if index.job is :gap(gap) and gap.update_page is some(number) { return number }
  index.record_count.ceil_div(pages.per_page)
}

pub spec fn row_of(index: Index, pages: Pager) -> Row {
  Row { items: pages.row(), waiting_start: waiting_page_of(index, pages) * pages.per_page }
}

// Whether an index that was true still is, with no record lost or duplicated, unless a read has
// given something other than what was saved.
pub spec fn keeps_table(index: Index, pages: Pager, old_index: Index, old_pages: Pager) -> Bool {
  if pages.reads_agree() and is_true_of(old_index, row_of(old_index, old_pages)) {
    is_rearranged(index, row_of(index, pages), old_index, row_of(old_index, old_pages))
  }
}

pub spec fn is_progress(step: Step, before: Index, after: Index) -> Bool {
  match step {
    :begin_cut(at, price) => after.cuts.get(at) is some(cut) and cut.price == price
    :narrow_cut(at) => before.cuts.get(at) is some(was)
      and after.cuts.get(at) is some(now)
      and now.right - now.left < was.right - was.left
    :advance_job => match before.job {
      :no_job => false
      :ripple(_) => ripple.is_nearer(after, before)
      :gap(_) => gap.is_nearer(after, before)
      :sweep(_) => sweep.is_nearer(after, before)
    }
  }
}

// A cut takes as many of its steps at once as `room` more pages allow.
pub fn narrow_cut(edit index: Index, at: Size, edit pages: Pager, room: Size) {
  require room >= 2 and index.allows(:narrow_cut(at))
  claim pages.batch_size() <= old pages.batch_size() + room and pages.follows(old pages)
  claim index.cuts.size == old index.cuts.size
  claim if succeeds { keeps_table(index, pages, old index, old pages) }
  claim if succeeds { is_progress(:narrow_cut(at), old index, index) }

  index.cuts[at] = partition.narrowed(index.cuts[at], edit pages, room)
  proof if pages.reads_agree() and is_true_of(old index, row_of(old index, old pages)) {
    narrowing_keeps_table(index, row_of(index, pages), old index, row_of(old index, old pages), at)
  }
}

// Moves a ripple that the first version left on by a record.
pub fn advance_ripple(edit index: Index, edit pages: Pager) {
  require index.job is :ripple(_)
  claim pages.batch_size() <= old pages.batch_size() + journal.max_step_pages
    and pages.follows(old pages)
  claim index.cuts.size == old index.cuts.size
  claim if succeeds { keeps_table(index, pages, old index, old pages) }
  claim if succeeds
      and pages.reads_agree()
      and is_true_of(old index, row_of(old index, old pages)) {
    is_progress(:advance_job, old index, index) and truth.keeps_cuts(index.cuts, old index.cuts)
  }

  spec before = row_of(index, pages)
  ripple.advance(edit index, edit pages)
  proof if pages.reads_agree() and is_true_of(old index, before) {
    prove is_true_of(index, row_of(index, pages))
    prove is_permutation(pages.row(), before.items)
    part_is_permuted(pages.row(), before.items, 0, index.record_count)
    unfold is_rearranged(index, row_of(index, pages), old index, before)
  }
}

// Fills some of the gap, with new records if any belong there, and otherwise with the piece's own.
pub fn fill_gap(edit index: Index, edit pages: Pager, room: Size) {
  require room >= 2
  claim pages.batch_size() <= old pages.batch_size() + room and pages.follows(old pages)
  claim index.cuts.size == old index.cuts.size
  claim if succeeds { keeps_table(index, pages, old index, old pages) }
  claim if succeeds and is_true_of(old index, row_of(old index, old pages)) {
    is_progress(:advance_job, old index, index) and truth.keeps_cuts(index.cuts, old index.cuts)
  }

  spec before = row_of(index, pages)
  due = count_due(index, edit pages)
  next = if due > 0 {
    start = waiting_start(index, pages)
    gap.place(edit index, start, due)
  } else {
    gap.advance(edit index, (room - 1) * pages.per_page)
  }

  prove if pages.reads_agree() and is_true_of(old index, before) {
    next.rearranges(index, old index, before)
  }

  pages.copy_slots(next.from, next.to, room)
  proof if pages.reads_agree() and is_true_of(old index, before) {
    unfold is_rearranged(index, next.applied_to(before), old index, before)
    prove pages.row() == next.applied_to(before).items
    waiting_ends_with_the_job(
      index,
      row_of(index, pages),
      next.applied_to(before),
      old index,
      before,
    )
  }
}

// Reads the page that has all of these slots, and lends it with their places there.
inline fn with_stretch<T: Plain, E>(
  edit pages: Pager,
  slots: Span,
  use: fn(Page, Size, Size) -> T fails E,
) -> T {
  number = slots.start / pages.per_page
  pages.load(number, 1)
  (current, first) = pages.loaded_stretch(number, slots, proof_only(1))
  use(current, first, first + slots.size())
}

// How many of the waiting records on their last page belong where the gap is.
fn count_due(index: Index, edit pages: Pager) -> Size {
  spec row = row_of(index, old pages)
  claim pages.follows(old pages) and pages.row() == (old pages).row()
  claim pages.batch_size() == old pages.batch_size()
  claim if succeeds { result <= pages.per_page }
  claim if succeeds and pages.reads_agree() and is_true_of(index, row) {
    if result > 0 { gap.are_due(index, result, row) } else { gap.is_none_due(index, row) }
  }

  current = gap.under_way(index)
  lowest = current.lowest_price(index.cuts) else return 0
  end = waiting_start(index, pages) + current.waiting_count()
  number = (end - 1) / pages.per_page
  slots = Span { start: number * pages.per_page, end }
  prove pages.is_stretch(slots)
    and slots.start / pages.per_page == number
    and slots.size() <= pages.per_page
  cheaper =
    with_stretch(edit pages, slots, (last, from, to) => last.count_cheaper(from, to, lowest))
  proof if pages.reads_agree() and is_true_of(index, row) {
    prove row.waiting_start <= slots.start < end

    waiting = row.items[slots.start..end]
    item.cheaper_come_first(waiting, lowest)
    prove every slot in slots.start..end {
      (row.items[slot].price < lowest) == (slot - slots.start < cheaper)
    }
  }

  slots.size() - cheaper
}

// Takes a sweep over a run of records on one page, or across a cut.
pub fn advance_sweep(edit index: Index, edit pages: Pager) {
  claim pages.batch_size() <= old pages.batch_size() + 2 and pages.follows(old pages)
  claim index.cuts.size == old index.cuts.size
  claim if index.is_updating() { index.update_page() == (old index).update_page() }
  claim if succeeds { keeps_table(index, pages, old index, old pages) }
  claim if succeeds
      and pages.reads_agree()
      and is_true_of(old index, row_of(old index, old pages)) {
    is_progress(:advance_job, old index, index) and truth.keeps_cuts(index.cuts, old index.cuts)
  }

  spec before = row_of(index, pages)
  :sweep(current) = index.job else panic("there's no sweep under way")
  rest = current.rest(index.cuts)
  if rest.size() == 0 { return sweep.cross(edit index) }
  if current.open.size() == 0 {
    run = read_first_run(edit pages, rest, current.removed_ids)
    return sweep.pass(edit index, run)
  }

  var run = read_last_run(edit pages, rest, current.removed_ids)
  if not run.is_removed { run.count = min(run.count, current.open.size()) }
  next = sweep.fill(edit index, run)

  pages.copy_slots(next.from, next.to, 2)
  proof if pages.reads_agree() and is_true_of(old index, before) {
    prove pages.row() == next.applied_to(before).items
    prove row_of(index, pages) == next.applied_to(before)
  }
}

fn read_first_run(edit pages: Pager, span: Span, removed_ids: Set<u64>) -> Run {
  require span.start < span.end
  claim pages.follows(old pages) and pages.row() == (old pages).row()
  claim pages.batch_size() == old pages.batch_size()
  claim if succeeds { result.count <= min(span.size(), pages.per_page) }
  claim if succeeds and pages.reads_agree() { result.is_at(pages.row(), span.start, removed_ids) }

  number = span.start / pages.per_page
  slots = Span { start: span.start, end: min(span.end, (number + 1) * pages.per_page) }
  with_stretch(edit pages, slots, (current, from, to) => current.first_run(from, to, removed_ids))
}

fn read_last_run(edit pages: Pager, span: Span, removed_ids: Set<u64>) -> Run {
  require span.start < span.end
  claim pages.follows(old pages) and pages.row() == (old pages).row()
  claim pages.batch_size() == old pages.batch_size()
  claim if succeeds { result.count <= min(span.size(), pages.per_page) }
  claim if succeeds and pages.reads_agree() {
    result.is_at(pages.row(), span.end - result.count, removed_ids)
  }

  number = (span.end - 1) / pages.per_page
  slots = Span { start: max(span.start, number * pages.per_page), end: span.end }
  with_stretch(edit pages, slots, (current, from, to) => current.last_run(from, to, removed_ids))
}

pub proof fn no_change_keeps_table(index: Index, pages: Pager) {
  claim keeps_table(index, pages, index, pages)
}

// Whatever keeps a table that has been kept so far keeps the first one too.
pub proof fn keeping_goes_on(index: Index, pages: Pager, old_index: Index, old_pages: Pager) {
  spec row = row_of(index, pages)
  spec old_row = row_of(old_index, old_pages)

  require keeps_table(index, pages, old_index, old_pages)

  claim if pages.reads_agree() and is_true_of(old_index, old_row) {
    is_true_of(index, row) and every later: Index {
      every later_row: Row {
        if is_rearranged(later, later_row, index, row) {
          is_rearranged(later, later_row, old_index, old_row)
        }
      }
    }
  }
}
