// The pages of an open table, and the batch of those that have changed. This file reads pages and
// holds them in the batch, and each part below has another of the pager's jobs.
import io
import ./batch { Batch }
import ./durable { bytes_sent }
import ./extremes { Extremes, ExtremesFile, Window }
import ./index { Index, Span }
import ./item { Item, cheaper_count, is_by_price, item_at }
import ./journal { Entry, Shape, Stamp, max_step_pages }
import ./journal_files { Newest, Progress, progress_bytes }
import ./page { DamagedPage, Page, page_bytes, records_per_page, slot_bytes }
import ./page_writer { PageWriter, bytes_per_page }
import ./record { Price }
import ./ripple { Slots }
import ./row { Layout, has_page, is_reordered_at, picked, place_in, rise_within, row_of, slots_of }
import ./saved { Saved, covers_page }
import ./sorting
import ./sweep { Sweep }
import ./turns { Turn }

part pager_moves, pager_commits, pager_appends, pager_budget

// Neighboring pages are read this many at a time.
pub const pages_per_call = 16

type PerPage = Size where it >= 1

pub data WrongExtremes { number: Size }

WrongExtremes is Shown {
  fn text(self) -> LogLine { "the file of extremes is wrong about page {@number}" }
}

// A commit failed. The batch is kept, so the records can still be read.
pub data NotSaved { error: io.Error }

NotSaved is Shown {
  fn text(self) -> LogLine { "{@error}" }
}

pub type Pager {
  pub readonly turn: Turn,
  saved: Saved,
  extremes_file: ExtremesFile,
  pub readonly shape: Shape,
  pub readonly per_page: PerPage,
  progress: Progress,     // of the journal's newest entry
  stamp: Stamp,           // of the same entry
  batch: Batch,           // pages that may be newer than the file's
  buffer: List<u8> = [],  // pages on their way from the file
  pub readonly pages_read: Int = 0,
  pub readonly bytes_written: Int = 0,  // including those of a write that failed
}
  claim @per_page * slot_bytes(@shape.name_bytes) <= page.checksum_at

pub spec fn Pager.layout(self) -> Layout {
  Layout { per_page: @per_page, width: slot_bytes(@shape.name_bytes) }
}

// The records that the slots would have if the batch kept only its first `batch_size` pages.
pub spec fn Pager.row_within(self, batch_size: Int) -> [Item] {
  row_of(@batch, batch_size, @saved.items, @layout())
}

// The newest record in each slot.
pub spec fn Pager.row(self) -> [Item] { @row_within(@batch.size()) }

// Whether every read so far gave what was saved.
pub spec fn Pager.reads_agree(self) -> Bool { @saved.reads_agree }

pub spec fn Pager.follows(self, before: Pager) -> Bool {
  if @reads_agree() { before.reads_agree() }
}

// Whether no record has changed.
pub spec fn Pager.has_row_of(self, before: Pager) -> Bool {
  @follows(before) and if @reads_agree() { @row() == before.row() }
}

pub spec fn Pager.starts_as(self, before: Pager, batch_size: Int) -> Bool {
  every size in 0..batch_size + 1 { @row_within(size) == before.row_within(size) }
}

// Any pages of the newest entry that may not be in place start its batch.
pub fn Pager.new(
  take turn: Turn,
  take records: io.File,
  take extremes_file: ExtremesFile,
  take newest: Newest,
) -> (Pager, Index) {
  claim if succeeds { result.0.bytes_written == 0 }
  claim if succeeds and old newest.entry.pages.size() <= old newest.entry.shape.batch_pages {
    result.0.is_batch_in_limit()
  }

  Newest { entry, stamp, is_applied } = take newest
  var Entry { sequence, shape, index, pages, id_count } = take entry
  per_page = records_per_page(shape.name_bytes)
  pages_in_file = records.size() / page_bytes
  if pages_in_file < index.record_count.ceil_div(per_page) {
    fail DamagedPage { number: pages_in_file }
  }

  progress = Progress { sequence, is_applied }
  saved = Saved(records)
  var pager = Pager { turn, saved, extremes_file, shape, per_page, progress, stamp, batch: pages }
  if edit index.job is :sweep(sweep) { sweep.removed_ids = pager.read_removed_ids(sweep, id_count) }
  (pager, index)
}

// A sweep's ids are saved as records with no price or name, after those that wait for it.
fn Pager.read_removed_ids(edit self, sweep: Sweep, count: Size) -> Set<u64> {
  var ids = Set<u64>()
  first = sweep.update_page * @per_page + sweep.waiting_count
  @scan_checked(
    Span { start: first, end: first + count },
    (current, start, end) => for place in start..end { ids.add(current.id_at(place)) },
  )

  ids
}

pub fn Pager.pages_for(self, record_count: Size) -> Size { record_count.ceil_div(@per_page) }

// Fills the buffer with the newest version of these pages.
pub fn Pager.load(edit self, first: Size, count: Size) {
  claim @follows(old self) and @row() == (old self).row()
  claim if succeeds and @reads_agree() { @has_loaded(first, count) }

  @buffer.grow_to(count * page_bytes, 0)
  size = @saved.read(
    first,
    edit @buffer[..count * page_bytes],
    proof_only(@batch.offsets),
    proof_only(@layout()),
  )
  spec from_file = @buffer[..count * page_bytes]
  for at in 0..count {
    invariant @buffer[at * page_bytes..count * page_bytes] == from_file[at * page_bytes..]
    invariant if @reads_agree() { @has_loaded(first, at) }

    spec was = @buffer
    number = first + at
    if @batch.get(number) is some(changed) {
      @buffer.chunk(at, page_bytes).copy_from(changed)
      proof row.batch_has_page(@batch, number, @saved.items, @layout())
      proof row.page_is_copied(changed, 0, @buffer, at * page_bytes, number, @row(), @layout())
    } else {
      @pages_read += 1
      if size < (at + 1) * page_bytes { fail DamagedPage { number } }
      page.verify(number, @buffer.chunk(at, page_bytes))
      proof if @reads_agree() {
        row.row_is_newest(@batch, @batch.size(), @saved.items, @layout())
        prove has_page(from_file, at * page_bytes, number, @row(), @layout())
        row.page_is_copied(
          from_file,
          at * page_bytes,
          @buffer,
          at * page_bytes,
          number,
          @row(),
          @layout(),
        )
      }
    }

    prove if @reads_agree() { @has_loaded(first, at) } by {
      prove every k in 0..at {
        has_page(@buffer, k * page_bytes, first + k, @row(), @layout())
      } by {
        row.page_is_copied(
          was,
          k * page_bytes,
          @buffer,
          k * page_bytes,
          first + k,
          @row(),
          @layout(),
        )
      }
    }
  }
}

pub spec fn Pager.has_loaded(self, first: Int, count: Int) -> Bool {
  saved.has_pages(@buffer, first, count, @row(), @layout())
}

// Whether the batch has kept its pages, and gained none but this slot's.
spec fn Pager.holds_at_most(self, before: Pager, slot: Int) -> Bool {
  before.batch.size() <= @batch.size() <= before.batch.size() + Int(not before.holds(slot))
    and every number: Size {
      if before.batch.offsets.has(number) {
        @batch.offsets.get(number) == before.batch.offsets.get(number)
      }
    }
}

spec fn Pager.holds(self, slot: Int) -> Bool {
  Size.of(slot / @per_page) is some(number) and @batch.offsets.has(number)
}

// Puts a slot's page in the batch, and returns the slot's offset there.
fn Pager.hold(edit self, slot: Size) -> Size {
  claim @follows(old self) and @starts_as(old self, old @batch.size())
  claim @holds_at_most(old self, slot)
  claim if succeeds {
    @has_row_of(old self) and place_in(@batch, @layout(), slot) == result
  }

  claim if succeeds { @holds(slot) }

  number = slot / @per_page
  offset = @batch.offsets.get(number) else @fetch(number)
  proof unfold @layout().offset_of(slot)
  offset + slot % @per_page * slot_bytes(@shape.name_bytes)
}

fn Pager.fetch(edit self, number: Size) -> Size {
  require not @batch.offsets.has(number)
  claim @follows(old self) and @starts_as(old self, old @batch.size())
  claim old @batch.size() <= @batch.size() <= old @batch.size() + 1
  claim if succeeds {
    @has_row_of(old self) and @batch.offsets.get(number) == result
  }

  claim every other: Size {
    other == number or @batch.offsets.get(other) == (old @batch).offsets.get(other)
  }

  layout: ProofOnly<Layout> = proof_only(@layout())
  held: ProofOnly<Map<Size, Size>> = proof_only(@batch.offsets)
  offset = @batch.add(number, (edit room) => {
    @pages_read += 1
    size = @saved.read(number, edit room, held, layout)
    page.verify(number, room[..size])
  }) catch e {
    proof row.later_pages_are_ignored(@batch, old @batch, old @batch.size(), @saved.items, layout)
    fail e
  }

  proof row.later_pages_are_ignored(@batch, old @batch, old @batch.size(), @saved.items, layout)
  proof if @saved.reads_agree {
    row.page_is_copied(
      @batch.bytes[offset..offset + page_bytes],
      0,
      @batch.bytes,
      offset,
      number,
      @saved.items,
      layout,
    )
    row.page_joins(@batch, old @batch, number, @saved.items, layout)
  }

  offset
}

fn Pager.held_offset(self, slot: Size) -> Size {
  claim place_in(@batch, @layout(), slot) == result

  offset = @batch.offsets.get(slot / @per_page) else panic("the page has to be held first")
  proof unfold @layout().offset_of(slot)
  offset + slot % @per_page * slot_bytes(@shape.name_bytes)
}

fn Pager.held_page(self, slot: Size) -> Page {
  claim result.name_bytes == @shape.name_bytes
  claim has_page(result.bytes, 0, slot / @per_page, @row(), @layout())

  number = slot / @per_page
  bytes = @batch.get(number) else panic("the page has to be held first")
  proof row.batch_has_page(@batch, number, @saved.items, @layout())
  Page { number, name_bytes: @shape.name_bytes, bytes }
}

pub fn Pager.batch_size(self) -> Size { @batch.size() }

// Drops the latest pages from the batch, and so any changes that they have.
pub fn Pager.release_from(edit self, batch_size: Size) {
  claim @batch.size() == min(batch_size, old @batch.size())
  claim @follows(old self) and @starts_as(old self, @batch.size())

  @batch.truncate(batch_size)
  proof row.later_pages_are_ignored(@batch, old @batch, @batch.size(), @saved.items, @layout())
}

pub spec fn Pager.is_stretch(self, slots: Span) -> Bool {
  @layout().is_on_one_page(slots.start, slots.end)
}

// How many of these slots, which are on one page, have a cheaper record. It holds the page.
pub fn Pager.count_cheaper(edit self, slots: Span, price: Int) -> Size {
  claim @follows(old self) and @starts_as(old self, old @batch.size())
  claim old @batch.size() <= @batch.size() <= old @batch.size() + 1
  claim if succeeds { @has_row_of(old self) }
  claim if succeeds and @is_stretch(slots) {
    result == cheaper_count(@row()[slots.start..slots.end], price)
  }

  _ = @hold(slots.start)
  first = slots.start % @per_page
  current = @held_page(slots.start)
  proof if @is_stretch(slots) { row.page_has_slots(current.bytes, slots, @row(), @layout()) }
  current.count_cheaper(first, first + slots.size(), price)
}

// The page that has these slots, and the place of the first. `load` has to have brought it, among
// `count` pages from the page `first`.
pub inline fn Pager.loaded_stretch(
  self,
  first: Size,
  slots: Span,
  count: ProofOnly<Int>,
) -> (Page, Size) {
  proved require @is_stretch(slots) and first <= slots.start / @per_page < first + count
  claim result.0.has_places(result.1, result.1 + slots.size())
  claim if @has_loaded(first, count) {
    result.0.items(result.1, result.1 + slots.size()) == @row()[slots.start..slots.end]
  }

  number = slots.start / @per_page
  bytes = @buffer.chunk(number - first, page_bytes)
  proof row.slots_are_side_by_side(@layout(), slots.start, slots.end)
  proof if @has_loaded(first, count) {
    row.page_is_copied(@buffer, (number - first) * page_bytes, bytes, 0, number, @row(), @layout())
  }

  (Page { number, name_bytes: @shape.name_bytes, bytes }, slots.start % @per_page)
}

// Lends the newest version of the page that has this slot, and doesn't hold it.
pub fn Pager.with_page<T: Plain, E>(edit self, slot: Size, use: fn(Page) -> T fails E) -> T {
  number = slot / @per_page
  @load(number, 1)
  use(Page { number, name_bytes: @shape.name_bytes, bytes: @buffer[..page_bytes] })
}

// Reads the newest version of a page, and doesn't count it.
pub fn Pager.read_page(self, number: Size, edit room: [u8]) {
  if @batch.get(number) is some(changed) { return room.copy_from(changed) }
  size = @saved.file.read_at(number * page_bytes, edit room)
  page.verify(number, room[..size])
}

// A page's extremes, if they're known without reading it.
pub fn Pager.extremes_of(edit self, edit window: Window, number: Size) -> Extremes? {
  claim @follows(old self)
    and @row() == (old self).row()
    and @buffer == old @buffer
    and @starts_as(old self, @batch.size())
    and @batch.size() == old @batch.size()
  claim if succeeds and @reads_agree() and result is some(prices) {
    covers_page(prices, number, @row(), @layout())
  }

  if @batch.offsets.has(number) { return none }
  proof row.row_is_newest(@batch, @batch.size(), @saved.items, @layout())
  @saved.extremes_of(@extremes_file, edit window, number, proof_only(@layout()))
}

// Passes on every page that has these slots, and fails if one has other extremes than it should.
pub fn Pager.scan_checked<E>(edit self, span: Span, visit: fn(Page, Size, Size) fails E) {
  if span.size() == 0 { return }
  var window = Window()
  for number in span.start / @per_page..@pages_for(span.end) {
    known = @extremes_of(edit window, number)
    page_start = number * @per_page
    (start, end) = (max(span.start - page_start, 0), min(span.end - page_start, @per_page))
    @with_page(page_start, current => {
      if known is some(prices) and prices != extremes.of(current) { fail WrongExtremes { number } }
      visit(current, start, end)
    })
  }
}
