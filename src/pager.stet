// A table's files. `records` has the pages, which change in place, a batch at a time.
//
// A batch is committed by saving it in the journal, and only then written in place. Any pages that
// a run finds there, and that may not be in place, become the start of its own batch. So there's no
// separate recovery, a reader needn't write, and a search pays for them like any other pages.
import io
import ./batch { Batch }
import ./durable { bytes_sent }
import ./extremes { Extremes, Window }
import ./index { Index, Slots, Span }
import ./journal { Entry, Shape, max_step_pages }
import ./journal_files { Progress, progress_bytes }
import ./page { DamagedPage, Page, page_bytes, records_per_page, slot_bytes }
import ./page_writer { PageWriter, bytes_per_page }
import ./record { Price, PriceRange, Record }
import ./sorting

// Neighboring pages are read this many at a time.
const pages_per_call = 16

type PerPage = Size where it >= 1

pub type Access = read_only | read_write

pub data NoTable { folder: Text }

NoTable is Shown {
  fn text(self) -> LogLine { "{@folder} isn't a table: it has no journal" }
}

pub data WrongExtremes { number: Size }

WrongExtremes is Shown {
  fn text(self) -> LogLine { "the file of extremes is wrong about page {@number}" }
}

// A commit failed. The batch is kept, so the records can still be read.
pub data NotSaved { error: io.Error }

NotSaved is Shown {
  fn text(self) -> LogLine { "{@error}" }
}

pub type Pager {
  folder: Path,
  lock: io.Lock,
  file: io.File,
  extremes_file: io.File?,
  pub readonly shape: Shape,
  pub readonly per_page: PerPage,
  progress: Progress,     // of the journal's newest entry
  batch: Batch,           // pages that may be newer than the file's
  buffer: List<u8> = [],  // pages on their way from the file
  pub readonly pages_read: Int = 0,
  pub readonly bytes_written: Int = 0,  // including those of a write that failed
}

// The table exists once its journal does.
pub fn create(folder: Path, shape: Shape) {
  io.make_folders(folder)
  _lock = io.lock("{folder}/")
  file = io.open_to_write("{folder}/records")
  if file.size() > 0 { fail file.error(:exists) }
  journal_files.create(folder, journal.encode_head(0, shape, Index {}, Batch()))
}

pub fn expect_table(folder: Path) {
  if not journal_files.exists(folder) { fail NoTable { folder: folder.display() } }
}

// Waits for other runs. Readers share the table, and a writer has it alone.
pub fn open(folder: Path, access: Access) -> (Pager, Index) {
  claim if succeeds { result.0.bytes_written == 0 and result.0.is_batch_in_limit() }
  claim bytes_sent() == 0

  expect_table(folder)
  lock = io.lock("{folder}/", shared: access is :read_only)
  (entry, is_applied) = journal_files.read_newest(folder)
  Entry { sequence, shape, index, pages } = take entry
  file = match access {
    :read_only => io.open("{folder}/records")
    :read_write => io.open_to_write("{folder}/records", create: false)
  }

  per_page = records_per_page(shape.name_bytes)
  pages_in_file = file.size() / page_bytes
  if pages_in_file < index.record_count.ceil_div(per_page) {
    fail DamagedPage { number: pages_in_file }
  }

  progress = Progress { sequence, is_applied }
  extremes_file = extremes.open_to_read(folder)
  (Pager { folder, lock, file, extremes_file, shape, per_page, progress, batch: pages }, index)
}

pub fn Pager.pages_for(self, record_count: Size) -> Size { record_count.ceil_div(@per_page) }

// Fills the buffer with the newest version of these pages.
fn Pager.load(edit self, first: Size, count: Size) {
  @buffer.grow_to(count * page_bytes, 0)
  size = @file.read_at(first * page_bytes, edit @buffer[..count * page_bytes])
  for at in 0..count {
    number = first + at
    if @batch.get(number) is some(changed) {
      @buffer.chunk(at, page_bytes).copy_from(changed)
    } else {
      @pages_read += 1
      if size < (at + 1) * page_bytes { fail DamagedPage { number } }
      page.verify(number, @buffer.chunk(at, page_bytes))
    }
  }
}

// Puts a slot's page in the batch, and returns the slot's offset there.
fn Pager.hold(edit self, slot: Size) -> Size {
  number = slot / @per_page
  offset = @batch.offsets.get(number) else @batch.add(number, (edit room) => {
    @pages_read += 1
    size = @file.read_at(number * page_bytes, edit room)
    page.verify(number, room[..size])
  })

  offset + slot % @per_page * slot_bytes(@shape.name_bytes)
}

fn Pager.held_offset(self, slot: Size) -> Size {
  offset = @batch.offsets.get(slot / @per_page) else panic("the page has to be held first")
  offset + slot % @per_page * slot_bytes(@shape.name_bytes)
}

fn Pager.held_page(self, slot: Size) -> Page {
  number = slot / @per_page
  bytes = @batch.get(number) else panic("the page has to be held first")
  Page { number, name_bytes: @shape.name_bytes, bytes }
}

pub fn Pager.batch_size(self) -> Size { @batch.size() }

// Drops the latest pages from the batch. They mustn't have changed.
pub fn Pager.release_from(edit self, batch_size: Size) { @batch.truncate(batch_size) }

// How many of these slots, which are on one page, have a cheaper record. It holds the page.
pub fn Pager.count_cheaper(edit self, slots: Span, price: Int) -> Size {
  _ = @hold(slots.start)
  first = slots.start % @per_page
  @held_page(slots.start).count_cheaper(first, first + slots.size(), price)
}

// Sorts the records of these stretches among their slots, and says whether any moved. Each stretch
// is on one page of the batch.
pub fn Pager.sort(edit self, stretches: [Span]) -> Bool {
  width = slot_bytes(@shape.name_bytes)
  count = stretches.sum(slots => slots.size())
  var offsets = List<Int>(), prices = List<Int>()
  offsets.reserve_exact(count)
  prices.reserve_exact(count)
  for slots in stretches {
    (first, offset) = (slots.start % @per_page, @held_offset(slots.start))
    current = @held_page(slots.start)
    for at in 0..slots.size() {
      offsets.push(offset + at * width)
      prices.push(current.price_at(first + at))
    }
  }

  if prices.is_sorted() { return false }
  sorting.rearrange(edit @batch.bytes, offsets, width, sorting.order_of(prices))
  true
}

// Copies records over other slots, whose pages join the batch. They may straddle one more page than
// they'd fill.
pub fn Pager.copy_slots(edit self, from: Span, to: Size, max_pages: Size) {
  require from.start <= from.end
  proved require from.size() <= (max_pages - 1) * @per_page
  claim @batch.size() <= old @batch.size() + max_pages

  if from.size() == 0 { return }
  width = slot_bytes(@shape.name_bytes)
  (first_target, to_end) = (to / @per_page, to + from.size())
  end_target = @pages_for(to_end)
  var loaded = Span { start: 0, end: 0 }  // the pages that are in the buffer
  for number in first_target..end_target {
    invariant @batch.size() <= old @batch.size() + number - first_target

    targets = Span {
      start: max(to, number * @per_page),
      end: min(to_end, (number + 1) * @per_page),
    }

    source = from.start + targets.start - to
    source_page = source / @per_page
    if @pages_for(source + targets.size()) > loaded.end {
      loaded = Span {
        start: source_page,
        end: min(source_page + pages_per_call, @pages_for(from.end)),
      }

      @load(loaded.start, loaded.size())
    }

    // A page needn't be read if all of it will be replaced.
    offset = if targets.size() == @per_page and not @batch.offsets.has(number) {
      @batch.add(number, (edit room) => room[@per_page * width..].fill(0))
    } else {
      @hold(targets.start)
    }

    // The records may come from the end of one page and the start of the next.
    edit room = @batch.bytes[offset..offset + targets.size() * width]
    pages = @buffer[(source_page - loaded.start) * page_bytes..]
    first_part = pages[source % @per_page * width..@per_page * width].first_items(room.size)
    room[..first_part.size].copy_from(first_part)
    rest = room.size - first_part.size
    if rest > 0 {
      room[first_part.size..].copy_from(pages[page_bytes..page_bytes + rest])
    }
  }
}

// Lends the newest version of the page that has this slot, and doesn't hold it.
pub fn Pager.with_page<T: Plain, E>(edit self, slot: Size, use: fn(Page) -> T fails E) -> T {
  number = slot / @per_page
  @load(number, 1)
  use(Page { number, name_bytes: @shape.name_bytes, bytes: @buffer[..page_bytes] })
}

// Reads the newest version of a page for an insert, which doesn't count its reads.
pub fn Pager.read_page(self, number: Size, edit room: [u8]) {
  if @batch.get(number) is some(changed) { return room.copy_from(changed) }
  size = @file.read_at(number * page_bytes, edit room)
  page.verify(number, room[..size])
}

pub Pager is Slots {
  fn price_at(edit self, slot: Size) -> Price fails io.Error | DamagedPage {
    _ = @hold(slot)
    @held_page(slot).price_at(slot % @per_page)
  }

  fn swap(edit self, first: Size, second: Size) fails io.Error | DamagedPage {
    (first_offset, second_offset) = (@hold(first), @hold(second))
    for at in 0..slot_bytes(@shape.name_bytes) {
      @batch.bytes.swap(first_offset + at, second_offset + at)
    }
  }
}

// A page's extremes, if they're known without reading it.
pub fn Pager.extremes_of(self, edit window: Window, number: Size) -> Extremes? {
  if @batch.offsets.has(number) { return none }
  window.get(try @extremes_file, number)
}

// Passes on the pages that have these slots, each with the places that they start and end at. It
// leaves out those whose extremes are known, and that `is_needed` then says no to.
pub fn Pager.scan<E>(
  edit self,
  span: Span,
  is_needed: fn(Size, Extremes) -> Bool,
  visit: fn(Page, Size, Size) fails E,
) {
  if span.size() == 0 { return }
  end = @pages_for(span.end)
  var window = Window(), first = span.start / @per_page
  while first < end {
    // Gathers the pages up to the next one that's left out.
    var count = 0, skipped = 0
    while skipped == 0 and count < pages_per_call and first + count < end {
      known = @extremes_of(edit window, first + count)
      if known is some(prices) and not is_needed(first + count, prices) {
        skipped = 1
      } else {
        count += 1
      }
    }

    if count > 0 { @load(first, count) }
    for at in 0..count {
      bytes = @buffer.chunk(at, page_bytes)
      page_start = (first + at) * @per_page
      visit(
        Page { number: first + at, name_bytes: @shape.name_bytes, bytes },
        max(span.start - page_start, 0),
        min(span.end - page_start, @per_page),
      )
    }

    first += count + skipped
  }
}

// Passes on the pages that may have a price in the range, among these slots.
pub fn Pager.scan_range<E>(
  edit self,
  span: Span,
  range: PriceRange,
  visit: fn(Page, Size, Size) fails E,
) {
  @scan(span, (_, prices) => prices.meets(range), visit)
}

// Passes on every page that has these slots, and fails if one has other extremes than it should.
pub fn Pager.scan_checked<E>(edit self, span: Span, visit: fn(Page, Size, Size) fails E) {
  if span.size() == 0 { return }
  var window = Window()
  for number in span.start / @per_page..@pages_for(span.end) {
    known = @extremes_of(edit window, number)
    page_start = number * @per_page
    (start, end) = (max(span.start - page_start, 0), min(span.end - page_start, @per_page))
    @with_page(page_start, current => {
      if known is some(prices) and prices != extremes.of(current) { fail WrongExtremes { number } }
      visit(current, start, end)
    })
  }
}

// Counts the records in these slots whose price is in the range.
pub fn Pager.count(edit self, span: Span, range: PriceRange) -> Size {
  per_page = @per_page
  var unread = 0, found = 0
  @scan(
    span,
    (number, prices) => {
      if prices.is_within(range) {
        unread += min(span.end, (number + 1) * per_page) - max(span.start, number * per_page)
      }

      prices.meets(range) and not prices.is_within(range)
    },
    (current, start, end) => { found += current.count_within(start, end, range) },
  )

  unread + found
}

// Puts records after the first `record_count`, and returns how many. `next` adds the slots of a few
// more to an empty list, or none at the end. They aren't part of the table until a commit counts
// them, so new pages needn't go through the journal.
pub fn Pager.append<E>(
  edit self,
  record_count: Size,
  next: fn(Pager, edit List<u8>) fails E | io.Error | DamagedPage,
) -> Size {
  claim @batch.size() <= old @batch.size() + 1

  width = slot_bytes(@shape.name_bytes)
  page_count = @pages_for(record_count)
  var writer = PageWriter(@folder, @shape.name_bytes, page_count)
  var slots = List<u8>(), end = record_count
  var first_offset: Size? = none  // where the first new record is in the batch, if it is
  @truncate(page_count)           // An insert that was killed may have left pages here.
  loop {
    invariant @batch.size() <= old @batch.size() + Int(first_offset is not none)

    slots.clear()
    next(self, edit slots)
    if slots.is_empty() { break }
    on_last_page = slots.first_items(max(page_count * @per_page - end, 0) * width)
    if on_last_page.size > 0 {
      offset = first_offset else @hold(record_count)
      first_offset = offset
      @batch.bytes[offset + (end - record_count) * width..][..on_last_page.size].copy_from(
        on_last_page
      )
    }

    writer.add_slots(@file, slots[on_last_page.size..])
    end += slots.size / width
  }

  writer.finish(@file)
  end - record_count
}

// Gives back the space of any pages after these records. If it fails, the next insert does it.
pub fn Pager.trim(self, record_count: Size) {
  @truncate(@pages_for(record_count)) catch _ {}
}

// Space whose sync has failed can't be trusted until it's been cut off, even if it's written again.
fn Pager.truncate(self, page_count: Size) {
  @file.resize(page_count * page_bytes)
  file = extremes.open_to_write(@folder)
  size = page_count * extremes.entry_bytes
  if file.size() > size { file.resize(size) }
}

// Whether an earlier run left a commit unfinished, or this one has saved an insert.
pub fn Pager.is_unapplied(self) -> Bool { not @progress.is_applied }

pub spec fn Pager.is_batch_in_limit(self) -> Bool { @batch.size() <= @shape.batch_pages }

fn Pager.is_batch_full(self) -> Bool { @batch.size() + max_step_pages > @shape.batch_pages }

// Commits the batch if another step might not fit in it.
pub fn Pager.make_room(edit self, index: Index) {
  proved require @is_batch_in_limit()

  if @is_batch_full() { @commit(index) }
}

// Journals the batch with the index, writes it in place, and starts an empty one.
pub fn Pager.commit(edit self, index: Index) {
  proved require @is_batch_in_limit()
  claim bytes_sent() <= @bytes_written - old @bytes_written
  claim @bytes_written <= (old self).written_if_committed(index)
  claim if succeeds { @batch.size() == 0 } else { @batch.size() == old @batch.size() }

  // No page is overwritten until the journal is saved, and it's only applied once they're synced.
  claim before Pager.write_batch(_) { Pager.save_entry(_, index) returned _ }
  claim never uses files except [Pager.save_entry, Pager.write_batch, journal_files.note]
  claim before journal_files.note(_, progress) {
    Pager.save_entry returned _ and (not progress.is_applied or Pager.write_batch returned _)
  }

  claim if succeeds { Pager.write_batch returned _ }

  @save_entry(index, in_place: @progress.is_applied)
  {
    @note_progress()
    @write_batch()
    @progress.is_applied = true
    @note_progress()
  } catch io.Error(error) {
    fail NotSaved { error }
  }

  @batch.clear()
}

fn Pager.note_progress(edit self) {
  @bytes_written += progress_bytes
  journal_files.note(@folder, @progress)
}

// The most that a commit writes.
fn commit_bytes(cut_count: Size, page_count: Size) -> Int {
  journal.unpadded_size(cut_count, page_count)
    + journal.head_step
    + page_count * (page_bytes + bytes_per_page)
    + 2 * progress_bytes
}

// The most that `bytes_written` can be after `commit`.
pub fn Pager.written_if_committed(self, index: Index) -> i128 {
  @bytes_written + commit_bytes(index.cuts.size, @batch.size())
}

// The most that it can be after `make_room`, a step, which may add a cut, and `commit`.
pub fn Pager.written_after_step(self, index: Index) -> i128 {
  cut_count = index.cuts.size
  @bytes_written
    + if @is_batch_full() {
      commit_bytes(cut_count, @batch.size()) + commit_bytes(cut_count + 1, max_step_pages)
    } else {
      commit_bytes(cut_count + 1, @batch.size() + max_step_pages)
    }
}

// How many pages may join the batch, with enough of the budget left to commit it.
pub fn Pager.room_within(self, budget: Int, index: Index) -> Int {
  spare = budget - @written_if_committed(index)
  Int(min(@shape.batch_pages - @batch.size(), spare / (commit_bytes(0, 1) - commit_bytes(0, 0))))
}

// Makes the batch and the index durable, together. An entry that's written `in_place` is quicker,
// but if its sync fails, later runs may see it although it will never be durable.
pub fn Pager.save_entry(edit self, index: Index, in_place: Bool) {
  // No journal has more pages than the table's limit.
  proved require @is_batch_in_limit()

  // The newest entry is only replaced all at once, and the one before it stays until it's applied.
  proved require if in_place { not @is_unapplied() }
  claim if succeeds {
    any journal.encode_head(sequence, _, saved, _) returned head {
      saved == index
        and sequence == (old @progress).next_sequence()
        and (journal_files.overwrite(@folder, sequence, head, @batch.all_pages()) returned _
          or journal_files.replace(@folder, sequence, head, @batch.all_pages()) returned _)
    }
  }

  claim if succeeds { @is_unapplied() }
  claim bytes_sent() <= @bytes_written - old @bytes_written

  @batch.seal()
  sequence = @progress.next_sequence()
  head = journal.encode_head(sequence, @shape, index, @batch)
  @bytes_written += head.size + @batch.size() * page_bytes
  {
    if in_place {
      journal_files.overwrite(@folder, sequence, head, @batch.all_pages())
    } else {
      journal_files.replace(@folder, sequence, head, @batch.all_pages())
    }
  } catch error {
    fail NotSaved { error }
  }

  @progress = Progress { sequence, is_applied: false }
}

fn Pager.write_batch(edit self) {
  claim bytes_sent() <= @bytes_written - old @bytes_written
  claim @bytes_written <= old @bytes_written + @batch.size() * bytes_per_page
  claim if succeeds { durable.are_writes_synced() }
  claim if succeeds {
    every number, offset in @batch.offsets {
      page_writer.is_written(@file, number, @batch.bytes[offset..offset + page_bytes])
    }
  }

  var writer = PageWriter(@folder, @shape.name_bytes)
  {
    numbers = @batch.offsets.keys().sorted()
    for at, number in numbers {
      invariant bytes_sent() <= writer.bytes_written
      invariant writer.total() <= at * bytes_per_page
      invariant writer.knows_writes(@file) and writer.has_whole_pages()
      invariant every done in numbers[..at] {
        @batch.get(done) is some(bytes)
          and (writer.is_waiting(done, bytes) or page_writer.is_written(@file, done, bytes))
      }

      writer.add_page(@file, number, @batch.get(number) else panic("these are the batch's pages"))
    }

    writer.finish(@file)
  } catch e {
    @bytes_written += writer.bytes_written
    fail e
  }

  @bytes_written += writer.bytes_written
}
