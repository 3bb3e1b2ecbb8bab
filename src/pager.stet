// A table's files. `records` has the pages, which change in place, a batch at a time.
//
// A batch is committed by saving it in the journal, and only then written in place. Any pages that
// a run finds there, and that may not be in place, become the start of its own batch. So there's no
// separate recovery, a reader needn't write, and a search pays for them like any other pages.
import io
import ./batch { Batch }
import ./durable { bytes_sent }
import ./extremes { Extremes, ExtremesFile, Window }
import ./index { Index, Span }
import ./item { Item, cheaper_count, is_by_price, item_at }
import ./journal { Entry, Shape, Stamp, max_step_pages }
import ./journal_files { Newest, Progress, progress_bytes }
import ./page { DamagedPage, Page, page_bytes, records_per_page, slot_bytes }
import ./page_writer { PageWriter, bytes_per_page }
import ./record { Price, Record }
import ./ripple { Slots }
import ./row { Layout, has_page, is_reordered_at, picked, place_in, rise_within, row_of, slots_of }
import ./saved { Saved, covers_page }
import ./sorting
import ./sweep { Sweep }
import ./turns { Turn }

part pager_moves

// Neighboring pages are read this many at a time.
pub const pages_per_call = 16

type PerPage = Size where it >= 1

pub data WrongExtremes { number: Size }

WrongExtremes is Shown {
  fn text(self) -> LogLine { "the file of extremes is wrong about page {@number}" }
}

// A commit failed. The batch is kept, so the records can still be read.
pub data NotSaved { error: io.Error }

NotSaved is Shown {
  fn text(self) -> LogLine { "{@error}" }
}

pub type Pager {
  pub readonly turn: Turn,
  saved: Saved,
  extremes_file: ExtremesFile,
  pub readonly shape: Shape,
  pub readonly per_page: PerPage,
  progress: Progress,     // of the journal's newest entry
  stamp: Stamp,           // of the same entry
  batch: Batch,           // pages that may be newer than the file's
  buffer: List<u8> = [],  // pages on their way from the file
  pub readonly pages_read: Int = 0,
  pub readonly bytes_written: Int = 0,  // including those of a write that failed
}
  claim @per_page * slot_bytes(@shape.name_bytes) <= page.checksum_at

pub spec fn Pager.layout(self) -> Layout {
  Layout { per_page: @per_page, width: slot_bytes(@shape.name_bytes) }
}

// The records that the slots would have if the batch kept only its first `batch_size` pages.
pub spec fn Pager.row_within(self, batch_size: Int) -> [Item] {
  row_of(@batch, batch_size, @saved.items, @layout())
}

// The newest record in each slot.
pub spec fn Pager.row(self) -> [Item] { @row_within(@batch.size()) }

// Whether every read so far gave what was saved.
pub spec fn Pager.reads_agree(self) -> Bool { @saved.reads_agree }

pub spec fn Pager.follows(self, before: Pager) -> Bool {
  if @reads_agree() { before.reads_agree() }
}

// Whether no record has changed.
pub spec fn Pager.has_row_of(self, before: Pager) -> Bool {
  @follows(before) and if @reads_agree() { @row() == before.row() }
}

pub spec fn Pager.starts_as(self, before: Pager, batch_size: Int) -> Bool {
  every size in 0..batch_size + 1 { @row_within(size) == before.row_within(size) }
}

// Any pages of the newest entry that may not be in place start its batch.
pub fn Pager.new(
  take turn: Turn,
  take records: io.File,
  take extremes_file: ExtremesFile,
  take newest: Newest,
) -> (Pager, Index) {
  claim if succeeds { result.0.bytes_written == 0 }
  claim if succeeds and old newest.entry.pages.size() <= old newest.entry.shape.batch_pages {
    result.0.is_batch_in_limit()
  }

  Newest { entry, stamp, is_applied } = take newest
  var Entry { sequence, shape, index, pages, id_count } = take entry
  per_page = records_per_page(shape.name_bytes)
  pages_in_file = records.size() / page_bytes
  if pages_in_file < index.record_count.ceil_div(per_page) {
    fail DamagedPage { number: pages_in_file }
  }

  progress = Progress { sequence, is_applied }
  saved = Saved(records)
  var pager = Pager { turn, saved, extremes_file, shape, per_page, progress, stamp, batch: pages }
  if edit index.job is :sweep(sweep) { sweep.removed_ids = pager.read_removed_ids(sweep, id_count) }
  (pager, index)
}

// A sweep's ids are saved as records with no price or name, after those that wait for it.
fn Pager.read_removed_ids(edit self, sweep: Sweep, count: Size) -> Set<u64> {
  var ids = Set<u64>()
  first = sweep.update_page * @per_page + sweep.waiting_count
  @scan_checked(
    Span { start: first, end: first + count },
    (current, start, end) => for place in start..end { ids.add(current.id_at(place)) },
  )

  ids
}

pub fn Pager.pages_for(self, record_count: Size) -> Size { record_count.ceil_div(@per_page) }

// Fills the buffer with the newest version of these pages.
pub fn Pager.load(edit self, first: Size, count: Size) {
  claim @follows(old self) and @row() == (old self).row()
  claim if succeeds and @reads_agree() { @has_loaded(first, count) }

  @buffer.grow_to(count * page_bytes, 0)
  size = @saved.read(
    first,
    edit @buffer[..count * page_bytes],
    proof_only(@batch.offsets),
    proof_only(@layout()),
  )
  spec from_file = @buffer[..count * page_bytes]
  for at in 0..count {
    invariant @buffer.size >= count * page_bytes
    invariant @buffer[at * page_bytes..count * page_bytes] == from_file[at * page_bytes..]
    invariant if @reads_agree() { @has_loaded(first, at) }

    spec was = @buffer
    number = first + at
    if @batch.get(number) is some(changed) {
      @buffer.chunk(at, page_bytes).copy_from(changed)
      proof row.batch_has_page(@batch, number, @saved.items, @layout())
      proof row.page_is_copied(changed, 0, @buffer, at * page_bytes, number, @row(), @layout())
    } else {
      @pages_read += 1
      if size < (at + 1) * page_bytes { fail DamagedPage { number } }
      page.verify(number, @buffer.chunk(at, page_bytes))
      proof if @reads_agree() {
        row.row_is_newest(@batch, @batch.size(), @saved.items, @layout())
        prove has_page(from_file, at * page_bytes, number, @saved.items, @layout())
        prove has_page(from_file, at * page_bytes, number, @row(), @layout())
        row.page_is_copied(
          from_file,
          at * page_bytes,
          @buffer,
          at * page_bytes,
          number,
          @row(),
          @layout(),
        )
      }
    }

    prove if @reads_agree() { @has_loaded(first, at) } by {
      prove every k in 0..at {
        has_page(@buffer, k * page_bytes, first + k, @row(), @layout())
      } by {
        row.page_is_copied(
          was,
          k * page_bytes,
          @buffer,
          k * page_bytes,
          first + k,
          @row(),
          @layout(),
        )
      }
    }
  }
}

pub spec fn Pager.has_loaded(self, first: Int, count: Int) -> Bool {
  saved.has_pages(@buffer, first, count, @row(), @layout())
}

// Whether the batch has kept its pages, and gained none but this slot's.
spec fn Pager.holds_at_most(self, before: Pager, slot: Int) -> Bool {
  before.batch.size() <= @batch.size() <= before.batch.size() + Int(not before.holds(slot))
    and every number: Size {
      if before.batch.offsets.has(number) {
        @batch.offsets.get(number) == before.batch.offsets.get(number)
      }
    }
}

spec fn Pager.holds(self, slot: Int) -> Bool {
  Size.of(slot / @per_page) is some(number) and @batch.offsets.has(number)
}

// Puts a slot's page in the batch, and returns the slot's offset there.
fn Pager.hold(edit self, slot: Size) -> Size {
  claim @follows(old self) and @starts_as(old self, old @batch.size())
  claim @holds_at_most(old self, slot)
  claim if succeeds {
    @has_row_of(old self) and place_in(@batch, @layout(), slot) == result
  }

  claim if succeeds { @holds(slot) }

  number = slot / @per_page
  offset = @batch.offsets.get(number) else @fetch(number)
  proof batch.pages_are_apart(@batch)
  proof unfold @layout().offset_of(slot)
  offset + slot % @per_page * slot_bytes(@shape.name_bytes)
}

fn Pager.fetch(edit self, number: Size) -> Size {
  require not @batch.offsets.has(number)
  claim @follows(old self) and @starts_as(old self, old @batch.size())
  claim old @batch.size() <= @batch.size() <= old @batch.size() + 1
  claim if succeeds {
    @has_row_of(old self) and @batch.offsets.get(number) == result
  }

  claim every other: Size {
    other == number or @batch.offsets.get(other) == (old @batch).offsets.get(other)
  }

  layout: ProofOnly<Layout> = proof_only(@layout())
  held: ProofOnly<Map<Size, Size>> = proof_only(@batch.offsets)
  offset = @batch.add(number, (edit room) => {
    @pages_read += 1
    size = @saved.read(number, edit room, held, layout)
    page.verify(number, room[..size])
  }) catch e {
    proof row.later_pages_are_ignored(@batch, old @batch, old @batch.size(), @saved.items, layout)
    fail e
  }

  proof row.later_pages_are_ignored(@batch, old @batch, old @batch.size(), @saved.items, layout)
  proof if @saved.reads_agree {
    prove has_page(@batch.bytes[offset..offset + page_bytes], 0, number, @saved.items, layout)
    row.page_is_copied(
      @batch.bytes[offset..offset + page_bytes],
      0,
      @batch.bytes,
      offset,
      number,
      @saved.items,
      layout,
    )
    row.page_joins(@batch, old @batch, number, @saved.items, layout)
    prove @row() == (old self).row()
  }

  offset
}

fn Pager.held_offset(self, slot: Size) -> Size {
  claim place_in(@batch, @layout(), slot) == result

  offset = @batch.offsets.get(slot / @per_page) else panic("the page has to be held first")
  proof batch.pages_are_apart(@batch)
  proof unfold @layout().offset_of(slot)
  offset + slot % @per_page * slot_bytes(@shape.name_bytes)
}

fn Pager.held_page(self, slot: Size) -> Page {
  claim result.name_bytes == @shape.name_bytes
  claim has_page(result.bytes, 0, slot / @per_page, @row(), @layout())

  number = slot / @per_page
  bytes = @batch.get(number) else panic("the page has to be held first")
  proof row.batch_has_page(@batch, number, @saved.items, @layout())
  Page { number, name_bytes: @shape.name_bytes, bytes }
}

pub fn Pager.batch_size(self) -> Size { @batch.size() }

// Drops the latest pages from the batch, and so any changes that they have.
pub fn Pager.release_from(edit self, batch_size: Size) {
  claim @batch.size() == min(batch_size, old @batch.size())
  claim @follows(old self) and @starts_as(old self, @batch.size())

  @batch.truncate(batch_size)
  proof row.later_pages_are_ignored(@batch, old @batch, @batch.size(), @saved.items, @layout())
}

pub spec fn Pager.is_stretch(self, slots: Span) -> Bool {
  @layout().is_on_one_page(slots.start, slots.end)
}

// How many of these slots, which are on one page, have a cheaper record. It holds the page.
pub fn Pager.count_cheaper(edit self, slots: Span, price: Int) -> Size {
  claim @follows(old self) and @starts_as(old self, old @batch.size())
  claim old @batch.size() <= @batch.size() <= old @batch.size() + 1
  claim if succeeds { @has_row_of(old self) }
  claim if succeeds and @is_stretch(slots) {
    result == cheaper_count(@row()[slots.start..slots.end], price)
  }

  _ = @hold(slots.start)
  first = slots.start % @per_page
  current = @held_page(slots.start)
  proof if @is_stretch(slots) { row.page_has_slots(current.bytes, slots, @row(), @layout()) }
  current.count_cheaper(first, first + slots.size(), price)
}

// The page that has these slots, and the place of the first. `load` has to have brought it, among
// `count` pages from the page `first`.
pub inline fn Pager.loaded_stretch(
  self,
  first: Size,
  slots: Span,
  count: ProofOnly<Int>,
) -> (Page, Size) {
  proved require @is_stretch(slots) and first <= slots.start / @per_page < first + count
  claim result.0.has_places(result.1, result.1 + slots.size())
  claim if @has_loaded(first, count) {
    result.0.items(result.1, result.1 + slots.size()) == @row()[slots.start..slots.end]
  }

  number = slots.start / @per_page
  bytes = @buffer.chunk(number - first, page_bytes)
  proof row.slots_are_side_by_side(@layout(), slots.start, slots.end)
  proof if @has_loaded(first, count) {
    prove has_page(@buffer, (number - first) * page_bytes, number, @row(), @layout())
    row.page_is_copied(@buffer, (number - first) * page_bytes, bytes, 0, number, @row(), @layout())
    row.page_has_slots(bytes, slots, @row(), @layout())
  }

  (Page { number, name_bytes: @shape.name_bytes, bytes }, slots.start % @per_page)
}

// Lends the newest version of the page that has this slot, and doesn't hold it.
pub fn Pager.with_page<T: Plain, E>(edit self, slot: Size, use: fn(Page) -> T fails E) -> T {
  number = slot / @per_page
  @load(number, 1)
  use(Page { number, name_bytes: @shape.name_bytes, bytes: @buffer[..page_bytes] })
}

// Reads the newest version of a page, and doesn't count it.
pub fn Pager.read_page(self, number: Size, edit room: [u8]) {
  if @batch.get(number) is some(changed) { return room.copy_from(changed) }
  size = @saved.file.read_at(number * page_bytes, edit room)
  page.verify(number, room[..size])
}

// A page's extremes, if they're known without reading it.
pub fn Pager.extremes_of(edit self, edit window: Window, number: Size) -> Extremes? {
  claim @follows(old self)
    and @row() == (old self).row()
    and @buffer == old @buffer
    and @starts_as(old self, @batch.size())
    and @batch.size() == old @batch.size()
  claim if succeeds and @reads_agree() and result is some(prices) {
    covers_page(prices, number, @row(), @layout())
  }

  if @batch.offsets.has(number) { return none }
  proof row.row_is_newest(@batch, @batch.size(), @saved.items, @layout())
  @saved.extremes_of(@extremes_file, edit window, number, proof_only(@layout()))
}

// Passes on every page that has these slots, and fails if one has other extremes than it should.
pub fn Pager.scan_checked<E>(edit self, span: Span, visit: fn(Page, Size, Size) fails E) {
  if span.size() == 0 { return }
  var window = Window()
  for number in span.start / @per_page..@pages_for(span.end) {
    known = @extremes_of(edit window, number)
    page_start = number * @per_page
    (start, end) = (max(span.start - page_start, 0), min(span.end - page_start, @per_page))
    @with_page(page_start, current => {
      if known is some(prices) and prices != extremes.of(current) { fail WrongExtremes { number } }
      visit(current, start, end)
    })
  }
}

// Puts records after the first `record_count`, and returns how many. `next` adds the slots of a few
// more to an empty list, or none at the end. They aren't part of the table until a commit counts
// them, so new pages needn't go through the journal.
pub fn Pager.append<E>(
  edit self,
  record_count: Size,
  next: fn(Pager, edit List<u8>) fails E | io.Error | DamagedPage,
) -> Size {
  claim @batch.size() <= old @batch.size() + Int(record_count % @per_page > 0)
  claim if succeeds { durable.are_writes_synced() } except [next]

  width = slot_bytes(@shape.name_bytes)
  page_count = @pages_for(record_count)
  var writer = PageWriter(@shape.name_bytes, page_count)
  var slots = List<u8>(), end = record_count
  var first_offset: Size? = none  // where the first new record is in the batch, if it is
  @truncate(page_count)           // An insert that was killed may have left pages here.
  loop {
    invariant @batch.size() <= old @batch.size() + Int(first_offset is not none)
    invariant end >= record_count and (first_offset is none or record_count % @per_page > 0)
    invariant page_writer.has_only_written(@saved.file, @extremes_file.writable())

    slots.clear()
    next(self, edit slots)
    if slots.is_empty() { break }
    on_last_page = slots.first_items(max(page_count * @per_page - end, 0) * width)
    if on_last_page.size > 0 {
      offset = first_offset else @hold(record_count)
      first_offset = offset
      @batch.buffer()[offset + (end - record_count) * width..][..on_last_page.size]
        .copy_from(on_last_page)
    }

    end += slots.size / width
    @stamp_extremes(@pages_for(end))
    writer.add_slots(@saved.file, @extremes_file.writable(), slots[on_last_page.size..])
  }

  writer.finish(@saved.file, @extremes_file.writable())
  end - record_count
}

// Gives back the space of any pages after these records. If it fails, a later run does it.
pub fn Pager.trim(edit self, record_count: Size) {
  claim before Pager.truncate(_, kept) { kept * (old @per_page) >= record_count }
  claim never uses files except [files.read, Pager.truncate]
  claim bytes_sent() <= @bytes_written - old @bytes_written <= trim_bytes

  page_count = @pages_for(record_count)
  {
    if @saved.file.size() > page_count * page_bytes { @truncate(page_count) }
  } catch _ {}
}

// Space whose sync has failed can't be trusted until it's been cut off, even if it's written again.
fn Pager.truncate(edit self, page_count: Size) {
  claim before io.File.resize(resized, new_size) {
    new_size == page_count * page_bytes
      or any ExtremesFile.writable returned other { other.name == resized.name }
  }

  @saved.file.resize(page_count * page_bytes)
  @extremes_file.open_to_write(@turn.folder)
  file = @extremes_file.writable()
  size = (page_count + 1) * extremes.entry_bytes
  if file.size() > size {
    @bytes_written += extremes.entry_bytes
    extremes.write_stamp(file, page_count, @stamp)
    file.resize(size)
    durable.sync(file)
  }
}

// Ends the file of extremes with the newest entry's stamp, and leaves room before it for this many
// pages. It has to come before their extremes, so that a run that's killed leaves the file stamped.
fn Pager.stamp_extremes(edit self, page_count: Size) {
  claim bytes_sent() <= extremes.entry_bytes
  claim @bytes_written == old @bytes_written + extremes.entry_bytes

  @bytes_written += extremes.entry_bytes
  file = @extremes_file.writable()
  extremes.write_stamp(file, max(page_count, file.size() / extremes.entry_bytes - 1), @stamp)
}

// Whether an earlier run left a commit unfinished, or this one has saved an insert.
pub fn Pager.is_unapplied(self) -> Bool { not @progress.is_applied }

pub spec fn Pager.is_batch_in_limit(self) -> Bool { @batch.size() <= @shape.batch_pages }

fn Pager.is_batch_full(self) -> Bool { @batch.size() + max_step_pages > @shape.batch_pages }

// Commits the batch if another step might not fit in it.
pub fn Pager.make_room(edit self, index: Index) {
  proved require @is_batch_in_limit()

  if @is_batch_full() { @commit(index) }
}

// Journals the batch with the index, writes it in place, and starts an empty one.
pub fn Pager.commit(edit self, index: Index) {
  proved require @is_batch_in_limit()
  claim bytes_sent() <= @bytes_written - old @bytes_written
  claim @bytes_written + trim_bytes <= (old self).written_if_committed(index)

  // It changes no record, and if it fails the batch is as it was, but for its checksums.
  claim @row() == (old self).row() and @reads_agree() == (old self).reads_agree()
  claim if succeeds { @batch.size() == 0 } else { @batch.is_sealing_of(old @batch) }

  // No page is overwritten until the journal is saved, and it's only applied once they're synced.
  claim before Pager.write_batch(_) { Pager.save_entry(_, index) returned _ }
  claim never uses files except [
    ExtremesFile.open_to_write,
    Pager.save_entry,
    Pager.write_batch,
    journal_files.note,
  ]

  claim before journal_files.note(_, progress) {
    Pager.save_entry returned _ and (not progress.is_applied or Pager.write_batch returned _)
  }

  // Nor is one overwritten while the entry before could still stand in for a damaged one.
  claim before Pager.write_batch(pages) { journal_files.note(_, pages.progress) returned _ }

  claim if succeeds { Pager.write_batch returned _ and not @is_unapplied() }

  // A file that's disregarded has to go first, or a later entry might accept its stamp.
  @extremes_file.open_to_write(@turn.folder) catch error { fail NotSaved { error } }
  @save_entry(index, in_place: @progress.is_applied)
  {
    @note_progress()
    @write_batch()
    @progress.is_applied = true
    @note_progress()
  } catch io.Error(error) {
    fail NotSaved { error }
  }

  @saved.note_commit(proof_only(@row()))
  @batch.clear()
  proof row.row_is_newest(@batch, 0, @saved.items, @layout())
}

// Until a saved entry is noted, damage to it would pass for a write that was cut short.
pub fn Pager.note_progress(edit self) {
  @bytes_written += progress_bytes
  journal_files.note(@turn.folder, @progress)
}

// A trim moves the stamp on the extremes.
const trim_bytes = extremes.entry_bytes

// The most that a commit writes, along with a trim that may follow it.
fn commit_bytes(cut_count: Size, page_count: Size, is_updating: Bool) -> Int {
  journal.unpadded_size(cut_count, page_count, is_updating)
    + journal.head_step
    + page_count * (page_bytes + bytes_per_page)
    + 2 * progress_bytes
    + extremes.entry_bytes
    + trim_bytes
}

// The most that `bytes_written` can be after `commit`.
pub fn Pager.written_if_committed(self, index: Index) -> i128 {
  @bytes_written + commit_bytes(index.cuts.size, @batch.size(), index.is_updating())
}

// The most that it can be after `make_room`, a step, which may add a cut, and `commit`.
pub fn Pager.written_after_step(self, index: Index) -> i128 {
  (cut_count, is_updating) = (index.cuts.size, index.is_updating())
  @bytes_written
    + if @is_batch_full() {
      commit_bytes(cut_count, @batch.size(), is_updating)
        + commit_bytes(cut_count + 1, max_step_pages, is_updating)
    } else {
      commit_bytes(cut_count + 1, @batch.size() + max_step_pages, is_updating)
    }
}

// How many pages may join the batch, with enough of the budget left to commit it.
pub fn Pager.room_within(self, budget: Int, index: Index) -> Int {
  spare = budget - @written_if_committed(index)
  page_cost = commit_bytes(0, 1, false) - commit_bytes(0, 0, false)
  Int(min(@shape.batch_pages - @batch.size(), spare / page_cost))
}

// Makes the batch and the index durable, together. An entry that's written `in_place` is quicker,
// but if its sync fails, later runs may see it although it will never be durable.
pub fn Pager.save_entry(edit self, index: Index, in_place: Bool) {
  // No journal has more pages than the table's limit.
  proved require @is_batch_in_limit()

  // The newest entry is only replaced all at once, and the one before it stays until it's applied.
  proved require if in_place { not @is_unapplied() }
  claim before journal_files.overwrite(_, sequence) {
    in_place and sequence == (old @progress).next_sequence()
  }

  claim before journal_files.replace(_, sequence) { sequence == (old @progress).next_sequence() }
  claim never uses files except [journal_files.overwrite, journal_files.replace]
  claim if succeeds {
    any journal.encode_head(sequence, _, saved, _) returned head {
      saved == index
        and sequence == (old @progress).next_sequence()
        and (journal_files.overwrite(@turn.folder, sequence, head, @batch.all_pages()) returned _
          or journal_files.replace(@turn.folder, sequence, head, @batch.all_pages()) returned _)
    }
  }

  claim if succeeds { @is_unapplied() }
  claim @batch.is_sealing_of(old @batch) and @row() == (old self).row()
  claim bytes_sent() <= @bytes_written - old @bytes_written

  @batch.seal()
  proof row.seals_are_ignored(@batch, old @batch, @saved.items, @layout())
  sequence = @progress.next_sequence()
  head = journal.encode_head(sequence, @shape, index, @batch)
  @bytes_written += head.size + @batch.size() * page_bytes
  {
    if in_place {
      journal_files.overwrite(@turn.folder, sequence, head, @batch.all_pages())
    } else {
      journal_files.replace(@turn.folder, sequence, head, @batch.all_pages())
    }
  } catch error {
    fail NotSaved { error }
  }

  @progress = Progress { sequence, is_applied: false }
  @stamp = journal.stamp_of(sequence, head)
}

fn Pager.write_batch(edit self) {
  claim bytes_sent() <= @bytes_written - old @bytes_written
  claim @bytes_written <= old @bytes_written + extremes.entry_bytes + @batch.size() * bytes_per_page
  claim if succeeds { durable.are_writes_synced() }
  claim if succeeds {
    every number, offset in @batch.offsets {
      page_writer.is_written(@saved.file, number, @batch.bytes[offset..offset + page_bytes])
    }
  }

  @stamp_extremes(@saved.file.size() / page_bytes)
  var writer = PageWriter(@shape.name_bytes)
  {
    numbers = @batch.offsets.keys().sorted()
    for at, number in numbers {
      invariant bytes_sent() <= extremes.entry_bytes + writer.bytes_written
      invariant writer.total() <= at * bytes_per_page
      invariant page_writer.has_only_written(@saved.file, @extremes_file.writable())
        and writer.has_whole_pages()
      invariant every done in numbers[..at] {
        @batch.get(done) is some(bytes)
          and (writer.is_waiting(done, bytes) or page_writer.is_written(@saved.file, done, bytes))
      }

      writer.add_page(
        @saved.file,
        @extremes_file.writable(),
        number,
        @batch.get(number) else panic("these are the batch's pages"),
      )
    }

    writer.finish(@saved.file, @extremes_file.writable())
  } catch e {
    @bytes_written += writer.bytes_written
    fail e
  }

  @bytes_written += writer.bytes_written
}
