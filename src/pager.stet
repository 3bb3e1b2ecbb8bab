// A table's two files. `records` has the pages, which change in place, a batch at a time.
//
// A batch is committed by replacing `journal`, and only then written in place. Any pages that a
// run finds in the journal become the start of its own batch. So there's no separate recovery, a
// reader needn't write, and a search pays for them from its budget like any other pages.
import io
import ./index { Index, Slots, Span }
import ./journal { Journal, Shape, max_step_pages }
import ./page { DamagedPage, Page, page_bytes, records_per_page }
import ./record { Price, PriceRange, Record }

const max_cached_pages = 4096
const pages_per_append = 256

pub type Access = read_only | read_write

pub data NoTable { folder: Text }

NoTable is Shown {
  fn text(self) -> LogLine { "{@folder} isn't a table: it has no journal" }
}

// A commit failed. The batch is kept, so the records can still be read.
pub data NotSaved { error: io.Error }

NotSaved is Shown {
  fn text(self) -> LogLine { "{@error}" }
}

pub type Pager {
  folder: Path,
  lock: io.Lock,
  file: io.File,
  pub readonly shape: Shape,
  pub readonly per_page: Size,
  batch: Map<Size, Page>,          // pages that may be newer than the file's
  cache: Map<Size, Page> = Map(),  // some of the others
  pub readonly pages_read: Int = 0,
  pub readonly bytes_written: Int = 0,  // including those of a write that failed
}

// The table exists once its journal does.
pub fn create(folder: Path, shape: Shape) {
  io.make_folders(folder)
  _lock = io.lock("{folder}/")
  file = io.open_to_write("{folder}/records")
  if file.size() > 0 { fail file.error(:exists) }
  io.save_new("{folder}/journal", journal.encode(shape, Index {}, Map()))
}

// Waits for other runs. Readers share the table, and a writer has it alone.
pub fn open(folder: Path, access: Access) -> (Pager, Index) {
  claim if succeeds { result.0.bytes_written == 0 and result.0.is_batch_in_limit() }

  if not io.exists("{folder}/journal") { fail NoTable { folder: folder.display() } }
  lock = io.lock("{folder}/", shared: access is :read_only)

  // A killed run may have replaced the journal without syncing its name, and a power cut would then
  // take back what this run shows. No commit relies on this, so a failing disk can still be read.
  io.sync(folder) catch _ {}

  Journal { shape, index, pages } = journal.decode(io.read("{folder}/journal"))
  file = match access {
    :read_only => io.open("{folder}/records")
    :read_write => io.open_to_write("{folder}/records", create: false)
  }

  per_page = records_per_page(shape.name_bytes)
  pages_in_file = file.size() / page_bytes
  if pages_in_file < index.record_count.ceil_div(per_page) {
    fail DamagedPage { number: pages_in_file }
  }

  (Pager { folder, lock, file, shape, per_page, batch: pages }, index)
}

pub fn Pager.pages_for(self, record_count: Size) -> Size { record_count.ceil_div(@per_page) }

fn Pager.fetch(edit self, number: Size) -> Page {
  @pages_read += 1
  bytes = @file.read_exact(number * page_bytes, page_bytes) else fail DamagedPage { number }
  Page.decode(number, @shape.name_bytes, bytes)
}

// Lends the newest version of a page.
fn Pager.with_page<T: Plain, E>(edit self, number: Size, use: fn(Page) -> T fails E) -> T {
  if @cache.get(number) is some(cached) { return use(cached) }
  if @batch.get(number) is some(changed) { return use(changed) }
  @add_to_cache(@fetch(number))
  use(@cache[number])
}

fn Pager.add_to_cache(edit self, take unchanged: Page) {
  if @cache.size >= max_cached_pages { @cache.clear() }
  number = unchanged.number
  @cache[number] = unchanged
}

fn Pager.add_to_batch(edit self, number: Size) {
  if @batch.has(number) { return }
  unchanged = @cache.swap_remove(number) else @fetch(number)
  @batch[number] = unchanged
}

pub Pager is Slots {
  fn price_at(edit self, slot: Size) -> Price fails io.Error | DamagedPage {
    (number, place) = (slot / @per_page, slot % @per_page)
    @with_page(number, current => current.price_at(place))
  }

  fn swap(edit self, first: Size, second: Size) fails io.Error | DamagedPage {
    (first_page, first_place) = (first / @per_page, first % @per_page)
    (second_page, second_place) = (second / @per_page, second % @per_page)
    @add_to_batch(first_page)
    @add_to_batch(second_page)

    first_bytes = copy @batch[first_page].bytes_at(first_place)
    second_bytes = copy @batch[second_page].bytes_at(second_place)
    @batch[first_page].put_bytes(first_place, second_bytes)
    @batch[second_page].put_bytes(second_place, first_bytes)
  }
}

// Passes on each record in these slots whose price is in the range, with its slot.
pub fn Pager.scan<E>(edit self, span: Span, range: PriceRange, visit: fn(Size, Record) fails E) {
  var slot = span.start
  while slot < span.end {
    number = slot / @per_page
    page_start = number * @per_page
    end = min(span.end, page_start + @per_page)
    @with_page(
      number,
      current => for place in slot - page_start..end - page_start {
        if range.has(current.price_at(place)) {
          visit(page_start + place, current.record_at(place))
        }
      },
    )

    slot = end
  }
}

// Puts records after the first `record_count`. They aren't part of the table until a commit counts
// them, so new pages needn't go through the journal.
pub fn Pager.append(edit self, record_count: Size, records: [Record]) {
  page_count = @pages_for(record_count)
  on_last_page = records.first_items(page_count * @per_page - record_count)
  for at, record in on_last_page {
    @add_to_batch(page_count - 1)
    @batch[page_count - 1].put_record(record_count % @per_page + at, record)
  }

  if on_last_page.size == records.size { return }
  @file.resize(page_count * page_bytes)  // An insert that was killed may have left pages here.
  @write_new_pages(page_count, records[on_last_page.size..]) catch e {
    // Gives a full disk its space back. If this fails too, the next insert does it.
    @file.resize(page_count * page_bytes) catch _ {}
    fail e
  }
}

fn Pager.write_new_pages(edit self, first_page: Size, records: [Record]) {
  var number = first_page, bytes = List<u8>()
  for run in records.chunks(pages_per_append * @per_page) {
    start = number
    bytes.clear()
    for page_records in run.chunks(@per_page) {
      var new_page = Page.empty(number, @shape.name_bytes)
      for place, record in page_records { new_page.put_record(place, record) }
      new_page.encode_to(edit bytes)
      number += 1
    }

    @write_pages(start, bytes)
  }

  @file.sync()
}

pub fn Pager.has_batch(self) -> Bool { @batch.size > 0 }

pub spec fn Pager.is_batch_in_limit(self) -> Bool { @batch.size <= @shape.batch_pages }

fn Pager.is_batch_full(self) -> Bool { @batch.size + max_step_pages > @shape.batch_pages }

// Commits the batch if another step might not fit in it.
pub fn Pager.make_room(edit self, index: Index) {
  proved require @is_batch_in_limit()

  if @is_batch_full() { @commit(index) }
}

// Journals the batch, writes it in place, and starts an empty one.
pub fn Pager.commit(edit self, index: Index) {
  proved require @is_batch_in_limit()
  claim @bytes_written <= old @bytes_written + commit_bytes(index.cuts.size, old @batch.size)
  claim if succeeds { @batch.size == 0 } else { identical(@batch, old @batch) }

  // No page is overwritten until the journal is saved, and the batch is kept until they're synced.
  claim before io.File.write_at(_, _, _) { io.save returned _ and not io.File.sync called }
  claim if succeeds { io.File.sync returned _ }

  @save_journal(index)
  @write_batch() catch error { fail NotSaved { error } }
  for _, written in replace(edit @batch, Map()) { @add_to_cache(written) }
}

// Commits, and leaves a journal with no pages for the next run to write again.
pub fn Pager.finish(edit self, index: Index) {
  proved require @is_batch_in_limit()
  claim @bytes_written <= (old self).written_if_finished(index)

  if @has_batch() { @commit(index) }
  @save_journal(index)
}

fn commit_bytes(cut_count: Size, page_count: Size) -> Int {
  journal.encoded_size(cut_count, page_count) + page_count * page_bytes
}

fn finish_bytes(cut_count: Size, page_count: Size) -> Int {
  commit_bytes(cut_count, page_count) + commit_bytes(cut_count, 0)
}

// The most that `bytes_written` can be after `finish`.
pub fn Pager.written_if_finished(self, index: Index) -> i128 {
  @bytes_written + finish_bytes(index.cuts.size, @batch.size)
}

// The most that it can be after `make_room`, a step, which may add a cut, and `finish`.
pub fn Pager.written_after_step(self, index: Index) -> i128 {
  cut_count = index.cuts.size
  @bytes_written
    + if @is_batch_full() {
      commit_bytes(cut_count, @batch.size) + finish_bytes(cut_count + 1, max_step_pages)
    } else {
      finish_bytes(cut_count + 1, @batch.size + max_step_pages)
    }
}

// Makes the batch and the index durable, together.
pub fn Pager.save_journal(edit self, index: Index) {
  // No journal has more pages than the table's limit.
  proved require @is_batch_in_limit()

  bytes = journal.encode(@shape, index, @batch)
  @bytes_written += bytes.size
  io.save("{@folder}/journal", bytes) catch error { fail NotSaved { error } }
}

fn Pager.write_batch(edit self) {
  claim @bytes_written <= old @bytes_written + @batch.size * page_bytes

  var bytes = List<u8>()
  for number in @batch.keys() {
    bytes.clear()
    @batch[number].encode_to(edit bytes)
    @write_pages(number, bytes)
  }

  @file.sync()
}

fn Pager.write_pages(edit self, first_page: Size, bytes: [u8]) {
  @bytes_written += bytes.size
  @file.write_at(first_page * page_bytes, bytes)
}
