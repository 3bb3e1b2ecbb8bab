// A journal entry holds the index, and the pages of a batch that may not have reached the record
// file. It counts only if it's whole, so a boundary and the moves that make it true appear
// together.
//
// It's a head and then the pages, in one of three formats. Each number takes 8 bytes, so a search
// knows what an entry will cost, and is little-endian. These are the parts, in order:
//
//   Part          Numbers in it                                      first  usual  update
//   magic         (8 letters)                                        yes    yes    yes
//   table         name_bytes, batch_pages, record_count              yes    yes    yes
//   job           those of `JobNumbers`                              yes    yes    yes
//   counts        of cuts and of pages                               yes    yes    yes
//   sequence      the entry's own number                                    yes    yes
//   update        those of `UpdateNumbers`                                         yes
//   each cut      price, left, right                                 yes    yes    yes
//   each page     its number, and then (its bytes)                   yes
//   each page     its number and its checksum                               yes    yes
//   padding       (zeros, so that the head is whole `head_step`s)           yes    yes
//   checksum      (4 bytes, of all the above, which end the head)    yes    yes    yes
//   each page     (its bytes)                                               yes    yes
import crc
import cursor { Cursor }
import ./batch { Batch }
import ./gap { Gap }
import ./index { Cut, Index, Job, Span }
import ./page { NameBytes, page_bytes }
import ./ripple { Ripple }
import ./sweep { Sweep }

// A batch needs room for one step, which changes up to three pages.
pub const max_step_pages = 3
pub type BatchPages = Int where it >= max_step_pages

// What's chosen when a table is created.
pub data Shape { name_bytes: NameBytes, batch_pages: BatchPages }

// A sweep's ids would make every entry as large as the feed, so an entry only has their number. The
// ids are in `records`, and an index that's decoded is without them.
pub data Entry { sequence: Size, shape: Shape, index: Index, pages: Batch, id_count: Size = 0 }

// What tells an entry from those of the table's other states: its number and its head's checksum.
pub data Stamp { sequence: Size, checksum: u32 }

pub fn stamp_of(sequence: Size, head: [u8]) -> Stamp {
  Stamp { sequence, checksum: head.load_le32(head.size - checksum_bytes) }
}

pub data DamagedJournal {}

DamagedJournal is Shown {
  fn text(self) -> LogLine {
    "the journal is damaged (if a backup was copied over the table, restore into an empty folder)"
  }
}

table Format | magic: Str {
  first      | "cracker1"  // the first version's, which is read but never written
  usual      | "cracker2"
  update     | "cracker3"  // while an update is unfinished, so that older versions refuse the table
}

fn format_of(bytes: [u8]) -> Format? {
  Format.all.first_where(format => bytes.starts_with(format.magic))
}

fn format_for(index: Index) -> Format {
  if index.is_updating() { :update } else { :usual }
}

// The size of each part.
const number_bytes = 8
const magic_bytes = 8
const table_bytes = 3 * number_bytes
const job_bytes = 5 * number_bytes
const counts_bytes = 2 * number_bytes
const sequence_bytes = number_bytes
const update_bytes = 4 * number_bytes
const cut_bytes = 3 * number_bytes
const listed_page_bytes = 2 * number_bytes
const checksum_bytes = 4

const counts_at = magic_bytes + table_bytes + job_bytes

// How much of an entry `outline` needs.
pub const start_bytes = counts_at + counts_bytes + sequence_bytes

// A head is padded to a multiple of this, so that one more cut seldom makes its file grow.
pub const head_step = 512

table JobKind | code: Int {
  no_job      | 0
  ripple      | 1
  gap         | 2
  sweep       | 3
}

// Every kind of job has a position among the cuts, a slot or a count of them, and a span.
data JobNumbers { kind: JobKind, at: Size, slots: Size, span: Span }

// All but the page are for a sweep, and are 0 once that has become a gap.
data UpdateNumbers { page: Size, row_end: Size = 0, waiting_count: Size = 0, id_count: Size = 0 }

data Counts { cuts: Size, pages: Size }

// The size of a head that this version writes.
pub fn unpadded_size(cut_count: Size, page_count: Size, is_updating: Bool) -> Int {
  start_bytes
    + Int(is_updating) * update_bytes
    + cut_count * cut_bytes
    + page_count * listed_page_bytes
    + checksum_bytes
}

fn head_size(counts: Counts, format: Format) -> Int {
  unpadded_size(counts.cuts, counts.pages, format is :update).round_up(head_step)
}

// The pages have to be sealed.
pub fn encode_head(sequence: Size, shape: Shape, index: Index, pages: Batch) -> List<u8> {
  claim result.size < unpadded_size(index.cuts.size, pages.size(), index.is_updating()) + head_step

  (format, counts) = (format_for(index), Counts { cuts: index.cuts.size, pages: pages.size() })
  size = head_size(counts, format)
  var out = List<u8>()
  out.reserve_exact(size)
  out.extend(format.magic)
  put_numbers(edit out, [shape.name_bytes, shape.batch_pages, index.record_count])
  job = job_numbers(index.job)
  put_numbers(edit out, [job.kind.code, job.at, job.slots, job.span.start, job.span.end])
  put_numbers(edit out, [counts.cuts, counts.pages, sequence])
  if update_numbers(index) is some(update) {
    put_numbers(edit out, [update.page, update.row_end, update.waiting_count, update.id_count])
  }

  for cut in index.cuts { put_numbers(edit out, [cut.price, cut.left, cut.right]) }
  for number, offset in pages.offsets {
    put_numbers(edit out, [number, Int(page.seal_of(pages.bytes[offset..]))])
  }

  out.grow_to(size - checksum_bytes, 0)
  out.put_le32(crc.crc32c(0, out))
  out
}

fn job_numbers(job: Job) -> JobNumbers {
  match job {
    :no_job => JobNumbers { kind: :no_job, at: 0, slots: 0, span: Span { start: 0, end: 0 } }
    :ripple(it) => JobNumbers {
      kind: :ripple,
      at: it.cut_at,
      slots: it.crossed_start,
      span: it.waiting,
    }
    :gap(it) => JobNumbers { kind: :gap, at: it.cuts_ahead, slots: it.vacated, span: it.open }
    :sweep(it) => JobNumbers { kind: :sweep, at: it.cuts_behind, slots: it.vacated, span: it.open }
  }
}

fn update_numbers(index: Index) -> UpdateNumbers? {
  :sweep(sweep) = index.job else return UpdateNumbers { page: try index.update_page() }
  UpdateNumbers {
    page: sweep.update_page,
    row_end: sweep.end,
    waiting_count: sweep.waiting_count,
    id_count: sweep.removed_ids.size,
  }
}

fn put_numbers(edit out: List<u8>, numbers: [Int]) {
  claim out.size == old out.size + number_bytes * numbers.size

  for number in numbers { out.put_le_i64(number) }
}

// What an entry's first bytes say. Nothing has been checked yet.
pub data Outline { sequence: Size, head_bytes: Size, all_bytes: Size }

pub fn outline(start: [u8], file_size: Size) -> Outline? {
  // An entry whose magic is damaged still has an outline, though `decode` will refuse it.
  format = format_of(start) else :usual
  if format is :first {
    return Outline { sequence: 0, head_bytes: file_size, all_bytes: file_size }
  }

  var input = cursor.new(try start.slice(counts_at, start_bytes))
  (counts, sequence) = (read_counts(edit input), read_size(edit input)) catch _ { return none }
  if counts.pages > file_size / page_bytes { return none }
  head_bytes = head_size(counts, format)
  if head_bytes > file_size - counts.pages * page_bytes { return none }
  Outline { sequence, head_bytes, all_bytes: head_bytes + counts.pages * page_bytes }
}

// Without `pages`, which aren't needed once they're in place, the entry's batch is empty.
pub fn decode(head: [u8], pages: [u8]?) -> Entry {
  claim if succeeds { result.pages.size() <= result.shape.batch_pages }

  body = head.slice(0, head.size - checksum_bytes) else fail DamagedJournal {}
  if head.le32(body.size) != crc.crc32c(0, body) { fail DamagedJournal {} }
  entry = read_entry(body, pages) catch _ { fail DamagedJournal {} }
  if not entry.index.is_well_formed() { fail DamagedJournal {} }
  entry
}

fn read_entry(body: [u8], pages_after: [u8]?) -> Entry {
  claim if succeeds { result.pages.size() <= result.shape.batch_pages }

  format = format_of(body) else fail DamagedJournal {}
  var input = cursor.new(body[magic_bytes..])
  name_bytes = NameBytes.of(input.le64()) else fail DamagedJournal {}
  batch_pages = BatchPages.of(input.le64()) else fail DamagedJournal {}
  record_count = read_size(edit input)
  job = read_job_numbers(edit input)
  counts = read_counts(edit input)
  if counts.pages > batch_pages { fail DamagedJournal {} }
  sequence = if format is :first { 0 } else { read_size(edit input) }
  update = if format is :update { read_update_numbers(edit input) } else { none }
  cuts = read_cuts(input.bytes(counts.cuts * cut_bytes))
  pages = match format {
    :first => read_inner_pages(edit input, counts.pages)
    :usual | :update => read_listed_pages(edit input, counts.pages, pages_after)
  }

  Entry {
    sequence,
    shape: Shape { name_bytes, batch_pages },
    index: Index { record_count, cuts, job: job_from(job, update) },
    pages,
    id_count: update?.id_count else 0,
  }
}

fn read_job_numbers(edit input: Cursor) -> JobNumbers {
  code = read_size(edit input)
  JobNumbers {
    kind: JobKind.all.first_where(kind => kind.code == code) else fail DamagedJournal {},
    at: read_size(edit input),
    slots: read_size(edit input),
    span: Span { start: read_size(edit input), end: read_size(edit input) },
  }
}

fn read_counts(edit input: Cursor) -> Counts {
  Counts { cuts: read_size(edit input), pages: read_size(edit input) }
}

fn read_update_numbers(edit input: Cursor) -> UpdateNumbers {
  UpdateNumbers {
    page: read_size(edit input),
    row_end: read_size(edit input),
    waiting_count: read_size(edit input),
    id_count: read_size(edit input),
  }
}

fn job_from(numbers: JobNumbers, update: UpdateNumbers?) -> Job {
  JobNumbers { kind, at, slots, span } = numbers
  match kind {
    :no_job => :no_job
    :ripple => :ripple(Ripple { cut_at: at, crossed_start: slots, waiting: span })
    :gap => :gap(Gap { cuts_ahead: at, vacated: slots, open: span, update_page: update?.page })
    :sweep => {
      rest = update else fail DamagedJournal {}
      :sweep(Sweep {
        cuts_behind: at,
        vacated: slots,
        open: span,
        end: rest.row_end,
        removed_ids: Set(),
        update_page: rest.page,
        waiting_count: rest.waiting_count,
      })
    }
  }
}

fn read_cuts(bytes: [u8]) -> List<Cut> {
  var cuts = List<Cut>()
  cuts.reserve_exact(bytes.size / cut_bytes + 2)  // A search adds up to two.
  for numbers in bytes.chunks(cut_bytes) {
    cuts.push(Cut {
      price: Int.of(numbers.load_le64(0)) else fail DamagedJournal {},
      left: Size.of(numbers.load_le64(number_bytes)) else fail DamagedJournal {},
      right: Size.of(numbers.load_le64(2 * number_bytes)) else fail DamagedJournal {},
    })
  }

  cuts
}

// The first format has its pages inside the head.
fn read_inner_pages(edit input: Cursor, count: Size) -> Batch {
  claim if succeeds { result.size() <= count }

  var pages = Batch()
  for _ in 0..count {
    number = read_size(edit input)
    add_page(edit pages, number, input.bytes(page_bytes))
  }

  if not input.is_at_end() { fail DamagedJournal {} }
  pages
}

// The others only list them there.
fn read_listed_pages(edit input: Cursor, count: Size, pages_after: [u8]?) -> Batch {
  claim if succeeds { result.size() <= count }

  var pages = Batch()
  all = pages_after else return pages
  if all.size != count * page_bytes { fail DamagedJournal {} }
  for at in 0..count {
    // An earlier entry may have left an older version of the same page here.
    (number, bytes) = (read_size(edit input), all.chunk(at, page_bytes))
    if input.le64() != page.seal_of(bytes) { fail DamagedJournal {} }
    add_page(edit pages, number, bytes)
  }

  pages
}

fn add_page(edit pages: Batch, number: Size, bytes: [u8]) {
  page.verify(number, bytes)
  if pages.offsets.has(number) { fail DamagedJournal {} }
  _ = pages.add(number, (edit room) => room.copy_from(bytes))
}

fn read_size(edit input: Cursor) -> Size { Size.of(input.le64()) else fail DamagedJournal {} }
