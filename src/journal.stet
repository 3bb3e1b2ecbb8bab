// A journal entry holds the index, and the pages of a batch that may not have reached the record
// file. It counts only if it's whole, so a boundary and the swaps that make it true appear
// together.
//
// It's a head and then the pages. The head has the index, each page's number and checksum, and a
// checksum of its own. Each number takes 8 bytes, so a search knows what an entry will cost.
import crc
import cursor { Cursor }
import ./batch { Batch }
import ./gap { Gap }
import ./index { Cut, Index, Job, Span }
import ./page { NameBytes, page_bytes }
import ./ripple { Ripple }
import ./sweep { Sweep }

// A batch needs room for one step, which changes up to three pages.
pub const max_step_pages = 3
pub type BatchPages = Int where it >= max_step_pages

// What's chosen when a table is created.
pub data Shape { name_bytes: NameBytes, batch_pages: BatchPages }

// A sweep's ids would make every entry as large as the feed, so an entry only has their number.
pub data Entry { sequence: Size, shape: Shape, index: Index, pages: Batch, id_count: Size = 0 }

// What tells an entry from those of the table's other states: its number and its head's checksum.
pub data Stamp { sequence: Size, checksum: u32 }

pub fn stamp_of(sequence: Size, head: [u8]) -> Stamp {
  Stamp { sequence, checksum: head.load_le32(head.size - 4) }
}

pub data DamagedJournal {}

DamagedJournal is Shown {
  fn text(self) -> LogLine {
    "the journal is damaged (if a backup was copied over the table, restore into an empty folder)"
  }
}

const magic = "cracker2"

// The first version had no sequence, and put each page after its number, under one checksum.
const first_magic = "cracker1"

// While an update is unfinished, the head has four more numbers, and older versions refuse it.
const update_magic = "cracker3"
const update_bytes = 4 * 8

// The part of a head whose size is fixed. It ends with the counts and the sequence.
pub const start_bytes = magic.size + 11 * 8

// A head is padded to a multiple of this, so that one more cut seldom makes its file grow.
pub const head_step = 512

pub fn unpadded_size(cut_count: Size, page_count: Size, is_updating: Bool) -> Int {
  start_bytes + Int(is_updating) * update_bytes + cut_count * 3 * 8 + page_count * 2 * 8 + 4
}

fn head_size(cut_count: Size, page_count: Size, is_updating: Bool) -> Int {
  unpadded_size(cut_count, page_count, is_updating).round_up(head_step)
}

// The pages have to be sealed.
pub fn encode_head(sequence: Size, shape: Shape, index: Index, pages: Batch) -> List<u8> {
  claim result.size < unpadded_size(index.cuts.size, pages.size(), index.is_updating()) + head_step

  is_updating = index.is_updating()
  size = head_size(index.cuts.size, pages.size(), is_updating)
  var out = List<u8>()
  out.reserve_exact(size)
  out.extend(if is_updating { update_magic } else { magic })
  put_numbers(edit out, [shape.name_bytes, shape.batch_pages, index.record_count])
  put_numbers(edit out, job_numbers(index.job))
  put_numbers(edit out, [index.cuts.size, pages.size(), sequence])
  if is_updating { put_numbers(edit out, update_numbers(index)) }
  for cut in index.cuts { put_numbers(edit out, [cut.price, cut.left, cut.right]) }
  for number, offset in pages.offsets {
    put_numbers(edit out, [number, Int(page.seal_of(pages.bytes[offset..]))])
  }

  out.grow_to(size - 4, 0)
  out.put_le32(crc.crc32c(0, out))
  out
}

fn job_numbers(job: Job) -> [Int; 5] {
  match job {
    :no_job => [0; 5]
    :ripple(it) => [1, it.cut_at, it.crossed_start, it.waiting.start, it.waiting.end]
    :gap(it) => [2, it.cuts_ahead, it.vacated, it.open.start, it.open.end]
    :sweep(it) => [3, it.cuts_behind, it.vacated, it.open.start, it.open.end]
  }
}

fn update_numbers(index: Index) -> [Int; 4] {
  update_page = index.update_page() else panic("an update has a page where its records wait")
  :sweep(sweep) = index.job else return [update_page, 0, 0, 0]
  [update_page, sweep.end, sweep.waiting_count, sweep.removed_ids.size]
}

fn put_numbers(edit out: List<u8>, numbers: [Int]) {
  claim out.size == old out.size + 8 * numbers.size

  for number in numbers { out.put_le_i64(number) }
}

// What an entry's first bytes say. Nothing has been checked yet.
pub data Outline { sequence: Size, head_bytes: Size, all_bytes: Size }

pub fn outline(start: [u8], file_size: Size) -> Outline? {
  if start.starts_with(first_magic) {
    return Outline { sequence: 0, head_bytes: file_size, all_bytes: file_size }
  }

  cut_count = try Size.of(try start.le64(start_bytes - 24))
  page_count = try Size.of(try start.le64(start_bytes - 16))
  sequence = try Size.of(try start.le64(start_bytes - 8))
  if page_count > file_size / page_bytes { return none }
  head_bytes = head_size(cut_count, page_count, start.starts_with(update_magic))
  if head_bytes > file_size - page_count * page_bytes { return none }
  Outline { sequence, head_bytes, all_bytes: head_bytes + page_count * page_bytes }
}

// Without `pages`, which aren't needed once they're in place, the entry's batch is empty.
pub fn decode(head: [u8], pages: [u8]?) -> Entry {
  claim if succeeds { result.pages.size() <= result.shape.batch_pages }

  body = head.slice(0, head.size - 4) else fail DamagedJournal {}
  if head.le32(body.size) != crc.crc32c(0, body) { fail DamagedJournal {} }
  entry = read_entry(body, pages) catch _ { fail DamagedJournal {} }
  if not entry.index.is_well_formed() { fail DamagedJournal {} }
  entry
}

fn read_entry(body: [u8], pages_after: [u8]?) -> Entry {
  claim if succeeds { result.pages.size() <= result.shape.batch_pages }

  (is_first_version, is_updating) = (body.starts_with(first_magic), body.starts_with(update_magic))
  if not is_first_version and not is_updating and not body.starts_with(magic) {
    fail DamagedJournal {}
  }

  var input = cursor.new(body[magic.size..])
  name_bytes = NameBytes.of(input.le64()) else fail DamagedJournal {}
  batch_pages = BatchPages.of(input.le64()) else fail DamagedJournal {}
  var index = Index { record_count: read_size(edit input) }
  job = read_job_numbers(edit input)
  cut_count = read_size(edit input)
  page_count = read_size(edit input)
  if page_count > batch_pages { fail DamagedJournal {} }
  sequence = if is_first_version { 0 } else { read_size(edit input) }
  update = if is_updating { read_update_numbers(edit input) } else { none }
  index.job = job_from(job, update)
  index.cuts = read_cuts(input.bytes(cut_count * 3 * 8))

  var pages = Batch()
  if is_first_version {
    for _ in 0..page_count {
      number = read_size(edit input)
      add_page(edit pages, number, input.bytes(page_bytes))
    }

    if not input.is_at_end() { fail DamagedJournal {} }
  } else if pages_after is some(all) {
    if all.size != page_count * page_bytes { fail DamagedJournal {} }
    for at in 0..page_count {
      // An earlier entry may have left an older version of the same page here.
      (number, bytes) = (read_size(edit input), all.chunk(at, page_bytes))
      if input.le64() != page.seal_of(bytes) { fail DamagedJournal {} }
      add_page(edit pages, number, bytes)
    }
  }

  Entry {
    sequence,
    shape: Shape { name_bytes, batch_pages },
    index,
    pages,
    id_count: update?.id_count else 0,
  }
}

fn read_cuts(bytes: [u8]) -> List<Cut> {
  var cuts = List<Cut>()
  cuts.reserve_exact(bytes.size / 24 + 2)  // A search adds up to two.
  for numbers in bytes.chunks(24) {
    cuts.push(Cut {
      price: Int.of(numbers.load_le64(0)) else fail DamagedJournal {},
      left: Size.of(numbers.load_le64(8)) else fail DamagedJournal {},
      right: Size.of(numbers.load_le64(16)) else fail DamagedJournal {},
    })
  }

  cuts
}

fn add_page(edit pages: Batch, number: Size, bytes: [u8]) {
  page.verify(number, bytes)
  if pages.offsets.has(number) { fail DamagedJournal {} }
  _ = pages.add(number, (edit room) => room.copy_from(bytes))
}

data JobNumbers { kind: u64, first: Size, second: Size, span: Span }

fn read_job_numbers(edit input: Cursor) -> JobNumbers {
  JobNumbers {
    kind: input.le64(),
    first: read_size(edit input),
    second: read_size(edit input),
    span: Span { start: read_size(edit input), end: read_size(edit input) },
  }
}

data UpdateNumbers { page: Size, row_end: Size, waiting_count: Size, id_count: Size }

fn read_update_numbers(edit input: Cursor) -> UpdateNumbers {
  UpdateNumbers {
    page: read_size(edit input),
    row_end: read_size(edit input),
    waiting_count: read_size(edit input),
    id_count: read_size(edit input),
  }
}

fn job_from(numbers: JobNumbers, update: UpdateNumbers?) -> Job {
  JobNumbers { kind, first, second, span } = numbers
  match kind {
    0 => :no_job
    1 => :ripple(Ripple { cut_at: first, crossed_start: second, waiting: span })
    2 => :gap(Gap { cuts_ahead: first, vacated: second, open: span, update_page: update?.page })
    3 => {
      UpdateNumbers { page: update_page, row_end, waiting_count, .. } = update
        else fail DamagedJournal {}
      :sweep(Sweep {
        cuts_behind: first,
        vacated: second,
        open: span,
        end: row_end,
        removed_ids: Set(),
        update_page,
        waiting_count,
      })
    }
    else => fail DamagedJournal {}
  }
}

fn read_size(edit input: Cursor) -> Size { Size.of(input.le64()) else fail DamagedJournal {} }
