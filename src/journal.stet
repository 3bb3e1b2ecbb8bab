// The journal holds the index, and the pages of a batch that may not have reached the record file.
// It's replaced whole, so a boundary and the swaps that make it true appear together.
//
// Each number takes 8 bytes, so that a search knows what a journal will cost before it makes one.
import crc
import cursor { Cursor }
import ./batch { Batch }
import ./index { Cut, Index, Ripple, Span }
import ./page { NameBytes, page_bytes }

// A batch needs room for one step, which changes up to three pages.
pub const max_step_pages = 3
pub type BatchPages = Int where it >= max_step_pages

// What's chosen when a table is created.
pub data Shape { name_bytes: NameBytes, batch_pages: BatchPages }

pub data Journal { shape: Shape, index: Index, pages: Batch }

pub data DamagedJournal {}

DamagedJournal is Shown {
  fn text(self) -> LogLine { "the journal is damaged" }
}

const magic = "cracker1"

pub fn encoded_size(cut_count: Size, page_count: Size) -> Int {
  magic.size + 10 * 8 + cut_count * 3 * 8 + page_count * (8 + page_bytes) + 4
}

pub fn encode(shape: Shape, index: Index, pages: Batch) -> List<u8> {
  tested claim result.size == encoded_size(index.cuts.size, pages.size())

  var out = copy magic.bytes
  put_numbers(edit out, [shape.name_bytes, shape.batch_pages, index.record_count])
  put_numbers(edit out, ripple_numbers(index.ripple))
  put_numbers(edit out, [index.cuts.size, pages.size()])
  for cut in index.cuts { put_numbers(edit out, [cut.price, cut.left, cut.right]) }
  for number, offset in pages.offsets {
    put_numbers(edit out, [number])
    out.extend(pages.bytes[offset..offset + page_bytes])
  }

  out.put_le32(crc.crc32c(0, out))
  out
}

fn ripple_numbers(under_way: Ripple?) -> [Int; 5] {
  ripple = under_way else return [0; 5]
  [1, ripple.cut_at, ripple.crossed_start, ripple.waiting.start, ripple.waiting.end]
}

fn put_numbers(edit out: List<u8>, numbers: [Int]) {
  tested claim out.size == old out.size + 8 * numbers.size

  for number in numbers { out.put_le_i64(number) }
}

pub fn decode(bytes: [u8]) -> Journal {
  body = bytes.slice(0, bytes.size - 4) else fail DamagedJournal {}
  if bytes.le32(body.size) != crc.crc32c(0, body) { fail DamagedJournal {} }
  var input = cursor.new(body.strip_prefix(magic) else fail DamagedJournal {})
  journal = read_journal(edit input) catch _ { fail DamagedJournal {} }
  if not input.is_at_end() or not journal.index.is_well_formed() { fail DamagedJournal {} }
  journal
}

fn read_journal(edit input: Cursor) -> Journal {
  tested claim if succeeds { result.pages.size() <= result.shape.batch_pages }

  name_bytes = NameBytes.of(input.le64()) else fail DamagedJournal {}
  batch_pages = BatchPages.of(input.le64()) else fail DamagedJournal {}
  record_count = read_size(edit input)
  ripple = read_ripple(edit input)
  cut_count = read_size(edit input)
  page_count = read_size(edit input)
  if page_count > batch_pages { fail DamagedJournal {} }

  var cuts = List<Cut>(), pages = Batch()
  for _ in 0..cut_count {
    price = Int.of(input.le64()) else fail DamagedJournal {}
    cuts.push(Cut { price, left: read_size(edit input), right: read_size(edit input) })
  }

  for _ in 0..page_count {
    number = read_size(edit input)
    bytes = input.bytes(page_bytes)
    page.verify(number, bytes)
    _ = pages.add(number, (edit room) => room.copy_from(bytes))
  }

  Journal {
    shape: Shape { name_bytes, batch_pages },
    index: Index { record_count, cuts, ripple },
    pages,
  }
}

fn read_ripple(edit input: Cursor) -> Ripple? {
  is_under_way = input.le64() != 0
  ripple = Ripple {
    cut_at: read_size(edit input),
    crossed_start: read_size(edit input),
    waiting: Span { start: read_size(edit input), end: read_size(edit input) },
  }

  if is_under_way { ripple } else { none }
}

fn read_size(edit input: Cursor) -> Size { Size.of(input.le64()) else fail DamagedJournal {} }
