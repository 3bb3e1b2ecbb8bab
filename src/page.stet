// A page of the record file: records of one size, and then a checksum. A record is its id (8
// bytes), its price (8), its name's size (2) and room for the name. Numbers are little-endian.
import crc
import ./record { Price, Record }

pub const page_bytes = 4096
const checksum_at = page_bytes - 4

// Where each field starts in a record.
const price_offset = 8
const name_size_offset = 16
const name_offset = 18

// The room for a name. A page has to hold a record.
pub type NameBytes = Int where 0 <= it <= checksum_at - name_offset

pub fn records_per_page(name_bytes: NameBytes) -> Size {
  claim result >= 1

  checksum_at / (name_offset + name_bytes)
}

pub data DamagedPage { number: Size }

DamagedPage is Shown {
  fn text(self) -> LogLine { "page {@number} of the records is damaged or missing" }
}

type Contents = List<u8> where it.size == checksum_at

pub type Page { pub readonly number: Size, name_bytes: NameBytes, contents: Contents }

pub fn Page.empty(number: Size, name_bytes: NameBytes) -> Page {
  Page { number, name_bytes, contents: List.filled(checksum_at, u8(0)) }
}

// It starts from the page's number, so that a page in the wrong place counts as damaged.
fn checksum(number: Size, contents: [u8]) -> u32 { crc.crc32c(u32.wrap(number), contents) }

pub fn Page.decode(number: Size, name_bytes: NameBytes, take bytes: List<u8>) -> Page {
  if bytes.size != page_bytes or bytes.le32(checksum_at) != checksum(number, bytes[..checksum_at]) {
    fail DamagedPage { number }
  }

  bytes.truncate(checksum_at)
  Page { number, name_bytes, contents: bytes }
}

pub fn Page.encode_to(self, edit out: List<u8>) {
  claim out.size == old out.size + page_bytes

  out.extend(@contents)
  out.put_le32(checksum(@number, @contents))
}

// A record's `place` is its position in its page.
fn Page.offset_of(self, place: Size) -> Size { place * (name_offset + @name_bytes) }

pub fn Page.bytes_at(self, place: Size) -> [u8] {
  @contents[@offset_of(place)..@offset_of(place + 1)]
}

pub fn Page.put_bytes(edit self, place: Size, bytes: [u8]) {
  (start, end) = (@offset_of(place), @offset_of(place + 1))
  @contents[start..end].copy_from(bytes)
}

pub fn Page.price_at(self, place: Size) -> Price {
  cents = @contents.load_le64(@offset_of(place) + price_offset)
  Price.of(cents) else fail DamagedPage { number: @number }
}

pub fn Page.record_at(self, place: Size) -> Record {
  bytes = @bytes_at(place)
  name_end = name_offset + Int(bytes.load_le16(name_size_offset))
  name = bytes.slice(name_offset, name_end)?.utf8() else fail DamagedPage { number: @number }
  Record { id: bytes.load_le64(0), price: @price_at(place), name }
}

pub fn Page.put_record(edit self, place: Size, record: Record) {
  require record.name.size <= @name_bytes

  (start, end) = (@offset_of(place), @offset_of(place + 1))
  edit bytes = @contents[start..end]
  bytes.fill(0)
  bytes.store_le64(0, record.id)
  bytes.store_le64(price_offset, u64(record.price))
  bytes.store_le16(name_size_offset, u16(record.name.size))
  bytes[name_offset..name_offset + record.name.size].copy_from(record.name)
}
