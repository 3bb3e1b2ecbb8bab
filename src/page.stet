// A page of the record file: records of one size, and then a checksum. A record is its id (8
// bytes), its price (8), its name's size (2) and room for the name. Numbers are little-endian.
import crc
import ./item { Item, cheaper_count, id_of, items_in, matches }
import ./order { Key, key_of }
import ./record { Price, PriceRange, Record }

pub const page_bytes = 4096
pub const checksum_at = page_bytes - 4

// Where each field starts in a record.
pub const price_offset = 8
pub const name_size_offset = 16
pub const name_offset = 18

// The room for a name. A page has to hold a record.
pub type NameBytes = Int where 0 <= it <= checksum_at - name_offset

pub fn slot_bytes(name_bytes: NameBytes) -> Size { name_offset + name_bytes }

pub fn records_per_page(name_bytes: NameBytes) -> Size {
  claim result >= 1 and result * slot_bytes(name_bytes) <= checksum_at

  checksum_at / slot_bytes(name_bytes)
}

pub data DamagedPage { number: Size }

DamagedPage is Shown {
  fn text(self) -> LogLine { "page {@number} of the records is damaged or missing" }
}

// It starts from the page's number, so that a page in the wrong place counts as damaged.
fn checksum(number: Size, bytes: [u8]) -> u32 { crc.crc32c(u32.wrap(number), bytes[..checksum_at]) }

// Gives a page its checksum.
pub fn seal(number: Size, edit bytes: [u8]) {
  bytes.store_le32(checksum_at, checksum(number, bytes))
}

pub fn seal_of(bytes: [u8]) -> u32 { bytes.load_le32(checksum_at) }

pub fn verify(number: Size, bytes: [u8]) {
  if bytes.size != page_bytes or bytes.le32(checksum_at) != checksum(number, bytes) {
    fail DamagedPage { number }
  }
}

// A page in someone else's buffer. A record's `place` is its position in its page.
pub data Page { number: Size, name_bytes: NameBytes, bytes: [u8] } where bytes.size == page_bytes

pub spec fn Page.items(self, start: Int, end: Int) -> [item.Item] {
  items_in(@bytes, start, end, slot_bytes(@name_bytes))
}

pub spec fn Page.has_places(self, start: Int, end: Int) -> Bool {
  0 <= start <= end and end * slot_bytes(@name_bytes) <= page_bytes
}

pub fn Page.bytes_at(self, place: Size) -> [u8] { @bytes.chunk(place, slot_bytes(@name_bytes)) }

pub inline fn Page.price_at(self, place: Size) -> Price {
  spec width = slot_bytes(@name_bytes)
  claim if succeeds and (place + 1) * width <= page_bytes {
    result == item.item_at(@bytes, place * width, width).price
  }

  cents = @bytes.load_le64(place * slot_bytes(@name_bytes) + price_offset)

  // Those are the bytes that the proofs mean by a record's price.
  proof if (place + 1) * width <= page_bytes { item.price_is_loaded(@bytes, place * width, width) }
  Price.of(cents) else fail DamagedPage { number: @number }
}

pub inline fn Page.id_at(self, place: Size) -> u64 {
  spec width = slot_bytes(@name_bytes)
  claim if (place + 1) * width <= page_bytes {
    result == id_of(item.item_at(@bytes, place * width, width))
  }

  @bytes.load_le64(place * slot_bytes(@name_bytes))
}

// Neighboring records that have all been removed, or that all stay.
pub data Run { count: Size, is_removed: Bool }

// Whether these records, from the one at `first` on, begin with such a run.
pub spec fn Run.is_at(self, items: [Item], first: Int, removed_ids: Set<u64>) -> Bool {
  0 <= first < first + @count <= items.size
    and every at in first..first + @count { removed_ids.has(id_of(items[at])) == @is_removed }
}

// The longest run that these places begin with.
pub fn Page.first_run(self, start: Size, end: Size, removed_ids: Set<u64>) -> Run {
  proved require start < end and @has_places(start, end)
  claim result.is_at(@items(start, end), 0, removed_ids)

  is_removed = removed_ids.has(@id_at(start))
  var place = start + 1
  while place < end and removed_ids.has(@id_at(place)) == is_removed { place += 1 }

  Run { count: place - start, is_removed }
}

// The longest that they end with.
pub fn Page.last_run(self, start: Size, end: Size, removed_ids: Set<u64>) -> Run {
  proved require start < end and @has_places(start, end)
  claim result.is_at(@items(start, end), end - start - result.count, removed_ids)

  is_removed = removed_ids.has(@id_at(end - 1))
  var place = end - 1
  while place > start and removed_ids.has(@id_at(place - 1)) == is_removed { place -= 1 }

  Run { count: end - place, is_removed }
}

pub fn Page.count_cheaper(self, start: Size, end: Size, price: Int) -> Size {
  claim if succeeds and @has_places(start, end) {
    result == cheaper_count(@items(start, end), price)
  }

  var count = 0
  for place in start..end { count += Int(@price_at(place) < price) }

  count
}

pub fn Page.count_within(self, start: Size, end: Size, range: PriceRange) -> Size {
  claim if succeeds and @has_places(start, end) {
    result == matches(@items(start, end), range).size
  }

  var count = 0
  for place in start..end {
    invariant if @has_places(start, end) {
      count == matches(@items(start, end)[..place - start], range).size
    }

    price = @price_at(place)
    count += Int((range.low <= price) & (price <= range.high))
  }

  count
}

pub fn Page.record_at(self, place: Size) -> Record {
  spec width = slot_bytes(@name_bytes)
  spec record = item.item_at(@bytes, place * width, width)
  claim if succeeds and (place + 1) * width <= page_bytes {
    key_of(record) == Key { price: result.price, id: result.id, name: result.name.bytes }
  }

  bytes = @bytes_at(place)
  name_end = name_offset + Int(bytes.load_le16(name_size_offset))
  name = bytes.slice(name_offset, name_end)?.utf8() else fail DamagedPage { number: @number }
  Record { id: bytes.load_le64(0), price: @price_at(place), name }
}

// Fills in all of a slot but its name.
pub inline fn put_numbers(edit slot: [u8], id: u64, price: Price, name_size: Size) {
  slot.store_le64(0, id)
  slot.store_le64(price_offset, u64(price))
  slot.store_le16(name_size_offset, u16(name_size))
}

pub fn push_record(edit slots: List<u8>, name_bytes: NameBytes, record: Record) {
  start = slots.size
  slots.grow_by(slot_bytes(name_bytes), 0)
  put_numbers(edit slots[start..], record.id, record.price, record.name.size)
  slots[start + name_offset..][..record.name.size].copy_from(record.name)
}
