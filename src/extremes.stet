// The file `extremes` has the lowest and the highest price on each page, so that searches and cuts
// can pass over the pages that they don't need.
//
// An entry is made durable along with its page, and so is never out of date once a commit is over.
// One that's torn or missing, as in a table from the first version, only means that the page is
// read.
//
// The file ends with the stamp of a journal entry, in the room of one more page's entry. That tells
// it from a file that was left in the folder when a backup was copied over the others
// (leftovers.stet).
import crc
import io
import ./durable { bytes_sent }
import ./journal { Stamp }
import ./page { Page }
import ./record { PriceRange }
import ./table_file { TableFile }

// A page's prices are from `low` to just under `above`. Its unused slots count too.
pub data Extremes { low: Int, above: Int }

pub fn Extremes.meets(self, range: PriceRange) -> Bool { @low <= range.high and range.low < @above }

pub fn Extremes.is_within(self, range: PriceRange) -> Bool {
  range.low <= @low and @above <= range.high + 1
}

const checksum_at = 2 * 8
pub const entry_bytes = checksum_at + 4
const entries_per_read = 400
const file_name = TableFile.extremes.name

// It starts from the page's number, so that an entry in the wrong place counts as missing.
fn checksum(number: Size, entry: [u8]) -> u32 { crc.crc32c(u32.wrap(number), entry[..checksum_at]) }

pub spec fn Extremes.covers(self, current: Page) -> Bool {
  every item in current.items(0, page.records_per_page(current.name_bytes)) {
    @low <= item.price < @above
  }
}

pub fn of(current: Page) -> Extremes {
  spec items = current.items(0, page.records_per_page(current.name_bytes))
  claim if succeeds { result.covers(current) and 0 <= result.low < result.above }

  var low = Int.max_value(), high = 0
  for place in 0..page.records_per_page(current.name_bytes) {
    invariant every item in items[..place] { low <= item.price <= high }

    price = current.price_at(place)
    (low, high) = (min(low, price), max(high, price))
  }

  Extremes { low, above: high + 1 }
}

// Whether this entry reads back as extremes that are true of the page.
pub spec fn describes(entry: [u8], current: Page) -> Bool {
  opaque

  entry.size == entry_bytes
    and decode(current.number, entry) is some(prices)
    and prices.covers(current)
}

// Adds the entry for a page.
pub fn encode(current: Page, edit entries: List<u8>) {
  claim if succeeds {
    entries.size == old entries.size + entry_bytes
      and (old entries).is_prefix_of(entries)
      and describes(entries[old entries.size..], current)
  }

  prices = of(current)
  start = entries.size
  entries.put_le_i64(prices.low)
  entries.put_le_i64(prices.above)
  entries.put_le32(checksum(current.number, entries[start..]))
  prove decode(current.number, entries[start..]) == prices
}

fn decode(number: Size, entry: [u8]) -> Extremes? {
  if entry.load_le32(checksum_at) != checksum(number, entry) { return none }
  found = Extremes { low: try Int.of(entry.load_le64(0)), above: try Int.of(entry.load_le64(8)) }
  if found.low < found.above { found } else { none }
}

// A run reads and writes one open file. So if that's removed meanwhile, the run never reads an
// entry that it has replaced elsewhere.
pub type ExtremesFile { file: io.File?, is_writable: Bool = false }

pub fn open(folder: io.Folder) -> ExtremesFile {
  ExtremesFile { file: folder.open(file_name) catch io.Error { reason: :missing, .. } { none } }
}

// No page's extremes are known from then on, and the first write starts a new file.
pub fn ExtremesFile.disregard(edit self) { @file = none }

// Keeps the file that has been read, if it's still there, and otherwise makes a new one.
pub fn ExtremesFile.open_to_write(edit self, folder: io.Folder) {
  if @is_writable { return }
  var file = durable.open_or_create(folder, file_name)
  is_known = @file is some(known) and known.stat().is_same_file(file.stat())
  if not is_known and file.size() > 0 {
    folder.remove(file_name, durable: false)
    file = durable.open_or_create(folder, file_name)
  }

  (@file, @is_writable) = (file, true)
}

// `open_to_write` has to come first.
pub fn ExtremesFile.writable(self) -> read io.File {
  require @is_writable

  @file else panic("it has been opened")
}

// It stands where an entry's highest price has its top bytes, so no version takes a stamp for one.
const stamp_mark = u32.max_value()

// An older version leaves none, unless it has written over a file that had one.
pub fn ExtremesFile.stamp(self) -> Stamp? {
  file = try @file
  last = try Size.of(file.size() / entry_bytes - 1)
  bytes = try file.read_exact(last * entry_bytes, entry_bytes)
  if bytes.load_le32(12) != stamp_mark or bytes.load_le32(checksum_at) != checksum(0, bytes) {
    return none
  }

  Stamp { sequence: try Size.of(bytes.load_le64(0)), checksum: bytes.load_le32(8) }
}

// Writes a stamp in the place of this page's entry.
fn write_stamp(file: io.File, number: Size, stamp: Stamp) {
  claim bytes_sent() <= entry_bytes
  claim before io.File.write_at(to, _, _) { to.name == file.name }

  var bytes = [u8(0); entry_bytes]
  bytes.store_le64(0, u64(stamp.sequence))
  bytes.store_le32(8, stamp.checksum)
  bytes.store_le32(12, stamp_mark)
  bytes.store_le32(checksum_at, checksum(0, bytes))
  file.write_at(number * entry_bytes, bytes)
}

// Ends the file with a stamp, and leaves room before it for this many pages. It has to come before
// their extremes, so that a run that's killed leaves the file stamped.
pub fn ExtremesFile.restamp(self, page_count: Size, stamp: Stamp) {
  claim bytes_sent() <= entry_bytes

  file = @writable()
  write_stamp(file, max(page_count, file.size() / entry_bytes - 1), stamp)
}

// The size of a file that has these pages' entries and a stamp.
fn size_for(page_count: Size) -> Int { (page_count + 1) * entry_bytes }

pub fn ExtremesFile.has_more_than(self, page_count: Size) -> Bool {
  @writable().size() > size_for(page_count)
}

// Durably drops the entries after these pages', and moves the stamp down.
pub fn ExtremesFile.truncate(self, page_count: Size, stamp: Stamp) {
  claim bytes_sent() <= entry_bytes

  file = @writable()
  write_stamp(file, page_count, stamp)
  file.resize(size_for(page_count))
  durable.sync(file)
}

// The entries around the last one that was asked for. It mustn't be kept across a commit.
pub type Window { first: Size? = none, entries: List<u8> = [] }

pub fn Window.new() -> Window { Window {} }

pub fn Window.get(edit self, extremes_file: ExtremesFile, number: Size) -> Extremes? {
  file = try extremes_file.file
  first = number - number % entries_per_read
  if @first != first {
    @first = none
    @entries.grow_to(entries_per_read * entry_bytes, 0)
    size = file.read_at(first * entry_bytes, edit @entries)
    @entries.truncate(size)
    @first = first
  }

  start = (number - first) * entry_bytes
  decode(number, try @entries.slice(start, start + entry_bytes))
}
