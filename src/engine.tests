// What the engine's tests share: records to insert, commands, tables to start from, and ways to
// look at what's saved. The table is always in the folder t. The tests themselves are beside each
// part.
import crc
import system { FakeDisk }
import ./journal { Shape }
import ./plain
import ./plain_feed { PlainLine, feed_text }
import ./record { Price }

with Fs, Disk, FileInfo, FileControl = FakeDisk.new()

pub const ample = 1 << 30

pub table Budget | bytes: Size {
  nothing        | 0
  too_little     | 5000
  one_step       | 26_000
  two_batches    | 60_000
  plenty         | ample
}

pub type Lines = List<PlainLine> where it.size <= 24

pub fn numbered(prices: [Int], first_id: Int = 0) -> List<Record> {
  List.filled_by(prices.size, at => Record { id: u64(first_id + at), price: prices[at], name: "a" })
}

// Each hundred of these has the prices from 0 to 99, out of order.
pub fn scattered(count: Size, first_id: Int = 0) -> List<Record> {
  numbered(List.filled_by(count, at => at * 37 % 100), first_id)
}

pub fn sorted_lines(records: [Record]) -> List<Text> {
  records.map(record => record.line()).sorted()
}

pub fn sorted_text(text: [u8]) -> List<Text> {
  text.utf8_lossy().lines().map(line => "{line}\n").sorted()
}

// What `--cheapest` should print, by a plain sort.
pub fn first_lines(records: [Record], count: Size) -> Text {
  in_order = records.sorted_by(record => (record.price, record.id, record.name))
  in_order.first_items(count).map(record => record.line()).join("")
}

// Each record comes in a chunk of its own.
fn Table.insert_records(edit self, records: [Record]) {
  var chunks = records.map(record => record.line().into_bytes()).reversed()
  count = @insert(() => chunks.pop())
  expect count == records.size
}

fn Table.update_with(edit self, text: Str) -> Tally { @update(feed.parse(text, 1000)) }

// The feed has to be reported as the model would report it.
fn Table.update_lines(edit self, lines: [PlainLine], expected: Tally) {
  tally = @update_with(feed_text(lines))
  expect tally == expected
}

pub fn insert_records(records: [Record], is_settled: Bool = true) {
  var opened = open("t", :read_write)
  opened.insert_records(records)
  if is_settled { opened.settle() }
}

// Leaves the records at the end of the row, with the ripple that the first version gave them.
fn Table.insert_as_first_version(edit self, records: [Record]) {
  @settle()
  var rest = records.reversed()
  count = @pager.append(@index.record_count, (_, edit slots) => {
    if rest.pop() is some(record) { page.push_record(edit slots, 1000, record) }
  })

  plain.begin_ripple(edit @index, count)
  @pager.commit(@index)
}

pub fn insert_as_first_version(records: [Record]) {
  var opened = open("t", :read_write)
  opened.insert_as_first_version(records)
}

// It writes pages, and is then refused, or ends before it can clear them away.
pub fn fail_to_insert(is_killed: Bool) {
  var opened = open("t", :read_write)
  var chunks = [concat(["bad\n"]), concat(["1,1,a\n".repeat(300)])].list()
  if is_killed {
    opened.settle()
    expect opened.add_records(() => chunks.pop()) fails record.BadLine { .. }
  } else {
    expect opened.insert(() => chunks.pop()) fails record.BadLine { .. }
  }
}

// What the user of an insert or an update would be told.
pub type Verdict = done | saved_with_warning | may_be_in | refused

// Makes a change as its command does.
fn try_change<E>(is_settled: Bool, change: fn(edit Table) fails E | Unconfirmed) -> Verdict {
  var opened = open("t", :read_write) catch _ { return :refused }
  change(edit opened) catch e {
    return if e is Unconfirmed(_) { :may_be_in } else { :refused }
  }

  if is_settled {
    opened.settle() catch _ { return :saved_with_warning }
  }

  :done
}

pub fn try_insert(records: [Record], is_settled: Bool = true) -> Verdict {
  try_change(is_settled, (edit opened) => opened.insert_records(records))
}

pub fn try_update(lines: [PlainLine], expected: Tally, is_settled: Bool) -> Verdict {
  try_change(is_settled, (edit opened) => opened.update_lines(lines, expected))
}

// Whether the change took effect. If that's in doubt, it's whichever the table shows.
pub fn has_taken_effect(verdict: Verdict, changed: [Record]) -> Bool {
  match verdict {
    :done | :saved_with_warning => true
    :may_be_in => lines_found(every_price, 0) == sorted_lines(changed)
    :refused => false
  }
}

pub fn search_between(low: Price, high: Price, budget: Size) -> Outcome {
  search("t", PriceRange { low, high }, budget, :records, _ => {})
}

fn lines_found(range: PriceRange, budget: Size) -> List<Text> {
  var text = List<u8>()
  _ = search("t", range, budget, :records, lines => text.extend(lines))
  sorted_text(text)
}

// Four records to a page, and four pages to a batch.
fn create_small() {
  table_folder.create("t", Shape { name_bytes: 1000, batch_pages: 4 })
}

pub fn create_with(records: [Record]) {
  create_small()
  insert_records(records)
}

pub fn create_hundred() { create_with(scattered(100)) }

// Sixty records, in which the first twenty ids come twice. One cut is left under way.
fn create_repeating() -> List<Record> {
  model = scattered(40) + numbered(List.filled_by(20, at => at * 11 % 100))
  create_with(model)
  _ = search_between(20, 30, ample)
  _ = search_between(70, 99, Budget.one_step.bytes)
  expect saved_cuts().map(cut => cut.is_boundary()) == [true, true, false]
  model
}

// The first version had no other files, and its journal had no sequence or padding.
pub fn create_as_first_version() {
  create_hundred()
  _ = search_between(40, 47, ample)
  var bytes = copy "cracker1".bytes
  for number in [1000, 4, 100, 0, 0, 0, 0, 0, 2, 0, 40, 40, 40, 48, 48, 48] {
    bytes.put_le_i64(number)
  }

  bytes.put_le32(crc.crc32c(0, bytes))
  io.save("t/journal", bytes)
  for name in ["journal2", "progress", "extremes"] { io.remove("t/{name}") }
}

// Reads every slot that's outside the gap, with no help from the cuts.
pub fn expect_saved(model: [Record]) {
  var opened = open("t", :read_only), lines = List<Text>(), waiting_prices = List<Price>()
  (cuts, waiting_start) = (copy opened.index.cuts, opened.waiting_start())
  opened.each_record((slot, record) => {
    lines.push(record.line())
    if slot >= waiting_start { waiting_prices.push(record.price) }
    expect cuts.all(cut => slot >= cut.left or record.price < cut.price)
  })

  // The proofs of a gap start from this.
  expect waiting_prices.is_sorted()
  expect lines.sorted() == model.map(record => record.line()).sorted()
  opened.check()
}

fn saved_cuts() -> List<index.Cut> { open("t", :read_only).index.cuts }

fn has_job() -> Bool { open("t", :read_only).index.has_job() }

fn has_spare_pages() -> Bool {
  page_count = open("t", :read_only).page_count()
  Fs.files["t/records"].size > page_count * page.page_bytes
}

// What the disk has been given, whatever the engine's own count says.
pub fn bytes_sent_to_disk() -> Int { Disk.write_at.calls.sum(call => call.args.data.size) }
