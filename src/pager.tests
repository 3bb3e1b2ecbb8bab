import system { FakeDisk }
import ./record { Record }
import ./table_folder { create, open }

with Fs, Disk, FileInfo, FileControl = FakeDisk.new()

// Ten records, priced 0 to 9, at four to a page.
fn create_ten() {
  create("t", Shape { name_bytes: 1000, batch_pages: 4 })
  for prices in [[0, 1, 2].list(), [3, 4, 5, 6, 7, 8, 9].list()] {
    var (pager, index) = open("t", :read_write)
    if pager.is_unapplied() { pager.commit(index) }  // A new table's first entry isn't applied.
    var rest = prices.reversed()
    index.admit(pager.append(index.record_count, (_, edit slots) => {
      if rest.pop() is some(price) {
        page.push_record(edit slots, 1000, Record { id: 1, price, name: "a" })
      }
    }))

    pager.commit(index)
  }
}

fn saved_prices(span: Span = Span { start: 0, end: 10 }) -> List<Price> {
  var (pager, _) = open("t", :read_only)
  var prices = List<Price>()
  pager.scan_checked(
    span,
    (current, start, end) => for place in start..end { prices.push(current.price_at(place)) },
  )
  prices
}

fn swap_and_finish() {
  var (pager, index) = open("t", :read_write)
  pager.swap(0, 9)
  pager.swap(1, 2)
  pager.commit(index)
}

fn journal_file(sequence: Size) -> Text {
  if sequence % 2 == 0 { "t/journal" } else { "t/journal2" }
}

test "appended records fill the last page, and any span of them can be read" {
  create_ten()
  expect saved_prices() == [0, 1, 2, 3, 4, 5, 6, 7, 8, 9]
  expect saved_prices(Span { start: 3, end: 9 }) == [3, 4, 5, 6, 7, 8]
  expect Fs.files["t/records"].size == 3 * page_bytes
}

test "a power cut keeps all of a batch's swaps or none" {
  create_ten()

  // Once both of the journal's files have held such a batch, the next is written in place.
  for _ in 0..each(0, 2) { swap_and_finish() }
  Disk.garbles_torn_writes = true
  Disk.power_loss_after = each(0..20)
  var is_finished = true
  swap_and_finish() catch _ { is_finished = false }
  Disk.restart(each(0..10))

  prices = saved_prices()
  if is_finished or prices != [0, 1, 2, 3, 4, 5, 6, 7, 8, 9] {
    expect prices == [9, 2, 1, 3, 4, 5, 6, 7, 8, 0]
  }
}

test "a damaged entry is reported, and the one before it doesn't stand in" {
  create_ten()
  for _ in 0..each(2, 3) { swap_and_finish() }
  (pager, _) = open("t", :read_only)
  newest = journal_file(pager.progress.sequence)
  at = each(0, 30, 88, 200)
  Fs.files[newest][at] ^= 2
  expect open("t", :read_only) fails journal.DamagedJournal {}
}

test "a table opens without its note of progress" {
  create_ten()
  swap_and_finish()
  if each(true, false) { io.remove("t/progress") } else { Fs.files["t/progress"][0] ^= 1 }
  expect saved_prices() == [9, 2, 1, 3, 4, 5, 6, 7, 8, 0]
}

test "a new table takes nothing from one that was half removed" {
  create_ten()
  io.remove("t/journal")
  io.remove("t/records")
  shape = Shape { name_bytes: 46, batch_pages: 4 }
  for name in io.list_names("t") {
    expect create("t", shape) fails io.Error { reason: :exists, .. }
    io.remove("t/{name}")
  }

  create("t", shape)
  expect open("t", :read_only).1 == Index {}
}

test "records that have lost their journal aren't replaced by a new table" {
  create_ten()
  io.remove("t/journal")
  expect create("t", Shape { name_bytes: 46, batch_pages: 4 }) fails io.Error {
    reason: :exists,
    ..,
  }
}

test "an entry whose sync failed is replaced, and the one before it is left whole" {
  create_ten()
  for _ in 0..each(2, 3) { swap_and_finish() }
  last_durable = journal_file(open("t", :read_only).0.progress.sequence)
  bytes = copy Fs.files[last_durable]
  Disk.failing_syncs = 1
  expect swap_and_finish() fails NotSaved { .. }

  swap_and_finish()
  expect Fs.files[last_durable] == bytes
  expect journal_file(open("t", :read_only).0.progress.sequence) != last_durable
}

test "a commit that fails, and a power cut in the next, keep each batch's swaps or none" {
  create_ten()
  for _ in 0..2 { swap_and_finish() }
  Fs.failing_changes = [each(0..12)]
  swap_and_finish() catch _ {}
  Fs.failing_changes = []

  Disk.garbles_torn_writes = true
  Disk.power_loss_after = each(0..16)
  swap_and_finish() catch _ {}
  Disk.restart(each(0..4))
  prices = saved_prices()
  expect prices == [0, 1, 2, 3, 4, 5, 6, 7, 8, 9] or prices == [9, 2, 1, 3, 4, 5, 6, 7, 8, 0]
}
