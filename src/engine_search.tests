import file_details
import system { FakeDisk }
import ./journal { Shape }
import ./mishap { Mishap, with_mishap }
import ./plain { PlainItem, PlainRow }
import ./plain_feed { SmallPrice, apply_feed, feed_text }

with Fs, Disk, FileInfo, FileControl = FakeDisk.new()

type Prices = List<SmallPrice> where it.size <= 80

test "cuts of whole batches end where cuts of single records do" (prices: Prices, bounds: Prices) {
  table_folder.create("t", Shape { name_bytes: 1000, batch_pages: each(3, 8) })
  var opened = open("t", :read_write)
  opened.insert_records(numbered(prices.map(price => Int(price))))
  var row = PlainRow { items: prices.map(price => PlainItem { id: 0, price }) }
  var modeled = copy opened.index
  for bound in bounds.first_items(4) {
    opened.crack(PriceRange { low: bound, high: bound }, ample)
    for price in [Int(bound), bound + 1] {
      if price > 0 { plain.crack(edit modeled, price, edit row, small_piece: 4) }
    }

    expect opened.index == modeled
    opened.check()
  }
}

test "a repeated search reads only the pages of its answer" {
  create_hundred()
  expect search_between(40, 47, ample).cost.pages_read == 40
  expect search_between(40, 47, ample).cost.pages_read == 2
}

test "a count reads no page that's wholly inside or outside its range" {
  create_hundred()
  _ = search_between(40, 47, ample)
  cost = search("t", PriceRange { low: 40, high: 47 }, ample, :count, _ => {}).cost
  expect cost.found == 8 and cost.pages_read == 0
}

test "searches on a small budget share the work, and end with the same boundaries" {
  create_hundred()
  _ = search_between(40, 47, Budget.one_step.bytes)
  expect not open("t", :read_only).index.cuts.any(cut => cut.is_boundary())

  for _ in 0..40 {
    expect search_between(40, 47, Budget.one_step.bytes).cost.found == 8
  }

  expect open("t", :read_only).index.cuts.map(cut => (cut.price, cut.left, cut.right))
    == [(40, 40, 40), (48, 48, 48)]
}

test "a table answers and cracks without its extremes" {
  create_hundred()
  if each(true, false) { io.remove("t/extremes") } else { Fs.files["t/extremes"].fill(1) }
  for _ in 0..2 { expect search_between(40, 47, ample).cost.found == 8 }
  expect_saved(scattered(100))
}

test "a power cut doesn't bring back extremes that were removed before a search" {
  create_hundred()
  _ = search_between(40, 47, ample)
  io.remove("t/extremes", durable: false)  // as `rm` does
  _ = search_between(70, 77, ample)
  Disk.restart(each(0..10))
  expect search_between(70, 77, 0).cost.found == 8
  expect_saved(scattered(100))
}

test "a search whose extremes are removed after it has begun still finds every record" {
  create_hundred()
  _ = search_between(0, 89, ample)
  {
    var opened = open("t", :write_if_free)
    io.remove("t/extremes")
    expect opened.search(PriceRange { low: 20, high: 29 }, ample, :count, _ => {}).count == 10
  }

  expect_saved(scattered(100))
}

test "wherever a search or an insert loses power, the extremes are still of use" {
  create_hundred()
  _ = search_between(8, 47, ample)
  mishap = Mishap { fault: :power_cut, countdown: each(0..=40), pause: :short, seed: each(0, 1) }
  is_search = each(false, true)
  with_mishap(mishap, () => if is_search {
    _ = search_between(70, 79, ample) catch _ {}
  } else {
    _ = try_insert(numbered([50, 60, 70, 80, 90], 100))
  })

  // Three pages allow for the records that an insert leaves waiting.
  cost = search("t", PriceRange { low: 8, high: 47 }, 0, :count, _ => {}).cost
  expect cost.found == 40 and cost.pages_read <= 3
}

test "a search on a full or failing disk still answers" {
  create_hundred()
  if each(true, false) { Fs.free_bytes = 0 } else { Disk.syncs_before_failure = each(0..8) }
  outcome = search_between(40, 47, ample)
  expect outcome.cost.found == 8 and outcome.not_saved is not none
}

test "a search answers from records that it may not write" {
  create_hundred()
  file_details.chmod("t/records", 0o444)
  outcome = search_between(40, 47, ample)
  expect outcome.cost.found == 8 and outcome.not_saved is not none
}

test "a search answers and warns, whichever of the table's files it may not write" {
  create_hundred()
  _ = search_between(10, 17, ample)
  var has_read_only_file = false
  for name in io.list_names("t") {
    if each(false, true) {
      file_details.chmod("t/{name}", 0o444)
      has_read_only_file = true
    }
  }

  file_details.chmod("t", each(0o755, 0o555))
  outcome = search_between(40, 47, ample)
  expect outcome.cost.found == 8
  if has_read_only_file { expect outcome.not_saved is not none }
  expect_saved(scattered(100))
}

fn Table.cheapest_lines(edit self, range: PriceRange, count: Size, room: Room) -> Text {
  var lines = Printer(), text = List<u8>()
  @print_cheapest(range, count, room, edit lines, some_lines => text.extend(some_lines))
  text.utf8_lossy()
}

const tight_room = Room { records: 6, name_bytes: 4 }

test "at every step of an update, the cheapest records are the same, in any room" (
  lines: Lines,
  a: SmallPrice,
  b: SmallPrice,
  count: SmallPrice,
) {
  var model = create_repeating()
  if each(false, true) { io.remove("t/extremes") }
  var opened = open("t", :read_write)
  expect opened.update_with(feed_text(lines)) == apply_feed(lines, edit model)
  range = PriceRange { low: min(a, b), high: max(a, b) }
  expected = first_lines(model.filter(record => range.has(record.price)), count)
  loop {
    for room in [tight_room, full_room] {
      expect opened.cheapest_lines(range, count, room) == expected
    }

    if not opened.index.has_job() { break }
    opened.take_step(:advance_job, no_budget)
  }
}

test "more identical records than there's room for are each printed, and each counts" {
  model = List.filled_by(90, at => Record { id: u64(9 + at % 2), price: 7 - at % 3, name: "a" })
  create_with(model)
  if each(false, true) { _ = search_between(6, 6, ample) }
  var opened = open("t", :read_only)
  for count in 1..=91 {
    expect opened.cheapest_lines(every_price, count, tight_room) == first_lines(model, count)
  }
}

test "a search for the cheapest sorts the table as any does, and then reads only its first piece" {
  create_hundred()
  range = PriceRange { low: 20, high: 91 }
  expect search("t", range, ample, :cheapest(3), _ => {}).cost.found == 3
  expect saved_cuts().map(cut => (cut.price, cut.left, cut.right)) == [(20, 20, 20), (92, 92, 92)]

  _ = search_between(28, 59, ample)
  io.remove("t/extremes")
  expect search("t", range, ample, :cheapest(3), _ => {}).cost.pages_read == 2
}

test "a search for the cheapest passes over the pages whose extremes are too dear" {
  create_with(numbered(List.filled_by(400, at => at)))
  expect search("t", every_price, 0, :cheapest(3), _ => {}).cost.pages_read == pager.pages_per_call
}
