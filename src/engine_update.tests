import system { FakeDisk }
import ./extremes
import ./history { act }
import ./journal
import ./mishap { Fault, Mishap }
import ./plain_feed { PlainLine, apply_feed, feed_text }

with Fs, Disk, FileInfo, FileControl = FakeDisk.new()

fn update_and_settle(text: Str) {
  var opened = open("t", :read_write)
  _ = opened.update_with(text)
  opened.settle()
}

fn expect_cuts_kept(before: [index.Cut]) {
  now = saved_cuts()
  expect before.all(cut => now.any(it => {
    it.price == cut.price and (it.is_boundary() or not cut.is_boundary())
  }))
}

type Feeds = List<(Lines, Bool)> where it.size <= 4

test "updates agree with a plain list, and a second run changes nothing more" (feeds: Feeds) {
  var model = create_repeating()
  cuts = saved_cuts()
  for (lines, is_settled) in feeds {
    for run in 0..2 {
      {
        var opened = open("t", :read_write), second = copy model
        expected = if run == 0 {
          apply_feed(lines, edit model)
        } else {
          apply_feed(lines, edit second)
        }

        expect opened.update_with(feed_text(lines)) == expected
        if is_settled { opened.settle() }
      }

      expect_saved(model)
      expect open("t", :read_only).index.record_count == model.size
      expect_cuts_kept(cuts)
      if is_settled { expect not has_spare_pages() and not has_job() }
    }
  }
}

test "a table that's emptied keeps its boundaries, gives its room back and can be filled again" {
  model = create_repeating()
  cuts = saved_cuts()
  update_and_settle(List.filled_by(40, id => "delete,{id}\n").join(""))
  expect_saved([])
  expect saved_cuts() == cuts.map(cut => index.Cut { ..cut, left: 0, right: 0 })
  expect Fs.files["t/records"].is_empty() and Fs.files["t/extremes"].size == extremes.entry_bytes

  insert_records(model)
  expect_saved(model)
  expect_cuts_kept(cuts)
}

test "a split that an update finds under way can still be finished" {
  var model = create_repeating()
  lines: List<PlainLine> = [:delete(1), :price(2, 5), :price(3, 99), :set(35, 69)]
  update_and_settle(feed_text(lines))
  _ = apply_feed(lines, edit model)
  expect not saved_cuts()[2].is_boundary()

  _ = search_between(70, 99, ample)
  count = model.count(record => record.price < 70)
  expect saved_cuts()[2] == index.Cut { price: 70, left: count, right: count }
  expect_saved(model)
}

test "an insert after an update in the same run has its records wait in the usual place" {
  model = create_repeating().filter(record => record.id > 9) + numbered([5], 100)
  {
    var opened = open("t", :read_write)
    _ = opened.update_with(List.filled_by(10, id => "delete,{id}\n").join(""))
    opened.insert_records(numbered([5], 100))
  }

  expect Fs.files["t/records"].size == 12 * page.page_bytes
  expect_saved(model)
}

test "records that are admitted after an update in the same run aren't taken for its own" {
  create_hundred()
  _ = search_between(40, 47, ample)
  {
    var opened = open("t", :read_write)
    _ = opened.update_with("")
    opened.insert_as_first_version(numbered([1, 0], 100))
  }

  expect_saved(scattered(100) + numbered([1, 0], 100))
}

test "a few lines that reprice more runs than are merged at once lose no record" {
  var model = List.filled_by(1201, at => Record { id: u64(at % 7), price: at % 100, name: "a" })
  create_with(model)
  _ = search_between(40, 47, ample)

  lines: List<PlainLine> = List.filled_by(6, id => :price(id, 100 - id * 19))
  var opened = open("t", :read_write)
  tally = opened.update(feed.parse(feed_text(lines), 1000), max_runs: each(2, 3, 4))
  expect tally == apply_feed(lines, edit model)
  if each(false, true) { opened.settle() }
  _ = take opened
  expect_saved(model)
}

test "an update that meets a damaged page changes nothing" {
  _ = create_repeating()
  Fs.files["t/records"][30_000] ^= 1
  before = copy open("t", :read_only).index
  expect update_and_settle("delete,1\n") fails page.DamagedPage { number: 7 }
  expect open("t", :read_only).index == before
}

const mixed_lines: Lines = [
  :delete(0),
  :delete(3),
  :price(1, 105),
  :price(8, 0),
  :price(27, 25),
  :set(2, 71),
  :delete(30),
  :set(30, 22),
]

test "searches on a small budget finish an update, and each sees all of it" {
  var model = create_repeating()
  {
    var opened = open("t", :read_write)
    expect opened.update_with(feed_text(mixed_lines)) == apply_feed(mixed_lines, edit model)
  }

  (cuts, range) = (saved_cuts(), PriceRange { low: 20, high: 74 })
  expected = sorted_lines(model.filter(record => range.has(record.price)))
  for _ in 0..30 {
    expect lines_found(range, 0) == expected
    expect search("t", every_price, 0, :count, _ => {}).cost.found == model.size
    sent_before = bytes_sent_to_disk()
    expect lines_found(range, Budget.one_step.bytes) == expected
    expect bytes_sent_to_disk() - sent_before <= Budget.one_step.bytes
    expect_cuts_kept(cuts)
  }

  expect not has_job() and not has_spare_pages()
  expect_saved(model)
}

test "the last lap's countdown reaches past the end of an update" {
  var model = create_repeating()
  mishap = Mishap { fault: each(Fault.all), countdown: 40, pause: :short, seed: 0 }
  act(:update(mixed_lines, true), edit model, mishap, 4)
  expect not has_job() and model.size == 55
}

test "whatever fails in an update, it's whole or absent, and its room comes back" {
  var model = create_repeating()
  cuts = saved_cuts()
  mishap = Mishap { fault: each(Fault.all), countdown: each(0..=40), pause: :restart, seed: 1 }
  act(:update(mixed_lines, true), edit model, mishap, each(0..=4))

  _ = search_between(50, 60, ample)
  expect not has_job() and not has_spare_pages()
  expect_saved(model)
  expect_cuts_kept(cuts)
}

// A version from before `update` doesn't know the format cracker3. It takes the newest entry that
// it can read, unless `progress` is there to say otherwise.
test "wherever an update stops, a version without updates refuses the table or reads it rightly" {
  var model = create_repeating()
  mishap = Mishap { fault: :power_cut, countdown: each(0..=40), pause: :short, seed: each(0, 1) }
  act(:update(mixed_lines, true), edit model, mishap, each(0..=4))

  io.remove("t/progress")
  for path in ["t/journal", "t/journal2"] {
    if Fs.files[path].starts_with("cracker3") { Fs.files[path][0] = 0 }
  }

  _ = open("t", :read_only) catch journal.DamagedJournal(_) { return }
  expect_saved(model)
}
