import system { FakeDisk }
import ./extremes
import ./plain_feed { feed_text }

with Fs, Disk, FileInfo, FileControl = FakeDisk.new()

test "a check finds a record on the wrong side of a boundary" {
  create_hundred()
  _ = search_between(40, 47, ample)
  var opened = open("t", :read_write)
  opened.pager.swap(39, 40)
  expect opened.check() fails Misplaced { slot: 39, .. }
}

test "a check finds extremes that are out of date, under a stamp that isn't" {
  create_hundred()
  before = io.read("t/extremes")
  _ = search_between(40, 47, ample)
  Fs.files["t/extremes"][..25 * extremes.entry_bytes].copy_from(before[..25 * extremes.entry_bytes])
  var opened = open("t", :read_only)
  expect opened.check() fails pager.WrongExtremes { .. }
}

test "at every step of an update, the pieces are shown as it will leave them" (lines: Lines) {
  _ = create_repeating()
  var opened = open("t", :read_write), shown = List<List<index.Piece>>()
  _ = opened.update_with(feed_text(lines))
  while opened.index.has_job() {
    shown.push(opened.index_to_show().pieces())
    opened.take_step(:advance_job, no_budget)
  }

  expect shown.all(pieces => pieces == opened.index.pieces())
}
