import system { FakeDisk }
import ./engine {
  Verdict, ample, create_as_first_version, create_hundred, create_with, expect_saved,
  has_taken_effect, insert_records, numbered, open, scattered, search_between, try_insert,
}
import ./mishap { Fault, Mishap, with_mishap }

with Fs, Disk, FileInfo, FileControl = FakeDisk.new()

// It would take its own entry for the newest, and so trust boundaries that have moved.
test "the first version's entry is gone after the first commit" {
  create_as_first_version()
  {
    var opened = open("t", :read_write)
    opened.settle()
  }

  expect Fs.files["t/journal"].starts_with("cracker2")
}

test "a table from the first version is searched and added to" {
  create_as_first_version()
  expect search_between(30, 44, each(0, ample)).cost.found == 15
  insert_records(numbered([0, 37], 100))
  expect_saved(scattered(102))
}

fn sequence_in(path: Str) -> Size {
  (journal.outline(Fs.files[path], Fs.files[path].size) else panic("it has an entry")).sequence
}

fn damage_newest_entry() {
  is_first = sequence_in("t/journal") > sequence_in("t/journal2")
  Fs.files[if is_first { "t/journal" } else { "t/journal2" }][30] ^= 1
}

test "an insert whose job never began isn't quietly undone by damage to its entry" {
  create_hundred()
  insert_records(numbered([5], 100), is_settled: false)
  damage_newest_entry()
  expect open("t", :read_only) fails journal.DamagedJournal {}
}

test "a damaged entry is reported after a power cut, too" {
  create_hundred()
  io.sync("t/progress")
  _ = search_between(40, 47, ample)
  Disk.restart(0)
  damage_newest_entry()
  expect open("t", :read_only) fails journal.DamagedJournal {}
}

fn is_note_torn() -> Bool {
  bytes = io.read("t/progress")
  bytes.le32(8) is some(checksum) and checksum != crc.crc32c(0, bytes[..8])
}

// Without the note of progress, damage can't be told from a torn entry (README.md). So this leaves
// out a failed write that tears the note. A run that loses power gives no verdict.
test "whatever fails in an insert, damage to a journal can't quietly change its verdict" {
  model = scattered(33)
  create_with(model[..30])
  _ = search_between(0, 20, ample)
  fault: Fault = each(:failed_change, :failed_syncs, :full_disk)
  mishap = Mishap { fault, countdown: each(0..=40), pause: :short, seed: 0 }
  var verdict = Verdict.refused
  with_mishap(mishap, () => { verdict = try_insert(model[30..]) })
  if is_note_torn() { return }

  damaged: Text = each("t/journal", "t/journal2")
  Fs.files[damaged][30] ^= 1
  _ = open("t", :read_only) catch journal.DamagedJournal(_) { return }
  expect_saved(if has_taken_effect(verdict, model) { model[..] } else { model[..30] })
}

test "wherever a search loses power, damage to a journal is reported or does no harm" {
  model = scattered(30)
  create_with(model)
  _ = search_between(0, 20, ample)
  mishap = Mishap { fault: :power_cut, countdown: each(0..=40), pause: :short, seed: each(0, 1, 2) }
  with_mishap(mishap, () => {
    _ = search_between(50, 70, ample) catch _ {}
  })

  if is_note_torn() { return }

  Fs.files[each("t/journal", "t/journal2")][30] ^= 1
  _ = open("t", :read_only) catch journal.DamagedJournal(_) { return }
  expect_saved(model)
}

test "a file that a table can do without may be removed, whatever fails afterward" (
  mishap: Mishap,
  starts_with_insert: Bool,
) {
  model = scattered(30)
  create_with(model)
  _ = search_between(0, 20, ample)
  io.remove("t/{each("extremes", "progress", "costs")}", durable: false)

  with_mishap(mishap, () => {
    if starts_with_insert { _ = try_insert([]) }
    _ = search_between(50, 70, ample) catch _ { expect mishap.fault is :power_cut }
  })

  Disk.restart(mishap.seed)
  expect_saved(model)
}
