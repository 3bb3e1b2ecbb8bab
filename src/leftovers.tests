import system { FakeDisk }
import ./engine {
  Budget, ample, create_as_first_version, create_hundred, create_with, expect_saved, fail_to_insert,
  numbered, open, scattered, search, search_between, try_insert,
}
import ./history { Action, act }
import ./record { PriceRange }

with Fs, Disk, FileInfo, FileControl = FakeDisk.new()

type Backup = List<(Text, List<u8>)>

fn files_but(left_out: [Text]) -> Backup {
  io.list_names("t").filter(name => not left_out.has(name)).map(name => (name, io.read("t/{name}")))
}

// As `cp backup/* t` does.
fn copy_back(backup: Backup) {
  for (name, bytes) in backup { io.save("t/{name}", bytes) }
}

test "a backup that lacks the extremes is read rightly when it's copied over the table" {
  create_hundred()
  backup = files_but(["extremes"])
  _ = search_between(20, 29, ample)
  copy_back(backup)
  expect search_between(20, 29, each(0, ample)).cost.found == 10
  expect_saved(scattered(100))
}

test "a first-version backup that's copied over the table is refused, and nothing changes" {
  create_as_first_version()
  backup = files_but([])
  for low in [20, 60] { _ = search_between(low, low + 9, ample) }
  copy_back(backup)
  before = files_but([])
  expect try_insert(numbered([5], 100)) == :refused
  expect files_but([]) == before
}

// What may come between one action and the next.
type Interlude = failed_insert(is_killed: Bool) | back_up(has_extremes: Bool) | restore

type Rounds = List<(Action?, Interlude?)> where it.size <= 10

test "a backup that's copied over the table has its own records, whatever came between" (
  rounds: Rounds,
) {
  create_hundred()
  _ = search_between(40, 47, ample)
  var model = scattered(100)
  var backup = files_but(["extremes"]), backed_up = copy model
  for (action, interlude) in rounds + [(none, Interlude.restore)] {
    if action is some(next) { act(next, edit model) }
    event = interlude else continue
    match event {
      :failed_insert(is_killed) => fail_to_insert(is_killed)
      :back_up(has_extremes) => {
        backup = files_but(if has_extremes { [] } else { ["extremes"] })
        backed_up = model
      }
      :restore => {
        copy_back(backup)
        model = backed_up
      }
    }

    expect_saved(model)
  }
}

test "a first-version backup is read rightly or refused, whichever newer files are left beside it" {
  create_as_first_version()
  backup = files_but([])
  _ = search_between(20, 29, each(Budget.one_step.bytes, ample))
  for name in ["journal2", "progress", "extremes"] {
    if each(false, true) { io.remove("t/{name}") }
  }

  copy_back(backup)
  before = files_but([])
  outcome = search_between(20, 29, ample) catch e {
    expect "{e}".contains("restore into an empty folder") and files_but([]) == before
    return
  }

  expect outcome.cost.found == 10
  expect_saved(scattered(100))
}

test "a later backup that's copied over an earlier one is read rightly" {
  create_hundred()
  _ = search_between(40, 47, ample)
  earlier = files_but([])
  _ = search_between(20, 29, ample)
  later = files_but(["extremes"])
  copy_back(earlier)
  if each(false, true) { _ = search_between(70, 79, ample) }
  copy_back(later)
  if each(false, true) { io.remove("t/progress") }
  expect_saved(scattered(100))
}

// Leaves the file as an older version would have.
fn remove_stamp() {
  edit bytes = Fs.files["t/extremes"]
  bytes.truncate(bytes.size - extremes.entry_bytes)
}

test "an older version's extremes are used, and are kept when they get a stamp" {
  create_hundred()
  _ = search_between(8, 47, ample)
  remove_stamp()
  if each(false, true) { _ = search_between(70, 79, ample) }
  cost = search("t", PriceRange { low: 8, high: 47 }, 0, :count, _ => {}).cost
  expect cost.found == 40 and cost.pages_read == 0
}

test "an older version's extremes aren't used if a backup has come back under them" {
  create_hundred()
  if each(false, true) { _ = search_between(90, 99, ample) }
  backup = files_but(["extremes"])
  _ = search_between(20, 29, ample)
  remove_stamp()
  copy_back(backup)
  expect search_between(20, 29, each(0, ample)).cost.found == 10
  expect_saved(scattered(100))
}

test "a backup of another table that was filled in the same way isn't given this one's extremes" {
  model = numbered(List.filled_by(100, at => at))
  create_with(model)
  backup = files_but(["extremes"])
  io.remove_tree("t")
  create_hundred()
  copy_back(backup)
  expect_saved(model)
}

test "a damaged page doesn't stop a search that skips it, with or without a stamp" {
  create_hundred()
  _ = search_between(8, 47, ample)
  if each(false, true) { remove_stamp() }
  Fs.files["t/records"][0] ^= 1
  expect search_between(8, 47, ample).cost.found == 40
}

test "a backup from before there was a second journal isn't read by a later one" {
  create_as_first_version()
  _ = search_between(60, 69, Budget.one_step.bytes)
  backup = files_but(["extremes"])
  expect not backup.any(((name, _)) => name == "journal2")
  for _ in 0..each(1..6) { _ = search_between(60, 69, Budget.one_step.bytes) }
  copy_back(backup)
  _ = open("t", :read_only) catch e {
    expect "{e}".contains("restore into an empty folder")
    return
  }

  expect_saved(scattered(100))
}
