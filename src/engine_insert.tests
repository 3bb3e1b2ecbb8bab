import system { FakeDisk }
import ./mishap { Fault, Mishap, with_mishap }

with Fs, Disk, FileInfo, FileControl = FakeDisk.new()

test "an insert of several runs is merged, and searches on a small budget finish its job" {
  create_hundred()
  for low in [10, 40, 70] { _ = search_between(low, low + 7, ample) }
  records = scattered(600, first_id: 100)
  insert_records(records, is_settled: false)
  expect_saved(scattered(700))
  while has_job() { expect search_between(40, 47, 200_000).cost.found == 56 }

  expect_saved(scattered(700))
  expect Fs.files["t/records"].size == 175 * page.page_bytes
}

// A sync that fails leaves its entry readable, although a power cut will take it back. The entry
// before it still has records waiting on the pages that an insert would reuse.
test "a job whose last sync failed loses nothing to the next insert and a power cut" {
  create_hundred()
  _ = search_between(40, 47, ample)
  {
    var opened = open("t", :read_write)
    opened.insert_records(scattered(20, first_id: 100))
    Disk.syncs_before_failure = each(0..40)
    opened.settle() catch _ {}
    Disk.syncs_before_failure = none
  }

  // It's refused only once it has made room for its records.
  {
    var opened = open("t", :read_write), chunks: List<List<u8>> = [copy "not a record\n".bytes]
    expect opened.insert(() => chunks.pop()) fails record.BadLine { .. }
  }

  Disk.restart(each(0..8))
  expect_saved(scattered(120))
}

test "an insert that has room for its pages, but not for its entry, gives them back" {
  create_hundred()
  Fs.free_bytes = 5 * page.page_bytes + 200
  expect try_insert(numbered(List.filled(20, 5), 100)) == :refused
  expect not has_spare_pages()
}

test "a search that makes a job's last commit gives back the pages where its records waited" {
  create_hundred()
  _ = search_between(40, 47, ample)
  {
    var opened = open("t", :read_write)
    opened.insert_records(numbered([5], 100))
    _ = opened.work_on_job(no_budget)
    opened.pager.save_entry(opened.index, in_place: false)  // It's killed here.
  }

  _ = search_between(40, 47, ample)
  expect not has_spare_pages()
}

test "whatever fails, an insert's spare pages are gone after the next search that rearranges" {
  create_with(scattered(30))
  _ = search_between(0, 20, ample)
  mishap = Mishap { fault: each(Fault.all), countdown: each(0..=40), pause: :short, seed: 0 }
  var verdict = Verdict.refused
  with_mishap(mishap, () => { verdict = try_insert(numbered([5, 50, 95], 30)) })

  // A full disk can't wait for that search, which needs room itself.
  if mishap.fault is :full_disk and verdict is :refused { expect not has_spare_pages() }
  _ = search_between(60, 70, ample)
  expect not has_spare_pages()
}
