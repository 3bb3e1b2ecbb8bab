// Whether a folder's files belong together. A backup that's copied over a table leaves the files
// that it lacks, and those are from another state of the table. The first line that fits decides:
//
//   The table's first entry is beside a later entry or note      the folder is refused
//   The newest whole entry is older than the note                the journal counts as damaged
//   The stamp on `extremes` is well ahead of an outdated note    the folder is refused
//   The stamp is from another state of the table                 `extremes` is ignored
//   There's no stamp, or the table has no cuts                   `extremes` is tried on a sample
//   Otherwise                                                    `extremes` is used
import io
import ./extremes { ExtremesFile, Window }
import ./journal { Entry, Stamp }
import ./journal_files { JournalFiles, Newest }
import ./page { Page, page_bytes, records_per_page }

const sample_pages = 16

pub data MixedFiles {}

MixedFiles is Shown {
  fn text(self) -> LogLine {
    "a backup was copied over newer files: restore into an empty folder"
  }
}

// The entry that's the table's state, and whatever extremes can be trusted with it.
pub fn sort_out(folder: io.Folder, records: io.File) -> (Newest, ExtremesFile) {
  claim if succeeds {
    result.0.entry.pages.size() <= result.0.entry.shape.batch_pages
  }

  entries = journal_files.find(folder)
  if has_first_entry_come_back(entries) { fail MixedFiles {} }
  newest = entries.read_newest(folder)
  var extremes_file = extremes.open(folder)
  is_trusted = match judge(extremes_file.stamp(), entries, newest) {
    :refuse => fail MixedFiles {}
    :ignore => false
    :try_on_sample => does_sample_agree(extremes_file, records, newest.entry)
    :use => true
  }

  if not is_trusted { extremes_file.disregard() }
  (newest, extremes_file)
}

// A table's first entry, which is the only one that the first version has, is replaced before
// there's another or a note. So it can only be beside them if it has come back from a backup.
fn has_first_entry_come_back(entries: JournalFiles) -> Bool {
  has_later_files = entries.sequences().size > 1 or (entries.progress?.sequence else 0) > 0
  has_later_files and entries.has_whole_entry(0)
}

type Verdict = refuse | ignore | try_on_sample | use

fn judge(stamp: Stamp?, entries: JournalFiles, newest: Newest) -> Verdict {
  found = stamp else return :try_on_sample  // Older versions leave none.
  if is_entry_left_over(found, entries, newest) { return :refuse }
  if not is_up_to_date(found, entries, newest) { return :ignore }

  // Two tables of one size that have no cuts may share their stamp.
  if newest.entry.index.cuts.is_empty() { :try_on_sample } else { :use }
}

// No commit stamps a file until its entry is noted, and a run only gets one entry ahead of the
// note. So with a stamp that's further ahead, the note is a backup's, and a later entry may not be.
fn is_entry_left_over(found: Stamp, entries: JournalFiles, newest: Newest) -> Bool {
  noted = entries.progress?.sequence else return false
  noted < newest.stamp.sequence and noted + 1 < found.sequence
}

// A commit stamps the file just before it writes its pages. So until the newest entry is applied,
// the stamp may be as old as the entry before it.
fn is_up_to_date(found: Stamp, entries: JournalFiles, newest: Newest) -> Bool {
  sequences = entries.sequences()
  earlier = if sequences.size > 1 { sequences[0] } else { 0 }
  found == newest.stamp
    or (not newest.is_applied and earlier <= found.sequence < newest.stamp.sequence)
}

// Whether the extremes are right about a few pages from all over the table. One that can't be read
// is left for the commands that need it.
fn does_sample_agree(extremes_file: ExtremesFile, records: io.File, entry: Entry) -> Bool {
  name_bytes = entry.shape.name_bytes
  page_count = entry.index.record_count.ceil_div(records_per_page(name_bytes))
  var window = Window(), bytes = [u8(0); page_bytes]
  count = min(sample_pages, page_count)
  for at in 0..count {
    number = at * page_count / count
    if entry.pages.offsets.has(number) { continue }
    known = window.get(extremes_file, number) else continue
    prices = {
      size = records.read_at(number * page_bytes, edit bytes)
      page.verify(number, bytes[..size])
      extremes.of(Page { number, name_bytes, bytes })
    } catch _ {
      continue
    }

    if prices != known { return false }
  }

  true
}
