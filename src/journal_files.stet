// Where the journal's entries are kept.
//
// They alternate between two files, so that one can be written in place, which takes one sync,
// while the other still has the entry before it. The newest whole entry is the table's state.
//
// The file `progress` says how far the newest has got. The note that it's saved is synced, which is
// how its damage is told from a tear. The note that it's applied isn't, as losing that one only
// means that some pages are written in place again.
import crc
import file_changes { PendingFile, SaveOptions }
import io
import ./durable { bytes_sent }
import ./journal { DamagedJournal, Entry, Outline, Stamp, start_bytes }
import ./table_file { TableFile }

// An entry is saved, and then applied: its pages are durable in the record file.
pub data Progress { sequence: Size, is_applied: Bool }

pub const progress_bytes = 12

fn name_of(sequence: Size) -> Str {
  if sequence % 2 == 0 { TableFile.journal.name } else { TableFile.journal2.name }
}

pub fn exists(folder: io.Folder) -> Bool { folder.exists(name_of(0)) }

pub fn create(folder: io.Folder, head: [u8]) { folder.save_new(name_of(0), head) }

pub fn note(folder: io.Folder, progress: Progress) {
  claim bytes_sent() <= progress_bytes
  claim if succeeds and not progress.is_applied { durable.are_writes_synced() }

  var bytes = [u8(0); progress_bytes]
  bytes.store_le64(0, u64(2 * progress.sequence + Int(progress.is_applied)))
  bytes.store_le32(8, crc.crc32c(0, bytes[..8]))
  file = durable.open_or_create(folder, TableFile.progress.name)
  file.write_at(0, bytes)
  if not progress.is_applied { durable.sync(file) }
}

fn read_progress(folder: io.Folder) -> Progress? {
  file = folder.open(TableFile.progress.name) catch io.Error { reason: :missing, .. } {
    return none
  }

  bytes = try file.read_exact(0, progress_bytes)
  if bytes.le32(8) != crc.crc32c(0, bytes[..8]) { return none }
  number = try Size.of(bytes.load_le64(0))
  Progress { sequence: number / 2, is_applied: number % 2 == 1 }
}

type Candidate { file: io.File, outline: Outline }

fn candidate(folder: io.Folder, parity: Size) -> Candidate? {
  file = folder.open(name_of(parity)) catch io.Error { reason: :missing, .. } { return none }
  var start = [u8(0); start_bytes]
  size = file.read_at(0, edit start)
  outline = try journal.outline(start[..size], file.size())
  if outline.sequence % 2 == parity { Candidate { file, outline } } else { none }
}

fn Candidate.read(self, is_applied: Bool) -> (Entry, Stamp) {
  claim if succeeds { result.0.pages.size() <= result.0.shape.batch_pages }

  head_bytes = @outline.head_bytes
  size = if is_applied { head_bytes } else { @outline.all_bytes }
  bytes = @file.read_exact(0, size) else fail DamagedJournal {}
  entry = journal.decode(bytes[..head_bytes], if is_applied { none } else { bytes[head_bytes..] })
  (entry, journal.stamp_of(@outline.sequence, bytes[..head_bytes]))
}

// The note and the entries that a folder has, from the oldest. No entry has been checked yet.
pub type JournalFiles { pub readonly progress: Progress?, candidates: List<Candidate> }

pub fn find(folder: io.Folder) -> JournalFiles {
  progress = read_progress(folder)
  var candidates = List<Candidate>()
  for parity in 0..2 {
    if candidate(folder, parity) is some(found) { candidates.push(found) }
  }

  candidates.sort_by(found => found.outline.sequence)
  JournalFiles { progress, candidates }
}

pub fn JournalFiles.sequences(self) -> List<Size> {
  @candidates.map(found => found.outline.sequence)
}

pub fn JournalFiles.has_whole_entry(self, sequence: Size) -> Bool {
  found = @candidates.first_where(it => it.outline.sequence == sequence) else return false
  _ = found.read(is_applied: false) catch DamagedJournal(_) { return false }
  true
}

pub data Newest {
  entry: Entry,
  stamp: Stamp,
  is_applied: Bool,  // as far as is known
}

// The newest whole entry.
pub fn JournalFiles.read_newest(self, folder: io.Folder) -> Newest {
  claim if succeeds { result.entry.pages.size() <= result.entry.shape.batch_pages }

  noted = @progress else Progress { sequence: 0, is_applied: false }
  for found in reverse @candidates {
    // An entry that was once saved can't have been torn, so the one before it mustn't stand in.
    sequence = found.outline.sequence
    if sequence < noted.sequence { break }
    is_applied = noted == Progress { sequence, is_applied: true }
    (entry, stamp) = found.read(is_applied) catch DamagedJournal(_) { continue }

    // A killed run may not have synced it, and a power cut would then take back what this run
    // shows. No commit relies on this, so a failing disk can still be read.
    if not is_applied {
      folder.sync_all([name_of(sequence), ""]) catch _ {}
    }

    return Newest { entry, stamp, is_applied }
  }

  fail DamagedJournal {}
}

// An entry that isn't applied may not be durable either, so both it and the one before it have to
// stay whole. The next one then takes its place, all at once, and has to include its pages.
pub fn Progress.next_sequence(self) -> Size {
  claim result > @sequence and (result % 2 == @sequence % 2) == not @is_applied

  @sequence + if @is_applied { 1 } else { 2 }
}

// Makes an entry durable, and leaves the file as it was if that's cut short.
pub fn replace(folder: io.Folder, sequence: Size, head: [u8], pages: [u8]) {
  claim bytes_sent() <= head.size + pages.size
  claim before file_changes.with_uncommitted_file_in(within, path, _, _) {
    within.name == folder.name and path == name_of(sequence)
  }

  claim before PendingFile.commit(draft) {
    Disk.write_at(draft.file, 0, head + pages) returned :done
  }

  claim if succeeds { PendingFile.commit returned _ }

  // This is what `Folder.save` does, but a proof can't count the bytes that that writes.
  name = name_of(sequence)
  file_changes.with_uncommitted_file_in(folder, name, SaveOptions { mode: 0o666 }, draft => {
    if Disk.write_at(draft.file, 0, concat([head, pages])) is :failed(reason) {
      fail folder.error(name, reason)
    }

    draft.commit()
  })
}

// Makes an entry durable, in place of one that's no longer needed.
pub fn overwrite(folder: io.Folder, sequence: Size, head: [u8], pages: [u8]) {
  claim bytes_sent() <= head.size + pages.size
  claim before io.Folder.open_to_write(within, name) {
    within.name == folder.name and name == name_of(sequence)
  }

  claim if succeeds {
    replace(folder, sequence, head, pages) returned _
      or (io.File.write_at(_, 0, head) returned _
        and io.File.write_at(_, head.size, pages) returned _
        and durable.are_writes_synced())
  }

  file = folder.open_to_write(
    name_of(sequence),
    create: false,
  ) catch io.Error { reason: :missing, .. } {
    return replace(folder, sequence, head, pages)
  }

  // A failed sync can spoil new blocks for good, even if they're written again, so it never grows.
  if file.size() < head.size + pages.size { return replace(folder, sequence, head, pages) }
  file.write_at(0, head)
  file.write_at(head.size, pages)
  durable.sync(file)
}
