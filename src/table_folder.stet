// Creates a table in a folder, or opens the one that's there.
import io
import ./batch { Batch }
import ./durable { bytes_sent }
import ./index { Index }
import ./journal { Shape }
import ./journal_files
import ./leftovers
import ./line { Access }
import ./pager { Pager }
import ./table_file { TableFile }
import ./turns

const records_name = TableFile.records.name

pub data NoTable { folder: Text }

NoTable is Shown {
  fn text(self) -> LogLine { "{@folder} isn't a table: it has no journal" }
}

pub data Removed {}

Removed is Shown {
  fn text(self) -> LogLine {
    "the table was removed or replaced while this command waited for it"
  }
}

// The table exists once its journal does. It takes over no file, except for the empty `records`
// that a killed run may have left.
pub fn create(path: Path, shape: Shape, wait: Duration = 0s) {
  turn = turns.wait_to_create(io.Folder.open_or_create(path), wait)
  for file in TableFile.all {
    found = turn.folder.stat(file.name) else continue
    if file is not :records or found.size > 0 { fail turn.folder.error(file.name, :exists) }
  }

  _ = turn.folder.open_to_write(records_name)
  journal_files.create(turn.folder, journal.encode_head(0, shape, Index {}, Batch()))
}

// Fails unless there's a table in it.
pub fn open_folder(path: Path) -> io.Folder {
  no_table = NoTable { folder: path.display() }
  folder = io.Folder.open_to_edit(path) catch io.Error { reason: :missing | :not_folder, .. } {
    fail no_table
  }

  if not journal_files.exists(folder) { fail no_table }
  folder
}

// Fails with `Busy` if other runs keep it out for all of `wait`.
pub fn open(path: Path, access: Access, wait: Duration = 0s) -> (Pager, Index) {
  claim if succeeds { result.0.bytes_written == 0 and result.0.is_batch_in_limit() }
  claim bytes_sent() == 0

  // The path is only followed once.
  claim io.Folder.open_to_edit.calls.size <= 1

  folder = open_folder(path)
  file = match access {
    :read_only => folder.open(records_name)
    :read_write | :write_if_free => folder.open_to_write(records_name, create: false)
  }

  turn = turns.wait_for(folder, access, wait)
  if turn.folder.stat(records_name)?.is_same_file(file.stat()) != true { fail Removed {} }
  (newest, extremes_file) = leftovers.sort_out(turn.folder, file)
  Pager(turn, file, extremes_file, newest)
}
