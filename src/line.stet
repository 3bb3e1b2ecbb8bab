// The line of commands that are waiting for a table.
//
// A place is a shared lock on one byte of `records`, and has nothing to do with what that byte
// holds. So joining never waits or writes, and a command that's killed leaves the line. Each kind
// of access has its own range of bytes, but their places are numbered together.
import io
import ./table_file { TableFile }

pub type Access =
  | read_only
  | read_write
  | write_if_free  // If readers stay too long, it joins them, and then mustn't write.

const place_count = 1 << 48

// Dropping it leaves the line.
pub type Place { file: io.File, access: Access, number: Int }

fn offset_of(access: Access, number: Int) -> Int { Int(access) * place_count + number }

fn is_any_taken(file: io.File, access: Access, start: Int, end: Int) -> Bool {
  if start == end { return false }
  match Disk.is_locked(file.handle, offset_of(access, start), end - start) {
    :locked => true
    :unlocked => false
    :failed(reason) => fail file.error(reason)
  }
}

// The first number that's behind everyone, by a binary search of each range.
fn end_of_line(file: io.File) -> Int {
  var low = 0
  for access in Access.all {
    var high = place_count
    while is_any_taken(file, access, low, high) {
      middle = (low + high) / 2
      if is_any_taken(file, access, middle, high) { low = middle + 1 } else { high = middle }
    }
  }

  low
}

// Two that join at the same moment may get one number, and then neither is behind the other.
pub fn join(folder: io.Folder, access: Access) -> Place {
  file = folder.open(TableFile.records.name)
  number = end_of_line(file)
  if Disk.lock(file.handle, offset_of(access, number), 1, :shared) is :failed(reason) {
    fail file.error(reason)
  }

  Place { file, access, number }
}

pub fn Place.is_behind(self, access: Access) -> Bool { is_any_taken(@file, access, 0, @number) }

pub fn Place.is_behind_another_kind(self) -> Bool {
  for access in Access.all {
    if access != @access and @is_behind(access) { return true }
  }

  false
}
