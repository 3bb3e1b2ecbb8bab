import io

// All that the disk has been given so far, including the bytes of a write that failed.
pub spec fn bytes_sent() -> Int { Disk.write_at.calls.sum(call => call.args.data.size) }

// Whether each write so far was followed by a sync of the same file.
pub spec fn are_writes_synced() -> Bool {
  after io.File.write_at(written, _, _) returned _ {
    any sync(synced) returned _ { synced.name == written.name }
  }
}

// Makes a file's bytes and size durable. `File.sync` saves its times too, which costs another
// write.
pub fn sync(file: io.File) {
  claim if succeeds { Disk.sync(file.handle) returned :done }

  if Disk.sync(file.handle, whole: false) is :failed(reason) { fail file.error(reason) }
}

// Makes a new file's name durable before it has any bytes, and spares later runs that sync. Without
// it, a power cut could bring back a file that was removed, and is out of date by then.
pub fn open_or_create(folder: io.Folder, name: Str) -> io.File {
  file = folder.open_to_write(name, durable: false)
  if file.size() > 0 { file } else { folder.open_to_write(name, durable: true) }
}
