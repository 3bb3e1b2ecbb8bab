import io

// Makes a file's bytes and size durable. `File.sync` saves its times too, which costs another
// write.
pub fn sync(file: io.File) {
  if Disk.sync(file.handle, whole: false) is :failed(reason) { fail file.error(reason) }
}
