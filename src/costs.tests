import system { FakeDisk }

with Fs, Disk, FileInfo, FileControl = FakeDisk.new()

fn cost(found: Size) -> Cost { Cost { found, pages_read: 2, bytes_written: 3 } }

test "a damaged or torn entry doesn't spoil the others" {
  folder = io.Folder.open_or_create("t")
  expect read_all(folder) == []
  for found in 0..3 { add(folder, cost(found)) }
  Fs.files["t/costs"][0] ^= 1
  Fs.files["t/costs"].truncate(3 * entry_bytes - 5)
  expect read_all(folder) == [cost(1)]
  add(folder, cost(3))
  expect read_all(folder) == [cost(1), cost(3)]
}
