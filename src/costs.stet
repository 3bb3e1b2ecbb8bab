// The log of what each search cost. Nothing depends on it, so it isn't synced, and an entry that a
// power cut has damaged is left out.
import crc
import io
import ./durable { bytes_sent }
import ./table_file { TableFile }

pub data Cost { found: Size, pages_read: Size, bytes_written: Size }

const checksum_at = 3 * 8
pub const entry_bytes = checksum_at + 4

// The caller has to hold a turn that began alone. It may be shared by now, but there's only one
// such.
pub fn add(folder: io.Folder, cost: Cost) {
  claim bytes_sent() <= entry_bytes
  claim io.File.write_at.calls.size <= 1
  claim before io.File.write_at(_, _, bytes) { bytes.size == entry_bytes }

  var entry = List<u8>()
  entry.put_le_i64(cost.found)
  entry.put_le_i64(cost.pages_read)
  entry.put_le_i64(cost.bytes_written)
  entry.put_le32(crc.crc32c(0, entry))

  file = folder.open_to_write(TableFile.costs.name, durable: false)
  size = file.size()
  file.write_at(size - size % entry_bytes, entry)
}

pub fn read_all(folder: io.Folder) -> List<Cost> {
  bytes = folder.read(TableFile.costs.name) catch io.Error { reason: :missing, .. } { return [] }
  bytes.chunks(entry_bytes).filter_map(entry => decode(entry))
}

fn decode(entry: [u8]) -> Cost? {
  checksum = try entry.le32(checksum_at)
  if checksum != crc.crc32c(0, entry[..checksum_at]) { return none }
  Cost {
    found: try Size.of(entry.load_le64(0)),
    pages_read: try Size.of(entry.load_le64(8)),
    bytes_written: try Size.of(entry.load_le64(16)),
  }
}
