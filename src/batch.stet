// The pages that will be journaled together. They share one buffer, so that records can move
// between them, and they can be written without being gathered first.
import ./page { page_bytes }

pub type Batch {
  pub readonly offsets: Map<Size, Size> = Map(),  // by page number, in the buffer's order
  pub bytes: List<u8> = [],
}

pub fn Batch.new() -> Batch { Batch {} }

pub fn Batch.size(self) -> Size { @offsets.size }

pub fn Batch.all_pages(self) -> [u8] { @bytes[..@size() * page_bytes] }

pub fn Batch.get(self, number: Size) -> [u8]? {
  offset = try @offsets.get(number)
  @bytes[offset..offset + page_bytes]
}

// Adds a page that `fill` provides, and returns its offset.
pub fn Batch.add<E>(edit self, number: Size, fill: fn(edit [u8]) fails E) -> Size {
  offset = @size() * page_bytes
  @bytes.grow_to(offset + page_bytes, 0)
  fill(edit @bytes[offset..offset + page_bytes])
  @offsets[number] = offset
  offset
}

// Keeps the pages that were added first.
pub fn Batch.truncate(edit self, size: Size) {
  claim @size() <= old @size()

  while @offsets.size > size {
    latest = @offsets.key_at(@offsets.size - 1)
    @offsets.swap_remove(latest)
  }
}

pub fn Batch.clear(edit self) { @offsets.clear() }

pub fn Batch.seal(edit self) {
  for number, offset in @offsets { page.seal(number, edit @bytes[offset..offset + page_bytes]) }
}
