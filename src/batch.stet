// The pages that will be journaled together. They share one buffer, so that records can move
// between them, and they can be written without being gathered first.
import ./page { page_bytes }

pub type Batch {
  pub readonly offsets: Map<Size, Size> = Map(),  // by page number, in the buffer's order
  pub readonly bytes: List<u8> = [],
}
  claim every at, entry in @offsets.entry_list() { entry.value == at * page_bytes }
  claim @offsets.size * page_bytes <= @bytes.size

pub fn Batch.new() -> Batch { Batch {} }

pub fn Batch.size(self) -> Size { @offsets.size }

pub fn Batch.all_pages(self) -> [u8] { @bytes[..@size() * page_bytes] }

pub inline fn Batch.buffer(self) -> edit [u8] { @bytes[..] }

pub fn Batch.get(self, number: Size) -> [u8]? {
  offset = try @offsets.get(number)
  @bytes[offset..offset + page_bytes]
}

// Where a page is, if it's among the first `count`.
pub spec fn Batch.offset_among(self, count: Int, number: Int) -> Int? {
  offset = try @offsets.get(try Size.of(number))
  if offset < count * page_bytes { offset } else { none }
}

pub proof fn pages_are_apart(batch: Batch) {
  claim every number: Size {
    if batch.offsets.get(number) is some(offset) {
      offset % page_bytes == 0 and offset + page_bytes <= batch.size() * page_bytes
    }
  }

  claim every a: Size {
    every b: Size {
      if a != b and batch.offsets.has(a) { batch.offsets.get(a) != batch.offsets.get(b) }
    }
  }
}

// Whether the two have the same first `count` pages.
pub spec fn Batch.starts_as(self, other: Batch, count: Int) -> Bool {
  0 <= count <= min(@size(), other.size())
    and @bytes[..count * page_bytes] == other.bytes[..count * page_bytes]
    and every number: Size {
      @offset_among(count, number) == other.offset_among(count, number)
    }
}

// Adds a page that `fill` provides, and returns its offset.
pub inline fn Batch.add<E>(edit self, number: Size, fill: fn(edit [u8]) fails E) -> Size {
  require not @offsets.has(number)
  claim @starts_as(old self, old @size())
  claim @size() == old @size() + Int(succeeds)
  claim if succeeds {
    result == old @size() * page_bytes and @offsets.get(number) == result
  }

  claim every other: Size {
    other == number or @offsets.get(other) == (old @offsets).get(other)
  }

  offset = @size() * page_bytes
  @bytes.grow_to(offset + page_bytes, 0)
  fill(edit @bytes[offset..offset + page_bytes])
  @offsets[number] = offset
  offset
}

// Keeps the pages that were added first.
pub fn Batch.truncate(edit self, size: Size) {
  claim @size() == min(size, old @size()) and @starts_as(old self, @size())

  while @offsets.size > size {
    latest = @offsets.key_at(@offsets.size - 1)
    @offsets.swap_remove(latest)
  }
}

// Overwrites part of a page.
pub inline fn Batch.write(edit self, at: Size, written: [u8]) {
  claim identical(@offsets, old @offsets)
  claim at + written.size <= (old @bytes).size
  claim @bytes == (old @bytes)[..at] + written + (old @bytes)[at + written.size..]

  @bytes[at..at + written.size].copy_from(written)
}

pub fn Batch.clear(edit self) { @offsets.clear() }

pub spec fn Batch.is_sealing_of(self, before: Batch) -> Bool {
  identical(@offsets, before.offsets)
    and @bytes.size == before.bytes.size
    and every at, byte in @bytes {
      at % page_bytes >= page.checksum_at or byte == before.bytes[at]
    }
}

pub fn Batch.seal(edit self) {
  claim @is_sealing_of(old self)

  for number, offset in @offsets { page.seal(number, edit @bytes[offset..offset + page_bytes]) }
}
