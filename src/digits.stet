// Decimal numbers, eight digits at a time, in the bytes of one word.

const zeros: u64 = 0x3030_3030_3030_3030

// The number in the first `size` bytes, which are digits. It looks at eight.
pub inline fn read_short(bytes: [u8], size: Size) -> u32 {
  require 1 <= size <= 8

  // The other bytes are shifted out. Each product then joins neighbors, and drops what's left over.
  singles = (bytes.load_le64(0) ^ zeros) <<% (64 - 8 * size)
  pairs = ((singles *% ((10 << 8) + 1)) >> 8) & 0x00ff_00ff_00ff_00ff
  fours = ((pairs *% ((100 << 16) + 1)) >> 16) & 0x0000_ffff_0000_ffff
  u32((fours *% ((10_000 << 32) + 1)) >> 32)
}

pub inline fn read(bytes: [u8], size: Size) -> u64 {
  require 1 <= size <= 19

  first_size = (size - 1) % 8 + 1
  var number = u64(read_short(bytes, first_size))
  for at in first_size..size by 8 {
    number = number * 100_000_000 + u64(read_short(bytes[at..], 8))
  }

  number
}
