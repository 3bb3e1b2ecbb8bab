// Decimal numbers, eight digits at a time, in the bytes of one word.

const zeros: u64 = 0x3030_3030_3030_3030

// The number in the first `size` bytes, which are digits. It looks at eight.
pub inline fn read_short(bytes: [u8], size: Size) -> u32 {
  require 1 <= size <= 8

  // The other bytes are shifted out. Each product then joins neighbors, and drops what's left over.
  singles = (bytes.load_le64(0) ^ zeros) <<% (64 - 8 * size)
  pairs = ((singles *% ((10 << 8) + 1)) >> 8) & 0x00ff_00ff_00ff_00ff
  fours = ((pairs *% ((100 << 16) + 1)) >> 16) & 0x0000_ffff_0000_ffff
  u32((fours *% ((10_000 << 32) + 1)) >> 32)
}

pub inline fn read(bytes: [u8], size: Size) -> u64 {
  require 1 <= size <= 19

  first_size = (size - 1) % 8 + 1
  var number = u64(read_short(bytes, first_size))
  for at in first_size..size by 8 {
    number = number * 100_000_000 + u64(read_short(bytes[at..], 8))
  }

  number
}

// The four digits of each number below 10,000, the first in the lowest byte.
const groups: List<u32> = List.filled_by(10_000, number => {
  u32(
    number / 1000 + ((number / 100 % 10) << 8) + ((number / 10 % 10) << 16) + ((number % 10) << 24)
  )
})

inline fn spread(number: u64) -> u64 {
  require number < 100_000_000

  u64(groups[Int(number / 10_000)]) | (u64(groups[Int(number % 10_000)]) << 32)
}

inline fn write_short(edit out: [u8], number: u64) -> Size {
  require number < 100_000_000

  singles = spread(number)
  leading_zeros = (singles | (1 << 56)).trailing_zeros() / 8
  out.store_le64(0, (singles | zeros) >> (8 * leading_zeros))
  8 - leading_zeros
}

// Writes a number, and returns its size. It may change up to 24 bytes.
pub inline fn write(edit out: [u8], number: u64) -> Size {
  require out.size >= 24

  if number < 100_000_000 { return write_short(edit out, number) }
  (upper, last_eight) = (number / 100_000_000, number % 100_000_000)
  var size = 0
  if upper < 100_000_000 {
    size = write_short(edit out, upper)
  } else {
    size = write_short(edit out, upper / 100_000_000) + 8
    out.store_le64(size - 8, spread(upper % 100_000_000) | zeros)
  }

  out.store_le64(size, spread(last_eight) | zeros)
  size + 8
}
