// Decimal numbers, eight digits at a time, in the bytes of one word.
part proofs/digits

const zeros: u64 = 0x3030_3030_3030_3030

// The number in the first `size` bytes, which are digits. It looks at eight.
pub inline fn read_short(bytes: [u8], size: Size) -> u32 {
  require 1 <= size <= 8

  // The other bytes are shifted out. Each product then joins neighbors, and drops what's left over.
  singles = (bytes.load_le64(0) ^ zeros) <<% (64 - 8 * size)
  pairs = ((singles *% ((10 << 8) + 1)) >> 8) & 0x00ff_00ff_00ff_00ff
  fours = ((pairs *% ((100 << 16) + 1)) >> 16) & 0x0000_ffff_0000_ffff
  u32((fours *% ((10_000 << 32) + 1)) >> 32)
}

pub inline fn read(bytes: [u8], size: Size) -> u64 {
  require 1 <= size <= 19

  first_size = (size - 1) % 8 + 1
  var number = u64(read_short(bytes, first_size))
  for at in first_size..size by 8 {
    number = number * 100_000_000 + u64(read_short(bytes[at..], 8))
  }

  number
}

// The four digits of each number below 10,000, the first in the lowest byte.
const groups: List<u32> = List.filled_by(10_000, number => {
  u32(
    number / 1000 + ((number / 100 % 10) << 8) + ((number / 10 % 10) << 16) + ((number % 10) << 24)
  )
})

spec fn four_digits(number: Int) -> [u8] {
  require 0 <= number < 10_000

  [
    u8('0' + number / 1000),
    u8('0' + number / 100 % 10),
    u8('0' + number / 10 % 10),
    u8('0' + number % 10),
  ]
}

spec fn eight_digits(number: Int) -> [u8] {
  require 0 <= number < 100_000_000

  four_digits(number / 10_000) + four_digits(number % 10_000)
}

spec fn byte_of(word: u64, at: Int) -> Int {
  require 0 <= at < 8

  (word >> (8 * at)) & 0xff
}

inline fn group_of(number: u64) -> u64 {
  require number < 10_000
  claim result < 1 << 32
  claim every at in 0..4 { '0' + byte_of(result, at) == four_digits(number)[at] }

  prove groups[Int(number)]
    == number / 1000
      + ((number / 100 % 10) << 8)
      + ((number / 10 % 10) << 16)
      + ((number % 10) << 24)
  u64(groups[Int(number)])
}

inline fn spread(number: u64) -> u64 {
  require number < 100_000_000
  claim every at in 0..8 {
    byte_of(result, at) < 10 and '0' + byte_of(result, at) == eight_digits(number)[at]
  }

  group_of(number / 10_000) | (group_of(number % 10_000) << 32)
}

inline fn count_leading_zeros(singles: u64) -> Size {
  claim result < 8 and (result == 7 or byte_of(singles, result) != 0)
  claim every at in 0..8 { at >= result or byte_of(singles, at) == 0 }

  (singles | (1 << 56)).trailing_zeros() / 8
}

// Stores eight bytes, which begin with the digits after the first `skipped`.
inline fn store_digits(edit out: [u8], start: Size, singles: u64, skipped: Size) {
  require skipped < 8
  proved require every at in 0..8 { byte_of(singles, at) < 10 }
  claim start + 8 <= out.size and out[..start] == (old out)[..start]
  claim every at in 0..8 {
    at < skipped or out[start + at - skipped] == '0' + byte_of(singles, at)
  }

  word = (singles | zeros) >> (8 * skipped)
  prove every at in 0..8 {
    at < skipped or byte_of(word, at - skipped) == '0' + byte_of(singles, at)
  }

  out.store_le64(start, word)
}

inline fn write_short(edit out: [u8], number: u64) -> Size {
  require number < 100_000_000
  claim result <= min(8, out.size) and out[..result] == decimal(number)

  singles = spread(number)
  leading_zeros = count_leading_zeros(singles)
  store_digits(edit out, 0, singles, leading_zeros)
  proof eight_are_padded(number, leading_zeros)
  8 - leading_zeros
}

inline fn write_eight(edit out: [u8], start: Size, number: u64) {
  require number < 100_000_000
  claim start + 8 <= out.size and out[..start + 8] == (old out)[..start] + eight_digits(number)

  store_digits(edit out, start, spread(number), 0)
}

// Writes a number, and returns its size. It may change up to 24 bytes.
pub inline fn write(edit out: [u8], number: u64) -> Size {
  require out.size >= 24
  claim result <= 24 and out[..result] == decimal(number)

  if number < 100_000_000 { return write_short(edit out, number) }
  (upper, last_eight) = (number / 100_000_000, number % 100_000_000)
  var size = 0
  if upper < 100_000_000 {
    size = write_short(edit out, upper)
  } else {
    size = write_short(edit out, upper / 100_000_000) + 8
    write_eight(edit out, size - 8, upper % 100_000_000)
    proof eight_more_digits(upper)
  }

  write_eight(edit out, size, last_eight)
  proof eight_more_digits(number)  // The two parts make up the whole number.
  size + 8
}
