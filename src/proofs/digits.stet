// How a number's decimal digits split into groups of eight.
part of digits

proof fn four_more_digits(number: Int) {
  require number >= 10_000
  claim decimal(number) == decimal(number / 10_000) + four_digits(number % 10_000)
}

proof fn eight_more_digits(number: Int) {
  require number >= 100_000_000
  claim decimal(number) == decimal(number / 100_000_000) + eight_digits(number % 100_000_000)

  four_more_digits(number)
}

// Whether these digits start with this many zeros, and no more, unless they're all zeros.
spec fn is_padding(digits: [u8], count: Int) -> Bool {
  0 <= count < digits.size
    and (every at in 0..count { digits[at] == '0' })
    and (count == digits.size - 1 or digits[count] != '0')
}

proof fn four_are_padded(number: Int, count: Int) {
  require 0 <= number < 10_000, is_padding(four_digits(number), count)
  claim decimal(number) == four_digits(number)[count..]
}

proof fn eight_are_padded(number: Int, count: Int) {
  require 0 <= number < 100_000_000, is_padding(eight_digits(number), count)
  claim decimal(number) == eight_digits(number)[count..]

  if count < 4 {
    four_more_digits(number)
    four_are_padded(number / 10_000, count)
  }
}
