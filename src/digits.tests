test "a number is read whatever its size, and whatever follows it" (seed: u64, after: u8) {
  for size in 1..=19 {
    text = "{seed}".pad_start(19, '9').last_bytes(size)
    expect read(concat([text, [after; 8]]), size) == text.to_u64()
  }
}

fn written(number: u64) -> Text {
  var out = [u8(0); 24]
  size = write(edit out, number)
  out[..size].utf8_lossy()
}

test "a number is written whatever its size" (seed: u64) {
  for shift in 0..64 { expect written(seed >> shift) == "{seed >> shift}" }
}

test "each power of ten is written, and the number before it" {
  for power in 0..=19 {
    for number in [u64(10).pow(power), u64(10).pow(power) - 1, u64.max_value()] {
      expect written(number) == "{number}"
    }
  }
}

test "every group of four digits is written, in either half" {
  for group in 0..10_000 { expect written(u64(group * 10_001)) == "{group * 10_001}" }
}
