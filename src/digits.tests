test "a number is read whatever its size, and whatever follows it" (seed: u64, after: u8) {
  for size in 1..=19 {
    text = "{seed}".pad_start(19, '9').last_bytes(size)
    expect read(concat([text, [after; 8]]), size) == text.to_u64()
  }
}
