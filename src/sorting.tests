import ./record { Price }

test "the order is that of a plain sort" (cheap: List<u8>, any_size: List<Price>) {
  prices = cheap.map(price => Int(price)) + any_size.map(price => Int(price))
  for part in [prices[..cheap.size], prices[..]] {
    expect order_of(copy part) == plain_order_of(part)
  }
}

test "records are rearranged whole, and the bytes between them are left alone" (prices: List<u8>) {
  width = each(18, 32, 65)
  slots_of = List.filled_by(256, price => List.filled_by(width, at => u8.wrap(price + at)) + [7])
  var bytes = prices.flat_map(price => slots_of[Int(price)])
  offsets = List.filled_by(prices.size, at => (width + 1) * at)
  rearrange(edit bytes, offsets, width, order_of(prices.map(price => Int(price))))
  expect bytes == prices.sorted().flat_map(price => slots_of[Int(price)])
}
