import ./record { Price }

test "the order is that of a plain sort" (cheap: List<u8>, any_size: List<Price>) {
  prices = cheap.map(price => Int(price)) + any_size.map(price => Int(price))
  for part in [prices[..cheap.size], prices[..]] {
    expect order_of(copy part) == plain_order_of(part)
  }
}

test "records are rearranged whole, and the bytes between them are left alone" (prices: List<u8>) {
  var bytes = prices.flat_map(price => [price, ~price, 7].list())
  offsets = List.filled_by(prices.size, at => 3 * at)
  rearrange(edit bytes, offsets, 2, order_of(prices.map(price => Int(price))))
  expect bytes == prices.sorted().flat_map(price => [price, ~price, 7].list())
}
