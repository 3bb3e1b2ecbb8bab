// Why sorting numbers that hold a price and a position gives the order of the prices.
part of sorting

proof fn positions_are_one_to_one(order: [Int], count: Int) {
  require 0 <= count, is_permutation(order, range_list(0, count))
  claim order.size == count and is_one_to_one(order)
}

proof fn keys_give_the_order(prices: [Int], low: Int, scale: Int, keys: [Int], sorted_keys: [Int]) {
  require 0 < prices.size <= scale, every price in prices { low <= price }
  require keys == range_list(0, prices.size).map(at => (prices[at] - low) * scale + at)
  require is_permutation(sorted_keys, keys)
  require every j in 0..sorted_keys.size {
    every i in 0..j { sorted_keys[i] <= sorted_keys[j] }
  }

  claim is_order_of(sorted_keys.map(key => key % scale), prices)

  prove keys.map(key => key % scale) == range_list(0, prices.size)

  permutation_map(sorted_keys, keys, key => key % scale)
}
