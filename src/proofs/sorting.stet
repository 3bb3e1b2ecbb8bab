// Why sorting numbers that hold a price and a position gives the order of the prices.
part of sorting

proof fn positions_are_one_to_one(order: [Int], count: Int) {
  require 0 <= count, is_permutation(order, range_list(0, count))
  claim order.size == count and is_one_to_one(order)

  permutation_size(order, range_list(0, count))
  permutation_all(order, range_list(0, count), position => 0 <= position < count)
  permutation_distinct(order, range_list(0, count), position => position)
}

proof fn keys_give_the_order(prices: [Int], low: Int, scale: Int, keys: [Int], sorted_keys: [Int]) {
  require 0 < prices.size <= scale, every price in prices { low <= price }
  require keys == range_list(0, prices.size).map(at => (prices[at] - low) * scale + at)
  require is_permutation(sorted_keys, keys)
  require every j in 0..sorted_keys.size {
    every i in 0..j { sorted_keys[i] <= sorted_keys[j] }
  }

  claim is_order_of(sorted_keys.map(key => key % scale), prices)

  order = sorted_keys.map(key => key % scale)
  prove every at in 0..prices.size {
    keys[at] >= 0 and keys[at] % scale == at and keys[at] / scale == prices[at] - low
  } by {
    index_splits(prices[at] - low, at, scale)
  }

  prove keys.map(key => key % scale) == range_list(0, prices.size)
  permutation_map(sorted_keys, keys, key => key % scale)
  positions_are_one_to_one(order, prices.size)
  permutation_all(
    sorted_keys,
    keys,
    key => key >= 0 and prices.get(key % scale) == key / scale + low,
  )
  prove every i in 0..order.size {
    sorted_keys[i] >= 0 and prices[order[i]] == sorted_keys[i] / scale + low
  }
}
