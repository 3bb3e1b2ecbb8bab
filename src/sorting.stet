// Sorts records where they lie in a buffer, moving each of them once.
import sorted/numbers
import ./item { after_write, is_same_outside, item_at }
import ./page { name_offset }

part proofs/sorting

// Whether `order` has each position of the prices once, from the cheapest to the dearest.
pub spec fn is_order_of(order: [Int], prices: [Int]) -> Bool {
  is_permutation(order, range_list(0, prices.size))
    and order.size == prices.size
    and is_one_to_one(order)
    and every j in 0..order.size {
      every i in 0..j { prices[order[i]] <= prices[order[j]] }
    }
}

spec fn is_one_to_one(order: [Int]) -> Bool {
  every j in 0..order.size {
    0 <= order[j] < order.size and every i in 0..j { order[i] != order[j] }
  }
}

// The positions of these prices, from the cheapest to the dearest. Ties keep their order.
pub fn order_of(take prices: List<Int>) -> List<Int> {
  claim is_order_of(result, old prices)

  var low = Int.max_value(), high = 0
  for at, price in prices {
    invariant every seen in prices[..at] { low <= seen <= high }

    (low, high) = (min(low, price), max(high, price))
  }

  position_bits = u64(prices.size).bit_width()
  if prices.is_empty() or u64(high - low).bit_width() + position_bits > 63 {
    return plain_order_of(prices)
  }

  // A price and its position fit in one number, and plain numbers sort several times faster.
  spec scale = 1 << position_bits
  spec keys = range_list(0, prices.size).map(at => ((old prices)[at] - low) * scale + at)
  for position, edit key in prices {
    invariant prices == keys[..position] + (old prices)[position..]

    key = ((key - low) << position_bits) + position
  }

  numbers.sort_ints(edit prices)
  spec sorted_keys = prices
  for at, edit key in prices {
    invariant every i in 0..prices.size {
      prices[i] == if i < at { sorted_keys[i] % scale } else { sorted_keys[i] }
    }

    key &= (1 << position_bits) - 1
  }

  proof keys_give_the_order(old prices, low, scale, keys, sorted_keys)
  prices
}

fn plain_order_of(prices: [Int]) -> List<Int> {
  claim is_order_of(result, prices)

  positions = List.filled_by(prices.size, position => position)
  order = positions.sorted_by(position => prices[position])
  proof positions_are_one_to_one(order, prices.size)  // Sorting only permutes them.
  order
}

pub spec fn are_apart(first: Int, second: Int, width: Int) -> Bool {
  first + width <= second or second + width <= first
}

// A slot has over 16 bytes. For the usual few dozen, this is quicker than a call to copy them.
inline fn copy_record(edit bytes: [u8], from: Int, to: Int, width: Size) {
  proved require width >= name_offset and are_apart(from, to, width)
  proved require 0 <= from <= bytes.size - width and 0 <= to <= bytes.size - width
  claim item_at(bytes, to, width) == item_at(old bytes, from, width)
  claim is_same_outside(bytes, old bytes, to, to + width, width)

  var at = 0
  while at < width - 16 {
    invariant 0 <= at <= width and bytes.size == (old bytes).size
    invariant every i in 0..bytes.size {
      bytes[i] == (old bytes)[if to <= i < to + at { i - to + from } else { i }]
    }

    bytes.copy16(from + at, to + at)
    at += 16
  }

  bytes.copy16(from + width - 16, to + width - 16)
}

inline fn put_record(edit bytes: [u8], to: Int, record: [u8]) {
  proved require record.size > 0
  claim item_at(bytes, to, record.size) == item_at(record, 0, record.size)
  claim is_same_outside(bytes, old bytes, to, to + record.size, record.size)

  bytes[to..][..record.size].copy_from(record)
  proof after_write(bytes, old bytes, to, record, record.size)  // The other records are untouched.
}

// Whether slots at these offsets fit in a buffer of this size, and don't overlap.
pub spec fn are_slots(offsets: [Int], width: Int, size: Int) -> Bool {
  width >= name_offset and every j in 0..offsets.size {
    0 <= offsets[j] <= size - width and every i in 0..j { are_apart(offsets[i], offsets[j], width) }
  }
}

pub spec fn is_clear_of(at: Int, offsets: [Int], width: Int) -> Bool {
  every offset in offsets { are_apart(at, offset, width) }
}

pub spec fn keeps_others(now: [u8], was: [u8], offsets: [Int], width: Int) -> Bool {
  now.size == was.size and every at in 0..now.size - width + 1 {
    if is_clear_of(at, offsets, width) { item_at(now, at, width) == item_at(was, at, width) }
  }
}

// Gives the slot at `offsets[k]` the record that was at `offsets[order[k]]`.
pub fn rearrange(edit bytes: [u8], offsets: [Int], width: Size, take order: List<Int>) {
  spec wanted = (old order).map(from => item_at(old bytes, offsets.get(from) else 0, width))
  proved require order.size == offsets.size and is_one_to_one(order)
  proved require are_slots(offsets, width, bytes.size)
  claim every k, offset in offsets { item_at(bytes, offset, width) == wanted[k] }
  claim keeps_others(bytes, old bytes, offsets, width)

  var first_record = List.filled(width, u8(0))
  for first in 0..order.size {
    invariant every k in 0..first { order[k] == k }
    invariant every k, from in order { item_at(bytes, offsets[from], width) == wanted[k] }

    if order[first] == first { continue }

    // Each record of a cycle fills the slot that the one before it left.
    first_record.copy_from(bytes[offsets[first]..][..width])
    var to = first

    // What `order` would be if the first record were in the slot at `to`.
    spec var sources = order
    while order[to] != first {
      invariant first <= to < order.size
        and order.size == offsets.size == sources.size
        and is_one_to_one(sources)
      invariant to == first or sources[first] == first
      invariant every k in 0..order.size {
        order[k] == if sources[k] == to { first } else { sources[k] }
      }

      invariant every k, from in sources {
        wanted[k]
          == if from == to {
            item_at(first_record, 0, width)
          } else {
            item_at(bytes, offsets[from], width)
          }
      }

      invariant keeps_others(bytes, old bytes, offsets, width)

      prove sources[to] >= first by {
        prove sources[to] >= first or sources[sources[to]] == sources[to]
      }

      from = replace(edit order[to], to)
      copy_record(edit bytes, offsets[from], offsets[to], width)
      spec sources = sources.map(source => if source == from {
        to
      } else if source == to {
        from
      } else {
        source
      })

      to = from
    }

    order[to] = to
    put_record(edit bytes, offsets[to], first_record)
  }
}

// Sorts slots that stand side by side, and whose prices have just been parsed.
pub fn sort_slots(edit slots: [u8], width: Size) {
  require width >= name_offset

  offsets = List.filled_by(slots.size / width, at => at * width)
  prices = offsets.map(offset => Int(slots.load_le64(offset + page.price_offset)))
  rearrange(edit slots, offsets, width, order_of(prices))
}
