// Sorts records where they lie in a buffer, moving each of them once.
import sorted/numbers
import ./page

// The positions of these prices, from the cheapest to the dearest. Ties keep their order.
pub fn order_of(take prices: List<Int>) -> List<Int> {
  var low = Int.max_value(), high = 0
  for price in prices { (low, high) = (min(low, price), max(high, price)) }
  position_bits = u64(prices.size).bit_width()
  if prices.is_empty() or u64(high - low).bit_width() + position_bits > 63 {
    return plain_order_of(prices)
  }

  // A price and its position fit in one number, and plain numbers sort several times faster.
  for position, edit key in prices { key = ((key - low) << position_bits) | position }
  numbers.sort_ints(edit prices)
  for edit key in prices { key &= (1 << position_bits) - 1 }
  prices
}

fn plain_order_of(prices: [Int]) -> List<Int> {
  List.filled_by(prices.size, position => position).sorted_by(position => prices[position])
}

// A slot has over 16 bytes. For the usual few dozen, this is quicker than a call to copy them.
inline fn copy_record(edit bytes: [u8], from: Int, to: Int, width: Size) {
  for at in 0..width - 16 by 16 { bytes.copy16(from + at, to + at) }
  bytes.copy16(from + width - 16, to + width - 16)
}

// Gives the slot at `offsets[k]` the record that was at `offsets[order[k]]`.
pub fn rearrange(edit bytes: [u8], offsets: [Int], width: Size, take order: List<Int>) {
  var first_record = List.filled(width, u8(0))
  for first in 0..order.size {
    if order[first] == first { continue }

    // Each record of a cycle fills the slot that the one before it left.
    first_record.copy_from(bytes[offsets[first]..][..width])
    var to = first
    while order[to] != first {
      from = replace(edit order[to], to)
      copy_record(edit bytes, offsets[from], offsets[to], width)
      to = from
    }

    order[to] = to
    bytes[offsets[to]..][..width].copy_from(first_record)
  }
}

// Sorts slots that stand side by side, and whose prices have just been parsed.
pub fn sort_slots(edit slots: [u8], width: Size) {
  offsets = List.filled_by(slots.size / width, at => at * width)
  prices = offsets.map(offset => Int(slots.load_le64(offset + page.price_offset)))
  rearrange(edit slots, offsets, width, order_of(prices))
}
