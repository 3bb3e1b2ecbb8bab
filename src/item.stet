// Records as the proofs see them, in any buffer. Nothing here is compiled.
import ./page { name_offset, price_offset }
import ./record { PriceRange }

// All the bytes of a slot, and the price that they have.
pub spec data Item { price: Int, bytes: List<u8> } where price >= 0

pub spec fn item_at(bytes: [u8], at: Int, width: Int) -> Item {
  opaque

  if at < 0 or width < name_offset or at + width > bytes.size {
    return Item { price: 0, bytes: [] }
  }

  slot = bytes[at..at + width]
  Item { price: little_endian(slot[price_offset..price_offset + 8]), bytes: slot }
}

pub proof fn price_is_loaded(bytes: [u8], at: Int, width: Int) {
  require 0 <= at, name_offset <= width, at + width <= bytes.size
  claim item_at(bytes, at, width).price == bytes.load_le64(at + price_offset)
}

pub proof fn bytes_are_kept(bytes: [u8], at: Int, width: Int) {
  require 0 <= at, name_offset <= width, at + width <= bytes.size
  claim item_at(bytes, at, width).bytes == bytes[at..at + width]
}

// Equal stretches of bytes have equal records.
pub proof fn same_items(a: [u8], a_start: Int, b: [u8], b_start: Int, size: Int, width: Int) {
  require 0 <= a_start, 0 <= b_start, 0 <= size, a_start + size <= a.size, b_start + size <= b.size
  require a[a_start..a_start + size] == b[b_start..b_start + size]
  claim every at in a_start..a_start + size - width + 1 {
    item_at(a, at, width) == item_at(b, at - a_start + b_start, width)
  }
}

// Whether each record that's wholly outside the bytes from `start` to `end` is as it was.
pub spec fn is_same_outside(now: [u8], was: [u8], start: Int, end: Int, width: Int) -> Bool {
  now.size == was.size and every at in 0..now.size - width + 1 {
    if at + width <= start or end <= at { item_at(now, at, width) == item_at(was, at, width) }
  }
}

// What a write of `written` at `start` does to the records in a buffer.
pub proof fn after_write(now: [u8], was: [u8], start: Int, written: [u8], width: Int) {
  require 0 <= start, start + written.size <= was.size, 0 < width
  require now == was[..start] + written + was[start + written.size..]
  claim is_same_outside(now, was, start, start + written.size, width)
  claim every at in start..start + written.size - width + 1 {
    item_at(now, at, width) == item_at(written, at - start, width)
  }
}

// The records at these places, in a buffer where they stand side by side.
pub spec fn items_in(bytes: [u8], start: Int, end: Int, width: Int) -> [Item] {
  range_list(start, end).map(place => item_at(bytes, place * width, width))
}

pub spec fn cheaper_count(items: [Item], price: Int) -> Int {
  items.count(item => item.price < price)
}

pub spec fn is_by_price(items: [Item]) -> Bool {
  every j in 0..items.size {
    every i in 0..j { items[i].price <= items[j].price }
  }
}

pub proof fn cheaper_come_first(items: [Item], price: Int) {
  require is_by_price(items)
  decreases items.size
  claim every at, item in items { (item.price < price) == (at < cheaper_count(items, price)) }

  if items.size > 0 { cheaper_come_first(items[..items.size - 1], price) }
}

// The records whose price is in the range, in the same order.
pub spec fn matches(items: [Item], range: PriceRange) -> [Item] {
  items.filter(item => range.low <= item.price <= range.high)
}

pub spec fn id_of(item: Item) -> u64 { item.bytes.le64(0) else 0 }

// The records that have none of these ids, in the same order.
pub spec fn without(items: [Item], ids: Set<u64>) -> [Item] {
  items.filter(item => not ids.has(id_of(item)))
}
