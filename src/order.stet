// The order of `--cheapest`, as the proofs see it. Nothing here is compiled.
import ./item { Item, matches }
import ./page { name_offset, name_size_offset }
import ./record { PriceRange }

// All that a record's line shows. Identical records have the same key.
pub spec data Key { price: Int, id: Int, name: List<u8> } where price >= 0 and id >= 0

pub spec fn key_of(item: Item) -> Key {
  opaque

  claim result.price == item.price

  if item.bytes.size < name_offset { return Key { price: item.price, id: 0, name: [] } }
  name_end = name_offset + little_endian(item.bytes[name_size_offset..name_offset])
  name = item.bytes[name_offset..min(name_end, item.bytes.size)]
  Key { price: item.price, id: little_endian(item.bytes[..8]), name }
}

pub spec fn keys_of(items: [Item]) -> [Key] { items.map(item => key_of(item)) }

// By price, then by id as a number, and then by the bytes of the name.
pub spec fn Key.is_before(self, other: Key) -> Bool {
  @price < other.price
    or (@price == other.price and (@id < other.id or (@id == other.id and @name.less(other.name))))
}

pub spec fn is_in_order(keys: [Key]) -> Bool {
  every j in 0..keys.size {
    every i in 0..j { not keys[j].is_before(keys[i]) }
  }
}

pub spec fn in_order(keys: [Key]) -> [Key] {
  claim is_in_order(result) and result.size == keys.size
  claim every key: Key { result.count_of(key) == keys.count_of(key) }

  last = keys.last() else return []
  rest = in_order(keys[..keys.size - 1])
  rest.filter(key => not last.is_before(key)) + [last] + rest.filter(key => last.is_before(key))
}

pub proof fn there_is_one_order(a: [Key], b: [Key]) {
  require is_in_order(a), is_in_order(b), every key: Key { a.count_of(key) == b.count_of(key) }
  claim a == b

  permutation_sorted(a, b, (first, second) => first.is_before(second))
}

pub proof fn sorting_is_right(sorted: [Key], keys: [Key]) {
  require is_in_order(sorted), is_permutation(sorted, keys)
  claim sorted == in_order(keys)

  there_is_one_order(sorted, in_order(keys))
}

// The same records come in the same order, however they were arranged.
pub proof fn arrangement_is_ignored(a: [Item], b: [Item]) {
  require is_permutation(a, b)
  claim in_order(keys_of(a)) == in_order(keys_of(b))

  there_is_one_order(in_order(keys_of(a)), in_order(keys_of(b)))
}

pub proof fn matches_have_keys(items: [Item], range: PriceRange) {
  claim every key: Key {
    keys_of(matches(items, range)).count_of(key)
      == if range.low <= key.price <= range.high { keys_of(items).count_of(key) } else { 0 }
  }
}
