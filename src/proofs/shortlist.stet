// How the listings of one shortlist after another add up to the start of the whole order.
part of shortlist

spec fn is_passed(key: Key, low: Int, floor: Mark?) -> Bool {
  key.price < low or not is_after(key, floor)
}

// Whether `listed` has just those of the keys that are cheaper than `low` or up to the floor, in
// order.
pub spec fn is_listed(listed: [Key], keys: [Key], low: Int, floor: Mark?) -> Bool {
  is_in_order(listed) and (if floor is some(last) { last.price == low }) and every key: Key {
    listed.count_of(key) == if is_passed(key, low, floor) { keys.count_of(key) } else { 0 }
  }
}

pub proof fn listing_goes_on(
  listed: [Key],
  keys: [Key],
  empty: Shortlist,
  list: Shortlist,
  seen: [Key],
) {
  spec low = if list.ceiling is some(last) { Int(last.price) } else { empty.prices.high + 1 }

  require is_listed(listed, keys, empty.prices.low, empty.floor)
  require list.has_seen(empty, seen), every key: Key { empty.count_of(key) == 0 }
  require every key: Key {
    if empty.prices.low <= key.price <= empty.prices.high {
      seen.count_of(key) == keys.count_of(key)
    }
  }

  claim is_listed(listed + list.listing(), keys, low, list.ceiling) and low >= empty.prices.low

  prove every key in listed { is_passed(key, empty.prices.low, empty.floor) }
  prove every key in list.listing() { list.wants(key) }
}

pub proof fn listing_is_how_they_begin(listed: [Key], keys: [Key], low: Int, floor: Mark?) {
  spec rest = in_order(keys.filter(key => not is_passed(key, low, floor)))

  require is_listed(listed, keys, low, floor)

  claim listed.is_prefix_of(in_order(keys))
  claim if every key: Key { key.price < low or keys.count_of(key) == 0 } {
    listed == in_order(keys)
  }

  prove every key in listed { is_passed(key, low, floor) } by { count_of_positive(listed, key) }
  prove every key in rest { not is_passed(key, low, floor) and keys.count_of(key) > 0 } by {
    count_of_positive(rest, key)
  }

  order.there_is_one_order(in_order(keys), listed + rest)
}
