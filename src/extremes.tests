import ./record { Record }

fn entry_for(prices: [Int]) -> List<u8> {
  var bytes = List<u8>(), entry = List<u8>()
  for price in prices {
    page.push_record(edit bytes, 1000, Record { id: 1, price, name: "a" })
  }

  bytes.grow_to(page.page_bytes, 0)
  encode(Page { number: 3, name_bytes: 1000, bytes }, edit entry)
  entry
}

test "an entry reads back, but only in its own place" {
  expect decode(3, entry_for([7, 9, 5, 8])) == Extremes { low: 5, above: 10 }
  expect decode(3, entry_for([7, 9])) == Extremes { low: 0, above: 10 }
  expect decode(4, entry_for([7, 9, 5, 8])) is none
}

test "an entry that's changed or was never written is missing" {
  var entry = entry_for([7, 9, 5, 8])
  entry[each(0..entry_bytes)] ^= 1
  expect decode(3, entry) is none
  expect decode(3, [0; entry_bytes]) is none
}
