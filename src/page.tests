const tea = Record { id: 7, price: 250, name: "thé" }

fn sealed_page() -> List<u8> {
  var bytes = List.filled(62 * slot_bytes(46), u8(0))
  push_record(edit bytes, 46, tea)
  bytes.grow_to(page_bytes, 0)
  seal(3, edit bytes)
  bytes
}

test records_per_page {
  0    => 227
  46   => 63
  4074 => 1
}

test "a full page keeps its records apart" (name_bytes: NameBytes) {
  name = "n".repeat(name_bytes)
  records =
    List.filled_by(records_per_page(name_bytes), at => Record { id: u64(at), price: at, name })
  var bytes = List<u8>()
  for record in records { push_record(edit bytes, name_bytes, record) }

  bytes.grow_to(page_bytes, 0)
  seal(0, edit bytes)
  page = Page { number: 0, name_bytes, bytes }
  for place, record in records { expect page.record_at(place) == record }
}

test "a page reads back, but only in its own place" {
  bytes = sealed_page()
  verify(3, bytes)
  expect Page { number: 3, name_bytes: 46, bytes }.record_at(62) == tea
  expect verify(4, bytes) fails DamagedPage { number: 4 }
}

test "a change to any byte is noticed" (at: u16) {
  var bytes = sealed_page()
  bytes[Int(at) % page_bytes] ^= 1
  expect verify(3, bytes) fails DamagedPage { number: 3 }
}
