const tea = Record { id: 7, price: 250, name: "thé" }

fn encoded_page() -> List<u8> {
  var page = Page.empty(3, 46), bytes = List<u8>()
  page.put_record(62, tea)
  page.encode_to(edit bytes)
  bytes
}

test records_per_page {
  0    => 227
  46   => 63
  4074 => 1
}

test "a full page keeps its records apart" (name_bytes: NameBytes) {
  name = "n".repeat(name_bytes)
  records =
    List.filled_by(records_per_page(name_bytes), at => Record { id: u64(at), price: at, name })
  var page = Page.empty(0, name_bytes)
  for place, record in reverse records { page.put_record(place, record) }
  for place, record in records { expect page.record_at(place) == record }
}

test "a page reads back, but only in its own place" {
  page = Page.decode(3, 46, encoded_page())
  expect page.record_at(62) == tea
  expect Page.decode(4, 46, encoded_page()) fails DamagedPage { number: 4 }
}

test "a change to any byte is noticed" (at: u16) {
  var bytes = encoded_page()
  bytes[Int(at) % page_bytes] ^= 1
  expect Page.decode(3, 46, bytes) fails DamagedPage { number: 3 }
}
