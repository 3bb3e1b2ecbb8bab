import ./page { NameBytes, records_per_page }
import ./record { Record, every_price }

fn page_of(records: [Record], name_bytes: NameBytes) -> List<u8> {
  var bytes = List<u8>()
  for it in records { page.push_record(edit bytes, name_bytes, it) }
  bytes.grow_to(page_bytes, 0)
  bytes
}

fn printed(bytes: [u8], name_bytes: NameBytes, count: Size, range: PriceRange) -> Text {
  var printer = Printer(), out = List<u8>()
  printer.add(Page { number: 0, name_bytes, bytes }, 0, count, range)
  printer.flush(lines => out.extend(lines))
  out.utf8_lossy()
}

test "a page is printed as its records' own lines" (
  fields: List<(u64, Price, u8)>,
  low: Price,
  room: u8,
) {
  name = "é" + "n".repeat(room)
  records = fields.first_items(records_per_page(room)).map(((id, price, size)) => {
    Record { id, price, name: name.first_bytes(min(size, room)) }
  })

  range =
    each(every_price, PriceRange { low, high: every_price.high }, PriceRange { low: 0, high: low })
  expect printed(page_of(records, room), room, records.size, range)
    == records.filter(it => range.has(it.price)).map(it => it.line()).join("")
}

test "a page of the longest lines fits" {
  name_bytes = each(0, 1, 46, 48, 49, 4074)
  name = "n".repeat(name_bytes)
  longest = Record { id: u64.max_value(), price: every_price.high, name }
  records = List.filled(records_per_page(name_bytes), longest)
  expect printed(page_of(records, name_bytes), name_bytes, records.size, every_price)
    == longest.line().repeat(records.size)
}

test "a record that's off its page is printed as its own line" (fields: List<(u64, Price, Text)>) {
  var printer = Printer(), out = List<u8>()
  for (id, price, name) in fields { printer.add_line(id, price, name) }
  printer.flush(lines => out.extend(lines))
  expect printer.line_count == fields.size
  expect out.utf8_lossy()
    == fields.map(((id, price, name)) => Record { id, price, name }.line()).join("")
}

test "a name that's too long or isn't UTF-8 is damage" {
  var bytes = page_of([Record { id: 1, price: 2, name: "tea" }], 46)
  bytes[each(name_size_offset, name_offset)] = 0xff
  expect printed(bytes, 46, 1, every_price) fails DamagedPage { number: 0 }
}
