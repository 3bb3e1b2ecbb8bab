import ./record { Record }

const names: List<Text> = ["", "Jug", "jug", "jug!", "jugs", "z", "é"]

// There are few of each field, so that many records tie. As text, 10 would come before 9.
type Pick = Int where 0 <= it <= 6
type Picks = List<(Pick, Pick, Pick)> where it.size <= 100

fn records_of(picks: Picks) -> List<Record> {
  ids: List<u64> = [9, 10, u64.max_value()]
  picks.map(((id, price, name)) => Record { id: ids[id % 3], price, name: names[name] })
}

fn Shortlist.add_record(edit self, record: Record) {
  var bytes = List<u8>()
  page.push_record(edit bytes, 8, record)
  bytes.grow_to(page_bytes, 0)
  @add(Page { number: 0, name_bytes: 8, bytes }, 0, 1)
}

test "one shortlist after another prints the first records in order, within its room" (
  picks: Picks,
  extra: u8,
) {
  room = each(Room { records: 2, name_bytes: 0 }, Room { records: 9, name_bytes: 20 }, full_room)
  (records, wanted, prices) = (records_of(picks), Int(extra) + 1, PriceRange { low: 1, high: 5 })
  var lines = Printer(), out = List<u8>(), floor: Mark? = none
  loop {
    var list = Shortlist(wanted - lines.line_count, prices, floor, room)
    for record in records {
      list.add_record(record)
      expect list.entries.size < room.records and list.names.size <= room.name_bytes
    }

    floor = list.print(edit lines, text => out.extend(text))
    if floor is none or lines.line_count == wanted { break }
  }

  lines.flush(text => out.extend(text))
  in_order = records.filter(it => prices.has(it.price)).sorted_by(it => (it.price, it.id, it.name))
  expect out.utf8_lossy() == in_order.first_items(wanted).map(it => it.line()).join("")
}

test "a shortlist that has enough has no use for dearer records" {
  var list = Shortlist(2, PriceRange { low: 0, high: 99 }, none, full_room)
  for price in [70, 30, 50, 10] { list.add_record(Record { id: 1, price, name: "a" }) }
  expect list.prices == PriceRange { low: 0, high: 30 }
}
