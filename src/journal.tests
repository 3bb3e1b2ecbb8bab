import ./record { Record }

const shape = Shape { name_bytes: 46, batch_pages: 8 }

fn sample_index() -> Index {
  Index {
    record_count: 100,
    cuts: [Cut { price: 500, left: 10, right: 10 }, Cut { price: 900, left: 40, right: 60 }],
    ripple: Ripple { cut_at: 1, crossed_start: 38, waiting: Span { start: 95, end: 98 } },
  }
}

fn sample_pages() -> Batch {
  var pages = Batch()
  _ = pages.add(1, (edit bytes) => page.put_record(edit bytes, Record {
    id: 7,
    price: 250,
    name: "tea",
  }))

  pages.seal()
  pages
}

test "a journal reads back" {
  (index, pages) = (each(Index {}, sample_index()), sample_pages())
  expect decode(encode(shape, index, pages)) == Journal { shape, index, pages }
}

test "a journal that's changed or cut short is refused" (position: u16, is_cut_short: Bool) {
  var bytes = encode(shape, sample_index(), sample_pages())
  at = Int(position) % bytes.size
  if is_cut_short { bytes.truncate(at) } else { bytes[at] ^= 1 }
  expect decode(bytes) fails DamagedJournal {}
}

test "an impossible index is refused, even with the right checksum" {
  var index = sample_index()
  match each(0..4) {
    0 => index.cuts[0].price = 900
    1 => index.cuts[0].right = 41
    2 => index.record_count = 97
    else => index.cuts.truncate(1)
  }

  expect decode(encode(shape, index, Batch())) fails DamagedJournal {}
}
