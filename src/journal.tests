const shape = Shape { name_bytes: 46, batch_pages: 8 }

fn with_job(take job: Job) -> Index {
  Index {
    record_count: 100,
    cuts: [Cut { price: 500, left: 10, right: 10 }, Cut { price: 900, left: 40, right: 60 }],
    job,
  }
}

fn sample_index() -> Index {
  with_job(:ripple(Ripple { cut_at: 1, crossed_start: 38, waiting: Span { start: 95, end: 98 } }))
}

fn with_gap(
  cuts_ahead: Size,
  vacated: Size,
  start: Size,
  end: Size,
  update_page: Size? = none,
) -> Index {
  with_job(:gap(Gap { cuts_ahead, vacated, open: Span { start, end }, update_page }))
}

fn with_sweep(cuts_behind: Size, vacated: Size, start: Size, end: Size, ids: [u64] = []) -> Index {
  with_job(:sweep(Sweep {
    cuts_behind,
    open: Span { start, end },
    vacated,
    end: 120,
    removed_ids: Set.of(ids),
    update_page: 3,
    waiting_count: 7,
  }))
}

fn sample_pages() -> Batch {
  var pages = Batch()
  _ = pages.add(1, (edit bytes) => bytes.fill(7))
  pages.seal()
  pages
}

fn encode(index: Index, pages: Batch) -> List<u8> {
  encode_head(5, shape, index, pages) + pages.all_pages()
}

fn read(bytes: [u8]) -> Entry {
  sizes = outline(bytes, bytes.size) else fail DamagedJournal {}
  decode(bytes[..sizes.head_bytes], bytes[sizes.head_bytes..sizes.all_bytes])
}

// As the first version wrote it.
fn first_version() -> List<u8> {
  var bytes = copy "cracker1".bytes
  put_numbers(edit bytes, [46, 8, 100, 1, 1, 38, 95, 98, 2, 1, 500, 10, 10, 900, 40, 60, 1])
  bytes.extend(sample_pages().all_pages())
  bytes.put_le32(crc.crc32c(0, bytes))
  bytes
}

test "a journal reads back" {
  (index, pages) = (each(Index {}, sample_index(), with_gap(1, 5, 20, 30)), sample_pages())
  expect read(encode(index, pages)) == Entry { sequence: 5, shape, index, pages }
}

test "an unfinished update reads back, but for its ids, and older versions don't know its entry" {
  update_gap = with_gap(1, 5, 20, 30, update_page: 3)
  (saved, index, id_count) = each(
    (with_sweep(1, 5, 20, 30, [8, 9]), with_sweep(1, 5, 20, 30), 2),
    (update_gap, update_gap, 0),
  )
  bytes = encode(saved, sample_pages())
  expect read(bytes) == Entry { sequence: 5, shape, index, pages: sample_pages(), id_count }
  expect bytes.starts_with("cracker3")
}

// A head that has these numbers and then the sample's cuts and page, laid out by hand.
fn head_with(start: Str, numbers: [Int]) -> List<u8> {
  var bytes = copy start.bytes
  for number in numbers { bytes.put_le_i64(number) }
  for number in [500, 10, 10, 900, 40, 60, 1] { bytes.put_le_i64(number) }
  bytes.put_le64(page.seal_of(sample_pages().all_pages()))
  bytes.grow_to(508, 0)
  bytes.put_le32(crc.crc32c(0, bytes))
  bytes
}

test "each kind of entry has the bytes that older versions gave it" {
  (index, head) = each(
    (with_job(:no_job), head_with("cracker2", [46, 8, 100, 0, 0, 0, 0, 0, 2, 1, 5])),
    (sample_index(), head_with("cracker2", [46, 8, 100, 1, 1, 38, 95, 98, 2, 1, 5])),
    (with_gap(1, 5, 20, 30), head_with("cracker2", [46, 8, 100, 2, 1, 5, 20, 30, 2, 1, 5])),
    (
      with_gap(1, 5, 20, 30, update_page: 3),
      head_with("cracker3", [46, 8, 100, 2, 1, 5, 20, 30, 2, 1, 5, 3, 0, 0, 0]),
    ),
    (
      with_sweep(1, 5, 20, 30, [8, 9]),
      head_with("cracker3", [46, 8, 100, 3, 1, 5, 20, 30, 2, 1, 5, 3, 120, 7, 2]),
    ),
  )
  expect encode_head(5, shape, index, sample_pages()) == head
}

test "an update that's over leaves nothing in the entry" {
  var index = sweep.idle(Index {}, 3)
  sweep.cross(edit index)
  expect encode(index, Batch()) == encode(Index {}, Batch())
}

test "the first version's journal is still read" {
  expect read(first_version())
    == Entry { sequence: 0, shape, index: sample_index(), pages: sample_pages() }
}

test "a journal that's changed or cut short is refused" (position: u16, is_cut_short: Bool) {
  var bytes =
    each(encode(each(sample_index(), with_sweep(1, 5, 20, 30)), sample_pages()), first_version())
  at = Int(position) % bytes.size
  if is_cut_short { bytes.truncate(at) } else { bytes[at] ^= 1 }
  expect read(bytes) fails DamagedJournal {}
}

test "an older version of a page doesn't pass for the entry's own" {
  var older = sample_pages()
  older.buffer()[0] += 1
  older.seal()
  head = encode_head(5, shape, sample_index(), sample_pages())
  expect decode(head, older.all_pages()) fails DamagedJournal {}
}

test "an impossible index is refused, even with the right checksum" {
  var index = sample_index()
  match each(0..12) {
    0 => index.cuts[0].price = 900
    1 => index.cuts[0].right = 41
    2 => index.record_count = 97
    3 => index = with_gap(3, 0, 70, 80)
    4 => index = with_gap(1, 11, 20, 30)
    5 => index = with_gap(1, 0, 20, 41)
    6 => index = with_gap(2, 0, 50, 61)
    7 => index = with_sweep(3, 0, 70, 80)
    8 => index = with_sweep(1, 11, 20, 30)
    9 => index = with_sweep(2, 0, 59, 70)
    10 => index = with_sweep(2, 0, 70, 121)
    else => index.cuts.truncate(1)
  }

  expect read(encode(index, Batch())) fails DamagedJournal {}
}
