import ./plain { Digit, PlainItem, PlainRow }
import ./record { PriceRange, every_price }

type Stride = Int where 1 <= it <= 4

fn items_of(pairs: [(Digit, Digit)]) -> List<PlainItem> {
  pairs.map(((id, price)) => PlainItem { id, price })
}

fn Sweep.removes(self, item: PlainItem) -> Bool { @removed_ids.has(u64(item.id)) }

fn within(items: [PlainItem], range: PriceRange) -> List<(Int, Int)> {
  items.filter(item => range.has(item.price)).map(item => (item.id, Int(item.price))).sorted()
}

fn Index.take_plain_step(edit self, edit items: List<PlainItem>, stride: Stride) {
  :sweep(sweep) = @job else panic("it's under way")
  rest = sweep.rest(@cuts)
  if rest.size() == 0 { return cross(edit self) }

  marks = items[rest.start..rest.end].map(item => sweep.removes(item))
  is_filling = sweep.open.size() > 0
  next = if is_filling { marks.reversed() } else { marks }
  run = Run { count: min(stride, next.find(not next[0]) else next.size), is_removed: next[0] }
  if not is_filling { return pass(edit self, run) }
  moved = fill(edit self, Run { ..run, count: min(run.count, sweep.open.size()) })
  items.copy_items(moved.from.start, moved.to, moved.from.size())
}

test "a sweep answers every search as it goes, keeps each cut, and leaves a gap" (
  pairs: List<(Digit, Digit)>,
  bounds: List<(Digit, u8)>,
  removed: List<Digit>,
  new_pairs: List<(Digit, Digit)>,
  stride: Stride,
) {
  var row = PlainRow { items: items_of(pairs) }
  var index = plain.crack_partly(bounds, edit row)
  arrivals = items_of(new_pairs).sorted_by(item => item.price)
  kept = row.items.filter(item => not removed.has(Digit(item.id)))
  (cuts_before, waiting_start) = (copy index.cuts, pairs.size + arrivals.size)
  var items = row.items + arrivals.map(item => PlainItem { ..item, id: 99 }) + arrivals
  begin(edit index, Exchange {
    ids: Set.of(removed.map(id => u64(id))),
    removed_count: pairs.size - kept.size,
    update_page: waiting_start,
    waiting_count: arrivals.size,
  })

  while index.job is :sweep(_) {
    index.take_plain_step(edit items, stride)
    expect index.is_well_formed() and index.record_count == kept.size + arrivals.size
    for at, cut in cuts_before {
      now = index.cuts[at]
      expect now.price == cut.price and (now.is_boundary() or not cut.is_boundary())
    }

    for range in [every_price, PriceRange { low: 0, high: 3 }, PriceRange { low: 4, high: 6 }] {
      found = gap.spans_for(index, range, waiting_start).flat_map(span => {
        items[span.start..span.end].filter(it => not index.removed_among(span).has(u64(it.id)))
      })

      expect within(found, range) == within(kept + arrivals, range)
    }
  }

  expect within(items[..kept.size], every_price) == within(kept, every_price)
  expect (if index.job is :gap(left) { left.waiting_count() } else { 0 }) == arrivals.size
  for cut in index.cuts {
    expect items[..cut.left].all(item => item.price < cut.price)
    expect items[cut.right..kept.size].all(item => item.price >= cut.price)
  }
}
