import ./record { every_price }
import ./plain { Digit, PlainItem, PlainRow }

type Stride = Int where 1 <= it <= 4

fn items_of(prices: [Digit], first_id: Int) -> List<PlainItem> {
  List.filled_by(prices.size, at => PlainItem { id: first_id + at, price: prices[at] })
}

fn found(index: Index, items: [PlainItem], range: PriceRange) -> List<Int> {
  spans_for(index, range, index.record_count)
    .flat_map(span => items[span.start..span.end].filter(item => range.has(item.price)))
    .map(item => item.id)
    .sorted()
}

test "a gap answers every search as it goes, and ends as the plain ripple does" (
  prices: List<Digit>,
  bounds: List<(Digit, u8)>,
  new_prices: List<Digit>,
  stride: Stride,
) {
  var row = PlainRow { items: items_of(prices, 0) }
  var index = plain.crack_partly(bounds, edit row)
  arrivals = items_of(new_prices.sorted(), prices.size)
  all = row.items + arrivals
  var rippled = copy index
  plain.insert(edit rippled, arrivals, edit row)

  // The gap begins with records that mustn't be found.
  var items = all[..prices.size] + arrivals.map(item => PlainItem { ..item, id: -1 }) + arrivals
  if arrivals.size > 0 { begin(edit index, arrivals.size) }
  while index.job is :gap(gap) {
    expect index.is_well_formed()
    lowest = gap.lowest_price(index.cuts) else 10
    count = arrivals[..gap.waiting_count()].last_items(stride).count(item => item.price >= lowest)
    next = if count > 0 { place(edit index, all.size, count) } else { advance(edit index, stride) }
    items.copy_items(next.from.start, next.to, next.from.size())
    for range in [every_price, PriceRange { low: 0, high: 3 }, PriceRange { low: 4, high: 6 }] {
      expect found(index, items, range)
        == all.filter(item => range.has(item.price)).map(item => item.id).sorted()
    }
  }

  expect index == rippled
  for cut in index.cuts {
    expect items[..cut.left].all(item => item.price < cut.price)
    expect items[cut.right..all.size].all(item => item.price >= cut.price)
  }
}
