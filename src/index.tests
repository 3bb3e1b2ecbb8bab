import ./plain { Digit, PlainItem, PlainRow, crack }
import ./record { Price }

fn row_of(prices: [Price]) -> PlainRow {
  PlainRow { items: List.filled_by(prices.size, id => PlainItem { id, price: prices[id] }) }
}

fn prices_in(row: PlainRow) -> List<Price> { row.items.map(item => item.price) }

test "a cut moves only the records that are on the wrong side" {
  var row = row_of([9, 1, 5, 7, 2, 4]), index = Index { record_count: 6 }
  crack(edit index, 5, edit row)
  expect prices_in(row) == [4, 1, 2, 7, 5, 9]
  expect index.cuts == [Cut { price: 5, left: 3, right: 3 }]
  expect index.span_for(PriceRange { low: 0, high: 4 }) == Span { start: 0, end: 3 }
  expect index.span_for(PriceRange { low: 5, high: 5 }) == Span { start: 3, end: 6 }
}

test "a cut that's under way narrows searches, and is finished before another begins" {
  index = Index { record_count: 10, cuts: [Cut { price: 5, left: 2, right: 7 }] }
  expect index.span_for(PriceRange { low: 0, high: 4 }) == Span { start: 0, end: 7 }
  expect index.span_for(PriceRange { low: 5, high: 9 }) == Span { start: 2, end: 10 }
  expect index.step_toward(each(3, 5, 8), 0) == :narrow_cut(0)
}

test "a small piece is left alone" {
  index = Index { record_count: 4 }
  expect index.step_toward(5, 4) is none
  expect index.step_toward(5, 3) == :begin_cut(0, 5)
}

test "cracking at every price sorts the records" (prices: List<Digit>, first_bounds: List<Digit>) {
  var row = row_of(prices.map(price => Price(price))), index = Index { record_count: prices.size }
  for bound in first_bounds { crack(edit index, bound, edit row) }
  for bound in 0..10 { crack(edit index, bound, edit row) }
  expect prices_in(row).is_sorted()
}

test "an insert moves one record of each piece that it passes" {
  var row = row_of([1, 2, 11, 12, 13, 21, 22, 23]), index = Index { record_count: 8 }
  for bound in [10, 20] { crack(edit index, bound, edit row) }
  plain.insert(edit index, row_of([3]).items, edit row)
  expect prices_in(row) == [1, 2, 3, 12, 13, 11, 22, 23, 21]
  expect index.cuts == [Cut { price: 10, left: 3, right: 3 }, Cut { price: 20, left: 6, right: 6 }]
}

test "a row that's cut at every price stays sorted through inserts" (inserts: List<List<Digit>>) {
  var row = row_of([9]), index = Index { record_count: 1 }
  for bound in 0..10 { crack(edit index, bound, edit row) }
  for prices in inserts {
    plain.insert(edit index, row_of(prices.map(price => Price(price))).items, edit row)
    expect prices_in(row).is_sorted()
  }
}
