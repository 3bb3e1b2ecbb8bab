// What `check` and `pieces` learn by reading the whole table.
part of engine

pub data Misplaced { slot: Size, id: u64 }

Misplaced is Shown {
  fn text(self) -> LogLine {
    "record {@id}, in slot {@slot}, is on the wrong side of a boundary"
  }
}

// Passes on every record with its slot, and has no help from the cuts.
fn Table.each_record<E>(edit self, visit: fn(Size, Record) fails E) {
  per_page = @pager.per_page
  for span in @spans_for(every_price) {
    removed_ids = @index.removed_among(span)
    @pager.scan_checked(
      span,
      (current, start, end) => for place in start..end {
        if removed_ids.has(current.id_at(place)) { continue }
        visit(current.number * per_page + place, current.record_at(place))
      },
    )
  }
}

// Reads every record, and fails unless each is where a search for its price would look.
pub fn Table.check(edit self) {
  (index, waiting_start) = (copy @index, @waiting_start())
  @each_record((slot, record) => {
    span = index.span_for(PriceRange { low: record.price, high: record.price })
    if not (span.start <= slot < span.end or slot >= waiting_start) {
      fail Misplaced { slot, id: record.id }
    }
  })
}

// The index with its cuts where an unfinished update will leave them, so that no piece counts a
// record that was removed. That takes a reading of the whole table.
pub fn Table.index_to_show(edit self) -> Index {
  var shown = copy @index
  if not shown.is_updating() { return shown }

  // Each cut has two edges, and these are the records that come just before each.
  edges = shown.cuts.flat_map(cut => [cut.left, cut.right].list())
  var counts = List.filled(edges.size + 1, 0)
  waiting_start = @waiting_start()
  @each_record((slot, record) => {
    next_edge = if slot < waiting_start {
      edges.partition_point(edge => edge <= slot)
    } else {
      2 * shown.cuts.partition_point(cut => cut.price <= record.price)
    }

    counts[next_edge] += 1
  })

  var slot = 0
  for at, edit cut in shown.cuts {
    cut.left = slot + counts[2 * at]
    cut.right = cut.left + counts[2 * at + 1]
    slot = cut.right
  }

  shown
}
