// What it means for an index to be true of a row of records, and which records the table then has.
// Nothing here is compiled.
import ./gap { Gap }
import ./index { Cut, Index, Span }
import ./item { Item, matches, without }
import ./record { PriceRange }
import ./ripple { Ripple }
import ./sweep { Sweep }

// The record in each slot, and the slot where any new records wait.
pub spec data Row { items: List<Item>, waiting_start: Int }

pub spec fn Row.between(self, start: Int, end: Int) -> [Item] {
  if 0 <= start <= end <= @items.size { @items[start..end] } else { [] }
}

spec fn is_in_order(cuts: [Cut], record_count: Int) -> Bool {
  (every cut in cuts { cut.left <= cut.right <= record_count }) and every j in 0..cuts.size {
    every i in 0..j {
      cuts[i].price < cuts[j].price and cuts[i].right <= cuts[j].left
    }
  }
}

// The travelers are in the two pieces beside the cut that they're crossing.
spec fn is_in_place(ripple: Ripple, cuts: [Cut], record_count: Int) -> Bool {
  ripple.cut_at < cuts.size
    and ripple.crossed_start <= cuts[ripple.cut_at].left
    and cuts[ripple.cut_at].right <= ripple.waiting.start <= ripple.waiting.end <= record_count
    and every at, cut in cuts {
      (if at < ripple.cut_at { cut.right <= ripple.crossed_start })
        and (if at > ripple.cut_at { ripple.waiting.end <= cut.left })
    }
}

// Whether this slot has a new record that may still have to cross the cut at `at`.
spec fn is_traveling(index: Index, at: Int, slot: Int) -> Bool {
  index.job is :ripple(ripple)
    and at <= ripple.cut_at < index.cuts.size
    and (ripple.waiting.start <= slot < ripple.waiting.end
      or ripple.crossed_start <= slot < index.cuts[ripple.cut_at].left)
}

// Where the stretch that has the gap's open slots begins. Its vacated ones end there.
pub spec fn edge_of(gap: Gap, cuts: [Cut]) -> Int {
  cut = cuts.get(gap.cuts_ahead - 1) else return 0
  if gap.open.start < cut.right { cut.left } else { cut.right }
}

pub spec fn waiting_count(gap: Gap) -> Int { gap.open.end - gap.open.start + gap.vacated }

// The gap is in the stretches on either side of the edge that it's crossing.
spec fn is_gap_in_place(gap: Gap, cuts: [Cut], record_count: Int) -> Bool {
  edge = edge_of(gap, cuts)
  gap.cuts_ahead <= cuts.size
    and gap.vacated <= edge <= gap.open.start < gap.open.end <= record_count
    and every at, cut in cuts {
      (if at >= gap.cuts_ahead { gap.open.end <= cut.left })
        and (if at < gap.cuts_ahead - 1 { cut.right <= edge - gap.vacated })
        and (if at == gap.cuts_ahead - 1 and cut.left < cut.right {
          if gap.open.start < cut.right {
            gap.open.end <= cut.right
          } else {
            cut.left <= edge - gap.vacated
          }
        })
    }
}

// Whether all the waiting records belong before the cut at `at`.
pub spec fn are_waiting_below(gap: Gap, cuts: [Cut], at: Int, row: Row) -> Bool {
  every slot in row.waiting_start..row.waiting_start + waiting_count(gap) {
    if row.items.get(slot) is some(item) and cuts.get(at) is some(cut) { item.price < cut.price }
  }
}

// The waiting records are sorted, and none belongs beyond a cut that the gap has begun to cross.
spec fn are_waiting_in_order(gap: Gap, cuts: [Cut], row: Row) -> Bool {
  end = row.waiting_start + waiting_count(gap)
  is_crossing =
    gap.vacated > 0 or (cuts.get(gap.cuts_ahead - 1) is some(cut) and gap.open.start < cut.right)
  0 <= row.waiting_start <= end <= row.items.size
    and (every j in row.waiting_start..end {
      every i in row.waiting_start..j { row.items[i].price <= row.items[j].price }
    })
    and are_waiting_below(gap, cuts, gap.cuts_ahead, row)
    and if is_crossing { are_waiting_below(gap, cuts, gap.cuts_ahead - 1, row) }
}

// Where the stretch that has the sweep's open slots ends. Its vacated ones end there too.
pub spec fn edge_ahead(sweep: Sweep, cuts: [Cut]) -> Int {
  cut = cuts.get(sweep.cuts_behind) else return sweep.end
  if sweep.open.start < cut.left { cut.left } else { cut.right }
}

// The sweep's empty slots are all in one stretch, and the records that wait for it are sorted.
spec fn is_sweep_in_place(sweep: Sweep, cuts: [Cut], row: Row) -> Bool {
  end = row.waiting_start + sweep.waiting_count
  sweep.cuts_behind <= cuts.size
    and sweep.open.start <= sweep.open.end <= edge_ahead(sweep, cuts) - sweep.vacated
    and sweep.end <= row.waiting_start <= end <= row.items.size
    and (every at, cut in cuts {
      if at < sweep.cuts_behind { cut.right <= sweep.open.start }
    })
    and every j in row.waiting_start..end {
      every i in row.waiting_start..j { row.items[i].price <= row.items[j].price }
    }
}

// What's in the slots that the sweep has yet to look at, whether or not it has been removed.
pub spec fn unswept(sweep: Sweep, cuts: [Cut], row: Row) -> [Item] {
  edge = edge_ahead(sweep, cuts)
  row.between(sweep.open.end, edge - sweep.vacated) + row.between(edge, sweep.end)
}

// Whether this is one of the empty slots of a gap or a sweep.
pub spec fn is_in_gap(index: Index, slot: Int) -> Bool {
  if index.job is :sweep(sweep) {
    edge = edge_ahead(sweep, index.cuts)
    return sweep.open.start <= slot < sweep.open.end or edge - sweep.vacated <= slot < edge
  }

  index.job is :gap(gap)
    and (gap.open.start <= slot < gap.open.end
      or edge_of(gap, index.cuts) - gap.vacated <= slot < edge_of(gap, index.cuts))
}

spec fn slot_count(index: Index) -> Int {
  if index.job is :sweep(sweep) { sweep.end } else { index.record_count }
}

pub spec fn is_true_of(index: Index, row: Row) -> Bool {
  index.record_count <= min(row.waiting_start, row.items.size)
    and is_in_order(index.cuts, slot_count(index))
    and (if index.job is :sweep(sweep) {
      is_sweep_in_place(sweep, index.cuts, row)
        and records_of(index, row).size == index.record_count
    })
    and (if index.job is :ripple(ripple) { is_in_place(ripple, index.cuts, index.record_count) })
    and (if index.job is :gap(gap) {
      is_gap_in_place(gap, index.cuts, index.record_count)
        and are_waiting_in_order(gap, index.cuts, row)
    })
    and every at, cut in index.cuts {
      every slot in 0..slot_count(index) {
        price = row.items[slot].price
        is_in_gap(index, slot)
          or ((if slot < cut.left { price < cut.price })
            and (if slot >= cut.right { price >= cut.price or is_traveling(index, at, slot) }))
      }
    }
}

// The table's records: those in the slots outside any gap, and those that are waiting for it. One
// that an update has removed isn't among them, even before its sweep has come.
pub spec fn records_of(index: Index, row: Row) -> [Item] {
  if index.job is :sweep(sweep) {
    return row.between(0, sweep.open.start)
      + without(unswept(sweep, index.cuts, row), sweep.removed_ids)
      + row.between(row.waiting_start, row.waiting_start + sweep.waiting_count)
  }

  :gap(gap) = index.job else return row.between(0, index.record_count)
  edge = edge_of(gap, index.cuts)
  row.between(0, edge - gap.vacated)
    + row.between(edge, gap.open.start)
    + row.between(gap.open.end, index.record_count)
    + row.between(row.waiting_start, row.waiting_start + waiting_count(gap))
}

// Whether the index is true after a change, and the table has the records that it had.
pub spec fn is_rearranged(index: Index, row: Row, old_index: Index, old_row: Row) -> Bool {
  opaque

  is_true_of(index, row)
    and index.record_count == old_index.record_count
    and is_permutation(records_of(index, row), records_of(old_index, old_row))
}

// Whether each cut is still there at its price, and each published boundary is still one.
pub spec fn keeps_cuts(now: [Cut], was: [Cut]) -> Bool {
  now.size == was.size and every at, cut in was {
    now[at].price == cut.price and if cut.left == cut.right { now[at].left == now[at].right }
  }
}

pub proof fn a_new_index_is_true(row: Row) {
  require row.waiting_start >= 0
  claim is_true_of(Index {}, row) and records_of(Index {}, row).size == 0
}

// A published boundary has only cheaper records before it. A slot in the gap has no record.
pub proof fn boundaries_are_true(index: Index, row: Row) {
  require is_true_of(index, row)
  claim every cut in index.cuts {
    if cut.is_boundary() {
      every slot, item in row.items[..cut.right] {
        is_in_gap(index, slot) or item.price < cut.price
      }
    }
  }
}

pub proof fn no_record_is_uncounted(index: Index, row: Row) {
  require is_true_of(index, row)
  claim records_of(index, row).size == index.record_count
}

// The records in these slots, which are all on one side of any sweep.
pub spec fn records_in(index: Index, row: Row, span: Span) -> [Item] {
  items = row.between(span.start, span.end)
  :sweep(sweep) = index.job else return items
  if sweep.open.end <= span.start < sweep.end { without(items, sweep.removed_ids) } else { items }
}

// The records in these slots whose price is in the range.
pub spec fn matches_in(index: Index, row: Row, spans: [Span], range: PriceRange) -> [Item] {
  spans.flat_map(span => matches(records_in(index, row, span), range))
}
