// Why a search loses nothing by reading only the parts of its span that have records.
part of gap

proof fn clipping_keeps_matches(row: Row, start: Int, end: Int, span: Span, range: PriceRange) {
  spec low = max(start, span.start)
  spec high = min(end, span.end)

  require 0 <= start <= end <= row.items.size
  require every slot in start..end {
    if range.low <= row.items[slot].price <= range.high { span.start <= slot < span.end }
  }

  claim matches(row.between(low, high), range) == matches(row.between(start, end), range)

  if low <= high {
    prove row.between(start, end)
      == row.between(start, low) + row.between(low, high) + row.between(high, end)

    // What's clipped off at either end has no match.
    prove matches(row.between(start, low), range).size == 0
    prove matches(row.between(high, end), range).size == 0
  }
}

proof fn gap_parts_keep_matches(
  index: Index,
  gap: Gap,
  row: Row,
  span: Span,
  parts: [Span],
  range: PriceRange,
) {
  spec edge = truth.edge_of(gap, index.cuts)

  require index.job == :gap(gap),
    is_true_of(index, row),
    span.end <= index.record_count,
    parts.size == 4
  require parts[0].start == span.start and parts[0].end == min(span.end, edge - gap.vacated)
  require parts[1].start == max(span.start, edge) and parts[1].end == min(span.end, gap.open.start)
  require parts[2].start == max(span.start, gap.open.end) and parts[2].end == span.end
  require parts[3].start == row.waiting_start and parts[3].size() == truth.waiting_count(gap)
  require every slot in 0..index.record_count {
    if range.low <= row.items[slot].price <= range.high and not truth.is_in_gap(index, slot) {
      span.start <= slot < span.end
    }
  }

  claim matches_in(index, row, parts, range) == matches(records_of(index, row), range)

  clipping_keeps_matches(row, 0, edge - gap.vacated, span, range)
  clipping_keeps_matches(row, edge, gap.open.start, span, range)
  clipping_keeps_matches(row, gap.open.end, index.record_count, span, range)
  prove parts == [parts[0]] + [parts[1]] + [parts[2]] + [parts[3]]
}

proof fn filters_commute(items: [Item], ids: Set<u64>, range: PriceRange) {
  claim matches(without(items, ids), range) == without(matches(items, range), ids)
}

proof fn sweep_parts_keep_matches(
  index: Index,
  sweep: Sweep,
  row: Row,
  span: Span,
  parts: [Span],
  range: PriceRange,
) {
  spec edge = truth.edge_ahead(sweep, index.cuts)

  require identical(index.job, :sweep(sweep)),
    is_true_of(index, row),
    span.end <= sweep.end,
    parts.size == 4
  require parts[0].start == span.start and parts[0].end == min(span.end, sweep.open.start)
  require parts[1].start == max(span.start, sweep.open.end)
    and parts[1].end == min(span.end, edge - sweep.vacated)
  require parts[2].start == max(span.start, edge) and parts[2].end == span.end
  require parts[3].start == row.waiting_start and parts[3].size() == sweep.waiting_count
  require every slot in 0..sweep.end {
    if range.low <= row.items[slot].price <= range.high and not truth.is_in_gap(index, slot) {
      span.start <= slot < span.end
    }
  }

  claim matches_in(index, row, parts, range) == matches(records_of(index, row), range)

  ids = sweep.removed_ids
  clipping_keeps_matches(row, 0, sweep.open.start, span, range)
  clipping_keeps_matches(row, sweep.open.end, edge - sweep.vacated, span, range)
  clipping_keeps_matches(row, edge, sweep.end, span, range)
  near = row.between(sweep.open.end, edge - sweep.vacated)
  far = row.between(edge, sweep.end)
  filters_commute(near, ids, range)
  filters_commute(far, ids, range)
  filters_commute(row.between(parts[1].start, parts[1].end), ids, range)
  filters_commute(row.between(parts[2].start, parts[2].end), ids, range)
  prove matches(truth.records_in(index, row, parts[0]), range)
    == matches(row.between(0, sweep.open.start), range)
  prove matches(truth.records_in(index, row, parts[1]), range) == matches(without(near, ids), range)
  prove matches(truth.records_in(index, row, parts[2]), range) == matches(without(far, ids), range)
  prove parts == [parts[0]] + [parts[1]] + [parts[2]] + [parts[3]]
}
