// The ways that records move among the slots. Each only changes pages of the batch.
part of pager

// Sorts the records of these stretches among their slots, and says whether any moved. Each stretch
// is on one page of the batch.
pub fn Pager.sort(edit self, stretches: [Span]) -> Bool {
  spec slots = slots_of(stretches)
  proved require every stretch in stretches { @is_stretch(stretch) }
  proved require rise_within(slots, 0, @row().size)
  claim @follows(old self) and @batch.size() == old @batch.size()
  claim if succeeds {
    is_by_price(picked(@row(), slots)) and is_reordered_at(@row(), (old self).row(), slots)
  }

  claim if succeeds and not result { identical(self, old self) }

  (offsets, prices) = @locate(stretches)
  if prices.is_sorted() { return false }
  spec known_prices = prices
  order = sorting.order_of(prices)
  spec known_order = order
  proof row.places_are_slots(@batch, @layout(), slots, offsets, @row().size)
  sorting.rearrange(edit @batch.buffer(), offsets, slot_bytes(@shape.name_bytes), order)
  proof row.rearranged(@batch, old @batch, @saved.items, @layout(), slots, offsets, known_order)
  true
}

// The offset in the batch of each of these slots, and its record's price.
fn Pager.locate(self, stretches: [Span]) -> (List<Int>, List<Int>) {
  proved require every stretch in stretches { @is_stretch(stretch) }
  claim if succeeds { @are_located(slots_of(stretches), result.0, result.1) }

  width = slot_bytes(@shape.name_bytes)
  count = stretches.sum(slots => slots.size())
  var offsets = List<Int>(), prices = List<Int>()
  offsets.reserve_exact(count)
  prices.reserve_exact(count)
  for done, slots in stretches {
    invariant @are_located(slots_of(stretches[..done]), offsets, prices)

    (first, offset) = (slots.start % @per_page, @held_offset(slots.start))
    current = @held_page(slots.start)
    proof row.slots_are_side_by_side(@layout(), slots.start, slots.end)
    spec earlier = slots_of(stretches[..done])
    for at in 0..slots.size() {
      invariant @are_located(earlier + range_list(slots.start, slots.start + at), offsets, prices)

      prove place_in(@batch, @layout(), slots.start + at) == offset + at * width
      prove item_at(current.bytes, (first + at) * width, width) == @row()[slots.start + at]
      prove (first + at + 1) * width <= page_bytes
      offsets.push(offset + at * width)
      prices.push(current.price_at(first + at))
    }

    prove slots_of(stretches[..done + 1]) == earlier + range_list(slots.start, slots.end)
  }

  (offsets, prices)
}

spec fn Pager.are_located(self, slots: [Int], offsets: [Int], prices: [Int]) -> Bool {
  offsets.size == slots.size and prices.size == slots.size and every k, slot in slots {
    0 <= slot < @row().size
      and place_in(@batch, @layout(), slot) == offsets[k]
      and prices[k] == @row()[slot].price
  }
}

// Copies records over other slots, whose pages join the batch. They may straddle one more page than
// they'd fill.
pub fn Pager.copy_slots(edit self, from: Span, to: Size, max_pages: Size) {
  require from.start <= from.end
  proved require from.size() <= (max_pages - 1) * @per_page
  claim @batch.size() <= old @batch.size() + max_pages and @follows(old self)
  claim if succeeds and @reads_agree() and is_clear(from, to) {
    is_copy(@row(), (old self).row(), from, to)
  }

  if from.size() == 0 { return }
  spec before = @row()
  (first_target, to_end) = (to / @per_page, to + from.size())
  end_target = @pages_for(to_end)
  prove end_target <= first_target + max_pages

  var loaded = Span { start: 0, end: 0 }  // the pages that are in the buffer
  spec var when_loaded = before
  for number in first_target..end_target {
    spec done = min(to_end, max(to, number * @per_page)) - to

    invariant @batch.size() <= old @batch.size() + number - first_target and @follows(old self)
    invariant loaded.start <= (from.start + done) / @per_page and when_loaded.size == before.size
    invariant if @reads_agree() and is_clear(from, to) {
      row.has_copied(@row(), before, from.start, to, done)
        and saved.has_pages(@buffer, loaded.start, loaded.size(), when_loaded, @layout())
        and every slot in from.start..from.end { when_loaded[slot] == before[slot] }
    }

    targets = Span {
      start: max(to, number * @per_page),
      end: min(to_end, (number + 1) * @per_page),
    }

    prove targets.start < targets.end and targets.start / @per_page == number
    source = from.start + targets.start - to
    source_page = source / @per_page
    if @pages_for(source + targets.size()) > loaded.end {
      loaded = Span {
        start: source_page,
        end: min(source_page + pages_per_call, @pages_for(from.end)),
      }

      @load(loaded.start, loaded.size())
      spec when_loaded = @row()
    }

    @copy_to_page(source, targets, loaded, proof_only(when_loaded))
  }
}

// Whether the slots at `to` are apart from those that they'd be copied from.
pub spec fn is_clear(from: Span, to: Int) -> Bool {
  from.end <= to or to + from.size() <= from.start
}

pub spec fn is_copy(after: [Item], before: [Item], from: Span, to: Int) -> Bool {
  row.has_copied(after, before, from.start, to, from.size())
}

// Whether these slots have the source row's records from `source` on, and no other has changed.
spec fn is_filled(
  after: [Item],
  before: [Item],
  targets: Span,
  sources: [Item],
  source: Int,
) -> Bool {
  after.size == before.size
    and source + targets.size() <= sources.size
    and source >= 0
    and every slot, item in after {
      item
        == if targets.start <= slot < targets.end {
          sources[slot - targets.start + source]
        } else {
          before[slot]
        }
    }
}

// Fills slots of one page from the buffer, whose pages were loaded from `sources`.
inline fn Pager.copy_to_page(
  edit self,
  source: Size,
  targets: Span,
  loaded: Span,
  sources: ProofOnly<List<Item>>,
) {
  proved require @is_stretch(targets) and targets.size() > 0 and sources.size == saved.slot_limit
  proved require loaded.start <= source / @per_page
    and (source + targets.size() - 1) / @per_page < loaded.end
  claim @batch.size() <= old @batch.size() + 1 and @follows(old self) and @buffer == old @buffer
  claim if succeeds
      and @reads_agree()
      and saved.has_pages(@buffer, loaded.start, loaded.size(), sources, @layout()) {
    is_filled(@row(), (old self).row(), targets, sources, source)
  }

  // A page needn't be read if all of it will be replaced.
  number = targets.start / @per_page
  if targets.size() == @per_page and not @batch.offsets.has(number) {
    used = @per_page * slot_bytes(@shape.name_bytes)
    _ = @batch.add(number, (edit room) => room[used..].fill(0))
    proof row.page_joins(@batch, old @batch, number, @saved.items, @layout())
  } else {
    _ = @hold(targets.start)
  }

  // The records may come from the end of one page and the start of the next.
  first_count = min(targets.size(), @per_page - source % @per_page)
  middle = targets.start + first_count
  @copy_run(source, Span { start: targets.start, end: middle }, loaded, sources)
  if middle < targets.end {
    prove middle / @per_page == number
    @copy_run(source + first_count, Span { start: middle, end: targets.end }, loaded, sources)
  }
}

// The same, for records that are on one page too.
inline fn Pager.copy_run(
  edit self,
  source: Size,
  targets: Span,
  loaded: Span,
  sources: ProofOnly<List<Item>>,
) {
  proved require @is_stretch(targets) and @layout().is_on_one_page(source, source + targets.size())
  proved require loaded.start <= source / @per_page < loaded.end
    and sources.size == saved.slot_limit
  claim @batch.size() == old @batch.size()
  claim if saved.has_pages(@buffer, loaded.start, loaded.size(), sources, @layout()) {
    is_filled(@row(), (old self).row(), targets, sources, source)
  }

  width = slot_bytes(@shape.name_bytes)
  page_at = (source / @per_page - loaded.start) * page_bytes
  from = page_at + source % @per_page * width
  (at, size) = (@held_offset(targets.start), targets.size() * width)
  @batch.write(at, @buffer[from..from + size])
  proof row.slots_are_written(
    @batch,
    old @batch,
    @saved.items,
    @layout(),
    targets,
    at,
    @buffer[from..from + size],
  )
  proof if saved.has_pages(@buffer, loaded.start, loaded.size(), sources, @layout()) {
    row.slots_are_read(@buffer, page_at, sources, @layout(), source, targets.size())
  }
}

pub Pager is Slots {
  fn price_at(edit self, slot: Size) -> Price fails io.Error | DamagedPage {
    claim @follows(old self) and @holds_at_most(old self, slot)
    claim if succeeds {
      @has_row_of(old self) and @holds(slot) and result == @row()[slot].price
    }

    _ = @hold(slot)
    @held_page(slot).price_at(slot % @per_page)
  }

  fn swap(edit self, first: Size, second: Size) fails io.Error | DamagedPage {
    claim @follows(old self)
    claim @batch.size()
      <= old @batch.size() + Int(not (old self).holds(first)) + Int(not (old self).holds(second))
    claim every slot: Size {
      if (old self).holds(slot) { @holds(slot) }
    }

    claim if succeeds and @reads_agree() { @row() == (old self).row().swapped(first, second) }

    _ = @hold(first)
    _ = @hold(second)
    (first_record, second_record) = (@held_record(first), @held_record(second))
    @put_record(first, second_record)
    @put_record(second, first_record)
  }
}

fn Pager.held_record(self, slot: Size) -> List<u8> {
  claim result.size == @layout().width and item_at(result, 0, result.size) == @row()[slot]

  (at, width) = (@held_offset(slot), slot_bytes(@shape.name_bytes))
  copy @batch.bytes[at..at + width]
}

fn Pager.put_record(edit self, slot: Size, record: [u8]) {
  proved require record.size == @layout().width
  claim identical(@batch.offsets, old @batch.offsets)
  claim @row() == (old self).row().with_item_at(slot, item_at(record, 0, record.size))

  (slots, at) = (Span { start: slot, end: slot + 1 }, @held_offset(slot))
  @batch.write(at, record)
  proof row.slots_are_written(@batch, old @batch, @saved.items, @layout(), slots, at, record)
}
