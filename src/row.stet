// The row of records that the pages stand for. Nothing here is compiled.
//
// A slot's record is the batch's, if its page is there, and otherwise the saved one.
import ./batch { Batch, pages_are_apart }
import ./index { Span }
import ./item { Item, item_at, items_in, same_items }
import ./page { checksum_at, name_offset, page_bytes }
import ./sorting { are_apart }

pub spec data Layout { per_page: Int, width: Int }
  where per_page >= 1 and width >= name_offset and per_page * width <= checksum_at

// Where a slot starts in its page.
pub spec fn Layout.offset_of(self, slot: Int) -> Int {
  opaque

  claim if slot >= 0 { 0 <= result and result + @width <= checksum_at }

  slot % @per_page * @width
}

pub spec fn Layout.is_on_one_page(self, start: Int, end: Int) -> Bool {
  0 <= start <= end <= (start / @per_page + 1) * @per_page
}

pub proof fn slots_are_side_by_side(layout: Layout, start: Int, end: Int) {
  spec first = start % layout.per_page

  require layout.is_on_one_page(start, end)

  claim layout.offset_of(start) == first * layout.width
  claim first + end - start <= layout.per_page
  claim (first + end - start) * layout.width <= checksum_at
  claim every slot in start..end {
    slot / layout.per_page == start / layout.per_page
      and layout.offset_of(slot) == (first + slot - start) * layout.width
  }
}

// Where a slot is in the batch's buffer, if it's on one of the first `count` pages there.
pub spec fn place_among(batch: Batch, count: Int, layout: Layout, slot: Int) -> Int? {
  (try batch.offset_among(count, slot / layout.per_page)) + layout.offset_of(slot)
}

pub spec fn place_in(batch: Batch, layout: Layout, slot: Int) -> Int? {
  place_among(batch, batch.size(), layout, slot)
}

pub proof fn places_are_apart(batch: Batch, layout: Layout, a: Int, b: Int) {
  require 0 <= a, 0 <= b
  claim if place_in(batch, layout, a) is some(first) {
    0 <= first <= batch.bytes.size - layout.width
      and if a != b and place_in(batch, layout, b) is some(second) {
        are_apart(first, second, layout.width)
      }
  }

  // Slots on different pages can't overlap, since the pages don't.
  pages_are_apart(batch)
}

// The row that the first `count` pages of the batch make of the saved one.
pub spec fn row_of(batch: Batch, count: Int, saved: [Item], layout: Layout) -> [Item] {
  opaque

  claim result.size == saved.size

  range_list(0, saved.size).map(slot => newest(batch, count, saved, layout, slot))
}

pub spec fn newest(batch: Batch, count: Int, saved: [Item], layout: Layout, slot: Int) -> Item {
  require 0 <= slot < saved.size

  at = place_among(batch, count, layout, slot) else return saved[slot]
  item_at(batch.bytes, at, layout.width)
}

pub proof fn row_is_newest(batch: Batch, count: Int, saved: [Item], layout: Layout) {
  claim every slot, item in row_of(batch, count, saved, layout) {
    item == newest(batch, count, saved, layout, slot)
  }
}

pub proof fn later_pages_are_ignored(
  a: Batch,
  b: Batch,
  shared: Int,
  saved: [Item],
  layout: Layout,
) {
  require a.starts_as(b, shared)
  claim every count in 0..shared + 1 {
    row_of(a, count, saved, layout) == row_of(b, count, saved, layout)
  }
}

// Whether the page at `at` in these bytes has the records of the row's page with this number.
pub spec fn has_page(bytes: [u8], at: Int, number: Int, row: [Item], layout: Layout) -> Bool {
  every slot, item in row {
    if slot / layout.per_page == number {
      item_at(bytes, at + layout.offset_of(slot), layout.width) == item
    }
  }
}

pub proof fn page_is_copied(
  from: [u8],
  from_at: Int,
  to: [u8],
  to_at: Int,
  number: Int,
  row: [Item],
  layout: Layout,
) {
  require 0 <= from_at <= from.size - page_bytes, 0 <= to_at <= to.size - page_bytes
  require from[from_at..from_at + page_bytes] == to[to_at..to_at + page_bytes]
  claim has_page(from, from_at, number, row, layout) == has_page(to, to_at, number, row, layout)

  // A record depends on nothing but its bytes.
  same_items(from, from_at, to, to_at, page_bytes, layout.width)
}

pub proof fn page_has_slots(page: [u8], slots: Span, row: [Item], layout: Layout) {
  spec first = slots.start % layout.per_page

  require layout.is_on_one_page(slots.start, slots.end), slots.end <= row.size
  require has_page(page, 0, slots.start / layout.per_page, row, layout)

  claim items_in(page, first, first + slots.size(), layout.width) == row[slots.start..slots.end]
  claim (first + slots.size()) * layout.width <= page_bytes
}

// The slots of these stretches, one by one.
pub spec fn slots_of(stretches: [Span]) -> [Int] {
  stretches.flat_map(slots => range_list(slots.start, slots.end))
}

pub spec fn rise_within(slots: [Int], start: Int, end: Int) -> Bool {
  every j in 0..slots.size {
    start <= slots[j] < end and every i in 0..j { slots[i] < slots[j] }
  }
}

pub spec fn picked(row: [Item], slots: [Int]) -> [Item] {
  slots.map(slot => row.get(slot) else Item { price: 0, bytes: [] })
}

// Whether the two rows only differ in the order of the records in these slots.
pub spec fn is_reordered_at(now: [Item], was: [Item], slots: [Int]) -> Bool {
  now.size == was.size
    and is_permutation(picked(now, slots), picked(was, slots))
    and every slot in 0..now.size { slots.has(slot) or now[slot] == was[slot] }
}

// The counts of a record in two rows differ by as much as they do in the slots that changed.
proof fn counts_differ_at(now: [Item], was: [Item], slots: [Int], wanted: Item) {
  require now.size == was.size, rise_within(slots, 0, now.size)
  require every slot in 0..now.size { slots.has(slot) or now[slot] == was[slot] }
  decreases slots.size
  claim now.count_of(wanted) - was.count_of(wanted)
    == picked(now, slots).count_of(wanted) - picked(was, slots).count_of(wanted)

  if slots.size > 0 {
    last = slots[slots.size - 1]
    rest = slots[..slots.size - 1]
    undone = now.with_item_at(last, was[last])
    counts_differ_at(undone, was, rest, wanted)
    prove picked(now, slots) == picked(undone, rest) + [now[last]]
  }
}

pub proof fn reordering_keeps_records(now: [Item], was: [Item], slots: [Int]) {
  require rise_within(slots, 0, now.size), is_reordered_at(now, was, slots)
  claim is_permutation(now, was)

  prove every wanted in now + was { now.count_of(wanted) == was.count_of(wanted) } by {
    counts_differ_at(now, was, slots, wanted)
  }
}

// A page that joins the batch with its saved records leaves the row as it was.
pub proof fn page_joins(now: Batch, was: Batch, number: Size, saved: [Item], layout: Layout) {
  require now.starts_as(was, was.size()), not was.offsets.has(number)
  require every other: Size {
    other == number or now.offsets.get(other) == was.offsets.get(other)
  }

  claim every slot in 0..saved.size {
    if slot / layout.per_page != number
        or (now.offsets.get(number) is some(at)
          and has_page(now.bytes, at, number, saved, layout)) {
      row_of(now, now.size(), saved, layout)[slot] == row_of(was, was.size(), saved, layout)[slot]
    }
  }
}

pub proof fn batch_has_page(batch: Batch, number: Size, saved: [Item], layout: Layout) {
  spec row = row_of(batch, batch.size(), saved, layout)

  require batch.offsets.has(number)

  spec at = batch.offsets[number]
  claim at + page_bytes <= batch.bytes.size
    and has_page(batch.bytes[at..at + page_bytes], 0, number, row, layout)
}

pub spec fn are_places(batch: Batch, layout: Layout, slots: [Int], offsets: [Int]) -> Bool {
  offsets.size == slots.size
    and every k, slot in slots { place_in(batch, layout, slot) == offsets[k] }
}

pub proof fn places_are_slots(
  batch: Batch,
  layout: Layout,
  slots: [Int],
  offsets: [Int],
  end: Int,
) {
  require rise_within(slots, 0, end), are_places(batch, layout, slots, offsets)
  claim sorting.are_slots(offsets, layout.width, batch.bytes.size)
}

// What `sorting.rearrange` does to the row.
pub proof fn rearranged(
  now: Batch,
  was: Batch,
  saved: [Item],
  layout: Layout,
  slots: [Int],
  offsets: [Int],
  order: [Int],
) {
  spec after = row_of(now, now.size(), saved, layout)
  spec before = row_of(was, was.size(), saved, layout)

  require identical(now.offsets, was.offsets)
  require rise_within(slots, 0, saved.size), are_places(was, layout, slots, offsets)
  require sorting.is_order_of(order, picked(before, slots).map(item => item.price))
  require sorting.keeps_others(now.bytes, was.bytes, offsets, layout.width)
  require every k, offset in offsets {
    item_at(now.bytes, offset, layout.width) == item_at(was.bytes, offsets[order[k]], layout.width)
  }

  claim item.is_by_price(picked(after, slots)) and is_reordered_at(after, before, slots)

  row_is_newest(now, now.size(), saved, layout)
  row_is_newest(was, was.size(), saved, layout)
  prove picked(after, slots) == picked(picked(before, slots), order)
  prove picked(before, slots) == picked(picked(before, slots), range_list(0, slots.size))

  // The slots have the same records as before, picked in another order.
  picks_are_permuted(picked(before, slots), order, range_list(0, slots.size))
  prove every slot in 0..saved.size { slots.has(slot) or after[slot] == before[slot] } by {
    if not slots.has(slot) and place_in(was, layout, slot) is some(at) {
      places_are_apart(was, layout, slot, slot)
      prove every k in 0..slots.size { are_apart(at, offsets[k], layout.width) } by {
        places_are_apart(was, layout, slot, slots[k])
      }

      prove sorting.is_clear_of(at, offsets, layout.width)
    }
  }
}

proof fn picks_are_permuted(row: [Item], a: [Int], b: [Int]) {
  require is_permutation(a, b)
  claim is_permutation(picked(row, a), picked(row, b))
}

// Whether `count` records have been copied from the slot `from` to the slot `to`, and no other has
// changed.
pub spec fn has_copied(after: [Item], before: [Item], from: Int, to: Int, count: Int) -> Bool {
  after.size == before.size and 0 <= from <= before.size - count and every slot, item in after {
    item == if to <= slot < to + count { before[slot - to + from] } else { before[slot] }
  }
}

pub proof fn slots_are_read(
  bytes: [u8],
  page_at: Int,
  row: [Item],
  layout: Layout,
  start: Int,
  count: Int,
) {
  spec at = page_at + start % layout.per_page * layout.width

  require layout.is_on_one_page(start, start + count), start + count <= row.size
  require has_page(bytes, page_at, start / layout.per_page, row, layout)
  require 0 <= at, at + count * layout.width <= bytes.size

  claim every k in 0..count {
    item_at(bytes[at..at + count * layout.width], k * layout.width, layout.width) == row[start + k]
  }
}

// What a write of whole records on one page of the batch does to the row.
pub proof fn slots_are_written(
  now: Batch,
  was: Batch,
  saved: [Item],
  layout: Layout,
  slots: Span,
  at: Int,
  written: [u8],
) {
  spec after = row_of(now, now.size(), saved, layout)
  spec before = row_of(was, was.size(), saved, layout)

  require identical(now.offsets, was.offsets), place_in(was, layout, slots.start) == at
  require layout.is_on_one_page(slots.start, slots.end), written.size == slots.size() * layout.width
  require 0 <= at, at + written.size <= was.bytes.size
  require now.bytes == was.bytes[..at] + written + was.bytes[at + written.size..]

  claim every slot, item in after {
    item
      == if slots.start <= slot < slots.end {
        item_at(written, (slot - slots.start) * layout.width, layout.width)
      } else {
        before[slot]
      }
  }

  row_is_newest(now, now.size(), saved, layout)
  row_is_newest(was, was.size(), saved, layout)
  slots_are_side_by_side(layout, slots.start, slots.end)

  prove every slot in 0..saved.size {
    slots.start <= slot < slots.end or after[slot] == before[slot]
  } by {
    if place_in(was, layout, slot) is some(other) and not (slots.start <= slot < slots.end) {
      stretch_is_apart(was, layout, slots, slot)
    }
  }
}

proof fn stretch_is_apart(batch: Batch, layout: Layout, slots: Span, slot: Int) {
  require layout.is_on_one_page(slots.start, slots.end),
    0 <= slot,
    not (slots.start <= slot < slots.end)
  claim if place_in(batch, layout, slots.start) is some(at)
      and place_in(batch, layout, slot) is some(other) {
    other + layout.width <= at or at + slots.size() * layout.width <= other
  }
}

pub proof fn seals_are_ignored(now: Batch, was: Batch, saved: [Item], layout: Layout) {
  require now.is_sealing_of(was)
  claim row_of(now, now.size(), saved, layout) == row_of(was, was.size(), saved, layout)

  row_is_newest(now, now.size(), saved, layout)
  prove every slot in 0..saved.size {
    newest(now, now.size(), saved, layout, slot) == newest(was, was.size(), saved, layout, slot)
  }
}
