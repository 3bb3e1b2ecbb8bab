// Why sorting the misplaced stretches of a cut narrows it.
part of partition

// The stretches from `start` to `end` that have a record on the wrong side, in order.
spec fn are_misplaced(
  stretches: [Span],
  start: Int,
  end: Int,
  row: [Item],
  price: Int,
  is_left: Bool,
) -> Bool {
  0 <= start <= end <= row.size
    and rise_within(slots_of(stretches), start, end)
    and every slot in start..end {
      slots_of(stretches).has(slot) or (row[slot].price < price) == is_left
    }
}

spec fn cheaper_in(stretches: [Span], row: [Item], price: Int) -> Int {
  cheaper_count(picked(row, slots_of(stretches)), price)
}

proof fn left_side_grows(lows: [Span], start: Int, slots: Span, row: [Item], price: Int) {
  spec cheaper = cheaper_count(row[slots.start..slots.end], price)

  require are_misplaced(lows, start, slots.start, row, price, true),
    slots.start <= slots.end <= row.size

  claim 0 <= cheaper <= slots.size()
  claim if cheaper == slots.size() { are_misplaced(lows, start, slots.end, row, price, true) }
  claim are_misplaced(lows + [slots], start, slots.end, row, price, true)
  claim cheaper_in(lows + [slots], row, price) == cheaper_in(lows, row, price) + cheaper
  claim slots_of(lows + [slots]) == slots_of(lows) + range_list(slots.start, slots.end)

  added = range_list(slots.start, slots.end)
  prove picked(row, slots_of(lows) + added)
    == picked(row, slots_of(lows)) + row[slots.start..slots.end]
}

proof fn right_side_grows(highs: [Span], slots: Span, end: Int, row: [Item], price: Int) {
  spec cheaper = cheaper_count(row[slots.start..slots.end], price)

  require are_misplaced(highs, slots.end, end, row, price, false), slots.start <= slots.end

  claim 0 <= cheaper <= slots.size()
  claim if cheaper == 0 { are_misplaced(highs, slots.start, end, row, price, false) }
  claim are_misplaced([slots] + highs, slots.start, end, row, price, false)
  claim cheaper_in([slots] + highs, row, price) == cheaper_in(highs, row, price) + cheaper
  claim slots_of([slots] + highs) == range_list(slots.start, slots.end) + slots_of(highs)

  added = range_list(slots.start, slots.end)
  prove picked(row, added + slots_of(highs))
    == row[slots.start..slots.end] + picked(row, slots_of(highs))
}

// The two sides, as far as they've been looked at.
spec data Sides { left: Int, right: Int, lows: List<Span>, highs: List<Span>, surplus: Int }

// The stretches at the inner edge of a side have room for its surplus.
spec fn Sides.are_true(self, cut: Cut, row: [Item]) -> Bool {
  opaque

  lows = slots_of(@lows)
  highs = slots_of(@highs)
  @left <= @right
    and are_misplaced(@lows, cut.left, @left, row, cut.price, true)
    and are_misplaced(@highs, @right, cut.right, row, cut.price, false)
    and @surplus
      == lows.size - cheaper_in(@lows, row, cut.price) - cheaper_in(@highs, row, cut.price)
    and -highs.size <= @surplus <= lows.size
    and (every k in 0..@surplus { lows[lows.size - 1 - k] == @left - 1 - k })
    and every k in 0..-@surplus { highs[k] == @right + k }
}

proof fn sorting_narrows(sides: Sides, now: Cut, was: Cut, after: [Item], before: [Item]) {
  spec slots = slots_of(sides.lows + sides.highs)
  spec edge = if sides.surplus > 0 {
    sides.left - sides.surplus
  } else {
    sides.right - sides.surplus
  }

  require sides.are_true(was, before)
  require is_by_price(picked(after, slots)), is_reordered_at(after, before, slots)
  require now.price == was.price
  require now.left
    == if sides.left == sides.right { edge } else { sides.left - max(sides.surplus, 0) }
  require now.right
    == if sides.left == sides.right { edge } else { sides.right - min(sides.surplus, 0) }

  claim is_narrowing(now, was, after, before)

  unfold sides.are_true(was, before)
  lows = slots_of(sides.lows)
  highs = slots_of(sides.highs)
  prove slots == lows + highs
  prove rise_within(slots, was.left, was.right)
  row.reordering_keeps_records(after, before, slots)
  prove picked(before, slots) == picked(before, lows) + picked(before, highs)
  permutation_filter(picked(after, slots), picked(before, slots), item => item.price < was.price)
  cheaper = lows.size - sides.surplus
  prove cheaper_count(picked(after, slots), was.price) == cheaper
  item.cheaper_come_first(picked(after, slots), was.price)
  prove every k, slot in slots { (after[slot].price < was.price) == (k < cheaper) }
  prove if sides.surplus > 0 {
    lows[lows.size - 1 - (sides.surplus - 1)] == edge and slots[cheaper] == edge
  }

  prove if sides.surplus < 0 { slots[cheaper - 1] == edge - 1 }
  prove every k, slot in slots { (k < cheaper) == (slot < edge) }
  prove every slot in was.left..was.right {
    if slots.has(slot) { (after[slot].price < was.price) == (slot < edge) }
  }

  prove every slot in was.left..was.right {
    if not slots.has(slot) {
      after[slot] == before[slot] and not lows.has(slot) and not highs.has(slot)
    }
  }

  prove if sides.surplus > 0 {
    every slot in edge..sides.left { slots.has(slot) }
  } by {
    prove every slot in edge..sides.left { lows[lows.size - 1 - (sides.left - 1 - slot)] == slot }
  }

  prove if sides.surplus < 0 {
    every slot in sides.right..edge { slots.has(slot) }
  } by {
    prove every slot in sides.right..edge { highs[slot - sides.right] == slot }
  }

  prove was.left <= now.left <= now.right <= was.right
  prove every slot in was.left..now.left { after[slot].price < was.price }
  prove every slot in now.right..was.right { after[slot].price >= was.price }
}

proof fn take_from_left(
  sides: Sides,
  next: Sides,
  slots: Span,
  misplaced: Int,
  cut: Cut,
  row: [Item],
) {
  require sides.are_true(cut, row), sides.surplus <= 0
  require slots.start == sides.left <= slots.end <= sides.right, slots.end <= row.size
  require misplaced == slots.size() - cheaper_count(row[slots.start..slots.end], cut.price)
  require next == Sides {
    ..sides,
    left: slots.end,
    surplus: sides.surplus + misplaced,
    lows: if misplaced > 0 { sides.lows + [slots] } else { sides.lows },
  }

  claim next.are_true(cut, row)

  left_side_grows(sides.lows, cut.left, slots, row, cut.price)
}

proof fn take_from_right(
  sides: Sides,
  next: Sides,
  slots: Span,
  misplaced: Int,
  cut: Cut,
  row: [Item],
) {
  require sides.are_true(cut, row), sides.surplus > 0
  require sides.left <= slots.start <= slots.end == sides.right, slots.end <= row.size
  require misplaced == cheaper_count(row[slots.start..slots.end], cut.price)
  require next == Sides {
    ..sides,
    right: slots.start,
    surplus: sides.surplus - misplaced,
    highs: if misplaced > 0 { [slots] + sides.highs } else { sides.highs },
  }

  claim next.are_true(cut, row)

  right_side_grows(sides.highs, slots, cut.right, row, cut.price)
}
