// Why narrowing one cut leaves the others true, and why a job may forget its page when it ends.
part of steps

proof fn narrowing_keeps_table(index: Index, row: Row, before: Index, old_row: Row, at: Size) {
  require is_true_of(before, old_row), not before.has_job()
  require at < before.cuts.size, index.cuts.size == before.cuts.size
  require index == Index { ..before, cuts: before.cuts.with_item_at(at, index.cuts[at]) }
  require row.waiting_start == old_row.waiting_start
  require is_narrowing(index.cuts[at], before.cuts[at], row.items, old_row.items)
  claim is_rearranged(index, row, before, old_row)

  cut = before.cuts[at]
  part_is_permuted(row.items, old_row.items, cut.left, cut.right)
  prove every other in 0..index.cuts.size {
    every slot in cut.left..cut.right {
      other == at or (row.items[slot].price < before.cuts[other].price) == (at < other)
    }
  }
}

proof fn part_is_permuted(now: [Item], was: [Item], start: Int, end: Int) {
  require 0 <= start <= end <= now.size, now.size == was.size, is_permutation(now, was)
  require every slot in 0..now.size { start <= slot < end or now[slot] == was[slot] }
  claim is_permutation(now[start..end], was[start..end])

  prove now == was[..start] + now[start..end] + was[end..]
}

// Once no record waits, it doesn't matter where after the row they would.
proof fn waiting_ends_with_the_job(
  index: Index,
  row: Row,
  moved: Row,
  before: Index,
  old_row: Row,
) {
  require is_rearranged(index, moved, before, old_row), row.items == moved.items
  require row.waiting_start == moved.waiting_start
    or (not index.has_job() and index.record_count <= row.waiting_start)
  claim is_rearranged(index, row, before, old_row)
}
