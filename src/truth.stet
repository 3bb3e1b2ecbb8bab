// What it means for an index to be true, and the proofs that it stays true.
//
// The proofs run the steps of index.stet, on a plain list in place of the pages on disk. The engine
// has faster ones, in partition.stet and gap.stet, which tests compare with these.
import ./index { Cut, Index, Ripple, Slots, Span, Step }
import ./record { Price, PriceRange }

// A record as the steps see it. `id` stands for everything in it but its price.
pub data Item { id: Int, price: Price }

pub data Row { items: List<Item> }

pub Row is Slots {
  fn price_at(edit self, slot: Size) -> Price { @items[slot].price }
  fn swap(edit self, first: Size, second: Size) { @items.swap(first, second) }
}

spec fn is_in_order(cuts: [Cut], record_count: Int) -> Bool {
  (every cut in cuts { cut.left <= cut.right <= record_count }) and every j in 0..cuts.size {
    every i in 0..j {
      cuts[i].price < cuts[j].price and cuts[i].right <= cuts[j].left
    }
  }
}

// The travelers are in the two pieces beside the cut that they're crossing.
spec fn is_in_place(ripple: Ripple, cuts: [Cut], record_count: Int) -> Bool {
  ripple.cut_at < cuts.size
    and ripple.crossed_start <= cuts[ripple.cut_at].left
    and cuts[ripple.cut_at].right <= ripple.waiting.start <= ripple.waiting.end <= record_count
    and every at, cut in cuts {
      (if at < ripple.cut_at { cut.right <= ripple.crossed_start })
        and (if at > ripple.cut_at { ripple.waiting.end <= cut.left })
    }
}

// Whether this slot has a new record that may still have to cross the cut at `at`.
spec fn is_traveling(index: Index, at: Int, slot: Int) -> Bool {
  index.ripple is some(ripple)
    and at <= ripple.cut_at < index.cuts.size
    and (ripple.waiting.start <= slot < ripple.waiting.end
      or ripple.crossed_start <= slot < index.cuts[ripple.cut_at].left)
}

pub spec fn is_true_of(index: Index, items: [Item]) -> Bool {
  index.record_count == items.size
    and is_in_order(index.cuts, items.size)
    and (if index.ripple is some(ripple) { is_in_place(ripple, index.cuts, items.size) })
    and every at, cut in index.cuts {
      every slot, item in items {
        (if slot < cut.left { item.price < cut.price })
          and (if slot >= cut.right { item.price >= cut.price or is_traveling(index, at, slot) })
      }
    }
}

pub proof fn a_new_index_is_true() { claim is_true_of(Index {}, []) }

// Adding records keeps the index true.
pub fn append(edit index: Index, edit row: Row, items: [Item]) {
  proved require is_true_of(index, row.items) and index.ripple is none
  claim is_true_of(index, row.items)

  row.items.extend(items)
  index.admit(items.size)
}

spec fn is_progress(step: Step, before: Index, after: Index) -> Bool {
  match step {
    :begin_cut(at, price) => after.cuts.get(at) is some(cut) and cut.price == price
    :narrow_cut(at) => before.cuts.get(at) is some(was)
      and after.cuts.get(at) is some(now)
      and now.right - now.left < was.right - was.left
    :ripple => if before.ripple is some(was) and after.ripple is some(now) {
      now.cut_at < was.cut_at
        or (now.cut_at == was.cut_at and now.waiting.size() < was.waiting.size())
    }
  }
}

// Any step keeps the index true, and neither loses nor duplicates a record.
pub fn take_step(edit index: Index, step: Step, edit row: Row) {
  proved require is_true_of(index, row.items) and index.allows(step)
  claim is_true_of(index, row.items)
  claim is_permutation(row.items, old row.items)

  // It also brings its cut or its ripple nearer to its end.
  claim is_progress(step, old index, index)

  index.take_step(step, edit row)
}

// A published boundary has only cheaper records before it.
pub proof fn boundaries_are_true(index: Index, items: [Item]) {
  require is_true_of(index, items)
  claim every cut in index.cuts {
    if cut.is_boundary() {
      every item in items[..cut.right] { item.price < cut.price }
    }
  }
}

// Each record in a range is among the slots that a search reads, however far the cuts have got.
pub fn span_for(index: Index, range: PriceRange, items: ProofOnly<List<Item>>) -> Span {
  proved require is_true_of(index, items)
  claim result.start <= result.end <= items.size
  claim every slot, item in items {
    if range.low <= item.price <= range.high { result.start <= slot < result.end }
  }

  index.span_for(range)
}
