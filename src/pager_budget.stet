// What commits will write, so that a search only takes the steps that its budget can pay for.
part of pager

// A trim moves the stamp on the extremes.
const trim_bytes = extremes.entry_bytes

// The most that a commit writes, along with a trim that may follow it.
fn commit_bytes(cut_count: Size, page_count: Size, is_updating: Bool) -> Int {
  journal.unpadded_size(cut_count, page_count, is_updating)
    + journal.head_step
    + page_count * (page_bytes + bytes_per_page)
    + 2 * progress_bytes
    + extremes.entry_bytes
    + trim_bytes
}

// The most that `bytes_written` can be after `commit`.
pub fn Pager.written_if_committed(self, index: Index) -> i128 {
  @bytes_written + commit_bytes(index.cuts.size, @batch.size(), index.is_updating())
}

// The most that it can be after `make_room`, a step, which may add a cut, and `commit`.
pub fn Pager.written_after_step(self, index: Index) -> i128 {
  (cut_count, is_updating) = (index.cuts.size, index.is_updating())
  @bytes_written
    + if @is_batch_full() {
      commit_bytes(cut_count, @batch.size(), is_updating)
        + commit_bytes(cut_count + 1, max_step_pages, is_updating)
    } else {
      commit_bytes(cut_count + 1, @batch.size() + max_step_pages, is_updating)
    }
}

// How many pages may join the batch, with enough of the budget left to commit it.
pub fn Pager.room_within(self, budget: Int, index: Index) -> Int {
  spare = budget - @written_if_committed(index)
  page_cost = commit_bytes(0, 1, false) - commit_bytes(0, 0, false)
  Int(min(@shape.batch_pages - @batch.size(), spare / page_cost))
}
