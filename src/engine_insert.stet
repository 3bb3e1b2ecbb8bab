// An insert, up to the moment when it's saved. A gap then takes its records to their pieces.
part of engine

// Adds a record for each line of the input, or none at all, and returns how many. When it returns
// they're durable, and searches find them.
pub fn Table.insert(edit self, next_chunk: fn() -> List<u8>? fails io.Error) -> Size {
  // It only succeeds once the entry that counts the records has been saved, all at once.
  claim if succeeds {
    last Pager.save_entry(_, saved, in_place) returned _ and saved == @index and not in_place
  }

  @make_change((edit opened) => opened.add_records(next_chunk))
}

// Writes the new records after the others, and returns how many. If they have cuts to cross, those
// slots become the gap, and a sorted copy waits after it.
fn Table.add_records(edit self, next_chunk: fn() -> List<u8>? fails io.Error) -> Size {
  proved require @pager.batch_size() + 2 <= @pager.shape.batch_pages
  proved require not @pager.is_unapplied()

  var lines = Parser(@pager.shape.name_bytes), has_ended = false
  (count, runs) = @append_runs(not @index.cuts.is_empty(), (_, edit slots) => {
    while slots.size < run_bytes and not has_ended {
      if next_chunk() is some(chunk) {
        lines.feed(chunk, edit slots)
      } else {
        lines.end_line(edit slots)
        has_ended = true
      }
    }
  })

  if runs.is_empty() {
    @index.admit(count)
    return count
  }

  gap.begin(edit @index, count)
  var merged = merge.start(runs, @pager)
  _ = @pager.append(@waiting_start(), (pages, edit slots) => {
    merged.fill(pages, edit slots, run_bytes)
  })

  count
}
