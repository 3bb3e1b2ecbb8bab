// How an insert or an update takes effect whole or not at all.
part of engine

// An insert or an update takes its records about this much at a time.
const run_bytes = 256 << 10

// The disk failed, perhaps after the journal had been replaced.
pub data Unconfirmed { cause: NotSaved, is_update: Bool }

Unconfirmed is Shown {
  fn text(self) -> LogLine {
    if @is_update {
      return "the changes may be in, so run the feed again: {@cause}"
    }

    "the records may be in, so count them before you retry: {@cause}"
  }
}

// Makes an insert or an update. `write` puts its pages after the table's own, and changes the
// index to count them. None of that is part of the table until the index is saved.
inline fn Table.make_change<T, E>(edit self, write: fn(edit Table) -> T fails E) -> T {
  if @pager.is_unapplied() or @index.has_job() { @settle() }
  @pager.make_room(@index)

  record_count = @index.record_count
  outcome = write(edit self) catch e {
    @pager.trim(record_count)  // This gives a full disk its space back.
    fail e
  }

  @save_change(record_count)
  outcome
}

// The journal alone decides whether an insert or an update has happened, so nothing else here can
// fail once it has.
fn Table.save_change(edit self, earlier_count: Size) {
  @pager.save_entry(@index, in_place: false) catch e {
    if e.error.reason is :other {
      fail Unconfirmed { cause: e, is_update: @index.is_updating() }
    }

    if e.error.reason is :full { @pager.trim(earlier_count) }
    fail e
  }

  @pager.note_progress() catch _ {}
}

// Writes records after the others, as `Pager.append` does, and returns how many. If they need
// sorting, it sorts each run that `next` gives, and returns their slots too.
fn Table.append_runs<E>(
  edit self,
  needs_sorting: Bool,
  next: fn(Pager, edit List<u8>) fails E | io.Error | DamagedPage,
) -> (Size, List<Span>) {
  proved require @pager.batch_size() < @pager.shape.batch_pages
  proved require not @pager.is_unapplied()
  claim @pager.batch_size() <= old @pager.batch_size() + 1

  width = page.slot_bytes(@pager.shape.name_bytes)
  var runs = List<Span>(), end = @index.record_count
  count = @pager.append(@index.record_count, (pages, edit slots) => {
    next(pages, edit slots)
    if needs_sorting and slots.size > 0 {
      sorting.sort_slots(edit slots, width)
      runs.push(Span { start: end, end: end + slots.size / width })
      end += slots.size / width
    }
  })

  (count, runs)
}
