// An update, up to the moment when it's saved. It reads the table once, for the ids in its feed,
// and leaves a sweep to take their old records out.
part of engine

// A merge has a page of each of its runs in memory, and one line may reprice the whole table.
type MergeWidth = Int where it >= 2
const merge_width = 256

// Makes all of the feed's changes, or none at all. When it returns they're durable, and searches
// see them.
pub fn Table.update(edit self, changes: Feed, max_runs: MergeWidth = merge_width) -> Tally {
  // It only succeeds once the entry that has the whole feed has been saved, all at once.
  claim if succeeds {
    last Pager.save_entry(_, saved, in_place) returned _ and saved == @index and not in_place
  }

  // That entry follows a finished commit of one that older versions refuse.
  claim before Table.save_change {
    last Pager.commit(_, saved) returned _ and saved.is_updating()
  }

  // It takes out no record whose id isn't in the feed.
  claim if succeeds {
    @index.job is :sweep(begun) and every id in begun.removed_ids { changes.changes.has(id) }
  }

  @make_change((edit opened) => opened.begin_sweep(changes, max_runs))
}

// Writes what the feed makes, and gives the index the sweep that takes out what it replaces.
fn Table.begin_sweep(edit self, changes: Feed, max_runs: MergeWidth) -> Tally {
  proved require @pager.batch_size() + 2 <= @pager.shape.batch_pages
  proved require not @pager.is_unapplied()

  exchange = @write_exchange(changes, max_runs)

  // An older version that can't read the newest entry may take the one before it, so that has to be
  // one that it refuses too.
  @pager.commit(sweep.idle(@index, @page_count()))

  tally = changes.tally(copy exchange.ids)
  sweep.begin(edit @index, exchange)
  tally
}

// Writes the records that a feed makes as an insert does its own, and then the ids of those that it
// takes out. The table is still as it was.
fn Table.write_exchange(edit self, changes: Feed, max_runs: MergeWidth) -> Exchange {
  proved require @pager.batch_size() + 2 <= @pager.shape.batch_pages
  proved require not @pager.is_unapplied()
  claim if succeeds {
    every id in result.ids { changes.changes.has(id) }
  }

  var found = Replacements(@index.record_count)
  var (waiting_count, runs) = @append_runs(true, (pages, edit slots) => {
    invariant every id in found.removed_ids { changes.changes.has(id) }

    found.fill(changes, pages, edit slots, run_bytes)
  })

  // If there are too many runs, the first are merged into a longer one, after the others.
  var update_page = @pager.pages_for(@index.record_count + waiting_count)
  while runs.size > max_runs {
    invariant @pager.batch_size() <= old @pager.batch_size() + 1

    later = runs.split_off(max_runs)
    var first = merge.start(runs, @pager)
    start = update_page * @pager.per_page
    count = @pager.append(start, (pages, edit slots) => first.fill(pages, edit slots, run_bytes))
    runs = later + [Span { start, end: start + count }]
    update_page = @pager.pages_for(start + count)
  }

  ids = found.removed_ids
  var merged = merge.start(runs, @pager), written_ids = 0
  _ = @pager.append(update_page * @pager.per_page, (pages, edit slots) => {
    merged.fill(pages, edit slots, run_bytes)
    while slots.size < run_bytes and written_ids < ids.size {
      blank = Record { id: ids.key_at(written_ids), price: 0, name: "" }
      page.push_record(edit slots, pages.shape.name_bytes, blank)
      written_ids += 1
    }
  })

  Exchange { ids, removed_count: found.removed_count, update_page, waiting_count }
}
