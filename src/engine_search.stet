// A search, which first rearranges as much as its budget allows, and then gives its whole answer.
part of engine

// All of the records in a range, their number, or the first few of them in order.
pub type Answer = records | count | cheapest(Size)

// Works toward a boundary at each end of the range, for as long as the budget allows.
fn Table.crack(edit self, range: PriceRange, budget: Int) {
  claim bytes_sent() <= @pager.bytes_written - old @pager.bytes_written
  claim @pager.bytes_written <= max(budget, old @pager.bytes_written)
  claim @pager.follows(old @pager) and if succeeds or fails NotSaved { @keeps(old self) }
  claim before Pager.commit(pages, index) { keeps_table(index, pages, old @index, old @pager) }

  var has_changes = @work_on_job(budget) or @pager.is_unapplied()
  for price in [Int(range.low), range.high + 1] {
    invariant bytes_sent() <= @pager.bytes_written - old @pager.bytes_written
    invariant @pager.follows(old @pager) and @keeps(old self)

    if price == 0 { continue }  // Nothing is cheaper.
    if @index.has_job() { break }
    while @index.step_toward(price, @pager.per_page) is some(step) and @can_afford_step(budget) {
      invariant bytes_sent() <= @pager.bytes_written - old @pager.bytes_written
      invariant @pager.follows(old @pager) and @keeps(old self)

      proof steps.keeping_goes_on(@index, @pager, old @index, old @pager)
      @take_step(step, budget)
      has_changes = true
    }
  }

  // Each step left room for this, but a batch that a killed run left behind may be too large.
  if has_changes and @pager.written_if_committed(@index) <= budget { @finish() }
}

// Passes on the lines of the records in the range, many at a time.
fn Table.print<E>(edit self, range: PriceRange, edit lines: Printer, write: fn([u8]) fails E) {
  claim @pager.has_row_of(old @pager)
  claim if succeeds { lines.passed_on == lines.text() }
  claim if succeeds and @pager.reads_agree() and (old self).is_true() {
    lines.has_added(old lines, matches((old self).records(), range))
  }

  spans = @spans_for(range)
  for done, span in spans {
    invariant @pager.has_row_of(old @pager)
    invariant if @pager.reads_agree() {
      lines.has_added(old lines, matches_in(@index, (old self).row(), spans[..done], range))
    }

    scan.print(edit @pager, span, range, @index.removed_among(span), edit lines, write)
    prove matches_in(@index, (old self).row(), spans[..done + 1], range)
      == matches_in(@index, (old self).row(), spans[..done], range)
        + matches(truth.records_in(@index, (old self).row(), span), range)
  }

  lines.flush(write)
}

// Offers a shortlist every record that it may want.
fn Table.offer(edit self, edit list: Shortlist) {
  claim @pager.has_row_of(old @pager)
  claim if succeeds and @pager.reads_agree() and (old self).is_true() {
    list.has_seen(old list, keys_of((old self).records()))
  }

  prices = list.prices
  spans = @spans_for(prices)
  for done, span in spans {
    invariant @pager.has_row_of(old @pager)
    invariant if @pager.reads_agree() {
      list.has_seen(old list, keys_of(matches_in(@index, (old self).row(), spans[..done], prices)))
    }

    scan.offer(edit @pager, span, @index.removed_among(span), edit list)
    proof order.matches_have_keys(truth.records_in(@index, (old self).row(), span), prices)
    prove matches_in(@index, (old self).row(), spans[..done + 1], prices)
      == matches_in(@index, (old self).row(), spans[..done], prices)
        + matches(truth.records_in(@index, (old self).row(), span), prices)
  }

  proof order.matches_have_keys((old self).records(), prices)
}

// Passes on the lines of the range's first `count` records, in order. A search can't spend its
// budget on sorting in a file, so each round prints as many as it has room for, from the cheapest
// pieces left.
fn Table.print_cheapest<E>(
  edit self,
  range: PriceRange,
  count: Size,
  room: Room,
  edit lines: Printer,
  write: fn([u8]) fails E,
) {
  spec keys = keys_of(matches((old self).records(), range))
  proved require lines.line_count == 0
  claim @pager.has_row_of(old @pager)
  claim if succeeds { lines.passed_on == lines.text() }
  claim if succeeds and @pager.reads_agree() and (old self).is_true() {
    lines.has_listed(old lines, in_order(keys).first_items(count))
  }

  var low: Int = range.low, floor: Mark? = none, reach = count
  spec var listed: [Key] = []
  proof order.matches_have_keys((old self).records(), range)
  while low <= range.high and lines.line_count < count {
    invariant @pager.has_row_of(old @pager)
    invariant if @pager.reads_agree() and (old self).is_true() {
      range.low <= low
        and lines.has_listed(old lines, listed.first_items(count))
        and shortlist.is_listed(listed, keys, low, floor)
    }

    reach = min(reach, room.records / 2)
    prices = @index.start_of(PriceRange { low, high: range.high }, reach)
    var list = Shortlist(count - lines.line_count, prices, floor, room)
    spec empty = list
    @offer(edit list)
    proof if @pager.reads_agree() and (old self).is_true() {
      shortlist.listing_goes_on(listed, keys, empty, list, keys_of((old self).records()))
      prove (listed + list.listing()).first_items(count)
        == listed + list.listing().first_items(list.wanted)
    }

    spec listed = listed + list.listing()
    floor = list.print(edit lines, write)
    low = floor?.price else (prices.high + 1)

    // Slots may be empty, or have removed records, and every round looks at any that are waiting.
    reach *= 2
  }

  proof if @pager.reads_agree() and (old self).is_true() {
    shortlist.listing_is_how_they_begin(listed, keys, low, floor)
  }

  lines.flush(write)
}

fn Table.count(edit self, range: PriceRange) -> Size {
  claim @pager.has_row_of(old @pager)
  claim if succeeds and @pager.reads_agree() and (old self).is_true() {
    result == matches((old self).records(), range).size
  }

  var count = 0
  spans = @spans_for(range)
  for done, span in spans {
    invariant if @pager.reads_agree() {
      count == matches_in(@index, (old self).row(), spans[..done], range).size
    }

    count += scan.count(edit @pager, span, range, @index.removed_among(span))
  }

  count
}

data Found { count: Size, not_saved: NotSaved?, printed: ProofOnly<List<u8>> }

// Does as much of the work of a search as the budget allows, and then all of its answer. Other
// readers are let in for the answer.
fn Table.search<E>(
  edit self,
  range: PriceRange,
  budget: Int,
  answer: Answer,
  write: fn([u8]) fails E,
) -> Found {
  claim bytes_sent() <= @pager.bytes_written - old @pager.bytes_written except [write]
  claim @pager.bytes_written <= max(budget, old @pager.bytes_written)

  // Whatever it commits has true boundaries, and the same records.
  claim never uses Pager.save_entry except [Pager.commit]
  claim never uses files except [files.read, Pager.commit, Table.finish, Turn.share]
  claim before Pager.commit(pages, index) {
    keeps_table(index, pages, old @index, old @pager)
  } except [write]

  // It has let readers in before it hands over a line, and commits nothing after that.
  claim before printer.pass_on { Turn.share returned _ } except [write]
  claim before Pager.commit { Turn.share never called } except [write]

  // It finds each record in the range once, and no other, even if its writes fail.
  claim if succeeds
      and @pager.reads_agree()
      and (old self).is_true()
      and answer is not :cheapest(_) {
    found = matches(@records(), range)
    is_permutation(found, matches((old self).records(), range))
      and result.count == found.size
      and result.printed == if answer is :records { printer.lines_of(found) } else { [] }
  }

  // Or it prints just the first of them, in an order that doesn't depend on where they were.
  claim if succeeds
      and @pager.reads_agree()
      and (old self).is_true()
      and answer is :cheapest(count) {
    first = in_order(keys_of(matches((old self).records(), range))).first_items(count)
    result.count == first.size and result.printed == printer.lines_for(first)
  }

  var not_saved: NotSaved? = none
  @crack(range, budget) catch NotSaved(e) { not_saved = e }
  @pager.turn.share()
  proof if @pager.reads_agree() and (old self).is_true() {
    unfold truth.is_rearranged(@index, @row(), old @index, (old self).row())
    order.arrangement_is_ignored(matches(@records(), range), matches((old self).records(), range))
  }

  if answer is :count {
    return Found { count: @count(range), not_saved, printed: proof_only([]) }
  }

  var lines = Printer()
  if answer is :cheapest(count) {
    @print_cheapest(range, count, full_room, edit lines, write)
  } else {
    @print(range, edit lines, write)
  }

  Found { count: lines.line_count, not_saved, printed: proof_only(lines.passed_on) }
}

pub data Outcome {
  cost: Cost,
  not_saved: NotSaved?,  // A disk that can't be written doesn't stop the answer.
}

// Finds the records in the range, and writes at most `budget` bytes. If they're the answer, it
// passes their lines to `print`, in no particular order unless it's the cheapest that are wanted.
pub fn search<E>(
  folder: Path,
  range: PriceRange,
  budget: Size,
  answer: Answer,
  wait: Duration = 0s,
  print: fn([u8]) fails E,
) -> Outcome {
  // Whether or not it succeeds, it gives the disk no more than its budget, or than it reports.
  claim bytes_sent() <= budget except [print]
  claim if succeeds { bytes_sent() <= result.cost.bytes_written <= budget } except [print]

  // It writes nothing unless it has had the table alone, and prints nothing either if it's busy.
  claim bytes_sent() == 0 or any open returned opened { opened.pager.turn.began_alone } except [
    print,
  ]
  claim if fails Busy(_) { bytes_sent() == 0 and Table.search never called } except [print]

  claim Table.search.calls.size <= 1 except [print]
  claim if succeeds {
    any Table.search(_, asked, _, wanted, _) returned found {
      asked == range and wanted == answer and result.cost.found == found.count
    }
  }

  // It has no way to write but those that `bytes_sent` sees.
  claim never uses files except [
    files.read,
    io.File.write_at,
    file_changes.with_uncommitted_file_in,
    file_changes.PendingFile.commit,
    Disk.write_at,
    io.Folder.open_to_edit,
    unix.FileControl.flock,
    Disk.lock,
    io.Folder.open_to_write,
    io.File.resize,
    io.Folder.remove,
    io.Folder.sync_all,
    durable.sync,
  ]

  var may_write = budget >= costs.entry_bytes, not_saved: NotSaved? = none
  access: Access = if may_write { :write_if_free } else { :read_only }
  deadline = Clock.monotonic() + wait
  var opened = open(folder, access, wait) catch io.Error(error) {
    if not may_write { fail error }
    (may_write, not_saved) = (false, NotSaved { error })
    open(folder, :read_only, deadline - Clock.monotonic())
  }

  prove bytes_sent() == 0
  may_write = may_write and opened.pager.turn.began_alone
  page_budget = if may_write { budget - costs.entry_bytes } else { 0 }
  found = opened.search(range, page_budget, answer, print)
  not_saved = not_saved else found.not_saved
  var cost = Cost {
    found: found.count,
    pages_read: opened.pager.pages_read,
    bytes_written: opened.pager.bytes_written,
  }

  if may_write {
    cost.bytes_written += costs.entry_bytes
    costs.add(opened.pager.turn.folder, cost) catch error {
      not_saved = not_saved else NotSaved { error }
    }
  }

  Outcome { cost, not_saved }
}
