// Searches, inserts and updates, which drive the index's steps over the pages.
import file_changes
import io
import unix
import ./costs { Cost }
import ./durable { bytes_sent }
import ./feed { Feed, Tally }
import ./gap
import ./index { Index, Span, Step }
import ./item { Item, matches }
import ./line { Access }
import ./merge
import ./order { Key, in_order, keys_of }
import ./page { DamagedPage, NameBytes }
import ./pager { NotSaved, Pager }
import ./parser { Parser }
import ./printer { Printer }
import ./record { PriceRange, Record, every_price }
import ./replacements { Replacements }
import ./scan
import ./shortlist { Mark, Room, Shortlist, full_room }
import ./sorting
import ./steps { keeps_table }
import ./sweep { Exchange }
import ./table_folder
import ./truth { Row, is_true_of, matches_in, records_of }
import ./turns { Busy, Turn }

const no_budget = Int.max_value()

// An insert or an update takes its records about this much at a time.
const run_bytes = 256 << 10

// A merge has a page of each of its runs in memory, and one line may reprice the whole table.
type MergeWidth = Int where it >= 2
const merge_width = 256

pub type Table { pager: Pager, pub readonly index: Index }
  claim @pager.is_batch_in_limit()

pub fn open(folder: Path, access: Access, wait: Duration = 0s) -> Table {
  claim if succeeds { result.pager.bytes_written == 0 }
  claim bytes_sent() == 0

  (pages, index) = table_folder.open(folder, access, wait)
  Table { pager: pages, index }
}

pub fn Table.page_count(self) -> Size { @pager.pages_for(@index.record_count) }

pub fn Table.name_bytes(self) -> NameBytes { @pager.shape.name_bytes }

pub fn Table.costs(self) -> List<Cost> { costs.read_all(@pager.turn.folder) }

pub spec fn Table.row(self) -> Row { steps.row_of(@index, @pager) }

pub spec fn Table.is_true(self) -> Bool { is_true_of(@index, @row()) }

pub spec fn Table.records(self) -> [Item] { records_of(@index, @row()) }

// Whether a table that was true still is, and has the same records.
spec fn Table.keeps(self, before: Table) -> Bool {
  keeps_table(@index, @pager, before.index, before.pager)
}

// A cut or a gap takes as many of its steps at once as the batch and the budget have room for.
fn Table.take_step(edit self, step: Step, budget: Int) {
  require @can_afford_step(budget)
  claim bytes_sent() <= @pager.bytes_written - old @pager.bytes_written
  claim @pager.bytes_written <= budget and @pager.follows(old @pager)
  claim if succeeds { @pager.written_if_committed(@index) <= budget }
  claim if succeeds or fails NotSaved { @keeps(old self) }
  claim before Pager.commit(pages, index) { keeps_table(index, pages, old @index, old @pager) }

  proof steps.no_change_keeps_table(@index, @pager)
  @pager.make_room(@index)
  room = @pager.room_within(budget, @index)
  match step {
    :begin_cut(at, price) => @index.begin_cut(at, price)
    :narrow_cut(at) => steps.narrow_cut(edit @index, at, edit @pager, room)
    :advance_job => match @index.job {
      :no_job => panic("there's no job under way")
      :ripple(_) => steps.advance_ripple(edit @index, edit @pager)
      :gap(_) => steps.fill_gap(edit @index, edit @pager, room)
      :sweep(_) => steps.advance_sweep(edit @index, edit @pager)
    }
  }
}

fn Table.waiting_start(self) -> Size { steps.waiting_start(@index, @pager) }

// Goes on with any job for as long as the budget allows, and says whether it did anything.
fn Table.work_on_job(edit self, budget: Int) -> Bool {
  claim bytes_sent() <= @pager.bytes_written - old @pager.bytes_written
  claim @pager.bytes_written <= max(budget, old @pager.bytes_written)
  claim @pager.follows(old @pager) and if succeeds or fails NotSaved { @keeps(old self) }
  claim before Pager.commit(pages, index) { keeps_table(index, pages, old @index, old @pager) }

  var has_changes = false
  while @index.has_job() and @can_afford_step(budget) {
    invariant bytes_sent() <= @pager.bytes_written - old @pager.bytes_written
    invariant @pager.follows(old @pager) and @keeps(old self)

    proof steps.keeping_goes_on(@index, @pager, old @index, old @pager)
    @take_step(:advance_job, budget)
    has_changes = true
  }

  has_changes
}

// Commits what's left, and drops any pages after the table's own, unless new records wait there.
fn Table.finish(edit self) {
  // It cuts off no record of the index that it has just made durable.
  claim before Pager.trim(_, kept) {
    last Pager.commit(_, saved) returned _
      and saved.job is :no_job | :ripple(_)
      and kept >= saved.record_count
  }

  claim never uses files except [Pager.commit, Pager.trim]

  @pager.commit(@index)
  if not @index.has_waiting_pages() { @pager.trim(@index.record_count) }
}

// The disk failed, perhaps after the journal had been replaced.
pub data Unconfirmed { cause: NotSaved, is_update: Bool }

Unconfirmed is Shown {
  fn text(self) -> LogLine {
    if @is_update {
      return "the changes may be in, so run the feed again: {@cause}"
    }

    "the records may be in, so count them before you retry: {@cause}"
  }
}

// Adds a record for each line of the input, or none at all, and returns how many. When it returns
// they're durable, and searches find them.
pub fn Table.insert(edit self, next_chunk: fn() -> List<u8>? fails io.Error) -> Size {
  // An entry that may not be durable could still need the pages after the records.
  claim before Pager.append(pages) { not pages.is_unapplied() }

  // It only succeeds once the entry that counts the records has been saved, all at once.
  claim if succeeds {
    last Pager.save_entry(_, saved, in_place) returned _ and saved == @index and not in_place
  }

  @make_change((edit opened) => opened.add_records(next_chunk))
}

// What an insert and an update share. `write` puts its pages after the table's own, and changes the
// index to count them. None of that is part of the table until the index is saved.
inline fn Table.make_change<T, E>(edit self, write: fn(edit Table) -> T fails E) -> T {
  if @pager.is_unapplied() or @index.has_job() { @settle() }
  @pager.make_room(@index)

  record_count = @index.record_count
  outcome = write(edit self) catch e {
    @pager.trim(record_count)  // This gives a full disk its space back.
    fail e
  }

  @save_change(record_count)
  outcome
}

// The journal alone decides whether an insert or an update has happened, so nothing else here can
// fail once it has.
fn Table.save_change(edit self, earlier_count: Size) {
  @pager.save_entry(@index, in_place: false) catch e {
    if e.error.reason is :other {
      fail Unconfirmed { cause: e, is_update: @index.is_updating() }
    }

    if e.error.reason is :full { @pager.trim(earlier_count) }
    fail e
  }

  @pager.note_progress() catch _ {}
}

// Writes the new records after the others, and returns how many. If they have cuts to cross, those
// slots become the gap, and a sorted copy waits after it.
fn Table.add_records(edit self, next_chunk: fn() -> List<u8>? fails io.Error) -> Size {
  proved require @pager.batch_size() + 2 <= @pager.shape.batch_pages

  var lines = Parser(@pager.shape.name_bytes), has_ended = false
  (count, runs) = @append_runs(not @index.cuts.is_empty(), (_, edit slots) => {
    while slots.size < run_bytes and not has_ended {
      if next_chunk() is some(chunk) {
        lines.feed(chunk, edit slots)
      } else {
        lines.end_line(edit slots)
        has_ended = true
      }
    }
  })

  if runs.is_empty() {
    @index.admit(count)
    return count
  }

  gap.begin(edit @index, count)
  var merged = merge.start(runs, @pager)
  _ = @pager.append(@waiting_start(), (pages, edit slots) => {
    merged.fill(pages, edit slots, run_bytes)
  })

  count
}

// Writes records after the others, as `Pager.append` does, and returns how many. If they need
// sorting, it sorts each run that `next` gives, and returns their slots too.
fn Table.append_runs<E>(
  edit self,
  needs_sorting: Bool,
  next: fn(Pager, edit List<u8>) fails E | io.Error | DamagedPage,
) -> (Size, List<Span>) {
  proved require @pager.batch_size() < @pager.shape.batch_pages
  claim @pager.batch_size() <= old @pager.batch_size() + 1

  width = page.slot_bytes(@pager.shape.name_bytes)
  var runs = List<Span>(), end = @index.record_count
  count = @pager.append(@index.record_count, (pages, edit slots) => {
    next(pages, edit slots)
    if needs_sorting and slots.size > 0 {
      sorting.sort_slots(edit slots, width)
      runs.push(Span { start: end, end: end + slots.size / width })
      end += slots.size / width
    }
  })

  (count, runs)
}

// Makes all of the feed's changes, or none at all. When it returns they're durable, and searches
// see them.
pub fn Table.update(edit self, changes: Feed, max_runs: MergeWidth = merge_width) -> Tally {
  claim before Pager.append(pages) { not pages.is_unapplied() }

  // It only succeeds once the entry that has the whole feed has been saved, all at once.
  claim if succeeds {
    last Pager.save_entry(_, saved, in_place) returned _ and saved == @index and not in_place
  }

  // That entry follows a finished commit of one that older versions refuse.
  claim before Table.save_change {
    last Pager.commit(_, saved) returned _ and saved.is_updating()
  }

  // It takes out no record whose id isn't in the feed.
  claim if succeeds {
    @index.job is :sweep(begun) and every id in begun.removed_ids { changes.changes.has(id) }
  }

  @make_change((edit opened) => {
    exchange = opened.write_exchange(changes, max_runs)

    // An older version that can't read the newest entry may take the one before it, so that has to
    // be one that it refuses too.
    opened.pager.commit(sweep.idle(opened.index, opened.page_count()))

    tally = changes.tally(copy exchange.ids)
    sweep.begin(edit opened.index, exchange)
    tally
  })
}

// Writes the records that a feed makes as an insert does its own, and then the ids of those that it
// takes out. The table is still as it was.
fn Table.write_exchange(edit self, changes: Feed, max_runs: MergeWidth) -> Exchange {
  proved require @pager.batch_size() + 2 <= @pager.shape.batch_pages
  claim if succeeds {
    every id in result.ids { changes.changes.has(id) }
  }

  var found = Replacements(@index.record_count)
  var (waiting_count, runs) = @append_runs(true, (pages, edit slots) => {
    invariant every id in found.removed_ids { changes.changes.has(id) }

    found.fill(changes, pages, edit slots, run_bytes)
  })

  // If there are too many runs, the first are merged into a longer one, after the others.
  var update_page = @pager.pages_for(@index.record_count + waiting_count)
  while runs.size > max_runs {
    invariant @pager.batch_size() <= old @pager.batch_size() + 1

    later = runs.split_off(max_runs)
    var first = merge.start(runs, @pager)
    start = update_page * @pager.per_page
    count = @pager.append(start, (pages, edit slots) => first.fill(pages, edit slots, run_bytes))
    runs = later + [Span { start, end: start + count }]
    update_page = @pager.pages_for(start + count)
  }

  ids = found.removed_ids
  var merged = merge.start(runs, @pager), written_ids = 0
  _ = @pager.append(update_page * @pager.per_page, (pages, edit slots) => {
    merged.fill(pages, edit slots, run_bytes)
    while slots.size < run_bytes and written_ids < ids.size {
      blank = Record { id: ids.key_at(written_ids), price: 0, name: "" }
      page.push_record(edit slots, pages.shape.name_bytes, blank)
      written_ids += 1
    }
  })

  Exchange { ids, removed_count: found.removed_count, update_page, waiting_count }
}

// Takes removed records out of the row, and puts new ones in their pieces. If it's cut short,
// later runs go on with it.
pub fn Table.settle(edit self) {
  claim if succeeds { not @pager.is_unapplied() }
  claim never uses files except [files.read, Pager.commit, Table.finish]
  claim @pager.follows(old @pager) and if succeeds or fails NotSaved { @keeps(old self) }
  claim before Pager.commit(pages, index) { keeps_table(index, pages, old @index, old @pager) }

  _ = @work_on_job(no_budget)
  @finish()
}

// Works toward a boundary at each end of the range, for as long as the budget allows.
fn Table.crack(edit self, range: PriceRange, budget: Int) {
  claim bytes_sent() <= @pager.bytes_written - old @pager.bytes_written
  claim @pager.bytes_written <= max(budget, old @pager.bytes_written)
  claim @pager.follows(old @pager) and if succeeds or fails NotSaved { @keeps(old self) }
  claim before Pager.commit(pages, index) { keeps_table(index, pages, old @index, old @pager) }

  var has_changes = @work_on_job(budget) or @pager.is_unapplied()
  for price in [Int(range.low), range.high + 1] {
    invariant bytes_sent() <= @pager.bytes_written - old @pager.bytes_written
    invariant @pager.follows(old @pager) and @keeps(old self)

    if price == 0 { continue }  // Nothing is cheaper.
    if @index.has_job() { break }
    while @index.step_toward(price, @pager.per_page) is some(step) and @can_afford_step(budget) {
      invariant bytes_sent() <= @pager.bytes_written - old @pager.bytes_written
      invariant @pager.follows(old @pager) and @keeps(old self)

      proof steps.keeping_goes_on(@index, @pager, old @index, old @pager)
      @take_step(step, budget)
      has_changes = true
    }
  }

  // Each step left room for this, but a batch that a killed run left behind may be too large.
  if has_changes and @pager.written_if_committed(@index) <= budget { @finish() }
}

fn Table.can_afford_step(self, budget: Int) -> Bool { @pager.written_after_step(@index) <= budget }

fn Table.spans_for(self, range: PriceRange) -> List<Span> {
  claim every span in result { span.start <= span.end }
  claim if @is_true() {
    matches_in(@index, @row(), result, range) == matches(@records(), range)
  }

  gap.spans_for(@index, range, @waiting_start())
}

// Passes on the lines of the records in the range, many at a time.
fn Table.print<E>(edit self, range: PriceRange, edit lines: Printer, write: fn([u8]) fails E) {
  claim @pager.has_row_of(old @pager)
  claim if succeeds { lines.passed_on == lines.text() }
  claim if succeeds and @pager.reads_agree() and (old self).is_true() {
    lines.has_added(old lines, matches((old self).records(), range))
  }

  spans = @spans_for(range)
  for done, span in spans {
    invariant @pager.has_row_of(old @pager)
    invariant if @pager.reads_agree() {
      lines.has_added(old lines, matches_in(@index, (old self).row(), spans[..done], range))
    }

    scan.print(edit @pager, span, range, @index.removed_among(span), edit lines, write)
    prove matches_in(@index, (old self).row(), spans[..done + 1], range)
      == matches_in(@index, (old self).row(), spans[..done], range)
        + matches(truth.records_in(@index, (old self).row(), span), range)
  }

  lines.flush(write)
}

// Offers a shortlist every record that it may want.
fn Table.offer(edit self, edit list: Shortlist) {
  claim @pager.has_row_of(old @pager)
  claim if succeeds and @pager.reads_agree() and (old self).is_true() {
    list.has_seen(old list, keys_of((old self).records()))
  }

  prices = list.prices
  spans = @spans_for(prices)
  for done, span in spans {
    invariant @pager.has_row_of(old @pager)
    invariant if @pager.reads_agree() {
      list.has_seen(old list, keys_of(matches_in(@index, (old self).row(), spans[..done], prices)))
    }

    scan.offer(edit @pager, span, @index.removed_among(span), edit list)
    proof order.matches_have_keys(truth.records_in(@index, (old self).row(), span), prices)
    prove matches_in(@index, (old self).row(), spans[..done + 1], prices)
      == matches_in(@index, (old self).row(), spans[..done], prices)
        + matches(truth.records_in(@index, (old self).row(), span), prices)
  }

  proof order.matches_have_keys((old self).records(), prices)
}

// Passes on the lines of the range's first `count` records, in order. A search can't spend its
// budget on sorting in a file, so each round prints as many as it has room for, from the cheapest
// pieces left.
fn Table.print_cheapest<E>(
  edit self,
  range: PriceRange,
  count: Size,
  room: Room,
  edit lines: Printer,
  write: fn([u8]) fails E,
) {
  spec keys = keys_of(matches((old self).records(), range))
  proved require lines.line_count == 0
  claim @pager.has_row_of(old @pager)
  claim if succeeds { lines.passed_on == lines.text() }
  claim if succeeds and @pager.reads_agree() and (old self).is_true() {
    lines.has_listed(old lines, in_order(keys).first_items(count))
  }

  var low: Int = range.low, floor: Mark? = none, reach = count
  spec var listed: [Key] = []
  proof order.matches_have_keys((old self).records(), range)
  while low <= range.high and lines.line_count < count {
    invariant @pager.has_row_of(old @pager)
    invariant if @pager.reads_agree() and (old self).is_true() {
      range.low <= low
        and lines.has_listed(old lines, listed.first_items(count))
        and shortlist.is_listed(listed, keys, low, floor)
    }

    reach = min(reach, room.records / 2)
    prices = @index.start_of(PriceRange { low, high: range.high }, reach)
    var list = Shortlist(count - lines.line_count, prices, floor, room)
    spec empty = list
    @offer(edit list)
    proof if @pager.reads_agree() and (old self).is_true() {
      shortlist.listing_goes_on(listed, keys, empty, list, keys_of((old self).records()))
      prove (listed + list.listing()).first_items(count)
        == listed + list.listing().first_items(list.wanted)
    }

    spec listed = listed + list.listing()
    floor = list.print(edit lines, write)
    low = floor?.price else (prices.high + 1)

    // Slots may be empty, or have removed records, and every round looks at any that are waiting.
    reach *= 2
  }

  proof if @pager.reads_agree() and (old self).is_true() {
    shortlist.listing_is_how_they_begin(listed, keys, low, floor)
  }

  lines.flush(write)
}

fn Table.count(edit self, range: PriceRange) -> Size {
  claim @pager.has_row_of(old @pager)
  claim if succeeds and @pager.reads_agree() and (old self).is_true() {
    result == matches((old self).records(), range).size
  }

  var count = 0
  spans = @spans_for(range)
  for done, span in spans {
    invariant @pager.has_row_of(old @pager)
    invariant if @pager.reads_agree() {
      count == matches_in(@index, (old self).row(), spans[..done], range).size
    }

    count += scan.count(edit @pager, span, range, @index.removed_among(span))
  }

  count
}

// All of the records in a range, their number, or the first few of them in order.
pub type Answer = records | count | cheapest(Size)

data Found { count: Size, not_saved: NotSaved?, printed: ProofOnly<List<u8>> }

// Does as much of the work of a search as the budget allows, and then all of its answer. Other
// readers are let in for the answer.
fn Table.search<E>(
  edit self,
  range: PriceRange,
  budget: Int,
  answer: Answer,
  write: fn([u8]) fails E,
) -> Found {
  claim bytes_sent() <= @pager.bytes_written - old @pager.bytes_written except [write]
  claim @pager.bytes_written <= max(budget, old @pager.bytes_written)

  // Whatever it commits has true boundaries, and the same records.
  claim never uses Pager.save_entry except [Pager.commit]
  claim never uses files except [files.read, Pager.commit, Table.finish, Turn.share]
  claim before Pager.commit(pages, index) {
    keeps_table(index, pages, old @index, old @pager)
  } except [write]

  // It has let readers in before it hands over a line, and commits nothing after that.
  claim before printer.pass_on { Turn.share returned _ } except [write]
  claim before Pager.commit { Turn.share never called } except [write]

  // It finds each record in the range once, and no other, even if its writes fail.
  claim if succeeds
      and @pager.reads_agree()
      and (old self).is_true()
      and answer is not :cheapest(_) {
    found = matches(@records(), range)
    is_permutation(found, matches((old self).records(), range))
      and result.count == found.size
      and result.printed == if answer is :records { printer.lines_of(found) } else { [] }
  }

  // Or it prints just the first of them, in an order that doesn't depend on where they were.
  claim if succeeds
      and @pager.reads_agree()
      and (old self).is_true()
      and answer is :cheapest(count) {
    first = in_order(keys_of(matches((old self).records(), range))).first_items(count)
    result.count == first.size and result.printed == printer.lines_for(first)
  }

  var not_saved: NotSaved? = none
  @crack(range, budget) catch NotSaved(e) { not_saved = e }
  @pager.turn.share()
  proof if @pager.reads_agree() and (old self).is_true() {
    unfold truth.is_rearranged(@index, @row(), old @index, (old self).row())
    permutation_filter(
      @records(),
      (old self).records(),
      item => range.low <= item.price <= range.high,
    )
    order.arrangement_is_ignored(matches(@records(), range), matches((old self).records(), range))
  }

  prove bytes_sent() <= @pager.bytes_written - old @pager.bytes_written
  if answer is :count {
    return Found { count: @count(range), not_saved, printed: proof_only([]) }
  }

  var lines = Printer()
  if answer is :cheapest(count) {
    @print_cheapest(range, count, full_room, edit lines, write)
  } else {
    @print(range, edit lines, write)
  }

  Found { count: lines.line_count, not_saved, printed: proof_only(lines.passed_on) }
}

pub data Outcome {
  cost: Cost,
  not_saved: NotSaved?,  // A disk that can't be written doesn't stop the answer.
}

// Finds the records in the range, and writes at most `budget` bytes. If they're the answer, it
// passes their lines to `print`, in no particular order unless it's the cheapest that are wanted.
pub fn search<E>(
  folder: Path,
  range: PriceRange,
  budget: Size,
  answer: Answer,
  wait: Duration = 0s,
  print: fn([u8]) fails E,
) -> Outcome {
  // Whether or not it succeeds, it gives the disk no more than its budget, or than it reports.
  claim bytes_sent() <= budget except [print]
  claim if succeeds { bytes_sent() <= result.cost.bytes_written <= budget } except [print]

  // It writes nothing unless it has had the table alone, and prints nothing either if it's busy.
  claim bytes_sent() == 0 or any open returned opened { opened.pager.turn.began_alone } except [
    print,
  ]
  claim if fails Busy(_) { bytes_sent() == 0 and Table.search never called } except [print]

  claim Table.search.calls.size <= 1 except [print]
  claim if succeeds {
    any Table.search(_, asked, _, wanted, _) returned found {
      asked == range and wanted == answer and result.cost.found == found.count
    }
  }

  // It has no way to write but those that `bytes_sent` sees.
  claim never uses files except [
    files.read,
    io.File.write_at,
    file_changes.with_uncommitted_file_in,
    file_changes.PendingFile.commit,
    Disk.write_at,
    io.Folder.open_to_edit,
    unix.FileControl.flock,
    Disk.lock,
    io.Folder.open_to_write,
    io.File.resize,
    io.Folder.remove,
    io.Folder.sync_all,
    durable.sync,
  ]

  var may_write = budget >= costs.entry_bytes, not_saved: NotSaved? = none
  access: Access = if may_write { :write_if_free } else { :read_only }
  deadline = Clock.monotonic() + wait
  var opened = open(folder, access, wait) catch io.Error(error) {
    if not may_write { fail error }
    (may_write, not_saved) = (false, NotSaved { error })
    open(folder, :read_only, deadline - Clock.monotonic())
  }

  prove bytes_sent() == 0
  may_write = may_write and opened.pager.turn.began_alone
  page_budget = if may_write { budget - costs.entry_bytes } else { 0 }
  found = opened.search(range, page_budget, answer, print)
  not_saved = not_saved else found.not_saved
  var cost = Cost {
    found: found.count,
    pages_read: opened.pager.pages_read,
    bytes_written: opened.pager.bytes_written,
  }

  if may_write {
    cost.bytes_written += costs.entry_bytes
    costs.add(opened.pager.turn.folder, cost) catch error {
      not_saved = not_saved else NotSaved { error }
    }
  }

  Outcome { cost, not_saved }
}

pub data Misplaced { slot: Size, id: u64 }

Misplaced is Shown {
  fn text(self) -> LogLine {
    "record {@id}, in slot {@slot}, is on the wrong side of a boundary"
  }
}

// Passes on every record with its slot, and has no help from the cuts.
fn Table.each_record<E>(edit self, visit: fn(Size, Record) fails E) {
  per_page = @pager.per_page
  for span in @spans_for(every_price) {
    removed_ids = @index.removed_among(span)
    @pager.scan_checked(
      span,
      (current, start, end) => for place in start..end {
        if removed_ids.has(current.id_at(place)) { continue }
        visit(current.number * per_page + place, current.record_at(place))
      },
    )
  }
}

// Reads every record, and fails unless each is where a search for its price would look.
pub fn Table.check(edit self) {
  (index, waiting_start) = (copy @index, @waiting_start())
  @each_record((slot, record) => {
    span = index.span_for(PriceRange { low: record.price, high: record.price })
    if not (span.start <= slot < span.end or slot >= waiting_start) {
      fail Misplaced { slot, id: record.id }
    }
  })
}

// The index with its cuts where an unfinished update will leave them, so that no piece counts a
// record that was removed. That takes a reading of the whole table.
pub fn Table.index_to_show(edit self) -> Index {
  var shown = copy @index
  if not shown.is_updating() { return shown }

  // Each cut has two edges, and these are the records that come just before each.
  edges = shown.cuts.flat_map(cut => [cut.left, cut.right].list())
  var counts = List.filled(edges.size + 1, 0)
  waiting_start = @waiting_start()
  @each_record((slot, record) => {
    next_edge = if slot < waiting_start {
      edges.partition_point(edge => edge <= slot)
    } else {
      2 * shown.cuts.partition_point(cut => cut.price <= record.price)
    }

    counts[next_edge] += 1
  })

  var slot = 0
  for at, edit cut in shown.cuts {
    cut.left = slot + counts[2 * at]
    cut.right = cut.left + counts[2 * at + 1]
    slot = cut.right
  }

  shown
}
