// An open table, which drives the index's steps over the pages. Each command's own work is in one
// of the parts below.
import file_changes
import io
import unix
import ./costs { Cost }
import ./durable { bytes_sent }
import ./feed { Feed, Tally }
import ./gap
import ./index { Index, Span, Step }
import ./item { Item, matches }
import ./line { Access }
import ./merge
import ./order { Key, in_order, keys_of }
import ./page { DamagedPage, NameBytes }
import ./pager { NotSaved, Pager }
import ./parser { Parser }
import ./printer { Printer }
import ./record { PriceRange, Record, every_price }
import ./replacements { Replacements }
import ./scan
import ./shortlist { Mark, Room, Shortlist, full_room }
import ./sorting
import ./steps { keeps_table }
import ./sweep { Exchange }
import ./table_folder
import ./truth { Row, is_true_of, matches_in, records_of }
import ./turns { Busy, Turn }

part engine_search, engine_change, engine_insert, engine_update, engine_check

const no_budget = Int.max_value()

pub type Table { pager: Pager, pub readonly index: Index }
  claim @pager.is_batch_in_limit()

pub fn open(folder: Path, access: Access, wait: Duration = 0s) -> Table {
  claim if succeeds { result.pager.bytes_written == 0 }
  claim bytes_sent() == 0

  (pages, index) = table_folder.open(folder, access, wait)
  Table { pager: pages, index }
}

pub fn Table.page_count(self) -> Size { @pager.pages_for(@index.record_count) }

pub fn Table.name_bytes(self) -> NameBytes { @pager.shape.name_bytes }

pub fn Table.costs(self) -> List<Cost> { costs.read_all(@pager.turn.folder) }

pub spec fn Table.row(self) -> Row { steps.row_of(@index, @pager) }

pub spec fn Table.is_true(self) -> Bool { is_true_of(@index, @row()) }

pub spec fn Table.records(self) -> [Item] { records_of(@index, @row()) }

// Whether a table that was true still is, and has the same records.
spec fn Table.keeps(self, before: Table) -> Bool {
  keeps_table(@index, @pager, before.index, before.pager)
}

fn Table.waiting_start(self) -> Size { steps.waiting_start(@index, @pager) }

fn Table.spans_for(self, range: PriceRange) -> List<Span> {
  claim every span in result { span.start <= span.end }
  claim if @is_true() {
    matches_in(@index, @row(), result, range) == matches(@records(), range)
  }

  gap.spans_for(@index, range, @waiting_start())
}

fn Table.can_afford_step(self, budget: Int) -> Bool { @pager.written_after_step(@index) <= budget }

// A cut or a gap takes as many of its steps at once as the batch and the budget have room for.
fn Table.take_step(edit self, step: Step, budget: Int) {
  require @can_afford_step(budget)
  claim bytes_sent() <= @pager.bytes_written - old @pager.bytes_written
  claim @pager.bytes_written <= budget and @pager.follows(old @pager)
  claim if succeeds { @pager.written_if_committed(@index) <= budget }
  claim if succeeds or fails NotSaved { @keeps(old self) }
  claim before Pager.commit(pages, index) { keeps_table(index, pages, old @index, old @pager) }

  proof steps.no_change_keeps_table(@index, @pager)
  @pager.make_room(@index)
  room = @pager.room_within(budget, @index)
  match step {
    :begin_cut(at, price) => @index.begin_cut(at, price)
    :narrow_cut(at) => steps.narrow_cut(edit @index, at, edit @pager, room)
    :advance_job => match @index.job {
      :no_job => panic("there's no job under way")
      :ripple(_) => steps.advance_ripple(edit @index, edit @pager)
      :gap(_) => steps.fill_gap(edit @index, edit @pager, room)
      :sweep(_) => steps.advance_sweep(edit @index, edit @pager)
    }
  }
}

// Goes on with any job for as long as the budget allows, and says whether it did anything.
fn Table.work_on_job(edit self, budget: Int) -> Bool {
  claim bytes_sent() <= @pager.bytes_written - old @pager.bytes_written
  claim @pager.bytes_written <= max(budget, old @pager.bytes_written)
  claim @pager.follows(old @pager) and if succeeds or fails NotSaved { @keeps(old self) }
  claim before Pager.commit(pages, index) { keeps_table(index, pages, old @index, old @pager) }

  var has_changes = false
  while @index.has_job() and @can_afford_step(budget) {
    invariant bytes_sent() <= @pager.bytes_written - old @pager.bytes_written
    invariant @pager.follows(old @pager) and @keeps(old self)

    proof steps.keeping_goes_on(@index, @pager, old @index, old @pager)
    @take_step(:advance_job, budget)
    has_changes = true
  }

  has_changes
}

// Commits what's left, and drops any pages after the table's own, unless new records wait there.
fn Table.finish(edit self) {
  // It cuts off no record of the index that it has just made durable.
  claim before Pager.trim(_, kept) {
    last Pager.commit(_, saved) returned _
      and saved.job is :no_job | :ripple(_)
      and kept >= saved.record_count
  }

  claim never uses files except [Pager.commit, Pager.trim]

  @pager.commit(@index)
  if not @index.has_waiting_pages() { @pager.trim(@index.record_count) }
}

// Takes removed records out of the row, and puts new ones in their pieces. If it's cut short,
// later runs go on with it.
pub fn Table.settle(edit self) {
  claim if succeeds { not @pager.is_unapplied() }
  claim never uses files except [files.read, Pager.commit, Table.finish]
  claim @pager.follows(old @pager) and if succeeds or fails NotSaved { @keeps(old self) }
  claim before Pager.commit(pages, index) { keeps_table(index, pages, old @index, old @pager) }

  _ = @work_on_job(no_budget)
  @finish()
}
