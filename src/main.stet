// The command, which drives the engine.
//
// Output may never be read, so a command closes the table before it prints. The exception is a
// search's answer, which can be too long to hold.
import cli
import file_changes
import io
import settings
import unix
import ./durable
import ./engine { Answer }
import ./feed
import ./journal { BatchPages, Shape }
import ./page { NameBytes }
import ./record { Price, PriceRange }
import ./report
import ./table_folder
import ./turns { Busy }

// More than this from a pipe waits in a file that has no name.
const max_held_input_bytes = 1 << 20

// A table of priced records that sorts itself where it's searched.
data Arguments {
  wait: WaitSeconds = 60,  // the longest that it may wait for other commands
  command: Command,
}

type WaitSeconds = Int where 0 <= it <= 86_400

type Command =
  | create(folder: cli.File, Create)  // make an empty table
  | insert(folder: cli.File, file: cli.File?)  // add ID,PRICE,NAME lines, from a file or piped in
  | update(folder: cli.File, file: cli.File?)  // apply a feed of set, price and delete lines
  | search(folder: cli.File, low: Bound, high: Bound, Search)  // print the records in a price range
  | pieces(folder: cli.File)  // show the pieces that searches have made
  | costs(folder: cli.File)  // show the average cost of searches, from the first to the latest
  | check(folder: cli.File)  // verify every page and every boundary

data Create {
  name_bytes: NameBytes = 46,     // the room for a name in each record
  batch_pages: BatchPages = 256,  // the most pages that are journaled at a time
}

data Search {
  budget: Budget = Budget { bytes: 16 << 20 },  // the most that it may write, such as 0 or 512K
  count: Bool,                                  // print only the number of records
  cheapest: Cheapest?,                          // print only the N cheapest records, in order
} where not (count and cheapest is not none), "--cheapest can't be used with --count"

type Cheapest = Int where 1 <= it <= 1_000_000_000

Arguments is cli.Cli { wait as "--wait SECONDS", command as "COMMAND" }
Create is cli.Cli
Search is cli.Cli { budget as "--budget SIZE", cheapest as "--cheapest N" }

data Bound { price: Price }

Bound is Shown, FromText {
  misfit = "must be a price, such as 19.99"
  fn text(self) -> Text { record.price_text(@price) }
  fn read(text: Str) -> Bound? { Bound { price: try record.parse_price(text) } }
}

data Budget { bytes: Size }

Budget is Shown, FromText {
  misfit = "must be a size, such as 512K"
  fn text(self) -> Text { "{@bytes}" }
  fn read(text: Str) -> Budget? {
    Budget { bytes: try Size.of(try settings.SizeBase.binary.parse_size(text)) }
  }
}

fn insert(folder: Path, file: Path?, wait: Duration) {
  var input = io.reader_or_stdin(file)
  if input.size() is not none { return insert_chunks(folder, wait, () => input.next()) }

  // A pipe is read to its end first, so that a slow one doesn't keep the table locked.
  file_changes.spool_with(folder, max_held_input_bytes, (edit spool) => {
    while input.next() is some(chunk) {
      spool.add(chunk) catch e {
        _ = table_folder.open_folder(folder)
        fail e
      }
    }

    var at: Size = 0
    insert_chunks(folder, wait, () => spool.next(edit at))
  })
}

fn insert_chunks(folder: Path, wait: Duration, next_chunk: fn() -> List<u8>? fails io.Error) {
  // Once the records are in, nothing may lead the caller to insert them again.
  claim if fails { engine.Table.insert never returned _ }
  claim if fails Busy(_) {
    engine.Table.insert never called and durable.bytes_sent() == 0
  } except [next_chunk]

  claim never uses Console except [io.write_stdout]

  var opened = engine.open(folder, :read_write, wait)
  count = opened.insert(next_chunk)
  settle_and_close(opened, :records)
  print_report("inserted {report.counted(count, "record")}\n", :records)
}

// The feed is read to its end first, as it may come from a search that has the table.
fn update(folder: Path, file: Path?, wait: Duration) {
  claim if fails { engine.Table.update never returned _ }
  claim if fails Busy(_) or fails record.BadLine(_) {
    engine.Table.update never called and durable.bytes_sent() == 0
  }

  claim never uses Console except [io.write_stdout]

  input = io.reader_or_stdin(file).read_all()
  var opened = engine.open(folder, :read_write, wait)
  tally = opened.update(feed.parse(input, opened.name_bytes()))
  settle_and_close(opened, :changes)
  for line in tally.first_not_found {
    Log.line("cracker: line {line.number}: id {line.id} wasn't found")
  }

  print_report(report.tally(tally), :changes)
}

// What an insert or an update has saved. From then on, whatever goes wrong is only a warning.
type Saved = records | changes

fn settle_and_close(take opened: engine.Table, saved: Saved) {
  opened.settle() catch e {
    _ = take opened  // The warning may never be read.
    Log.line("cracker: the {saved} are saved, but not yet in place: {e}")
  }
}

fn print_report(text: Str, saved: Saved) {
  io.write_stdout(text) catch e {
    Log.line("cracker: the {saved} are saved, but their count wasn't printed: {e}")
  }
}

fn Search.answer(self) -> Answer {
  if @cheapest is some(count) { return :cheapest(count) }
  if @count { :count } else { :records }
}

fn search(folder: Path, range: PriceRange, options: Search, wait: Duration) {
  io.with_stdout(add => {
    outcome = engine.search(folder, range, options.budget.bytes, options.answer(), wait, add)
    if options.count { add("{outcome.cost.found}\n") }
    if outcome.not_saved is some(e) { Log.line("cracker: this search's work wasn't saved: {e}") }
    io.print_error(report.search_summary(outcome.cost))
  })
}

fn show<E>(folder: Path, wait: Duration, describe: fn(edit engine.Table) -> Text fails E) {
  var opened = engine.open(folder, :read_only, wait)
  text = describe(edit opened)
  _ = take opened
  io.with_stdout(add => add(text))
}

fn show_pieces(folder: Path, wait: Duration) {
  show(folder, wait, (edit opened) => report.pieces(opened.index_to_show(), opened.page_count()))
}

fn show_costs(folder: Path, wait: Duration) {
  show(folder, wait, (edit opened) => report.history(opened.costs()))
}

fn check(folder: Path, wait: Duration) {
  show(folder, wait, (edit opened) => {
    opened.check()
    "ok: {report.counted(opened.index.record_count, "record")}\n"
  })
}

fn run(command: Command, wait: Duration) {
  // If a plain print is lost, there's no failure to catch, and the runtime chooses the exit code.
  claim never uses Console except [io.with_stdout, io.write_stdout]

  // It has no way to wait for others that --wait doesn't limit.
  claim never uses Timer except [turns.Wait.until]

  // The folder's name may come to mean another table, so no file of a table is found by a path.
  claim never uses files except [
    io.Folder.open_to_edit,
    io.Folder.open_or_create,
    io.Folder.open,
    io.Folder.open_to_write,
    io.Folder.read,
    io.Folder.stat,
    io.Folder.exists,
    io.Folder.save_new,
    io.Folder.remove,
    io.Folder.sync_all,
    io.File.size,
    io.File.stat,
    io.File.read_at,
    io.File.read_exact,
    io.File.write_at,
    io.File.resize,
    file_changes.with_uncommitted_file_in,
    file_changes.PendingFile.commit,
    Disk.write_at,
    Disk.sync,
    Disk.lock,
    Disk.is_locked,
    unix.FileControl.flock,

    // These are for its input.
    io.reader_or_stdin,
    io.Reader.next,
    io.Reader.read_all,
    file_changes.spool_with,
    file_changes.Spool.add,
    file_changes.Spool.next,
  ]

  match command {
    :create(folder, Create { name_bytes, batch_pages }) =>
      table_folder.create(folder.path(), Shape { name_bytes, batch_pages }, wait)
    :insert(folder, file) => insert(folder.path(), file?.path(), wait)
    :update(folder, file) => update(folder.path(), file?.path(), wait)
    :search(folder, low, high, options) => {
      if low.price > high.price { fail cli.invalid("cracker", "LOW is above HIGH") }
      search(folder.path(), PriceRange { low: low.price, high: high.price }, options, wait)
    }
    :pieces(folder) => show_pieces(folder.path(), wait)
    :costs(folder) => show_costs(folder.path(), wait)
    :check(folder) => check(folder.path(), wait)
  }
}

fn main() -> u8 {
  arguments = cli.read<Arguments>("cracker") catch e { return cli.report(e) }
  run(arguments.command, Duration.from_seconds(arguments.wait)) catch failure {
    return match failure {
      cli.Error(e) => cli.report(e)
      else => io.report(1, "cracker: {failure}")
    }
  }

  0
}
