import crc
import file_details
import system { FakeDisk }
import ./extremes
import ./journal { Shape }
import ./record { Price }
import ./plain { PlainItem, PlainRow }
import ./plain_feed { PlainLine, SmallPrice, apply_feed, feed_text }

with Fs, Disk, FileInfo, FileControl = FakeDisk.new()

const ample = 1 << 30

// Four records to a page, and four pages to a batch.
fn create_small() {
  table_folder.create("t", Shape { name_bytes: 1000, batch_pages: 4 })
}

fn numbered(prices: [Int], first_id: Int = 0) -> List<Record> {
  List.filled_by(prices.size, at => Record { id: u64(first_id + at), price: prices[at], name: "a" })
}

// Each hundred of these has the prices from 0 to 99, out of order.
fn scattered(count: Size, first_id: Int = 0) -> List<Record> {
  numbered(List.filled_by(count, at => at * 37 % 100), first_id)
}

// Each record comes in a chunk of its own.
fn Table.insert_records(edit self, records: [Record]) {
  var chunks = records.map(record => record.line().into_bytes()).reversed()
  count = @insert(() => chunks.pop())
  expect count == records.size
}

fn Table.update_with(edit self, text: Str) -> Tally { @update(feed.parse(text, 1000)) }

// The feed has to be reported as the model would report it.
fn Table.update_lines(edit self, lines: [PlainLine], expected: Tally) {
  tally = @update_with(feed_text(lines))
  expect tally == expected
}

fn insert_records(records: [Record], is_settled: Bool = true) {
  var opened = open("t", :read_write)
  opened.insert_records(records)
  if is_settled { opened.settle() }
}

fn create_with(records: [Record]) {
  create_small()
  insert_records(records)
}

fn create_hundred() { create_with(scattered(100)) }

fn search_between(low: Price, high: Price, budget: Size) -> Outcome {
  search("t", PriceRange { low, high }, budget, :records, _ => {})
}

// What the disk has been given, whatever the engine's own count says.
fn bytes_sent_to_disk() -> Int { Disk.write_at.calls.sum(call => call.args.data.size) }

// Reads every slot that's outside the gap, with no help from the cuts.
fn expect_saved(model: [Record]) {
  var opened = open("t", :read_only), lines = List<Text>(), waiting_prices = List<Price>()
  (cuts, waiting_start) = (copy opened.index.cuts, opened.waiting_start())
  opened.each_record((slot, record) => {
    lines.push(record.line())
    if slot >= waiting_start { waiting_prices.push(record.price) }
    expect cuts.all(cut => slot >= cut.left or record.price < cut.price)
  })

  // The proofs of a gap start from this.
  expect waiting_prices.is_sorted()
  expect lines.sorted() == model.map(record => record.line()).sorted()
  opened.check()
}

// Leaves the records at the end of the row, with the ripple that the first version gave them.
fn Table.insert_as_first_version(edit self, records: [Record]) {
  @settle()
  var rest = records.reversed()
  count = @pager.append(@index.record_count, (_, edit slots) => {
    if rest.pop() is some(record) { page.push_record(edit slots, 1000, record) }
  })

  plain.begin_ripple(edit @index, count)
  @pager.commit(@index)
}

fn insert_as_first_version(records: [Record]) {
  var opened = open("t", :read_write)
  opened.insert_as_first_version(records)
}

// What `--cheapest` should print, by a plain sort.
fn first_lines(records: [Record], count: Size) -> Text {
  in_order = records.sorted_by(record => (record.price, record.id, record.name))
  in_order.first_items(count).map(record => record.line()).join("")
}

table Budget  | bytes: Size {
  nothing     | 0
  too_little  | 5000
  one_step    | 26_000
  two_batches | 60_000
  plenty      | ample
}

type Lines = List<PlainLine> where it.size <= 24

// The top of a search's range may be past every price.
type Bound = Int where 0 <= it <= 130

type Action =
  | insert(prices: List<SmallPrice>, is_settled: Bool)
  | first_version_insert(prices: List<SmallPrice>)
  | update(Lines, is_settled: Bool)
  | search(Bound, Bound, Budget, Answer)

// Takes an action on the table and on the model, which is a plain list of its records, and compares
// them. Any mishap strikes while this version's command runs.
fn act(action: Action, edit model: List<Record>, mishap: Mishap? = none, lap: Lap = 0) {
  from action

  match action {
    :insert(prices, is_settled) => {
      // A countdown only reaches the end of a small insert.
      records = new_records(if mishap is none { prices } else { prices.first_items(12) }, model)
      changed = model + records
      follow(edit model, changed, mishap, 0, () => try_insert(records, is_settled))
    }
    :first_version_insert(prices) => {
      records = new_records(prices, model)
      insert_as_first_version(records)
      model.extend(records)
    }
    :update(lines, is_settled) => {
      var changed = copy model
      tally = apply_feed(lines, edit changed)
      follow(edit model, changed, mishap, lap, () => {
        try_change(is_settled, (edit opened) => opened.update_lines(lines, tally))
      })
    }
    :search(a, b, budget, answer) => expect_search(
      PriceRange { low: min(a, b), high: max(a, b) },
      budget.bytes,
      answer,
      model,
      mishap,
    )
  }

  expect_saved(model)
}

fn new_records(prices: [SmallPrice], model: [Record]) -> List<Record> {
  numbered(prices.map(price => Int(price)), model.size)
}

// The model is changed if the table is, which has to be so unless there's a mishap.
fn follow(
  edit model: List<Record>,
  changed: [Record],
  mishap: Mishap?,
  lap: Lap,
  command: fn() -> Verdict,
) {
  from changed

  var verdict = Verdict.refused
  with_mishap(mishap, () => { verdict = command() }, lap)
  expect verdict is :done or mishap is not none
  if has_taken_effect(verdict, changed) { model = copy changed }
}

fn expect_search(
  range: PriceRange,
  budget: Size,
  answer: Answer,
  model: [Record],
  mishap: Mishap?,
) {
  sent_before = bytes_sent_to_disk()
  var text = List<u8>(), outcome: Outcome? = none
  with_mishap(mishap, () => {
    outcome = search("t", range, budget, answer, lines => text.extend(lines)) catch _ { none }
  })

  cost = outcome?.cost else {
    expect mishap?.fault == :power_cut
    return
  }

  expected = model.filter(record => range.has(record.price))
  if answer is :cheapest(count) {
    expect cost.found == min(count, expected.size)
    expect text.utf8_lossy() == first_lines(expected, count)
  } else {
    expect cost.found == expected.size
    expect sorted_text(text) == if answer is :count { [] } else { sorted_lines(expected) }
  }

  sent = bytes_sent_to_disk() - sent_before
  expect sent <= cost.bytes_written <= budget
  expect sent == cost.bytes_written or mishap is not none
}

type Actions = List<Action> where it.size <= 10

test "the table agrees with a plain list, and searches keep to their budgets" (actions: Actions) {
  create_hundred()
  var model = scattered(100)
  for action in actions { act(action, edit model) }
}

type Prices = List<SmallPrice> where it.size <= 80

test "cuts of whole batches end where cuts of single records do" (prices: Prices, bounds: Prices) {
  table_folder.create("t", Shape { name_bytes: 1000, batch_pages: each(3, 8) })
  var opened = open("t", :read_write)
  opened.insert_records(numbered(prices.map(price => Int(price))))
  var row = PlainRow { items: prices.map(price => PlainItem { id: 0, price }) }
  var modeled = copy opened.index
  for bound in bounds.first_items(4) {
    opened.crack(PriceRange { low: bound, high: bound }, ample)
    for price in [Int(bound), bound + 1] {
      if price > 0 { plain.crack(edit modeled, price, edit row, small_piece: 4) }
    }

    expect opened.index == modeled
    opened.check()
  }
}

fn has_job() -> Bool { open("t", :read_only).index.has_job() }

test "an insert of several runs is merged, and searches on a small budget finish its job" {
  create_hundred()
  for low in [10, 40, 70] { _ = search_between(low, low + 7, ample) }
  records = scattered(600, first_id: 100)
  insert_records(records, is_settled: false)
  expect_saved(scattered(700))
  while has_job() { expect search_between(40, 47, 200_000).cost.found == 56 }

  expect_saved(scattered(700))
  expect Fs.files["t/records"].size == 175 * page.page_bytes
}

// The first version had no other files, and its journal had no sequence or padding.
fn create_as_first_version() {
  create_hundred()
  _ = search_between(40, 47, ample)
  var bytes = copy "cracker1".bytes
  for number in [1000, 4, 100, 0, 0, 0, 0, 0, 2, 0, 40, 40, 40, 48, 48, 48] {
    bytes.put_le_i64(number)
  }

  bytes.put_le32(crc.crc32c(0, bytes))
  io.save("t/journal", bytes)
  for name in ["journal2", "progress", "extremes"] { io.remove("t/{name}") }
}

// It would take its own entry for the newest, and so trust boundaries that have moved.
test "the first version's entry is gone after the first commit" {
  create_as_first_version()
  {
    var opened = open("t", :read_write)
    opened.settle()
  }

  expect Fs.files["t/journal"].starts_with("cracker2")
}

test "a table from the first version is searched and added to" {
  create_as_first_version()
  expect search_between(30, 44, each(0, ample)).cost.found == 15
  insert_records(numbered([0, 37], 100))
  expect_saved(scattered(102))
}

test "a repeated search reads only the pages of its answer" {
  create_hundred()
  expect search_between(40, 47, ample).cost.pages_read == 40
  expect search_between(40, 47, ample).cost.pages_read == 2
}

test "a count reads no page that's wholly inside or outside its range" {
  create_hundred()
  _ = search_between(40, 47, ample)
  cost = search("t", PriceRange { low: 40, high: 47 }, ample, :count, _ => {}).cost
  expect cost.found == 8 and cost.pages_read == 0
}

test "a table answers and cracks without its extremes" {
  create_hundred()
  if each(true, false) { io.remove("t/extremes") } else { Fs.files["t/extremes"].fill(1) }
  for _ in 0..2 { expect search_between(40, 47, ample).cost.found == 8 }
  expect_saved(scattered(100))
}

test "a power cut doesn't bring back extremes that were removed before a search" {
  create_hundred()
  _ = search_between(40, 47, ample)
  io.remove("t/extremes", durable: false)  // as `rm` does
  _ = search_between(70, 77, ample)
  Disk.restart(each(0..10))
  expect search_between(70, 77, 0).cost.found == 8
  expect_saved(scattered(100))
}

test "a search whose extremes are removed after it has begun still finds every record" {
  create_hundred()
  _ = search_between(0, 89, ample)
  {
    var opened = open("t", :write_if_free)
    io.remove("t/extremes")
    expect opened.search(PriceRange { low: 20, high: 29 }, ample, :count, _ => {}).count == 10
  }

  expect_saved(scattered(100))
}

test "a check finds extremes that are out of date, under a stamp that isn't" {
  create_hundred()
  before = io.read("t/extremes")
  _ = search_between(40, 47, ample)
  Fs.files["t/extremes"][..25 * extremes.entry_bytes].copy_from(before[..25 * extremes.entry_bytes])
  var opened = open("t", :read_only)
  expect opened.check() fails pager.WrongExtremes { .. }
}

test "searches on a small budget share the work, and end with the same boundaries" {
  create_hundred()
  _ = search_between(40, 47, Budget.one_step.bytes)
  expect not open("t", :read_only).index.cuts.any(cut => cut.is_boundary())

  for _ in 0..40 {
    expect search_between(40, 47, Budget.one_step.bytes).cost.found == 8
  }

  expect open("t", :read_only).index.cuts.map(cut => (cut.price, cut.left, cut.right))
    == [(40, 40, 40), (48, 48, 48)]
}

test "a search on a full or failing disk still answers" {
  create_hundred()
  if each(true, false) { Fs.free_bytes = 0 } else { Disk.syncs_before_failure = each(0..8) }
  outcome = search_between(40, 47, ample)
  expect outcome.cost.found == 8 and outcome.not_saved is not none
}

test "a search answers from records that it may not write" {
  create_hundred()
  file_details.chmod("t/records", 0o444)
  outcome = search_between(40, 47, ample)
  expect outcome.cost.found == 8 and outcome.not_saved is not none
}

test "a search answers and warns, whichever of the table's files it may not write" {
  create_hundred()
  _ = search_between(10, 17, ample)
  var has_read_only_file = false
  for name in io.list_names("t") {
    if each(false, true) {
      file_details.chmod("t/{name}", 0o444)
      has_read_only_file = true
    }
  }

  file_details.chmod("t", each(0o755, 0o555))
  outcome = search_between(40, 47, ample)
  expect outcome.cost.found == 8
  if has_read_only_file { expect outcome.not_saved is not none }
  expect_saved(scattered(100))
}

test "a check finds a record on the wrong side of a boundary" {
  create_hundred()
  _ = search_between(40, 47, ample)
  var opened = open("t", :read_write)
  opened.pager.swap(39, 40)
  expect opened.check() fails Misplaced { slot: 39, .. }
}

// A sync that fails leaves its entry readable, although a power cut will take it back. The entry
// before it still has records waiting on the pages that an insert would reuse.
test "a job whose last sync failed loses nothing to the next insert and a power cut" {
  create_hundred()
  _ = search_between(40, 47, ample)
  {
    var opened = open("t", :read_write)
    opened.insert_records(scattered(20, first_id: 100))
    Disk.syncs_before_failure = each(0..40)
    opened.settle() catch _ {}
    Disk.syncs_before_failure = none
  }

  // It's refused only once it has made room for its records.
  {
    var opened = open("t", :read_write), chunks: List<List<u8>> = [copy "not a record\n".bytes]
    expect opened.insert(() => chunks.pop()) fails record.BadLine { .. }
  }

  Disk.restart(each(0..8))
  expect_saved(scattered(120))
}

type Countdown = Int where 0 <= it <= 40

// An update outlasts a countdown, so that may start later.
type Lap = Int where 0 <= it <= 4

type Fault = failed_change | failed_syncs | full_disk | power_cut

// What happens between one command and the next.
type Pause = short | cache_dropped | restart

data Mishap { fault: Fault, countdown: Countdown, pause: Pause, seed: u8 }

// The command has to catch what the disk makes it fail with.
fn with_mishap(planned: Mishap?, command: fn(), lap: Lap = 0) {
  mishap = planned else return command()
  Disk.garbles_torn_writes = true
  countdown = lap * 41 + mishap.countdown
  match mishap.fault {
    :failed_change => Fs.failing_changes = [countdown]
    :failed_syncs => Disk.syncs_before_failure = countdown / 3
    :full_disk => Fs.free_bytes = countdown * 1000
    :power_cut => Disk.power_loss_after = countdown
  }

  command()
  Fs.failing_changes = []
  Disk.syncs_before_failure = none
  Disk.power_loss_after = -1
  Fs.free_bytes = ample
  if mishap.fault is :power_cut or mishap.pause is :restart { Disk.restart(mishap.seed) }
  if mishap.pause is :cache_dropped { Disk.drop_cache() }
}

// What the user of an insert or an update would be told.
type Verdict = done | saved_with_warning | may_be_in | refused

// Makes a change as its command does.
fn try_change<E>(is_settled: Bool, change: fn(edit Table) fails E | Unconfirmed) -> Verdict {
  var opened = open("t", :read_write) catch _ { return :refused }
  change(edit opened) catch e {
    return if e is Unconfirmed(_) { :may_be_in } else { :refused }
  }

  if is_settled {
    opened.settle() catch _ { return :saved_with_warning }
  }

  :done
}

fn try_insert(records: [Record], is_settled: Bool = true) -> Verdict {
  try_change(is_settled, (edit opened) => opened.insert_records(records))
}

// Whether the change took effect. If that's in doubt, it's whichever the table shows.
fn has_taken_effect(verdict: Verdict, changed: [Record]) -> Bool {
  match verdict {
    :done | :saved_with_warning => true
    :may_be_in => lines_found(every_price, 0) == sorted_lines(changed)
    :refused => false
  }
}

fn sorted_lines(records: [Record]) -> List<Text> { records.map(record => record.line()).sorted() }

fn sorted_text(text: [u8]) -> List<Text> {
  text.utf8_lossy().lines().map(line => "{line}\n").sorted()
}

fn lines_found(range: PriceRange, budget: Size) -> List<Text> {
  var text = List<u8>()
  _ = search("t", range, budget, :records, lines => text.extend(lines))
  sorted_text(text)
}

type History = List<(Action, Mishap, Lap)> where it.size <= 8

test "one mishap after another loses no record, and leaves each boundary true" (history: History) {
  var model = scattered(30)
  create_with(model)
  for (action, mishap, lap) in history { act(action, edit model, mishap, lap) }
}

fn has_spare_pages() -> Bool {
  page_count = open("t", :read_only).page_count()
  Fs.files["t/records"].size > page_count * page.page_bytes
}

test "an insert that has room for its pages, but not for its entry, gives them back" {
  create_hundred()
  Fs.free_bytes = 5 * page.page_bytes + 200
  expect try_insert(numbered(List.filled(20, 5), 100)) == :refused
  expect not has_spare_pages()
}

test "a search that makes a job's last commit gives back the pages where its records waited" {
  create_hundred()
  _ = search_between(40, 47, ample)
  {
    var opened = open("t", :read_write)
    opened.insert_records(numbered([5], 100))
    _ = opened.work_on_job(no_budget)
    opened.pager.save_entry(opened.index, in_place: false)  // It's killed here.
  }

  _ = search_between(40, 47, ample)
  expect not has_spare_pages()
}

test "whatever fails, an insert's spare pages are gone after the next search that rearranges" {
  create_with(scattered(30))
  _ = search_between(0, 20, ample)
  mishap = Mishap { fault: each(Fault.all), countdown: each(0..=40), pause: :short, seed: 0 }
  var verdict = Verdict.refused
  with_mishap(mishap, () => { verdict = try_insert(numbered([5, 50, 95], 30)) })

  // A full disk can't wait for that search, which needs room itself.
  if mishap.fault is :full_disk and verdict is :refused { expect not has_spare_pages() }
  _ = search_between(60, 70, ample)
  expect not has_spare_pages()
}

fn sequence_in(path: Str) -> Size {
  (journal.outline(Fs.files[path], Fs.files[path].size) else panic("it has an entry")).sequence
}

fn damage_newest_entry() {
  is_first = sequence_in("t/journal") > sequence_in("t/journal2")
  Fs.files[if is_first { "t/journal" } else { "t/journal2" }][30] ^= 1
}

test "an insert whose job never began isn't quietly undone by damage to its entry" {
  create_hundred()
  insert_records(numbered([5], 100), is_settled: false)
  damage_newest_entry()
  expect open("t", :read_only) fails journal.DamagedJournal {}
}

fn is_note_torn() -> Bool {
  bytes = io.read("t/progress")
  bytes.le32(8) is some(checksum) and checksum != crc.crc32c(0, bytes[..8])
}

// Without the note of progress, damage can't be told from a torn entry (README.md). So this leaves
// out a failed write that tears the note. A run that loses power gives no verdict.
test "whatever fails in an insert, damage to a journal can't quietly change its verdict" {
  model = scattered(33)
  create_with(model[..30])
  _ = search_between(0, 20, ample)
  fault: Fault = each(:failed_change, :failed_syncs, :full_disk)
  mishap = Mishap { fault, countdown: each(0..=40), pause: :short, seed: 0 }
  var verdict = Verdict.refused
  with_mishap(mishap, () => { verdict = try_insert(model[30..]) })
  if is_note_torn() { return }

  damaged: Text = each("t/journal", "t/journal2")
  Fs.files[damaged][30] ^= 1
  _ = open("t", :read_only) catch journal.DamagedJournal(_) { return }
  expect_saved(if has_taken_effect(verdict, model) { model[..] } else { model[..30] })
}

test "a file that a table can do without may be removed, whatever fails afterward" (
  mishap: Mishap,
  starts_with_insert: Bool,
) {
  model = scattered(30)
  create_with(model)
  _ = search_between(0, 20, ample)
  io.remove("t/{each("extremes", "progress", "costs")}", durable: false)

  with_mishap(mishap, () => {
    if starts_with_insert { _ = try_insert([]) }
    _ = search_between(50, 70, ample) catch _ { expect mishap.fault is :power_cut }
  })

  Disk.restart(mishap.seed)
  expect_saved(model)
}

test "a damaged entry is reported after a power cut, too" {
  create_hundred()
  io.sync("t/progress")
  _ = search_between(40, 47, ample)
  Disk.restart(0)
  damage_newest_entry()
  expect open("t", :read_only) fails journal.DamagedJournal {}
}

test "wherever a search loses power, damage to a journal is reported or does no harm" {
  model = scattered(30)
  create_with(model)
  _ = search_between(0, 20, ample)
  mishap = Mishap { fault: :power_cut, countdown: each(0..=40), pause: :short, seed: each(0, 1, 2) }
  with_mishap(mishap, () => {
    _ = search_between(50, 70, ample) catch _ {}
  })

  if is_note_torn() { return }

  Fs.files[each("t/journal", "t/journal2")][30] ^= 1
  _ = open("t", :read_only) catch journal.DamagedJournal(_) { return }
  expect_saved(model)
}

fn update_and_settle(text: Str) {
  var opened = open("t", :read_write)
  _ = opened.update_with(text)
  opened.settle()
}

// Sixty records, in which the first twenty ids come twice. One cut is left under way.
fn create_repeating() -> List<Record> {
  model = scattered(40) + numbered(List.filled_by(20, at => at * 11 % 100))
  create_with(model)
  _ = search_between(20, 30, ample)
  _ = search_between(70, 99, Budget.one_step.bytes)
  expect saved_cuts().map(cut => cut.is_boundary()) == [true, true, false]
  model
}

fn saved_cuts() -> List<index.Cut> { open("t", :read_only).index.cuts }

fn expect_cuts_kept(before: [index.Cut]) {
  now = saved_cuts()
  expect before.all(cut => now.any(it => {
    it.price == cut.price and (it.is_boundary() or not cut.is_boundary())
  }))
}

type Feeds = List<(Lines, Bool)> where it.size <= 4

test "updates agree with a plain list, and a second run changes nothing more" (feeds: Feeds) {
  var model = create_repeating()
  cuts = saved_cuts()
  for (lines, is_settled) in feeds {
    for run in 0..2 {
      {
        var opened = open("t", :read_write), second = copy model
        expected = if run == 0 {
          apply_feed(lines, edit model)
        } else {
          apply_feed(lines, edit second)
        }

        expect opened.update_with(feed_text(lines)) == expected
        if is_settled { opened.settle() }
      }

      expect_saved(model)
      expect open("t", :read_only).index.record_count == model.size
      expect_cuts_kept(cuts)
      if is_settled { expect not has_spare_pages() and not has_job() }
    }
  }
}

test "a table that's emptied keeps its boundaries, gives its room back and can be filled again" {
  model = create_repeating()
  cuts = saved_cuts()
  update_and_settle(List.filled_by(40, id => "delete,{id}\n").join(""))
  expect_saved([])
  expect saved_cuts() == cuts.map(cut => index.Cut { ..cut, left: 0, right: 0 })
  expect Fs.files["t/records"].is_empty() and Fs.files["t/extremes"].size == extremes.entry_bytes

  insert_records(model)
  expect_saved(model)
  expect_cuts_kept(cuts)
}

test "a split that an update finds under way can still be finished" {
  var model = create_repeating()
  lines: List<PlainLine> = [:delete(1), :price(2, 5), :price(3, 99), :set(35, 69)]
  update_and_settle(feed_text(lines))
  _ = apply_feed(lines, edit model)
  expect not saved_cuts()[2].is_boundary()

  _ = search_between(70, 99, ample)
  count = model.count(record => record.price < 70)
  expect saved_cuts()[2] == index.Cut { price: 70, left: count, right: count }
  expect_saved(model)
}

test "an insert after an update in the same run has its records wait in the usual place" {
  model = create_repeating().filter(record => record.id > 9) + numbered([5], 100)
  {
    var opened = open("t", :read_write)
    _ = opened.update_with(List.filled_by(10, id => "delete,{id}\n").join(""))
    opened.insert_records(numbered([5], 100))
  }

  expect Fs.files["t/records"].size == 12 * page.page_bytes
  expect_saved(model)
}

test "records that are admitted after an update in the same run aren't taken for its own" {
  create_hundred()
  _ = search_between(40, 47, ample)
  {
    var opened = open("t", :read_write)
    _ = opened.update_with("")
    opened.insert_as_first_version(numbered([1, 0], 100))
  }

  expect_saved(scattered(100) + numbered([1, 0], 100))
}

test "an update that meets a damaged page changes nothing" {
  _ = create_repeating()
  Fs.files["t/records"][30_000] ^= 1
  before = copy open("t", :read_only).index
  expect update_and_settle("delete,1\n") fails page.DamagedPage { number: 7 }
  expect open("t", :read_only).index == before
}

const mixed_lines: Lines = [
  :delete(0),
  :delete(3),
  :price(1, 105),
  :price(8, 0),
  :price(27, 25),
  :set(2, 71),
  :delete(30),
  :set(30, 22),
]

test "searches on a small budget finish an update, and each sees all of it" {
  var model = create_repeating()
  {
    var opened = open("t", :read_write)
    expect opened.update_with(feed_text(mixed_lines)) == apply_feed(mixed_lines, edit model)
  }

  (cuts, range) = (saved_cuts(), PriceRange { low: 20, high: 74 })
  expected = sorted_lines(model.filter(record => range.has(record.price)))
  for _ in 0..30 {
    expect lines_found(range, 0) == expected
    expect search("t", every_price, 0, :count, _ => {}).cost.found == model.size
    sent_before = bytes_sent_to_disk()
    expect lines_found(range, Budget.one_step.bytes) == expected
    expect bytes_sent_to_disk() - sent_before <= Budget.one_step.bytes
    expect_cuts_kept(cuts)
  }

  expect not has_job() and not has_spare_pages()
  expect_saved(model)
}

test "the last lap's countdown reaches past the end of an update" {
  var model = create_repeating()
  mishap = Mishap { fault: each(Fault.all), countdown: 40, pause: :short, seed: 0 }
  act(:update(mixed_lines, true), edit model, mishap, 4)
  expect not has_job() and model.size == 55
}

test "whatever fails in an update, it's whole or absent, and its room comes back" {
  var model = create_repeating()
  cuts = saved_cuts()
  mishap = Mishap { fault: each(Fault.all), countdown: each(0..=40), pause: :restart, seed: 1 }
  act(:update(mixed_lines, true), edit model, mishap, each(0..=4))

  _ = search_between(50, 60, ample)
  expect not has_job() and not has_spare_pages()
  expect_saved(model)
  expect_cuts_kept(cuts)
}

// A version from before `update` doesn't know the format cracker3. It takes the newest entry that
// it can read, unless `progress` is there to say otherwise.
test "wherever an update stops, a version without updates refuses the table or reads it rightly" {
  var model = create_repeating()
  mishap = Mishap { fault: :power_cut, countdown: each(0..=40), pause: :short, seed: each(0, 1) }
  act(:update(mixed_lines, true), edit model, mishap, each(0..=4))

  io.remove("t/progress")
  for path in ["t/journal", "t/journal2"] {
    if Fs.files[path].starts_with("cracker3") { Fs.files[path][0] = 0 }
  }

  _ = open("t", :read_only) catch journal.DamagedJournal(_) { return }
  expect_saved(model)
}

test "at every step of an update, the pieces are shown as it will leave them" (lines: Lines) {
  _ = create_repeating()
  var opened = open("t", :read_write), shown = List<List<index.Piece>>()
  _ = opened.update_with(feed_text(lines))
  while opened.index.has_job() {
    shown.push(opened.index_to_show().pieces())
    opened.take_step(:advance_job, no_budget)
  }

  expect shown.all(pieces => pieces == opened.index.pieces())
}

test "a few lines that reprice more runs than are merged at once lose no record" {
  var model = List.filled_by(1201, at => Record { id: u64(at % 7), price: at % 100, name: "a" })
  create_with(model)
  _ = search_between(40, 47, ample)

  lines: List<PlainLine> = List.filled_by(6, id => :price(id, 100 - id * 19))
  var opened = open("t", :read_write)
  tally = opened.update(feed.parse(feed_text(lines), 1000), max_runs: each(2, 3, 4))
  expect tally == apply_feed(lines, edit model)
  if each(false, true) { opened.settle() }
  _ = take opened
  expect_saved(model)
}

fn Table.cheapest_lines(edit self, range: PriceRange, count: Size, room: Room) -> Text {
  var lines = Printer(), text = List<u8>()
  @print_cheapest(range, count, room, edit lines, some_lines => text.extend(some_lines))
  text.utf8_lossy()
}

const tight_room = Room { records: 6, name_bytes: 4 }

test "at every step of an update, the cheapest records are the same, in any room" (
  lines: Lines,
  a: SmallPrice,
  b: SmallPrice,
  count: SmallPrice,
) {
  var model = create_repeating()
  if each(false, true) { io.remove("t/extremes") }
  var opened = open("t", :read_write)
  expect opened.update_with(feed_text(lines)) == apply_feed(lines, edit model)
  range = PriceRange { low: min(a, b), high: max(a, b) }
  expected = first_lines(model.filter(record => range.has(record.price)), count)
  loop {
    for room in [tight_room, full_room] {
      expect opened.cheapest_lines(range, count, room) == expected
    }

    if not opened.index.has_job() { break }
    opened.take_step(:advance_job, no_budget)
  }
}

test "more identical records than there's room for are each printed, and each counts" {
  model = List.filled_by(90, at => Record { id: u64(9 + at % 2), price: 7 - at % 3, name: "a" })
  create_with(model)
  if each(false, true) { _ = search_between(6, 6, ample) }
  var opened = open("t", :read_only)
  for count in 1..=91 {
    expect opened.cheapest_lines(every_price, count, tight_room) == first_lines(model, count)
  }
}

test "a search for the cheapest sorts the table as any does, and then reads only its first piece" {
  create_hundred()
  range = PriceRange { low: 20, high: 91 }
  expect search("t", range, ample, :cheapest(3), _ => {}).cost.found == 3
  expect saved_cuts().map(cut => (cut.price, cut.left, cut.right)) == [(20, 20, 20), (92, 92, 92)]

  _ = search_between(28, 59, ample)
  io.remove("t/extremes")
  expect search("t", range, ample, :cheapest(3), _ => {}).cost.pages_read == 2
}

test "a search for the cheapest passes over the pages whose extremes are too dear" {
  create_with(numbered(List.filled_by(400, at => at)))
  expect search("t", every_price, 0, :cheapest(3), _ => {}).cost.pages_read == pager.pages_per_call
}

type Backup = List<(Text, List<u8>)>

fn files_but(left_out: [Text]) -> Backup {
  io.list_names("t").filter(name => not left_out.has(name)).map(name => (name, io.read("t/{name}")))
}

// As `cp backup/* t` does.
fn copy_back(backup: Backup) {
  for (name, bytes) in backup { io.save("t/{name}", bytes) }
}

test "a backup that lacks the extremes is read rightly when it's copied over the table" {
  create_hundred()
  backup = files_but(["extremes"])
  _ = search_between(20, 29, ample)
  copy_back(backup)
  expect search_between(20, 29, each(0, ample)).cost.found == 10
  expect_saved(scattered(100))
}

test "a first-version backup that's copied over the table is refused, and nothing changes" {
  create_as_first_version()
  backup = files_but([])
  for low in [20, 60] { _ = search_between(low, low + 9, ample) }
  copy_back(backup)
  before = files_but([])
  expect try_insert(numbered([5], 100)) == :refused
  expect files_but([]) == before
}

// What may come between one action and the next.
type Interlude = failed_insert(is_killed: Bool) | back_up(has_extremes: Bool) | restore

type Rounds = List<(Action?, Interlude?)> where it.size <= 10

// It writes pages, and is then refused, or ends before it can clear them away.
fn fail_to_insert(is_killed: Bool) {
  var opened = open("t", :read_write)
  var chunks = [concat(["bad\n"]), concat(["1,1,a\n".repeat(300)])].list()
  if is_killed {
    opened.settle()
    expect opened.add_records(() => chunks.pop()) fails record.BadLine { .. }
  } else {
    expect opened.insert(() => chunks.pop()) fails record.BadLine { .. }
  }
}

test "a backup that's copied over the table has its own records, whatever came between" (
  rounds: Rounds,
) {
  create_hundred()
  _ = search_between(40, 47, ample)
  var model = scattered(100)
  var backup = files_but(["extremes"]), backed_up = copy model
  for (action, interlude) in rounds + [(none, Interlude.restore)] {
    if action is some(next) { act(next, edit model) }
    event = interlude else continue
    match event {
      :failed_insert(is_killed) => fail_to_insert(is_killed)
      :back_up(has_extremes) => {
        backup = files_but(if has_extremes { [] } else { ["extremes"] })
        backed_up = model
      }
      :restore => {
        copy_back(backup)
        model = backed_up
      }
    }

    expect_saved(model)
  }
}

test "a first-version backup is read rightly or refused, whichever newer files are left beside it" {
  create_as_first_version()
  backup = files_but([])
  _ = search_between(20, 29, each(Budget.one_step.bytes, ample))
  for name in ["journal2", "progress", "extremes"] {
    if each(false, true) { io.remove("t/{name}") }
  }

  copy_back(backup)
  before = files_but([])
  outcome = search_between(20, 29, ample) catch e {
    expect "{e}".contains("restore into an empty folder") and files_but([]) == before
    return
  }

  expect outcome.cost.found == 10
  expect_saved(scattered(100))
}

test "a later backup that's copied over an earlier one is read rightly" {
  create_hundred()
  _ = search_between(40, 47, ample)
  earlier = files_but([])
  _ = search_between(20, 29, ample)
  later = files_but(["extremes"])
  copy_back(earlier)
  if each(false, true) { _ = search_between(70, 79, ample) }
  copy_back(later)
  if each(false, true) { io.remove("t/progress") }
  expect_saved(scattered(100))
}

test "wherever a search or an insert loses power, the extremes are still of use" {
  create_hundred()
  _ = search_between(8, 47, ample)
  mishap = Mishap { fault: :power_cut, countdown: each(0..=40), pause: :short, seed: each(0, 1) }
  is_search = each(false, true)
  with_mishap(mishap, () => if is_search {
    _ = search_between(70, 79, ample) catch _ {}
  } else {
    _ = try_insert(numbered([50, 60, 70, 80, 90], 100))
  })

  // Three pages allow for the records that an insert leaves waiting.
  cost = search("t", PriceRange { low: 8, high: 47 }, 0, :count, _ => {}).cost
  expect cost.found == 40 and cost.pages_read <= 3
}

// Leaves the file as an older version would have.
fn remove_stamp() {
  edit bytes = Fs.files["t/extremes"]
  bytes.truncate(bytes.size - extremes.entry_bytes)
}

test "an older version's extremes are used, and are kept when they get a stamp" {
  create_hundred()
  _ = search_between(8, 47, ample)
  remove_stamp()
  if each(false, true) { _ = search_between(70, 79, ample) }
  cost = search("t", PriceRange { low: 8, high: 47 }, 0, :count, _ => {}).cost
  expect cost.found == 40 and cost.pages_read == 0
}

test "an older version's extremes aren't used if a backup has come back under them" {
  create_hundred()
  if each(false, true) { _ = search_between(90, 99, ample) }
  backup = files_but(["extremes"])
  _ = search_between(20, 29, ample)
  remove_stamp()
  copy_back(backup)
  expect search_between(20, 29, each(0, ample)).cost.found == 10
  expect_saved(scattered(100))
}

test "a backup of another table that was filled in the same way isn't given this one's extremes" {
  model = numbered(List.filled_by(100, at => at))
  create_with(model)
  backup = files_but(["extremes"])
  io.remove_tree("t")
  create_hundred()
  copy_back(backup)
  expect_saved(model)
}

test "a damaged page doesn't stop a search that skips it, with or without a stamp" {
  create_hundred()
  _ = search_between(8, 47, ample)
  if each(false, true) { remove_stamp() }
  Fs.files["t/records"][0] ^= 1
  expect search_between(8, 47, ample).cost.found == 40
}

test "a backup from before there was a second journal isn't read by a later one" {
  create_as_first_version()
  _ = search_between(60, 69, Budget.one_step.bytes)
  backup = files_but(["extremes"])
  expect not backup.any(((name, _)) => name == "journal2")
  for _ in 0..each(1..6) { _ = search_between(60, 69, Budget.one_step.bytes) }
  copy_back(backup)
  _ = open("t", :read_only) catch e {
    expect "{e}".contains("restore into an empty folder")
    return
  }

  expect_saved(scattered(100))
}
