// These tests run the real main on a simulated machine.
import file_details
import sim
import server/scenarios {
  CommandResult, check_all_or_nothing, check_concurrent, power_loss, read_file, read_file_bytes,
  run_command, write_file,
}

// A record for each whole price from 0 to 19, out of order.
fn twenty_lines() -> Text {
  List.filled_by(20, id => "{id},{(id * 7 + 13) % 20}.00,item\n").join("")
}

const more_lines = "20,1.50,a\n21,9.50,b\n22,30.00,c\n"

// It takes records out of each piece, and leaves the table with fewer.
const changes = "delete,0\nprice,1,8.50\nset,2,15,a\ndelete,4\ndelete,6\nset,20,1.50,b\ndelete,21\n"

// It deletes a record of the twenty, or of those that a rebuilt table has.
const feed_for_either = "delete,0\ndelete,100\nset,50,1,a\n"

// Runs a scene with the twenty in table t, at four records to a page and four pages to a batch.
fn with_table(scene: fn()) {
  scenarios.run(
    main,
    autostart: false,
    files: [("more", more_lines), ("changes", changes), ("feed", feed_for_either)],
    () => {
      expect run_command("create t --name-bytes 1000 --batch-pages 4") == CommandResult {}
      expect run_command("insert t", input: twenty_lines())
        == CommandResult { stdout: "inserted 20 records\n" }
      scene()
    },
  )
}

fn refusal(exit_code: Int, message: Str) -> CommandResult {
  CommandResult { exit_code, stderr: "cracker: {message}\n" }
}

test "a search prints the records from one bound to the other, and its cost" with scenarios {
  with_table(() => {
    expect run_command("search t 6 7 --budget 0") == CommandResult {
      stdout: "2,7.00,item\n19,6.00,item\n",
      stderr: "found 2 records, read 5 pages, wrote 0 B\n",
    }

    expect run_command("search t 6.01 11.99 --count").stdout == "5\n"
    expect run_command("insert t more").stdout == "inserted 3 records\n"
    expect run_command("search t 9.50 9.50").stdout == "21,9.50,b\n"
    expect run_command("search t 0 9999999999999999.99 --count").stdout == "23\n"
  })
}

test "an empty table can be searched, and given nothing" with scenarios {
  with_table(() => {
    expect run_command("create e") == CommandResult {}
    expect run_command("insert e") == CommandResult { stdout: "inserted 0 records\n" }
    expect run_command("search e 1 2 --count").stdout == "0\n"
    expect run_command("pieces e").stdout.starts_with("0 records on 0 pages, in 1 piece\n")
  })
}

test "a batch may be as large as a number can be" with scenarios {
  with_table(() => {
    expect run_command("create u --name-bytes 4 --batch-pages {Int.max_value()}").exit_code == 0
    for _ in 0..2 {
      expect run_command("insert u", input: twenty_lines().repeat(10))
        == CommandResult { stdout: "inserted 200 records\n" }
      expect run_command("search u 6 7 --count").exit_code == 0
    }

    expect run_command("search u 6 7 --count").stdout == "40\n"
  })
}

test "mistakes are refused, and change nothing" with scenarios {
  with_table(() => {
    expect run_command("search t 2 1") == refusal(2, "LOW is above HIGH (see --help)")
    expect run_command("search t 1 x")
      == refusal(2, "HIGH must be a price, such as 19.99 (see --help)")
    expect run_command("search t 1 2 --budget lots")
      == refusal(2, "--budget must be a size, such as 512K (see --help)")
    expect run_command("create u --batch-pages 2").exit_code == 2
    expect run_command("search u 1 2") == refusal(1, `"u" isn't a table: it has no journal`)
    expect run_command("create t") == refusal(1, `"t/records": it already exists`)
    expect run_command("insert t", input: "30,1,a\n31,2\n")
      == refusal(1, "line 2: expected ID,PRICE,NAME")
    expect run_command("search t 0 99 --count").stdout == "20\n"
  })
}

test "a table isn't made over someone's own files" with scenarios {
  with_table(() => {
    write_file("u/progress", "half done")
    write_file("u/costs", more_lines)
    for command in ["create u", "insert u u/costs", "search u 1 9"] { _ = run_command(command) }
    expect read_file("u/costs") == more_lines
    expect read_file("u/progress") == "half done"
  })
}

fn names_in(folder: Str) -> List<Text> {
  paths = scenarios.main_host().edit_disk(disk => disk.files.keys())
  paths.filter_map(path => "{try path.strip_prefix("{folder}/")}")
}

test "a folder that has any name that a table uses is refused, and left as it was" with scenarios {
  with_table(() => {
    expect run_command("search t 6 12").exit_code == 0
    names = names_in("t")
    name = names[each(0..names.size)]
    write_file("u/{name}", "mine")
    expect run_command("create u") == refusal(1, "\"u/{name}\": it already exists")
    expect names_in("u") == [name] and read_file("u/{name}") == "mine"
  })
}

test "an insert succeeds once its records are in, even if nobody reads its report" with scenarios {
  with_table(() => {
    process = scenarios.start_command("insert t more", has_piped_output: true)
    process.close_output()
    exit_code = process.wait_for_exit(1m)
    expect run_command("check t").stdout == "ok: 23 records\n"
    expect exit_code == 0 and process.stderr().contains("the records are saved")
  })
}

test "the pieces show the published boundaries, and a cut that's under way" with scenarios {
  with_table(() => {
    expect run_command("search t 0 1.99").exit_code == 0
    expect run_command("search t 12 99 --budget 26K").exit_code == 0
    expect run_command("pieces t").stdout == """
      20 records on 5 pages, in 2 pieces
      from    to  first slot  records
      0.00  1.99           0        2  ####
      2.00    up           2       18  ############################## (splitting at 12.00, 72% done)

      """
  })
}

test "the cost of searches is shown to fall" with scenarios {
  with_table(() => {
    expect run_command("search t 8 11.99 --budget 27").exit_code == 0
    expect run_command("costs t").stdout == "no searches yet\n"
    for _ in 0..5 { expect run_command("search t 8 11.99").exit_code == 0 }
    expect run_command("costs t").stdout == """
      searches  found   written  pages read
             1      4  65.8 KiB           9  ##############################
             2      4      28 B           1  ####
           3-4      4      28 B           1  ####
             5      4      28 B           1  ####

      """
  })
}

test "damage is reported, and never read as records" with scenarios {
  with_table(() => {
    expect run_command("check t") == CommandResult { stdout: "ok: 20 records\n" }
    var bytes = read_file_bytes("t/records") else panic("the table has records")
    if each(true, false) { bytes[9000] ^= 1 } else { bytes.truncate(9000) }
    write_file("t/records", bytes)
    expect run_command(each("check t", "search t 3 4 --count"))
      == refusal(1, "page 2 of the records is damaged or missing")
  })
}

// These show the state without changing it, and whatever order the records are in.
const counts: List<Text> = [
  "check t",
  "search t 0 99 --count --budget 0",
  "search t 0 5 --count --budget 0",
  "search t 6 12 --count --budget 0",
]

test "whatever fails, an insert adds all of its records or none" with scenarios {
  with_table(() => {
    expect run_command("search t 6 12").exit_code == 0

    // How many commits it took shows in the journal's older entry, in the note of progress and in
    // the stamp on the extremes, whose entries `check` reads.
    ignored_files: List<Text> = ["t/journal", "t/journal2", "t/progress", "t/extremes"]
    check_all_or_nothing("insert t more", reads: counts, ignored_files: ignored_files)
  })
}

fn expect_records(lines: Str) {
  expect run_command("check t").exit_code == 0
  expect run_command("search t 0 99 --budget 0").stdout.lines().sorted() == lines.lines().sorted()
}

test "whatever fails in a search, the boundaries are true and every record is kept" with scenarios {
  with_table(() => {
    answers = simulate(() => [
      run_command("search t 6 12 --count"),
      run_command("search t 9 15 --count --budget 40K"),
    ])
    for answer in answers {
      if answer.exit_code == 0 { expect answer.stdout == "7\n" }
    }

    expect_records(twenty_lines())

    // The next search builds on whatever was left, and that has to last too.
    expect run_command("search t 2 17 --count").stdout == "16\n"
    power_loss()
    expect_records(twenty_lines())
  })
}

fn saved_files() -> List<List<u8>?> {
  ["records", "extremes", "journal", "journal2"].map(name => read_file_bytes("t/{name}"))
}

test "a search keeps to its budget when it finds a killed run's batch" with scenarios {
  with_table(() => {
    _ = simulate(only: [:crash], () => run_command("search t 6 12"))
    before = saved_files()
    expect run_command("search t 6 12 --count --budget 4K").stdout == "7\n"
    expect saved_files() == before
  })
}

test "an insert that's cut short is finished by the next search or insert" with scenarios {
  with_table(() => {
    expect run_command("search t 6 12").exit_code == 0
    inserted = simulate(() => run_command("insert t more"))
    is_added = run_command("check t").stdout == "ok: 23 records\n"
    expect is_added or inserted.exit_code != 0
    if is_added and inserted.exit_code == 1 { expect inserted.stderr.contains("may be in") }

    expect run_command(each("search t 6 12", "insert t")).exit_code == 0
    power_loss()
    expect not run_command("pieces t").stdout.contains("on their way")
    expect_records(if is_added { twenty_lines() + more_lines } else { twenty_lines() })
  })
}

test "whatever fails, a table is created whole or not at all" with scenarios {
  with_table(() => check_all_or_nothing("create u", reads: ["search u 0 99 --count --budget 0"]))
}

table Concurrent | arguments: Str {
  insert         | "insert t more"
  update         | "update t changes"
  search         | "search t 3 15 --count"
  read           | "search t 1 10 --count --budget 0"
  cheapest       | "search t 1 15 --cheapest 9"
}

test "two commands at once act as if one ran after the other" (
  first: Concurrent,
  second: Concurrent,
) with scenarios {
  with_table(() => {
    expect run_command("search t 6 12").exit_code == 0
    check_concurrent(first.arguments, second.arguments, reads: counts)
  })
}

test "each command takes --wait" with scenarios {
  scenarios.run(main, autostart: false, () => {
    expect run_command("create shop --wait 5") == CommandResult {}
    expect run_command("insert shop --wait 0", input: "1,19.99,kettle\n2,5,mug\n3,42.50,toaster\n")
      == CommandResult { stdout: "inserted 3 records\n" }
    expect run_command("search shop 5 19.98 --wait 0")
      is CommandResult { exit_code: 0, stdout: "2,5.00,mug\n", .. }
    expect run_command("search shop 5 42.50 --count --budget 0 --wait 86400")
      is CommandResult { exit_code: 0, stdout: "3\n", .. }
    for wrong in ["soon", "86401", "-1", "1.5", "1s", "1e1", "0x1", ""] {
      refused = run_command("insert shop --wait {wrong}", input: "4,1,spoon\n")
      expect refused.exit_code == 2 and refused.stdout == "" and refused.stderr.contains("wait")
    }

    expect run_command("check shop --wait 1") == CommandResult { stdout: "ok: 3 records\n" }
    for name in ["pieces", "costs"] { expect run_command("{name} shop --wait 0").exit_code == 0 }
  })
}

test "a command that's kept out for all of its time says so, and changes nothing" with scenarios {
  with_table(() => {
    command = each(
      "create t",
      "insert t more",
      "update t changes",
      "search t 6 12",
      "pieces t",
      "costs t",
      "check t",
    )
    seconds = each(0, 2)
    before = saved_files()
    _lock = scenarios.main_host().run_function(() => io.lock("t/") catch _ { panic("it's free") })
    start = Clock.monotonic()
    expect run_command("{command} --wait {seconds}")
      == refusal(1, "the table is busy: try again, or with a longer --wait")

    // A simulated process takes a few milliseconds to start and end.
    expect 0s <= Clock.monotonic() - start - Duration.from_seconds(seconds) < 20ms
    expect saved_files() == before and read_file_bytes("t/costs") is none
  })
}

test "a command waits for a minute by default" with scenarios {
  with_table(() => {
    _lock = scenarios.main_host().run_function(() => io.lock("t/") catch _ { panic("it's free") })
    process = scenarios.start_command("check t")
    expect process.wait_for_exit(59.9s) is none
    expect process.wait_for_exit(200ms) == 1
  })
}

test "a feed reprices and deletes, and may be run again" with scenarios {
  lines = "price,1,17.99\ndelete,2\nprice,2,4\n\nset,5,3,spoon, steel\nprice,5,2.50\n"
    + "set,3,40,toaster XL\ndelete,9\n"
  scenarios.run(main, autostart: false, files: [("feed.csv", lines)], () => {
    expect run_command("create shop") == CommandResult {}
    records = "1,19.99,kettle\n2,5,mug\n3,42.50,toaster\n2,6,big mug\n4,8,jug\n"
    expect run_command("insert shop", input: records).stdout == "inserted 5 records\n"
    expect run_command("update shop feed.csv") == CommandResult {
      stdout: "1 added, 3 changed, 1 deleted, 2 not found\n",
      stderr: "cracker: line 3: id 2 wasn't found\ncracker: line 8: id 9 wasn't found\n",
    }

    expect run_command("search shop 0 7.99").stdout == "5,2.50,spoon, steel\n"
    expect run_command("update shop", input: "delete,1\nprice,4,1.234\n")
      == refusal(1, "line 2: the price isn't an amount such as 19.99")
    expect run_command("search shop 8.01 39.99 --budget 0").stdout == "1,17.99,kettle\n"
    expect run_command("update shop --wait 0", input: lines)
      is CommandResult { exit_code: 0, stdout: "0 added, 4 changed, 0 deleted, 3 not found\n", .. }
    expect run_command("check shop") == CommandResult { stdout: "ok: 4 records\n" }
  })
}

test "an update's report has one form, and a refused feed writes nothing" with scenarios {
  with_table(() => {
    before = saved_files()
    expect run_command("update t", input: "delete,1\n\ndelete,7,mug\n")
      == refusal(1, "line 3: expected set,ID,PRICE,NAME or price,ID,PRICE or delete,ID")
    expect run_command("update u changes") == refusal(1, `"u" isn't a table: it has no journal`)
    expect saved_files() == before

    expect run_command("update t")
      == CommandResult { stdout: "0 added, 0 changed, 0 deleted, 0 not found\n" }
    many = run_command("update t", input: "price,1,2\nprice,1000,2\n".repeat(1000))
    expect many.stdout == "0 added, 1,000 changed, 0 deleted, 1,000 not found\n"
    expect many.stderr.lines().size == 10
  })
}

test "an update succeeds once it's saved, even if nobody reads its report" with scenarios {
  with_table(() => {
    process = scenarios.start_command("update t changes", has_piped_output: true)
    process.close_output()
    exit_code = process.wait_for_exit(1m)
    expect run_command("check t").stdout == "ok: 18 records\n"
    expect exit_code == 0 and process.stderr().contains("the changes are saved")
  })
}

test "whatever fails, an update makes all of its changes or none" with scenarios {
  with_table(() => {
    expect run_command("search t 6 12").exit_code == 0
    reads = counts + ["search t 8.50 8.50 --budget 0", "search t 13 13 --budget 0"]

    // A second run takes records out and puts them back, so their order on the pages may differ.
    ignored_files: List<Text> = ["t/journal", "t/journal2", "t/progress", "t/records", "t/extremes"]
    check_all_or_nothing("update t changes", reads: reads, ignored_files: ignored_files)
  })
}

fn changed_lines() -> Text {
  others =
    twenty_lines().lines().filter(line => line.cut(',').0 is not ("0" | "1" | "2" | "4" | "6"))
  others.join("\n") + "\n1,8.50,item\n2,15.00,a\n20,1.50,b\n"
}

test "an update that's cut short is finished by the next search, insert or update" with scenarios {
  with_table(() => {
    expect run_command("search t 6 12").exit_code == 0
    updated = simulate(() => run_command("update t changes"))
    is_made = run_command("check t").stdout == "ok: 18 records\n"
    expect is_made or updated.exit_code != 0
    if is_made and updated.exit_code == 1 { expect updated.stderr.contains("may be in") }
    lines = if is_made { changed_lines() } else { twenty_lines() }
    expect_records(lines)
    rows =
      run_command("pieces t").stdout.lines()[2..5].filter_map(row => row.words().get(3)?.to_int())
    expect rows == if is_made { [5, 7, 6] } else { [6, 7, 7] }

    expect run_command(each("search t 6 12", "insert t", "update t")).exit_code == 0
    power_loss()
    expect not run_command("pieces t").stdout.contains("on their way")
    expect_records(lines)
  })
}

test "--cheapest prints the first records by price, id and name" with scenarios {
  scenarios.run(main, autostart: false, () => {
    expect run_command("create shop") == CommandResult {}
    records = "10,5,mug\n3,42.50,toaster\n9,5,jug\n1,19.99,kettle\n9,5,Jug\n7,100,oven\n9,5,jug\n"
      + "4,4.99,spoon\n"
    expect run_command("insert shop", input: records).stdout == "inserted 8 records\n"
    first = run_command("search shop 5 100 --cheapest 4")
    expect first.stdout == "9,5.00,Jug\n9,5.00,jug\n9,5.00,jug\n10,5.00,mug\n"
    expect first.exit_code == 0 and first.stderr.starts_with("found 4 records")
    all = run_command("search shop 5.01 100 --cheapest 1000000000")
    expect all.stdout == "1,19.99,kettle\n3,42.50,toaster\n7,100.00,oven\n"
    expect all.exit_code == 0 and all.stderr.starts_with("found 3 records")
    expect run_command("costs shop").stdout.lines()[1..].filter_map(row => row.words().get(1))
      == ["4", "3"]

    expect run_command("update shop", input: "price,7,0.50\ndelete,4\n").stdout
      == "0 added, 1 changed, 1 deleted, 0 not found\n"
    expect run_command("search shop 0 100 --cheapest 3")
      is CommandResult { exit_code: 0, stdout: "7,0.50,oven\n9,5.00,Jug\n9,5.00,jug\n", .. }
    expect run_command("search shop 43 9999999999999999.99 --cheapest 1 --budget 0")
      == CommandResult { stderr: "found 0 records, read 0 pages, wrote 0 B\n" }
  })
}

test "--cheapest takes a whole number up to a billion, and no --count" with scenarios {
  with_table(() => {
    before = saved_files()
    for wrong in ["0", "1000000001", "-1", "1.5", "1e1", "0x1", "1K", "few", "", "2 --count"] {
      refused = run_command("search t 0 100 --cheapest {wrong}")
      expect refused.exit_code == 2 and refused.stdout == "" and refused.stderr.contains("cheapest")
    }

    expect saved_files() == before
  })
}

test "whatever fails, a search for the cheapest that succeeds has the same lines" with scenarios {
  with_table(() => {
    answer = simulate(() => run_command("search t 6 12 --cheapest 3"))
    lines = "19,6.00,item\n2,7.00,item\n5,8.00,item\n"
    if answer.exit_code == 0 { expect answer.stdout == lines }
    expect run_command("search t 6 12 --cheapest 3 --budget 0").stdout == lines
  })
}

// Twenty other records, which are dearest where those of table t are cheapest.
fn rebuilt_lines() -> Text {
  List.filled_by(20, id => "{100 + id},{19 - (id * 7 + 13) % 20}.00,new\n").join("")
}

fn create_rebuilt() {
  expect run_command("create new --name-bytes 1000 --batch-pages 4") == CommandResult {}
  expect run_command("insert new", input: rebuilt_lines()).exit_code == 0
}

// Does what someone would at the machine's shell.
fn by_hand(action: fn() fails io.Error) {
  scenarios.main_host().run_function(() => action() catch e { panic("{e}") })
}

fn records_in(folder: Str) -> List<Text> {
  expect run_command("check {folder}").exit_code == 0
  sorted_lines(run_command("search {folder} 0 99 --budget 0").stdout)
}

fn sorted_lines(text: Str) -> List<Text> { text.lines().map(line => "{line}").sorted() }

test "a search that's waiting when the tables are switched harms neither" with scenarios {
  with_table(() => {
    create_rebuilt()
    lock = scenarios.main_host().run_function(() => io.lock("t/") catch _ { panic("it's free") })
    process = scenarios.start_command("search t 6 12")
    expect process.wait_for_exit(50ms) is none
    by_hand(() => {
      io.rename("t", "old")
      io.rename("new", "t")
    })

    _ = take lock
    expect process.wait_for_exit(1m) == 0
    expect records_in("old") == sorted_lines(twenty_lines())
    expect records_in("t") == sorted_lines(rebuilt_lines())
  })
}

test "a command that's waiting when its table's files are replaced changes nothing" with scenarios {
  with_table(() => {
    create_rebuilt()
    lock = scenarios.main_host().run_function(() => io.lock("t/") catch _ { panic("it's free") })
    process = scenarios.start_command(each("insert t more", "search t 6 12", "check t"))
    expect process.wait_for_exit(50ms) is none
    by_hand(() => for name in io.list_names("new") { io.rename("new/{name}", "t/{name}") })
    _ = take lock
    expect process.wait_for_exit(1m) == 1 and process.stderr().contains("removed or replaced")
    expect records_in("t") == sorted_lines(rebuilt_lines())
  })
}

type Switch = rename | relink | remove

// Gives the name `shop` to the table in `new`. The old one is then in `t`, unless it's removed.
fn Switch.make(self) {
  by_hand(() => {
    if self is :rename { io.rename("shop", "t") } else { io.remove_tree("shop") }
    if self is :relink {
      file_details.make_symlink("new", "shop")
    } else {
      io.rename("new", "shop")
    }
  })
}

// Runs a command, with something else done just before each of its file operations in turn.
fn run_interrupted(arguments: Str, interruption: fn()) -> CommandResult? {
  operation = each(1..=200)
  (outcome, interrupted) =
    sim.pause_at_file_operation(operation, 1m, () => run_command(arguments), _ => interruption())
  if interrupted is none { return none }
  expect operation < 200  // So none was left out.
  outcome
}

table Use | arguments: Str {
  insert  | "insert shop more"
  update  | "update shop feed"
  search  | "search shop 8 11"
  read    | "search shop 8 11 --budget 0"
  check   | "check shop"
}

// What it prints for a table that has these lines, and the lines that it leaves there.
fn Use.on(self, lines: Str) -> (List<Text>, List<Text>) {
  before = sorted_lines(lines)
  match self {
    :insert => (["inserted 3 records"], sorted_lines(lines + more_lines))
    :update => (
      ["1 added, 0 changed, 1 deleted, 1 not found"],
      sorted_lines(lines + "50,1.00,a\n").filter(line => line.cut(',').0 is not ("0" | "100")),
    )
    :search | :read => (before.filter(line => 800 <= price_in(line) <= 1100), before)
    :check => (["ok: 20 records"], before)
  }
}

fn price_in(line: Str) -> Int {
  (record.parse_record(line, 1000) catch _ { panic("it's a record") }).price
}

test "whenever the tables are switched, a command uses just one or changes nothing" with scenarios {
  with_table(() => {
    (use, switch) = (each(Use.all), each(Switch.all))
    expect run_command("search t 6 12").exit_code == 0
    create_rebuilt()
    by_hand(() => if switch is :relink {
      file_details.make_symlink("t", "shop")
    } else {
      io.rename("t", "shop")
    })

    outcome = run_interrupted(use.arguments, () => switch.make()) else return
    in_old = if switch is :remove { none } else { records_in("t") }
    in_new = records_in("shop")
    is_old_kept = in_old is none or in_old == sorted_lines(twenty_lines())
    is_new_kept = in_new == sorted_lines(rebuilt_lines())
    if outcome.exit_code == 1 {
      expect outcome.stdout == "" and is_old_kept and is_new_kept
      return
    }

    printed = sorted_lines(outcome.stdout)
    (old_printed, old_left) = use.on(twenty_lines())
    has_used_old = printed == old_printed and (in_old is none or in_old == old_left) and is_new_kept
    has_used_new = (printed, in_new) == use.on(rebuilt_lines()) and is_old_kept
    expect outcome.exit_code == 0 and (has_used_old or has_used_new)
  })
}

test "every command refuses an empty table's backup that's copied over newer files" with scenarios {
  with_table(() => {
    expect run_command("create backup --name-bytes 1000 --batch-pages 4") == CommandResult {}
    by_hand(() => for name in io.list_names("backup") { io.copy_file("backup/{name}", "t/{name}") })
    before = saved_files()
    command =
      each("insert t more", "update t changes", "search t 6 12", "pieces t", "costs t", "check t")
    expect run_command(command)
      == refusal(1, "a backup was copied over newer files: restore into an empty folder")
    expect saved_files() == before and read_file_bytes("t/costs") is none
  })
}

test "whenever a file that a table can do without is removed, no harm is done" with scenarios {
  with_table(() => {
    (use, name) = (each(Use.all), each("extremes", "progress", "costs"))
    expect run_command("search t 0 17").exit_code == 0
    by_hand(() => io.rename("t", "shop"))
    outcome = run_interrupted(use.arguments, () => {
      by_hand(() => io.remove("shop/{name}", durable: false))
    }) else return

    if each(false, true) { power_loss() }
    seen = (sorted_lines(outcome.stdout), records_in("shop"))
    if outcome.exit_code == 1 and use is :insert | :update {
      expect seen == ([], sorted_lines(twenty_lines()))
    } else {
      expect outcome.exit_code == 0 and seen == use.on(twenty_lines())
    }
  })
}

test "a feed whose last line has no ending is refused, though an insert's isn't" with scenarios {
  scenarios.run(
    main,
    autostart: false,
    files: [("feed.csv", "set,8,1,jug\n\nprice,1234,19")],
    () => {
      expect run_command("create shop") == CommandResult {}
      expect run_command("insert shop", input: "12,5,mug\n1234,199.99,TV\n7,3,spoon")
        == CommandResult { stdout: "inserted 3 records\n" }
      reason = "it has no ending (a newline), so the feed may have been cut short"
      expect run_command("update shop", input: "price,7,4\ndelete,12")
        == refusal(1, "line 2: {reason}")
      expect run_command("update shop feed.csv") == refusal(1, "line 3: {reason}")
      expect run_command("search shop 0 1000 --cheapest 10").stdout
        == "7,3.00,spoon\n12,5.00,mug\n1234,199.99,TV\n"

      expect run_command("update shop", input: "")
        == CommandResult { stdout: "0 added, 0 changed, 0 deleted, 0 not found\n" }
      expect run_command("update shop", input: "price,7,4\r\ndelete,1234\r\n")
        == CommandResult { stdout: "0 added, 1 changed, 1 deleted, 0 not found\n" }
      write_file("shop/extremes", "")
      expect run_command("search shop 0 1000 --cheapest 10")
        is CommandResult { exit_code: 0, stdout: "7,4.00,spoon\n12,5.00,mug\n", .. }
    },
  )
}

test "prices and names are read in each of their forms, and shown in one" with scenarios {
  scenarios.run(main, autostart: false, () => {
    expect run_command("create shop --name-bytes 1000 --batch-pages 3") == CommandResult {}
    records = "\u{feff}1,+5,mug\r\n2,.5,spoon\n\n3,1.500,cup\n4,1e2,oven\n5,1,299.00,TV\n"
      + "18446744073709551615,9999999999999999.99,\n8,20,jug\n7,20,thé\n"
    expect run_command("insert shop", input: records)
      == CommandResult { stdout: "inserted 8 records\n" }
    expect run_command("create shop") == refusal(1, `"shop/records": it already exists`)
    expect run_command("search shop 20 5") == refusal(2, "LOW is above HIGH (see --help)")

    // The budget is a byte short of what it takes to log a cost.
    all = run_command("search shop 0 9999999999999999.99 --cheapest 8 --budget 27")
    expect all.exit_code == 0 and all.stderr.contains("wrote 0 B")
    expect all.stdout
      == "2,0.50,spoon\n5,1.00,299.00,TV\n3,1.50,cup\n1,5.00,mug\n7,20.00,thé\n"
        + "8,20.00,jug\n4,100.00,oven\n18446744073709551615,9999999999999999.99,\n"
    expect run_command("costs shop") == CommandResult { stdout: "no searches yet\n" }

    expect run_command("search shop 5 20 --count")
      is CommandResult { exit_code: 0, stdout: "3\n", .. }
    pieces = """
      8 records on 2 pages, in 3 pieces
       from     to  first slot  records
       0.00   4.99           0        3  ##############################
       5.00  20.00           3        3  ##############################
      20.01     up           6        2  ####################

      """
    expect run_command("pieces shop") == CommandResult { stdout: pieces }
  })
}
