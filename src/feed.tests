import ./plain_feed { PlainLine, SmallId, apply_feed, feed_text }
import ./record { Record }

test "a spreadsheet's export is read, with its mark, its line endings and its blank lines" {
  feed = parse("\u{feff}set,1,2.5,tea, green\r\n \r\nprice,02,1e1\r\nset,3,0,\ndelete,4\n", 10)
  expect feed.changes == Map.of_pairs([
    (u64(1), Change.set(250, "tea, green")),
    (2, :price(1000)),
    (3, :set(0, "")),
    (4, :delete),
  ])

  expect feed.tally(Set()).first_not_found == [Line { number: 3, id: 2 }, Line { number: 5, id: 4 }]
}

fn problem_with(line: [u8]) -> Problem? {
  _ = parse(concat(["delete,1\n\n", line, "\nnonsense"]), 4) catch bad {
    return if bad.number == 3 { bad.problem } else { none }
  }

  none
}

test problem_with {
  "delete,7"                    => none
  "delete,7,mug"                => :not_a_change
  "delete,7,"                   => :not_a_change
  "delete"                      => :not_a_change
  "Delete,7"                    => :not_a_change
  " delete,7"                   => :not_a_change
  "\u{feff}delete,7"            => :not_a_change
  "7,1,mug"                     => :not_a_change
  "price,7"                     => :not_a_change
  "price,7,1,000"               => :not_a_change
  "set,7,1"                     => :not_a_change
  "delete,"                     => :bad_id
  "delete,7 "                   => :bad_id
  "delete,18446744073709551616" => :bad_id
  "price,-7,1"                  => :bad_id
  "price,7,1.234"               => :bad_price
  "set,7,-1,mug"                => :bad_price
  "set,7,1,café"                => :long_name(4)
  "set,7,1,a\tb"                => :control_character
  [0xff]                        => :not_utf8
}

fn after_changes(feed: Feed, records: [Record]) -> List<Text> {
  kept = records.filter_map(it => match feed.changes.get(it.id) {
    none => it.line()
    some(:price(price)) => Record { ..it, price }.line()
    else => none
  })

  added = feed.changes.filter_map((id, change) => {
    :set(price, name) = change else return none
    Record { id, price, name }.line()
  })

  (kept + added).sorted()
}

test "a feed's changes and its tally are those of its lines in order" (
  ids: List<SmallId>,
  lines: List<PlainLine>,
) {
  records = ids.map(id => Record { id: u64(id), price: 500, name: "old" })
  var model = copy records
  feed = parse(feed_text(lines), 10)
  expect feed.tally(Set.of(records.map(it => it.id))) == apply_feed(lines, edit model)
  expect after_changes(feed, records) == model.map(it => it.line()).sorted()
}

test "only the first ten that weren't found are named" {
  tally = parse("delete,7\n".repeat(13), 10).tally(Set.of([u64(7)]))
  expect tally.deleted == 1 and tally.not_found == 12
  expect tally.first_not_found == List.filled_by(10, at => Line { number: at + 2, id: 7 })
}

type FewLines = List<PlainLine> where it.size <= 4

test "wherever a feed is cut, it's refused at that line or has just whole lines" (lines: FewLines) {
  text = each("", "\u{feff}") + feed_text(lines).replace("\n", each("\n", "\r\n"))
  for size in 0..=text.size {
    kept = text.bytes[..size]
    whole_lines = kept.count(byte => byte == '\n')
    if size == 0 or kept.ends_with("\n") {
      expect parse(kept, 10) == parse(feed_text(lines[..whole_lines]), 10)
    } else {
      _ = parse(kept, 10) catch bad {
        expect "{bad}".starts_with("line {whole_lines + 1}: it has no ending")
        continue
      }

      panic("a feed of {size} bytes was taken as whole")
    }
  }
}

expect parse("delete,1\n ", 10) fails BadLine { number: 2, problem: :no_ending }
expect parse("delete,x\ndelete,1", 10) fails BadLine { number: 1, problem: :bad_id }
