// A feed of changes. Its lines for one id come to a single change, whatever the table has, so the
// table only has to be read once.
import ./page { NameBytes }
import ./parser
import ./record { BadLine, Price, Problem }

// How many of the lines that weren't found are named.
const max_named = 10

pub type Change = set(Price, name: Text) | price(Price) | delete

// The change that does what this one and then the next would.
fn Change.then(take self, take next: Change) -> Change {
  :price(price) = next else return next
  match take self {
    :set(_, name) => :set(price, name)
    :price(_) => :price(price)
    :delete => :delete
  }
}

type Verb = set | price | delete

fn Change.verb(self) -> Verb {
  match self {
    :set(_, _) => :set
    :price(_) => :price
    :delete => :delete
  }
}

pub data Line { number: Int, id: u64 }

pub type Feed {
  pub readonly changes: Map<u64, Change> = Map(),  // what each id's lines come to
  lines: List<(Line, Verb)> = [],
}

fn Feed.add(edit self, line: Line, take change: Change) {
  @lines.push((line, change.verb()))
  @changes[line.id] = if @changes.get(line.id) is some(earlier) {
    earlier.then(change)
  } else {
    change
  }
}

pub fn parse(input: [u8], name_bytes: NameBytes) -> Feed {
  var feed = Feed {}, number = 0
  for line in parser.without_mark(input).split('\n') {
    number += 1
    content = parser.content_of(line) else continue
    (id, change) = parse_change(content, name_bytes) catch problem {
      fail BadLine { number, problem }
    }

    feed.add(Line { number, id }, change)
  }

  feed
}

fn parse_change(line: [u8], name_bytes: NameBytes) -> (u64, Change) {
  text = line.utf8() else fail Problem.not_utf8
  (verb, some(rest)) = text.cut(',') else fail Problem.not_a_change
  match (verb, rest.count(",")) {
    ("set", 2..) => {
      parsed = record.parse_record(rest, name_bytes)
      (parsed.id, :set(parsed.price, parsed.name))
    }
    ("price", 1) => {
      (id, some(price)) = rest.cut(',') else panic("it has a comma")
      (parse_id(id), :price(record.parse_price(price) else fail Problem.bad_price))
    }
    ("delete", 0) => (parse_id(rest), :delete)
    else => fail Problem.not_a_change
  }
}

fn parse_id(text: Str) -> u64 { text.to_u64() else fail Problem.bad_id }

// The number of lines that did each thing.
pub data Tally {
  added: Int = 0,
  changed: Int = 0,
  deleted: Int = 0,
  not_found: Int = 0,
  first_not_found: List<Line> = [],
}

// What the lines do, in order, to a table that has records with these of their ids.
pub fn Feed.tally(self, take present: Set<u64>) -> Tally {
  var tally = Tally {}
  for (line, verb) in @lines {
    match (verb, present.has(line.id)) {
      (:set, false) => {
        tally.added += 1
        present.add(line.id)
      }
      (:set | :price, true) => tally.changed += 1
      (:delete, true) => {
        tally.deleted += 1
        present.swap_remove(line.id)
      }
      (:price | :delete, false) => {
        tally.not_found += 1
        if tally.first_not_found.size < max_named { tally.first_not_found.push(line) }
      }
    }
  }

  tally
}
