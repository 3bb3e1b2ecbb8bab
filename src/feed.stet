// A feed of changes. Its lines for one id come to a single change, whatever the table has, so the
// table only has to be read once.
import ./page { NameBytes }
import ./parser
import ./record { BadLine, Price, Problem }

// How many of the lines that weren't found are named.
const max_named = 10

pub type Change = set(Price, name: Text) | price(Price) | delete

// A record, but for its id.
pub spec data Listing { price: Int, name: Text }

// What a line does to the records that have its id.
pub spec fn applied(change: Change?, listings: [Listing]) -> [Listing] {
  match change {
    none => listings
    some(:set(price, name)) => [Listing { price, name }]
    some(:price(price)) => listings.map(listing => Listing { price, name: listing.name })
    some(:delete) => []
  }
}

// So a feed that's run twice in a row leaves the same records as once.
pub proof fn twice_is_once(feed: Feed, id: u64, listings: [Listing]) {
  spec once = applied(feed.changes.get(id), listings)

  claim applied(feed.changes.get(id), once) == once
}

// The change that does what this one and then the next would.
fn Change.then(take self, take next: Change) -> Change {
  claim every listings: List<Listing> {
    applied(result, listings) == applied(old next, applied(old self, listings))
  }

  :price(price) = next else return next
  match take self {
    :set(_, name) => :set(price, name)
    :price(_) => :price(price)
    :delete => :delete
  }
}

type Verb = set | price | delete

fn Change.verb(self) -> Verb {
  match self {
    :set(_, _) => :set
    :price(_) => :price
    :delete => :delete
  }
}

pub data Line { number: Int, id: u64 }

pub type Feed {
  pub readonly changes: Map<u64, Change> = Map(),  // what each id's lines come to
  lines: List<(Line, Verb)> = [],
}

fn Feed.add(edit self, line: Line, take change: Change) {
  // The line sees what earlier ones did, and does nothing to the records of other ids.
  claim every listings: List<Listing> {
    applied(@changes.get(line.id), listings)
      == applied(old change, applied((old @changes).get(line.id), listings))
  }

  claim @lines.size == old @lines.size + 1
  claim every other: u64 {
    other == line.id or @changes.get(other) == (old @changes).get(other)
  }

  @lines.push((line, change.verb()))
  @changes[line.id] = if @changes.get(line.id) is some(earlier) {
    earlier.then(change)
  } else {
    change
  }
}

pub fn parse(input: [u8], name_bytes: NameBytes) -> Feed {
  // No part of a line passes for a whole one.
  claim if succeeds { input.is_empty() or input[input.size - 1] == '\n' }

  whole_size = if input.find_last('\n') is some(at) { at + 1 } else { 0 }
  var feed = Feed {}, number = 0
  for line in parser.without_mark(input[..whole_size]).split('\n') {
    number += 1
    content = parser.content_of(line) else continue
    (id, change) = parse_change(content, name_bytes) catch problem {
      fail BadLine { number, problem }
    }

    feed.add(Line { number, id }, change)
  }

  // The split's last part is empty, and was counted in this line's place.
  if whole_size < input.size { fail BadLine { number, problem: :no_ending } }
  feed
}

fn parse_change(line: [u8], name_bytes: NameBytes) -> (u64, Change) {
  text = line.utf8() else fail Problem.not_utf8
  (verb, some(rest)) = text.cut(',') else fail Problem.not_a_change
  match (verb, rest.count(",")) {
    ("set", 2..) => {
      parsed = record.parse_record(rest, name_bytes)
      (parsed.id, :set(parsed.price, parsed.name))
    }
    ("price", 1) => {
      (id, some(price)) = rest.cut(',') else panic("it has a comma")
      (parse_id(id), :price(record.parse_price(price) else fail Problem.bad_price))
    }
    ("delete", 0) => (parse_id(rest), :delete)
    else => fail Problem.not_a_change
  }
}

fn parse_id(text: Str) -> u64 { text.to_u64() else fail Problem.bad_id }

// The number of lines that did each thing.
pub data Tally {
  added: Int = 0,
  changed: Int = 0,
  deleted: Int = 0,
  not_found: Int = 0,
  first_not_found: List<Line> = [],
}

// What the lines do, in order, to a table that has records with these of their ids.
pub fn Feed.tally(self, take present: Set<u64>) -> Tally {
  // Each line counts once.
  claim result.added + result.changed + result.deleted + result.not_found == @lines.size
  claim result.first_not_found.size == min(result.not_found, 10)

  var tally = Tally {}
  for (line, verb) in @lines {
    match (verb, present.has(line.id)) {
      (:set, false) => {
        tally.added += 1
        present.add(line.id)
      }
      (:set | :price, true) => tally.changed += 1
      (:delete, true) => {
        tally.deleted += 1
        present.swap_remove(line.id)
      }
      (:price | :delete, false) => {
        tally.not_found += 1
        if tally.first_not_found.size < max_named { tally.first_not_found.push(line) }
      }
    }
  }

  tally
}
