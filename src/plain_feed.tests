// A feed on a plain list, a line at a time as README.md describes it, for tests to compare with.
import ./feed { Line, Tally }
import ./record { Record }

// There are few of these, so that lines often meet.
pub type SmallId = Int where 0 <= it <= 35
pub type SmallPrice = Int where 0 <= it <= 110

pub type PlainLine = set(SmallId, SmallPrice) | price(SmallId, SmallPrice) | delete(SmallId)

pub fn feed_text(lines: [PlainLine]) -> Text {
  lines
    .map(line => match line {
      :set(id, price) => "set,{id},{record.price_text(price)},new\n"
      :price(id, price) => "price,{id},{record.price_text(price)}\n"
      :delete(id) => "delete,{id}\n"
    })
    .join("")
}

pub fn apply_feed(lines: [PlainLine], edit records: List<Record>) -> Tally {
  var tally = Tally {}, not_found = List<Line>()
  for at, line in lines {
    id = match line {
      :set(number, _) | :price(number, _) | :delete(number) => u64(number)
    }

    if records.any(it => it.id == id) {
      if line is :delete(_) { tally.deleted += 1 } else { tally.changed += 1 }
    } else if line is :set(_, _) {
      tally.added += 1
    } else {
      not_found.push(Line { number: at + 1, id })
    }

    match line {
      :set(_, price) => {
        records.retain(it => it.id != id)
        records.push(Record { id, price, name: "new" })
      }
      :price(_, price) => for edit it in records {
        if it.id == id { it.price = price }
      }
      :delete(_) => records.retain(it => it.id != id)
    }
  }

  Tally { ..tally, not_found: not_found.size, first_not_found: not_found.first_items(10) }
}
