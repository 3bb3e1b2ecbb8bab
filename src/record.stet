// Records and prices, and how people write them.

const max_price = 999_999_999_999_999_999

// A price in cents.
pub type Price = Int where 0 <= it <= max_price

type Amount = Decimal(2)

pub data Record { id: u64, price: Price, name: Str }

// The prices from `low` to `high`, including both.
pub data PriceRange { low: Price, high: Price } where low <= high

pub const every_price = PriceRange { low: 0, high: max_price }

pub fn PriceRange.has(self, price: Int) -> Bool { @low <= price <= @high }

pub fn parse_price(text: Str) -> Price? { Price.of((try Amount.read(text)).units) }

pub fn price_text(cents: Int) -> Text { Amount.units(cents).text() }

// The line that `parse_record` reads as this record.
pub fn Record.line(self) -> Text { "{@id},{price_text(@price)},{@name}\n" }

pub type Problem =
  | not_utf8
  | missing_field
  | not_a_change
  | no_ending
  | bad_id
  | bad_price
  | control_character
  | long_name(max_bytes: Size)

pub data BadLine { number: Int, problem: Problem }

BadLine is Shown {
  fn text(self) -> LogLine {
    reason: LogLine = match @problem {
      :not_utf8 => "it isn't UTF-8"
      :missing_field => "expected ID,PRICE,NAME"
      :not_a_change => "expected set,ID,PRICE,NAME or price,ID,PRICE or delete,ID"
      :no_ending => "it has no ending (a newline), so the feed may have been cut short"
      :bad_id => "the id isn't a whole number that fits in 64 bits"
      :bad_price => "the price isn't an amount such as 19.99"
      :control_character => "the name has a control character"
      :long_name(max_bytes) => "the name is over this table's limit of {max_bytes} bytes"
    }

    "line {@number}: {reason}"
  }
}

// The name is all that follows the second comma.
pub fn parse_record(line: [u8], max_name_bytes: Size) -> Record {
  text = line.utf8() else fail Problem.not_utf8
  (id_field, some(rest)) = text.cut(',') else fail Problem.missing_field
  (price_field, some(name)) = rest.cut(',') else fail Problem.missing_field
  id = id_field.to_u64() else fail Problem.bad_id
  price = parse_price(price_field) else fail Problem.bad_price
  if name.size > max_name_bytes { fail Problem.long_name(max_name_bytes) }
  for char in name.chars {
    if char.is_unsafe_to_print() { fail Problem.control_character }
  }

  Record { id, price, name }
}
